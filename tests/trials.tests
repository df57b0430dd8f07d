// A trial takes random actions on a tree with random attributes, and holds each refresh and ask to
// the rules in NOTES.md by comparing it with the model.

import random
import treeflow { Change, Node, Place, Refusal, Stale, Tree }
import /fixtures/blocks { Stopped }
import ./declarations { Declarations, read_inputs, tree_of }
import ./ledger { Ledger, no_limit, work_of }
import ./model { Cell, Evaluated, Model }
import ./payloads { Payload }

// How a trial starts, and what it does besides editing and refreshing.
pub data Setup {
  // The fewest and the most nodes to insert at the start, besides any that crowding takes.
  inserts: (Int, Int) = (0, 14),
  crowding: Crowding = :spread_out,
  // The trial takes one of these as its weight for asks.
  asks: List<F64> = [0.0],
  selections: F64 = 0.0,
}

// Unless it's spread out, a trial starts with a child of the root, and may crowd one of the two or
// both. `both_by_chance` has the probability.
pub type Crowding = spread_out | one | both | both_by_chance(F64)

pub data Trial<T: Payload> {
  rng: random.Rng,
  tree: Tree<Int, T, T>,
  model: Model,
  // Most inserts and moves go into these nodes, if there are any.
  crowded: List<Node> = [],
  // How often it asks and moves a selection, on the scale of `weight_of`.
  asks: F64 = 0.0,
  selections: F64 = 0.0,
  ledger: Ledger = Ledger {},
  // The values as of the last refresh.
  reported: Map<Cell, Evaluated> = Map(),
}

pub fn Trial.new(
  seed: Int,
  setup: Setup,
  declare: fn(edit random.Rng) -> Declarations,
) -> Trial<T> {
  var rng = random.new(seed)
  loop {
    declared = declare(edit rng)
    tree = tree_of<T>(declared) catch :circular(_) { continue }
    model = Model {
      root: tree.root(),
      children: Map.of_pairs([(tree.root(), List<Node>())]),
      node_data: Map.of_pairs([(tree.root(), 0)]),
      salts: List.filled(declared.size, 0),
      modulus: [2, 3, 1000][rng.below(3)],
      declared,
    }

    var trial = Trial { rng, tree, model, selections: setup.selections }
    trial.asks = setup.asks[trial.between(0, setup.asks.size - 1)]
    trial.crowd(setup.crowding)
    for _ in 0..trial.between(setup.inserts.0, setup.inserts.1) { trial.insert() }
    return trial
  }
}

// This draws nothing if there's no choice.
fn Trial.between(edit self, low: Int, high: Int) -> Int {
  if low == high { low } else { @rng.between(low, high) }
}

fn Trial.crowd(edit self, crowding: Crowding) {
  if crowding != :spread_out { @insert() }
  @crowded = match crowding {
    :spread_out => []
    :one => [@any_node()]
    :both => @model.children.keys()
    :both_by_chance(chance) => if @rng.chance(chance) { @model.children.keys() } else { [] }
  }
}

// ## Choosing actions

pub type Action =
  | insert
  | set
  | move
  | remove
  | change_setting
  | read_one_value
  | part_of_refresh
  | whole_refresh
  | whole_ask
  | part_of_ask
  | race_a_refresh
  | move_selection

// How often to take an action, given how often to make a part of a refresh. Trials that ask seldom
// finish a refresh, so that values stay owed for long.
fn Trial.weight_of(self, action: Action, parts: F64) -> F64 {
  finishes = if @asks > 0.0 { parts / 8.0 } else { parts }
  match action {
    :insert => 4.0
    :set => 3.0
    :move => 5.0
    :remove => 1.0
    :change_setting => 0.2
    :read_one_value => finishes
    :part_of_refresh => parts
    :whole_refresh => 2.0 * finishes
    :whole_ask => @asks
    :part_of_ask => @asks / 4.0
    :race_a_refresh => @asks / 16.0
    :move_selection => @selections
  }
}

pub fn Trial.act(edit self, action: Action) {
  match action {
    :insert => @insert()
    :set => @set()
    :move => @move()
    :remove => @remove()
    :change_setting => @change_setting()
    :read_one_value => @read_one_value()
    :part_of_refresh => @refresh(@any_limit())
    :whole_refresh => @refresh(no_limit)
    :whole_ask => @ask(@any_cells(), no_limit)
    :part_of_ask => @ask(@any_cells(), @any_limit())
    :race_a_refresh => @race_a_refresh()
    :move_selection => @move_selection()
  }
}

// Takes some random actions, and then refreshes the tree.
pub fn Trial.run(edit self, steps: Int) {
  // Some trials refresh after most edits, and some let many edits pile up.
  parts = [0.2, 1.0, 4.0][@rng.below(3)]
  weights = Action.all.map(action => @weight_of(action, parts))
  for _ in 0..steps {
    @act(Action.all[@rng.weighted(weights) else panic("edits have weight")])
  }

  @act(:whole_refresh)
}

// A refresh after one change of data takes a shortcut, which a mix of edits seldom reaches.
pub fn Trial.run_lone_edits(edit self, count: Int) {
  for _ in 0..count {
    @set()
    @refresh(no_limit)
  }
}

// ## Edits, which are made to both the tree and the model

pub fn Trial.any_node(edit self) -> Node {
  @model.children.key_at(@rng.below(@model.children.size))
}

fn Trial.any_parent(edit self) -> Node {
  if @rng.choice(@crowded) is some(node) and @model.children.has(node) and @rng.chance(0.9) {
    return node
  }

  @any_node()
}

// Returns a random place among a parent's children, which is named in any of the ways it can be.
fn Trial.place_in(edit self, parent: Node) -> (Place, Int) {
  siblings = @model.children[parent]
  position = @rng.below(siblings.size + 1)
  place: Place = if @rng.chance(0.5) {
    siblings.get(position).map(next => Place.before(next)) else :last_in(parent)
  } else {
    siblings.get(position - 1).map(previous => Place.after(previous)) else :first_in(parent)
  }

  (place, position)
}

fn Trial.insert(edit self) {
  parent = @any_parent()
  (place, position) = @place_in(parent)
  number = @rng.below(3)
  node = @tree.insert(place, T.holding(number))
  @model.children[parent].insert(position, node)
  @model.children[node] = []
  @model.node_data[node] = number
}

fn Trial.set(edit self) {
  node = @any_node()
  @model.node_data[node] = @rng.below(3)
  @tree.set(node, T.holding(@model.node_data[node]))
}

fn Trial.move(edit self) {
  node = @any_node()
  parent = @any_parent()
  if @model.subtree(node).has(parent) {
    expect @tree.move(node, :last_in(parent)) fails :inside_itself
    return
  }

  @model.detach(node)
  (place, position) = @place_in(parent)
  @model.children[parent].insert(position, node)
  @tree.move(node, place)
}

// Returns some nodes, which are often repeated or among a parent's children, and seldom removed.
fn Trial.any_selection(edit self, parent: Node) -> List<Node> {
  var selection = List<Node>()
  for _ in 0..@rng.below(if @rng.chance(0.9) { 6 } else { @tree.size() }) {
    node = match @rng.below(40) {
      0 => @model.node_data.key_at(@rng.below(@model.node_data.size))
      1..=6 => copy @rng.choice(selection) else @any_node()
      7..=18 => copy @rng.choice(@model.children[parent]) else @any_node()
      else => @any_node()
    }

    // Without this, nearly every long selection would be refused.
    if @rng.chance(0.05) or @can_go_in(node, parent) { selection.push(node) }
  }

  selection
}

fn Trial.can_go_in(self, node: Node, parent: Node) -> Bool {
  not (@model.children.has(node) and @model.subtree(node).has(parent))
}

fn refusal_of(action: fn() fails Refusal) -> Refusal? {
  action() catch refusal { return refusal }
  none
}

// Moves a selection, and makes the separate moves in a copy of the tree. The two have to be refused
// alike, and to do the same work afterwards. If they're refused, the copy is one that isn't edited.
fn Trial.move_selection(edit self) {
  parent = @any_parent()
  (place, position) = @place_in(parent)
  selection = @any_selection(parent)
  before = copy @tree
  var twin = copy @tree
  refusal = refusal_of(() => {
    for i, node in selection {
      twin.move(node, if i == 0 { place } else { :after(selection[i - 1]) })
    }
  })

  expect refusal_of(() => @tree.move_selection(selection, place)) == refusal
  if refusal is none { @model.move_selection(selection, parent, position) } else { twin = before }
  for node, children in @model.children { expect @tree.children(node) == children }
  expect @tree.is_current() == twin.is_current()
  wanted = if @rng.chance(0.5) { some(@any_cells()) } else { none }
  expect work_of(@tree, @model, wanted) == work_of(twin, @model, wanted)
}

fn Trial.remove(edit self) {
  node = @any_node()
  if node == @model.root { return }
  @tree.remove(node)
  for gone in @model.subtree(node) { @model.children.swap_remove(gone) }
  @model.detach(node)
}

fn Trial.change_setting(edit self) {
  attribute = @rng.below(@model.salts.size)
  @model.salts[attribute] += 1
  @tree.invalidate(attribute)
  for node, _ in @model.children { _ = @ledger.last_read.swap_remove((node, attribute)) }
}

// ## Refreshes and asks, and what each has to give

fn Trial.expect_finished(edit self) {
  @ledger.left_over.clear()
  expect @ledger.owed.is_empty() and @tree.size() == @model.children.size
  for node, children in @model.children {
    expect @tree.data(node).number() == @model.node_data[node] and @tree.children(node) == children
    expect children.all(child => @tree.parent(child) == node)
  }

  for (node, attribute), fresh in @ledger.fresh {
    expect @tree.get(node, attribute).number() == fresh.value
  }
}

fn Trial.read_one_value(edit self) {
  @ledger.start(@model, no_limit)
  node = @any_node()
  value = @tree.value(node, 0, (attribute, inputs) => @ledger.evaluate(@model, attribute, inputs))
  expect value.number() == @ledger.fresh[(node, 0)].value
  @expect_finished()
}

fn Trial.refresh(edit self, calls_allowed: Int) {
  @ledger.start(@model, calls_allowed)
  changes = @tree.refresh(
    (attribute, inputs) => @ledger.evaluate(@model, attribute, inputs)
  ) catch _ {
    expect @tree.get(@model.root, 0) fails Stale {}
    return
  }

  @expect_finished()
  differing = @ledger.fresh.filter_map(((node, attribute), fresh) => {
    before = @reported.get((node, attribute))?.value
    if before == fresh.value {
      none
    } else {
      Change {
        node,
        attribute,
        before: before.map(number => T.holding(number)),
        after: T.holding(fresh.value),
      }
    }
  })

  expect changes.size == differing.size and Set.of(changes) == Set.of(differing)
  @reported = @ledger.fresh
}

fn Trial.any_limit(edit self) -> Int {
  @rng.below(if @rng.chance(0.7) { 8 } else { 4 * @tree.size() })
}

fn Trial.any_cells(edit self) -> List<Cell> {
  List.filled_by(@rng.below(4), _ => (@any_parent(), @rng.below(@model.declared.size)))
}

fn Trial.ask(edit self, wanted: [Cell], calls_allowed: Int) {
  @ledger.start(@model, calls_allowed)
  needed = @model.needs(@ledger.fresh, wanted)
  was_current = @tree.is_current()
  values = some(@tree.ask(wanted, (attribute, inputs) => {
    expect needed.has((inputs.node(), attribute))
    @ledger.evaluate(@model, attribute, inputs)
  })) catch Stopped(_) {
    none
  }

  expect @tree.is_current() == was_current
  @ledger.left_over.add_all(@ledger.owed)
  found = values else return
  expect found.map(value => value.number()) == wanted.map(cell => @ledger.fresh[cell].value)
  expect not @ledger.owed.has_any(needed)
  @ledger.left_over.retain(cell => not needed.has(cell))
}

// Makes a few asks and parts of a refresh, and then finishes the refresh. Between them they have to
// compute what a refresh alone does in a copy of the tree.
fn Trial.race_a_refresh(edit self) {
  var twin = copy @tree, alone = Set<Cell>(), computed = List<Cell>()
  _ = twin.refresh((attribute, inputs) => {
    alone.add((inputs.node(), attribute))
    T.holding(@model.mix(attribute, read_inputs(@model.declared[attribute], inputs)))
  })

  wanted = @any_cells()
  for _ in 0..@rng.below(6) {
    match @rng.below(3) {
      0 => @refresh(@any_limit())
      1 => @ask(wanted, @any_limit())
      else => @ask(@any_cells(), no_limit)
    }

    computed.extend(@ledger.computed)
  }

  @refresh(no_limit)
  computed.extend(@ledger.computed)
  expect computed.size == alone.size and Set.of(computed) == alone
}
