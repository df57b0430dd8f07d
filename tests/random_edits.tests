// Makes random edits to a tree with random attributes, and holds each refresh and ask to the rules
// in NOTES.md by comparing it with the model.

import random
import treeflow { Change, Inputs, Node, Place, Refusal, Stale, Tree }
import /fixtures/blocks { Stopped }
import ./declarations {
  Declarations, fading_count, few_declarations, few_or_tangled, many_declarations,
  ordered_declarations, read_inputs, tangled_declarations, tree_of,
}
import ./model { Cell, Evaluated, Model, Reading, numbers_in }
import ./payloads { Parcel, Payload }

// How a trial starts, and what it does besides editing and refreshing.
data Setup {
  // The fewest and the most nodes to insert at the start, besides any that crowding takes.
  inserts: (Int, Int) = (0, 14),
  crowding: Crowding = :spread_out,
  // The trial takes one of these as its weight for asks.
  asks: List<F64> = [0.0],
  selections: F64 = 0.0,
}

// Unless it's spread out, a trial starts with a child of the root, and may crowd one of the two or
// both. `both_by_chance` has the probability.
type Crowding = spread_out | one | both | both_by_chance(F64)

type Trial<T: Payload> {
  rng: random.Rng,
  tree: Tree<Int, T, T>,
  model: Model,
  // Most inserts and moves go into these nodes, if there are any.
  crowded: List<Node> = [],
  // How often it asks and moves a selection, on the scale of `weight_of`.
  asks: F64 = 0.0,
  selections: F64 = 0.0,
  ledger: Ledger = Ledger {},
  // The values as of the last refresh.
  reported: Map<Cell, Evaluated> = Map(),
}

// An evaluator that's allowed this many calls never gives up.
const no_limit = Int.max_value()

// What the evaluator checks its calls against.
type Ledger {
  fresh: Map<Cell, Evaluated> = Map(),
  // What each value read when it was last computed.
  last_read: Map<Cell, List<List<Reading>>> = Map(),
  // The values whose inputs aren't what they were then, so that they have to be computed.
  owed: Set<Cell> = Set(),
  // Those that were owed when an evaluator failed or an ask ended. They may be computed even if
  // their inputs have since changed back.
  left_over: Set<Cell> = Set(),
  calls_left: Int = 0,
  computed: List<Cell> = [],
}

fn Trial.new(seed: Int, setup: Setup, declare: fn(edit random.Rng) -> Declarations) -> Trial<T> {
  var rng = random.new(seed)
  loop {
    declared = declare(edit rng)
    tree = tree_of<T>(declared) catch :circular(_) { continue }
    model = Model {
      root: tree.root(),
      children: Map.of_pairs([(tree.root(), List<Node>())]),
      node_data: Map.of_pairs([(tree.root(), 0)]),
      salts: List.filled(declared.size, 0),
      modulus: [2, 3, 1000][rng.below(3)],
      declared,
    }

    var trial = Trial { rng, tree, model, selections: setup.selections }
    trial.asks = setup.asks[trial.between(0, setup.asks.size - 1)]
    trial.crowd(setup.crowding)
    for _ in 0..trial.between(setup.inserts.0, setup.inserts.1) { trial.insert() }
    return trial
  }
}

// This draws nothing if there's no choice.
fn Trial.between(edit self, low: Int, high: Int) -> Int {
  if low == high { low } else { @rng.between(low, high) }
}

fn Trial.crowd(edit self, crowding: Crowding) {
  if crowding != :spread_out { @insert() }
  @crowded = match crowding {
    :spread_out => []
    :one => [@any_node()]
    :both => @model.children.keys()
    :both_by_chance(chance) => if @rng.chance(chance) { @model.children.keys() } else { [] }
  }
}

fn Trial.any_node(edit self) -> Node { @model.children.key_at(@rng.below(@model.children.size)) }

fn Trial.any_parent(edit self) -> Node {
  if @rng.choice(@crowded) is some(node) and @model.children.has(node) and @rng.chance(0.9) {
    return node
  }

  @any_node()
}

// Returns a random place among a parent's children, which is named in any of the ways it can be.
fn Trial.place_in(edit self, parent: Node) -> (Place, Int) {
  siblings = @model.children[parent]
  position = @rng.below(siblings.size + 1)
  place: Place = if @rng.chance(0.5) {
    siblings.get(position).map(next => Place.before(next)) else :last_in(parent)
  } else {
    siblings.get(position - 1).map(previous => Place.after(previous)) else :first_in(parent)
  }

  (place, position)
}

fn Trial.insert(edit self) {
  parent = @any_parent()
  (place, position) = @place_in(parent)
  number = @rng.below(3)
  node = @tree.insert(place, T.holding(number))
  @model.children[parent].insert(position, node)
  @model.children[node] = []
  @model.node_data[node] = number
}

fn Trial.set(edit self) {
  node = @any_node()
  @model.node_data[node] = @rng.below(3)
  @tree.set(node, T.holding(@model.node_data[node]))
}

fn Trial.move(edit self) {
  node = @any_node()
  parent = @any_parent()
  if @model.subtree(node).has(parent) {
    expect @tree.move(node, :last_in(parent)) fails :inside_itself
    return
  }

  @model.detach(node)
  (place, position) = @place_in(parent)
  @model.children[parent].insert(position, node)
  @tree.move(node, place)
}

// Returns some nodes, which are often repeated or among a parent's children, and seldom removed.
fn Trial.any_selection(edit self, parent: Node) -> List<Node> {
  var selection = List<Node>()
  for _ in 0..@rng.below(if @rng.chance(0.9) { 6 } else { @tree.size() }) {
    node = match @rng.below(40) {
      0 => @model.node_data.key_at(@rng.below(@model.node_data.size))
      1..=6 => copy @rng.choice(selection) else @any_node()
      7..=18 => copy @rng.choice(@model.children[parent]) else @any_node()
      else => @any_node()
    }

    // Without this, nearly every long selection would be refused.
    if @rng.chance(0.05) or @can_go_in(node, parent) { selection.push(node) }
  }

  selection
}

fn Trial.can_go_in(self, node: Node, parent: Node) -> Bool {
  not (@model.children.has(node) and @model.subtree(node).has(parent))
}

fn refusal_of(action: fn() fails Refusal) -> Refusal? {
  action() catch refusal { return refusal }
  none
}

// Moves a selection, and makes the separate moves in a copy of the tree. The two have to be refused
// alike, and to do the same work afterwards. If they're refused, the copy is one that isn't edited.
fn Trial.move_selection(edit self) {
  parent = @any_parent()
  (place, position) = @place_in(parent)
  selection = @any_selection(parent)
  before = copy @tree
  var twin = copy @tree
  refusal = refusal_of(() => {
    for i, node in selection {
      twin.move(node, if i == 0 { place } else { :after(selection[i - 1]) })
    }
  })

  expect refusal_of(() => @tree.move_selection(selection, place)) == refusal
  if refusal is none { @model.move_selection(selection, parent, position) } else { twin = before }
  for node, children in @model.children { expect @tree.children(node) == children }
  expect @tree.is_current() == twin.is_current()
  wanted = if @rng.chance(0.5) { some(@any_cells()) } else { none }
  expect work_of(@tree, @model, wanted) == work_of(twin, @model, wanted)
}

data Work<T: Payload> { computed: List<Cell>, asked: List<T>, changes: List<Change<Int, T>> }

// Returns all that a refresh computes and gives, after an ask if any values are wanted.
fn work_of<T: Payload>(take tree: Tree<Int, T, T>, model: Model, wanted: List<Cell>?) -> Work<T> {
  var work = Work<T> { computed: [], asked: [], changes: [] }
  if wanted is some(cells) {
    work.asked = tree.ask(cells, (each, inputs) => record(edit work.computed, model, each, inputs))
  }

  work.changes = tree.refresh((each, inputs) => record(edit work.computed, model, each, inputs))
  work
}

fn record<T: Payload>(
  edit computed: List<Cell>,
  model: Model,
  attribute: Int,
  inputs: Inputs<Int, T, T>,
) -> T {
  computed.push((inputs.node(), attribute))
  T.holding(model.mix(attribute, read_inputs(model.declared[attribute], inputs)))
}

fn Trial.remove(edit self) {
  node = @any_node()
  if node == @model.root { return }
  @tree.remove(node)
  for gone in @model.subtree(node) { @model.children.swap_remove(gone) }
  @model.detach(node)
}

fn Trial.change_setting(edit self) {
  attribute = @rng.below(@model.salts.size)
  @model.salts[attribute] += 1
  @tree.invalidate(attribute)
  for node, _ in @model.children { _ = @ledger.last_read.swap_remove((node, attribute)) }
}

// Evaluates the model, and notes each value whose inputs aren't what they were.
fn Ledger.start(edit self, model: Model, calls_allowed: Int) {
  @calls_left = calls_allowed
  @fresh = model.evaluate_all()
  @owed.clear()
  @computed.clear()
  for cell, evaluated in @fresh {
    is_unchanged = @last_read.get(cell) is some(readings) and readings == evaluated.readings
    if not is_unchanged { @owed.add(cell) }
  }
}

// The evaluator. It checks that the tree had a reason to call it, which also rules out a second
// call, and that every input is already what a fresh evaluation gives.
fn Ledger.evaluate<T: Payload>(
  edit self,
  model: Model,
  attribute: Int,
  inputs: Inputs<Int, T, T>,
) -> T {
  if @calls_left == 0 {
    @left_over.add_all(@owed)
    fail Stopped {}
  }

  @calls_left -= 1

  cell = (inputs.node(), attribute)
  @computed.push(cell)
  was_owed = @owed.swap_remove(cell)
  was_left_over = @left_over.swap_remove(cell)
  expect was_owed or was_left_over
  numbers = read_inputs(model.declared[attribute], inputs)
  expect numbers == numbers_in(@fresh[cell].readings)
  @last_read[cell] = @fresh[cell].readings
  T.holding(model.mix(attribute, numbers))
}

fn Trial.expect_finished(edit self) {
  @ledger.left_over.clear()
  expect @ledger.owed.is_empty() and @tree.size() == @model.children.size
  for node, children in @model.children {
    expect @tree.data(node).number() == @model.node_data[node] and @tree.children(node) == children
    expect children.all(child => @tree.parent(child) == node)
  }

  for (node, attribute), fresh in @ledger.fresh {
    expect @tree.get(node, attribute).number() == fresh.value
  }
}

fn Trial.read_one_value(edit self) {
  @ledger.start(@model, no_limit)
  node = @any_node()
  value = @tree.value(node, 0, (attribute, inputs) => @ledger.evaluate(@model, attribute, inputs))
  expect value.number() == @ledger.fresh[(node, 0)].value
  @expect_finished()
}

fn Trial.refresh(edit self, calls_allowed: Int) {
  @ledger.start(@model, calls_allowed)
  changes = @tree.refresh(
    (attribute, inputs) => @ledger.evaluate(@model, attribute, inputs)
  ) catch _ {
    expect @tree.get(@model.root, 0) fails Stale {}
    return
  }

  @expect_finished()
  differing = @ledger.fresh.filter_map(((node, attribute), fresh) => {
    before = @reported.get((node, attribute))?.value
    if before == fresh.value {
      none
    } else {
      Change {
        node,
        attribute,
        before: before.map(number => T.holding(number)),
        after: T.holding(fresh.value),
      }
    }
  })

  expect changes.size == differing.size and Set.of(changes) == Set.of(differing)
  @reported = @ledger.fresh
}

fn Trial.any_limit(edit self) -> Int {
  @rng.below(if @rng.chance(0.7) { 8 } else { 4 * @tree.size() })
}

fn Trial.any_cells(edit self) -> List<Cell> {
  List.filled_by(@rng.below(4), _ => (@any_parent(), @rng.below(@model.declared.size)))
}

fn Trial.ask(edit self, wanted: [Cell], calls_allowed: Int) {
  @ledger.start(@model, calls_allowed)
  needed = @model.needs(@ledger.fresh, wanted)
  was_current = @tree.is_current()
  values = some(@tree.ask(wanted, (attribute, inputs) => {
    expect needed.has((inputs.node(), attribute))
    @ledger.evaluate(@model, attribute, inputs)
  })) catch Stopped(_) {
    none
  }

  expect @tree.is_current() == was_current
  @ledger.left_over.add_all(@ledger.owed)
  found = values else return
  expect found.map(value => value.number()) == wanted.map(cell => @ledger.fresh[cell].value)
  expect not @ledger.owed.has_any(needed)
  @ledger.left_over.retain(cell => not needed.has(cell))
}

// Makes a few asks and parts of a refresh, and then finishes the refresh. Between them they have to
// compute what a refresh alone does in a copy of the tree.
fn Trial.race_a_refresh(edit self) {
  var twin = copy @tree, alone = Set<Cell>(), computed = List<Cell>()
  _ = twin.refresh((attribute, inputs) => {
    alone.add((inputs.node(), attribute))
    T.holding(@model.mix(attribute, read_inputs(@model.declared[attribute], inputs)))
  })

  wanted = @any_cells()
  for _ in 0..@rng.below(6) {
    match @rng.below(3) {
      0 => @refresh(@any_limit())
      1 => @ask(wanted, @any_limit())
      else => @ask(@any_cells(), no_limit)
    }

    computed.extend(@ledger.computed)
  }

  @refresh(no_limit)
  computed.extend(@ledger.computed)
  expect computed.size == alone.size and Set.of(computed) == alone
}

type Action =
  | insert
  | set
  | move
  | remove
  | change_setting
  | read_one_value
  | part_of_refresh
  | whole_refresh
  | whole_ask
  | part_of_ask
  | race_a_refresh
  | move_selection

// How often to take an action, given how often to make a part of a refresh. Trials that ask seldom
// finish a refresh, so that values stay owed for long.
fn Trial.weight_of(self, action: Action, parts: F64) -> F64 {
  finishes = if @asks > 0.0 { parts / 8.0 } else { parts }
  match action {
    :insert => 4.0
    :set => 3.0
    :move => 5.0
    :remove => 1.0
    :change_setting => 0.2
    :read_one_value => finishes
    :part_of_refresh => parts
    :whole_refresh => 2.0 * finishes
    :whole_ask => @asks
    :part_of_ask => @asks / 4.0
    :race_a_refresh => @asks / 16.0
    :move_selection => @selections
  }
}

fn Trial.act(edit self, action: Action) {
  match action {
    :insert => @insert()
    :set => @set()
    :move => @move()
    :remove => @remove()
    :change_setting => @change_setting()
    :read_one_value => @read_one_value()
    :part_of_refresh => @refresh(@any_limit())
    :whole_refresh => @refresh(no_limit)
    :whole_ask => @ask(@any_cells(), no_limit)
    :part_of_ask => @ask(@any_cells(), @any_limit())
    :race_a_refresh => @race_a_refresh()
    :move_selection => @move_selection()
  }
}

// Takes some random actions, and then refreshes the tree.
fn Trial.run(edit self, steps: Int) {
  // Some trials refresh after most edits, and some let many edits pile up.
  parts = [0.2, 1.0, 4.0][@rng.below(3)]
  weights = Action.all.map(action => @weight_of(action, parts))
  for _ in 0..steps {
    @act(Action.all[@rng.weighted(weights) else panic("edits have weight")])
  }

  @act(:whole_refresh)
}

// A refresh after one change of data takes a shortcut, which a mix of edits seldom reaches.
fn Trial.run_lone_edits(edit self, count: Int) {
  for _ in 0..count {
    @set()
    @refresh(no_limit)
  }
}

fn run_trial<T: Payload>(seed: Int, steps: Int) {
  var trial = Trial<T>.new(seed, Setup {}, few_declarations)
  trial.run(steps)
}

fn run_crowded_trial<T: Payload>(seed: Int) {
  setup = Setup { inserts: (130, 260), crowding: :both }
  var trial = Trial<T>.new(seed, setup, (edit rng) => if seed % 8 == 0 {
    many_declarations(edit rng)
  } else {
    few_declarations(edit rng)
  })

  trial.run(40)
  trial.run_lone_edits(10)
}

test "a short run of edits keeps every rule" (seed: Int) { run_trial<Int>(seed, 20) }

test "long runs of edits keep every rule" {
  set_time_limit(120s)
  for seed in 0..150 { run_trial<Int>(seed, 100) }
}

test "edits keep every rule with dozens of attributes" {
  set_time_limit(120s)
  for seed in 0..40 {
    var trial = Trial<Int>.new(seed, Setup {}, many_declarations)
    trial.run(50)
    trial.run_lone_edits(20)
  }
}

test "edits keep every rule with attributes that need several visits" {
  set_time_limit(120s)
  for seed in 0..800 {
    var trial = Trial<Int>.new(seed, Setup {}, tangled_declarations)
    trial.run(20)
    trial.run_lone_edits(20)
  }
}

test "edits keep every rule among a hundred siblings" {
  set_time_limit(120s)
  for seed in 0..16 { run_crowded_trial<Int>(seed) }
}

test "edits keep every rule with values and data that own memory, or are optional" {
  set_time_limit(120s)
  for seed in 0..60 {
    run_trial<Parcel>(seed, 100)
    run_trial<Parcel?>(seed, 100)
  }

  for seed in 0..8 {
    run_crowded_trial<Parcel>(seed)
    run_crowded_trial<Parcel?>(seed)
  }
}

// With several blocks of siblings, a change can be handed on into one that's waiting for its turn.
test "edits keep every rule among several hundred siblings" {
  set_time_limit(120s)
  setup = Setup { inserts: (300, 600), crowding: :one }
  for seed in 0..24 {
    var trial = Trial<Int>.new(seed, setup, (edit rng) => if seed % 2 == 0 {
      fading_count
    } else {
      few_declarations(edit rng)
    })

    trial.run(10)
    for _ in 0..20 {
      for _ in 0..trial.rng.between(2, 40) { trial.set() }
      trial.run(2)
    }
  }
}

fn run_asking_trial<T: Payload>(seed: Int, inserts: Int, steps: Int, crowding: F64 = 0.3) {
  setup = Setup {
    inserts: (inserts, inserts),
    crowding: :both_by_chance(crowding),
    asks: [2.0, 12.0],
  }

  var trial = Trial<T>.new(seed, setup, (edit rng) => match rng.below(8) {
    0 => many_declarations(edit rng)
    1..=3 => tangled_declarations(edit rng)
    else => few_declarations(edit rng)
  })

  trial.run(steps)

  // With few edits between them, most of what an ask needs is already up to date.
  for _ in 0..steps / 2 {
    trial.act(:set)
    trial.act(:whole_ask)
  }

  trial.act(:race_a_refresh)
}

test "a short run of edits and asks keeps every rule" (seed: Int) {
  run_asking_trial<Int>(seed, 5, 20)
}

test "long runs of edits and asks keep every rule" {
  set_time_limit(120s)
  for seed in 0..300 { run_asking_trial<Int>(seed, seed % 20, 60) }
}

test "asks keep every rule among a hundred siblings" {
  set_time_limit(120s)
  for seed in 0..12 { run_asking_trial<Int>(seed, 200, 40, crowding: 1.0) }
}

test "asks keep every rule with values and data that own memory, or are optional" {
  set_time_limit(120s)
  for seed in 0..40 { run_asking_trial<Parcel?>(seed, 10, 40) }
}

// A first ask in a tree that's up to date knows nothing yet of the nodes that edits haven't
// touched.
test "asks keep every rule in a tree that was refreshed before the first of them" {
  set_time_limit(120s)
  setup = Setup { inserts: (20, 70), crowding: :both_by_chance(0.6), asks: [20.0], selections: 1.0 }
  var trial = Trial<Int>.new(each(0..300), setup, (edit rng) => few_or_tangled(edit rng, 0.5))
  trial.act(:whole_refresh)
  trial.run(25)
}

test "asks keep every rule with more attributes than a word has bits" {
  set_time_limit(120s)
  var trial = Trial<Int>.new(each(0..8), Setup { inserts: (12, 12), asks: [12.0] }, (edit rng) => {
    count = rng.between(60, 140)
    ordered_declarations(edit rng, count)
  })

  trial.run(40)
}

fn run_selecting_trial<T: Payload>(
  seed: Int,
  inserts: Int,
  steps: Int,
  crowding: Crowding = :spread_out,
) {
  setup = Setup { inserts: (inserts, inserts), crowding, asks: [0.0, 6.0], selections: 15.0 }
  var trial = Trial<T>.new(seed, setup, (edit rng) => few_or_tangled(edit rng, 0.3))
  trial.run(steps)
}

test "a short run of edits with selections keeps every rule" (seed: Int) {
  run_selecting_trial<Int>(seed, 6, 20)
}

test "long runs of edits with selections keep every rule" {
  set_time_limit(120s)
  for seed in 0..200 { run_selecting_trial<Int>(seed, 1 + seed % 20, 60) }
}

test "selections keep every rule among a hundred siblings, with values that own memory" {
  set_time_limit(120s)
  for seed in 0..8 { run_selecting_trial<Parcel?>(seed, 200, 40, crowding: :both) }
}

// Refreshes a tree with an evaluator that fails after every few calls, and sometimes asks by way of
// `value`. Returns how many values were computed, and the changes.
fn refresh_in_parts(
  edit tree: Tree<Int, Int, Int>,
  model: Model,
  calls_per_part: Int,
) -> (Int, Set<Change<Int, Int>>) {
  var calls = 0, parts = 0
  loop {
    parts += 1
    if parts % 2 == 0 {
      _ = tree.value(model.root, 0, (attribute, inputs) => {
        evaluate_up_to(parts * calls_per_part, edit calls, model, attribute, inputs)
      }) catch Stopped(_) {
        continue
      }
    }

    changes = tree.refresh((attribute, inputs) => {
      evaluate_up_to(parts * calls_per_part, edit calls, model, attribute, inputs)
    }) catch _ {
      continue
    }

    return (calls, Set.of(changes))
  }
}

fn evaluate_up_to(
  limit: Int,
  edit calls: Int,
  model: Model,
  attribute: Int,
  inputs: Inputs<Int, Int, Int>,
) -> Int {
  if calls == limit { fail Stopped {} }
  calls += 1
  model.mix(attribute, read_inputs(model.declared[attribute], inputs))
}

// This runs out of time if a part takes time for the values that are left to later ones.
test "a large refresh in parts does the work of a whole one, and no more" {
  for seed in 0..6 {
    var trial = Trial<Int>.new(seed, Setup { inserts: (0, 0) }, (edit rng) => if seed % 2 == 0 {
      tangled_declarations(edit rng)
    } else {
      few_declarations(edit rng)
    })

    if seed % 3 == 0 { trial.crowded = [trial.any_node()] }
    for _ in 0..3 {
      for _ in 0..3000 { trial.insert() }
      for _ in 0..100 { trial.set() }
      trial.change_setting()
      var whole = copy trial.tree
      expect refresh_in_parts(edit trial.tree, trial.model, trial.rng.between(1, 2))
        == refresh_in_parts(edit whole, trial.model, no_limit)
    }
  }
}
