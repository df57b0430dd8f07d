// Counts the steps that edits and asks take in a large family, with random attributes. They have to
// be in proportion to the values that are computed, and not to the siblings.

import random
import runtime
import treeflow { Input, Inputs, Node, Tree }
import /fixtures/blocks { Attribute, Block, add_level, new_document }
import ./declarations { Declarations, nearby_declarations, read_inputs, tree_of }
import ./document { Layout }

// An edit or a value may take this many steps. A pass over the siblings takes ten times as many.
const steps_allowed = 25_000
const sibling_count = 2000

// Returns an attribute and all that it leads to by some kind of input.
fn reached(declared: Declarations, start: Int, read_by: fn(Input<Int>) -> Int?) -> Set<Int> {
  var found = Set<Int>(), waiting = [start].list()
  while waiting.pop() is some(attribute) {
    if found.add(attribute) {
      waiting.append(declared[attribute].filter_map(it => read_by(it)))
    }
  }

  found
}

fn own_read(input: Input<Int>) -> Int? {
  if input is :own(read) { read } else { none }
}

// This and the next are written from README.md, which makes an exception of a relay.
fn is_running(declared: Declarations, attribute: Int) -> Bool {
  reached(declared, attribute, own_read).any(reader => declared[reader].any(input => {
    input is :previous(read) and reached(declared, read, own_read).has(attribute)
  }))
}

fn has_relay(declared: Declarations) -> Bool {
  for reader, inputs in declared {
    for input in inputs {
      :previous(start) = input else continue
      onward = reached(declared, start, each => match each {
        :data => none
        :previous(read) if is_running(declared, read) => none
        :own(read) | :parent(read) | :previous(read) | :children(read) => read
      })

      if not is_running(declared, start) and onward.has(reader) { return true }
    }
  }

  false
}

type LargeFamily {
  rng: random.Rng,
  declared: Declarations,
  tree: Tree<Int, Int, Int>,
  // The family's parent and those above it, the family, and the nodes below it.
  ancestors: List<Node> = [],
  siblings: List<Node> = [],
  descendants: List<Node> = [],
  // Each value is the largest of its inputs or else 0, so that changes spread or don't.
  has_changes: Bool = false,
  computed: Int = 0,
}

fn LargeFamily.new(seed: Int) -> LargeFamily {
  var rng = random.new(seed)
  loop {
    declared = nearby_declarations(edit rng)
    if has_relay(declared) { continue }
    tree = tree_of<Int>(declared) catch :circular(_) { continue }
    var family = LargeFamily { rng, declared, tree }
    family.has_changes = family.rng.chance(0.4)
    family.grow()
    return family
  }
}

fn LargeFamily.grow(edit self) {
  var parent = @tree.root()
  @ancestors.push(parent)
  for _ in 0..@rng.below(4) {
    if @rng.chance(0.5) { _ = @tree.insert(:last_in(parent), 0) }
    parent = @tree.insert(:last_in(parent), 0)
    @ancestors.push(parent)
  }

  // What a sibling needs may depend on its descendants, so a few have more of them than the rest.
  @siblings = List.filled_by(sibling_count, _ => @tree.insert(:last_in(parent), 0))
  if @rng.chance(0.3) {
    @descendants = @siblings.map(each => @tree.insert(:last_in(each), 0))
  }

  for _ in 0..@rng.below(4) {
    var subtree = [@any_sibling()].list()
    for _ in 0..@rng.between(1, 6) {
      subtree.push(@tree.insert(:last_in(subtree[@rng.below(subtree.size)]), 0))
    }

    @descendants.extend(subtree[1..])
  }
}

fn LargeFamily.any_sibling(edit self) -> Node {
  match @rng.below(3) {
    0 => @siblings[@rng.below(3)]
    1 => @siblings[sibling_count - 1 - @rng.below(3)]
    else => @siblings[@rng.below(sibling_count)]
  }
}

fn LargeFamily.any_node(edit self) -> Node {
  match @rng.below(5) {
    0 | 1 => @ancestors[@rng.below(@ancestors.size)]
    2 => copy @rng.choice(@descendants) else @any_sibling()
    else => @any_sibling()
  }
}

fn largest_of(declared: [Input<Int>], inputs: Inputs<Int, Int, Int>) -> Int {
  read_inputs(declared, inputs, :last_child).flatten().max() else 0
}

fn LargeFamily.refresh(edit self) {
  _ = @tree.refresh((each, inputs) => Int(@has_changes) * largest_of(@declared[each], inputs))
}

fn LargeFamily.ask(edit self, node: Node, attribute: Int) {
  _ = @tree.ask([(node, attribute)], (each, inputs) => {
    @computed += 1
    Int(@has_changes) * largest_of(@declared[each], inputs)
  })
}

type Edit = keystroke | add_child | add_sibling | drag

// Makes an edit. One that adds a node also removes the one that it added the last time.
fn LargeFamily.make(edit self, change: Edit, node: Node, edit added: Node?) {
  if added.take() is some(earlier) {
    @tree.remove(earlier)
    if @rng.chance(0.5) { return }
  }

  match change {
    :add_child => added = @tree.insert(:last_in(node), 0)
    :add_sibling => added = @tree.insert(:after(@any_sibling()), 0)
    :drag => @tree.move(@any_sibling(), :before(@any_sibling()))
    :keystroke => @tree.set(node, @tree.data(node) + 1)
  }
}

fn steps_so_far() -> Int {
  runtime.read(:test_steps) else panic("a test counts its steps")
}

// Makes one kind of edit and one ask again and again.
fn LargeFamily.repeat_an_ask(edit self) {
  change = if @rng.chance(0.6) { Edit.keystroke } else { Edit.all[@rng.below(Edit.all.size)] }
  (edited, wanted, attribute) = (@any_node(), @any_node(), @rng.below(@declared.size))
  refreshes = @rng.chance(0.2)
  var added: Node? = none, computed_before = 0
  for round in 0..6 {
    started = steps_so_far()
    @computed = 0
    @make(change, edited, edit added)
    @ask(wanted, attribute)

    // The first ask may pay for earlier work, and any other for the ask before it.
    allowed = steps_allowed * (2 + @computed + computed_before)
    if round > 0 { expect steps_so_far() - started <= allowed }
    computed_before = @computed
    if refreshes { @refresh() }
  }
}

test "an ask takes steps for what it computes, whatever the attributes" {
  set_time_limit(120s)
  var family = LargeFamily.new(each(0..300))
  for _ in 0..8 {
    match family.rng.below(6) {
      0 => family.refresh()
      1 => family.tree.invalidate(family.rng.below(family.declared.size))
      else => {}
    }

    family.repeat_an_ask()
  }
}

test "a tree's first ask takes no steps for the nodes that it doesn't come near" {
  var document = new_document(), layout = Layout {}
  root = document.root()
  lines = add_level(edit document, [root], 10 * sibling_count, 0)
  _ = document.refresh((each, inputs) => layout.evaluate(each, inputs))
  wanted = each((root, Attribute.height), (lines[lines.size - 1], Attribute.top))
  started = steps_so_far()
  document.set(lines[sibling_count], Block { font: 10 })
  _ = document.ask([wanted], (each, inputs) => layout.evaluate(each, inputs))

  // Making room for the tree's debts takes a few steps for each node, though hardly any time.
  expect steps_so_far() - started < 30 * lines.size
}
