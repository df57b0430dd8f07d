// Keeps values current as they flow down from parents and up from children in an editable tree.
//
// Declare your attributes and what each one reads, edit the tree, and pass an evaluator to
// `refresh`. It's called only for the values whose inputs have changed.

pub module

import ./core/agenda { Agenda }
import ./core/changes { ChangeLog }
import ./core/edits { Edits }
import ./core/nodes { Slot, slot_of }
import ./core/prefetching { prefetch_after, prefetch_around }
import ./core/rules { Rule, rules_of, undeclared }
import ./core/schema { Schema }
import ./core/seating { finds_children, no_block }
import ./core/shape { Gap, Shape, is_outside }
import ./core/values { Cell, Row, Values, no_row }

// Names a node, until it's removed. Use it only with the tree that it came from, or a copy of that.
pub type Node = nodes.Node

// Where to put a node: `:first_in(parent)`, `:last_in(parent)`, `:before(node)` or `:after(node)`.
pub type Place = shape.Place

// Why a call was refused: `:no_such_node`, `:inside_itself`, `:beside_root` or `:removing_root`.
pub type Refusal = shape.Refusal

// Something that an attribute reads: `:data`, `:own(attribute)`, `:parent(attribute)`,
// `:previous(attribute)` or `:children(attribute)`.
pub type Input<Attribute: Owned> = schema.Input<Attribute>

// Why attributes were refused: `:circular(attribute)` or `:undeclared(attribute)`.
pub type SchemaError<Attribute: Owned> = schema.SchemaError<Attribute>

// A value that differs from the last refresh: `Change { node, attribute, before, after }`. `before`
// is none if the node is new since then.
pub type Change<Attribute: Owned, Value: Owned> = changes.Change<Attribute, Value>

// The tree has been edited since its values were computed.
pub data Stale {}

Stale is Shown {
  fn text(self) -> Text { "the tree needs a refresh" }
}

// An ordered tree whose nodes each hold a Data, and have a Value for each Attribute.
pub type Tree<Attribute: Key + Copy + Owned, Data: Equal + Owned, Value: Equal + Copy + Owned> {
  schema: Schema<Attribute>,
  rules: List<Rule<Attribute>?>,
  shape: Shape,
  data_by_slot: List<Data?>,
  values: Values<Value>,
  log: ChangeLog<Attribute, Value>,
  agenda: Agenda,
  edits: Edits<Data>,
  // The attributes that are stale at every node.
  invalidated: List<Size> = [],
  // The values that were still stale when an evaluator failed.
  left_over: List<(Node, Size)> = [],
}

// Returns a tree that has only a root. `inputs_of` says what each attribute reads.
pub fn Tree.new(
  attributes: [Attribute],
  inputs_of: fn(Attribute) -> List<Input<Attribute>>,
  take root_data: Data,
) -> Tree<Attribute, Data, Value> fails SchemaError<Attribute> {
  checked = Schema<Attribute>.new(attributes, inputs_of)
  var tree = Tree<Attribute, Data, Value> {
    rules: rules_of(checked),
    shape: Shape.new(),
    data_by_slot: [],
    values: Values<Value>.new(checked.attributes.size),
    log: ChangeLog.new(),
    agenda: Agenda.new(checked.stages),
    edits: Edits<Data>.new(),
    schema: checked,
  }

  tree.fill(nodes.root, root_data)
  tree
}

// ## Reading the tree

pub fn Tree.root(self) -> Node { @shape.node(nodes.root) }

// Counts the nodes, including the root.
pub fn Tree.size(self) -> Int { @shape.size() }

pub fn Tree.has(self, node: Node) -> Bool { @shape.has(node) }

pub fn Tree.data(self, node: Node) -> read Data fails Refusal { @data_in(@shape.slot(node)) }

// Returns none for the root.
pub fn Tree.parent(self, node: Node) -> Node? fails Refusal {
  claim succeeds == @has(node)
  claim if succeeds {
    if result is some(parent) {
      @has(parent) and @shape.parent_of(node) == slot_of(parent)
    } else {
      node == @root()
    }
  }

  @shape.parent(@shape.slot(node))
}

pub fn Tree.children(self, node: Node) -> List<Node> fails Refusal {
  claim succeeds == @has(node)
  claim if succeeds {
    every child: Node {
      result.has(child) == (@has(child) and @shape.parent_of(child) == slot_of(node))
    }
  }

  claim if succeeds {
    every j in 0..result.size {
      every i in 0..j { result[i] != result[j] }
    }
  }

  proof finds_children(@shape.seating, slot_of(node))
  @shape.children(@shape.slot(node))
}

fn Tree.data_in(self, slot: Slot) -> read Data {
  @data_by_slot[slot] else panic("every node has data")
}

// ## Editing it

pub fn Tree.insert(edit self, place: Place, take node_data: Data) -> Node fails Refusal {
  spec was = old @shape
  claim if was.refusal_at(place) is some(reason) { fails reason } else { succeeds }
  claim if fails { identical(self, old self) } else { not @is_current() }
  claim if succeeds {
    not was.holds(result) and @shape.parent_of(result) == was.parent_at(place)
  }

  claim if succeeds {
    every node: Node { @has(node) == (was.holds(node) or node == result) }
  }

  gap = @shape.gap_at(place)
  @note_around(gap)
  slot = @shape.insert(gap)
  @values.follow_each(@shape.seating.shifts)
  @fill(slot, node_data)
  @shape.node(slot)
}

// Replaces a node's data.
pub fn Tree.set(edit self, node: Node, take node_data: Data) fails Refusal {
  claim fails == not (old self).has(node)
  claim if fails { identical(self, old self) } else { not @is_current() }

  slot = @shape.slot(node)
  if @is_current() { prefetch_around(@shape, @values, @data_by_slot, slot) }
  replaced = replace(edit @data_by_slot[slot], node_data) else panic("every node has data")
  @edits.note_replaced(node, replaced)
}

// Moves a node with its descendants. A place beside the node itself leaves it where it is.
pub fn Tree.move(edit self, node: Node, place: Place) fails Refusal {
  claim if fails { identical(self, old self) } else { not @is_current() }
  spec was = old @shape
  spec refusal = if was.holds(node) {
    was.refusal_to_move(slot_of(node), place)
  } else {
    some(Refusal.no_such_node)
  }

  claim if refusal is some(reason) { fails reason } else { succeeds }
  claim if succeeds { @shape.parent_of(node) == was.parent_at(place) }
  claim every other: Node {
    @has(other) == was.holds(other)
      and (other == node or not was.holds(other) or @shape.parent_of(other) == was.parent_of(other))
  }

  slot = @shape.slot(node)
  to = @shape.gap_for_move(slot, place)
  @note_around(@shape.gap_around(slot) else panic("every place is inside the root"))
  @note_around(to)
  @edits.note_neighbors(@shape, slot)
  @shape.move(slot, to)
  @values.follow_each(@shape.seating.shifts)
}

// Removes a node with its descendants.
pub fn Tree.remove(edit self, node: Node) fails Refusal {
  claim if fails { identical(self, old self) } else { not @is_current() }
  spec was = old @shape
  claim if not was.holds(node) {
    fails :no_such_node
  } else if slot_of(node) == nodes.root {
    fails :removing_root
  } else {
    succeeds
  }

  claim if succeeds {
    every other: Node {
      if was.holds(other) and not is_outside(was.links, slot_of(other), slot_of(node)) {
        not @has(other) and @shape.has_expired(other)
      } else {
        @has(other) == was.holds(other)
      }
    }
  }

  slot = @shape.slot(node)
  @note_around(@shape.gap_around(slot) else fail Refusal.removing_root)
  for gone in @shape.remove(slot) { @data_by_slot[gone] = none }
  @values.follow_each(@shape.seating.shifts)
}

// Makes an attribute stale at every node. Call it when the evaluator will compute that attribute
// differently, as after a change to a setting that it reads from outside the tree.
pub fn Tree.invalidate(edit self, attribute: Attribute) {
  claim not @is_current()

  _ = @invalidated.push_unique(@schema.number(attribute))
}

fn Tree.fill(edit self, slot: Slot, take node_data: Data) {
  if slot == @data_by_slot.size {
    @data_by_slot.push(node_data)
  } else {
    @data_by_slot[slot] = node_data
  }

  @edits.note_added(slot)
}

// Notes the nodes whose neighbors are about to change as a gap is filled or left.
fn Tree.note_around(edit self, gap: Gap) {
  @edits.note_neighbors(@shape, gap.parent)
  if gap.next is some(next) { @edits.note_neighbors(@shape, next) }
}

// ## Asking for values

// Brings every value up to date, and lists those that differ from the last refresh.
//
// `evaluate` has to give equal values for equal inputs. If it fails, so does the refresh, and the
// next one carries on with the work that's left and lists the changes from both.
pub fn Tree.refresh<Attribute, Data, Value, E>(
  edit self,
  evaluate: fn(Attribute, Inputs<Attribute, Data, Value>) -> Value fails E,
) -> List<Change<Attribute, Value>> fails E {
  claim succeeds == @is_current()

  @recompute(evaluate)
  @log.take(@schema, (node, attribute) => if @shape.has(node) {
    copy @values.get(@shape.seat(slot_of(node)), @schema.number(attribute))
  } else {
    none
  })
}

// Brings every value up to date as `refresh` does, and returns one of them. The next `refresh`
// still lists the changes.
pub fn Tree.value<Attribute, Data, Value, E>(
  edit self,
  node: Node,
  attribute: Attribute,
  evaluate: fn(Attribute, Inputs<Attribute, Data, Value>) -> Value fails E,
) -> Value fails Refusal | E {
  claim if succeeds { @is_current() }

  seat = @shape.seat(@shape.slot(node))
  number = @schema.number(attribute)
  @recompute(evaluate)
  @values.get(seat, number)
}

// Reads a value without computing any. It fails if the tree has been edited since they were.
pub fn Tree.get(self, node: Node, attribute: Attribute) -> read Value fails Refusal | Stale {
  claim succeeds == (@has(node) and @is_current())

  slot = @shape.slot(node)
  if not @is_current() { fail Stale {} }
  @values.get(@shape.seat(slot), @schema.number(attribute))
}

// Whether `get` can be used without a refresh, because no edit is pending and no value is stale.
pub inline fn Tree.is_current(self) -> Bool {
  @edits.is_empty() and @invalidated.is_empty() and @left_over.is_empty() and @agenda.is_empty()
}

fn Tree.recompute<Attribute, Data, Value, E>(
  edit self,
  evaluate: fn(Attribute, Inputs<Attribute, Data, Value>) -> Value fails E,
) fails E {
  claim succeeds == @is_current()

  if @is_current() { return }
  @prepare()
  while @agenda.next(@shape) is some(step) {
    invariant @edits.is_empty() and @invalidated.is_empty() and @left_over.is_empty()

    rule = @rules[step] else {
      if @agenda.is_spreading() {
        prefetch_after(@shape.seating, @values, @data_by_slot, @agenda.walk.seat)
      }

      @log.plan_for(@values.cells.size)
      @agenda.turn(@shape, step)
      continue
    }

    value = evaluate(rule.attribute, Inputs { tree: self, rule }) catch failure {
      @abandon(step)
      fail failure
    }

    edit stored = @values.cells[@agenda.walk.row + rule.number].value
    if stored is some(earlier) and earlier == value {
      stored = value
      continue
    }

    before = replace(edit stored, value)
    @log.add(Change {
      node: @agenda.walk.word.node(),
      attribute: rule.attribute,
      before,
      after: value,
    })

    @agenda.mark_readers(@shape, rule.effects)
  }
}

// Ends a walk whose evaluator failed at a step, and notes all the values that are still stale.
fn Tree.abandon(edit self, failed: Int) {
  claim if @rules.get(failed) is some(some(_)) { not @left_over.is_empty() }

  var step = failed
  loop {
    if @rules[step] is some(rule) {
      @left_over.push((@agenda.walk.word.node(), rule.number))
    } else {
      @agenda.turn(@shape, step)
    }

    step = @agenda.next(@shape) else return
  }
}

// Gets ready for a walk, and puts all that has gone stale on the agenda.
fn Tree.prepare(edit self) {
  claim @edits.is_empty() and @invalidated.is_empty() and @left_over.is_empty()

  @log.merge(@schema)
  @values.grow_to(@shape.seating.occupants.size)
  @agenda.grow_to(@shape.seating)
  @mark_edited()
  @edits.clear()
  for (node, attribute) in @left_over.take() {
    if @has(node) {
      @agenda.mark(@shape, slot_of(node), [@schema.stages.computing[attribute]])
    }
  }

  for attribute in @invalidated.take() {
    marks = [@schema.stages.computing[attribute]]
    for slot, links in @shape.links {
      if not links.is_vacant { @agenda.mark(@shape, Slot(slot), marks) }
    }
  }
}

// Marks the values that read something of an edited node's that's no longer as it was.
fn Tree.mark_edited(edit self) {
  triggers = @schema.triggers
  for slot in @edits.added {
    // Its parent's readers are marked as its first values are stored.
    if not @shape.links[slot].is_vacant { @agenda.mark(@shape, slot, triggers.new_node) }
  }

  for (node, then) in @edits.replaced {
    if not @has(node) or then == @data_in(slot_of(node)) { continue }
    if @edits.count() == 1 and @left_over.is_empty() and @invalidated.is_empty() {
      @agenda.mark_only(@shape, slot_of(node), triggers.new_data)
    } else {
      @agenda.mark(@shape, slot_of(node), triggers.new_data)
    }
  }

  for (node, then) in @edits.rearranged {
    if not @has(node) { continue }
    slot = slot_of(node)
    now = @shape.neighbors(slot)
    if now.parent != then.parent { @agenda.mark(@shape, slot, triggers.new_parent) }
    if now.previous != then.previous { @agenda.mark(@shape, slot, triggers.new_previous) }
    if now.last_child != then.last_child { @agenda.mark(@shape, slot, triggers.new_children) }
    if now.previous != then.previous and now.parent is some(parent) {
      @agenda.mark(@shape, slot_of(parent), triggers.new_children)
    }
  }
}

// ## What an evaluator reads

// The inputs of the value that's being computed. Reading one that its attribute didn't declare is
// a panic, since the value would otherwise go stale unnoticed.
pub type Inputs<Attribute: Key + Copy + Owned, Data: Equal + Owned, Value: Equal + Copy + Owned> {
  tree: read Tree<Attribute, Data, Value>,
  rule: read Rule<Attribute>,
}

pub inline fn Inputs.node(self) -> Node { @tree.agenda.walk.word.node() }

pub inline fn Inputs.data(self) -> read Data {
  if not @rule.reads_data {
    panic("an evaluator read data that its attribute didn't declare")
  }

  @tree.data_in(@tree.agenda.walk.word.slot())
}

pub inline fn Inputs.own(self, attribute: Attribute) -> read Value {
  @cell(@tree.agenda.walk.row, @rule.own.number(attribute)).computed()
}

// Returns none at the root.
pub inline fn Inputs.parent(self, attribute: Attribute) -> read Value? {
  @neighbor(@tree.agenda.walk.parent_row, @rule.parent.number(attribute))
}

// Returns none at a first child, and at the root.
pub inline fn Inputs.previous(self, attribute: Attribute) -> read Value? {
  @neighbor(@tree.agenda.walk.previous_row, @rule.previous.number(attribute))
}

// Returns copies of the children's values, from first to last.
pub inline fn Inputs.children(self, attribute: Attribute) -> List<Value> {
  number = @rule.children.number(attribute)
  if number == undeclared { refuse_undeclared() }
  first = @tree.agenda.walk.children
  if first == no_block {
    []
  } else {
    @tree.values.gather(number, @tree.shape.seating.blocks, first)
  }
}

// Reads one of a `:children` input's values, without the cost of listing them all.
pub inline fn Inputs.last_child(self, attribute: Attribute) -> read Value? {
  seat = @tree.shape.seating.last_child(@tree.agenda.walk.seat)
  @neighbor(@tree.values.row(seat), @rule.children.number(attribute))
}

// Returns none only if there's no such neighbor, and never for a value that hasn't been computed.
inline fn Inputs.neighbor(self, row: Row, number: Size) -> read Value? {
  claim (result is none) == (row == no_row)

  cell = @cell(row, number)
  if row == no_row { none } else { cell.computed() }
}

inline fn Inputs.cell(self, row: Row, number: Size) -> read Cell<Value> {
  @tree.values.cells.get(row + number) else refuse_undeclared()
}

fn refuse_undeclared() -> never {
  panic("an evaluator read an input that its attribute didn't declare")
}
