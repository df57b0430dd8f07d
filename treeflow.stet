// Keeps values current as they flow down from parents and up from children in an editable tree.
//
// Declare your attributes and what each one reads, edit the tree, and pass an evaluator to
// `refresh`. It's called only for the values whose inputs have changed.

pub module

import ./core/agenda { Agenda, Cell }
import ./core/order { Reads }
import ./core/schema { Schema }
import ./core/shape { Gap, Neighbors, Shape, Slot, has_no_circle }
import ./core/values { Values }

// Names a node, until it's removed. Use it only with the tree that it came from, or a copy of that.
pub type Node = shape.Node

// Where to put a node: `:first_in(parent)`, `:last_in(parent)`, `:before(node)` or `:after(node)`.
pub type Place = shape.Place

// Why a call was refused: `:no_such_node`, `:inside_itself`, `:beside_root` or `:removing_root`.
pub type Refusal = shape.Refusal

// Something that an attribute reads: `:data`, `:own(attribute)`, `:parent(attribute)`,
// `:previous(attribute)` or `:children(attribute)`.
pub type Input<Attribute: Owned> = schema.Input<Attribute>

// Why attributes were refused: `:circular(attribute)` or `:undeclared(attribute)`.
pub type SchemaError<Attribute: Owned> = schema.SchemaError<Attribute>

// A value that differs from the last refresh. `before` is none if the node is new since then.
pub data Change<Attribute: Owned, Value: Owned> {
  node: Node,
  attribute: Attribute,
  before: Value?,
  after: Value,
}

// The tree has been edited since its values were computed.
pub data Stale {}

Stale is Shown {
  fn text(self) -> Text { "the tree needs a refresh" }
}

// An ordered tree whose nodes each hold a Data, and have a Value for each Attribute.
pub type Tree<Attribute: Key + Copy + Owned, Data: Equal + Owned, Value: Equal + Copy + Owned> {
  schema: Schema<Attribute>,
  shape: Shape,
  data_by_slot: List<Data?>,
  values: Values<Value>,
  agenda: Agenda,
  // Edits only note what they disturb, and a refresh works out what that makes stale. So edits that
  // undo each other recompute nothing.
  edited: Map<Slot, History<Data>>,
  // The attributes that are stale at every node.
  invalidated: List<Size> = [],
}

// How a node was when the values were last computed. Its data is kept only once that's replaced.
type History<Data: Owned> = is_new | had(Neighbors, Data?)

// Returns a tree that has only a root. `inputs_of` says what each attribute reads.
pub fn Tree.new(
  attributes: [Attribute],
  inputs_of: fn(Attribute) -> List<Input<Attribute>>,
  take root_data: Data,
) -> Tree<Attribute, Data, Value> fails SchemaError<Attribute> {
  checked = Schema<Attribute>.new(attributes, inputs_of)
  var tree = Tree<Attribute, Data, Value> {
    shape: Shape.new(),
    data_by_slot: [],
    values: Values<Value>.new(checked.attributes.size),
    agenda: Agenda.new(checked.plan),
    edited: Map(),
    schema: checked,
  }

  tree.fill(shape.root, root_data)
  tree
}

// ## Reading the tree

pub fn Tree.root(self) -> Node { @shape.node(shape.root) }

// Counts the nodes, including the root.
pub fn Tree.size(self) -> Int { @shape.size() }

pub fn Tree.has(self, node: Node) -> Bool { @shape.has(node) }

pub fn Tree.data(self, node: Node) -> read Data fails Refusal { @data_in(@shape.slot(node)) }

// Returns none for the root.
pub fn Tree.parent(self, node: Node) -> Node? fails Refusal {
  @shape.neighbors(@shape.slot(node)).parent
}

pub fn Tree.children(self, node: Node) -> List<Node> fails Refusal {
  @shape.children(@shape.slot(node)).map(child => @shape.node(child))
}

fn Tree.data_in(self, slot: Slot) -> read Data {
  @data_by_slot[slot] else panic("every node has data")
}

// ## Editing it

pub fn Tree.insert(edit self, place: Place, take node_data: Data) -> Node fails Refusal {
  claim if fails { identical(self, old self) } else { @has(result) and not @is_current() }

  gap = @shape.gap_at(place)
  @remember_around(gap)
  slot = @shape.insert(gap)
  @fill(slot, node_data)
  @shape.node(slot)
}

// Replaces a node's data.
pub fn Tree.set(edit self, node: Node, take node_data: Data) fails Refusal {
  claim fails == not (old self).has(node)
  claim if fails { identical(self, old self) } else { not @is_current() }

  slot = @shape.slot(node)
  replaced = replace(edit @data_by_slot[slot], node_data)
  @remember(slot)
  if edit @edited[slot] is :had(_, data_then) and data_then is none { data_then = replaced }
}

// Moves a node with its descendants. A place beside the node itself leaves it where it is.
pub fn Tree.move(edit self, node: Node, place: Place) fails Refusal {
  claim if fails { identical(self, old self) } else { not @is_current() }
  claim if has_no_circle(old @shape.links) { has_no_circle(@shape.links) }

  slot = @shape.slot(node)
  to = @shape.gap_for_move(slot, place)
  @remember_around(@shape.gap_around(slot) else panic("every place is inside the root"))
  @remember_around(to)
  @remember(slot)
  @shape.move(slot, to)
}

// Removes a node with its descendants.
pub fn Tree.remove(edit self, node: Node) fails Refusal {
  claim if fails { identical(self, old self) } else { not @has(node) and @shape.has_expired(node) }

  slot = @shape.slot(node)
  @remember_around(@shape.gap_around(slot) else fail Refusal.removing_root)
  for gone in @shape.remove(slot) {
    @data_by_slot[gone] = none
    @values.forget(gone)
    _ = @edited.swap_remove(gone)
  }
}

// Makes an attribute stale at every node. Call it when the evaluator will compute that attribute
// differently, as after a change to a setting that it reads from outside the tree.
pub fn Tree.invalidate(edit self, attribute: Attribute) {
  claim not @is_current()

  _ = @invalidated.push_unique(@schema.number(attribute))
}

fn Tree.fill(edit self, slot: Slot, take node_data: Data) {
  if slot == @data_by_slot.size {
    @data_by_slot.push(none)
    @values.grow_to(slot + 1)
    @agenda.grow_to(slot + 1)
  }

  @data_by_slot[slot] = node_data
  @edited[slot] = :is_new
}

// Notes the nodes whose neighbors are about to change as a gap is filled or left.
fn Tree.remember_around(edit self, gap: Gap) {
  @remember(gap.parent)
  if gap.next is some(next) { @remember(next) }
}

fn Tree.remember(edit self, slot: Slot) {
  if not @edited.has(slot) { @edited[slot] = :had(@shape.neighbors(slot), none) }
}

// ## Asking for values

// Brings every value up to date, and lists those that differ from the last refresh.
//
// `evaluate` has to give equal values for equal inputs. If it fails, so does the refresh, and the
// next one carries on with the work that's left and lists the changes from both.
pub fn Tree.refresh<Attribute, Data, Value, E>(
  edit self,
  evaluate: fn(Attribute, Inputs<Attribute, Data, Value>) -> Value fails E,
) -> List<Change<Attribute, Value>> fails E {
  claim succeeds == @is_current()

  @recompute(evaluate)
  var changes = List<Change<Attribute, Value>>()
  @values.take_changes((cell, before, after) => changes.push(Change {
    node: @shape.node(cell.slot),
    attribute: @schema.attributes[cell.attribute],
    before,
    after,
  }))

  changes
}

// Brings every value up to date as `refresh` does, and returns one of them. The next `refresh`
// still lists the changes.
pub fn Tree.value<Attribute, Data, Value, E>(
  edit self,
  node: Node,
  attribute: Attribute,
  evaluate: fn(Attribute, Inputs<Attribute, Data, Value>) -> Value fails E,
) -> Value fails Refusal | E {
  cell = Cell { slot: @shape.slot(node), attribute: @schema.number(attribute) }
  @recompute(evaluate)
  @values.get(cell)
}

// Reads a value without computing any. It fails if the tree has been edited since they were.
pub fn Tree.get(self, node: Node, attribute: Attribute) -> read Value fails Refusal | Stale {
  claim succeeds == (@has(node) and @is_current())

  slot = @shape.slot(node)
  if not @is_current() { fail Stale {} }
  @values.get(Cell { slot, attribute: @schema.number(attribute) })
}

// Whether `get` can be used without a refresh.
pub fn Tree.is_current(self) -> Bool {
  @edited.is_empty() and @invalidated.is_empty() and @agenda.is_empty()
}

fn Tree.recompute<Attribute, Data, Value, E>(
  edit self,
  evaluate: fn(Attribute, Inputs<Attribute, Data, Value>) -> Value fails E,
) fails E {
  @mark_stale()
  while @agenda.first(@shape) is some(cell) {
    value = evaluate(@schema.attributes[cell.attribute], Inputs { tree: self, cell })
    @agenda.unmark(cell)
    if @values.put(cell, value) { @mark_readers(cell) }
  }
}

// Puts all that has gone stale on the agenda.
fn Tree.mark_stale(edit self) {
  @agenda.restart(@shape)
  for slot, history in replace(edit @edited, Map()) { @mark_edited(slot, history) }
  for attribute in replace(edit @invalidated, []) {
    for slot, links in @shape.links {
      if not links.is_vacant { @agenda.mark(@shape, Cell { slot, attribute }) }
    }
  }
}

// Marks the values that read something of a node's that's no longer as it was.
fn Tree.mark_edited(edit self, slot: Slot, history: History<Data>) {
  :had(then, data_then) = history else {
    // Its parent's readers are marked as its first values are stored.
    for attribute in 0..@schema.attributes.size { @agenda.mark(@shape, Cell { slot, attribute }) }
    return
  }

  if data_then is not none and data_then != @data_by_slot[slot] {
    @agenda.mark_each(@shape, slot, @schema.data_readers)
  }

  now = @shape.neighbors(slot)
  readers = @schema.neighbor_readers
  if now.parent != then.parent { @agenda.mark_each(@shape, slot, readers.parent) }
  if now.previous != then.previous { @agenda.mark_each(@shape, slot, readers.previous) }
  if now.last_child != then.last_child { @agenda.mark_each(@shape, slot, readers.children) }
  if now.previous != then.previous and @shape.links[slot].parent is some(parent) {
    @agenda.mark_each(@shape, parent, readers.children)
  }
}

// Marks the values that read one that has changed.
fn Tree.mark_readers(edit self, cell: Cell) {
  readers = @schema.readers[cell.attribute]
  links = @shape.links[cell.slot]
  @agenda.mark_each(@shape, cell.slot, readers.own)
  if links.next is some(next) { @agenda.mark_each(@shape, next, readers.previous) }
  if links.parent is some(parent) { @agenda.mark_each(@shape, parent, readers.children) }
  if readers.parent.is_empty() { return }
  for child in @shape.children(cell.slot) { @agenda.mark_each(@shape, child, readers.parent) }
}

// ## What an evaluator reads

// The inputs of the value that's being computed. Reading one that its attribute didn't declare is
// a panic, since the value would otherwise go stale unnoticed.
pub type Inputs<Attribute: Key + Copy + Owned, Data: Equal + Owned, Value: Equal + Copy + Owned> {
  tree: read Tree<Attribute, Data, Value>,
  cell: Cell,
}

pub fn Inputs.node(self) -> Node { @tree.shape.node(@cell.slot) }

pub fn Inputs.data(self) -> read Data {
  if not @tree.schema.data_readers.has(@cell.attribute) {
    panic("an evaluator read data that its attribute didn't declare")
  }

  @tree.data_in(@cell.slot)
}

pub fn Inputs.own(self, attribute: Attribute) -> read Value {
  @value_at(@cell.slot, @declared(@reads().own, attribute))
}

// Returns none at the root.
pub fn Inputs.parent(self, attribute: Attribute) -> read Value? {
  number = @declared(@reads().parent, attribute)
  @value_at(try @tree.shape.links[@cell.slot].parent, number)
}

// Returns none at a first child, and at the root.
pub fn Inputs.previous(self, attribute: Attribute) -> read Value? {
  number = @declared(@reads().previous, attribute)
  @value_at(try @tree.shape.links[@cell.slot].previous, number)
}

// Returns copies of the children's values, from first to last.
pub fn Inputs.children(self, attribute: Attribute) -> List<Value> {
  number = @declared(@reads().children, attribute)
  @tree.shape.children(@cell.slot).map(child => copy @value_at(child, number))
}

// Reads one of a `:children` input's values, without the cost of listing them all.
pub fn Inputs.last_child(self, attribute: Attribute) -> read Value? {
  number = @declared(@reads().children, attribute)
  @value_at(try @tree.shape.links[@cell.slot].last_child, number)
}

fn Inputs.reads(self) -> read Reads { @tree.schema.reads[@cell.attribute] }

// Returns an attribute's number, which has to be among those that were declared.
fn Inputs.declared(self, numbers: [Size], attribute: Attribute) -> Size {
  numbers.first_where(number => @tree.schema.attributes[number] == attribute)
    else panic("an evaluator read an input that its attribute didn't declare")
}

fn Inputs.value_at(self, slot: Slot, attribute: Size) -> read Value {
  @tree.values.get(Cell { slot, attribute })
}
