// A user's attributes and what each one reads, checked and numbered in evaluation order.

import ./order { Reads, evaluation_order, renumbered }
import ./plan { Plan }
import ./stages { Mark, Stages }

// Something that an attribute of a node reads: the node's data, or an attribute of the node itself,
// of its parent, of its previous sibling or of its children.
pub type Input<Attribute: Owned> =
  | data
  | own(Attribute)
  | parent(Attribute)
  | previous(Attribute)
  | children(Attribute)

// An attribute is circular if it would depend on itself in some tree, and undeclared if it's read
// but isn't one of the schema's attributes.
pub type SchemaError<Attribute: Owned> = circular(Attribute) | undeclared(Attribute)

SchemaError<Attribute: Owned + Shown> is Shown {
  fn text(self) -> Text {
    match self {
      :circular(attribute) => "the attribute {attribute} could depend on itself"
      :undeclared(attribute) => "the attribute {attribute} is read but isn't declared"
    }
  }
}

pub type Schema<Attribute: Key + Copy + Owned> {
  pub readonly attributes: List<Attribute>,
  numbers: Map<Attribute, Size>,
  pub readonly reads: List<Reads>,
  pub readonly data_readers: List<Size>,
  // For each attribute, the attributes that read it as their own, as their parent's and so on.
  pub readonly readers: List<Reads>,
  pub readonly stages: Stages,
  pub readonly triggers: Triggers,
}

// The steps that each kind of edit makes due at a node.
pub data Triggers {
  new_node: List<Mark>,
  new_data: List<Mark>,
  new_parent: List<Mark>,
  new_previous: List<Mark>,
  new_children: List<Mark>,
}

// Declares attributes, in any order. `inputs_of` says what each one reads.
pub fn Schema.new(
  attributes: [Attribute],
  inputs_of: fn(Attribute) -> List<Input<Attribute>>,
) -> Schema<Attribute> fails SchemaError<Attribute> {
  declared = Set.of(attributes).keys()
  inputs = declared.map(attribute => inputs_of(attribute))
  positions = numbered(declared)
  declared_reads = inputs.map(each => reads_of(each, positions))
  order = evaluation_order(declared_reads) catch circle {
    fail :circular(declared[circle.attribute])
  }

  ordered = order.map(position => declared[position])
  reads = renumbered(declared_reads, order)
  var data_readers = List<Size>()
  for number, position in order {
    if inputs[position].has(:data) { data_readers.push(number) }
  }

  stages = Stages.new(Plan.new(reads))
  neighbor_readers = neighbor_readers_of(reads)
  triggers = Triggers {
    new_node: stages.marks(List.filled_by(order.size, number => Size(number))),
    new_data: stages.marks(data_readers),
    new_parent: stages.marks(neighbor_readers.parent),
    new_previous: stages.marks(neighbor_readers.previous),
    new_children: stages.marks(neighbor_readers.children),
  }

  Schema {
    numbers: numbered(ordered),
    attributes: ordered,
    data_readers,
    readers: readers_of(reads),
    stages,
    triggers,
    reads,
  }
}

pub fn Schema.number(self, attribute: Attribute) -> Size {
  @numbers.get(attribute) else panic("the attribute isn't in the tree's schema")
}

fn numbered<Attribute: Key + Copy + Owned>(attributes: [Attribute]) -> Map<Attribute, Size> {
  var numbers = Map<Attribute, Size>()
  for number, attribute in attributes { numbers[attribute] = number }
  numbers
}

fn reads_of<Attribute: Key + Copy + Owned>(
  inputs: [Input<Attribute>],
  numbers: Map<Attribute, Size>,
) -> Reads fails SchemaError<Attribute> {
  var reads = Reads {}
  for input in inputs {
    match input {
      :data => {}
      :own(read) => reads.own.push(numbers.get(read) else fail :undeclared(read))
      :parent(read) => reads.parent.push(numbers.get(read) else fail :undeclared(read))
      :previous(read) => reads.previous.push(numbers.get(read) else fail :undeclared(read))
      :children(read) => reads.children.push(numbers.get(read) else fail :undeclared(read))
    }
  }

  reads
}

fn readers_of(reads: [Reads]) -> List<Reads> {
  var readers = List.filled(reads.size, Reads {})
  for reader, each in reads {
    for read in each.own { readers[read].own.push(reader) }
    for read in each.parent { readers[read].parent.push(reader) }
    for read in each.previous { readers[read].previous.push(reader) }
    for read in each.children { readers[read].children.push(reader) }
  }

  readers
}

// Returns the attributes that read anything of each neighbor.
fn neighbor_readers_of(reads: [Reads]) -> Reads {
  var readers = Reads {}
  for reader, each in reads {
    if not each.parent.is_empty() { readers.parent.push(reader) }
    if not each.previous.is_empty() { readers.previous.push(reader) }
    if not each.children.is_empty() { readers.children.push(reader) }
  }

  readers
}
