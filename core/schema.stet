// A user's attributes and what each one reads, checked and numbered in evaluation order.

import ./order { Reads, evaluation_order, renumbered }
import ./plan { Plan }
import ./stages { Lane, Mark, Stages }

// Something that an attribute of a node reads: the node's data, or an attribute of the node itself,
// of its parent, of its previous sibling or of its children.
pub type Input<Attribute: Owned> =
  | data
  | own(Attribute)
  | parent(Attribute)
  | previous(Attribute)
  | children(Attribute)

// An attribute is circular if it would depend on itself in some tree, and undeclared if it's read
// but isn't one of the schema's attributes.
pub type SchemaError<Attribute: Owned> = circular(Attribute) | undeclared(Attribute)

SchemaError<Attribute: Owned + Shown> is Shown {
  fn text(self) -> Text {
    match self {
      :circular(attribute) => "the attribute {attribute} could depend on itself"
      :undeclared(attribute) => "the attribute {attribute} is read but isn't declared"
    }
  }
}

pub type Schema<Attribute: Key + Copy + Owned> {
  pub readonly attributes: List<Attribute>,
  numbers: Map<Attribute, Size>,
  pub readonly reads: List<Reads>,
  pub readonly data_readers: List<Size>,
  // For each attribute, the attributes that read it as their own, as their parent's and so on.
  pub readonly readers: List<Reads>,
  pub readonly stages: Stages,
  pub readonly triggers: Triggers,
}
  claim @stages.is_sound(),
    @stages.computing.size == @attributes.size,
    @reads.size == @attributes.size
  claim are_numbered(@attributes, @numbers)
  claim are_readers(@readers, @reads)
  claim @triggers.are_right(@stages, @reads, @data_readers)

// The steps that each kind of edit makes due at a node.
pub data Triggers {
  new_node: List<Mark>,
  new_data: List<Mark>,
  new_parent: List<Mark>,
  new_previous: List<Mark>,
  new_children: List<Mark>,
}

// Declares attributes, in any order. `inputs_of` says what each one reads.
pub fn Schema.new(
  attributes: [Attribute],
  inputs_of: fn(Attribute) -> List<Input<Attribute>>,
) -> Schema<Attribute> fails SchemaError<Attribute> {
  declared = Set.of(attributes).keys()
  inputs = declared.map(attribute => inputs_of(attribute))
  positions = numbered(declared)
  declared_reads = inputs.map(each => reads_of(each, positions))
  order = evaluation_order(declared_reads) catch circle {
    fail :circular(declared[circle.attribute])
  }

  ordered = order.map(position => declared[position])
  reads = renumbered(declared_reads, order)
  var data_readers = List<Size>()
  for number, position in order {
    if inputs[position].has(:data) { data_readers.push(number) }
  }

  stages = Stages.new(Plan.new(reads))
  numbers = numbered(ordered)
  if stages.computing.size != ordered.size { panic("a plan computes every attribute") }
  neighbor_readers = neighbor_readers_of(reads)
  triggers = Triggers {
    new_node: stages.marks(List.filled_by(order.size, number => Size(number))),
    new_data: stages.marks(data_readers),
    new_parent: stages.marks(neighbor_readers.parent),
    new_previous: stages.marks(neighbor_readers.previous),
    new_children: stages.marks(neighbor_readers.children),
  }

  Schema {
    numbers,
    attributes: ordered,
    data_readers,
    readers: readers_of(reads),
    stages,
    triggers,
    reads,
  }
}

pub fn Schema.number(self, attribute: Attribute) -> Size {
  claim @number_of(attribute) == result, @attributes.get(result) == attribute

  @numbers.get(attribute) else panic("the attribute isn't in the tree's schema")
}

fn numbered<Attribute: Key + Copy + Owned>(attributes: [Attribute]) -> Map<Attribute, Size> {
  claim are_numbered(attributes, result)

  var numbers = Map<Attribute, Size>()
  for number, attribute in attributes {
    if numbers.has(attribute) { panic("an attribute is numbered once") }
    numbers[attribute] = number
  }

  numbers
}

fn reads_of<Attribute: Key + Copy + Owned>(
  inputs: [Input<Attribute>],
  numbers: Map<Attribute, Size>,
) -> Reads fails SchemaError<Attribute> {
  var reads = Reads {}
  for input in inputs {
    match input {
      :data => {}
      :own(read) => reads.own.push(numbers.get(read) else fail :undeclared(read))
      :parent(read) => reads.parent.push(numbers.get(read) else fail :undeclared(read))
      :previous(read) => reads.previous.push(numbers.get(read) else fail :undeclared(read))
      :children(read) => reads.children.push(numbers.get(read) else fail :undeclared(read))
    }
  }

  reads
}

fn readers_of(reads: [Reads]) -> List<Reads> {
  claim are_readers(result, reads)

  own = inverted(reads.map(each => copy each.own))
  parent = inverted(reads.map(each => copy each.parent))
  previous = inverted(reads.map(each => copy each.previous))
  children = inverted(reads.map(each => copy each.children))
  List.filled_by(reads.size, read => Reads {
    own: own[read],
    parent: parent[read],
    previous: previous[read],
    children: children[read],
  })
}

// Returns the positions of the lists that each number is in.
fn inverted(lists: [List<Size>]) -> List<List<Size>> {
  claim result.size == lists.size, inverts(result, lists, [])

  var positions = List.filled(lists.size, List<Size>())
  for position, list in lists {
    for done, number in list {
      invariant positions.size == lists.size, inverts(positions, lists[..position], list[..done])

      positions[number].push(position)
    }
  }

  positions
}

// Returns the attributes that read anything of each neighbor.
fn neighbor_readers_of(reads: [Reads]) -> Reads {
  claim read_neighbors(result, reads)

  var readers = Reads {}
  for reader, each in reads {
    if not each.parent.is_empty() { readers.parent.push(reader) }
    if not each.previous.is_empty() { readers.previous.push(reader) }
    if not each.children.is_empty() { readers.children.push(reader) }
  }

  readers
}

// ## What the claims mean

pub spec fn Schema.number_of(self, attribute: Attribute) -> Size? { @numbers.get(attribute) }

pub spec fn reads_at(reads: [Reads], attribute: Size) -> Reads {
  reads.get(attribute) else Reads {}
}

spec fn are_numbered<Attribute: Key>(
  attributes: [Attribute],
  numbers: Map<Attribute, Size>,
) -> Bool {
  (every number, attribute in attributes { numbers.get(attribute) == number })
    and every attribute, number in numbers { attributes.get(number) == attribute }
}

spec fn are_readers(readers: [Reads], reads: [Reads]) -> Bool {
  readers.size == reads.size and every lane: Lane {
    every read: Size {
      every reader: Size {
        lane.readers_in(reads_at(readers, read)).has(reader)
          == lane.readers_in(reads_at(reads, reader)).has(read)
      }
    }
  }
}

// `partial` is the start of the list that comes after `lists`.
spec fn inverts(positions: [List<Size>], lists: [List<Size>], partial: [Size]) -> Bool {
  every number: Size {
    every position: Size {
      (number < positions.size and positions[number].has(position))
        == if position < lists.size {
          lists[position].has(number)
        } else {
          position == lists.size and partial.has(number)
        }
    }
  }
}

spec fn read_neighbors(readers: Reads, reads: [Reads]) -> Bool {
  every reader: Size {
    readers.parent.has(reader) != reads_at(reads, reader).parent.is_empty()
      and readers.previous.has(reader) != reads_at(reads, reader).previous.is_empty()
      and readers.children.has(reader) != reads_at(reads, reader).children.is_empty()
  }
}

// Each kind of edit marks the attributes that read what it changes, and no others.
spec fn Triggers.are_right(self, stages: Stages, reads: [Reads], data_readers: [Size]) -> Bool {
  stages.all_fit(@new_node)
    and stages.all_fit(@new_data)
    and stages.all_fit(@new_parent)
    and stages.all_fit(@new_previous)
    and stages.all_fit(@new_children)
    and every attribute: Size {
      stages.has_marked(@new_node, attribute) == (attribute < reads.size)
        and stages.has_marked(@new_data, attribute) == data_readers.has(attribute)
        and stages.has_marked(@new_parent, attribute)
          != reads_at(reads, attribute).parent.is_empty()
        and stages.has_marked(@new_previous, attribute)
          != reads_at(reads, attribute).previous.is_empty()
        and stages.has_marked(@new_children, attribute)
          != reads_at(reads, attribute).children.is_empty()
    }
}

pub spec fn are_within(reads: [Reads], count: Size) -> Bool {
  every lane: Lane {
    every reader: Size {
      every read in lane.readers_in(reads_at(reads, reader)) { read < count }
    }
  }
}

pub proof fn reads_only_its_attributes<Attribute: Key + Copy + Owned>(schema: Schema<Attribute>) {
  claim are_within(schema.reads, schema.attributes.size)

  prove every lane: Lane {
    every reader: Size {
      every read in lane.readers_in(reads_at(schema.reads, reader)) {
        read < schema.attributes.size
      }
    }
  } by {
    prove lane.readers_in(reads_at(schema.readers, read)).has(reader)
  }
}
