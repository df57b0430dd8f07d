// Keeps values current as they flow down from parents and up from children in an editable tree.
//
// Declare your attributes and what each one reads, edit the tree, and pass an evaluator to
// `refresh`, or to `ask` for just a few values. It's called only for those whose inputs have
// changed.

pub module

import ./core/changes
import ./core/nodes
import ./core/schema
import ./core/shape
import ./core/tree

// An ordered tree whose nodes each hold a Data, and have a Value for each Attribute. Its calls are
// in core/tree.stet.
pub type Tree<Attribute: Key + Copy + Owned, Data: Equal + Owned, Value: Equal + Copy + Owned> =
  tree.Tree<Attribute, Data, Value>

// What an evaluator can read as it computes a value. Reading an input that its attribute didn't
// declare is a panic.
pub type Inputs<Attribute: Key + Copy + Owned, Data: Equal + Owned, Value: Equal + Copy + Owned> =
  tree.Inputs<Attribute, Data, Value>

// Names a node, until it's removed. Use it only with the tree that it came from, or a later copy
// of that.
pub type Node = nodes.Node

// Where to put a node: `:first_in(parent)`, `:last_in(parent)`, `:before(node)` or `:after(node)`.
pub type Place = shape.Place

// Why a call was refused: `:no_such_node`, `:inside_itself`, `:beside_root` or `:removing_root`.
pub type Refusal = shape.Refusal

// Something that an attribute reads: `:data`, `:own(attribute)`, `:parent(attribute)`,
// `:previous(attribute)` or `:children(attribute)`.
pub type Input<Attribute: Owned> = schema.Input<Attribute>

// Why attributes were refused: `:circular(attribute)` or `:undeclared(attribute)`.
pub type SchemaError<Attribute: Owned> = schema.SchemaError<Attribute>

// A value that differs from the last refresh: `Change { node, attribute, before, after }`. `before`
// is none if the node is new since then.
pub type Change<Attribute: Owned, Value: Owned> = changes.Change<Attribute, Value>

// The tree has been edited since its values were computed.
pub type Stale = tree.Stale
