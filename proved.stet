// This file is only here for its proofs. It has them cover values and data that can be equal
// without being the same, or unequal to themselves, as floats can, and an evaluator that fails.

import ./treeflow { Inputs, Node, Place, Tree }

pub data Item { weight: F64, label: Text }
pub data TooHeavy {}
type Items = Tree<Text, Item, F64>

fn weigh(attribute: Text, inputs: Inputs<Text, Item, F64>) -> F64 {
  above = inputs.parent(attribute) else inputs.previous(attribute) else inputs.own(attribute)
  below = inputs.last_child(attribute) else F64(inputs.children(attribute).size)
  if below > 1.0 { fail TooHeavy {} }
  inputs.data().weight + above + below
}

pub fn make_every_call(place: Place, node: Node, item: Item) -> F64 {
  var items = Items.new(["weight"], _ => [:data], item)
  items.move(items.insert(place, item), place)
  items.move_selection([node], place)
  items.set(node, item)
  items.remove(node)
  items.invalidate("weight")
  _ = items.ask([(node, "weight")], weigh)
  _ = items.refresh(weigh)
  items.value(node, "weight", weigh) + items.get(node, "weight")
}
