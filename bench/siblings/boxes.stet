// Boxes that are stacked, and are as high as their text and the boxes inside them.

import treeflow { Input, Inputs }
import ./cases { Case, Item, add_letter, siblings }

type Attribute = width | top | height | bottom

fn inputs_of(attribute: Attribute) -> List<Input<Attribute>> {
  match attribute {
    :width => [:parent(:width)]
    :top => [:previous(:bottom)]
    :height => [:data, :own(:width), :children(:bottom)]
    :bottom => [:own(:top), :own(:height)]
  }
}

fn evaluate(attribute: Attribute, inputs: Inputs<Attribute, Item, Int>) -> Int {
  match attribute {
    :width => inputs.parent(:width) else 80
    :top => inputs.previous(:bottom) else 0
    :height =>
      inputs.data().letters.ceil_div(inputs.own(:width)) + (inputs.last_child(:bottom) else 0)
    :bottom => inputs.own(:top) + inputs.own(:height)
  }
}

// `order` picks one of the 24 ways to list the attributes.
pub fn type_in_the_last(order: Int) {
  var unlisted = copy Attribute.all[..]
  listed = [order / 6, order / 2 % 3, order % 2, 0].list().map(i => unlisted.remove(i))
  var case =
    Case<Attribute, Item>.new("the last box, with {listed}", listed, inputs_of, evaluate, Item {})
  last = case.add_siblings(case.tree.root(), Item { letters: 80 })[siblings - 1]
  case.refresh()
  case.play((edit each, round) => {
    add_letter(edit each.tree, last)
    each.check(each.ask(last, :bottom).0 == siblings + round.ceil_div(80))
  })
}
