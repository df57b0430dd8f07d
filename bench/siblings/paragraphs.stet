// Paragraphs that are stacked, and wrapped to their parent's width.

import treeflow { Input, Inputs }
import ./cases { Case, Item, add_letter, siblings }

type Attribute = width | top | bottom

fn inputs_of(attribute: Attribute) -> List<Input<Attribute>> {
  match attribute {
    :width => [:parent(:width)]
    :top => [:previous(:bottom)]
    :bottom => [:data, :parent(:width), :own(:top)]
  }
}

fn evaluate(attribute: Attribute, inputs: Inputs<Attribute, Item, Int>) -> Int {
  match attribute {
    :width => inputs.parent(:width) else 80
    :top => inputs.previous(:bottom) else 0
    :bottom => inputs.own(:top) + inputs.data().letters.ceil_div(inputs.parent(:width) else 80)
  }
}

pub fn type_in_the_last() {
  var case =
    Case<Attribute, Item>.new("the last paragraph", Attribute.all, inputs_of, evaluate, Item {})
  last = case.add_siblings(case.tree.root(), Item { letters: 80 })[siblings - 1]
  case.refresh()
  case.play((edit each, round) => {
    add_letter(edit each.tree, last)
    each.check(each.ask(last, :bottom) == (siblings + round.ceil_div(80), 1))
  })

  case.check(case.ask(last, :bottom) == (100_250, 0))
}
