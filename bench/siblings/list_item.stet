// An item of a flexible list, in which wishes flow up, widths flow down and heights flow up again.

import treeflow { Input, Inputs }
import ./cases { Case, Item, add_letter, siblings }

type Attribute = lines | wish | width | content | height

fn inputs_of(attribute: Attribute) -> List<Input<Attribute>> {
  match attribute {
    :lines => [:data]
    :wish => [:data, :children(:wish)]
    :width => [:own(:wish), :parent(:width)]
    :content => [:children(:height)]
    :height => [:own(:lines), :own(:content), :children(:width)]
  }
}

fn evaluate(attribute: Attribute, inputs: Inputs<Attribute, Item, Int>) -> Int {
  match attribute {
    :lines => inputs.data().lines
    :wish => inputs.data().wish + inputs.children(:wish).sum()
    :width => min(inputs.own(:wish), inputs.parent(:width) else 80)
    :content => inputs.children(:height).sum()
    :height => inputs.own(:lines) + inputs.own(:content) + inputs.children(:width).sum()
  }
}

pub fn type_in_it() {
  item = Item { lines: 1, wish: 50 }
  var case = Case<Attribute, Item>.new("a list's item", Attribute.all, inputs_of, evaluate, item)
  root = case.tree.root()
  middle = case.add_siblings(root, item)[siblings / 2]
  case.refresh()
  case.play((edit each, _) => {
    add_letter(edit each.tree, middle)
    each.check(each.ask(root, :height) == (5_100_001, 2))
  })
}
