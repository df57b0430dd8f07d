// A list that holds its own title, and whose height reads the font that its items inherit.

import treeflow { Input, Inputs }
import ./cases { Case, Item, add_letter }

type Attribute = font | content | height

fn inputs_of(attribute: Attribute) -> List<Input<Attribute>> {
  match attribute {
    :font => [:data, :parent(:font)]
    :content => [:children(:height)]
    :height => [:own(:content), :children(:font)]
  }
}

fn evaluate(attribute: Attribute, inputs: Inputs<Attribute, Item, Int>) -> Int {
  match attribute {
    :font => inputs.data().font else inputs.parent(:font) else 10
    :content => inputs.children(:height).sum()
    :height => inputs.own(:content) + inputs.children(:font).sum()
  }
}

pub fn type_in_it() {
  var case =
    Case<Attribute, Item>.new("a list's title", Attribute.all, inputs_of, evaluate, Item {})
  root = case.tree.root()
  _ = case.add_siblings(root, Item {})
  case.refresh()
  case.play((edit each, _) => {
    add_letter(edit each.tree, root)
    each.check(each.ask(root, :height) == (1_000_000, 1))
  })
}
