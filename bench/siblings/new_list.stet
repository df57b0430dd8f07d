// A numbered list that's never refreshed. Its total needs the number of an item only if that has
// children, so the others stay owed.

import treeflow { Input, Inputs }
import ./cases { Case, Item, add_letter, siblings }

type Attribute = number | label | lines | total

fn inputs_of(attribute: Attribute) -> List<Input<Attribute>> {
  match attribute {
    :number => [:previous(:number)]
    :label => [:parent(:number)]
    :lines => [:data]
    :total => [:own(:lines), :children(:label), :children(:total)]
  }
}

fn evaluate(attribute: Attribute, inputs: Inputs<Attribute, Item, Int>) -> Int {
  match attribute {
    :number => (inputs.previous(:number) else 0) + 1
    :label => inputs.parent(:number) else 0
    :lines => inputs.data().lines
    :total => inputs.own(:lines) + inputs.children(:label).sum() + inputs.children(:total).sum()
  }
}

pub fn type_in_it() {
  item = Item { lines: 1 }
  var case =
    Case<Attribute, Item>.new("a new list's total", Attribute.all, inputs_of, evaluate, item)
  root = case.tree.root()
  items = case.add_siblings(root, item)
  case.check(case.ask(root, :total).0 == 200_001)
  case.play((edit each, _) => {
    add_letter(edit each.tree, items[siblings / 2])
    each.check(each.ask(root, :total) == (200_001, 1))
  })

  _ = case.tree.insert(:last_in(items[siblings - 1]), item)
  case.check(case.ask(root, :total).0 == 300_002)
}
