// Rows of cells. A cell's amount includes its row's, and the total is of all the cells so far.

import treeflow { Input, Inputs }
import ./cases { Case, Item, siblings }

type Attribute = amount | total

fn inputs_of(attribute: Attribute) -> List<Input<Attribute>> {
  match attribute {
    :amount => [:data, :parent(:amount)]
    :total => [:children(:amount), :previous(:total)]
  }
}

fn evaluate(attribute: Attribute, inputs: Inputs<Attribute, Item, Int>) -> Int {
  match attribute {
    :amount => inputs.data().number + (inputs.parent(:amount) else 0)
    :total => inputs.children(:amount).sum() + (inputs.previous(:total) else 0)
  }
}

pub fn change_a_row() {
  var case =
    Case<Attribute, Item>.new("a running total", Attribute.all, inputs_of, evaluate, Item {})
  rows = case.add_siblings(case.tree.insert(:last_in(case.tree.root()), Item {}), Item {})
  for row in rows { _ = case.tree.insert(:last_in(row), Item { number: 1 }) }
  case.refresh()
  case.play((edit each, number) => {
    each.tree.set(rows[siblings - 12], Item { number })
    each.check(each.ask(rows[siblings - 10], :total) == (99_991 + number, 5))
  })
}
