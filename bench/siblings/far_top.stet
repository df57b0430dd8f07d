// The usual document, with edits to its first line while the last line's top is on screen.

import /fixtures/blocks { Attribute, Block, default_font, evaluate, inputs_of }
import ./cases { Case, siblings }

pub fn type_far_above() {
  var case =
    Case<Attribute, Block>.new("a top far below", Attribute.all, inputs_of, evaluate, Block {})
  lines = case.add_siblings(case.tree.root(), Block { lines: 1 })
  (first, last) = (lines[0], lines[siblings - 1])
  case.refresh()
  case.play((edit each, round) => {
    // Like a keystroke that fits on its line, this changes the data and none of the values.
    each.tree.set(first, Block { lines: 1, font: if round % 2 == 1 { default_font } else { none } })
    each.check(each.ask(last, :top) == (999_990, 2))
  })

  case.tree.set(first, Block { lines: 2 })
  case.check(case.ask(last, :top).0 == 1_000_000)
}
