// Times moving large selections, next to the separate moves in a copy of the document, and checks
// where the nodes end up. Each part has to take under ten seconds.

import treeflow { Node, Place }
import /fixtures/blocks { Block, Document, add_level, evaluate, new_document }
import ./checks { check, check_time }

// Moves a selection to be first in a parent some number of times, and refreshes the document.
fn drag(edit document: Document, what: Str, selection: [Node], parent: Node, times: Int = 1) {
  var twin = copy document
  started = Clock.monotonic()
  for _ in 0..times { document.move_selection(selection, :first_in(parent)) }
  moved = Clock.monotonic()
  changes = document.refresh(evaluate)
  refreshed = Clock.monotonic()
  for _ in 0..times {
    var place = Place.first_in(parent)
    for node in selection {
      twin.move(node, place)
      place = :after(node)
    }
  }

  Console.print(
    "{what}: moved in {moved - started}, or separately in {Clock.monotonic() - refreshed}, "
      + "and refreshed in {refreshed - moved}"
  )
  check_time(refreshed - started, what)
  check(document.children(parent) == selection, "the order of {what}")
  check(twin.refresh(evaluate) == changes, "the changes after {what}")
}

fn reverse_lines(count: Size) {
  var document = new_document()
  root = document.root()
  lines = add_level(edit document, [root], count, 1)
  _ = document.refresh(evaluate)
  drag(edit document, "{count} lines in reverse", lines.reversed(), root)
  check(document.get(lines[0], :top) == 10 * (count - 1), "the first line's top")

  // This ask leaves every value owed.
  document.set(root, Block { font: 20 })
  _ = document.ask([(root, :font)], evaluate)
  drag(edit document, "{count} lines after an ask", lines, root)
  check(document.get(lines[count - 1], :top) == 20 * (count - 1), "the last line's top")
}

// This runs out of time if a call takes time for the subtrees, or for the whole document.
fn drag_chapters() {
  var book = new_document()
  chapters = add_level(edit book, [book.root()], 4, 1)
  _ = add_level(edit book, chapters, 250_000, 1)
  _ = book.refresh(evaluate)
  drag(edit book, "four long chapters, again and again", chapters.reversed(), book.root(), 200_000)
}

fn drag_down_a_chain() {
  var chain = new_document(), deepest = chain.root()
  lines = add_level(edit chain, [deepest], 100, 1)
  for _ in 0..1_000_000 { deepest = chain.insert(:last_in(deepest), Block {}) }
  _ = chain.refresh(evaluate)
  drag(edit chain, "100 lines to the end of a chain", lines, deepest)
}

fn main() {
  reverse_lines(100_000)
  reverse_lines(1_000_000)
  drag_chapters()
  drag_down_a_chain()
}
