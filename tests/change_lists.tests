// A list of changes holds memory in proportion to its own length, however it came about.

import runtime
import tasks
import treeflow { Change, Node }
import /fixtures/blocks { Attribute, Block, Document, Stopped, add_level, new_document }
import ./document { Layout }

// The call that computes the values after an edit, ahead of the refresh that lists them.
type Earlier = nothing | value | ask | part_of_refresh

// What then happens to most of those changes.
type Later = kept | undone | removed

fn refresh(edit document: Document, limit: Int? = none) -> List<Change<Attribute, Int>> {
  var layout = Layout { limit }
  document.refresh((each, inputs) => layout.evaluate(each, inputs)) catch Stopped(_) { [] }
}

fn compute(edit document: Document, call: Earlier) {
  var layout = Layout {}
  root = document.root()
  match call {
    :nothing => {}
    :value => _ = document.value(root, :height, (each, inputs) => layout.evaluate(each, inputs))
    :ask => _ = document.ask([(root, :height)], (each, inputs) => layout.evaluate(each, inputs))
    :part_of_refresh => _ = refresh(edit document, limit: 34_000)
  }
}

fn add_chapter(edit document: Document, lines: Size) -> Node {
  chapter = document.insert(:last_in(document.root()), Block {})
  _ = add_level(edit document, [chapter], lines, 1)
  chapter
}

fn memory_left() -> Int {
  runtime.read(:memory_left) else panic("the work has a limit")
}

// Returns the length of a list, and the bytes that dropping it frees.
fn weigh(take changes: List<Change<Attribute, Int>>) -> (Int, Int) {
  length = changes.size
  before = memory_left()
  changes = []
  (length, memory_left() - before)
}

test "a list of changes holds memory for its own length" {
  set_time_limit(120s)
  (lines, earlier, later) = (each(3, 12_000), each(Earlier.all), each(Later.all))
  weights = tasks.isolated(limits: tasks.Limits { memory: 1 << 30 }, () => {
    var document = new_document()
    chapter = add_chapter(edit document, lines)
    heading = add_chapter(edit document, 1)
    _ = add_chapter(edit document, 40_000)
    first = weigh(refresh(edit document))

    // The log may keep room from one refresh to the next.
    document.set(add_chapter(edit document, 5000), Block { font: 12 })
    second = weigh(refresh(edit document))

    document.set(chapter, Block { font: 20 })
    compute(edit document, earlier)
    document.set(heading, Block { font: 30 })
    match later {
      :kept => {}
      :undone => document.set(chapter, Block {})
      :removed => document.remove(chapter)
    }

    [first, second, weigh(refresh(edit document))].list()
  })

  // A change takes at most 32 bytes here, and a list that has grown by doubling may be half empty.
  for (length, bytes) in weights { expect 16 * length <= bytes <= 64 * length + 256 }
}
