// Times an editor that asks for values in a long document, and checks what it gets and how many
// values that computes. Each part has to take under ten seconds.

import random
import treeflow { Node, Refusal }
import /fixtures/blocks { Attribute, Block, Document, Stopped, add_level, evaluate, new_document }
import ./checks { check, check_time }

// Returns a value, and how many were computed for it.
fn ask(edit document: Document, node: Node, wanted: Attribute) -> (Int, Int) {
  var calls = 0
  values = document.ask([(node, wanted)], (attribute, inputs) => {
    calls += 1
    evaluate(attribute, inputs)
  })

  (values[0], calls)
}

fn refresh_ten_values(edit document: Document) {
  var calls = 0
  _ = document.refresh((attribute, inputs) => {
    if calls == 10 { fail Stopped {} }
    calls += 1
    evaluate(attribute, inputs)
  }) catch _ {}
}

fn add_line(edit document: Document, run: Node) {
  document.set(run, Block { lines: document.data(run).lines + 1 })
}

fn timed(what: Str, is_right: fn() -> Bool fails Refusal) {
  started = Clock.monotonic()
  check(is_right(), what)
  took = Clock.monotonic() - started
  Console.print("{what}: {took}")
  check_time(took, what)
}

const rounds = 20_000

fn edit_a_book() {
  var book = new_document()
  chapters = add_level(edit book, [book.root()], 50, 0)
  sections = add_level(edit book, chapters, 20, 0)
  paragraphs = add_level(edit book, sections, 100, 0)
  runs = add_level(edit book, paragraphs, 4, 1)
  (paragraph, run) = (paragraphs[paragraphs.size - 1], runs[runs.size - 1])
  timed("the first ask", () => book.size() == 501_051 and ask(edit book, run, :height) == (10, 6))

  var height = 0
  timed("keystrokes, asks and parts of a refresh", () => {
    for _ in 0..rounds {
      add_line(edit book, run)
      height = ask(edit book, paragraph, :height).0
      refresh_ten_values(edit book)
    }

    height == 200_040
  })

  timed("the rest of the refresh", () => book.refresh(evaluate).size == 3 * book.size())
  timed("keystrokes and asks for the total height", () => {
    var rng = random.new(1)
    for _ in 0..rounds {
      add_line(edit book, runs[rng.below(runs.size)])
      height = ask(edit book, book.root(), :height).0
    }

    height == 4_400_000
  })
}

fn ask_in_a_chain() {
  var chain = new_document(), deepest = chain.root()
  while chain.size() < 1_000_000 { deepest = chain.insert(:last_in(deepest), Block {}) }
  timed("the deepest font", () => ask(edit chain, deepest, :font) == (10, 1_000_000))
  timed("the rest of the chain", () => chain.refresh(evaluate).size == 3 * chain.size())
}

fn main() {
  edit_a_book()
  ask_in_a_chain()
}
