// Keeps the lists of changes from restyling one chapter of a long document, in limited memory.

import tasks
import /fixtures/blocks { Block, add_level, evaluate, new_document }

fn restyle() -> Text {
  var book = new_document()
  chapters = add_level(edit book, [book.root()], 50, 0)
  paragraphs = add_level(edit book, chapters, 4000, 0)
  _ = add_level(edit book, paragraphs, 4, 1)
  _ = book.refresh(evaluate)
  history = List.filled_by(30, i => {
    book.set(chapters[0], Block { font: 11 + i })
    book.refresh(evaluate)
  })

  sizes = Set.of(history.map(changes => changes.size)).keys()
  "{book.size()} nodes, {history.size} lists of {sizes} changes"
}

fn main() {
  Console.print(tasks.isolated(limits: tasks.Limits { memory: 1_000_000_000 }, () => restyle()))
}
