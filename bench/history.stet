// Keeps the lists of changes from restyling one chapter of a long document, in limited memory.

import tasks
import treeflow { Input, Inputs, Node, Tree }

type Attribute = font | height | top
data Block { font: Int? = none, lines: Int = 0 }
type Document = Tree<Attribute, Block, Int>

fn inputs_of(attribute: Attribute) -> List<Input<Attribute>> {
  match attribute {
    :font => [:data, :parent(:font)]
    :height => [:data, :own(:font), :children(:height)]
    :top => [:previous(:top), :previous(:height)]
  }
}

fn evaluate(attribute: Attribute, inputs: Inputs<Attribute, Block, Int>) -> Int {
  match attribute {
    :font => inputs.data().font else inputs.parent(:font) else 10
    :height => inputs.data().lines * inputs.own(:font) + inputs.children(:height).sum()
    :top => (inputs.previous(:top) else 0) + (inputs.previous(:height) else 0)
  }
}

// Gives each of some nodes children, and returns them all.
fn add_level(edit document: Document, parents: [Node], count: Size, lines: Int) -> List<Node> {
  parents.flat_map(parent => {
    List.filled_by(count, _ => document.insert(:last_in(parent), Block { lines }))
  })
}

fn restyle() -> Text {
  var book = Document.new(Attribute.all, inputs_of, Block {})
  chapters = add_level(edit book, [book.root()], 50, 0)
  paragraphs = add_level(edit book, chapters, 4000, 0)
  _ = add_level(edit book, paragraphs, 4, 1)
  _ = book.refresh(evaluate)
  history = List.filled_by(30, i => {
    book.set(chapters[0], Block { font: 11 + i })
    book.refresh(evaluate)
  })

  sizes = Set.of(history.map(changes => changes.size)).keys()
  "{book.size()} nodes, {history.size} lists of {sizes} changes"
}

fn main() {
  Console.print(tasks.isolated(limits: tasks.Limits { memory: 1_000_000_000 }, () => restyle()))
}
