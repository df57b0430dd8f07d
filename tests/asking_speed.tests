// Each of these runs out of time if a round takes time for the whole document.

import treeflow { Node }
import /fixtures/blocks { Attribute, Block, Document, Stopped, add_level, new_document }
import ./declarations { Declarations, tree_of }
import ./document { Layout }

const size = 50_000
const rounds = 10_000

type Editor { document: Document, root: Node, lines: List<Node> }

// Returns a document whose lines are all children of the root, and that has never been refreshed.
fn flat() -> Editor {
  var document = new_document()
  root = document.root()
  lines = add_level(edit document, [root], size, 1)
  Editor { document, root, lines }
}

fn Editor.ask(edit self, node: Node, attribute: Attribute) -> Int {
  var layout = Layout {}
  @document.ask([(node, attribute)], (each, inputs) => layout.evaluate(each, inputs))[0]
}

fn Editor.refresh(edit self, limit: Int? = none) {
  var layout = Layout { limit }
  _ = @document.refresh((each, inputs) => layout.evaluate(each, inputs)) catch Stopped(_) {}
}

// Changes a node's data, and none of its values.
fn Editor.touch(edit self, node: Node) {
  block = @document.data(node)
  @document.set(node, Block { ..block, font: if block.font is none { some(10) } else { none } })
}

test "the total height doesn't look at the lines that an edit hasn't affected" {
  var editor = flat()
  if each(false, true) { editor.refresh() }
  for round in 0..rounds {
    editor.touch(editor.lines[round * 7919 % size])
    editor.touch(editor.lines[round * 31 % size])
    expect editor.ask(editor.root, :height) == 10 * size
  }
}

test "a top doesn't look at the earlier lines that an edit hasn't affected" {
  var editor = flat()
  for round in 1..=rounds {
    editor.document.set(editor.lines[size - 50], Block { lines: round })
    expect editor.ask(editor.lines[size - 40], :top) == 10 * (size - 41 + round)
  }
}

test "a new font for the root takes no time for the lines that aren't asked about" {
  var editor = flat()
  editor.refresh()
  for font in 1..=rounds {
    editor.document.set(editor.root, Block { font })
    expect editor.ask(editor.lines[size / 2], :height) == font
  }
}

test "edits, asks and parts of a refresh don't pay again for what's owed" {
  var editor = flat()
  for round in 1..=rounds {
    line = editor.lines[if round % 2 == 0 { 0 } else { size - 1 }]
    added = editor.document.insert(:after(line), Block { lines: round })
    editor.touch(line)
    editor.document.move(editor.lines[round], :before(editor.lines[size - round]))
    expect editor.ask(added, :height) == 10 * round
    editor.refresh(limit: 10)
    editor.document.remove(added)
  }

  expect not editor.document.is_current()
  expect editor.ask(editor.root, :height) == 10 * size
}

// Returns a document in which each line is inside the last, and that has never been refreshed.
fn chain() -> Editor {
  var document = new_document(), last = document.root()
  lines = List.filled_by(size, _ => {
    last = document.insert(:last_in(last), Block { lines: 1 })
    last
  })

  Editor { root: document.root(), document, lines }
}

test "an edit deep in a chain isn't passed up again to the values that it has left in doubt" {
  var editor = chain()
  for _ in 0..rounds {
    editor.touch(editor.lines[size - 1])
    expect editor.ask(editor.root, :font) == 10
  }
}

test "an ask and a refresh that are both cut into parts each carry on where they stopped" {
  var editor = chain()
  while not editor.document.is_current() {
    var layout = Layout { limit: 1 }
    _ = editor.document.ask(
      [(editor.root, :font), (editor.lines[size - 1], :font)],
      (each, inputs) => layout.evaluate(each, inputs),
    ) catch Stopped(_) {}

    editor.refresh(limit: 1)
  }

  expect editor.document.get(editor.root, :height) == 10 * size
}

// The last attribute of each is a total over the whole tree.
const unusual_totals: List<Declarations> = [
  // It's counted along the siblings, and down and up again.
  [[:data, :parent(0), :previous(1)], [:own(0), :children(1)]],
  // It never needs the last child's first attribute, which stays owed.
  [[:data], [:previous(0)], [:own(1), :children(2)]],
  // Only a grandchild could make it need the root's first attribute.
  [[], [:parent(0)], [:parent(1)], [:data, :children(2), :children(3)]],
]

test "a total doesn't look at unaffected siblings, however its attributes read each other" {
  declared = each(unusual_totals)
  total = declared.size - 1
  var tree = tree_of<Int>(declared)
  lines = List.filled_by(size, _ => tree.insert(:last_in(tree.root()), 0))
  if each(false, true) { _ = tree.refresh((_, _) => 7) }
  for round in 1..=rounds {
    tree.set(lines[round * 7919 % size], round)
    expect tree.ask([(tree.root(), total)], (_, _) => 7) == [7]
  }
}
