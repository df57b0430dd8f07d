// Compares the benchmark's document with a plain layout that starts afresh.

// Checks the values of a node and its descendants, and returns its height and its words.
fn expect_fresh(layout: Layout, node: Node, inherited: Block) -> (Int, Int) {
  block = layout.data(node)
  font = if block.font > 0 { block.font } else { inherited.font }
  color = if block.color > 0 { block.color } else { inherited.color }
  width = if block.width > 0 { block.width } else { inherited.width - 10 }
  var height = 0, words = block.letters / 6
  for position, child in layout.children(node) {
    expect layout.get(child, :offset) == height and layout.get(child, :number) == position + 1
    (child_height, child_words) = expect_fresh(layout, child, Block { font, color, width })
    height += child_height
    words += child_words
  }

  height += (block.letters * font).ceil_div(width) * font
  expect layout.get(node, :font) == font and layout.get(node, :color) == color
  expect layout.get(node, :width) == width
  expect layout.get(node, :height) == height and layout.get(node, :words) == words
  (height, words)
}

test "an edited chapter has the values of a fresh layout" {
  set_time_limit(120s)
  var editor = Editor.new(1, each(1, 150))
  editor.refresh()
  for count, change in mixed_edits(1)[..2000] {
    editor.apply(change)
    editor.refresh()
    if count % 500 == 499 {
      _ = expect_fresh(editor.layout, editor.layout.root(), Block { font: 12 })
    }
  }
}
