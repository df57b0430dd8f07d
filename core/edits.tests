test "a node's first data is noted, and a new node's isn't" {
  var shape = Shape.new(), edits = Edits<Text>.new()
  top = shape.node(0)
  edits.note_added(0)
  edits.note_replaced(top, "new")
  expect edits.added == [0] and edits.replaced == []
  edits.clear()
  for text in ["first", "second"] { edits.note_replaced(top, text) }
  expect edits.added == [] and edits.replaced == [(top, "first")]
}

test "nodes that come and go between refreshes don't pile up notes" {
  var edits = Edits<Int>.new()
  for _ in 0..100 { edits.note_added(0) }
  expect edits.added == [0]
}
