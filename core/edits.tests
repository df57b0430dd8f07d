import ./shape { Place }

test "a node's first data is noted, and a new node's isn't" {
  var shape = Shape.new(), edits = Edits<Text>.new()
  top = shape.node(0)
  edits.note_added(0)
  edits.note_replaced(top, "new")
  expect edits.added == [0] and edits.replaced == []
  edits.clear()
  for text in ["first", "second"] { edits.note_replaced(top, text) }
  expect edits.added == [] and edits.replaced == [(top, "first")]
}

test "nodes that come and go between refreshes don't pile up notes" {
  var edits = Edits<Int>.new()
  for _ in 0..100 { edits.note_added(0) }
  expect edits.added == [0]
}

test "clearing leaves no notes however many there were, and each node can be noted again" {
  var shape = Shape.new(), edits = Edits<Int>.new()
  count = each(1, 1024, 1025, 3000)
  place = Place.last_in(shape.node(0))
  edits.note_added(0)
  for _ in 1..count { edits.note_added(shape.insert(shape.gap_at(place))) }

  for _ in 0..2 {
    edits.clear()
    expect edits.count() == 0
    for slot in 0..count {
      edits.note_neighbors(shape, Slot(slot))
      edits.note_replaced(shape.node(Slot(slot)), 0)
    }

    expect edits.rearranged.size == count and edits.replaced.size == count
  }
}
