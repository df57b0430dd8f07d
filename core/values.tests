const first = Cell { slot: 0, attribute: 1 }
const second = Cell { slot: 1, attribute: 0 }

// Returns values whose log has just been taken.
fn settled() -> Values<Text> {
  var values = Values<Text>.new(2)
  values.grow_to(2)
  expect values.put(first, "red") and values.put(second, "tall")
  expect changes(edit values) == [(first, none, "red"), (second, none, "tall")]
  values
}

fn changes(edit values: Values<Text>) -> List<(Cell, Text?, Text)> {
  var found = List<(Cell, Text?, Text)>()
  values.take_changes((cell, before, after) => found.push((cell, before, after)))
  found
}

test "an equal value isn't a change" {
  var values = settled()
  expect not values.put(first, "red")
  expect changes(edit values) == []
}

test "the log has only the net change to each cell" {
  var values = settled()
  expect values.put(first, "green") and values.put(first, "blue")
  expect values.put(second, "short") and values.put(second, "tall")
  expect values.get(first) == "blue"
  expect changes(edit values) == [(first, "red", "blue")]
}

test "a removed node's changes aren't reported, or passed on to the next node in its slot" {
  var values = settled()
  expect values.put(first, "green") and values.put(second, "short")
  values.forget(0)
  values.forget(1)
  expect values.put(second, "tall")
  expect changes(edit values) == [(second, none, "tall")]
}
