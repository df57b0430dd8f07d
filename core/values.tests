// Shifts the values in seats 3 to 5, and returns those of seats 2 to 7, with a dot for each that
// has none.
fn after(shift: Shift) -> Text {
  var values = Values<Text>.new(2)
  values.grow_to(6)
  for i, letter in ["a", "b", "c"] { values.cells[values.row(3 + i) + 1].value = letter }
  values.follow(shift)
  values.grow_to(8)
  List.filled_by(6, i => copy (values.cells[values.row(2 + i) + 1].value else ".")).join("")
}

expect after(Shift { from: 3, to: 2, count: 3 }) == "abc..."
expect after(Shift { from: 4, to: 5, count: 2 }) == ".a.bc."
expect after(Shift { from: 5, to: 6, count: 2 }) == ".ab.c."
expect after(Shift { from: 6, to: 2, count: 1 }) == ".abc.."
expect after(Shift { from: 3, to: no_seat, count: 2 }) == "...c.."
