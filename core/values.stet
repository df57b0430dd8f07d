// The value of each attribute of each node.

import ./seating { Seat, Shift, no_seat }

// There's a column for each attribute, so a refresh doesn't load the attributes that it leaves
// alone. A value is none until it's first computed, and so is an empty seat's. The columns may stop
// short of the newest seats.
pub type Values<Value: Owned + Copy> { columns: List<List<Value?>> }

pub fn Values.new(attribute_count: Size) -> Values<Value> {
  Values { columns: List.filled_by(attribute_count, _ => List<Value?>()) }
}

pub fn Values.grow_to(edit self, seats: Size) {
  for edit column in @columns { column.grow_to(seats, none) }
}

pub fn Values.find(self, seat: Seat, attribute: Size) -> read Value? { @columns[attribute][seat] }

pub fn Values.get(self, seat: Seat, attribute: Size) -> read Value {
  @find(seat, attribute) else panic("a value is computed before it's read")
}

// Stores a value, and returns the one that was there.
pub fn Values.put(edit self, seat: Seat, attribute: Size, take value: Value) -> Value? {
  replace(edit @columns[attribute][seat], value)
}

// Moves values along with their nodes, or drops them if those have been removed.
pub fn Values.follow(edit self, shift: Shift) {
  Shift { from, to, count } = shift
  for edit column in @columns {
    if from >= column.size { return }
    column.grow_to(max(from, to) + count, none)
    if to == no_seat {
      for edit value in column[from..from + count] { value = none }
    } else if to < from {
      for i in 0..count { column[to + i] = column[from + i].take() }
    } else {
      for i in reverse 0..count { column[to + i] = column[from + i].take() }
    }
  }
}
