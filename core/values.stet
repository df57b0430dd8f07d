// The value of each attribute of each node.
//
// Each seat has a row, with a value for each attribute. So a node's values are adjacent, and are
// followed by its next sibling's.

import ./seating { Block, BlockId, Seat, Shift, no_block, no_seat }

// The index of a seat's first value.
pub type Row = Size

// The row of `no_seat`.
pub const no_row: Row = 0

// A value is none until it's first computed, and so is an empty seat's.
pub data Cell<Value: Owned> { value: Value? = none }

pub inline fn Cell.computed(self) -> read Value {
  @value else panic("a value is computed before it's read")
}

// Between refreshes, the rows may stop short of the newest seats.
pub type Values<Value: Owned + Copy> { attribute_count: Size, pub cells: List<Cell<Value>> = [] }

pub fn Values.new(attribute_count: Size) -> Values<Value> { Values { attribute_count } }

pub inline fn Values.grow_to(edit self, seats: Size) { @cells.grow_to(@row(seats), Cell {}) }

pub inline fn Values.row(self, seat: Seat) -> Row { seat * @attribute_count }

// Starts to load the first value in each of a few rows.
pub inline fn Values.prefetch(self, first: Int, count: Size) {
  for i in 0..count { @cells.prefetch((first + i) * @attribute_count) }
}

pub fn Values.get(self, seat: Seat, attribute: Size) -> read Value {
  @cells[@row(seat) + attribute].computed()
}

// Copies an attribute's values for the chain of blocks that starts at `first`.
pub fn Values.gather(self, attribute: Size, blocks: [Block], first: BlockId) -> List<Value> {
  var count = 0, id = first
  while id != no_block {
    count += blocks[id].count
    id = blocks[id].next
  }

  var values = List<Value>()
  values.reserve_exact(count)
  id = first
  while id != no_block {
    block = blocks[id]
    start = @row(block.start) + attribute
    for i in 0..Int(block.count) { values.push(@cells[start + i * @attribute_count].computed()) }
    id = block.next
  }

  values
}

// Moves values along with their nodes, or drops them if those have been removed.
pub fn Values.follow_each(edit self, shifts: [Shift]) {
  for shift in shifts { @follow(shift) }
}

fn Values.follow(edit self, shift: Shift) {
  from = @row(shift.from)
  if from >= @cells.size { return }
  @grow_to(max(shift.from, shift.to) + shift.count)
  to = @row(shift.to)
  count = shift.count * @attribute_count
  if shift.to == no_seat {
    for edit cell in @cells[from..from + count] { cell.value = none }
  } else if to < from {
    for i in 0..count { @cells[to + i].value = @cells[from + i].value.take() }
  } else {
    for i in reverse 0..count { @cells[to + i].value = @cells[from + i].value.take() }
  }
}
