// The value of each attribute of each node.

import hint
import ./seating { Block, BlockId, Seat, Shift, no_block, no_seat }

// A value is none until it's first computed, and so is an empty seat's.
pub data Cell<Value: Owned> { value: Value? = none }

// There's a column for each attribute, so a refresh doesn't load the attributes that it leaves
// alone. Between refreshes, the columns may stop short of the newest seats.
pub type Values<Value: Owned + Copy> { pub readonly columns: List<List<Cell<Value>>> }

pub fn Values.new(attribute_count: Size) -> Values<Value> {
  Values { columns: List.filled_by(attribute_count, _ => List<Cell<Value>>()) }
}

pub fn Values.grow_to(edit self, seats: Size) {
  for edit column in @columns { column.grow_to(seats, Cell {}) }
}

pub fn Values.cell(self, seat: Seat, attribute: Size) -> edit Cell<Value> {
  @columns[attribute][seat]
}

pub fn Values.get(self, seat: Seat, attribute: Size) -> read Value {
  @cell(seat, attribute).computed()
}

pub inline fn Cell.computed(self) -> read Value {
  @value else panic("a value is computed before it's read")
}

// Copies a column's values for the chain of blocks that starts at `first`.
pub fn gather<Value: Owned + Copy>(
  column: [Cell<Value>],
  blocks: [Block],
  first: BlockId,
) -> List<Value> {
  hint.no_inline()
  var count = 0, id = first
  while id != no_block {
    count += blocks[id].count
    id = blocks[id].next
  }

  var values = List<Value>()
  values.reserve_exact(count)
  id = first
  while id != no_block {
    block = blocks[id]
    for cell in column[block.start..block.end()] { values.push(cell.computed()) }
    id = block.next
  }

  values
}

// Moves values along with their nodes, or drops them if those have been removed.
pub fn Values.follow(edit self, shift: Shift) {
  Shift { from, to, count } = shift
  for edit column in @columns {
    if from >= column.size { return }
    column.grow_to(max(from, to) + count, Cell {})
    if to == no_seat {
      for edit cell in column[from..from + count] { cell.value = none }
    } else if to < from {
      for i in 0..count { column[to + i].value = column[from + i].value.take() }
    } else {
      for i in reverse 0..count { column[to + i].value = column[from + i].value.take() }
    }
  }
}
