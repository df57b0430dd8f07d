// The value of each attribute of each node.
//
// Each seat has a row, with a value for each attribute. So a node's values are adjacent, and are
// followed by its next sibling's.

import ./nodes { Slot }
import ./seating {
  BlockId, Seat, Seating, Shift, chain_goes_on, chain_starts, no_block, no_seat, source_before,
}

// The index of a seat's first value.
pub type Row = Size

// The row of `no_seat`.
pub const no_row: Row = 0

// A value is none until it's first computed, and so is an empty seat's.
pub data Cell<Value: Owned> { value: Value? = none }

pub inline fn Cell.computed(self) -> read Value {
  @value else panic("a value is computed before it's read")
}

// Between refreshes, the rows may stop short of the newest seats.
pub type Values<Value: Owned + Copy> {
  pub readonly attribute_count: Size,
  pub cells: List<Cell<Value>> = [],
}

pub fn Values.new(attribute_count: Size) -> Values<Value> { Values { attribute_count } }

pub inline fn Values.grow_to(edit self, seats: Size) {
  claim @cells.size == max(old @cells.size, seats * @attribute_count)
  claim every index: Size { identical(@at_index(index), (old self).at_index(index)) }

  @cells.grow_to(@row(seats), Cell {})
}

pub inline fn Values.row(self, seat: Seat) -> Row { seat * @attribute_count }

// Starts to load the first value in each of a few rows.
pub inline fn Values.prefetch(self, first: Int, count: Size) {
  for i in 0..count { @cells.prefetch((first + i) * @attribute_count) }
}

pub fn Values.get(self, seat: Seat, attribute: Size) -> read Value {
  claim identical(@at(seat, attribute), result)

  @cells[@row(seat) + attribute].computed()
}

// Copies an attribute's values for a parent's chain of blocks, which starts at `first`.
internal fn Values.gather(
  self,
  attribute: Size,
  seating: Seating,
  first: BlockId,
  _parent: ProofOnly<Slot>,
) -> List<Value> {
  proved require seating.is_valid(), first == seating.head(_parent)
  claim @are_at(result, seating, seating.children_of(_parent), attribute)

  blocks = seating.blocks
  var count = 0, id = first
  while id != no_block {
    count += blocks[id].count
    id = blocks[id].next
  }

  var values = List<Value>()
  values.reserve_exact(count)
  id = first
  while id != no_block {
    invariant id == no_block or seating.is_in_chain(id, _parent)

    spec ahead = seating.children_ahead(_parent, id)
    block = blocks[id]
    start = @row(block.start) + attribute
    for i in 0..Int(block.count) {
      invariant @are_at(values, seating, ahead + seating.slots_in(id)[..i], attribute)

      prove seating.spot(seating.slots_in(id)[i]).seat == block.start + i
      values.push(@cells[start + i * @attribute_count].computed())
    }

    proof chain_goes_on(seating, _parent, id)
    id = block.next
  }

  values
}

// Moves values along with their nodes, or drops them if those have been removed.
pub fn Values.follow_each(edit self, shifts: [Shift]) {
  claim @have_followed(old self, shifts)

  for done, shift in shifts {
    invariant @have_followed(old self, shifts[..done])

    @follow(shift)
  }
}

fn Values.follow(edit self, shift: Shift) {
  spec was = old self
  claim every seat: Seat {
    every attribute in 0..@attribute_count {
      shift.source(seat) == no_seat
        or is_kept(was.at(shift.source(seat), attribute), @at(seat, attribute))
    }
  }

  from = @row(shift.from)
  to = @row(shift.to)
  if from >= @cells.size { return }
  @grow_to(max(shift.from, shift.to) + shift.count)
  count = shift.count * @attribute_count
  if shift.to == no_seat { @drop_cells(from, count) } else { @move_cells(from, to, count) }
}

inline fn Values.drop_cells(edit self, from: Size, count: Size) {
  claim every index: Size {
    from <= index < from + count or identical(@at_index(index), (old self).at_index(index))
  }

  for edit cell in @cells[from..from + count] { cell.value = none }
}

inline fn Values.move_cells(edit self, from: Size, to: Size, count: Size) {
  spec was = old self
  claim @have_moved(was, from, to, 0, count)

  if to < from {
    for i in 0..count {
      // Going this way, each cell is taken before another lands on it.
      invariant @have_moved(was, from, to, 0, i)

      @cells[to + i].value = @cells[from + i].value.take()
    }
  } else {
    for i in reverse 0..count {
      // The same goes for a move to the right, starting from the end.
      invariant @have_moved(was, from, to, i, count)

      @cells[to + i].value = @cells[from + i].value.take()
    }
  }
}

// ## What the claims mean

pub spec fn Values.at(self, seat: Int, attribute: Int) -> Value? {
  @at_index(seat * @attribute_count + attribute)
}

pub spec fn Values.at_index(self, index: Int) -> Value? { (try @cells.get(index)).value }

pub spec fn Values.are_at(
  self,
  found: [Value],
  seating: Seating,
  slots: [Slot],
  attribute: Size,
) -> Bool {
  found.size == slots.size and every i, slot in slots {
    identical(@at(seating.spot(slot).seat, attribute), some(found[i]))
  }
}

// If there was a value, it's the same now.
pub spec fn is_kept<Value: Exact>(before: Value?, after: Value?) -> Bool {
  before is none or identical(after, before)
}

// Each seat has the values of the one that some shifts have filled it from.
pub spec fn Values.have_followed(self, was: Values<Value>, shifts: [Shift]) -> Bool {
  every seat: Seat {
    every attribute in 0..@attribute_count {
      source = source_before(shifts, seat)
      source == no_seat or is_kept(was.at(source, attribute), @at(seat, attribute))
    }
  }
}

// The cells at the offsets in start..end have moved, and those outside both ranges are as they
// were.
spec fn Values.have_moved(
  self,
  was: Values<Value>,
  from: Int,
  to: Int,
  start: Int,
  end: Int,
) -> Bool {
  @cells.size == was.cells.size and every index: Size {
    if to + start <= index < to + end {
      identical(@at_index(index), was.at_index(index - to + from))
    } else {
      from + start <= index < from + end or identical(@at_index(index), was.at_index(index))
    }
  }
}

// Writing one cell changes one attribute of one seat.
pub proof fn rows_share_no_cell(width: Size, seat: Seat, attribute: Size) {
  require attribute < width
  claim every other: Seat {
    every each in 0..width {
      (other * width + each == seat * width + attribute) == (other == seat and each == attribute)
    }
  }
}
