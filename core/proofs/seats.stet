// What proofs know of who sits where.

part of seating

pub spec fn Seating.slot_in(self, seat: Int) -> Slot { @occupant(seat).word.slot() }

pub spec fn Seating.holds(self, id: BlockId, seat: Int) -> Bool {
  @is_used(id) and @block(id).start <= seat < @block(id).start + @block(id).count
}

pub spec fn Seating.is_seated(self, slot: Slot) -> Bool {
  @holds(@spot(slot).block, @spot(slot).seat) and @slot_in(@spot(slot).seat) == slot
}

pub spec fn Seating.word_of(self, slot: Slot) -> NodeWord { @occupant(@spot(slot).seat).word }

pub spec fn Seating.parent_of(self, slot: Slot) -> Slot? { @role(@spot(slot).block).parent }

pub spec fn Seating.is_child(self, slot: Slot, parent: Slot?) -> Bool {
  @is_seated(slot) and @parent_of(slot) == parent
}

pub spec fn Seating.has_child_at(self, parent: Slot?, spot: Spot) -> Bool {
  @is_child(@slot_in(spot.seat), parent) and @spot(@slot_in(spot.seat)) == spot
}

pub spec fn Seating.seat_of(self, slot: Slot?) -> Seat {
  if slot is some(it) { @spot(it).seat } else { no_seat }
}

spec fn Seating.position_of(self, slot: Slot) -> Int {
  @spot(slot).seat - @block(@spot(slot).block).start
}

// Two nodes are siblings, in this order.
pub spec fn Seating.is_before(self, slot: Slot, later: Slot) -> Bool {
  @is_seated(later) and @sits_ahead(slot, @spot(later).block, @position_of(later))
}

// A node is in a block's chain, and ahead of a position in that block.
pub spec fn Seating.sits_ahead(self, slot: Slot, id: BlockId, position: Int) -> Bool {
  @is_seated(slot)
    and (@is_earlier(@spot(slot).block, id)
      or (@spot(slot).block == id and @position_of(slot) < position))
}

// This holds between edits.
pub spec fn Seating.is_valid(self) -> Bool {
  @is_sound() and every id: BlockId {
    if @is_used(id) { @block(id).count > 0 }
  }
}

// This also holds between the steps of an edit, when a block may be empty.
spec fn Seating.is_sound(self) -> Bool {
  @has_room_apart() and @has_sound_chains() and @is_ranked() and @has_sound_seats()
}

// Each taken seat has a different node, which knows its seat and its first block of children.
spec fn Seating.has_sound_seats(self) -> Bool {
  (every id: BlockId {
    if @is_used(id) { @block(id).count <= @block(id).capacity }
  })
    and every id: BlockId {
      every seat: Seat {
        if @holds(id, seat) {
          @spot(@slot_in(seat)) == Spot { seat, block: id }
            and @occupant(seat).children == @head(@slot_in(seat))
        }
      }
    }
}

pub spec fn Seating.has_place(self, parent: Slot, after: Slot?) -> Bool {
  @is_seated(parent) and if after is some(sibling) { @is_child(sibling, parent) }
}

// A child could go at this position, in the only block that may be empty.
spec fn Seating.has_opening(self, parent: Slot, id: BlockId, position: Int) -> Bool {
  @is_in_chain(id, parent) and 0 <= position <= @block(id).count and every other: BlockId {
    if other != id and @is_used(other) { @block(other).count > 0 }
  }
}

// ## What an edit does

// Apart from one node, the same ones are seated, with the same parents, order and values.
pub spec fn Seating.keeps_others(self, was: Seating, edited: Slot?) -> Bool {
  (every slot: Slot {
    if slot != edited {
      @is_seated(slot) == was.is_seated(slot) and if @is_seated(slot) { @keeps(was, slot) }
    }
  })
    and every slot: Slot {
      every other: Slot {
        if slot != edited and other != edited {
          @is_before(slot, other) == was.is_before(slot, other)
        }
      }
    }
}

pub spec fn Seating.keeps(self, was: Seating, slot: Slot) -> Bool {
  @word_of(slot) == was.word_of(slot)
    and @parent_of(slot) == was.parent_of(slot)
    and @origin(@spot(slot).seat) == was.origin(was.spot(slot).seat)
}

spec fn Seating.has_only_grown(self, was: Seating, parent: Slot) -> Bool {
  @keeps_others(was, none)
    and @spots.size == was.spots.size
    and @origin(spare_seat) == was.origin(spare_seat)
    and every slot: Slot { slot == parent or @head(slot) == was.head(slot) }
}

// The nodes in the second half of a block are now at the start of another.
spec fn Seating.has_split(self, was: Seating, id: BlockId, second: BlockId) -> Bool {
  every slot: Slot {
    if was.is_seated(slot) {
      if was.spot(slot).block == id and was.position_of(slot) >= half_capacity {
        @spot(slot).block == second and @position_of(slot) == was.position_of(slot) - half_capacity
      } else {
        @spot(slot) == was.spot(slot)
      }
    }
  }
}

// A node is now a parent's child, straight after a sibling or else first.
pub spec fn Seating.has_seated(
  self,
  was: Seating,
  word: NodeWord,
  parent: Slot,
  after: Slot?,
) -> Bool {
  @is_child(word.slot(), parent) and @word_of(word.slot()) == word and every other: Slot {
    if other != word.slot() {
      @is_before(other, word.slot())
        == (after is some(sibling) and (other == sibling or was.is_before(other, sibling)))
    }
  }
}

// ## Shifts

pub spec fn Shift.leaves(self, seat: Int) -> Bool { @from <= seat < @from + @count }

pub spec fn Shift.fills(self, seat: Int) -> Bool { @to != no_seat and @to <= seat < @to + @count }

// Where a seat's values were before this shift, or `no_seat` if it has emptied the seat.
pub spec fn Shift.source(self, seat: Seat) -> Seat {
  if @fills(seat) {
    Seat.of(seat - @to + @from) else no_seat
  } else if @leaves(seat) {
    no_seat
  } else {
    seat
  }
}

pub spec fn source_before(shifts: [Shift], seat: Seat) -> Seat {
  claim if seat == no_seat { result == no_seat }

  last = shifts.last() else return seat
  source_before(shifts[..shifts.size - 1], last.source(seat))
}

pub spec fn Seating.without_shifts(self) -> Seating { Seating { ..self, shifts: [] } }

// Where a seat's values were before this edit.
pub spec fn Seating.origin(self, seat: Seat) -> Seat { source_before(@shifts, seat) }

// A node's spot has followed it, if it's among the first `count` that a shift moved.
spec fn Seating.follows(
  self,
  was: Seating,
  slot: Slot,
  shift: Shift,
  id: BlockId,
  count: Int,
) -> Bool {
  seat = was.spot(slot).seat
  if shift.from <= seat < shift.from + count and was.slot_in(seat) == slot {
    @spot(slot).seat == seat - shift.from + shift.to and @spot(slot).block == id
  } else {
    @spot(slot) == was.spot(slot)
  }
}

// ## Lemmas

proof fn first_block_has_a_child(seating: Seating, parent: Slot) {
  require seating.is_valid()
  claim seating.head(parent) == no_block
    or seating.is_child(seating.slot_in(seating.block(seating.head(parent)).start), parent)
}

proof fn new_block_keeps_nodes(
  was: Seating,
  now: Seating,
  added: BlockId,
  parent: Slot,
  previous: BlockId,
) {
  require was.is_sound(),
    was.is_seated(parent),
    now.has_relinked(was, parent),
    now.has_added(was, added, parent, previous)
  claim now.has_sound_seats(), now.has_only_grown(was, parent)
}

proof fn lost_block_keeps_nodes(was: Seating, now: Seating, removed: BlockId, parent: Slot) {
  require was.is_sound(), was.is_seated(parent), was.block(removed).count == 0
  require now.has_relinked(was, parent), now.has_removed(was, removed)
  claim now.has_sound_seats(), now.has_only_grown(was, parent)
}
