// The proof that a removal finds all of a node's descendants, once each, and no other node.

part of seating

// A list has `top`, the children of each node that it has, and no node whose parent it doesn't
// have.
pub spec fn Seating.is_subtree(self, slots: [Slot], top: Slot) -> Bool {
  slots.first() == top
    and (every j in 0..slots.size {
      every i in 0..j { slots[i] != slots[j] }
    })
    and every slot: Slot {
      slots.has(slot)
        == (slot == top
          or (@is_seated(slot) and @parent_of(slot) is some(parent) and slots.has(parent)))
    }
}

// Some nodes have left their seats, and the rest have the same parents, order and values.
pub spec fn Seating.keeps_all_but(self, was: Seating, gone: [Slot]) -> Bool {
  (every slot: Slot {
    @is_seated(slot) == (was.is_seated(slot) and not gone.has(slot))
      and if @is_seated(slot) { @keeps(was, slot) }
  })
    and every slot: Slot {
      every other: Slot {
        if @is_seated(slot) and @is_seated(other) {
          @is_before(slot, other) == was.is_before(slot, other)
        }
      }
    }
}

// A removal's progress as it finds the descendants of `top`. For each block, `offsets` has where
// its nodes start in the list that has been found, or else -1.
spec data Roundup { was: Seating, top: Slot, offsets: [Int] }

spec fn Roundup.offset(self, id: BlockId) -> Int { @offsets.get(id) else -1 }

spec fn Roundup.with_block(self, id: BlockId, offset: Int) -> Roundup {
  if id < @offsets.size {
    Roundup { ..self, offsets: @offsets.with_item_at(id, offset) }
  } else {
    self
  }
}

// Where a node is in the list, or else -1.
spec fn Roundup.index(self, slot: Slot) -> Int {
  if slot == @top { return 0 }
  offset = @offset(@was.spot(slot).block)
  if @was.is_seated(slot) and offset >= 0 { offset + @was.position_of(slot) } else { -1 }
}

spec fn Roundup.has_found(self, found: [Occupant]) -> Bool {
  @offsets.size == @was.blocks.size
    and (every i, occupant in found {
      @index(occupant.word.slot()) == i and occupant.children == @was.head(occupant.word.slot())
    })
    and every slot: Slot {
      @index(slot) < 0 or (@index(slot) < found.size and found[@index(slot)].word.slot() == slot)
    }
}

// The roundup has the children of the first `done` nodes, and the next one's up to the block
// `next`.
spec fn Roundup.has_reached(self, done: Int, next: BlockId) -> Bool {
  every id: BlockId {
    (@offset(id) >= 0)
      == (@was.is_used(id)
        and @was.role(id).parent is some(parent)
        and 0 <= @index(parent) <= done
        and (@index(parent) < done or next == no_block or @was.is_earlier(id, next)))
  }
}

spec fn Roundup.has_released(self, now: Seating) -> Bool {
  now.has_room_apart()
    and now.blocks == @was.blocks
    and now.occupants == @was.occupants
    and now.spots == @was.spots
    and now.heads == @was.heads
    and (every id: BlockId {
      now.role(id) == if @offset(id) >= 0 { Role {} } else { @was.role(id) }
    })
    and every id: BlockId {
      every seat: Seat {
        if now.holds(id, seat) { now.origin(seat) == @was.origin(seat) }
      }
    }
}

proof fn roundup_goes_on(
  roundup: Roundup,
  listed: [Occupant],
  found: [Occupant],
  done: Int,
  id: BlockId,
) {
  spec was = roundup.was
  spec block = was.block(id)

  require was.is_valid(),
    not was.is_seated(roundup.top),
    roundup.has_found(listed),
    roundup.has_reached(done, id)
  require 0 <= done < listed.size, was.is_in_chain(id, listed[done].word.slot())
  require block.start + block.count <= was.occupants.size
  require found == listed + was.occupants[block.start..block.start + block.count]

  claim roundup.with_block(id, listed.size).has_found(found)
  claim roundup.with_block(id, listed.size).has_reached(done, block.next)
}

proof fn roundup_releases(
  roundup: Roundup,
  before: Seating,
  now: Seating,
  id: BlockId,
  offset: Int,
) {
  spec shift = Shift { from: before.block(id).start, to: no_seat, count: before.block(id).count }

  require roundup.was.is_valid(), roundup.has_released(before), before.is_used(id), offset >= 0
  require roundup.offsets.size == before.blocks.size, now.has_room_apart()
  require now.blocks == before.blocks,
    now.occupants == before.occupants,
    now.spots == before.spots,
    now.heads == before.heads
  require now.roles == before.roles.with_item_at(id, Role {})
  require every seat: Seat { now.origin(seat) == before.origin(shift.source(seat)) }

  claim roundup.with_block(id, offset).has_released(now)
}

proof fn roundup_ends(
  roundup: Roundup,
  found: [Occupant],
  slots: [Slot],
  released: Seating,
  now: Seating,
) {
  require roundup.was.is_valid(), not roundup.was.is_seated(roundup.top)
  require roundup.has_found(found),
    roundup.has_released(released),
    roundup.has_reached(found.size - 1, no_block)
  require slots == found.map(occupant => occupant.word.slot())
  require now == Seating {
    ..released,
    heads: released.heads.map(id => if released.is_used(id) { id } else { no_block }),
  }

  claim now.is_valid(),
    roundup.was.is_subtree(slots, roundup.top),
    now.keeps_all_but(roundup.was, slots)

  room_is_kept(released, now)
  prove every slot: Slot { slots.has(slot) == (roundup.index(slot) >= 0) }
  prove now.has_sound_chains()
  prove now.has_sound_seats()
}
