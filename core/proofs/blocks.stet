// What proofs know of a seating's blocks, whoever sits in them.

part of seating

// A used block holds some of a parent's children, or else the root. Positions rise along a chain.
spec data Role { is_used: Bool = false, parent: Slot? = none, position: Int = 0 }

spec fn Seating.role(self, id: BlockId) -> Role { @roles.get(id) else Role {} }

pub spec fn Seating.block(self, id: BlockId) -> Block { @blocks.get(id) else Block {} }

pub spec fn Seating.is_used(self, id: BlockId) -> Bool { @role(id).is_used }

pub spec fn Seating.head(self, parent: Slot) -> BlockId { @heads.get(parent) else no_block }

pub spec fn Seating.occupant(self, seat: Int) -> Occupant { @occupants.get(seat) else no_occupant }

pub spec fn Seating.spot(self, slot: Slot) -> Spot {
  @spots.get(slot) else Spot { seat: no_seat, block: no_block }
}

// ## Chains

pub spec fn Seating.is_in_chain(self, id: BlockId, parent: Slot?) -> Bool {
  @is_used(id) and @role(id).parent == parent
}

// Two blocks are in one chain, in this order.
pub spec fn Seating.is_earlier(self, id: BlockId, later: BlockId) -> Bool {
  @is_used(id)
    and @is_in_chain(later, @role(id).parent)
    and @role(id).position < @role(later).position
}

// The links of each chain lead through all of its blocks in order, in both directions.
spec fn Seating.has_sound_chains(self) -> Bool {
  Block { ..@block(no_block), rank: 0 } == Block {}
    and @role(no_block).position == 0
    and @heads.size == @spots.size
    and (every id: BlockId {
      if @is_used(id) {
        Block { next, previous, .. } = @block(id)
        @role(id).position >= 0
          and (next == no_block or @is_earlier(id, next))
          and (previous == no_block or @is_earlier(previous, id))
          and if @role(id).parent is some(parent) { @head(parent) != no_block }
      }
    })
    and (every id: BlockId {
      every other: BlockId {
        if @is_used(id) and @is_in_chain(other, @role(id).parent) and id != other {
          @role(id).position != @role(other).position
            and if @role(id).position < @role(other).position {
              @block(id).next != no_block
                and @block(other).previous != no_block
                and @role(@block(id).next).position <= @role(other).position
                and @role(id).position <= @role(@block(other).previous).position
            }
        }
      }
    })
    and every parent: Slot {
      first = @block(@head(parent))
      @head(parent) == no_block
        or (@is_in_chain(@head(parent), parent)
          and first.previous == no_block
          and @is_in_chain(first.last, parent)
          and @block(first.last).next == no_block)
    }
}

spec fn Seating.knows_head(self, parent: Slot) -> Bool {
  parent < @spots.size
    and @spot(parent).seat < @occupants.size
    and @occupant(@spot(parent).seat).children == @head(parent)
}

spec fn joined(
  block: Block,
  id: BlockId,
  left: BlockId,
  right: BlockId,
  head: BlockId,
  tail: BlockId,
) -> Block {
  if id == no_block { return block }
  Block {
    ..block,
    next: if id == left { right } else { block.next },
    previous: if id == right { left } else { block.previous },
    last: if id == head { tail } else { block.last },
  }
}

// A block has the seats and the parent that it had.
spec fn Seating.has_kept(self, was: Seating, id: BlockId) -> Bool {
  @is_used(id) == was.is_used(id)
    and @role(id).parent == was.role(id).parent
    and @block(id).start == was.block(id).start
    and @block(id).count == was.block(id).count
    and @block(id).capacity == was.block(id).capacity
}

spec fn Seating.has_added(
  self,
  was: Seating,
  added: BlockId,
  parent: Slot,
  previous: BlockId,
) -> Bool {
  not was.is_used(added)
    and @is_in_chain(added, parent)
    and @block(added).count == 0
    and @role(added).position == 2 * was.role(previous).position + 1
    and every id: BlockId {
      id == added or (@has_kept(was, id) and @role(id).position == 2 * was.role(id).position)
    }
}

spec fn Seating.has_removed(self, was: Seating, removed: BlockId) -> Bool {
  not @is_used(removed) and every id: BlockId {
    id == removed or (@has_kept(was, id) and @role(id).position == was.role(id).position)
  }
}

// Nothing about a node has changed, apart from which block is one parent's first.
spec fn Seating.has_relinked(self, was: Seating, parent: Slot) -> Bool {
  @spots == was.spots
    and @shifts == was.shifts
    and (every slot: Slot { slot == parent or @head(slot) == was.head(slot) })
    and @knows_head(parent)
    and @occupants.size >= was.occupants.size
    and every seat in 0..was.occupants.size {
      @occupant(seat).word == was.occupant(seat).word
        and (seat == was.spot(parent).seat or @occupant(seat) == was.occupant(seat))
    }
}

spec fn differ_only_in_rank(before: [Block], after: [Block]) -> Bool {
  after.size == before.size
    and every id, block in before { after[id] == Block { ..block, rank: after[id].rank } }
}

proof fn chains_are_kept(was: Seating, now: Seating) {
  require was.has_sound_chains(), now.roles == was.roles, now.heads.size == now.spots.size
  require now.block(no_block) == was.block(no_block),
    every slot: Slot { now.head(slot) == was.head(slot) }
  require every id: BlockId {
    now.has_links(id, was.block(id).next, was.block(id).previous)
      and now.block(id).last == was.block(id).last
  }

  claim now.has_sound_chains()
}

proof fn first_block_is_a_chain(was: Seating, now: Seating, parent: Slot, added: BlockId) {
  require was.has_sound_chains(), was.head(parent) == no_block, now.spots == was.spots
  require parent < was.heads.size, now.heads == was.heads.with_item_at(parent, added)
  require added != no_block,
    not was.is_used(added),
    now.is_in_chain(added, parent),
    now.role(added).position >= 0
  require now.block(added).next == no_block,
    now.block(added).previous == no_block,
    now.block(added).last == added
  require every id: BlockId {
    id == added or (now.role(id) == was.role(id) and now.block(id) == was.block(id))
  }

  claim now.has_sound_chains()
}

spec fn Seating.has_links(self, id: BlockId, next: BlockId, previous: BlockId) -> Bool {
  @block(id).next == next and @block(id).previous == previous
}

proof fn linking_keeps_chains(
  was: Seating,
  now: Seating,
  parent: Slot,
  left: BlockId,
  added: BlockId,
) {
  spec right = was.block(left).next
  spec head = was.head(parent)

  require was.has_sound_chains(), was.is_in_chain(left, parent), not was.is_used(no_block)
  require now.spots == was.spots, now.heads == was.heads
  require added != no_block, not was.is_used(added), now.is_in_chain(added, parent)
  require now.role(added).position == was.role(left).position + 1
  require every id: BlockId { was.role(id).position != now.role(added).position }
  require Block { ..now.block(no_block), rank: 0 } == Block {}
  require now.has_links(added, right, left)
  require every id: BlockId {
    if id != added and id != no_block {
      now.has_links(
        id,
        if id == left { added } else { was.block(id).next },
        if id == right { added } else { was.block(id).previous },
      )
        and now.block(id).last
          == if id == head and right == no_block { added } else { was.block(id).last }
    }
  }

  require every id: BlockId { id == added or now.role(id) == was.role(id) }

  claim now.has_sound_chains()
}

proof fn unlinking_keeps_chains(was: Seating, now: Seating, parent: Slot, removed: BlockId) {
  spec left = was.block(removed).previous
  spec right = was.block(removed).next
  spec head = if left == no_block { right } else { was.head(parent) }
  spec tail = if right == no_block { left } else { was.block(was.head(parent)).last }

  require was.has_sound_chains(), was.is_in_chain(removed, parent), not was.is_used(no_block)
  require now.spots == was.spots,
    parent < was.heads.size,
    now.heads == was.heads.with_item_at(parent, head)
  require not now.is_used(removed)
  require every id: BlockId {
    now.block(id) == joined(was.block(id), id, left, right, head, tail)
  }

  require every id: BlockId { id == removed or now.role(id) == was.role(id) }

  claim now.has_sound_chains()
}

// ## Ranks

// No block has a lower rank than the one before it, apart from `pending`, which may be `no_block`.
spec fn Seating.is_ranked_but_for(self, pending: BlockId) -> Bool {
  every id: BlockId {
    if @is_used(id) and id != pending and @block(id).previous != no_block {
      @block(@block(id).previous).rank <= @block(id).rank
    }
  }
}

spec fn Seating.is_ranked(self) -> Bool { @is_ranked_but_for(no_block) }

spec fn Seating.has_matching_links(self) -> Bool {
  every id: BlockId {
    Block { next, previous, .. } = @block(id)
    if @is_used(id) {
      (next == no_block or (@is_used(next) and @block(next).previous == id))
        and (previous == no_block or (@is_used(previous) and @block(previous).next == id))
    }
  }
}

proof fn links_match(seating: Seating) {
  require seating.has_sound_chains()
  claim seating.has_matching_links()
}

pub proof fn ranks_never_fall(seating: Seating, id: BlockId, later: BlockId) {
  require seating.is_valid()
  decreases max(seating.role(later).position, 0)
  claim if seating.is_earlier(id, later) { seating.block(id).rank <= seating.block(later).rank }

  if seating.is_earlier(id, later) { ranks_never_fall(seating, id, seating.block(later).previous) }
}

// ## Room

// No block or seat is handed out twice.
spec fn Seating.has_room_apart(self) -> Bool {
  @roles.size == @blocks.size
    and @blocks.size > 0
    and not @is_used(no_block)
    and (every i, id in @unused_blocks {
      no_block < id < @blocks.size
        and not @is_used(id)
        and every j in 0..i { @unused_blocks[j] != id }
    })
    and @has_ranges_apart()
}

spec fn Seating.has_ranges_apart(self) -> Bool {
  @occupants.size > spare_seat
    and (every id: BlockId {
      if @is_used(id) {
        is_capacity(@block(id).capacity) and @has_seats(@block(id).start, @block(id).capacity)
      }
    })
    and (every id: BlockId {
      every other: BlockId {
        if @is_used(id) and @is_used(other) and id != other {
          @is_outside(other, @block(id).start, @block(id).capacity)
        }
      }
    })
    and every class, starts in @unused_ranges {
      every i, start in starts {
        @has_seats(start, capacity_in(class))
          and (every id: BlockId {
            if @is_used(id) { @is_outside(id, start, capacity_in(class)) }
          })
          and every other_class, others in @unused_ranges {
            every j, other in others {
              (class == other_class and i == j)
                or are_apart(start, capacity_in(class), other, capacity_in(other_class))
            }
          }
      }
    }
}

// Some seats belong neither to a used block nor to an unused range.
spec fn Seating.is_clear(self, start: Int, count: Int) -> Bool {
  @has_seats(start, count)
    and (every id: BlockId {
      if @is_used(id) { @is_outside(id, start, count) }
    })
    and every class, others in @unused_ranges {
      every other in others { are_apart(start, count, other, capacity_in(class)) }
    }
}

spec fn Seating.has_seats(self, start: Int, count: Int) -> Bool {
  spare_seat < start and start + count <= @occupants.size
}

spec fn Seating.is_outside(self, id: BlockId, start: Int, count: Int) -> Bool {
  are_apart(start, count, @block(id).start, @block(id).capacity)
}

spec fn are_apart(start: Int, count: Int, other_start: Int, other_count: Int) -> Bool {
  start + count <= other_start or other_start + other_count <= start
}

spec fn is_capacity(count: Int) -> Bool { count is 1 | 2 | 4 | 8 | 16 | 32 | 64 }

spec fn capacity_in(class: Int) -> Int {
  opaque
  if 0 <= class < 7 { 1 << class } else { 0 }
}

proof fn capacity_has_a_class(capacity: Count) {
  claim if is_capacity(capacity) { capacity_in(capacity.trailing_zeros()) == capacity }
}

proof fn room_is_kept(was: Seating, now: Seating) {
  require was.has_room_apart(),
    now.unused_blocks == was.unused_blocks,
    now.unused_ranges == was.unused_ranges
  require now.blocks.size == was.blocks.size,
    now.roles.size == was.roles.size,
    now.occupants.size == was.occupants.size
  require every id: BlockId {
    now.is_used(id) == was.is_used(id)
      and now.block(id).start == was.block(id).start
      and now.block(id).capacity == was.block(id).capacity
  }

  claim now.has_room_apart()
}
