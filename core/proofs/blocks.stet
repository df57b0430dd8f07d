// What proofs know of a seating's blocks, whoever sits in them.

part of seating

// A used block holds some of a parent's children, or else the root. Positions rise along a chain.
spec data Role { is_used: Bool = false, parent: Slot? = none, position: Int = 0 }

spec fn Seating.role(self, id: BlockId) -> Role { @roles.get(id) else Role {} }

pub spec fn Seating.block(self, id: BlockId) -> Block { @blocks.get(id) else Block {} }

pub spec fn Seating.is_used(self, id: BlockId) -> Bool { @role(id).is_used }

spec fn with_role(roles: [Role], id: BlockId, role: Role) -> [Role] {
  if id < roles.size { roles.with_item_at(id, role) } else { roles }
}

spec fn Seating.has_sound_blocks(self) -> Bool { @has_room_apart() }

// ## Room

// No block or seat is handed out twice.
spec fn Seating.has_room_apart(self) -> Bool {
  @roles.size == @blocks.size
    and @blocks.size > 0
    and not @is_used(no_block)
    and (every i, id in @unused_blocks {
      no_block < id < @blocks.size
        and not @is_used(id)
        and every j in 0..i { @unused_blocks[j] != id }
    })
    and @has_ranges_apart()
}

spec fn Seating.has_ranges_apart(self) -> Bool {
  @occupants.size > spare_seat
    and (every id: BlockId {
      if @is_used(id) {
        is_capacity(@block(id).capacity) and @has_seats(@block(id).start, @block(id).capacity)
      }
    })
    and (every id: BlockId {
      every other: BlockId {
        if @is_used(id) and @is_used(other) and id != other {
          @is_outside(other, @block(id).start, @block(id).capacity)
        }
      }
    })
    and every class, starts in @unused_ranges {
      every i, start in starts {
        @has_seats(start, capacity_in(class))
          and (every id: BlockId {
            if @is_used(id) { @is_outside(id, start, capacity_in(class)) }
          })
          and every other_class, others in @unused_ranges {
            every j, other in others {
              (class == other_class and i == j)
                or are_apart(start, capacity_in(class), other, capacity_in(other_class))
            }
          }
      }
    }
}

// Some seats belong neither to a used block nor to an unused range.
spec fn Seating.is_clear(self, start: Int, count: Int) -> Bool {
  @has_seats(start, count)
    and (every id: BlockId {
      if @is_used(id) { @is_outside(id, start, count) }
    })
    and every class, others in @unused_ranges {
      every other in others { are_apart(start, count, other, capacity_in(class)) }
    }
}

spec fn Seating.has_seats(self, start: Int, count: Int) -> Bool {
  spare_seat < start and start + count <= @occupants.size
}

spec fn Seating.is_outside(self, id: BlockId, start: Int, count: Int) -> Bool {
  are_apart(start, count, @block(id).start, @block(id).capacity)
}

spec fn are_apart(start: Int, count: Int, other_start: Int, other_count: Int) -> Bool {
  start + count <= other_start or other_start + other_count <= start
}

spec fn is_capacity(count: Int) -> Bool { count is 1 | 2 | 4 | 8 | 16 | 32 | 64 }

spec fn capacity_in(class: Int) -> Int {
  opaque
  if 0 <= class < 7 { 1 << class } else { 0 }
}

proof fn capacity_has_a_class(capacity: Count) {
  claim if is_capacity(capacity) { capacity_in(capacity.trailing_zeros()) == capacity }
}
