// A node's neighbors, and the proofs that the links between blocks lead to the right ones.

part of seating

// Two of a parent's children have none between them. None stands for that end of the family.
pub spec fn Seating.is_gap(self, parent: Slot?, previous: Slot?, next: Slot?) -> Bool {
  (if previous is some(slot) { @is_child(slot, parent) })
    and (if next is some(slot) { @is_child(slot, parent) })
    and every slot: Slot {
      if @is_child(slot, parent) {
        (previous is some(other) and (slot == other or @is_before(slot, other)))
          != (next is some(other) and (slot == other or @is_before(other, slot)))
      }
    }
}

spec fn Seating.first_of(self, id: BlockId) -> Slot? {
  if id == no_block { none } else { @slot_in(@block(id).start) }
}

spec fn Seating.last_of(self, id: BlockId) -> Slot? {
  if id == no_block { none } else { @slot_in(@block(id).start + @block(id).count - 1) }
}

pub spec fn Seating.previous_of(self, slot: Slot) -> Slot? {
  Spot { seat, block } = @spot(slot)
  if @position_of(slot) > 0 { @slot_in(seat - 1) } else { @last_of(@block(block).previous) }
}

pub spec fn Seating.next_of(self, slot: Slot) -> Slot? {
  Spot { seat, block } = @spot(slot)
  if @position_of(slot) + 1 < @block(block).count {
    @slot_in(seat + 1)
  } else {
    @first_of(@block(block).next)
  }
}

pub spec fn Seating.first_child_of(self, parent: Slot) -> Slot? { @first_of(@head(parent)) }

pub spec fn Seating.last_child_of(self, parent: Slot) -> Slot? {
  @last_of(@block(@head(parent)).last)
}

pub proof fn finds_neighbors(seating: Seating, slot: Slot) {
  require seating.is_valid(), seating.is_seated(slot)
  claim seating.is_gap(seating.parent_of(slot), seating.previous_of(slot), slot)
  claim seating.is_gap(seating.parent_of(slot), slot, seating.next_of(slot))
  claim seating.is_gap(slot, none, seating.first_child_of(slot))
  claim seating.is_gap(slot, seating.last_child_of(slot), none)
}

// Siblings are in a strict order, with no ties.
pub proof fn siblings_are_ordered(seating: Seating) {
  require seating.is_valid()
  claim every slot: Slot {
    every other: Slot {
      (seating.is_before(slot, other) or seating.is_before(other, slot))
          == (slot != other
            and seating.is_seated(slot)
            and seating.is_child(other, seating.parent_of(slot)))
        and not (seating.is_before(slot, other) and seating.is_before(other, slot))
    }
  }
}
