// A node's neighbors, and the proofs that the links between blocks lead to the right ones.

part of seating

// Two of a parent's children have none between them. None stands for that end of the family.
pub spec fn Seating.is_gap(self, parent: Slot?, previous: Slot?, next: Slot?) -> Bool {
  (if previous is some(slot) { @is_child(slot, parent) })
    and (if next is some(slot) { @is_child(slot, parent) })
    and every slot: Slot {
      if @is_child(slot, parent) {
        (previous is some(other) and (slot == other or @is_before(slot, other)))
          != (next is some(other) and (slot == other or @is_before(other, slot)))
      }
    }
}

spec fn Seating.first_of(self, id: BlockId) -> Slot? {
  if id == no_block { none } else { @slot_in(@block(id).start) }
}

spec fn Seating.last_of(self, id: BlockId) -> Slot? {
  if id == no_block { none } else { @slot_in(@block(id).start + @block(id).count - 1) }
}

pub spec fn Seating.previous_of(self, slot: Slot) -> Slot? {
  Spot { seat, block } = @spot(slot)
  if @position_of(slot) > 0 { @slot_in(seat - 1) } else { @last_of(@block(block).previous) }
}

pub spec fn Seating.next_of(self, slot: Slot) -> Slot? {
  Spot { seat, block } = @spot(slot)
  if @position_of(slot) + 1 < @block(block).count {
    @slot_in(seat + 1)
  } else {
    @first_of(@block(block).next)
  }
}

pub spec fn Seating.first_child_of(self, parent: Slot) -> Slot? { @first_of(@head(parent)) }

pub spec fn Seating.last_child_of(self, parent: Slot) -> Slot? {
  @last_of(@block(@head(parent)).last)
}

pub proof fn finds_neighbors(seating: Seating, slot: Slot) {
  require seating.is_valid(), seating.is_seated(slot)
  claim seating.is_gap(seating.parent_of(slot), seating.previous_of(slot), slot)
  claim seating.is_gap(seating.parent_of(slot), slot, seating.next_of(slot))
  claim seating.is_gap(slot, none, seating.first_child_of(slot))
  claim seating.is_gap(slot, seating.last_child_of(slot), none)
}

pub proof fn gap_is_between_neighbors(
  seating: Seating,
  parent: Slot?,
  previous: Slot?,
  next: Slot?,
) {
  require seating.is_valid(), seating.is_gap(parent, previous, next)
  claim if next is some(slot) { seating.previous_of(slot) == previous }
  claim if previous is some(slot) { seating.next_of(slot) == next }
  claim if previous is none and parent is some(slot) and seating.is_seated(slot) {
    seating.first_child_of(slot) == next
  }

  claim if next is none and parent is some(slot) and seating.is_seated(slot) {
    seating.last_child_of(slot) == previous
  }

  siblings_are_ordered(seating)
  if next is some(slot) { finds_neighbors(seating, slot) }
  if previous is some(slot) { finds_neighbors(seating, slot) }
  if parent is some(slot) and seating.is_seated(slot) { finds_neighbors(seating, slot) }
}

// Seating a node somewhere else leaves a gap as it is.
pub proof fn gap_is_kept(
  was: Seating,
  now: Seating,
  placed: Slot,
  after: Slot?,
  parent: Slot?,
  previous: Slot?,
  next: Slot?,
) {
  require was.is_valid(), now.is_valid(), now.keeps_others(was.without_shifts(), placed)
  require now.is_seated(placed), after != placed
  require now.parent_of(placed) is some(to)
    and was.has_place(to, after)
    and now.has_seated(was, now.word_of(placed), to, after)
  require was.is_gap(parent, previous, next), previous != placed, next != placed
  require parent != now.parent_of(placed) or previous != after
  claim now.is_gap(parent, previous, next)

  siblings_are_ordered(was)
  siblings_are_ordered(now)
  prove every slot: Slot {
    every other: Slot {
      was.without_shifts().is_before(slot, other) == was.is_before(slot, other)
    }
  }

  if now.is_child(placed, parent) {
    if next is some(slot) and after is some(sibling) {
      prove now.is_before(slot, placed) == (slot == sibling or was.is_before(slot, sibling))
    }

    if previous is some(slot) and after is some(sibling) {
      prove now.is_before(slot, placed) == (slot == sibling or was.is_before(slot, sibling))
    }
  }
}

// Siblings are in a strict order, with no ties.
pub proof fn siblings_are_ordered(seating: Seating) {
  require seating.is_valid()
  claim every slot: Slot {
    every other: Slot {
      (seating.is_before(slot, other) or seating.is_before(other, slot))
          == (slot != other
            and seating.is_seated(slot)
            and seating.is_child(other, seating.parent_of(slot)))
        and not (seating.is_before(slot, other) and seating.is_before(other, slot))
    }
  }
}

// ## All of a node's children

pub spec fn Seating.children_of(self, parent: Slot) -> [Slot] {
  opaque
  @slots_through(@block(@head(parent)).last)
}

// The children that come before a block, or all of them once the chain has ended.
pub spec fn Seating.children_ahead(self, parent: Slot, id: BlockId) -> [Slot] {
  if id == no_block { @children_of(parent) } else { @slots_through(@block(id).previous) }
}

spec fn Seating.slots_through(self, id: BlockId) -> [Slot] {
  decreases max(@role(id).position, 0)

  if not @is_used(id) { return [] }
  previous = @block(id).previous
  if 0 <= @role(previous).position and @is_earlier(previous, id) {
    @slots_through(previous) + @slots_in(id)
  } else {
    @slots_in(id)
  }
}

pub spec fn Seating.slots_in(self, id: BlockId) -> [Slot] {
  claim result.size == @block(id).count
  claim every i, slot in result { slot == @slot_in(@block(id).start + i) }

  range_list(0, @block(id).count).map(i => @slot_in(@block(id).start + i))
}

// A list has a parent's children in order, as far as the end of a block.
spec fn Seating.lists_through(self, slots: [Slot], id: BlockId) -> Bool {
  slots.last() == @last_of(id)
    and (every slot: Slot { slots.has(slot) == @sits_ahead(slot, id, @block(id).count) })
    and (every i, slot in slots { @previous_of(slot) == slots.get(i - 1) })
    and every j in 0..slots.size {
      every i in 0..j { @is_before(slots[i], slots[j]) }
    }
}

proof fn blocks_list_their_nodes(seating: Seating, id: BlockId) {
  require seating.is_valid(), seating.is_used(id)
  decreases seating.role(id).position
  claim seating.lists_through(seating.slots_through(id), id)

  previous = seating.block(id).previous
  own = seating.slots_in(id)
  prove every i, slot in own {
    seating.is_seated(slot) and seating.spot(slot).block == id and seating.position_of(slot) == i
  }

  prove every slot: Slot {
    if seating.is_seated(slot) and seating.spot(slot).block == id {
      own[seating.position_of(slot)] == slot
    }
  }

  if previous != no_block { blocks_list_their_nodes(seating, previous) }
}

// `children_of` has each node whose parent this is, once and in order, and no other.
pub proof fn finds_children(seating: Seating, parent: Slot) {
  spec children = seating.children_of(parent)

  require seating.is_valid()

  claim every slot: Slot { children.has(slot) == seating.is_child(slot, parent) }
  claim every j in 0..children.size {
    every i in 0..j { seating.is_before(children[i], children[j]) }
  }

  claim children.last() == seating.last_child_of(parent)
  claim every i, slot in children { seating.previous_of(slot) == children.get(i - 1) }

  if seating.head(parent) != no_block {
    blocks_list_their_nodes(seating, seating.block(seating.head(parent)).last)
  }
}

// What a loop over a parent's blocks needs to know as it starts, and as it leaves each one.
pub proof fn chain_starts(seating: Seating, parent: Slot) {
  spec first = seating.head(parent)

  require seating.is_valid()

  claim first == no_block or seating.is_in_chain(first, parent)
  claim seating.children_ahead(parent, first) == []
}

pub proof fn chain_goes_on(seating: Seating, parent: Slot, id: BlockId) {
  spec next = seating.block(id).next

  require seating.is_valid(), seating.is_in_chain(id, parent)

  claim next == no_block or seating.is_in_chain(next, parent)
  claim seating.children_ahead(parent, next)
    == seating.children_ahead(parent, id) + seating.slots_in(id)

  unfold seating.children_of(parent)
}
