// The lemmas that show that an edit only gives new neighbors to the nodes around it.

part of shape

// The gaps before a node and after its last child are still gaps, between the same nodes.
spec fn Shape.keeps_gaps(self, was: Shape, slot: Slot) -> Bool {
  @seating.is_gap(was.seating.parent_of(slot), was.seating.previous_of(slot), slot)
    and @seating.is_gap(slot, was.seating.last_child_of(slot), none)
}

proof fn kept_gaps_keep_neighbors(was: Shape, now: Shape, slot: Slot) {
  require was.is_live(slot), now.is_live(slot), now.keeps_gaps(was, slot)
  require every each: Slot {
    if was.is_live(each) and now.is_live(each) { now.node_of(each) == was.node_of(each) }
  }

  claim now.neighbors_of(slot) == was.neighbors_of(slot)

  finds_neighbors(was.seating, slot)
  gap_is_between_neighbors(
    now.seating,
    was.seating.parent_of(slot),
    was.seating.previous_of(slot),
    slot,
  )
  gap_is_between_neighbors(now.seating, slot, was.seating.last_child_of(slot), none)
}

proof fn inserting_keeps_neighbors(was: Shape, now: Shape, added: Slot, gap: Gap) {
  require was.has_gap(gap), not was.is_live(added), now.has_placed(was, added, gap)
  claim now.keeps_neighbors(was, [gap.parent, gap.next])

  prove every slot: Slot {
    if was.is_live(slot) and slot != gap.parent and slot != gap.next {
      now.neighbors_of(slot) == was.neighbors_of(slot)
    }
  } by {
    placing_keeps_gaps(was, now, added, gap, slot)
    kept_gaps_keep_neighbors(was, now, slot)
  }
}

proof fn moving_keeps_neighbors(was: Shape, now: Shape, moved: Slot, gap: Gap) {
  spec touched = [
    some(gap.parent),
    gap.next,
    moved,
    was.seating.parent_of(moved),
    was.seating.next_of(moved),
  ]

  require was.is_live(moved), was.can_move(moved, gap), now.has_placed(was, moved, gap)

  claim now.keeps_neighbors(was, touched)

  prove every slot: Slot {
    if was.is_live(slot) and not touched.has(slot) {
      now.neighbors_of(slot) == was.neighbors_of(slot)
    }
  } by {
    placing_keeps_gaps(was, now, moved, gap, slot)
    kept_gaps_keep_neighbors(was, now, slot)
  }
}

proof fn placing_keeps_gaps(was: Shape, now: Shape, placed: Slot, gap: Gap, slot: Slot) {
  require now.has_placed(was, placed, gap),
    was.is_live(slot),
    slot != placed,
    slot != gap.parent,
    slot != gap.next
  require if was.is_live(placed) {
    was.can_move(placed, gap)
      and slot != was.seating.parent_of(placed)
      and slot != was.seating.next_of(placed)
  } else {
    was.has_gap(gap)
  }

  claim now.keeps_gaps(was, slot)

  seating = was.seating
  parent = seating.parent_of(slot)
  previous = seating.previous_of(slot)
  last = seating.last_child_of(slot)
  finds_neighbors(seating, slot)
  gap_is_between_neighbors(seating, parent, previous, slot)
  if was.has_gap(gap) {
    gap_is_between_neighbors(seating, gap.parent, gap.previous, gap.next)
  } else {
    finds_neighbors(seating, placed)
    gap_is_between_neighbors(seating, gap.parent, gap.previous, placed)
  }

  gap_is_kept(seating, now.seating, placed, gap.previous, parent, previous, slot)
  gap_is_kept(seating, now.seating, placed, gap.previous, slot, last, none)
}

proof fn removing_keeps_neighbors(was: Shape, now: Shape, removed: [Slot], top: Slot) {
  spec touched = [was.seating.parent_of(top), was.seating.next_of(top)]

  require was.is_live(top), was.seating.is_subtree(removed, top), now.has_vacated(was, removed)
  require now.seating.keeps_all_but(was.seating.without_shifts(), removed)

  claim now.keeps_neighbors(was, touched)

  prove every slot: Slot {
    if now.is_live(slot) and not touched.has(slot) {
      now.neighbors_of(slot) == was.neighbors_of(slot)
    }
  } by {
    finds_neighbors(was.seating, slot)
    gap_is_between_neighbors(
      was.seating,
      was.seating.parent_of(slot),
      was.seating.previous_of(slot),
      slot,
    )
    prove was.seating.previous_of(slot) != top, was.seating.last_child_of(slot) != top
    prove now.keeps_gaps(was, slot)
    kept_gaps_keep_neighbors(was, now, slot)
  }
}
