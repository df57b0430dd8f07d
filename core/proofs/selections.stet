// The lemmas that show that a selection's moves build a row, and that none of them is refused once
// they've all been checked.

part of shape

// Where a selection's next node goes, once some have been moved.
pub spec fn place_after(selection: [Node], done: Int, place: Place) -> Place {
  if selection.get(done - 1) is some(last) { :after(last) } else { place }
}

// The first nodes of a selection stand in a row that ends with the latest, and the row's parent is
// outside all that it was outside of.
pub spec fn Shape.has_begun_row(
  self,
  was: Shape,
  selection: [Node],
  done: Int,
  place: Place,
) -> Bool {
  0 <= done <= selection.size
    and (every node in selection { was.refusal_for(node, place) is none })
    and (done > 0 or self == was)
    and @links.size == was.links.size
    and (every slot: Slot {
      @is_live(slot) == was.is_live(slot)
        and @links.get(slot)?.generation == was.links.get(slot)?.generation
    })
    and @has_put_all(was, selection[..done], place)
    and (every node in selection[..done] {
      @is_ahead_of(slot_of(node), place_after(selection, done, place))
    })
    and every node in selection {
      was.parent_at(place) is some(parent) and is_outside(@links, parent, slot_of(node))
    }
}

pub proof fn row_can_go_on(was: Shape, now: Shape, selection: [Node], done: Int, place: Place) {
  spec next = place_after(selection, done, place)

  require now.has_begun_row(was, selection, done, place), done < selection.size

  claim now.refusal_for(selection[done], next) is none, now.parent_at(next) == was.parent_at(place)
}

pub proof fn row_grows(
  was: Shape,
  before: Shape,
  now: Shape,
  selection: [Node],
  done: Int,
  place: Place,
) {
  spec next = place_after(selection, done, place)

  require before.has_begun_row(was, selection, done, place), done < selection.size
  require now.has_put(before, slot_of(selection[done]), next)
  require now.seating.keeps_others(before.seating.without_shifts(), slot_of(selection[done]))
  require now.links.size == before.links.size
  require every slot: Slot {
    now.is_live(slot) == before.is_live(slot)
      and now.links.get(slot)?.generation == before.links.get(slot)?.generation
  }

  claim now.has_begun_row(was, selection, done + 1, place)

  row_can_go_on(was, before, selection, done, place)
  moved = slot_of(selection[done])
  prove every slot: Slot {
    is_among(selection[..done + 1], slot) == (slot == moved or is_among(selection[..done], slot))
  }

  if was.parent_at(place) is some(parent) {
    prove is_move(before.links, now.links, moved, parent)
    prove every node in selection { is_outside(now.links, parent, slot_of(node)) } by {
      parent_stays_outside(before.links, now.links, moved, parent, slot_of(node))
    }
  }
}

// Moving a node into a parent leaves that parent's ancestors as they were.
proof fn parent_stays_outside(
  before: [Links],
  after: [Links],
  moved: Slot,
  parent: Slot,
  top: Slot,
) {
  require is_move(before, after, moved, parent)
  require is_outside(before, parent, moved), is_outside(before, parent, top)
  claim is_outside(after, parent, top)

  prove every first: Climb {
    every second: Climb {
      if avoids_within(before, parent, top, first.count)
          and avoids_within(before, parent, moved, second.count) {
        is_outside(after, parent, top)
      }
    }
  } by {
    still_avoids(before, after, moved, parent, parent, top, first.count, second.count)
  }
}

proof fn still_avoids(
  before: [Links],
  after: [Links],
  moved: Slot,
  parent: Slot,
  slot: Slot,
  top: Slot,
  steps: Int,
  moved_steps: Int,
) {
  require is_move(before, after, moved, parent)
  require avoids_within(before, slot, top, steps), avoids_within(before, slot, moved, moved_steps)
  claim avoids_within(after, slot, top, steps)

  if parent_of(before, slot) is some(above) {
    still_avoids(before, after, moved, parent, above, top, steps - 1, moved_steps - 1)
  }
}
