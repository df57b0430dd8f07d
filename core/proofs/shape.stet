// The lemmas that show that a move can't make a node its own ancestor.

part of shape

proof fn outside_if_parent_is(links: [Links], slot: Slot, top: Slot) {
  require slot != top
  claim if parent_of(links, slot) is none { is_outside(links, slot, top) }
  claim if parent_of(links, slot) is some(parent) and is_outside(links, parent, top) {
    is_outside(links, slot, top)
  }

  if parent_of(links, slot) is some(parent) {
    prove every steps: Steps {
      if avoids_within(links, parent, top, steps.count) { is_outside(links, slot, top) }
    } by {
      is_outside_after(links, slot, top, Steps { count: steps.count + 1 })
    }
  } else {
    is_outside_after(links, slot, top, Steps { count: 1 })
  }
}

proof fn is_outside_after(links: [Links], slot: Slot, top: Slot, steps: Steps) {
  claim if avoids_within(links, slot, top, steps.count) { is_outside(links, slot, top) }
}

spec fn is_move(before: [Links], after: [Links], moved: Slot, parent: Slot) -> Bool {
  every slot: Slot {
    parent_of(after, slot) == if slot == moved { some(parent) } else { parent_of(before, slot) }
  }
}

proof fn moving_makes_no_circle(before: [Links], after: [Links], moved: Slot, parent: Slot) {
  require is_move(before, after, moved, parent)
  require has_no_circle(before), is_outside(before, parent, moved)
  claim has_no_circle(after)

  prove every slot: Slot {
    any steps: Steps { ends_within(after, slot, steps.count) }
  } by {
    prove every first: Steps {
      every second: Steps {
        if ends_within(before, slot, first.count)
            and avoids_within(before, parent, moved, second.count) {
          any steps: Steps { ends_within(after, slot, steps.count) }
        }
      }
    } by {
      still_ends(before, after, moved, parent, slot, first.count, second.count)
    }
  }
}

// A node's new path up follows its old one as far as the moved node, and then the new parent's.
proof fn still_ends(
  before: [Links],
  after: [Links],
  moved: Slot,
  parent: Slot,
  slot: Slot,
  steps: Int,
  parent_steps: Int,
) {
  require is_move(before, after, moved, parent)
  require ends_within(before, slot, steps), avoids_within(before, parent, moved, parent_steps)
  claim ends_within(after, slot, steps + parent_steps)

  if slot == moved {
    outside_is_untouched(before, after, moved, parent, parent, parent_steps, steps - 1)
  } else if parent_of(before, slot) is some(above) {
    still_ends(before, after, moved, parent, above, steps - 1, parent_steps)
  }
}

proof fn outside_is_untouched(
  before: [Links],
  after: [Links],
  moved: Slot,
  parent: Slot,
  slot: Slot,
  steps: Int,
  spare: Int,
) {
  require is_move(before, after, moved, parent),
    avoids_within(before, slot, moved, steps),
    spare >= 0
  claim ends_within(after, slot, steps + spare)

  if parent_of(before, slot) is some(above) {
    outside_is_untouched(before, after, moved, parent, above, steps - 1, spare)
  }
}
