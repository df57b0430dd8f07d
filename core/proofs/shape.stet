// The lemmas that show that no edit makes a node its own ancestor.

part of shape

proof fn outside_as_parent_is(links: [Links], slot: Slot, top: Slot) {
  require slot != top
  claim is_outside(links, slot, top)
    == if parent_of(links, slot) is some(parent) { is_outside(links, parent, top) } else { true }

  if parent_of(links, slot) is some(parent) {
    prove every steps: Climb {
      if avoids_within(links, slot, top, steps.count) { is_outside(links, parent, top) }
    } by {
      is_outside_after(links, parent, top, Climb { count: steps.count - 1 })
    }

    prove every steps: Climb {
      if avoids_within(links, parent, top, steps.count) { is_outside(links, slot, top) }
    } by {
      is_outside_after(links, slot, top, Climb { count: steps.count + 1 })
    }
  } else {
    is_outside_after(links, slot, top, Climb { count: 1 })
  }
}

proof fn is_outside_after(links: [Links], slot: Slot, top: Slot, steps: Climb) {
  claim if avoids_within(links, slot, top, steps.count) { is_outside(links, slot, top) }
}

spec fn is_move(before: [Links], after: [Links], moved: Slot, parent: Slot) -> Bool {
  every slot: Slot {
    parent_of(after, slot) == if slot == moved { some(parent) } else { parent_of(before, slot) }
  }
}

proof fn moving_makes_no_circle(before: [Links], after: [Links], moved: Slot, parent: Slot) {
  require is_move(before, after, moved, parent)
  require has_no_circle(before), is_outside(before, parent, moved)
  claim has_no_circle(after)

  prove every slot: Slot {
    any steps: Climb { ends_within(after, slot, steps.count) }
  } by {
    prove every first: Climb {
      every second: Climb {
        if ends_within(before, slot, first.count)
            and avoids_within(before, parent, moved, second.count) {
          any steps: Climb { ends_within(after, slot, steps.count) }
        }
      }
    } by {
      still_ends(before, after, moved, parent, slot, first.count, second.count)
    }
  }
}

// A node's new path up follows its old one as far as the moved node, and then the new parent's.
proof fn still_ends(
  before: [Links],
  after: [Links],
  moved: Slot,
  parent: Slot,
  slot: Slot,
  steps: Int,
  parent_steps: Int,
) {
  require is_move(before, after, moved, parent)
  require ends_within(before, slot, steps), avoids_within(before, parent, moved, parent_steps)
  claim ends_within(after, slot, steps + parent_steps)

  if slot == moved {
    outside_is_untouched(before, after, moved, parent, parent, parent_steps, steps - 1)
  } else if parent_of(before, slot) is some(above) {
    still_ends(before, after, moved, parent, above, steps - 1, parent_steps)
  }
}

proof fn outside_is_untouched(
  before: [Links],
  after: [Links],
  moved: Slot,
  parent: Slot,
  slot: Slot,
  steps: Int,
  spare: Int,
) {
  require is_move(before, after, moved, parent),
    avoids_within(before, slot, moved, steps),
    spare >= 0
  claim ends_within(after, slot, steps + spare)

  if parent_of(before, slot) is some(above) {
    outside_is_untouched(before, after, moved, parent, above, steps - 1, spare)
  }
}

proof fn lone_root_has_no_circle(links: [Links]) {
  require links == [Links {}]
  claim has_no_circle(links)

  spec one = Climb { count: 1 }
  prove every slot: Slot {
    any steps: Climb { ends_within(links, slot, steps.count) }
  } by {
    ends_after(links, slot, one)
  }
}

proof fn ends_after(links: [Links], slot: Slot, steps: Climb) {
  claim if ends_within(links, slot, steps.count) {
    any each: Climb { ends_within(links, slot, each.count) }
  }
}

proof fn no_node_is_its_parent(links: [Links], slot: Slot) {
  require has_no_circle(links)
  claim parent_of(links, slot) != slot

  prove every steps: Climb {
    if ends_within(links, slot, steps.count) { parent_of(links, slot) != slot }
  } by {
    loop_never_ends(links, slot, steps.count)
  }
}

proof fn loop_never_ends(links: [Links], slot: Slot, steps: Int) {
  claim if parent_of(links, slot) == slot { not ends_within(links, slot, steps) }

  if steps > 0 { loop_never_ends(links, slot, steps - 1) }
}

// A set of slots that has each one's parent, and not `top`, has only nodes that are outside it.
proof fn stays_outside(links: [Links], set: [Bool], slot: Slot, top: Slot, steps: Int) {
  require set.get(top) != true, set.get(slot) == true, ends_within(links, slot, steps)
  require every each: Slot {
    if set.get(each) == true and parent_of(links, each) is some(parent) { set.get(parent) == true }
  }

  claim avoids_within(links, slot, top, steps)

  if parent_of(links, slot) is some(parent) { stays_outside(links, set, parent, top, steps - 1) }
}

proof fn new_node_is_outside(shape: Shape, parent: Slot, slot: Slot) {
  require shape.is_live(parent), not shape.is_live(slot)
  claim is_outside(shape.links, parent, slot)

  prove every steps: Climb {
    if ends_within(shape.links, parent, steps.count) { is_outside(shape.links, parent, slot) }
  } by {
    stays_outside(
      shape.links,
      shape.links.map(links => not links.is_vacant),
      parent,
      slot,
      steps.count,
    )
  }
}

proof fn cutting_makes_no_circle(before: [Links], after: [Links]) {
  require has_no_circle(before)
  require every slot: Slot {
    parent_of(after, slot) is none or parent_of(after, slot) == parent_of(before, slot)
  }

  claim has_no_circle(after)

  prove every slot: Slot {
    every steps: Climb {
      if ends_within(before, slot, steps.count) { ends_within(after, slot, steps.count) }
    }
  } by {
    ends_sooner(before, after, slot, steps.count)
  }
}

proof fn ends_sooner(before: [Links], after: [Links], slot: Slot, steps: Int) {
  require ends_within(before, slot, steps)
  require every each: Slot {
    parent_of(after, each) is none or parent_of(after, each) == parent_of(before, each)
  }

  claim ends_within(after, slot, steps)

  if parent_of(before, slot) is some(parent) { ends_sooner(before, after, parent, steps - 1) }
}

// Going down from a node by its children finds just the nodes that meet it on their way up.
proof fn subtree_is_inside(shape: Shape, slots: [Slot], top: Slot) {
  require shape.is_live(top), shape.seating.is_subtree(slots, top)
  claim every slot: Slot {
    slots.has(slot) == (shape.is_live(slot) and not is_outside(shape.links, slot, top))
  }

  prove every slot: Slot {
    slots.has(slot) == (shape.is_live(slot) and not is_outside(shape.links, slot, top))
  } by {
    prove every steps: Climb {
      if shape.is_live(slot) and ends_within(shape.links, slot, steps.count) {
        slots.has(slot) != is_outside(shape.links, slot, top)
      }
    } by {
      is_listed_if_inside(shape, slots, top, slot, steps.count)
    }
  }
}

proof fn is_listed_if_inside(shape: Shape, slots: [Slot], top: Slot, slot: Slot, steps: Int) {
  require shape.is_live(slot),
    shape.seating.is_subtree(slots, top),
    ends_within(shape.links, slot, steps)
  claim slots.has(slot) != is_outside(shape.links, slot, top)

  if slot != top {
    outside_as_parent_is(shape.links, slot, top)
    if parent_of(shape.links, slot) is some(parent) {
      is_listed_if_inside(shape, slots, top, parent, steps - 1)
    }
  }
}

proof fn children_agree_with_parents(shape: Shape, nodes: [Node], parent: Slot) {
  require shape.names_each(nodes, shape.seating.children_of(parent))
  claim shape.lists_children(nodes, parent)

  slots = shape.seating.children_of(parent)
  finds_children(shape.seating, parent)
  prove every node: Node {
    nodes.has(node) == (shape.holds(node) and slots.has(slot_of(node)))
  }

  prove every j in 0..nodes.size {
    every i in 0..j { nodes[i] != nodes[j] }
  } by {
    prove shape.seating.is_before(slots[i], slots[j]), slots[i] != slots[j]
  }
}
