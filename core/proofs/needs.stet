// What it means for a value to be needed, and what keeps a search among the needed ones.
//
// The doubts only say what a search may skip, and nothing here depends on them.

part of search

// ## Needed values

// A value's attribute declares another value as an input at its node.
spec fn is_input(shape: Shape, reads: [Reads], reader: Goal, input: Goal) -> Bool {
  declared = reads_at(reads, reader.attribute)
  seating = shape.seating
  (declared.own.has(input.attribute) and input.slot == reader.slot)
    or (declared.parent.has(input.attribute) and input.slot == seating.parent_of(reader.slot))
    or (declared.previous.has(input.attribute) and input.slot == seating.previous_of(reader.slot))
    or (declared.children.has(input.attribute) and seating.is_child(input.slot, reader.slot))
}

spec data Chain { values: [Goal] }

spec fn Chain.leads(self, shape: Shape, reads: [Reads], from: Goal, to: Goal) -> Bool {
  @values.size > 0
    and @values[0] == from
    and @values[@values.size - 1] == to
    and every i in 1..@values.size { is_input(shape, reads, @values[i - 1], @values[i]) }
}

// A value is the goal, or an input of the goal, or an input of one of those, and so on.
pub spec fn is_needed(shape: Shape, reads: [Reads], goal: Goal, value: Goal) -> Bool {
  opaque
  any chain: Chain { chain.leads(shape, reads, goal, value) }
}

proof fn chain_is_enough(chain: Chain, shape: Shape, reads: [Reads], goal: Goal, value: Goal) {
  claim if chain.leads(shape, reads, goal, value) { is_needed(shape, reads, goal, value) }
}

proof fn goal_is_needed(shape: Shape, reads: [Reads], goal: Goal) {
  claim is_needed(shape, reads, goal, goal)

  chain_is_enough(Chain { values: [goal] }, shape, reads, goal, goal)
}

proof fn input_is_needed(shape: Shape, reads: [Reads], goal: Goal, reader: Goal, input: Goal) {
  claim if is_needed(shape, reads, goal, reader) and is_input(shape, reads, reader, input) {
    is_needed(shape, reads, goal, input)
  }

  prove every chain: Chain {
    if chain.leads(shape, reads, goal, reader) and is_input(shape, reads, reader, input) {
      is_needed(shape, reads, goal, input)
    }
  } by {
    chain_is_enough(Chain { values: chain.values + [input] }, shape, reads, goal, input)
  }
}

proof fn own_need_is_needed(shape: Shape, reads: [Reads], goal: Goal, value: Goal, need: Size) {
  decreases value.attribute
  claim if is_needed(shape, reads, goal, value) and needs_own(reads, value.attribute, need) {
    is_needed(shape, reads, goal, Goal { ..value, attribute: need })
  }

  prove every read in reads_at(reads, value.attribute).own {
    if is_needed(shape, reads, goal, value)
        and read < value.attribute
        and needs_own(reads, read, need) {
      is_needed(shape, reads, goal, Goal { ..value, attribute: need })
    }
  } by {
    input_is_needed(shape, reads, goal, value, Goal { ..value, attribute: read })
    if read < value.attribute {
      own_need_is_needed(shape, reads, goal, Goal { ..value, attribute: read }, need)
    }
  }
}

proof fn previous_is_needed(shape: Shape, reads: [Reads], goal: Goal, value: Goal, previous: Slot) {
  require is_needed(shape, reads, goal, value), is_running(reads, value.attribute)
  require shape.seating.previous_of(value.slot) == previous
  claim is_needed(shape, reads, goal, Goal { ..value, slot: previous })

  prove every reader: Size {
    every read: Size {
      if runs_by(reads, value.attribute, reader, read) {
        is_needed(shape, reads, goal, Goal { ..value, slot: previous })
      }
    }
  } by {
    input = Goal { slot: previous, attribute: read }

    // The needs go to the reader, across to the previous sibling, and on to the attribute there.
    own_need_is_needed(shape, reads, goal, value, reader)
    input_is_needed(shape, reads, goal, Goal { ..value, attribute: reader }, input)
    own_need_is_needed(shape, reads, goal, input, value.attribute)
  }
}

// What needs a running attribute at one of a parent's children needs it at an earlier one.
proof fn earlier_child_is_needed(
  shape: Shape,
  reads: [Reads],
  goal: Goal,
  attribute: Size,
  parent: Slot,
  earlier: Int,
  later: Int,
) {
  spec children = shape.seating.children_of(parent)

  require is_running(reads, attribute), 0 <= earlier <= later < children.size
  require is_needed(shape, reads, goal, Goal { slot: children[later], attribute })
  decreases later

  claim is_needed(shape, reads, goal, Goal { slot: children[earlier], attribute })

  if earlier < later {
    finds_children(shape.seating, parent)
    value = Goal { slot: children[later], attribute }
    previous_is_needed(shape, reads, goal, value, children[later - 1])
    earlier_child_is_needed(shape, reads, goal, attribute, parent, earlier, later - 1)
  }
}

// A value's attribute reads a running one of the previous sibling, which leads to an earlier one.
spec fn is_far_input(shape: Shape, reads: [Reads], reader: Goal, input: Goal) -> Bool {
  reads_at(reads, reader.attribute).previous.has(input.attribute)
    and is_running(reads, input.attribute)
    and shape.seating.is_before(input.slot, reader.slot)
}

proof fn far_input_is_needed(shape: Shape, reads: [Reads], goal: Goal, reader: Goal, input: Goal) {
  claim if is_needed(shape, reads, goal, reader) and is_far_input(shape, reads, reader, input) {
    is_needed(shape, reads, goal, input)
  }

  if is_needed(shape, reads, goal, reader) and is_far_input(shape, reads, reader, input) {
    siblings_are_ordered(shape.seating)
    parent = shape.seating.parent_of(reader.slot) else root
    finds_children(shape.seating, parent)
    children = shape.seating.children_of(parent)
    (earlier, later) = (children.find(input.slot) else 0, children.find(reader.slot) else 0)
    prove children[earlier] == input.slot, children[later] == reader.slot, earlier < later
    input_is_needed(shape, reads, goal, reader, Goal { ..input, slot: children[later - 1] })
    earlier_child_is_needed(shape, reads, goal, input.attribute, parent, earlier, later - 1)
  }
}

// ## Searches

// A search for a goal may come to this value.
pub spec fn is_on_the_way(shape: Shape, reads: [Reads], goal: Goal, value: Goal) -> Bool {
  shape.is_live(value.slot)
    and (goal.attribute >= reads.size
      or (value.attribute < reads.size and is_needed(shape, reads, goal, value)))
}

pub spec fn Search.is_on_track(self, shape: Shape, reads: [Reads]) -> Bool {
  every waiting in @trail { is_on_the_way(shape, reads, @goal, waiting.goal) }
}

pub spec fn Search.is_idle(self) -> Bool { @trail.is_empty() }
