// What it means for a value to be owed or needed, and what keeps a search among the needed ones.
//
// The doubts only say what a search may skip, and nothing here depends on them.

part of backlog

// ## Owed values

pub spec fn Backlog.adds_owed(
  self,
  was: Backlog,
  shape: Shape,
  is_new: fn(Slot, Size) -> Bool,
) -> Bool {
  every slot: Slot {
    every attribute: Size {
      if shape.is_live(slot) {
        @debts.is_owed_in(shape, slot, attribute)
          == (was.debts.is_owed_in(shape, slot, attribute) or is_new(slot, attribute))
      }
    }
  }
}

pub spec fn Backlog.keeps_owed(self, was: Backlog, shape: Shape) -> Bool {
  every slot: Slot {
    every attribute: Size {
      @debts.is_owed_in(shape, slot, attribute) == was.debts.is_owed_in(shape, slot, attribute)
    }
  }
}

// ## Needed values

// A value's attribute declares another value as an input at its node.
spec fn is_input(shape: Shape, reads: [Reads], reader: Goal, input: Goal) -> Bool {
  declared = reads_at(reads, reader.attribute)
  seating = shape.seating
  (declared.own.has(input.attribute) and input.slot == reader.slot)
    or (declared.parent.has(input.attribute) and input.slot == seating.parent_of(reader.slot))
    or (declared.previous.has(input.attribute) and input.slot == seating.previous_of(reader.slot))
    or (declared.children.has(input.attribute) and seating.is_child(input.slot, reader.slot))
}

spec data Chain { values: [Goal] }

spec fn Chain.leads(self, shape: Shape, reads: [Reads], from: Goal, to: Goal) -> Bool {
  @values.size > 0
    and @values[0] == from
    and @values[@values.size - 1] == to
    and every i in 1..@values.size { is_input(shape, reads, @values[i - 1], @values[i]) }
}

// A value is the goal, or an input of the goal, or an input of one of those, and so on.
pub spec fn is_needed(shape: Shape, reads: [Reads], goal: Goal, value: Goal) -> Bool {
  opaque
  any chain: Chain { chain.leads(shape, reads, goal, value) }
}

proof fn chain_is_enough(chain: Chain, shape: Shape, reads: [Reads], goal: Goal, value: Goal) {
  claim if chain.leads(shape, reads, goal, value) { is_needed(shape, reads, goal, value) }
}

proof fn goal_is_needed(shape: Shape, reads: [Reads], goal: Goal) {
  claim is_needed(shape, reads, goal, goal)

  chain_is_enough(Chain { values: [goal] }, shape, reads, goal, goal)
}

proof fn input_is_needed(shape: Shape, reads: [Reads], goal: Goal, reader: Goal, input: Goal) {
  claim if is_needed(shape, reads, goal, reader) and is_input(shape, reads, reader, input) {
    is_needed(shape, reads, goal, input)
  }

  prove every chain: Chain {
    if chain.leads(shape, reads, goal, reader) and is_input(shape, reads, reader, input) {
      is_needed(shape, reads, goal, input)
    }
  } by {
    chain_is_enough(Chain { values: chain.values + [input] }, shape, reads, goal, input)
  }
}

// ## Searches

spec fn declares(reads: Reads, input: Input<Size>) -> Bool {
  match input {
    :data => false
    :own(read) => reads.own.has(read)
    :parent(read) => reads.parent.has(read)
    :previous(read) => reads.previous.has(read)
    :children(read) => reads.children.has(read)
  }
}

// Each attribute's inputs are ones that it declared.
spec fn are_inputs_of(inputs: [List<Input<Size>>], reads: [Reads]) -> Bool {
  inputs.size > reads.size and every attribute, each in reads {
    every input in inputs[attribute] { declares(each, input) }
  }
}

// A search for a goal may come to this value.
pub spec fn is_on_the_way(shape: Shape, reads: [Reads], goal: Goal, value: Goal) -> Bool {
  shape.is_live(value.slot)
    and (goal.attribute >= reads.size
      or (value.attribute < reads.size and is_needed(shape, reads, goal, value)))
}

spec fn Search.is_on_track(self, shape: Shape, reads: [Reads]) -> Bool {
  every waiting in @trail { is_on_the_way(shape, reads, @goal, waiting.goal) }
}

pub spec fn Backlog.is_on_track(self, shape: Shape) -> Bool {
  @search.is_on_track(shape, @debts.reads) and @other_search.is_on_track(shape, @debts.reads)
}
