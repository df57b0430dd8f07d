// What it means for a value to be right. None of this mentions how a refresh finds its work.

part of tree

// All that an evaluator could read at one moment. A blank view is from before there were any nodes.
spec data View<Data: Owned, Value: Owned + Copy> {
  is_blank: Bool = false,
  shape: Shape,
  values: Values<Value>,
  data_by_slot: [Data?],
  // The attribute of each call of `invalidate` so far.
  invalidations: [Size],
}

// What each attribute reads.
spec data Declarations { reads: [Reads], data_readers: [Size] }

// One call of an evaluator.
spec data Call<Data: Owned, Value: Owned + Copy> {
  slot: Slot,
  attribute: Size,
  seen: View<Data, Value>,
  result: Value,
}

spec fn latest_call<Data: Owned, Value: Owned + Copy>(
  calls: [Call<Data, Value>],
  slot: Slot,
  attribute: Size,
) -> Call<Data, Value>? {
  last = calls.last() else return none
  if last.slot == slot and last.attribute == attribute { return last }
  latest_call(calls[..calls.size - 1], slot, attribute)
}

spec fn View.has(self, slot: Slot) -> Bool { not @is_blank and @shape.is_live(slot) }

spec fn View.value(self, slot: Slot, attribute: Size) -> Value? {
  @values.at(@shape.seating.spot(slot).seat, attribute)
}

spec fn View.data(self, slot: Slot) -> Data? { try @data_by_slot.get(slot) }

// A slot has the node that it had then.
spec fn View.keeps(self, then: View<Data, Value>, slot: Slot) -> Bool {
  @has(slot) and then.has(slot) and @shape.node_of(slot) == then.shape.node_of(slot)
}

// The nodes that have this one in a lane: itself, its previous sibling, its parent or its children.
spec fn sources(seating: Seating, slot: Slot, lane: Lane) -> [Slot] {
  match lane {
    :own => [slot]
    :next => if seating.previous_of(slot) is some(previous) { [previous] } else { [] }
    :children => if seating.parent_of(slot) is some(parent) { [parent] } else { [] }
    :parent => seating.children_of(slot)
  }
}

// A call gave a new value, and an attribute of a node reads that.
spec fn Call.affects(self, declared: Declarations, slot: Slot, attribute: Size) -> Bool {
  not (@seen.value(@slot, @attribute) is some(earlier) and earlier == @result) and any lane: Lane {
    is_in_lane(@seen.shape.seating, @slot, lane, slot)
      and lane.readers_in(reads_at(declared.reads, attribute)).has(@attribute)
  }
}

// A node has the same neighbors in a lane as it had then.
spec fn View.keeps_sources(self, then: View<Data, Value>, slot: Slot, lane: Lane) -> Bool {
  nodes = sources(@shape.seating, slot, lane)
  nodes == sources(then.shape.seating, slot, lane)
    and every source in nodes { @keeps(then, source) }
}

// A node is new, or an attribute of it has been invalidated or has other neighbors to read.
spec fn View.is_disturbed(
  self,
  then: View<Data, Value>,
  declared: Declarations,
  slot: Slot,
  attribute: Size,
) -> Bool {
  opaque
  not @keeps(then, slot)
    or @invalidations.count_of(attribute) != then.invalidations.count_of(attribute)
    or any lane: Lane {
      not lane.readers_in(reads_at(declared.reads, attribute)).is_empty()
        and not @keeps_sources(then, slot, lane)
    }
}

// All that an attribute of a node declared that it reads is as it was then, and the attribute
// hasn't been invalidated since.
spec fn View.has_inputs_of(
  self,
  then: View<Data, Value>,
  declared: Declarations,
  slot: Slot,
  attribute: Size,
) -> Bool {
  @keeps(then, slot)
    and @invalidations.count_of(attribute) == then.invalidations.count_of(attribute)
    and (not declared.data_readers.has(attribute) or is_as_it_was(then.data(slot), @data(slot)))
    and every lane: Lane {
      reads = lane.readers_in(reads_at(declared.reads, attribute))
      nodes = sources(then.shape.seating, slot, lane)
      reads.is_empty()
        or (sources(@shape.seating, slot, lane) == nodes and every source in nodes {
          every read in reads { is_as_it_was(then.value(source, read), @value(source, read)) }
        })
    }
}

// A value is what the evaluator last returned for it, and its inputs are as they were for that
// call.
spec fn View.is_settled(
  self,
  calls: [Call<Data, Value>],
  declared: Declarations,
  slot: Slot,
  attribute: Size,
) -> Bool {
  opaque
  latest_call(calls, slot, attribute) is some(call)
    and identical(@value(slot, attribute), some(call.result))
    and @has_inputs_of(call.seen, declared, slot, attribute)
}
