// The proof that the notes name exactly the values that edits have disturbed.

part of tree

spec fn Engine.adds_due(
  self,
  was: Engine<Attribute, Data, Value>,
  is_new: fn(Slot, Size) -> Bool,
) -> Bool {
  every slot: Slot {
    every attribute: Size {
      @agenda.is_due(@shape.seating, slot, attribute)
        == (was.agenda.is_due(@shape.seating, slot, attribute) or is_new(slot, attribute))
    }
  }
}

spec fn Engine.has_cell(self, slot: Slot, attribute: Size) -> Bool {
  @shape.is_live(slot) and attribute < @schema.attributes.size
}

// ## What each kind of note makes due

spec fn Engine.is_added(self, added: [Slot], slot: Slot, attribute: Size) -> Bool {
  @has_cell(slot, attribute) and added.has(slot)
}

spec fn Engine.is_replaced(self, notes: [(Node, Data)], slot: Slot, attribute: Size) -> Bool {
  @schema.data_readers.has(attribute) and any note in notes {
    @shape.holds(note.0)
      and slot_of(note.0) == slot
      and not (@view().data(slot) is some(now) and note.1 == now)
  }
}

spec fn Engine.is_rearranged(
  self,
  notes: [(Node, Neighbors)],
  slot: Slot,
  attribute: Size,
) -> Bool {
  any note in notes {
    @shape.holds(note.0) and @has_new_neighbors(slot_of(note.0), note.1, slot, attribute)
  }
}

spec fn Engine.has_new_neighbors(
  self,
  noted: Slot,
  then: Neighbors,
  slot: Slot,
  attribute: Size,
) -> Bool {
  now = @shape.neighbors_of(noted)
  reads = reads_at(@schema.reads, attribute)
  (slot == noted and now.parent != then.parent and not reads.parent.is_empty())
    or (slot == noted and now.previous != then.previous and not reads.previous.is_empty())
    or (slot == noted and now.last_child != then.last_child and not reads.children.is_empty())
    or (slot == @shape.seating.parent_of(noted)
      and now.previous != then.previous
      and not reads.children.is_empty())
}

spec fn Engine.is_left_over(self, left_over: [(Node, Size)], slot: Slot, attribute: Size) -> Bool {
  @shape.is_live(slot) and left_over.has((@shape.node_of(slot), attribute))
}

spec fn Engine.is_noted_stale(self, slot: Slot, attribute: Size) -> Bool {
  @is_added(@edits.added, slot, attribute)
    or @is_replaced(@edits.replaced, slot, attribute)
    or @is_rearranged(@edits.rearranged, slot, attribute)
    or @is_left_over(@left_over, slot, attribute)
    or @invalidated.has(attribute)
}

// A value has to be computed by the next refresh, whatever the others come out as.
spec fn Engine.is_stale(self, slot: Slot, attribute: Size) -> Bool {
  @is_left_over(@left_over, slot, attribute)
    or @view().is_disturbed(@base, @declared(), slot, attribute)
    or (@schema.data_readers.has(attribute) and @has_new_data(slot))
}

// A value was owed before the latest edits, and its node is still there.
spec fn Engine.owed(self, slot: Slot, attribute: Size) -> Bool {
  @view().keeps(@base, slot) and @backlog.debts.is_owed_in(@base.shape, slot, attribute)
}

// A node's data has been set, and isn't equal to what it was.
spec fn Engine.has_new_data(self, slot: Slot) -> Bool {
  has_note(@edits.replaced, slot)
    and not (@base.data(slot) is some(then) and @view().data(slot) is some(now) and then == now)
}

// ## Lemmas

// `grown` is the engine's view with room for more values.
proof fn notes_cover_all_that_is_stale<Attribute: Key + Copy + Owned, Data: Equal + Owned, Value: Equal + Copy + Owned>(
  engine: Engine<Attribute, Data, Value>,
  grown: View<Data, Value>,
) {
  require engine.follows_schema(), engine.is_tracking(), grown.has_grown_from(engine.view())
  claim every slot: Slot {
    every attribute: Size {
      if engine.has_cell(slot, attribute) {
        engine.is_noted_stale(slot, attribute) == engine.is_stale(slot, attribute)
          and (engine.is_stale(slot, attribute)
            or (engine.owes(slot, attribute) == engine.owed(slot, attribute)
              and (engine.owed(slot, attribute)
                or grown.is_settled(engine.calls, engine.declared(), slot, attribute))))
      }
    }
  } by {
    notes_say_if_it_is_stale(engine, slot, attribute)
    if not engine.is_stale(slot, attribute) {
      undisturbed_owes_the_same(engine, slot, attribute)
      if not engine.owed(slot, attribute) {
        undisturbed_stays_settled(engine, grown, slot, attribute)
      }
    }
  }
}

spec fn View.has_grown_from(self, was: View<Data, Value>) -> Bool {
  identical(self, View { ..was, values: @values })
    and @values.attribute_count == was.values.attribute_count
    and every index: Size {
      identical(@values.at_index(index), was.values.at_index(index))
    }
}

proof fn undisturbed_owes_the_same<Attribute: Key + Copy + Owned, Data: Equal + Owned, Value: Equal + Copy + Owned>(
  engine: Engine<Attribute, Data, Value>,
  slot: Slot,
  attribute: Size,
) {
  require engine.follows_schema(),
    engine.has_cell(slot, attribute),
    not engine.is_stale(slot, attribute)
  claim engine.owes(slot, attribute) == engine.owed(slot, attribute)

  unfold engine.view().is_disturbed(engine.base, engine.declared(), slot, attribute)
  prove reads_at(engine.schema.reads, attribute).parent.is_empty()
    or engine.view().keeps_sources(engine.base, slot, :children)
}

proof fn undisturbed_stays_settled<Attribute: Key + Copy + Owned, Data: Equal + Owned, Value: Equal + Copy + Owned>(
  engine: Engine<Attribute, Data, Value>,
  grown: View<Data, Value>,
  slot: Slot,
  attribute: Size,
) {
  require engine.follows_schema(), engine.is_tracking(), grown.has_grown_from(engine.view())
  require engine.has_cell(slot, attribute), not engine.is_stale(slot, attribute)
  require not engine.owed(slot, attribute)
  claim grown.is_settled(engine.calls, engine.declared(), slot, attribute)

  prove every each: Slot {
    if engine.view().keeps(engine.base, each) { grown.keeps_values(engine.base, each) }
  }

  // It reads the same nodes as it did.
  prove every lane: Lane {
    lane.readers_in(reads_at(engine.schema.reads, attribute)).is_empty()
      or engine.view().keeps_sources(engine.base, slot, lane)
  }

  // Those have kept their values.
  same_sources_are_same_inputs(engine.base, grown, engine.declared(), slot, attribute)
  same_inputs_keep_it_settled(engine.base, grown, engine.calls, engine.declared(), slot, attribute)
}

proof fn same_sources_are_same_inputs<Data: Owned, Value: Owned + Copy>(
  then: View<Data, Value>,
  now: View<Data, Value>,
  declared: Declarations,
  slot: Slot,
  attribute: Size,
) {
  require not now.is_disturbed(then, declared, slot, attribute),
    are_within(declared.reads, now.values.attribute_count)
  require not declared.data_readers.has(attribute) or is_as_it_was(then.data(slot), now.data(slot))
  require every each: Slot {
    if now.keeps(then, each) { now.keeps_values(then, each) }
  }

  claim now.has_inputs_of(then, declared, slot, attribute)
}

proof fn same_inputs_keep_it_settled<Data: Owned, Value: Owned + Copy>(
  then: View<Data, Value>,
  now: View<Data, Value>,
  calls: [Call<Data, Value>],
  declared: Declarations,
  slot: Slot,
  attribute: Size,
) {
  require then.is_settled(calls, declared, slot, attribute),
    now.has_inputs_of(then, declared, slot, attribute)
  require is_kept(then.value(slot, attribute), now.value(slot, attribute))
  claim now.is_settled(calls, declared, slot, attribute)
}

proof fn notes_say_if_it_is_stale<Attribute: Key + Copy + Owned, Data: Equal + Owned, Value: Equal + Copy + Owned>(
  engine: Engine<Attribute, Data, Value>,
  slot: Slot,
  attribute: Size,
) {
  require engine.is_tracking(), engine.has_cell(slot, attribute)
  claim engine.is_noted_stale(slot, attribute) == engine.is_stale(slot, attribute)

  now = engine.view()
  base = engine.base
  reads = reads_at(engine.schema.reads, attribute)
  unfold now.is_disturbed(base, engine.declared(), slot, attribute)
  if now.keeps(base, slot) {
    same_neighbors_are_same_sources(base, now, slot)
    same_links_are_same_children(base, now, slot)
    prove engine.is_replaced(engine.edits.replaced, slot, attribute)
      == (engine.schema.data_readers.has(attribute) and engine.has_new_data(slot))
    prove engine.is_rearranged(engine.edits.rearranged, slot, attribute) == any noted: Slot {
      now.keeps(base, noted)
        and engine.has_new_neighbors(noted, base.shape.neighbors_of(noted), slot, attribute)
    }

    prove engine.is_rearranged(engine.edits.rearranged, slot, attribute)
      == ((not reads.parent.is_empty() and not now.keeps_sources(base, slot, :children))
        or (not reads.previous.is_empty() and not now.keeps_sources(base, slot, :next))
        or (not reads.children.is_empty() and not now.keeps_sources(base, slot, :parent)))
  }
}

proof fn same_neighbors_are_same_sources<Data: Owned, Value: Owned + Copy>(
  base: View<Data, Value>,
  now: View<Data, Value>,
  slot: Slot,
) {
  spec then = base.shape.neighbors_of(slot)

  require now.keeps(base, slot)

  claim now.keeps_sources(base, slot, :own)
  claim now.keeps_sources(base, slot, :children)
    == (now.shape.neighbors_of(slot).parent == then.parent)
  claim now.keeps_sources(base, slot, :next)
    == (now.shape.neighbors_of(slot).previous == then.previous)

  finds_neighbors(base.shape.seating, slot)
  finds_neighbors(now.shape.seating, slot)
}

// A parent has the same last child, and each child that isn't new has the same previous sibling.
spec fn View.keeps_links(self, base: View<Data, Value>, parent: Slot) -> Bool {
  @shape.neighbors_of(parent).last_child == base.shape.neighbors_of(parent).last_child
    and every child: Slot {
      if @keeps(base, child) and @shape.seating.is_child(child, parent) {
        @shape.neighbors_of(child).previous == base.shape.neighbors_of(child).previous
      }
    }
}

proof fn same_links_are_same_children<Data: Owned, Value: Owned + Copy>(
  base: View<Data, Value>,
  now: View<Data, Value>,
  parent: Slot,
) {
  require now.keeps(base, parent)
  claim now.keeps_sources(base, parent, :parent) == now.keeps_links(base, parent)

  children = now.shape.seating.children_of(parent)
  then = base.shape.seating.children_of(parent)
  finds_children(base.shape.seating, parent)
  finds_children(now.shape.seating, parent)
  if now.keeps_links(base, parent) {
    children_end_the_same(base, now, parent, children.size)
    if children.size > 0 { children_end_the_same(base, now, parent, children.size - 1) }
    prove every i, child in children { child == then[i] and now.keeps(base, child) } by {
      children_end_the_same(base, now, parent, children.size - 1 - i)
    }
  }
}

proof fn children_end_the_same<Data: Owned, Value: Owned + Copy>(
  base: View<Data, Value>,
  now: View<Data, Value>,
  parent: Slot,
  back: Int,
) {
  spec children = now.shape.seating.children_of(parent)
  spec then = base.shape.seating.children_of(parent)

  require now.keeps(base, parent), now.keeps_links(base, parent), 0 <= back <= children.size
  decreases back

  claim children.get(children.size - 1 - back) == then.get(then.size - 1 - back)
  claim if children.get(children.size - 1 - back) is some(child) { now.keeps(base, child) }

  finds_children(base.shape.seating, parent)
  finds_children(now.shape.seating, parent)
  if back == 0 {
    finds_neighbors(base.shape.seating, parent)
    finds_neighbors(now.shape.seating, parent)
  } else {
    children_end_the_same(base, now, parent, back - 1)
    later = children[children.size - back]
    prove later == then[then.size - back], now.shape.seating.is_child(later, parent)
    prove now.shape.seating.previous_of(later) == children.get(children.size - 1 - back)
    prove base.shape.seating.previous_of(later) == then.get(then.size - 1 - back)
    same_neighbors_are_same_sources(base, now, later)
    prove now.keeps_sources(base, later, :next)
  }
}
