// What holds of an engine between calls, and the lemmas that show that each edit keeps it.

part of tree

spec fn Engine.view(self) -> View<Data, Value> {
  View {
    shape: @shape,
    values: @values,
    data_by_slot: @data_by_slot,
    invalidations: @invalidations,
  }
}

spec fn Engine.declared(self) -> Declarations {
  Declarations { reads: @schema.reads, data_readers: @schema.data_readers }
}

spec fn Engine.follows_schema(self) -> Bool {
  @agenda.stages == @schema.stages
    and @values.attribute_count == @schema.attributes.size
    and are_rules_of(@rules, @schema)
    and are_within(@schema.reads, @schema.attributes.size)
    and @backlog.debts.reads == @schema.reads
    and (@backlog.is_open or @backlog.debts.is_empty())
}

spec fn Engine.is_sound(self) -> Bool {
  if @agenda.is_empty() {
    @is_resting() and @is_tracking()
  } else {
    @is_paused() and not @backlog.is_open
  }
}

// An evaluator has failed, and there has been no edit since.
spec fn Engine.is_paused(self) -> Bool {
  @is_walking()
    and @agenda.can_go_on(@shape.seating)
    and @has_stale_due(none)
    and identical(@view(), @base)
    and (not @backlog.is_open or @backlog.is_on_track(@shape))
}

spec fn Engine.is_resting(self) -> Bool {
  @follows_schema() and @agenda.is_idle() and @agenda.is_empty()
}

spec fn Engine.is_tracking(self) -> Bool {
  @base.is_settled_but_for(@left_over, @backlog.debts, @calls, @declared())
    and (not @backlog.is_open or @backlog.is_on_track(@base.shape))
    and @view().is_noted_since(@base, @edits)
    and @view().is_invalidated_since(@base, @invalidated)
    and if @edits.is_empty() and @invalidated.is_empty() { identical(@view(), @base) }
}

// No evaluator has been called, and failures and asks have left the same values stale as before.
spec fn Engine.keeps_history(self, was: Engine<Attribute, Data, Value>) -> Bool {
  identical(@calls, was.calls)
    and identical(@base, was.base)
    and identical(@backlog.debts, was.backlog.debts)
    and (identical(self, was) or (@agenda.is_empty() and was.has_left(@left_over)))
}

// Of this engine's values, the list has just those that a failure has left stale.
spec fn Engine.has_left(self, left_over: [(Node, Size)]) -> Bool {
  every slot: Slot {
    every attribute: Size {
      if @shape.is_live(slot) {
        @is_left_over(left_over, slot, attribute) == @is_unfinished(slot, attribute)
      }
    }
  }
}

spec fn View.is_settled_but_for(
  self,
  left_over: [(Node, Size)],
  debts: Debts,
  calls: [Call<Data, Value>],
  declared: Declarations,
) -> Bool {
  every slot: Slot {
    every attribute: Size {
      if @has(slot) and attribute < declared.reads.size {
        left_over.has((@shape.node_of(slot), attribute))
          or debts.is_owed_in(@shape, slot, attribute)
          or @is_settled(calls, declared, slot, attribute)
      }
    }
  }
}

spec fn View.is_all_settled(self, calls: [Call<Data, Value>], declared: Declarations) -> Bool {
  every slot: Slot {
    every attribute: Size {
      if @has(slot) and attribute < declared.reads.size {
        @is_settled(calls, declared, slot, attribute)
      }
    }
  }
}

spec fn View.is_invalidated_since(self, base: View<Data, Value>, invalidated: [Size]) -> Bool {
  every attribute: Size {
    now = @invalidations.count_of(attribute)
    then = base.invalidations.count_of(attribute)
    now >= then and invalidated.has(attribute) == (now > then)
  }
}

// The notes say what nodes had in `base`, and all that has no note is as it was there.
spec fn View.is_noted_since(self, base: View<Data, Value>, edits: Edits<Data>) -> Bool {
  base.has_notes(edits) and every slot: Slot {
    (if @has(slot) { edits.added.has(slot) != @keeps(base, slot) })
      and (if base.has(slot) {
        @keeps(base, slot) or @shape.has_expired(base.shape.node_of(slot))
      })
      and if @keeps(base, slot) {
        @keeps_values(base, slot)
          and (has_note(edits.rearranged, slot)
            or @shape.neighbors_of(slot) == base.shape.neighbors_of(slot))
          and (has_note(edits.replaced, slot) or identical(@data(slot), base.data(slot)))
      }
  }
}

spec fn View.has_notes(self, edits: Edits<Data>) -> Bool {
  (every note in edits.rearranged {
    not @is_blank and @shape.holds(note.0) and note.1 == @shape.neighbors_of(slot_of(note.0))
  })
    and every note in edits.replaced {
      not @is_blank and @shape.holds(note.0) and identical(@data(slot_of(note.0)), some(note.1))
    }
}

spec fn View.keeps_values(self, then: View<Data, Value>, slot: Slot) -> Bool {
  every attribute in 0..@values.attribute_count {
    is_kept(then.value(slot, attribute), @value(slot, attribute))
  }
}

// A node is new, or has a note of its neighbors.
spec fn is_noted<Data: Owned>(edits: Edits<Data>, slot: Slot?) -> Bool {
  if slot is some(it) { edits.added.has(it) or has_note(edits.rearranged, it) } else { true }
}

spec fn Engine.has_noted(self, was: Engine<Attribute, Data, Value>, slots: [Slot?]) -> Bool {
  (if was.view().is_noted_since(was.base, was.edits) { @view().is_noted_since(@base, @edits) })
    and (every slot in slots { is_noted(@edits, slot) })
    and every slot: Slot {
      if is_noted(was.edits, slot) { is_noted(@edits, slot) }
    }
}

// An edit to the shape has kept all that a remaining node had, apart from noted neighbors.
spec fn View.is_reshaped_from(self, was: View<Data, Value>, edits: Edits<Data>) -> Bool {
  not @is_blank
    and not was.is_blank
    and @values.attribute_count == was.values.attribute_count
    and every slot: Slot {
      (if slot < was.shape.links.size {
        slot < @shape.links.size
          and @shape.links[slot].generation
            >= was.shape.links[slot].generation + Int(was.has(slot) and not @has(slot))
      })
        and if was.has(slot) and @has(slot) {
          @keeps(was, slot)
            and @keeps_values(was, slot)
            and identical(@data(slot), was.data(slot))
            and (is_noted(edits, slot) or @shape.neighbors_of(slot) == was.shape.neighbors_of(slot))
        }
    }
}

proof fn reshaping_is_noted<Data: Owned, Value: Owned + Copy>(
  base: View<Data, Value>,
  was: View<Data, Value>,
  now: View<Data, Value>,
  before: Edits<Data>,
  after: Edits<Data>,
) {
  require was.is_noted_since(base, before), now.is_reshaped_from(was, before)
  require after.rearranged == before.rearranged, identical(after.replaced, before.replaced)
  require every slot: Slot {
    after.added.has(slot) == (before.added.has(slot) or (now.has(slot) and not was.has(slot)))
  }

  claim now.is_noted_since(base, after)
}

proof fn paid_value_is_fresh<Attribute: Key + Copy + Owned, Data: Equal + Owned, Value: Equal + Copy + Owned>(
  engine: Engine<Attribute, Data, Value>,
  slot: Slot,
  attribute: Size,
) {
  require engine.is_tracking(), engine.is_walking(), engine.has_cell(slot, attribute)
  require not engine.owes(slot, attribute)
  claim latest_call(engine.calls, slot, attribute) is some(call)
    and identical(engine.view().value(slot, attribute), some(call.result))
    and engine.view().has_inputs_of(call.seen, engine.declared(), slot, attribute)

  prove engine.view().is_settled(engine.calls, engine.declared(), slot, attribute)

  unfold engine.view().is_settled(engine.calls, engine.declared(), slot, attribute)
}
