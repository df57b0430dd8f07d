// What holds during a walk: each stale value is due or owed, and has a reason to be.

part of tree

spec fn Engine.is_walking(self) -> Bool {
  @follows_schema() and @edits.is_empty() and @invalidated.is_empty() and @left_over.is_empty()
}

// A value is due, or is computed by the step that the walk has just handed out.
spec fn Engine.is_pending(self, taken: Int?, slot: Slot, attribute: Size) -> Bool {
  @agenda.is_due(@shape.seating, slot, attribute)
    or (taken is some(step) and @agenda.computes(step, slot, attribute))
}

spec fn Engine.owes(self, slot: Slot, attribute: Size) -> Bool {
  @backlog.debts.is_owed_in(@shape, slot, attribute)
}

spec fn Engine.has_stale_due(self, taken: Int?) -> Bool {
  every slot: Slot {
    every attribute: Size {
      if @has_cell(slot, attribute) {
        @is_pending(taken, slot, attribute)
          or @owes(slot, attribute)
          or @view().is_settled(@calls, @declared(), slot, attribute)
      }
    }
  }
}

// `start` is the engine as the refresh or the ask found it.
spec fn Engine.has_only_needed_due(
  self,
  start: Engine<Attribute, Data, Value>,
  taken: Int?,
) -> Bool {
  every slot: Slot {
    every attribute: Size {
      if @has_cell(slot, attribute)
          and (@is_pending(taken, slot, attribute) or @owes(slot, attribute)) {
        start.needs(@calls, slot, attribute)
      }
    }
  }
}

// A refresh that failed has left a value stale.
spec fn Engine.is_unfinished(self, slot: Slot, attribute: Size) -> Bool {
  @is_pending(none, slot, attribute) or @is_left_over(@left_over, slot, attribute)
}

spec fn Engine.leaves_only_needed(self, start: Engine<Attribute, Data, Value>) -> Bool {
  every slot: Slot {
    every attribute: Size {
      if @has_cell(slot, attribute)
          and (@is_unfinished(slot, attribute) or @owed(slot, attribute)) {
        start.needs(@calls, slot, attribute)
      }
    }
  }
}

// A value was stale or owed in this engine, or reads one that a later call has changed.
spec fn Engine.needs(self, calls: [Call<Data, Value>], slot: Slot, attribute: Size) -> Bool {
  if calls.size <= @calls.size {
    return @is_stale(slot, attribute) or @is_unfinished(slot, attribute) or @owed(slot, attribute)
  }

  calls[calls.size - 1].affects(@declared(), slot, attribute)
    or @needs(calls[..calls.size - 1], slot, attribute)
}

// Each call since this engine's last one was needed when it was made.
spec fn Engine.needs_each(self, calls: [Call<Data, Value>]) -> Bool {
  if calls.size <= @calls.size { return calls.size == @calls.size }
  last = calls[calls.size - 1]
  @needs(calls[..calls.size - 1], last.slot, last.attribute)
    and @needs_each(calls[..calls.size - 1])
}

spec fn Engine.call_at(self, step: Int, result: Value) -> Call<Data, Value> {
  attribute = if @rules.get(step) is some(some(rule)) { rule.number } else { 0 }
  Call { slot: @agenda.walk.word.slot(), attribute, seen: @view(), result }
}

// This is what a call saw, with the value that it gave.
spec fn View.has_stored(self, call: Call<Data, Value>) -> Bool {
  identical(self, View { ..call.seen, values: @values }) and @has(call.slot) and every slot: Slot {
    every attribute in 0..@values.attribute_count {
      if @has(slot) {
        identical(
          @value(slot, attribute),
          if slot == call.slot and attribute == call.attribute {
            some(call.result)
          } else {
            call.seen.value(slot, attribute)
          },
        )
      }
    }
  }
}

// The call for a step has been remembered and its value stored, and what it affects is stale.
spec fn Engine.has_made(
  self,
  was: Engine<Attribute, Data, Value>,
  step: Int,
  call: Call<Data, Value>,
) -> Bool {
  identical(@calls, was.calls + [call])
    and @view().has_stored(call)
    and was.agenda.computes(step, call.slot, call.attribute)
    and @adds_stale(was, (slot, attribute) => call.affects(@declared(), slot, attribute))
}

// Some more values are due, or are owed if the backlog is open.
spec fn Engine.adds_stale(
  self,
  was: Engine<Attribute, Data, Value>,
  is_new: fn(Slot, Size) -> Bool,
) -> Bool {
  every slot: Slot {
    every attribute: Size {
      @agenda.is_due(@shape.seating, slot, attribute)
          == (was.agenda.is_due(@shape.seating, slot, attribute)
            or (not was.backlog.is_open and is_new(slot, attribute)))
        and @owes(slot, attribute)
          == (was.backlog.debts.is_owed_in(@shape, slot, attribute)
            or (was.backlog.is_open and @shape.is_live(slot) and is_new(slot, attribute)))
    }
  }
}

// An attribute of one node reads an attribute of another.
spec fn Engine.reads_from(self, slot: Slot, attribute: Size, source: Slot, read: Size) -> Bool {
  any lane: Lane {
    is_in_lane(@shape.seating, source, lane, slot)
      and lane.readers_in(reads_at(@schema.reads, attribute)).has(read)
  }
}

proof fn rule_is_for_the_call<Attribute: Key + Copy + Owned, Data: Equal + Owned, Value: Equal + Copy + Owned>(
  engine: Engine<Attribute, Data, Value>,
  step: Int,
  rule: Rule<Attribute>,
) {
  spec walk = engine.agenda.walk

  require engine.follows_schema(),
    engine.agenda.has_taken(engine.shape.seating, step),
    identical(engine.rules.get(step), some(some(rule)))

  claim engine.has_cell(walk.word.slot(), rule.number),
    engine.agenda.computes(step, walk.word.slot(), rule.number)
  claim engine.agenda.can_go_on(engine.shape.seating),
    engine.agenda.stages.can_apply(walk.stage, rule.effects)
  claim identical(
    engine.view().value(walk.word.slot(), rule.number),
    engine.values.at_index(walk.row + rule.number),
  )
  claim every lane: Lane {
    every reader: Size {
      engine.agenda.stages.reaches(walk.stage, rule.effects, lane, reader)
        == lane.readers_in(reads_at(engine.schema.reads, reader)).has(rule.number)
    }
  }
}

proof fn walk_goes_on<Attribute: Key + Copy + Owned, Data: Equal + Owned, Value: Equal + Copy + Owned>(
  start: Engine<Attribute, Data, Value>,
  was: Engine<Attribute, Data, Value>,
  now: Engine<Attribute, Data, Value>,
  step: Int,
  call: Call<Data, Value>,
) {
  require was.has_stale_due(step), was.has_only_needed_due(start, step), start.needs_each(was.calls)
  require now.follows_schema(),
    now.has_made(was, step, call),
    identical(call.seen, was.view()),
    was.has_cell(call.slot, call.attribute)
  require identical(now.schema, was.schema), start.declared() == was.declared()
  claim now.has_stale_due(none), now.has_only_needed_due(start, none), start.needs_each(now.calls)

  call_settles_its_value(now.view(), was.calls, call, now.declared())
  prove every slot: Slot {
    every attribute: Size {
      start.needs(now.calls, slot, attribute)
        == (call.affects(now.declared(), slot, attribute)
          or start.needs(was.calls, slot, attribute))
    }
  }
}

proof fn finished_walk_is_sound<Attribute: Key + Copy + Owned, Data: Equal + Owned, Value: Equal + Copy + Owned>(
  engine: Engine<Attribute, Data, Value>,
) {
  require engine.is_walking(), engine.agenda.is_idle(), engine.agenda.is_empty()
  require engine.has_stale_due(none), identical(engine.view(), engine.base)
  require not engine.backlog.is_open or engine.backlog.is_on_track(engine.shape)
  claim engine.is_sound()
  claim every slot: Slot {
    every attribute: Size { not engine.is_unfinished(slot, attribute) }
  }

  nothing_is_due(engine.agenda, engine.shape.seating)
}

// A call settles its own value, and unsettles only those that it affects.
proof fn call_settles_its_value<Data: Owned, Value: Owned + Copy>(
  now: View<Data, Value>,
  calls: [Call<Data, Value>],
  call: Call<Data, Value>,
  declared: Declarations,
) {
  require now.has_stored(call), are_within(declared.reads, now.values.attribute_count)
  claim every slot: Slot {
    every attribute: Size {
      if now.has(slot)
          and attribute < now.values.attribute_count
          and not call.affects(declared, slot, attribute)
          and ((slot == call.slot and attribute == call.attribute)
            or call.seen.is_settled(calls, declared, slot, attribute)) {
        now.is_settled(calls + [call], declared, slot, attribute)
      }
    }
  } by {
    unaffected_inputs_are_kept(now, call, declared, slot, attribute)
    if slot != call.slot or attribute != call.attribute {
      same_inputs_keep_it_settled(call.seen, now, calls, declared, slot, attribute)
    }
  }
}

proof fn unaffected_inputs_are_kept<Data: Owned, Value: Owned + Copy>(
  now: View<Data, Value>,
  call: Call<Data, Value>,
  declared: Declarations,
  slot: Slot,
  attribute: Size,
) {
  require now.has_stored(call),
    are_within(declared.reads, now.values.attribute_count),
    now.has(slot),
    not call.affects(declared, slot, attribute)
  claim now.has_inputs_of(call.seen, declared, slot, attribute)

  sources_have_it_in_lane(now.shape, slot)
}

proof fn sources_have_it_in_lane(edited: Shape, slot: Slot) {
  require edited.is_live(slot)
  claim every lane: Lane {
    every source in sources(edited.seating, slot, lane) {
      edited.is_live(source) and is_in_lane(edited.seating, source, lane, slot)
    }
  }

  seating = edited.seating
  finds_neighbors(seating, slot)
  finds_children(seating, slot)
  gap_is_between_neighbors(seating, seating.parent_of(slot), seating.previous_of(slot), slot)
}
