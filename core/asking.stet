// Computes just the values that are asked for, by feeding a walk from the backlog.

part of tree

fn Engine.goals_of(self, wanted: [(Node, Attribute)]) -> List<Goal> fails Refusal {
  claim if any each in wanted { not @shape.holds(each.0) } { fails :no_such_node } else { succeeds }
  claim if succeeds {
    result.size == wanted.size and every i, goal in result {
      @goal_of(wanted[i]) == goal and @has_cell(goal.slot, goal.attribute)
    }
  }

  if wanted.any(((node, _)) => not @shape.has(node)) { fail :no_such_node }
  wanted.map(((node, attribute)) => Goal {
    slot: slot_of(node),
    attribute: @schema.number(attribute),
  })
}

// Brings some values up to date, and leaves those that they don't need owed.
fn Engine.ask<Attribute, Data, Value, E>(
  edit self,
  goals: [Goal],
  evaluate: fn(Attribute, Inputs<Attribute, Data, Value>) -> Value fails E,
) fails E {
  spec start = old self
  proved require @is_sound(), every goal in goals { @has_cell(goal.slot, goal.attribute) }
  claim @is_sound(), @is_tracking(), @is_walking(), @is_current() == start.is_current()
  claim if start.is_current() { succeeds and identical(self, start) }
  claim start.needs_each(@calls), @leaves_only_needed(start)
  claim @has_only_called_toward(goals, start.calls.size)

  if @is_current() { return }
  @owe_all_stale()
  for goal in goals {
    invariant @is_sound(), @is_resting(), @is_under_way(start, none), @backlog.is_open
    invariant @has_only_called_toward(goals, start.calls.size)

    if @backlog.is_checked(goal) { continue }
    @backlog.head_for(@shape, goal)
    @walk(evaluate, proof_only(start))
  }
}

// Reads a value after an ask for it.
fn Engine.paid_value(self, goal: Goal) -> read Value {
  proved require @is_tracking(), @is_walking(), @has_cell(goal.slot, goal.attribute)
  claim latest_call(@calls, goal.slot, goal.attribute) is some(call)
    and identical(call.result, result)
    and @view().has_inputs_of(call.seen, @declared(), goal.slot, goal.attribute)

  if @backlog.is_open
      and @backlog.debts.owes(@shape.links[goal.slot].parent, goal.slot, goal.attribute) {
    panic("an ask pays for each value that it wants")
  }

  proof paid_value_is_fresh(self, goal.slot, goal.attribute)
  @values.get(@shape.seat(goal.slot), goal.attribute)
}

// Moves all that has gone stale into the backlog, from the notes or from a paused walk.
fn Engine.owe_all_stale(edit self) {
  spec start = old self
  proved require @is_sound()
  claim @is_sound(), @is_resting(), @is_under_way(start, none), @backlog.is_open

  is_behind = not (@backlog.is_open and @edits.is_empty() and @invalidated.is_empty())
  if @agenda.is_empty() { @prepare() }
  prove @is_walking(), @has_stale_due(none), @has_only_needed_due(start, none)
  if is_behind { @backlog.open(@shape, @schema.reads) }
  @base = proof_only(@view())
  @defer()
}

// Moves all that's on the agenda to the backlog.
fn Engine.defer(edit self) {
  proved require @is_paused(), @backlog.is_open
  claim @is_sound(), @is_resting(), @is_walking()
  claim every slot: Slot {
    every attribute: Size {
      not @is_pending(none, slot, attribute)
        and if @shape.is_live(slot) {
          @owes(slot, attribute)
            == ((old self).owes(slot, attribute) or (old self).is_pending(none, slot, attribute))
        }
    }
  }

  @abandon()
  @backlog.add(@shape, @left_over.take())
  proof nothing_is_due(@agenda, @shape.seating)
}

// Returns the step for the next value that an open backlog's search finds.
fn Engine.next_owed(edit self) -> Int? {
  proved require @is_resting(), not @backlog.is_open or @backlog.is_on_track(@shape)
  claim @follows_schema(), not @backlog.is_open or @backlog.is_on_track(@shape)
  claim if result is some(step) { @agenda.has_taken(@shape.seating, step) } else { @is_resting() }
  claim @has_only_due_toward(@backlog.search.goal, result)
  claim every slot: Slot {
    every attribute: Size {
      if @shape.is_live(slot) {
        (old self).owes(slot, attribute)
          == (@owes(slot, attribute) or @is_pending(result, slot, attribute))
      }
    }
  }

  proof nothing_is_due(@agenda, @shape.seating)
  if not @backlog.is_open { return none }
  owed = try @backlog.next(@shape)
  @agenda.mark_only(@shape, owed.slot, [@agenda.stages.computing[owed.attribute]])
  some(@agenda.next(@shape) else panic("the value has just been marked"))
}

// Makes the values that read one of the walk's node owed.
fn Engine.owe_readers(edit self, changed: Size) {
  spec at = old @agenda.walk.word.slot()
  proved require @follows_schema(), @shape.is_live(at)
  claim @backlog.adds_owed(
    old @backlog,
    @shape,
    (slot, attribute) => @reads_from(slot, attribute, at, changed),
  )

  @backlog.owe_readers(@shape, @agenda.walk.word.slot(), @schema.readers[changed])
}
