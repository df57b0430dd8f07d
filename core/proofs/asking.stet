// What holds as an ask goes from goal to goal: it has computed only values that they need.

part of tree

// A refresh or an ask that found `start` has dealt with its notes, and has had a reason for all
// that it has done since.
spec fn Engine.is_under_way(self, start: Engine<Attribute, Data, Value>, taken: Int?) -> Bool {
  @is_walking()
    and start.declared() == @declared()
    and @has_stale_due(taken)
    and start.needs_each(@calls)
    and @has_only_needed_due(start, taken)
    and (not @backlog.is_open or @backlog.is_on_track(@shape))
}

spec fn Engine.goal_of(self, wanted: (Node, Attribute)) -> Goal? {
  Goal { slot: slot_of(wanted.0), attribute: try @schema.number_of(wanted.1) }
}

spec fn Call.goal(self) -> Goal { Goal { slot: @slot, attribute: @attribute } }

// Each call after the first few was for a wanted value, or for one that a wanted value needs.
spec fn Engine.has_only_called_for(self, wanted: [(Node, Attribute)], earlier: Int) -> Bool {
  every i in earlier..@calls.size {
    any each in wanted {
      @goal_of(each) is some(goal) and is_needed(@shape, @schema.reads, goal, @calls[i].goal())
    }
  }
}

spec fn Engine.has_only_called_toward(self, goals: [Goal], earlier: Int) -> Bool {
  every i in earlier..@calls.size {
    any goal in goals { is_needed(@shape, @schema.reads, goal, @calls[i].goal()) }
  }
}

spec fn Engine.has_only_due_toward(self, goal: Goal, taken: Int?) -> Bool {
  every slot: Slot {
    every attribute: Size {
      if @is_pending(taken, slot, attribute) {
        is_on_the_way(@shape, @schema.reads, goal, Goal { slot, attribute })
      }
    }
  }
}

// If the backlog is open, all that has been computed since some calls or is due is for a goal.
spec fn Engine.has_searched(self, earlier: [Call<Data, Value>], goal: Goal, taken: Int?) -> Bool {
  earlier.size <= @calls.size
    and (every i, call in earlier { @calls[i].goal() == call.goal() })
    and if @backlog.is_open {
      @backlog.search.goal == goal
        and @has_only_due_toward(goal, taken)
        and every i in earlier.size..@calls.size {
          is_on_the_way(@shape, @schema.reads, goal, @calls[i].goal())
        }
    }
}

proof fn search_goes_on<Attribute: Key + Copy + Owned, Data: Equal + Owned, Value: Equal + Copy + Owned>(
  was: Engine<Attribute, Data, Value>,
  now: Engine<Attribute, Data, Value>,
  step: Int,
  call: Call<Data, Value>,
  earlier: [Call<Data, Value>],
  goal: Goal,
) {
  require was.has_searched(earlier, goal, step), now.has_made(was, step, call)
  require now.shape == was.shape, now.schema.reads == was.schema.reads
  require now.backlog.is_open == was.backlog.is_open,
    now.backlog.search.goal == was.backlog.search.goal
  claim now.has_searched(earlier, goal, none)
}
