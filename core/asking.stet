// Computes just the values that are asked for, and refreshes a tree that has been asked.

part of tree

fn Engine.goals_of(self, wanted: [(Node, Attribute)]) -> List<Goal> fails Refusal {
  if wanted.any(((node, _)) => not @shape.has(node)) { fail :no_such_node }
  wanted.map(((node, attribute)) => Goal {
    slot: slot_of(node),
    attribute: @schema.number(attribute),
  })
}

// Brings some values up to date, and leaves those that they don't need owed.
fn Engine.ask<Attribute, Data, Value, E>(
  edit self,
  goals: [Goal],
  evaluate: fn(Attribute, Inputs<Attribute, Data, Value>) -> Value fails E,
) fails E {
  if @is_current() { return }
  @catch_up()
  for goal in goals { @pay_for(goal, evaluate) }
}

fn Engine.pay_all<Attribute, Data, Value, E>(
  edit self,
  evaluate: fn(Attribute, Inputs<Attribute, Data, Value>) -> Value fails E,
) fails E {
  @catch_up()
  @pay_for(@backlog.whole_tree(), evaluate)
  @backlog.close()
}

// Moves all that has gone stale into the backlog, from the notes or from a paused walk.
fn Engine.catch_up(edit self) {
  if @backlog.is_open and @edits.is_empty() and @invalidated.is_empty() { return }
  if @agenda.is_empty() { @prepare() }
  @abandon()
  @backlog.catch_up(@shape, @left_over.take())
}

// Computes the owed values that a goal needs, and then the goal if it's owed.
fn Engine.pay_for<Attribute, Data, Value, E>(
  edit self,
  goal: Goal,
  evaluate: fn(Attribute, Inputs<Attribute, Data, Value>) -> Value fails E,
) fails E {
  if @backlog.is_checked(goal) { return }
  @backlog.head_for(goal)
  while @backlog.next(@shape) is some(owed) {
    step = @agenda.stand_at(@shape, owed.slot, owed.attribute)
    rule = @rules[step] else panic("the step computes a value")
    value = evaluate(rule.attribute, Inputs { engine: self, rule }) catch failure {
      @agenda.stand_down()
      fail failure
    }

    has_changed = @keep(step, value)
    @agenda.stand_down()
    @backlog.pay(@shape, owed)
    if has_changed {
      @backlog.owe_readers(@shape, owed, @schema.readers[owed.attribute])
    }
  }
}
