// Computes just the values that are asked for, by feeding a walk from the backlog.

part of tree

fn Engine.goals_of(self, wanted: [(Node, Attribute)]) -> List<Goal> fails Refusal {
  if wanted.any(((node, _)) => not @shape.has(node)) { fail :no_such_node }
  wanted.map(((node, attribute)) => Goal {
    slot: slot_of(node),
    attribute: @schema.number(attribute),
  })
}

// Brings some values up to date, and leaves those that they don't need owed.
fn Engine.ask<Attribute, Data, Value, E>(
  edit self,
  goals: [Goal],
  evaluate: fn(Attribute, Inputs<Attribute, Data, Value>) -> Value fails E,
) fails E {
  if @is_current() { return }
  @catch_up()
  for goal in goals {
    if @backlog.is_checked(goal) { continue }
    @backlog.head_for(goal)
    @walk(evaluate)
  }
}

// Moves all that has gone stale into the backlog, from the notes or from a paused walk.
fn Engine.catch_up(edit self) {
  is_behind = not (@backlog.is_open and @edits.is_empty() and @invalidated.is_empty())
  if @agenda.is_empty() { @prepare() }
  @abandon()
  if is_behind { @backlog.catch_up(@shape) }
  @backlog.add(@shape, @left_over.take())
}

// Moves the next value that the backlog's search finds to the agenda, if there is one.
fn Engine.take_owed(edit self) -> Bool {
  hint.no_inline()
  owed = @backlog.next(@shape) else return false
  @agenda.mark_only(@shape, owed.slot, [@agenda.stages.computing[owed.attribute]])
  true
}

// Makes the values that read one of the walk's node owed.
fn Engine.owe_readers(edit self, changed: Size) {
  hint.no_inline()
  @backlog.owe_readers(@shape, @agenda.walk.word.slot(), changed, @schema.readers[changed])
}
