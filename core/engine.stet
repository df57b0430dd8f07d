// What a Tree holds, and the work behind its calls once they've been accepted.

part of tree

type Engine<Attribute: Key + Copy + Owned, Data: Equal + Owned, Value: Equal + Copy + Owned> {
  schema: Schema<Attribute>,
  rules: List<Rule<Attribute>?>,
  shape: Shape,
  data_by_slot: List<Data?>,
  values: Values<Value>,
  log: ChangeLog<Attribute, Value>,
  agenda: Agenda,
  edits: Edits<Data>,
  // The attributes that are stale at every node.
  invalidated: List<Size> = [],
  // The values that were still stale when an edit ended a paused walk.
  left_over: List<(Node, Size)> = [],
  backlog: Backlog,
  // What the proofs remember: the tree as the last walk left it, and the calls of `invalidate` and
  // of evaluators.
  base: ProofOnly<View<Data, Value>>,
  invalidations: ProofOnly<List<Size>> = proof_only([]),
  calls: ProofOnly<List<Call<Data, Value>>> = proof_only([]),
}

fn Engine.new(
  take checked: Schema<Attribute>,
  take root_data: Data,
) -> Engine<Attribute, Data, Value> {
  claim result.is_resting(), result.is_tracking(), not result.is_current()
  claim every slot: Slot { result.shape.is_live(slot) == (slot == nodes.root) }

  proof reads_only_its_attributes(checked)
  first_shape = Shape.new()
  no_values = Values<Value>.new(checked.attributes.size)
  var engine = Engine<Attribute, Data, Value> {
    base: proof_only(
      View {
        is_blank: true,
        shape: first_shape,
        values: no_values,
        data_by_slot: [],
        invalidations: [],
      }
    ),
    rules: rules_of(checked),
    shape: first_shape,
    data_by_slot: [],
    values: no_values,
    log: ChangeLog.new(),
    agenda: Agenda.new(checked.stages),
    edits: Edits<Data>.new(),
    backlog: Backlog.new(checked.reads),
    schema: checked,
  }

  engine.fill(nodes.root, root_data)
  engine
}

inline fn Engine.is_current(self) -> Bool {
  @edits.is_empty()
    and @invalidated.is_empty()
    and @left_over.is_empty()
    and @agenda.is_empty()
    and not @backlog.is_open
}

fn Engine.data_in(self, slot: Slot) -> read Data {
  @data_by_slot[slot] else panic("every node has data")
}

// ## Editing

fn Engine.insert(edit self, gap: Gap, take node_data: Data) -> Slot {
  proved require @is_sound(), @shape.has_gap(gap)
  claim @is_resting(),
    not @is_current(),
    not (old @shape).is_live(result),
    @shape.has_placed(old @shape, result, gap)
  claim @shape.keeps_others(old @shape, result), identical(@view().data(result), some(node_data))
  claim @is_tracking(), (old self).has_left(@left_over)

  @stop_walking()
  @backlog.note_opening(@shape, gap)
  @note_around(gap)
  spec was = self
  slot = @shape.insert(gap)
  @follow_shifts(proof_only(was.shape))
  @backlog.note_arrived(@shape, slot)
  @fill(slot, node_data)
  proof reshaping_is_noted(@base, was.view(), @view(), was.edits, @edits)
  slot
}

fn Engine.set(edit self, slot: Slot, take node_data: Data) {
  proved require @is_sound(), @shape.is_live(slot)
  claim @is_resting(), not @is_current(), identical(@view().data(slot), some(node_data))
  claim @is_tracking(), (old self).has_left(@left_over)

  if @is_current() {
    prefetch_around(@shape, @values, @data_by_slot, slot)
  } else {
    @stop_walking()
  }

  replaced = replace(edit @data_by_slot[slot], node_data) else panic("every node has data")
  @edits.note_replaced(@shape.node(slot), replaced)
}

fn Engine.move(edit self, slot: Slot, to: Gap) {
  proved require @is_sound(), @shape.is_live(slot), @shape.can_move(slot, to)
  claim @is_resting(), not @is_current(), @shape.has_placed(old @shape, slot, to)
  claim @shape.keeps_others(old @shape, slot)
  claim @is_tracking(), (old self).has_left(@left_over)

  @stop_walking()
  @backlog.note_opening(@shape, to)
  @note_leaving(slot)
  @note_around(to)
  @note_neighbors(slot)
  spec was = self
  @shape.move(slot, to)
  @follow_shifts(proof_only(was.shape))
  @backlog.note_arrived(@shape, slot)
  proof reshaping_is_noted(@base, was.view(), @view(), @edits, @edits)
}

fn Engine.remove(edit self, slot: Slot) {
  proved require @is_sound(), @shape.is_live(slot)
  claim @is_resting(), not @is_current(), @shape.has_cut(old @shape, slot)
  claim @shape.keeps_others(old @shape, slot)
  claim every each: Slot {
    if @shape.is_live(each) { identical(@view().data(each), (old self).view().data(each)) }
  }

  claim @is_tracking(), (old self).has_left(@left_over)

  @stop_walking()
  @note_leaving(slot)
  spec was = self
  removed = @shape.remove(slot)
  @follow_shifts(proof_only(was.shape))
  forget_data(edit @data_by_slot, removed)
  @backlog.note_removed(removed)
  proof reshaping_is_noted(@base, was.view(), @view(), @edits, @edits)
}

// Call this before any edit, since a paused walk can only carry on in the tree that it started in.
inline fn Engine.stop_walking(edit self) {
  proved require @is_sound()
  claim @is_resting(), @is_tracking(), (old self).has_left(@left_over)

  if not @agenda.is_empty() { @abandon() }
}

// Ends a paused walk, and notes all the values that are still stale.
fn Engine.abandon(edit self) {
  proved require @is_paused()
  claim @is_resting(), (old self).has_left(@left_over)

  while @agenda.next(@shape) is some(step) {
    invariant @follows_schema(), @agenda.can_go_on(@shape.seating)
    invariant every slot: Slot {
      every attribute: Size {
        if @shape.is_live(slot) {
          (@is_left_over(@left_over, slot, attribute) or @is_pending(none, slot, attribute))
            == (old self).is_pending(none, slot, attribute)
        }
      }
    }

    if @rules[step] is some(rule) {
      @left_over.push((@agenda.walk.word.node(), rule.number))
    } else {
      @agenda.turn(@shape, step)
    }
  }

  proof nothing_is_due(@agenda, @shape.seating)
}

inline fn Engine.follow_shifts(edit self, _was: ProofOnly<Shape>) {
  proved require @shape.has_shifted(_was)
  claim @values.attribute_count == old @values.attribute_count
  claim every slot: Slot {
    if @shape.is_live(slot) and _was.is_live(slot) {
      @view().keeps_values(View { ..(old self).view(), shape: _was }, slot)
    }
  }

  @values.follow_each(@shape.seating.shifts)
}

inline fn forget_data<Data>(edit data_by_slot: [Data?], slots: [Slot]) {
  claim every slot: Slot {
    slots.has(slot) or identical(data_by_slot.get(slot), (old data_by_slot).get(slot))
  }

  for slot in slots { data_by_slot[slot] = none }
}

fn Engine.invalidate(edit self, attribute: Size) {
  proved require @is_sound()
  claim @is_resting(), not @is_current(), @invalidations == old @invalidations + [attribute]
  claim @is_tracking(), (old self).has_left(@left_over)

  @stop_walking()
  _ = @invalidated.push_unique(attribute)
  @invalidations = proof_only(@invalidations + [attribute])
}

fn Engine.fill(edit self, slot: Slot, take node_data: Data) {
  claim every each: Slot {
    @edits.added.has(each) == (each == slot or (old @edits).added.has(each))
      and identical(
        @view().data(each),
        if each == slot { some(node_data) } else { (old self).view().data(each) },
      )
  }

  if slot == @data_by_slot.size {
    @data_by_slot.push(node_data)
  } else {
    @data_by_slot[slot] = node_data
  }

  @edits.note_added(slot)
}

inline fn Engine.note_leaving(edit self, slot: Slot) {
  spec seating = old @shape.seating
  proved require @shape.is_live(slot)
  claim @has_noted(old self, [seating.parent_of(slot), seating.next_of(slot)]),
    not @edits.is_empty()

  proof finds_neighbors(seating, slot)
  @backlog.note_leaving(@shape, slot)
  @note_around(@shape.gap_around(slot) else panic("the root is never moved or removed"))
}

// Notes the nodes whose neighbors are about to change as a gap is filled or left.
fn Engine.note_around(edit self, gap: Gap) {
  proved require @shape.is_live(gap.parent), if gap.next is some(next) { @shape.is_live(next) }
  claim @has_noted(old self, [some(gap.parent), gap.next]), not @edits.is_empty()

  @note_neighbors(gap.parent)
  if gap.next is some(next) { @note_neighbors(next) }
}

inline fn Engine.note_neighbors(edit self, slot: Slot) {
  proved require @shape.is_live(slot)
  claim @has_noted(old self, [some(slot)]), not @edits.is_empty()

  @edits.note_neighbors(@shape, slot)
}

// ## Refreshing

fn Engine.take_changes(edit self) -> List<Change<Attribute, Value>> {
  @log.take(@schema, @values.cells.size, (node, attribute) => if @shape.has(node) {
    copy @values.get(@shape.seat(slot_of(node)), @schema.number(attribute))
  } else {
    none
  })
}

// If the evaluator fails, the walk is left paused at that value, and the next call carries on
// there.
fn Engine.recompute<Attribute, Data, Value, E>(
  edit self,
  evaluate: fn(Attribute, Inputs<Attribute, Data, Value>) -> Value fails E,
) fails E {
  spec start = old self
  proved require @is_sound()
  claim @is_sound(), succeeds == @is_current()
  claim start.needs_each(@calls), @leaves_only_needed(start)

  if @is_current() { return }
  if @backlog.is_open {
    @owe_all_stale()
    @backlog.head_for(@shape, @backlog.whole_tree())
  } else if @agenda.is_empty() {
    @prepare()
  }

  @walk(evaluate, proof_only(start))
  if @backlog.is_open { @backlog.close() }
}

// Computes what's on the agenda. An open backlog puts its values there one at a time.
//
// Keep this the only call of the evaluator, which is otherwise not inlined.
fn Engine.walk<Attribute, Data, Value, E>(
  edit self,
  evaluate: fn(Attribute, Inputs<Attribute, Data, Value>) -> Value fails E,
  _start: ProofOnly<Engine<Attribute, Data, Value>>,
) fails E {
  proved require @is_under_way(_start, none), @agenda.can_go_on(@shape.seating)
  proved require not @backlog.is_open or @is_resting()
  claim @is_sound(), @is_under_way(_start, none), identical(@view(), @base)
  claim if succeeds or @backlog.is_open { @is_resting() } else { not @agenda.is_empty() }
  claim @backlog.is_open == old @backlog.is_open,
    @has_searched(old @calls, old @backlog.search.goal, none)

  loop {
    invariant @is_under_way(_start, none), @agenda.can_go_on(@shape.seating)
    invariant @has_searched(old @calls, old @backlog.search.goal, none)

    step = @agenda.next(@shape) else @next_owed() else break

    // The step that has been handed out counts as due until its value is stored.
    prove @has_stale_due(step), @has_only_needed_due(_start, step)
    prove @has_searched(old @calls, old @backlog.search.goal, step)
    rule = @rules[step] else {
      @turn(step)
      continue
    }

    value = evaluate(rule.attribute, Inputs { engine: self, rule }) catch failure {
      @pause(step, proof_only(_start))
      fail failure
    }

    spec before = self
    spec call = @call_at(step, value)
    @store(step, value)
    proof walk_goes_on(_start, before, self, step, call)
    proof search_goes_on(before, self, step, call, old @calls, old @backlog.search.goal)
  }

  @base = proof_only(@view())
  proof finished_walk_is_sound(self)
}

// Leaves the value that an evaluator has failed at for the next call.
inline fn Engine.pause(edit self, step: Int, _start: ProofOnly<Engine<Attribute, Data, Value>>) {
  proved require @is_under_way(_start, step), @agenda.has_taken(@shape.seating, step)
  claim @is_sound(), @is_under_way(_start, none), identical(@view(), @base)
  claim if @backlog.is_open { @is_resting() } else { not @agenda.is_empty() }
  claim if @backlog.is_open { @has_only_due_toward(@backlog.search.goal, none) }

  @agenda.put_back(@shape, step)
  @base = proof_only(@view())

  // Left on the agenda, the value would cost the next edit's ask the path down to it.
  if @backlog.is_open { @defer() }
}

inline fn Engine.turn(edit self, step: Int) {
  proved require @agenda.has_taken(@shape.seating, step)
  claim @agenda.can_go_on(@shape.seating),
    @agenda.keeps_due(old @agenda, @shape.seating),
    @agenda.stages == old @agenda.stages

  if @agenda.is_spreading() {
    prefetch_after(@shape.seating, @values, @data_by_slot, @agenda.walk.seat)
  }

  @log.plan_for(@values.cells.size)
  @agenda.turn(@shape, step)
}

// Keeps the value that a step has computed. If it's a change, this logs it and marks its readers.
inline fn Engine.store(edit self, step: Int, take value: Value) {
  spec call = (old self).call_at(step, old value)
  proved require @follows_schema(), @agenda.has_taken(@shape.seating, step)
  claim @follows_schema(), @agenda.can_go_on(@shape.seating), @has_made(old self, step, call)

  rule = @rules[step] else panic("the step computes a value")
  proof rule_is_for_the_call(self, step, rule)
  proof rows_share_no_cell(@values.attribute_count, @agenda.walk.seat, rule.number)
  @calls = proof_only(@calls + [@call_at(step, value)])
  edit stored = @values.cells[@agenda.walk.row + rule.number].value
  if stored is some(earlier) and earlier == value {
    stored = value
    return
  }

  before = replace(edit stored, value)
  @log.add(Change {
    node: @agenda.walk.word.node(),
    attribute: rule.attribute,
    before,
    after: value,
  })

  @mark_readers(rule)
}

inline fn Engine.mark_readers(edit self, rule: Rule<Attribute>) {
  spec at = old @agenda.walk.word.slot()
  proved require @follows_schema(), @agenda.can_go_on(@shape.seating), @agenda.walk.has_arrived()
  proved require rule.follows(@schema),
    @agenda.stages.computing.get(rule.number)?.stage == @agenda.walk.stage
  claim @follows_schema(), @agenda.can_go_on(@shape.seating)
  claim @adds_stale(old self, (slot, attribute) => @reads_from(slot, attribute, at, rule.number))

  if @backlog.is_open {
    @owe_readers(rule.number)
  } else {
    @agenda.mark_readers(@shape, rule.effects)
  }
}

// Gets ready for a walk, and puts all that has gone stale on the agenda.
fn Engine.prepare(edit self) {
  spec start = old self
  proved require @is_resting()
  proved require @is_tracking()
  claim @is_walking(), @agenda.can_go_on(@shape.seating)
  claim @has_stale_due(none), @has_only_needed_due(start, none)

  proof nothing_is_due(@agenda, @shape.seating)
  @log.merge(@schema)
  @values.grow_to(@shape.seating.occupants.size)
  @agenda.grow_to(@shape.seating)
  @mark_added()
  @mark_replaced()
  @mark_rearranged()
  @mark_left_over()
  @mark_invalidated()
  proof notes_cover_all_that_is_stale(start, @view())
  @edits.clear()
  @left_over = []
  @invalidated = []
}

fn Engine.mark_added(edit self) {
  proved require @follows_schema()
  claim @adds_due(old self, (slot, attribute) => @is_added(@edits.added, slot, attribute))

  for done, slot in @edits.added {
    invariant @adds_due(
      old self,
      (each, attribute) => @is_added(@edits.added[..done], each, attribute),
    )

    if not @shape.links[slot].is_vacant { @agenda.mark(@shape, slot, @schema.triggers.new_node) }
  }
}

fn Engine.mark_replaced(edit self) {
  proved require @follows_schema(), @agenda.is_idle(), @agenda.can_go_on(@shape.seating)
  claim @agenda.can_go_on(@shape.seating)
  claim @adds_due(old self, (slot, attribute) => @is_replaced(@edits.replaced, slot, attribute))

  is_lone = @edits.count() == 1 and @left_over.is_empty() and @invalidated.is_empty()
  for done, (node, then) in @edits.replaced {
    invariant @agenda.can_go_on(@shape.seating), done > 0 or @agenda.is_idle()
    invariant @adds_due(
      old self,
      (slot, attribute) => @is_replaced(@edits.replaced[..done], slot, attribute),
    )

    if not @shape.has(node) or then == @data_in(slot_of(node)) { continue }
    if is_lone {
      @agenda.mark_only(@shape, slot_of(node), @schema.triggers.new_data)
    } else {
      @agenda.mark(@shape, slot_of(node), @schema.triggers.new_data)
    }
  }
}

fn Engine.mark_rearranged(edit self) {
  proved require @follows_schema()
  claim @adds_due(old self, (slot, attribute) => @is_rearranged(@edits.rearranged, slot, attribute))

  for done in 0..@edits.rearranged.size {
    invariant @adds_due(
      old self,
      (slot, attribute) => @is_rearranged(@edits.rearranged[..done], slot, attribute),
    )

    (node, then) = @edits.rearranged[done]
    if @shape.has(node) { @mark_new_neighbors(slot_of(node), then) }
  }
}

inline fn Engine.mark_new_neighbors(edit self, slot: Slot, then: Neighbors) {
  proved require @follows_schema(), @shape.is_live(slot)
  claim @adds_due(old self, (each, attribute) => @has_new_neighbors(slot, then, each, attribute))

  triggers = @schema.triggers
  now = @shape.neighbors(slot)
  if now.parent != then.parent { @agenda.mark(@shape, slot, triggers.new_parent) }
  if now.previous != then.previous { @agenda.mark(@shape, slot, triggers.new_previous) }
  if now.last_child != then.last_child { @agenda.mark(@shape, slot, triggers.new_children) }
  if now.previous != then.previous and now.parent is some(parent) {
    @agenda.mark(@shape, slot_of(parent), triggers.new_children)
  }
}

fn Engine.mark_left_over(edit self) {
  proved require @follows_schema()
  claim @adds_due(old self, (slot, attribute) => @is_left_over(@left_over, slot, attribute))

  for done, (node, number) in @left_over {
    invariant @adds_due(
      old self,
      (slot, attribute) => @is_left_over(@left_over[..done], slot, attribute),
    )

    if @shape.has(node) { @agenda.mark_attribute(@shape, slot_of(node), number) }
  }
}

fn Engine.mark_invalidated(edit self) {
  proved require @follows_schema()
  claim @adds_due(
    old self,
    (slot, attribute) => @shape.is_live(slot) and @invalidated.has(attribute),
  )

  for done, number in @invalidated {
    invariant @adds_due(
      old self,
      (slot, attribute) => @shape.is_live(slot) and @invalidated[..done].has(attribute),
    )

    for next, links in @shape.links {
      invariant @adds_due(
        old self,
        (slot, attribute) => @shape.is_live(slot)
          and (@invalidated[..done].has(attribute) or (attribute == number and slot < next)),
      )

      if not links.is_vacant { @agenda.mark_attribute(@shape, Slot(next), number) }
    }
  }
}
