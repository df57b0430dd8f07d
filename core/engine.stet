// What a Tree holds, and the work behind its calls once they've been accepted.

part of treeflow

type Engine<Attribute: Key + Copy + Owned, Data: Equal + Owned, Value: Equal + Copy + Owned> {
  schema: Schema<Attribute>,
  rules: List<Rule<Attribute>?>,
  shape: Shape,
  data_by_slot: List<Data?>,
  values: Values<Value>,
  log: ChangeLog<Attribute, Value>,
  agenda: Agenda,
  edits: Edits<Data>,
  // The attributes that are stale at every node.
  invalidated: List<Size> = [],
  // The values that were still stale when an evaluator failed.
  left_over: List<(Node, Size)> = [],
}

fn Engine.new(
  take checked: Schema<Attribute>,
  take root_data: Data,
) -> Engine<Attribute, Data, Value> {
  var engine = Engine<Attribute, Data, Value> {
    rules: rules_of(checked),
    shape: Shape.new(),
    data_by_slot: [],
    values: Values<Value>.new(checked.attributes.size),
    log: ChangeLog.new(),
    agenda: Agenda.new(checked.stages),
    edits: Edits<Data>.new(),
    schema: checked,
  }

  engine.fill(nodes.root, root_data)
  engine
}

inline fn Engine.is_current(self) -> Bool {
  @edits.is_empty() and @invalidated.is_empty() and @left_over.is_empty() and @agenda.is_empty()
}

fn Engine.data_in(self, slot: Slot) -> read Data {
  @data_by_slot[slot] else panic("every node has data")
}

// ## Editing

fn Engine.insert(edit self, gap: Gap, take node_data: Data) -> Slot {
  @note_around(gap)
  slot = @shape.insert(gap)
  @values.follow_each(@shape.seating.shifts)
  @fill(slot, node_data)
  slot
}

fn Engine.set(edit self, slot: Slot, take node_data: Data) {
  if @is_current() { prefetch_around(@shape, @values, @data_by_slot, slot) }
  replaced = replace(edit @data_by_slot[slot], node_data) else panic("every node has data")
  @edits.note_replaced(@shape.node(slot), replaced)
}

fn Engine.move(edit self, slot: Slot, to: Gap) {
  @note_around(@shape.gap_around(slot) else panic("every place is inside the root"))
  @note_around(to)
  @edits.note_neighbors(@shape, slot)
  @shape.move(slot, to)
  @values.follow_each(@shape.seating.shifts)
}

fn Engine.remove(edit self, slot: Slot) {
  @note_around(@shape.gap_around(slot) else panic("the root is never removed"))
  for gone in @shape.remove(slot) { @data_by_slot[gone] = none }
  @values.follow_each(@shape.seating.shifts)
}

fn Engine.invalidate(edit self, attribute: Size) { _ = @invalidated.push_unique(attribute) }

fn Engine.fill(edit self, slot: Slot, take node_data: Data) {
  if slot == @data_by_slot.size {
    @data_by_slot.push(node_data)
  } else {
    @data_by_slot[slot] = node_data
  }

  @edits.note_added(slot)
}

// Notes the nodes whose neighbors are about to change as a gap is filled or left.
fn Engine.note_around(edit self, gap: Gap) {
  @edits.note_neighbors(@shape, gap.parent)
  if gap.next is some(next) { @edits.note_neighbors(@shape, next) }
}

// ## Refreshing

fn Engine.take_changes(edit self) -> List<Change<Attribute, Value>> {
  @log.take(@schema, (node, attribute) => if @shape.has(node) {
    copy @values.get(@shape.seat(slot_of(node)), @schema.number(attribute))
  } else {
    none
  })
}

fn Engine.recompute<Attribute, Data, Value, E>(
  edit self,
  evaluate: fn(Attribute, Inputs<Attribute, Data, Value>) -> Value fails E,
) fails E {
  claim succeeds == @is_current()

  if @is_current() { return }
  @prepare()
  while @agenda.next(@shape) is some(step) {
    invariant @edits.is_empty() and @invalidated.is_empty() and @left_over.is_empty()

    rule = @rules[step] else {
      if @agenda.is_spreading() {
        prefetch_after(@shape.seating, @values, @data_by_slot, @agenda.walk.seat)
      }

      @log.plan_for(@values.cells.size)
      @agenda.turn(@shape, step)
      continue
    }

    value = evaluate(rule.attribute, Inputs { engine: self, rule }) catch failure {
      @abandon(step)
      fail failure
    }

    edit stored = @values.cells[@agenda.walk.row + rule.number].value
    if stored is some(earlier) and earlier == value {
      stored = value
      continue
    }

    before = replace(edit stored, value)
    @log.add(Change {
      node: @agenda.walk.word.node(),
      attribute: rule.attribute,
      before,
      after: value,
    })

    @agenda.mark_readers(@shape, rule.effects)
  }
}

// Ends a walk whose evaluator failed at a step, and notes all the values that are still stale.
fn Engine.abandon(edit self, failed: Int) {
  claim if @rules.get(failed) is some(some(_)) { not @left_over.is_empty() }

  var step = failed
  loop {
    if @rules[step] is some(rule) {
      @left_over.push((@agenda.walk.word.node(), rule.number))
    } else {
      @agenda.turn(@shape, step)
    }

    step = @agenda.next(@shape) else return
  }
}

// Gets ready for a walk, and puts all that has gone stale on the agenda.
fn Engine.prepare(edit self) {
  claim @edits.is_empty() and @invalidated.is_empty() and @left_over.is_empty()

  @log.merge(@schema)
  @values.grow_to(@shape.seating.occupants.size)
  @agenda.grow_to(@shape.seating)
  @mark_edited()
  @edits.clear()
  for (node, attribute) in @left_over.take() {
    if @shape.has(node) {
      @agenda.mark(@shape, slot_of(node), [@schema.stages.computing[attribute]])
    }
  }

  for attribute in @invalidated.take() {
    marks = [@schema.stages.computing[attribute]]
    for slot, links in @shape.links {
      if not links.is_vacant { @agenda.mark(@shape, Slot(slot), marks) }
    }
  }
}

// Marks the values that read something of an edited node's that's no longer as it was.
fn Engine.mark_edited(edit self) {
  triggers = @schema.triggers
  for slot in @edits.added {
    // Its parent's readers are marked as its first values are stored.
    if not @shape.links[slot].is_vacant { @agenda.mark(@shape, slot, triggers.new_node) }
  }

  for (node, then) in @edits.replaced {
    if not @shape.has(node) or then == @data_in(slot_of(node)) { continue }
    if @edits.count() == 1 and @left_over.is_empty() and @invalidated.is_empty() {
      @agenda.mark_only(@shape, slot_of(node), triggers.new_data)
    } else {
      @agenda.mark(@shape, slot_of(node), triggers.new_data)
    }
  }

  for (node, then) in @edits.rearranged {
    if not @shape.has(node) { continue }
    slot = slot_of(node)
    now = @shape.neighbors(slot)
    if now.parent != then.parent { @agenda.mark(@shape, slot, triggers.new_parent) }
    if now.previous != then.previous { @agenda.mark(@shape, slot, triggers.new_previous) }
    if now.last_child != then.last_child { @agenda.mark(@shape, slot, triggers.new_children) }
    if now.previous != then.previous and now.parent is some(parent) {
      @agenda.mark(@shape, slot_of(parent), triggers.new_children)
    }
  }
}
