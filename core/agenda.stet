// Keeps track of which steps are due, and hands them out in dependency order.
//
// It walks the tree as a Plan says, but only makes the visits that are due. A visit is due if it
// has a stale value to compute, or has to give a due visit to a child. Steps are only marked for a
// walk, and an edit ends a walk that has paused, so the agenda is empty whenever nodes change
// seats.

import ./marks { Marks }
import ./nodes { NodeWord, Slot, root, root_word }
import ./seating {
  BlockId, Seat, Seating, Spot, finds_neighbors, no_block, no_seat, siblings_are_ordered,
}
import ./shape { Shape }
import ./stages {
  Effects, Lane, Mark, Stage, Stages, Steps, first_step_comes_off, is_union, position_of, unite,
  unite_lanes, without_first,
}
import ./values { Row }

part proofs/agenda

// The nodes of one block that have one visit due, with a bit for each. The blocks that have any
// wait in a linked list that starts at the first block of their chain, so the others are skipped.
type Queue { due: u64 = 0, next_waiting: BlockId = no_block, first_waiting: BlockId = no_block }

// One visit that a parent is giving to its children, and the child that it has reached.
pub type Walk {
  pub readonly seat: Seat = no_seat,
  pub readonly word: NodeWord = root_word,
  pub readonly children: BlockId = no_block,
  // Where the values of that child and its neighbors are.
  pub readonly row: Row = 0,
  pub readonly previous_row: Row = 0,
  pub readonly parent_row: Row = 0,
  // None if the child is the root.
  parent: Slot? = none,
  // The steps that are due nearby, as stages.stet describes.
  lanes: u64 = 0,
  // The steps that are due for every one of the children.
  for_all: Steps = 0,
  // No seat between this one and `stop` has any steps in `marks`, or is in another block.
  stop: Seat = no_seat,
  // Where the steps of the child's current stage start, and those of the visit's first stage.
  first_step: Size = 0,
  visit_step: Size = 0,
  visit: Size = 0,
  block: BlockId = no_block,
  // The rest of that block's queue, and the next block that's waiting.
  due: u64 = 0,
  waiting: BlockId = no_block,
  // Whether there may be siblings to visit from `stop` on.
  goes_further: Bool = false,
  // The child's current stage.
  pub readonly stage: ProofOnly<Size> = proof_only(0),
}

pub type Agenda {
  pub readonly stages: Stages,
  // The due steps that aren't in a walk's lanes.
  marks: Marks,
  // For each visit of each block.
  queues: List<Queue> = [],
  // How many of the queues aren't empty.
  queue_count: Size = 0,
  pub readonly walk: Walk = Walk {},
  // The walks that are under way above that one.
  outer_walks: List<Walk> = [],
  // Whether an ancestor may have steps that only `marks` knows of, so that the walk has to climb
  // all the way to the root.
  must_climb: Bool = false,
}
  claim @stages.is_sound(),
    @marks.stage_count == @stages.stages.size,
    are_in_stages(@marks, @stages)

internal fn Agenda.new(take stages: Stages) -> Agenda {
  proved require stages.is_sound()
  claim result.stages == stages, result.is_idle(), result.is_empty()

  Agenda { marks: Marks.new(stages.stages.size), stages }
}

pub fn Agenda.grow_to(edit self, seating: Seating) {
  claim @keeps_due(old self, seating)

  @marks.grow_to(seating.occupants.size)
  @queues.grow_to(seating.blocks.size * @stages.visits.size, Queue {})
}

// Whether no step is due, either in the marks or in a walk.
pub inline fn Agenda.is_empty(self) -> Bool {
  @marks.is_empty() and @walk.lanes == 0 and @walk.for_all == 0 and @outer_walks.is_empty()
}

// ## Marking steps

// Marks some of a node's steps as due, before a walk.
internal fn Agenda.mark(edit self, shape: Shape, slot: Slot, marks: [Mark]) {
  proved require shape.is_live(slot), @stages.all_fit(marks)
  claim @adds_due(old self, shape.seating, slot, marks)

  @mark_each(shape, slot, marks, none)
}

internal inline fn Agenda.mark_attribute(edit self, shape: Shape, slot: Slot, attribute: Size) {
  proved require shape.is_live(slot)
  claim every each: Slot {
    every other: Size {
      @is_due(shape.seating, each, other)
        == ((old self).is_due(shape.seating, each, other) or (each == slot and other == attribute))
    }
  }

  mark = @stages.computing[attribute]
  @mark_from_root(shape, slot, mark, none)
}

// Marks some of a node's steps as due, when nothing else is or will be before the walk. The walk
// then starts at that node instead of the root, and climbs only as far as it has to.
internal fn Agenda.mark_only(edit self, shape: Shape, slot: Slot, marks: [Mark]) {
  proved require shape.is_live(slot), @stages.all_fit(marks), @is_idle()
  claim @can_go_on(shape.seating), @adds_due(old self, shape.seating, slot, marks)

  [first, ..] = marks else return
  @start_at(shape, slot, first)
  @mark_each(shape, slot, marks[1..], @walk.visit)
}

inline fn Agenda.mark_each(edit self, shape: Shape, slot: Slot, marks: [Mark], current: Size?) {
  proved require shape.is_live(slot), @stages.all_fit(marks)
  claim @adds_each(old self, shape.seating, slot, marks)

  for done, mark in marks {
    invariant @adds_each(old self, shape.seating, slot, marks[..done])

    @mark_from_root(shape, slot, mark, current)
  }
}

// Marks the steps that read a value of the node that the walk has reached.
internal inline fn Agenda.mark_readers(edit self, shape: Shape, effects: Effects) {
  spec seating = shape.seating
  proved require @can_go_on(seating), @walk.has_arrived(), @stages.can_apply(@walk.stage, effects)
  claim @can_go_on(seating)
  claim every slot: Slot {
    every attribute: Size {
      @is_due(seating, slot, attribute)
        == ((old self).is_due(seating, slot, attribute) or any lane: Lane {
          is_in_lane(seating, old @walk.word.slot(), lane, slot)
            and @stages.reaches(old @walk.stage, effects, lane, attribute)
        })
    }
  }

  @add_lanes(shape, effects.near)
  if @walk.children != no_block { @add_lanes(shape, effects.below) }
  if not effects.far.is_empty() { @mark_far(shape, effects) }
}

inline fn Agenda.add_lanes(edit self, _shape: Shape, lanes: u64) {
  spec seating = _shape.seating
  proved require @can_go_on(seating),
    @walk.has_arrived(),
    @stages.lanes_fit(@walk.stage, lanes),
    @stages.leads_down(@walk.stage, lanes)
  claim @can_go_on(seating), @walk == Walk { ..old @walk, lanes: @walk.lanes }
  claim every slot: Slot {
    every attribute: Size {
      @is_due(seating, slot, attribute)
        == ((old self).is_due(seating, slot, attribute)
          or lanes_have(@stages, seating, @walk.word.slot(), @walk.stage, lanes, slot, attribute))
    }
  }

  proof unite_lanes(@walk.lanes, lanes)
  @walk.lanes |= lanes
}

fn Agenda.mark_far(edit self, shape: Shape, effects: Effects) {
  proved require shape.is_live(@walk.word.slot()), every far in effects.far { @stages.fits(far.1) }
  claim @adds_far(old self, shape.seating, @walk.word.slot(), effects.far)

  for done, (lane, mark) in effects.far {
    invariant @adds_far(old self, shape.seating, @walk.word.slot(), effects.far[..done])

    @mark_lane(shape, lane, mark)
  }
}

inline fn Agenda.mark_lane(edit self, shape: Shape, lane: Lane, mark: Mark) {
  proved require shape.is_live(@walk.word.slot()), @stages.fits(mark)
  claim every slot: Slot {
    every attribute: Size {
      @is_marked(shape.seating, slot, attribute)
        == ((old self).is_marked(shape.seating, slot, attribute)
          or (is_in_lane(shape.seating, @walk.word.slot(), lane, slot)
            and @stages.includes(mark, attribute)))
    }
  }

  slot = @walk.word.slot()
  visit = @walk.visit
  proof finds_neighbors(shape.seating, slot)
  match lane {
    :own => @mark_from_root(shape, slot, mark, visit)
    :next => if shape.next(slot) is some(next) { @mark_from_root(shape, next, mark, visit) }
    :parent => if shape.links[slot].parent is some(parent) {
      @mark_from_root(shape, parent, mark, @stages.given_in(visit))
    }
    // The descent to them is marked as one of the node's own steps.
    :children => @mark_children(shape, slot, mark)
  }
}

inline fn Agenda.mark_children(edit self, shape: Shape, parent: Slot, mark: Mark) {
  spec seating = shape.seating
  proved require shape.is_live(parent), @stages.fits(mark)
  claim @adds_ahead(old self, seating, parent, no_block, 0, mark)

  var id = shape.seating.occupants[shape.seat(parent)].children
  while id != no_block {
    invariant id == no_block or seating.is_in_chain(id, parent)
    invariant @adds_ahead(old self, seating, parent, id, 0, mark)

    block = shape.seating.blocks[id]
    for seat in block.start..block.end() {
      invariant @adds_ahead(old self, seating, parent, id, seat - block.start, mark)

      @add_mark(seat, mark)
      _ = @enqueue(shape, parent, Spot { seat, block: id }, @stages.visit_of(mark))
    }

    id = block.next
  }
}

// Marks some steps, and the descents that lead to them. `current` is the visit that the node's
// siblings are getting now, if any, which needs nothing to lead to it.
fn Agenda.mark_from_root(edit self, shape: Shape, node: Slot, steps: Mark, current: Size?) {
  proved require shape.is_live(node), @stages.fits(steps)
  claim @adds_marks(old self, shape.seating, node, steps)

  var slot = node, mark = steps, current_here = current
  loop {
    invariant (slot == node and mark == steps and @marks == old @marks)
      or (@stages.only_turns(mark) and @adds_marks(old self, shape.seating, node, steps))

    spot = shape.seating.spots[slot]
    @add_mark(spot.seat, mark)
    visit = @stages.visit_of(mark)
    parent = shape.links[slot].parent
    if visit == current_here {
      if slot != @walk.word.slot() { @must_climb = true }
      return
    }

    if not @enqueue(shape, parent, spot, visit) { return }
    slot = parent else return
    mark = @stages.visits[visit].descent
    current_here = current_here.map(each => @stages.given_in(each))
  }
}

inline fn Agenda.add_mark(edit self, seat: Seat, mark: Mark) {
  proved require @stages.fits(mark)
  claim every each: Seat {
    every attribute: Size {
      marks_have(@stages, @marks, each, attribute)
        == (marks_have(@stages, old @marks, each, attribute)
          or (each == seat and @stages.includes(mark, attribute)))
    }
  }

  @marks.add(seat, mark)
}

// Makes a node's visit due, and returns whether it's the first among its siblings.
inline fn Agenda.enqueue(edit self, shape: Shape, parent: Slot?, spot: Spot, visit: Size) -> Bool {
  edit due = @queue(spot.block, visit).due
  was_waiting = due != 0
  due |= u64(1) << (spot.seat - shape.seating.blocks[spot.block].start)
  if was_waiting { return false }
  @queue_count += 1
  first = shape.seating.occupants[shape.seat(parent else return false)].children
  others = replace(edit @queue(first, visit).first_waiting, spot.block)
  @queue(spot.block, visit).next_waiting = others
  others == no_block
}

fn Agenda.queue(self, block: BlockId, visit: Size) -> edit Queue {
  @queues[block * @stages.visits.size + visit]
}

// ## Walking

// Takes the next due step, which is one of the node at `walk.seat`. If it doesn't compute an
// attribute, pass it to `turn`. Returning none ends the walk, and then the agenda is empty.
internal inline fn Agenda.next(edit self, shape: Shape) -> Int? {
  spec seating = shape.seating
  proved require @can_go_on(seating)
  claim if result is some(step) {
    @has_taken(seating, step)
  } else {
    @is_idle() and @is_empty() and @queue_count == 0
  }

  // A value stays due until it's handed out, and no other is handed out.
  claim every slot: Slot {
    every attribute: Size {
      (old self).is_due(seating, slot, attribute)
        == (@is_due(seating, slot, attribute)
          or (result is some(step) and @computes(step, slot, attribute)))
    }
  }

  while Lane.own.steps_in(@walk.lanes) == 0 {
    invariant @can_go_on(seating), @keeps_due(old self, seating)

    steps = @walk.handed_on()
    if steps != 0 and @walk.seat + 1 < @walk.stop {
      @step_along(shape, steps)
      break
    }

    if @walk.goes_further and @find_due_sibling(shape) { continue }
    if not @outer_walks.is_empty() {
      @go_back_up(shape)
    } else if not @start_next_walk(shape) {
      return none
    }
  }

  @take_step(shape)
}

// Makes a step that `next` has just handed out to compute a value due again, so that it comes next.
internal fn Agenda.put_back(edit self, shape: Shape, step: Int) {
  spec seating = shape.seating
  proved require @has_taken(seating, step)
  claim @can_go_on(seating), not @is_empty()
  claim every slot: Slot {
    every attribute: Size {
      @is_due(seating, slot, attribute)
        == ((old self).is_due(seating, slot, attribute)
          or (old self).computes(step, slot, attribute))
    }
  }

  :compute(attribute) = @stages.steps[step] else panic("only an evaluator can fail")
  @add_lanes(shape, Lane.own.holding(@stages.computing[attribute].steps))
}

// The steps that the walk has for the very next sibling.
inline fn Walk.handed_on(self) -> Steps {
  claim is_union(result, Lane.next.of(@lanes), @for_all)

  Lane.next.steps_in(@lanes) | @for_all
}

inline fn Agenda.take_step(edit self, _shape: Shape) -> Int {
  spec seating = _shape.seating
  proved require @can_go_on(seating), Lane.own.of(@walk.lanes) != 0
  claim @has_taken(seating, result)
  claim every slot: Slot {
    every attribute: Size {
      (old self).is_due(seating, slot, attribute)
        == (@is_due(seating, slot, attribute) or @computes(result, slot, attribute))
    }
  }

  lanes = @walk.lanes
  proof first_bit_is_own(lanes)
  proof first_step_comes_off(@stages, Mark { stage: @walk.stage, steps: Lane.own.of(lanes) })
  @walk.lanes = lanes & (lanes - 1)
  @walk.first_step + lanes.trailing_zeros()
}

inline fn Agenda.step_along(edit self, shape: Shape, steps: Steps) {
  spec seating = shape.seating
  proved require @can_leave(seating),
    steps == @walk.handed_on(),
    steps != 0,
    @walk.seat + 1 < @walk.stop
  claim @can_go_on(seating), @keeps_due(old self, seating), Lane.own.of(@walk.lanes) != 0

  @arrive(shape.seating, @walk.seat + 1, @walk.row + @stages.computing.size, @walk.row, steps)
  proof steps_are_handed_on(@stages, seating, old @walk, @walk, steps)
}

// Comes to a sibling that has some steps of the visit's first stage due.
inline fn Agenda.arrive(
  edit self,
  seating: Seating,
  seat: Seat,
  row: Row,
  previous_row: Row,
  steps: Steps,
) {
  claim every lane: Lane {
    lane.of(@walk.lanes) == match lane {
      :own => steps
      :parent => lane.of(old @walk.lanes)
      else => 0
    }
  }

  claim @walk == Walk {
    ..old @walk,
    seat,
    word: seating.occupant(seat).word,
    children: seating.occupant(seat).children,
    row,
    previous_row,
    lanes: @walk.lanes,
    first_step: @walk.visit_step,
    stage: @stages.visit(@walk.visit).first_stage,
  }

  @walk.seat = seat
  @walk.word = seating.occupants[seat].word
  @walk.children = seating.occupants[seat].children
  @walk.row = row
  @walk.previous_row = previous_row
  @walk.first_step = @walk.visit_step
  @walk.stage = proof_only(@stages.visit(@walk.visit).first_stage)
  @walk.lanes = for_sibling(@walk.lanes, steps)
}

inline fn for_sibling(lanes: u64, steps: Steps) -> u64 {
  claim every lane: Lane {
    lane.of(result) == match lane {
      :own => steps
      :parent => lane.of(lanes)
      else => 0
    }
  }

  (lanes & parent_lane) | steps
}

// Goes back to the walk that gave this one, with the steps that the children have made due there.
inline fn Agenda.go_back_up(edit self, shape: Shape) {
  spec seating = shape.seating
  proved require @can_leave(seating), @walk.is_at_end(seating)
  claim @can_go_on(seating), @keeps_due(old self, seating)

  steps = Lane.parent.steps_in(@walk.lanes)
  @walk = @outer_walks.pop() else return
  proof finished_walk_has_only_parent_steps(@stages, seating, old @walk)
  @add_lanes(shape, Lane.own.holding(steps))
}

inline fn Agenda.row(self, seat: Seat) -> Row { seat * @stages.computing.size }

const parent_lane = Lane.parent.holding(0xffff)
const children_lane = Lane.children.holding(0xffff)

// Whether the walk is going to come to every sibling of its node.
pub inline fn Agenda.is_spreading(self) -> Bool { @walk.for_all != 0 }

// Takes a step that leads to other steps.
internal fn Agenda.turn(edit self, shape: Shape, step: Int) {
  proved require @has_taken(shape.seating, step)
  claim @can_go_on(shape.seating), @keeps_due(old self, shape.seating)

  match @stages.steps[step] {
    :descend(visit) => @descend(shape, visit)
    :go_on(stage) => @go_on(shape, stage)
    :compute(_) => panic("the agenda doesn't compute values")
  }
}

inline fn Agenda.go_on(edit self, shape: Shape, stage: Size) {
  spec seating = shape.seating
  proved require @can_leave(seating),
    @walk.has_arrived(),
    @stages.stages.get(stage)?.visit == @walk.visit
  claim @can_go_on(seating), @keeps_due(old self, seating)

  @walk.first_step = @stages.stages[stage].first_step
  @walk.stage = proof_only(stage)
  prove @can_go_on(seating), @keeps_due(old self, seating)
  @pick_up_marks(shape, stage)
}

// Moves the marked steps of the walk's node and stage into its lanes.
inline fn Agenda.pick_up_marks(edit self, shape: Shape, stage: Size) {
  spec seating = shape.seating
  proved require @can_go_on(seating), @walk.has_arrived(), stage == @walk.stage
  claim @can_go_on(seating),
    @keeps_due(old self, seating),
    @walk == Walk { ..old @walk, lanes: @walk.lanes }

  marked = @marks.take(@walk.seat, stage)
  going_on = @stages.stages[stage].going_on
  proof unite(marked, going_on)
  @add_lanes(shape, Lane.own.holding(marked | going_on))
}

inline fn Agenda.descend(edit self, shape: Shape, visit: Size) {
  spec seating = shape.seating
  proved require @is_sound(seating),
    @walk.has_arrived(),
    @stages.visits.get(visit)?.descent.stage == @walk.stage
  claim @can_go_on(seating), @keeps_due(old self, seating)

  for_all = @take_children_lane(shape, proof_only(visit))
  if @walk.children == no_block { return }
  if for_all == 0 or @queue_count > 0 {
    @descend_to_waiting(shape, visit, for_all)
  } else {
    @spread_down(shape, visit, for_all)
  }
}

inline fn Agenda.take_children_lane(edit self, _shape: Shape, _visit: ProofOnly<Size>) -> Steps {
  spec seating = _shape.seating
  proved require @is_sound(seating),
    @walk.has_arrived(),
    @stages.visits.get(_visit)?.descent.stage == @walk.stage
  claim @can_descend(seating, _visit, result), @walk == Walk { ..old @walk, lanes: @walk.lanes }
  claim (old self).has_more_for_children(self, seating, @walk.word.slot(), _visit, result)

  steps = Lane.children.steps_in(@walk.lanes)
  proof only_children_are_cleared(@walk.lanes)
  @walk.lanes &= ~children_lane
  steps
}

// Starts at the first child, when a change is spreading down and nothing else is due.
inline fn Agenda.spread_down(edit self, shape: Shape, visit: Size, for_all: Steps) {
  spec seating = shape.seating
  proved require @can_descend(seating, visit, for_all), @walk.children != no_block, for_all != 0
  claim @can_go_on(seating),
    @has_more_for_children(old self, seating, old @walk.word.slot(), visit, for_all)

  first = @walk.children
  @outer_walks.push(@walk)
  block = shape.seating.blocks[first]
  @start_walk(@walk.word.slot(), @walk.row, visit, for_all, no_block)
  spec started = Walk { ..@walk, waiting: first }
  @walk.block = first
  @walk.stop = block.end()
  @walk.goes_further = block.next != no_block
  @arrive(shape.seating, block.start, @row(block.start), @row(no_seat), for_all)
  proof steps_are_handed_on(@stages, seating, started, @walk, for_all)
}

fn Agenda.descend_to_waiting(edit self, shape: Shape, visit: Size, for_all: Steps) {
  spec seating = shape.seating
  proved require @can_descend(seating, visit, for_all), @walk.children != no_block
  claim @can_go_on(seating),
    @has_more_for_children(old self, seating, old @walk.word.slot(), visit, for_all)

  // An outermost walk with nothing left to do is dropped, since `start_next_walk` can climb back.
  // It always does while `must_climb` is set.
  is_spent =
    @walk.lanes == 0 and @walk.for_all == 0 and @walk.due == 0 and @walk.waiting == no_block
  if not is_spent or not @outer_walks.is_empty() { @outer_walks.push(@walk) }

  first = @walk.children
  var waiting = replace(edit @queue(first, visit).first_waiting, no_block)
  if for_all != 0 {
    waiting = first
  } else if waiting != no_block and @queue(waiting, visit).next_waiting != no_block {
    waiting = @sort_waiting(shape.seating, waiting, visit)
  }

  @start_walk(@walk.word.slot(), @walk.row, visit, for_all, waiting)
}

inline fn Agenda.start_walk(
  edit self,
  parent: Slot?,
  parent_row: Row,
  visit: Size,
  for_all: Steps,
  waiting: BlockId,
) {
  visit_step = @stages.stages[@stages.visits[visit].first_stage].first_step
  @walk = Walk { parent, parent_row, for_all, visit, visit_step, waiting, goes_further: true }
}

// Puts a list of waiting blocks in the order of their chain, and returns its new start.
fn Agenda.sort_waiting(edit self, seating: Seating, start: BlockId, visit: Size) -> BlockId {
  var ids = List<BlockId>(), id = start
  while id != no_block {
    ids.push(id)
    id = @queue(id, visit).next_waiting
  }

  ids.sort_by(each => seating.blocks[each].rank)
  for earlier in reverse ids {
    @queue(earlier, visit).next_waiting = id
    id = earlier
  }

  id
}

// Moves on from a node that has no steps left to the next sibling that's due, if there is one.
fn Agenda.find_due_sibling(edit self, shape: Shape) -> Bool {
  spec seating = shape.seating
  proved require @can_leave(seating), @walk.goes_further
  claim @can_go_on(seating), @keeps_due(old self, seating)
  claim result or (@can_leave(seating) and @walk.is_at_end(seating))

  // Any steps that are handed on are for the very next sibling.
  steps = @walk.handed_on()
  found = if steps != 0 { @next_spot(shape) } else { @due_spot(shape) }
  spot = found else return false
  block = shape.seating.blocks[spot.block]
  is_queued = spot.seat == block.start + @walk.due.trailing_zeros() and @walk.due != 0
  if is_queued { @walk.due &= @walk.due - 1 }
  @enter(shape, spot, steps)
  if is_queued {
    @pick_up_marks(shape, @stages.visits[@walk.visit].first_stage)
  }

  true
}

inline fn Agenda.enter(edit self, shape: Shape, spot: Spot, steps: Steps) {
  spec seating = shape.seating
  proved require @can_leave(seating),
    @walk.is_started(),
    steps == @walk.handed_on(),
    @walk.can_move_to(seating, spot)
  claim @can_go_on(seating),
    @keeps_due(old self, seating),
    @walk.has_arrived(),
    @walk.visit == old @walk.visit
  claim @walk.stage == @stages.visit(@walk.visit).first_stage

  block = shape.seating.blocks[spot.block]
  @walk.block = spot.block
  @walk.goes_further = @walk.due != 0 or block.next != no_block
  @walk.stop = if @walk.due == 0 {
    block.end()
  } else {
    min(block.end(), block.start + @walk.due.trailing_zeros())
  }

  @arrive(shape.seating, spot.seat, @row(spot.seat), @row(shape.seating.previous(spot)), steps)
  proof steps_are_handed_on(@stages, seating, old @walk, @walk, steps)
}

// Returns the very next sibling's spot, with the rest of its block's queue in `walk.due`.
inline fn Agenda.next_spot(edit self, shape: Shape) -> Spot? {
  spec seating = shape.seating
  proved require @walk.is_sound(@stages, seating), @walk.handed_on() != 0
  claim @walk == Walk { ..old @walk, due: @walk.due }
  claim if result is some(spot) {
    @walk.can_move_to(seating, spot)
  } else {
    @walk.is_at_end(seating)
  }

  block = shape.seating.blocks[@walk.block]
  if @walk.seat + 1 < block.end() { return Spot { seat: @walk.seat + 1, block: @walk.block } }
  id = if @walk.block == no_block { @walk.waiting } else { block.next }
  if id == no_block { return none }
  @walk.due = @take_due(id)
  Spot { seat: shape.seating.blocks[id].start, block: id }
}

// Returns the spot of the next sibling that's queued. Nothing is proved about the queues, so this
// checks that it is a sibling, and the walk checks at its end that none was left out.
inline fn Agenda.due_spot(edit self, shape: Shape) -> Spot? {
  claim @walk == Walk { ..old @walk, due: @walk.due, waiting: @walk.waiting }
  claim if result is some(spot) { shape.seating.has_child_at(@walk.parent, spot) }

  // A block's queue is empty if steps were handed on to it before its turn came.
  var id = @walk.block
  while @walk.due == 0 {
    id = @walk.waiting
    if id == no_block { return none }
    @walk.waiting = @queue(id, @walk.visit).next_waiting
    @walk.due = @take_due(id)
  }

  spot = Spot { seat: shape.seating.blocks[id].start + @walk.due.trailing_zeros(), block: id }
  if not shape.has_child_at(@walk.parent, spot) { panic("a walk's queues have only its siblings") }
  spot
}

inline fn Agenda.take_due(edit self, block: BlockId) -> u64 {
  if @queue_count == 0 { return 0 }
  due = replace(edit @queue(block, @walk.visit).due, 0)
  @queue_count -= Int(due != 0)
  due
}

// Starts a walk at a node, as if it had come there from the root and found nothing due on the way.
fn Agenda.start_at(edit self, shape: Shape, slot: Slot, mark: Mark) {
  spec seating = shape.seating
  proved require shape.is_live(slot), @stages.fits(mark)
  claim @walk.is_sound(@stages, seating), @stages.leads_down(@walk.stage, @walk.lanes)
  claim every each: Slot {
    every attribute: Size {
      @walk.has_due(@stages, seating, each, attribute)
        == (each == slot and @stages.includes(mark, attribute))
    }
  }

  spot = shape.seating.spots[slot]
  block = shape.seating.blocks[spot.block]
  parent = shape.links[slot].parent
  stage = @stages.stages[mark.stage]
  @start_walk(
    parent,
    @row(parent.map(each => shape.seat(each)) else no_seat),
    stage.visit,
    0,
    no_block,
  )
  proof unite(mark.steps, stage.going_on)
  @arrive(
    shape.seating,
    spot.seat,
    @row(spot.seat),
    @row(shape.seating.previous(spot)),
    mark.steps | stage.going_on,
  )
  @walk.first_step = stage.first_step
  @walk.stage = proof_only(mark.stage)
  @walk.block = spot.block
  @walk.stop = block.end()
  @walk.goes_further = block.next != no_block
}

// Follows the outermost walk with the rest of its parent's visit, or else the root's next due
// visit. Returns false if nothing is left.
fn Agenda.start_next_walk(edit self, shape: Shape) -> Bool {
  spec seating = shape.seating
  proved require @can_leave(seating), @walk.is_at_end(seating), @outer_walks.is_empty()
  claim @can_go_on(seating), @keeps_due(old self, seating)
  claim result or (@is_idle() and @is_empty() and @queue_count == 0)

  proof finished_walk_has_only_parent_steps(@stages, seating, @walk)
  steps = Lane.parent.steps_in(@walk.lanes)
  if (steps != 0 or @must_climb) and @walk.parent is some(parent) {
    @start_at(shape, parent, Mark { stage: @stages.visits[@walk.visit].descent.stage, steps })
    return true
  }

  @must_climb = false
  if @queue_count == 0 and @marks.is_empty() {
    @walk = Walk {}
    return false
  }

  block = shape.seating.spots[root].block
  for visit in 0..@stages.visits.size {
    if @queue(block, visit).due != 0 {
      @start_walk(none, @row(no_seat), visit, 0, block)
      return true
    }
  }

  panic("a walk reaches every stale value")
}
