// Keeps track of which steps are due, and hands them out in dependency order.
//
// It walks the tree as a Plan says, but only makes the visits that are due. A visit is due if it
// has a stale value to compute, or has to give a due visit to a child. Steps are only marked while
// values are being computed, so the agenda is empty whenever nodes change seats.

import ./marks { Marks }
import ./nodes { NodeWord, Slot, root, root_word }
import ./seating { BlockId, Seat, Seating, Spot, no_block, no_seat }
import ./shape { Shape }
import ./stages { Effects, Lane, Mark, Stage, Stages }
import ./values { Row }

// The nodes of one block that have one visit due, with a bit for each. The blocks that have any
// wait in a linked list that starts at the first block of their chain, so the others are skipped.
type Queue { due: u64 = 0, next_waiting: BlockId = no_block, first_waiting: BlockId = no_block }

// One visit that a parent is giving to its children, and the child that it has reached.
pub type Walk {
  pub readonly seat: Seat = no_seat,
  pub readonly word: NodeWord = root_word,
  pub readonly children: BlockId = no_block,
  // Where the values of that child and its neighbors are.
  pub readonly row: Row = 0,
  pub readonly previous_row: Row = 0,
  pub readonly parent_row: Row = 0,
  // The steps that are due nearby, as stages.stet describes.
  lanes: u64 = 0,
  // The steps that are due for every one of the children.
  for_all: u64 = 0,
  // No seat between this one and `stop` has any steps in `marks`, or is in another block.
  stop: Seat = no_seat,
  // Where the steps of the child's current stage start, and those of the visit's first stage.
  first_step: Size = 0,
  visit_step: Size = 0,
  visit: Size = 0,
  block: BlockId = no_block,
  // The rest of that block's queue, and the next block that's waiting.
  due: u64 = 0,
  waiting: BlockId = no_block,
  // Whether there may be siblings to visit from `stop` on.
  goes_further: Bool = false,
}

pub type Agenda {
  stages: Stages,
  // The due steps that aren't in a walk's lanes.
  marks: Marks,
  // For each visit of each block.
  queues: List<Queue> = [],
  // How many of the queues aren't empty.
  queue_count: Size = 0,
  pub readonly walk: Walk = Walk {},
  // The walks that are under way above that one.
  outer_walks: List<Walk> = [],
  // Whether an ancestor may have steps that only `marks` knows of, so that the walk has to climb
  // all the way to the root.
  must_climb: Bool = false,
}

pub fn Agenda.new(take stages: Stages) -> Agenda {
  Agenda { marks: Marks.new(stages.stages.size), stages }
}

pub fn Agenda.grow_to(edit self, seating: Seating) {
  @marks.grow_to(seating.occupants.size)
  @queues.grow_to(seating.blocks.size * @stages.visits.size, Queue {})
}

// Whether no step is due, either in the marks or in a walk.
pub inline fn Agenda.is_empty(self) -> Bool {
  @marks.is_empty() and @walk.lanes | @walk.for_all == 0 and @outer_walks.is_empty()
}

// ## Marking steps

// Marks some of a node's steps as due, before a walk.
pub fn Agenda.mark(edit self, shape: Shape, slot: Slot, marks: [Mark]) {
  for mark in marks { @mark_from_root(shape, slot, mark, none) }
}

// Marks some of a node's steps as due, when nothing else is or will be before the walk. The walk
// then starts at that node instead of the root, and climbs only as far as it has to.
pub fn Agenda.mark_only(edit self, shape: Shape, slot: Slot, marks: [Mark]) {
  [first, ..] = marks else return
  @start_at(shape, slot, first)
  for mark in marks[1..] { @mark_from_root(shape, slot, mark, @walk.visit) }
}

// Marks the steps that read a value of the node that the walk has reached.
pub inline fn Agenda.mark_readers(edit self, shape: Shape, effects: Effects) {
  @walk.lanes |= effects.near
  if @walk.children != no_block { @walk.lanes |= effects.below }
  if not effects.far.is_empty() { @mark_far(shape, effects) }
}

fn Agenda.mark_far(edit self, shape: Shape, effects: Effects) {
  slot = @walk.word.slot()
  visit = @walk.visit
  for (lane, mark) in effects.far {
    match lane {
      :own => @mark_from_root(shape, slot, mark, visit)
      :next => if shape.next(slot) is some(next) { @mark_from_root(shape, next, mark, visit) }
      :parent => if shape.links[slot].parent is some(parent) {
        @mark_from_root(shape, parent, mark, @given_in(visit))
      }
      // The descent to them is marked as one of the node's own steps.
      :children => shape.seating.each_block(@walk.seat, (id, block) => {
        for seat in block.start..block.end() {
          @marks.add(seat, mark)
          _ = @enqueue(shape, slot, Spot { seat, block: id }, @stages.visit_of(mark))
        }
      })
    }
  }
}

// Marks some steps, and the descents that lead to them. `running` is the visit that the node's
// siblings are getting now, if any, which needs nothing to lead to it.
fn Agenda.mark_from_root(edit self, shape: Shape, node: Slot, steps: Mark, running: Size?) {
  var slot = node, mark = steps, running_here = running
  loop {
    spot = shape.seating.spots[slot]
    @marks.add(spot.seat, mark)
    visit = @stages.visit_of(mark)
    parent = shape.links[slot].parent
    if visit == running_here {
      if slot != @walk.word.slot() { @must_climb = true }
      return
    }

    if not @enqueue(shape, parent, spot, visit) { return }
    slot = parent else return
    mark = @stages.visits[visit].descent
    running_here = running_here.map(each => @given_in(each))
  }
}

// Makes a node's visit due, and returns whether it's the first among its siblings.
inline fn Agenda.enqueue(edit self, shape: Shape, parent: Slot?, spot: Spot, visit: Size) -> Bool {
  edit due = @queue(spot.block, visit).due
  was_waiting = due != 0
  due |= u64(1) << (spot.seat - shape.seating.blocks[spot.block].start)
  if was_waiting { return false }
  @queue_count += 1
  first = shape.seating.occupants[shape.seat(parent else return false)].children
  others = replace(edit @queue(first, visit).first_waiting, spot.block)
  @queue(spot.block, visit).next_waiting = others
  others == no_block
}

fn Agenda.given_in(self, visit: Size) -> Size { @stages.visit_of(@stages.visits[visit].descent) }

fn Agenda.queue(self, block: BlockId, visit: Size) -> edit Queue {
  @queues[block * @stages.visits.size + visit]
}

// ## Walking

// Takes the next due step, which is one of the node at `walk.seat`. If it doesn't compute an
// attribute, pass it to `turn`. Returning none ends the walk, and then the agenda is empty.
pub inline fn Agenda.next(edit self, shape: Shape) -> Int? {
  claim if result is none { @is_empty() and @queue_count == 0 }

  seating = shape.seating
  var lanes = @walk.lanes
  while Lane.own.steps_in(lanes) == 0 {
    steps = u64(Lane.next.steps_in(lanes)) | @walk.for_all
    if steps != 0 and @walk.seat + 1 < @walk.stop {
      @arrive(seating, @walk.seat + 1, @walk.row + @stages.computing.size, @walk.row)
      lanes = (lanes & parent_lane) | steps
      break
    }

    if not (@walk.goes_further and @find_due_sibling(seating)) {
      if @outer_walks.pop() is some(outer) {
        @walk = outer
        @walk.lanes |= Lane.own.holding(Lane.parent.steps_in(lanes))
      } else if not @start_next_walk(shape) {
        return none
      }
    }

    lanes = @walk.lanes
  }

  @walk.lanes = lanes & (lanes - 1)
  @walk.first_step + lanes.trailing_zeros()
}

inline fn Agenda.arrive(edit self, seating: Seating, seat: Seat, row: Row, previous_row: Row) {
  @walk.seat = seat
  @walk.word = seating.occupants[seat].word
  @walk.children = seating.occupants[seat].children
  @walk.row = row
  @walk.previous_row = previous_row
  @walk.first_step = @walk.visit_step
}

inline fn Agenda.row(self, seat: Seat) -> Row { seat * @stages.computing.size }

const parent_lane = Lane.parent.holding(0xffff)
const children_lane = Lane.children.holding(0xffff)

// Whether the walk is going to come to every sibling of its node.
pub inline fn Agenda.is_spreading(self) -> Bool { @walk.for_all != 0 }

// Takes a step that leads to other steps.
pub fn Agenda.turn(edit self, seating: Seating, step: Int) {
  match @stages.steps[step] {
    :descend(visit) => @descend(seating, visit)
    :go_on(stage) => {
      Stage { first_step, going_on, .. } = @stages.stages[stage]
      @walk.first_step = first_step
      @walk.lanes |= u64(@marks.take(@walk.seat, stage) | going_on)
    }
    :compute(_) => panic("the agenda doesn't compute values")
  }
}

inline fn Agenda.descend(edit self, seating: Seating, visit: Size) {
  for_all = u64(Lane.children.steps_in(@walk.lanes))
  @walk.lanes &= ~children_lane
  first = @walk.children
  if first == no_block { return }
  if for_all == 0 or @queue_count > 0 { return @descend_to_waiting(seating, visit, for_all) }

  // A change is spreading down, and nothing else is due.
  @outer_walks.push(@walk)
  block = seating.blocks[first]
  @start_walk(@walk.row, visit, for_all, no_block)
  @walk.lanes = for_all
  @walk.block = first
  @walk.stop = block.end()
  @walk.goes_further = block.next != no_block
  @arrive(seating, block.start, @row(block.start), @row(no_seat))
}

fn Agenda.descend_to_waiting(edit self, seating: Seating, visit: Size, for_all: u64) {
  claim if old @walk.lanes != 0 or old @walk.for_all != 0 {
    @outer_walks == old @outer_walks + [old @walk]
  }

  // An outermost walk with nothing left to do is dropped, since `start_next_walk` can climb back.
  // It always does while `must_climb` is set.
  is_spent = @walk.lanes | @walk.for_all | @walk.due == 0 and @walk.waiting == no_block
  if not is_spent or not @outer_walks.is_empty() { @outer_walks.push(@walk) }

  first = @walk.children
  var waiting = replace(edit @queue(first, visit).first_waiting, no_block)
  if for_all != 0 {
    waiting = first
  } else if waiting != no_block and @queue(waiting, visit).next_waiting != no_block {
    waiting = @sort_waiting(seating, waiting, visit)
  }

  @start_walk(@walk.row, visit, for_all, waiting)
}

inline fn Agenda.start_walk(
  edit self,
  parent_row: Row,
  visit: Size,
  for_all: u64,
  waiting: BlockId,
) {
  visit_step = @stages.stages[@stages.visits[visit].first_stage].first_step
  @walk = Walk { parent_row, for_all, visit, visit_step, waiting, goes_further: true }
}

// Puts a list of waiting blocks in the order of their chain, and returns its new start.
fn Agenda.sort_waiting(edit self, seating: Seating, start: BlockId, visit: Size) -> BlockId {
  var ids = List<BlockId>(), id = start
  while id != no_block {
    ids.push(id)
    id = @queue(id, visit).next_waiting
  }

  ids.sort_by(each => seating.blocks[each].rank)
  for earlier in reverse ids {
    @queue(earlier, visit).next_waiting = id
    id = earlier
  }

  id
}

// Moves on from a node that has no steps left to the next sibling that's due, if there is one.
fn Agenda.find_due_sibling(edit self, seating: Seating) -> Bool {
  // Any steps that are handed on are for the very next sibling.
  var steps = u64(Lane.next.steps_in(@walk.lanes)) | @walk.for_all
  var id = @walk.block, seat = @walk.seat + 1, due = @walk.due
  if due == 0 and (steps == 0 or seat >= seating.blocks[id].end()) {
    if steps != 0 {
      id = if id == no_block { @walk.waiting } else { seating.blocks[id].next }
      if id == no_block { return false }
      due = @take_due(id)
    } else {
      // A block's queue is empty if steps were handed on to it before its turn came.
      while due == 0 {
        id = @walk.waiting
        if id == no_block { return false }
        @walk.waiting = @queue(id, @walk.visit).next_waiting
        due = @take_due(id)
      }
    }

    @walk.block = id
    seat = seating.blocks[id].start
  }

  block = seating.blocks[id]
  if steps == 0 { seat = block.start + due.trailing_zeros() }
  if due != 0 and seat == block.start + due.trailing_zeros() {
    stage = @stages.visits[@walk.visit].first_stage
    steps |= u64(@marks.take(seat, stage) | @stages.stages[stage].going_on)
    due &= due - 1
  }

  @walk.due = due
  @walk.goes_further = due != 0 or block.next != no_block
  @walk.stop = if due == 0 { block.end() } else { block.start + due.trailing_zeros() }
  @arrive(seating, seat, @row(seat), @row(seating.previous(Spot { seat, block: id })))
  @walk.lanes = (@walk.lanes & parent_lane) | steps
  true
}

inline fn Agenda.take_due(edit self, block: BlockId) -> u64 {
  if @queue_count == 0 { return 0 }
  due = replace(edit @queue(block, @walk.visit).due, 0)
  @queue_count -= Int(due != 0)
  due
}

// Starts a walk at a node, as if it had come there from the root and found nothing due on the way.
fn Agenda.start_at(edit self, shape: Shape, slot: Slot, mark: Mark) {
  spot = shape.seating.spots[slot]
  block = shape.seating.blocks[spot.block]
  parent = shape.links[slot].parent.map(each => shape.seat(each)) else no_seat
  stage = @stages.stages[mark.stage]
  @start_walk(@row(parent), stage.visit, 0, no_block)
  @arrive(shape.seating, spot.seat, @row(spot.seat), @row(shape.seating.previous(spot)))
  @walk.first_step = stage.first_step
  @walk.lanes = Lane.own.holding(mark.steps | stage.going_on)
  @walk.block = spot.block
  @walk.stop = block.end()
  @walk.goes_further = block.next != no_block
}

// Follows the outermost walk with the rest of its parent's visit, or else the root's next due
// visit. Returns false if nothing is left.
fn Agenda.start_next_walk(edit self, shape: Shape) -> Bool {
  claim result or (@queue_count == 0 and @marks.is_empty() and @walk == Walk {})

  steps = Lane.parent.steps_in(@walk.lanes)
  if (steps != 0 or @must_climb) and shape.links[@walk.word.slot()].parent is some(parent) {
    @start_at(shape, parent, Mark { stage: @stages.visits[@walk.visit].descent.stage, steps })
    return true
  }

  @must_climb = false
  if @queue_count == 0 and @marks.is_empty() {
    @walk = Walk {}
    return false
  }

  block = shape.seating.spots[root].block
  for visit in 0..@stages.visits.size {
    if @queue(block, visit).due != 0 {
      @start_walk(@row(no_seat), visit, 0, block)
      return true
    }
  }

  panic("a walk reaches every stale value")
}
