// Keeps track of which values are stale, and hands them out in dependency order.
//
// It walks the tree as a Plan says, but only makes the visits that are due. A visit is due if it
// has a stale value to compute, or has to give a due visit to a child.

import ./nodes { Slot, root }
import ./plan { Plan }
import ./shape { Shape }

// One attribute of one node.
pub data Cell { slot: Slot, attribute: Size }

// The children whose visit is due wait in a linked list that starts at their parent, so that it
// needn't look at its other children.
type VisitState { is_due: Bool = false, first_waiting: Slot? = none, next_waiting: Slot? = none }

// A visit that's under way or about to be, and the step that it has reached. It keeps the parent
// that gave it, since `restart` finishes a walk after nodes have moved.
type Frame { slot: Slot, parent: Slot?, visit: Size, step: Size = 0 }

pub type Agenda {
  plan: Plan,
  is_stale: List<Bool> = [],
  visits: List<VisitState> = [],
  stale_count: Size = 0,
  stack: List<Frame> = [],
  root_visits_made: Size = 0,
}
  claim @stale_count == @is_stale.count(is_stale => is_stale)

pub fn Agenda.new(take plan: Plan) -> Agenda { Agenda { plan } }

pub fn Agenda.grow_to(edit self, slots: Size) {
  @is_stale.grow_to(slots * @plan.visit_of.size, false)
  @visits.grow_to(slots * @plan.steps.size, VisitState {})
}

// Marks a value as stale. Once a walk has begun, that has to be a value that it hasn't passed.
pub fn Agenda.mark(edit self, shape: Shape, cell: Cell) {
  if replace(edit @stale_flag(cell), true) { return }
  @stale_count += 1

  var slot = cell.slot, visit = @plan.visit_of[cell.attribute]
  while not replace(edit @state(slot, visit).is_due, true) {
    parent = shape.links[slot].parent else return
    @state(slot, visit).next_waiting = replace(edit @state(parent, visit).first_waiting, slot)
    slot = parent
    visit = @plan.given_in[visit]
  }
}

pub fn Agenda.mark_each(edit self, shape: Shape, slot: Slot, attributes: [Size]) {
  for attribute in attributes { @mark(shape, Cell { slot, attribute }) }
}

// Returns the first stale value, which stays first until it's passed to `unmark`. Returning none
// ends the walk.
pub fn Agenda.first(edit self, shape: Shape) -> Cell? {
  claim (result is none) == @is_empty()

  while @stack.size > 0 or @start_root_visit() {
    top = @stack.size - 1
    Frame { slot, parent, visit, step } = @stack[top]
    match @plan.steps[visit].get(step) {
      some(:compute(attribute)) => {
        if @stale_flag(Cell { slot, attribute }) { return Cell { slot, attribute } }
        @stack[top].step += 1
      }
      some(:descend(child_visit)) => {
        @stack[top].step += 1
        @start_waiting(shape, slot, child_visit)
      }
      none => {
        @stack.truncate(top)
        @state(slot, visit).is_due = false

        // This visit may have made the next sibling's due, and then that one goes first.
        if parent is some(giver) { @start_waiting(shape, giver, visit) }
      }
    }
  }

  if @stale_count > 0 { panic("a walk reaches every stale value") }
  @root_visits_made = 0
  none
}

pub fn Agenda.unmark(edit self, cell: Cell) {
  if replace(edit @stale_flag(cell), false) { @stale_count -= 1 }
}

pub fn Agenda.is_empty(self) -> Bool {
  claim result == not @is_stale.has(true)

  @stale_count == 0
}

// Starts an interrupted walk again, in a tree that may have been edited since. The old walk can
// still list the values that are stale, though no longer in a useful order.
pub fn Agenda.restart(edit self, shape: Shape) {
  var left = List<Cell>()
  while @first(shape) is some(cell) {
    @unmark(cell)
    if not shape.links[cell.slot].is_vacant { left.push(cell) }
  }

  for cell in left { @mark(shape, cell) }
}

// Stacks the root's next due visit, if it has one.
fn Agenda.start_root_visit(edit self) -> Bool {
  for visit in @root_visits_made..@plan.steps.size {
    if @state(root, visit).is_due {
      @root_visits_made = visit + 1
      @stack.push(Frame { slot: root, parent: none, visit })
      return true
    }
  }

  false
}

// Stacks the children that are waiting for a visit, with the earliest sibling on top.
fn Agenda.start_waiting(edit self, shape: Shape, parent: Slot, visit: Size) {
  bottom = @stack.size
  var waiting = @state(parent, visit).first_waiting.take()
  while waiting is some(slot) {
    @stack.push(Frame { slot, parent, visit })
    waiting = @state(slot, visit).next_waiting
  }

  if @stack.size > bottom + 1 {
    @stack[bottom..].sort_by(frame => {
      spot = shape.seating.spots[frame.slot]
      (-shape.seating.blocks[spot.block].rank, -spot.seat)
    })
  }
}

fn Agenda.stale_flag(self, cell: Cell) -> edit Bool {
  @is_stale[cell.slot * @plan.visit_of.size + cell.attribute]
}

fn Agenda.state(self, slot: Slot, visit: Size) -> edit VisitState {
  @visits[slot * @plan.steps.size + visit]
}
