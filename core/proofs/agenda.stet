// What it means for a value to be due, and what keeps a walk from losing or inventing one.
//
// The queues only say where a walk looks next, and nothing here depends on them.

part of agenda

// ## Due values

// The step that computes one of a node's attributes is in the marks or in a walk.
pub spec fn Agenda.is_due(self, seating: Seating, slot: Slot, attribute: Size) -> Bool {
  @is_marked(seating, slot, attribute)
    or @walk.has_due(@stages, seating, slot, attribute)
    or any_has_due(@outer_walks, @stages, seating, slot, attribute)
}

spec fn Agenda.is_marked(self, seating: Seating, slot: Slot, attribute: Size) -> Bool {
  seating.is_seated(slot) and marks_have(@stages, @marks, seating.spot(slot).seat, attribute)
}

spec fn marks_have(stages: Stages, marks: Marks, seat: Seat, attribute: Size) -> Bool {
  stages.computing.get(attribute) is some(own)
    and stages.includes(Mark { stage: own.stage, steps: marks.at(seat, own.stage) }, attribute)
}

spec fn Walk.has_due(self, stages: Stages, seating: Seating, slot: Slot, attribute: Size) -> Bool {
  (@has_arrived() and lanes_have(stages, seating, @word.slot(), @stage, @lanes, slot, attribute))
    or (@is_heading_for(seating, slot)
      and stages.includes(
        Mark { stage: stages.visit(@visit).first_stage, steps: @for_all },
        attribute,
      ))
}

spec fn lanes_have(
  stages: Stages,
  seating: Seating,
  at: Slot,
  stage: Size,
  lanes: u64,
  slot: Slot,
  attribute: Size,
) -> Bool {
  (is_in_lane(seating, at, :own, slot)
      and stages.lane_includes(stage, :own, Lane.own.of(lanes), attribute))
    or (is_in_lane(seating, at, :next, slot)
      and stages.lane_includes(stage, :next, Lane.next.of(lanes), attribute))
    or (is_in_lane(seating, at, :children, slot)
      and stages.lane_includes(stage, :children, Lane.children.of(lanes), attribute))
    or (is_in_lane(seating, at, :parent, slot)
      and stages.lane_includes(stage, :parent, Lane.parent.of(lanes), attribute))
}

pub spec fn is_in_lane(seating: Seating, at: Slot, lane: Lane, slot: Slot) -> Bool {
  match lane {
    :own => slot == at
    :next => slot == seating.next_of(at)
    :children => seating.is_child(slot, at)
    :parent => slot == seating.parent_of(at)
  }
}

spec fn any_has_due(
  walks: [Walk],
  stages: Stages,
  seating: Seating,
  slot: Slot,
  attribute: Size,
) -> Bool {
  last = walks.last() else return false
  last.has_due(stages, seating, slot, attribute)
    or any_has_due(walks[..walks.size - 1], stages, seating, slot, attribute)
}

// A step that the walk has just handed out computes this value.
pub spec fn Agenda.computes(self, step: Int, slot: Slot, attribute: Size) -> Bool {
  slot == @walk.word.slot()
    and @stages.steps.get(step) is some(:compute(computed))
    and computed == attribute
}

// ## What a call does to them

pub spec fn Agenda.keeps_due(self, was: Agenda, seating: Seating) -> Bool {
  every slot: Slot {
    every attribute: Size {
      @is_due(seating, slot, attribute) == was.is_due(seating, slot, attribute)
    }
  }
}

pub spec fn Agenda.adds_due(
  self,
  was: Agenda,
  seating: Seating,
  marked: Slot,
  marks: [Mark],
) -> Bool {
  every slot: Slot {
    every attribute: Size {
      @is_due(seating, slot, attribute)
        == (was.is_due(seating, slot, attribute)
          or (slot == marked and @stages.has_marked(marks, attribute)))
    }
  }
}

spec fn Agenda.adds_marks(self, was: Agenda, seating: Seating, marked: Slot, mark: Mark) -> Bool {
  every slot: Slot {
    every attribute: Size {
      @is_marked(seating, slot, attribute)
        == (was.is_marked(seating, slot, attribute)
          or (slot == marked and @stages.includes(mark, attribute)))
    }
  }
}

spec fn Agenda.adds_each(self, was: Agenda, seating: Seating, marked: Slot, marks: [Mark]) -> Bool {
  every slot: Slot {
    every attribute: Size {
      @is_marked(seating, slot, attribute)
        == (was.is_marked(seating, slot, attribute)
          or (slot == marked and @stages.has_marked(marks, attribute)))
    }
  }
}

spec fn Agenda.adds_far(
  self,
  was: Agenda,
  seating: Seating,
  at: Slot,
  far: [(Lane, Mark)],
) -> Bool {
  every slot: Slot {
    every attribute: Size {
      @is_marked(seating, slot, attribute)
        == (was.is_marked(seating, slot, attribute) or any each in far {
          is_in_lane(seating, at, each.0, slot) and @stages.includes(each.1, attribute)
        })
    }
  }
}

// A parent's children have been marked as far as a position in a block, or all if that's
// `no_block`.
spec fn Agenda.adds_ahead(
  self,
  was: Agenda,
  seating: Seating,
  parent: Slot,
  id: BlockId,
  position: Int,
  mark: Mark,
) -> Bool {
  every slot: Slot {
    every attribute: Size {
      @is_marked(seating, slot, attribute)
        == (was.is_marked(seating, slot, attribute)
          or (seating.is_child(slot, parent)
            and (id == no_block or seating.sits_ahead(slot, id, position))
            and @stages.includes(mark, attribute)))
    }
  }
}

spec fn Agenda.has_more_for_children(
  self,
  other: Agenda,
  seating: Seating,
  parent: Slot,
  visit: Size,
  steps: Steps,
) -> Bool {
  every slot: Slot {
    every attribute: Size {
      @is_due(seating, slot, attribute)
        == (other.is_due(seating, slot, attribute)
          or (seating.is_child(slot, parent)
            and @stages.includes(
              Mark { stage: @stages.visit(visit).first_stage, steps },
              attribute,
            )))
    }
  }
}

// ## The state of a walk

spec fn are_in_stages(marks: Marks, stages: Stages) -> Bool {
  every seat: Seat {
    every stage: Size {
      stage >= stages.stages.size or stages.fits(Mark { stage, steps: marks.at(seat, stage) })
    }
  }
}

pub spec fn Agenda.is_idle(self) -> Bool { @walk == Walk {} and @outer_walks.is_empty() }

spec fn Agenda.is_sound(self, seating: Seating) -> Bool {
  @walk.is_sound(@stages, seating)
    and lead_to(@outer_walks, @stages, seating, @walk.parent, @walk.visit)
}

// The agenda can be asked for its next step.
pub spec fn Agenda.can_go_on(self, seating: Seating) -> Bool {
  @is_sound(seating) and @stages.leads_down(@walk.stage, @walk.lanes)
}

spec fn Agenda.can_leave(self, seating: Seating) -> Bool {
  @is_sound(seating) and Lane.own.of(@walk.lanes) == 0 and Lane.children.of(@walk.lanes) == 0
}

spec fn Agenda.can_descend(self, seating: Seating, visit: Size, for_all: Steps) -> Bool {
  @can_go_on(seating)
    and @walk.has_arrived()
    and @stages.visits.get(visit) is some(given)
    and given.descent.stage == @walk.stage
    and @stages.fits(Mark { stage: given.first_stage, steps: for_all })
}

// The walk has just handed out a step. If that's a descent, it has to be taken before the next.
pub spec fn Agenda.has_taken(self, seating: Seating, step: Int) -> Bool {
  @is_sound(seating)
    and @walk.has_arrived()
    and @stages.can_take(@walk.stage, step, Lane.own.of(@walk.lanes))
    and (@stages.leads_down(@walk.stage, @walk.lanes)
      or @stages.steps.get(step) is some(:descend(_)))
}

pub spec fn Walk.has_arrived(self) -> Bool { @block != no_block }

spec fn Walk.is_started(self) -> Bool { @has_arrived() or @goes_further }

// The walk has yet to come to a node.
spec fn Walk.is_heading_for(self, seating: Seating, slot: Slot) -> Bool {
  if @has_arrived() {
    seating.is_before(@word.slot(), slot)
  } else {
    seating.is_child(slot, @parent)
  }
}

// The walk has nothing to hand on, or no sibling to hand it to.
spec fn Walk.is_at_end(self, seating: Seating) -> Bool {
  (Lane.next.of(@lanes) == 0 and @for_all == 0)
    or (@has_arrived() and seating.next_of(@word.slot()) is none)
}

// A spot is a sibling's, and is the very next one's if there are steps to hand on.
spec fn Walk.can_move_to(self, seating: Seating, spot: Spot) -> Bool {
  seating.has_child_at(@parent, spot)
    and ((Lane.next.of(@lanes) == 0 and @for_all == 0)
      or seating.slot_in(spot.seat)
        == if @has_arrived() {
          seating.next_of(@word.slot())
        } else if @parent is some(parent) {
          seating.first_child_of(parent)
        } else {
          none
        })
}

spec fn Walk.is_sound(self, stages: Stages, seating: Seating) -> Bool {
  if not @is_started() { return self == Walk {} }
  first_stage = stages.visit(@visit).first_stage
  @visit < stages.visits.size
    and @visit_step == stages.stage(first_stage).first_step
    and stages.fits(Mark { stage: first_stage, steps: @for_all })
    and (if @parent is some(parent) { seating.is_seated(parent) })
    and @parent_row == seating.seat_of(@parent) * stages.computing.size
    and if @has_arrived() {
      @is_at_its_node(seating, stages.computing.size)
        and stages.stages.get(@stage) is some(stage)
        and stage.visit == @visit
        and stage.first_step == @first_step
        and stages.lanes_fit(@stage, @lanes)
    } else {
      @lanes == 0
        and @seat == no_seat
        and @stop == no_seat
        and (@for_all == 0
          or (@parent is some(parent)
            and @waiting == seating.head(parent)
            and @waiting != no_block))
    }
}

// The walk's rows are those of its node and that node's neighbors.
pub spec fn Walk.is_at_its_node(self, seating: Seating, width: Size) -> Bool {
  slot = @word.slot()
  block = seating.block(@block)
  seating.is_child(slot, @parent)
    and seating.spot(slot) == Spot { seat: @seat, block: @block }
    and @word == seating.word_of(slot)
    and @children == seating.head(slot)
    and @row == @seat * width
    and @previous_row == seating.seat_of(seating.previous_of(slot)) * width
    and @parent_row == seating.seat_of(seating.parent_of(slot)) * width
    and @stop <= block.start + block.count
    and (@goes_further or (@stop == block.start + block.count and block.next == no_block))
}

// Each of these walks is at the parent of the next, in the stage that gave it its visit.
spec fn lead_to(
  walks: [Walk],
  stages: Stages,
  seating: Seating,
  parent: Slot?,
  visit: Size,
) -> Bool {
  last = walks.last() else return true
  last.is_sound(stages, seating)
    and last.has_arrived()
    and stages.leads_down(last.stage, last.lanes)
    and last.word.slot() == parent
    and last.stage == stages.visit(visit).descent.stage
    and lead_to(walks[..walks.size - 1], stages, seating, last.parent, last.visit)
}

// ## Lemmas

pub proof fn nothing_is_due(agenda: Agenda, seating: Seating) {
  require agenda.is_idle(), agenda.is_empty()
  claim agenda.can_go_on(seating)
  claim every slot: Slot {
    every attribute: Size { not agenda.is_due(seating, slot, attribute) }
  }
}

proof fn first_bit_is_own(lanes: u64) {
  require Lane.own.of(lanes) != 0
  claim lanes != 0, lanes.trailing_zeros() == position_of(Lane.own.of(lanes))
  claim every lane: Lane {
    lane.of(lanes & u64(lanes - 1))
      == if lane == :own { without_first(lane.of(lanes)) } else { lane.of(lanes) }
  }
}

proof fn only_children_are_cleared(lanes: u64) {
  claim every lane: Lane {
    lane.of(lanes & ~children_lane) == if lane == :children { 0 } else { lane.of(lanes) }
  }
}

proof fn finished_walk_has_only_parent_steps(stages: Stages, seating: Seating, walk: Walk) {
  spec mark = Mark {
    stage: stages.visit(walk.visit).descent.stage,
    steps: Lane.parent.of(walk.lanes),
  }

  require stages.is_sound(),
    seating.is_valid(),
    walk.is_sound(stages, seating),
    walk.is_at_end(seating)
  require Lane.own.of(walk.lanes) == 0, Lane.children.of(walk.lanes) == 0

  claim if walk.parent is not none { stages.fits(mark) }
  claim every slot: Slot {
    every attribute: Size {
      walk.has_due(stages, seating, slot, attribute)
        == (slot == walk.parent and stages.includes(mark, attribute))
    }
  }

  if walk.has_arrived() { finds_neighbors(seating, walk.word.slot()) }
}

// A walk that has moved to a sibling has the same values due.
proof fn steps_are_handed_on(stages: Stages, seating: Seating, was: Walk, now: Walk, steps: Steps) {
  require stages.is_sound(), seating.is_valid(), was.is_sound(stages, seating), was.is_started()
  require Lane.own.of(was.lanes) == 0,
    Lane.children.of(was.lanes) == 0,
    is_union(steps, Lane.next.of(was.lanes), was.for_all)
  require was.can_move_to(seating, Spot { seat: now.seat, block: now.block }),
    now.is_at_its_node(seating, stages.computing.size)
  require now.parent == was.parent,
    now.visit == was.visit,
    now.for_all == was.for_all,
    now.visit_step == was.visit_step
  require now.stage == stages.visit(was.visit).first_stage, now.first_step == was.visit_step
  require every lane: Lane {
    lane.of(now.lanes) == match lane {
      :own => steps
      :parent => lane.of(was.lanes)
      else => 0
    }
  }

  claim now.is_sound(stages, seating), now.has_arrived()
  claim every slot: Slot {
    every attribute: Size {
      now.has_due(stages, seating, slot, attribute) == was.has_due(stages, seating, slot, attribute)
    }
  }

  siblings_are_ordered(seating)
  if was.has_arrived() {
    finds_neighbors(seating, was.word.slot())
  } else if was.parent is some(parent) {
    finds_neighbors(seating, parent)
  }
}
