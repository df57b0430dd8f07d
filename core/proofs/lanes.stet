// What proofs know of lanes, and of the effects that fill them.

part of stages

pub spec fn Lane.of(self, lanes: u64) -> Steps {
  opaque
  match self {
    :own => u16.wrap(lanes)
    :next => u16.wrap(lanes >> 16)
    :children => u16.wrap(lanes >> 32)
    :parent => u16.wrap(lanes >> 48)
  }
}

pub spec fn are_united(both: u64, first: u64, second: u64) -> Bool {
  every lane: Lane { is_union(lane.of(both), lane.of(first), lane.of(second)) }
}

pub proof fn unite_lanes(first: u64, second: u64) {
  claim are_united(first | second, first, second)

  prove every lane: Lane {
    is_union(lane.of(first | second), lane.of(first), lane.of(second))
  } by {
    lanes_merge_apart(lane, first, second)
    unite(lane.of(first), lane.of(second))
  }
}

proof fn lanes_merge_apart(lane: Lane, first: u64, second: u64) {
  claim lane.of(first | second) == lane.of(first) | lane.of(second)
}

proof fn no_lanes_have_no_steps(lane: Lane, lanes: u64) {
  about lane.of(lanes)
  claim if lanes == 0 { lane.of(lanes) == 0 }
}

// While a node is in one stage, a lane holds steps of the other.
pub spec fn Stages.is_in_lane(self, stage: Size, lane: Lane, other: Size) -> Bool {
  other < @stages.size and match lane {
    :own => other == stage
    :next => other == @visit(@stage(stage).visit).first_stage
    :children => other == @visit(@stage(other).visit).first_stage
      and stage == @visit(@stage(other).visit).descent.stage
    :parent => other == @visit(@stage(stage).visit).descent.stage
  }
}

pub spec fn Stages.lane_includes(
  self,
  stage: Size,
  lane: Lane,
  steps: Steps,
  attribute: Size,
) -> Bool {
  @computing.get(attribute) is some(own)
    and @is_in_lane(stage, lane, own.stage)
    and overlaps(steps, own.steps)
}

pub spec fn Stages.lanes_fit(self, stage: Size, lanes: u64) -> Bool {
  visit = @visit(@stage(stage).visit)
  @fits(Mark { stage, steps: Lane.own.of(lanes) })
    and @fits(Mark { stage: visit.first_stage, steps: Lane.next.of(lanes) })
    and @fits(Mark { stage: visit.descent.stage, steps: Lane.parent.of(lanes) })
    and every given in @visits {
      if given.descent.stage == stage {
        @fits(Mark { stage: given.first_stage, steps: Lane.children.of(lanes) })
      }
    }
}

// If there are steps for the children, the descent that will hand them on is due.
pub spec fn Stages.leads_down(self, stage: Size, lanes: u64) -> Bool {
  Lane.children.of(lanes) == 0 or any given in @visits {
    given.descent.stage == stage and overlaps(Lane.own.of(lanes), given.descent.steps)
  }
}

pub spec fn Stages.can_apply(self, stage: Size, effects: Effects) -> Bool {
  @lanes_fit(stage, effects.near)
    and Lane.children.of(effects.near) == 0
    and @lanes_fit(stage, effects.below)
    and @leads_down(stage, effects.below)
    and @only_turns(Mark { stage, steps: Lane.own.of(effects.below) })
    and Lane.next.of(effects.below) == 0
    and Lane.parent.of(effects.below) == 0
    and every far in effects.far { @fits(far.1) }
}

// Some effects make an attribute due at the neighbors in a lane.
pub spec fn Stages.reaches(self, stage: Size, effects: Effects, lane: Lane, reader: Size) -> Bool {
  @lane_includes(
    stage,
    lane,
    lane.of(if lane == :children { effects.below } else { effects.near }),
    reader,
  ) or @reaches_far(effects.far, lane, reader)
}

pub spec fn Stages.reaches_far(self, far: [(Lane, Mark)], lane: Lane, reader: Size) -> Bool {
  any each in far { each.0 == lane and @includes(each.1, reader) }
}

// The attributes by which the neighbors in a lane read one of the node's.
pub spec fn Lane.readers_in(self, readers: Reads) -> [Size] {
  match self {
    :own => readers.own
    :next => readers.previous
    :children => readers.parent
    :parent => readers.children
  }
}

// An attribute's effects make all of its readers due, and no other attribute.
pub spec fn Stages.reaches_just(self, attribute: Size, effects: Effects, readers: Reads) -> Bool {
  @computing.get(attribute) is some(own) and @can_apply(own.stage, effects) and every lane: Lane {
    every reader: Size {
      @reaches(own.stage, effects, lane, reader) == lane.readers_in(readers).has(reader)
    }
  }
}

spec fn Stages.adds_just(
  self,
  stage: Size,
  before: Effects,
  after: Effects,
  lane: Lane,
  mark: Mark,
) -> Bool {
  every other: Lane {
    every reader: Size {
      @reaches(stage, after, other, reader)
        == (@reaches(stage, before, other, reader) or (other == lane and @includes(mark, reader)))
    }
  }
}
