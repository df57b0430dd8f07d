// Cuts a plan's visits into stages, whose steps are few enough to be the bits of a small number.
//
// A walk keeps the steps that are due in one word, which has a lane of bits for the node that it's
// at and one for each neighbor. So when a value changes, a single `|` usually marks all that read
// it. Most plans have one stage for each visit, and many have only one visit.

import ./order { Reads }
import ./plan { Plan }

part proofs/stages, proofs/lanes

pub const lane_bits = 16

// Some of one stage's steps, with a bit for each.
pub type Steps = u16

// Whose steps each lane holds, from the lowest bits up. They're steps of the node's current stage,
// of the next sibling's first stage in this visit, of the children's first stage in the visit that
// this stage gives them, and of the parent's stage that gave this visit.
pub type Lane = own | next | children | parent

pub inline fn Lane.holding(self, steps: Steps) -> u64 {
  claim every lane: Lane {
    lane.of(result) == if lane == self { steps } else { 0 }
  }

  u64(steps) << (lane_bits * Int(self))
}

pub inline fn Lane.steps_in(self, lanes: u64) -> Steps {
  claim result == @of(lanes)

  u16.wrap(lanes >> (lane_bits * Int(self)))
}

pub type Step = compute(Size) | descend(Size) | go_on(Size)

// A stage has at most one descent. Unless it ends its visit, its last step goes on to the next
// stage, and is always taken. `going_on` has that step, if there is one.
pub data Stage { visit: Size, first_step: Size, going_on: Steps = 0 }

pub data Mark { stage: Size, steps: Steps }

// `descent` is the step by which a parent gives this visit to its children.
pub data Visit { first_stage: Size, descent: Mark }

// What a change to an attribute makes due: some steps that the lanes can hold, and any others.
// `below` only applies to a node that has children.
pub data Effects { near: u64 = 0, below: u64 = 0, far: List<(Lane, Mark)> = [] }

pub type Stages {
  // The steps of every stage, in order.
  pub readonly steps: List<Step> = [],
  pub readonly stages: List<Stage> = [],
  pub readonly visits: List<Visit> = [],
  // The step that computes each attribute.
  pub readonly computing: List<Mark> = [],
}

pub fn Stages.new(planned: Plan) -> Stages {
  claim result.is_sound()

  var cut = Stages {}, first_stages = List<Size>(), descents = List<Mark>()
  for visit, steps in planned.steps {
    invariant cut.is_cut(descents), cut.starts_visits(first_stages), first_stages.size == visit

    first_stages.push(cut.stages.size)
    cut.start_stage(visit, proof_only(descents))
    for step in steps { cut.add_to_visit(step, edit descents) }
  }

  if descents.size != first_stages.size { panic("a plan has a descent for each visit") }
  cut.visits = List.filled_by(descents.size, visit => Visit {
    first_stage: first_stages[visit],
    descent: descents[visit],
  })

  proof cut_is_sound(cut)
  cut
}

fn Stages.start_stage(edit self, visit: Size, _descents: ProofOnly<List<Mark>>) {
  proved require @is_cut(_descents)
  claim @is_cut(_descents), @stages == old @stages + [Stage { visit, first_step: @steps.size }]

  @stages.push(Stage { visit, first_step: @steps.size })
}

// Adds a step to the last stage, or to a new one if that can't take it.
fn Stages.add_to_visit(edit self, step: plan.Step, edit descents: List<Mark>) {
  proved require @is_cut(descents), @stages.size > 0
  claim @is_cut(descents), @stages.size >= old @stages.size
  claim every stage in 0..@stages.size {
    @stage(stage).visit == (old self).stage(min(stage, old @stages.size - 1)).visit
  }

  last = @stages.size - 1
  is_full = @steps.size - @stages[last].first_step == lane_bits - 1
  if is_full or (step is :descend(_) and descents.last()?.stage == last) {
    going_on = @add(:go_on(last + 1)).steps
    @stages[last].going_on = going_on
    @stages.push(Stage { visit: @stages[last].visit, first_step: @steps.size })
  }

  match step {
    :compute(attribute) if attribute == @computing.size =>
      @computing.push(@add(:compute(attribute)))
    :descend(visit) if visit == descents.size => descents.push(@add(:descend(visit)))
    else => panic("a plan has its attributes and its descents in order")
  }
}

// Adds a step to the last stage.
fn Stages.add(edit self, step: Step) -> Mark {
  claim @steps == old @steps + [step], result == @mark_at(@stages.size - 1, old @steps.size)

  stage = @stages.size - 1
  @steps.push(step)
  Mark { stage, steps: u16(1) << (@steps.size - 1 - @stages[stage].first_step) }
}

pub fn Stages.visit_of(self, mark: Mark) -> Size { @stages[mark.stage].visit }

// Returns the visit during which a parent gives another to its children.
pub fn Stages.given_in(self, visit: Size) -> Size { @visit_of(@visits[visit].descent) }

// Returns the steps that compute some attributes, which have to be in order, with a mark per stage.
internal fn Stages.marks(self, attributes: [Size]) -> List<Mark> {
  proved require @is_sound()
  claim @marks_just(result, attributes)

  var marks = List<Mark>()
  for done, attribute in attributes {
    invariant @marks_just(marks, attributes[..done])

    mark = @computing[attribute]
    if edit marks.last() is some(last) and last.stage == mark.stage {
      proof unite(last.steps, mark.steps)
      last.steps |= mark.steps
    } else {
      marks.push(mark)
    }
  }

  marks
}

// `readers` has the attributes that read this one as their own, as their parent's and so on.
internal fn Stages.effects(self, attribute: Size, readers: Reads) -> Effects {
  proved require @is_sound()
  claim @reaches_just(attribute, result, readers)

  stage = @computing[attribute].stage
  var effects = Effects {}
  @add_readers(edit effects, stage, :own, readers.own)
  @add_readers(edit effects, stage, :parent, readers.children)
  @add_readers(edit effects, stage, :next, readers.previous)
  @add_readers(edit effects, stage, :children, readers.parent)
  effects
}

fn Stages.add_readers(self, edit effects: Effects, stage: Size, lane: Lane, readers: [Size]) {
  proved require @is_sound(), @can_apply(stage, effects)
  claim @can_apply(stage, effects)
  claim every other: Lane {
    every reader: Size {
      @reaches(stage, effects, other, reader)
        == (@reaches(stage, old effects, other, reader) or (other == lane and readers.has(reader)))
    }
  }

  marks = @marks(readers)
  for done, mark in marks {
    invariant every other: Lane {
      every reader: Size {
        @reaches(stage, effects, other, reader)
          == (@reaches(stage, old effects, other, reader)
            or (other == lane and @has_marked(marks[..done], reader)))
      }
    }

    @add_mark(edit effects, stage, lane, mark)
  }
}

fn Stages.add_mark(self, edit effects: Effects, stage: Size, lane: Lane, mark: Mark) {
  proved require @is_sound(), @can_apply(stage, effects), @fits(mark)
  claim @can_apply(stage, effects), @adds_just(stage, old effects, effects, lane, mark)

  visit = @visits[@stages[stage].visit]
  match lane {
    :own => @add_near_or_far(edit effects, stage, lane, mark, stage)
    :parent => @add_near_or_far(edit effects, stage, lane, mark, visit.descent.stage)
    :next => {
      @add_near_or_far(edit effects, stage, lane, mark, visit.first_stage)

      // This brings the walk to the next sibling, even if only a later stage has work for it.
      if @visit_of(mark) == @stages[stage].visit {
        going_on = Mark { stage: visit.first_stage, steps: @stages[visit.first_stage].going_on }
        @add_near_or_far(edit effects, stage, lane, going_on, visit.first_stage)
      }
    }
    :children => {
      Visit { first_stage, descent } = @visits[@visit_of(mark)]
      if descent.stage != stage {
        @add_far(edit effects, stage, :own, descent)
        @add_far(edit effects, stage, lane, mark)
      } else if mark.stage != first_stage {
        @add_below(edit effects, @visit_of(mark), 0)
        @add_far(edit effects, stage, lane, mark)
      } else {
        proof unite(mark.steps, @stages[first_stage].going_on)
        @add_below(edit effects, @visit_of(mark), mark.steps | @stages[first_stage].going_on)
      }
    }
  }
}

// `in_lane` is the stage whose steps the lane holds.
fn Stages.add_near_or_far(
  self,
  edit effects: Effects,
  stage: Size,
  lane: Lane,
  mark: Mark,
  in_lane: Size,
) {
  proved require @can_apply(stage, effects),
    @fits(mark),
    lane != :children,
    @is_in_lane(stage, lane, in_lane)
  claim @can_apply(stage, effects), @adds_just(stage, old effects, effects, lane, mark)

  if mark.stage == in_lane {
    proof unite_lanes(effects.near, lane.holding(mark.steps))
    effects.near |= lane.holding(mark.steps)
  } else {
    @add_far(edit effects, stage, lane, mark)
  }
}

fn Stages.add_far(self, edit effects: Effects, _stage: Size, lane: Lane, mark: Mark) {
  proved require @can_apply(_stage, effects), @fits(mark)
  claim @can_apply(_stage, effects), @adds_just(_stage, old effects, effects, lane, mark)

  effects.far.push((lane, mark))
}

// Adds the descent that gives a visit, and some steps of its first stage for the children.
fn Stages.add_below(self, edit effects: Effects, visit: Size, steps: Steps) {
  spec stage = @visit(visit).descent.stage
  spec mark = Mark { stage: @visit(visit).first_stage, steps }
  proved require @is_sound(), visit < @visits.size, @can_apply(stage, effects), @fits(mark)
  claim @can_apply(stage, effects), @adds_just(stage, old effects, effects, :children, mark)

  descent = Lane.own.holding(@visits[visit].descent.steps)
  proof unite_lanes(effects.below, descent)
  proof unite_lanes(effects.below | descent, Lane.children.holding(steps))
  effects.below = effects.below | descent | Lane.children.holding(steps)
}
