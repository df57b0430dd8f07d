// Cuts a plan's visits into stages, whose steps are few enough to be the bits of a small number.
//
// A walk keeps the steps that are due in one word, which has a lane of bits for the node that it's
// at and one for each neighbor. So when a value changes, a single `|` usually marks all that read
// it. Most plans have one stage for each visit, and many have only one visit.

import ./order { Reads }
import ./plan { Plan }

part proofs/stages

pub const lane_bits = 16

// Some of one stage's steps, with a bit for each.
pub type Steps = u16

// Whose steps each lane holds, from the lowest bits up. They're steps of the node's current stage,
// of the next sibling's first stage in this visit, of the children's first stage in the visit that
// this stage gives them, and of the parent's stage that gave this visit.
pub type Lane = own | next | children | parent

pub inline fn Lane.holding(self, steps: Steps) -> u64 { u64(steps) << (lane_bits * Int(self)) }

pub inline fn Lane.steps_in(self, lanes: u64) -> Steps {
  u16.wrap(lanes >> (lane_bits * Int(self)))
}

pub type Step = compute(Size) | descend(Size) | go_on(Size)

// A stage has at most one descent. Unless it ends its visit, its last step goes on to the next
// stage, and is always taken. `going_on` has that step, if there is one.
pub data Stage { visit: Size, first_step: Size, going_on: Steps = 0 }

pub data Mark { stage: Size, steps: Steps }

// `descent` is the step by which a parent gives this visit to its children.
pub data Visit { first_stage: Size, descent: Mark }

// What a change to an attribute makes due: some steps that the lanes can hold, and any others.
// `below` only applies to a node that has children.
pub data Effects { near: u64 = 0, below: u64 = 0, far: List<(Lane, Mark)> = [] }

pub type Stages {
  // The steps of every stage, in order.
  pub readonly steps: List<Step> = [],
  pub readonly stages: List<Stage> = [],
  pub readonly visits: List<Visit> = [],
  // The step that computes each attribute.
  pub readonly computing: List<Mark> = [],
}

pub fn Stages.new(planned: Plan) -> Stages {
  claim result.is_sound()

  var cut = Stages {}, first_stages = List<Size>(), descents = List<Mark>()
  for visit, steps in planned.steps {
    invariant cut.is_cut(descents), cut.starts_visits(first_stages), first_stages.size == visit

    first_stages.push(cut.stages.size)
    cut.start_stage(visit, proof_only(descents))
    for step in steps {
      invariant cut.is_cut(descents),
        cut.starts_visits(first_stages),
        first_stages.size == visit + 1
      invariant cut.stages.last()?.visit == visit

      cut.add_to_visit(step, edit descents)
    }
  }

  if descents.size != first_stages.size { panic("a plan has a descent for each visit") }
  cut.visits = List.filled_by(descents.size, visit => Visit {
    first_stage: first_stages[visit],
    descent: descents[visit],
  })

  cut
}

fn Stages.start_stage(edit self, visit: Size, _descents: ProofOnly<List<Mark>>) {
  proved require @is_cut(_descents)
  claim @is_cut(_descents), @stages == old @stages + [Stage { visit, first_step: @steps.size }]

  @stages.push(Stage { visit, first_step: @steps.size })
}

// Adds a step to the last stage, or to a new one if that can't take it.
fn Stages.add_to_visit(edit self, step: plan.Step, edit descents: List<Mark>) {
  proved require @is_cut(descents), @stages.size > 0
  claim @is_cut(descents), @stages.size >= old @stages.size
  claim every stage in 0..@stages.size {
    @stage(stage).visit == (old self).stage(min(stage, old @stages.size - 1)).visit
  }

  last = @stages.size - 1
  is_full = @steps.size - @stages[last].first_step == lane_bits - 1
  if is_full or (step is :descend(_) and descents.last()?.stage == last) {
    going_on = @add(:go_on(last + 1)).steps
    @stages[last].going_on = going_on
    @stages.push(Stage { visit: @stages[last].visit, first_step: @steps.size })
  }

  prove @is_cut(descents)
  match step {
    :compute(attribute) if attribute == @computing.size =>
      @computing.push(@add(:compute(attribute)))
    :descend(visit) if visit == descents.size => descents.push(@add(:descend(visit)))
    else => panic("a plan has its attributes and its descents in order")
  }
}

// Adds a step to the last stage.
fn Stages.add(edit self, step: Step) -> Mark {
  claim @steps == old @steps + [step], result == @mark_at(@stages.size - 1, old @steps.size)

  stage = @stages.size - 1
  @steps.push(step)
  Mark { stage, steps: u16(1) << (@steps.size - 1 - @stages[stage].first_step) }
}

pub fn Stages.visit_of(self, mark: Mark) -> Size { @stages[mark.stage].visit }

// Returns the steps that compute some attributes, which have to be in order, with a mark per stage.
pub fn Stages.marks(self, attributes: [Size]) -> List<Mark> {
  var marks = List<Mark>()
  for attribute in attributes {
    mark = @computing[attribute]
    if edit marks.last() is some(last) and last.stage == mark.stage {
      last.steps |= mark.steps
    } else {
      marks.push(mark)
    }
  }

  marks
}

// `readers` has the attributes that read this one as their own, as their parent's and so on.
pub fn Stages.effects(self, attribute: Size, readers: Reads) -> Effects {
  stage = @computing[attribute].stage
  visit = @visits[@stages[stage].visit]
  var effects = Effects {}
  for mark in @marks(readers.own) { effects.add(:own, mark, mark.stage == stage) }
  for mark in @marks(readers.children) {
    effects.add(:parent, mark, mark.stage == visit.descent.stage)
  }

  for mark in @marks(readers.previous) {
    effects.add(:next, mark, mark.stage == visit.first_stage)

    // This brings the walk to the next sibling, even if only a later stage has work for it.
    if @visit_of(mark) == @stages[stage].visit {
      effects.near |= Lane.next.holding(@stages[visit.first_stage].going_on)
    }
  }

  for mark in @marks(readers.parent) {
    Visit { first_stage, descent } = @visits[@visit_of(mark)]
    if descent.stage == stage {
      effects.below |= Lane.own.holding(descent.steps)
    } else {
      effects.far.push((:own, descent))
    }

    if descent.stage == stage and mark.stage == first_stage {
      effects.below |= Lane.children.holding(mark.steps | @stages[first_stage].going_on)
    } else {
      effects.far.push((:children, mark))
    }
  }

  effects
}

fn Effects.add(edit self, lane: Lane, mark: Mark, is_near: Bool) {
  if is_near { @near |= lane.holding(mark.steps) } else { @far.push((lane, mark)) }
}
