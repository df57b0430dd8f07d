// What proofs know of steps and stages.

part of stages

pub spec fn Stages.stage(self, stage: Int) -> Stage {
  @stages.get(stage) else Stage { visit: 0, first_step: 0 }
}

pub spec fn Stages.visit(self, visit: Int) -> Visit {
  @visits.get(visit) else Visit { first_stage: 0, descent: Mark { stage: 0, steps: 0 } }
}

pub spec fn Stages.size_of(self, stage: Int) -> Int {
  (@stages.get(stage + 1)?.first_step else @steps.size) - @stage(stage).first_step
}

pub spec fn bit(position: Int) -> Steps {
  opaque
  if 0 <= position < lane_bits { u16(1 << position) } else { 0 }
}

spec fn Stages.mark_at(self, stage: Int, step: Int) -> Mark {
  Mark { stage: Size.of(stage) else 0, steps: bit(step - @stage(stage).first_step) }
}

// A mark has just one step, which is this one.
pub spec fn Stages.is_step(self, mark: Mark, step: Step) -> Bool {
  position = position_of(mark.steps)
  mark.stage < @stages.size
    and 0 <= position < @size_of(mark.stage)
    and mark.steps == bit(position)
    and @steps.get(@stage(mark.stage).first_step + position) == step
}

pub spec fn position_of(steps: Steps) -> Int {
  opaque
  steps.trailing_zeros()
}

proof fn bit_has_its_position(position: Int) {
  about bit(position)
  claim if 0 <= position < lane_bits {
    position_of(bit(position)) == position and bit(position) != 0
  }
}

// The steps are cut into stages that fit a lane, and each one is where its mark says.
spec fn Stages.is_cut(self, descents: [Mark]) -> Bool {
  (every number, stage in @stages {
    0 <= @size_of(number) <= lane_bits - Int(number == @stages.size - 1)
      and stage.first_step + @size_of(number) <= @steps.size
      and (stage.going_on == 0
        or (number + 1 < @stages.size
          and @is_step(Mark { stage: number, steps: stage.going_on }, :go_on(number + 1))))
  })
    and (every number, stage in @stages {
      every index, step in @steps {
        if stage.first_step <= index < stage.first_step + @size_of(number) {
          match step {
            :compute(attribute) => @computing.get(attribute) == @mark_at(number, index)
            :descend(visit) => descents.get(visit) == @mark_at(number, index)
            :go_on(next) => next == number + 1
              and @stages.get(next)?.visit == stage.visit
              and index == stage.first_step + @size_of(number) - 1
          }
        }
      }
    })
    and (every attribute, mark in @computing { @is_step(mark, :compute(attribute)) })
    and (every visit, mark in descents { @is_step(mark, :descend(visit)) })
    and every later in 0..descents.size {
      every visit in 0..later { descents[visit].stage < descents[later].stage }
    }
}

spec fn Stages.starts_visits(self, first_stages: [Size]) -> Bool {
  (every stage in @stages { stage.visit < first_stages.size })
    and every visit, first in first_stages { @stages.get(first)?.visit == visit }
}

spec fn Stages.is_laid_out(self) -> Bool {
  opaque
  @is_cut(@visits.map(visit => visit.descent))
    and @starts_visits(@visits.map(visit => visit.first_stage))
}

// ## What a walk relies on

pub spec fn overlaps(steps: Steps, others: Steps) -> Bool {
  opaque
  steps & others != 0
}

spec fn is_within(steps: Steps, count: Int) -> Bool {
  opaque
  steps == 0 or (0 <= count <= lane_bits and steps < 1 << count)
}

// A mark has the step that computes an attribute.
pub spec fn Stages.includes(self, mark: Mark, attribute: Size) -> Bool {
  @computing.get(attribute) is some(own)
    and own.stage == mark.stage
    and overlaps(mark.steps, own.steps)
}

// A mark has only steps that its stage has.
pub spec fn Stages.fits(self, mark: Mark) -> Bool {
  mark.stage < @stages.size and is_within(mark.steps, @size_of(mark.stage))
}

pub spec fn Stages.only_turns(self, mark: Mark) -> Bool {
  @fits(mark) and every attribute: Size { not @includes(mark, attribute) }
}

pub spec fn Stages.has_marked(self, marks: [Mark], attribute: Size) -> Bool {
  any mark in marks { @includes(mark, attribute) }
}

pub spec fn Stages.all_fit(self, marks: [Mark]) -> Bool {
  every mark in marks { @fits(mark) }
}

// Some marks compute these attributes and no others.
pub spec fn Stages.marks_just(self, marks: [Mark], attributes: [Size]) -> Bool {
  @all_fit(marks)
    and every attribute: Size { @has_marked(marks, attribute) == attributes.has(attribute) }
}

pub spec fn Stages.is_sound(self) -> Bool {
  @is_laid_out()
    and (every number, stage in @stages {
      stage.visit < @visits.size and @only_turns(Mark { stage: number, steps: stage.going_on })
    })
    and (every number, visit in @visits {
      @stages.get(visit.first_stage)?.visit == number
        and @only_turns(visit.descent)
        and overlaps(visit.descent.steps, visit.descent.steps)
        and every other, each in @visits {
          other == number or each.descent.stage != visit.descent.stage
        }
    })
    and every attribute, mark in @computing {
      @fits(mark) and every other: Size { @includes(mark, other) == (other == attribute) }
    }
}

// A step is one of a stage's, and the stage ends with it if it goes on to another.
pub spec fn Stages.can_take(self, stage: Size, step: Int, rest: Steps) -> Bool {
  match @steps.get(step) {
    some(:compute(attribute)) => @computing.get(attribute)?.stage == stage
    some(:descend(visit)) => @visits.get(visit)?.descent.stage == stage
    some(:go_on(next)) => @stages.get(next)?.visit == @stage(stage).visit and rest == 0
    none => false
  }
}

// ## Lemmas

pub spec fn is_union(both: Steps, first: Steps, second: Steps) -> Bool {
  (first != 0 or both == second)
    and (second != 0 or both == first)
    and (every others: Steps {
      overlaps(both, others) == (overlaps(first, others) or overlaps(second, others))
    })
    and every count: Int {
      if is_within(first, count) and is_within(second, count) { is_within(both, count) }
    }
}

pub proof fn unite(first: Steps, second: Steps) { claim is_union(first | second, first, second) }

proof fn no_steps_overlap_none(steps: Steps, others: Steps) {
  about overlaps(steps, others)
  claim if steps == 0 { not overlaps(steps, others) }
}

proof fn no_steps_are_within_any(steps: Steps, count: Int) {
  about is_within(steps, count)
  claim if steps == 0 { is_within(steps, count) }
}

proof fn steps_are_apart(stages: Stages, mark: Mark, step: Step) {
  require stages.is_laid_out(), stages.is_step(mark, step)
  claim stages.fits(mark), overlaps(mark.steps, mark.steps)
  claim every attribute: Size {
    stages.includes(mark, attribute) == (step == :compute(attribute))
  }

  position = position_of(mark.steps)
  prove every other in 0..lane_bits { overlaps(bit(position), bit(other)) == (position == other) }
}

proof fn cut_is_sound(stages: Stages) {
  require stages.is_cut(stages.visits.map(visit => visit.descent))
  require stages.starts_visits(stages.visits.map(visit => visit.first_stage))
  claim stages.is_sound()

  prove every number, stage in stages.stages {
    stages.only_turns(Mark { stage: number, steps: stage.going_on })
  } by {
    if stage.going_on != 0 {
      steps_are_apart(stages, Mark { stage: number, steps: stage.going_on }, :go_on(number + 1))
    }
  }

  prove every number, visit in stages.visits {
    stages.only_turns(visit.descent) and overlaps(visit.descent.steps, visit.descent.steps)
  } by {
    steps_are_apart(stages, visit.descent, :descend(number))
  }

  prove every attribute, mark in stages.computing {
    stages.fits(mark) and every other: Size { stages.includes(mark, other) == (other == attribute) }
  } by {
    steps_are_apart(stages, mark, :compute(attribute))
  }
}

pub spec fn without_first(steps: Steps) -> Steps {
  opaque
  if steps == 0 { 0 } else { steps & u16(steps - 1) }
}

proof fn first_bit_comes_off(steps: Steps, count: Int) {
  spec position = position_of(steps)

  require steps != 0, is_within(steps, count)

  claim 0 <= position < count <= lane_bits, is_within(without_first(steps), count)
  claim steps == bit(position) | without_first(steps)
  claim if position == count - 1 { without_first(steps) == 0 }
}

// Taking the first of some due steps leaves all the others due.
pub proof fn first_step_comes_off(stages: Stages, due: Mark) {
  spec step = stages.stage(due.stage).first_step + position_of(due.steps)
  spec rest = Mark { ..due, steps: without_first(due.steps) }

  require stages.is_sound(), stages.fits(due), due.steps != 0

  claim stages.fits(rest), stages.can_take(due.stage, step, rest.steps)
  claim every attribute: Size {
    stages.includes(due, attribute)
      == (stages.includes(rest, attribute) or stages.steps.get(step) == Step.compute(attribute))
  }

  claim every number, visit in stages.visits {
    if visit.descent.stage == due.stage and overlaps(due.steps, visit.descent.steps) {
      overlaps(rest.steps, visit.descent.steps) or stages.steps.get(step) == Step.descend(number)
    }
  }

  position = position_of(due.steps)
  first_bit_comes_off(due.steps, stages.size_of(due.stage))
  bit_is_a_step(stages, due.stage, position)
  unite(bit(position), rest.steps)
}

proof fn bit_is_a_step(stages: Stages, stage: Size, position: Int) {
  spec step = stages.stage(stage).first_step + position
  spec mark = Mark { stage, steps: bit(position) }

  require stages.is_laid_out(), stage < stages.stages.size, 0 <= position < stages.size_of(stage)

  claim stages.can_take(stage, step, if position == stages.size_of(stage) - 1 { 0 } else { 1 })
  claim every attribute: Size {
    stages.includes(mark, attribute) == (stages.steps.get(step) == Step.compute(attribute))
  }

  claim every number, visit in stages.visits {
    if visit.descent.stage == stage and overlaps(mark.steps, visit.descent.steps) {
      stages.steps.get(step) == Step.descend(number)
    }
  }

  steps_are_apart(stages, mark, stages.steps[step])
  prove every other in 0..lane_bits { overlaps(bit(position), bit(other)) == (position == other) }
}
