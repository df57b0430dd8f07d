// What proofs know of steps, stages and lanes.

part of stages

pub spec fn Stages.stage(self, stage: Int) -> Stage {
  @stages.get(stage) else Stage { visit: 0, first_step: 0 }
}

pub spec fn Stages.visit(self, visit: Int) -> Visit {
  @visits.get(visit) else Visit { first_stage: 0, descent: Mark { stage: 0, steps: 0 } }
}

pub spec fn Stages.size_of(self, stage: Int) -> Int {
  (@stages.get(stage + 1)?.first_step else @steps.size) - @stage(stage).first_step
}

pub spec fn bit(position: Int) -> Steps {
  opaque
  if 0 <= position < lane_bits { u16(1 << position) } else { 0 }
}

spec fn Stages.mark_at(self, stage: Int, step: Int) -> Mark {
  Mark { stage: Size.of(stage) else 0, steps: bit(step - @stage(stage).first_step) }
}

// A mark has just one step, which is this one.
pub spec fn Stages.is_step(self, mark: Mark, step: Step) -> Bool {
  position = position_of(mark.steps)
  mark.stage < @stages.size
    and 0 <= position < @size_of(mark.stage)
    and mark.steps == bit(position)
    and @steps.get(@stage(mark.stage).first_step + position) == step
}

pub spec fn position_of(steps: Steps) -> Int {
  opaque
  steps.trailing_zeros()
}

proof fn bit_has_its_position(position: Int) {
  about bit(position)
  claim if 0 <= position < lane_bits {
    position_of(bit(position)) == position and bit(position) != 0
  }
}

// The steps are cut into stages that fit a lane, and each one is where its mark says.
spec fn Stages.is_cut(self, descents: [Mark]) -> Bool {
  (every number, stage in @stages {
    0 <= @size_of(number) <= lane_bits - Int(number == @stages.size - 1)
      and stage.first_step + @size_of(number) <= @steps.size
      and (stage.going_on == 0
        or (number + 1 < @stages.size
          and @is_step(Mark { stage: number, steps: stage.going_on }, :go_on(number + 1))))
  })
    and (every number, stage in @stages {
      every index, step in @steps {
        if stage.first_step <= index < stage.first_step + @size_of(number) {
          match step {
            :compute(attribute) => @computing.get(attribute) == @mark_at(number, index)
            :descend(visit) => descents.get(visit) == @mark_at(number, index)
            :go_on(next) => next == number + 1
              and @stages.get(next)?.visit == stage.visit
              and index == stage.first_step + @size_of(number) - 1
          }
        }
      }
    })
    and (every attribute, mark in @computing { @is_step(mark, :compute(attribute)) })
    and (every visit, mark in descents { @is_step(mark, :descend(visit)) })
    and every later in 0..descents.size {
      every visit in 0..later { descents[visit].stage < descents[later].stage }
    }
}

spec fn Stages.starts_visits(self, first_stages: [Size]) -> Bool {
  (every stage in @stages { stage.visit < first_stages.size })
    and every visit, first in first_stages { @stages.get(first)?.visit == visit }
}

pub spec fn Stages.is_sound(self) -> Bool {
  @is_cut(@visits.map(visit => visit.descent))
    and @starts_visits(@visits.map(visit => visit.first_stage))
}
