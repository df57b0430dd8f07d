// The due steps that a walk hasn't picked up yet, for each stage of each seat.

import ./seating { Seat }
import ./stages { Mark, Steps, is_union, unite }

pub type Marks { pub readonly stage_count: Size, rows: List<Steps> = [], marked_count: Size = 0 }
  claim @marked_count == @rows.count(steps => steps != 0)

pub fn Marks.new(stage_count: Size) -> Marks {
  claim result.stage_count == stage_count, result.is_empty()

  Marks { stage_count }
}

pub inline fn Marks.grow_to(edit self, seats: Size) {
  claim every seat: Seat {
    every stage: Size { @at(seat, stage) == (old self).at(seat, stage) }
  }

  @rows.grow_to(seats * @stage_count, 0)
}

internal inline fn Marks.add(edit self, seat: Seat, mark: Mark) {
  proved require mark.stage < @stage_count
  claim is_union(@at(seat, mark.stage), (old self).at(seat, mark.stage), mark.steps)
  claim @differs_only_at(old self, seat, mark.stage)

  proof unite(@at(seat, mark.stage), mark.steps)
  edit steps = @rows[seat * @stage_count + mark.stage]
  @marked_count += Int(steps == 0 and mark.steps != 0)
  steps |= mark.steps
}

internal inline fn Marks.take(edit self, seat: Seat, stage: Size) -> Steps {
  proved require stage < @stage_count
  claim result == (old self).at(seat, stage),
    @at(seat, stage) == 0,
    @differs_only_at(old self, seat, stage)

  steps = replace(edit @rows[seat * @stage_count + stage], 0)
  @marked_count -= Int(steps != 0)
  steps
}

pub inline fn Marks.is_empty(self) -> Bool {
  claim result == @rows.all(steps => steps == 0)
  claim if result {
    every seat: Seat {
      every stage: Size { @at(seat, stage) == 0 }
    }
  }

  @marked_count == 0
}

pub spec fn Marks.at(self, seat: Seat, stage: Size) -> Steps {
  opaque
  if stage < @stage_count { @rows.get(seat * @stage_count + stage) else 0 } else { 0 }
}

pub spec fn Marks.differs_only_at(self, was: Marks, changed: Seat, changed_stage: Size) -> Bool {
  every seat: Seat {
    every stage: Size {
      (seat == changed and stage == changed_stage) or @at(seat, stage) == was.at(seat, stage)
    }
  }
}
