// The due steps that a walk hasn't picked up yet, for each stage of each seat.

import ./seating { Seat }
import ./stages { Mark, Steps }

pub type Marks { stage_count: Size, rows: List<Steps> = [], marked_count: Size = 0 }
  claim @marked_count == @rows.count(steps => steps != 0)

pub fn Marks.new(stage_count: Size) -> Marks { Marks { stage_count } }

pub inline fn Marks.grow_to(edit self, seats: Size) { @rows.grow_to(seats * @stage_count, 0) }

pub inline fn Marks.add(edit self, seat: Seat, mark: Mark) {
  edit steps = @rows[seat * @stage_count + mark.stage]
  @marked_count += Int(steps == 0 and mark.steps != 0)
  steps |= mark.steps
}

pub inline fn Marks.take(edit self, seat: Seat, stage: Size) -> Steps {
  steps = replace(edit @rows[seat * @stage_count + stage], 0)
  @marked_count -= Int(steps != 0)
  steps
}

pub inline fn Marks.is_empty(self) -> Bool {
  claim result == @rows.all(steps => steps == 0)

  @marked_count == 0
}
