import sim
import tasks
import ./order { Reads }
import ./plan { Plan }
import ./shape { Place }

const depth: Size = 0
const offset: Size = 1
const size: Size = 2

type Sample { shape: Shape, agenda: Agenda }

fn Sample.new(take shape: Shape) -> Sample {
  reads = [Reads { parent: [depth] }, Reads { previous: [offset] }, Reads { children: [size] }]
  var agenda = Agenda.new(Stages.new(Plan.new(reads)))
  agenda.grow_to(shape.seating)
  Sample { shape, agenda }
}

// Returns a root whose children are 3, 1 and 2 in that order, where 1 has the child 4.
fn small() -> Sample {
  var shape = Shape.new()
  top = shape.node(root)
  middle = shape.node(shape.insert(shape.gap_at(:last_in(top))))
  for place in [:last_in(top), :first_in(top), Place.last_in(middle)] {
    _ = shape.insert(shape.gap_at(place))
  }

  Sample.new(shape)
}

// Returns a root whose children are 1 to 300 in order, with 64 to a block.
fn wide() -> Sample {
  var shape = Shape.new()
  for _ in 0..300 { _ = shape.insert(shape.gap_at(:last_in(shape.node(root)))) }

  Sample.new(shape)
}

fn Sample.mark(edit self, slots: [Slot], attribute: Size) {
  for slot in slots {
    @agenda.mark(@shape, slot, @agenda.stages.marks([attribute]))
  }
}

// Walks to the end, and returns the nodes that computed a value. At the nodes in `changing`, that
// makes the next sibling's offset due.
fn Sample.drain(edit self, changing: [Slot] = []) -> List<Slot> {
  var slots = List<Slot>()
  while @agenda.next(@shape) is some(step) {
    if @agenda.stages.steps[step] is not :compute(_) {
      @agenda.turn(@shape, step)
      continue
    }

    slot = @agenda.walk.word.slot()
    slots.push(slot)
    previous = @shape.previous(slot).map(each => @shape.seat(each)) else no_seat
    expect @agenda.walk.previous_row == previous * 3
    if changing.has(slot) {
      @agenda.mark_readers(@shape, @agenda.stages.effects(offset, Reads { previous: [offset] }))
    }
  }

  expect @agenda.is_empty()
  expect @agenda.queues.all(queue => queue.due == 0 and queue.first_waiting == no_block)
  slots
}

test "values that flow down come parents first, and those that flow up come children first" {
  var sample = small()
  sample.mark([0, 1, 2, 3, 4], depth)
  expect sample.drain() == [0, 3, 1, 4, 2]
  sample.mark([0, 1, 2, 3, 4], size)
  expect sample.drain() == [3, 4, 1, 2, 0]
}

test "a value that's marked twice comes once" {
  var sample = small()
  sample.mark([4, 4], size)
  expect sample.drain() == [4]
  expect sample.drain() == []
}

test "a sibling that's marked during a walk comes before the later ones" {
  var sample = small()
  sample.mark([2, 3], offset)
  expect sample.drain([3]) == [3, 1, 2]
}

test "a waiting block is skipped if steps were handed on to it before its turn" {
  var sample = wide()
  sample.mark([64, 128, 130, 300], offset)
  expect sample.drain([64, 128]) == [64, 65, 128, 129, 130, 300]

  // Splitting the first block puts its second half, from 33 on, after all the other seats.
  var shape = copy sample.shape
  _ = shape.insert(shape.gap_at(:first_in(shape.node(root))))
  sample = Sample.new(shape)
  sample.mark([32, 40, 200], offset)
  expect sample.drain([32]) == [32, 33, 40, 200]
}

test "siblings in different blocks come in order, and once each" {
  var sample = wide()
  sample.mark([300, 64, 66, 1, 200, 128], offset)
  expect sample.drain([64, 128, 300]) == [1, 64, 65, 66, 128, 129, 200, 300]
}

test "a walk that starts at a lone node goes on to its siblings, and queues none of its ancestors" {
  var sample = small()
  sample.agenda.mark_only(sample.shape, 3, sample.agenda.stages.marks([depth, offset]))
  expect sample.agenda.queue_count == 0
  expect sample.drain([3]) == [3, 3, 1]
}

test "a walk keeps nothing for the ancestors that it only passes through" {
  var sample = small()
  sample.mark([4], size)
  while sample.agenda.next(sample.shape) is some(step) and sample.agenda.walk.word.slot() != 4 {
    sample.agenda.turn(sample.shape, step)
  }

  expect sample.agenda.walk.word.slot() == 4 and sample.agenda.outer_walks.is_empty()
}

test "a walk that misses a marked step is a panic" {
  sim.allow_panics(1)
  expect tasks.isolated(() => {
    var sample = small()
    sample.agenda.marks.add(sample.shape.seat(4), sample.agenda.stages.computing[size])
    _ = sample.agenda.next(sample.shape)
  }) fails tasks.StopReport { .. }
}

test "a walk that had to climb to the root doesn't make the next one climb" {
  var sample = small()
  sample.agenda.must_climb = true
  sample.agenda.mark_only(sample.shape, 4, sample.agenda.stages.marks([depth]))
  expect sample.drain() == [4] and not sample.agenda.must_climb
}
