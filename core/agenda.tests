import ./order { Reads }
import ./shape { Place }

const depth: Size = 0
const offset: Size = 1
const size: Size = 2

// Returns a root whose children are 3, 1 and 2 in that order, where 1 has the child 4.
fn sample() -> (Shape, Agenda) {
  var shape = Shape.new()
  top = shape.node(root)
  middle = shape.node(shape.insert(shape.gap_at(:last_in(top)), _ => {}))
  for place in [:last_in(top), :first_in(top), Place.last_in(middle)] {
    _ = shape.insert(shape.gap_at(place), _ => {})
  }

  reads = [Reads { parent: [depth] }, Reads { previous: [offset] }, Reads { children: [size] }]
  var agenda = Agenda.new(Plan.new(reads))
  agenda.grow_to(shape.links.size)
  (shape, agenda)
}

fn drain(edit agenda: Agenda, shape: Shape) -> List<Slot> {
  var slots = List<Slot>()
  while agenda.first(shape) is some(cell) {
    slots.push(cell.slot)
    agenda.unmark(cell)
  }

  slots
}

test "values that flow down come parents first, and those that flow up come children first" {
  var (shape, agenda) = sample()
  for slot in 0..5 { agenda.mark(shape, Cell { slot, attribute: depth }) }
  expect drain(edit agenda, shape) == [0, 3, 1, 4, 2]
  for slot in 0..5 { agenda.mark(shape, Cell { slot, attribute: size }) }
  expect drain(edit agenda, shape) == [3, 4, 1, 2, 0]
}

test "a value that's marked twice comes once" {
  var (shape, agenda) = sample()
  for _ in 0..2 { agenda.mark(shape, Cell { slot: 4, attribute: size }) }
  expect drain(edit agenda, shape) == [4]
  expect drain(edit agenda, shape) == []
}

test "a sibling that's marked during a walk comes before the later ones" {
  var (shape, agenda) = sample()
  for slot in [2, 3] { agenda.mark(shape, Cell { slot, attribute: offset }) }
  cell = try agenda.first(shape)
  expect cell.slot == 3
  agenda.unmark(cell)
  agenda.mark(shape, Cell { slot: 1, attribute: offset })
  expect drain(edit agenda, shape) == [1, 2]
}

test "a restart keeps a sibling that was waiting for a node that has since moved" {
  var (shape, agenda) = sample()
  agenda.mark(shape, Cell { slot: 3, attribute: offset })
  expect agenda.first(shape)?.slot == 3
  agenda.mark(shape, Cell { slot: 1, attribute: offset })
  shape.move(3, shape.gap_for_move(3, :last_in(shape.node(2))), _ => {})
  agenda.restart(shape)
  expect drain(edit agenda, shape) == [1, 3]
}
