import random
import ./nodes { slot_of }

test "a heap gives the earliest of its siblings, as they come, go and move" (seed: Int) {
  var rng = random.new(seed), shape = Shape.new(), heaps = Heaps.new(2), members = Set<Slot>()
  top = shape.node(root)

  // That's several blocks of siblings, whose seats aren't in order.
  count = 200
  for _ in 0..count { _ = shape.insert(shape.gap_at(:first_in(top))) }
  heaps.grow_to(count + 1)
  for _ in 0..300 {
    var slot = Slot(rng.between(1, count))
    if rng.chance(0.2) and heaps.earliest(root, 1) is some(earliest) { slot = earliest }
    if members.swap_remove(slot) {
      heaps.remove(shape, slot, 1)
    } else {
      shape.move(slot, shape.gap_for_move(slot, :after(shape.node(Slot(rng.between(1, count))))))
      members.add(slot)
      heaps.add(shape, slot, 1)
    }

    siblings = shape.children(root).map(node => slot_of(node))
    expect heaps.earliest(root, 1) == siblings.first_where(each => members.has(each))
  }

  expect heaps.earliest(root, 0) is none
  for slot in members { heaps.remove(shape, slot, 1) }
  expect heaps.links.all(links => links == Links {})
}
