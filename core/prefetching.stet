// Starts to load what a walk will soon read, so that its cache misses overlap.
//
// None of this affects an answer. Near the end of a block it loads other nodes, which does no harm.

import ./nodes { Slot }
import ./seating { Seat, Seating }
import ./shape { Shape }
import ./values { Values }

// Loads a node and its parent, for a refresh after an edit to its data.
pub inline fn prefetch_around<Value: Owned + Copy, Data>(
  shape: Shape,
  values: Values<Value>,
  data_by_slot: [Data],
  slot: Slot,
) {
  seating = shape.seating

  // A parent was often added just before its children.
  seating.spots.prefetch(slot - 4)

  spot = seating.spots[slot]
  seating.blocks.prefetch(spot.block)
  seating.occupants.prefetch(spot.seat)
  values.prefetch(spot.seat - 1, 4)

  parent = shape.links[slot].parent else return
  data_by_slot.prefetch(parent)
  shape.links.prefetch(parent)
  above = seating.spots[parent]
  values.prefetch(above.seat - 1, 3)
  seating.blocks.prefetch(above.block)
  seating.occupants.prefetch(above.seat)
}

// Loads the next few siblings and their first children, as a change spreads down through them. Each
// load finds the address for the next, so those that come first reach furthest ahead.
pub inline fn prefetch_after<Value: Owned + Copy, Data>(
  seating: Seating,
  values: Values<Value>,
  data_by_slot: [Data],
  seat: Seat,
) {
  [_, next, second, _, fourth] = seating.occupants.slice(seat, seat + 5) else return
  seating.occupants.prefetch(seat + 12)

  seating.blocks.prefetch(fourth.children)
  values.prefetch(seat + 4, 1)
  data_by_slot.prefetch(fourth.word.slot())

  start = seating.blocks[second.children].start
  seating.occupants.prefetch(start)
  seating.occupants.prefetch(start + 3)
  values.prefetch(start, 5)

  // Siblings that were added together have consecutive slots.
  first_child = seating.occupants[seating.blocks[next.children].start].word.slot()
  for i in 0..4 { data_by_slot.prefetch(first_child + i) }
}
