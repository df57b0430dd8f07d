test "a node keeps its slot and its generation, in a word too" (
  slot: Slot,
  generation: Generation,
) {
  node = node_in(slot, generation)
  expect slot_of(node) == slot and generation_of(node) == generation
  expect NodeWord.of(node).node() == node and NodeWord.of(node).slot() == slot
}
