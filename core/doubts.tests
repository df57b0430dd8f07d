import random

test "edits that keep making new patterns don't keep taking more memory" {
  // What these need depends on the exact depths and positions of the nodes.
  reads = List.filled_by(24, reader => match reader % 3 {
    _ if reader < 2 => Reads {}
    0 => Reads { previous: [reader - 1], children: [reader - 2] }
    1 => Reads { parent: [reader - 1], previous: [reader - 2] }
    else => Reads { children: [reader - 1], parent: [reader - 2] }
  })

  var rng = random.new(1), shape = Shape.new()
  for slot in 1..40 {
    _ = shape.insert(shape.gap_at(:last_in(shape.node(Slot(slot / 3)))))
  }

  var debts = Debts.new(reads.size, proof_only(reads)), drops = 0
  debts.grow_to(40)
  debts.expire_checks()
  var doubts = Doubts.new(shape, reads)
  for _ in 0..1000 {
    (slot, parent) = (Slot(rng.between(1, 39)), Slot(rng.below(12)))
    gap = shape.gap_for_move(slot, :last_in(shape.node(parent))) catch _ { continue }
    doubts.note_opening(shape, gap)
    doubts.note_leaving(shape, slot)
    shape.move(slot, gap)
    doubts.note_arrived(shape, slot)
    before = doubts.patterns.work_done()
    doubts.update_reshaped(shape, debts)
    drops += Int(doubts.patterns.work_done() < before)
    expect doubts.patterns.work_done() <= 41 + spare_patterns
  }

  expect drops > 0
  var fresh = Doubts.new(shape, reads)
  for slot in 0..40 {
    fresh.ensure_explored(shape, debts, slot)
    doubts.ensure_explored(shape, debts, slot)
  }

  for slot in 0..40 {
    expect doubts.patterns.get(doubts.at(slot).pattern)
      == fresh.patterns.get(fresh.at(slot).pattern)
  }
}
