import random

fn Spans.depth(self, leader: Slot) -> Int {
  if leader == no_leader { return 0 }
  1 + max(@depth(@links[leader].earlier), @depth(@links[leader].later))
}

test "the touched spans are enough to keep a list of each span's siblings" (seed: Int) {
  var rng = random.new(seed), spans = Spans.new(), siblings = List<Slot>()
  count = 40
  spans.grow_to(count + 1)
  var members = List.filled(count + 1, List<Slot>())
  for _ in 0..200 {
    slot = Slot(rng.between(1, count))
    if siblings.find(slot) is some(position) {
      spans.remove(root, siblings.remove(position))
    } else {
      position = rng.below(siblings.size + 1)
      previous = siblings.get(position - 1) else no_leader
      expect spans.last_where(root, each => siblings[..position].has(each)) == previous
      spans.add(root, slot, previous)
      siblings.insert(position, slot)
    }

    if rng.chance(0.7) { continue }
    var done: Slot? = none
    while spans.next_touched(root, done) is some(leader) {
      SpanLinks { earlier, later, .. } = spans.links[leader]
      members[leader] = members[earlier] + [leader] + members[later]
      done = leader
    }

    expect members[spans.links[root].children] == siblings
    expect spans.links.all(links => not links.is_touched)
  }
}

test "children that are added in order are in few spans" {
  var spans = Spans.new()
  spans.grow_to(10_001)
  is_reversed = each(false, true)
  for slot in 1..=10_000 {
    spans.add(root, slot, if is_reversed { no_leader } else { slot - 1 })
  }

  expect spans.depth(spans.links[root].children) < 45
}
