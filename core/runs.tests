import random

fn Runs.depth(self, leader: Slot) -> Int {
  if leader == nobody { return 0 }
  1 + max(@depth(@links[leader].earlier), @depth(@links[leader].later))
}

test "the touched runs are enough to keep a list of each run's siblings" (seed: Int) {
  var rng = random.new(seed), runs = Runs.new(), siblings = List<Slot>()
  count = 40
  runs.grow_to(count + 1)
  var members = List.filled(count + 1, List<Slot>())
  for _ in 0..200 {
    slot = Slot(rng.between(1, count))
    if siblings.find(slot) is some(position) {
      runs.remove(root, siblings.remove(position))
    } else {
      position = rng.below(siblings.size + 1)
      previous = siblings.get(position - 1) else nobody
      expect runs.last_where(root, each => siblings[..position].has(each)) == previous
      runs.add(root, slot, previous)
      siblings.insert(position, slot)
    }

    if rng.chance(0.7) { continue }
    var done: Slot? = none
    while runs.next_touched(root, done) is some(leader) {
      Links { earlier, later, .. } = runs.links[leader]
      members[leader] = members[earlier] + [leader] + members[later]
      done = leader
    }

    expect members[runs.links[root].children] == siblings
    expect runs.links.all(links => not links.is_touched)
  }
}

test "children that are added in order are in few runs" {
  var runs = Runs.new()
  runs.grow_to(10_001)
  is_reversed = each(false, true)
  for slot in 1..=10_000 {
    runs.add(root, slot, if is_reversed { nobody } else { slot - 1 })
  }

  expect runs.depth(runs.links[root].children) < 45
}
