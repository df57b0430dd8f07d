import random
import ./nodes { node_in, root }

// The root's children, as a seating and as a plain list, with a value for each seat.
type Sample {
  seating: Seating = Seating.new(),
  children: List<Slot> = [],
  values: Map<Seat, Slot> = Map(),
}

fn Sample.follow_shifts(edit self) {
  for shift in @seating.shifts {
    moved = List.filled_by(shift.count, i => @values.swap_remove(shift.from + i))
    if shift.to == no_seat { continue }
    for i, value in moved {
      expect not @values.has(shift.to + i)
      @values[shift.to + i] = value else panic("only taken seats are shifted")
    }
  }
}

fn Sample.add(edit self, position: Int) {
  slot = Slot(@seating.spots.size)
  @seating.insert(NodeWord.of(node_in(slot, 0)), root, @children.get(position - 1))
  @follow_shifts()
  @children.insert(position, slot)
  expect not @values.has(@seating.spots[slot].seat)
  @values[@seating.spots[slot].seat] = slot
}

fn Sample.remove(edit self, position: Int) {
  slot = @children.remove(position)
  expect @seating.remove(slot, root) == [slot]
  @follow_shifts()
  expect @values.size == @children.size
}

// Calls `visit` with each block of a node's children, from first to last.
fn Seating.each_block(self, parent: Seat, visit: fn(BlockId, Block)) {
  var id = @occupants[parent].children
  while id != no_block {
    block = @blocks[id]
    visit(id, block)
    id = block.next
  }
}

fn Sample.ranks(self) -> List<Int> {
  var ranks = List<Int>()
  @seating.each_block(@seating.spots[root].seat, (_, block) => ranks.push(block.rank))
  ranks
}

fn rise(ranks: [Int]) -> Bool {
  every i in 1..ranks.size { ranks[i - 1] < ranks[i] }
}

fn Sample.expect_same(self) {
  top = @seating.spots[root].seat
  var spots = List<Spot>()
  @seating.each_block(top, (id, block) => {
    expect block.capacity / 4 < block.count <= block.capacity
    for seat in block.start..block.end() { spots.push(Spot { seat, block: id }) }
  })

  expect spots == @children.map(child => @seating.spots[child]) and rise(@ranks())
  expect @seating.first_child(top) == (spots.first()?.seat else no_seat)
  expect @seating.last_child(top) == (spots.last()?.seat else no_seat)
  for position, spot in spots {
    child = @children[position]
    expect @seating.occupants[spot.seat].word.slot() == child and @values[spot.seat] == child
    expect @seating.previous(spot) == (spots.get(position - 1)?.seat else no_seat)
    expect @seating.next(spot) == (spots.get(position + 1)?.seat else no_seat)
  }
}

test "a seating agrees with a list as it grows to several blocks and shrinks to nothing" {
  var sample = Sample {}, rng = random.new(each(0..4))
  end_chance = each(0.0, 0.9)
  for adding_chance in [0.9, 0.5, 0.1, 0.9] {
    for _ in 0..250 {
      size = sample.children.size
      position = if rng.chance(end_chance) { [0, size][rng.below(2)] } else { rng.below(size + 1) }
      if rng.chance(adding_chance) {
        sample.add(position)
      } else if size > 0 {
        sample.remove(min(position, size - 1))
      }

      sample.expect_same()
    }
  }
}

test "a steady turnover of children needs no more seats or blocks" {
  var sample = Sample {}, sizes = Set<(Int, Int)>()
  for _ in 0..5 {
    for position in 0..200 { sample.add(position / 2) }
    for _ in 0..200 { sample.remove(0) }
    sizes.add((sample.seating.occupants.size, sample.seating.blocks.size))
  }

  expect sizes.size == 1
}

test "ranks keep rising when many blocks are added at the same few spots" {
  var sample = Sample {}, rng = random.new(each(1, 2, 3))
  only = sample.seating.add_block(root, no_block, 1)

  // No test could add enough to reach either end of the ranks, so this may start there.
  sample.seating.blocks[only].rank = each(0, 1 << 61, (1 << rank_bits) - 1)
  var spots = [only; 3]
  for _ in 0..400 {
    spot = rng.below(spots.size)
    previous = sample.seating.blocks[spots[spot]].previous
    after = if previous != no_block and rng.chance(0.5) { previous } else { spots[spot] }
    id = sample.seating.add_block(root, after, 1)
    if rng.chance(0.8) { spots[spot] = id }
    expect rise(sample.ranks())
  }
}
