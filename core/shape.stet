// The shape of an ordered tree, with nothing about what its nodes hold.

import ./nodes { Generation, Node, Slot, generation_of, node_in, retired, root, slot_of }

part proofs/shape

// Ranks rise from a parent's first child to its last, so that a few of them can be put in order
// without passing over all the others.
const rank_bits = 62

pub type Rank = Int where 0 <= it < 1 << rank_bits

// A new first or last child is ranked this far from its neighbor, to leave room for more.
const rank_stride = 1 << 30

// Where to put a node.
pub type Place = first_in(Node) | last_in(Node) | before(Node) | after(Node)

pub type Refusal = no_such_node | inside_itself | beside_root | removing_root

Refusal is Shown {
  fn text(self) -> Text {
    match self {
      :no_such_node => "the node isn't in the tree"
      :inside_itself => "a node can't be moved inside itself"
      :beside_root => "the root can't have siblings"
      :removing_root => "the root can't be removed"
    }
  }
}

// A position among a parent's children.
pub data Gap { parent: Slot, previous: Slot?, next: Slot? }

pub data Links {
  generation: Generation = 0,
  is_vacant: Bool = false,
  parent: Slot? = none,
  previous: Slot? = none,
  next: Slot? = none,
  first_child: Slot? = none,
  last_child: Slot? = none,
  rank: Rank = 0,
}

pub type Shape { pub readonly links: List<Links>, vacant: List<Slot>, retired_count: Size = 0 }
  // A removed node never comes back.
  claim every pub method { generations_only_grew(old @links, @links) }

// Returns a tree that has only its root.
pub fn Shape.new() -> Shape { Shape { links: [Links {}], vacant: [] } }

pub fn Shape.size(self) -> Int { @links.size - @vacant.size - @retired_count }

pub fn Shape.node(self, slot: Slot) -> Node { node_in(slot, @links[slot].generation) }

pub fn Shape.has(self, node: Node) -> Bool {
  tested claim if @has_expired(node) { not result }

  @links.get(slot_of(node)) is some(links)
    and not links.is_vacant
    and links.generation == generation_of(node)
}

pub fn Shape.slot(self, node: Node) -> Slot fails Refusal {
  if not @has(node) { fail :no_such_node }
  slot_of(node)
}

// The nodes next to one. A parent has the same children as before if it has the same last child,
// and each child has the same previous sibling.
pub data Neighbors { parent: Node?, previous: Node?, last_child: Node? }

pub fn Shape.neighbors(self, slot: Slot) -> Neighbors {
  links = @links[slot]
  Neighbors {
    parent: links.parent.map(parent => @node(parent)),
    previous: links.previous.map(previous => @node(previous)),
    last_child: links.last_child.map(child => @node(child)),
  }
}

// Goes through a node's children from first to last.
pub type Children { links: [Links], upcoming: Slot? }

pub Children is Iterator {
  fn next(edit self) -> Slot? {
    child = try @upcoming
    @upcoming = @links[child].next
    child
  }
}

pub fn Shape.children(self, parent: Slot) -> Children {
  Children { links: @links, upcoming: @links[parent].first_child }
}

// Returns the gap that a node would leave, or none for the root.
pub fn Shape.gap_around(self, slot: Slot) -> Gap? {
  links = @links[slot]
  Gap { parent: try links.parent, previous: links.previous, next: links.next }
}

pub fn Shape.gap_at(self, place: Place) -> Gap fails Refusal {
  match place {
    :first_in(node) => {
      parent = @slot(node)
      Gap { parent, previous: none, next: @links[parent].first_child }
    }
    :last_in(node) => {
      parent = @slot(node)
      Gap { parent, previous: @links[parent].last_child, next: none }
    }
    :before(node) => {
      around = @gap_around(@slot(node)) else fail :beside_root
      Gap { ..around, next: slot_of(node) }
    }
    :after(node) => {
      around = @gap_around(@slot(node)) else fail :beside_root
      Gap { ..around, previous: slot_of(node) }
    }
  }
}

// Returns the gap that a node would fill if it moved to a place, once it has left its own.
pub fn Shape.gap_for_move(self, slot: Slot, place: Place) -> Gap fails Refusal {
  tested claim if succeeds { is_outside(@links, result.parent, slot) }

  gap = @gap_at(place)
  if @is_inside(gap.parent, slot) { fail :inside_itself }
  if gap.previous == slot { return Gap { ..gap, previous: @links[slot].previous } }
  if gap.next == slot { return Gap { ..gap, next: @links[slot].next } }
  gap
}

// Whether a node is `top` or one of its descendants.
fn Shape.is_inside(self, slot: Slot, top: Slot) -> Bool {
  tested claim result or is_outside(@links, slot, top)

  var ancestor = slot
  while ancestor != top {
    proof outside_if_parent_is(@links, ancestor, top)
    ancestor = @links[ancestor].parent else return false
  }

  true
}

// Adds a node, in a gap from `gap_at`.
pub fn Shape.insert(edit self, gap: Gap) -> Slot {
  slot = @vacant.pop() else {
    @links.push(Links {})
    @links.size - 1
  }

  @links[slot].is_vacant = false
  @attach(slot, gap)
  slot
}

// Moves a node with its descendants, to a gap from `gap_for_move`.
pub fn Shape.move(edit self, slot: Slot, gap: Gap) {
  tested claim if has_no_circle(old @links) and is_outside(old @links, gap.parent, slot) {
    has_no_circle(@links)
  } by {
    moving_makes_no_circle(old @links, @links, slot, gap.parent)
  }

  @detach(slot)
  @attach(slot, gap)
}

// Removes a node with its descendants, and returns their slots.
pub fn Shape.remove(edit self, slot: Slot) -> List<Slot> {
  tested claim @links[slot].generation > (old @links)[slot].generation

  @detach(slot)
  var removed: List<Slot> = [slot], done = 0
  while removed.get(done) is some(gone) {
    invariant generations_only_grew(old @links, @links) and removed.first() == slot
    invariant done == 0 or @links[slot].generation > (old @links)[slot].generation

    for child in @children(gone) { removed.push(child) }
    @links[gone] = Links { generation: @links[gone].generation + 1, is_vacant: true }
    done += 1
  }

  for gone in removed {
    if @links[gone].generation == retired { @retired_count += 1 } else { @vacant.push(gone) }
  }

  removed
}

fn Shape.attach(edit self, slot: Slot, gap: Gap) {
  @links[slot].parent = gap.parent
  @join(gap.parent, gap.previous, slot)
  @join(gap.parent, slot, gap.next)
  @rank_in(gap, slot)
}

fn Shape.detach(edit self, slot: Slot) {
  gap = @gap_around(slot) else panic("the root is never moved or removed")
  @join(gap.parent, gap.previous, gap.next)
}

// Makes two children neighbors. A none stands for that end of the parent's children.
fn Shape.join(edit self, parent: Slot, left: Slot?, right: Slot?) {
  if left is some(slot) { @links[slot].next = right } else { @links[parent].first_child = right }
  if right is some(slot) { @links[slot].previous = left } else { @links[parent].last_child = left }
}

// Ranks the node that has just filled a gap.
fn Shape.rank_in(edit self, gap: Gap, slot: Slot) {
  low = gap.previous.map(previous => Int(@links[previous].rank)) else -1
  high = gap.next.map(next => Int(@links[next].rank)) else (1 << rank_bits)
  half = (high - low) / 2
  if half == 0 { return @spread_ranks(slot, max(low, 0)) }
  @links[slot].rank = match (gap.previous, gap.next) {
    (some(_), none) => low + min(half, rank_stride)
    (none, some(_)) => high - min(half, rank_stride)
    else => low + half
  }
}

// Ranks a node that has no room between its neighbors, one of which has the rank `near`. It finds
// the smallest aligned block of ranks around that one that's sparse enough, and spaces the block's
// nodes evenly. Larger blocks have to be sparser, which keeps the amortized cost logarithmic
// (Bender et al., "Two simplified algorithms for maintaining order in a list").
fn Shape.spread_ranks(edit self, slot: Slot, near: Rank) {
  tested claim has_same_parents(old @links, @links)

  var first = slot, last = slot, count = 1, bits = 0, start = 0
  while bits < rank_bits and count >= 1 << (bits / 2) {
    bits += 1
    start = (near >> bits) << bits
    while @links[first].previous is some(previous) and @links[previous].rank >= start {
      first = previous
      count += 1
    }

    while @links[last].next is some(next) and @links[next].rank < start + (1 << bits) {
      last = next
      count += 1
    }
  }

  spacing = (1 << bits) / count
  var sibling = first
  for position in 0..count {
    @links[sibling].rank = start + position * spacing + spacing / 2
    sibling = @links[sibling].next else break
  }
}

// A node's slot has moved on to a later generation, which lasts as long as generations only grow.
pub spec fn Shape.has_expired(self, node: Node) -> Bool {
  slot_of(node) < @links.size and generation_of(node) < @links[slot_of(node)].generation
}

spec fn generations_only_grew(before: [Links], after: [Links]) -> Bool {
  after.size >= before.size
    and every slot, links in before { after[slot].generation >= links.generation }
}

// No node is its own ancestor: going from parent to parent always comes to an end.
pub spec fn has_no_circle(links: [Links]) -> Bool {
  every slot: Slot {
    any steps: Steps { ends_within(links, slot, steps.count) }
  }
}

// Going up from a node comes to an end without meeting `top`.
pub spec fn is_outside(links: [Links], slot: Slot, top: Slot) -> Bool {
  any steps: Steps { avoids_within(links, slot, top, steps.count) }
}

spec data Steps { count: Int }

spec fn parent_of(links: [Links], slot: Slot) -> Slot? { (try links.get(slot)).parent }

spec fn ends_within(links: [Links], slot: Slot, steps: Int) -> Bool {
  if steps <= 0 { return false }
  parent = parent_of(links, slot) else return true
  ends_within(links, parent, steps - 1)
}

spec fn avoids_within(links: [Links], slot: Slot, top: Slot, steps: Int) -> Bool {
  if steps <= 0 or slot == top { return false }
  parent = parent_of(links, slot) else return true
  avoids_within(links, parent, top, steps - 1)
}

spec fn has_same_parents(before: [Links], after: [Links]) -> Bool {
  after.size == before.size and every slot, links in before { after[slot].parent == links.parent }
}
