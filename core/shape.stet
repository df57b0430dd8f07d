// The shape of an ordered tree, with nothing about what its nodes hold.

import ./nodes { Generation, Node, NodeWord, Slot, generation_of, node_in, retired, root, slot_of }
import ./seating { Seat, Seating, no_seat }

part proofs/shape

// Where to put a node.
pub type Place = first_in(Node) | last_in(Node) | before(Node) | after(Node)

pub type Refusal = no_such_node | inside_itself | beside_root | removing_root

Refusal is Shown {
  fn text(self) -> Text {
    match self {
      :no_such_node => "the node isn't in the tree"
      :inside_itself => "a node can't be moved inside itself"
      :beside_root => "the root can't have siblings"
      :removing_root => "the root can't be removed"
    }
  }
}

// A position among a parent's children.
pub data Gap { parent: Slot, previous: Slot?, next: Slot? }

pub data Links { generation: Generation = 0, is_vacant: Bool = false, parent: Slot? = none }

pub type Shape {
  pub readonly links: List<Links>,
  pub readonly seating: Seating,
  vacant: List<Slot> = [],
  retired_count: Size = 0,
}
  // A removed node never comes back.
  claim every pub method { generations_only_grew(old @links, @links) }

// Returns a tree that has only its root.
pub fn Shape.new() -> Shape { Shape { links: [Links {}], seating: Seating.new() } }

pub fn Shape.size(self) -> Int { @links.size - @vacant.size - @retired_count }

pub fn Shape.node(self, slot: Slot) -> Node { node_in(slot, @links[slot].generation) }

pub fn Shape.has(self, node: Node) -> Bool {
  claim if @has_expired(node) { not result }

  @links.get(slot_of(node)) is some(links)
    and not links.is_vacant
    and links.generation == generation_of(node)
}

pub fn Shape.slot(self, node: Node) -> Slot fails Refusal {
  if not @has(node) { fail :no_such_node }
  slot_of(node)
}

pub fn Shape.seat(self, slot: Slot) -> Seat { @seating.spots[slot].seat }

fn Shape.node_at(self, seat: Seat) -> Node? {
  if seat == no_seat { none } else { @seating.occupants[seat].word.node() }
}

fn Shape.slot_at(self, seat: Seat) -> Slot? {
  if seat == no_seat { none } else { @seating.occupants[seat].word.slot() }
}

pub fn Shape.previous(self, slot: Slot) -> Slot? {
  @slot_at(@seating.previous(@seating.spots[slot]))
}

pub fn Shape.next(self, slot: Slot) -> Slot? { @slot_at(@seating.next(@seating.spots[slot])) }

// The nodes next to one. A parent has the same children as before if it has the same last child,
// and each child has the same previous sibling.
pub data Neighbors { parent: Node?, previous: Node?, last_child: Node? }

pub fn Shape.neighbors(self, slot: Slot) -> Neighbors {
  spot = @seating.spots[slot]
  Neighbors {
    parent: @parent(slot),
    previous: @node_at(@seating.previous(spot)),
    last_child: @node_at(@seating.last_child(spot.seat)),
  }
}

pub fn Shape.parent(self, slot: Slot) -> Node? { @node(try @links[slot].parent) }

pub fn Shape.children(self, parent: Slot) -> List<Node> {
  var children = List<Node>()
  @seating.each_block(@seat(parent), (_, block) => {
    for child in @seating.occupants[block.start..block.end()] { children.push(child.word.node()) }
  })

  children
}

// Returns the gap that a node would leave, or none for the root.
pub fn Shape.gap_around(self, slot: Slot) -> Gap? {
  Gap { parent: try @links[slot].parent, previous: @previous(slot), next: @next(slot) }
}

pub fn Shape.gap_at(self, place: Place) -> Gap fails Refusal {
  match place {
    :first_in(node) => {
      parent = @slot(node)
      Gap { parent, previous: none, next: @slot_at(@seating.first_child(@seat(parent))) }
    }
    :last_in(node) => {
      parent = @slot(node)
      Gap { parent, previous: @slot_at(@seating.last_child(@seat(parent))), next: none }
    }
    :before(node) => {
      around = @gap_around(@slot(node)) else fail :beside_root
      Gap { ..around, next: slot_of(node) }
    }
    :after(node) => {
      around = @gap_around(@slot(node)) else fail :beside_root
      Gap { ..around, previous: slot_of(node) }
    }
  }
}

// Returns the gap that a node would fill if it moved to a place, once it has left its own.
pub fn Shape.gap_for_move(self, slot: Slot, place: Place) -> Gap fails Refusal {
  claim if succeeds { is_outside(@links, result.parent, slot) }

  gap = @gap_at(place)
  if @is_inside(gap.parent, slot) { fail :inside_itself }
  if gap.previous == slot { return Gap { ..gap, previous: @previous(slot) } }
  if gap.next == slot { return Gap { ..gap, next: @next(slot) } }
  gap
}

// Whether a node is `top` or one of its descendants.
fn Shape.is_inside(self, slot: Slot, top: Slot) -> Bool {
  claim result or is_outside(@links, slot, top)

  var ancestor = slot
  while ancestor != top {
    proof outside_if_parent_is(@links, ancestor, top)
    ancestor = @links[ancestor].parent else return false
  }

  true
}

// Adds a node, in a gap from `gap_at`. After each of these edits, see `seating.shifts`.
pub fn Shape.insert(edit self, gap: Gap) -> Slot {
  slot = @vacant.pop() else {
    @links.push(Links {})
    Slot(@links.size - 1)
  }

  @links[slot].is_vacant = false
  @links[slot].parent = gap.parent
  @seating.insert(NodeWord.of(@node(slot)), gap.parent, gap.previous)
  slot
}

// Moves a node with its descendants, to a gap from `gap_for_move`.
pub fn Shape.move(edit self, slot: Slot, gap: Gap) {
  claim if has_no_circle(old @links) and is_outside(old @links, gap.parent, slot) {
    has_no_circle(@links)
  } by {
    moving_makes_no_circle(old @links, @links, slot, gap.parent)
  }

  @seating.move(slot, @parent_to_leave(slot), gap.parent, gap.previous)
  @links[slot].parent = gap.parent
}

// Removes a node with its descendants, and returns their slots.
pub fn Shape.remove(edit self, slot: Slot) -> List<Slot> {
  claim @links[slot].generation > (old @links)[slot].generation

  removed = @seating.remove(slot, @parent_to_leave(slot))
  @vacate(slot)
  for descendant in removed[1..] { @vacate(descendant) }
  removed
}

fn Shape.parent_to_leave(self, slot: Slot) -> Slot {
  @links[slot].parent else panic("the root is never moved or removed")
}

fn Shape.vacate(edit self, slot: Slot) {
  generation = @links[slot].generation + 1
  @links[slot] = Links { generation, is_vacant: true }
  if generation == retired { @retired_count += 1 } else { @vacant.push(slot) }
}

// A node's slot has moved on to a later generation, which lasts as long as generations only grow.
pub spec fn Shape.has_expired(self, node: Node) -> Bool {
  slot_of(node) < @links.size and generation_of(node) < @links[slot_of(node)].generation
}

spec fn generations_only_grew(before: [Links], after: [Links]) -> Bool {
  after.size >= before.size
    and every slot, links in before { after[slot].generation >= links.generation }
}

// No node is its own ancestor: going from parent to parent always comes to an end.
pub spec fn has_no_circle(links: [Links]) -> Bool {
  every slot: Slot {
    any steps: Steps { ends_within(links, slot, steps.count) }
  }
}

// Going up from a node comes to an end without meeting `top`.
pub spec fn is_outside(links: [Links], slot: Slot, top: Slot) -> Bool {
  any steps: Steps { avoids_within(links, slot, top, steps.count) }
}

spec data Steps { count: Int }

spec fn parent_of(links: [Links], slot: Slot) -> Slot? { (try links.get(slot)).parent }

spec fn ends_within(links: [Links], slot: Slot, steps: Int) -> Bool {
  if steps <= 0 { return false }
  parent = parent_of(links, slot) else return true
  ends_within(links, parent, steps - 1)
}

spec fn avoids_within(links: [Links], slot: Slot, top: Slot, steps: Int) -> Bool {
  if steps <= 0 or slot == top { return false }
  parent = parent_of(links, slot) else return true
  avoids_within(links, parent, top, steps - 1)
}
