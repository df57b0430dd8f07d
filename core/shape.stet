// The shape of an ordered tree, with nothing about what its nodes hold.

import ./nodes { Generation, Node, NodeWord, Slot, generation_of, node_in, retired, root, slot_of }
import ./seating {
  Seat, Seating, Spot, chain_goes_on, chain_starts, finds_children, finds_neighbors,
  gap_is_between_neighbors, gap_is_kept, no_block, no_seat, ranks_never_fall, siblings_are_ordered,
}

part proofs/shape, proofs/edited_shapes, proofs/selections

// Where to put a node.
pub type Place = first_in(Node) | last_in(Node) | before(Node) | after(Node)

pub type Refusal = no_such_node | inside_itself | beside_root | removing_root

Refusal is Shown {
  fn text(self) -> Text {
    match self {
      :no_such_node => "the node isn't in the tree"
      :inside_itself => "a node can't be moved inside itself"
      :beside_root => "the root can't have siblings"
      :removing_root => "the root can't be removed"
    }
  }
}

// A position among a parent's children.
pub data Gap { parent: Slot, previous: Slot?, next: Slot? }

pub data Links { generation: Generation = 0, is_vacant: Bool = false, parent: Slot? = none }

pub type Shape {
  pub readonly links: List<Links>,
  pub readonly seating: Seating,
  vacant: List<Slot> = [],
  retired_count: Size = 0,
}
  claim @is_tree()
  claim has_no_circle(@links)
  // A removed node never comes back.
  claim every pub method { generations_only_grew(old @links, @links) }

// Returns a tree that has only its root.
pub fn Shape.new() -> Shape {
  claim every slot: Slot { result.is_live(slot) == (slot == root) }

  proof lone_root_has_no_circle([Links {}])
  Shape { links: [Links {}], seating: Seating.new() }
}

pub fn Shape.size(self) -> Int {
  claim result == @links.size - @links.count(links => links.is_vacant)

  @links.size - @vacant.size - @retired_count
}

pub fn Shape.node(self, slot: Slot) -> Node { node_in(slot, @links[slot].generation) }

pub fn Shape.has(self, node: Node) -> Bool {
  claim result == @holds(node)
  claim if @has_expired(node) { not result }

  @links.get(slot_of(node)) is some(links)
    and not links.is_vacant
    and links.generation == generation_of(node)
}

pub fn Shape.slot(self, node: Node) -> Slot fails Refusal {
  if not @has(node) { fail :no_such_node }
  slot_of(node)
}

pub fn Shape.seat(self, slot: Slot) -> Seat { @seating.spots[slot].seat }

pub inline fn Shape.has_child_at(self, parent: Slot?, spot: Spot) -> Bool {
  claim if result { @seating.has_child_at(parent, spot) }

  slot = @seating.occupants[spot.seat].word.slot()
  not @links[slot].is_vacant and @links[slot].parent == parent and @seating.spots[slot] == spot
}

fn Shape.node_at(self, seat: Seat) -> Node? {
  if seat == no_seat { none } else { @seating.occupants[seat].word.node() }
}

fn Shape.slot_at(self, seat: Seat) -> Slot? {
  if seat == no_seat { none } else { @seating.occupants[seat].word.slot() }
}

pub fn Shape.previous(self, slot: Slot) -> Slot? {
  claim if @is_live(slot) { result == @seating.previous_of(slot) }

  @slot_at(@seating.previous(@seating.spots[slot]))
}

pub fn Shape.next(self, slot: Slot) -> Slot? {
  claim if @is_live(slot) { result == @seating.next_of(slot) }

  @slot_at(@seating.next(@seating.spots[slot]))
}

pub fn Shape.first_child(self, slot: Slot) -> Slot? { @slot_at(@seating.first_child(@seat(slot))) }

// Whether a node comes before one of its siblings.
pub fn Shape.comes_before(self, slot: Slot, sibling: Slot) -> Bool {
  claim if result
      and @seating.is_seated(slot)
      and @seating.is_child(sibling, @seating.parent_of(slot)) {
    @seating.is_before(slot, sibling)
  }

  (one, other) = (@seating.spots[slot], @seating.spots[sibling])
  if one.block == other.block { return one.seat < other.seat }
  proof ranks_never_fall(@seating, other.block, one.block)
  @seating.blocks[one.block].rank < @seating.blocks[other.block].rank
}

// The nodes next to one. A parent has the same children as before if it has the same last child,
// and each child has the same previous sibling.
pub data Neighbors { parent: Node?, previous: Node?, last_child: Node? }

pub fn Shape.neighbors(self, slot: Slot) -> Neighbors {
  claim if @is_live(slot) { result == @neighbors_of(slot) }

  proof if @is_live(slot) { finds_neighbors(@seating, slot) }
  spot = @seating.spots[slot]
  Neighbors {
    parent: @parent(slot),
    previous: @node_at(@seating.previous(spot)),
    last_child: @node_at(@seating.last_child(spot.seat)),
  }
}

pub fn Shape.parent(self, slot: Slot) -> Node? { @node(try @links[slot].parent) }

internal fn Shape.children(self, parent: Slot) -> List<Node> {
  proved require @is_live(parent)
  claim @names_each(result, @seating.children_of(parent)), @lists_children(result, parent)
  claim @are_in_order(result)

  var children = List<Node>(), id = @seating.occupants[@seat(parent)].children
  proof chain_starts(@seating, parent)
  while id != no_block {
    invariant id == no_block or @seating.is_in_chain(id, parent)
    invariant @names_each(children, @seating.children_ahead(parent, id))

    spec ahead = @seating.children_ahead(parent, id)
    block = @seating.blocks[id]
    for i, child in @seating.occupants[block.start..block.end()] {
      invariant @names_each(children, ahead + @seating.slots_in(id)[..i])

      children.push(child.word.node())
    }

    proof chain_goes_on(@seating, parent, id)
    id = block.next
  }

  proof children_agree_with_parents(self, children, parent)
  proof finds_children(@seating, parent)
  children
}

// Returns the gap that a node would leave, or none for the root.
pub fn Shape.gap_around(self, slot: Slot) -> Gap? {
  claim if @is_live(slot) {
    if result is some(gap) {
      gap == Gap {
        parent: gap.parent,
        previous: @seating.previous_of(slot),
        next: @seating.next_of(slot),
      } and @seating.is_child(slot, gap.parent)
    } else {
      slot == root
    }
  }

  Gap { parent: try @links[slot].parent, previous: @previous(slot), next: @next(slot) }
}

pub fn Shape.gap_at(self, place: Place) -> Gap fails Refusal {
  claim if @refusal_at(place) is some(reason) { fails reason } else { succeeds }
  claim if succeeds { @has_gap(result) and @names(place, result) }
  claim if succeeds {
    every slot: Slot { @is_place_for(slot, result, place) }
  }

  proof siblings_are_ordered(@seating)
  proof if @holds(anchor_of(place)) { finds_neighbors(@seating, slot_of(anchor_of(place))) }
  match place {
    :first_in(node) => {
      parent = @slot(node)
      Gap { parent, previous: none, next: @slot_at(@seating.first_child(@seat(parent))) }
    }
    :last_in(node) => {
      parent = @slot(node)
      Gap { parent, previous: @slot_at(@seating.last_child(@seat(parent))), next: none }
    }
    :before(node) => {
      around = @gap_around(@slot(node)) else fail :beside_root
      Gap { ..around, next: slot_of(node) }
    }
    :after(node) => {
      around = @gap_around(@slot(node)) else fail :beside_root
      Gap { ..around, previous: slot_of(node) }
    }
  }
}

// Returns the gap that a node would fill if it moved to a place, once it has left its own.
internal fn Shape.gap_for_move(self, slot: Slot, place: Place) -> Gap fails Refusal {
  proved require @is_live(slot)
  claim if @refusal_to_move(slot, place) is some(reason) { fails reason } else { succeeds }
  claim if succeeds {
    @can_move(slot, result) and result.parent == @parent_at(place)
  }

  claim if succeeds { @is_place_for(slot, result, place) }

  gap = @gap_at(place)
  if @is_inside(gap.parent, slot) { fail :inside_itself }
  @gap_without(slot, gap)
}

// Fails as the first of a selection's moves to be refused would. They all go into the place's
// parent, and none can change that parent's ancestors, so each is judged in the tree as it is now.
pub fn Shape.check_moves(self, selection: [Node], place: Place) fails Refusal {
  claim if @first_refusal(selection, place) is some(reason) { fails reason } else { succeeds }
  claim succeeds == every node in selection { @refusal_for(node, place) is none }

  for done, node in selection {
    invariant @first_refusal(selection, place) == @first_refusal(selection[done..], place)

    _ = @gap_for_move(@slot(node), place)
  }
}

// Returns what a gap becomes once a node, which may be beside it, has left.
internal inline fn Shape.gap_without(self, slot: Slot, gap: Gap) -> Gap {
  proved require @is_live(slot), @has_gap(gap), is_outside(@links, gap.parent, slot)
  claim @can_move(slot, result), result.parent == gap.parent
  claim every place: Place {
    if @is_place_for(slot, gap, place) { @is_place_for(slot, result, place) }
  }

  proof finds_neighbors(@seating, slot)
  proof siblings_are_ordered(@seating)
  if gap.previous == slot { return Gap { ..gap, previous: @previous(slot) } }
  if gap.next == slot { return Gap { ..gap, next: @next(slot) } }
  gap
}

// Whether a node is `top` or one of its descendants.
fn Shape.is_inside(self, slot: Slot, top: Slot) -> Bool {
  claim result != is_outside(@links, slot, top)

  var ancestor = slot
  while ancestor != top {
    // A node is outside `top` just when the ancestor that it has got to is.
    invariant is_outside(@links, ancestor, top) == is_outside(@links, slot, top)

    proof outside_as_parent_is(@links, ancestor, top)
    ancestor = @links[ancestor].parent else return false
  }

  true
}

// Adds a node, in a gap from `gap_at`. After each of these edits, see `seating.shifts`.
internal fn Shape.insert(edit self, gap: Gap) -> Slot {
  spec was = old self
  proved require @has_gap(gap)
  claim not was.is_live(result),
    result <= was.links.size,
    @links.size == max(was.links.size, result + 1)
  claim @has_placed(was, result, gap),
    @has_shifted(was),
    @keeps_neighbors(was, [gap.parent, gap.next])
  claim @keeps_others(was, result)

  slot = @vacant.pop() else {
    @links.push(Links {})
    Slot(@links.size - 1)
  }

  @links[slot].is_vacant = false
  @links[slot].parent = gap.parent
  @seating.insert(NodeWord.of(node_in(slot, @links[slot].generation)), gap.parent, gap.previous)
  proof new_node_is_outside(was, gap.parent, slot)
  proof moving_makes_no_circle(was.links, @links, slot, gap.parent)
  proof inserting_keeps_neighbors(was, self, slot, gap)
  slot
}

// Moves a node with its descendants, to a gap from `gap_for_move`.
internal fn Shape.move(edit self, slot: Slot, gap: Gap) {
  spec was = old self
  proved require @is_live(slot), @can_move(slot, gap)
  claim @has_placed(was, slot, gap), @has_shifted(was), @links.size == was.links.size
  claim @keeps_others(was, slot)
  claim @keeps_neighbors(was, [
    gap.parent,
    gap.next,
    slot,
    was.seating.parent_of(slot),
    was.seating.next_of(slot),
  ])

  from = @parent_to_leave(slot)
  @seating.move(slot, from, gap.parent, gap.previous)
  @links[slot].parent = gap.parent
  proof moving_makes_no_circle(was.links, @links, slot, gap.parent)
  proof moving_keeps_neighbors(was, self, slot, gap)
}

// Removes a node with its descendants, and returns their slots.
internal fn Shape.remove(edit self, slot: Slot) -> List<Slot> {
  spec was = old self
  proved require @is_live(slot)
  claim every each: Slot {
    result.has(each) == (was.is_live(each) and not is_outside(was.links, each, slot))
  }

  claim @has_vacated(was, result),
    @has_shifted(was),
    @seating.keeps_all_but(was.seating.without_shifts(), result)
  claim @keeps_neighbors(was, [was.seating.parent_of(slot), was.seating.next_of(slot)])

  parent = @parent_to_leave(slot)
  removed = @seating.remove(slot, parent)
  for done, gone in removed {
    invariant @has_vacated(was, removed[..done]), @lists_vacant_slots()

    generation = @links[gone].generation + 1
    @links[gone] = Links { generation, is_vacant: true }
    if generation == retired { @retired_count += 1 } else { @vacant.push(gone) }
  }

  proof subtree_is_inside(was, removed, slot)
  proof cutting_makes_no_circle(was.links, @links)
  proof removing_keeps_neighbors(was, self, removed, slot)
  removed
}

fn Shape.parent_to_leave(self, slot: Slot) -> Slot {
  claim @links[slot].parent == result, result != slot

  proof no_node_is_its_parent(@links, slot)
  @links[slot].parent else panic("the root is never moved or removed")
}

// ## What the claims mean

pub spec fn Shape.is_live(self, slot: Slot) -> Bool {
  slot < @links.size and not @links[slot].is_vacant
}

pub spec fn Shape.holds(self, node: Node) -> Bool {
  @is_live(slot_of(node)) and @links[slot_of(node)].generation == generation_of(node)
}

pub spec fn Shape.parent_of(self, node: Node) -> Slot? { parent_of(@links, slot_of(node)) }

// These are the nodes that have this parent, once each.
pub spec fn Shape.lists_children(self, nodes: [Node], parent: Slot) -> Bool {
  (every node: Node {
    nodes.has(node) == (@holds(node) and @parent_of(node) == parent)
  })
    and every j in 0..nodes.size {
      every i in 0..j { nodes[i] != nodes[j] }
    }
}

pub spec fn Shape.are_in_order(self, siblings: [Node]) -> Bool {
  every j in 0..siblings.size {
    every i in 0..j {
      @seating.is_before(slot_of(siblings[i]), slot_of(siblings[j]))
    }
  }
}

// A node has the parent and the earlier siblings that a place named, and no other has moved.
pub spec fn Shape.has_put(self, was: Shape, slot: Slot, place: Place) -> Bool {
  parent_of(@links, slot) == was.parent_at(place)
    and @keeps_others(was, slot)
    and every other: Slot {
      other == slot or @seating.is_before(other, slot) == was.is_ahead_of(other, place)
    }
}

// Some nodes have the parent that a place named, and the others have the parents and the order that
// they had. Each of the others is ahead of them all if it was ahead of the place, and otherwise of
// none, so they're side by side. A node's last mention puts it before all that are listed later.
pub spec fn Shape.has_put_all(self, was: Shape, selection: [Node], place: Place) -> Bool {
  (every slot: Slot {
    parent_of(@links, slot)
      == if is_among(selection, slot) { was.parent_at(place) } else { parent_of(was.links, slot) }
  })
    and (every other: Slot {
      every slot: Slot {
        is_among(selection, other)
          or @seating.is_before(other, slot)
            == if is_among(selection, slot) {
              was.is_ahead_of(other, place)
            } else {
              was.seating.is_before(other, slot)
            }
      }
    })
    and every j in 0..selection.size {
      every i in 0..j {
        is_mentioned_again(selection, i)
          or @seating.is_before(slot_of(selection[i]), slot_of(selection[j]))
      }
    }
}

spec fn is_among(nodes: [Node], slot: Slot) -> Bool {
  any node in nodes { slot_of(node) == slot }
}

spec fn is_mentioned_again(nodes: [Node], i: Int) -> Bool {
  any later, node in nodes { later > i and nodes.get(i) == node }
}

// A node is one of the siblings that come before a place.
spec fn Shape.is_ahead_of(self, slot: Slot, place: Place) -> Bool {
  anchor = slot_of(anchor_of(place))
  match place {
    :first_in(_) => false
    :last_in(_) => @seating.is_child(slot, anchor)
    :before(_) => @seating.is_before(slot, anchor)
    :after(_) => slot == anchor or @seating.is_before(slot, anchor)
  }
}

// A gap comes after the same siblings as a place does, leaving aside the node that's to fill it.
spec fn Shape.is_place_for(self, slot: Slot, gap: Gap, place: Place) -> Bool {
  every other: Slot {
    other == slot
      or @is_ahead_of(other, place)
        == (gap.previous is some(previous)
          and (other == previous or @seating.is_before(other, previous)))
  }
}

// Apart from one, the nodes that are here have the parents and the order that they had.
pub spec fn Shape.keeps_others(self, was: Shape, edited: Slot) -> Bool {
  every slot: Slot {
    if @is_live(slot) and slot != edited {
      parent_of(@links, slot) == parent_of(was.links, slot) and every other: Slot {
        if @is_live(other) and other != edited {
          @seating.is_before(slot, other) == was.seating.is_before(slot, other)
        }
      }
    }
  }
}

// These are the nodes in some slots.
pub spec fn Shape.names_each(self, nodes: [Node], slots: [Slot]) -> Bool {
  nodes.size == slots.size and every i, node in nodes { @holds(node) and slot_of(node) == slots[i] }
}

// Every node but the root has a parent, and sits among that parent's children and nowhere else.
spec fn Shape.is_tree(self) -> Bool {
  @seating.is_valid()
    and @seating.spots.size == @links.size
    and @is_live(root)
    and @lists_vacant_slots()
    and every slot: Slot {
      @seating.is_seated(slot) == @is_live(slot)
        and (parent_of(@links, slot) is none) == (slot == root or not @is_live(slot))
        and if @is_live(slot) {
          @seating.parent_of(slot) == @links[slot].parent
            and @seating.word_of(slot) == NodeWord.of(node_in(slot, @links[slot].generation))
            and if @links[slot].parent is some(parent) { @is_live(parent) }
        }
    }
}

// The slots that can be reused are each listed once, and `size` counts the others.
spec fn Shape.lists_vacant_slots(self) -> Bool {
  @vacant.size + @retired_count == @links.count(links => links.is_vacant)
    and every i, slot in @vacant {
      slot < @links.size and not @is_live(slot) and every j in 0..i { @vacant[j] != slot }
    }
}

pub spec fn anchor_of(place: Place) -> Node {
  match place {
    :first_in(node) | :last_in(node) | :before(node) | :after(node) => node
  }
}

// The parent that a node has once it's put in a place.
pub spec fn Shape.parent_at(self, place: Place) -> Slot? {
  anchor = slot_of(anchor_of(place))
  if place is :first_in(_) | :last_in(_) { anchor } else { parent_of(@links, anchor) }
}

pub spec fn Shape.refusal_at(self, place: Place) -> Refusal? {
  if not @holds(anchor_of(place)) { return :no_such_node }
  if place is :before(_) | :after(_) and slot_of(anchor_of(place)) == root { return :beside_root }
  none
}

pub spec fn Shape.refusal_to_move(self, slot: Slot, place: Place) -> Refusal? {
  if @refusal_at(place) is some(reason) { return reason }
  if is_outside(@links, try @parent_at(place), slot) { none } else { :inside_itself }
}

pub spec fn Shape.refusal_for(self, node: Node, place: Place) -> Refusal? {
  if @holds(node) { @refusal_to_move(slot_of(node), place) } else { :no_such_node }
}

pub spec fn Shape.first_refusal(self, selection: [Node], place: Place) -> Refusal? {
  @refusal_for(try selection.first(), place) else @first_refusal(selection[1..], place)
}

spec fn Shape.names(self, place: Place, gap: Gap) -> Bool {
  gap.parent == @parent_at(place) and match place {
    :first_in(_) => gap.previous is none
    :last_in(_) => gap.next is none
    :before(node) => gap.next == slot_of(node)
    :after(node) => gap.previous == slot_of(node)
  }
}

pub spec fn Shape.can_move(self, slot: Slot, gap: Gap) -> Bool {
  is_outside(@links, gap.parent, slot)
    and @seating.has_place(gap.parent, gap.previous)
    and gap.previous != slot
    and gap.next != slot
    and (if gap.next is some(next) { @is_live(next) })
    and (@has_gap(gap)
      or (@seating.is_child(slot, gap.parent) and gap.previous == @seating.previous_of(slot)))
}

pub spec fn Shape.has_gap(self, gap: Gap) -> Bool {
  @is_live(gap.parent) and @seating.is_gap(gap.parent, gap.previous, gap.next)
}

pub spec fn Shape.node_of(self, slot: Slot) -> Node {
  node_in(slot, @links.get(slot)?.generation else 0)
}

pub spec fn Shape.neighbors_of(self, slot: Slot) -> Neighbors {
  Neighbors {
    parent: @seating.parent_of(slot).map(each => @node_of(each)),
    previous: @seating.previous_of(slot).map(each => @node_of(each)),
    last_child: @seating.last_child_of(slot).map(each => @node_of(each)),
  }
}

// A node that's still there has the neighbors that it had, unless it's one of these.
pub spec fn Shape.keeps_neighbors(self, was: Shape, touched: [Slot?]) -> Bool {
  every slot: Slot {
    if @is_live(slot) and was.is_live(slot) and not touched.has(slot) {
      @neighbors_of(slot) == was.neighbors_of(slot)
    }
  }
}

// A node is in a gap, and no other has changed its name, its parent or its order.
pub spec fn Shape.has_placed(self, was: Shape, slot: Slot, gap: Gap) -> Bool {
  slot < @links.size
    and @links[slot]
      == Links { generation: was.links.get(slot)?.generation else 0, parent: gap.parent }
    and (every other: Slot { other == slot or @links.get(other) == was.links.get(other) })
    and @seating.has_seated(was.seating, @seating.word_of(slot), gap.parent, gap.previous)
    and @seating.keeps_others(was.seating.without_shifts(), slot)
}

// A node and its descendants are gone for good, and the others are as they were.
pub spec fn Shape.has_cut(self, was: Shape, top: Slot) -> Bool {
  every slot: Slot {
    if was.is_live(slot) and not is_outside(was.links, slot, top) {
      not @is_live(slot) and @has_expired(was.node_of(slot))
    } else {
      @links.get(slot) == was.links.get(slot)
    }
  }
}

// The seating's shifts take each remaining node's values from its old seat to its new one.
pub spec fn Shape.has_shifted(self, was: Shape) -> Bool {
  every slot: Slot {
    if @is_live(slot) and was.is_live(slot) {
      @seating.origin(@seating.spot(slot).seat) == was.seating.spot(slot).seat
        and was.seating.spot(slot).seat != no_seat
    }
  }
}

// Some slots have gone on to their next generation with no node, and the others are as they were.
pub spec fn Shape.has_vacated(self, was: Shape, gone: [Slot]) -> Bool {
  @links.size == was.links.size and every slot: Slot {
    if slot < @links.size {
      if gone.has(slot) {
        @links[slot].is_vacant
          and @links[slot].parent is none
          and @links[slot].generation > was.links[slot].generation
      } else {
        @links[slot] == was.links[slot]
      }
    }
  }
}

// A node's slot has moved on to a later generation, which lasts as long as generations only grow.
pub spec fn Shape.has_expired(self, node: Node) -> Bool {
  slot_of(node) < @links.size and generation_of(node) < @links[slot_of(node)].generation
}

spec fn generations_only_grew(before: [Links], after: [Links]) -> Bool {
  after.size >= before.size
    and every slot, links in before { after[slot].generation >= links.generation }
}

// No node is its own ancestor: going from parent to parent always comes to an end.
pub spec fn has_no_circle(links: [Links]) -> Bool {
  every slot: Slot {
    any steps: Climb { ends_within(links, slot, steps.count) }
  }
}

// Going up from a node comes to an end without meeting `top`.
pub spec fn is_outside(links: [Links], slot: Slot, top: Slot) -> Bool {
  any steps: Climb { avoids_within(links, slot, top, steps.count) }
}

// A number of steps from a node to its parent, and on up.
spec data Climb { count: Int }

spec fn parent_of(links: [Links], slot: Slot) -> Slot? { (try links.get(slot)).parent }

spec fn ends_within(links: [Links], slot: Slot, steps: Int) -> Bool {
  if steps <= 0 { return false }
  parent = parent_of(links, slot) else return true
  ends_within(links, parent, steps - 1)
}

spec fn avoids_within(links: [Links], slot: Slot, top: Slot, steps: Int) -> Bool {
  if steps <= 0 or slot == top { return false }
  parent = parent_of(links, slot) else return true
  avoids_within(links, parent, top, steps - 1)
}
