// Seats siblings next to each other, so that a refresh can pass along them without following links.
//
// Each node has a seat, which is the index of its values. A parent's children sit in order in a
// chain of blocks, and a block is a short range of seats. Unlike its slot, a node's seat changes as
// its siblings come and go.

import ./nodes { NodeWord, Slot, root, root_word }

part ranks, proofs/blocks, proofs/seats, proofs/removal, proofs/neighbors

pub type Seat = Size
pub type BlockId = Size

// The seat of a neighbor that doesn't exist. It never has any values.
pub const no_seat: Seat = 0

// A node's values wait here while it's between parents.
pub const spare_seat: Seat = 1

// This block has no seats, and ends each chain.
pub const no_block: BlockId = 0

// An edit shifts at most this many siblings, and the agenda has a bit for each in one word.
pub const max_capacity = 64

type Count = u8 where it <= max_capacity

const half_capacity: Count = max_capacity / 2

// The first `count` seats are taken. `capacity` is a power of two.
pub data Block {
  start: Seat = no_seat,
  count: Count = 0,
  capacity: Count = 0,
  next: BlockId = no_block,
  previous: BlockId = no_block,
  // Only the first block of a chain keeps this.
  last: BlockId = no_block,
  rank: Rank = 0,
}

pub fn Block.end(self) -> Seat { @start + @count }

// `children` is the first block of the node's children.
pub data Occupant { word: NodeWord, children: BlockId = no_block }

const no_occupant = Occupant { word: root_word }

pub data Spot { seat: Seat, block: BlockId }

// Some nodes have changed seats. Their new seats were empty, apart from those that they've left.
// If `to` is `no_seat`, they've been removed.
pub data Shift { from: Seat, to: Seat, count: Size }

pub type Seating {
  pub readonly occupants: List<Occupant>,
  pub readonly blocks: List<Block>,
  // Where each slot's node sits.
  pub readonly spots: List<Spot>,
  // The shifts that the latest edit made, in order, so that values can move with their nodes.
  pub readonly shifts: List<Shift> = [],
  unused_blocks: List<BlockId> = [],
  // The starts of the unused ranges of 1, 2, 4 and so on up to `max_capacity` seats.
  unused_ranges: [List<Seat>; 7] = [[], [], [], [], [], [], []],
  // What each block is being used for, and the first block of each slot's children.
  roles: ProofOnly<List<Role>>,
  heads: ProofOnly<List<BlockId>>,
}

// Seats only the root.
pub fn Seating.new() -> Seating {
  claim result.is_valid(), result.parent_of(root) is none, result.word_of(root) == root_word
  claim every slot: Slot { result.is_seated(slot) == (slot == root) }
  claim result.spots.size == 1

  Seating {
    occupants: [no_occupant, no_occupant, Occupant { word: root_word }],
    blocks: [Block {}, Block { start: 2, count: 1, capacity: 1, last: 1 }],
    spots: [Spot { seat: 2, block: 1 }],
    roles: proof_only([Role {}, Role { is_used: true }]),
    heads: proof_only([no_block]),
  }
}

// ## Finding neighbors. Each of these returns `no_seat` if there isn't one.

pub fn Seating.previous(self, spot: Spot) -> Seat {
  block = @blocks[spot.block]
  if spot.seat > block.start { spot.seat - 1 } else { @last_in(block.previous) }
}

pub fn Seating.next(self, spot: Spot) -> Seat {
  block = @blocks[spot.block]
  if spot.seat + 1 < block.end() { spot.seat + 1 } else { @blocks[block.next].start }
}

pub fn Seating.first_child(self, parent: Seat) -> Seat {
  @blocks[@occupants[parent].children].start
}

pub fn Seating.last_child(self, parent: Seat) -> Seat {
  @last_in(@blocks[@occupants[parent].children].last)
}

fn Seating.last_in(self, block: BlockId) -> Seat {
  if block == no_block { no_seat } else { @blocks[block].end() - 1 }
}

// ## Editing

// Seats a new node after a sibling, or first if there's none.
internal fn Seating.insert(edit self, word: NodeWord, parent: Slot, after: Slot?) {
  spec was = old self
  proved require @is_valid(), @has_place(parent, after), not @is_seated(word.slot())
  proved require every slot: Slot { not @is_child(slot, word.slot()) }
  claim @is_valid(),
    @has_seated(was, word, parent, after),
    @spots.size == max(was.spots.size, word.slot() + 1)
  claim @keeps_others(was.without_shifts(), word.slot())

  proof first_block_has_a_child(self, word.slot())
  @forget_shifts()
  @add(Occupant { word }, parent, after)
}

// Seats a child of `from` after one of `to`'s other children, or first if there's none.
internal fn Seating.move(edit self, child: Slot, from: Slot, to: Slot, after: Slot?) {
  spec was = old self
  proved require @is_valid(), @is_child(child, from), @is_seated(from), @has_place(to, after)
  proved require child != from, child != to, after != child
  claim @is_valid(), @has_seated(was, was.word_of(child), to, after), @spots.size == was.spots.size
  claim @keeps_others(was.without_shifts(), child),
    @origin(@spot(child).seat) == was.spot(child).seat

  @forget_shifts()
  @add(@unseat(child, from, spare_seat), to, after)
  @fetch_spare(child)
}

inline fn Seating.fetch_spare(edit self, child: Slot) {
  proved require @is_valid(), @is_seated(child)
  claim @is_valid(),
    @keeps_others(old self, child),
    @origin(@spot(child).seat) == (old self).origin(spare_seat)

  @note(Shift { from: spare_seat, to: @spots[child].seat, count: 1 })
}

// Takes a child and its descendants out of their seats. Returns its slot and then theirs.
internal fn Seating.remove(edit self, child: Slot, parent: Slot) -> List<Slot> {
  spec was = old self
  proved require @is_valid(), @is_child(child, parent), @is_seated(parent), child != parent
  claim @is_valid(), was.is_subtree(result, child), @keeps_all_but(was.without_shifts(), result)
  claim @spots.size == was.spots.size

  @forget_shifts()
  @remove_descendants(@unseat(child, parent, no_seat))
}

// Only a removal makes more than a few shifts, and the room for those isn't kept.
inline fn Seating.forget_shifts(edit self) {
  claim self == (old self).without_shifts()
  claim if (old self).is_valid() { @is_valid() }

  if @shifts.size > 1024 { @shifts = [] } else { @shifts.clear() }
}

// Seats a child after a sibling, or first if there's none.
fn Seating.add(edit self, child: Occupant, parent: Slot, after: Slot?) {
  spec slot = child.word.slot()
  proved require @is_valid(),
    @has_place(parent, after),
    not @is_seated(slot),
    child.children == @head(slot)
  claim @is_valid(), @has_seated(old self, child.word, parent, after), @keeps_others(old self, slot)
  claim @spots.size == max(old @spots.size, slot + 1),
    @origin(spare_seat) == (old self).origin(spare_seat)

  var (id, position) = @find_opening(parent, after)
  spec found = self
  if @blocks[id].count == @blocks[id].capacity { (id, position) = @make_room(parent, id, position) }

  spec roomy = self
  prove roomy.keeps_others(old self, none)
  @sit(child, id, position)
}

// Returns the block and the position in it that come straight after a sibling. The block may be
// full.
inline fn Seating.find_opening(edit self, parent: Slot, after: Slot?) -> (BlockId, Int) {
  proved require @is_valid(), @has_place(parent, after)
  claim @is_sound(), @has_only_grown(old self, parent), @has_opening(parent, result.0, result.1)
  claim every slot: Slot {
    @sits_ahead(slot, result.0, result.1)
      == (after is some(sibling) and (slot == sibling or (old self).is_before(slot, sibling)))
  }

  if after is some(sibling) {
    Spot { seat, block } = @spots[sibling]
    return (block, seat + 1 - @blocks[block].start)
  }

  first = @occupants[@spots[parent].seat].children
  if first != no_block { return (first, 0) }
  id = @add_block(parent, no_block, 1)
  proof new_block_keeps_nodes(old self, self, id, parent, no_block)
  (id, 0)
}

// Returns an opening between the same siblings as one in a full block, in a block that has room.
inline fn Seating.make_room(edit self, parent: Slot, id: BlockId, position: Int) -> (BlockId, Int) {
  proved require @is_sound(), @is_seated(parent), @has_opening(parent, id, position)
  proved require @block(id).count == @block(id).capacity
  claim @is_sound(), @has_only_grown(old self, parent), @has_opening(parent, result.0, result.1)
  claim @block(result.0).count < @block(result.0).capacity
  claim every slot: Slot {
    @sits_ahead(slot, result.0, result.1) == (old self).sits_ahead(slot, id, position)
  }

  full = @blocks[id]
  if full.capacity < max_capacity {
    @resize(id, 2 * full.capacity)
    return (id, position)
  }

  if position == max_capacity and full.next == no_block {
    // Children that are added in order leave no gaps.
    last = @add_block(parent, id, 1)
    return (last, 0)
  }

  second = @add_block(parent, id, max_capacity)
  proof new_block_keeps_nodes(old self, self, second, parent, id)
  @split(id, second)
  if position > half_capacity { (second, position - half_capacity) } else { (id, position) }
}

// Moves half of a full block to an empty one that follows it.
inline fn Seating.split(edit self, id: BlockId, second: BlockId) {
  spec was = old self
  proved require @is_sound(),
    @is_earlier(id, second),
    @role(second).position == @role(id).position + 1
  proved require @block(id).count == max_capacity,
    @block(second).count == 0,
    @block(second).capacity == max_capacity
  claim @is_sound(),
    @keeps_others(was, none),
    @origin(spare_seat) == was.origin(spare_seat),
    @spots.size == was.spots.size
  claim every other: BlockId {
    @block(other)
      == if other == id or other == second {
        Block { ..was.block(other), count: half_capacity }
      } else {
        was.block(other)
      }
  }

  claim @has_split(was, id, second)

  from = @blocks[id].start + half_capacity
  @shift(Shift { from, to: @blocks[second].start, count: half_capacity }, second)
  @blocks[id].count = half_capacity
  @blocks[second].count = half_capacity

  // Each node's new place is what shows that the siblings are in the same order.
  prove @has_split(was, id, second)
  prove every slot: Slot { @is_seated(slot) == was.is_seated(slot) }
  proof room_is_kept(was, self)
  proof chains_are_kept(was, self)
}

// Seats a child in a block that has room.
inline fn Seating.sit(edit self, child: Occupant, id: BlockId, position: Int) {
  spec was = old self
  spec slot = child.word.slot()
  proved require @is_sound(), @is_used(id), 0 <= position <= @block(id).count < @block(id).capacity
  proved require not @is_seated(slot), child.children == @head(slot)
  claim @is_sound(), @keeps_others(was, slot), @origin(spare_seat) == was.origin(spare_seat)
  claim @is_seated(slot),
    @spot(slot).block == id,
    @word_of(slot) == child.word,
    @spots.size == max(was.spots.size, slot + 1)
  claim every other: Slot {
    @is_before(other, slot) == was.sits_ahead(other, id, position)
  }

  claim every other: BlockId {
    @block(other).count == was.block(other).count + Int(other == id)
  }

  seat = @blocks[id].start + position
  @shift(Shift { from: seat, to: seat + 1, count: @blocks[id].end() - seat }, id)
  @blocks[id].count += 1
  @occupants[seat] = child
  if child.word.slot() == @spots.size {
    @spots.push(Spot { seat, block: id })
    @heads = proof_only(@heads + [no_block])
  } else {
    @spots[child.word.slot()] = Spot { seat, block: id }
  }

  proof room_is_kept(was, self)
  proof chains_are_kept(was, self)
}

// Takes a child out of its seat, and sends its values to the seat `to`. It keeps its own children.
fn Seating.unseat(edit self, child: Slot, parent: Slot, to: Seat) -> Occupant {
  spec was = old self
  proved require @is_valid(),
    @is_child(child, parent),
    @is_seated(parent),
    child != parent,
    to <= spare_seat
  claim @is_valid(), @keeps_others(was, child), not @is_seated(child), @spots.size == was.spots.size
  claim result.word == was.word_of(child), result.children == @head(child)
  claim if to == spare_seat { @origin(spare_seat) == was.origin(was.spot(child).seat) }

  Spot { seat, block: id } = @spots[child]
  occupant = @occupants[seat]
  @close_up(child, to)
  spec closed = self
  block = @blocks[id]
  if block.count == 0 {
    @remove_block(parent, id)
    proof lost_block_keeps_nodes(closed, self, id, parent)
  } else if block.count <= block.capacity / 4 {
    @resize(id, block.capacity / 2)
  }

  occupant
}

// Shifts a child's later siblings in its block over it, once its values have gone to `to`.
inline fn Seating.close_up(edit self, child: Slot, to: Seat) {
  spec was = old self
  proved require @is_sound(), @is_seated(child), to <= spare_seat
  claim @is_sound(), @keeps_others(was, child), not @is_seated(child), @spots.size == was.spots.size
  claim if to == spare_seat { @origin(spare_seat) == was.origin(was.spot(child).seat) }
  claim every id: BlockId {
    @block(id).count == was.block(id).count - Int(id == was.spot(child).block)
  }

  Spot { seat, block: id } = @spots[child]
  @note(Shift { from: seat, to, count: 1 })
  @shift(Shift { from: seat + 1, to: seat, count: @blocks[id].end() - seat - 1 }, id)
  @blocks[id].count -= 1
  proof room_is_kept(was, self)
  proof chains_are_kept(was, self)
}

// Takes the descendants of a node that has left its seat out of theirs. Returns its slot and
// theirs.
fn Seating.remove_descendants(edit self, top: Occupant) -> List<Slot> {
  spec was = old self
  proved require @is_valid(),
    not @is_seated(top.word.slot()),
    top.children == @head(top.word.slot())
  claim @is_valid(), was.is_subtree(result, top.word.slot()), @keeps_all_but(was, result)

  var found: List<Occupant> = [top], done = 0
  spec var roundup = Roundup { was, top: top.word.slot(), offsets: was.blocks.map(_ => -1) }
  while found.get(done) is some(parent) {
    invariant roundup.was == was, roundup.top == top.word.slot(), 0 <= done <= found.size
    invariant roundup.has_found(found),
      roundup.has_released(self),
      roundup.has_reached(done - 1, no_block)

    var id = parent.children
    while id != no_block {
      invariant roundup.was == was,
        roundup.top == top.word.slot(),
        done < found.size,
        found[done] == parent
      invariant roundup.has_found(found), roundup.has_released(self), roundup.has_reached(done, id)
      invariant id == no_block or was.is_in_chain(id, parent.word.slot())

      spec before = self
      spec listed = found
      block = @blocks[id]
      found.extend(@occupants[block.start..block.end()])
      @note(Shift { from: block.start, to: no_seat, count: block.count })
      @release(id)
      proof roundup_goes_on(roundup, listed, found, done, id)
      proof roundup_releases(roundup, before, self, id, listed.size)
      spec roundup = roundup.with_block(id, listed.size)
      id = block.next
    }

    done += 1
  }

  spec released = self
  @heads = proof_only(@heads.map(id => if @is_used(id) { id } else { no_block }))
  slots = found.map(occupant => occupant.word.slot())
  proof roundup_ends(roundup, found, slots, released, self)
  slots
}

// Moves nodes to seats in the block `id`.
fn Seating.shift(edit self, shift: Shift, id: BlockId) {
  spec was = old self
  proved require shift.to != no_seat
  proved require every seat: Seat {
    if shift.leaves(seat) { @spot(@slot_in(seat)).seat == seat }
  }

  claim @occupants.size == was.occupants.size, @spots.size == was.spots.size
  claim every seat: Seat { @origin(seat) == was.origin(shift.source(seat)) }
  claim every seat: Seat {
    @occupant(seat)
      == was.occupant(if shift.fills(seat) { seat - shift.to + shift.from } else { seat })
  }

  claim every slot: Slot { @follows(was, slot, shift, id, shift.count) }

  if shift.count == 0 { return }
  @occupants.copy_items(shift.from, shift.to, shift.count)
  for seat in shift.to..shift.to + shift.count {
    // Only the nodes that have been passed know their new spots.
    invariant every slot: Slot { @follows(was, slot, shift, id, seat - shift.to) }

    @spots[@occupants[seat].word.slot()] = Spot { seat, block: id }
  }

  @note(shift)
}

inline fn Seating.note(edit self, shift: Shift) {
  claim every seat: Seat { @origin(seat) == (old self).origin(shift.source(seat)) }

  @shifts.push(shift)
}

fn Seating.resize(edit self, id: BlockId, capacity: Count) {
  spec was = old self
  proved require @is_sound(), @is_used(id), is_capacity(capacity), @block(id).count <= capacity
  claim @is_sound(),
    @keeps_others(was, none),
    @origin(spare_seat) == was.origin(spare_seat),
    @spots.size == was.spots.size
  claim @block(id).capacity == capacity
  claim every other: BlockId { @block(other).count == was.block(other).count }
  claim every slot: Slot {
    if was.is_seated(slot) {
      @spot(slot).block == was.spot(slot).block and @position_of(slot) == was.position_of(slot)
    }
  }

  block = @blocks[id]
  start = @allocate(capacity)
  spec allocated = self
  @shift(Shift { from: block.start, to: start, count: block.count }, id)
  @blocks[id].start = start
  @blocks[id].capacity = capacity
  @free(block.start, block.capacity)
  proof chains_are_kept(was, self)
}

// Returns the start of a range of empty seats.
fn Seating.allocate(edit self, capacity: Count) -> Seat {
  proved require @has_ranges_apart(), is_capacity(capacity)
  claim @has_ranges_apart(), @is_clear(result, capacity), (old @occupants).is_prefix_of(@occupants)

  if @unused_ranges[capacity.trailing_zeros()].pop() is some(start) { return start }
  start = @occupants.size
  @occupants.grow_by(capacity, no_occupant)
  start
}

inline fn Seating.free(edit self, start: Seat, capacity: Count) {
  proved require @has_ranges_apart(), is_capacity(capacity), @is_clear(start, capacity)
  claim @has_ranges_apart()

  proof capacity_has_a_class(capacity)
  @unused_ranges[capacity.trailing_zeros()].push(start)
}

fn Seating.release(edit self, id: BlockId) {
  proved require @has_room_apart(), @is_used(id)
  claim @has_room_apart(), @roles == (old @roles).with_item_at(id, Role {})

  @roles = proof_only(@roles.with_item_at(id, Role {}))
  @free(@blocks[id].start, @blocks[id].capacity)
  @unused_blocks.push(id)
}

// Returns an empty block that isn't linked to any other yet.
inline fn Seating.take_block(edit self, capacity: Count, role: ProofOnly<Role>) -> BlockId {
  proved require @has_room_apart(), is_capacity(capacity), role.is_used
  spec was = old self
  claim @has_room_apart(), was.occupants.is_prefix_of(@occupants)
  claim result != no_block, not was.is_used(result), @role(result) == role
  claim @block(result) == Block { start: @block(result).start, capacity, last: result }
  claim every id: BlockId {
    id == result or (@role(id) == was.role(id) and @block(id) == was.block(id))
  }

  id = @unused_blocks.pop() else {
    @blocks.push(Block {})
    @roles = proof_only(@roles + [Role {}])
    @blocks.size - 1
  }

  @blocks[id] = Block { start: @allocate(capacity), capacity, last: id }
  @roles = proof_only(@roles.with_item_at(id, role))
  id
}

// Adds an empty block to a parent's chain. `previous` is `no_block` only if the chain is empty.
fn Seating.add_block(edit self, parent: Slot, previous: BlockId, capacity: Count) -> BlockId {
  proved require @has_room_apart(), @has_sound_chains(), @knows_head(parent), is_capacity(capacity)
  proved require @is_ranked()
  proved require if previous == no_block {
    @head(parent) == no_block
  } else {
    @is_in_chain(previous, parent)
  }

  claim @has_room_apart(), @has_sound_chains(), @has_relinked(old self, parent)
  claim @has_added(old self, result, parent, previous), @block(result).capacity == capacity
  claim @is_ranked()

  seat = @spots[parent].seat
  @double_positions()
  spec spread = self
  id = @take_block(
    capacity,
    proof_only(Role { is_used: true, parent, position: @role(previous).position + 1 }),
  )

  spec taken = self
  if previous == no_block {
    @occupants[seat].children = id
    @heads = proof_only(@heads.with_item_at(parent, id))
    proof first_block_is_a_chain(spread, self, parent, id)
    return id
  }

  @join(seat, id, @blocks[previous].next)
  @join(seat, previous, id)
  @blocks[id].rank = @blocks[previous].rank
  proof linking_keeps_chains(spread, self, parent, previous, id)
  proof links_match(spread)
  proof links_match(self)
  @rank(id)
  proof room_is_kept(taken, self)
  id
}

// Leaves room for a position between any two. It does nothing at run time.
inline fn Seating.double_positions(edit self) {
  proved require @has_room_apart(), @has_sound_chains()
  claim @has_room_apart(), @has_sound_chains()
  claim every id: BlockId {
    @role(id) == Role { ..(old self).role(id), position: 2 * (old self).role(id).position }
  }

  @roles = proof_only(@roles.map(role => Role { ..role, position: 2 * role.position }))
}

// Takes an empty block out of a parent's chain.
fn Seating.remove_block(edit self, parent: Slot, id: BlockId) {
  proved require @has_room_apart(),
    @has_sound_chains(),
    @knows_head(parent),
    @is_in_chain(id, parent),
    @is_ranked()
  claim @has_room_apart(), @has_sound_chains(), @has_relinked(old self, parent)
  claim @has_removed(old self, id), @is_ranked()

  proof links_match(self)
  seat = @spots[parent].seat
  @join(seat, @blocks[id].previous, @blocks[id].next)
  @heads = proof_only(@heads.with_item_at(parent, @occupant(seat).children))
  proof room_is_kept(old self, self)
  @release(id)
  proof unlinking_keeps_chains(old self, self, parent, id)
}

// Makes two blocks neighbors. `no_block` stands for that end of the parent's chain.
fn Seating.join(edit self, parent: Seat, left: BlockId, right: BlockId) {
  spec was = old self
  spec head = if left == no_block { right } else { was.occupant(parent).children }
  spec tail = if right == no_block { left } else { was.block(was.occupant(parent).children).last }
  claim @occupants.size == was.occupants.size, @blocks.size == was.blocks.size
  claim every seat: Seat {
    @occupant(seat)
      == if seat == parent {
        Occupant { ..was.occupant(seat), children: head }
      } else {
        was.occupant(seat)
      }
  }

  claim every id: BlockId {
    @block(id) == joined(was.block(id), id, left, right, head, tail)
  }

  last = if right == no_block { left } else { @blocks[@occupants[parent].children].last }
  if left == no_block { @occupants[parent].children = right } else { @blocks[left].next = right }
  if right != no_block { @blocks[right].previous = left }
  first = @occupants[parent].children
  if first != no_block { @blocks[first].last = last }
}
