// Seats siblings next to each other, so that a refresh can pass along them without following links.
//
// Each node has a seat, which is the index of its values. A parent's children sit in order in a
// chain of blocks, and a block is a short range of seats. Unlike its slot, a node's seat changes as
// its siblings come and go.

import ./nodes { NodeWord, Slot, root_word }

part ranks, proofs/blocks

pub type Seat = Size
pub type BlockId = Size

// The seat of a neighbor that doesn't exist. It never has any values.
pub const no_seat: Seat = 0

// A node's values wait here while it's between parents.
pub const spare_seat: Seat = 1

// This block has no seats, and ends each chain.
pub const no_block: BlockId = 0

// An edit shifts at most this many siblings, and the agenda has a bit for each in one word.
pub const max_capacity = 64

type Count = u8 where it <= max_capacity

// The first `count` seats are taken. `capacity` is a power of two.
pub data Block {
  start: Seat = no_seat,
  count: Count = 0,
  capacity: Count = 0,
  next: BlockId = no_block,
  previous: BlockId = no_block,
  // Only the first block of a chain keeps this.
  last: BlockId = no_block,
  rank: Rank = 0,
}

pub fn Block.end(self) -> Seat { @start + @count }

// `children` is the first block of the node's children.
pub data Occupant { word: NodeWord, children: BlockId = no_block }

const nobody = Occupant { word: root_word }

pub data Spot { seat: Seat, block: BlockId }

// Some nodes have changed seats. Their new seats were empty, apart from those that they've left.
// If `to` is `no_seat`, they've been removed.
pub data Shift { from: Seat, to: Seat, count: Size }

pub type Seating {
  pub readonly occupants: List<Occupant>,
  pub readonly blocks: List<Block>,
  // Where each slot's node sits.
  pub readonly spots: List<Spot>,
  // The shifts that the latest edit made, in order, so that values can move with their nodes.
  pub readonly shifts: List<Shift> = [],
  unused_blocks: List<BlockId> = [],
  // The starts of the unused ranges of 1, 2, 4 and so on up to `max_capacity` seats.
  unused_ranges: [List<Seat>; 7] = [[], [], [], [], [], [], []],
  // What each block is being used for, and the first block of each slot's children.
  roles: ProofOnly<List<Role>>,
  heads: ProofOnly<List<BlockId>>,
}

// Seats only the root.
pub fn Seating.new() -> Seating {
  claim result.has_room_apart(), result.has_sound_chains()

  Seating {
    occupants: [nobody, nobody, Occupant { word: root_word }],
    blocks: [Block {}, Block { start: 2, count: 1, capacity: 1, last: 1 }],
    spots: [Spot { seat: 2, block: 1 }],
    roles: proof_only([Role {}, Role { is_used: true }]),
    heads: proof_only([no_block]),
  }
}

// ## Finding neighbors. Each of these returns `no_seat` if there isn't one.

pub fn Seating.previous(self, spot: Spot) -> Seat {
  block = @blocks[spot.block]
  if spot.seat > block.start { spot.seat - 1 } else { @last_in(block.previous) }
}

pub fn Seating.next(self, spot: Spot) -> Seat {
  block = @blocks[spot.block]
  if spot.seat + 1 < block.end() { spot.seat + 1 } else { @blocks[block.next].start }
}

pub fn Seating.first_child(self, parent: Seat) -> Seat {
  @blocks[@occupants[parent].children].start
}

pub fn Seating.last_child(self, parent: Seat) -> Seat {
  @last_in(@blocks[@occupants[parent].children].last)
}

fn Seating.last_in(self, block: BlockId) -> Seat {
  if block == no_block { no_seat } else { @blocks[block].end() - 1 }
}

// Calls `visit` with each block of a node's children, from first to last.
pub inline fn Seating.each_block(self, parent: Seat, visit: fn(BlockId, Block)) {
  var id = @occupants[parent].children
  while id != no_block {
    block = @blocks[id]
    visit(id, block)
    id = block.next
  }
}

// ## Editing

// Seats a new node after a sibling, or first if there's none.
pub fn Seating.insert(edit self, word: NodeWord, parent: Slot, after: Slot?) {
  @forget_shifts()
  @add(Occupant { word }, parent, after)
}

// Seats a child of `from` after one of `to`'s other children, or first if there's none.
pub fn Seating.move(edit self, child: Slot, from: Slot, to: Slot, after: Slot?) {
  @forget_shifts()
  @add(@unseat(child, from, spare_seat), to, after)
  @shifts.push(Shift { from: spare_seat, to: @spots[child].seat, count: 1 })
}

// Takes a child and its descendants out of their seats. Returns its slot and then theirs.
pub fn Seating.remove(edit self, child: Slot, parent: Slot) -> List<Slot> {
  @forget_shifts()
  @remove_descendants(@unseat(child, parent, no_seat))
}

// Only a removal makes more than a few shifts, and the room for those isn't kept.
inline fn Seating.forget_shifts(edit self) {
  if @shifts.size > 1024 { @shifts = [] } else { @shifts.clear() }
}

fn Seating.add(edit self, child: Occupant, parent: Slot, after: Slot?) {
  parent_seat = @spots[parent].seat
  var id = @occupants[parent_seat].children, position = 0
  if after is some(sibling) {
    id = @spots[sibling].block
    position = @spots[sibling].seat + 1 - @blocks[id].start
  } else if id == no_block {
    id = @add_block(parent, no_block, 1)
  }

  full = @blocks[id]
  if full.count == full.capacity {
    half: Count = max_capacity / 2
    if full.capacity < max_capacity {
      @resize(id, 2 * full.capacity)
    } else if position == max_capacity and full.next == no_block {
      // Children that are added in order leave no gaps.
      (id, position) = (@add_block(parent, id, 1), 0)
    } else {
      second = @add_block(parent, id, max_capacity)
      @shift(Shift { from: full.start + half, to: @blocks[second].start, count: half }, second)
      @blocks[id].count = half
      @blocks[second].count = half
      if position > half { (id, position) = (second, position - half) }
    }
  }

  seat = @blocks[id].start + position
  @shift(Shift { from: seat, to: seat + 1, count: @blocks[id].end() - seat }, id)
  @blocks[id].count += 1
  @occupants[seat] = child
  slot = child.word.slot()
  if slot == @spots.size {
    @spots.push(Spot { seat, block: id })
  } else {
    @spots[slot] = Spot { seat, block: id }
  }
}

// Takes a child out of its seat, and sends its values to the seat `to`. It keeps its own children.
fn Seating.unseat(edit self, child: Slot, parent: Slot, to: Seat) -> Occupant {
  Spot { seat, block: id } = @spots[child]
  @shifts.push(Shift { from: seat, to, count: 1 })
  occupant = @occupants[seat]
  @blocks[id].count -= 1
  block = @blocks[id]
  @shift(Shift { from: seat + 1, to: seat, count: block.end() - seat }, id)
  if block.count == 0 {
    @remove_block(parent, id)
  } else if block.count <= block.capacity / 4 {
    @resize(id, block.capacity / 2)
  }

  occupant
}

// Takes the descendants of a node that has left its seat out of theirs. Returns its slot and
// theirs.
fn Seating.remove_descendants(edit self, top: Occupant) -> List<Slot> {
  var found: List<Occupant> = [top], done = 0
  while found.get(done) is some(parent) {
    var id = parent.children
    while id != no_block {
      block = @blocks[id]
      found.extend(@occupants[block.start..block.end()])
      @shifts.push(Shift { from: block.start, to: no_seat, count: block.count })
      @release(id)
      id = block.next
    }

    done += 1
  }

  found.map(occupant => occupant.word.slot())
}

// Moves nodes to seats in the block `id`.
fn Seating.shift(edit self, shift: Shift, id: BlockId) {
  if shift.count == 0 { return }
  @occupants.copy_items(shift.from, shift.to, shift.count)
  for seat in shift.to..shift.to + shift.count {
    @spots[@occupants[seat].word.slot()] = Spot { seat, block: id }
  }

  @shifts.push(shift)
}

fn Seating.resize(edit self, id: BlockId, capacity: Count) {
  block = @blocks[id]
  start = @allocate(capacity)
  @shift(Shift { from: block.start, to: start, count: block.count }, id)
  @blocks[id].start = start
  @blocks[id].capacity = capacity
  @free(block.start, block.capacity)
}

// Returns the start of a range of empty seats.
fn Seating.allocate(edit self, capacity: Count) -> Seat {
  proved require @has_ranges_apart(), is_capacity(capacity)
  claim @has_ranges_apart(), @is_clear(result, capacity), (old @occupants).is_prefix_of(@occupants)

  proof capacity_has_a_class(capacity)
  if @unused_ranges[capacity.trailing_zeros()].pop() is some(start) { return start }
  start = @occupants.size
  @occupants.grow_by(capacity, nobody)
  start
}

inline fn Seating.free(edit self, start: Seat, capacity: Count) {
  proved require @has_ranges_apart(), is_capacity(capacity), @is_clear(start, capacity)
  claim @has_ranges_apart()

  proof capacity_has_a_class(capacity)
  @unused_ranges[capacity.trailing_zeros()].push(start)
}

fn Seating.release(edit self, id: BlockId) {
  proved require @has_room_apart(), @is_used(id)
  claim @has_room_apart(), @roles == (old @roles).with_item_at(id, Role {})

  @roles = proof_only(@roles.with_item_at(id, Role {}))
  @free(@blocks[id].start, @blocks[id].capacity)
  @unused_blocks.push(id)
}

// Returns an empty block that isn't linked to any other yet.
inline fn Seating.take_block(edit self, capacity: Count, role: ProofOnly<Role>) -> BlockId {
  proved require @has_room_apart(), is_capacity(capacity), role.is_used
  spec was = old self
  claim @has_room_apart(), was.occupants.is_prefix_of(@occupants)
  claim result != no_block, not was.is_used(result), @role(result) == role
  claim @block(result) == Block { start: @block(result).start, capacity, last: result }
  claim every id: BlockId {
    id == result or (@role(id) == was.role(id) and @block(id) == was.block(id))
  }

  id = @unused_blocks.pop() else {
    @blocks.push(Block {})
    @roles = proof_only(@roles + [Role {}])
    @blocks.size - 1
  }

  @blocks[id] = Block { start: @allocate(capacity), capacity, last: id }
  @roles = proof_only(@roles.with_item_at(id, role))
  id
}

// Adds an empty block to a parent's chain. `previous` is `no_block` only if the chain is empty.
fn Seating.add_block(edit self, parent: Slot, previous: BlockId, capacity: Count) -> BlockId {
  proved require @has_room_apart(), @has_sound_chains(), @knows_head(parent), is_capacity(capacity)
  proved require if previous == no_block {
    @head(parent) == no_block
  } else {
    @is_in_chain(previous, parent)
  }

  claim @has_room_apart(), @has_sound_chains(), @has_relinked(old self, parent)
  claim @has_added(old self, result, parent, previous), @block(result).capacity == capacity

  seat = @spots[parent].seat
  @double_positions()
  spec spread = self
  id = @take_block(
    capacity,
    proof_only(Role { is_used: true, parent, position: @role(previous).position + 1 }),
  )

  spec taken = self
  if previous == no_block {
    @occupants[seat].children = id
    @heads = proof_only(@heads.with_item_at(parent, id))
    proof room_is_kept(taken, self)
    proof first_block_is_a_chain(spread, self, parent, id)
    return id
  }

  @join(seat, id, @blocks[previous].next)
  @join(seat, previous, id)
  @rank(id)
  proof room_is_kept(taken, self)
  proof linking_keeps_chains(spread, self, parent, previous, id)
  id
}

// Leaves room for a position between any two. It does nothing at run time.
inline fn Seating.double_positions(edit self) {
  proved require @has_room_apart(), @has_sound_chains()
  claim @has_room_apart(), @has_sound_chains()
  claim every id: BlockId {
    @role(id) == Role { ..(old self).role(id), position: 2 * (old self).role(id).position }
  }

  @roles = proof_only(@roles.map(role => Role { ..role, position: 2 * role.position }))
  proof room_is_kept(old self, self)
  proof doubling_keeps_chains(old self, self)
}

// Takes an empty block out of a parent's chain.
fn Seating.remove_block(edit self, parent: Slot, id: BlockId) {
  proved require @has_room_apart(),
    @has_sound_chains(),
    @knows_head(parent),
    @is_in_chain(id, parent)
  claim @has_room_apart(), @has_sound_chains(), @has_relinked(old self, parent)
  claim @has_removed(old self, id)

  seat = @spots[parent].seat
  @join(seat, @blocks[id].previous, @blocks[id].next)
  @heads = proof_only(@heads.with_item_at(parent, @occupant(seat).children))
  proof room_is_kept(old self, self)
  @release(id)
  proof unlinking_keeps_chains(old self, self, parent, id)
}

// Makes two blocks neighbors. `no_block` stands for that end of the parent's chain.
fn Seating.join(edit self, parent: Seat, left: BlockId, right: BlockId) {
  spec was = old self
  spec head = if left == no_block { right } else { was.occupant(parent).children }
  spec tail = if right == no_block { left } else { was.block(was.occupant(parent).children).last }
  claim @occupants.size == was.occupants.size, @blocks.size == was.blocks.size
  claim every seat: Seat {
    @occupant(seat)
      == if seat == parent {
        Occupant { ..was.occupant(seat), children: head }
      } else {
        was.occupant(seat)
      }
  }

  claim every id: BlockId {
    @block(id) == joined(was.block(id), id, left, right, head, tail)
  }

  last = if right == no_block { left } else { @blocks[@occupants[parent].children].last }
  if left == no_block { @occupants[parent].children = right } else { @blocks[left].next = right }
  if right != no_block { @blocks[right].previous = left }
  first = @occupants[parent].children
  if first != no_block { @blocks[first].last = last }
}
