// Ranks rise from the first block of a chain to its last, so that a few of them can be put in order
// without passing over all the others.

part of seating

const rank_bits = 62

pub type Rank = Int where 0 <= it < 1 << rank_bits

// A new last block is ranked this far from the one before it, to leave room for more.
const rank_stride = 1 << 30

// Ranks a block that has just been added after another, and has had that one's rank so far.
fn Seating.rank(edit self, id: BlockId) {
  proved require @is_ranked(), @has_matching_links(), @is_used(id), not @is_used(no_block)
  proved require @block(id).previous != no_block
  claim differ_only_in_rank(old @blocks, @blocks), @is_ranked()
  claim @block(no_block) == (old self).block(no_block)

  Block { previous, next, .. } = @blocks[id]
  low = @blocks[previous].rank
  high = if next == no_block { 1 << rank_bits } else { Int(@blocks[next].rank) }
  half = (high - low) / 2
  if half == 0 { return @spread_ranks(id, low) }
  @blocks[id].rank = low + if next == no_block { min(half, rank_stride) } else { half }
}

// Ranks a block that has no room between its neighbors, one of which has the rank `near`. It finds
// the smallest aligned range of ranks around that one that's sparse enough, and spaces the range's
// blocks evenly. Larger ranges have to be sparser, which keeps the amortized cost logarithmic
// (Bender et al., "Two simplified algorithms for maintaining order in a list").
fn Seating.spread_ranks(edit self, id: BlockId, near: Rank) {
  proved require @is_ranked(), @has_matching_links(), @is_used(id), not @is_used(no_block)
  claim differ_only_in_rank(old @blocks, @blocks), @is_ranked()
  claim @block(no_block) == (old self).block(no_block)

  var first = id, last = id, count = 1, bits = 0, start = 0
  while bits < rank_bits and count >= 1 << (bits / 2) {
    bits += 1
    start = (near >> bits) << bits
    while @blocks[first].previous != no_block and @blocks[@blocks[first].previous].rank >= start {
      first = @blocks[first].previous
      count += 1
    }

    end = start + (1 << bits)
    while @blocks[last].next != no_block and @blocks[@blocks[last].next].rank < end {
      last = @blocks[last].next
      count += 1
    }
  }

  spacing = (1 << bits) / count
  var block = first
  for position in 0..count {
    invariant differ_only_in_rank(old @blocks, @blocks), @is_ranked_but_for(block)

    if block == no_block { panic("the range's blocks have been counted") }
    @blocks[block].rank = start + position * spacing + spacing / 2
    @check_rank(block)
    block = @blocks[block].next
  }

  @check_rank(block)
}

// An ask relies on the ranks to tell which siblings a value needs.
fn Seating.check_rank(self, id: BlockId) {
  previous = @blocks[id].previous
  if previous != no_block and @blocks[previous].rank > @blocks[id].rank {
    panic("ranks are spread in the order of their blocks")
  }
}
