// Divides each parent's children into spans, so that any stretch of them is made of a few.
//
// Each child leads one span, which has a span of earlier siblings, the child, and a span of later
// ones. They form a treap, so a child is in a logarithmic number of spans, and an edit seldom
// changes more than two.

import ./nodes { Slot, root }

// The root is nobody's child, so it can stand for the leader of an empty span.
pub const no_leader: Slot = root

pub data SpanLinks {
  earlier: Slot = no_leader,
  later: Slot = no_leader,
  // The leader of the span that this one is a part of.
  outer: Slot = no_leader,
  // The leader of the span of all this node's children.
  children: Slot = no_leader,
  // If a span is touched, so are all that it's a part of.
  is_touched: Bool = false,
}

pub type Spans { pub readonly links: List<SpanLinks> }

pub fn Spans.new() -> Spans { Spans { links: [] } }

pub fn Spans.grow_to(edit self, slots: Size) { @links.grow_to(slots, SpanLinks {}) }

// Adds a child after another, or first if `previous` is `no_leader`.
pub fn Spans.add(edit self, parent: Slot, slot: Slot, previous: Slot) {
  var outer = previous
  var next = if previous == no_leader { @links[parent].children } else { @links[previous].later }
  while next != no_leader { (outer, next) = (next, @links[next].earlier) }
  @links[slot].outer = outer
  if outer == no_leader {
    @links[parent].children = slot
  } else {
    @part(outer, is_earlier: outer != previous) = slot
  }

  @touch(slot)
  while @links[slot].outer != no_leader and priority(slot) > priority(@links[slot].outer) {
    @promote(parent, slot)
  }
}

// Takes a child out. It keeps its own children.
pub fn Spans.remove(edit self, parent: Slot, slot: Slot) {
  @touch(slot)
  loop {
    SpanLinks { earlier, later, children, .. } = @links[slot]
    if earlier == no_leader or later == no_leader {
      @substitute(parent, slot, if earlier == no_leader { later } else { earlier })
      @links[slot] = SpanLinks { children }
      return
    }

    @promote(parent, if priority(earlier) > priority(later) { earlier } else { later })
  }
}

// Call this for each node of a removed subtree, once its top has been taken out.
pub fn Spans.forget(edit self, slot: Slot) { @links[slot] = SpanLinks {} }

// Returns the last of a parent's children that passes a test, if all that do are at the start.
pub fn Spans.last_where(self, parent: Slot, test: fn(Slot) -> Bool) -> Slot {
  var found = no_leader, leader = @links[parent].children
  while leader != no_leader {
    if test(leader) { found = leader }
    leader = @part(leader, is_earlier: found != leader)
  }

  found
}

// Notes that something has changed in each span that a child is in.
pub fn Spans.touch(edit self, slot: Slot) {
  var leader = slot
  while leader != no_leader and not @links[leader].is_touched {
    @links[leader].is_touched = true
    leader = @links[leader].outer
  }
}

// Returns the next of a family's touched spans, each after its parts, which is then no longer
// touched. `after` is the one that this returned last.
pub inline fn Spans.next_touched(edit self, parent: Slot, after: Slot?) -> Slot? {
  var leader = if after is some(part) { @links[part].outer } else { @links[parent].children }
  while @links[leader].is_touched {
    SpanLinks { earlier, later, .. } = @links[leader]
    if @links[earlier].is_touched {
      leader = earlier
    } else if @links[later].is_touched {
      leader = later
    } else {
      @links[leader].is_touched = false
      return leader
    }
  }

  none
}

// Makes a child the leader of the span that its own was a part of. That one has to be touched.
fn Spans.promote(edit self, parent: Slot, slot: Slot) {
  outer = @links[slot].outer
  is_earlier = @links[outer].earlier == slot
  @substitute(parent, outer, slot)
  between = replace(edit @part(slot, not is_earlier), outer)
  @part(outer, is_earlier) = between
  if between != no_leader { @links[between].outer = outer }
  @links[outer].outer = slot
  @links[slot].is_touched = true
}

// Puts one span where another was.
fn Spans.substitute(edit self, parent: Slot, leaving: Slot, coming: Slot) {
  outer = @links[leaving].outer
  if coming != no_leader { @links[coming].outer = outer }
  if outer == no_leader {
    @links[parent].children = coming
  } else {
    @part(outer, @links[outer].earlier == leaving) = coming
  }
}

fn Spans.part(self, leader: Slot, is_earlier: Bool) -> edit Slot {
  if is_earlier { @links[leader].earlier } else { @links[leader].later }
}

// Scrambles a slot, by the finalizer of SplitMix64.
fn priority(slot: Slot) -> u64 {
  once = (u64(slot) ^ (u64(slot) >> 30)) *% 0xbf58_476d_1ce4_e5b9
  twice = (once ^ (once >> 27)) *% 0x94d0_49bb_1331_11eb
  twice ^ (twice >> 31)
}
