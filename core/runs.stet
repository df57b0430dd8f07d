// Divides each parent's children into runs, so that any stretch of them is made of a few.
//
// Each child leads one run, which has a run of earlier siblings, the child, and a run of later
// ones. They form a treap, so a child is in a logarithmic number of runs, and an edit seldom
// changes more than two.

import ./nodes { Slot, root }

// The root is nobody's child, so it can stand for the leader of an empty run.
pub const nobody: Slot = root

pub data Links {
  earlier: Slot = nobody,
  later: Slot = nobody,
  // The leader of the run that this one is a part of.
  outer: Slot = nobody,
  // The leader of the run of all this node's children.
  children: Slot = nobody,
  // If a run is touched, so are all that it's a part of.
  is_touched: Bool = false,
}

pub type Runs { pub readonly links: List<Links> }

pub fn Runs.new() -> Runs { Runs { links: [] } }

pub fn Runs.grow_to(edit self, slots: Size) { @links.grow_to(slots, Links {}) }

// Adds a child after another, or first if `previous` is nobody.
pub fn Runs.add(edit self, parent: Slot, slot: Slot, previous: Slot) {
  var outer = previous
  var next = if previous == nobody { @links[parent].children } else { @links[previous].later }
  while next != nobody { (outer, next) = (next, @links[next].earlier) }
  @links[slot].outer = outer
  if outer == nobody {
    @links[parent].children = slot
  } else {
    @part(outer, is_earlier: outer != previous) = slot
  }

  @touch(slot)
  while @links[slot].outer != nobody and priority(slot) > priority(@links[slot].outer) {
    @promote(parent, slot)
  }
}

// Takes a child out. It keeps its own children.
pub fn Runs.remove(edit self, parent: Slot, slot: Slot) {
  @touch(slot)
  loop {
    Links { earlier, later, children, .. } = @links[slot]
    if earlier == nobody or later == nobody {
      @substitute(parent, slot, if earlier == nobody { later } else { earlier })
      @links[slot] = Links { children }
      return
    }

    @promote(parent, if priority(earlier) > priority(later) { earlier } else { later })
  }
}

// Call this for each node of a removed subtree, once its top has been taken out.
pub fn Runs.forget(edit self, slot: Slot) { @links[slot] = Links {} }

// Returns the last of a parent's children that passes a test, if all that do are at the start.
pub fn Runs.last_where(self, parent: Slot, test: fn(Slot) -> Bool) -> Slot {
  var found = nobody, leader = @links[parent].children
  while leader != nobody {
    if test(leader) { found = leader }
    leader = @part(leader, is_earlier: found != leader)
  }

  found
}

// Notes that something has changed in each run that a child is in.
pub fn Runs.touch(edit self, slot: Slot) {
  var leader = slot
  while leader != nobody and not @links[leader].is_touched {
    @links[leader].is_touched = true
    leader = @links[leader].outer
  }
}

// Returns the next of a family's touched runs, each after its parts, which is then no longer
// touched. `after` is the one that this returned last.
pub inline fn Runs.next_touched(edit self, parent: Slot, after: Slot?) -> Slot? {
  var leader = if after is some(part) { @links[part].outer } else { @links[parent].children }
  while @links[leader].is_touched {
    Links { earlier, later, .. } = @links[leader]
    if @links[earlier].is_touched {
      leader = earlier
    } else if @links[later].is_touched {
      leader = later
    } else {
      @links[leader].is_touched = false
      return leader
    }
  }

  none
}

// Makes a child the leader of the run that its own was a part of. That one has to be touched.
fn Runs.promote(edit self, parent: Slot, slot: Slot) {
  outer = @links[slot].outer
  is_earlier = @links[outer].earlier == slot
  @substitute(parent, outer, slot)
  between = replace(edit @part(slot, not is_earlier), outer)
  @part(outer, is_earlier) = between
  if between != nobody { @links[between].outer = outer }
  @links[outer].outer = slot
  @links[slot].is_touched = true
}

// Puts one run where another was.
fn Runs.substitute(edit self, parent: Slot, leaving: Slot, coming: Slot) {
  outer = @links[leaving].outer
  if coming != nobody { @links[coming].outer = outer }
  if outer == nobody {
    @links[parent].children = coming
  } else {
    @part(outer, @links[outer].earlier == leaving) = coming
  }
}

fn Runs.part(self, leader: Slot, is_earlier: Bool) -> edit Slot {
  if is_earlier { @links[leader].earlier } else { @links[leader].later }
}

// Scrambles a slot, by the finalizer of SplitMix64.
fn priority(slot: Slot) -> u64 {
  once = (u64(slot) ^ (u64(slot) >> 30)) *% 0xbf58_476d_1ce4_e5b9
  twice = (once ^ (once >> 27)) *% 0x94d0_49bb_1331_11eb
  twice ^ (twice >> 31)
}
