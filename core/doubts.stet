// Which values may need an owed one, so that a search can skip all others.
//
// Doubt only spreads upward from a debt, to the runs and the ancestors that it's in, and so takes
// no time for a subtree or for siblings. What a value needs from outside its subtree is worked out
// from the runs' patterns when a search comes to it. A value is only doubted if it did need an owed
// one, and then it stays in doubt until it's checked.

import ./attribute_sets { AttributeSet }
import ./debts { Debts, Time }
import ./nodes { Slot }
import ./order { Reads }
import ./patterns { PatternId, Patterns, Spread, lone_leaf, no_siblings }
import ./runs { Links, Runs, nobody }
import ./shape { Shape }

// A node with its subtree.
data Subtree {
  pattern: PatternId = lone_leaf,
  // The node's attributes that are in doubt from inside it.
  doubted: AttributeSet = AttributeSet.new(),
  // The attributes that its children may owe by a sweep.
  swept: AttributeSet = AttributeSet.new(),
  is_reshaped: Bool = false,
}

// What's in doubt from inside a run. It leaves out the sweeps since it was updated, which all of
// its siblings owe unless it has been touched.
data Run { pattern: PatternId = no_siblings, doubted: Spread = Spread {}, updated_at: Time = 0 }

pub type Doubts {
  patterns: Patterns,
  runs: Runs = Runs.new(),
  subtrees: List<Subtree> = [],
  // The run that each node leads.
  led: List<Run> = [],
  // The nodes whose children, or their patterns, have changed since the last `catch_up`.
  reshaped: List<Slot> = [],
}

// The attributes have to be numbered in evaluation order. Call `catch_up` before anything else.
pub fn Doubts.new(reads: [Reads]) -> Doubts { Doubts { patterns: Patterns.new(reads) } }

// ## Following edits

// Takes in all the nodes of a tree. From then on, it has to be told of each edit to its shape.
pub fn Doubts.adopt(edit self, shape: Shape) {
  @grow_to(shape.links.size)
  for parent, links in shape.links {
    if links.is_vacant { continue }
    var previous = nobody, next = shape.first_child(Slot(parent))
    while next is some(child) {
      @runs.add(Slot(parent), child, previous, nobody)
      (previous, next) = (child, shape.next(child))
    }

    if previous != nobody { @note_reshaped(Slot(parent)) }
  }
}

// Call this after a node is inserted or moved.
pub fn Doubts.note_arrived(edit self, shape: Shape, slot: Slot) {
  parent = shape.links[slot].parent else return
  @grow_to(shape.links.size)
  @runs.add(parent, slot, shape.previous(slot) else nobody, shape.next(slot) else nobody)
  @note_reshaped(parent)
}

// Call this before a node is moved or removed.
pub fn Doubts.note_leaving(edit self, shape: Shape, slot: Slot) {
  parent = shape.links[slot].parent else return
  @runs.remove(parent, slot)
  @note_reshaped(parent)
}

// Call this after a removal, for the node and each of its descendants. Returns whether it may have
// had debts. Its sweeps are kept, since those pass to a node that takes its slot before a search.
pub fn Doubts.forget(edit self, slot: Slot) -> Bool {
  @runs.forget(slot)
  @subtrees[slot].pattern = lone_leaf
  replace(edit @subtrees[slot].doubted, AttributeSet.new()) != AttributeSet.new()
}

// Brings the patterns up to date after some edits, and spreads the doubts that have been moved.
pub fn Doubts.catch_up(edit self, shape: Shape, debts: Debts) {
  while @reshaped.pop() is some(slot) {
    @subtrees[slot].is_reshaped = false
    if shape.links[slot].is_vacant { continue }
    children = @update_children(debts, slot)
    pattern = @patterns.parent_of(@led[children].pattern)
    var doubted = @patterns.raised(
      pattern,
      Scan { doubts: self, debts, parent: slot }.through_run(Spread {}, children).any,
    )
    for each in @subtrees[slot].doubted.iter() { doubted.add_all(@patterns.needing(pattern, each)) }

    edit subtree = @subtrees[slot]
    if subtree.pattern == pattern and subtree.doubted == doubted { continue }
    (subtree.pattern, subtree.doubted) = (pattern, doubted)
    parent = shape.links[slot].parent else continue
    @runs.touch(slot)
    @note_reshaped(parent)
  }
}

fn Doubts.grow_to(edit self, slots: Size) {
  @runs.grow_to(slots)
  @subtrees.grow_to(slots, Subtree {})
  @led.grow_to(slots, Run {})
}

fn Doubts.note_reshaped(edit self, slot: Slot) {
  if not replace(edit @subtrees[slot].is_reshaped, true) { @reshaped.push(slot) }
}

// ## Raising and clearing doubts

// Doubts an owed value, and all above it that need it.
pub fn Doubts.add(edit self, shape: Shape, slot: Slot, attribute: Size) {
  @raise(shape, slot, @patterns.needing(@subtrees[slot].pattern, attribute))
}

// Doubts all above a node's children that need what they owe by a sweep.
pub fn Doubts.add_swept(edit self, shape: Shape, parent: Slot, attribute: Size) {
  @subtrees[parent].swept.add(attribute)
  of_children = @patterns.needing(@led[@runs.links[parent].children].pattern, attribute)
  @raise(shape, parent, @patterns.raised(@subtrees[parent].pattern, of_children))
}

// It stops at a node or a run that has the doubts already, as do all that are above that.
fn Doubts.raise(edit self, shape: Shape, start: Slot, take attributes: AttributeSet) {
  var slot = start, doubted = attributes
  while not @subtrees[slot].doubted.has_all(doubted) {
    @subtrees[slot].doubted.add_all(doubted)
    parent = shape.links[slot].parent else return
    var spread = Spread.of_one(doubted), leader = slot
    spread.pass(@patterns.get(@led[@runs.links[slot].later].pattern))
    loop {
      if @led[leader].doubted.has_all(spread) { return }
      @led[leader].doubted.add_all(spread)
      outer = @runs.links[leader].outer
      if outer == nobody { break }
      if @runs.links[outer].earlier == leader {
        spread.pass(@patterns.get(@subtrees[outer].pattern))
        spread.pass(@patterns.get(@led[@runs.links[outer].later].pattern))
      }

      leader = outer
    }

    (slot, doubted) = (parent, @patterns.raised(@subtrees[parent].pattern, spread.any))
  }
}

// Call this when a value has been checked. Its runs keep the doubt until a search looks at them.
pub fn Doubts.clear(edit self, slot: Slot, attribute: Size, was_owed: Bool) {
  was_doubted = @subtrees[slot].doubted.remove(attribute)
  if was_doubted or was_owed { @runs.touch(slot) }
}

// Returns the attributes that a node's children may owe by a sweep, and forgets them.
pub fn Doubts.take_swept(edit self, parent: Slot) -> AttributeSet {
  replace(edit @subtrees[parent].swept, AttributeSet.new())
}

// Updates the touched runs of a node's children, and returns the leader of them all.
fn Doubts.update_children(edit self, debts: Debts, parent: Slot) -> Slot {
  var done: Slot? = none
  while @runs.next_touched(parent, done) is some(leader) {
    Links { earlier, later, .. } = @runs.links[leader]
    start = @patterns.join(@led[earlier].pattern, @subtrees[leader].pattern)
    pattern = @patterns.join(start, @led[later].pattern)

    scan = Scan { doubts: self, debts, parent }
    doubted =
      scan.through_run(scan.through_child(scan.through_run(Spread {}, earlier), leader), later)
    @led[leader] = Run { pattern, doubted, updated_at: debts.clock }
    done = leader
  }

  @runs.links[parent].children
}

// ## What a search can skip

// Whether a value needs an owed one in its own subtree, or did.
fn Doubts.has(self, shape: Shape, debts: Debts, slot: Slot, attribute: Size) -> Bool {
  Subtree { pattern, doubted, .. } = @subtrees[slot]
  doubted.has(attribute) or @patterns.exits_of(pattern, attribute).heirs
    .iter()
    .any(heir => { debts.owes(shape.links[slot].parent, slot, heir) })
}

// Whether a value is sure to be up to date, along with all that it needs. Unless `looks_back`, that
// also takes what it needs of the previous sibling to have been checked, which is quicker to tell.
pub fn Doubts.can_skip(
  edit self,
  shape: Shape,
  debts: Debts,
  slot: Slot,
  attribute: Size,
  looks_back: Bool,
) -> Bool {
  if @has(shape, debts, slot, attribute) { return false }
  parent = shape.links[slot].parent else return true
  exits = @patterns.exits_of(@subtrees[slot].pattern, attribute)
  if exits.heirs.iter().any(heir => not @has_given(debts, parent, heir)) { return false }
  previous = shape.previous(slot) else return true
  if exits.previous.iter().all(read => debts.is_checked(previous, read)) { return true }
  if not looks_back { return false }

  var leader = @update_children(debts, parent), spread = Spread {}
  scan = @scan_for(debts, parent, attribute)
  loop {
    Links { earlier, later, .. } = @runs.links[leader]
    if shape.comes_before(slot, leader) {
      leader = earlier
      continue
    }

    spread = scan.through_child(scan.through_run(spread, earlier), leader)
    if leader == slot { return not spread.last.has(attribute) }
    leader = later
  }
}

// Returns the next sibling if it's plain from the two of them that its attribute can't be skipped.
pub fn Doubts.following(self, shape: Shape, debts: Debts, after: Slot?, attribute: Size) -> Slot? {
  slot = try after
  next = try shape.next(slot)
  if @has(shape, debts, next, attribute) { return next }
  reads = @patterns.exits_of(@subtrees[next].pattern, attribute).previous
  if reads.iter().any(read => @has(shape, debts, slot, read)) { next } else { none }
}

// Returns the earliest of a node's children whose attribute can't be skipped.
pub fn Doubts.earliest_child(edit self, debts: Debts, parent: Slot, attribute: Size) -> Slot? {
  var leader = @update_children(debts, parent), spread = Spread {}
  scan = @scan_for(debts, parent, attribute)
  if not scan.through_run(Spread {}, leader).any.has(attribute) { return none }
  while leader != nobody {
    Links { earlier, later, .. } = @runs.links[leader]
    ahead = scan.through_run(spread, earlier)
    if ahead.any.has(attribute) {
      leader = earlier
      continue
    }

    spread = scan.through_child(ahead, leader)
    if spread.any.has(attribute) { return leader }
    leader = later
  }

  panic("a run's doubts come from its parts")
}

// Returns the attributes of a node that an attribute of its children needs.
pub fn Doubts.needs_of_parent(self, parent: Slot, attribute: Size) -> AttributeSet {
  var needs = AttributeSet.new()
  for heir in @heirs_of(parent, attribute).iter() {
    for read in @patterns.parent_reads(heir) { needs.add(read) }
  }

  needs
}

fn Doubts.heirs_of(self, parent: Slot, attribute: Size) -> read AttributeSet {
  @patterns.exits_of(@led[@runs.links[parent].children].pattern, attribute).heirs
}

// Whether all that its children's attribute reads of a parent has been checked.
fn Doubts.has_given(self, debts: Debts, parent: Slot, heir: Size) -> Bool {
  @patterns.parent_reads(heir).all(read => debts.is_checked(parent, read))
}

// ## Carrying doubts along a family

type Scan {
  doubts: read Doubts,
  debts: read Debts,
  parent: Slot,
  // These are in doubt at every child, since they read a value of the parent that isn't checked.
  waiting: AttributeSet = AttributeSet.new(),
}

// The scan that this returns is only right about one attribute.
fn Doubts.scan_for(self, debts: Debts, parent: Slot, attribute: Size) -> Scan {
  var waiting = AttributeSet.new()
  for heir in @heirs_of(parent, attribute).iter() {
    if not @has_given(debts, parent, heir) { waiting.add(heir) }
  }

  Scan { doubts: self, debts, parent, waiting }
}

fn Scan.through_run(self, take spread: Spread, leader: Slot) -> Spread {
  if leader == nobody { return spread }
  run = @doubts.led[leader]
  @through(
    spread,
    run.pattern,
    run.doubted,
    each => @debts.is_swept_since(@parent, each, run.updated_at),
  )
}

fn Scan.through_child(self, take spread: Spread, child: Slot) -> Spread {
  Subtree { pattern, doubted, .. } = @doubts.subtrees[child]
  @through(spread, pattern, Spread.of_one(doubted), each => @debts.owes(@parent, child, each))
}

inline fn Scan.through(
  self,
  take spread: Spread,
  id: PatternId,
  doubted: Spread,
  owes_sweep: fn(Size) -> Bool,
) -> Spread {
  pattern = @doubts.patterns.get(id)
  spread.pass(pattern)
  spread.add_all(doubted)
  for heir in @waiting.iter() { spread.add_all(pattern.from_each[heir]) }
  for heir in @doubts.subtrees[@parent].swept.iter() {
    if owes_sweep(heir) { spread.add_all(pattern.from_each[heir]) }
  }

  spread
}
