// Which values may need an owed one, so that a search can skip all others.
//
// Doubt only spreads upward from a debt, to the spans and the ancestors that it's in, and so takes
// no time for a subtree or for siblings. What a value needs from outside its subtree is worked out
// from the spans' patterns when a search comes to it. A doubted value stays so until it's checked.

import ./attribute_sets { AttributeSet }
import ./debts { Debts, Time }
import ./nodes { Slot, root }
import ./order { Reads }
import ./patterns { PatternId, Patterns, Spread, no_siblings, unknown_siblings }
import ./shape { Gap, Shape }
import ./spans { SpanLinks, Spans, no_leader }

part exploring

// A node in its parent's spans, with its subtree. Until it's explored, it also stands for the later
// siblings as far as the next member, and none of them owes anything but by a sweep.
data Member {
  is_explored: Bool = false,
  is_reshaped: Bool = false,
  pattern: PatternId = unknown_siblings,
  // The node's attributes that are in doubt from inside its subtree.
  doubted: AttributeSet = AttributeSet.new(),
  // The attributes that its children may owe by a sweep.
  swept: AttributeSet = AttributeSet.new(),
  // The span that it leads.
  span: Span = Span {},
}

// What's in doubt from inside a span. It leaves out the sweeps since it was updated, which all of
// its siblings owe unless it has been touched.
data Span { pattern: PatternId = no_siblings, doubted: Spread = Spread {}, updated_at: Time = 0 }

pub type Doubts {
  patterns: Patterns,
  spans: Spans = Spans.new(),
  // Each slot's position in `members`. The first of those is never changed, and is for all the
  // nodes that aren't members.
  positions: List<Size> = [],
  members: List<Member> = [Member {}],
  // The nodes whose children, or their patterns, have changed since the last `update_reshaped`.
  reshaped: List<Slot> = [],
}

// The attributes have to be in evaluation order. From now on, report each edit to the tree's shape.
pub fn Doubts.new(shape: Shape, reads: [Reads]) -> Doubts {
  var doubts = Doubts { patterns: Patterns.new(reads) }
  doubts.make_room(shape, root)
  doubts.mark_explored(shape, root)
  doubts
}

inline fn Doubts.at(self, slot: Slot) -> edit Member { @members[@positions[slot]] }

// ## Raising and clearing doubts

// Doubts an owed value, and all above it that need it.
pub fn Doubts.add(edit self, shape: Shape, debts: Debts, slot: Slot, attribute: Size) {
  @ensure_explored(shape, debts, slot)
  @raise(shape, slot, @patterns.needing(@at(slot).pattern, attribute))
}

// Doubts all above a node's children that need what they owe by a sweep.
pub fn Doubts.add_swept(edit self, shape: Shape, parent: Slot, attribute: Size) {
  @at(parent).swept.add(attribute)
  of_children = @patterns.needing(@at(@spans.links[parent].children).span.pattern, attribute)
  @raise(shape, parent, @patterns.raised(@at(parent).pattern, of_children))
}

// It stops at a node or a span that has the doubts already, as do all that are above that.
fn Doubts.raise(edit self, shape: Shape, start: Slot, take attributes: AttributeSet) {
  var slot = start, doubted = attributes
  while not @at(slot).doubted.has_all(doubted) {
    @at(slot).doubted.add_all(doubted)
    parent = shape.links[slot].parent else return
    var spread = Spread.of_one(doubted), leader = slot
    spread.pass(@patterns.get(@at(@spans.links[slot].later).span.pattern))
    loop {
      if @at(leader).span.doubted.has_all(spread) { return }
      @at(leader).span.doubted.add_all(spread)
      outer = @spans.links[leader].outer
      if outer == no_leader { break }
      if @spans.links[outer].earlier == leader {
        spread.pass(@patterns.get(@at(outer).pattern))
        spread.pass(@patterns.get(@at(@spans.links[outer].later).span.pattern))
      }

      leader = outer
    }

    (slot, doubted) = (parent, @patterns.raised(@at(parent).pattern, spread.any))
  }
}

// Call this when a value has been checked. Its spans keep the doubt until a search looks at them.
pub fn Doubts.settle(edit self, slot: Slot, attribute: Size, was_owed: Bool) {
  was_doubted = @at(slot).doubted.remove(attribute)
  if was_doubted or was_owed { @spans.touch(slot) }
}

// Returns the attributes that a node's children may owe by a sweep, and forgets them.
pub fn Doubts.take_swept(edit self, parent: Slot) -> AttributeSet {
  replace(edit @at(parent).swept, AttributeSet.new())
}

// Updates the touched spans of a node's children, and returns the leader of them all.
fn Doubts.update_children(edit self, debts: Debts, parent: Slot) -> Slot {
  var done: Slot? = none
  while @spans.next_touched(parent, done) is some(leader) {
    SpanLinks { earlier, later, .. } = @spans.links[leader]
    start = @patterns.join(@at(earlier).span.pattern, @at(leader).pattern)
    pattern = @patterns.join(start, @at(later).span.pattern)

    scan = Scan { doubts: self, debts, parent }
    doubted =
      scan.through_span(scan.through_child(scan.through_span(Spread {}, earlier), leader), later)
    @at(leader).span = Span { pattern, doubted, updated_at: debts.clock }
    done = leader
  }

  @spans.links[parent].children
}

// ## What a search can skip

// Whether a value is in doubt from inside its node's subtree.
fn Doubts.has(self, shape: Shape, debts: Debts, slot: Slot, attribute: Size) -> Bool {
  Member { pattern, doubted, .. } = @at(slot)
  if doubted.has(attribute) { return true }
  heirs = @patterns.exits_of(pattern, attribute).heirs
  heirs.iter().any(heir => debts.owes(shape.links[slot].parent, slot, heir))
}

// A value is clear if it's sure to be up to date, along with all that it needs.
pub type Verdict = clear | in_doubt | depends_on_earlier_siblings

// Judges a value by its own node, its parent and its previous sibling, which is quick.
pub fn Doubts.glance(
  edit self,
  shape: Shape,
  debts: Debts,
  slot: Slot,
  attribute: Size,
) -> Verdict {
  @ensure_explored(shape, debts, slot)
  if @has(shape, debts, slot, attribute) { return :in_doubt }
  parent = shape.links[slot].parent else return :clear
  exits = @patterns.exits_of(@at(slot).pattern, attribute)
  if exits.heirs.iter().any(heir => not @has_given(debts, parent, heir)) { return :in_doubt }
  previous = shape.previous(slot) else return :clear
  if exits.previous.iter().all(read => debts.is_checked(previous, read)) { return :clear }
  :depends_on_earlier_siblings
}

// Whether a value is clear, given all of its node's earlier siblings.
pub inline fn Doubts.is_clear(
  edit self,
  shape: Shape,
  debts: Debts,
  slot: Slot,
  attribute: Size,
) -> Bool {
  match @glance(shape, debts, slot, attribute) {
    :clear => true
    :in_doubt => false
    :depends_on_earlier_siblings => not @has_from_siblings(shape, debts, slot, attribute)
  }
}

fn Doubts.has_from_siblings(
  edit self,
  shape: Shape,
  debts: Debts,
  slot: Slot,
  attribute: Size,
) -> Bool {
  parent = parent_of(shape, slot)
  family = @update_children(debts, parent)
  (_, spread) = @scan_for(debts, parent, attribute).as_far_as(shape, family, :child(slot))
  spread.last.has(attribute)
}

// Returns the next sibling if it's plain from the two of them that its attribute isn't clear.
pub fn Doubts.following(self, shape: Shape, debts: Debts, after: Slot?, attribute: Size) -> Slot? {
  slot = try after
  next = try shape.next(slot)
  if @has(shape, debts, next, attribute) { return next }
  reads = @patterns.exits_of(@at(next).pattern, attribute).previous
  if reads.iter().any(read => @has(shape, debts, slot, read)) { next } else { none }
}

// Returns the earliest of a node's children whose attribute isn't clear.
pub fn Doubts.earliest_child(
  edit self,
  shape: Shape,
  debts: Debts,
  parent: Slot,
  attribute: Size,
) -> Slot? {
  family = @update_children(debts, parent)
  scan = @scan_for(debts, parent, attribute)
  if not scan.through_span(Spread {}, family).any.has(attribute) { return none }
  scan.as_far_as(shape, family, :first_doubt(attribute)).0
}

// Returns the attributes of a node that an attribute of its children needs.
pub fn Doubts.needs_of_parent(self, parent: Slot, attribute: Size) -> AttributeSet {
  var needs = AttributeSet.new()
  for heir in @heirs_of(parent, attribute).iter() {
    for read in @patterns.parent_reads(heir) { needs.add(read) }
  }

  needs
}

fn Doubts.heirs_of(self, parent: Slot, attribute: Size) -> read AttributeSet {
  @patterns.exits_of(@at(@spans.links[parent].children).span.pattern, attribute).heirs
}

// Whether all that its children's attribute reads of a parent has been checked.
fn Doubts.has_given(self, debts: Debts, parent: Slot, heir: Size) -> Bool {
  @patterns.parent_reads(heir).all(read => debts.is_checked(parent, read))
}

// ## Carrying doubts along a family

type Scan {
  doubts: read Doubts,
  debts: read Debts,
  parent: Slot,
  // These are in doubt at every child, since they read a value of the parent that isn't checked.
  waiting: AttributeSet = AttributeSet.new(),
}

// The scan that this returns is only right about one attribute.
fn Doubts.scan_for(self, debts: Debts, parent: Slot, attribute: Size) -> Scan {
  var waiting = AttributeSet.new()
  for heir in @heirs_of(parent, attribute).iter() {
    if not @has_given(debts, parent, heir) { waiting.add(heir) }
  }

  Scan { doubts: self, debts, parent, waiting }
}

// Where a scan ends: at a given child, or at the first where an attribute is in doubt.
type Target = child(Slot) | first_doubt(Size)

inline fn Target.is_reached_by(self, spread: Spread) -> Bool {
  self is :first_doubt(attribute) and spread.any.has(attribute)
}

// Goes down through a family's spans to a target, which has to be among them. Returns that child,
// and what's in doubt from the first child up to and including it.
inline fn Scan.as_far_as(self, shape: Shape, family: Slot, target: Target) -> (Slot, Spread) {
  var leader = family, spread = Spread {}
  while leader != no_leader {
    SpanLinks { earlier, later, .. } = @doubts.spans.links[leader]
    if target is :child(slot) and shape.comes_before(slot, leader) {
      leader = earlier
      continue
    }

    ahead = @through_span(spread, earlier)
    if target.is_reached_by(ahead) {
      leader = earlier
      continue
    }

    spread = @through_child(ahead, leader)
    if target == :child(leader) or target.is_reached_by(spread) { return (leader, spread) }
    leader = later
  }

  panic("a span's children and doubts come from its parts")
}

fn Scan.through_span(self, take spread: Spread, leader: Slot) -> Spread {
  if leader == no_leader { return spread }
  span = @doubts.at(leader).span
  @through(
    spread,
    span.pattern,
    span.doubted,
    each => @debts.is_swept_since(@parent, each, span.updated_at),
  )
}

fn Scan.through_child(self, take spread: Spread, child: Slot) -> Spread {
  Member { pattern, doubted, .. } = @doubts.at(child)
  @through(spread, pattern, Spread.of_one(doubted), each => @debts.owes(@parent, child, each))
}

inline fn Scan.through(
  self,
  take spread: Spread,
  id: PatternId,
  doubted: Spread,
  owes_sweep: fn(Size) -> Bool,
) -> Spread {
  pattern = @doubts.patterns.get(id)
  spread.pass(pattern)
  spread.add_all(doubted)
  for heir in @waiting.iter() { spread.add_all(pattern.from_each[heir]) }
  for heir in @doubts.at(@parent).swept.iter() {
    if owes_sweep(heir) { spread.add_all(pattern.from_each[heir]) }
  }

  spread
}
