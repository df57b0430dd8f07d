// Tells a search where to look for a value's inputs, and which of them it can pass over.
//
// All of a search's shortcuts are here. Without them it would come to every value that its goal
// needs, and hand out the same ones.

import ./debts { Debts }
import ./doubts { Doubts }
import ./nodes { Slot }
import ./order { Reads }
import ./running { find_running, is_running }
import ./seating { finds_neighbors }
import ./shape { Shape }

// The nodes at which to look for an input. `earlier` is all of the earlier siblings. It takes the
// place of `previous` for a running attribute, so that a search can go straight to any of them.
pub type Source = own | parent | previous | earlier | children

pub data Lookup { source: Source, read: Size }

pub type Guide {
  // Where each attribute's inputs are, in the order that they're searched.
  pub readonly lookups: List<List<Lookup>>,
  pub doubts: Doubts,
}

// This adds one more attribute, `everything`, which needs all of a subtree's values.
pub fn Guide.new(shape: Shape, reads: [Reads]) -> Guide {
  claim result.follows(reads)

  everything = reads.size
  own = List.filled_by(reads.size, each => Size(each))
  all_reads = reads + [Reads { own, children: [everything] }]
  running = find_running(reads)
  Guide {
    lookups: all_reads.map(each => lookups_of(each, running)),
    doubts: Doubts.new(shape, all_reads),
  }
}

// A search that takes earlier attributes first soon comes to what they need of the parent, and can
// then skip the others that need it.
fn lookups_of(reads: Reads, running: [Bool]) -> List<Lookup> {
  claim every lookup in result { lookup.is_among(reads, read => running.get(read) == true) }

  reads.own.sorted().map(read => Lookup { source: :own, read })
    + reads.parent.sorted().map(read => Lookup { source: :parent, read })
    + reads.previous.sorted()
      .map(read => Lookup { source: if running[read] { :earlier } else { :previous }, read })
    + reads.children.sorted().map(read => Lookup { source: :children, read })
}

// ## Skipping a value

// How many steps a search has taken from a sibling to the previous one, on its way to a value.
pub type Pace { steps_back: Size = 0 }

// Looking at all the earlier siblings may end a long walk back through them, but costs about as
// much as this many steps. So a search only does it this often.
const stride = 16

pub fn Pace.new() -> Pace { Pace {} }

// Returns the pace after a step from one node to another.
pub fn Pace.after(self, shape: Shape, from: Slot, to: Slot) -> Pace {
  Pace { steps_back: @steps_back + Int(to == shape.previous(from)) }
}

// Whether a value is sure to be up to date, so that its inputs needn't be searched.
pub inline fn Guide.can_skip(
  edit self,
  shape: Shape,
  debts: Debts,
  slot: Slot,
  attribute: Size,
  pace: Pace,
) -> Bool {
  if pace.steps_back % stride == stride - 1 {
    return @doubts.is_clear(shape, debts, slot, attribute)
  }

  @doubts.glance(shape, debts, slot, attribute) == :clear
}

// ## Skipping siblings

// Returns the next of a node's earlier siblings whose running attribute is unchecked and may be
// out of date. `after` is the one that this returned last.
internal fn Guide.next_earlier(
  edit self,
  shape: Shape,
  edit debts: Debts,
  slot: Slot,
  read: Size,
  after: Slot?,
) -> Slot? {
  proved require shape.is_live(slot)
  claim debts.owes_same_as(old debts, shape)
  claim if result is some(earlier) {
    shape.is_live(earlier) and shape.seating.is_before(earlier, slot)
  }

  proof finds_neighbors(shape.seating, slot)
  previous = try shape.previous(slot)
  if debts.is_checked(previous, read) { return none }

  // This is how a change is handed along, and is quicker than a search of them all.
  if shape.previous(previous) is some(it) and debts.is_checked(it, read) { return previous }
  if @next_child(shape, edit debts, try shape.links[slot].parent, read, after) is some(next)
      and shape.comes_before(next, slot) {
    return next
  }

  skip(shape, edit debts, previous, read)
  none
}

// Returns the next of a parent's children whose attribute is unchecked and may be out of date.
// `after` is the one that this returned last.
internal fn Guide.next_child(
  edit self,
  shape: Shape,
  edit debts: Debts,
  parent: Slot,
  read: Size,
  after: Slot?,
) -> Slot? {
  proved require shape.is_live(parent)
  claim debts.owes_same_as(old debts, shape)
  claim if result is some(child) {
    shape.is_live(child) and shape.seating.is_child(child, parent)
  }

  next = debts.if_unchecked(@doubts.following(shape, debts, after, read), read)
    else try @earliest_child(shape, edit debts, parent, read)
  if shape.links[next].parent != parent { panic("a parent's spans have only its children") }
  next
}

fn Guide.earliest_child(
  edit self,
  shape: Shape,
  edit debts: Debts,
  parent: Slot,
  read: Size,
) -> Slot? {
  claim debts.owes_same_as(old debts, shape)

  if shape.first_child(parent) is none { return none }

  // Checking these off here saves a search that would go down to the children and back up for them.
  needs = @doubts.needs_of_parent(parent, read)
  for given in needs.iter() {
    if not debts.is_checked(parent, given) and @doubts.is_clear(shape, debts, parent, given) {
      skip(shape, edit debts, parent, given)
    }
  }

  child = try @doubts.earliest_child(shape, debts, parent, read)
  if debts.is_checked(child, read) { panic("a value that has been checked isn't in doubt") }
  child
}

// Checks off a value that's known to need no owed one, without a search.
fn skip(shape: Shape, edit debts: Debts, slot: Slot, attribute: Size) {
  claim debts.owes_same_as(old debts, shape)

  if debts.owes(shape.links[slot].parent, slot, attribute) { panic("an owed value is in doubt") }
  debts.check_off(slot, attribute)
}

// ## What the claims mean

// Each attribute's lookups are for inputs that it declared.
pub spec fn Guide.follows(self, reads: [Reads]) -> Bool {
  @lookups.size > reads.size and every attribute, each in reads {
    every lookup in @lookups[attribute] { lookup.is_among(each, read => is_running(reads, read)) }
  }
}

pub spec fn Lookup.is_among(self, reads: Reads, is_running_at: fn(Size) -> Bool) -> Bool {
  match @source {
    :own => reads.own.has(@read)
    :parent => reads.parent.has(@read)
    :previous => reads.previous.has(@read)
    :earlier => reads.previous.has(@read) and is_running_at(@read)
    :children => reads.children.has(@read)
  }
}
