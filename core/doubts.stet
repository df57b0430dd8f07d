// Which values may need an owed one from inside their own subtree, so that a search can skip
// others.
//
// Doubt only spreads upward from a debt, and so takes no time for a subtree or for siblings. What a
// value needs from outside its subtree is looked at when a search comes to it.

import ./debts { Debts, Time }
import ./heaps { Heaps }
import ./nodes { Slot }
import ./reach { Reach }
import ./shape { Shape }

// A doubt is `certain` if it came from a debt by real inputs. What needs such a value can't be
// checked without it, so stays in doubt as long as it does, and later doubts can stop there. Any
// other doubt is a guess, which only stops those of the same round of edits, and is that round.
type Doubt = Size

const no_doubt: Doubt = 0
const certain: Doubt = 1 << 56

pub type Doubts {
  width: Size,
  reaches: List<Reach>,
  doubts: List<Doubt> = [],
  round: Doubt = no_doubt,
  // The children that each attribute is in doubt at.
  heaps: Heaps,
  // The doubts that were set aside as their nodes were moved or removed.
  displaced: List<(Slot, Size)> = [],
  // When all of a parent's children were last searched for an attribute, if they didn't need all
  // that they might have of the parent. They can't come to need more without it being checked.
  searched_at: Map<(Slot, Size), Time> = Map(),
  // The values whose doubt has yet to be passed on.
  spreading: List<(Slot, Size)> = [],
}

pub fn Doubts.new(take reaches: List<Reach>) -> Doubts {
  Doubts { width: reaches.size, heaps: Heaps.new(reaches.size), reaches }
}

// ## Following edits

// Call this before a node is moved or removed.
pub fn Doubts.set_aside(edit self, shape: Shape, slot: Slot) {
  for attribute in 0..@width_at(slot) {
    if @has(slot, attribute) { @displaced.push((slot, attribute)) }
    @clear(shape, slot, attribute)
  }
}

// Call this after a removal, for the node and each of its descendants.
pub fn Doubts.forget(edit self, slot: Slot) {
  for attribute in 0..@width_at(slot) {
    if @has(slot, attribute) { @displaced.push((slot, attribute)) }
    @doubt(slot, attribute) = no_doubt
    @heaps.forget(slot, attribute)
  }
}

// A slot that's newer than the last round has no doubts.
fn Doubts.width_at(self, slot: Slot) -> Size {
  if slot * @width < @doubts.size { @width } else { 0 }
}

// Starts a round after some edits, and returns the doubts that they set aside.
pub fn Doubts.catch_up(edit self, slots: Size) -> List<(Slot, Size)> {
  @doubts.grow_to(slots * @width, no_doubt)
  @heaps.grow_to(slots)
  @round += 1
  @displaced.take()
}

// ## Raising and clearing doubts

// Doubts an owed value, and all above it that may need it.
pub fn Doubts.add_owed(edit self, shape: Shape, debts: Debts, slot: Slot, attribute: Size) {
  @raise(shape, debts, slot, attribute, certain)
  @spread(shape, debts)
}

// Doubts a value that may need an owed one, and all above it that may need it.
pub fn Doubts.add(edit self, shape: Shape, debts: Debts, slot: Slot, attribute: Size) {
  @raise(shape, debts, slot, attribute, @round)
  @spread(shape, debts)
}

// Doubts all that may need what the children owe, now that one of a node's values has changed.
pub fn Doubts.add_swept(edit self, shape: Shape, debts: Debts, slot: Slot, changed: Size) {
  for i in 0..@reaches[changed].by_children.size {
    @add(shape, debts, slot, @reaches[changed].by_children[i])
  }
}

fn Doubts.spread(edit self, shape: Shape, debts: Debts) {
  reaches = @reaches.take()
  while @spreading.pop() is some((slot, attribute)) {
    reach = reaches[attribute]
    doubt = @doubt(slot, attribute)
    for reader in reach.own_readers { @raise(shape, debts, slot, reader, doubt) }
    for reader in reach.by_children { @raise(shape, debts, slot, reader, @round) }
    parent = shape.links[slot].parent else continue
    for reader in reach.parent_readers { @raise(shape, debts, parent, reader, doubt) }
    for reader in reach.by_siblings { @raise(shape, debts, parent, reader, @round) }
  }

  @reaches = reaches
}

// A value that has been checked since the last edit needs no owed one, whatever a guess says.
inline fn Doubts.raise(
  edit self,
  shape: Shape,
  debts: Debts,
  slot: Slot,
  attribute: Size,
  doubt: Doubt,
) {
  was = @doubt(slot, attribute)
  if was >= doubt or debts.is_checked(slot, attribute) { return }
  if was == no_doubt { @heaps.add(shape, slot, attribute) }
  @doubt(slot, attribute) = doubt
  @spreading.push((slot, attribute))
}

pub fn Doubts.clear(edit self, shape: Shape, slot: Slot, attribute: Size) {
  if replace(edit @doubt(slot, attribute), no_doubt) != no_doubt {
    @heaps.remove(shape, slot, attribute)
  }
}

// ## What a search can skip

// Whether a value is sure to be up to date, along with all that it needs.
pub fn Doubts.can_skip(self, shape: Shape, debts: Debts, slot: Slot, attribute: Size) -> Bool {
  if @has(slot, attribute) { return false }
  parent = shape.links[slot].parent else return true
  reach = @reaches[attribute]
  @has_given(debts, parent, attribute)
    and reach.heirs.all(heir => not debts.is_swept_since(parent, heir, slot, attribute))
    and reach.of_earlier.all(read => {
      not (@heaps.earliest(parent, read) is some(other) and shape.comes_before(other, slot))
    })
}

pub fn Doubts.needs_of_parent(self, attribute: Size) -> [Size] { @reaches[attribute].of_parent }

// Whether all that its children's attribute needs of a parent is known to have been checked.
pub fn Doubts.has_given(self, debts: Debts, parent: Slot, attribute: Size) -> Bool {
  @needs_of_parent(attribute).all(read => {
    debts.is_checked(parent, read)
      or debts.checked_at(parent, read) < (@searched_at.get((parent, attribute)) else 0)
  })
}

// Call this when the attribute has been checked at each child, and the parent still hasn't given.
pub fn Doubts.note_searched(edit self, debts: Debts, parent: Slot, attribute: Size) {
  @searched_at[(parent, attribute)] = debts.edited_at
}

// Call this before the tree is refreshed by other means, which could change needs unnoticed.
pub fn Doubts.forget_searches(edit self) { @searched_at = Map() }

// Returns an attribute that a parent's children owe by a sweep, and that another of theirs may
// need.
pub fn Doubts.sweep_under(self, debts: Debts, parent: Slot, attribute: Size) -> Size? {
  copy @reaches[attribute].heirs.first_where(heir => debts.is_swept(parent, heir))
}

// Returns the earliest child that has a doubt about an attribute, or about one that a later
// sibling's may need.
pub fn Doubts.earliest_child(self, shape: Shape, parent: Slot, attribute: Size) -> Slot? {
  var earliest = @heaps.earliest(parent, attribute)
  for read in @reaches[attribute].of_earlier {
    child = @heaps.earliest(parent, read) else continue
    if not (earliest is some(other) and shape.comes_before(other, child)) { earliest = child }
  }

  earliest
}

fn Doubts.has(self, slot: Slot, attribute: Size) -> Bool { @doubt(slot, attribute) != no_doubt }

fn Doubts.doubt(self, slot: Slot, attribute: Size) -> edit Doubt {
  @doubts[slot * @width + attribute]
}
