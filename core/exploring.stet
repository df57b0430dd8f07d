// Keeps the spans and their patterns in step with the tree.
//
// A node isn't explored until a search, a debt or an edit comes near it, so that the first ask
// takes no time for the rest. Until then, it's taken to have every need that it could have. A
// search that this leads to it explores it, and so isn't led there again.

part of doubts

// This many siblings on each side are explored with a node, since they share the work on its spans.
const neighborhood = 4

// Call this before a node is inserted or moved, and before `note_leaving`.
pub fn Doubts.note_opening(edit self, shape: Shape, gap: Gap) {
  @explore(shape, gap.previous else gap.parent)
}

// Call this after a node is inserted or moved.
pub fn Doubts.note_arrived(edit self, shape: Shape, slot: Slot) {
  @enlist(shape, slot, shape.previous(slot) else no_leader)
  @at(slot).is_explored = true
  @note_reshaped(slot)
}

// Call this before a node is moved or removed.
pub fn Doubts.note_leaving(edit self, shape: Shape, slot: Slot) {
  @explore(shape, slot)
  @spans.remove(parent_of(shape, slot), slot)
  @note_reshaped(parent_of(shape, slot))
}

// Call this after a removal, for the node and each of its descendants. Returns whether it may have
// had debts. Its sweeps are kept, since those pass to a node that takes its slot before a search.
pub fn Doubts.forget(edit self, slot: Slot) -> Bool {
  if not @is_member(slot) { return false }
  @spans.forget(slot)
  replace(edit @at(slot).doubted, AttributeSet.new()) != AttributeSet.new()
}

// Brings the patterns up to date, and spreads the doubts that edits have moved.
pub fn Doubts.update_reshaped(edit self, shape: Shape, debts: Debts) {
  while @reshaped.pop() is some(slot) {
    @at(slot).is_reshaped = false
    if shape.links[slot].is_vacant { continue }
    children = @update_children(debts, slot)
    pattern = @patterns.parent_of(@at(children).span.pattern)
    below = Scan { doubts: self, debts, parent: slot }.through_span(Spread {}, children)
    var doubted = @patterns.raised(pattern, below.any)
    for each in @at(slot).doubted.iter() { doubted.add_all(@patterns.needing(pattern, each)) }

    edit member = @at(slot)
    if member.pattern == pattern and member.doubted == doubted { continue }
    (member.pattern, member.doubted) = (pattern, doubted)
    parent = shape.links[slot].parent else continue
    @spans.touch(slot)
    @note_reshaped(parent)
  }

  if @patterns.work_done() > @members.size + spare_patterns { @drop_unused_patterns() }
}

// Most attributes never come near this many, but edits can keep making new patterns for some.
const spare_patterns = 256

fn Doubts.drop_unused_patterns(edit self) {
  var ids = @members.flat_map(member => [member.pattern, member.span.pattern].list())
  @patterns.keep_only(edit ids)
  for i, edit member in @members {
    (member.pattern, member.span.pattern) = (ids[2 * i], ids[2 * i + 1])
  }
}

// Gets a node ready to be doubted or searched.
inline fn Doubts.ensure_explored(edit self, shape: Shape, debts: Debts, slot: Slot) {
  if @at(slot).is_explored { return }
  @explore(shape, slot)
  @update_reshaped(shape, debts)
}

// Explores a node, after any of its ancestors that haven't been.
fn Doubts.explore(edit self, shape: Shape, slot: Slot) {
  var path = List<Slot>(), ancestor = slot
  while not @at(ancestor).is_explored {
    path.push(ancestor)
    ancestor = parent_of(shape, ancestor)
  }

  for each in reverse path { @explore_around(shape, each) }
}

fn Doubts.explore_around(edit self, shape: Shape, slot: Slot) {
  var first = slot
  for _ in 0..neighborhood {
    previous = shape.previous(first) else break
    if @at(previous).is_explored { break }
    first = previous
  }

  parent = parent_of(shape, slot)
  @note_reshaped(parent)
  var last = @spans.last_where(parent, member => not shape.comes_before(first, member))
  var child = first
  for _ in 0..2 * neighborhood {
    if not @is_member(child) { @enlist(shape, child, last) }
    @mark_explored(shape, child)
    last = child
    child = shape.next(child) else return
    if @at(child).is_explored { return }
  }

  if not @is_member(child) { @enlist(shape, child, last) }
}

// Makes a member stand for just its own node, and its first child for all of the children.
fn Doubts.mark_explored(edit self, shape: Shape, slot: Slot) {
  @at(slot).is_explored = true
  @spans.touch(slot)
  @note_reshaped(slot)
  if shape.first_child(slot) is some(child) { @enlist(shape, child, no_leader) }
}

// Adds a node to its parent's spans, after another member or first.
fn Doubts.enlist(edit self, shape: Shape, slot: Slot, previous: Slot) {
  @make_room(shape, slot)
  @spans.add(parent_of(shape, slot), slot, previous)
  @note_reshaped(parent_of(shape, slot))
}

fn Doubts.make_room(edit self, shape: Shape, slot: Slot) {
  @spans.grow_to(shape.links.size)
  @positions.grow_to(shape.links.size, 0)
  if @is_member(slot) { return }
  @positions[slot] = @members.size
  @members.push(Member {})
}

fn Doubts.is_member(self, slot: Slot) -> Bool { @positions[slot] != 0 }

fn Doubts.note_reshaped(edit self, slot: Slot) {
  if not replace(edit @at(slot).is_reshaped, true) { @reshaped.push(slot) }
}

fn parent_of(shape: Shape, child: Slot) -> Slot {
  shape.links[child].parent else panic("the root is explored first, and is in no span")
}
