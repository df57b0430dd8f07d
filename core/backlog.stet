// The values that asks have left owed. It hands them out one at a time, as a search finds them.
//
// The first ask after an edit opens the backlog, and it stays open until a refresh has finished. So
// a program that never asks only uses the agenda, which is quicker but can't outlast an edit.

import ./agenda { is_in_lane }
import ./debts { Debts }
import ./guide { Guide }
import ./nodes { Node, Slot, root, slot_of }
import ./order { Reads }
import ./schema { are_within, reads_at }
import ./search { Goal, Search, is_on_the_way }
import ./seating { finds_children, finds_neighbors }
import ./shape { Gap, Shape }
import ./stages { Lane }

part following

pub type Backlog {
  pub readonly is_open: Bool = false,
  // One more attribute, which has no value and needs all of a subtree's. A refresh is a search for
  // the root's.
  pub readonly everything: Size,
  pub readonly debts: Debts,
  // None until the first ask, so that a tree that's never asked pays nothing for it.
  guide: Guide? = none,
  // The slots of the nodes that have been removed since the last search, and may have had debts.
  removed: List<Slot> = [],
  pub readonly search: Search,
  // The paused refresh's during an ask, and the failed ask's during a refresh.
  other_search: Search,
}
  claim if @guide is some(guide) { guide.follows(@debts.reads) }
  claim are_within(@debts.reads, @debts.reads.size)

internal fn Backlog.new(reads: [Reads]) -> Backlog {
  proved require are_within(reads, reads.size)
  claim not result.is_open, result.debts.is_empty(), result.debts.reads == reads

  Backlog {
    everything: reads.size,
    debts: Debts.new(reads.size + 1, proof_only(reads)),
    search: Search.new(Goal { slot: root, attribute: 0 }),
    other_search: Search.new(Goal { slot: root, attribute: reads.size }),
  }
}

// Returns the guide of a backlog that has been opened.
inline fn guide_in(guide: Guide?) -> edit Guide { guide else panic("an open backlog has a guide") }

// ## Opening and closing

// Opens the backlog if it's closed, and drops what its searches found before some edits.
internal fn Backlog.open(edit self, shape: Shape, reads: [Reads]) {
  proved require reads == @debts.reads
  claim @is_open, @is_on_track(shape), @debts.owes_same_as(old @debts, shape)

  if @guide is none { @guide = Guide.new(shape, reads) }
  @is_open = true
  @search.abandon()
  @other_search.abandon()
  @debts.grow_to(shape.links.size)
  @debts.expire_checks()
  guide_in(edit @guide).doubts.update_reshaped(shape, @debts)
  @forget_removed(shape)
}

// Call this once the search for everything has ended.
pub fn Backlog.close(edit self) {
  claim not @is_open, @debts.is_empty()

  if not @debts.is_empty() { panic("a refresh reaches every owed value") }
  @is_open = false
}

// ## Paying

pub fn Backlog.whole_tree(self) -> Goal { Goal { slot: root, attribute: @everything } }

pub fn Backlog.is_checked(self, goal: Goal) -> Bool { @debts.is_checked(goal.slot, goal.attribute) }

// Starts a search, or takes up the one that an evaluator's failure paused, if it had this goal.
internal fn Backlog.head_for(edit self, shape: Shape, goal: Goal) {
  proved require @is_on_track(shape), shape.is_live(goal.slot)
  claim @is_on_track(shape), @search.goal == goal

  if (goal == @whole_tree()) != (@search.goal == @whole_tree()) {
    swap(edit @search, edit @other_search)
  }

  @search.head_for(shape, @debts.reads, goal)
}

// Hands out an owed value that the goal needs and whose inputs are up to date, or returns none once
// the goal is up to date itself. The value counts as paid, so `add` it again if it isn't computed.
internal fn Backlog.next(edit self, shape: Shape) -> Goal? {
  proved require @is_on_track(shape)
  claim @is_on_track(shape)
  claim if result is some(owed) { is_on_the_way(shape, @debts.reads, @search.goal, owed) }

  // A value stays owed until it's handed out, and no other is handed out.
  claim (old self).adds_owed(self, shape, (slot, attribute) => result == Goal { slot, attribute })
  claim if result is some(owed) { not @debts.is_owed_in(shape, owed.slot, owed.attribute) }

  loop {
    ready = try @search.next_ready(shape, edit @debts, edit guide_in(edit @guide))
    if ready.attribute == @everything { @end_sweeps(shape, ready.slot) }
    is_owed = @debts.owes(shape.links[ready.slot].parent, ready.slot, ready.attribute)
    @debts.check_off(ready.slot, ready.attribute)
    guide_in(edit @guide).doubts.settle(ready.slot, ready.attribute, is_owed)
    if is_owed { return ready }
  }
}

// Call this once all the values of a parent's children are up to date.
fn Backlog.end_sweeps(edit self, shape: Shape, parent: Slot) {
  proved require shape.is_live(parent)
  claim @debts.owes_same_as(old @debts, shape)

  swept = guide_in(edit @guide).doubts.take_swept(parent)
  for attribute in swept.iter() {
    invariant @debts.owes_same_as(old @debts, shape)

    if shape.children(parent).any(child => @debts.owes(parent, slot_of(child), attribute)) {
      panic("a refresh reaches every owed value")
    }

    proof finds_children(shape.seating, parent)
    @debts.end_sweep(parent, attribute)
  }
}

// ## Owing

pub fn Backlog.add(edit self, shape: Shape, stale: [(Node, Size)]) {
  claim @adds_owed(old self, shape, (slot, each) => stale.has((shape.node_of(slot), each)))

  for done, (node, attribute) in stale {
    invariant @adds_owed(
      old self,
      shape,
      (slot, each) => stale[..done].has((shape.node_of(slot), each)),
    )

    if shape.has(node) { @owe(shape, slot_of(node), attribute) }
  }
}

// Makes the values that read a changed one owed. `readers` has the attributes that read it as their
// own, as their parent's and so on.
internal fn Backlog.owe_readers(edit self, shape: Shape, slot: Slot, readers: Reads) {
  proved require shape.is_live(slot)
  proved require every reader in readers.parent {
    not reads_at(@debts.reads, reader).parent.is_empty()
  }

  claim @adds_owed(old self, shape, (each, reader) => any lane: Lane {
    is_in_lane(shape.seating, slot, lane, each) and lane.readers_in(readers).has(reader)
  })

  @owe_each(shape, slot, readers.own)
  @owe_each(shape, shape.next(slot), readers.previous)
  @owe_each(shape, shape.links[slot].parent, readers.children)
  @owe_children(shape, slot, readers.parent)
}

fn Backlog.owe_each(edit self, shape: Shape, slot: Slot?, attributes: [Size]) {
  claim @adds_owed(old self, shape, (each, owed) => each == slot and attributes.has(owed))

  for done, attribute in attributes {
    invariant @adds_owed(
      old self,
      shape,
      (each, owed) => each == slot and attributes[..done].has(owed),
    )

    @owe(shape, slot else return, attribute)
  }
}

fn Backlog.owe_children(edit self, shape: Shape, parent: Slot, attributes: [Size]) {
  spec seating = shape.seating
  proved require shape.is_live(parent)
  proved require every each in attributes { not reads_at(@debts.reads, each).parent.is_empty() }
  claim @adds_owed(
    old self,
    shape,
    (each, owed) => seating.is_child(each, parent) and attributes.has(owed),
  )

  // A search only comes to end a sweep that has left some child in doubt.
  proof finds_neighbors(seating, parent)
  if shape.first_child(parent) is none { return }
  for done, attribute in attributes {
    invariant @adds_owed(
      old self,
      shape,
      (each, owed) => seating.is_child(each, parent) and attributes[..done].has(owed),
    )

    @debts.sweep(parent, attribute)
    guide_in(edit @guide).doubts.add_swept(shape, parent, attribute)
  }
}

fn Backlog.owe(edit self, shape: Shape, slot: Slot, attribute: Size) {
  claim @debts.adds_own(old @debts, slot, attribute)

  @debts.add(slot, attribute)
  guide_in(edit @guide).doubts.add(shape, @debts, slot, attribute)
}

// ## What the claims mean

pub spec fn Backlog.adds_owed(
  self,
  was: Backlog,
  shape: Shape,
  is_new: fn(Slot, Size) -> Bool,
) -> Bool {
  every slot: Slot {
    every attribute: Size {
      if shape.is_live(slot) {
        @debts.is_owed_in(shape, slot, attribute)
          == (was.debts.is_owed_in(shape, slot, attribute) or is_new(slot, attribute))
      }
    }
  }
}

pub spec fn Backlog.is_on_track(self, shape: Shape) -> Bool {
  @search.is_on_track(shape, @debts.reads) and @other_search.is_on_track(shape, @debts.reads)
}
