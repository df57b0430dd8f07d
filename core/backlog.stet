// The work that an ask has left owed, and the search for the part of it that some value needs.
//
// The first ask after an edit opens the backlog, and it stays open until a refresh has finished. So
// a program that never asks only uses the agenda, which is quicker but can't outlast an edit.

import ./agenda { is_in_lane }
import ./debts { Debts }
import ./doubts { Doubts }
import ./nodes { Node, Slot, root, slot_of }
import ./order { Reads }
import ./running { are_running, find_running, is_running, needs_own, runs_by }
import ./schema { Input, are_within, reads_at }
import ./seating { finds_children, finds_neighbors, siblings_are_ordered }
import ./shape { Gap, Shape }
import ./stages { Lane }

part proofs/backlog

// One attribute of one node.
pub data Goal { slot: Slot, attribute: Size }

// A value that's waiting for its inputs. Those before `position` are up to date, and if that one is
// of many siblings, `child` is the last that was searched. The trail took `steps_back` steps from a
// sibling to the previous one to get here.
data Waiting { goal: Goal, position: Size = 0, child: Slot? = none, steps_back: Size = 0 }

// A search that steps back from sibling to sibling looks at all the earlier ones this often, in
// case it can stop. That costs about as much as this many steps.
const stride = 16

// The trail starts at the goal, and each of its other values is needed by the one before.
pub type Search { pub readonly goal: Goal, trail: List<Waiting> = [] }

pub type Backlog {
  pub readonly is_open: Bool = false,
  // One more attribute, which has no value and needs all of a subtree's. A refresh is a search for
  // the root's.
  pub readonly everything: Size,
  // Each attribute's inputs, in the order that they're searched. These, the running attributes and
  // the doubts aren't set up until the first ask.
  inputs: List<List<Input<Size>>> = [],
  is_running: List<Bool> = [],
  pub readonly debts: Debts,
  doubts: Doubts,
  // The slots of the nodes that have been removed since the last search, and may have had debts.
  removed: List<Slot> = [],
  pub readonly search: Search,
  // The paused refresh's during an ask, and the failed ask's during a refresh.
  other_search: Search,
}
  claim @inputs.is_empty() or are_inputs_of(@inputs, @debts.reads)
  claim are_running(@is_running, @debts.reads)
  claim are_within(@debts.reads, @debts.reads.size)

internal fn Backlog.new(reads: [Reads]) -> Backlog {
  proved require are_within(reads, reads.size)
  claim not result.is_open, result.debts.is_empty(), result.debts.reads == reads

  Backlog {
    everything: reads.size,
    debts: Debts.new(reads.size + 1, proof_only(reads)),
    doubts: Doubts.new(),
    search: Search { goal: Goal { slot: root, attribute: 0 } },
    other_search: Search { goal: Goal { slot: root, attribute: reads.size } },
  }
}

fn Backlog.set_up(edit self, shape: Shape, reads: [Reads]) {
  proved require reads == @debts.reads

  own = List.filled_by(reads.size, each => Size(each))
  all_reads = reads + [Reads { own, children: [@everything] }]
  @inputs = all_reads.map(each => inputs_in_order(each))
  @is_running = find_running(reads)
  @doubts.start(shape, all_reads)
}

inline fn Backlog.is_set_up(self) -> Bool { not @inputs.is_empty() }

// A search that takes earlier attributes first soon comes to what they need of the parent, and can
// then skip the others that need it.
fn inputs_in_order(reads: Reads) -> List<Input<Size>> {
  claim every input in result { declares(reads, input) }

  reads.own.sorted().map(read => Input<Size>.own(read))
    + reads.parent.sorted().map(read => Input<Size>.parent(read))
    + reads.previous.sorted().map(read => Input<Size>.previous(read))
    + reads.children.sorted().map(read => Input<Size>.children(read))
}

// ## Following edits

// Call this before a node is inserted or moved.
pub inline fn Backlog.note_opening(edit self, shape: Shape, gap: Gap) {
  if @is_set_up() { @doubts.note_opening(shape, gap) }
}

// Call this after a node is inserted or moved.
pub inline fn Backlog.note_arrived(edit self, shape: Shape, slot: Slot) {
  if @is_set_up() { @doubts.note_arrived(shape, slot) }
}

// Call this before a node is moved or removed.
pub inline fn Backlog.note_leaving(edit self, shape: Shape, slot: Slot) {
  if @is_set_up() { @doubts.note_leaving(shape, slot) }
}

// Call this after a removal, with the slots of the node and its descendants.
pub inline fn Backlog.note_removed(edit self, slots: [Slot]) {
  if not @is_set_up() { return }
  for slot in slots {
    if @doubts.forget(slot) { @removed.push(slot) }
  }
}

// Opens the backlog if it's closed, and drops what its searches found before some edits.
internal fn Backlog.open(edit self, shape: Shape, reads: [Reads]) {
  proved require reads == @debts.reads
  claim @is_open, @is_on_track(shape), @keeps_owed(old self, shape)

  if not @is_set_up() { @set_up(shape, reads) }
  @is_open = true
  @search.trail.clear()
  @other_search.trail.clear()
  @debts.grow_to(shape.links.size)
  @debts.expire_checks()
  @doubts.update_reshaped(shape, @debts)
  for slot in @removed.take() {
    invariant @keeps_owed(old self, shape)

    if not shape.links[slot].is_vacant { continue }
    for each in 0..@everything { @debts.forget(slot, each) }
  }
}

pub fn Backlog.add(edit self, shape: Shape, stale: [(Node, Size)]) {
  claim @adds_owed(old self, shape, (slot, each) => stale.has((shape.node_of(slot), each)))

  for done, (node, attribute) in stale {
    invariant @adds_owed(
      old self,
      shape,
      (slot, each) => stale[..done].has((shape.node_of(slot), each)),
    )

    if shape.has(node) { @owe(shape, slot_of(node), attribute) }
  }
}

// Call this once the search for everything has ended.
pub fn Backlog.close(edit self) {
  claim not @is_open, @debts.is_empty()

  if not @debts.is_empty() { panic("a refresh reaches every owed value") }
  @is_open = false
}

// ## Searching

pub fn Backlog.whole_tree(self) -> Goal { Goal { slot: root, attribute: @everything } }

pub fn Backlog.is_checked(self, goal: Goal) -> Bool { @debts.is_checked(goal.slot, goal.attribute) }

// Starts a search, or takes up the one that an evaluator's failure paused, if it had this goal.
internal fn Backlog.head_for(edit self, _shape: Shape, goal: Goal) {
  proved require @is_on_track(_shape), _shape.is_live(goal.slot)
  claim @is_on_track(_shape), @search.goal == goal

  if (goal == @whole_tree()) != (@search.goal == @whole_tree()) {
    swap(edit @search, edit @other_search)
  }

  if @search.goal == goal and not @search.trail.is_empty() { return }
  proof goal_is_needed(_shape, @debts.reads, goal)
  @search.goal = goal
  @search.trail.clear()
  @search.trail.push(Waiting { goal })
}

// Hands out an owed value that the goal needs and whose inputs are up to date, or returns none once
// the goal is up to date itself. The value counts as paid, so `add` it again if it isn't computed.
internal fn Backlog.next(edit self, shape: Shape) -> Goal? {
  proved require @is_on_track(shape)
  claim @is_on_track(shape)
  claim if result is some(owed) { is_on_the_way(shape, @debts.reads, @search.goal, owed) }

  // A value stays owed until it's handed out, and no other is handed out.
  claim (old self).adds_owed(self, shape, (slot, attribute) => result == Goal { slot, attribute })
  claim if result is some(owed) { not @debts.is_owed_in(shape, owed.slot, owed.attribute) }

  loop {
    invariant @is_on_track(shape), @keeps_owed(old self, shape)

    Waiting { goal, position, child, steps_back } = try @search.trail.last()
    if @is_checked(goal) {
      _ = @search.trail.pop()
      continue
    }

    is_new = position == 0 and child is none
    looks_back = steps_back % stride == stride - 1
    can_skip = is_new
      and if looks_back {
        @doubts.is_clear(shape, @debts, goal.slot, goal.attribute)
      } else {
        @doubts.glance(shape, @debts, goal.slot, goal.attribute) == :clear
      }

    if not can_skip and @next_input(shape) is some(input) {
      proof input_is_needed(shape, @debts.reads, @search.goal, goal, input)
      proof far_input_is_needed(shape, @debts.reads, @search.goal, goal, input)
      is_back = input.slot == shape.previous(goal.slot)
      @search.trail.push(Waiting { goal: input, steps_back: steps_back + Int(is_back) })
      continue
    }

    is_owed = @debts.owes(shape.links[goal.slot].parent, goal.slot, goal.attribute)
    @debts.check_off(goal.slot, goal.attribute)
    @doubts.settle(goal.slot, goal.attribute, is_owed)
    if is_owed { return goal }
  }
}

// Returns the next input that the last value of the trail has to wait for.
fn Backlog.next_input(edit self, shape: Shape) -> Goal? {
  spec reader = (old @search.trail.last())?.goal
  proved require @is_on_track(shape), @search.trail.size > 0
  claim @is_on_track(shape), @keeps_owed(old self, shape)
  claim if result is some(input) and reader is some(it) {
    shape.is_live(input.slot)
      and if it.attribute < @debts.reads.size {
        input.attribute < @debts.reads.size
          and (is_input(shape, @debts.reads, it, input)
            or is_far_input(shape, @debts.reads, it, input))
      }
  }

  last = @search.trail.size - 1
  loop {
    invariant @search.trail.size == last + 1, @search.trail[last].goal == reader

    Waiting { goal, position, child, steps_back } = @search.trail[last]
    input = try @inputs[goal.attribute].get(position)
    proof finds_neighbors(shape.seating, goal.slot)
    (source, read) = match input {
      :data => panic("data is never owed")
      :own(read) => (some(goal.slot), read)
      :parent(read) => (shape.links[goal.slot].parent, read)
      :previous(read) if @is_running[read] => (@next_earlier(shape, goal.slot, read, child), read)
      :previous(read) => (shape.previous(goal.slot), read)
      :children(read) => (@next_child(shape, goal.slot, read, child), read)
    }

    @search.trail[last] = if source is not none and @has_many(input) {
      Waiting { goal, position, child: source, steps_back }
    } else {
      Waiting { goal, position: position + 1, steps_back }
    }

    if source is some(slot) and not @debts.is_checked(slot, read) {
      return Goal { slot, attribute: read }
    }
  }
}

// Whether a search takes an input to stand for the values of many nodes.
fn Backlog.has_many(self, input: Input<Size>) -> Bool {
  input is :children(_) or (input is :previous(read) and @is_running[read])
}

// Returns the next of a node's earlier siblings whose attribute may not be up to date.
fn Backlog.next_earlier(edit self, shape: Shape, slot: Slot, read: Size, after: Slot?) -> Slot? {
  proved require shape.is_live(slot)
  claim @keeps_owed(old self, shape)
  claim if result is some(earlier) {
    shape.is_live(earlier) and shape.seating.is_before(earlier, slot)
  }

  proof finds_neighbors(shape.seating, slot)
  previous = try shape.previous(slot)
  if @debts.is_checked(previous, read) { return none }

  // This is how a change is handed along, and is quicker than a search of them all.
  if shape.previous(previous) is some(it) and @debts.is_checked(it, read) { return previous }
  if @next_child(shape, try shape.links[slot].parent, read, after) is some(next)
      and shape.comes_before(next, slot) {
    return next
  }

  @skip(shape, previous, read)
  none
}

// Checks off a value that's known to need no owed one, without a search.
fn Backlog.skip(edit self, shape: Shape, slot: Slot, attribute: Size) {
  claim @keeps_owed(old self, shape)

  if @debts.owes(shape.links[slot].parent, slot, attribute) { panic("an owed value is in doubt") }
  @debts.check_off(slot, attribute)
}

// Returns the next of a parent's children whose attribute may not be up to date.
fn Backlog.next_child(edit self, shape: Shape, parent: Slot, read: Size, after: Slot?) -> Slot? {
  proved require shape.is_live(parent)
  claim @keeps_owed(old self, shape)
  claim if result is some(child) {
    shape.is_live(child) and shape.seating.is_child(child, parent)
  }

  found = @doubts.following(shape, @debts, after, read) else @earliest_child(shape, parent, read)
  if found is none and read == @everything { @end_sweeps(shape, parent) }
  next = try found
  if shape.links[next].parent != parent { panic("a parent's spans have only its children") }
  next
}

fn Backlog.earliest_child(edit self, shape: Shape, parent: Slot, read: Size) -> Slot? {
  claim @keeps_owed(old self, shape)

  if shape.first_child(parent) is none { return none }

  // Checking these off here saves a search that would go down to the children and back up for them.
  needs = @doubts.needs_of_parent(parent, read)
  for given in needs.iter() {
    if not @debts.is_checked(parent, given) and @doubts.is_clear(shape, @debts, parent, given) {
      @skip(shape, parent, given)
    }
  }

  child = try @doubts.earliest_child(shape, @debts, parent, read)
  if @debts.is_checked(child, read) { panic("a value that has been checked isn't in doubt") }
  child
}

// Call this once all the values of a parent's children are up to date.
fn Backlog.end_sweeps(edit self, shape: Shape, parent: Slot) {
  proved require shape.is_live(parent)
  claim @keeps_owed(old self, shape)

  swept = @doubts.take_swept(parent)
  for attribute in swept.iter() {
    invariant @keeps_owed(old self, shape)

    if shape.children(parent).any(child => @debts.owes(parent, slot_of(child), attribute)) {
      panic("a refresh reaches every owed value")
    }

    proof finds_children(shape.seating, parent)
    @debts.end_sweep(parent, attribute)
  }
}

// ## Owing

// Makes the values that read a changed one owed. `readers` has the attributes that read it as their
// own, as their parent's and so on.
internal fn Backlog.owe_readers(edit self, shape: Shape, slot: Slot, readers: Reads) {
  proved require shape.is_live(slot)
  proved require every reader in readers.parent {
    not reads_at(@debts.reads, reader).parent.is_empty()
  }

  claim @adds_owed(old self, shape, (each, reader) => any lane: Lane {
    is_in_lane(shape.seating, slot, lane, each) and lane.readers_in(readers).has(reader)
  })

  @owe_each(shape, slot, readers.own)
  @owe_each(shape, shape.next(slot), readers.previous)
  @owe_each(shape, shape.links[slot].parent, readers.children)
  @owe_children(shape, slot, readers.parent)
}

fn Backlog.owe_each(edit self, shape: Shape, slot: Slot?, attributes: [Size]) {
  claim @adds_owed(old self, shape, (each, owed) => each == slot and attributes.has(owed))

  for done, attribute in attributes {
    invariant @adds_owed(
      old self,
      shape,
      (each, owed) => each == slot and attributes[..done].has(owed),
    )

    @owe(shape, slot else return, attribute)
  }
}

fn Backlog.owe_children(edit self, shape: Shape, parent: Slot, attributes: [Size]) {
  spec seating = shape.seating
  proved require shape.is_live(parent)
  proved require every each in attributes { not reads_at(@debts.reads, each).parent.is_empty() }
  claim @adds_owed(
    old self,
    shape,
    (each, owed) => seating.is_child(each, parent) and attributes.has(owed),
  )

  // A search only comes to end a sweep that has left some child in doubt.
  proof finds_neighbors(seating, parent)
  if shape.first_child(parent) is none { return }
  for done, attribute in attributes {
    invariant @adds_owed(
      old self,
      shape,
      (each, owed) => seating.is_child(each, parent) and attributes[..done].has(owed),
    )

    @debts.sweep(parent, attribute)
    @doubts.add_swept(shape, parent, attribute)
  }
}

fn Backlog.owe(edit self, shape: Shape, slot: Slot, attribute: Size) {
  claim @debts.adds_own(old @debts, slot, attribute)

  @debts.add(slot, attribute)
  @doubts.add(shape, @debts, slot, attribute)
}
