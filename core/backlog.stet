// The work that an ask has left owed, and the search for the part of it that some value needs.
//
// The first ask after an edit opens the backlog, and it stays open until a refresh has finished. So
// a program that never asks only uses the agenda, which is quicker but can't outlast an edit.

import ./debts { Debts }
import ./doubts { Doubts }
import ./nodes { Node, Slot, root, slot_of }
import ./order { Reads }
import ./schema { Input }
import ./shape { Shape }

// One attribute of one node.
pub data Goal { slot: Slot, attribute: Size }

// A value that's waiting for its inputs. Those before `position` are up to date, and if that one is
// of the children, so are theirs as far as `child`.
data Waiting { goal: Goal, position: Size = 0, child: Slot? = none }

pub type Backlog {
  pub readonly is_open: Bool = false,
  // One more attribute, which has no value and needs all of a subtree's. A refresh is a search for
  // the root's.
  pub readonly everything: Size,
  reads: List<Reads>,
  // Each attribute's inputs, in the order that they're searched.
  inputs: List<List<Input<Size>>>,
  debts: Debts,
  doubts: Doubts,
  // The search's goal, and then values that each are an input of the one before.
  trail: List<Waiting> = [],
  // The paused refresh's trail during an ask, and the failed ask's during a refresh.
  other_trail: List<Waiting> = [],
  is_refreshing: Bool = false,
}

pub fn Backlog.new(reads: [Reads]) -> Backlog {
  Backlog {
    everything: reads.size,
    reads: with_everything(reads),
    inputs: with_everything(reads).map(each => inputs_in_order(each)),
    debts: Debts.new(reads.size + 1),
    doubts: Doubts.new(reads.size + 1),
  }
}

fn with_everything(reads: [Reads]) -> List<Reads> {
  reads + [Reads { own: List.filled_by(reads.size, each => Size(each)), children: [reads.size] }]
}

// A search that takes earlier attributes first soon comes to what they need of the parent, and can
// then skip the rest of a long run of siblings.
fn inputs_in_order(reads: Reads) -> List<Input<Size>> {
  reads.own.sorted().map(read => Input<Size>.own(read))
    + reads.parent.sorted().map(read => Input<Size>.parent(read))
    + reads.previous.sorted().map(read => Input<Size>.previous(read))
    + reads.children.sorted().map(read => Input<Size>.children(read))
}

// ## Following edits

// Call this before a node is moved or removed.
pub inline fn Backlog.note_leaving(edit self, shape: Shape, slot: Slot) {
  if @is_open { @doubts.set_aside(shape, slot) }
}

// Call this after a removal, with the slots of the node and its descendants.
pub inline fn Backlog.note_removed(edit self, slots: [Slot]) {
  if not @is_open { return }
  for slot in slots { @doubts.forget(slot) }
}

// Opens the backlog if it's closed, and drops what its searches found before some edits.
pub fn Backlog.catch_up(edit self, shape: Shape) {
  @is_open = true
  @trail.clear()
  @other_trail.clear()
  @debts.catch_up(shape.links.size)
  for (slot, attribute) in @doubts.catch_up(@reads, shape.links.size) {
    if not shape.links[slot].is_vacant {
      @doubts.add(shape, @debts, slot, attribute)
    } else if attribute == @everything {
      // That's in doubt at any node that has a debt.
      for each in 0..@everything { @debts.forget(slot, each) }
    }
  }
}

pub fn Backlog.add(edit self, shape: Shape, stale: [(Node, Size)]) {
  for (node, attribute) in stale {
    if shape.has(node) { @owe(shape, slot_of(node), attribute) }
  }
}

// Call this once the search for everything has ended.
pub fn Backlog.close(edit self) {
  if not @debts.is_empty() { panic("a refresh reaches every owed value") }
  @doubts.forget_searches()
  @is_open = false
}

// ## Searching

pub fn Backlog.whole_tree(self) -> Goal { Goal { slot: root, attribute: @everything } }

pub fn Backlog.is_checked(self, goal: Goal) -> Bool { @debts.is_checked(goal.slot, goal.attribute) }

// Starts a search, or takes up the one that an evaluator's failure paused, if it had this goal.
pub fn Backlog.head_for(edit self, goal: Goal) {
  if @is_refreshing != (goal == @whole_tree()) {
    @is_refreshing = not @is_refreshing
    swap(edit @trail, edit @other_trail)
  }

  if @trail.first()?.goal != goal {
    @trail.clear()
    @trail.push(Waiting { goal })
  }
}

// Hands out an owed value that the goal needs and whose inputs are up to date, or returns none once
// the goal is up to date itself. The value counts as paid, so `add` it again if it isn't computed.
pub fn Backlog.next(edit self, shape: Shape) -> Goal? {
  loop {
    goal = (try @trail.last()).goal
    if @is_checked(goal) {
      _ = @trail.pop()
      continue
    }

    can_skip = @doubts.can_skip(shape, @debts, goal.slot, goal.attribute)
    if not can_skip and @next_input(shape) is some(input) {
      @trail.push(Waiting { goal: input })
      continue
    }

    is_owed = @debts.owes(shape.links[goal.slot].parent, goal.slot, goal.attribute)
    @debts.check_off(goal.slot, goal.attribute)
    @doubts.clear(shape, goal.slot, goal.attribute)
    if is_owed { return goal }
  }
}

// Returns the next input that the last value of the trail has to wait for.
fn Backlog.next_input(edit self, shape: Shape) -> Goal? {
  last = @trail.size - 1
  loop {
    Waiting { goal, position, child } = @trail[last]
    input = try @inputs[goal.attribute].get(position)
    (source, read) = match input {
      :data => panic("data is never owed")
      :own(read) => (some(goal.slot), read)
      :parent(read) => (shape.links[goal.slot].parent, read)
      :previous(read) => (shape.previous(goal.slot), read)
      :children(read) => (@next_child(shape, goal.slot, read, child), read)
    }

    @trail[last] = if input is :children(_) and source is not none {
      Waiting { goal, position, child: source }
    } else {
      Waiting { goal, position: position + 1 }
    }

    if source is some(slot) and not @debts.is_checked(slot, read) {
      return Goal { slot, attribute: read }
    }
  }
}

// Returns the next of a parent's children whose attribute may not be up to date.
fn Backlog.next_child(edit self, shape: Shape, parent: Slot, read: Size, after: Slot?) -> Slot? {
  if after is none { @skip_ahead(shape, parent, read) }
  next = if after is some(child) { shape.next(child) } else { shape.first_child(parent) }
  if not @doubts.has_given(@debts, parent, read) {
    if next is none and after is not none { @doubts.note_searched(@debts, parent, read) }
    return next
  }

  while @doubts.sweep_under(@debts, parent, read) is some(swept) {
    @spell_out(shape, parent, swept)
  }

  // A doubt that has been left behind is about an attribute that only a later sibling can need.
  doubted = try @doubts.earliest_child(shape, parent, read)
  if after is some(child) and not shape.comes_before(child, doubted) { next } else { doubted }
}

// Checks off what the children may need of a parent, where that takes no search. If none of them
// really needs it, they would otherwise all be searched in case one did.
fn Backlog.skip_ahead(edit self, shape: Shape, parent: Slot, read: Size) {
  for given in @doubts.needs_of_parent(read) {
    if @doubts.can_skip(shape, @debts, parent, given)
        and not @debts.owes(shape.links[parent].parent, parent, given) {
      @debts.check_off(parent, given)
    }
  }
}

// Replaces a sweep with a debt at each child that it left owing.
fn Backlog.spell_out(edit self, shape: Shape, parent: Slot, attribute: Size) {
  for child in shape.children(parent) {
    if @debts.owes(parent, slot_of(child), attribute) { @owe(shape, slot_of(child), attribute) }
  }

  @debts.end_sweep(parent, attribute)
}

// ## Owing

// Makes the values that read a changed one owed. `readers` has the attributes that read it as their
// own, as their parent's and so on.
pub fn Backlog.owe_readers(edit self, shape: Shape, slot: Slot, changed: Size, readers: Reads) {
  @owe_each(shape, slot, readers.own)
  @owe_each(shape, shape.next(slot), readers.previous)
  @owe_each(shape, shape.links[slot].parent, readers.children)
  for reader in readers.parent { @debts.sweep(slot, reader) }
  @doubts.add_swept(shape, @debts, slot, changed)
}

fn Backlog.owe_each(edit self, shape: Shape, slot: Slot?, attributes: [Size]) {
  for attribute in attributes { @owe(shape, slot else return, attribute) }
}

fn Backlog.owe(edit self, shape: Shape, slot: Slot, attribute: Size) {
  @debts.add(slot, attribute)
  @doubts.add_owed(shape, @debts, slot, attribute)
}
