// For each attribute of each parent, a set of its children that can give the earliest at once.
//
// Each set is a pairing heap, ordered by where its nodes sit now. An edit keeps the order of all
// but the node that it moves or removes, so take that one out first.

import ./nodes { Slot, root }
import ./shape { Shape }

// The root is nobody's child, so it can stand for none.
const nobody: Slot = root

data Links {
  // The top of the heap of this node's children.
  earliest: Slot = nobody,
  // In its parent's heap: the first node below this one, the next beside it, and the one that has
  // either of those links to it.
  below: Slot = nobody,
  beside: Slot = nobody,
  back: Slot = nobody,
}

pub type Heaps { width: Size, links: List<Links> = [] }

// `width` is the number of attributes.
pub fn Heaps.new(width: Size) -> Heaps { Heaps { width } }

pub fn Heaps.grow_to(edit self, slots: Size) { @links.grow_to(slots * @width, Links {}) }

pub fn Heaps.earliest(self, parent: Slot, attribute: Size) -> Slot? {
  slot = @at(parent, attribute).earliest
  if slot == nobody { none } else { slot }
}

// Adds a node to its parent's heap, which mustn't have it already.
pub fn Heaps.add(edit self, shape: Shape, slot: Slot, attribute: Size) {
  parent = shape.links[slot].parent else return
  top = @join(shape, @at(parent, attribute).earliest, slot, attribute)
  @at(parent, attribute).earliest = top
}

// Takes a node out of its parent's heap, which has to have it.
pub fn Heaps.remove(edit self, shape: Shape, slot: Slot, attribute: Size) {
  parent = shape.links[slot].parent else return
  Links { earliest, below, beside, back } = @at(slot, attribute)
  @at(slot, attribute) = Links { earliest }
  var top = @join_all(shape, below, attribute)
  if back != nobody {
    edit behind = @at(back, attribute)
    if behind.below == slot { behind.below = beside } else { behind.beside = beside }
    if beside != nobody { @at(beside, attribute).back = back }
    top = @join(shape, @at(parent, attribute).earliest, top, attribute)
  }

  @at(parent, attribute).earliest = top
}

// Call this for each node of a removed subtree, once its top has been taken out.
pub fn Heaps.forget(edit self, slot: Slot, attribute: Size) { @at(slot, attribute) = Links {} }

// Joins two heaps, and returns the new top.
fn Heaps.join(edit self, shape: Shape, one: Slot, other: Slot, attribute: Size) -> Slot {
  if one == nobody { return other }
  if other == nobody { return one }
  (top, later) = if shape.comes_before(one, other) { (one, other) } else { (other, one) }
  beside = replace(edit @at(top, attribute).below, later)
  @at(later, attribute).beside = beside
  @at(later, attribute).back = top
  if beside != nobody { @at(beside, attribute).back = later }
  top
}

// Joins the heaps that are side by side from `first` on. Joining them in pairs, and then the pairs
// from last to first, is what makes a removal take logarithmic time on average.
fn Heaps.join_all(edit self, shape: Shape, first: Slot, attribute: Size) -> Slot {
  var next = first, pairs = nobody
  while next != nobody {
    one = next
    other = @detach(one, attribute)
    next = if other == nobody { nobody } else { @detach(other, attribute) }
    pair = @join(shape, one, other, attribute)
    @at(pair, attribute).beside = pairs
    pairs = pair
  }

  var top = nobody
  while pairs != nobody {
    pair = pairs
    pairs = @detach(pair, attribute)
    top = @join(shape, top, pair, attribute)
  }

  top
}

// Makes a node the top of a heap of its own, and returns the one that was beside it.
fn Heaps.detach(edit self, slot: Slot, attribute: Size) -> Slot {
  @at(slot, attribute).back = nobody
  replace(edit @at(slot, attribute).beside, nobody)
}

fn Heaps.at(self, slot: Slot, attribute: Size) -> edit Links { @links[slot * @width + attribute] }
