// Notes what edits have disturbed since the values were last computed.
//
// A refresh works out what that makes stale, so edits that undo each other recompute nothing. A
// note may be about a node that has since been removed.

import ./nodes { Node, Slot, slot_of }
import ./shape { Neighbors, Shape }

// The lists that have a note about a slot, with a bit for each.
const in_added: u8 = 1
const in_rearranged: u8 = 2
const in_replaced: u8 = 4

pub type Edits<Data: Owned> {
  lists_by_slot: List<u8> = [],
  // A slot is here once, however many nodes have come and gone in it.
  pub readonly added: List<Slot> = [],
  // Older nodes, with the neighbors or the data that they had then.
  pub readonly rearranged: List<(Node, Neighbors)> = [],
  pub readonly replaced: List<(Node, Data)> = [],
}
  // A note is only left out if the lists have one already.
  claim every slot, lists in @lists_by_slot {
    (lists & in_added == 0 or @added.any(each => each == slot))
      and (lists & in_rearranged == 0 or @rearranged.any(note => slot_of(note.0) == slot))
      and (lists & in_replaced == 0 or @replaced.any(note => slot_of(note.0) == slot))
  }

pub fn Edits.new() -> Edits<Data> { Edits {} }

pub fn Edits.note_added(edit self, slot: Slot) {
  claim not @is_empty()

  if slot == @lists_by_slot.size { @lists_by_slot.push(0) }
  if is_first_note(edit @lists_by_slot[slot], in_added) { @added.push(slot) }
}

// Call this before a node's neighbors change.
pub fn Edits.note_neighbors(edit self, shape: Shape, slot: Slot) {
  claim not @is_empty()

  if is_first_note(edit @lists_by_slot[slot], in_rearranged) {
    @rearranged.push((shape.node(slot), shape.neighbors(slot)))
  }
}

pub fn Edits.note_replaced(edit self, node: Node, take node_data: Data) {
  claim not @is_empty()

  if is_first_note(edit @lists_by_slot[slot_of(node)], in_replaced) {
    @replaced.push((node, node_data))
  }
}

// A new node needs no other notes, since all of its values are stale.
fn is_first_note(edit lists: u8, list: u8) -> Bool {
  if lists & (list | in_added) != 0 { return false }
  lists |= list
  true
}

pub fn Edits.count(self) -> Int { @added.size + @rearranged.size + @replaced.size }

pub inline fn Edits.is_empty(self) -> Bool {
  @added.is_empty() and @rearranged.is_empty() and @replaced.is_empty()
}

pub fn Edits.clear(edit self) {
  claim @is_empty()

  for slot in @added { @lists_by_slot[slot] = 0 }
  for (node, _) in @rearranged { @lists_by_slot[slot_of(node)] = 0 }
  for (node, _) in @replaced { @lists_by_slot[slot_of(node)] = 0 }
  reuse(edit @added)
  reuse(edit @rearranged)
  reuse(edit @replaced)
}

// Empties a list. It keeps the room for a few edits, but not for a whole tree's.
fn reuse<T>(edit notes: List<T>) {
  if notes.size > 1024 { notes = [] } else { notes.clear() }
}
