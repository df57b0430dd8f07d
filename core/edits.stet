// Notes what edits have disturbed since the last refresh, `value` or ask began.
//
// The next of those works out what that makes stale, so edits that undo each other before it
// recompute nothing. A note may be about a node that has since been removed.

import ./nodes { Node, Slot, slot_of }
import ./shape { Neighbors, Shape }

// The lists that have a note about a slot, with a bit for each.
const in_added: u8 = 1
const in_rearranged: u8 = 2
const in_replaced: u8 = 4

pub type Edits<Data: Owned> {
  lists_by_slot: List<u8> = [],
  // A slot is here once, however many nodes have come and gone in it.
  pub readonly added: List<Slot> = [],
  // Older nodes, with the neighbors or the data that they had then.
  pub readonly rearranged: List<(Node, Neighbors)> = [],
  pub readonly replaced: List<(Node, Data)> = [],
}
  claim every slot: Slot {
    lists = lists_of(@lists_by_slot, slot)
    (lists & in_added != 0) == @added.has(slot)
      and (lists & in_rearranged != 0) == has_note(@rearranged, slot)
      and (lists & in_replaced != 0) == has_note(@replaced, slot)
  }

pub fn Edits.new() -> Edits<Data> {
  claim result.is_empty()

  Edits {}
}

pub fn Edits.note_added(edit self, slot: Slot) {
  claim @added == if (old @added).has(slot) { old @added } else { old @added + [slot] }

  if slot == @lists_by_slot.size { @lists_by_slot.push(0) }
  if is_first_note(edit @lists_by_slot[slot], in_added) { @added.push(slot) }
}

// Call this before a node's neighbors change.
internal fn Edits.note_neighbors(edit self, shape: Shape, slot: Slot) {
  spec notes = old @rearranged
  proved require shape.is_live(slot)
  claim @rearranged
    == if @added.has(slot) or has_note(notes, slot) {
      notes
    } else {
      notes + [(shape.node_of(slot), shape.neighbors_of(slot))]
    }

  claim @added.has(slot) or has_note(@rearranged, slot)

  if is_first_note(edit @lists_by_slot[slot], in_rearranged) {
    @rearranged.push((shape.node(slot), shape.neighbors(slot)))
  }
}

pub fn Edits.note_replaced(edit self, node: Node, take node_data: Data) {
  spec notes = old @replaced
  claim identical(
    @replaced,
    if @added.has(slot_of(node)) or has_note(notes, slot_of(node)) {
      notes
    } else {
      notes + [(node, node_data)]
    },
  )
  claim @added.has(slot_of(node)) or has_note(@replaced, slot_of(node))

  if is_first_note(edit @lists_by_slot[slot_of(node)], in_replaced) {
    @replaced.push((node, node_data))
  }
}

pub spec fn has_note<T: Exact>(notes: [(Node, T)], slot: Slot) -> Bool {
  any note in notes { slot_of(note.0) == slot }
}

// A new node needs no other notes, since all of its values are stale.
fn is_first_note(edit lists: u8, list: u8) -> Bool {
  if lists & (list | in_added) != 0 { return false }
  lists |= list
  true
}

pub fn Edits.count(self) -> Int { @added.size + @rearranged.size + @replaced.size }

pub inline fn Edits.is_empty(self) -> Bool {
  @added.is_empty() and @rearranged.is_empty() and @replaced.is_empty()
}

pub fn Edits.clear(edit self) {
  claim @is_empty()

  for done, slot in @added {
    invariant every each: Slot {
      lists_of(@lists_by_slot, each)
        == if @added[..done].has(each) { 0 } else { lists_of(old @lists_by_slot, each) }
    }

    @lists_by_slot[slot] = 0
  }

  forget(edit @lists_by_slot, @rearranged)
  forget(edit @lists_by_slot, @replaced)
  reuse(edit @added)
  reuse(edit @rearranged)
  reuse(edit @replaced)
}

inline fn forget<T>(edit lists_by_slot: [u8], notes: [(Node, T)]) {
  claim every slot: Slot {
    lists_of(lists_by_slot, slot)
      == if has_note(notes, slot) { 0 } else { lists_of(old lists_by_slot, slot) }
  }

  for (node, _) in notes { lists_by_slot[slot_of(node)] = 0 }
}

spec fn lists_of(lists_by_slot: [u8], slot: Slot) -> u8 { lists_by_slot.get(slot) else 0 }

// Empties a list. It keeps the room for a few edits, but not for a whole tree's.
fn reuse<T>(edit notes: List<T>) {
  if notes.size > 1024 { notes = [] } else { notes.clear() }
}
