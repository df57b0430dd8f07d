// Keeps a backlog in step with edits to the shape of the tree, from the first ask on.
//
// What an edit makes stale isn't worked out here, but from the notes in edits.stet.

part of backlog

// Call this before a node is inserted or moved.
pub inline fn Backlog.note_opening(edit self, shape: Shape, gap: Gap) {
  if edit @guide is some(guide) { guide.doubts.note_opening(shape, gap) }
}

// Call this after a node is inserted or moved.
pub inline fn Backlog.note_arrived(edit self, shape: Shape, slot: Slot) {
  if edit @guide is some(guide) { guide.doubts.note_arrived(shape, slot) }
}

// Call this before a node is moved or removed.
pub inline fn Backlog.note_leaving(edit self, shape: Shape, slot: Slot) {
  if edit @guide is some(guide) { guide.doubts.note_leaving(shape, slot) }
}

// Call this after a removal, with the slots of the node and its descendants.
pub inline fn Backlog.note_removed(edit self, slots: [Slot]) {
  edit guide = @guide else return
  for slot in slots {
    if guide.doubts.forget(slot) { @removed.push(slot) }
  }
}

// A slot that has a new node by now keeps its debts, since that node owes everything anyway.
fn Backlog.forget_removed(edit self, shape: Shape) {
  claim @debts.owes_same_as(old @debts, shape)

  for slot in @removed.take() {
    if not shape.links[slot].is_vacant { continue }
    for each in 0..@everything { @debts.forget(slot, each) }
  }
}
