// Logs the values that have changed since the last refresh.
//
// Usually one walk makes all the changes, and then the log is the list that the refresh returns.
// But an ask, `value` and a failed refresh list nothing, so they leave their changes behind, and
// those are merged with the next.

import ./nodes { Node, slot_of }
import ./schema { Schema }

// A value that differs from the last refresh. `before` is none if the node is new since then.
pub data Change<Attribute: Owned, Value: Owned> {
  node: Node,
  attribute: Attribute,
  before: Value?,
  after: Value,
}

pub type ChangeLog<Attribute: Key + Copy + Owned, Value: Equal + Copy + Owned> {
  entries: List<Change<Attribute, Value>> = [],
  // The entries before this are from earlier walks. They have at most one for each attribute of
  // each slot, so the log stays small even if it's never taken, and their `after` may be outdated.
  merged: Size = 0,
  // For each attribute of each slot, how many entries go up to and include its merged one, or 0.
  ends: List<Size> = [],
}

pub fn ChangeLog.new() -> ChangeLog<Attribute, Value> { ChangeLog {} }

pub fn ChangeLog.add(edit self, take change: Change<Attribute, Value>) { @entries.push(change) }

// Makes room in a long log for all of a tree's values, since a change that has spread this far may
// reach them all. Doubling would keep copying the list, and room that isn't used is never touched.
pub inline fn ChangeLog.plan_for(edit self, value_count: Size) {
  if short_log < @entries.size < value_count { @entries.reserve_exact(value_count - @entries.size) }
}

// A log that's no longer than this keeps its room for the next refresh.
const short_log = 1 << 15

// Merges the last walk's entries into the earlier ones. Call it before each walk.
pub fn ChangeLog.merge(edit self, schema: Schema<Attribute>) {
  for position in @merged..@entries.size {
    cell = cell_of(@entries[position], schema)
    @ends.grow_to(cell + 1, 0)
    end = @ends[cell]
    if end == 0 {
      @entries.swap(@merged, position)
      @merged += 1
      @ends[cell] = @merged
    } else if @entries[end - 1].node != @entries[position].node {
      // The earlier one is about a node that was removed from this slot.
      @entries.swap(end - 1, position)
    }
  }

  @entries.truncate(@merged)
}

// Empties the log straight after a walk, and returns the net changes. `current` gives a value as
// it is now, or none if its node has been removed.
pub fn ChangeLog.take(
  edit self,
  schema: Schema<Attribute>,
  value_count: Size,
  current: fn(Node, Attribute) -> Value?,
) -> List<Change<Attribute, Value>> {
  if @merged == 0 {
    if @entries.size <= short_log { return @entries.split_off(0) }
    return trimmed(@entries.take(), value_count)
  }

  @merge(schema)
  @merged = 0
  var changes = @entries.take(), kept = 0
  for position in 0..changes.size {
    edit change = changes[position]
    @ends[cell_of(change, schema)] = 0
    change.after = current(change.node, change.attribute) else continue
    if change.before is some(before) and before == change.after { continue }
    changes.swap(kept, position)
    kept += 1
  }

  changes.truncate(kept)
  trimmed(changes, value_count)
}

// A log may have had room for all of a tree's values, which a caller that keeps the list mustn't be
// left holding. Giving it up takes a copy, which isn't worth it for a list that fills much of it.
fn trimmed<T>(take changes: List<T>, value_count: Size) -> List<T> {
  if changes.size < value_count / 2 { changes.shrink_to_fit() }
  changes
}

fn cell_of<Attribute: Key + Copy + Owned, Value: Owned>(
  change: Change<Attribute, Value>,
  schema: Schema<Attribute>,
) -> Size {
  slot_of(change.node) * schema.attributes.size + schema.number(change.attribute)
}
