// Which values are owed, because they have to be computed whatever the others come out as.
//
// Debts go by slot and not by seat, so they last through edits. All of a parent's children can be
// made to owe a value at once, by a sweep, which is a time that each compares with its own.

import ./nodes { Slot }
import ./order { Reads }
import ./schema { reads_at }
import ./shape { Shape }

pub type Time = Size

data Entry {
  is_owed: Bool = false,
  // When the value and all that it needs were last known to be up to date.
  checked_at: Time = 0,
  // The children that were checked before this owe the attribute.
  swept_at: Time = 0,
}

fn Entry.is_open(self) -> Bool { @is_owed or @swept_at != 0 }

pub type Debts {
  pub readonly width: Size,
  entries: List<Entry> = [],
  open_count: Size = 0,
  pub readonly clock: Time = 0,
  // A check from before this is out of date, since there have been edits.
  edited_at: Time = 0,
  pub readonly reads: ProofOnly<List<Reads>>,
}
  claim @open_count == @entries.count(entry => entry.is_open())
  claim every entry in @entries { entry.checked_at <= @clock and entry.swept_at <= @clock }
  // So a node's other debts are the same under any parent.
  claim every slot: Slot {
    every attribute: Size {
      @at(slot, attribute).swept_at == 0 or not reads_at(@reads, attribute).parent.is_empty()
    }
  }

// `width` is the number of attributes.
pub fn Debts.new(width: Size, reads: ProofOnly<List<Reads>>) -> Debts {
  claim result.is_empty(), result.reads == reads

  Debts { width, reads }
}

pub fn Debts.grow_to(edit self, slots: Size) {
  claim every slot: Slot {
    every attribute: Size { @at(slot, attribute) == (old self).at(slot, attribute) }
  }

  @entries.grow_to(slots * @width, Entry {})
}

// Puts every check so far out of date. Call it after edits.
pub fn Debts.expire_checks(edit self) {
  claim every slot: Slot {
    every attribute: Size { @at(slot, attribute) == (old self).at(slot, attribute) }
  }

  @clock += 1
  @edited_at = @clock
}

pub fn Debts.is_empty(self) -> Bool {
  claim if result {
    every slot: Slot {
      every attribute: Size { not @at(slot, attribute).is_open() }
    }
  }

  @open_count == 0
}

pub fn Debts.owes(self, parent: Slot?, slot: Slot, attribute: Size) -> Bool {
  claim result == @has(parent, slot, attribute)

  @entry(slot, attribute).is_owed
    or (parent is some(it) and @is_swept_since(it, attribute, @entry(slot, attribute).checked_at))
}

// Whether a value has been found to be up to date since the last edit.
pub fn Debts.is_checked(self, slot: Slot, attribute: Size) -> Bool {
  @entry(slot, attribute).checked_at >= @edited_at and not @entry(slot, attribute).is_owed
}

// Returns a node, unless its attribute has been checked.
pub inline fn Debts.if_unchecked(self, slot: Slot?, attribute: Size) -> Slot? {
  if @is_checked(try slot, attribute) { none } else { slot }
}

// Whether a parent's children have been made to owe an attribute since some time.
pub fn Debts.is_swept_since(self, parent: Slot, attribute: Size, time: Time) -> Bool {
  time < @entry(parent, attribute).swept_at
}

pub fn Debts.add(edit self, slot: Slot, attribute: Size) {
  claim @adds_own(old self, slot, attribute)

  @put(slot, attribute, Entry { ..@entry(slot, attribute), is_owed: true })
}

// Makes each of a parent's children owe an attribute.
internal fn Debts.sweep(edit self, parent: Slot, attribute: Size) {
  proved require not reads_at(@reads, attribute).parent.is_empty()
  claim every above: Slot? {
    every slot: Slot {
      every each: Size {
        @has(above, slot, each)
          == ((old self).has(above, slot, each) or (above == parent and each == attribute))
      }
    }
  }

  @clock += 1
  @put(parent, attribute, Entry { ..@entry(parent, attribute), swept_at: @clock })
}

// Call this once no child owes the attribute.
pub fn Debts.end_sweep(edit self, parent: Slot, attribute: Size) {
  claim @differs_at(old self, parent, attribute, Entry {
    ..(old self).at(parent, attribute),
    swept_at: 0,
  })

  @put(parent, attribute, Entry { ..@entry(parent, attribute), swept_at: 0 })
}

// Records that a value and all that it needs are up to date.
pub fn Debts.check_off(edit self, slot: Slot, attribute: Size) {
  claim every parent: Slot? {
    every other: Slot {
      every each: Size {
        @has(parent, other, each)
          == ((old self).has(parent, other, each) and not (other == slot and each == attribute))
      }
    }
  }

  @put(slot, attribute, Entry { ..@entry(slot, attribute), is_owed: false, checked_at: @clock })
}

// Drops what a removed node and its children owed of an attribute.
pub fn Debts.forget(edit self, slot: Slot, attribute: Size) {
  claim @differs_at(old self, slot, attribute, Entry {})

  @put(slot, attribute, Entry {})
}

fn Debts.entry(self, slot: Slot, attribute: Size) -> Entry {
  require attribute < @width
  claim result == @at(slot, attribute), result.checked_at <= @clock, result.swept_at <= @clock

  @entries[slot * @width + attribute]
}

fn Debts.put(edit self, slot: Slot, attribute: Size, entry: Entry) {
  require attribute < @width
  proved require entry.checked_at <= @clock, entry.swept_at <= @clock
  proved require entry.swept_at == 0 or not reads_at(@reads, attribute).parent.is_empty()
  claim @differs_at(old self, slot, attribute, entry)

  was = replace(edit @entries[slot * @width + attribute], entry)
  @open_count += Int(entry.is_open()) - Int(was.is_open())
}

// ## What the claims mean

pub spec fn Debts.has(self, parent: Slot?, slot: Slot, attribute: Size) -> Bool {
  @has_own(slot, attribute)
    or (parent is some(it) and @at(slot, attribute).checked_at < @at(it, attribute).swept_at)
}

// A value is owed, and not just by a sweep.
pub spec fn Debts.has_own(self, slot: Slot, attribute: Size) -> Bool {
  @at(slot, attribute).is_owed
}

pub spec fn Debts.adds_own(self, was: Debts, slot: Slot, attribute: Size) -> Bool {
  @differs_at(was, slot, attribute, Entry { ..was.at(slot, attribute), is_owed: true })
}

// A value is owed in a tree, by itself or by its parent's sweep.
pub spec fn Debts.is_owed_in(self, shape: Shape, slot: Slot, attribute: Size) -> Bool {
  shape.is_live(slot) and @has(shape.links[slot].parent, slot, attribute)
}

pub spec fn Debts.owes_same_as(self, was: Debts, shape: Shape) -> Bool {
  every slot: Slot {
    every attribute: Size {
      @is_owed_in(shape, slot, attribute) == was.is_owed_in(shape, slot, attribute)
    }
  }
}

spec fn Debts.at(self, slot: Slot, attribute: Size) -> Entry {
  opaque
  if attribute < @width { @entries.get(slot * @width + attribute) else Entry {} } else { Entry {} }
}

spec fn Debts.differs_at(
  self,
  was: Debts,
  changed: Slot,
  changed_attribute: Size,
  entry: Entry,
) -> Bool {
  every slot: Slot {
    every attribute: Size {
      @at(slot, attribute)
        == if slot == changed and attribute == changed_attribute {
          entry
        } else {
          was.at(slot, attribute)
        }
    }
  }
}
