// Which values are owed, because they have to be computed whatever the others come out as.
//
// Debts go by slot and not by seat, so they last through edits. All of a parent's children can be
// made to owe a value at once, by a sweep, which is a time that each compares with its own.

import ./nodes { Slot }

pub type Time = Size

data Entry {
  is_owed: Bool = false,
  // When the value and all that it needs were last known to be up to date.
  checked_at: Time = 0,
  // The children that were checked before this owe the attribute.
  swept_at: Time = 0,
}

fn Entry.is_open(self) -> Bool { @is_owed or @swept_at != 0 }

pub type Debts {
  pub readonly width: Size,
  entries: List<Entry> = [],
  open_count: Size = 0,
  clock: Time = 0,
  // A check from before this is out of date, since there have been edits.
  pub readonly edited_at: Time = 0,
}

// `width` is the number of attributes.
pub fn Debts.new(width: Size) -> Debts { Debts { width } }

// Makes room for some slots, and puts every check so far out of date. Call it after edits.
pub fn Debts.catch_up(edit self, slots: Size) {
  @entries.grow_to(slots * @width, Entry {})
  @clock += 1
  @edited_at = @clock
}

pub fn Debts.is_empty(self) -> Bool { @open_count == 0 }

pub fn Debts.owes(self, parent: Slot?, slot: Slot, attribute: Size) -> Bool {
  @entry(slot, attribute).is_owed
    or (parent is some(it) and @is_swept_since(it, attribute, slot, attribute))
}

// Whether a value has been found to be up to date since the last edit.
pub fn Debts.is_checked(self, slot: Slot, attribute: Size) -> Bool {
  @checked_at(slot, attribute) >= @edited_at and not @entry(slot, attribute).is_owed
}

pub fn Debts.checked_at(self, slot: Slot, attribute: Size) -> Time {
  @entry(slot, attribute).checked_at
}

pub fn Debts.is_swept(self, parent: Slot, attribute: Size) -> Bool {
  @entry(parent, attribute).swept_at != 0
}

// Whether a parent's children have been swept since a value of one of them was last checked.
pub fn Debts.is_swept_since(self, parent: Slot, swept: Size, child: Slot, attribute: Size) -> Bool {
  @entry(child, attribute).checked_at < @entry(parent, swept).swept_at
}

pub fn Debts.add(edit self, slot: Slot, attribute: Size) {
  @put(slot, attribute, Entry { ..@entry(slot, attribute), is_owed: true })
}

// Makes each of a parent's children owe an attribute.
pub fn Debts.sweep(edit self, parent: Slot, attribute: Size) {
  @clock += 1
  @put(parent, attribute, Entry { ..@entry(parent, attribute), swept_at: @clock })
}

// Call this once each child that owes the attribute has been added by itself.
pub fn Debts.end_sweep(edit self, parent: Slot, attribute: Size) {
  @put(parent, attribute, Entry { ..@entry(parent, attribute), swept_at: 0 })
}

// Records that a value and all that it needs are up to date.
pub fn Debts.check_off(edit self, slot: Slot, attribute: Size) {
  @put(slot, attribute, Entry { ..@entry(slot, attribute), is_owed: false, checked_at: @clock })
}

// Drops what a removed node and its children owed of an attribute.
pub fn Debts.forget(edit self, slot: Slot, attribute: Size) { @put(slot, attribute, Entry {}) }

fn Debts.entry(self, slot: Slot, attribute: Size) -> Entry { @entries[slot * @width + attribute] }

fn Debts.put(edit self, slot: Slot, attribute: Size, entry: Entry) {
  was = replace(edit @entries[slot * @width + attribute], entry)
  @open_count += Int(entry.is_open()) - Int(was.is_open())
}
