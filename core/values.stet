// The value of each attribute of each node, and a log of those that have changed.

import ./agenda { Cell }
import ./shape { Slot }

type Stored<Value: Owned> { value: Value? = none, log_position: Size? = none }

// `before` is the cell's value when the log was last taken, if its node had one then.
type Entry<Value: Owned> { cell: Cell, before: Value? }

// A cell is in the log at most once, so the log stays small even if it's never taken.
pub type Values<Value: Owned + Equal + Copy> {
  attribute_count: Size,
  cells: List<Stored<Value>> = [],
  log: List<Entry<Value>> = [],
}

pub fn Values.new(attribute_count: Size) -> Values<Value> { Values { attribute_count } }

pub fn Values.grow_to(edit self, slots: Size) {
  @cells.grow_to(slots * @attribute_count, Stored {})
}

pub fn Values.get(self, cell: Cell) -> read Value {
  @cells[@index(cell)].value else panic("a value is computed before it's read")
}

// Stores a value, and returns whether it differs from the one that was there.
pub fn Values.put(edit self, cell: Cell, take value: Value) -> Bool {
  index = @index(cell)
  edit stored = @cells[index]
  before = replace(edit stored.value, value)
  if before == stored.value { return false }
  if stored.log_position is none {
    stored.log_position = @log.size
    @log.push(Entry { cell, before })
  }

  true
}

// Forgets a removed node, so that the next node in its slot inherits nothing from it.
pub fn Values.forget(edit self, slot: Slot) {
  for attribute in 0..@attribute_count {
    index = @index(Cell { slot, attribute })
    @cells[index].value = none
    if @cells[index].log_position is some(position) { @log[position].before = none }
  }
}

// Empties the log, and calls `report` with each cell that differs from the last time, the value
// that it had then and the one that it has now.
pub fn Values.take_changes(edit self, report: fn(Cell, take Value?, Value)) {
  for entry in replace(edit @log, []) {
    index = @index(entry.cell)
    edit stored = @cells[index]
    stored.log_position = none
    if stored.value != entry.before and stored.value is some(after) {
      report(entry.cell, entry.before, after)
    }
  }
}

fn Values.index(self, cell: Cell) -> Size { cell.slot * @attribute_count + cell.attribute }
