// The value of each attribute of each node.

import ./nodes { Slot }

// There's a column for each attribute, so a refresh doesn't load the attributes that it leaves
// alone. A value is none until it's first computed.
pub type Values<Value: Owned> { columns: List<List<Value?>> }

pub fn Values.new(attribute_count: Size) -> Values<Value> {
  Values { columns: List.filled_by(attribute_count, _ => List<Value?>()) }
}

pub fn Values.grow_to<Value: Owned + Copy>(edit self, slots: Size) {
  for edit column in @columns { column.grow_to(slots, none) }
}

// Stores a value, and returns the one that was there.
pub fn Values.put(edit self, slot: Slot, attribute: Size, take value: Value) -> Value? {
  replace(edit @columns[attribute][slot], value)
}

pub fn Values.get(self, slot: Slot, attribute: Size) -> read Value {
  @columns[attribute][slot] else panic("a value is computed before it's read")
}

// Forgets a removed node, so that the next node in its slot inherits nothing from it.
pub fn Values.forget(edit self, slot: Slot) {
  for edit column in @columns {
    if slot < column.size { column[slot] = none }
  }
}
