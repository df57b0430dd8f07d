fn listed(set: AttributeSet) -> List<Size> {
  var attributes = List<Size>()
  set.for_each(attribute => attributes.push(attribute))
  attributes
}

test "a set of attributes agrees with a plain set" (some_bytes: List<u8>, more_bytes: List<u8>) {
  (first, second) = (some_bytes.map(it => Size(it)), more_bytes.map(it => Size(it)))
  var set = AttributeSet.of(first), plain = Set.of(first)
  expect set.has_all(AttributeSet.of(second)) == plain.has_all(Set.of(second))
  set.add_all(AttributeSet.of(second))
  plain.extend(second)
  expect listed(set) == plain.keys().sorted()
  for attribute in first { expect set.remove(attribute) == plain.swap_remove(attribute) }
  for attribute in 0..300 { expect set.has(attribute) == plain.has(attribute) }
  expect set == AttributeSet.of(plain.keys())
  expect set.any(it => it % 2 == 0) == plain.any(it => it % 2 == 0)
}
