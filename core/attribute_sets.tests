test "a set of attributes agrees with a plain set" (some_bytes: List<u8>, more_bytes: List<u8>) {
  (first, second) = (some_bytes.map(it => Size(it)), more_bytes.map(it => Size(it)))
  var set = AttributeSet.of(first), plain = Set.of(first)
  expect set.has_all(AttributeSet.of(second)) == plain.has_all(Set.of(second))
  set.add_all(AttributeSet.of(second))
  plain.extend(second)
  expect set.iter().list() == plain.keys().sorted()
  for attribute in first { expect set.remove(attribute) == plain.swap_remove(attribute) }
  for attribute in 0..300 { expect set.has(attribute) == plain.has(attribute) }
  expect set == AttributeSet.of(plain.keys())
}
