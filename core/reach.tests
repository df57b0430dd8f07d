test "a top reaches the parent's font by way of an earlier sibling's height" {
  (font, height, top) = (Size(0), Size(1), Size(2))
  reaches = reaches_of([
    Reads { parent: [font] },
    Reads { own: [font], children: [height] },
    Reads { previous: [top, height] },
  ])

  expect reaches == [
    Reach { of_parent: [font], heirs: [font], own_readers: [height], by_children: [height] },
    Reach { of_parent: [font], heirs: [font], parent_readers: [height] },
    Reach { of_parent: [font], of_earlier: [height, top], heirs: [font] },
  ]
}

test "a need that goes down to the children can come back up, and go on to a sibling" {
  (size, start, inner, total) = (Size(0), Size(1), Size(2), Size(3))
  reaches = reaches_of([
    Reads {},
    Reads { previous: [size] },
    Reads { parent: [start] },
    Reads { children: [inner, total] },
  ])

  expect reaches[total] == Reach { of_earlier: [size], parent_readers: [total] }
  expect reaches[start].by_children == [total] and reaches[size].by_siblings == [total]
}
