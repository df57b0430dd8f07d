test "a top and a bottom are running, and the height between them isn't" {
  (height, top, bottom) = (Size(0), Size(1), Size(2))
  reads = [Reads {}, Reads { previous: [bottom, height] }, Reads { own: [top, height] }]
  expect find_running(reads) == [false, true, true]
}

test "a circle isn't running if it takes two siblings, or a child" {
  expect find_running([Reads { previous: [1] }, Reads { previous: [0] }]) == [false, false]
  reads = [Reads { previous: [2] }, Reads { parent: [0] }, Reads { children: [1] }]
  expect find_running(reads) == [false, false, false]
}
