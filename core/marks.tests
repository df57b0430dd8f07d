test "steps stay marked until they're taken, however often they're added" {
  var marks = Marks.new(2)
  marks.grow_to(3)
  marks.add(0, Mark { stage: 0, steps: 0 })
  expect marks.is_empty()
  for steps in [Steps(1), 4, 1] { marks.add(1, Mark { stage: 1, steps }) }
  marks.add(2, Mark { stage: 0, steps: 2 })
  expect marks.take(1, 0) == 0 and marks.take(1, 1) == 5 and not marks.is_empty()
  expect marks.take(2, 0) == 2 and marks.take(2, 0) == 0 and marks.is_empty()
}
