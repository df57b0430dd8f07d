expect Stages.new(Plan.new([])).steps == []

test "in a plan with one stage, the lanes hold every reader" {
  reads = [Reads { parent: [0] }, Reads { own: [0], children: [1] }, Reads { previous: [1] }]
  stages = Stages.new(Plan.new(reads))
  expect stages.steps == [:compute(0), :descend(0), :compute(1), :compute(2)]
  expect stages.marks([0, 2]) == [Mark { stage: 0, steps: 0b1001 }]
  expect stages.effects(0, Reads { own: [1], parent: [0] }) == Effects {
    near: Lane.own.holding(0b0100),
    below: Lane.own.holding(0b0010) | Lane.children.holding(0b0001),
  }

  expect stages.effects(1, Reads { previous: [2], children: [1] })
    == Effects { near: Lane.next.holding(0b1000) | Lane.parent.holding(0b0100) }
}

test "a second descent starts a new stage" {
  wish = Reads { parent: [1] }
  width = Reads { own: [0], parent: [1, 2] }
  total = Reads { children: [0] }
  stages = Stages.new(Plan.new([wish, width, total]))
  expect stages.steps
    == [:compute(0), :compute(1), :descend(0), :compute(2), :go_on(2), :descend(1)]
  expect stages.visits.map(visit => visit.descent.stage) == [1, 2]
  expect stages.effects(2, Reads { parent: [1] }).far
    == [(:own, Mark { stage: 2, steps: 1 }), (:children, Mark { stage: 1, steps: 1 })]
}

test "a long visit is cut to fit the lanes" {
  stages = Stages.new(Plan.new(List.filled(40, Reads {})))
  expect stages.stages.map(stage => stage.first_step) == [0, 16, 32]
  expect stages.marks([0, 14, 15])
    == [Mark { stage: 0, steps: 0x4001 }, Mark { stage: 1, steps: 1 }]
  expect stages.effects(0, Reads { previous: [15] })
    == Effects { near: Lane.next.holding(0x8000), far: [(:next, Mark { stage: 1, steps: 1 })] }
}
