// Trials of edits and refreshes, with no asks.

import ./declarations { fading_count, few_declarations, many_declarations, tangled_declarations }
import ./payloads { Parcel, Payload }
import ./trials { Setup, Trial }

fn run_trial<T: Payload>(seed: Int, steps: Int) {
  var trial = Trial<T>.new(seed, Setup {}, few_declarations)
  trial.run(steps)
}

fn run_crowded_trial<T: Payload>(seed: Int) {
  setup = Setup { inserts: (130, 260), crowding: :both }
  var trial = Trial<T>.new(seed, setup, (edit rng) => if seed % 8 == 0 {
    many_declarations(edit rng)
  } else {
    few_declarations(edit rng)
  })

  trial.run(40)
  trial.run_lone_edits(10)
}

test "a short run of edits keeps every rule" (seed: Int) { run_trial<Int>(seed, 20) }

test "long runs of edits keep every rule" {
  set_time_limit(120s)
  for seed in 0..150 { run_trial<Int>(seed, 100) }
}

test "edits keep every rule with dozens of attributes" {
  set_time_limit(120s)
  for seed in 0..40 {
    var trial = Trial<Int>.new(seed, Setup {}, many_declarations)
    trial.run(50)
    trial.run_lone_edits(20)
  }
}

test "edits keep every rule with attributes that need several visits" {
  set_time_limit(120s)
  for seed in 0..800 {
    var trial = Trial<Int>.new(seed, Setup {}, tangled_declarations)
    trial.run(20)
    trial.run_lone_edits(20)
  }
}

test "edits keep every rule among a hundred siblings" {
  set_time_limit(120s)
  for seed in 0..16 { run_crowded_trial<Int>(seed) }
}

test "edits keep every rule with values and data that own memory, or are optional" {
  set_time_limit(120s)
  for seed in 0..60 {
    run_trial<Parcel>(seed, 100)
    run_trial<Parcel?>(seed, 100)
  }

  for seed in 0..8 {
    run_crowded_trial<Parcel>(seed)
    run_crowded_trial<Parcel?>(seed)
  }
}

// With several blocks of siblings, a change can be handed on into one that's waiting for its turn.
test "edits keep every rule among several hundred siblings" {
  set_time_limit(120s)
  setup = Setup { inserts: (300, 600), crowding: :one }
  for seed in 0..24 {
    var trial = Trial<Int>.new(seed, setup, (edit rng) => if seed % 2 == 0 {
      fading_count
    } else {
      few_declarations(edit rng)
    })

    trial.run(10)
    for _ in 0..20 {
      for _ in 0..trial.rng.between(2, 40) { trial.act(:set) }
      trial.run(2)
    }
  }
}
