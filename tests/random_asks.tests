// Trials in which asks leave values owed through edits.

import ./declarations {
  few_declarations, few_or_tangled, many_declarations, ordered_declarations, tangled_declarations,
}
import ./payloads { Parcel, Payload }
import ./trials { Setup, Trial }

fn run_asking_trial<T: Payload>(seed: Int, inserts: Int, steps: Int, crowding: F64 = 0.3) {
  setup = Setup {
    inserts: (inserts, inserts),
    crowding: :both_by_chance(crowding),
    asks: [2.0, 12.0],
  }

  var trial = Trial<T>.new(seed, setup, (edit rng) => match rng.below(8) {
    0 => many_declarations(edit rng)
    1..=3 => tangled_declarations(edit rng)
    else => few_declarations(edit rng)
  })

  trial.run(steps)

  // With few edits between them, most of what an ask needs is already up to date.
  for _ in 0..steps / 2 {
    trial.act(:set)
    trial.act(:whole_ask)
  }

  trial.act(:race_a_refresh)
}

test "a short run of edits and asks keeps every rule" (seed: Int) {
  run_asking_trial<Int>(seed, 5, 20)
}

test "long runs of edits and asks keep every rule" {
  set_time_limit(120s)
  for seed in 0..300 { run_asking_trial<Int>(seed, seed % 20, 60) }
}

test "asks keep every rule among a hundred siblings" {
  set_time_limit(120s)
  for seed in 0..12 { run_asking_trial<Int>(seed, 200, 40, crowding: 1.0) }
}

test "asks keep every rule with values and data that own memory, or are optional" {
  set_time_limit(120s)
  for seed in 0..40 { run_asking_trial<Parcel?>(seed, 10, 40) }
}

// A first ask in a tree that's up to date knows nothing yet of the nodes that edits haven't
// touched.
test "asks keep every rule in a tree that was refreshed before the first of them" {
  set_time_limit(120s)
  setup = Setup { inserts: (20, 70), crowding: :both_by_chance(0.6), asks: [20.0], selections: 1.0 }
  var trial = Trial<Int>.new(each(0..300), setup, (edit rng) => few_or_tangled(edit rng, 0.5))
  trial.act(:whole_refresh)
  trial.run(25)
}

test "asks keep every rule with more attributes than a word has bits" {
  set_time_limit(120s)
  var trial = Trial<Int>.new(each(0..8), Setup { inserts: (12, 12), asks: [12.0] }, (edit rng) => {
    count = rng.between(60, 140)
    ordered_declarations(edit rng, count)
  })

  trial.run(40)
}
