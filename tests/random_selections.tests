// Trials that often move a selection.

import ./declarations { few_or_tangled }
import ./payloads { Parcel, Payload }
import ./trials { Crowding, Setup, Trial }

fn run_selecting_trial<T: Payload>(
  seed: Int,
  inserts: Int,
  steps: Int,
  crowding: Crowding = :spread_out,
) {
  setup = Setup { inserts: (inserts, inserts), crowding, asks: [0.0, 6.0], selections: 15.0 }
  var trial = Trial<T>.new(seed, setup, (edit rng) => few_or_tangled(edit rng, 0.3))
  trial.run(steps)
}

test "a short run of edits with selections keeps every rule" (seed: Int) {
  run_selecting_trial<Int>(seed, 6, 20)
}

test "long runs of edits with selections keep every rule" {
  set_time_limit(120s)
  for seed in 0..200 { run_selecting_trial<Int>(seed, 1 + seed % 20, 60) }
}

test "selections keep every rule among a hundred siblings, with values that own memory" {
  set_time_limit(120s)
  for seed in 0..8 { run_selecting_trial<Parcel?>(seed, 200, 40, crowding: :both) }
}
