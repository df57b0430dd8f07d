// Compares a large refresh that's cut into very short parts with a whole one.

import treeflow { Change, Inputs, Tree }
import /fixtures/blocks { Stopped }
import ./declarations { few_declarations, read_inputs, tangled_declarations }
import ./ledger { no_limit }
import ./model { Model }
import ./trials { Setup, Trial }

// Refreshes a tree with an evaluator that fails after every few calls, and sometimes asks by way of
// `value`. Returns how many values were computed, and the changes.
fn refresh_in_parts(
  edit tree: Tree<Int, Int, Int>,
  model: Model,
  calls_per_part: Int,
) -> (Int, Set<Change<Int, Int>>) {
  var calls = 0, parts = 0
  loop {
    parts += 1
    if parts % 2 == 0 {
      _ = tree.value(model.root, 0, (attribute, inputs) => {
        evaluate_up_to(parts * calls_per_part, edit calls, model, attribute, inputs)
      }) catch Stopped(_) {
        continue
      }
    }

    changes = tree.refresh((attribute, inputs) => {
      evaluate_up_to(parts * calls_per_part, edit calls, model, attribute, inputs)
    }) catch _ {
      continue
    }

    return (calls, Set.of(changes))
  }
}

fn evaluate_up_to(
  limit: Int,
  edit calls: Int,
  model: Model,
  attribute: Int,
  inputs: Inputs<Int, Int, Int>,
) -> Int {
  if calls == limit { fail Stopped {} }
  calls += 1
  model.mix(attribute, read_inputs(model.declared[attribute], inputs))
}

// This runs out of time if a part takes time for the values that are left to later ones.
test "a large refresh in parts does the work of a whole one, and no more" {
  for seed in 0..6 {
    var trial = Trial<Int>.new(seed, Setup { inserts: (0, 0) }, (edit rng) => if seed % 2 == 0 {
      tangled_declarations(edit rng)
    } else {
      few_declarations(edit rng)
    })

    if seed % 3 == 0 { trial.crowded = [trial.any_node()] }
    for _ in 0..3 {
      for _ in 0..3000 { trial.act(:insert) }
      for _ in 0..100 { trial.act(:set) }
      trial.act(:change_setting)
      var whole = copy trial.tree
      expect refresh_in_parts(edit trial.tree, trial.model, trial.rng.between(1, 2))
        == refresh_in_parts(edit whole, trial.model, no_limit)
    }
  }
}
