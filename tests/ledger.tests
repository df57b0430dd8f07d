// The evaluators of trials. One checks each of its calls against the model, and the other records
// them, so that two trees' work can be compared.

import treeflow { Change, Inputs, Tree }
import /fixtures/blocks { Stopped }
import ./declarations { read_inputs }
import ./model { Cell, Evaluated, Model, Reading, numbers_in }
import ./payloads { Payload }

// An evaluator that's allowed this many calls never gives up.
pub const no_limit = Int.max_value()

// What the evaluator checks its calls against.
pub data Ledger {
  fresh: Map<Cell, Evaluated> = Map(),
  // What each value read when it was last computed.
  last_read: Map<Cell, List<List<Reading>>> = Map(),
  // The values whose inputs aren't what they were then, so that they have to be computed.
  owed: Set<Cell> = Set(),
  // Those that were owed when an evaluator failed or an ask ended. They may be computed even if
  // their inputs have since changed back.
  left_over: Set<Cell> = Set(),
  calls_left: Int = 0,
  computed: List<Cell> = [],
}

// Evaluates the model, and notes each value whose inputs aren't what they were.
pub fn Ledger.start(edit self, model: Model, calls_allowed: Int) {
  @calls_left = calls_allowed
  @fresh = model.evaluate_all()
  @owed.clear()
  @computed.clear()
  for cell, evaluated in @fresh {
    is_unchanged = @last_read.get(cell) is some(readings) and readings == evaluated.readings
    if not is_unchanged { @owed.add(cell) }
  }
}

// The evaluator. It checks that the tree had a reason to call it, which also rules out a second
// call, and that every input is already what a fresh evaluation gives.
pub fn Ledger.evaluate<T: Payload>(
  edit self,
  model: Model,
  attribute: Int,
  inputs: Inputs<Int, T, T>,
) -> T {
  if @calls_left == 0 {
    @left_over.add_all(@owed)
    fail Stopped {}
  }

  @calls_left -= 1

  cell = (inputs.node(), attribute)
  @computed.push(cell)
  was_owed = @owed.swap_remove(cell)
  was_left_over = @left_over.swap_remove(cell)
  expect was_owed or was_left_over
  numbers = read_inputs(model.declared[attribute], inputs)
  expect numbers == numbers_in(@fresh[cell].readings)
  @last_read[cell] = @fresh[cell].readings
  T.holding(model.mix(attribute, numbers))
}

pub data Work<T: Payload> { computed: List<Cell>, asked: List<T>, changes: List<Change<Int, T>> }

// Returns all that a refresh computes and gives, after an ask if any values are wanted.
pub fn work_of<T: Payload>(
  take tree: Tree<Int, T, T>,
  model: Model,
  wanted: List<Cell>?,
) -> Work<T> {
  var work = Work<T> { computed: [], asked: [], changes: [] }
  if wanted is some(cells) {
    work.asked = tree.ask(cells, (each, inputs) => record(edit work.computed, model, each, inputs))
  }

  work.changes = tree.refresh((each, inputs) => record(edit work.computed, model, each, inputs))
  work
}

fn record<T: Payload>(
  edit computed: List<Cell>,
  model: Model,
  attribute: Int,
  inputs: Inputs<Int, T, T>,
) -> T {
  computed.push((inputs.node(), attribute))
  T.holding(model.mix(attribute, read_inputs(model.declared[attribute], inputs)))
}
