import sim
import tasks
import /fixtures/blocks { Stopped }

test "a neighbor's value that has gone missing is a panic, and isn't taken for no neighbor" {
  sim.allow_panics(1)
  input = each(Input<Int>.parent(0), :previous(0), :children(0))
  is_lost = each(false, true)
  found = tasks.isolated(() => {
    var tree = Tree<Int, Int, Int>.new([0, 1], it => if it == 1 { [input] } else { [] }, 0)
    middle = tree.insert(:after(tree.insert(:last_in(tree.root()), 0)), 0)
    _ = tree.insert(:last_in(middle), 0)
    _ = tree.refresh((_, _) => 7)
    if is_lost {
      for edit cell in tree.engine.values.cells { cell.value = none }
    }

    tree.invalidate(1)
    tree.value(middle, 1, (_, inputs) => match input {
      :parent(_) => inputs.parent(0) else 0
      :previous(_) => inputs.previous(0) else 0
      else => inputs.last_child(0) else 0
    })
  }) catch tasks.StopReport(_) {
    -1
  }

  expect found == if is_lost { -1 } else { 7 }
}

test "a value that an evaluator failed at goes back to an open backlog at once" {
  var tree = Tree<Int, Int, Int>.new([0], _ => [], 0)
  expect tree.ask([(tree.root(), 0)], (_, _) => fail Stopped {}) fails Stopped {}
  expect tree.engine.agenda.is_empty() and tree.engine.left_over.is_empty()
  expect tree.ask([(tree.root(), 0)], (_, _) => 7) == [7]
}
