// Asks in which whether one value needs another depends on the tree's shape. The random tests
// seldom reach these.

import treeflow { Input, Inputs, Node, Tree }

// Each value is the sum of its inputs.
type Sums { declared: List<List<Input<Int>>>, tree: Tree<Int, Int, Int> }

fn Sums.new(take declared: List<List<Input<Int>>>) -> Sums {
  tree = Tree<Int, Int, Int>.new(List.filled_by(declared.size, i => i), i => declared[i], 0)
  Sums { declared, tree }
}

fn sum_of(declared: [Input<Int>], inputs: Inputs<Int, Int, Int>) -> Int {
  declared.sum(input => match input {
    :data => inputs.data()
    :own(read) => inputs.own(read)
    :parent(read) => inputs.parent(read) else 0
    :previous(read) => inputs.previous(read) else 0
    :children(read) => inputs.children(read).sum()
  })
}

fn Sums.ask(edit self, node: Node, attribute: Int) -> Int {
  @tree.ask([(node, attribute)], (each, inputs) => sum_of(@declared[each], inputs))[0]
}

fn Sums.refresh(edit self) {
  _ = @tree.refresh((each, inputs) => sum_of(@declared[each], inputs))
}

test "a value that wasn't needed is found once a refresh has dealt with a node that needs it" {
  // A node's last attribute needs its second only if it has a grandchild.
  var sums = Sums.new([
    [:data, :children(0)],
    [:parent(0)],
    [:parent(1)],
    [:parent(2)],
    [:children(3)],
    [:children(4)],
  ])
  root = sums.tree.root()
  top = sums.tree.insert(:last_in(root), 0)
  child = sums.tree.insert(:last_in(top), 0)
  sums.refresh()
  _ = sums.tree.insert(:after(top), 0)
  expect sums.ask(top, 5) == 0
  sums.refresh()
  _ = sums.tree.insert(:last_in(child), 0)
  sums.refresh()
  sums.tree.set(root, 7)
  expect sums.ask(top, 5) == 7
}

test "a doubt that was only a guess doesn't hide a later edit from the total" {
  var sums = Sums.new([
    [:data],
    [:previous(0)],
    [:parent(1), :parent(4)],
    [:children(2), :children(3)],
    [:data],
  ])
  root = sums.tree.root()
  middle = sums.tree.insert(:last_in(root), 0)
  first = sums.tree.insert(:last_in(middle), 0)
  second = sums.tree.insert(:last_in(middle), 0)
  sums.refresh()

  // These leave each one's first attribute owed, since no later sibling has a child that needs it.
  sums.tree.set(first, 1)
  sums.tree.set(middle, 1)
  expect sums.ask(root, 3) == 2

  // The guess stops at the total, which has just been checked.
  sums.tree.set(root, 0)
  expect sums.ask(root, 3) == 2 and sums.ask(second, 1) == 1
  sums.tree.set(middle, 5)
  expect sums.ask(root, 3) == 10
}
