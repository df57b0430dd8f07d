// Asks with attributes of their own, whose needs depend on the tree's shape or are easy to mistake.
// The random tests seldom reach these.

import treeflow { Input, Inputs, Node, Tree }
import ./declarations { Declarations, read_inputs, tree_of }

// Each value is the sum of its inputs.
type Sums {
  declared: Declarations,
  tree: Tree<Int, Int, Int>,
  // How many values the last call computed.
  computed: Int = 0,
}

fn Sums.new(take declared: Declarations) -> Sums { Sums { tree: tree_of<Int>(declared), declared } }

fn sum_of(declared: [Input<Int>], inputs: Inputs<Int, Int, Int>) -> Int {
  read_inputs(declared, inputs).flatten().sum()
}

fn Sums.ask(edit self, node: Node, attribute: Int) -> Int {
  @computed = 0
  values = @tree.ask([(node, attribute)], (each, inputs) => {
    @computed += 1
    sum_of(@declared[each], inputs)
  })

  values[0]
}

// Returns how many changes it lists.
fn Sums.refresh(edit self) -> Int {
  @computed = 0
  changes = @tree.refresh((each, inputs) => {
    @computed += 1
    sum_of(@declared[each], inputs)
  })

  changes.size
}

test "a value that wasn't needed is found once a refresh has dealt with a node that needs it" {
  // A node's last attribute needs its second only if it has a grandchild.
  var sums = Sums.new([
    [:data, :children(0)],
    [:parent(0)],
    [:parent(1)],
    [:parent(2)],
    [:children(3)],
    [:children(4)],
  ])
  root = sums.tree.root()
  top = sums.tree.insert(:last_in(root), 0)
  child = sums.tree.insert(:last_in(top), 0)
  _ = sums.refresh()
  _ = sums.tree.insert(:after(top), 0)
  expect sums.ask(top, 5) == 0
  _ = sums.refresh()
  _ = sums.tree.insert(:last_in(child), 0)
  _ = sums.refresh()
  sums.tree.set(root, 7)
  expect sums.ask(top, 5) == 7
}

test "owed values that a total doesn't need don't hide a later edit from it" {
  var sums = Sums.new([
    [:data],
    [:previous(0)],
    [:parent(1), :parent(4)],
    [:children(2), :children(3)],
    [:data],
  ])
  root = sums.tree.root()
  middle = sums.tree.insert(:last_in(root), 0)
  first = sums.tree.insert(:last_in(middle), 0)
  second = sums.tree.insert(:last_in(middle), 0)
  _ = sums.refresh()

  // These leave each one's first attribute owed, since no later sibling has a child that needs it.
  sums.tree.set(first, 1)
  sums.tree.set(middle, 1)
  expect sums.ask(root, 3) == 2

  // The total is checked again while those are owed, and then another ask pays for one of them.
  sums.tree.set(root, 0)
  expect sums.ask(root, 3) == 2 and sums.ask(second, 1) == 1
  sums.tree.set(middle, 5)
  expect sums.ask(root, 3) == 10
}

test "a relay gives right answers, and an ask computes only its own half of it" {
  (odd, even) = (0, 1)
  var sums = Sums.new([[:data, :previous(even)], [:data, :previous(odd)]])
  children = List.filled_by(1000, _ => sums.tree.insert(:last_in(sums.tree.root()), 1))
  _ = sums.refresh()
  sums.tree.set(children[0], 5)
  expect sums.ask(children[999], odd) == 1004 and sums.computed == 1000
  expect sums.refresh() == 2000 and sums.computed == 1000
}

type Measure = size | last

test "a value that only reads its last child needs all of the children" {
  var tree = Tree<Measure, Int, Int>.new(
    Measure.all,
    measure => if measure == :size { [:data] } else { [:children(:size)] },
    0,
  )
  root = tree.root()
  children = [1, 2, 3].list().map(number => tree.insert(:last_in(root), number))
  var computed = List<(Node, Measure)>()
  values = tree.ask([(root, :last)], (measure, inputs) => {
    computed.push((inputs.node(), measure))
    if measure == :size { inputs.data() } else { inputs.last_child(:size) else 0 }
  })

  expect values == [3] and computed.size == 4 and computed.last() == (root, :last)
  expect children.all(child => computed.has((child, :size)))
}
