// Times the package on large trees of several shapes, and checks their totals and how many values
// each edit recomputes. Its argument is the number of nodes.

import random
import treeflow { Input, Inputs, Node, Place, Tree }
import ./checks { check }

// Each node has a weight. `scale` flows down and `total` flows up, and a node's `start` is the
// weight of all that comes before it.
type Attribute = scale | total | start
type Weights = Tree<Attribute, Int, Int>

fn inputs_of(attribute: Attribute) -> List<Input<Attribute>> {
  match attribute {
    :scale => [:parent(:scale)]
    :total => [:data, :own(:scale), :children(:total)]
    :start => [:parent(:start), :previous(:start), :previous(:total)]
  }
}

fn evaluate(attribute: Attribute, inputs: Inputs<Attribute, Int, Int>) -> Int {
  match attribute {
    :scale => inputs.parent(:scale) else 1
    :total => inputs.data() * inputs.own(:scale) + inputs.children(:total).sum()
    :start => match (inputs.previous(:start), inputs.previous(:total)) {
      (some(start), some(total)) => start + total
      else => inputs.parent(:start) else 0
    }
  }
}

// `crowded` inserts every node at the same spot, which is the worst case for ranking siblings.
type Shape = bushy | deep | wide | crowded

fn Shape.next_place(self, nodes: [Node]) -> Place {
  match self {
    :bushy => :last_in(nodes[(nodes.size - 1) / 8])
    :deep => :last_in(nodes[nodes.size - 1])
    :wide => :last_in(nodes[0])
    :crowded => if nodes.size == 1 { :last_in(nodes[0]) } else { :after(nodes[1]) }
  }
}

// Refreshes a tree, and returns how many values were computed.
fn refresh(edit tree: Weights) -> Int {
  var calls = 0
  _ = tree.refresh((attribute, inputs) => {
    calls += 1
    evaluate(attribute, inputs)
  })

  calls
}

fn run(shape: Shape, size: Int) {
  started = Clock.monotonic()
  var tree = Weights.new(Attribute.all, inputs_of, 0), nodes: List<Node> = [tree.root()]
  while nodes.size < size { nodes.push(tree.insert(shape.next_place(nodes), 0)) }
  built = Clock.monotonic()
  check(refresh(edit tree) == 3 * size, "the first refresh computes each value once")
  refreshed = Clock.monotonic()

  // Weightless nodes change nothing around them.
  var rng = random.new(1)
  edits = if shape == :bushy { 10_000 } else { 10 }
  for _ in 0..edits {
    _ = tree.insert(:before(nodes[rng.between(1, size - 1)]), 0)
    check(refresh(edit tree) == 5, "an insert computes its own values and two of its neighbors'")
  }

  edited = Clock.monotonic()
  tree.set(nodes[size - 1], 7)
  tree.move(nodes[size / 2], :first_in(tree.root()))
  check(tree.value(tree.root(), :total, evaluate) == 7, "a weight reaches the root")
  for child in tree.children(tree.root()) { tree.remove(child) }
  check(tree.value(tree.root(), :total, evaluate) == 0 and tree.size() == 1, "all is removed")

  Console.print(
    "{shape}: built in {built - started}, first refresh in {refreshed - built}, "
      + "an insert and its refresh in {(edited - refreshed) / edits}"
  )
}

fn main() -> u8 {
  size = Env.args().first()?.to_int() else 0
  if size < 2 {
    Log.line("usage: shapes NODES, with at least 2 nodes")
    return 2
  }

  for shape in Shape.all { run(shape, size) }
  0
}
