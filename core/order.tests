import random
import ./samples { random_reads }

expect evaluation_order([]) == []
expect evaluation_order([Reads { own: [1] }, Reads { parent: [1] }]) == [1, 0]
expect evaluation_order([Reads { own: [0] }]) fails Circular { attribute: 0 }
expect evaluation_order([Reads { parent: [0], children: [0] }]) fails Circular { attribute: 0 }

test "a trip down through any sibling and back up is a circle" {
  reads = [Reads { children: [1] }, Reads { previous: [2] }, Reads { parent: [0] }]
  expect evaluation_order(reads) fails Circular { attribute: 0 }
}

test "a running count can go in and out of every subtree" {
  count_after = Reads { own: [1], children: [0] }
  count_before = Reads { parent: [1], previous: [0] }
  expect evaluation_order([count_after, count_before]) == [1, 0]
}

test "a width can depend on what all the siblings wish of their parent's width" {
  width = Reads { own: [2], parent: [0, 1] }
  total = Reads { children: [2] }
  wish = Reads { parent: [0] }
  expect evaluation_order([width, total, wish]) == [2, 0, 1]
}

// The dependencies between all the values of a full tree, where each parent has `width` children.
// Node n's children start at n * width + 1.
fn value_graph(reads: [Reads], width: Int, depth: Int) -> graph.Graph {
  nodes = (width.pow(depth + 1) - 1) / (width - 1)
  graph.Graph.filled_by(nodes * reads.size, (edges, value) => {
    node = value / reads.size
    each = reads[value % reads.size]
    for read in each.own { edges.add(node * reads.size + read) }
    if node > 0 {
      for read in each.parent { edges.add((node - 1) / width * reads.size + read) }
    }

    if node > 0 and (node - 1) % width > 0 {
      for read in each.previous { edges.add((node - 1) * reads.size + read) }
    }

    for child in node * width + 1..min((node + 1) * width + 1, nodes) {
      for read in each.children { edges.add(child * reads.size + read) }
    }
  })
}

// Returns the attributes that depend on themselves in a wide tree or in a deep one.
fn circular_in_real_trees(reads: [Reads]) -> Set<Int> {
  var circular = Set<Int>()
  for (width, depth) in [(6, 3), (3, 5), (2, 8)] {
    for value, cycle in value_graph(reads, width, depth).cycles() {
      if cycle is not none { circular.add(value % reads.size) }
    }
  }

  circular
}

test "attributes are refused exactly when a real tree has a circle of values" {
  set_time_limit(120s)
  var rng = random.new(1), refused = 0
  for _ in 0..400 {
    var reads = random_reads(edit rng)
    order = evaluation_order(reads) catch circle {
      expect circular_in_real_trees(reads).has(circle.attribute)
      refused += 1
      continue
    }

    // There's no circle even if each attribute has to wait for the one before it in the order.
    expect order.sorted() == List.filled_by(reads.size, attribute => attribute)
    for position in 1..order.size { reads[order[position]].own.push(order[position - 1]) }
    expect circular_in_real_trees(reads).is_empty()
  }

  expect 100 < refused < 300
}

test "a circle of a hundred attributes is ordered quickly" {
  reads = List.filled_by(100, attribute => {
    own: List<Size> = if attribute == 0 { [] } else { [attribute - 1] }
    if attribute < 50 {
      Reads { own, parent: [attribute * 7 % 50], previous: [99] }
    } else {
      Reads { own, children: [attribute * 7 % 100] }
    }
  })

  expect evaluation_order(reads) == List.filled_by(100, attribute => attribute)
}

// Returns a few attributes that aren't circular, though each reads all the others at some remove.
fn small_circle(edit rng: random.Rng) -> List<Reads> {
  loop {
    reads = random_reads(edit rng)
    is_one_circle = mentions(reads).strongly_connected_components().count == 1
    if reads.size > 1 and is_one_circle and circular_in_real_trees(reads).is_empty() {
      return reads
    }
  }
}

fn mentions(reads: [Reads]) -> graph.Graph {
  graph.Graph.of_lists(reads.map(each => each.all().map(read => Int(read))))
}

// Makes copies of each attribute, which read random copies of its inputs. A circle of values among
// them would be one among the originals too.
fn enlarged(edit rng: random.Rng, reads: [Reads], copies: Int) -> List<Reads> {
  var order = List.filled_by(reads.size * copies, attribute => Size(attribute))
  rng.shuffle(edit order)
  renumbered(
    List.filled_by(order.size, attribute => {
      Reads { own, parent, previous, children } = reads[attribute / copies]
      Reads {
        own: any_copies(edit rng, own, copies),
        parent: any_copies(edit rng, parent, copies),
        previous: any_copies(edit rng, previous, copies),
        children: any_copies(edit rng, children, copies),
      }
    }),
    order,
  )
}

fn any_copies(edit rng: random.Rng, attributes: [Size], copies: Int) -> List<Size> {
  (attributes + attributes).map(attribute => Size(attribute * copies + rng.below(copies)))
}

test "large circles of any kind are ordered, and quickly" {
  var rng = random.new(3)
  for _ in 0..12 {
    small = small_circle(edit rng)
    var reads = enlarged(edit rng, small, 360 / small.size)
    order = evaluation_order(reads)
    expect order.sorted() == List.filled_by(reads.size, attribute => attribute)
    for position in 1..order.size { reads[order[position]].own.push(order[position - 1]) }
    expect value_graph(reads, 3, 3).cycles().all(cycle => cycle is none)
  }
}

test "a first guess that doesn't work is mended" {
  // `late` can't come before `early`, which it reads in both its parent and its children, or before
  // the attribute that its children's `early` reads back from it.
  late = Reads { parent: [1], children: [1] }
  early = Reads { parent: [2] }
  reads = [late, early, Reads { parent: [3] }, Reads { parent: [0] }]
  expect order_group(reads, [0, 1, 2, 3]) == [1, 2, 3, 0]
}
