// Finds one order in which every node of every tree can compute its attributes.
//
// Attributes may read each other in a circle, as long as no value depends on itself. A node's width
// can read its parent's total, which reads the children's wishes, which read the parent's width.

import graph

// The attributes that one attribute reads from each neighbor, by their numbers.
pub data Reads {
  own: List<Size> = [],
  parent: List<Size> = [],
  previous: List<Size> = [],
  children: List<Size> = [],
}

pub fn Reads.all(self) -> List<Size> { @own + @parent + @previous + @children }

// There's a tree in which this attribute of some node depends on itself.
pub data Circular { attribute: Size }

pub fn evaluation_order(reads: [Reads]) -> List<Size> fails Circular {
  first_guess = same_node_needs(reads).reverse_toposort() catch cycle {
    fail Circular { attribute: cycle.nodes[0] }
  }

  // Only attributes that read each other in a circle need a search.
  mentions = graph.Graph.of(reads, (edges, each) => {
    for read in each.all() { edges.add(read) }
  })

  components = mentions.strongly_connected_components()
  var groups = List.filled(components.count, List<Size>())
  for attribute in first_guess { groups[components.labels[attribute]].push(attribute) }
  groups.flat_map(group => order_group(reads, group))
}

// Returns the reads with each attribute numbered by its position in an order.
pub fn renumbered(reads: [Reads], order: [Size]) -> List<Reads> {
  claim result.size == order.size

  var positions = List.filled(order.size, Size(0))
  for position, attribute in order { positions[attribute] = position }
  order.map(attribute => Reads {
    own: reads[attribute].own.map(read => positions[read]),
    parent: reads[attribute].parent.map(read => positions[read]),
    previous: reads[attribute].previous.map(read => positions[read]),
    children: reads[attribute].children.map(read => positions[read]),
  })
}

// Mends a group's order until it works, by repeatedly choosing an attribute that the rest can wait
// for.
//
// There always is one. Suppose that neither of a and b could wait for the other. Then paths from a
// to b would join up into a round trip through some tree, and so would paths from b to a. Taking a
// path from each in turn, lined up at the highest point of either, would be a round trip that needs
// no waiting at all, so the attributes would be circular.
fn order_group(reads: [Reads], take group: List<Size>) -> List<Size> {
  var ordered = List<Size>(), waiting = group
  while waiting.size > 1 and not can_start_with(reads, ordered[..] + waiting[..], []) {
    position = waiting.find_where(next => can_start_with(reads, ordered[..] + [next], waiting))
      else panic("attributes that aren't circular have an order")
    ordered.push(waiting.remove(position))
  }

  ordered + waiting
}

// Whether every node can compute `start` in that order, and before the others that are waiting.
fn can_start_with(reads: [Reads], start: [Size], waiting: [Size]) -> Bool {
  var constrained = copy reads
  for position in 1..start.size { constrained[start[position]].own.push(start[position - 1]) }
  last = start[start.size - 1]
  for other in waiting {
    if other != last { constrained[other].own.push(last) }
  }

  same_node_needs(constrained).cycles().all(cycle => cycle is none)
}

// Returns what each attribute depends on in the same node, directly or by a trip through the
// children. This has a cycle exactly when some tree has a value that depends on itself.
//
// Seen from its highest node, a circle of values consists of that node's own attributes and trips
// down to its children and back. It can't step to that node's previous sibling, since nothing leads
// forward again but the parent.
fn same_node_needs(reads: [Reads]) -> graph.Graph {
  var needs = reads.map(each => Set.of(each.own)), has_grown = true
  while has_grown {
    has_grown = false
    for attribute, each in reads {
      in_children =
        graph.reachable(each.children, read => needs[read].keys() + reads[read].previous)
      for in_child in in_children {
        for read in reads[in_child].parent {
          if needs[attribute].add(read) { has_grown = true }
        }
      }
    }
  }

  graph.Graph.of(needs, (edges, each) => {
    for read in each { edges.add(read) }
  })
}
