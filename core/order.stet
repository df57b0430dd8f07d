// Finds one order in which every node of every tree can compute its attributes.
//
// Attributes may read each other in a circle, as long as no value depends on itself. A node's width
// can read its parent's total, which reads the children's wishes, which read the parent's width.

import bitset { BitSet }
import graph

// The attributes that one attribute reads from each neighbor, by their numbers.
pub data Reads {
  own: List<Size> = [],
  parent: List<Size> = [],
  previous: List<Size> = [],
  children: List<Size> = [],
}

pub fn Reads.all(self) -> List<Size> { @own + @parent + @previous + @children }

// There's a tree in which this attribute of some node depends on itself.
pub data Circular { attribute: Size }

pub fn evaluation_order(reads: [Reads]) -> List<Size> fails Circular {
  first_guess = needs_within_subtree(reads).reverse_toposort() catch cycle {
    fail Circular { attribute: cycle.nodes[0] }
  }

  // Only attributes that read each other in a circle need a search.
  mentions = graph.Graph.of(reads, (edges, each) => {
    for read in each.all() { edges.add(read) }
  })

  components = mentions.strongly_connected_components()
  var groups = List.filled(components.count, List<Size>())
  for attribute in first_guess { groups[components.labels[attribute]].push(attribute) }
  groups.flat_map(group => order_group(reads, group))
}

// Returns the attributes of its own node that each one reads, or may need by way of the children.
pub fn needs_within_subtree(reads: [Reads]) -> graph.Graph {
  same_node_needs(reads, own_needs(reads))
}

// Returns the reads with each attribute numbered by its position in an order.
pub fn renumbered(reads: [Reads], order: [Size]) -> List<Reads> {
  claim result.size == order.size

  var positions = List.filled(order.size, Size(0))
  for position, attribute in order { positions[attribute] = position }
  order.map(attribute => Reads {
    own: reads[attribute].own.map(read => positions[read]),
    parent: reads[attribute].parent.map(read => positions[read]),
    previous: reads[attribute].previous.map(read => positions[read]),
    children: reads[attribute].children.map(read => positions[read]),
  })
}

// Mends a group's order until it works, by repeatedly choosing an attribute that the rest can wait
// for.
//
// There always is one. Suppose that neither of a and b could wait for the other. Then paths from a
// to b would join up into a round trip through some tree, and so would paths from b to a. Taking a
// path from each in turn, lined up at the highest point of either, would be a round trip that needs
// no waiting at all, so the attributes would be circular.
fn order_group(reads: [Reads], take group: List<Size>) -> List<Size> {
  var ordered = List<Size>(), waiting = group
  while waiting.size > 1 and not can_start_with(reads, ordered[..] + waiting[..], []) {
    position = waiting.find_where(next => can_start_with(reads, ordered[..] + [next], waiting))
      else panic("attributes that aren't circular have an order")
    ordered.push(waiting[position])

    // Those that were passed over go last, since they'd probably be passed over again.
    waiting = waiting[position + 1..] + waiting[..position]
  }

  ordered + waiting
}

// Whether every node can compute `start` in that order, and before the others that are waiting.
fn can_start_with(reads: [Reads], start: [Size], waiting: [Size]) -> Bool {
  var needs = own_needs(reads)
  for position in 1..start.size { needs[start[position]].add(start[position - 1]) }
  last = start[start.size - 1]
  for other in waiting {
    if other != last { needs[other].add(last) }
  }

  same_node_needs(reads, needs).cycles().all(cycle => cycle is none)
}

fn own_needs(reads: [Reads]) -> List<BitSet> { reads.map(each => BitSet.of(each.own)) }

// Returns what each attribute depends on in the same node, directly as `needs` says or by a trip
// through the children. This has a cycle exactly when some tree has a value that depends on itself.
//
// Seen from its highest node, a circle of values consists of that node's own attributes and trips
// down to its children and back. It can't step to that node's previous sibling, since nothing leads
// forward again but the parent.
fn same_node_needs(reads: [Reads], take needs: List<BitSet>) -> graph.Graph {
  var found = needs, has_grown = true
  while has_grown {
    has_grown = false
    in_parent = needs_in_parent(reads, found)
    for attribute, each in reads {
      for read in each.children {
        if found[attribute].has_all(in_parent[read]) { continue }
        found[attribute].add_all(in_parent[read])
        has_grown = true
      }
    }
  }

  graph.Graph.of(found, (edges, each) => {
    for read in each.iter() { edges.add(read) }
  })
}

// Returns what each attribute reads of its parent, itself or by way of its node's and its earlier
// siblings' attributes.
fn needs_in_parent(reads: [Reads], needs: [BitSet]) -> List<BitSet> {
  among_siblings = graph.Graph.filled_by(reads.size, (edges, attribute) => {
    for read in needs[attribute].iter() { edges.add(read) }
    for read in reads[attribute].previous { edges.add(read) }
  })

  // The attributes of a component share one answer, and it comes after all those that it leads to.
  components = among_siblings.strongly_connected_components()
  var answers = List<BitSet>()
  for component in 0..components.count {
    var answer = BitSet.new()
    for attribute in components.members(component) {
      for read in reads[attribute].parent { answer.add(read) }
      for read in among_siblings.successors(attribute) {
        other = components.labels[read]
        if other != component { answer.add_all(answers[other]) }
      }
    }

    answers.push(answer)
  }

  components.labels.map(component => answers[component])
}
