// A plain tree that evaluates everything afresh. It's written from SPEC.md, and uses only the
// package's names for nodes and inputs.

import treeflow { Input, Node }

// One attribute of one node. Attributes are numbered.
pub type Cell = (Node, Int)

// Something that a value was computed from, and the node that it came from.
pub type Reading = (Node, Int)

pub data Model {
  declared: List<List<Input<Int>>>,
  root: Node,
  children: Map<Node, List<Node>>,
  node_data: Map<Node, Int>,
  // A setting from outside the tree, for each attribute.
  salts: List<Int>,
  // With few possible values, many come out the same.
  modulus: Int,
}

pub fn Model.parent(self, node: Node) -> Node? {
  for parent, children in @children {
    if children.has(node) { return parent }
  }

  none
}

pub fn Model.previous(self, node: Node) -> Node? {
  siblings = @children[try @parent(node)]
  siblings.get((try siblings.find(node)) - 1)
}

pub fn Model.subtree(self, node: Node) -> List<Node> {
  [node].list() + @children[node].flat_map(child => @subtree(child))
}

// Takes a node out of its parent's children.
pub fn Model.detach(edit self, node: Node) {
  for _, edit children in @children { children.retain(child => child != node) }
}

// The rule for every attribute, which mixes the numbers that it got from each of its inputs.
pub fn Model.mix(self, attribute: Int, inputs: [List<Int>]) -> Int {
  var mixed = attribute + @salts[attribute]
  for numbers in inputs {
    for number in numbers { mixed = (mixed * 31 + number + 1) % 1_000_003 }
    mixed = mixed * 17 % 1_000_003
  }

  mixed % @modulus
}

// A value, and what it read from each of its inputs.
pub data Evaluated { value: Int, readings: List<List<Reading>> }

pub fn Model.evaluate_all(self) -> Map<Cell, Evaluated> {
  var known = Map<Cell, Evaluated>()
  for node, _ in @children {
    for attribute in 0..@declared.size { _ = @evaluate(node, attribute, edit known) }
  }

  known
}

fn Model.evaluate(self, node: Node, attribute: Int, edit known: Map<Cell, Evaluated>) -> Int {
  if known.get((node, attribute)) is some(found) { return found.value }
  readings = @declared[attribute].map(input => match input {
    :data => [(node, @node_data[node])].list()
    :own(read) => @read_each([node], read, edit known)
    :parent(read) => @read_each(listed(@parent(node)), read, edit known)
    :previous(read) => @read_each(listed(@previous(node)), read, edit known)
    :children(read) => @read_each(@children[node], read, edit known)
  })

  value = @mix(attribute, numbers_in(readings))
  known[(node, attribute)] = Evaluated { value, readings }
  value
}

fn Model.read_each(
  self,
  nodes: [Node],
  read: Int,
  edit known: Map<Cell, Evaluated>,
) -> List<Reading> {
  nodes.map(node => (node, @evaluate(node, read, edit known)))
}

pub fn numbers_in(readings: [List<Reading>]) -> List<List<Int>> {
  readings.map(input => input.map(((_, number)) => number))
}

pub fn listed<T: Copy>(item: T?) -> List<T> {
  if item is some(it) { [it] } else { [] }
}
