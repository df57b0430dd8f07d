// A plain tree that evaluates everything afresh. It's written from SPEC.md, and uses only the
// package's names for nodes and inputs.

import treeflow { Input, Node }

// One attribute of one node. Attributes are numbered.
pub type Cell = (Node, Int)

// Something that a value was computed from, and the node that it came from.
pub type Reading = (Node, Int)

pub data Model {
  declared: List<List<Input<Int>>>,
  root: Node,
  children: Map<Node, List<Node>>,
  node_data: Map<Node, Int>,
  // A setting from outside the tree, for each attribute.
  salts: List<Int>,
  // With few possible values, many come out the same.
  modulus: Int,
}

pub fn Model.subtree(self, node: Node) -> List<Node> {
  [node].list() + @children[node].flat_map(child => @subtree(child))
}

// Takes a node out of its parent's children.
pub fn Model.detach(edit self, node: Node) {
  for _, edit children in @children { children.retain(child => child != node) }
}

// Puts a selection side by side in the order of its last mentions, at a position among the children
// that a parent has now.
pub fn Model.move_selection(edit self, selection: [Node], parent: Node, position: Int) {
  var row = List<Node>()
  for i, node in selection {
    if not selection[i + 1..].has(node) { row.push(node) }
  }

  ahead = @children[parent][..position].count(child => not row.has(child))
  for node in row { @detach(node) }
  others = @children[parent]
  @children[parent] = others[..ahead] + row + others[ahead..]
}

// The rule for every attribute, which mixes the numbers that it got from each of its inputs.
pub fn Model.mix(self, attribute: Int, inputs: [List<Int>]) -> Int {
  var mixed = attribute + @salts[attribute]
  for numbers in inputs {
    for number in numbers { mixed = (mixed * 31 + number + 1) % 1_000_003 }
    mixed = mixed * 17 % 1_000_003
  }

  mixed % @modulus
}

// A value, and what it read from each of its inputs.
pub data Evaluated { value: Int, readings: List<List<Reading>> }

// One evaluation of a whole model, and the values that it has found so far.
type Evaluation {
  model: read Model,
  parents: Map<Node, Node> = Map(),
  previous: Map<Node, Node> = Map(),
  known: Map<Cell, Evaluated> = Map(),
}

pub fn Model.evaluate_all(self) -> Map<Cell, Evaluated> {
  var evaluation = Evaluation { model: self }
  for parent, children in @children {
    for position, child in children {
      evaluation.parents[child] = parent
      if position > 0 { evaluation.previous[child] = children[position - 1] }
    }
  }

  for node in @subtree(@root) {
    for attribute in 0..@declared.size { _ = evaluation.value(node, attribute) }
  }

  evaluation.known
}

fn Evaluation.value(edit self, node: Node, attribute: Int) -> Int {
  if @known.get((node, attribute)) is some(found) { return found.value }
  model = @model
  readings = model.declared[attribute].map(input => match input {
    :data => [(node, model.node_data[node])].list()
    :own(read) => @read_each([node], read)
    :parent(read) => @read_each(listed(@parents.get(node)), read)
    :previous(read) => @read_each(listed(@previous.get(node)), read)
    :children(read) => @read_each(model.children[node], read)
  })

  value = model.mix(attribute, numbers_in(readings))
  @known[(node, attribute)] = Evaluated { value, readings }
  value
}

fn Evaluation.read_each(edit self, nodes: [Node], read: Int) -> List<Reading> {
  nodes.map(node => (node, @value(node, read)))
}

// Returns some values, those that they declare as inputs, and all that those need.
pub fn Model.needs(self, evaluated: Map<Cell, Evaluated>, wanted: [Cell]) -> Set<Cell> {
  var needed = Set<Cell>(), waiting = copy wanted
  while waiting.pop() is some(cell) {
    if not needed.add(cell) { continue }
    for position, input in @declared[cell.1] {
      read = match input {
        :data => continue
        :own(it) | :parent(it) | :previous(it) | :children(it) => it
      }

      for (node, _) in evaluated[cell].readings[position] { waiting.push((node, read)) }
    }
  }

  needed
}

pub fn numbers_in(readings: [List<Reading>]) -> List<List<Int>> {
  readings.map(input => input.map(((_, number)) => number))
}

pub fn listed<T: Copy>(item: T?) -> List<T> {
  if item is some(it) { [it] } else { [] }
}
