// Attributes that are given by number, for tests that make up their own or draw them at random.

import random
import treeflow { Input, Inputs, Tree }
import ./model { listed }
import ./payloads { Payload }

// Each attribute's inputs.
pub type Declarations = List<List<Input<Int>>>

// Returns a tree whose root holds 0.
pub fn tree_of<T: Payload>(declared: Declarations) -> Tree<Int, T, T> {
  attributes = List.filled_by(declared.size, attribute => attribute)
  Tree<Int, T, T>.new(attributes, attribute => declared[attribute], T.holding(0))
}

// ## Reading them

// Reading only the last child keeps an evaluator quick in a large family.
pub type ChildrenRead = all_children | last_child

// Returns the numbers that an evaluator gets from each of some inputs.
pub fn read_inputs<T: Payload>(
  declared: [Input<Int>],
  inputs: Inputs<Int, T, T>,
  children: ChildrenRead = :all_children,
) -> List<List<Int>> {
  declared.map(input => match input {
    :data => [inputs.data().number()].list()
    :own(read) => [inputs.own(read).number()].list()
    :parent(read) => listed(inputs.parent(read).map(value => value.number()))
    :previous(read) => listed(inputs.previous(read).map(value => value.number()))
    :children(read) if children == :last_child =>
      listed(inputs.last_child(read).map(value => value.number()))
    :children(read) => {
      expect inputs.last_child(read) == inputs.children(read).last()
      inputs.children(read).map(value => value.number())
    }
  })
}

// ## Drawing them

// Attributes that read each other in circles, which are rare among the random ones.
const running_count: Declarations = [[:data, :parent(0), :previous(1)], [:own(0), :children(1)]]

const flexible_widths: Declarations = [
  [:own(2), :parent(0), :parent(1)],
  [:children(2)],
  [:data, :parent(0)],
]

// A change is handed along the siblings until a value comes out the same, and up to their parent.
pub const fading_count: Declarations = [[:data, :previous(0)], [:children(0)]]

// Returns up to six attributes that read anything.
pub fn few_declarations(edit rng: random.Rng) -> Declarations {
  if rng.chance(0.2) {
    return if rng.chance(0.5) { running_count } else { flexible_widths }
  }

  count = 1 + rng.below(6)
  List.filled_by(count, _ => List.filled_by(rng.below(4), _ => match rng.below(5) {
    0 => Input<Int>.data
    1 => :own(rng.below(count))
    2 => :parent(rng.below(count))
    3 => :previous(rng.below(count))
    else => :children(rng.below(count))
  }))
}

// Returns dozens of attributes. Most of what they read comes earlier, or they'd all be circular.
pub fn many_declarations(edit rng: random.Rng) -> Declarations {
  count = rng.between(12, 40)
  ordered_declarations(edit rng, count)
}

pub fn ordered_declarations(edit rng: random.Rng, count: Size) -> Declarations {
  // Without the reads that go back down the tree, many attributes share a visit.
  turn = if rng.chance(0.5) { count } else { rng.below(count) }
  List.filled_by(count, reader => List.filled_by(rng.below(6), _ => match rng.below(5) {
    1 if reader > 0 => Input<Int>.own(rng.below(reader))
    2 => :parent(rng.below(min(reader, turn) + 1))
    3 => :previous(if rng.chance(0.05) { rng.below(count) } else { rng.below(reader + 1) })
    4 if reader > turn or rng.chance(0.05) => :children(rng.below(reader + 1))
    else => :data
  }))
}

// Returns attributes that read their neighbors' nearest ones, earlier or later. Those that aren't
// circular often need several visits, and give one visit to the children during another.
pub fn tangled_declarations(edit rng: random.Rng) -> Declarations {
  count = rng.between(4, 14)
  List.filled_by(count, reader => List.filled_by(1 + rng.below(3), _ => match rng.below(6) {
    1 if reader > 0 => Input<Int>.own(reader - 1)
    2 => :parent(rng.below(min(count, reader + 3)))
    3 => :previous(rng.below(min(count, reader + 2)))
    4 | 5 => :children(rng.below(min(count, reader + 3)))
    else => :data
  }))
}

pub fn few_or_tangled(edit rng: random.Rng, tangled_chance: F64) -> Declarations {
  if rng.chance(tangled_chance) {
    tangled_declarations(edit rng)
  } else {
    few_declarations(edit rng)
  }
}

// Returns up to six attributes, each of which reads earlier ones or its neighbors' next one.
pub fn nearby_declarations(edit rng: random.Rng) -> Declarations {
  count = rng.between(2, 6)
  List.filled_by(count, reader => List.filled_by(rng.between(1, 3), _ => match rng.below(6) {
    1 | 2 if reader > 0 => Input<Int>.own(rng.below(reader))
    3 => :parent(rng.below(min(count, reader + 2)))
    4 => :previous(rng.below(min(count, reader + 2)))
    2 | 5 => :children(rng.below(min(count, reader + 2)))
    else => :data
  }))
}
