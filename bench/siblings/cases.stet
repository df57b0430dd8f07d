// What the cases share: a tree with its evaluator, and the rounds that are timed.

import treeflow { Input, Inputs, Node, Refusal, Tree }
import ../checks { Wrong, check_time }

pub const siblings = 100_000
const rounds = 20_000

// The data of most cases, each of which reads only some of it.
pub data Item {
  font: Int? = none,
  letters: Int = 0,
  lines: Int = 0,
  wish: Int = 0,
  number: Int = 0,
}

pub fn add_letter<Attribute: Key + Copy + Owned>(
  edit tree: Tree<Attribute, Item, Int>,
  node: Node,
) {
  item = tree.data(node)
  tree.set(node, Item { ..item, letters: item.letters + 1 })
}

pub type Case<Attribute: Key + Copy + Owned, Data: Equal + Copy + Owned> {
  name: Text,
  pub tree: Tree<Attribute, Data, Int>,
  evaluate: fn(Attribute, Inputs<Attribute, Data, Int>) -> Int,
  started: MonotonicTime,
}

pub fn Case.new(
  name: Str,
  attributes: [Attribute],
  inputs_of: fn(Attribute) -> List<Input<Attribute>>,
  take evaluate: fn(Attribute, Inputs<Attribute, Data, Int>) -> Int,
  take root: Data,
) -> Case<Attribute, Data> {
  tree = Tree<Attribute, Data, Int>.new(attributes, inputs_of, root) catch _ {
    fail Wrong { what: "the attributes of {name}" }
  }

  Case { name, tree, evaluate, started: Clock.monotonic() }
}

pub fn Case.add_siblings(edit self, parent: Node, item: Data) -> List<Node> {
  List.filled_by(siblings, _ => @tree.insert(:last_in(parent), item))
}

pub fn Case.refresh(edit self) {
  _ = @tree.refresh((attribute, inputs) => @evaluate(attribute, inputs))
}

// Returns a value, and how many were computed for it.
pub fn Case.ask(edit self, node: Node, wanted: Attribute) -> (Int, Int) {
  var calls = 0
  values = @tree.ask([(node, wanted)], (attribute, inputs) => {
    calls += 1
    @evaluate(attribute, inputs)
  })

  (values[0], calls)
}

pub fn Case.check(self, is_right: Bool) {
  if not is_right { fail Wrong { what: "an ask in {@name}" } }
}

// Plays each round, and stops as soon as the case is out of time.
pub fn Case.play(edit self, play_round: fn(edit Case<Attribute, Data>, Int) fails Refusal | Wrong) {
  started = Clock.monotonic()
  for round in 1..=rounds {
    play_round(edit self, round)
    check_time(Clock.monotonic() - @started, @name)
  }

  ended = Clock.monotonic()
  Console.print("{@name}: {ended - @started} in all, and {(ended - started) / rounds} a round")
}
