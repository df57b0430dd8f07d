// Times keystrokes with an ask after each among 100,000 siblings, and checks what the asks give and
// how many values they compute. Each case has to take under ten seconds.

import treeflow { Input, Inputs, Node, Refusal, Tree }

type Attribute =
  | width
  | top
  | bottom
  | height
  | font
  | content
  | lines
  | wish
  | number
  | label
  | total
  | a
  | b

data Block { font: Int? = none, letters: Int = 0, lines: Int = 0, wish: Int = 0, number: Int = 0 }

type Declared = (Attribute, List<Input<Attribute>>)
type Reader = Inputs<Attribute, Block, Int>

data Wrong { what: Text }

const siblings = 100_000
const rounds = 20_000

type Case {
  name: Text,
  tree: Tree<Attribute, Block, Int>,
  evaluate: fn(Attribute, Reader) -> Int,
  started: MonotonicTime,
}

fn Case.new(
  name: Str,
  declared: [Declared],
  take evaluate: fn(Attribute, Reader) -> Int,
  root: Block = Block {},
) -> Case {
  inputs = Map.of_pairs(copy declared)
  tree = Tree<Attribute, Block, Int>.new(inputs.keys(), attribute => inputs[attribute], root)
  Case { name, tree, evaluate, started: Clock.monotonic() }
}

fn Case.add_siblings(edit self, parent: Node, block: Block) -> List<Node> {
  List.filled_by(siblings, _ => @tree.insert(:last_in(parent), block))
}

fn Case.refresh(edit self) {
  _ = @tree.refresh((attribute, inputs) => @evaluate(attribute, inputs))
}

// Returns a value, and how many were computed for it.
fn Case.ask(edit self, node: Node, wanted: Attribute) -> (Int, Int) {
  var calls = 0
  values = @tree.ask([(node, wanted)], (attribute, inputs) => {
    calls += 1
    @evaluate(attribute, inputs)
  })

  (values[0], calls)
}

fn Case.add_letter(edit self, node: Node) {
  block = @tree.data(node)
  @tree.set(node, Block { ..block, letters: block.letters + 1 })
}

fn Case.check(self, is_right: Bool) {
  if not is_right { fail Wrong { what: "an ask in {@name}" } }
}

// Plays each round, and stops as soon as the case is out of time.
fn Case.play(edit self, play_round: fn(edit Case, Int) fails Refusal | Wrong) {
  started = Clock.monotonic()
  for round in 1..=rounds {
    play_round(edit self, round)
    if Clock.monotonic() - @started >= 10s { fail Wrong { what: "the time for {@name}" } }
  }

  ended = Clock.monotonic()
  Console.print("{@name}: {ended - @started} in all, and {(ended - started) / rounds} a round")
}

fn undeclared() -> never { panic("an evaluator is only given its case's attributes") }

const width_and_top: List<Declared> = [(:width, [:parent(:width)]), (:top, [:previous(:bottom)])]

fn stack(attribute: Attribute, inputs: Reader) -> Int {
  match attribute {
    :width => inputs.parent(:width) else 80
    :top => inputs.previous(:bottom) else 0
    :bottom => inputs.own(:top) + inputs.data().letters.ceil_div(inputs.parent(:width) else 80)
    else => undeclared()
  }
}

fn type_in_the_last_paragraph() {
  bottom: Declared = (:bottom, [:data, :parent(:width), :own(:top)])
  var case = Case.new("the last paragraph", width_and_top + [bottom], stack)
  last = case.add_siblings(case.tree.root(), Block { letters: 80 })[siblings - 1]
  case.refresh()
  case.play((edit each, round) => {
    each.add_letter(last)
    each.check(each.ask(last, :bottom) == (siblings + round.ceil_div(80), 1))
  })

  case.check(case.ask(last, :bottom) == (100_250, 0))
}

fn nest(attribute: Attribute, inputs: Reader) -> Int {
  match attribute {
    :height =>
      inputs.data().letters.ceil_div(inputs.own(:width)) + (inputs.last_child(:bottom) else 0)
    :bottom => inputs.own(:top) + inputs.own(:height)
    else => stack(attribute, inputs)
  }
}

// `order` picks one of the 24 ways to list the attributes.
fn type_in_the_last_box(order: Int) {
  var unlisted = width_and_top
    + [(:height, [:data, :own(:width), :children(:bottom)]), (:bottom, [:own(:top), :own(:height)])]

  declared = [order / 6, order / 2 % 3, order % 2, 0].list().map(i => unlisted.remove(i))
  var case = Case.new("the last box, with {declared.map(each => each.0)}", declared, nest)
  last = case.add_siblings(case.tree.root(), Block { letters: 80 })[siblings - 1]
  case.refresh()
  case.play((edit each, round) => {
    each.add_letter(last)
    each.check(each.ask(last, :bottom).0 == siblings + round.ceil_div(80))
  })
}

fn run_up(attribute: Attribute, inputs: Reader) -> Int {
  match attribute {
    :a => inputs.data().number + (inputs.parent(:a) else 0)
    :b => inputs.children(:a).sum() + (inputs.previous(:b) else 0)
    else => undeclared()
  }
}

fn change_a_running_total() {
  declared: List<Declared> = [(:a, [:data, :parent(:a)]), (:b, [:children(:a), :previous(:b)])]
  var case = Case.new("a running total", declared, run_up)
  rows = case.add_siblings(case.tree.insert(:last_in(case.tree.root()), Block {}), Block {})
  for row in rows { _ = case.tree.insert(:last_in(row), Block { number: 1 }) }
  case.refresh()
  case.play((edit each, number) => {
    each.tree.set(rows[siblings - 12], Block { number })
    each.check(each.ask(rows[siblings - 10], :b) == (99_991 + number, 5))
  })
}

const inherited_font: Declared = (:font, [:data, :parent(:font)])
const content_height: Declared = (:content, [:children(:height)])

fn measure_list(attribute: Attribute, inputs: Reader) -> Int {
  match attribute {
    :font => inputs.data().font else inputs.parent(:font) else 10
    :content => inputs.children(:height).sum()
    :height => inputs.own(:content) + inputs.children(:font).sum()
    else => undeclared()
  }
}

fn type_in_a_title() {
  height: Declared = (:height, [:own(:content), :children(:font)])
  var case = Case.new("a list's title", [inherited_font, content_height, height], measure_list)
  root = case.tree.root()
  _ = case.add_siblings(root, Block {})
  case.refresh()
  case.play((edit each, _) => {
    each.add_letter(root)
    each.check(each.ask(root, :height) == (1_000_000, 1))
  })
}

fn flex(attribute: Attribute, inputs: Reader) -> Int {
  match attribute {
    :lines => inputs.data().lines
    :wish => inputs.data().wish + inputs.children(:wish).sum()
    :width => min(inputs.own(:wish), inputs.parent(:width) else 80)
    :content => inputs.children(:height).sum()
    :height => inputs.own(:lines) + inputs.own(:content) + inputs.children(:width).sum()
    else => undeclared()
  }
}

fn type_in_an_item() {
  item = Block { lines: 1, wish: 50 }
  declared: List<Declared> = [
    (:lines, [:data]),
    (:wish, [:data, :children(:wish)]),
    (:width, [:own(:wish), :parent(:width)]),
    content_height,
    (:height, [:own(:lines), :own(:content), :children(:width)]),
  ]

  var case = Case.new("a list's item", declared, flex, item)
  root = case.tree.root()
  middle = case.add_siblings(root, item)[siblings / 2]
  case.refresh()
  case.play((edit each, _) => {
    each.add_letter(middle)
    each.check(each.ask(root, :height) == (5_100_001, 2))
  })
}

fn lay_out(attribute: Attribute, inputs: Reader) -> Int {
  match attribute {
    :height => inputs.data().lines * inputs.own(:font) + inputs.children(:height).sum()
    :top => (inputs.previous(:top) else 0) + (inputs.previous(:height) else 0)
    else => measure_list(attribute, inputs)
  }
}

fn type_far_above() {
  declared: List<Declared> = [
    inherited_font,
    (:height, [:data, :own(:font), :children(:height)]),
    (:top, [:previous(:top), :previous(:height)]),
  ]

  var case = Case.new("a top far below", declared, lay_out)
  lines = case.add_siblings(case.tree.root(), Block { lines: 1 })
  (first, last) = (lines[0], lines[siblings - 1])
  case.refresh()
  case.play((edit each, _) => {
    each.add_letter(first)
    each.check(each.ask(last, :top) == (999_990, 2))
  })

  case.tree.set(first, Block { lines: 2 })
  case.check(case.ask(last, :top).0 == 1_000_000)
}

fn count(attribute: Attribute, inputs: Reader) -> Int {
  match attribute {
    :number => (inputs.previous(:number) else 0) + 1
    :label => inputs.parent(:number) else 0
    :lines => inputs.data().lines
    :total => inputs.own(:lines) + inputs.children(:label).sum() + inputs.children(:total).sum()
    else => undeclared()
  }
}

fn type_in_a_new_list() {
  item = Block { lines: 1 }
  declared: List<Declared> = [
    (:number, [:previous(:number)]),
    (:label, [:parent(:number)]),
    (:lines, [:data]),
    (:total, [:own(:lines), :children(:label), :children(:total)]),
  ]

  var case = Case.new("a new list's total", declared, count, item)
  root = case.tree.root()
  items = case.add_siblings(root, item)
  case.check(case.ask(root, :total).0 == 200_001)
  case.play((edit each, _) => {
    each.add_letter(items[siblings / 2])
    each.check(each.ask(root, :total) == (200_001, 1))
  })

  _ = case.tree.insert(:last_in(items[siblings - 1]), item)
  case.check(case.ask(root, :total).0 == 300_002)
}

fn main() {
  type_in_the_last_paragraph()
  for order in 0..24 { type_in_the_last_box(order) }
  change_a_running_total()
  type_in_a_title()
  type_in_an_item()
  type_far_above()
  type_in_a_new_list()
}
