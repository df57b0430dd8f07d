import random
import sim
import tasks
import ./fixtures/blocks { Block, Stopped }

// A page of blocks. Font sizes flow down, heights flow up, and each block starts below the last.
// Unlike the `top` of fixtures/blocks.stet, `y` is measured from the top of the page, so it flows
// down as well as along, and a refresh needs a second visit for it.
type Attribute = font | height | y
type Page = Tree<Attribute, Block, Int>

fn inputs_of(attribute: Attribute) -> List<Input<Attribute>> {
  match attribute {
    :font => [:data, :parent(:font)]
    :height => [:data, :own(:font), :children(:height)]
    :y => [:parent(:y), :previous(:y), :previous(:height)]
  }
}

fn lay_out(attribute: Attribute, inputs: Inputs<Attribute, Block, Int>) -> Int {
  match attribute {
    :font => inputs.data().font else inputs.parent(:font) else 10
    :height => inputs.data().lines * inputs.own(:font) + inputs.children(:height).sum()
    :y => match (inputs.previous(:y), inputs.previous(:height)) {
      (some(y), some(height)) => y + height
      else => inputs.parent(:y) else 0
    }
  }
}

// Refreshes a page, and returns what was computed.
fn computed(edit page: Page) -> List<(Node, Attribute)> {
  var calls = List<(Node, Attribute)>()
  _ = page.refresh((attribute, inputs) => {
    calls.push((inputs.node(), attribute))
    lay_out(attribute, inputs)
  })

  calls
}

// A refreshed page with a heading in a large font that holds a title, and then a body that holds a
// paragraph, which holds a word.
data Sample { page: Page, heading: Node, title: Node, body: Node, paragraph: Node, word: Node }

fn sample() -> Sample {
  var page = Page.new(Attribute.all, inputs_of, Block {})
  heading = page.insert(:last_in(page.root()), Block { font: 20 })
  title = page.insert(:first_in(heading), Block { lines: 1 })
  body = page.insert(:after(heading), Block {})
  paragraph = page.insert(:last_in(body), Block { lines: 2 })
  word = page.insert(:last_in(paragraph), Block { lines: 1 })
  _ = page.refresh(lay_out)
  Sample { page, heading, title, body, paragraph, word }
}

test "values flow down, up and along" {
  Sample { page, heading, title, body, word, .. } = sample()
  expect page.get(title, :font) == 20 and page.get(word, :font) == 10
  expect page.get(body, :height) == 30 and page.get(page.root(), :height) == 50
  expect page.get(word, :y) == 20
  expect page.size() == 6 and page.children(page.root()) == [heading, body]
  expect page.parent(title) == heading and page.parent(page.root()) is none
  expect page.data(heading).font == 20
}

test "a refresh with no edits computes and lists nothing" {
  var Sample { page, .. } = sample()
  expect computed(edit page) == [] and page.refresh(lay_out) == []
}

test "an insert is listed with the values that it changes" {
  var Sample { page, paragraph, word, body, .. } = sample()
  first = page.insert(:before(word), Block { lines: 1 })
  expect page.get(word, :y) fails Stale {}
  expect page.refresh(lay_out) == [
    Change { node: first, attribute: :font, before: none, after: 10 },
    Change { node: first, attribute: :height, before: none, after: 10 },
    Change { node: paragraph, attribute: :height, before: 30, after: 40 },
    Change { node: body, attribute: :height, before: 30, after: 40 },
    Change { node: page.root(), attribute: :height, before: 50, after: 60 },
    Change { node: first, attribute: :y, before: none, after: 20 },
    Change { node: word, attribute: :y, before: 20, after: 30 },
  ]
}

test "a refresh stops where values come out the same" {
  var Sample { page, paragraph, word, .. } = sample()
  empty = page.insert(:after(word), Block {})
  expect computed(edit page).filter(((node, _)) => node != empty) == [(paragraph, :height)]
}

test "circular attributes are refused" {
  expect Page.new(Attribute.all, attribute => [:own(attribute)], Block {}) fails :circular(:font)
}

test "a new font reaches only the nodes that inherit it" {
  var Sample { page, heading, title, .. } = sample()
  page.set(page.root(), Block { font: 12 })
  calls = computed(edit page)
  expect calls.has((heading, :font)) and not calls.any(((node, _)) => node == title)
  expect page.get(page.root(), :height) == 20 + 3 * 12
}

test "data that ends up as it was recomputes nothing" {
  var Sample { page, title, word, .. } = sample()
  page.set(title, Block { lines: 1 })
  page.set(word, Block { lines: 5 })
  page.set(word, Block { lines: 1 })
  expect computed(edit page) == []
}

test "many edits share one recomputation of their ancestors" {
  var Sample { page, title, paragraph, word, .. } = sample()
  for node in [title, paragraph, word] { page.set(node, Block { lines: 3 }) }
  expect computed(edit page).count(call => call == (page.root(), :height)) == 1
}

test "a moved subtree inherits from its new ancestors, and both parents are measured again" {
  var Sample { page, heading, title, body, paragraph, word } = sample()
  page.move(paragraph, :before(title))
  _ = page.refresh(lay_out)
  expect page.get(word, :font) == 20 and page.get(word, :y) == 0 and page.get(title, :y) == 60
  expect page.get(heading, :height) == 80 and page.get(body, :height) == 0
}

test "a move that changes none of a subtree's values doesn't look inside it" {
  var Sample { page, body, paragraph, word, .. } = sample()
  page.move(paragraph, :before(body))
  expect not computed(edit page).any(((node, _)) => node == word)
}

test "edits that undo each other recompute nothing" {
  var Sample { page, heading, title, body, paragraph, .. } = sample()
  page.move(paragraph, :before(title))
  page.move(paragraph, :first_in(body))
  page.move(heading, :after(heading))
  page.remove(page.insert(:before(body), Block { lines: 9 }))
  expect computed(edit page) == []
}

test "a removed node is gone for good, even once its memory is reused" {
  var Sample { page, body, paragraph, word, .. } = sample()
  page.remove(paragraph)
  _ = page.refresh(lay_out)
  expect page.get(body, :height) == 0 and page.size() == 4
  for _ in 0..2 { _ = page.insert(:last_in(body), Block {}) }
  expect not page.has(paragraph) and not page.has(word)
  expect page.get(word, :font) fails :no_such_node
}

test "a refused edit leaves the tree current" {
  var Sample { page, title, body, word, .. } = sample()
  page.remove(title)
  _ = page.refresh(lay_out)
  expect page.move(body, :after(word)) fails :inside_itself
  expect page.move(body, :first_in(body)) fails :inside_itself
  expect page.move(page.root(), :last_in(body)) fails :inside_itself
  expect page.move(body, :before(page.root())) fails :beside_root
  expect page.insert(:after(page.root()), Block {}) fails :beside_root
  expect page.remove(page.root()) fails :removing_root
  expect page.insert(:first_in(title), Block {}) fails :no_such_node
  expect page.move(title, :first_in(body)) fails :no_such_node
  expect page.set(title, Block {}) fails :no_such_node
  expect page.remove(title) fails :no_such_node
  expect page.is_current()
}

data NegativeLines { node: Node }

fn lay_out_strictly(attribute: Attribute, inputs: Inputs<Attribute, Block, Int>) -> Int {
  if attribute == :height and inputs.data().lines < 0 { fail NegativeLines { node: inputs.node() } }
  lay_out(attribute, inputs)
}

test "a failed refresh gives out no values, and loses no work or changes" {
  var Sample { page, heading, title, word, .. } = sample()
  page.set(title, Block { lines: 2 })
  page.set(word, Block { lines: -1 })
  expect page.refresh(lay_out_strictly) fails NegativeLines { .. }
  expect page.get(title, :height) fails Stale {}
  page.remove(word)
  expect page.get(title, :height) fails Stale {}
  changes = page.refresh(lay_out_strictly)
  expect changes.has(Change { node: heading, attribute: :height, before: 20, after: 40 })
  expect page.get(page.root(), :height) == 60
}

test "asking for one value computes it, and the next refresh still lists the change" {
  var Sample { page, title, .. } = sample()
  page.set(title, Block { lines: 2 })
  expect page.value(page.root(), :height, lay_out) == 70 and page.is_current()
  expect page.refresh(lay_out)
    .has(Change { node: title, attribute: :height, before: 20, after: 40 })
}

test "an invalidated attribute follows a new evaluator" {
  var Sample { page, title, word, .. } = sample()
  page.remove(word)
  _ = page.refresh(lay_out)
  page.invalidate(:font)
  expect page.get(title, :font) fails Stale {}
  _ = page.refresh((attribute, inputs) => if attribute == :font {
    1
  } else {
    lay_out(attribute, inputs)
  })

  expect page.get(page.root(), :height) == 3
}

test "reading an input that wasn't declared is a panic, even where the neighbor is missing" {
  sim.allow_panics(1)
  input =
    each(Input<Attribute>.data, :own(:font), :parent(:font), :previous(:font), :children(:font))
  expect tasks.isolated(() => {
    var page = Page.new(Attribute.all, _ => [:parent(:y), :previous(:y)], Block {})
    _ = page.refresh((_, inputs) => match input {
      :data => inputs.data().lines
      :own(read) => inputs.own(read)
      :parent(read) => inputs.parent(read) else 0
      :previous(read) => inputs.previous(read) else 0
      :children(read) => inputs.children(read).size
    })
  }) fails tasks.StopReport { .. }
}

test "an evaluator can read each attribute that it declared of a neighbor, and no other" {
  sim.allow_panics(1)
  count = each(0..=4)
  read = each(0..=4)
  input = each(Input<Int>.own(0), :parent(0), :previous(0), :children(0))

  // The last attribute reads the first `count`, each of which has its own number as its value.
  declared = List.filled_by(count, attribute => match input {
    :own(_) => Input<Int>.own(attribute)
    :parent(_) => :parent(attribute)
    :previous(_) => :previous(attribute)
    else => :children(attribute)
  })

  found = tasks.isolated(() => {
    var tree =
      Tree<Int, Int, Int>.new([0, 1, 2, 3, 4, 5], it => if it == 5 { declared } else { [] }, 0)
    middle = tree.insert(:after(tree.insert(:last_in(tree.root()), 0)), 0)
    _ = tree.insert(:last_in(middle), 0)
    tree.value(middle, 5, (attribute, inputs) => match input {
      _ if attribute < 5 => attribute
      :own(_) => inputs.own(read)
      :parent(_) => inputs.parent(read) else -1
      :previous(_) => inputs.previous(read) else -1
      else => inputs.last_child(read) else -1
    })
  }) catch tasks.StopReport(_) {
    -2
  }

  expect found == if read < count { read } else { -2 }
}

test "a tree needn't have any attributes" {
  var page = Page.new([], inputs_of, Block {})
  page.move(page.insert(:first_in(page.root()), Block {}), :last_in(page.root()))
  expect page.refresh(lay_out) == [] and page.size() == 2
}

test "a copy of a tree has the same nodes, and values of its own" {
  Sample { page, title, .. } = sample()
  var other = copy page
  other.set(title, Block { lines: 2 })
  expect other.value(title, :height, lay_out) == 40 and page.get(title, :height) == 20
}

test "a value that isn't equal to itself doesn't keep a refresh going" {
  var tree = Tree<Attribute, Int, F64>.new([:font], inputs_of, 0)
  _ = tree.insert(:first_in(tree.root()), 0)
  expect tree.refresh((_, _) => 0.0 / 0.0).size == 2
  expect tree.refresh((_, _) => 0.0 / 0.0) == []
}

test "an equal value isn't a change, but it's the one that's kept" {
  var tree = Tree<Attribute, Int, F64>.new([:font], inputs_of, 0)
  _ = tree.refresh((_, _) => 0.0)
  tree.set(tree.root(), 1)
  expect tree.refresh((_, _) => -0.0) == []
  expect 1.0 / tree.get(tree.root(), :font) < 0.0
}

test "a failed refresh keeps a sibling that was waiting for a node that has since moved" {
  var Sample { page, heading, title, body, word, .. } = sample()
  page.set(title, Block { lines: 2 })
  page.invalidate(:y)
  expect page.refresh((attribute, inputs) => {
    if attribute == :y and inputs.node() == heading { fail NegativeLines { node: heading } }
    lay_out(attribute, inputs)
  }) fails NegativeLines { .. }

  page.move(heading, :last_in(word))
  calls = computed(edit page)
  expect calls.has((body, :y)) and calls.has((heading, :y)) and page.get(body, :y) == 0
}

test "a lone edit reaches every one of several hundred siblings" {
  var page = Page.new(Attribute.all, inputs_of, Block {})
  lines = List.filled_by(300, _ => page.insert(:last_in(page.root()), Block { lines: 1 }))
  _ = page.refresh(lay_out)
  page.set(page.root(), Block { font: 12 })
  _ = page.refresh(lay_out)
  expect lines.all(line => page.get(line, :font) == 12)
  page.set(lines[0], Block { lines: 2 })
  _ = page.refresh(lay_out)
  expect page.get(lines[299], :y) == 300 * 12
}

test "thousands of edits of each kind are dealt with by one refresh, and not again by the next" {
  var page = Page.new(Attribute.all, inputs_of, Block {})
  lines = List.filled_by(3000, _ => page.insert(:last_in(page.root()), Block { lines: 1 }))
  expect computed(edit page).size == 3 * 3001
  for line in lines {
    page.set(line, Block { lines: 2 })
    page.move(line, :first_in(page.root()))
  }

  expect computed(edit page).size == 3 * 3000 + 1 and page.get(lines[0], :y) == 2999 * 20
  page.set(lines[0], Block { lines: 3 })
  expect Set.of(computed(edit page))
    == Set.of([(lines[0], Attribute.font), (lines[0], :height), (page.root(), :height)])
}

test "a lone edit is handed along several hundred siblings within one visit" {
  var tree = Tree<Int, Int, Int>.new([0], _ => [:data, :previous(0)], 0)
  items = List.filled_by(300, _ => tree.insert(:last_in(tree.root()), 1))
  for first in [1, 5] {
    tree.set(items[0], first)
    total = tree.value(items[299], 0, (_, inputs) => inputs.data() + (inputs.previous(0) else 0))
    expect total == 299 + first
  }
}

test "a lone edit reaches a parent's attribute that comes long after its children's" {
  // The first reads the children before anything else, so that's when they get their visit.
  declared = List.filled_by(40, attribute => match attribute {
    0 => [Input<Int>.children(0)].list()
    38 => [:data, :own(37)]
    39 => [:children(38)]
    else => [:own(attribute - 1)]
  })

  var tree =
    Tree<Int, Int, Int>.new(List.filled_by(40, i => i), attribute => declared[attribute], 0)
  child = tree.insert(:last_in(tree.root()), 0)
  for number in [1, 2] {
    tree.set(child, number)
    expect tree.value(tree.root(), 39, (attribute, inputs) => match attribute {
      38 => inputs.data()
      39 => inputs.children(38).sum()
      else => 0
    }) == number
  }
}

test "three hundred attributes that all read each other are declared quickly" {
  // Half flow down and along, and half flow up, as in a layout where each box follows the last.
  var rng = random.new(1)
  declared = List.filled_by(300, attribute => if attribute < 150 {
    [Input<Int>.parent(rng.below(150)), :previous(150 + rng.below(150))].list()
  } else {
    [Input<Int>.own(rng.below(150)), :children(150 + rng.below(150))].list()
  })

  var attributes = List.filled_by(300, attribute => attribute)
  rng.shuffle(edit attributes)
  var tree = Tree<Int, Int, Int>.new(attributes, attribute => declared[attribute], 0)
  expect tree.refresh((attribute, _) => attribute).size == 300
}

test "a refresh that's cut into many short ones doesn't start its work again for each" {
  var page = Page.new(Attribute.all, inputs_of, Block {})
  lines = List.filled_by(40_000, _ => page.insert(:last_in(page.root()), Block { lines: 1 }))
  var changes = List<Change<Attribute, Int>>()
  while not page.is_current() {
    var calls = 0
    changes = page.refresh((attribute, inputs) => {
      calls += 1
      if calls > 5 { fail Stopped {} }
      lay_out(attribute, inputs)
    }) catch _ {
      continue
    }
  }

  expect changes.size == 3 * 40_001 and page.get(lines[39_999], :y) == 39_999 * 10
}
