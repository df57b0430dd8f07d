// Small examples of what calls do at their edges: refusals, panics, repeats and copies.

import sim
import tasks
import treeflow { Refusal, Stale }
import /fixtures/blocks { Attribute, Block, Document, inputs_of }
import ./document { refreshed }

test "a removed node's descendant can't be read, even before a refresh" {
  var s = refreshed()
  s.document.remove(s.a)
  expect s.document.data(s.a1) fails :no_such_node
  expect s.document.parent(s.a1) fails :no_such_node
  expect s.document.children(s.a1) fails :no_such_node
  expect s.document.get(s.a1, :font) fails :no_such_node
  expect s.value(s.a1, :font) fails :no_such_node
  expect s.computed([])
  expect s.document.get(s.r, :font) fails Stale {}
}

test "each failure says what's wrong" {
  expect "{Refusal.no_such_node}" == "the node isn't in the tree"
  expect "{Refusal.inside_itself}" == "a node can't be moved inside itself"
  expect "{Refusal.beside_root}" == "the root can't have siblings"
  expect "{Refusal.removing_root}" == "the root can't be removed"
  expect "{Stale {}}" == "the tree needs a refresh"

  var message = ""
  _ = Document.new([:height], inputs_of, Block {}) catch failure { message = "{failure}" }
  expect message == "the attribute font is read but isn't declared"
}

fn only_fonts() -> Document {
  var document = Document.new([:font], inputs_of, Block {})
  _ = document.refresh((_, _) => 10)
  document
}

type Call = get | value | invalidate

test "passing an attribute that wasn't declared is a panic" {
  sim.allow_panics(1)
  (call, attribute) = (each(Call.all), each(Attribute.font, :top))
  has_panicked = tasks.isolated(() => {
    var fonts = only_fonts()
    match call {
      :get => _ = fonts.get(fonts.root(), attribute)
      :value => _ = fonts.value(fonts.root(), attribute, (_, _) => 10)
      :invalidate => fonts.invalidate(attribute)
    }

    false
  }) catch tasks.StopReport(_) {
    true
  }

  expect has_panicked == (attribute == :top)
}

test "an ask for a removed node is refused, even after an attribute that wasn't declared" {
  var fonts = only_fonts()
  gone = fonts.insert(:last_in(fonts.root()), Block {})
  fonts.remove(gone)
  _ = fonts.refresh((_, _) => 10)
  expect fonts.ask([(fonts.root(), :top), (gone, :font)], (_, _) => 10) fails :no_such_node
}

test "an attribute that's invalidated twice is computed once at each node" {
  var s = refreshed()
  for _ in 0..2 { s.document.invalidate(:font) }
  expect s.refresh() == []
  expect s.computed([s.r, s.a, s.b, s.a1, s.a2, s.b1].list().map(node => (node, Attribute.font)))
}

test "a copy that's made after an ask owes the same values, and pays for them by itself" {
  var s = refreshed()
  s.document.set(s.r, Block { font: 20 })
  expect s.ask([(s.b1, :height)]) == [80]
  var twin = copy s
  s.document.remove(s.a)
  expect s.ask([(s.r, :height)]) == [80] and twin.ask([(s.r, :height)]) == [180]
  expect twin.refresh().size == 14
}
