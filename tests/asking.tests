// Small examples of asks: what each gives and computes, and what it leaves for a refresh.

import sim
import tasks
import treeflow { Change, Node, Stale }
import /fixtures/blocks { Block, Document, Stopped }
import ./document { Sample, refreshed, unrefreshed }

fn Sample.computed_any_of(self, nodes: [Node]) -> Bool {
  @layout.computed.any(((node, _)) => nodes.has(node))
}

// Checks the refresh after the root's font has become 20, and b1's height has been asked for.
fn Sample.expect_rest_of_new_font(edit self) {
  changes = @refresh()
  expect @computed([
    (@a, :font),
    (@a1, :font),
    (@a2, :font),
    (@a1, :height),
    (@a2, :height),
    (@a, :height),
    (@b, :height),
    (@r, :height),
    (@a2, :top),
    (@b, :top),
  ])

  expect changes.size == 14
  expect changes.has(Change { node: @b1, attribute: :height, before: 40, after: 80 })
}

test "an ask in a new tree computes only what it needs, and a refresh does the rest" {
  var s = unrefreshed()
  expect s.ask([(s.a2, :top), (s.a1, :font), (s.a2, :top)]) == [20, 10, 20]
  expect s.computed([
    (s.r, :font),
    (s.a, :font),
    (s.a1, :font),
    (s.a1, :height),
    (s.a1, :top),
    (s.a2, :top),
  ])

  changes = s.refresh()
  expect s.layout.computed.size == 12
  expect changes.size == 18 and changes.all(change => change.before is none)
}

test "an ask's work isn't done again, and the next refresh lists its changes" {
  var s = refreshed()
  s.document.set(s.r, Block { font: 20 })
  expect s.ask([(s.b1, :height)]) == [80]
  expect s.computed([(s.r, :font), (s.b, :font), (s.b1, :font), (s.b1, :height)])
  expect s.ask([(s.b1, :height)]) == [80] and s.computed([])
  expect s.document.get(s.b1, :height) fails Stale {}
  s.expect_rest_of_new_font()
}

test "a value that an ask saw change isn't listed if it has changed back" {
  var s = refreshed()
  s.document.set(s.r, Block { font: 20 })
  expect s.ask([(s.b1, :height)]) == [80]
  s.document.set(s.r, Block {})
  expect s.refresh() == [] and not s.computed_any_of([s.a1, s.a2])
  expect s.document.get(s.b1, :height) == 40
}

test "an ask stops where values come out the same, and doesn't make the tree current" {
  var s = refreshed()
  s.document.set(s.a, Block { font: 10 })
  expect s.ask([(s.r, :height)]) == [90] and s.computed([(s.a, :font), (s.a, :height)])
  expect not s.document.is_current()
  expect s.refresh() == [] and s.computed([])
}

test "values stay owed through a move, and a removed node's are never computed" {
  var s = refreshed()
  s.document.set(s.a, Block { font: 20 })
  expect s.ask([(s.a1, :height)]) == [40]
  s.document.move(s.a1, :last_in(s.b))
  expect s.ask([(s.a1, :height), (s.a1, :top)]) == [20, 40]
  expect s.computed([(s.a1, :font), (s.a1, :height), (s.a1, :top)])
  s.document.remove(s.a)
  expect s.ask([(s.r, :height), (s.a2, :font)]) fails :no_such_node
  expect s.computed([])
  changes = s.refresh()
  expect not s.computed_any_of([s.a, s.a2]) and changes.size == 4
  expect changes.has(Change { node: s.a1, attribute: :top, before: 0, after: 40 })
  expect changes.has(Change { node: s.b, attribute: :height, before: 40, after: 60 })
  expect changes.has(Change { node: s.b, attribute: :top, before: 50, after: 0 })
  expect changes.has(Change { node: s.r, attribute: :height, before: 90, after: 60 })
}

test "failed asks and the parts of a refresh use each other's work" {
  var s = refreshed()
  s.document.set(s.r, Block { font: 20 })
  expect s.refresh(limit: 1) fails Stopped {}
  expect s.computed([(s.r, :font)])
  expect s.ask([(s.b1, :height)], limit: 1) fails Stopped {}
  expect s.computed([(s.b, :font)])
  expect s.ask([(s.b1, :height)]) == [80] and s.computed([(s.b1, :font), (s.b1, :height)])
  s.expect_rest_of_new_font()
}

test "an invalidated attribute is computed only where an ask needs it" {
  var s = refreshed()
  s.layout.last_resort = 12
  s.document.invalidate(:font)
  expect s.ask([(s.a1, :font)]) == [12] and s.computed([(s.r, :font), (s.a, :font), (s.a1, :font)])
  changes = s.refresh()
  expect s.layout.computed.size == 11 and changes.size == 14
  expect changes.has(Change { node: s.r, attribute: :height, before: 90, after: 108 })
}

test "an ask for nothing computes nothing, and one in a current tree leaves it current" {
  var s = unrefreshed()
  expect s.ask([]) == [] and s.computed([]) and not s.document.is_current()
  expect s.refresh().size == 18
  expect s.ask([(s.b, :top)]) == [50] and s.computed([]) and s.document.is_current()
}

test "a refused ask doesn't come between edits that undo each other" {
  var s = refreshed()
  s.document.remove(s.a2)
  _ = s.refresh()
  s.document.set(s.b, Block { font: 20 })
  expect s.ask([(s.b, :font), (s.a2, :font)]) fails :no_such_node
  s.document.set(s.b, Block {})
  expect s.refresh() == [] and s.computed([])
}

test "asking for an attribute that wasn't declared is a panic" {
  sim.allow_panics(1)
  expect tasks.isolated(() => {
    var document = Document.new([:font], _ => [], Block {})
    document.ask([(document.root(), :top)], (_, _) => 0)
  }) fails tasks.StopReport { .. }
}
