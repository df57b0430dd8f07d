// Small examples of moving a selection: where its nodes end up, and when it's refused.

import treeflow { Change, Node, Place }
import /fixtures/blocks { Block }
import ./document { Sample, refreshed }

fn Sample.tops(self, nodes: [Node]) -> List<Int> { nodes.map(node => @document.get(node, :top)) }

// Whether the sample still has the shape that it started with, and needs no refresh.
fn Sample.is_untouched(self) -> Bool {
  @document.is_current()
    and @document.children(@r) == [@a, @b]
    and @document.children(@a) == [@a1, @a2]
    and @document.children(@b) == [@b1]
}

test "a selection keeps its order at the start of a node" {
  var s = refreshed()
  s.document.move_selection([s.a1, s.a2], :first_in(s.b))
  expect s.document.children(s.b) == [s.a1, s.a2, s.b1] and s.document.children(s.a) == []
  changes = s.refresh()
  expect changes.size == 4
  expect changes.has(Change { node: s.a, attribute: :height, before: 50, after: 0 })
  expect changes.has(Change { node: s.b, attribute: :height, before: 40, after: 90 })
  expect changes.has(Change { node: s.b, attribute: :top, before: 50, after: 0 })
  expect changes.has(Change { node: s.b1, attribute: :top, before: 0, after: 50 })
}

test "a selection's nodes may have different parents" {
  var s = refreshed()
  s.document.move_selection([s.b1, s.a1], :after(s.a))
  expect s.document.children(s.r) == [s.a, s.b1, s.a1, s.b]
  _ = s.refresh()
  expect s.tops([s.a, s.b1, s.a1, s.b]) == [0, 30, 70, 90]
}

test "an ask sees a selection inherit from its new parent" {
  var s = refreshed()
  s.document.set(s.b, Block { font: 20 })
  s.document.move_selection([s.a2, s.a1], :last_in(s.b))
  expect s.ask([(s.b, :height), (s.a1, :top)]) == [180, 140]
}

test "a node that's selected with its ancestor comes out of it" {
  var s = refreshed()
  s.document.move_selection([s.a, s.a1], :first_in(s.b))
  expect s.document.children(s.b) == [s.a, s.a1, s.b1] and s.document.children(s.a) == [s.a2]
  _ = s.refresh()
  expect s.document.get(s.a1, :top) == 30 and s.document.get(s.r, :height) == 90
}

test "a selection that stays where it is computes nothing, and it can go beside its own node" {
  var s = refreshed()
  s.document.move_selection([s.a1, s.a2], :first_in(s.a))
  expect s.refresh() == [] and s.computed([])
  s.document.move_selection([s.a2, s.a1], :before(s.a1))
  expect s.document.children(s.a) == [s.a2, s.a1]
}

test "a node that's listed twice ends up where its last mention puts it" {
  var s = refreshed()
  s.document.move_selection([s.a1, s.b1, s.a1], :last_in(s.a))
  expect s.document.children(s.a) == [s.a2, s.b1, s.a1] and s.document.children(s.b) == []
}

test "an empty selection does nothing, even at a place where any other is refused" {
  var s = refreshed()
  s.document.move_selection([], :after(s.r))
  expect s.document.get(s.r, :height) == 90
  expect s.document.move_selection([s.a1, s.b1], :after(s.r)) fails :beside_root
  expect s.is_untouched()

  s.document.remove(s.b)
  _ = s.refresh()
  s.document.move_selection([], :first_in(s.b))
  expect s.document.is_current()
  expect s.document.move_selection([s.a1], :first_in(s.b)) fails :no_such_node
}

test "a selection is refused for its first bad move, and the nodes before that don't move" {
  var s = refreshed()
  gone = s.document.insert(:last_in(s.r), Block {})
  s.document.remove(gone)
  _ = s.refresh()
  place = each(Place.first_in(s.b), :after(s.b1), :last_in(s.b1))
  expect s.document.move_selection([s.a1, s.b], place) fails :inside_itself
  expect s.document.move_selection([s.a1, s.r], place) fails :inside_itself
  expect s.document.move_selection([s.a1, s.b, gone], place) fails :inside_itself
  expect s.document.move_selection([s.a1, gone, s.b], place) fails :no_such_node
  expect s.document.move_selection([s.a1, gone], :after(s.r)) fails :beside_root
  expect s.document.move_selection([gone, s.a1], :after(s.r)) fails :no_such_node
  expect s.is_untouched()
}
