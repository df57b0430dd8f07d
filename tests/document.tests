// A small sample of the document in fixtures/blocks.stet, and an evaluator that tests can watch.

import treeflow { Change, Inputs, Node }
import /fixtures/blocks {
  Attribute, Block, Document, Stopped, default_font, evaluate_with, new_document,
}

// An evaluator that records what it computes, and can be made to fail.
pub data Layout {
  computed: List<(Node, Attribute)> = [],
  last_resort: Int = default_font,
  limit: Int? = none,
}

pub fn Layout.evaluate(
  edit self,
  attribute: Attribute,
  inputs: Inputs<Attribute, Block, Int>,
) -> Int {
  if @computed.size == @limit { fail Stopped {} }
  @computed.push((inputs.node(), attribute))
  evaluate_with(@last_resort, attribute, inputs)
}

// The root `r` has the children `a` and `b`, and they have the others.
pub data Sample {
  document: Document,
  layout: Layout = Layout {},
  r: Node,
  a: Node,
  b: Node,
  a1: Node,
  a2: Node,
  b1: Node,
}

pub fn unrefreshed() -> Sample {
  var document = new_document()
  r = document.root()
  a = document.insert(:last_in(r), Block {})
  b = document.insert(:last_in(r), Block {})
  a1 = document.insert(:last_in(a), Block { lines: 2 })
  a2 = document.insert(:last_in(a), Block { lines: 3 })
  b1 = document.insert(:last_in(b), Block { lines: 4 })
  Sample { document, r, a, b, a1, a2, b1 }
}

pub fn refreshed() -> Sample {
  var sample = unrefreshed()
  _ = sample.refresh()
  sample
}

pub fn Sample.ask(edit self, wanted: [(Node, Attribute)], limit: Int? = none) -> List<Int> {
  @layout = Layout { last_resort: @layout.last_resort, limit }
  @document.ask(wanted, (attribute, inputs) => @layout.evaluate(attribute, inputs))
}

pub fn Sample.value(edit self, node: Node, wanted: Attribute) -> Int {
  @layout = Layout { last_resort: @layout.last_resort }
  @document.value(node, wanted, (attribute, inputs) => @layout.evaluate(attribute, inputs))
}

pub fn Sample.refresh(edit self, limit: Int? = none) -> List<Change<Attribute, Int>> {
  @layout = Layout { last_resort: @layout.last_resort, limit }
  @document.refresh((attribute, inputs) => @layout.evaluate(attribute, inputs))
}

// Whether the last call computed just these values, once each.
pub fn Sample.computed(self, cells: [(Node, Attribute)]) -> Bool {
  @layout.computed.size == cells.size and Set.of(@layout.computed) == Set.of(cells)
}
