// The document that the tests of asks and of selections use.

import treeflow { Change, Input, Inputs, Node, Tree }

pub type Attribute = font | height | top
pub data Block { font: Int? = none, lines: Int = 0 }
pub type Document = Tree<Attribute, Block, Int>

pub fn new_document() -> Document { Document.new(Attribute.all, inputs_of, Block {}) }

pub fn inputs_of(attribute: Attribute) -> List<Input<Attribute>> {
  match attribute {
    :font => [:data, :parent(:font)]
    :height => [:data, :own(:font), :children(:height)]
    :top => [:previous(:top), :previous(:height)]
  }
}

pub data Stopped {}

// An evaluator that records what it computes, and can be made to fail.
pub data Layout {
  computed: List<(Node, Attribute)> = [],
  last_resort: Int = 10,
  limit: Int? = none,
}

pub fn Layout.evaluate(
  edit self,
  attribute: Attribute,
  inputs: Inputs<Attribute, Block, Int>,
) -> Int {
  if @computed.size == @limit { fail Stopped {} }
  @computed.push((inputs.node(), attribute))
  match attribute {
    :font => inputs.data().font else inputs.parent(:font) else @last_resort
    :height => inputs.data().lines * inputs.own(:font) + inputs.children(:height).sum()
    :top => (inputs.previous(:top) else 0) + (inputs.previous(:height) else 0)
  }
}

// The root `r` has the children `a` and `b`, and they have the others.
pub data Sample {
  document: Document,
  layout: Layout = Layout {},
  r: Node,
  a: Node,
  b: Node,
  a1: Node,
  a2: Node,
  b1: Node,
}

pub fn unrefreshed() -> Sample {
  var document = new_document()
  r = document.root()
  a = document.insert(:last_in(r), Block {})
  b = document.insert(:last_in(r), Block {})
  a1 = document.insert(:last_in(a), Block { lines: 2 })
  a2 = document.insert(:last_in(a), Block { lines: 3 })
  b1 = document.insert(:last_in(b), Block { lines: 4 })
  Sample { document, r, a, b, a1, a2, b1 }
}

pub fn refreshed() -> Sample {
  var sample = unrefreshed()
  _ = sample.refresh()
  sample
}

pub fn Sample.ask(edit self, wanted: [(Node, Attribute)], limit: Int? = none) -> List<Int> {
  @layout = Layout { last_resort: @layout.last_resort, limit }
  @document.ask(wanted, (attribute, inputs) => @layout.evaluate(attribute, inputs))
}

pub fn Sample.value(edit self, node: Node, wanted: Attribute) -> Int {
  @layout = Layout { last_resort: @layout.last_resort }
  @document.value(node, wanted, (attribute, inputs) => @layout.evaluate(attribute, inputs))
}

pub fn Sample.refresh(edit self, limit: Int? = none) -> List<Change<Attribute, Int>> {
  @layout = Layout { last_resort: @layout.last_resort, limit }
  @document.refresh((attribute, inputs) => @layout.evaluate(attribute, inputs))
}

// Whether the last call computed just these values, once each.
pub fn Sample.computed(self, cells: [(Node, Attribute)]) -> Bool {
  @layout.computed.size == cells.size and Set.of(@layout.computed) == Set.of(cells)
}
