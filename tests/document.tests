// The document that the tests of asks use.

import treeflow { Input, Inputs, Node, Tree }

pub type Attribute = font | height | top
pub data Block { font: Int? = none, lines: Int = 0 }
pub type Document = Tree<Attribute, Block, Int>

pub fn new_document() -> Document { Document.new(Attribute.all, inputs_of, Block {}) }

fn inputs_of(attribute: Attribute) -> List<Input<Attribute>> {
  match attribute {
    :font => [:data, :parent(:font)]
    :height => [:data, :own(:font), :children(:height)]
    :top => [:previous(:top), :previous(:height)]
  }
}

pub data Stopped {}

// An evaluator that records what it computes, and can be made to fail.
pub data Layout {
  computed: List<(Node, Attribute)> = [],
  last_resort: Int = 10,
  limit: Int? = none,
}

pub fn Layout.evaluate(
  edit self,
  attribute: Attribute,
  inputs: Inputs<Attribute, Block, Int>,
) -> Int {
  if @computed.size == @limit { fail Stopped {} }
  @computed.push((inputs.node(), attribute))
  match attribute {
    :font => inputs.data().font else inputs.parent(:font) else @last_resort
    :height => inputs.data().lines * inputs.own(:font) + inputs.children(:height).sum()
    :top => (inputs.previous(:top) else 0) + (inputs.previous(:height) else 0)
  }
}
