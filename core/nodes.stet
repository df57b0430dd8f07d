// The names of nodes.
//
// Each node has a slot, which is its index in the lists that other modules keep. A removed node's
// slot is reused, so users get a Node, which also says which generation of the slot it belongs to.
//
// These are functions because the package's users could call a Node's methods.

// Memory runs out before the slots do, since that many nodes would take over 50 terabytes.
pub type Slot = Int where 0 <= it < 1 << 40

pub const root: Slot = 0

pub type Generation = u16

// A slot that reaches this generation isn't used again.
pub const retired: Generation = 0xffff

// Names a node of one tree. Once the node is removed, it names nothing ever again.
//
// It takes seven bytes, so a Change with a one-byte attribute and Int values takes 25 and not 32.
// The first six are a record of their own, since three fields side by side are padded to eight.
pub type Node { front: Front, slot_high: u8 }

type Front { slot_low: u32, generation: Generation }

Node is Equal
Front is Equal

pub fn node_in(slot: Slot, generation: Generation) -> Node {
  claim slot_of(result) == slot, generation_of(result) == generation

  Node { front: Front { slot_low: u32.wrap(slot), generation }, slot_high: u8(slot >> 32) }
}

pub fn slot_of(node: Node) -> Slot { (Int(node.slot_high) << 32) + node.front.slot_low }

pub fn generation_of(node: Node) -> Generation { node.front.generation }

// A Node in one word, which is quicker to copy and to take apart.
pub type NodeWord { bits: Int where 0 <= it < 1 << 56 }

pub fn NodeWord.of(node: Node) -> NodeWord {
  claim result.slot() == slot_of(node), result.node() == node

  NodeWord { bits: (slot_of(node) << 16) + generation_of(node) }
}

pub fn NodeWord.slot(self) -> Slot { @bits >> 16 }

pub fn NodeWord.node(self) -> Node { node_in(@slot(), u16.wrap(@bits)) }

pub const root_word = NodeWord.of(node_in(root, 0))
