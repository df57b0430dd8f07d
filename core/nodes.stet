// The names of nodes.
//
// Each node has a slot, which is its index in the lists that other modules keep. A removed node's
// slot is reused, so users get a Node, which also says which generation of the slot it belongs to.
//
// These are functions because the package's users could call a Node's methods.

const generation_bits = 20

// Memory runs out long before the slots do, since that many nodes take hundreds of terabytes.
pub type Slot = Int where 0 <= it < 1 << (63 - generation_bits)

pub const root: Slot = 0

// A slot that reaches this generation isn't used again.
pub const retired = 1 << generation_bits

pub type Generation = u32 where it <= retired

// Names a node of one tree. Once the node is removed, it names nothing ever again.
pub type Node { id: Int where it >= 0 }

Node is Equal

pub fn node_in(slot: Slot, generation: Generation) -> Node {
  require generation < retired

  Node { id: slot * retired + generation }
}

pub fn slot_of(node: Node) -> Slot { node.id >> generation_bits }

pub fn generation_of(node: Node) -> Int { node.id & (retired - 1) }
