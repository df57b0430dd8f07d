// The shape of an ordered tree, with nothing about what its nodes hold.
//
// Each node has a slot, which is its index here and in the lists that other modules keep. A removed
// node's slot is reused, so users get a Node, which is checked once and turned into a slot.

pub type Slot = Size

pub const root: Slot = 0

// Names a node of one tree. Once the node is removed, it names nothing ever again.
pub type Node { slot: Slot, generation: Size }

Node is Equal

// Where to put a node.
pub type Place = first_in(Node) | last_in(Node) | before(Node) | after(Node)

pub type Refusal = no_such_node | inside_itself | beside_root | removing_root

Refusal is Shown {
  fn text(self) -> Text {
    match self {
      :no_such_node => "the node isn't in the tree"
      :inside_itself => "a node can't be moved inside itself"
      :beside_root => "the root can't have siblings"
      :removing_root => "the root can't be removed"
    }
  }
}

// A position among a parent's children.
pub data Gap { parent: Slot, previous: Slot?, next: Slot? }

pub data Links {
  generation: Size = 0,
  is_vacant: Bool = false,
  parent: Slot? = none,
  previous: Slot? = none,
  next: Slot? = none,
  first_child: Slot? = none,
  last_child: Slot? = none,
}

pub type Shape { pub readonly links: List<Links>, vacant: List<Slot> }

// Returns a tree that has only its root.
pub fn Shape.new() -> Shape { Shape { links: [Links {}], vacant: [] } }

pub fn Shape.size(self) -> Int { @links.size - @vacant.size }

pub fn Shape.node(self, slot: Slot) -> Node { Node { slot, generation: @links[slot].generation } }

pub fn Shape.has(self, node: Node) -> Bool {
  @links.get(node.slot) is some(links)
    and not links.is_vacant
    and links.generation == node.generation
}

pub fn Shape.slot(self, node: Node) -> Slot fails Refusal {
  if not @has(node) { fail :no_such_node }
  node.slot
}

// Goes through a node's children from first to last.
pub type Children { links: [Links], upcoming: Slot? }

pub Children is Iterator {
  fn next(edit self) -> Slot? {
    child = try @upcoming
    @upcoming = @links[child].next
    child
  }
}

pub fn Shape.children(self, parent: Slot) -> Children {
  Children { links: @links, upcoming: @links[parent].first_child }
}

// Returns the gap that a node would leave, or none for the root.
pub fn Shape.gap_around(self, slot: Slot) -> Gap? {
  links = @links[slot]
  Gap { parent: try links.parent, previous: links.previous, next: links.next }
}

pub fn Shape.gap_at(self, place: Place) -> Gap fails Refusal {
  match place {
    :first_in(node) => {
      parent = @slot(node)
      Gap { parent, previous: none, next: @links[parent].first_child }
    }
    :last_in(node) => {
      parent = @slot(node)
      Gap { parent, previous: @links[parent].last_child, next: none }
    }
    :before(node) => {
      around = @gap_around(@slot(node)) else fail :beside_root
      Gap { ..around, next: node.slot }
    }
    :after(node) => {
      around = @gap_around(@slot(node)) else fail :beside_root
      Gap { ..around, previous: node.slot }
    }
  }
}

// Returns the gap that a node would fill if it moved to a place, once it has left its own.
pub fn Shape.gap_for_move(self, slot: Slot, place: Place) -> Gap fails Refusal {
  gap = @gap_at(place)
  if @is_inside(gap.parent, slot) { fail :inside_itself }
  if gap.previous == slot { return Gap { ..gap, previous: @links[slot].previous } }
  if gap.next == slot { return Gap { ..gap, next: @links[slot].next } }
  gap
}

// Whether a node is `top` or one of its descendants.
fn Shape.is_inside(self, slot: Slot, top: Slot) -> Bool {
  var ancestor = slot
  while ancestor != top { ancestor = @links[ancestor].parent else return false }
  true
}

// Adds a node, in a gap from `gap_at`.
pub fn Shape.insert(edit self, gap: Gap) -> Slot {
  slot = @vacant.pop() else {
    @links.push(Links {})
    @links.size - 1
  }

  @links[slot].is_vacant = false
  @attach(slot, gap)
  slot
}

// Moves a node with its descendants, to a gap from `gap_for_move`.
pub fn Shape.move(edit self, slot: Slot, gap: Gap) {
  @detach(slot)
  @attach(slot, gap)
}

// Removes a node with its descendants, and returns their slots.
pub fn Shape.remove(edit self, slot: Slot) -> List<Slot> {
  @detach(slot)
  var removed: List<Slot> = [slot], done = 0
  while removed.get(done) is some(gone) {
    for child in @children(gone) { removed.push(child) }
    @links[gone] = Links { generation: @links[gone].generation + 1, is_vacant: true }
    done += 1
  }

  @vacant.extend(removed)
  removed
}

fn Shape.attach(edit self, slot: Slot, gap: Gap) {
  @links[slot].parent = gap.parent
  @join(gap.parent, gap.previous, slot)
  @join(gap.parent, slot, gap.next)
}

fn Shape.detach(edit self, slot: Slot) {
  gap = @gap_around(slot) else panic("the root is never moved or removed")
  @join(gap.parent, gap.previous, gap.next)
}

// Makes two children neighbors. A none stands for that end of the parent's children.
fn Shape.join(edit self, parent: Slot, left: Slot?, right: Slot?) {
  if left is some(slot) { @links[slot].next = right } else { @links[parent].first_child = right }
  if right is some(slot) { @links[slot].previous = left } else { @links[parent].last_child = left }
}
