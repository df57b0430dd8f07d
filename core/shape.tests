// A plain tree: each node's children, in order.
type Model { children: Map<Node, List<Node>> }

fn Model.parent(self, node: Node) -> Node? {
  for parent, children in @children {
    if children.has(node) { return parent }
  }

  none
}

fn Model.subtree(self, node: Node) -> List<Node> {
  [node].list() + @children[node].flat_map(child => @subtree(child))
}

// Returns the parent that a place is in, and the place's position among its children.
fn Model.locate(self, place: Place) -> (Node, Int) fails Refusal {
  anchor = match place {
    :first_in(node) | :last_in(node) | :before(node) | :after(node) => node
  }

  if not @children.has(anchor) { fail :no_such_node }
  if place is :first_in(_) { return (anchor, 0) }
  if place is :last_in(_) { return (anchor, @children[anchor].size) }
  parent = @parent(anchor) else fail :beside_root
  position = @children[parent].find(anchor) else panic("a parent has its child")
  (parent, if place is :before(_) { position } else { position + 1 })
}

fn Model.insert(edit self, node: Node, place: Place) {
  (parent, position) = @locate(place)
  @children[parent].insert(position, node)
  @children[node] = []
}

fn Model.move(edit self, node: Node, place: Place) fails Refusal {
  if not @children.has(node) { fail :no_such_node }
  (parent, position) = @locate(place)
  if @subtree(node).has(parent) { fail :inside_itself }
  earlier = @children[parent][..position].count(child => child != node)
  for _, edit children in @children { children.retain(child => child != node) }
  @children[parent].insert(earlier, node)
}

fn Model.remove(edit self, node: Node) {
  for gone in @subtree(node) { @children.swap_remove(gone) }
  for _, edit children in @children { children.retain(child => child != node) }
}

fn refusal_of(action: fn() fails Refusal) -> Refusal? {
  action() catch refusal { return refusal }
  none
}

type Side = first_in | last_in | before | after

fn Side.of(self, node: Node) -> Place {
  match self {
    :first_in => :first_in(node)
    :last_in => :last_in(node)
    :before => :before(node)
    :after => :after(node)
  }
}

// A step's numbers pick from all the nodes there have been, including removed ones.
type Step = insert(Side, u8) | move(u8, Side, u8) | remove(u8)

test "a shape agrees with lists of children" (steps: List<Step>) {
  var shape = Shape.new(), nodes: List<Node> = [shape.node(root)]
  var model = Model { children: Map.of_pairs([(nodes[0], List<Node>())]) }
  for step in [Step.insert(:last_in, 0), :insert(:last_in, 1), :insert(:after, 1)].list() + steps {
    match step {
      :insert(side, anchor) => {
        place = side.of(nodes[anchor % nodes.size])
        expect refusal_of(() => _ = shape.gap_at(place))
          == refusal_of(() => _ = model.locate(place))
        gap = shape.gap_at(place) catch _ { continue }
        node = shape.node(shape.insert(gap))
        expect not nodes.has(node)
        nodes.push(node)
        model.insert(node, place)
      }
      :move(pick, side, anchor) => {
        node = nodes[pick % nodes.size]
        place = side.of(nodes[anchor % nodes.size])
        refusal =
          refusal_of(() => shape.move(slot_of(node), shape.gap_for_move(shape.slot(node), place)))
        expect refusal == refusal_of(() => model.move(node, place))
      }
      :remove(pick) => {
        node = nodes[pick % nodes.size]
        if slot_of(node) == root or not shape.has(node) { continue }
        expect shape.remove(slot_of(node)).sorted()
          == model.subtree(node).map(gone => slot_of(gone)).sorted()
        model.remove(node)
      }
    }

    expect_same(shape, model)
    expect nodes.all(node => shape.has(node) == model.children.has(node))
  }
}

fn expect_same(shape: Shape, model: Model) {
  expect shape.size() == model.children.size
  for parent, children in model.children {
    slots = children.map(child => slot_of(child))
    expect shape.children(slot_of(parent)) == children
    expect shape.neighbors(slot_of(parent)).last_child == children.last()
    for position, slot in slots {
      expect shape.links[slot].parent == slot_of(parent)
      expect shape.previous(slot) == slots.get(position - 1)
      expect shape.next(slot) == slots.get(position + 1)
    }
  }
}

test "a steady turnover of nodes needs no more slots" {
  var shape = Shape.new()
  for _ in 0..100 {
    _ = shape.remove(shape.insert(shape.gap_at(:last_in(shape.node(root)))))
  }

  expect shape.links.size == 2
}

test "a slot that runs out of generations is retired, so no removed node comes back" {
  var shape = Shape.new(), seen = Set<Node>()
  place = Place.last_in(shape.node(root))
  _ = shape.remove(shape.insert(shape.gap_at(place)))
  shape.links[1].generation = retired - 2
  for _ in 0..4 {
    node = shape.node(shape.insert(shape.gap_at(place)))
    expect seen.add(node) and seen.count(each => shape.has(each)) == 1 and shape.size() == 2
    _ = shape.remove(slot_of(node))
  }

  expect shape.links.size == 3
}
