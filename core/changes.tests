import ./nodes { root }
import ./shape { Shape }

type Attribute = color | height

// A log with the values that it's about, for a root and its child.
type Sample {
  schema: Schema<Attribute>,
  shape: Shape,
  log: ChangeLog<Attribute, Text>,
  values: Map<(Node, Attribute), Text>,
}

// Makes a walk that changes one value.
fn Sample.put(edit self, node: Node, attribute: Attribute, after: Str) {
  @log.merge(@schema)
  before = @values.swap_remove((node, attribute))
  @values[(node, attribute)] = after
  @log.add(Change { node, attribute, before, after })
}

fn Sample.changes(edit self) -> List<(Node, Text?, Text)> {
  changes = @log.take(@schema, @values.size, (node, attribute) => if @shape.has(node) {
    copy @values.get((node, attribute))
  } else {
    none
  })

  changes.map(change => (change.node, change.before, change.after))
}

fn Sample.add_child(edit self) -> Node {
  @shape.node(@shape.insert(@shape.gap_at(:last_in(@shape.node(root)))))
}

// Returns a sample whose log has just been taken, with its two nodes.
fn settled() -> (Sample, Node, Node) {
  schema = Schema<Attribute>.new(Attribute.all, _ => [])
  var sample = Sample { schema, shape: Shape.new(), log: ChangeLog.new(), values: Map() }
  first = sample.add_child()
  second = sample.add_child()
  sample.put(first, :color, "red")
  sample.put(second, :height, "tall")
  expect sample.changes() == [(first, none, "red"), (second, none, "tall")]
  expect sample.changes() == []
  (sample, first, second)
}

test "the log has only the net change to each cell" {
  var (sample, first, second) = settled()
  for color in ["green", "blue"] { sample.put(first, :color, color) }
  for height in ["short", "tall"] { sample.put(second, :height, height) }
  expect sample.changes() == [(first, "red", "blue")]
}

test "a log that's never taken stays small" {
  var (sample, first, _) = settled()
  for shade in 0..100 { sample.put(first, :color, "gray {shade}") }
  expect sample.log.entries.size == 2
}

test "a removed node's changes aren't reported, or passed on to the next node in its slot" {
  var (sample, first, second) = settled()
  sample.put(first, :color, "green")
  sample.put(second, :height, "short")
  for node in [first, second] { _ = sample.shape.remove(slot_of(node)) }

  third = sample.add_child()
  expect slot_of(third) == slot_of(second)
  sample.put(third, :height, "tall")
  expect sample.changes() == [(third, none, "tall")]
}

test "a log of any length is taken whole" {
  var (sample, first, _) = settled()
  count = each(short_log - 1, short_log, short_log + 1)
  for _ in 0..count {
    sample.log.add(Change { node: first, attribute: :color, before: none, after: "" })
  }

  expect sample.changes().size == count and sample.changes() == []
}
