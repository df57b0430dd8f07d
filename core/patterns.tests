import random
import ./order { evaluation_order, renumbered }
import ./samples { random_reads }

test "a height needs its node's font only if there are children to read it" {
  (font, height) = (Size(0), Size(1))
  var patterns = Patterns.new([Reads { parent: [font] }, Reads { children: [font, height] }])
  lone_leaf = patterns.parent_of(no_siblings)
  branch = patterns.parent_of(lone_leaf)
  expect not patterns.exits_of(lone_leaf, height).heirs.has(font)
  expect patterns.exits_of(branch, height).heirs.has(font)
  expect patterns.join(lone_leaf, lone_leaf) == lone_leaf
  expect patterns.raised(branch, AttributeSet.of([font])) == AttributeSet.of([height])
}

// A tree whose node 0 is the parent of a span. Each node comes after its parent.
data Forest { parents: List<Size>, children: List<List<Size>> }

fn random_forest(edit rng: random.Rng) -> Forest {
  var forest = Forest { parents: [0, 0, 0], children: [[1, 2], [], []] }
  for node in 3..rng.between(3, 14) {
    parent = if rng.chance(0.4) { Size(0) } else { Size(rng.between(2, node - 1)) }
    forest.parents.push(parent)
    forest.children.push([])
    forest.children[parent].push(node)
  }

  forest
}

// Follows every input but those of node 0, and of node 1, which is the sibling before the span.
fn Forest.needs(self, reads: [Reads], start: (Size, Size)) -> Set<(Size, Size)> {
  var needed = Set<(Size, Size)>(), waiting = [start].list()
  while waiting.pop() is some((node, attribute)) {
    if not needed.add((node, attribute)) or node <= 1 { continue }
    siblings = @children[@parents[node]]
    for read in reads[attribute].own { waiting.push((node, read)) }
    for read in reads[attribute].parent { waiting.push((@parents[node], read)) }
    for read in reads[attribute].children {
      for child in @children[node] { waiting.push((child, read)) }
    }

    previous = siblings.get((siblings.find(node) else 0) - 1) else continue
    for read in reads[attribute].previous { waiting.push((previous, read)) }
  }

  needed
}

// Joins a span's nodes in a random order.
fn Forest.pattern_of(self, edit patterns: Patterns, edit rng: random.Rng, span: [Size]) -> Size {
  if span.is_empty() { return no_siblings }
  at = rng.below(span.size)
  before = @pattern_of(edit patterns, edit rng, span[..at])
  node = patterns.parent_of(@pattern_of(edit patterns, edit rng, @children[span[at]]))
  after = @pattern_of(edit patterns, edit rng, span[at + 1..])
  patterns.join(patterns.join(before, node), after)
}

test "a pattern has just the needs that following the inputs finds" {
  var rng = random.new(1)
  for _ in 0..2000 {
    declared = random_reads(edit rng)
    reads = renumbered(declared, evaluation_order(declared) catch _ { continue })
    forest = random_forest(edit rng)
    span = forest.children[0][1..]
    var patterns = Patterns.new(reads)
    id = forest.pattern_of(edit patterns, edit rng, span)
    (exact, widest) = (patterns.get(id), patterns.get(unknown_siblings))
    for read in 0..reads.size {
      expect widest.from_previous[read].has_all(exact.from_previous[read])
      expect widest.from_each[read].has_all(exact.from_each[read])
    }

    for reader in 0..reads.size {
      needs = span.map(node => forest.needs(reads, (node, reader)))
      exits = patterns.exits_of(id, reader)
      for read in 0..reads.size {
        before = needs.map(needed => needed.has((1, read)))
        inside = needs.map(needed => span.any(node => needed.has((node, read))))
        Pattern { from_previous, from_each } = exact
        expect from_previous[read].last.has(reader) == before.last()
        expect from_previous[read].any.has(reader) == before.has(true)
        expect from_each[read].last.has(reader) == inside.last()
        expect from_each[read].any.has(reader) == inside.has(true)
        expect exits.previous.has(read) == before.has(true)
        expect exits.heirs.has(read) == (inside.has(true) and not reads[read].parent.is_empty())
      }
    }
  }
}
