// Says exactly which values of a span of siblings need which others, given the span's shape.
//
// A span is some siblings that are side by side, with their subtrees. Its pattern follows from
// those of its parts, and even a large tree usually has few different ones, so each is worked out
// once.

import graph
import ./attribute_sets { AttributeSet }
import ./order { Reads, needs_within_subtree }

// The attributes that need something at a span's last sibling, and at any of its siblings.
pub data Spread { last: AttributeSet = AttributeSet.new(), any: AttributeSet = AttributeSet.new() }

pub fn Spread.of_one(attributes: AttributeSet) -> Spread {
  Spread { last: attributes, any: attributes }
}

pub inline fn Spread.add_all(edit self, other: Spread) {
  @last.add_all(other.last)
  @any.add_all(other.any)
}

pub inline fn Spread.has_all(self, other: Spread) -> Bool {
  @last.has_all(other.last) and @any.has_all(other.any)
}

// Carries a spread on through the span that comes next.
pub inline fn Spread.pass(edit self, span: Pattern) {
  before = replace(edit @last, AttributeSet.new())
  for read in before.iter() { @add_all(span.from_previous[read]) }
}

// For each attribute, what needs it of the sibling before the span, and of any sibling in the span.
// Needs that go by way of the span's parent are left out.
pub data Pattern { from_previous: List<Spread>, from_each: List<Spread> }

// The ways by which an attribute's needs leave a span, from any of its siblings.
pub data Exits {
  // What it needs of the sibling before the span.
  previous: AttributeSet,
  // What it needs in the span that reads the parent.
  heirs: AttributeSet,
}

pub type PatternId = Size

pub const no_siblings: PatternId = 0

// This has every need that any span could have.
pub const unknown_siblings: PatternId = 1

pub type Patterns {
  reads: List<Reads>,
  // The attributes of the parent that read each one of the children.
  parent_readers: List<List<Size>>,
  // A pattern's id is its position here, and in the exits.
  ids: Map<Pattern, PatternId> = Map(),
  exits: List<List<Exits>> = [],
  joined: Map<(PatternId, PatternId), PatternId> = Map(),
  parents: Map<PatternId, PatternId> = Map(),
}

// The attributes have to be numbered in evaluation order.
pub fn Patterns.new(reads: [Reads]) -> Patterns {
  var patterns = Patterns { reads, parent_readers: List.filled(reads.size, List<Size>()) }
  for reader, each in reads {
    for read in each.children { patterns.parent_readers[read].push(reader) }
  }

  _ = patterns.id_of(Pattern {
    from_previous: List.filled_by(reads.size, read => Spread { last: AttributeSet.of([read]) }),
    from_each: List.filled(reads.size, Spread {}),
  })

  _ = patterns.id_of(pattern_of_all_spans(reads))
  patterns
}

fn pattern_of_all_spans(reads: [Reads]) -> Pattern {
  within = needs_within_subtree(reads)
  readers = graph.Graph
    .filled_by(reads.size, (edges, attribute) => {
      for read in within.successors(attribute) { edges.add(read) }
      for read in reads[attribute].previous { edges.add(read) }
    })
    .reversed()

  from_each = List.filled_by(reads.size, read => {
    Spread.of_one(AttributeSet.of(readers.reachable([read]).map(each => Size(each))))
  })

  var from_previous = List.filled(reads.size, Spread {})
  for reader, each in reads {
    for read in each.previous { from_previous[read].add_all(from_each[reader]) }
  }

  Pattern { from_previous, from_each }
}

pub inline fn Patterns.get(self, id: PatternId) -> read Pattern { @ids.key_at(id) }

pub inline fn Patterns.exits_of(self, id: PatternId, attribute: Size) -> read Exits {
  @exits[id][attribute]
}

// Returns the attributes that need another in a span, at any of its siblings.
pub inline fn Patterns.needing(self, id: PatternId, attribute: Size) -> read AttributeSet {
  @get(id).from_each[attribute].any
}

pub inline fn Patterns.parent_reads(self, heir: Size) -> [Size] { @reads[heir].parent }

// Returns the attributes of a node that need any of some attributes of its children.
pub fn Patterns.raised(self, node: PatternId, of_children: AttributeSet) -> AttributeSet {
  var raised = AttributeSet.new()
  for read in of_children.iter() {
    for reader in @parent_readers[read] { raised.add_all(@needing(node, reader)) }
  }

  raised
}

// Returns the pattern of one span that's followed by another.
pub fn Patterns.join(edit self, first: PatternId, second: PatternId) -> PatternId {
  if first == no_siblings { return second }
  if second == no_siblings { return first }
  if @joined.get((first, second)) is some(id) { return id }

  var pattern = copy @get(first)
  for edit spread in pattern.from_previous { spread.pass(@get(second)) }
  for read, edit spread in pattern.from_each {
    spread.pass(@get(second))
    spread.add_all(@get(second).from_each[read])
  }

  id = @id_of(pattern)
  @joined[(first, second)] = id
  id
}

// Returns the pattern of a node by itself, given that of all its children.
pub fn Patterns.parent_of(edit self, children: PatternId) -> PatternId {
  if @parents.get(children) is some(id) { return id }

  count = @reads.size
  var from_each = List.filled_by(count, read => Spread.of_one(AttributeSet.of([read])))
  var from_previous = List.filled(count, Spread {})

  // What needs a value of the same node comes later in the order, and so is complete by now.
  for reader in reverse 0..count {
    spread = copy from_each[reader]
    for read in @reads[reader].previous { from_previous[read].add_all(spread) }
    for read in @reads[reader].own { from_each[read].add_all(spread) }
    for read in @reads[reader].children {
      for heir in @exits_of(children, read).heirs.iter() {
        for given in @parent_reads(heir) { from_each[given].add_all(spread) }
      }
    }
  }

  id = @id_of(Pattern { from_previous, from_each })
  @parents[children] = id
  id
}

// Counts the times that a pattern has been worked out.
pub fn Patterns.work_done(self) -> Int { @joined.size + @parents.size }

// Forgets all the patterns but some, and changes their ids.
pub fn Patterns.keep_only(edit self, edit kept: [PatternId]) {
  earlier = replace(edit @ids, Map())
  (@exits, @joined, @parents) = ([], Map(), Map())
  for id in [no_siblings, unknown_siblings] { _ = @id_of(earlier.key_at(id)) }
  for edit id in kept { id = @id_of(earlier.key_at(id)) }
}

fn Patterns.id_of(edit self, take pattern: Pattern) -> PatternId {
  if @ids.get(pattern) is some(id) { return id }

  none_yet = Exits { previous: AttributeSet.new(), heirs: AttributeSet.new() }
  var exits = List.filled(@reads.size, none_yet)
  for read, reads in @reads {
    for reader in pattern.from_previous[read].any.iter() { exits[reader].previous.add(read) }
    if reads.parent.is_empty() { continue }
    for reader in pattern.from_each[read].any.iter() { exits[reader].heirs.add(read) }
  }

  @exits.push(exits)
  id = @ids.size
  @ids[pattern] = id
  id
}
