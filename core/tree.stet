// The calls that users make on a tree, and that their evaluators make on its inputs.

import ./agenda { Agenda, is_in_lane, nothing_is_due }
import ./backlog { Backlog }
import ./changes { Change, ChangeLog }
import ./debts { Debts }
import ./edits { Edits, has_note }
import ./nodes { Node, Slot, slot_of }
import ./order { Reads }
import ./prefetching { prefetch_after, prefetch_around }
import ./rules { Rule, are_rules_of, finds_what_it_reads, rules_of, undeclared }
import ./schema { Input, Schema, SchemaError, are_within, reads_at, reads_only_its_attributes }
import ./search { Goal, is_needed, is_on_the_way }
import ./seating {
  Seating, chain_starts, finds_children, finds_neighbors, gap_is_between_neighbors, no_block,
}
import ./shape {
  Gap, Neighbors, Place, Refusal, Shape, is_outside, place_after, row_can_go_on, row_grows,
}
import ./stages { Lane }
import ./values { Cell, Row, Values, is_kept, no_row, rows_share_no_cell }

part engine
part asking
part proofs/equality
part proofs/views
part proofs/engine
part proofs/staleness
part proofs/refreshing
part proofs/asking

// The tree has been edited since its values were computed.
pub data Stale {}

Stale is Shown {
  fn text(self) -> Text { "the tree needs a refresh" }
}

// An ordered tree whose nodes each hold a Data, and have a Value for each Attribute.
pub type Tree<Attribute: Key + Copy + Owned, Data: Equal + Owned, Value: Equal + Copy + Owned> {
  engine: Engine<Attribute, Data, Value>,
}
  // Each value either has the inputs that it was computed from, or is noted, due or owed.
  claim @engine.is_sound()
  // The reasons for computing a value are real ones. No call invents an invalidation or a failure.
  claim every pub method except [invalidate] { @engine.invalidations == old @engine.invalidations }
  claim every pub method except [refresh, value, ask] { @engine.keeps_history(old @engine) }
  // A removed node never comes back.
  claim every pub method {
    every node: Node {
      if (old @engine).shape.has_expired(node) { @engine.shape.has_expired(node) }
    }
  }
  // Each call changes only what it's for.
  claim every pub method except [insert, move, move_selection, remove] {
    @engine.shape == old @engine.shape
  }
  claim every pub method except [set] {
    every node: Node { @keeps_data(old self, node) }
  }

// Returns a tree that has only a root. `inputs_of` says what each attribute reads.
pub fn Tree.new(
  attributes: [Attribute],
  inputs_of: fn(Attribute) -> List<Input<Attribute>>,
  take root_data: Data,
) -> Tree<Attribute, Data, Value> fails SchemaError<Attribute> {
  Tree {
    engine: Engine<Attribute, Data, Value>.new(
      Schema<Attribute>.new(attributes, inputs_of),
      root_data,
    ),
  }
}

// ## Reading the tree

pub fn Tree.root(self) -> Node { @engine.shape.node(nodes.root) }

// Counts the nodes, including the root.
pub fn Tree.size(self) -> Int {
  claim result == @engine.shape.links.count(links => not links.is_vacant)

  @engine.shape.size()
}

pub fn Tree.has(self, node: Node) -> Bool { @engine.shape.has(node) }

pub fn Tree.data(self, node: Node) -> read Data fails Refusal {
  claim succeeds == @has(node)
  claim if succeeds { identical(@engine.view().data(slot_of(node)), some(result)) }

  @engine.data_in(@engine.shape.slot(node))
}

// Returns none for the root.
pub fn Tree.parent(self, node: Node) -> Node? fails Refusal {
  claim succeeds == @has(node)
  claim if succeeds {
    if result is some(parent) {
      @has(parent) and @engine.shape.parent_of(node) == slot_of(parent)
    } else {
      node == @root()
    }
  }

  @engine.shape.parent(@engine.shape.slot(node))
}

pub fn Tree.children(self, node: Node) -> List<Node> fails Refusal {
  claim succeeds == @has(node)
  claim if succeeds { @engine.shape.lists_children(result, slot_of(node)) }
  claim if succeeds { @engine.shape.are_in_order(result) }

  @engine.shape.children(@engine.shape.slot(node))
}

// ## Editing it

pub fn Tree.insert(edit self, place: Place, take node_data: Data) -> Node fails Refusal {
  spec was = old @engine.shape
  claim if was.refusal_at(place) is some(reason) { fails reason } else { succeeds }
  claim if fails { identical(self, old self) } else { not @is_current() }
  claim if succeeds {
    not was.holds(result) and @engine.shape.has_put(was, slot_of(result), place)
  }

  claim if succeeds {
    every node: Node { @has(node) == (was.holds(node) or node == result) }
  }

  claim if succeeds {
    identical(@engine.view().data(slot_of(result)), some(node_data))
  }

  slot = @engine.insert(@engine.shape.gap_at(place), node_data)
  @engine.shape.node(slot)
}

// Replaces a node's data.
pub fn Tree.set(edit self, node: Node, take node_data: Data) fails Refusal {
  claim fails == not (old self).has(node)
  claim if fails { identical(self, old self) } else { not @is_current() }
  claim if succeeds {
    identical(@engine.view().data(slot_of(node)), some(node_data))
  }

  claim every other: Node { other == node or @keeps_data(old self, other) }

  @engine.set(@engine.shape.slot(node), node_data)
}

// Moves a node with its descendants. A place beside the node itself leaves it where it is.
pub fn Tree.move(edit self, node: Node, place: Place) fails Refusal {
  claim if fails { identical(self, old self) } else { not @is_current() }
  spec was = old @engine.shape
  claim if was.refusal_for(node, place) is some(reason) { fails reason } else { succeeds }
  claim if succeeds { @engine.shape.has_put(was, slot_of(node), place) }
  claim every other: Node {
    @has(other) == was.holds(other)
      and (other == node
        or not was.holds(other)
        or @engine.shape.parent_of(other) == was.parent_of(other))
  }

  slot = @engine.shape.slot(node)
  @engine.move(slot, @engine.shape.gap_for_move(slot, place))
}

// Moves the first node to a place, and each of the others to just after the one before it in the
// list, as separate moves would. If any of those would be refused, so is this, and no node moves.
pub fn Tree.move_selection(edit self, selection: [Node], place: Place) fails Refusal {
  spec was = old @engine.shape
  claim if was.first_refusal(selection, place) is some(reason) { fails reason } else { succeeds }
  claim if fails or selection.is_empty() { identical(self, old self) } else { not @is_current() }
  claim if succeeds { @engine.shape.has_put_all(was, selection, place) }
  claim every node: Node { @has(node) == was.holds(node) }

  @engine.shape.check_moves(selection, place)
  var next = place
  for done, node in selection {
    invariant @engine.is_sound(), @engine.keeps_history(old @engine)
    invariant if done == 0 { identical(self, old self) } else { not @is_current() }
    invariant @engine.shape.has_begun_row(was, selection, done, place)
    invariant next == place_after(selection, done, place)

    // Only the first move can end a paused walk, so the others leave the same values stale.
    proof if done > 0 { nothing_is_due(@engine.agenda, @engine.shape.seating) }
    spec before = @engine.shape
    proof row_can_go_on(was, before, selection, done, place)
    slot = slot_of(node)
    @engine.move(slot, @engine.shape.gap_without(slot, @engine.shape.gap_at(next)))
    proof row_grows(was, before, @engine.shape, selection, done, place)
    next = :after(node)
  }
}

// Removes a node with its descendants.
pub fn Tree.remove(edit self, node: Node) fails Refusal {
  claim if fails { identical(self, old self) } else { not @is_current() }
  spec was = old @engine.shape
  claim if not was.holds(node) {
    fails :no_such_node
  } else if slot_of(node) == nodes.root {
    fails :removing_root
  } else {
    succeeds
  }

  claim if succeeds {
    every other: Node {
      if was.holds(other) and not is_outside(was.links, slot_of(other), slot_of(node)) {
        not @has(other) and @engine.shape.has_expired(other)
      } else {
        @has(other) == was.holds(other)
      }
    }
  }

  claim @engine.shape.keeps_others(was, slot_of(node))

  slot = @engine.shape.slot(node)
  if slot == nodes.root { fail Refusal.removing_root }
  @engine.remove(slot)
}

// Makes an attribute stale at every node. Call it when the evaluator will compute that attribute
// differently, as after a change to a setting that it reads from outside the tree.
pub fn Tree.invalidate(edit self, attribute: Attribute) {
  claim not @is_current()
  claim @engine.schema.number_of(attribute) is some(number)
    and @engine.invalidations == old @engine.invalidations + [number]

  @engine.invalidate(@engine.schema.number(attribute))
}

// ## Asking for values

// Brings every value up to date, and lists those that differ from the last refresh.
//
// `evaluate` has to give equal values for equal inputs. If it fails, so does the refresh, and the
// next one carries on with the work that's left and lists the changes from both.
pub fn Tree.refresh<Attribute, Data, Value, E>(
  edit self,
  evaluate: fn(Attribute, Inputs<Attribute, Data, Value>) -> Value fails E,
) -> List<Change<Attribute, Value>> fails E {
  claim succeeds == @is_current()
  claim (old @engine).needs_each(@engine.calls), @engine.leaves_only_needed(old @engine)

  @engine.recompute(evaluate)
  @engine.take_changes()
}

// Brings every value up to date as `refresh` does, and returns one of them. The next `refresh`
// still lists the changes.
pub fn Tree.value<Attribute, Data, Value, E>(
  edit self,
  node: Node,
  attribute: Attribute,
  evaluate: fn(Attribute, Inputs<Attribute, Data, Value>) -> Value fails E,
) -> Value fails Refusal | E {
  claim if succeeds { @is_current() and @is_fresh(node, attribute, result) }
  claim (old @engine).needs_each(@engine.calls), @engine.leaves_only_needed(old @engine)
  claim if (old self).has(node) {
    succeeds == @is_current()
  } else {
    fails Refusal.no_such_node and identical(self, old self)
  }

  seat = @engine.shape.seat(@engine.shape.slot(node))
  number = @engine.schema.number(attribute)
  @engine.recompute(evaluate)
  proof paid_value_is_fresh(@engine, slot_of(node), number)
  @engine.values.get(seat, number)
}

// Returns some values in the order given, and computes only those and the ones that they need. The
// rest stay owed until they're asked for or the tree is refreshed, and the next `refresh` lists all
// the changes. If `evaluate` fails, so does the ask, and the values that it finished are kept.
pub fn Tree.ask<Attribute, Data, Value, E>(
  edit self,
  wanted: [(Node, Attribute)],
  evaluate: fn(Attribute, Inputs<Attribute, Data, Value>) -> Value fails E,
) -> List<Value> fails Refusal | E {
  spec is_refused = any each in wanted { not (old self).has(each.0) }
  claim if is_refused { fails Refusal.no_such_node and identical(self, old self) }
  claim if (old self).is_current() and not is_refused { succeeds and identical(self, old self) }
  claim @is_current() == (old self).is_current()
  claim if succeeds {
    result.size == wanted.size and every i, each in wanted { @is_fresh(each.0, each.1, result[i]) }
  }

  claim (old @engine).needs_each(@engine.calls), @engine.leaves_only_needed(old @engine)
  claim @engine.has_only_called_for(wanted, old @engine.calls.size)

  goals = @engine.goals_of(wanted)
  @engine.ask(goals, evaluate)
  goals.map(goal => copy @engine.paid_value(goal))
}

// Reads a value without computing any. It fails if the tree has been edited since they were.
pub fn Tree.get(self, node: Node, attribute: Attribute) -> read Value fails Refusal | Stale {
  claim succeeds == (@has(node) and @is_current())
  claim if succeeds { @is_fresh(node, attribute, result) }

  slot = @engine.shape.slot(node)
  if not @is_current() { fail Stale {} }
  number = @engine.schema.number(attribute)
  proof paid_value_is_fresh(@engine, slot, number)
  @engine.values.get(@engine.shape.seat(slot), number)
}

// Whether `get` can be used, because a refresh has finished since the last edit. An ask doesn't
// change this.
pub fn Tree.is_current(self) -> Bool {
  claim if result {
    @engine.view().is_all_settled(@engine.calls, @engine.declared())
  }

  @engine.is_current()
}

// An evaluator returned this value when it last computed the attribute of the node, and all that it
// could read then is the same now.
spec fn Tree.is_fresh(self, node: Node, attribute: Attribute, value: Value) -> Bool {
  @engine.schema.number_of(attribute) is some(number)
    and latest_call(@engine.calls, slot_of(node), number) is some(call)
    and identical(call.result, value)
    and @engine.view().has_inputs_of(call.seen, @engine.declared(), slot_of(node), number)
}

// If a node is in both trees, it has the same data.
spec fn Tree.keeps_data(self, was: Tree<Attribute, Data, Value>, node: Node) -> Bool {
  not (was.engine.shape.holds(node) and @engine.shape.holds(node))
    or identical(@engine.view().data(slot_of(node)), was.engine.view().data(slot_of(node)))
}

// ## What an evaluator reads

// The inputs of the value that's being computed. Reading one that its attribute didn't declare is
// a panic, since the value would otherwise go stale unnoticed.
pub type Inputs<Attribute: Key + Copy + Owned, Data: Equal + Owned, Value: Equal + Copy + Owned> {
  engine: read Engine<Attribute, Data, Value>,
  rule: read Rule<Attribute>,
}
  claim @engine.follows_schema(), @rule.follows(@engine.schema)
  claim @engine.agenda.walk.is_at_its_node(@engine.shape.seating, @engine.schema.attributes.size)

pub inline fn Inputs.node(self) -> Node {
  claim result == @engine.shape.node_of(@slot())

  @engine.agenda.walk.word.node()
}

pub inline fn Inputs.data(self) -> read Data {
  claim @engine.schema.data_readers.has(@rule.number),
    identical(@engine.view().data(@slot()), some(result))

  if not @rule.reads_data {
    panic("an evaluator read data that its attribute didn't declare")
  }

  @engine.data_in(@engine.agenda.walk.word.slot())
}

pub inline fn Inputs.own(self, attribute: Attribute) -> read Value {
  claim @are_inputs([result], :own(attribute))

  @cell(@engine.agenda.walk.row, @rule.own.number(attribute)).computed()
}

// Returns none at the root.
pub inline fn Inputs.parent(self, attribute: Attribute) -> read Value? {
  claim @are_inputs(listed(result), :parent(attribute))

  proof finds_what_it_reads(@rule, @engine.schema, attribute)
  @neighbor(@engine.agenda.walk.parent_row, @rule.parent.number(attribute))
}

// Returns none at a first child, and at the root.
pub inline fn Inputs.previous(self, attribute: Attribute) -> read Value? {
  claim @are_inputs(listed(result), :previous(attribute))

  proof finds_neighbors(@engine.shape.seating, @slot())
  proof finds_what_it_reads(@rule, @engine.schema, attribute)
  @neighbor(@engine.agenda.walk.previous_row, @rule.previous.number(attribute))
}

// Returns copies of the children's values, from first to last.
pub inline fn Inputs.children(self, attribute: Attribute) -> List<Value> {
  claim @are_inputs(result, :children(attribute))

  proof finds_what_it_reads(@rule, @engine.schema, attribute)
  number = @rule.children.number(attribute)
  proof chain_starts(@engine.shape.seating, @slot())
  if number == undeclared { refuse_undeclared() }
  first = @engine.agenda.walk.children
  if first == no_block {
    []
  } else {
    @engine.values.gather(number, @engine.shape.seating, first, proof_only(@slot()))
  }
}

// Reads one of a `:children` input's values, without the cost of listing them all.
pub inline fn Inputs.last_child(self, attribute: Attribute) -> read Value? {
  claim @are_values_at(
    listed(result),
    listed(@engine.shape.seating.children_of(@slot()).last()),
    :children(attribute),
  )

  proof finds_children(@engine.shape.seating, @slot())
  proof finds_neighbors(@engine.shape.seating, @slot())
  proof finds_what_it_reads(@rule, @engine.schema, attribute)
  seat = @engine.shape.seating.last_child(@engine.agenda.walk.seat)
  @neighbor(@engine.values.row(seat), @rule.children.number(attribute))
}

// Returns none only if there's no such neighbor, and never for a value that hasn't been computed.
inline fn Inputs.neighbor(self, row: Row, number: Size) -> read Value? {
  claim (result is none) == (row == no_row), number != undeclared
  claim result is none or identical(result, @engine.values.at_index(row + number))

  cell = @cell(row, number)
  if row == no_row { none } else { cell.computed() }
}

inline fn Inputs.cell(self, row: Row, number: Size) -> read Cell<Value> {
  claim number != undeclared, identical(result.value, @engine.values.at_index(row + number))

  @engine.values.cells.get(row + number) else refuse_undeclared()
}

fn refuse_undeclared() -> never {
  panic("an evaluator read an input that its attribute didn't declare")
}

spec fn Inputs.slot(self) -> Slot { @engine.agenda.walk.word.slot() }

// These are all of an input's values, and the rule declared it.
spec fn Inputs.are_inputs(self, found: [Value], input: Input<Attribute>) -> Bool {
  lane_and_attribute(input) is some((lane, _))
    and @are_values_at(found, sources(@engine.shape.seating, @slot(), lane), input)
}

spec fn Inputs.are_values_at(self, found: [Value], slots: [Slot], input: Input<Attribute>) -> Bool {
  lane_and_attribute(input) is some((lane, attribute))
    and @engine.schema.number_of(attribute) is some(read)
    and lane.readers_in(reads_at(@engine.schema.reads, @rule.number)).has(read)
    and found.size == slots.size
    and every i, slot in slots { identical(@engine.view().value(slot, read), some(found[i])) }
}

// An input says where a value is, as its reader sees it. A lane is the other way round: it says
// where the reader is, as seen from the value. So what reads its parent is in the children's lane.
spec fn lane_and_attribute<Attribute: Owned>(input: Input<Attribute>) -> (Lane, Attribute)? {
  match input {
    :data => none
    :own(attribute) => (:own, attribute)
    :parent(attribute) => (:children, attribute)
    :previous(attribute) => (:next, attribute)
    :children(attribute) => (:parent, attribute)
  }
}

spec fn listed<T: Exact>(item: T?) -> [T] {
  if item is some(it) { [it] } else { [] }
}
