// A depth-first search from a goal through its inputs, which comes to each value after all that it
// needs. It can pause at any value, and leaves what it may skip to a Guide.

import ./debts { Debts }
import ./guide { Guide, Lookup, Pace }
import ./nodes { Slot, root }
import ./order { Reads }
import ./running { is_running, needs_own, runs_by }
import ./schema { are_within, reads_at }
import ./seating { finds_children, finds_neighbors, siblings_are_ordered }
import ./shape { Shape }

part proofs/needs

// One attribute of one node.
pub data Goal { slot: Slot, attribute: Size }

// A value that's waiting for its inputs. Its lookups before `position` are done, and the one there
// last found an input at the node `latest`.
data Waiting { goal: Goal, position: Size = 0, latest: Slot? = none, pace: Pace = Pace.new() }

fn Waiting.is_new(self) -> Bool { @position == 0 and @latest is none }

// The trail starts at the goal, and each of its other values is needed by the one before.
pub type Search { pub readonly goal: Goal, trail: List<Waiting> = [] }

// Returns a search that hasn't started.
pub fn Search.new(goal: Goal) -> Search { Search { goal } }

// Starts for a goal, unless it has paused on the way to that one.
internal fn Search.head_for(edit self, _shape: Shape, _reads: ProofOnly<List<Reads>>, goal: Goal) {
  proved require @is_on_track(_shape, _reads), _shape.is_live(goal.slot)
  claim @is_on_track(_shape, _reads), @goal == goal

  if @goal == goal and not @trail.is_empty() { return }
  proof goal_is_needed(_shape, _reads, goal)
  @goal = goal
  @trail.clear()
  @trail.push(Waiting { goal })
}

// Call this after edits, which may have changed what the goal needs.
pub fn Search.abandon(edit self) {
  claim @is_idle()

  @trail.clear()
}

// Returns an unchecked value that the goal needs and whose inputs are up to date, or none once the
// goal has been checked. Check the value off, or this will return it again.
internal inline fn Search.next_ready(
  edit self,
  shape: Shape,
  edit debts: Debts,
  edit guide: Guide,
) -> Goal? {
  proved require @is_on_track(shape, debts.reads), guide.follows(debts.reads)
  proved require are_within(debts.reads, debts.reads.size)
  claim @is_on_track(shape, debts.reads), debts.owes_same_as(old debts, shape)
  claim if result is some(ready) { is_on_the_way(shape, debts.reads, @goal, ready) }

  loop {
    invariant @is_on_track(shape, debts.reads), debts.owes_same_as(old debts, shape)

    edit waiting = try @trail.last()
    Waiting { goal, pace, .. } = waiting
    if debts.is_checked(goal.slot, goal.attribute) {
      _ = @trail.pop()
      continue
    }

    if waiting.is_new() and guide.can_skip(shape, debts, goal.slot, goal.attribute, pace) {
      return goal
    }

    input = waiting.next_input(shape, edit debts, edit guide) else return goal
    proof input_is_needed(shape, debts.reads, @goal, goal, input)
    proof far_input_is_needed(shape, debts.reads, @goal, goal, input)
    @trail.push(Waiting { goal: input, pace: pace.after(shape, goal.slot, input.slot) })
  }
}

// Returns the next input that a value has to wait for.
fn Waiting.next_input(edit self, shape: Shape, edit debts: Debts, edit guide: Guide) -> Goal? {
  proved require shape.is_live(@goal.slot), guide.follows(debts.reads)
  proved require are_within(debts.reads, debts.reads.size)
  claim debts.owes_same_as(old debts, shape)
  claim if result is some(input) {
    shape.is_live(input.slot)
      and if @goal.attribute < debts.reads.size {
        input.attribute < debts.reads.size
          and (is_input(shape, debts.reads, @goal, input)
            or is_far_input(shape, debts.reads, @goal, input))
      }
  }

  slot = @goal.slot
  proof finds_neighbors(shape.seating, slot)
  loop {
    Lookup { source, read } = try guide.lookups[@goal.attribute].get(@position)
    @latest = match source {
      :own => debts.if_unchecked(slot, read)
      :parent => debts.if_unchecked(shape.links[slot].parent, read)
      :previous => debts.if_unchecked(shape.previous(slot), read)
      :earlier => guide.next_earlier(shape, edit debts, slot, read, @latest)
      :children => guide.next_child(shape, edit debts, slot, read, @latest)
    }

    if @latest is some(found) { return Goal { slot: found, attribute: read } }
    @position += 1
  }
}
