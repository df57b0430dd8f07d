# Notes

## Open questions about the spec
- **What counts as "something it reads changed" after a move?** Here a new parent, a new previous
  sibling or a different list of children is a change, even if their values equal the old ones. The
  attributes that read them are recomputed once, and nothing beyond them if they come out the same.
- **Is data or a value that's `==` to the last one unchanged?** Here it is, as is usual in Stet. So
  reordering a Map, or turning 0.0 into -0.0, recomputes nothing, and an evaluator that can tell
  them apart keeps its old result. With an `equals` that allows a tolerance, small steps add up
  unnoticed. Counting every `set` as a change would mend that for data, but recompute what hasn't
  changed.
- **May attributes read each other in a circle?** Here they may, as a running count does through
  parents, siblings and children, unless there is a tree in which a value would depend on itself.
- **Can nodes be removed?** The spec lists only inserting, moving and editing. Here they can.

## Rules that must always hold
1. Every value that I read is what a fresh evaluation of the whole tree would give.
2. A refresh computes an attribute of a node at most once, and after everything that it reads.
3. An attribute is recomputed only if something that it reads has changed.
4. A subtree that I move keeps nothing from its former ancestors.
5. A refresh lists every value that differs from the last refresh, once, and no others.
6. My tree stays a tree, and an edit that is refused changes nothing.
7. Attributes that could depend on themselves are refused when I declare them, and no others are.

## Other rules that a user would notice
- Edits that undo each other before values are next asked for recompute nothing, though `get` fails
  until then. If an evaluator fails in between, the values that it left stale are still recomputed.
- A program that only calls `value`, and never `refresh`, keeps a change for every value, which can
  double the tree's memory.
- The list of changes is in no promised order. It has every value of a new node, with no `before`,
  and nothing about a removed node.
- Moving a node to just before or after itself is allowed, and leaves it where it is.
- An attribute that's listed twice is declared once.
- Passing `get`, `value` or `invalidate` an attribute that wasn't declared is a panic.
- A NaN isn't equal to itself, so it counts as a change whenever it's computed or set.
- A Node has room to name 2^40 nodes at once, which would take over 50 terabytes of memory.
- A removed node's memory is reused 65,535 times, and then a few dozen bytes and the room for one
  Data are given up, so that an old Node can never name a new node.
- A list of more than 32,768 changes may have unused room for all of the tree's values. A `copy` of
  it doesn't.
