# Notes

## Open questions about the spec
None.

## Rules that must always hold
1. Every value that I read is what a fresh evaluation of the whole tree would give, however long it
   was owed. So a subtree that I move keeps nothing from its former ancestors.
2. A refresh or an ask recomputes an attribute of a node only if something that it reads has
   changed. It computes it at most once, and after everything that it reads.
3. A refresh lists every value that differs from the last refresh, once, and no others, whichever
   call computed it. The list holds memory in proportion to its own length, whatever the size of the
   tree.
4. My tree stays a tree, and an edit or an ask that is refused changes nothing.
5. Attributes that could depend on themselves are refused when I declare them, and no others are.
6. An ask computes nothing but the values that I asked for and those that they need. With no edit
   between them, some asks and then a refresh compute just the values that the refresh alone would,
   once each, and list the same changes.
7. The nodes of a selection that I move end up side by side, in the order of their last mentions,
   and all other nodes keep their parents and their order. A refresh or an ask then computes and
   gives just what it would after the separate moves.
8. Asks don't keep passing over siblings that they compute nothing of, unless my attributes have a
   relay, as README.md defines it. What's owed and isn't needed isn't paid for again each time.
9. A program that never asks spends no time or memory on its nodes or values for the sake of asks.

## Other rules that a user would notice
- Another neighbor is a changed input. A new parent, a new previous sibling or a different list of
  children is a change, even if their values equal the old ones. The attributes that read them are
  recomputed once, and nothing beyond them if they come out the same.
- Edits that undo each other before the next `refresh`, `value` or `ask` recompute nothing, though
  `get` fails until the tree is refreshed. If an ask or a failed evaluator comes between them, the
  values that were left owed are still computed, once.
- What a removed node owed is never computed.
- A value needs every input that its attribute declares, whether or not the evaluator reads it. So
  one that only reads `last_child` needs all of the children's values.
- A program that only calls `value` or `ask`, and never `refresh`, keeps a change for every value
  that it has computed, which can double the tree's memory.
- Values that don't need each other are computed in no promised order. So which of them a call has
  finished when its evaluator fails isn't promised either.
- The list of changes is in no promised order. It has every value of a new node, with no `before`,
  and nothing about a removed node.
- Moving a node to just before or after itself is allowed, and leaves it where it is.
- An attribute that's listed twice is declared once.
- Passing `get`, `value`, `ask` or `invalidate` an attribute that wasn't declared is a panic. An ask
  that also names a removed node is refused instead.
- A NaN isn't equal to itself, so it counts as a change whenever it's computed or set.
- A Node has room to name 2^40 nodes at once, which would take over 50 terabytes of memory.
- A removed node's memory is reused 65,535 times, and then a few dozen bytes and the room for one
  Data are given up, so that an old Node can never name a new node.
