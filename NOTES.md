# Notes

## Open questions about the spec
- **What counts as "something it reads changed" after a move?** Here a new parent, a new previous
  sibling or a different list of children is a change, even if their values equal the old ones. The
  attributes that read them are recomputed once, and nothing beyond them if they come out the same.
- **May attributes read each other in a circle?** Here they may, as a running count does through
  parents, siblings and children, unless there is a tree in which a value would depend on itself.
- **Can nodes be removed?** The spec lists only inserting, moving and editing. Here they can.

## Rules that must always hold
1. Every value that I read is what a fresh evaluation of the whole tree would give.
2. A refresh computes an attribute of a node at most once, and after everything that it reads.
3. An attribute is recomputed only if something that it reads has changed.
4. A subtree that I move keeps nothing from its former ancestors.
5. A refresh lists every value that differs from the last refresh, once, and no others.
6. My tree stays a tree, and an edit that is refused changes nothing.
7. Attributes that could depend on themselves are refused when I declare them, and no others are.
