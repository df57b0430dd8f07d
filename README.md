# treeflow
treeflow is a Stet package for a tree that's edited often and has values that depend on its shape,
such as a document's layout or an outline's numbering. Those values may flow down from parents, up
from children and along from previous siblings. After an edit, treeflow recomputes only the values
whose inputs changed, stops where they come out the same, and lists what changed.

## Getting started
Add it to a program with `stet add PATH-TO-THIS-FOLDER trees/treeflow`. Then:
1. Name your attributes, and say which inputs each one reads.
2. Write an evaluator, which computes one attribute of one node from those inputs.
3. Edit the tree, and call `refresh` to bring every value up to date, or `ask` for just a few.

This is a whole program, and its comments show what it prints.

```stet
import trees/treeflow { Input, Inputs, Tree }

// A font size flows down, and a height flows up.
type Attribute = font | height
data Block { font: Int? = none, lines: Int = 0 }

fn inputs_of(attribute: Attribute) -> List<Input<Attribute>> {
  match attribute {
    :font => [:data, :parent(:font)]
    :height => [:data, :own(:font), :children(:height)]
  }
}

fn evaluate(attribute: Attribute, inputs: Inputs<Attribute, Block, Int>) -> Int {
  match attribute {
    :font => inputs.data().font else inputs.parent(:font) else 10
    :height => inputs.data().lines * inputs.own(:font) + inputs.children(:height).sum()
  }
}

fn main() {
  var page = Tree<Attribute, Block, Int>.new(Attribute.all, inputs_of, Block {})
  heading = page.insert(:last_in(page.root()), Block { font: 20 })
  text = page.insert(:after(heading), Block { lines: 3 })
  _ = page.refresh(evaluate)
  Console.print("{page.get(page.root(), :height)}")  // 30

  page.move(text, :first_in(heading))
  changes = page.refresh(evaluate)
  Console.print("{changes.size} changes, and {page.get(page.root(), :height)}")  // 4 changes, and 60

  page.set(heading, Block { font: 30 })
  fonts = page.ask([(text, :font)], evaluate)
  Console.print("{fonts[0]}, and the heights can wait")  // 30, and the heights can wait
}
```

demo/main.stet is a longer example, with attributes of different types. To run it, use
`stet build demo/main.stet -o tmp/demo && tmp/demo`. If you want to change the package itself, start
with core/README.md.

## Declaring attributes
In a `Tree<Attribute, Data, Value>`, each node holds a `Data` that you edit, and has a `Value` for
each `Attribute`. An attribute declares its inputs, and the evaluator can read only those. Reading
any other is a panic.

| Declared | Read by | Gives |
|-|-|-|
| `:data` | `inputs.data()` | The node's data. A change to any part of it counts |
| `:own(a)` | `inputs.own(a)` | Another attribute of the same node |
| `:parent(a)` | `inputs.parent(a)` | The parent's value, or none at the root |
| `:previous(a)` | `inputs.previous(a)` | The previous sibling's value, or none at a first child |
| `:children(a)` | `inputs.children(a)`, `inputs.last_child(a)` | The children's values in order, or just the last |

Attributes can be listed in any order, and may read each other in circles, as a figure counter or a
flexible layout does. `Tree.new` fails with `:circular(a)` only if there's a tree in which a value
would depend on itself, and with `:undeclared(a)` if an input isn't among the attributes.

The evaluator has to give equal values for equal inputs, as `==` judges them. If it reads anything
else, such as a zoom level, call `invalidate` when that changes.

Data or a value that's equal to the last counts as unchanged. `==` ignores the order of a Map or a
Set and the sign of a zero, so if those matter to your evaluator, use a List or the float's
`bits()`. Don't give a type an `equals` that allows a tolerance, since many small steps would each
go unnoticed. Round the value in the evaluator instead.

## Calls
| Call | What it does |
|-|-|
| `insert(place, data)` | Adds a node and returns it. A place is `:first_in(n)`, `:last_in(n)`, `:before(n)` or `:after(n)` |
| `set(node, data)` | Replaces a node's data |
| `move(node, place)`, `remove(node)` | Moves or removes a node with its descendants |
| `move_selection(nodes, place)` | Moves a list of nodes to a place, side by side and in that order |
| `invalidate(attribute)` | Makes an attribute stale at every node |
| `refresh(evaluate)` | Updates all values, and returns a `Change { node, attribute, before, after }` for each that differs from the last refresh |
| `value(node, attribute, evaluate)` | Updates all values and returns one. The next `refresh` still lists the changes |
| `ask(wanted, evaluate)` | Returns the values for a list of `(node, attribute)`, in that order, and computes only those and what they need |
| `get(node, attribute)` | Reads a value without an evaluator, and fails with `Stale` unless `is_current()` |
| `root()`, `size()`, `has(node)`, `data(node)`, `parent(node)`, `children(node)` | Read the tree |

A call fails with `:no_such_node` for a removed node. An edit can also fail with `:beside_root` for
a place before or after the root, `:inside_itself` for a move into the node or one of its
descendants, or `:removing_root`. If the evaluator fails, so does the call that it was passed to,
and the next one carries on from there. Use a node only with its own tree or a copy that was made
after the node was inserted, since in any other tree it may name a different node.

## Moving a selection
`page.move_selection([heading, text], :first_in(section))` moves the first node to the place, and
each of the others to just after the one before it in the list, as separate moves would. The nodes
may have different parents, and the place may be beside one of them. A node that's listed with one
of its ancestors comes out of that ancestor, and one that's listed more than once ends up where its
last mention puts it. An empty list does nothing, whatever the place.

If any of the separate moves would be refused, the call fails with the first one's reason. Unlike
the separate moves, it then moves none of the nodes.

## Asking for a few values
`page.ask([(text, :height), (heading, :font)], evaluate)` gives an editor what's on screen without
waiting for the rest. A value needs the inputs that its attribute declares at its node, and all that
those need. Of the wanted and needed values, an ask computes the ones that a refresh would.

The rest stay owed, through any edits, until they're asked for or the tree is refreshed. An ask
lists no changes, and the next `refresh` lists all that differ from the last one. An ask doesn't
change `is_current()`, so `get` still waits for a refresh. If any wanted node has been removed, the
ask is refused and computes nothing. Asks can come between the parts of a refresh, and each uses the
other's work.

## Keeping it fast
A refresh or an ask usually takes time only for the values that it computes and the paths down to
them. In a document of 500,000 nodes, a keystroke and its refresh took under 1 µs, and a keystroke
and an ask for the total height about 10 µs. This section has what most programs need to know.
"Costs in detail", at the end, has the exceptions, and bench/README.md has more figures.

- **Ask only if much of the work can wait.** From an ask until a refresh finishes, each value
  usually takes about 0.2 µs more to compute. With a trivial evaluator, that made a whole refresh
  about seven times slower.
- **To spread a long refresh over time, have the evaluator fail when its time is up.** The parts
  cost about what the whole would.
- **If you edit between those parts, make an ask first.** Unless there has been one since the tree
  was last current, the first edit after a failure takes time for all the values that are still
  stale, and so does the refresh that follows it.
- **If you ask among many siblings, avoid a relay,** as the next section explains.

### Avoiding a relay
Only a relay can make every ask pass over siblings that it computes nothing of. An ask that needs a
value of a relay may step back through all of the earlier siblings, at about 0.1 µs each. Its
answers are still right. To tell whether your attributes have one:
1. Call an attribute *running* if its inputs lead back to it by exactly one `:previous` and any
   number of `:own`. A `number` that reads `:previous(:number)` is running. So are a `top` that
   reads `:previous(:bottom)` and a `bottom` that reads `:own(:top)`.
2. A *relay* is a circle of inputs of any kinds that includes at least one `:previous(a)`, where
   none of those `a` is running. There's one if `odd` reads only `:previous(:even)` and `even` reads
   only `:previous(:odd)`. There's also one if `start` reads `:previous(:end)`, and `end` only gets
   back to `start` by way of `:children` and `:parent`.

To get rid of a relay, make one of the `a` running, as by having `end` declare `:own(:start)`.

## What's proved, and what's tested
In short, it's proved that edits keep the tree's shape right, that a value is computed only for a
reason, and that an ask computes only values that it needs. It's also proved that the values that
you read after a refresh are up to date, though that relies on a check that each refresh makes as it
ends. It's only tested that an ask's answers are a fresh evaluation's, that lists of changes are
exact, that no value is computed twice in a call, and that circular attributes are refused. The rest
of this section has the exact terms.

The proofs are about calls that return, so they don't rule out a panic or an endless loop. Nothing
is proved about speed.

They're for trees of Ints, of floats (proved.stet) and of the demo's types. Your release doesn't
repeat them, unless a claim of yours depends on a call to a tree. Then it proves them for your
types, which can take a minute or two.

**Proved of values**
- A value from `get` or `value` is up to date, after any edits, moves, asks and failed refreshes.
  That is, it's what the evaluator last returned for that attribute of that node, its inputs are
  equal to what they were then, and the attribute hasn't been invalidated since.
- So it's what a fresh evaluation gives, and a moved subtree keeps nothing stale, as long as your
  evaluator gives equal values for equal inputs and `==` allows no tolerance. This also needs
  circular attributes to be refused, which is only tested.
- An evaluator is given its own node's data, and the stored values of that node and of its actual
  parent, previous sibling and children. It gets none only where there's no such neighbor.
- A value is computed only for a reason: its node is new, the data or the neighbors that it reads
  are different, it was invalidated, or a value that it reads has changed. The reason may be left
  from before an ask or a failed refresh.
- `get` gives a value exactly when the node exists and the tree is current. In a current tree no
  value is stale.
- A tree is current after a refresh that succeeded. It isn't after one that failed, an `invalidate`
  or an accepted edit, apart from an empty selection.
- `value` refuses a removed node and changes nothing. For any other node, it succeeds just when it
  leaves the tree current.

**Proved of an ask**
- It computes nothing but the wanted values and those that they need.
- If it succeeds, it returns a value for each wanted one, in order. Each is what the evaluator last
  returned for it, and its direct inputs are equal to what they were then. This is checked on every
  call, which panics if a wanted value is still owed. That those inputs are up to date themselves,
  so that the answer is what a fresh evaluation gives, is only tested.
- It doesn't change `is_current()`. If a wanted node has been removed, it's refused and changes
  nothing. Otherwise, in a current tree, it succeeds and changes nothing. That it succeeds in any
  other tree, unless the evaluator fails, is only tested.

The rules above share two gaps. It's only tested that the tree records the inputs that you declared.
And it's only tested that each value that it stores comes from one call of your evaluator, for that
attribute. core/proofs/views.stet defines "up to date", and core/proofs/needs.stet what a value
needs.

**Proved of the tree**
- Every node but the root has a parent in the tree, and none is its own ancestor.
- `children` lists exactly the nodes that have that `parent`, once each and in order. `size` counts
  the nodes.
- An insert, a set, a move or a removal is refused just when this page says, and a refused edit
  changes nothing.
- Only `set` changes a node's data, and only that node's. Only an insert, a removal or a move of a
  node or a selection changes the tree's shape.
- An insert or a move puts the node just where its place says. After that or a removal, the other
  nodes have the parents and the order that they had.
- A selection ends up side by side where its place says, in the order of its last mentions. All
  other nodes have the parents and the order that they had.
- A selection is refused just when one of its nodes couldn't be moved to the place by itself, and
  for the first such node's reason. A refused or empty selection changes nothing.
- A removal takes the node and all of its descendants, and no other node. None of them comes back.

**Proved of the order of work:** `Tree.new` plans the passes that a refresh makes over the tree. No
pass comes before the values that it reads of a parent or a previous sibling, or after a parent's
value that reads its results. That a refresh keeps to this plan is only tested.

**Checked at run time,** by a panic. The proofs rely on these checks, and that they always pass is
only tested.
- An evaluator reads only what was declared, and only values that have been computed.
- A refresh that succeeds has left no stale value behind.
- When a refresh or an ask picks a node's next child to work on, it is a child of that node.
- A value that a refresh or an ask checks off without computing it isn't owed.
- When the numbers that put siblings in order are spread out again, they stay in order.
- A new tree's plan computes each attribute once.

**Only tested,** on random attributes and edits, against a plain tree that evaluates everything
afresh. Those tests cover the proved rules too, with up to 140 attributes, several hundred siblings,
and values and data that own memory or are optional.
- An attribute is computed at most once per refresh or ask, and after its inputs.
- A refresh lists exactly the values that changed, even after asks, or after the evaluator has
  failed.
- An ask gives what a fresh evaluation does, however long its values were owed.
- With no edit between them, some asks and then a refresh compute just the values that the refresh
  alone would, once each.
- A selection is refused for the reason that its separate moves would be, one after another. If it
  isn't, a refresh or an ask then computes and gives just what it would after them.

Which attributes are refused as circular is tested against the dependencies in real trees. The steps
that an ask takes among 2,000 siblings are counted for random attributes that have no relay, and
lists of changes are weighed after each kind of call.

## Costs in detail
**Edits.** Siblings are stored side by side, so an insert, a move or a removal shifts up to 64 of
them. A move also takes time for the depth of its destination, but not for the size of the subtree.
A selection takes about as long as its separate moves. Nothing is recursive, so a tree can be as
deep as memory allows.

**Refreshes.** A refresh takes time for the values that it recomputes, and at most for the paths
from the root down to them. After a single `set`, it usually goes up only as far as values change.
It doesn't look at other siblings or subtrees, unless an attribute reads them. After `invalidate`,
it takes time for the most nodes that the tree has ever had. Its list of changes holds memory for
its own length, and at most a few times that, so it's safe to keep many of them.

**Asks.** An ask first notes the edits since the last one, as a refresh does, and once notes what a
failed refresh had left. After that it looks only at values that it needs, and skips the subtrees
and siblings that nothing owed can affect. So a keystroke and its ask take time for what they
compute, and for the paths from the root down to the edit, to the wanted values and to the computed
ones, however much else is owed.
- A step along a path takes time for the logarithm of the number of siblings.
- If one of a node's values needs another only by way of its children, the ask may also follow paths
  down to the descendants that need it.
- A part of a refresh that follows an edit takes time for the path down to where it stopped.

**What asks pay only once.**
- The tree learns what a node's values need when an ask or an edit first comes near it. Until then,
  an ask may visit the node in case it needs something that's owed, and so may pass over a family
  and its descendants. What's learned lasts through edits and refreshes.
- An ask may tidy up after earlier edits and asks, which takes time in proportion to what they did.

**A tree that has been asked** keeps about 25 more bytes for each value, and 230 for each node that
an ask or an edit has come near. Its inserts, moves and removals take up to a few µs more, and the
first in a part of the tree takes time for its depth. One that's never asked pays none of this.

**Hundreds of attributes** can be slow in two ways.
- For asks, needs are worked out for each different shape of subtree or stretch of siblings. Most
  attributes tell few shapes apart. With 400 whose needs depended on exact depths and positions, a
  move and its ask took 7 ms, and a tree of 300 nodes took 90 MB.
- `Tree.new` has to search for an order among attributes that read each other in a circle. The time
  grows with about the cube of their number, and depends on the order that they're listed in. For
  400 in one circle, most took under 2 s. The slowest that was tried took 10 s: its attributes read
  the parent and the children by turns, and were listed in reverse.
