# treeflow
A Stet package that keeps values current as they flow down from parents, up from children and along
from previous siblings in an editable tree. After an edit, it recomputes only the values whose inputs
changed, stops where they come out the same, and lists what changed.

Add it to a program with `stet add PATH-TO-THIS-FOLDER trees/treeflow`.

```stet
import trees/treeflow { Input, Inputs, Tree }

// A font size flows down, and a height flows up.
type Attribute = font | height
data Block { font: Int? = none, lines: Int = 0 }

fn inputs_of(attribute: Attribute) -> List<Input<Attribute>> {
  match attribute {
    :font => [:data, :parent(:font)]
    :height => [:data, :own(:font), :children(:height)]
  }
}

fn evaluate(attribute: Attribute, inputs: Inputs<Attribute, Block, Int>) -> Int {
  match attribute {
    :font => inputs.data().font else inputs.parent(:font) else 10
    :height => inputs.data().lines * inputs.own(:font) + inputs.children(:height).sum()
  }
}

fn main() {
  var page = Tree<Attribute, Block, Int>.new(Attribute.all, inputs_of, Block {})
  heading = page.insert(:last_in(page.root()), Block { font: 20 })
  text = page.insert(:after(heading), Block { lines: 3 })
  _ = page.refresh(evaluate)
  Console.print("{page.get(page.root(), :height)}")  // 30

  page.move(text, :first_in(heading))
  changes = page.refresh(evaluate)
  Console.print("{changes.size} changes, and {page.get(page.root(), :height)}")  // 4 changes, and 60
}
```

demo/main.stet is a longer example, with attributes of different types. To run it, use
`stet build demo/main.stet -o tmp/demo && tmp/demo`.

## Declaring attributes
In a `Tree<Attribute, Data, Value>`, each node holds a `Data` that you edit, and has a `Value` for
each `Attribute`. An attribute declares its inputs, and the evaluator can read only those. Reading
any other is a panic.

| Declared | Read by | Gives |
|-|-|-|
| `:data` | `inputs.data()` | The node's data. Any change to it counts |
| `:own(a)` | `inputs.own(a)` | Another attribute of the same node |
| `:parent(a)` | `inputs.parent(a)` | The parent's value, or none at the root |
| `:previous(a)` | `inputs.previous(a)` | The previous sibling's value, or none at a first child |
| `:children(a)` | `inputs.children(a)`, `inputs.last_child(a)` | The children's values in order, or just the last |

Attributes can be listed in any order, and may read each other in circles, as a figure counter or a
flexible layout does. `Tree.new` fails with `:circular(a)` only if there's a tree in which a value
would depend on itself, and with `:undeclared(a)` if an input isn't among the attributes.

The evaluator has to give equal values for equal inputs, as `==` judges them. If it reads anything
else, such as a zoom level, call `invalidate` when that changes.

## Calls
| Call | What it does |
|-|-|
| `insert(place, data)` | Adds a node and returns it. A place is `:first_in(n)`, `:last_in(n)`, `:before(n)` or `:after(n)` |
| `set(node, data)` | Replaces a node's data |
| `move(node, place)`, `remove(node)` | Moves or removes a node with its descendants |
| `invalidate(attribute)` | Makes an attribute stale at every node |
| `refresh(evaluate)` | Updates all values, and returns a `Change { node, attribute, before, after }` for each that differs from the last refresh |
| `value(node, attribute, evaluate)` | Updates all values and returns one. The next `refresh` still lists the changes |
| `get(node, attribute)` | Reads a value without an evaluator, and fails with `Stale` unless `is_current()` |
| `root()`, `size()`, `has(node)`, `data(node)`, `parent(node)`, `children(node)` | Read the tree |

A call fails with `:no_such_node` for a removed node. An edit can also fail with `:inside_itself`,
`:beside_root` or `:removing_root`. If the evaluator fails, so does the call that it was passed to,
and the next one carries on from there. Use a node only with its own tree or a copy of that, since
in another tree it may name a different node.

## Speed
A refresh takes time for the values that it recomputes, and at most for the paths from the root down
to them. After a single `set`, it usually goes up only as far as values change. It doesn't look at
other siblings or subtrees, unless an attribute reads them. Siblings are stored side by side, so an
insert, a move or a removal shifts up to 64 of them. A move also takes time for the depth of its
destination, but not for the size of the subtree. Nothing is recursive, so a tree can be as deep as
memory allows.

bench/layout.stet lays out a document of 500,000 nodes with seven attributes, and refreshes it after
each of 325,000 edits. With 25 million changes read, that measured 0.6 to 0.8 s and 175 MB in all.
The first refresh took about 45 ms, and a keystroke with its refresh under 1 µs.

On a million nodes with three attributes, bench/main.stet measured about 0.1 s for the first refresh,
or 0.2 s in a chain. An insert and its refresh took 2 µs with eight children to a node, 2 to 8 ms
with a million siblings to add up, and 25 ms in a chain a million deep.

## What's proved, and what's tested
Proved, for trees of Ints:
- `get` gives a value exactly when the node exists and the tree is current. It isn't current after
  an insert, a set, a move, an `invalidate` or a refresh that failed, and it is after a refresh that
  succeeded.
- A refused edit changes nothing. Which inserts, moves and removals are refused is only tested.
- A move never makes a node its own ancestor, going by `parent`. That `children` agrees with `parent`
  is only tested.
- The node that you pass to `remove` is gone, and no later edit brings it back.
- The attributes are split into visits to a node so that each visit comes after what it reads of the
  parent and the previous sibling, and before the parent reads its results. Ordering the attributes
  and making those visits are only tested.

Checked on every call: an evaluator reads only what was declared, and a refresh that succeeds has
visited every node that it queued. That it computes all of their stale values is only tested.

Only tested, on random attributes and edits, against a plain tree that evaluates everything afresh:
- Every value read equals a fresh evaluation, so a moved subtree keeps nothing stale.
- An attribute is computed at most once per refresh, after its inputs, and only if one has changed.
- A refresh lists exactly the values that changed, even after the evaluator has failed.

Which attributes are refused as circular is tested against the dependencies in real trees.
