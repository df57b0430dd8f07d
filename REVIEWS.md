# Reviews
Bugs 1 and 2 and gaps 3, 5 and 6 have since been mended. The owner has settled gaps 1, 2 and 4.

## 2027-01-07, at 6441f76
One bug, which is of speed. No wrong value, wrong list of changes or panic turned up.

### What was tried
All of it was in optimized builds of callers that aren't committed.
- 1.35 million random sets of up to 40 attributes. Each that was accepted got about 200 edits,
  selections, asks and refreshes, whole or failed, against a model written for this review. It
  compared values, changes, refusals and the order of children, and checked that each computation
  had a reason, was needed and came once in a call.
- 22,245 sets that were refused as circular. Each has a real circle through the attribute named.
- A million inserts at one spot, then shuffled by one selection while their values were owed.
  200,000 inserts and removals in one spot, with an ask after each. 500,000 inserts with a `value`
  or an ask after each and no refresh. No attributes, and a thousand.
- The time of a keystroke and its ask or refresh among 10,000 siblings, for 4,000 random sets of
  attributes, with and without owed values, selections and parts of a refresh.

### Bug 1: an ask after a keystroke passes over all earlier siblings, though they owe nothing
**Input.** Paragraphs that are stacked, and wrapped to their parent's width:

```stet
type Attribute = width | top | bottom

fn inputs_of(attribute: Attribute) -> List<Input<Attribute>> {
  match attribute {
    :width => [:parent(:width)]
    :top => [:previous(:bottom)]
    :bottom => [:data, :parent(:width), :own(:top)]
  }
}

fn evaluate(attribute: Attribute, inputs: Inputs<Attribute, Int, Int>) -> Int {
  match attribute {
    :width => inputs.parent(:width) else 80
    :top => inputs.previous(:bottom) else 0
    :bottom => inputs.own(:top) + inputs.data().ceil_div(inputs.parent(:width) else 80)
  }
}

fn main() {
  var page = Tree<Attribute, Int, Int>.new(Attribute.all, inputs_of, 0)
  paragraphs = List.filled_by(100_000, _ => page.insert(:last_in(page.root()), 80))
  _ = page.refresh(evaluate)
  last = paragraphs[99_999]
  for typed in 1..=20_000 {
    page.set(last, 80 + typed)
    _ = page.ask([(last, :bottom)], evaluate)
  }
}
```

**The right answer.** The loop should take a fraction of a second, since each ask computes one
value, at a child of the root. README.md says that "a keystroke and its ask take time for what they
compute and for the paths from the root down to the edit and to the wanted values". None of its
three exceptions applies, since no earlier sibling owes anything and no parent's value changes.

**What it did.** The loop took 329 s, and the last ask gave the right value, 100,250. The same
keystrokes take 3 ms with a whole `refresh` after each, and 21 ms if each ask wants more:
`[(page.root(), :width), (last, :bottom)]`. The time grows with the siblings. In runs of 200, an ask
took 1 ms among 10,000 and 9 ms among 100,000.

Two other inputs show it too:
- `width` and `top` as above, `height` reads `[:data, :own(:width), :children(:bottom)]`, and
  `bottom` reads `[:own(:top), :own(:height)]`. The same loop took 330 s with the attributes listed
  as width, top, height, bottom, and 29 ms as width, height, top, bottom.
- A running total: `a` reads `[:data, :parent(:a)]`, and `b` reads `[:children(:a), :previous(:b)]`.
  A child of the root has 10,000 children, each with one of its own. After a refresh, setting the
  twelfth from last and asking for `b` of the tenth from last computes one value in 0.7 ms.

### Gaps for the owner to decide
README.md or NOTES.md names each of these, so they aren't counted as bugs.
1. **After an undo by copy, an old Node can name a different node.** Copy a tree, insert x, go back
   to the copy and insert y. Then `x == y`, and `remove(x)` removes y with no refusal. An editor
   that keeps its selection across an undo could edit or delete the wrong paragraph.
2. **Reordering a Map in a node's data leaves values stale.** With an attribute that joins the keys,
   setting `a, b` to `b, a` and refreshing lists no change. `data` then gives `b, a`, and `get`
   still gives "a,b". The owner has settled that equal means unchanged.
3. **Typing near the start while asking for a top near the end is far slower than refreshing.** With
   font, height and top on 500,000 siblings, a keystroke in the first that changes no value, and an
   ask for the last one's top, took 94 ms. With a refresh in place of the ask, it took 11 µs.
4. **Keystrokes between the parts of a refresh are slow until the first ask.** In a new document of
   500,000 nodes, a part of ten values and one keystroke took 69 ms each time.

## 2027-01-07, at f1070e8
A second review of the same code, which looked where the first hadn't. It found one more bug of
speed, and no wrong value or wrong list of changes. Bug 1 is still open.

### What was tried
All of it was in callers that aren't committed, apart from the project's own tests.
- 9,059 runs of random attributes on large trees, of up to 10,000 nodes, against a new model. Edits
  came in bursts of up to 700, values were Texts, and the tree was copied and restored between
  failed refreshes and asks. It compared values, changes and children, and checked that nothing was
  computed twice in a call.
- The time of a set, an insert or a move, with an ask, a refresh or a part of one after it, for up
  to 3,000 random sets of attributes. The trees were bushy, flat, two levels deep or a chain, and
  were current, new, invalidated or owed. Bushy trees and chains showed nothing slow. Wide families
  had hundreds of slow cases, all after an ask. Those that I followed up are Bug 2 and gap 6, and
  I didn't sort the rest into Bug 1 and the passes that README.md allows.
- The project's tests as JavaScript and as Wasm. They pass, though five can't run as Wasm.
- A release of an importer whose claims depend on a tree, with an attribute that holds a Text,
  optional values, a Map in the data and an evaluator that reads the clock. It passed in 4 minutes.
- Two to ten million rounds of a removal, an insert and a move in a small tree, with each way of
  asking and with none. Memory stayed within 13 MB. A tree that grew to a million nodes, with a
  `value` or an ask after each insert, took time in step with its size.
- Six kinds of circle of 400 attributes, each listed in three orders. The slowest `Tree.new` took
  2 s, where README.md measured up to 0.6 s.

### Bug 2: an ask for a parent's value passes over all of its children, though they owe nothing
Unlike in Bug 1, no attribute reads a sibling.

**Input.** A list of 100,000 items, and typing in the title that its own node holds:

```stet
type Attribute = font | content | height
data Block { font: Int? = none, letters: Int = 0 }

fn inputs_of(attribute: Attribute) -> List<Input<Attribute>> {
  match attribute {
    :font => [:data, :parent(:font)]
    :content => [:children(:height)]
    :height => [:own(:content), :children(:font)]
  }
}

fn evaluate(attribute: Attribute, inputs: Inputs<Attribute, Block, Int>) -> Int {
  match attribute {
    :font => inputs.data().font else inputs.parent(:font) else 10
    :content => inputs.children(:height).sum()
    :height => inputs.own(:content) + inputs.children(:font).sum()
  }
}

fn main() {
  var list = Tree<Attribute, Block, Int>.new(Attribute.all, inputs_of, Block {})
  root = list.root()
  for _ in 0..100_000 { _ = list.insert(:last_in(root), Block {}) }
  _ = list.refresh(evaluate)
  for letters in 1..=20_000 {
    list.set(root, Block { letters })
    _ = list.ask([(root, :height)], evaluate)
  }
}
```

**The right answer.** The loop should take a fraction of a second. Each ask computes one value, the
root's font, and both the edit and the wanted value are at the root. README.md says that "a
keystroke and its ask take time for what they compute and for the paths from the root down to the
edit and to the wanted values". None of its three exceptions applies, since no value changes and no
attribute reads a sibling.

**What it did.** The loop took 342 s in an optimized build. The height is right, at 1,000,000. The
same keystrokes take 2 ms with a whole `refresh` after each, and 14 ms if each ask wants more:
`[(root, :font), (root, :height)]`. In runs of 200, an ask took 3 ms among 10,000 children and 18 ms
among 100,000. Listing the attributes in reverse makes no difference.

Typing in a child shows it too. Let `lines` read `[:data]`, `wish` read `[:data, :children(:wish)]`,
`width` read `[:own(:wish), :parent(:width)]`, `content` read `[:children(:height)]` and `height`
read `[:own(:lines), :own(:content), :children(:width)]`. After a refresh, set the middle one of the
root's 100,000 children so that no value changes, and ask for the root's height. That computes two
values in 22 ms, and a refresh in its place takes 6 µs.

### More gaps for the owner to decide
README.md or NOTES.md names each of these, so they aren't counted as bugs.
5. **Keeping lists of changes can run a program out of memory.** A long list has room for all of the
   tree's values. In a document of a million nodes and three attributes, I kept the lists from
   changing one chapter's font, as a history might. Each had 50,048 changes, or about 1 MB, and held
   70 MB. Under a limit of 1 GB from `tasks.isolated`, 15 of them ended in "the work ran out of
   memory", with only 208 MB in use. As Wasm, a run that kept 100 ran out too. Keeping a `copy` of
   each works in both, and a native program with no such limit is unharmed. Only NOTES.md says this,
   and a user who reads README.md gets no warning.
6. **A total can be slow at every keystroke until the first refresh.** Let `number` read
   `[:previous(:number)]`, `label` read `[:parent(:number)]`, `lines` read `[:data]` and `total`
   read `[:own(:lines), :children(:label), :children(:total)]`. In a new document of 100,000
   siblings, a keystroke that changes no value and an ask for the root's total took 17 ms each time.
   After one refresh they took 30 µs. This is the last of README.md's three passes over siblings.
