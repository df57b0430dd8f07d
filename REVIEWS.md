# Reviews

## 2027-01-07, at 6441f76
One bug, which is of speed. No wrong value, wrong list of changes or panic turned up.

### What was tried
All of it was in optimized builds of callers that aren't committed.
- 1.35 million random sets of up to 40 attributes. Each that was accepted got about 200 edits,
  selections, asks and refreshes, whole or failed, against a model written for this review. It
  compared values, changes, refusals and the order of children, and checked that each computation
  had a reason, was needed and came once in a call.
- 22,245 sets that were refused as circular. Each has a real circle through the attribute named.
- A million inserts at one spot, then shuffled by one selection while their values were owed.
  200,000 inserts and removals in one spot, with an ask after each. 500,000 inserts with a `value`
  or an ask after each and no refresh. No attributes, and a thousand.
- The time of a keystroke and its ask or refresh among 10,000 siblings, for 4,000 random sets of
  attributes, with and without owed values, selections and parts of a refresh.

### Bug 1: an ask after a keystroke passes over all earlier siblings, though they owe nothing
**Input.** Paragraphs that are stacked, and wrapped to their parent's width:

```stet
type Attribute = width | top | bottom

fn inputs_of(attribute: Attribute) -> List<Input<Attribute>> {
  match attribute {
    :width => [:parent(:width)]
    :top => [:previous(:bottom)]
    :bottom => [:data, :parent(:width), :own(:top)]
  }
}

fn evaluate(attribute: Attribute, inputs: Inputs<Attribute, Int, Int>) -> Int {
  match attribute {
    :width => inputs.parent(:width) else 80
    :top => inputs.previous(:bottom) else 0
    :bottom => inputs.own(:top) + inputs.data().ceil_div(inputs.parent(:width) else 80)
  }
}

fn main() {
  var page = Tree<Attribute, Int, Int>.new(Attribute.all, inputs_of, 0)
  paragraphs = List.filled_by(100_000, _ => page.insert(:last_in(page.root()), 80))
  _ = page.refresh(evaluate)
  last = paragraphs[99_999]
  for typed in 1..=20_000 {
    page.set(last, 80 + typed)
    _ = page.ask([(last, :bottom)], evaluate)
  }
}
```

**The right answer.** The loop should take a fraction of a second, since each ask computes one
value, at a child of the root. README.md says that "a keystroke and its ask take time for what they
compute and for the paths from the root down to the edit and to the wanted values". None of its
three exceptions applies, since no earlier sibling owes anything and no parent's value changes.

**What it did.** The loop took 329 s, and the last ask gave the right value, 100,250. The same
keystrokes take 3 ms with a whole `refresh` after each, and 21 ms if each ask wants more:
`[(page.root(), :width), (last, :bottom)]`. The time grows with the siblings. In runs of 200, an ask
took 1 ms among 10,000 and 9 ms among 100,000.

Two other inputs show it too:
- `width` and `top` as above, `height` reads `[:data, :own(:width), :children(:bottom)]`, and
  `bottom` reads `[:own(:top), :own(:height)]`. The same loop took 330 s with the attributes listed
  as width, top, height, bottom, and 29 ms as width, height, top, bottom.
- A running total: `a` reads `[:data, :parent(:a)]`, and `b` reads `[:children(:a), :previous(:b)]`.
  A child of the root has 10,000 children, each with one of its own. After a refresh, setting the
  twelfth from last and asking for `b` of the tenth from last computes one value in 0.7 ms.

### Gaps for the owner to decide
README.md or NOTES.md names each of these, so they aren't counted as bugs.
1. **After an undo by copy, an old Node can name a different node.** Copy a tree, insert x, go back
   to the copy and insert y. Then `x == y`, and `remove(x)` removes y with no refusal. An editor
   that keeps its selection across an undo could edit or delete the wrong paragraph.
2. **Reordering a Map in a node's data leaves values stale.** With an attribute that joins the keys,
   setting `a, b` to `b, a` and refreshing lists no change. `data` then gives `b, a`, and `get`
   still gives "a,b". The owner has settled that equal means unchanged.
3. **Typing near the start while asking for a top near the end is far slower than refreshing.** With
   font, height and top on 500,000 siblings, a keystroke in the first that changes no value, and an
   ask for the last one's top, took 94 ms. With a refresh in place of the ask, it took 11 µs.
4. **Keystrokes between the parts of a refresh are slow until the first ask.** In a new document of
   500,000 nodes, a part of ten values and one keystroke took 69 ms each time.
