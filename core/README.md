# How the parts fit
This page is for someone who changes the package. Its users only need the README above this folder.

A `Tree` (tree.stet) accepts or refuses a call, and its `Engine` does the work: edits and refreshes
in engine.stet, and asks in asking.stet.

| Job | Files |
|-|-|
| Check the attributes, number them in evaluation order and plan a walk | schema, order, plan, stages, rules |
| Keep the tree's shape and its values | nodes, shape, seating, ranks, values |
| Note edits, and log changes | edits, changes |
| Find stale values by a walk, if there has been no ask | agenda, marks, prefetching |
| Record the values that asks leave owed | backlog, following, debts |
| Find the owed values that a goal needs | search, guide, running |
| Know what a search can skip | doubts, exploring, spans, patterns, attribute_sets |

proofs/ has the lemmas and most of the terms that claims use. Nothing in the last row is proved. A
mistake there can make an ask slow or leave its answer stale, which is what tests/random_asks.tests
and tests/asking_steps.tests look for.

## Where a stale value is
A value that has to be computed is in one of four places, all of them fields of the Engine. The tree
is current when they're all empty and the backlog is closed. A value that only reads a stale one
isn't anywhere yet. It becomes due or owed if that one comes out different.

| It's | In | From | Until |
|-|-|-|-|
| *noted* | `edits` or `invalidated` | an edit or an `invalidate` | the next refresh or ask, whose `prepare` makes it due |
| *due* | `agenda` | `prepare`, or a change to an input while the backlog is closed | the walk computes it, an edit leaves it over, or an ask makes it owed |
| *left over* | `left_over` | an edit or an `invalidate` that ends a paused walk, by `abandon` | the next `prepare` |
| *owed* | `backlog` | `owe_all_stale`, or a change to an input while the backlog is open | a search hands it out |

The agenda goes by seats, which edits shift, so it's quick but can't outlast an edit. It only holds
values between calls if an evaluator has failed while the backlog was closed.

The backlog goes by slots, so it lasts. An ask in a tree that isn't current opens it, and a refresh
that finishes closes it. While it's open, a refresh or an ask starts by making all that's stale
owed, and the agenda then has only the one value that's being computed. `value` works as a refresh
does.

## One ask
1. `Engine.owe_all_stale` makes the noted and left over values due, opens the backlog, and moves all
   that's due there. The first ask also makes the backlog's `Guide`, which lasts from then on.
2. Each owed value becomes a debt (debts.stet), and puts in doubt the values above it that need it
   (doubts.stet).
3. For each wanted value, a `Search` goes depth first through its inputs. The `Guide` says where
   those are, and uses the doubts to skip the values and the siblings that need nothing owed.
4. When all of a value's inputs are up to date, `Backlog.next` checks it off, and hands it out if
   it's owed.
5. `Engine.walk` computes it. If it has changed, its readers become owed, and the search goes on.

A refresh with an open backlog is the same search, for a made-up attribute of the root that's called
`everything` and needs all values.

## Words
| Word | Meaning |
|-|-|
| slot | A node's index for as long as it exists |
| seat | Where a node's values are. Siblings sit side by side, in *blocks* |
| visit, stage, step | A walk gives each node a fixed number of visits. Each is cut into stages of a few steps, and a step computes a value or goes down to the children |
| lane | Where a reader is, as seen from the value that it reads. What reads `:parent(a)` is in the `:children` lane of `a` |
| debt | The record that a value is owed |
| sweep | One debt for an attribute of all of a parent's children |
| heir | An attribute that reads the parent. Only an heir can be owed by a sweep |
| checked | Found since the last edit to be up to date, with all that it needs |
| in doubt | Possibly in need of an owed value. A value that surely isn't is *clear* |
| span | Some siblings that are side by side, with their subtrees. Each family is a balanced tree of spans, so that doubts can be carried past many siblings at once |
| pattern | Which values of a span need which others. Spans of a like shape share one |
| explored | Having a pattern of its own. Until then, a node is taken to have every need that it could have |
| running | Of an attribute, needing its own value at every earlier sibling, so that a search can go straight to any of them |
