# Benches
Each bench checks its answers as it times them. The script of the same name in test/ builds and runs
it, as in `sh test/layout.sh`. These figures are from one machine, and are only a guide.

**layout.stet** lays out a document of 500,000 nodes with seven attributes, and refreshes it after
each of 325,000 edits. With 25 million changes read, that measured 0.6 to 0.8 s and 175 MB in all.
The first refresh took about 45 ms, and a keystroke with its refresh under 1 µs.

**shapes.stet** makes bushy, deep and wide trees of a million nodes with three attributes. The first
refresh took about 0.1 s, or 0.2 s in a chain. An insert and its refresh took 2 µs with eight
children to a node, 2 to 8 ms with a million siblings to add up, and 25 ms in a chain a million
deep.

**asking.stet** asks for one height in a new document of 500,000 nodes. That computes six values,
and measured 0.2 to 0.3 s, nearly all of it to note the inserts. A keystroke and an ask for the
total height then took about 10 µs. In a chain a million deep, asking for the deepest font took
0.8 s. Asking again after an edit took 0.1 s, for the path down to it.

**siblings/** makes keystrokes among 100,000 siblings, with seven sets of attributes. A keystroke
and its ask took 1 to 10 µs.

**selection.stet** reverses 100,000 siblings in one call. That measured about 10 ms, and the refresh
after it about 7 ms. A million took ten times as long.

**history.stet** measures memory. It keeps 30 lists of changes to a document of a million nodes,
within a limit of 1 GB.
