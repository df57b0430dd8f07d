#!/bin/sh
# Runs the layout of a long document. The answers are those of the package before it was tuned.
set -e
stet build bench/layout.stet -o tmp/layout
test "$(tmp/layout 50)" = "501056 nodes, 25131297 changes, digest 104202794903998"
test "$(tmp/layout 50 tall)" = "501056 nodes, 53421145 changes, digest 1557517610462183"
