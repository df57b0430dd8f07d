#!/bin/sh
# Keeps 30 lists of changes to a document of a million nodes, in 1 GB.
set -e
stet build bench/history.stet -o tmp/history
test "$(tmp/history)" = "1000051 nodes, 30 lists of [56051] changes"
