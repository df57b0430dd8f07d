#!/bin/sh
# Runs trees of a million nodes, including one that's that deep and one that's that wide.
set -e
stet build bench/main.stet -o tmp/bench
tmp/bench 1000000
