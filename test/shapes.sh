#!/bin/sh
# Runs trees of a million nodes, including one that's that deep and one that's that wide.
set -e
stet build bench/shapes.stet -o tmp/shapes
tmp/shapes 1000000
