#!/bin/sh
# Moves selections of up to a million nodes, of large subtrees, and to a place a million deep.
set -e
stet build bench/selection.stet -o tmp/selection
tmp/selection
