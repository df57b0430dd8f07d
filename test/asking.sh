#!/bin/sh
# Asks for values in a document of half a million nodes, and in a chain of a million.
set -e
stet build bench/asking.stet -o tmp/asking
tmp/asking
