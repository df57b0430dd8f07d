#!/bin/sh
# Asks after each of 20,000 keystrokes among 100,000 siblings, with several kinds of attributes.
set -e
stet build bench/siblings/main.stet -o tmp/siblings
tmp/siblings
