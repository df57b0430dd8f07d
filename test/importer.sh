#!/bin/sh
# Releases the README's example from a project of its own. That mustn't have to prove any of the
# package's claims, as it would if a pub function had a `proved require`.
set -e
work=$(mktemp -d)
trap 'rm -rf "$work"' EXIT
mkdir "$work/treeflow"
cp -R package.stet treeflow.stet core "$work/treeflow"
stet new "$work/app" tool empty
rm -f "$work/app/src/main.tests"
sed -n '/^```stet$/,/^```$/p' README.md | grep -v '^```' > "$work/app/src/main.stet"
cd "$work/app"
stet add ../treeflow trees/treeflow
stet release > release.log 2>&1 || { cat release.log; exit 1; }
if grep '^Proved' release.log; then exit 1; fi
test "$(out/main)" = "30
4 changes, and 60
30, and the heights can wait"
