# treeflow
Keeps values current as they flow down and up an editable tree. SPEC.md describes it.
