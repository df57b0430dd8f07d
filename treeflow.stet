// Keeps values current as they flow down from parents and up from children in an editable tree.

pub module
