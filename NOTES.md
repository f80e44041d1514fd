# Notes

## Open questions
None.

## Rules that must always hold
1. Pruning never changes my part. Within its region, a pruned tree calls every sampled point inside
   or outside exactly as the whole tree would.
2. Every skip length lands precisely at the end of its subtree, after any rewrite.
3. A malformed model file is refused, and never crashes the tool or gets sliced.
4. A part with tens of thousands of solids slices into several hundred layers in seconds, reusing a
   few buffers and allocating nothing per node.
5. The printer puts plastic only where my part is, and is never told to leave its bed or to drive
   into what it has printed.
6. A command that fails leaves my files as they were.
