# Notes

## Open questions
None.

## Rules that must always hold
1. Pruning never changes my part. Within its region, a pruned tree calls every sampled point inside
   or outside exactly as the whole tree would.
2. Every skip length lands precisely at the end of its subtree, after any rewrite.
3. A malformed model file is refused, and never crashes the tool or gets sliced.
4. A part with tens of thousands of solids slices into several hundred layers in seconds, reusing a
   few buffers and allocating nothing per node.
5. The nozzle extrudes only over my part's samples, and is never told to leave the printer's space
   or to drive into what it has printed.
6. A command that fails leaves my files as they were.

## Other rules
- A box has its low faces and not its high ones, so boxes that meet leave no crack.
- A layer is sampled at the middle of its height, so a feature that's thinner than a layer, or a slit
  that's narrower than 0.05 mm, may be missed.
- `slice` centers the part on the bed, and stands it on its lowest layer that has anything to print.
- `slice` refuses a part with nothing to print, and warns of empty layers between printed ones.
- A part's bounds may be larger than the part, where it's cut by a curved or slanted surface. `info`
  prints those bounds, and `slice` refuses a part whose bounds don't fit the printer.
- Each wall is a closed loop, so where a part is less than two lines wide, its sides overlap.
- Infill runs along x and y in alternate layers. A stretch of under 0.2 mm is left out.
- No command writes over its own input.
- The printer knows G0, G1, G21, G28, G90, M83, M84, M104, M109, M140 and M190, and has no
  retraction. Its times leave out heating and acceleration.
- `print` refuses a job that prints nothing, or that ends with the nozzle hot. With `-o` it reads the
  job twice, so that can't be a pipe.
