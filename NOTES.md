# Notes

## Open questions
None.

## Rules that must always hold
1. Pruning never changes my part. Within its region, a pruned tree calls every sampled point inside
   or outside exactly as the whole tree would.
2. Every skip length lands precisely at the end of its subtree, after any rewrite.
3. A malformed model file is refused, and never crashes the tool or gets sliced.
4. A part with tens of thousands of solids slices into several hundred layers in seconds, reusing a
   few buffers and allocating nothing per node. "In seconds" doesn't cover thousands of heavily
   overlapping solids. The G-code is the same on any number of cores.
5. The nozzle extrudes only over my part's samples, in gaps too, and is never told to leave the
   printer's space or to drive into what it has printed.
6. A command that fails leaves my files as they were.
7. `print` accepts every job that `slice` writes.

## Other rules
- One byte-order mark at the very start of a script is skipped, and takes no column in messages.
- A box has its low faces and not its high ones, so boxes that meet leave no crack.
- A layer is sampled at the middle of its height, so a feature that's thinner than a layer, or a slit
  that's narrower than 0.05 mm, may be missed.
- `slice` centers the part's bounds on the bed, and stands it on its lowest layer that has anything
  to print.
- `slice` refuses a part with nothing to print, and warns of empty layers between printed ones.
- A part's bounds are usually within half a millimeter of it. `slice` refuses a part whose bounds
  don't fit the printer, and gives their size in x, y and z. It's their height in whole layers that
  has to fit, so 250 mm is refused in layers of 0.15 mm.
- Each wall is a closed loop, so where a part is less than two lines wide, its sides overlap.
- A gap that's too narrow for the next wall that was asked for gets a stroke down its middle, with
  the plastic for its width, in every layer and at any infill. Strokes come after the walls, and
  before the infill. A gap that's under 0.15 mm wide or under 1 mm long may stay empty.
- A stroke that would cover under 0.05 mm² is left out, and none is more than 0.5 mm wide. Where the
  next wall only just fits, as a row of dots, strokes go over it and add what it doesn't lay.
- What's inside the last wall that was asked for is left to the infill and the skin, however narrow
  it is. So with `--walls 1` there are no strokes.
- What's too thin to print is no cover, so there's skin above and below it as if it weren't there.
  It still counts toward the bounds, which place the part, its layers and its lines of infill.
- Infill runs along x and y in alternate layers. A stretch of under 0.2 mm is left out.
- No command writes over its own input, even one that's redirected to standard input.
- If standard output can't be written, the exit code is 2. But `slice` has saved its G-code by then,
  so it only warns. `print` gives its summary before it draws its picture.
- The printer knows G0, G1, G21, G28, G90, M83, M84, M104, M109, M140 and M190, and has no
  retraction. Its times leave out heating and acceleration.
- `print` refuses a job that prints nothing, extrudes on its way down, or ends with the nozzle's
  heater set to 170 °C or more. With `-o` it reads the job twice, so it refuses a pipe.
- `print` also refuses a move after M84 until the next G28, extruding before any M83, and a job that
  ends with the bed last set above 0. Any other fault in the same place is reported instead, and at
  the end that includes printing nothing. G28 is still refused once anything is printed, so a job
  can't go on after an M84 in its middle.
