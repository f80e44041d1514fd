# Notes

## Open questions
1. May a flush cut leave a strip to print, if its face is within about 0.01° of level without being
   level, and the middle of a layer runs through that face? There the film that keeps seams closed
   (rule 14) can be a line wide. `box 30 30 1  turn x 0.0001 move 0 0 1 subtract { box 10 10 1.201
   box 10 10 1.201 }` gets such a strip in layer 11. It's left so, as rule 14 comes first.

## Rules that must always hold
1. Pruning never changes my part. Within its region, a pruned tree calls every sampled point inside
   or outside exactly as the whole tree would.
2. Every skip length lands precisely at the end of its subtree, after any rewrite.
3. A malformed model file is refused, and never crashes the tool or gets sliced.
4. A part with tens of thousands of solids slices into several hundred layers in seconds, reusing a
   few buffers and allocating nothing per node. "In seconds" doesn't cover thousands of heavily
   overlapping solids. The G-code is the same on any number of cores. With supports, the large
   sample parts take seconds too, and under 200 MB on four cores.
5. Apart from support and the skirt, the nozzle extrudes only over my part's samples, in gaps too.
   It's never told to leave the printer's space or to drive into what it has printed.
6. A command that fails leaves my files as they were.
7. `print` accepts every job that `slice` writes.
8. Support is laid only where there's room, so it never fuses to my part. The middle of a line is
   within the part's bounds, more than 0.6 mm from the part in its own layer, and more than 0.3 mm
   from it in the layers just above and below. With `bed`, that holds in every layer beneath too.
9. Support never starts in midair. Each line rests, at least in part, on the bed or on support in the
   layer below, or, with `all`, comes within 1 mm of the part in any direction.
10. My part's own moves are exactly the same with supports as without.
11. If I ask for supports and get no warning, every overhang with room for 0.3 mm all round has a
    roof under it. A line of roof passes within 0.25 mm of each such place, whichever way the
    overhang runs.
12. The skirt never touches my part or its support.
13. With its skirt taken out, a job is exactly the one that I'd get without the option.
14. Pieces whose faces meet exactly in the script are one solid, in both `slice` and `layer`. That
    holds at any angle, and whether the faces are flat or curved.
15. If I get no warning, over 95% of my part is thick enough to print, and no piece starts in midair.
16. The bounds leave out none of my part.

## Other rules
These are the ones that neither SPEC.md nor README.md gives.

### Scripts and files
- One byte-order mark at the very start of a script is skipped, and takes no column in messages.
- A box that's square to the axes has its low faces and not its high ones. Turns that add up to
  quarter turns leave it square.
- No command writes over its own input, even one that's redirected to standard input.
- If standard output can't be written, the exit code is 2. But `slice` has saved its G-code by then,
  so it only warns. `print` gives its summary before it draws its picture.

### Placing and sampling the part
- `slice` stands the part on its lowest layer that has anything to print, and refuses a part that has
  none.
- Bounds that aren't exact are usually within half a millimeter of the part.
- When `slice` refuses bounds that don't fit, it gives their size in x, y and z. It's their height in
  whole layers that has to fit, so 250 mm is refused in layers of 0.15 mm. To `layer`, bounds fit if
  they would at some layer height.
- A layer is sampled at the middle of its height, so a feature that's thinner than a layer, or a slit
  that's narrower than 0.05 mm, may be missed.
- What's too thin to print counts toward the bounds, which place the part, its layers and its lines
  of infill. It doesn't count as the part for the skin, for supports or for pieces in midair.
- To `layer`, a square holds something thick enough to print if one of the samples that `slice` would
  take at that height is in it, and isn't too thin.

### Walls, gaps and infill
- Each wall is a closed loop, so where a part is less than two lines wide, its sides overlap.
- A gap's stroke goes down its middle, in every layer and at any infill. Strokes come after the
  walls, and before the infill. With `--walls 1` there are none.
- A gap that's under 1 mm long may stay empty. A stroke that would cover under 0.05 mm² is left out,
  and none is more than 0.5 mm wide. Where the next wall only just fits, as a row of dots, strokes go
  over it and add what it doesn't lay.
- Infill runs along x and y in alternate layers. A stretch of under 0.2 mm is left out.

### Support
- Distances from the part are measured sideways from its whole cross-section, and are good to within
  a sample.
- An overhang is held if there's room directly under it, two layers down, and there's no room below
  layer 1. A held place needs a roof if there's room for 0.3 mm all round it, less a sample.
- A roof reaches 2.25 to 2.55 mm beyond a held overhang, wherever there's room. Its lines run along
  y, 0.4 mm apart.
- Pillars are lines along x, and one of their usual rows goes through the sample at the middle of the
  bounds. They go down until they first have no room, and any roof on the way replaces them.
- There's only an extra pillar where the usual rows leave a place without the roof that it needs.
  It's a multiple of 0.4 mm from them, near the middle of the stretch that's needed, and reaches 1 mm
  to each side within the roof.
- A line of support is a whole line wide, and runs between the middles of two samples. It's left out
  if it's under 0.15 mm long, or would rest on nothing, however near the part it is. It rests on a
  line that it overlaps by 0.05 mm each way, and on the bed or the part wherever the layer below has
  no room.
- A layer's support comes before the part, with its roofs last. It's no cover for the skin.

### The skirt
- The outermost loop is laid first. Each starts and ends at its corner of least x and y, and goes
  counterclockwise in four moves, with a wall's width and speed. Its distance from the bounds is good
  to within a sample.
- A loop fits if the middle of its line is on the bed all the way round, even at the very edge. If
  none fits, the skirt's marks are left out too.

### What the warnings count
- A layer between printed ones that has none of the part is warned of, even if it has support.
- The share that's too thin to print is of the part's samples in all its layers, even those below
  the first that's printed or above the last. It's rounded down.
- Areas of a layer that only touch at a corner are two pieces, and no piece in layer 1 is in midair.
- The warning of overhangs counts the layers with one that `all` would hold and my choice doesn't, or
  with a place that needs a roof and gets none.
- A layer counts once in a warning, however many faults it has, and may count in the others too.

### The simulated printer
- It knows G0, G1, G21, G28, G90, M83, M84, M104, M109, M140 and M190, and has no retraction. Its
  times leave out heating and acceleration.
- It refuses a job that prints nothing, or extrudes on its way down. At the end, the nozzle is hot if
  its heater was last set to 170 °C or more, and the bed is heated if it was last set above 0.
- After M84 the motors are off until the next G28. G28 is refused once anything is printed, so a job
  can't go on after an M84 in its middle.
- Moving with the motors off, extruding before M83 and ending with the bed heated are only reported
  if there's no other fault in the same place. At the end, that includes printing nothing.
- A mark of support is a whole line, apart from ASCII white space at either end. A repeated or stray
  one is no fault, and support that's never ended lasts to the end of the job.
- With `-o`, `print` reads the job twice, so it refuses a pipe.
