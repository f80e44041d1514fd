# Reviews

## 2027-01-07, a second look
Two bugs in what `slice` does, both where two cuts meet exactly. The two bugs of the review below
are still there, as no code has changed.

### Bugs
1. **A mitered frame is printed in two pieces, with no warning.** Slice this with no options:

       ring 4 subtract {
         move 0 25 0 box 60 10 4
         turn z 45 move 0 -50 0 box 100 100 10
         turn z -45 move 0 -50 0 box 100 100 10
       }

   It's four bars whose ends are cut to meet, so it should be one solid frame, the same as
   `subtract { box 60 60 4  box 40 40 6 }`. The script has no slit, and NOTES.md says that boxes that
   meet leave no crack. With the miters made by `intersect`, the G-code is that frame's, byte for byte.

   Instead, each of the 20 layers has two separate L shapes, with their own walls. No line of plastic
   crosses the diagonal X = Y, and the lines on its two sides are 0.46 mm apart, though they're 0.4 mm
   wide. `layer -z 0 --columns 40` shows the crack.

   `ring 2 subtract { box 40 40 4  turn z 45 move 0 50 0 box 100 100 10 }` should be `box 40 40 4`,
   and is split in the same way. With 30 in place of 45, it has nine pinholes along the seam in every
   layer, each with two walls around it.
2. **A staircase of 50 mm is refused as 300 mm tall.** Slice
   `subtract { box 48 20 300  move -20 0 60 row 5 10 0 10 box 10 40 400 }`. Its five steps reach from
   z = -150 to -100, so it should take 250 layers, as it does when the cuts are 11 wide and overlap.
   README.md only warns of loose bounds at a slanted or curved surface, and says to let a cut
   overshoot. Here every face is square to the axes, and the cuts overshoot the block.

   `info` gives z as -150 to 150, and `slice` exits with 1, saying that it doesn't fit. With cuts that
   are 10.2 wide, the bounds are still 119 mm too tall.

   Where such bounds do fit, they misplace the part and its skirt.
   `subtract { box 240 20 5  move 100 -8 0 box 300 20 10  move 120 12 0 box 300 20 10 }` is 90 mm long,
   but is put at the left of the bed, and `--skirt 10` leaves out four loops for lack of room.

### Known gaps that could hurt, for the owner to decide
These add to the five below. Neither gets any message.

1. **The thinnest pins get a fifth of their plastic.** README.md says that 0.45 mm is sure to be
   printed. `box 0.45 0.45 10` is, but as 0.1 mm of line in each layer, which is 20% of its volume.
   `cylinder 0.24 10` gets 22%, and `box 0.5 0.5 10` gets 64%. Pins of 0.8 to 1.2 mm get over 90%.
2. **In thin layers, a roof almost touches what it holds,** since the space between them is one layer
   at any layer height. Slice `box 4 4 4  move 0 0 2.5 box 20 20 1` with `--layer-height 0.05` and
   `--supports bed`. The roof is 0.05 mm under the table's top, which may be too close to snap off.

### What was tried
- Pieces that meet, made by `add`, `subtract` and `intersect`: miters, halves, and plugs in holes.
- The bounds of lenses, arcs, a pyramid, a hexagon, and parts that take several cuts to shape.
- 1,047 random parts, each with all three kinds of support, and with options at their limits. No move
  was empty or over 0.5 mm wide, no line of support was too short, and the counts of layers agreed.
  Support never added to the layers that were warned of. `view`, `layer` and `print -o` never failed.
- Pins of 0.45 to 1.2 mm, walls of 0.45 to 0.5 mm at a slant, and round walls and holes of 2 to
  240 mm, which were within 0.05 mm of true.
- The speed of `slice`, `view` and `layer` on 15 new parts of up to 47,000 solids, such as threads,
  chain mail and bristles. The slowest slice took 9 s. `print -o` took 16 s for a solid block of
  200 by 200 by 100 mm in 2,000 layers. With supports, the large samples stayed under 90 MB, even in
  layers of 0.05 mm or with 20 walls.
- Odd text in scripts and G-code, wrong options and paths, and odd values of `STET_CORES`.

## 2027-01-07, after the skirt
Two small bugs, and none in `slice`.

### Bugs
1. **`layer` draws nothing for an ordinary enclosure.** Build
   `subtract { box 200 150 80  move 0 0 2 box 197.6 147.6 80 }`, an open box with walls of 1.2 mm,
   and run `layer box.fts -z 0`. It should draw a rectangle, or at least say that it can't: `slice`
   prints those walls, and a lone wall of 1 mm (`box 200 1 20`) is drawn. It prints 27 empty lines
   and succeeds, exactly as for `-z 500`, where there's only air. `--columns 200` shows the walls.
   Neither README.md nor NOTES.md warns of this.
2. **`print` reads an E with no space before it as an exponent.** Take the job `M83`, `G28`,
   `G0 Z0.2`, `G1 X20E1`, `M109 S205`, `G1 Y100 E4`, `M104 S0`, with one on each line. It should stop
   at line 4. In G-code that's `G1 X20 E1`, which is refused for extruding cold, and if the printer
   needs the space, it's an instruction that it doesn't know. `print` accepts the job, and leaves
   that line's plastic out. Likewise, `G1 X10E2` is refused for leaving the printer's space. `slice`
   never writes such a line.

### Known gaps that could hurt, for the owner to decide
README.md or NOTES.md allows each of these. Only the last gets any message.

1. **Most of a part can be left out as too thin.** The cup
   `subtract { cylinder 20 60  move 0 0 2 cylinder 19.6 60 }` has a wall of one line, 0.4 mm. It's
   sliced as its floor alone, 10 layers of 300.
2. **Thin layers hide steep overhangs,** since an overhang is 0.3 mm a layer at any layer height.
   `cone 2 51 9` leans out by 80°. In layers of 0.2 mm, 43 are warned of. With `--layer-height 0.05`
   there's no warning, and `--supports all` lays no support.
3. **A whole piece can start in midair,** where there's no room for support, even with
   `--supports all`. In `box 10 10 10  move 30 0 0.1 box 10 10 9.8`, the second block starts in layer
   2, over the bare bed. In `box 20 20 4  move 0 0 4.8 box 20 20 4  move 15 0 2.4 box 4 4 8.8` with
   `--layer-height 0.4`, the upper plate starts 0.8 mm above the lower, and touches nothing.
4. **A narrow gap inside the last wall is left to the infill,** which may miss it.
   `box 100 1.75 20` with `--infill 100` is two walls with nothing between them, even on top, and
   takes 3.20 cm³ of its 3.50. `box 100 0.95 20` with `--walls 1 --infill 100` takes 1.60 of 1.90.
5. **A flush cut can get a small part refused.**
   `subtract { cylinder 10 400  move 0 0 50 cylinder 10 300 }` is 100 mm tall, but its bounds are 400.

### What was tried
- The skirt: the ticket's first case, wrong values, and bounds at and a micrometer to each side of
  236.8 and 244 mm, and at 250 mm.
- 768 random scripts with random options. Each job was checked against a separate evaluator for
  lines off the part, holes in the skin, volume, support that fuses or floats, and unheld overhangs.
  Each was also the same with a skirt taken out and on more cores, and `print` accepted it.
- 28,000 more models, either enlarged to the size of the bed, or given wild numbers or a wrong byte
  under a good checksum. There was no panic, hang or difference between cores.
- 15,000 thin walls and tubes, with gaps of 0.15 to 0.4 mm. The worst was 6.6% short of plastic.
- Trees of 999 levels, parts of a micrometer and of 16 m, and up to a million solids. The slowest
  slice took 20 s, for 20,000 concentric tori in 1,201 layers.
- Files that are cut short, doubled, linked to the input or piped, a write that fails, a slice that's
  killed, and two slices to one file at once. No file was lost or mixed.
