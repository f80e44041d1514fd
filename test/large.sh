#!/bin/sh
# Runs the built program, $PROGRAM, on the largest parts. The time limits leave room for a slow,
# busy machine: each command takes a few seconds at most on an idle one.
set -eu

"$PROGRAM" sample lattice | "$PROGRAM" build - -o lattice.fts
"$PROGRAM" info lattice.fts | grep -q '^48,001 solids'
timeout 45 "$PROGRAM" slice lattice.fts -o lattice.gcode | grep -qx 'sliced 404 layers'
timeout 45 "$PROGRAM" print lattice.gcode | grep -q '^printed 404 layers'
timeout 45 "$PROGRAM" view lattice.fts -o lattice.png
timeout 45 "$PROGRAM" layer lattice.fts -z 1.3 --columns 1000 > out
test "$(wc -l < out)" = 500

# No overhang is warned of, but eight specks at the dome's surface have no room for a roof. With its
# support taken out, the job is the one that has none.
timeout 45 "$PROGRAM" slice lattice.fts -o held.gcode --supports all > out 2>&1
test "$(cat out)" = 'sliced 404 layers
flatslice: warning: 1 layer has pieces in midair, starting at layer 273'
timeout 45 "$PROGRAM" print held.gcode | grep -q '^supports take'
sed '/^; support$/,/^; end support$/d' held.gcode | cmp - lattice.gcode

# Nor does a skirt change the rest of the job, even one that goes along the edges of the bed.
timeout 45 "$PROGRAM" slice lattice.fts -o primed.gcode --supports all --skirt 10 > /dev/null
sed '/^; skirt$/,/^; end skirt$/d' primed.gcode | cmp - held.gcode
echo 'box 236.8 236.8 250' | "$PROGRAM" build - -o block.fts
timeout 45 "$PROGRAM" slice block.fts -o block.gcode > /dev/null
timeout 45 "$PROGRAM" slice block.fts -o primed.gcode --skirt 10 > out 2>&1
test "$(cat out)" = 'sliced 1,250 layers'
grep -q '^G1 X250.000 Y250.000' primed.gcode
sed '/^; skirt$/,/^; end skirt$/d' primed.gcode | cmp - block.gcode
timeout 45 "$PROGRAM" print primed.gcode | grep -q '^printed 1,250 layers'

# Fins that cross the whole bed, and lean so that no layer repeats, are gaps all the way. Their
# volume is 249 by 1.15 by 10 mm, 170 times.
echo 'intersect { box 249 249 10  turn y 3 move -118 0 0 row 170 1.4 0 0 box 1.15 260 30 }' \
  | "$PROGRAM" build - -o fins.fts
timeout 45 "$PROGRAM" slice fins.fts -o fins.gcode | grep -qx 'sliced 50 layers'
timeout 45 "$PROGRAM" print fins.gcode | grep -q '(48[0-9]\.[0-9]* cm³)$'

# The most boxes that get exact bounds. They make 35,000 cubes, and two cuts meet to take all but a
# sliver of the lowest.
"$PROGRAM" build - -o cubes.fts <<END
subtract { intersect { move -96 0 0 row 32 6 0 0 box 3 200 200  move 0 -96 0 row 33 0 6 0 box 200 3
200  move 0 0 -96 row 33 0 0 6 box 200 200 3 }  move -100 0 3 row 2 200 0 0 box 200 200 200 }
END
timeout 45 "$PROGRAM" info cubes.fts | grep -q 'z -97.5 to -97 mm$'

# The deepest tree that a script can make has to fit on the stack. Every level has a surface in the
# same tile, so pruning can't make it shallower.
awk 'BEGIN {
  print "sphere 1"
  for (i = 0; i < 998; i++) print (i % 2 ? "add" : "intersect"), "{ sphere 1"
  print "sphere 1"
  for (i = 0; i < 998; i++) print "}"
}' | "$PROGRAM" build - -o deep.fts
"$PROGRAM" info deep.fts | grep -q ' 1,\?000 levels'
"$PROGRAM" slice deep.fts -o deep.gcode | grep -qx 'sliced 10 layers'

# With more layers than a slab has, it has to fit on the other cores' stacks too.
STET_CORES=3 "$PROGRAM" slice deep.fts -o deep.gcode --layer-height 0.05 \
  | grep -qx 'sliced 38 layers'
