#!/bin/sh
# Takes a small part through each command of the built program, $PROGRAM.
set -eu

echo 'subtract { cylinder 4 1  box 3 3 2 }' | "$PROGRAM" build - -o washer.fts
"$PROGRAM" info washer.fts | grep -q '^2 solids'
"$PROGRAM" layer washer.fts -z 0 | grep -q '█'
"$PROGRAM" view washer.fts -o washer.png
head -c 4 washer.png | grep -aq PNG
"$PROGRAM" slice washer.fts -o washer.gcode | grep -qx 'sliced 5 layers'
"$PROGRAM" print washer.gcode -o printed.png | grep -q '^printed 5 layers'
head -c 4 printed.png | grep -aq PNG

head -c 100 washer.fts > cut.fts
code=0
"$PROGRAM" info cut.fts 2> err || code=$?
test "$code" = 1
grep -q 'damaged' err
