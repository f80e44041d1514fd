#!/bin/sh
# Takes a small part through each command of the built program, $PROGRAM.
set -eu

echo 'subtract { cylinder 4 1  box 3 3 2 }' | "$PROGRAM" build - -o washer.fts
"$PROGRAM" info washer.fts | grep -q '^2 solids'

head -c 100 washer.fts > cut.fts
code=0
"$PROGRAM" info cut.fts 2> err || code=$?
test "$code" = 1
grep -q 'damaged' err
