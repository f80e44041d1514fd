#!/bin/sh
# Gives the built program, $PROGRAM, the redirections and pipes that a simulated machine lacks.
set -eu

# Takes an exit code, and then the arguments.
exits_with() {
  wanted=$1
  shift
  code=0
  timeout 45 "$PROGRAM" "$@" 2> err || code=$?
  test "$code" = "$wanted" || { echo "$*: exited with $code, and not $wanted" >&2; exit 1; }
}

echo 'box 4 4 1' > box.txt
exits_with 0 build - -o box.fts < box.txt

# A script is still the input when it's redirected, even if part of it has been read already.
printf '# A box.\nbox 4 4 1\n' > own.txt
cp own.txt copy.txt
exits_with 1 build - -o own.txt < own.txt
grep -q 'would replace the input' err
{ read -r _comment; exits_with 1 build - -o own.txt; } < own.txt
cmp own.txt copy.txt

# Standard output is a file that can't be written. A command either fails and keeps the old output
# file, or succeeds.
if [ -c /dev/full ]; then
  exits_with 0 slice box.fts -o box.gcode > /dev/full
  grep -q 'warning: "standard output"' err
  echo old > old.png
  exits_with 2 print box.gcode -o old.png > /dev/full
  test "$(cat old.png)" = old
  for command in 'sample gear' 'info box.fts' 'layer box.fts -z 0' 'print box.gcode'; do
    exits_with 2 $command > /dev/full
  done
fi

# A job can come down a named pipe, unless it has to be read again for a picture.
exits_with 0 slice box.fts -o box.gcode > /dev/null
mkfifo pipe
timeout 45 cp box.gcode pipe &
exits_with 0 print pipe > /dev/null
wait
timeout 45 cp box.gcode pipe &
exits_with 1 print pipe -o piped.png
grep -q "can't be read twice" err
timeout 45 cmp pipe box.gcode
wait
