#!/bin/sh
# Slices large parts with the built program, $PROGRAM. Each checksum is that of the G-code that one
# core writes, and should only change with the rules for what's printed.
set -eu

# Takes a script on standard input. Any words after the name and the checksum are options.
check() {
  name=$1 sum=$2
  shift 2
  "$PROGRAM" build - -o part.fts
  "$PROGRAM" slice part.fts -o part.gcode "$@" > /dev/null
  test "$(cksum < part.gcode)" = "$sum" || { echo "the G-code of the $name has changed"; exit 1; }
}

# The number of cores makes no difference.
for cores in 1 2 7; do
  "$PROGRAM" sample rook | (export STET_CORES=$cores; check rook '3984072308 1073125')
  "$PROGRAM" sample lattice | (export STET_CORES=$cores; check lattice '4130823386 52440811')
  "$PROGRAM" sample lattice \
    | (export STET_CORES=$cores; check 'supported lattice' '4011158278 62841161' --supports all)
  "$PROGRAM" sample foam \
    | (export STET_CORES=$cores; check 'supported foam' '2706337853 168850674' --supports bed)
done

"$PROGRAM" sample gear | check gear '2442972847 2829531'
"$PROGRAM" sample basket | check basket '3023382452 9038977'
"$PROGRAM" sample foam | check foam '4043402122 168706637'

check truss '1073065333 271447262' <<END
intersect { cylinder 60 100 move -60 -60 -48 row 12 0 0 8.5 row 25 0 5 0 row 25 5 0 0 ring 4
turn x 35 cylinder 0.6 11 }
END

check tube '2112676103 41474624' <<END
subtract { cylinder 60 120 cylinder 57 130 move 0 0 -58 row 100 0 0 1.17 ring 200 move 58.5 0 0
turn y 90 cylinder 0.4 8 }
END

check coil '4188866625 5637901' <<END
spiral 20000 0.1 0.004 move 30 0 0 sphere 5
END

check ring '1869924829 1595644' <<END
ring 20000 move 10 0 0 sphere 20
END

check enclosure '2591427902 8333890' <<END
subtract { box 200 150 80 move 0 0 2 box 194 144 80 move -80 0 0 row 20 8 0 0 box 3 160 50 move
0 -55 0 row 12 0 10 0 box 210 4 40 }
END

check block '1146904136 3339329' <<END
box 200 200 100
END

# The usual rows of pillars carry all of these roofs.
for supports in bed all; do
  echo 'box 12 40 10  move 0 0 6 box 15.8 40 2' \
    | check 'rail along y' '4183075355 227623' --supports $supports
  echo 'box 4 4 20  move 0 0 11 box 40 40 2' | check table '1285161607 238100' --supports $supports
done
