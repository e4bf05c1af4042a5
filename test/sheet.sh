#!/bin/sh
# Runs a full sheet of plywood through the built program, at the default cell size of 0.25 mm.
set -eu

# Writes a job that cuts 72 discs, each in six passes. The last pass leaves a tab, except on the
# disc whose number is $1.
discs() {
  awk -v untabbed="$1" 'BEGIN {
    for (disc = 0; disc < 72; disc++) {
      x = 120 + disc % 12 * 200
      y = 110 + int(disc / 12) * 200
      printf "G0 Z40\nX%d Y%d\nZ1\n", x + 80, y
      for (z = -3; z >= -15; z -= 3) printf "G1 Z%d\nG3 I-80\n", z
      if (disc == untabbed) print "G1 Z-18\nG3 I-80"
      else printf "G1 Z-18\nG3 X%d Y%d I-80\n", x + 64, y - 48
    }
  }'
}

shop='--board 2440x1220x18 --cutter 6 --max-bite 3 --clamp -20,100,35x40x20'

discs -1 | "$PROGRAM" $shop > out
echo 'No problems in 1,080 moves.' | diff - out

code=0
discs 13 | "$PROGRAM" $shop > out || code=$?
[ "$code" = 1 ]
grep -q '^line 210: piece cut loose .* from X243 Y233 to X397 Y387 is free while work goes on until line 1080$' out
grep -qx '1 problem in 1,080 moves.' out
