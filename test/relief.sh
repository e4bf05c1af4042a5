#!/bin/sh
# Runs a million-line relief through the built program: a 6 mm ball carves rolling hills over
# 400 x 400 mm, and then a flat cutter comes down fast into a hollow.
set -eu

awk 'BEGIN {
  print "G0 X20 Y20\nZ1\nG1"
  for (row = 0; row < 1000; row++) {
    for (step = 0; step < 1000; step++) {
      x = 20 + 0.4 * (row % 2 ? 999 - step : step)
      y = 20 + 0.4 * row
      printf "X%.3f Y%.3f Z%.3f\n", x, y, -3 + 2 * sin(x / 15) * cos(y / 20)
    }
  }

  # This hollow is 5 mm deep.
  print "G0 Z30\nT2 M6\nX164.934 Y125.664\nZ-4.9\nZ-5.5"
}' > relief.nc

code=0
"$PROGRAM" relief.nc --board 450x450x18 --hold 0,0,450x450 --tool 1,ball,6 --tool 2,flat,3 > out || code=$?
[ "$code" = 1 ]
grep -q '^line 1000008, tool 2: fast travel through wood .* Z-4\.9[89].*: up to 0\.5[012].* mm deep$' out
grep -qx '1 problem in 1,000,006 moves.' out
