#!/bin/sh
# Carves a sign through the built program with a wide V, and with a narrow one that takes the same
# wood. A fine second tool makes the cells small. The wide V mustn't take much longer.
set -eu

# Checks job.nc with the V in $1, and prints the processor's time in hundredths of a second. Unlike
# the clock's, that hardly depends on what else the machine is doing.
cost() (
  "$PROGRAM" job.nc --board 600x400x18 --hold 0,0,600x400 --tool "1,$1" --tool 2,flat,0.03125in > out
  times > spent
  awk -F '[ms ]+' 'NR == 2 { printf "%d\n", 100 * (60 * $1 + $2) }' spent
)

# These 448 small circles are at most 3 mm deep.
awk 'BEGIN {
  for (circle = 0; circle < 448; circle++) {
    x = 40 + circle % 28 * 19
    y = 30 + int(circle / 28) * 19
    printf "G0 Z5\nX%d Y%d\nG1\n", x + 7, y
    for (step = 0; step <= 440; step++) {
      a = step / 70
      printf "X%.3f Y%.3f Z%.3f\n", x + 7 * cos(a), y + 7 * sin(a), -0.5 - 2.5 * sin(a) ^ 2
    }
  }

  print "G0 Z5\nT2 M6\nX20 Y10\nG1 Z-0.5\nX580"
}' > job.nc

narrow=$(cost v90,7)
echo 'No problems in 198,468 moves.' | diff - out
wide=$(cost v90,1.25in)
echo 'No problems in 198,468 moves.' | diff - out
echo "the narrow V took $narrow, and the wide one $wide"
[ "$wide" -le $((2 * narrow)) ]
