#!/bin/sh
# Runs jobs through the built program with a wide tool, and with a narrow one that cuts as wide a
# groove. The wide one mustn't take much longer. A fine second tool makes the cells small.
set -eu

# Checks job.nc with the tool in $1, expects the report in $2, and prints the processor's time in
# hundredths of a second.
cost() (
  "$PROGRAM" job.nc --board "$board" --hold 0,0,600x400 --tool "1,$1" --tool 2,flat,0.03125in > "$1.out"
  times > "$1.times"
  echo "$2" | diff - "$1.out" >&2
  awk -F '[ms ]+' 'NR == 2 { printf "%d\n", 100 * (60 * $1 + $2) }' "$1.times"
)

# Expects the report in $3 from both the wide tool in $1 and the narrow one in $2. They run side by
# side, but a busy machine can still slow one of them to half speed.
compare() {
  cost "$1" "$3" > wide &
  cost "$2" "$3" > narrow
  wait $!
  echo "$1 took $(cat wide), and $2 took $(cat narrow)"
  [ "$(cat wide)" -le $((3 * $(cat narrow) + 50)) ]
}

# Goes down to the depth in $1, and then makes the relative moves in $3 as many times as $2 says.
repeat() {
  awk -v depth="$1" -v count="$2" -v moves="$3" 'BEGIN {
    print "G0 X50 Y50\nG1 Z-" depth "\nG91"
    while (count--) print moves
  }' > job.nc
}

# Arcs, long slanting lines, a shallow ball, and a point that's right through the board.
board=200x200x2
repeat 1.5 60 'G2 I10\nG1 X1'
compare v60,80 v60,2 'No problems in 122 moves.'
repeat 1.5 1000 'X60 Y60\nX-59.95 Y-60'
compare v90,80 v90,3 'No problems in 2,002 moves.'
repeat 0.2 60 'G2 I10\nG1 X1'
compare ball,26 v170,5 'No problems in 122 moves.'
repeat 2 5000 'X0.01 Y0.02'
compare v90,80 v90,4 'No problems in 5,002 moves.'

# This sign's 448 small circles are at most 3 mm deep.
board=600x400x18
awk 'BEGIN {
  for (circle = 0; circle < 448; circle++) {
    x = 40 + circle % 28 * 19
    y = 30 + int(circle / 28) * 19
    printf "G0 Z5\nX%d Y%d\nG1\n", x + 7, y
    for (step = 0; step <= 440; step++) {
      a = step / 70
      printf "X%.3f Y%.3f Z%.3f\n", x + 7 * cos(a), y + 7 * sin(a), -0.5 - 2.5 * sin(a) ^ 2
    }
  }

  print "G0 Z5\nT2 M6\nX20 Y10\nG1 Z-0.5\nX580"
}' > job.nc

compare v90,1.25in v90,7 'No problems in 198,468 moves.'
