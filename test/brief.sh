#!/bin/sh
# Runs a million problems through the built program with --brief, as one run and then as a million.
set -eu

# Writes a million moves that are each too far into the bed, with $1 blank lines after each.
moves() {
  awk -v blanks="$1" 'BEGIN {
    for (line = 0; line < blanks; line++) gap = gap "\n"
    print "G0 X-20 Y0"
    for (move = 1; move <= 1000000; move++) {
      printf "G1 Y%d Z%d\n%s", move % 2, move == 500000 ? -15 : -12, gap
    }
  }'
}

shop='--board 100x60x10 --cutter 6 --hold 0,0,100x60 --brief'

code=0
moves 9 | "$PROGRAM" $shop > out || code=$?
[ "$code" = 1 ]
[ "$(wc -l < out)" -eq 2 ]
grep -q '^lines 2 to 9999992: cut into the bed .*: 5 mm below the board, .* (1,000,000 times)$' out
grep -qx '1,000,000 problems in 1,000,001 moves.' out

code=0
moves 10 | "$PROGRAM" $shop > out || code=$?
[ "$code" = 1 ]
[ "$(grep -c '^line [0-9]*: cut into the bed' out)" -eq 1000000 ]
grep -qx '1,000,000 problems in 1,000,001 moves.' out
