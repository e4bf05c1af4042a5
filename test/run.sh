#!/bin/sh
# Tests the output and exit codes of the built program, $PROGRAM. It runs in an empty folder.
set -eu

# Runs a command, saves what it prints in the files out and err, and checks its exit code.
expect_exit() {
  expected_code=$1
  shift
  code=0
  "$@" > out 2> err || code=$?
  if [ "$code" != "$expected_code" ]; then
    echo "$*: expected exit code $expected_code, but got $code: $(cat err)"
    exit 1
  fi
}

expect_text() {
  grep -qF -- "$2" "$1" || { echo "expected '$2' in $1, but got: $(cat "$1")"; exit 1; }
}

shop='--board 100x60x10 --cutter 6 --clamp -10,20,20x20x12'

printf 'G0 X50 Y30\nG1 Z-2\nX80\n' > safe.nc
expect_exit 0 "$PROGRAM" safe.nc $shop
expect_text out 'No problems in 3 moves.'

printf 'G0 X50 Y30\nG1 Z-2\nX0\n' > strike.nc
expect_exit 1 "$PROGRAM" $shop < strike.nc
expect_text out 'line 3: clamp strike at X12.999 Y30 Z-2'

expect_exit 2 "$PROGRAM" missing.nc $shop
expect_text err 'no such file or folder'

expect_exit 0 "$PROGRAM" --help
expect_text out usage

expect_exit 2 "$PROGRAM" safe.nc $shop --clamps 0,0,9x9x9
expect_text err --clamps

# A safe job isn't called safe if its report is lost.
if [ -e /dev/full ]; then
  expect_exit 3 sh -c '"$@" > /dev/full' sh "$PROGRAM" safe.nc $shop
  expect_text err 'the report is incomplete'
fi
