#!/bin/sh
# Tests the built program, $PROGRAM, on a real file. It runs in an empty folder.
set -eu

expect_equal() {
  [ "$1" = "$2" ] || { printf 'expected:\n%s\nbut got:\n%s\n' "$2" "$1"; exit 1; }
}

"$PROGRAM" init car --tire-mm 1975 --pulses-per-turn 48
expect_equal "$("$PROGRAM" show car)" "odometer=0.0 trip_a=0.0 trip_b=0.0
writes_left=31999968 reserved=10000000 slots=32 retired=none"
