#!/bin/sh
# Tests the built program, $PROGRAM, on a real file. It runs in an empty folder.
set -eu

expect_equal() {
  [ "$1" = "$2" ] || { printf 'expected:\n%s\nbut got:\n%s\n' "$2" "$1"; exit 1; }
}

"$PROGRAM" init car --tire-mm 1975 --pulses-per-turn 48
expect_equal "$("$PROGRAM" show car)" "odometer=0.0 trip_a=0.0 trip_b=0.0
writes_left=31999968 reserved=10000000 slots=32 retired=none"

# A drive, with a tire change partway through a turn of the wheel.
printf 'service oil 15000\npulses 30000\nreset a\ntire 2010\npulses 12000\n' | "$PROGRAM" run car > out
expect_equal "$(tail -n 1 out)" "odometer=1.7 trip_a=0.5 trip_b=1.7 oil=14998.3"

# A reading that can't be printed is a failed output, and not a crash.
"$PROGRAM" show car > /dev/full 2> errors && code=0 || code=$?
expect_equal "$code $(cat errors)" '3 odometer: "standard output": the disk is full'

# Losing half of the file loses one copy of every record, and nothing else.
truncate -s $((32 * 4096)) car
expect_equal "$("$PROGRAM" show car | head -n 1)" "$(tail -n 1 out)"

# A whole life, with a stuck trip button. The display reaches the planned distance on the last write.
"$PROGRAM" init short --tire-mm 2000 --pulses-per-turn 2 --slots 8 --writes-per-slot 251 --life-km 100
yes 'pulses 1
reset a' | head -n 200000 | "$PROGRAM" run short > out 2> errors && code=0 || code=$?
expect_equal "$code $(cat errors)" "1 odometer: replace the storage within 9.9 km
odometer: not saved: trip_a"
expect_equal "$("$PROGRAM" show short)" "odometer=100.0 trip_a=0.0 trip_b=100.0
writes_left=0 reserved=1000 slots=8 retired=none"

# The largest settings and pulse counts, for more than a lap of the slots.
"$PROGRAM" init huge --tire-mm 65535 --pulses-per-turn 65535 --step-m 1000 --slots 256 \
  --writes-per-slot 4294967295 --life-km 4294967295
yes 'pulses 4294967295' | head -n 300 | "$PROGRAM" run huge > out
expect_equal "$(tail -n 1 out)" "odometer=1288490 trip_a=1288490 trip_b=1288490"

# They can be moved, to a name that looks like an option, and every link to the old file is closed.
ln huge link
expect_equal "$("$PROGRAM" move -- huge -huge)" "$(tail -n 1 out)
writes_left=1099511627264 reserved=4294967295 slots=256 retired=none moved=1288490"
"$PROGRAM" show link 2> errors && code=0 || code=$?
expect_equal "$code $(cat errors)" "3 odometer: the odometer was moved at 1288490 km"

# The finest step shows what they had saved, and the coarsest would then turn it back.
"$PROGRAM" move --step-m 1 --life-km 1000000000 -- -huge fine > out
expect_equal "$(cat out)" "odometer=1288490.188 trip_a=1288490.188 trip_b=1288490.188
writes_left=1099511627264 reserved=1000000000000 slots=256 retired=none moved=1288490.188"
"$PROGRAM" move fine coarse --step-m 1000 2> errors && code=0 || code=$?
expect_equal "$code $(cat errors)" \
  "2 odometer: that step would turn the reading back from 1288490.188 to 1288490 km"

# The highest reading that can be typed, in the smallest ticks.
"$PROGRAM" init typed --tire-mm 1 --pulses-per-turn 65535 --step-m 1 --life-km 1 --start-km 9999999.999
expect_equal "$("$PROGRAM" move typed retyped)" "odometer=9999999.999 trip_a=0.000 trip_b=0.000
writes_left=31999968 reserved=1000 slots=32 retired=none entered=9999999.999 moved=9999999.999"

# No other command could open a file whose path isn't UTF-8.
"$PROGRAM" init "$(printf 'car\377')" --tire-mm 2000 --pulses-per-turn 2 2> errors && code=0 || code=$?
expect_equal "$code $(cat errors)" "2 odometer: the file's path has to be UTF-8"
expect_equal "$(echo car*)" car
"$PROGRAM" move car "$(printf 'car\377')" 2> errors && code=0 || code=$?
expect_equal "$code $(cat errors) $(echo car*)" "2 odometer: the file's path has to be UTF-8 car"
