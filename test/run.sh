#!/bin/sh
# Tests the output and exit codes of the built program, $PROGRAM. It runs in an empty folder.
set -eu

# Runs the program, saves what it prints in the files out and err, and checks its exit code.
expect_exit() {
  expected_code=$1
  shift
  code=0
  "$PROGRAM" "$@" > out 2> err || code=$?
  if [ "$code" != "$expected_code" ]; then
    echo "$*: expected exit code $expected_code, but got $code: $(cat err)"
    exit 1
  fi
}

expect_line() {
  grep -qE -- "$2" "$1" || { echo "expected '$2' in $1, but got: $(cat "$1")"; exit 1; }
}

# A time for one hash, and its noise.
timing='+[0-9]+\.[0-9]+ +[0-9]+%'

# Multiples of 4,096 that cover the whole range fill multiply-shift's buckets evenly, while their
# low bits are all the same.
seq 0 4096 4294967295 > hashes
expect_exit 0 -t 50ms -b 1024 -b 4294967296 file hashes
expect_line out "^modulo $timing +0 +1,048,576 +1,023 "
expect_line out "^mask $timing +0 +1,048,576 +1,023 "
expect_line out "^multiply-shift $timing +1,024 +1,024 +0 "
expect_line out "^multiply-shift $timing +0 +1 +4,293,918,720 "

# No core writes 500 buckets in a nanosecond, so such a time means that the work was optimized away.
awk '/%/ && $2 < 0.002 { print "too fast to be true: " $0; exit 1 }' out

# A division takes many times as long as a mask or a multiplication, so a row that shows another
# method's time stands out. That takes the optimized build that --thorough gives the scripts. In the
# quick build of a plain `stet test --scripts`, the gap can be under twofold on a busy machine.
expect_exit 0 -t 200ms -b 1024 file hashes
awk '/%/ { time[$1] = $2 }
  END { exit !(time["modulo"] > 2 * time["mask"] && time["modulo"] > 2 * time["multiply-shift"]) }' out ||
  { echo "modulo should be the slowest by far: $(cat out)"; exit 1; }

# Nor does a division take a tenth of a microsecond, as it would seem to if the time were a block's.
awk '/%/ && $2 > 100 { print "too slow to be true: " $0; exit 1 }' out

# If the first count were timed before the second was checked, this would take hours.
expect_exit 2 -t 1h -b 1024 -b 0 file hashes
expect_line err 'must be 1 to 4294967296'
test ! -s out

if [ -w /dev/full ]; then
  code=0
  "$PROGRAM" -t 1ms -b 3 file hashes > /dev/full 2> err || code=$?
  test "$code" = 1
  expect_line err 'the report is incomplete'

  # Lost output outranks the 3 of a judgement that names no method.
  code=0
  "$PROGRAM" --judge -b 1 file hashes > /dev/full 2> err || code=$?
  test "$code" = 1
  expect_line err 'the report is incomplete'
fi

expect_exit 0 --help
expect_line out usage
expect_line out '500ms by default'
expect_line out 'signed, unsigned'

# Writing to a named pipe changes its time, but that's no change to the hashes.
mkfifo pipe
{ echo 1; sleep 0.1; echo 2; } > pipe &
expect_exit 3 --judge -b 8 file pipe
expect_line out '^2 hashes, 2 distinct'
