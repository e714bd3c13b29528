#!/bin/sh
# Judges large samples with the built program, where it uses threads and vector instructions.
set -eu

# Prints a judgement without the sample's size, and then the exit code.
judged() {
  code=0
  "$PROGRAM" --judge -b 12 -b 1000 -b 1024 -b 1000003 -b 1048576 -b 16777216 -b 100000007 "$@" \
    > out || code=$?
  sed '1s/^[0-9,]* hashes, //' out
  echo "exit $code"
}

# A file with repeats, in another order, is sorted and counted. Its sequence takes only arithmetic.
judged sequence -n 3000000 --step 1430 > expected
grep -qx '3,000,000 distinct, stuck bits 0x00000001' expected
grep -qx 'exit 3' expected
{ seq 4289998570 -1430 0; yes 2860 | head -n 1000000; seq 0 14300 4289998570; } > hashes
for cores in 1 3 4; do
  export STET_CORES=$cores
  judged file hashes | diff expected -
done
cat hashes | judged file - | diff expected -

# The largest sample that's sorted, and the smallest that's marked. In 2^32 buckets, the ordinary
# report has an empty bucket for each value that's missing.
for size in 134217728 134217729; do
  "$PROGRAM" -t 1ms -b 4294967296 random -n $size > report
  empty=$(awk '/^modulo/ { print $6 }' report | tr -d ,)
  "$PROGRAM" --judge -b 1000 -b 16777216 random -n $size > found
  test "$(head -n 1 found | tr -d ,)" \
    = "$size hashes $((4294967296 - empty)) distinct stuck bits 0x00000000"
  test "$(grep -c ' fair$' found)" -eq 5
done

# If each repeat were counted, this would take centuries. An odd step visits every hash.
"$PROGRAM" --judge -b 1000 sequence -n 9223372036854775807 > expected
"$PROGRAM" --judge -b 1000 sequence -n 9223372036854775807 --step 2654435769 > found
diff expected found
grep -qx 'use multiply-shift' found

# Evenly spread hashes make no pairs, which leaves the whole limit to one chain of 901.
code=0
{ seq 0 999999; seq 1048576 1048576 943718400; } |
  "$PROGRAM" --judge -b 1048576 file - > found || code=$?
test "$code" = 3
test "$(grep -cE '^(modulo|mask) .* 901 .* crowded$' found)" -eq 2
grep -qx 'none is fair, mask is the least skewed' found
