#!/bin/sh
# Runs a signed dump of 20 million hashes through the built program, where it uses threads and
# vector instructions. The same hashes as a sequence are worked out by arithmetic.
set -eu
. "$(dirname "$0")/helpers.sh"

# Prints the report without its times, and then the judgement and its exit code.
answers() {
  "$PROGRAM" -t 1ms -b 1000 -b 1024 -b 1000003 "$@" > out
  without_times out
  "$PROGRAM" --judge -b 1000 -b 1024 -b 1000003 "$@" || echo "exit $?"
}

# The multiples of 200 from 2147483800 to 3999999800 are written as negative numbers.
answers sequence -n 20000000 --step 200 > expected
grep -q '^20,000,000 hashes, 20,000,000 distinct' expected
seq 0 200 2147483600 > positive
seq 294967496 200 2147483496 | sed 's/^/-/' > negative

# Signed and unsigned lines alternate, so that they share the parser's windows.
paste -d '\n' positive negative > signed
answers file signed | diff expected -

# A million of the negative hashes are written again as unsigned ones, and are only repeats.
"$PROGRAM" --judge -b 1009 sequence -n 20000000 --step 200 |
  sed '1s/^20,000,000/21,000,000/' > expected
seq 3800000000 200 3999999800 | cat signed - | "$PROGRAM" --judge -b 1009 file - | diff expected -

# A number that's too low is named by its line, which counts the lines in other cores' parts.
echo -2147483649 >> signed
if "$PROGRAM" -b 10 file signed 2> err; then exit 1; fi
grep -q "line $(wc -l < signed):" err
