#!/bin/sh
# Runs sequences of more than 2^32 hashes through the built program, where it uses threads.
set -eu
. "$(dirname "$0")/helpers.sh"

# Prints the rows without their times.
spreads() {
  timeout 120 "$PROGRAM" -t 1ms "$@" > out
  rows_without_times out
}

# These rows are from reducing and counting every hash.
spreads -b 1000 -b 1000003 -b 5000011 sequence -n 10000000019 --step 2654435769 > rows
spreads -b 1000 sequence -n 100000000000 --step 24 >> rows
diff - rows <<END
modulo 9,999,995 10,000,005 0 1.68
multiply-shift 9,999,991 10,000,011 0 4.15
modulo 9,994 10,006 0 2.64
multiply-shift 9,991 10,007 0 3.27
modulo 1,887 2,062 0 69.5
multiply-shift 1,995 2,004 0 1.91
modulo 0 800,000,131 875 264,575,131
multiply-shift 99,857,820 100,036,963 0 72,380
END

# The longest sequence lacks one hash of its last lap. With this step, that's the hash 16, and with
# a step of 16, which only takes arithmetic, it's the highest. Either bucket had a full share.
spreads -b 1024 -b 4294967296 sequence -n 9223372036854775807 --step 16 > expected
spreads -b 1024 -b 4294967296 sequence -n 9223372036854775807 --step 4294967280 | diff expected -
