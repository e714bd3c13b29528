#!/bin/sh
# Runs all 2^32 hashes through the built program. Of 1,000 buckets, 296 have to get 4,294,968 hashes
# and the rest one fewer, for a deviation of sqrt(0.296 * 0.704).
set -eu

"$PROGRAM" -t 10ms -b 1000 sequence -n 4294967296 > out
cat out
grep -qE '^multiply-shift .*% +4,294,967 +4,294,968 +0 +0\.456$' out
grep -qE '^modulo .*% +4,294,967 +4,294,968 +0 +0\.456$' out

# Those loads were worked out by arithmetic. An odd step visits the same hashes in another order,
# and then each one is reduced and counted.
"$PROGRAM" -t 10ms -b 1000 sequence -n 4294967296 --step 2654435769 > out
cat out
grep -qE '^multiply-shift .*% +4,294,967 +4,294,968 +0 +0\.456$' out
grep -qE '^modulo .*% +4,294,967 +4,294,968 +0 +0\.456$' out
