#!/bin/sh
# Gives the built program very long lines, from files and pipes.
set -eu

# The program has to name this line, long before it could have read the rest.
refuses() {
  code=0
  timeout 10 "$PROGRAM" -b 8 file "$2" > out 2> err || code=$?
  test "$code" = 1
  test ! -s out
  grep -q "^hashbench: line $1: expected a hash" err
}

# If one of these were held whole, its writer would get to the end and leave a mark.
{ head -c 1000000000 /dev/zero && touch finished; } | refuses 1 -
{ yes 17, | tr -d '\n' | head -c 1000000000 && touch finished; } | refuses 1 -
test ! -e finished

refuses 1 /dev/zero

# This terabyte takes no room on the disk.
printf '1\n2\n' > sparse
truncate -s 1T sparse
refuses 3 sparse
refuses 3 - < sparse
rm sparse

# Any number of spaces or leading zeros is allowed.
many() { head -c 50000000 /dev/zero | tr '\0' "$1"; }
{ echo 1; many ' '; printf -- -; many 0; printf 1; many ' '; printf '\n0x'; many 0; echo 2; } > padded
printf '1\n-1\n2\n' | "$PROGRAM" --judge -b 4294967296 file - > expected
"$PROGRAM" --judge -b 4294967296 file padded | diff expected -
cat padded | "$PROGRAM" --judge -b 4294967296 file - | diff expected -
