#!/bin/sh
# Runs large samples through the built program, where it uses threads and vector instructions.
set -eu
. "$(dirname "$0")/helpers.sh"

# Prints the report without its times.
spreads() {
  "$PROGRAM" -t 1ms -b 12 -b 1000 -b 1024 -b 1000003 -b 1048576 -b 16777216 -b 100000007 "$@" > out
  without_times out
}

# A file's hashes are counted, while the same ones as a sequence are worked out by arithmetic.
spreads sequence -n 3000000 --step 1431 > expected
seq 0 1431 4292998569 > decimal
xargs printf '0x%x\r\n' < decimal > hexadecimal
for cores in 1 3 4; do
  export STET_CORES=$cores
  spreads file decimal | diff expected -
  spreads file hexadecimal | diff expected -
done
cat decimal | spreads file - | diff expected -

# The proofs don't rule out a panic. So these counts are at the edges of pages and groups, and of
# the sizes where one way of counting gives way to another.
edges() {
  "$PROGRAM" -t 1ms -b 1 -b 2 -b 511 -b 512 -b 513 -b 65535 -b 1048577 -b 2097152 -b 2097153 \
    -b 2097664 -b 4194305 -b 384000127 -b 384000128 -b 4294967295 -b 4294967296 "$@" > out
  rows_without_times out
}

edges sequence -n 3000000 --step 1431 > expected
test "$(wc -l < expected)" -eq 35
for cores in 1 3; do
  export STET_CORES=$cores
  edges file decimal | diff expected -
done
export STET_CORES=4

# A bad line's number counts the lines in other cores' parts.
echo 4294967296 >> decimal
if "$PROGRAM" -b 10 file decimal 2> err; then exit 1; fi
grep -q 'line 3000001:' err

# These rows are from the plain count in src/spread.stet.
spreads random -n 100000000 | grep '^m[ou]' > rows
diff - rows <<END
modulo 8,331,245 8,336,516 0 1,500
multiply-shift 8,331,007 8,337,431 0 1,532
modulo 98,841 101,019 0 314
multiply-shift 99,066 101,144 0 320
modulo 96,621 98,687 0 310
multiply-shift 96,807 98,558 0 315
modulo 57 149 0 10.0
multiply-shift 56 150 0 10.0
modulo 52 147 0 9.77
multiply-shift 52 145 0 9.77
modulo 0 23 43,166 2.44
multiply-shift 0 23 43,396 2.44
modulo 0 10 36,793,933 1.00
multiply-shift 0 11 36,785,547 1.000
END

# The widest tables that are swept, against the plain count too.
"$PROGRAM" -t 1ms -b 4294967296 -b 4294967295 random -n 40000000 > out
rows_without_times out > rows
diff - rows <<END
modulo 0 4 4,255,152,895 0.0965
multiply-shift 0 4 4,255,152,895 0.0965
mask 0 4 4,255,152,895 0.0965
modulo 0 4 4,255,152,894 0.0965
multiply-shift 0 4 4,255,152,894 0.0965
END
