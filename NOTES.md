# Notes

## Open questions
None.

## What must always hold
1. No method ever gives me a bucket that my table doesn't have, for any count from 1 to 2^32.
2. Over all 2^32 hashes, multiply-shift gives no bucket two hashes more than another.
3. Reducing eight hashes at a time gives me the same buckets as reducing them one at a time, even
   when the last group is short.
4. If I ask for zero buckets, I'm refused before anything is timed.
5. The spread that I'm shown is exactly what reducing every hash would give, however it's found and
   on any number of cores. It counts each hash once, even a repeat, and each bucket, even an empty one.
6. A line of my file that isn't a 32-bit hash is refused, and never skipped or cut down to fit. If the
   file doesn't change, it's accepted or its first bad line is named, as if each line were read whole.
7. The time that I'm shown for a method and a count was measured for that method and that count.
8. Repeating or reordering my hashes changes nothing that `--judge` tells me, except the sample's
   size.
9. The pairs that I'm shown are exactly those that the method gives my distinct hashes, and I'm never
   told to use a method whose pairs exceed the limit, or whose fullest bucket exceeds the cap.
10. A hash gives me the same spread and the same verdict whether it's written signed or unsigned.
    Written both ways in one file, it's a repeat.

## Other rules
- One bad count refuses the whole run. A count that's given twice is reported twice.
- A leading zero doesn't mean octal. Endless spaces or leading zeros are read forever.
- A byte-order mark is dropped at a file's start, and refused elsewhere.
- If a file changes during the read, the error names no bad line. A file that has shrunk has changed,
  even if its time doesn't show it.
- Nothing is printed until every count's spread has been found.
- A mean, a deviation or a number of probes is shown to at least three digits, and with all of its
  whole part. It's rounded once from its exact value, and a tie goes up.
- A sample of fewer than 2,048 hashes is repeated for timing, but not for the spread.
- The count is never a constant to the timed code, so modulo really divides, even by a power of two.
- A count of 2^32 doesn't fit in 32 bits, so it's timed with 64-bit arithmetic, which is slower.
