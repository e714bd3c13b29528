# Notes

## Open questions
None.

## What must always hold
1. No method ever gives me a bucket that my table doesn't have, for any count from 1 to 2^32.
2. Over all 2^32 hashes, multiply-shift gives no bucket two hashes more than another.
3. Reducing eight hashes at a time gives me the same buckets as reducing them one at a time, even
   when the last group is short.
4. If I ask for zero buckets, I'm refused before anything is timed.
5. The spread that I'm shown counts each of my hashes once, even a repeat, and each bucket, even an
   empty one. However long a sequence is, that's exactly what reducing every hash would give.
6. A line of my file that isn't a 32-bit hash is refused, and never skipped or cut down to fit.
7. The time that I'm shown for a method and a count was measured for that method and that count.
8. Repeating or reordering my hashes changes nothing that `--judge` tells me, except the sample's
   size.
9. The pairs that I'm shown are exactly those that the method gives my distinct hashes, and I'm never
   told to use a method whose pairs exceed the limit, or whose fullest bucket exceeds the cap.
10. A hash gives me the same spread and the same verdict whether it's written signed or unsigned.
    Written both ways in one file, it's a repeat.
11. A file that doesn't change is accepted or refused, and its first bad line named, just as if each
    line had been read whole. Watching for a change or a bad line doesn't slow the read.

## Other rules
- The exit code is 2 for a wrong command line, and 1 if the hashes can't be read or the report can't
  be written. Those outrank the 3 that `--judge` gives when some count has no method to use.
- `--time` with `--judge` is a wrong command line, even if it's the default time.
- One bad count refuses the whole run. Counts are reported in the order given, repeats included.
- A file is text, with one hash on each line. Raw 4-byte words aren't read.
- In a file, blank lines and spaces around a hash are ignored, and a leading zero doesn't mean octal.
  A byte-order mark is dropped at the file's start, and refused elsewhere. A sample with no hashes
  is refused.
- A decimal hash in a file may have one minus sign, directly before its digits, and `-0` is 0. A plus
  sign is refused, and so is a sign on a hexadecimal hash, and any number below -2147483648.
- Only README.md warns about signed remainders. The output doesn't.
- A signed file of 20 million hashes is read in a second or two at most.
- If a file changes during the read, the error says so, and names no bad line. A file that has
  shrunk has changed, even if its time doesn't show it.
- A sequence wraps around at 2^32. `--step` and `--seed` are 1 by default, and a seed always gives
  the same hashes.
- A sequence longer than 2^32 takes no longer to judge than one of 2^32, and finding its spread takes
  at most a few times as long as for 2^32 hashes with the same step and counts.
- A spread is what reducing every hash would give, however it's found. Most sequences' spreads come
  from arithmetic, a mask's from modulo's, and a count's from that of a multiple of it. The timed
  loop really runs each method.
- Nothing is printed until every count's spread has been found, and no counting runs during the timing.
- The figures for the spread don't depend on the number of cores.
- A mean, a deviation or a number of probes is shown to at least three digits, and with all of its
  whole part. It's rounded once from its exact value, and a tie goes up.
- The time per hash is the batched loop's, on a fixed number of the sample's hashes that are already
  in the cache.
- A sample of fewer than 2,048 hashes is repeated for timing, but not for the spread.
- The count is never a constant to the timed code, so modulo really divides, even by a power of two.
- A count of 2^32 doesn't fit in 32 bits, so it's timed with 64-bit arithmetic, which is slower.
- No run is refused for its time or its memory. Grouping may take 12 bytes for each bucket: 2^32
  hashes with an odd step of 2654435769, in 2^32 buckets, take 13 GB.
- A line may be of any length, and is never held whole. It's refused as soon as no ending could make
  it a hash, even if a pipe has yet to send the rest. Endless spaces or leading zeros are read
  forever.
