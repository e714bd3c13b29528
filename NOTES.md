# Notes

## Open questions
- SPEC.md says that the tool "reduces every hash" by each method. That's taken to say what the spread
  has to be, and not how it's found. So most sequences' spreads come from arithmetic, a mask's from
  modulo's, and a count's from that of a multiple of it. The timed loop really runs each method.
- SPEC.md doesn't give the format of a file of hashes. It's taken to be text, with one hash on each
  line. Raw 4-byte words aren't read.
- SPEC.md doesn't say what "time per hash" covers. It's taken to be the batched loop's time on
  hashes that are already in the cache, since memory would otherwise hide the gap between the two
  fast methods. So a fixed number of the sample's hashes are timed, and all of them are counted.
- SPEC.md doesn't say what a file that changes during the read should give. One that loses bytes that
  are still to be read is an error, and what's appended is left out. One that's overwritten with at
  least as many bytes isn't noticed, and may give a mix of old and new lines. The alternative is to
  refuse any file whose modification time has moved, which would also refuse a growing log.
- SPEC.md sets no limit on time or memory, so no run is refused for its size. Grouping is chosen for
  speed, and may take 12 bytes for each bucket: 2^32 hashes with an odd step of 2654435769, in 2^32
  buckets, take 13 GB. Whole tables would take a byte for each bucket on each core, and over three
  times as long. A line of a file is held whole, so an input with no line feeds, such as /dev/zero,
  is read until memory runs out. The alternative there is a limit on a line's length.

## What must always hold
1. No method ever gives me a bucket that my table doesn't have, for any count from 1 to 2^32.
2. Over all 2^32 hashes, multiply-shift gives no bucket two hashes more than another.
3. Reducing eight hashes at a time gives me the same buckets as reducing them one at a time, even
   when the last group is short.
4. If I ask for zero buckets, I'm refused before anything is timed.
5. The spread that I'm shown counts each of my hashes once, and each bucket, even an empty one.
6. A line of my file that isn't a 32-bit hash is refused, and never skipped or cut down to fit.
7. The time that I'm shown for a method and a count was measured for that method and that count.

## Other rules
- The exit code is 2 for a wrong command line, and 1 if the hashes can't be read or the report can't
  be written.
- One bad count refuses the whole run. Counts are reported in the order given, repeats included.
- In a file, blank lines and spaces around a hash are ignored, and a leading zero doesn't mean octal.
  A byte-order mark is dropped at the file's start, and refused elsewhere. A sample with no hashes
  is refused.
- A sequence wraps around at 2^32. `--step` and `--seed` are 1 by default, and a seed always gives
  the same hashes.
- Nothing is printed until every count's spread has been found, and no counting runs during the timing.
- The figures for the spread don't depend on the number of cores.
- A mean or a deviation is shown to at least three digits, and with all of its whole part. It's
  rounded once from its exact value, and a tie goes up.
- A sample of fewer than 2,048 hashes is repeated for timing, but not for the spread.
- The count is never a constant to the timed code, so modulo really divides, even by a power of two.
- A count of 2^32 doesn't fit in 32 bits, so it's timed with 64-bit arithmetic, which is slower.
