# Notes

## Open questions
- SPEC.md doesn't give the format of a file of hashes. It's taken to be text, with one hash on each
  line. Raw 4-byte words aren't read.
- SPEC.md doesn't say what "time per hash" covers. It's taken to be the batched loop's time on
  hashes that are already in the cache, since memory would otherwise hide the gap between the two
  fast methods. So a fixed number of the sample's hashes are timed, and all of them are counted.

## What must always hold
1. No method ever gives me a bucket that my table doesn't have, for any count from 1 to 2^32.
2. Over all 2^32 hashes, multiply-shift gives no bucket two hashes more than another.
3. Reducing eight hashes at a time gives me the same buckets as reducing them one at a time, even
   when the last group is short.
4. If I ask for zero buckets, I'm refused before anything is timed.
5. The spread that I'm shown counts each of my hashes once, and each bucket, even an empty one.
6. A line of my file that isn't a 32-bit hash is refused, and never skipped or cut down to fit.
