# Reviews

## 2027-01-07, at 4e8d779
**No bug found.**

### What I tried
- **Against a separate model in Python,** with the report and `--judge`, on 1 to 16 workers: about
  15,000 generated sequences and small inputs, and 500 files of 131,071 to 600,000 hashes. They had
  counts at and beside the powers of two, sequences of up to 2^63 − 1, hot keys, mixed signed,
  unsigned and hexadecimal lines, CRLF, byte-order marks and megabytes of blank lines. Every figure
  but the times matched, and 26 kinds of bad line were each named by the right number.
- **The 16 given cases,** README.md's examples, and zero, negative and oversized arguments.
- **Other inputs and outputs:** a link, a named pipe, a socket, a terminal, a non-blocking pipe, a
  partly read standard input, the program's own output, and a full or closed standard output.
- **A file that changes during the read.** Cutting it short gave an error. Appending to it, renaming
  another over it or deleting it gave the original's 20 million hashes.
- **Large runs:** files of up to 140 million lines, four billion random hashes, all 2^32 hashes in
  2^32 buckets, and 20,000 counts at once. Times and memory were as README.md and NOTES.md say. A
  signed file of 20 million took 0.6 s, or 1.1 s from a pipe. Five layouts of unsigned file got the
  same judgement as before signed hashes were added, in about the same time or less.

### For the owner to decide
README.md or NOTES.md names each of these gaps, so none is counted as a bug. The worst is first.

1. **A file that's overwritten in place during the read gives a mixed answer, with no warning.** I
   overwrote 20 million lines of `1000000001` with `2000000002` while `--judge -b 8` read them. It
   printed "2 distinct", though both the old file and the new have one. Should that be an error, as
   cutting the file short is?
2. **A long sequence that wraps unevenly can take days, and prints nothing meanwhile.**
   `-b 4096 sequence -n 1000000000000000 --step 3145728` has only 4,096 distinct hashes, and a given
   case judges it at once. Without `--judge`, I stopped it after a minute. Ten billion of its hashes
   took 4 s, so all would take about five days. `-b 1000 sequence -n 100000000000 --step 24` took
   47 s. Should the ordinary report take no longer than it does for 2^32, as `--judge` promises?
3. **A run can use up the machine's memory, with no warning.** `-b 4294967296 random -n 10000000000`
   had taken 16 GB after 7 s, on its way to 30 GB. `-b 8 file /dev/zero` had taken 16 GB after 5 s,
   though its first byte can't begin a hash. I stopped both there. Should they be refused?

## 2027-01-07, at 8695e7a
**No bug found.** This review looked where the one above didn't, mostly with the build that
`stet release` makes.

### What I tried
- **The times.** They don't depend much on the source, its size or a count's place in the list. The
  timed machine code really divides, multiplies and masks. A C loop took about as long for modulo and
  the mask, and longer for multiply-shift. Pausing the program changed nothing, and sharing its core
  showed as 60% noise or more.
- **Where one way of counting gives way to another,** against a separate model in C: at and beside
  2^27 hashes with `--judge`, 128 buckets for each hash, and four hashes for each bucket. Also 2^30 + 1
  generated hashes, and skewed files of 2^26 + 1 and 2^27 + 1 lines. Every figure that I compared
  matched. So did eight smaller runs under valgrind, which hides AVX-512.
- **Lists of counts that a user might sweep:** every power of two, every power of ten, and 27 primes
  up to 2^32. On 20 to 100 million hashes, none took over 4 s or 710 MB.
- **Chance,** over 4,000 seeds at each of four sizes. Random hashes were called skewed at most 0.45% of
  the time with two buckets, as README.md says, and less often with more.
- **Other dumps of 20 million.** Padded and all-negative ones took at most 1.3 s, even from a pipe.
  Raw words, commas and bare carriage returns were refused at once, as line 1.
- **Interruptions.** SIGINT, SIGTERM and SIGHUP, while reading, counting or timing, never gave a
  partial answer. On one core and on standard input, cutting the file short was an error, and what
  was appended was left out.
- **The command line:** 30 odd spellings and orders, 16 odd file names, folders, files in /proc and
  /sys, and good and bad values of `STET_CORES`.

### For the owner to decide
Each follows the rules as they're written, so none is counted as a bug. The worst is first, and the
three above are still open.

1. **`--judge` can recommend a method that has one very long chain.** Evenly spread hashes make no
   pairs, which leaves the whole limit to one bucket.
   `(seq 0 999999; seq 1048576 1048576 943718400) | hashbench --judge -b 1048576 file -` says
   `use mask` and exits with 0, though **max** is 901 and the mean load is below 1. A script that
   reads only the exit code won't see that. Should **max** count towards the verdict?
2. **`use modulo` can be wrong for a table that takes a signed remainder, and only README.md warns
   of it.** `seq -50000 49999 | hashbench --judge -b 1000003 file -` shows 0 pairs for modulo. A table
   that uses `abs(hash % n)` has 49,999, and the limit is 5,355. Should the output warn too, when a
   file has negative hashes?
3. **A very short `--time` gives wrong times that look steady.** `-b 1024 --time 1us random` often
   showed 0.31 ns for multiply-shift and 0.061 for the mask, with 1% or 2% noise. The default time
   gives 0.078 and 0.032. The order was the same, and from `1ms` up the times were as usual. Should
   there be a least time?
