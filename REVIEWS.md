# Reviews

## 2027-01-07, at 4e8d779
**No bug found.**

### What I tried
- **Against a separate model in Python,** with the report and `--judge`, on 1 to 16 workers: about
  15,000 generated sequences and small inputs, and 500 files of 131,071 to 600,000 hashes. They had
  counts at and beside the powers of two, sequences of up to 2^63 − 1, hot keys, mixed signed,
  unsigned and hexadecimal lines, CRLF, byte-order marks and megabytes of blank lines. Every figure
  but the times matched, and 26 kinds of bad line were each named by the right number.
- **The 16 given cases,** README.md's examples, and zero, negative and oversized arguments.
- **Other inputs and outputs:** a link, a named pipe, a socket, a terminal, a non-blocking pipe, a
  partly read standard input, the program's own output, and a full or closed standard output.
- **A file that changes during the read.** Cutting it short gave an error. Appending to it, renaming
  another over it or deleting it gave the original's 20 million hashes.
- **Large runs:** files of up to 140 million lines, four billion random hashes, all 2^32 hashes in
  2^32 buckets, and 20,000 counts at once. Times and memory were as README.md and NOTES.md say. A
  signed file of 20 million took 0.6 s, or 1.1 s from a pipe. Five layouts of unsigned file got the
  same judgement as before signed hashes were added, in about the same time or less.

### For the owner to decide
README.md or NOTES.md names each of these gaps, so none is counted as a bug. The worst is first.

1. **A file that's overwritten in place during the read gives a mixed answer, with no warning.** I
   overwrote 20 million lines of `1000000001` with `2000000002` while `--judge -b 8` read them. It
   printed "2 distinct", though both the old file and the new have one. Should that be an error, as
   cutting the file short is?
2. **A long sequence that wraps unevenly can take days, and prints nothing meanwhile.**
   `-b 4096 sequence -n 1000000000000000 --step 3145728` has only 4,096 distinct hashes, and a given
   case judges it at once. Without `--judge`, I stopped it after a minute. Ten billion of its hashes
   took 4 s, so all would take about five days. `-b 1000 sequence -n 100000000000 --step 24` took
   47 s. Should the ordinary report take no longer than it does for 2^32, as `--judge` promises?
3. **A run can use up the machine's memory, with no warning.** `-b 4294967296 random -n 10000000000`
   had taken 16 GB after 7 s, on its way to 30 GB. `-b 8 file /dev/zero` had taken 16 GB after 5 s,
   though its first byte can't begin a hash. I stopped both there. Should they be refused?
