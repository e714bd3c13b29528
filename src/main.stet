// The command line. It's checked, and the whole sample is read, before any hash is reduced.
import cli
import io
import ./hash_file
import ./reduce { BucketCount }
import ./report
import ./samples { Sample, SampleSize }
import ./spread

// Compares modulo, multiply-shift and mask as ways to map 32-bit hashes onto buckets.
data Options {
  buckets: List<BucketCount>,  // a bucket count to try
  source: Source,
} where buckets.size > 0, "--buckets is needed"

type Source =
  | file(file: cli.FileOrDash)  // read a hash from each line, in decimal or as 0x hexadecimal
  | random(RandomOptions)       // generate uniformly random hashes
  | sequence(SequenceOptions)   // generate 0, STEP, 2 * STEP and so on, like ids or addresses

const default_size = 1_000_000

data RandomOptions {
  hashes: SampleSize = default_size,  // how many to generate
  seed: u64 = 1,                      // the same seed gives the same hashes
}

data SequenceOptions {
  hashes: SampleSize = default_size,  // how many to generate
  step: u32 = 1,                      // the gap between neighbors, which wrap around at 2^32
}

Options is cli.Cli { buckets as "-b --buckets COUNT", source as "COMMAND" }
RandomOptions is cli.Cli { hashes as "-n --hashes N" }
SequenceOptions is cli.Cli { hashes as "-n --hashes N", step as "--step STEP" }

fn load_sample(source: Source) -> Sample {
  match source {
    :file(file) => :listed(hash_file.read_hashes(io.reader_or_stdin(file.path())))
    :random(options) => :random(options.hashes, options.seed)
    :sequence(options) => :sequence(options.hashes, options.step)
  }
}

fn compare_methods(sample: Sample, count: BucketCount) -> List<report.Row> {
  reduce.methods_for(count).map(method => {
    report.Row { method, spread: spread.measure(method, sample, count) }
  })
}

fn main() -> u8 {
  options = cli.read<Options>("hashbench") catch e { return cli.report(e) }
  sample = load_sample(options.source) catch e { return io.report(1, "hashbench: {e}") }
  for index, count in options.buckets {
    gap = if index > 0 { "\n" } else { "" }
    io.write_stdout(gap + report.section(sample, count, compare_methods(sample, count))) catch e {
      return io.report(1, "hashbench: the report is incomplete: {e}")
    }
  }

  0
}
