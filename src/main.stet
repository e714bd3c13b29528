// The command line. It's checked, and the whole sample is read, before any hash is reduced.
import cli
import cores
import io
import extra/timing
import ./hash_file
import ./judge
import ./model { loads, without_repeats }
import ./reduce { BucketCount }
import ./report
import ./samples { Sample, SampleSize }
import ./speed
import ./spread
import ./streaming
import ./survey { Survey }
import ./sweep

// Nothing is timed until the whole command line has been accepted, with no count of zero in it.
claim before speed.measure(_, _, _, _) {
  any cli.read<Options>(_, _, _, _, _) returned options {
    every count in options.buckets { count >= 1 }
  }
}

// Each timing is for a count that was asked for, and is given the time that was asked for.
claim before speed.measure(_, _, count, time) {
  any cli.read<Options>(_, _, _, _, _) returned options {
    options.buckets.has(count) and time == (options.time else default_time)
  }
}

// The timing library is never given too little time to measure in.
claim before timing.run(options, _) { options.time_per_case >= 1ms }

// --judge times nothing.
claim before speed.measure(_, _, _, _) {
  any cli.read<Options>(_, _, _, _, _) returned options { not options.judge }
}

claim never uses FineClock except [speed.measure]

// No counting follows the start of the timing, which it could disturb.
claim before survey.run(_, _, _) { speed.measure never called }
claim never uses spread.measure except [survey.run]
claim never uses streaming.count except [survey.run]
claim never uses sweep.count except [survey.run]

// A table of the report has a row for each method, with that method's spread for the table's count,
// over the whole of the sample that was loaded.
claim before report.timed_table(sample, count, rows) {
  (any load_sample(_) returned loaded { identical(loaded, sample) })
    and rows.map(row => row.method) == reduce.methods_for(count)
    and every row in rows {
      row.spread.describes(loads(row.method, sample.hashes(), count))
    }
}

// The time in a row was measured for that row's method and that table's count.
claim before report.timed_table(sample, count, rows) {
  any speed.measure(methods, timed, timed_count, _) returned speeds {
    identical(timed, sample)
      and timed_count == count
      and methods.size == rows.size
      and speeds.size == rows.size
      and every i, row in rows { row.method == methods[i] and identical(row.speed, speeds[i]) }
  }
}

// A judgement is of the whole sample that was loaded, for the counts that were asked for, in order.
claim before report.judgement(size, found) {
  any cli.read<Options>(_, _, _, _, _) returned options {
    any load_sample(_) returned sample {
      size == sample.size() and found.is_for(sample.hashes(), options.buckets)
    }
  }
}

// No method is recommended that puts more pairs of the distinct hashes together than the limit, or
// more of them in any bucket than the cap.
claim before report.judgement(_, found) {
  any load_sample(_) returned sample {
    every section in found.sections { section.keeps_in_bounds(without_repeats(sample.hashes())) }
  }
}

// Compares modulo, multiply-shift and mask as ways to map 32-bit hashes onto buckets.
data Options {
  buckets: List<BucketCount>,  // a bucket count to try
  time: TimePerMethod?,  // how long to time each method for each count (500ms by default)
  judge: Bool,  // time nothing, and say which method to use for each count, or exit with 3
  source: Source,
}
  where buckets.size > 0, "--buckets is needed",
    not judge or time is none, "--time can't be given with --judge"

// A shorter time gives figures that are several times too high, but that look steady.
type TimePerMethod = Duration where it >= 1ms, "must be at least 1ms"

const default_time = 500ms

type Source =
  | file(file: cli.FileOrDash)  // read a hash from each line: signed, unsigned or 0x hexadecimal
  | random(RandomOptions)       // generate uniformly random hashes
  | sequence(SequenceOptions)   // generate 0, STEP, 2 * STEP and so on, like ids or addresses

const default_size = 1_000_000

data RandomOptions {
  hashes: SampleSize = default_size,  // how many to generate
  seed: u64 = 1,                      // the same seed gives the same hashes
}

data SequenceOptions {
  hashes: SampleSize = default_size,  // how many to generate
  step: u32 = 1,                      // the gap between neighbors, which wrap around at 2^32
}

Options is cli.Cli {
  buckets as "-b --buckets COUNT", time as "-t --time", source as "COMMAND"
}

RandomOptions is cli.Cli { hashes as "-n --hashes N" }
SequenceOptions is cli.Cli { hashes as "-n --hashes N", step as "--step STEP" }

fn load_sample(source: Source) -> Sample {
  claim if succeeds {
    match source {
      :file(_) => any hash_file.read_hashes(_, _, _) returned sample { identical(sample, result) }
      :random(asked) =>
        result is :random(size, seed) and size == asked.hashes and seed == asked.seed
      :sequence(asked) =>
        result is :sequence(size, step) and size == asked.hashes and step == asked.step
    }
  }

  match source {
    :file(file) => hash_file.read_hashes(file.path(), cores.count())
    :random(options) => :random(options.hashes, options.seed)
    :sequence(options) => :sequence(options.hashes, options.step)
  }
}

fn compare_methods(
  sample: Sample,
  spreads: Survey,
  count: BucketCount,
  time: TimePerMethod,
) -> List<report.TimedRow> {
  methods = reduce.methods_for(count)
  speeds = speed.measure(methods, sample, count, time)
  List.filled_by(methods.size, i => {
    report.TimedRow { method: methods[i], speed: speeds[i], spread: spreads.get(methods[i], count) }
  })
}

fn report_lost_output(problem: io.Error) -> u8 {
  io.report(1, "hashbench: the report is incomplete: {problem}")
}

fn print_judgement(sample: Sample, counts: [BucketCount]) -> u8 {
  // A script only sees success once it's been told a method to use for every count.
  claim if result == 0 {
    (io.write_stdout returned _) and any report.judgement(_, found) returned _ {
      every section in found.sections { section.advice is :use(_) }
    }
  }

  judgement = judge.run(sample, counts, cores.count())
  io.write_stdout(report.judgement(sample.size(), judgement)) catch e {
    return report_lost_output(e)
  }

  if judgement.has_a_method_for_each_count() { 0 } else { 3 }
}

fn main() -> u8 {
  options = cli.read<Options>("hashbench") catch e { return cli.report(e) }
  sample = load_sample(options.source) catch e { return io.report(1, "hashbench: {e}") }
  if options.judge { return print_judgement(sample, options.buckets) }

  // All the counting comes first, so that it can't disturb the timing.
  spreads = survey.run(sample, options.buckets, cores.count())
  for index, count in options.buckets {
    rows = compare_methods(sample, spreads, count, options.time else default_time)
    gap = if index > 0 { "\n" } else { "" }
    io.write_stdout(gap + report.timed_table(sample, count, rows)) catch e {
      return report_lost_output(e)
    }
  }

  0
}
