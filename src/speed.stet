// How long each method takes for a hash.
import extra/timing
import ./batch
import ./reduce { BucketCount, Method }
import ./samples { Sample, block_size }

// `nanoseconds` is the median over the rounds of the time for one hash. `noise` is the rounds'
// interquartile range, as a fraction of that.
pub data Speed { nanoseconds: F64, noise: F64 }

// The harness hides these values from the optimizer. So it can't turn a division by the count into
// something cheaper, and since it can't tell which bucket is read back, it has to work out them
// all.
data Job { hashes: Block, count: BucketCount, read_back: Size = 0 }

// A call's time is divided by this size.
type Block = List<u32> where it.size == block_size

// Returns a speed for each method, in order. The methods take turns in short rounds, so that a busy
// moment on the machine affects them all.
pub fn measure(
  methods: [Method],
  sample: Sample,
  count: BucketCount,
  time_per_method: Duration,
) -> List<Speed> {
  claim result.size == methods.size

  // The harness is given this sample's hashes with this count, and each of the methods.
  claim before timing.inputs<Job>(given) {
    every job in given { job.count == count and job.hashes == sample.excerpt() }
  }

  claim before time_method(_, method, jobs, _) {
    methods.has(method) and any timing.inputs<Job>(_) returned made { identical(made, jobs) }
  }

  claim before timing.run(options, _) { options.time_per_case == time_per_method }
  claim never uses batch.reduce_by_eights except [time_method]
  claim never uses timing.Bench.time except [time_method, timing.run]

  // Each speed is from the rounds that it reports under that method's name.
  claim any timing.run(_, _) returned report {
    every i, method in methods {
      report.get(method.label) is some(rounds) and identical(result[i], per_hash(rounds))
    }
  }

  jobs = timing.inputs([Job { hashes: sample.excerpt(), count }])
  var buckets: Block = List.filled(block_size, u32(0))
  report = timing.run(timing.Options { time_per_case: time_per_method }, (edit bench) => {
    for method in methods { time_method(edit bench, method, jobs, edit buckets) }
  })

  methods.map(method => per_hash(report.get(method.label) else panic("every method is timed")))
}

// All that's timed under a method's name is that method, on the job's own hashes and count.
fn time_method(
  edit bench: timing.Bench,
  method: Method,
  jobs: timing.Inputs<Job>,
  edit buckets: Block,
) {
  claim before timing.Bench.time<Job>(_, name, inputs, _) {
    name == method.label and identical(inputs, jobs)
  }

  claim before batch.reduce_by_eights(used, _, _, _) { used == method }

  bench.time(method.label, jobs, job => {
    claim before batch.reduce_by_eights(_, hashes, count, _) {
      hashes == job.hashes and count == job.count
    }

    claim batch.reduce_by_eights.calls.size == 1

    batch.reduce_by_eights(method, job.hashes, job.count, edit buckets)
    buckets[job.read_back]
  })
}

fn per_hash(block: timing.Case) -> Speed {
  Speed { nanoseconds: block.median() / F64(block_size), noise: block.relative_spread() }
}

test "a hash's time is its share of the median round's" {
  speed = per_hash(timing.Case { name: "mask", samples_ns: [1024.0, 99_999.0, 512.0] })
  expect speed.nanoseconds == 0.5
}

test "noise is the rounds' interquartile range, as a share of their median" {
  speed = per_hash(timing.Case { name: "mask", samples_ns: [9000.0, 90.0, 100.0, 1.0, 115.0] })
  expect speed.noise == 0.25
}

// This covers the one link that the claims leave out: that the harness passes on the job it's
// given.
test "the timed code leaves the method's own buckets for the job's count" {
  (method, count) = (each(Method.all), each(1, 1000, 1024, reduce.hash_space))
  hashes = Sample.random(5000, 1).excerpt()
  jobs = timing.inputs([Job { hashes, count }])
  var buckets: Block = List.filled(block_size, u32.max_value())
  report = timing.run((edit bench) => time_method(edit bench, method, jobs, edit buckets))
  expect report.cases.map(case => case.name) == [method.label]
  expect buckets == hashes.map(hash => method.bucket(hash, count))
}
