// How long each method takes for a hash.
import extra/timing
import ./batch
import ./reduce { BucketCount, Method }
import ./samples { Sample, block_size }

// `nanoseconds` is the median over the rounds of the time for one hash. `noise` is the rounds'
// interquartile range, as a fraction of that.
pub data Speed { nanoseconds: F64, noise: F64 }

// The harness hides these values from the optimizer. So it can't turn a division by the count into
// something cheaper, and since it can't tell which bucket is read back, it has to work out them
// all.
data Job { hashes: List<u32>, count: BucketCount, read_back: Size = 0 }

// Returns a speed for each method, in order. The methods take turns in short rounds, so that a busy
// moment on the machine affects them all.
pub fn measure(
  methods: [Method],
  sample: Sample,
  count: BucketCount,
  time_per_method: Duration,
) -> List<Speed> {
  jobs = timing.inputs([Job { hashes: sample.excerpt(), count }])
  var buckets = List.filled(block_size, u32(0))
  report = timing.run(timing.Options { time_per_case: time_per_method }, (edit bench) => {
    for method in methods {
      bench.time(method.label, jobs, job => {
        batch.reduce_by_eights(method, job.hashes, job.count, edit buckets)
        buckets[job.read_back]
      })
    }
  })

  methods.map(method => per_hash(report.get(method.label) else panic("every method is timed")))
}

fn per_hash(block: timing.Case) -> Speed {
  Speed { nanoseconds: block.median() / F64(block_size), noise: block.relative_spread() }
}

test "a hash's time is its share of the median round's" {
  speed = per_hash(timing.Case { name: "mask", samples_ns: [1024.0, 99_999.0, 512.0] })
  expect speed.nanoseconds == 0.5
}
