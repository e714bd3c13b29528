// Finds the spreads for all of a run's counts, by the quickest way that suits the sample. Whichever
// it takes, the report shows what the plain count in spread.stet would have it show.
import ./progression { Progression }
import ./reduce { BucketCount, Method }
import ./report
import ./samples { Sample }
import ./spread { Spread }
import ./totals { Totals }

// A mask is only compared where it's proved to agree with modulo, so it needs no count of its own.
const counted_methods: [Method; 2] = [:modulo, :multiply_shift]

pub type Survey { spreads: Map<(Method, Int), Spread> }

pub fn Survey.get(self, method: Method, count: BucketCount) -> Spread {
  require method is not :mask or count.is_power_of_two()

  counted = if method is :mask { Method.modulo } else { method }
  @spreads.get((counted, count)) else panic("every count was surveyed")
}

pub fn run(sample: Sample, counts: [BucketCount]) -> Survey {
  var found = Map<(Method, Int), Totals>()
  if sample is :sequence(size, step) and Progression.of_sequence(size, step) is some(terms) {
    for count in counts {
      for method in counted_methods { found[(method, count)] = terms.totals(method, count) }
    }
  }

  settle(sample, counts, found)
}

// Turns totals into spreads, and leaves the rest to the plain count.
fn settle(sample: Sample, counts: [BucketCount], found: Map<(Method, Int), Totals>) -> Survey {
  var spreads = Map<(Method, Int), Spread>()
  for count in Set.of(counts) {
    for method in counted_methods {
      spreads[(method, count)] = if found.get((method, count)) is some(totals)
          and not is_in_doubt(totals, count) {
        totals.spread(count)
      } else {
        spread.measure(method, sample, count)
      }
    }
  }

  Survey { spreads }
}

// The plain count adds up floats, so its deviation is a little off the exact one. This says whether
// that could change a digit of the report, as when the deviation is exactly 1.
fn is_in_doubt(totals: Totals, count: BucketCount) -> Bool {
  deviation = totals.spread(count).deviation
  mean = F64(totals.hashes) / F64(count)

  // Floats add whole numbers exactly, up to 2^53.
  if totals.hashes % count == 0 and deviation.powi(2) * F64(count) < F64(1 << 52) { return false }

  // It rounds the mean once, and the sum once for each bucket.
  error = F64.epsilon() * (mean + deviation * F64(totals.used_buckets + 16))
  error >= deviation or report.figure(deviation - error) != report.figure(deviation + error)
}
