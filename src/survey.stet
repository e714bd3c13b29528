// Finds the spreads for all of a run's counts, by the quickest way that suits the sample. Whichever
// it takes, the report shows what the plain count in spread.stet would have it show.
import parallel
import ./counters { Counters, page_size }
import ./families { Family }
import ./groups { Groups }
import ./progression { Progression }
import ./reduce { BucketCount, Method }
import ./report
import ./samples { Sample }
import ./spread { Spread }
import ./streaming { Table }
import ./sweep
import ./totals { Totals }

// A mask is only compared where it's proved to agree with modulo, so it needs no count of its own.
const counted_methods: [Method; 2] = [:modulo, :multiply_shift]

pub type Survey { spreads: Map<(Method, Int), Spread> }

pub fn Survey.get(self, method: Method, count: BucketCount) -> Spread {
  require method is not :mask or count.is_power_of_two()

  counted = if method is :mask { Method.modulo } else { method }
  @spreads.get((counted, count)) else panic("every count was surveyed")
}

type Found = Map<(Method, Int), Totals>

// Each worker has tables of its own, so more of them would cost memory and gain little.
const max_workers = 8

// Fewer hashes than this aren't worth starting a thread for.
const min_hashes_per_worker = 1 << 16

// With more buckets for each hash than this, sorting the hashes is quicker than reading the table.
const max_buckets_per_hash = 128

// Tables share a pass over the hashes while together they have at most this many buckets.
const max_buckets_per_pass = 1 << 22

// A larger table than this falls out of a core's cache, so it pays to group the hashes first.
const max_cached_buckets = 1 << 21

// But with more hashes than this, the groups would take more memory than the workers' tables.
const max_grouped_hashes_per_bucket = 4

pub fn run(sample: Sample, counts: [BucketCount], cores: Int) -> Survey {
  require cores >= 1

  var found = Found()
  if sample is :sequence(size, step) and Progression.of_sequence(size, step) is some(terms) {
    for count in counts {
      for method in counted_methods { found[(method, count)] = terms.totals(method, count) }
    }
  } else {
    workers = min(min(cores, max_workers), sample.size().ceil_div(min_hashes_per_worker))
    dense = counts.filter(count => count / max_buckets_per_hash <= sample.size())
    largest = dense.max() else 0
    is_worth_grouping = sample is not :grouped(_)
      and largest > max_cached_buckets
      and sample.size() <= max_grouped_hashes_per_bucket * largest
    if is_worth_grouping {
      count_all(:grouped(Groups.of(sample, workers)), dense, workers, edit found)
    } else {
      count_all(sample, dense, workers, edit found)
    }
  }

  settle(sample, counts, found)
}

data Job { method: Method, family: Family }

fn with_each_method(all: [Family]) -> List<Job> {
  all.flat_map(family => counted_methods.map(method => Job { method, family }))
}

// If the hashes are grouped, each large count is swept, which also fills the table of one small
// family that divides it. All other families' tables are counted directly.
fn count_all(sample: Sample, counts: [BucketCount], workers: Int, edit found: Found) {
  require workers >= 1

  :grouped(hashes) = sample else {
    stream(sample, with_each_method(families.of_counts(counts)), workers, edit found)
    return
  }

  var small = families.of_counts(counts.filter(count => count <= max_cached_buckets))
  for count in Set.of(counts.filter(count => count > max_cached_buckets)) {
    // Folding a page into a table that's smaller than it would take many short steps.
    index = small.find_where(family => family.size >= page_size and count % family.size == 0)
    coarser = if index is some(i) { some(small.remove(i)) } else { none }
    for method in counted_methods {
      outcome = sweep.count(hashes, method, count, coarser?.size, workers)
      found[(method, count)] = outcome.totals
      if coarser is some(family) and outcome.coarser is some(table) {
        record(Job { method, family: copy family }, table, edit found)
      }
    }
  }

  stream(sample, with_each_method(small), workers, edit found)
}

fn stream(sample: Sample, jobs: [Job], workers: Int, edit found: Found) {
  require workers >= 1

  var start = 0
  while start < jobs.size {
    var end = start + 1
    while end < jobs.size
        and jobs[start..end + 1].sum(job => Int(job.family.size)) <= max_buckets_per_pass {
      end += 1
    }

    tables = jobs[start..end].map(job => Table { method: job.method, size: job.family.size })
    for i, counters in streaming.count(sample, tables, workers) {
      record(jobs[start + i], counters, edit found)
    }

    start = end
  }
}

// Finds each count's totals from its family's table.
fn record(job: Job, counters: Counters, edit found: Found) {
  all_totals = parallel.map(job.family.counts, count => {
    if count == counters.size() { return counters.totals() }
    var coarser = Counters.new(count)
    coarser.fold_in_table(job.method, counters)
    coarser.totals()
  })

  for i, count in job.family.counts { found[(job.method, count)] = all_totals[i] }
}

// Turns totals into spreads, and leaves the rest to the plain count.
fn settle(sample: Sample, counts: [BucketCount], found: Found) -> Survey {
  var spreads = Map<(Method, Int), Spread>()
  for count in Set.of(counts) {
    for method in counted_methods {
      spreads[(method, count)] = if found.get((method, count)) is some(totals)
          and not is_in_doubt(totals, count) {
        totals.spread(count)
      } else {
        spread.measure(method, sample, count)
      }
    }
  }

  Survey { spreads }
}

// The plain count adds up floats, so its deviation is a little off the exact one. This says whether
// that could change a digit of the report, as when the deviation is exactly 1.
fn is_in_doubt(totals: Totals, count: BucketCount) -> Bool {
  deviation = totals.spread(count).deviation
  mean = F64(totals.hashes) / F64(count)

  // Floats add whole numbers exactly, up to 2^53.
  if totals.hashes % count == 0 and deviation.powi(2) * F64(count) < F64(1 << 52) { return false }

  // It rounds the mean once, and the sum once for each bucket.
  error = F64.epsilon() * (mean + deviation * F64(totals.used_buckets + 16))
  error >= deviation or report.figure(deviation - error) != report.figure(deviation + error)
}
