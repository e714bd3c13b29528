// Finds the spreads for all of a run's counts, by the quickest way that suits the sample. Whichever
// it takes, the report shows what the plain count in spread.stet would have it show.
import parallel
import ./counters { Counters, page_size }
import ./families { Family }
import ./groups { Groups }
import ./laps { Laps }
import ./model { loads, tally }
import ./progression { Progression }
import ./reduce { BucketCount, Method, hash_space }
import ./samples { Sample }
import ./spread { Spread }
import ./streaming { Table }
import ./sweep
import ./totals { Totals }

// A mask is only compared where it's proved to agree with modulo, so it needs no count of its own.
const counted_methods: [Method; 2] = [:modulo, :multiply_shift]

type Spreads = Map<(Method, BucketCount), Spread>

pub type Survey { spreads: Spreads, pub readonly hashes: ProofOnly<List<u32>> }
  claim are_right(@spreads, @hashes)

spec fn are_right(spreads: Spreads, hashes: [u32]) -> Bool {
  every key, spread in spreads { spread.describes(loads(key.0, hashes, key.1)) }
}

pub fn Survey.get(self, method: Method, count: BucketCount) -> Spread {
  require method is not :mask or count.is_power_of_two()
  claim result.describes(loads(method, @hashes, count))

  prove if method is :mask {
    loads(:mask, @hashes, count) == loads(:modulo, @hashes, count)
  }

  counted = if method is :mask { Method.modulo } else { method }
  @spreads.get((counted, count)) else panic("every count was surveyed")
}

// The totals that have been found so far. Each is exact, and so counts every hash once.
type Found { totals: Map<(Method, BucketCount), Totals> = Map(), hashes: ProofOnly<List<u32>> }
  claim every key, totals in @totals {
    totals.tally() == tally(loads(key.0, @hashes, key.1)) and totals.hashes == @hashes.size
  }

// The hashes may have been counted in another order.
fn Found.add(
  edit self,
  method: Method,
  count: BucketCount,
  totals: Totals,
  counted: ProofOnly<List<u32>>,
) {
  proved require is_permutation(counted, @hashes),
    totals.tally() == tally(loads(method, counted, count))
  claim @hashes == old @hashes

  proof {
    model.order_is_ignored(method, counted, @hashes, count)
    model.loads_add_up(method, @hashes, count)
  }

  @totals[(method, count)] = totals
}

// Each worker has tables of its own, so more of them would cost memory and gain little.
const max_workers = 8

// Fewer hashes than this aren't worth starting a thread for.
const min_hashes_per_worker = 1 << 16

// With more buckets for each hash than this, sorting the hashes is quicker than reading the table.
const max_buckets_per_hash = 128

// Tables share a pass over the hashes while together they have at most this many buckets.
const max_buckets_per_pass = 1 << 22

// A larger table than this falls out of a core's cache, so it pays to group the hashes first.
const max_cached_buckets = 1 << 21

// But the groups take 3 bytes for each hash, and a worker's table only about 1 for each bucket.
const max_grouped_hashes_per_bucket = 4

pub fn run(sample: Sample, counts: [BucketCount], cores: Int) -> Survey {
  require cores >= 1
  claim result.hashes == sample.hashes()
  claim every count in counts { result.has(count) }

  // The plain count is slow, so it never gets more hashes than one core sorts in about a second.
  claim before spread.measure(_, measured, _) { measured.size() < 1 << 25 }

  // However long a sequence is, no more than 2^32 of its hashes are counted one by one.
  claim before count_all(_, _, _, _) {
    if sample is :sequence(size, _) { size <= hash_space }
  }

  claim before Groups.of(_, _) {
    if sample is :sequence(size, _) { size <= hash_space }
  }

  var found = Found { hashes: proof_only(sample.hashes()) }
  if sample is :sequence(size, step) and Progression.of_sequence(size, step) is some(terms) {
    for count in counts {
      for method in counted_methods {
        found.add(method, count, terms.totals(method, count), proof_only(terms.hashes()))
      }
    }
  } else if sample is :sequence(size, step) and size > hash_space {
    repeating = Laps.of_sequence(size, step)
    for count in Set.of(counts) {
      for method in counted_methods {
        totals = repeating.totals(method, count, min(cores, max_workers))
        found.add(method, count, totals, proof_only(sample.hashes()))
      }
    }
  } else {
    workers = min(min(cores, max_workers), sample.size().ceil_div(min_hashes_per_worker))
    dense = counts.filter(count => not is_sparse(sample, count))
    largest = dense.max() else 0
    is_worth_grouping = sample is not :grouped(_)
      and largest > max_cached_buckets
      and sample.size() <= max_grouped_hashes_per_bucket * largest
    if is_worth_grouping {
      grouped = Groups.of(sample, workers)
      proof groups.piles_hold_the_hashes(grouped)
      count_all(:grouped(grouped), dense, workers, edit found)
    } else {
      count_all(sample, dense, workers, edit found)
    }
  }

  settle(sample, counts, found)
}

fn is_sparse(sample: Sample, count: BucketCount) -> Bool {
  count / max_buckets_per_hash > sample.size()
}

// Whether `get` has an answer for this count.
pub spec fn Survey.has(self, count: BucketCount) -> Bool {
  @spreads.has((:modulo, count)) and @spreads.has((:multiply_shift, count))
}

data Job { method: Method, family: Family }

spec fn Job.is_sound(self) -> Bool { @method is not :mask and @family.is_sound() }

fn with_each_method(all: [Family]) -> List<Job> {
  claim if every family in all { family.is_sound() } {
    every job in result { job.is_sound() }
  }

  all.flat_map(family => counted_methods.map(method => Job { method, family }))
}

// If the hashes are grouped, each large count is swept, which also fills the table of one small
// family that divides it. All other families' tables are counted directly.
fn count_all(sample: Sample, counts: [BucketCount], workers: Int, edit found: Found) {
  require workers >= 1
  proved require is_permutation(sample.hashes(), found.hashes)
  claim found.hashes == old found.hashes

  :grouped(hashes) = sample else {
    stream(sample, with_each_method(families.of_counts(counts)), workers, edit found)
    return
  }

  proof groups.piles_hold_the_hashes(hashes)
  var small = families.of_counts(counts.filter(count => count <= max_cached_buckets))
  for count in Set.of(counts.filter(count => count > max_cached_buckets)) {
    invariant found.hashes == old found.hashes, every family in small { family.is_sound() }

    // Folding a page into a table that's smaller than it would take many short steps.
    index = small.find_where(family => family.size >= page_size and count % family.size == 0)
    coarser = if index is some(i) { some(small.remove(i)) } else { none }
    for method in counted_methods {
      outcome = sweep.count(hashes, method, count, coarser?.size, workers)
      found.add(method, count, outcome.totals, proof_only(hashes.hashes()))
      if coarser is some(family) and outcome.coarser is some(table) {
        record(Job { method, family: copy family }, table, proof_only(hashes.hashes()), edit found)
      }
    }
  }

  stream(sample, with_each_method(small), workers, edit found)
}

fn stream(sample: Sample, jobs: [Job], workers: Int, edit found: Found) {
  require workers >= 1
  proved require is_permutation(sample.hashes(), found.hashes), every job in jobs { job.is_sound() }
  claim found.hashes == old found.hashes

  var start = 0
  while start < jobs.size {
    var end = start + 1
    while end < jobs.size
        and jobs[start..end + 1].sum(job => Int(job.family.size)) <= max_buckets_per_pass {
      end += 1
    }

    tables = jobs[start..end].map(job => Table { method: job.method, size: job.family.size })
    for i, counters in streaming.count(sample, tables, workers) {
      record(jobs[start + i], counters, proof_only(sample.hashes()), edit found)
    }

    start = end
  }
}

// Finds each count's totals from its family's table.
fn record(job: Job, counters: Counters, counted: ProofOnly<List<u32>>, edit found: Found) {
  proved require is_permutation(counted, found.hashes), job.is_sound()
  proved require counters.holds(job.method, counted, job.family.size)
  claim found.hashes == old found.hashes

  all_totals =
    parallel.map(job.family.counts, count => folded_totals(job.method, counters, count, counted))
  for i, count in job.family.counts { found.add(job.method, count, all_totals[i], counted) }
}

fn folded_totals(
  method: Method,
  finer: Counters,
  count: BucketCount,
  counted: ProofOnly<List<u32>>,
) -> Totals {
  proved require method is not :mask,
    1 <= finer.size() <= reduce.hash_space,
    finer.size() % count == 0
  proved require finer.holds(method, counted, finer.size())
  claim result.tally() == tally(loads(method, counted, count))

  if count == finer.size() { return finer.totals() }
  var coarser = Counters.new(count)
  spec empty = coarser
  coarser.fold_in_table(method, finer)
  proof counters.folding_adds_the_hashes(
    coarser,
    empty,
    finer,
    method,
    [],
    counted,
    count,
    finer.size(),
  )
  prove coarser.loads() == loads(method, counted, count)
  coarser.totals()
}

// Turns totals into spreads, and leaves the sparse tables to the plain count.
fn settle(sample: Sample, counts: [BucketCount], found: Found) -> Survey {
  proved require found.hashes == sample.hashes()
  claim result.hashes == sample.hashes(), every count in counts { result.has(count) }

  var spreads = Spreads()
  for count in Set.of(counts) {
    for method in counted_methods {
      spreads[(method, count)] = found.spread(sample, method, count)
    }
  }

  Survey { spreads, hashes: proof_only(sample.hashes()) }
}

fn Found.spread(self, sample: Sample, method: Method, count: BucketCount) -> Spread {
  spec all = loads(method, sample.hashes(), count)
  proved require @hashes == sample.hashes()
  claim result.describes(all)

  if @totals.get((method, count)) is some(totals) {
    exact = totals.spread(count)
    proof spread.tally_gives_the_spread(exact, all)
    return exact
  }

  if not is_sparse(sample, count) { panic("only a sparse table is left uncounted") }
  spread.measure(method, sample, count)
}
