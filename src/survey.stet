// Finds the spreads for all of a run's counts, in the ways that plan.stet chooses. Whichever those
// are, the report shows what the plain count in spread.stet would have it show.
import parallel
import ./counters { Counters, page_size }
import ./families { Family }
import ./groups { Groups }
import ./model { loads, tally }
import ./plan { Way }
import ./reduce { BucketCount, Method, hash_space }
import ./samples { Sample }
import ./spread { Spread }
import ./streaming { Table }
import ./sweep
import ./totals { Totals }

// A mask is only compared where it's proved to agree with modulo, so it needs no count of its own.
const counted_methods: [Method; 2] = [:modulo, :multiply_shift]

type Spreads = Map<(Method, BucketCount), Spread>

pub type Survey { spreads: Spreads, pub readonly hashes: ProofOnly<List<u32>> }
  claim are_right(@spreads, @hashes)

spec fn are_right(spreads: Spreads, hashes: [u32]) -> Bool {
  every key, spread in spreads { spread.describes(loads(key.0, hashes, key.1)) }
}

pub fn Survey.get(self, method: Method, count: BucketCount) -> Spread {
  require method is not :mask or count.is_power_of_two()
  claim result.describes(loads(method, @hashes, count))

  prove if method is :mask {
    loads(:mask, @hashes, count) == loads(:modulo, @hashes, count)
  }

  counted = if method is :mask { Method.modulo } else { method }
  @spreads.get((counted, count)) else panic("every count was surveyed")
}

// Whether `get` has an answer for this count.
pub spec fn Survey.has(self, count: BucketCount) -> Bool {
  @spreads.has((:modulo, count)) and @spreads.has((:multiply_shift, count))
}

// The totals that have been counted in tables so far. Each is exact, and so counts every hash once.
type Found { totals: Map<(Method, BucketCount), Totals> = Map(), hashes: ProofOnly<List<u32>> }
  claim every key, totals in @totals {
    totals.tally() == tally(loads(key.0, @hashes, key.1)) and totals.hashes == @hashes.size
  }

// The hashes may have been counted in another order.
fn Found.add(
  edit self,
  method: Method,
  count: BucketCount,
  totals: Totals,
  counted: ProofOnly<List<u32>>,
) {
  proved require is_permutation(counted, @hashes),
    totals.tally() == tally(loads(method, counted, count))
  claim @hashes == old @hashes

  proof {
    model.order_is_ignored(method, counted, @hashes, count)
    model.loads_add_up(method, @hashes, count)
  }

  @totals[(method, count)] = totals
}

// Each worker has tables of its own, so more of them would cost memory and gain little.
const max_workers = 8

// Fewer hashes than this aren't worth starting a thread for.
const min_hashes_per_worker = 1 << 16

// Tables share a pass over the hashes while together they have at most this many buckets.
const max_buckets_per_pass = 1 << 22

pub fn run(sample: Sample, counts: [BucketCount], cores: Int) -> Survey {
  require cores >= 1
  claim result.hashes == sample.hashes()
  claim every count in counts { result.has(count) }

  // The plain count is slow, so it never gets more hashes than one core sorts in about a second.
  claim before spread.measure(_, measured, _) { measured.size() < 1 << 25 }

  // However long a sequence is, no more than 2^32 of its hashes are counted one by one.
  claim before count_all(_, _, _, _, _) {
    if sample is :sequence(size, _) { size <= hash_space }
  }

  claim before Groups.of(_, _) {
    if sample is :sequence(size, _) { size <= hash_space }
  }

  ways = plan.choose(sample, counts)
  workers = min(cores, max_workers)

  // Tables share their work, so they're all counted first.
  found = count_tables(sample, ways, workers)
  var spreads = Spreads()
  for count, way in ways {
    // Each count is still to come, or has both its spreads.
    invariant every each in counts {
      _rest.has(each) or (spreads.has((:modulo, each)) and spreads.has((:multiply_shift, each)))
    }

    for method in counted_methods {
      spreads[(method, count)] = find_spread(way, sample, method, count, found, workers)
    }
  }

  Survey { spreads, hashes: proof_only(sample.hashes()) }
}

fn find_spread(
  way: Way,
  sample: Sample,
  method: Method,
  count: BucketCount,
  found: Found,
  workers: Int,
) -> Spread {
  spec all = loads(method, sample.hashes(), count)
  proved require way.suits(sample), found.hashes == sample.hashes()
  claim result.describes(all)

  totals = match way {
    :progression(rising) => rising.totals(method, count)
    :laps(repeating) => repeating.totals(method, count, workers)
    :sort => return spread.measure(method, sample, count)
    :sweep | :table => found.totals.get((method, count)) else panic("every table was counted")
  }

  exact = totals.spread(count)
  proof {
    model.loads_add_up(method, sample.hashes(), count)
    spread.tally_gives_the_spread(exact, all)
  }

  exact
}

data Job { method: Method, family: Family }

spec fn Job.is_sound(self) -> Bool { @method is not :mask and @family.is_sound() }

fn with_each_method(all: [Family]) -> List<Job> {
  claim if every family in all { family.is_sound() } {
    every job in result { job.is_sound() }
  }

  all.flat_map(family => counted_methods.map(method => Job { method, family }))
}

fn count_tables(sample: Sample, ways: Map<BucketCount, Way>, most_workers: Int) -> Found {
  require most_workers >= 1
  claim result.hashes == sample.hashes()

  swept = ways.keys().filter(count => ways.get(count) is some(:sweep))
  whole = ways.keys().filter(count => ways.get(count) is some(:table))
  var found = Found { hashes: proof_only(sample.hashes()) }
  if swept.is_empty() and whole.is_empty() { return found }

  workers = min(most_workers, sample.size().ceil_div(min_hashes_per_worker))
  if swept.is_empty() or sample is :grouped(_) {
    count_all(sample, swept, whole, workers, edit found)
  } else {
    grouped = Groups.of(sample, workers)
    proof groups.piles_hold_the_hashes(grouped)
    count_all(:grouped(grouped), swept, whole, workers, edit found)
  }

  found
}

// A sweep also fills the whole table of one family that divides its count. All other families'
// tables are counted directly.
fn count_all(
  sample: Sample,
  swept: [BucketCount],
  whole: [BucketCount],
  workers: Int,
  edit found: Found,
) {
  require workers >= 1, swept.is_empty() or sample is :grouped(_)
  proved require is_permutation(sample.hashes(), found.hashes)
  claim found.hashes == old found.hashes

  var uncounted = families.of_counts(whole)
  for count in swept {
    invariant found.hashes == old found.hashes, every family in uncounted { family.is_sound() }

    :grouped(hashes) = sample else never
    proof groups.piles_hold_the_hashes(hashes)

    // Folding a page into a table that's smaller than it would take many short steps.
    index = uncounted.find_where(family => family.size >= page_size and count % family.size == 0)
    coarser = if index is some(i) { some(uncounted.remove(i)) } else { none }
    for method in counted_methods {
      outcome = sweep.count(hashes, method, count, coarser?.size, workers)
      found.add(method, count, outcome.totals, proof_only(hashes.hashes()))
      if coarser is some(family) and outcome.coarser is some(table) {
        record(Job { method, family: copy family }, table, proof_only(hashes.hashes()), edit found)
      }
    }
  }

  stream(sample, with_each_method(uncounted), workers, edit found)
}

fn stream(sample: Sample, jobs: [Job], workers: Int, edit found: Found) {
  require workers >= 1
  proved require is_permutation(sample.hashes(), found.hashes), every job in jobs { job.is_sound() }
  claim found.hashes == old found.hashes

  var start = 0
  while start < jobs.size {
    var end = start + 1
    while end < jobs.size
        and jobs[start..end + 1].sum(job => Int(job.family.size)) <= max_buckets_per_pass {
      end += 1
    }

    tables = jobs[start..end].map(job => Table { method: job.method, size: job.family.size })
    for i, counters in streaming.count(sample, tables, workers) {
      record(jobs[start + i], counters, proof_only(sample.hashes()), edit found)
    }

    start = end
  }
}

// Finds each count's totals from its family's table.
fn record(job: Job, counters: Counters, counted: ProofOnly<List<u32>>, edit found: Found) {
  proved require is_permutation(counted, found.hashes), job.is_sound()
  proved require counters.holds(job.method, counted, job.family.size)
  claim found.hashes == old found.hashes

  all_totals =
    parallel.map(job.family.counts, count => folded_totals(job.method, counters, count, counted))
  for i, count in job.family.counts { found.add(job.method, count, all_totals[i], counted) }
}

fn folded_totals(
  method: Method,
  finer: Counters,
  count: BucketCount,
  counted: ProofOnly<List<u32>>,
) -> Totals {
  proved require method is not :mask,
    1 <= finer.size() <= reduce.hash_space,
    finer.size() % count == 0
  proved require finer.holds(method, counted, finer.size())
  claim result.tally() == tally(loads(method, counted, count))

  if count == finer.size() { return finer.totals() }
  var coarser = Counters.new(count)
  spec empty = coarser
  coarser.fold_in_table(method, finer)
  proof counters.folding_adds_the_hashes(
    coarser,
    empty,
    finer,
    method,
    [],
    counted,
    count,
    finer.size(),
  )
  prove coarser.loads() == loads(method, counted, count)
  coarser.totals()
}
