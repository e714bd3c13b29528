// How evenly a method fills the buckets. A bucket's load is the number of hashes that land in it.
// This is the plain count, which says what the quicker ways in survey.stet have to report.
import sorted/numbers
import ./batch
import ./model { Tally, tally }
import ./reduce { BucketCount, Method }
import ./samples { Sample, block_size }

// `deviation` is the standard deviation of the loads, over all the buckets.
pub data Spread { min_load: Int, max_load: Int, empty_buckets: Int, deviation: F64 }

// Whether these are the least and the greatest of the loads, and the number that are zero.
pub spec fn Spread.describes(self, loads: [Int]) -> Bool {
  opaque
  loads.has(@min_load)
    and loads.has(@max_load)
    and (every load in loads { @min_load <= load <= @max_load })
    and @empty_buckets == loads.count(load => load == 0)
}

// Whether the figures are those of this tally, once the empty buckets are put back.
pub spec fn Spread.shows(self, tally: Tally, count: Int) -> Bool {
  @empty_buckets == count - tally.used_buckets
    and @min_load == (if @empty_buckets > 0 { 0 } else { tally.min_load })
    and @max_load == tally.max_load
}

pub proof fn tally_gives_the_spread(spread: Spread, loads: [Int]) {
  require loads.size >= 1, spread.shows(tally(loads), loads.size)
  require every load in loads { 0 <= load <= Int.max_value() }
  claim spread.describes(loads)

  model.tally_has_the_extremes(loads)
  prove loads.count(load => load == 0) + loads.count(load => load != 0) == loads.size
  count_range(loads, load => load == 0)
  unfold spread.describes(loads)
}

pub fn mean_load(sample: Sample, count: BucketCount) -> F64 { F64(sample.size()) / F64(count) }

// The deviation to expect if each hash chose its bucket at random.
pub fn random_deviation(sample: Sample, count: BucketCount) -> F64 {
  (mean_load(sample, count) * (1.0 - 1.0 / F64(count))).sqrt()
}

pub fn measure(method: Method, sample: Sample, count: BucketCount) -> Spread {
  var summary = Summary { mean: mean_load(sample, count) }

  // Counters take 8 bytes for each bucket, and sorting takes 4 for each hash. Use the smaller.
  if count <= sample.size() / 2 {
    each_counted_load(method, sample, count, load => summary.add(load))
  } else {
    each_sorted_load(method, sample, count, load => summary.add(load))
  }

  summary.finish(count)
}

// Visits the load of each bucket that isn't empty, by keeping a counter for every bucket.
fn each_counted_load(method: Method, sample: Sample, count: BucketCount, visit: fn(Int)) {
  var loads = List.filled(count, 0)
  each_reduced_block(method, sample, count, buckets => {
    for bucket in buckets { loads[bucket] += 1 }
  })

  for load in loads {
    if load > 0 { visit(load) }
  }
}

// Visits the same loads, by sorting the hashes' buckets and measuring each run of equal ones.
fn each_sorted_load(method: Method, sample: Sample, count: BucketCount, visit: fn(Int)) {
  var buckets = List<u32>()
  buckets.reserve(sample.size())
  each_reduced_block(method, sample, count, block => buckets.extend(block))
  numbers.sort_u32s(edit buckets)

  var run_start = 0
  for end in 1..=buckets.size {
    if end == buckets.size or buckets[end] != buckets[run_start] {
      visit(end - run_start)
      run_start = end
    }
  }
}

fn each_reduced_block(method: Method, sample: Sample, count: BucketCount, visit: fn([u32])) {
  var cursor = sample.start_part(0, 1), block = [u32(0); block_size], buckets = [u32(0); block_size]
  loop {
    size = sample.read(edit cursor, edit block)
    if size == 0 { return }
    batch.reduce_by_eights(method, block[..size], count, edit buckets[..size])
    visit(buckets[..size])
  }
}

// Running totals over the buckets that aren't empty.
type Summary {
  mean: F64,
  used_buckets: Int = 0,
  min_load: Int = Int.max_value(),
  max_load: Int = 0,
  squared_error: F64 = 0.0,
}

fn Summary.add(edit self, load: Int) {
  @used_buckets += 1
  @min_load = min(@min_load, load)
  @max_load = max(@max_load, load)
  @squared_error += (F64(load) - @mean).powi(2)
}

// Accounts for the empty buckets all at once, since there may be billions of them.
fn Summary.finish(self, count: BucketCount) -> Spread {
  empty_buckets = count - @used_buckets
  squared_error = @squared_error + F64(empty_buckets) * @mean.powi(2)
  Spread {
    min_load: if empty_buckets > 0 { 0 } else { @min_load },
    max_load: @max_load,
    empty_buckets,
    deviation: (squared_error / F64(count)).sqrt(),
  }
}
