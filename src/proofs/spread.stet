// Why a tally, or the runs of sorted buckets, give the spread's figures.
part of spread

pub proof fn tally_gives_the_spread(spread: Spread, loads: [Int]) {
  require loads.size >= 1, spread.shows(tally(loads), loads.size)
  require every load in loads { 0 <= load <= Int.max_value() }
  claim spread.describes(loads)

  model.tally_has_the_extremes(loads)
  prove loads.count(load => load == 0) + loads.count(load => load != 0) == loads.size
}

// Whether the buckets are in order, and each is there as often as its load says.
spec fn are_sorted_buckets(buckets: [u32], loads: [Int]) -> Bool {
  (every j in 0..buckets.size {
    buckets[j] < loads.size and every i in 0..j { buckets[i] <= buckets[j] }
  }) and every bucket in 0..loads.size { occurrences(buckets, bucket) == loads[bucket] }
}

spec fn bucket_at(buckets: [u32], all: [Int], at: Int) -> Int {
  if buckets.get(at) is some(bucket) { bucket } else { all.size }
}

// Whether a run of equal buckets begins at `start`, and goes on as far as `last`.
spec fn is_run(buckets: [u32], start: Int, last: Int) -> Bool {
  start == buckets.size
    or (0 <= start <= last < buckets.size
      and buckets[start] == buckets[last]
      and (start == 0 or buckets[start - 1] != buckets[start]))
}

// A whole run is one bucket's load, and the buckets up to the next run's are empty.
proof fn run_is_a_load(buckets: [u32], all: [Int], start: Int, end: Int) {
  require are_sorted_buckets(buckets, all), 0 <= start <= end <= buckets.size
  require end == 0 or (start < end and is_run(buckets, start, end - 1))
  require end == 0 or end == buckets.size or buckets[end] != buckets[start]

  spec own = if end == 0 { 0 } else { Int(buckets[start]) }
  spec next = bucket_at(buckets, all, end)
  claim tally(all[..next]) == tally(all[..own]).plus(even_tally(end - start, 1))

  gap = if end == 0 { 0 } else { own + 1 }

  model.tally_is_even(all, gap, next, 0)
  model.tally_splits(all, 0, gap, next)
  if end > 0 { occurs_in_a_span(buckets, own, start, end) }
}

proof fn occurs_in_a_span(buckets: [u32], bucket: Int, start: Int, end: Int) {
  require 0 <= start <= end, every i, each in buckets { (each == bucket) == (start <= i < end) }
  decreases buckets.size
  claim occurrences(buckets, bucket) == min(end, buckets.size) - min(start, buckets.size)

  if buckets.size > 0 {
    occurs_in_a_span(buckets[..buckets.size - 1], bucket, start, end)
  }
}
