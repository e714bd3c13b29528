// What the figures of a spread mean. Every way of counting is proved against these definitions, and
// nothing here is compiled.
import ./reduce { BucketCount, Method }

// How many of the hashes the method puts in this bucket.
pub spec fn load(method: Method, hashes: [u32], count: BucketCount, bucket: Int) -> Int {
  claim 0 <= result <= hashes.size

  hashes.count(hash => method.bucket(hash, count) == bucket)
}

// The load of each bucket, even an empty one.
pub spec fn loads(method: Method, hashes: [u32], count: BucketCount) -> [Int] {
  opaque

  claim result.size == count
  claim every bucket in 0..count { result[bucket] == load(method, hashes, count, bucket) }

  range_list(0, count).map(bucket => load(method, hashes, count, bucket))
}

// The loads count each hash once.
pub proof fn loads_add_up(method: Method, hashes: [u32], count: BucketCount) {
  decreases hashes.size
  claim loads(method, hashes, count).sum() == hashes.size

  if hashes.size > 0 {
    earlier = hashes[..hashes.size - 1]
    bucket = Int(method.bucket(hashes[hashes.size - 1], count))
    before = loads(method, earlier, count)
    loads_add_up(method, earlier, count)
    prove loads(method, hashes, count) == before.with_item_at(bucket, before[bucket] + 1)
  }
}

pub proof fn order_is_ignored(method: Method, a: [u32], b: [u32], count: BucketCount) {
  require is_permutation(a, b)
  claim loads(method, a, count) == loads(method, b, count)
}

// How many pairs of the hashes share a bucket. Each pair is counted at its later hash.
pub spec fn pairs(method: Method, hashes: [u32], count: BucketCount) -> Int {
  last = hashes.last() else return 0
  earlier = hashes[..hashes.size - 1]
  pairs(method, earlier, count) + load(method, earlier, count, method.bucket(last, count))
}

pub proof fn squares_give_the_pairs(method: Method, hashes: [u32], count: BucketCount) {
  decreases hashes.size
  claim loads(method, hashes, count).sum(load => load * load)
    == hashes.size + 2 * pairs(method, hashes, count)

  if hashes.size > 0 {
    earlier = hashes[..hashes.size - 1]
    bucket = Int(method.bucket(hashes[hashes.size - 1], count))
    before = loads(method, earlier, count)
    squares_give_the_pairs(method, earlier, count)
    prove loads(method, hashes, count) == before.with_item_at(bucket, before[bucket] + 1)
  }
}

// Each value that's among the hashes, just once.
pub spec fn without_repeats(hashes: [u32]) -> [u32] {
  opaque

  claim every hash: u32 { result.count_of(hash) == Int(hashes.has(hash)) }

  last = hashes.last() else return []
  earlier = hashes[..hashes.size - 1]
  if earlier.has(last) { without_repeats(earlier) } else { without_repeats(earlier) + [last] }
}

// Whether `bits` has just those bits that are the same in every hash.
pub spec fn are_stuck(bits: u32, hashes: [u32]) -> Bool {
  every bit in 0..32 {
    has_bit32(bits, bit)
      == ((every hash in hashes { has_bit32(hash, bit) })
        or (every hash in hashes { not has_bit32(hash, bit) }))
  }
}

pub spec fn occurrences(buckets: [u32], bucket: Int) -> Int {
  buckets.count(each => each == bucket)
}

// Once the hashes are reduced, a bucket's load is how often it occurs.
pub proof fn buckets_give_the_loads(
  method: Method,
  hashes: [u32],
  count: BucketCount,
  buckets: [u32],
) {
  require buckets.size == hashes.size
  require every i in 0..hashes.size { buckets[i] == method.bucket(hashes[i], count) }
  decreases hashes.size
  claim every bucket in 0..count {
    occurrences(buckets, bucket) == load(method, hashes, count, bucket)
  }

  if hashes.size > 0 {
    buckets_give_the_loads(method, hashes[..hashes.size - 1], count, buckets[..hashes.size - 1])
  }
}

// Totals over some loads. `min_load` leaves out the empty buckets.
pub spec data Tally {
  hashes: Int = 0,
  used_buckets: Int = 0,
  min_load: Int = Int.max_value(),
  max_load: Int = 0,
  sum_of_squares: Int = 0,
}

pub spec fn Tally.plus(self, other: Tally) -> Tally {
  Tally {
    hashes: @hashes + other.hashes,
    used_buckets: @used_buckets + other.used_buckets,
    min_load: min(@min_load, other.min_load),
    max_load: max(@max_load, other.max_load),
    sum_of_squares: @sum_of_squares + other.sum_of_squares,
  }
}

// The tally of this many buckets, which each have this load.
pub spec fn even_tally(load: Int, buckets: Int) -> Tally {
  if load == 0 or buckets == 0 { return Tally {} }
  Tally {
    hashes: load * buckets,
    used_buckets: buckets,
    min_load: min(load, Int.max_value()),
    max_load: max(load, 0),
    sum_of_squares: load * load * buckets,
  }
}

pub spec fn tally(loads: [Int]) -> Tally {
  claim result.min_load <= Int.max_value(), result.max_load >= 0
  claim result.hashes == loads.sum()
  claim result.sum_of_squares == loads.sum(load => load * load)
  claim result.used_buckets == loads.count(load => load != 0)

  last = loads.last() else return Tally {}
  tally(loads[..loads.size - 1]).plus(even_tally(last, 1))
}

// A tally's extremes are the least and the greatest of the loads that aren't zero.
pub proof fn tally_has_the_extremes(loads: [Int]) {
  require every load in loads { 0 <= load <= Int.max_value() }
  decreases loads.size

  spec found = tally(loads)
  claim every load in loads { load == 0 or found.min_load <= load <= found.max_load }
  claim if found.used_buckets == 0 {
    found == Tally {}
  } else {
    found.min_load > 0 and loads.has(found.min_load) and loads.has(found.max_load)
  }

  if loads.size > 0 { tally_has_the_extremes(loads[..loads.size - 1]) }
}

pub proof fn tally_splits(loads: [Int], start: Int, middle: Int, end: Int) {
  require 0 <= start <= middle <= end <= loads.size
  decreases end - middle
  claim tally(loads[start..end]) == tally(loads[start..middle]).plus(tally(loads[middle..end]))

  if end > middle { tally_splits(loads, start, middle, end - 1) }
}

pub proof fn tally_is_even(loads: [Int], start: Int, end: Int, load: Int) {
  require 0 <= start <= end <= loads.size
  require every i in start..end { loads[i] == load }
  decreases end - start
  claim tally(loads[start..end]) == even_tally(load, end - start)

  if end > start { tally_is_even(loads, start, end - 1, load) }
}

// It makes no difference to a tally which buckets have the loads.
pub proof fn tally_ignores_places(loads: [Int], places: [Int], placed: [Int]) {
  require places.size == placed.size
  require every i, place in places { 0 <= place < loads.size and loads[place] == placed[i] }
  require every j in 0..places.size {
    every i in 0..j { places[i] != places[j] }
  }

  require every bucket in 0..loads.size { loads[bucket] == 0 or places.has(bucket) }
  decreases places.size
  claim tally(loads) == tally(placed)

  if places.size == 0 {
    tally_is_even(loads, 0, loads.size, 0)
  } else {
    last = places.size - 1
    at = places[last]
    others = loads.with_item_at(at, 0)
    tally_ignores_places(others, places[..last], placed[..last])
    tally_splits(loads, 0, at + 1, loads.size)
    tally_splits(others, 0, at + 1, loads.size)
    prove others[..at] == loads[..at] and others[at + 1..] == loads[at + 1..]
  }
}
