// Tells chance from skew, by the pairs of distinct hashes that share a bucket and by the fullest
// bucket, and chooses a method.
import ./reduce { BucketCount, Method, hash_space }

pub type DistinctCount = Int where 1 <= it <= hash_space

pub type Verdict = fair | crowded | skewed | unknown
pub type Advice = use(Method) | least_skewed(Method) | too_few

// With this many distinct hashes, a fair method makes at most `limit` pairs, and puts at most `cap`
// hashes in one bucket. Evenly spread hashes make few pairs, so the limit alone would leave room
// for one very long chain.
pub data Bounds { distinct: DistinctCount, limit: Int, cap: Int }

pub data JudgedRow { method: Method, pairs: Int, max_load: Int, verdict: Verdict }

// Whether `pairs` is at most (T + 5√(T(n − 1))) / n, where T is D(D − 1) / 2.
spec fn is_within_chance(pairs: Int, distinct: Int, count: Int) -> Bool {
  all = distinct * (distinct - 1) / 2
  excess = pairs * count - all
  excess <= 0 or excess * excess <= 25 * all * (count - 1)
}

// Whether this is that amount, rounded down, plus 2.
spec fn is_limit(limit: Int, distinct: Int, count: Int) -> Bool {
  is_within_chance(limit - 2, distinct, count) and not is_within_chance(limit - 1, distinct, count)
}

// Whether `load` is at most M + 8√M + 20, where M is the mean load, rounded up.
spec fn is_within_cap(load: Int, distinct: Int, count: BucketCount) -> Bool {
  mean = (distinct + count - 1) / count
  excess = load - mean - 20
  excess <= 0 or excess * excess <= 64 * mean
}

spec fn is_cap(cap: Int, distinct: Int, count: BucketCount) -> Bool {
  every load: Int { (load <= cap) == is_within_cap(load, distinct, count) }
}

pub spec fn Bounds.are_for(self, distinct: Int, count: BucketCount) -> Bool {
  @distinct == distinct and is_limit(@limit, distinct, count) and is_cap(@cap, distinct, count)
}

pub proof fn bounds_are_unique(a: Bounds, b: Bounds, distinct: Int, count: BucketCount) {
  require a.are_for(distinct, count), b.are_for(distinct, count)
  claim a == b

  fewer_are_within_chance(a.limit - 1, b.limit - 2, distinct, count)
  fewer_are_within_chance(b.limit - 1, a.limit - 2, distinct, count)
}

proof fn fewer_are_within_chance(fewer: Int, pairs: Int, distinct: Int, count: BucketCount) {
  claim if fewer <= pairs and is_within_chance(pairs, distinct, count) {
    is_within_chance(fewer, distinct, count)
  }
}

pub spec fn JudgedRow.has_its_verdict(self, bounds: Bounds) -> Bool {
  could_fail = bounds.limit < bounds.distinct * (bounds.distinct - 1) / 2
  match @verdict {
    :fair => could_fail and @pairs <= bounds.limit and @max_load <= bounds.cap
    :crowded => could_fail and @pairs <= bounds.limit and @max_load > bounds.cap
    :skewed => could_fail and @pairs > bounds.limit
    :unknown => not could_fail
  }
}

spec fn is_as_cheap(method: Method, other: Method) -> Bool {
  method == other or method is :mask or other is :modulo
}

pub spec fn Advice.follows_from(self, rows: [JudgedRow]) -> Bool {
  is_known = every row in rows { row.verdict is not :unknown }
  match self {
    :use(method) => is_known
      and (any row in rows { row.method == method and row.verdict is :fair })
      and every row in rows { row.verdict is not :fair or is_as_cheap(method, row.method) }
    :least_skewed(method) => any least in rows {
      least.method == method and every row in rows {
        row.verdict is :crowded | :skewed
          and (least.pairs < row.pairs
            or (least.pairs == row.pairs and is_as_cheap(method, row.method)))
      }
    }
    :too_few => not is_known
  }
}

pub fn Bounds.new(distinct: DistinctCount, count: BucketCount) -> Bounds {
  claim result.are_for(distinct, count)

  Bounds { distinct, limit: limit(distinct, count), cap: cap(distinct, count) }
}

// With T pairs in all and n buckets, chance has T / n of them share a bucket, with a std dev of
// √(T(n − 1)) / n. The limit is five of those above the mean, plus 2.
fn limit(distinct: DistinctCount, count: BucketCount) -> Int {
  claim is_limit(result, distinct, count)

  all = all_pairs(distinct)
  Int((all + square_root(25 * all * (count - 1))) / count) + 2
}

fn all_pairs(distinct: DistinctCount) -> i128 { i128(distinct) * (distinct - 1) / 2 }

// Rounded down. A float has too few digits for the largest limits.
fn square_root(square: i128) -> i128 {
  require 0 <= square < 1 << 100
  claim result >= 0 and result * result <= square < (result + 1) * (result + 1)

  var low: i128 = 0, high: i128 = 1 << 50
  while high - low > 1 {
    // The root is at least `low`, and below `high`.
    invariant 0 <= low < high, low * low <= square < high * high

    middle = (low + high) / 2
    if middle * middle <= square { low = middle } else { high = middle }
  }

  low
}

fn cap(distinct: DistinctCount, count: BucketCount) -> Int {
  claim is_cap(result, distinct, count)

  mean = distinct.ceil_div(count)
  mean + (64 * mean).isqrt() + 20
}

pub fn Bounds.verdict(self, pairs: Int, max_load: Int) -> Verdict {
  if @limit >= all_pairs(@distinct) { return :unknown }
  if pairs > @limit { :skewed } else if max_load > @cap { :crowded } else { :fair }
}

pub fn advice(rows: [JudgedRow]) -> Advice {
  require rows.size >= 1
  claim result.follows_from(rows)

  if rows.any(row => row.verdict is :unknown) { return :too_few }
  fair = rows.filter(row => row.verdict is :fair)
  if fair.min_by(row => row.method.cost) is some(cheapest) { return :use(cheapest.method) }
  least = rows.min_by(row => (row.pairs, row.method.cost)) else never
  :least_skewed(least.method)
}
