// Tells chance from skew by the pairs of distinct hashes that share a bucket, and chooses a method.
import ./reduce { BucketCount, Method, hash_space }

pub type DistinctCount = Int where 1 <= it <= hash_space

pub type Verdict = fair | skewed | unknown
pub type Advice = use(Method) | least_skewed(Method) | too_few

pub data Row { method: Method, pairs: Int, max_load: Int, verdict: Verdict }

// With T pairs in all and n buckets, chance has T / n of them share a bucket, with a std dev of
// √(T(n − 1)) / n. The limit is five of those above the mean, plus 2.
pub fn limit(distinct: DistinctCount, count: BucketCount) -> Int {
  all = all_pairs(distinct)
  Int((all + square_root(25 * all * (count - 1))) / count) + 2
}

fn all_pairs(distinct: DistinctCount) -> i128 { i128(distinct) * (distinct - 1) / 2 }

// Rounded down. A float has too few digits for the largest limits.
fn square_root(square: i128) -> i128 {
  require 0 <= square < 1 << 100

  var low: i128 = 0, high: i128 = 1 << 50
  while high - low > 1 {
    middle = (low + high) / 2
    if middle * middle <= square { low = middle } else { high = middle }
  }

  low
}

pub fn verdict(pairs: Int, limit: Int, distinct: DistinctCount) -> Verdict {
  if limit >= all_pairs(distinct) { :unknown } else if pairs <= limit { :fair } else { :skewed }
}

pub fn advice(rows: [Row]) -> Advice {
  require rows.size >= 1

  if rows.any(row => row.verdict is :unknown) { return :too_few }
  fair = rows.filter(row => row.verdict is :fair)
  if fair.min_by(row => row.method.cost) is some(cheapest) { return :use(cheapest.method) }
  least = rows.min_by(row => (row.pairs, row.method.cost)) else never
  :least_skewed(least.method)
}
