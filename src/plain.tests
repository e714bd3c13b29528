// The model that the fast ways of counting are compared with.
import ./reduce { BucketCount, Method }
import ./totals { Totals }

pub fn plain_totals(method: Method, hashes: [u32], count: BucketCount) -> Totals {
  var by_bucket = Map<u32, Int>()
  for hash in hashes { by_bucket.increment(method.bucket(hash, count)) }
  loads = by_bucket.values()
  Totals {
    hashes: hashes.size,
    used_buckets: loads.size,
    min_load: loads.min() else Int.max_value(),
    max_load: loads.max() else 0,
    sum_of_squares: loads.sum(load => load * load),
  }
}
