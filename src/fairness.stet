// The proof that multiply-shift is as fair as any reduction can be. Nothing here is compiled.
//
// The hashes that land in a bucket are consecutive. Each such run starts at a multiple of
// 2^32 / count, rounded up, so its length is 2^32 / count rounded one way or the other.
import ./reduce { BucketCount, Method, hash_space }

// How many of the hashes below `end` multiply-shift puts in this bucket.
spec fn load_below(end: Int, bucket: Int, count: BucketCount) -> Int {
  require 0 <= end <= hash_space

  range_list(0, end).count(hash => Method.multiply_shift.bucket(u32(hash), count) == bucket)
}

// Over all 2^32 hashes, any two buckets' loads are within one of each other.
pub proof fn multiply_shift_is_fair(count: BucketCount, a: Int, b: Int) {
  require 0 <= a < count, 0 <= b < count
  claim -1 <= load_below(hash_space, a, count) - load_below(hash_space, b, count) <= 1

  load_is_an_even_share(a, count)
  load_is_an_even_share(b, count)
}

// Every bucket gets its share of the hashes, rounded down or up, so none is left unused.
pub proof fn load_is_an_even_share(bucket: Int, count: BucketCount) {
  require 0 <= bucket < count
  claim hash_space / count <= load_below(hash_space, bucket, count) <= hash_space.ceil_div(count)
  claim load_below(hash_space, bucket, count) >= 1

  load_is_a_run(hash_space, bucket, count)
}

// The lowest hash that lands in this bucket.
spec fn run_start(bucket: Int, count: BucketCount) -> Int { (bucket * hash_space).ceil_div(count) }

proof fn load_is_a_run(end: Int, bucket: Int, count: BucketCount) {
  require 0 <= end <= hash_space, 0 <= bucket < count
  decreases end
  claim load_below(end, bucket, count)
    == min(end, run_start(bucket + 1, count)) - min(end, run_start(bucket, count))

  if end > 0 { load_is_a_run(end - 1, bucket, count) }
}
