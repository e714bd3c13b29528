// Reduces many hashes at once. `reduce_by_eights` is the code that's timed.
must not panic

import ./reduce { BucketCount, Method }

const group_size = 8

// The plain version, which says what the batched one has to return.
fn reduce_one_by_one(method: Method, hashes: [u32], count: BucketCount, edit buckets: [u32]) {
  require buckets.size == hashes.size
  claim every i in 0..hashes.size { buckets[i] == method.bucket(hashes[i], count) }

  for i, hash in hashes { buckets[i] = method.bucket(hash, count) }
}

pub fn reduce_by_eights(method: Method, hashes: [u32], count: BucketCount, edit buckets: [u32]) {
  require buckets.size == hashes.size
  claim same as reduce_one_by_one
  claim every i in 0..hashes.size { buckets[i] == method.bucket(hashes[i], count) }
  claim every bucket in buckets { bucket < count }

  if u32.of(count) is some(narrow_count) {
    reduce_narrow(method, hashes, narrow_count, edit buckets)
  } else {
    reduce_wide(method, hashes, count, edit buckets)
  }
}

// Every count but 2^32 comes here. Knowing that it fits in 32 bits, the compiler uses a 32-bit
// division, and a vector multiply that's three times as fast as the 64-bit one.
simd fn reduce_narrow(method: Method, hashes: [u32], count: u32, edit buckets: [u32]) {
  require buckets.size == hashes.size, count >= 1

  run_loop_for(method, hashes, count, edit buckets)
}

simd fn reduce_wide(method: Method, hashes: [u32], count: BucketCount, edit buckets: [u32]) {
  require buckets.size == hashes.size

  run_loop_for(method, hashes, count, edit buckets)
}

// Each arm gets its own copy of the loop, so choosing the method is no part of a hash's time.
inline fn run_loop_for(method: Method, hashes: [u32], count: BucketCount, edit buckets: [u32]) {
  require buckets.size == hashes.size

  match method {
    :modulo => run_loop(:modulo, hashes, count, edit buckets)
    :multiply_shift => run_loop(:multiply_shift, hashes, count, edit buckets)
    :mask => run_loop(:mask, hashes, count, edit buckets)
  }
}

inline fn run_loop(method: Method, hashes: [u32], count: BucketCount, edit buckets: [u32]) {
  require buckets.size == hashes.size
  claim same as reduce_one_by_one

  var at: Size = 0
  while at + group_size <= hashes.size {
    invariant buckets == reduce_one_by_one.after(at).buckets

    // Each bucket is stored directly. Gathering the group in a local array first would have
    // modulo, which has no vector instruction, pay to move each lane in and out of a vector.
    for i in 0..group_size { buckets[at + i] = method.bucket(hashes[at + i], count) }
    at += group_size
  }

  for i in at..hashes.size {
    invariant buckets == reduce_one_by_one.after(i).buckets

    buckets[i] = method.bucket(hashes[i], count)
  }
}
