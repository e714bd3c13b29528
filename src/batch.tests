import ./reduce { hash_space }

// The output starts full of a number that's seldom a bucket, so a skipped hash shows.
fn batched(method: Method, hashes: [u32], count: BucketCount) -> List<u32> {
  var buckets = List.filled(hashes.size, u32.max_value())
  reduce_by_eights(method, hashes, count, edit buckets)
  buckets
}

test "a full group and a short one, worked by hand" {
  hashes: List<u32> = [10, 11, 12, 13, 14, 15, 16, 17, 0x8000_0001, 0xffff_ffff]
  expect batched(:modulo, hashes, 10) == [0, 1, 2, 3, 4, 5, 6, 7, 9, 5]
  expect batched(:multiply_shift, hashes, 10) == [0, 0, 0, 0, 0, 0, 0, 0, 5, 9]
  expect batched(:mask, hashes, 4) == [2, 3, 0, 1, 2, 3, 0, 1, 1, 3]
}

test "every length of last group, on both sides of a 32-bit count" {
  method = each(Method.all)
  count = each(1, 3, 1024, hash_space - 1, hash_space)
  for size in 0..=40 {
    hashes = List.filled_by(size, i => u32(i + 1) *% 0x9e37_79b9)
    expect batched(method, hashes, count) == hashes.map(hash => method.bucket(hash, count))
  }
}
