import ./reduce { hash_space }

type SmallCount = Int where 1 <= it <= 40

// Counts each bucket's hashes in turn, and finds the deviation by another formula.
fn expect_plain_spread(method: Method, hashes: samples.Hashes, count: BucketCount) {
  loads =
    List.filled_by(count, bucket => { hashes.count(hash => method.bucket(hash, count) == bucket) })

  spread = measure(method, :listed(hashes), count)
  expect spread.min_load == loads.min() and spread.max_load == loads.max()
  expect spread.empty_buckets == loads.count(load => load == 0)

  deviation = F64(count * loads.sum(load => load * load) - hashes.size.pow(2)).sqrt() / F64(count)
  expect (spread.deviation - deviation).abs() < 1e-9
}

test "matches a plain count" (method: Method, hashes: samples.Hashes, count: SmallCount) {
  expect_plain_spread(method, hashes, count)
}

test "matches a plain count over several blocks, by counters and by sorting" {
  hashes = List.filled_by(block_size + 52, i => u32(i * i) *% 0x9e37_79b9)
  expect_plain_spread(each(Method.all), hashes, each(16, hashes.size / 2, hashes.size / 2 + 1))
}

test "a spread worked by hand" {
  // The loads are 4, 0, 4 and 0.
  expect measure(:mask, :sequence(8, 2), 4)
    == Spread { min_load: 0, max_load: 4, empty_buckets: 2, deviation: 2.0 }
  expect measure(:modulo, :sequence(9, 1), 3)
    == Spread { min_load: 3, max_load: 3, empty_buckets: 0, deviation: 0.0 }
}

test "2^32 buckets need no counter each" {
  spread = measure(each(Method.all), :listed([7, 0xffff_ffff, 7]), hash_space)
  expect spread.min_load == 0 and spread.max_load == 2 and spread.empty_buckets == hash_space - 2
  expect (spread.deviation * 65_536.0 - F64(5).sqrt()).abs() < 1e-6
}

test "random hashes deviate about as much as expected" {
  sample = Sample.random(20_000, 1)
  ratio = measure(each(Method.all), sample, 1024).deviation / random_deviation(sample, 1024)
  expect 0.9 < ratio < 1.1
  expect random_deviation(:random(100, 1), 2) == 5.0 and random_deviation(sample, 1) == 0.0
}
