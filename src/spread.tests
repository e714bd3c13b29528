import ./inputs { SmallCount }
import ./plain { as_float }
import ./reduce { hash_space }

// Counts each bucket's hashes in turn, and finds the deviation by another formula.
fn expect_plain_spread(method: Method, hashes: samples.Hashes, count: BucketCount) {
  loads =
    List.filled_by(count, bucket => { hashes.count(hash => method.bucket(hash, count) == bucket) })

  spread = measure(method, :listed(hashes), count)
  expect spread.min_load == loads.min() and spread.max_load == loads.max()
  expect spread.empty_buckets == loads.count(load => load == 0)

  mean = F64(hashes.size) / F64(count)
  var squared_error = 0.0
  for load in loads { squared_error += (F64(load) - mean).powi(2) }
  deviation = as_float(spread.deviation(:listed(hashes), count))
  expect (deviation - (squared_error / F64(count)).sqrt()).abs() < 1e-9
}

test "matches a plain count" (method: Method, hashes: samples.Hashes, count: SmallCount) {
  expect_plain_spread(method, hashes, count)
}

test "matches a plain count over several blocks, with fewer buckets than hashes or more" {
  hashes = List.filled_by(block_size + 52, i => u32(i * i) *% 0x9e37_79b9)
  expect_plain_spread(each(Method.all), hashes, each(16, 1051, 3000))
}

fn deviation_of(method: Method, sample: Sample, count: BucketCount) -> F64 {
  as_float(measure(method, sample, count).deviation(sample, count))
}

test "a spread worked by hand" {
  // The loads are 4, 0, 4 and 0.
  expect measure(:mask, :sequence(8, 2), 4)
    == Spread { min_load: 0, max_load: 4, empty_buckets: 2, sum_of_squares: 32 }
  expect measure(:modulo, :sequence(9, 1), 3)
    == Spread { min_load: 3, max_load: 3, empty_buckets: 0, sum_of_squares: 27 }
  expect deviation_of(:mask, :sequence(8, 2), 4) == 2.0
  expect deviation_of(:modulo, :sequence(9, 1), 3) == 0.0
}

test "2^32 buckets need no counter each" {
  (method, sample) = (each(Method.all), Sample.listed([7, 0xffff_ffff, 7]))
  spread = measure(method, sample, hash_space)
  expect spread.min_load == 0 and spread.max_load == 2 and spread.empty_buckets == hash_space - 2
  expect (deviation_of(method, sample, hash_space) * 65_536.0 - F64(5).sqrt()).abs() < 1e-6
}

test "random hashes deviate about as much as expected" {
  sample = Sample.random(20_000, 1)
  ratio = deviation_of(each(Method.all), sample, 1024) / as_float(random_deviation(sample, 1024))
  expect 0.9 < ratio < 1.1
  expect as_float(random_deviation(:random(100, 1), 2)) == 5.0
  expect as_float(random_deviation(sample, 1)) == 0.0
}
