import sim
import ./inputs { SmallCount }

fn expect_plain_report(sample: Sample, counts: [BucketCount]) {
  survey = run(sample, counts, 3)
  for count in counts {
    for method in reduce.methods_for(count) {
      expect survey.get(method, count) == spread.measure(method, sample, count)
    }
  }
}

test "a sequence is reported as by the plain count" (size: u8, bits: u8, count: SmallCount) {
  step = u32(each(1, 3)) <<% Int(bits % 32)
  expect_plain_report(:sequence(Int(size) + 1, step), [count, 1024, count, hash_space])
}

// Reduces the hashes until they're back at 0, and counts each as often as it comes round.
fn spread_by_repeats(method: Method, size: Int, step: u32, count: BucketCount) -> Spread {
  var hashes: List<u32> = [0], next = step
  while next != 0 {
    hashes.push(next)
    next = next +% step
  }

  var by_bucket = Map<u32, Int>()
  for i, hash in hashes.first_items(size) {
    by_bucket.get_or_insert(method.bucket(hash, count), 0) += (size - i).ceil_div(hashes.size)
  }

  all = by_bucket.values()
  var sum_of_squares: i128 = 0
  for load in all { sum_of_squares += i128(load) * load }
  Spread {
    min_load: if all.size < count { 0 } else { all.min() else never },
    max_load: all.max() else never,
    empty_buckets: count - all.size,
    sum_of_squares,
  }
}

test "a sequence of any length is reported with every repeat" (factor: u32, count: SmallCount) {
  step = factor <<% (22 + Sim.below(10))
  size = sim.one_of([hash_space + 1, Int.max_value(), hash_space + 1 + Sim.below(1 << 62)])
  counts: List<BucketCount> = [count, 1 + Sim.below(2000), 1 + Sim.below(hash_space), hash_space]
  survey = run(:sequence(size, step), counts, 3)
  for each in counts {
    for method in reduce.methods_for(each) {
      expect survey.get(method, each) == spread_by_repeats(method, size, step, each)
    }
  }
}

test "a list is reported as by the plain count" (hashes: List<u32>, counts: List<SmallCount>) {
  all_counts: List<BucketCount> = counts.first_items(5).map(count => Int(count))
  expect_plain_report(:listed(hashes + [7]), all_counts + [128, hash_space])
}

test "tables that need several passes are reported as by the plain count" {
  expect_plain_report(:random(20_000, 1), [12, 1000, 1024, 1_000_003, 1 << 21])
}

test "counts that need the hashes grouped are reported as by the plain count" {
  set_time_limit(120s)
  expect_plain_report(:random(20_000, 1), [12, 1000, 1024, 65_536, 33 << 16, hash_space])
}

test "hashes that come grouped are reported as by the plain count" {
  expect_plain_report(:grouped(Groups.of(:random(500, 1), 2)), [3, 1024, hash_space])
}
