import ./reduce { hash_space }

type SmallCount = Int where 1 <= it <= 40

fn expect_plain_report(sample: Sample, counts: [BucketCount]) {
  survey = run(sample, counts, 3)
  for count in counts {
    for method in reduce.methods_for(count) {
      (fast, plain) = (survey.get(method, count), spread.measure(method, sample, count))
      expect Spread { ..fast, deviation: plain.deviation } == plain
      expect (fast.deviation - plain.deviation).abs() <= 1e-9 * plain.deviation
      expect report.figure(fast.deviation) == report.figure(plain.deviation)
    }
  }
}

test "a sequence is reported as by the plain count" (size: u8, bits: u8, count: SmallCount) {
  step = u32(each(1, 3)) <<% Int(bits % 32)
  expect_plain_report(:sequence(Int(size) + 1, step), [count, 1024, count, hash_space])
}

test "a deviation that's on the edge of two figures is left to the plain count" {
  // Loads of 4 and 2 in 18 buckets deviate by exactly 1, which floats may put at 0.999….
  var totals = Totals {}
  for load in [4, 2] { totals.add(load) }
  expect totals.spread(18).deviation == 1.0 and is_in_doubt(totals, 18)
  expect not is_in_doubt(totals, 17) and not is_in_doubt(totals, 6)
}

test "a list is reported as by the plain count" (hashes: List<u32>, counts: List<SmallCount>) {
  all_counts: List<BucketCount> = counts.first_items(5).map(count => Int(count))
  expect_plain_report(:listed(hashes + [7]), all_counts + [128, hash_space])
}

test "tables that need several passes are reported as by the plain count" {
  expect_plain_report(:random(20_000, 1), [12, 1000, 1024, 1_000_003, 1 << 21])
}

test "counts that need the hashes grouped are reported as by the plain count" {
  set_time_limit(120s)
  expect_plain_report(:random(20_000, 1), [12, 1000, 1024, 65_536, 33 << 16, hash_space])
}

test "hashes that come grouped are reported as by the plain count" {
  expect_plain_report(:grouped(Groups.of(:random(500, 1), 2)), [3, 1024, hash_space])
}
