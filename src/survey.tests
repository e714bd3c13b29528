import ./reduce { hash_space }

type SmallCount = Int where 1 <= it <= 40

fn expect_plain_report(sample: Sample, counts: [BucketCount]) {
  survey = run(sample, counts, 3)
  for count in counts {
    for method in reduce.methods_for(count) {
      expect survey.get(method, count) == spread.measure(method, sample, count)
    }
  }
}

test "a sequence is reported as by the plain count" (size: u8, bits: u8, count: SmallCount) {
  step = u32(each(1, 3)) <<% Int(bits % 32)
  expect_plain_report(:sequence(Int(size) + 1, step), [count, 1024, count, hash_space])
}

test "a list is reported as by the plain count" (hashes: List<u32>, counts: List<SmallCount>) {
  all_counts: List<BucketCount> = counts.first_items(5).map(count => Int(count))
  expect_plain_report(:listed(hashes + [7]), all_counts + [128, hash_space])
}

test "tables that need several passes are reported as by the plain count" {
  expect_plain_report(:random(20_000, 1), [12, 1000, 1024, 1_000_003, 1 << 21])
}

test "counts that need the hashes grouped are reported as by the plain count" {
  set_time_limit(120s)
  expect_plain_report(:random(20_000, 1), [12, 1000, 1024, 65_536, 33 << 16, hash_space])
}

test "hashes that come grouped are reported as by the plain count" {
  expect_plain_report(:grouped(Groups.of(:random(500, 1), 2)), [3, 1024, hash_space])
}
