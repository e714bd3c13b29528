import ./reduce { hash_space }

type SmallCount = Int where 1 <= it <= 40

fn expect_plain_report(sample: Sample, counts: [BucketCount]) {
  survey = run(sample, counts)
  for count in counts {
    for method in reduce.methods_for(count) {
      (fast, plain) = (survey.get(method, count), spread.measure(method, sample, count))
      expect Spread { ..fast, deviation: plain.deviation } == plain
      expect (fast.deviation - plain.deviation).abs() <= 1e-9 * plain.deviation
      expect report.figure(fast.deviation) == report.figure(plain.deviation)
    }
  }
}

test "a sequence is reported as by the plain count" (size: u8, bits: u8, count: SmallCount) {
  step = u32(each(1, 3)) <<% Int(bits % 32)
  expect_plain_report(:sequence(Int(size) + 1, step), [count, 1024, count, hash_space])
}

test "a deviation that's on the edge of two figures is left to the plain count" {
  // Loads of 4 and 2 in 18 buckets deviate by exactly 1, which floats may put at 0.999….
  var totals = Totals {}
  for load in [4, 2] { totals.add(load) }
  expect totals.spread(18).deviation == 1.0 and is_in_doubt(totals, 18)
  expect not is_in_doubt(totals, 17) and not is_in_doubt(totals, 6)
}
