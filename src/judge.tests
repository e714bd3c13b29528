import ./groups { Groups }
import ./inputs { SmallCount }
import ./plain { hashes_of, plain_stuck_bits }
import ./reduce { Method, hash_space }

// Looks at every pair of different hashes.
fn plain_pairs(method: Method, hashes: [u32], count: BucketCount) -> Int {
  buckets = hashes.map(hash => method.bucket(hash, count))
  var pairs = 0
  for i, bucket in buckets { pairs += buckets[..i].count(other => other == bucket) }
  pairs
}

fn expect_plain_judgement(sample: Sample, counts: [BucketCount]) {
  all = hashes_of(sample)
  hashes = Set.of(all).keys()
  judgement = run(sample, counts, 3)
  expect judgement.distinct == hashes.size and judgement.stuck_bits == plain_stuck_bits(all)
  expect judgement.sections.map(each => each.count) == counts
  for each in judgement.sections {
    expect each.bounds == Bounds.new(hashes.size, each.count)
    expect each.rows.map(row => row.method) == reduce.methods_for(each.count)
    for row in each.rows {
      expect row.pairs == plain_pairs(row.method, hashes, each.count)
      expect row.max_load == plain.plain_totals(row.method, hashes, each.count).max_load
      if each.advice == :use(row.method) { expect row.pairs <= each.bounds.limit }
    }
  }
}

test "a list is judged as by looking at every pair" (hashes: samples.Hashes, count: SmallCount) {
  expect_plain_judgement(:listed(hashes), [count, 16, count, hash_space])
}

test "a sequence is judged as by looking at every pair" (size: u8, factor: u32, count: SmallCount) {
  expect_plain_judgement(:sequence(Int(size) + 1, factor <<% each(0, 26)), [count, hash_space])
}

test "random and grouped hashes are judged as by looking at every pair" {
  sample = Sample.random(500, 1)
  expect_plain_judgement(each(sample, :grouped(Groups.of(sample, 2))), [1, 1000, 1024])
}

test "repeats and order change nothing" (hashes: samples.Hashes, repeats: u8, count: SmallCount) {
  shuffled = hashes.reversed() + List.filled(repeats, hashes[0]) + hashes
  expect run(:listed(shuffled), [count, 8], 1) == run(:listed(hashes), [count, 8], 1)
}

test "hot keys don't hide a poor hash, or condemn a good one" {
  keys = List.filled_by(20_000, i => if i % 4 == 0 { i / 4 } else { i % 3 })
  mixed = hashes_of(:random(5000, 1))
  good = run(:listed(keys.map(key => mixed[key])), [1024], 1)
  poor = run(:listed(keys.map(key => mixed[key] & ~3)), [1024], 1)
  expect good.sections[0].advice == :use(:mask)
  expect poor.sections[0].advice == :use(:multiply_shift)
}
