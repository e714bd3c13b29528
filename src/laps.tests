import sim
import ./plain { plain_totals }
import ./samples { SampleSize }

fn expect_plain_totals(size: SampleSize, step: u32, count: BucketCount, workers: Int) {
  hashes = List.filled_by(size, i => u32.wrap(i) *% step)
  for method in [Method.modulo, Method.multiply_shift] {
    expect Laps.new(Cycle.of_sequence(size, step)).totals(method, count, workers)
      == plain_totals(method, hashes, count)
  }
}

test "a sequence of a few laps matches a plain count" (factor: u32, extra_hashes: u8) {
  step = (factor | 1) <<% (23 + Sim.below(9))
  for limit in [10, 600, hash_space] {
    expect_plain_totals(4 * Int(extra_hashes) + 1, step, 1 + Sim.below(limit), 1 + Sim.below(8))
  }
}

test "every small case of a lap of 16" {
  step = u32(each(1, 3, 7, 15)) << 28
  for size in 1..=33 {
    for count in 1..=18 { expect_plain_totals(size, step, count, 2) }
  }
}

test "every odd number has an inverse" (number: u32) {
  expect (number | 1) *% inverse_of(number | 1) == 1
}
