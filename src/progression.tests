import sim
import ./inputs { any_up_to }
import ./plain { as_float, plain_totals }
import ./samples { SampleSize }

fn progression_of(size: SampleSize, step: u32) -> Progression? {
  Progression.of_cycle(Cycle.of_sequence(size, step))
}

fn expect_plain_totals(size: SampleSize, step: u32, count: BucketCount) {
  terms = progression_of(size, step) else panic("the sequence is a progression")
  hashes = List.filled_by(size, i => u32.wrap(i) *% step)
  for method in [Method.modulo, Method.multiply_shift] {
    expect terms.totals(method, count) == plain_totals(method, hashes, count)
  }
}

test "a sequence that doesn't wrap matches a plain count" (extra_hashes: u8) {
  size = Int(extra_hashes) + 1
  step = (hash_space - 1) / max(1, size - 1) / any_up_to(1000)
  expect_plain_totals(size, u32(step), any_up_to(hash_space))
  expect_plain_totals(size, u32(step), 1 + Sim.below(2 * size))
}

test "a sequence that wraps onto itself matches a plain count" (extra_hashes: u8) {
  step = sim.one_of([0, 1 << 31, 1 << 29, 1 << 27, 1 << 26, 1 << 25, 1 << 24])
  expect_plain_totals(Int(extra_hashes) + 1, u32(step), any_up_to(hash_space))
  expect_plain_totals(Int(extra_hashes) + 1, u32(step), 1 + Sim.below(140))
}

test "every small case of a sequence that wraps onto itself" {
  for size in 1..=40 {
    for count in 1..=18 { expect_plain_totals(size, 1 << 28, count) }
  }
}

test "the smallest and largest steps and counts" {
  expect_plain_totals(2, each(0, 1, u32.max_value()), each(1, 2, hash_space - 1, hash_space))
}

test "a sequence that wraps to land between its hashes is left to be counted" {
  expect progression_of(3, 0x6000_0000) is not none
  expect progression_of(4, 0x6000_0000) is none
}

test "the longest sequence doesn't overflow" {
  (count, step) = (each(1, 1000, hash_space), u32(each(0, 1, 64)))
  terms = progression_of(Int.max_value(), step) else panic("it wraps onto itself")
  totals = terms.totals(each(Method.modulo, Method.multiply_shift), count)
  expect totals.hashes == Int.max_value()
  expect as_float(totals.spread(count).deviation(:sequence(totals.hashes, step), count)) >= 0.0
}
