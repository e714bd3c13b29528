import big { Integer }

test "known limits, from two hashes to all 2^32" {
  expect [limit(12, 7), limit(12, 4), limit(2, 1), limit(2, 1000)] == [25, 36, 3, 2]
  expect limit(1_000_000, 1009) == 495_650_893
  expect limit(hash_space, 3) == 3_074_457_352_060_709_547
  expect limit(hash_space, hash_space) == 2_147_715_354
}

test "a limit whose exact value is whole isn't rounded down past it" {
  expect limit(9, 2) == (36 + 5 * 6) / 2 + 2
}

test "all 2^32 hashes in one bucket, and one hash in any number" {
  expect limit(hash_space, 1) == Int.max_value() - (1 << 31) + 3
  expect limit(1, each(1, hash_space)) == 2
}

test "a limit is rounded down from its exact value" (distinct: DistinctCount, count: BucketCount) {
  twice_all = Integer.from_int(distinct).mul_int(distinct - 1)
  twice_root = twice_all.mul_int(50).mul_int(count - 1).magnitude.sqrt().to_integer()
  division = twice_all.add(twice_root).div_rem_floor(Integer.from_int(2 * count)) else never
  expect division.quotient.add_int(2).to_int() == limit(distinct, count)
}

test "pairs at the limit are fair, unless no method could pass it" {
  bounds = Bounds { distinct: 12, limit: 36, cap: 29 }
  expect bounds.verdict(pairs: 36, max_load: 9) == :fair
  expect bounds.verdict(pairs: 37, max_load: 9) == :skewed

  // Twelve hashes make 66 pairs at most.
  expect Bounds { ..bounds, limit: 65 }.verdict(pairs: 66, max_load: 12) == :skewed
  expect Bounds { ..bounds, limit: 66 }.verdict(pairs: 66, max_load: 12) == :unknown
  expect Bounds { ..bounds, limit: 66 }.verdict(pairs: 0, max_load: 1) == :unknown
}

test "the cap is from the mean rounded up, and is itself rounded down" {
  expect [cap(1_000_900, 1 << 20), cap(1, hash_space), cap(1000, 1000)] == [29, 29, 29]
  expect [cap(1001, 1000), cap(3000, 1000), cap(4000, 1000)] == [33, 36, 40]
  expect cap(hash_space, 1) == hash_space + 8 * 65_536 + 20
}

test "only a method that would be fair is crowded" {
  bounds = Bounds { distinct: 99, limit: 500, cap: 29 }
  expect bounds.verdict(pairs: 500, max_load: 29) == :fair
  expect bounds.verdict(pairs: 500, max_load: 30) == :crowded
  expect bounds.verdict(pairs: 501, max_load: 30) == :skewed

  too_few = Bounds { distinct: 30, limit: 435, cap: 29 }
  expect too_few.verdict(pairs: 435, max_load: 30) == :unknown
}

// The pairs are modulo's, multiply-shift's and the mask's.
fn advice_for(pairs: [Int], distinct: DistinctCount = 100, crowded: [Method] = []) -> Advice {
  bounds = Bounds { distinct, limit: 10, cap: 2 }
  advice(List.filled_by(pairs.size, i => {
    max_load = if crowded.has(Method.all[i]) { 3 } else { 2 }
    JudgedRow {
      method: Method.all[i],
      pairs: pairs[i],
      max_load,
      verdict: bounds.verdict(pairs[i], max_load),
    }
  }))
}

test "the cheapest fair method is chosen, even if another has fewer pairs" {
  expect advice_for([10, 1, 10]) == :use(:mask)
  expect advice_for([1, 10]) == :use(:multiply_shift)
  expect advice_for([11, 10, 11]) == :use(:multiply_shift)
  expect advice_for([10, 11]) == :use(:modulo)
}

test "if none is fair, the one with the fewest pairs is named, and the cheapest on a tie" {
  expect advice_for([11, 12]) == :least_skewed(:modulo)
  expect advice_for([12, 11, 12]) == :least_skewed(:multiply_shift)
  expect advice_for([11, 11]) == :least_skewed(:multiply_shift)
  expect advice_for([11, 12, 11]) == :least_skewed(:mask)
  expect advice_for([11, 11, 11]) == :least_skewed(:mask)
}

test "a crowded method is never the one to use, but may be the least skewed" {
  expect advice_for([10, 3], crowded: [:multiply_shift]) == :use(:modulo)
  expect advice_for([3, 11, 3], crowded: [:modulo, :mask]) == :least_skewed(:mask)
  expect advice_for([4, 3, 4], crowded: Method.all) == :least_skewed(:multiply_shift)
}

test "unknown verdicts name no method" { expect advice_for([0, 10], distinct: 5) == :too_few }
