test "a cycle worked by hand" {
  // In eighths of 2^32, the hashes are 0, 3, 6, 1, 4, 7, 2, 5, and then 0, 3, 6 again.
  expect Cycle.of_sequence(11, 3 << 29)
    == Cycle { size: 11, step: 3 << 29, period: 8, gap: 1 << 29, laps: 1, extra: 3 }
}

test "a step of 0 has one hash in a lap, and an odd step has them all" {
  expect Cycle.of_sequence(5, 0).period == 1
  expect Cycle.of_sequence(5, each(1, u32.max_value())).period == hash_space
}
