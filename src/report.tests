test "a figure has three significant digits, and all of its whole part" {
  expect [0.0, 0.000_232_83, 0.5, 1.0, 31.607, 976.56, 1_234_567.8].map(figure)
    == ["0", "0.000233", "0.500", "1.00", "31.6", "977", "1,234,568"]
}

test "each figure is in its own column" {
  row = Row {
    method: :multiply_shift,
    speed: Speed { nanoseconds: 0.08125, noise: 0.12 },
    spread: Spread { min_load: 0, max_load: 1500, empty_buckets: 3, deviation: 41.25 },
  }

  expect section(:random(10_000, 1), 100, [row]) == """
    10,000 hashes in 100 buckets: mean 100, std dev 9.95 if random
    method          ns/hash  noise  min    max  empty  std dev
    multiply-shift   0.0813    12%    0  1,500      3     41.3

    """
}
