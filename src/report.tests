import big

test "a figure has three significant digits, and all of its whole part" {
  expect [0.0, 0.000_232_83, 0.5, 1.0, 31.607, 976.56, 1_234_567.8].map(figure)
    == ["0", "0.000233", "0.500", "1.00", "31.6", "977", "1,234,568"]
}

test "an exact figure has as many digits as a float's" {
  for (amount, divisor) in [
    (0, 1),
    (1, 1 << 32),
    (1, 10),
    (1, 1),
    (99_996, 1000),
    (12_345_678, 10),
  ] {
    number = Root { square: big.Integer.from_int(amount * amount), divisor }
    expect exact_figure(number) == figure(F64(amount) / F64(divisor))
  }
}

test "a deviation of exactly 1 isn't shown as if it were just below" {
  // The loads are 4 and 2, in 18 buckets.
  sample = Sample.listed([0, 0, 0, 0, 1, 1])
  expect exact_figure(spread.measure(:modulo, sample, 18).deviation(sample, 18)) == "1.00"
}

test "each figure is in its own column" {
  row = TimedRow {
    method: :multiply_shift,
    speed: Speed { nanoseconds: 0.08125, noise: 0.12 },
    spread: Spread { min_load: 0, max_load: 1500, empty_buckets: 3, sum_of_squares: 1_170_157 },
  }

  expect timed_table(:random(10_000, 1), 100, [row]) == """
    10,000 hashes in 100 buckets: mean 100, std dev 9.95 if random
    method          ns/hash  noise  min    max  empty  std dev
    multiply-shift   0.0813    12%    0  1,500      3     41.3

    """
}
