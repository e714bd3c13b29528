import ./groups { Groups }

test "a sequence is worked out, unless it lands between its hashes and has at most 2^32" {
  expect choose(:sequence(each(1, Int.max_value()), 64), [1000]).values() is [:progression(_)]
  expect choose(:sequence(hash_space, 24), [1000]).values() is [:table]
  expect choose(:sequence(hash_space + 1, 24), [1000]).values() is [:laps(_)]
}

test "the hashes are sorted if there are over 128 buckets for each" {
  expect choose(:random(10, 1), [10 * 128, 11 * 128]).values() is [:table, :sort]
}

test "every large table is swept, if one is worth grouping for or the hashes come grouped" {
  (cached, large) = (1 << 21, (1 << 21) + 1)
  expect choose(:random(4 * large, 1), [cached, large]).values() is [:table, :sweep]
  expect choose(:random(4 * large + 1, 1), [large, hash_space]).values() is [:table, :sort]
  expect choose(:random(4 * large + 1, 1), [large, large + 1]).values() is [:sweep, :sweep]

  grouped = Sample.grouped(Groups.of(:random(20_000, 1), 1))
  expect choose(grouped, [cached, large, hash_space]).values() is [:table, :sweep, :sort]
}
