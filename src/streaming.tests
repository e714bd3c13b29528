import ./plain { plain_totals }

test "a remainder is right on both sides of each multiple" (count: u32, hash: u32, bits: u8) {
  divisor = max(1, count >> Int(bits % 32))
  multiple = hash - hash % divisor
  for near in [hash, multiple, multiple -% 1, u32.max_value()] {
    expect remainder(near, divisor, u32.max_value() / divisor) == near % divisor
  }
}

test "the buckets are each method's own" (method: Method, hashes: List<u32>) {
  for buckets_in_all in [1, 3, 1024, 100_000_007, hash_space - 1, hash_space] {
    var buckets = List.filled(hashes.size, u32.max_value())
    find_buckets(method, hashes, buckets_in_all, edit buckets)
    expect buckets == hashes.map(hash => method.bucket(hash, buckets_in_all))
  }
}

test "any number of workers count each hash once in each table" {
  hashes = List.filled_by(each(2, 2 * block_size + 52), i => u32(i * i) *% 0x9e37_79b9)
  tables = [Table { method: :modulo, size: 1500 }, Table { method: :multiply_shift, size: 3 }]
  expect count(Sample.listed(hashes), tables, each(1, 3)).map(counters => counters.totals())
    == tables.map(table => plain_totals(table.method, hashes, table.size))
}
