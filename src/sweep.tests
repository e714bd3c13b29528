import ./plain { hashes_of, plain_totals }

// Random hashes, those at the edges of groups and of tables, and keys that pass a byte.
fn awkward_hashes(buckets: Int) -> List<u32> {
  var hashes = hashes_of(:random(1500, 3))
  for edge in [0, group_width, 7 * group_width, buckets / 3, buckets, 2 * buckets, (1 << 32) / 3] {
    for offset in -2..=2 { hashes.push(u32.wrap(edge + offset)) }
  }

  for hot in [0, buckets - 1, 0xffff_ffff] { hashes.grow_by(300, u32(hot)) }
  hashes
}

test "a sweep and its coarser table match a plain count" {
  set_time_limit(120s)
  (buckets, coarser_size, workers) =
    each((1 << 20, 1024, 2), (1_200_003, 400_001, 3), (2_500_000, 1000, 1))
  method = each(Method.modulo, Method.multiply_shift)
  hashes = awkward_hashes(buckets)
  outcome = count(Groups.of(:listed(hashes), 2), method, buckets, coarser_size, workers)
  expect outcome.totals == plain_totals(method, hashes, buckets)
  expect outcome.coarser?.totals() == plain_totals(method, hashes, coarser_size)
}

test "each hash of a group has its bucket in exactly one of the group's runs" (
  hash: u32,
  number: u32,
) {
  buckets = max(group_width, Int(number) + 1)
  for method in [Method.modulo, Method.multiply_shift] {
    bucket = Int(method.bucket(hash, buckets))
    runs = runs_in_order(method, buckets).filter(run => run.group == Int(hash) / group_width)
    expect runs.count(run => run.first <= bucket < run.first + run.size) == 1
  }
}
