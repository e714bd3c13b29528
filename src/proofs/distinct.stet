// Why each way of dropping repeats keeps every hash once.
part of distinct

spec fn has_each_once(kept: [u32], all: [u32]) -> Bool {
  every hash: u32 { kept.count_of(hash) == Int(all.has(hash)) }
}

spec fn all_differ(hashes: [u32]) -> Bool {
  every j in 0..hashes.size {
    every i in 0..j { hashes[i] != hashes[j] }
  }
}

proof fn differing_hashes_occur_once(hashes: [u32]) {
  require all_differ(hashes)
  decreases hashes.size
  claim has_each_once(hashes, hashes)

  if hashes.size > 0 { differing_hashes_occur_once(hashes[..hashes.size - 1]) }
}

proof fn dedup_keeps_each_once(sorted: [u32]) {
  require every i in 1..sorted.size { sorted[i - 1] <= sorted[i] }
  decreases sorted.size
  claim has_each_once(sorted.deduped(), sorted)

  if sorted.size > 0 { dedup_keeps_each_once(sorted[..sorted.size - 1]) }
}

proof fn first_lap_has_each_once(cycle: Cycle) {
  spec (kept, all) = (sequence_hashes(cycle.distinct(), cycle.step), cycle.hashes())

  claim has_each_once(kept, all)

  prove every j in 0..kept.size {
    every i in 0..j { kept[i] != kept[j] }
  } by {
    cycles.repeats_each_period(cycle.step, hash_space, i, j)
  }

  differing_hashes_occur_once(kept)
  prove every i in 0..cycle.size { all[i] == kept[i % cycle.period] } by {
    cycles.repeats_each_period(cycle.step, hash_space, i, i % cycle.period)
  }

  prove every i in 0..kept.size { all[i] == kept[i] }
}

spec fn is_marked(marks: [u64], hash: u32) -> Bool {
  has_bit(marks.get(hash / 64) else 0, hash % 64)
}

// Whether these hashes' marks were added, and `fresh` has those that weren't marked before.
spec fn has_marked(hashes: [u32], before: [u64], after: [u64], fresh: [u32]) -> Bool {
  every hash: u32 {
    is_marked(after, hash) == (is_marked(before, hash) or hashes.has(hash))
      and fresh.count_of(hash) == Int(hashes.has(hash) and not is_marked(before, hash))
  }
}
