// Why each way of dropping repeats keeps every hash once.
part of distinct

spec fn has_each_once(kept: [u32], all: [u32]) -> Bool {
  every hash: u32 { kept.count_of(hash) == Int(all.has(hash)) }
}

spec fn all_differ(hashes: [u32]) -> Bool {
  every j in 0..hashes.size {
    every i in 0..j { hashes[i] != hashes[j] }
  }
}

proof fn differing_hashes_occur_once(hashes: [u32]) {
  require all_differ(hashes)
  decreases hashes.size
  claim has_each_once(hashes, hashes)

  if hashes.size > 0 { differing_hashes_occur_once(hashes[..hashes.size - 1]) }
}

proof fn dedup_keeps_each_once(sorted: [u32]) {
  require every i in 1..sorted.size { sorted[i - 1] <= sorted[i] }
  decreases sorted.size
  claim has_each_once(sorted.deduped(), sorted)

  if sorted.size > 0 { dedup_keeps_each_once(sorted[..sorted.size - 1]) }
}

proof fn one_period_has_each_once(size: Int, step: u32, period: Int) {
  spec (kept, all) = (sequence_hashes(min(size, period), step), sequence_hashes(size, step))

  require size >= 1, period == hash_space / hash_space.gcd(step)

  claim has_each_once(kept, all)

  common = hash_space.gcd(step)
  prove period * common == hash_space and period >= 1
  prove every j in 0..kept.size {
    every i in 0..j { kept[i] != kept[j] }
  } by {
    no_early_repeat(step, period, i, j)
  }

  differing_hashes_occur_once(kept)
  prove every i in 0..size { all[i] == kept[i % period] } by {
    repeats_after(step, period, step / common, i)
  }

  prove every i in 0..kept.size { all[i] == kept[i] }
}

proof fn no_early_repeat(step: u32, period: Int, i: Int, j: Int) {
  require period * hash_space.gcd(step) == hash_space, 0 <= i < j < period
  claim i * step % hash_space != j * step % hash_space

  if step == 0 { gcd_with_zero(hash_space) }
  if step > 0 and i * step % hash_space == j * step % hash_space {
    progression.no_shorter_period(
      step,
      hash_space,
      j - i,
      j * step / hash_space - i * step / hash_space,
    )
  }
}

proof fn gcd_with_zero(number: reduce.BucketCount) { claim number.gcd(0) == number }

proof fn repeats_after(step: u32, period: Int, turns: Int, index: Int) {
  require period >= 1, index >= 0, period * step == turns * hash_space
  claim index * step % hash_space == index % period * step % hash_space
}

spec fn is_marked(marks: [u64], hash: u32) -> Bool {
  has_bit(marks.get(hash / 64) else 0, hash % 64)
}

// Whether these hashes' marks were added, and `fresh` has those that weren't marked before.
spec fn has_marked(hashes: [u32], before: [u64], after: [u64], fresh: [u32]) -> Bool {
  every hash: u32 {
    is_marked(after, hash) == (is_marked(before, hash) or hashes.has(hash))
      and fresh.count_of(hash) == Int(hashes.has(hash) and not is_marked(before, hash))
  }
}
