// Why a judgement depends only on which values a sample has, and why its advice keeps in bounds.
part of judge

proof fn same_values_stick_alike(bits: u32, hashes: [u32], others: [u32]) {
  require are_stuck(bits, hashes), every hash: u32 { hashes.has(hash) == others.has(hash) }
  claim are_stuck(bits, others)
}

proof fn section_ignores_order(section: Section, hashes: [u32], others: [u32], count: BucketCount) {
  require section.is_for(hashes, count), is_permutation(hashes, others)
  claim section.is_for(others, count)

  prove every method: Method {
    loads(method, hashes, count) == loads(method, others, count)
      and model.pairs(method, hashes, count) == model.pairs(method, others, count)
  } by {
    model.order_is_ignored(method, hashes, others, count)
    model.squares_give_the_pairs(method, hashes, count)
  }
}

proof fn one_section_is_right(a: Section, b: Section, hashes: [u32], count: BucketCount) {
  require a.is_for(hashes, count), b.is_for(hashes, count)
  claim a == b

  verdicts.bounds_are_unique(a.bounds, b.bounds, hashes.size, count)
  prove every i in 0..a.rows.size { a.rows[i] == b.rows[i] }
}

proof fn right_section_keeps_in_bounds(section: Section, hashes: [u32]) {
  require section.is_for(hashes, section.count)
  claim section.keeps_in_bounds(hashes)
}
