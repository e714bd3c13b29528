// Why the packed bytes give back the hashes that were added.
part of groups

const packed_space = 1 << 24

// The low three bytes of the hash at this position.
spec fn packed(bytes: [u8], position: Int) -> u32 {
  at = position * hash_bytes
  u32(
    (bytes.get(at) else 0) + 256 * (bytes.get(at + 1) else 0) + 65_536 * (bytes.get(at + 2) else 0)
  )
}

// Where a group's hash with this index goes.
spec fn Store.position(self, group: Int, index: Int) -> Int {
  chunks = @chunks.get(group) else return 0
  (chunks.get(index / chunk_size) else 0) * chunk_size + index % chunk_size
}

spec fn Store.keeps_pile(self, group: Int) -> Bool {
  require 0 <= group < @chunks.size == group_count

  pile = in_group(@hashes, group)
  @chunks[group].size == pile.size / chunk_size + 1
    and @ends[group] == @position(group, pile.size)
    and every k in 0..pile.size {
      packed(@bytes, @position(group, k)) == pile[k] % packed_space
    }
}

// No chunk that's still being filled is in use anywhere else.
spec fn Store.has_chunks_apart(self) -> Bool {
  require @chunks.size == group_count

  every group, chunks in @chunks {
    every i, chunk in chunks {
      chunk < @used_chunks and every other in 0..group_count {
        chunk != @ends[other] / chunk_size or (other == group and i == chunks.size - 1)
      }
    }
  }
}

spec fn Store.is_valid(self) -> Bool {
  opaque
  @chunks.size == group_count
    and @has_chunks_apart()
    and every group in 0..group_count { @keeps_pile(group) }
}

proof fn pile_is_kept(store: Store, group: Int) {
  require store.is_valid(), 0 <= group < group_count
  claim store.chunks.size == group_count and store.keeps_pile(group)
}

proof fn adding_keeps_valid(before: Store, after: Store, hash: u32) {
  spec group = Int(hash / group_width)
  spec position = Int(before.ends[group])
  spec is_full = (position + 1) % chunk_size == 0

  require before.is_valid(), before.chunks.size == group_count, after.chunks.size == group_count
  require after.hashes == before.hashes + [hash]
  require packed(after.bytes, position) == hash % packed_space
  require every other: Size {
    other == position or packed(after.bytes, other) == packed(before.bytes, other)
  }

  require every other in 0..group_count {
    other == group
      or (after.chunks[other] == before.chunks[other] and after.ends[other] == before.ends[other])
  }

  require after.used_chunks == before.used_chunks + Int(is_full)
  require after.ends[group] == if is_full { before.used_chunks * chunk_size } else { position + 1 }
  require after.chunks[group]
    == if is_full { before.chunks[group] + [before.used_chunks] } else { before.chunks[group] }

  claim after.is_valid()

  prove every other in 0..group_count { before.ends[other] / chunk_size < before.used_chunks }

  prove every other in 0..group_count { after.keeps_pile(other) } by { pile_is_kept(before, other) }
}

// Whether the first few hashes are those in these chunks, with the group's top bits put back.
spec fn Store.has_unpacked(self, group: Int, chunks: [u32], hashes: [u32], done: Int) -> Bool {
  every k in 0..done {
    0 <= group < group_count
      and k < hashes.size
      and k / chunk_size < chunks.size
      and hashes[k]
        == u32(group * group_width)
          | packed(@bytes, chunks[k / chunk_size] * chunk_size + k % chunk_size)
  }
}

proof fn groupers_have_the_sample(sample: Sample, groupers: [Grouper], parts: Int) {
  require parts >= 1, groupers.size <= parts
  require every part, grouper in groupers {
    grouper.hashes() == sample.parts(part, part + 1, parts)
  }

  decreases groupers.size
  claim groupers.flat_map(grouper => grouper.hashes()) == sample.parts(0, groupers.size, parts)
  claim sample.parts(0, parts, parts) == sample.hashes()

  samples.parts_make_the_whole(sample, max(0, groupers.size - 1), parts)
  if groupers.size > 0 {
    groupers_have_the_sample(sample, groupers[..groupers.size - 1], parts)
  }
}

proof fn piles_of_a_group(all: Groups, group: Int, store: Int) {
  require 0 <= group < group_count, 0 <= store <= all.stores.size
  decreases all.stores.size - store
  claim all.piles(store * group_count + group, all.pile_count(), group_count)
    == in_group(hashes_in(all.stores[store..]), group)

  if store < all.stores.size { piles_of_a_group(all, group, store + 1) }
}

pub proof fn piles_split(all: Groups, first: Int, middle: Int, end: Int) {
  require first <= middle <= end
  decreases middle - first
  claim all.piles(first, end, 1) == all.piles(first, middle, 1) + all.piles(middle, end, 1)

  if first < middle { piles_split(all, first + 1, middle, end) }
}

// Grouping changes the hashes' order, and nothing else.
pub proof fn piles_hold_the_hashes(all: Groups) {
  spec piled = all.piles(0, all.pile_count(), 1)
  claim is_permutation(piled, all.hashes()) and piled.size == all.size

  prove every hash: u32 { piled.count_of(hash) == all.hashes().count_of(hash) } by {
    group = Int(hash / group_width)
    only_its_group_has_it(all, hash, 0, group)
    piles_of_a_group(all, group, 0)
  }
}

// `own` is the first pile from `first` on that belongs to the hash's group.
proof fn only_its_group_has_it(all: Groups, hash: u32, first: Int, own: Int) {
  spec end = all.pile_count()

  require 0 <= first <= own < first + group_count, own % group_count == hash / group_width
  decreases end - first

  claim all.piles(first, end, 1).count_of(hash) == all.piles(own, end, group_count).count_of(hash)

  if first < end {
    only_its_group_has_it(all, hash, first + 1, if first == own { own + group_count } else { own })
  }
}
