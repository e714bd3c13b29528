// The hashes to reduce. A generated sample is never stored, so it can be larger than memory.
import random
import cpu/simd512
import ./groups { Groups }

pub type SampleSize = Int where it >= 1
pub type Hashes = List<u32> where it.size >= 1

// A grouped sample has lost its order, which the spread doesn't depend on.
pub type Sample =
  | listed(Hashes)
  | grouped(Groups)
  | random(size: SampleSize, seed: u64)
  | sequence(size: SampleSize, step: u32)

// A block and its buckets take 16 KB together, so both stay in the first-level cache.
pub const block_size = 2048

// 0, step, 2 * step and so on, wrapping around at 2^32.
pub spec fn sequence_hashes(size: Int, step: u32) -> [u32] {
  range_list(0, size).map(index => u32(index * step % (1 << 32)))
}

pub fn Sample.size(self) -> SampleSize {
  match self {
    :listed(hashes) => hashes.size
    :grouped(groups) => groups.size
    :random(size, _) | :sequence(size, _) => size
  }
}

// For a grouped sample, this is a hash from about that far through it.
inline fn Sample.hash_at(self, index: Int) -> u32 {
  match self {
    :listed(hashes) => hashes[index]
    :grouped(groups) => groups.picks[share(groups.picks.size, index, groups.size)]
    :random(_, seed) => {
      var generator = random.stream(seed, index)
      u32(generator.next() >> 32)
    }
    :sequence(_, step) => u32.wrap(index) *% step
  }
}

// What's left to read of a sample: its hashes from `next` up to `end`. For a grouped sample those
// are piles, of which it takes every `stride`th, and `offset` is how far it is through the next.
pub data Cursor { next: Int, end: Int, stride: Size = 1, offset: Size = 0 }

// The start of one of some equal parts of the hashes.
pub fn Sample.start_part(self, part: Int, parts: Int) -> Cursor {
  total = if self is :grouped(groups) { groups.pile_count() } else { @size() }
  Cursor { next: share(total, part, parts), end: share(total, part + 1, parts) }
}

// Puts the next hashes at the start of `block`, and returns how many. That's 0 only at the end.
pub fn Sample.read(self, edit cursor: Cursor, edit block: [u32; block_size]) -> Size {
  (first, size) = (cursor.next, (cursor.end - cursor.next).clamp(0, block_size))
  match self {
    :grouped(groups) => return groups.read(edit cursor, edit block)
    :listed(hashes) => block[..size].copy_from(hashes[first..first + size])
    :random(_, seed) => fill_random(seed, first, edit block[..size])
    :sequence(_, step) => fill_sequence(step, first, edit block[..size])
  }

  cursor.next += size
  size
}

// How much of `total` the first few of some equal parts have.
pub fn share(total: Int, first_parts: Int, parts: Int) -> Int {
  Int(i128(total) * first_parts / parts)
}

const golden_gamma: u64 = 0x9e37_79b9_7f4a_7c15

// Gives `hash_at`'s hashes. A stream's first number depends on just the second of its four words of
// SplitMix64, and those words' inputs are evenly spaced. Stepping along them saves a third of the
// time.
simd fn fill_random(seed: u64, start: Int, edit hashes: [u32]) {
  simd512.enable()
  var input = seed +% (u64.wrap(start) *% 4 +% 2) *% golden_gamma
  for edit hash in hashes {
    var word = (input ^ (input >> 30)) *% 0xbf58_476d_1ce4_e5b9
    word = (word ^ (word >> 27)) *% 0x94d0_49bb_1331_11eb
    word ^= word >> 31
    hash = u32(((word *% 5).rotate_left(7) *% 9) >> 32)
    input = input +% golden_gamma *% 4
  }
}

simd fn fill_sequence(step: u32, start: Int, edit hashes: [u32]) {
  var next = u32.wrap(start) *% step
  for edit hash in hashes {
    hash = next
    next = next +% step
  }
}

// One block of hashes from evenly spaced places in the sample. A shorter sample's are repeated.
pub fn Sample.excerpt(self) -> List<u32> {
  size = @size()
  List.filled_by(block_size, i => @hash_at(share(size, i, block_size)))
}
