// The hashes to reduce. A generated sample is made a block at a time as it's read, so it takes no
// memory itself. Grouping or sorting its hashes stores them, and so does judging random ones.
import random
import cpu/simd512
import ./groups { Groups }
import ./reduce { hash_space }

pub type SampleSize = Int where it >= 1
pub type Hashes = List<u32> where it.size >= 1

// A grouped sample has lost its order, which the spread doesn't depend on.
pub type Sample =
  | listed(Hashes)
  | grouped(Groups)
  | random(size: SampleSize, seed: u64)
  | sequence(size: SampleSize, step: u32)

// A block and its buckets take 16 KB together, so both stay in the first-level cache.
pub const block_size = 2048

// 0, step, 2 * step and so on, wrapping around at 2^32.
pub spec fn sequence_hashes(size: Int, step: u32) -> [u32] {
  range_list(0, size).map(index => u32(index * step % hash_space))
}

// All the hashes, in the order that they're read.
pub spec fn Sample.hashes(self) -> [u32] {
  opaque
  match self {
    :listed(hashes) => hashes
    :grouped(groups) => groups.piles(0, groups.pile_count(), 1)
    :random(size, seed) => range_list(0, size).map(index => random_hash(seed, index))
    :sequence(size, step) => sequence_hashes(size, step)
  }
}

pub proof fn has_its_size(sample: Sample) {
  claim sample.hashes().size == sample.size()

  if sample is :grouped(all) { groups.piles_hold_the_hashes(all) }
}

pub fn Sample.size(self) -> SampleSize {
  match self {
    :listed(hashes) => hashes.size
    :grouped(groups) => groups.size
    :random(size, _) | :sequence(size, _) => size
  }
}

// For a grouped sample, this is a hash from about that far through it.
inline fn Sample.hash_at(self, index: Int) -> u32 {
  match self {
    :listed(hashes) => hashes[index]
    :grouped(groups) => groups.picks[share(groups.picks.size, index, groups.size)]
    :random(_, seed) => {
      var generator = random.stream(seed, index)
      u32(generator.next() >> 32)
    }
    :sequence(_, step) => u32.wrap(index) *% step
  }
}

// What's left to read of a sample: its hashes from `next` up to `end`. For a grouped sample those
// are piles, of which it takes every `stride`th, and `offset` is how far it is through the next.
pub data Cursor { next: Int, end: Int, stride: Size = 1, offset: Size = 0 } where stride >= 1

pub spec fn Sample.unread(self, cursor: Cursor) -> [u32] {
  if self is :grouped(groups) { return groups.unread(cursor) }
  if 0 <= cursor.next <= cursor.end <= @hashes().size {
    @hashes()[cursor.next..cursor.end]
  } else {
    []
  }
}

// The hashes in some of the sample's equal parts, from `first` up to `end`.
pub spec fn Sample.parts(self, first: Int, end: Int, parts: Int) -> [u32] {
  opaque
  if not 0 <= first <= end <= parts or parts == 0 { return [] }
  (start, stop) = (@units() * first / parts, @units() * end / parts)
  if self is :grouped(groups) { return groups.piles(start, stop, 1) }
  if 0 <= start <= stop <= @hashes().size { @hashes()[start..stop] } else { [] }
}

// Taken in turn, the parts have each hash once.
pub proof fn parts_make_the_whole(sample: Sample, part: Int, parts: Int) {
  require 0 <= part < parts
  claim sample.parts(0, 0, parts) == [] and sample.parts(0, parts, parts) == sample.hashes()
  claim sample.parts(0, part + 1, parts)
    == sample.parts(0, part, parts) + sample.parts(part, part + 1, parts)

  (middle, end) = (sample.units() * part / parts, sample.units() * (part + 1) / parts)
  if sample is :grouped(all) { groups.piles_split(all, 0, middle, end) }
}

// What a cursor counts in.
fn Sample.units(self) -> Int {
  if self is :grouped(groups) { groups.pile_count() } else { @size() }
}

// The start of one of some equal parts of the hashes.
pub fn Sample.start_part(self, part: Int, parts: Int) -> Cursor {
  require 0 <= part < parts
  claim @unread(result) == @parts(part, part + 1, parts)

  Cursor { next: share(@units(), part, parts), end: share(@units(), part + 1, parts) }
}

// Puts the next hashes at the start of `block`, and returns how many. That's 0 only at the end.
pub fn Sample.read(self, edit cursor: Cursor, edit block: [u32; block_size]) -> Size {
  require 0 <= cursor.next, cursor.end <= @units()
  claim result <= block_size and @unread(old cursor) == block[..result] + @unread(cursor)
  claim result > 0 or @unread(cursor) == []

  proof has_its_size(self)
  (first, size) = (cursor.next, (cursor.end - cursor.next).clamp(0, block_size))
  match self {
    :grouped(groups) => return groups.read(edit cursor, edit block)
    :listed(hashes) => block[..size].copy_from(hashes[first..first + size])
    :random(_, seed) => fill_random(seed, first, edit block[..size])
    :sequence(_, step) => fill_sequence(step, first, edit block[..size])
  }

  cursor.next += size
  size
}

// How much of `total` the first few of some equal parts have.
pub fn share(total: Int, first_parts: Int, parts: Int) -> Int {
  Int(i128(total) * first_parts / parts)
}

const golden_gamma: u64 = 0x9e37_79b9_7f4a_7c15

spec fn random_hash(seed: u64, index: Int) -> u32 {
  scramble(u64((seed + (index * 4 + 2) * golden_gamma).floor_mod(1 << 64)))
}

// Gives `hash_at`'s hashes. A stream's first number depends on just the second of its four words of
// SplitMix64, and those words' inputs are evenly spaced. Stepping along them saves a third of the
// time.
simd fn fill_random(seed: u64, start: Int, edit hashes: [u32]) {
  proved require start >= 0
  claim every i in 0..hashes.size { hashes[i] == random_hash(seed, start + i) }

  simd512.enable()
  var input = seed +% (u64.wrap(start) *% 4 +% 2) *% golden_gamma
  for i in 0..hashes.size {
    invariant input == (seed + ((start + i) * 4 + 2) * golden_gamma) % (1 << 64)

    hashes[i] = scramble(input)
    input = input +% golden_gamma *% 4
  }
}

inline fn scramble(input: u64) -> u32 {
  var word = (input ^ (input >> 30)) *% 0xbf58_476d_1ce4_e5b9
  word = (word ^ (word >> 27)) *% 0x94d0_49bb_1331_11eb
  word ^= word >> 31
  u32(((word *% 5).rotate_left(7) *% 9) >> 32)
}

simd fn fill_sequence(step: u32, start: Int, edit hashes: [u32]) {
  proved require start >= 0
  claim every i in 0..hashes.size { hashes[i] == (start + i) * step % hash_space }

  var next = u32.wrap(start) *% step
  for i in 0..hashes.size {
    hashes[i] = next
    next = next +% step
  }
}

// One block of hashes from evenly spaced places in the sample. A shorter sample's are repeated.
pub fn Sample.excerpt(self) -> List<u32> {
  size = @size()
  List.filled_by(block_size, i => @hash_at(share(size, i, block_size)))
}
