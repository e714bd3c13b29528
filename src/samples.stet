// The hashes to reduce. A generated sample is never stored, so it can be larger than memory.
import random

pub type SampleSize = Int where it >= 1
pub type Hashes = List<u32> where it.size >= 1

pub type Sample =
  | listed(Hashes)
  | random(size: SampleSize, seed: u64)
  | sequence(size: SampleSize, step: u32)

// A block and its buckets take 16 KB together, so both stay in the first-level cache.
pub const block_size = 2048

pub fn Sample.size(self) -> SampleSize {
  match self {
    :listed(hashes) => hashes.size
    :random(size, _) | :sequence(size, _) => size
  }
}

inline fn Sample.hash_at(self, index: Int) -> u32 {
  match self {
    :listed(hashes) => hashes[index]
    :random(_, seed) => {
      var generator = random.stream(seed, index)
      u32(generator.next() >> 32)
    }
    :sequence(_, step) => u32.wrap(index) *% step
  }
}

// Passes every hash to `visit`, in order, in blocks of at most `block_size`.
pub fn Sample.each_block(self, visit: fn([u32])) {
  var block = [u32(0); block_size]
  for start in 0..@size() by block_size {
    size = min(block_size, @size() - start)
    for i in 0..size { block[i] = @hash_at(start + i) }
    visit(block[..size])
  }
}

// One block of hashes from evenly spaced places in the sample. A shorter sample's are repeated.
pub fn Sample.excerpt(self) -> List<u32> {
  List.filled_by(block_size, i => @hash_at(Int(i128(i) * @size() / block_size)))
}
