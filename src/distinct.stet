// Drops a sample's repeats, which no method could separate.
import sorted/numbers
import ./groups { Grouper, Groups }
import ./reduce { hash_space }
import ./samples { Sample, block_size }

// Sorting this many hashes takes as much memory as a bit for every possible hash does.
const max_sorted_hashes = hash_space / 32

// How many hashes ahead a mark is fetched, since the marks are far too large for the cache.
const mark_ahead = 32

// A sample that has each of this one's hashes just once, in any order.
pub fn hashes_of(sample: Sample) -> Sample {
  if sample is :sequence(size, step) { return :sequence(min(size, period(step)), step) }
  if sample.size() <= max_sorted_hashes { by_sorting(sample) } else { by_marking(sample) }
}

// How many hashes a sequence has before it's back at 0.
fn period(step: u32) -> Int { hash_space / hash_space.gcd(step) }

fn by_sorting(sample: Sample) -> Sample {
  var all = List<u32>(), cursor = sample.start_part(0, 1), block = [u32(0); block_size]
  all.reserve(sample.size())
  loop {
    size = sample.read(edit cursor, edit block)
    if size == 0 { break }
    all.extend(block[..size])
  }

  numbers.sort_u32s(edit all)
  all.dedup()
  :listed(all)
}

// The repeats are never held, so the memory that this takes is bounded for a sample of any size.
fn by_marking(sample: Sample) -> Sample {
  var marks = List.filled(hash_space / 64, u64(0))
  var grouper = Grouper.new(sample.size(), sample.size().ceil_div(block_size))
  var cursor = sample.start_part(0, 1), block = [u32(0); block_size]
  loop {
    size = sample.read(edit cursor, edit block)
    if size == 0 { return :grouped(Groups.join([grouper])) }
    grouper.add(mark_new(block[..size], edit marks))
  }
}

// Sets each hash's bit, and returns the hashes whose bits were clear.
fn mark_new(hashes: [u32], edit marks: [u64]) -> List<u32> {
  var fresh = List<u32>()
  fresh.reserve(hashes.size)
  for i, hash in hashes {
    if hashes.get(i + mark_ahead) is some(later) { marks.prefetch(later / 64) }

    bit = u64(1) << (hash % 64)
    if marks[hash / 64] & bit == 0 { fresh.push(hash) }
    marks[hash / 64] |= bit
  }

  fresh
}
