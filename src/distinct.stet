// Drops a sample's repeats, which no method could separate.
part proofs/distinct

import sorted/numbers
import ./cycles { Cycle }
import ./groups { Grouper, Groups }
import ./model { without_repeats }
import ./reduce { hash_space }
import ./samples { Sample, block_size, sequence_hashes }

// Sorting this many hashes takes as much memory as a bit for every possible hash does.
const max_sorted_hashes = hash_space / 32

// How many hashes ahead a mark is fetched, since the marks are far too large for the cache.
const mark_ahead = 32

// A sample that has each of this one's hashes just once, in any order.
pub fn hashes_of(sample: Sample) -> Sample {
  claim is_permutation(result.hashes(), without_repeats(sample.hashes()))

  if sample is :sequence(size, step) {
    cycle = Cycle.of_sequence(size, step)
    proof first_lap_has_each_once(cycle)
    return :sequence(cycle.distinct(), step)
  }

  if sample.size() <= max_sorted_hashes { by_sorting(sample) } else { by_marking(sample) }
}

fn by_sorting(sample: Sample) -> Sample {
  claim has_each_once(result.hashes(), sample.hashes())

  var all = List<u32>(), cursor = sample.start_part(0, 1), block = [u32(0); block_size]
  all.reserve(sample.size())
  loop {
    invariant all + sample.unread(cursor) == sample.hashes()

    size = sample.read(edit cursor, edit block)
    if size == 0 { break }
    all.extend(block[..size])
  }

  numbers.sort_u32s(edit all)
  proof dedup_keeps_each_once(all)
  all.dedup()
  :listed(all)
}

// The repeats are never held, so the memory that this takes is bounded for a sample of any size.
fn by_marking(sample: Sample) -> Sample {
  claim has_each_once(result.hashes(), sample.hashes())

  var marks = List.filled(hash_space / 64, u64(0))
  var grouper = Grouper.new(sample.size(), sample.size().ceil_div(block_size))
  var cursor = sample.start_part(0, 1), block = [u32(0); block_size]
  spec var seen: [u32] = []
  loop {
    invariant seen + sample.unread(cursor) == sample.hashes()
    invariant has_each_once(grouper.hashes(), seen)
    invariant every hash: u32 { is_marked(marks, hash) == seen.has(hash) }

    size = sample.read(edit cursor, edit block)
    if size == 0 { break }
    grouper.add(mark_new(block[..size], edit marks))
    spec seen = seen + block[..size]
  }

  grouped = Groups.join([grouper])
  proof groups.piles_hold_the_hashes(grouped)
  :grouped(grouped)
}

// Sets each hash's bit, and returns the hashes whose bits were clear.
fn mark_new(hashes: [u32], edit marks: [u64]) -> List<u32> {
  claim has_marked(hashes, old marks, marks, result)

  var fresh = List<u32>()
  fresh.reserve(hashes.size)
  for i, hash in hashes {
    if hashes.get(i + mark_ahead) is some(later) { marks.prefetch(later / 64) }

    bit = u64(1) << (hash % 64)
    if marks[hash / 64] & bit == 0 { fresh.push(hash) }
    marks[hash / 64] |= bit
  }

  fresh
}
