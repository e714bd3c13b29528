// Drops a sample's repeats, which no method could separate.
import sorted/numbers
import ./reduce { hash_space }
import ./samples { Sample, block_size }

// A sample that has each of this one's hashes just once, in any order.
pub fn hashes_of(sample: Sample) -> Sample {
  if sample is :sequence(size, step) { return :sequence(min(size, period(step)), step) }
  by_sorting(sample)
}

// How many hashes a sequence has before it's back at 0.
fn period(step: u32) -> Int { hash_space / hash_space.gcd(step) }

fn by_sorting(sample: Sample) -> Sample {
  var all = List<u32>(), cursor = sample.start_part(0, 1), block = [u32(0); block_size]
  all.reserve(sample.size())
  loop {
    size = sample.read(edit cursor, edit block)
    if size == 0 { break }
    all.extend(block[..size])
  }

  numbers.sort_u32s(edit all)
  all.dedup()
  :listed(all)
}
