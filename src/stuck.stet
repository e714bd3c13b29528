// Finds the bits that are the same in every hash of a sample.
part proofs/stuck

import ./model { are_stuck }
import ./reduce { hash_space }
import ./samples { Sample, SampleSize, block_size, sequence_hashes }

pub fn bits_of(sample: Sample) -> u32 {
  claim are_stuck(result, sample.hashes())

  if sample is :sequence(size, step) { by_arithmetic(size, step) } else { by_reading(sample) }
}

fn by_reading(sample: Sample) -> u32 {
  claim are_stuck(result, sample.hashes())

  var ones = u32.max_value(), zeros = u32.max_value()
  var cursor = sample.start_part(0, 1), block = [u32(0); block_size]
  spec var seen: [u32] = []
  loop {
    invariant seen + sample.unread(cursor) == sample.hashes(), are_shared(ones, zeros, seen)

    size = sample.read(edit cursor, edit block)
    if size == 0 {
      proof shared_bits_are_stuck(ones, zeros, seen)
      return ones | zeros
    }

    for i, hash in block[..size] {
      invariant are_shared(ones, zeros, seen + block[..i])

      (ones, zeros) = (ones & hash, zeros & ~hash)
    }

    spec seen = seen + block[..size]
  }
}

// A sequence starts at 0, so a bit is stuck if it's never set. Only the step's bits up to that one
// affect it, and their multiples can't pass the bit's value without setting it.
fn by_arithmetic(size: SampleSize, step: u32) -> u32 {
  spec all = sequence_hashes(size, step)
  claim are_stuck(result, all)

  var stuck: u32 = 0
  for bit in 0..32 {
    invariant every each in 0..32 {
      has_bit32(stuck, each) == (each < bit and is_never_set(each, all))
    }

    value = u32(1) << bit
    proof low_bits_decide(size, step, bit)
    if i128(size - 1) * (step % (2 * Int(value))) < value { stuck |= value }
  }

  prove all[0] == 0
  stuck
}
