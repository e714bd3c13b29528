// Finds the bits that are the same in every hash of a sample.
import ./samples { Sample, SampleSize, block_size }

pub fn bits_of(sample: Sample) -> u32 {
  if sample is :sequence(size, step) { by_arithmetic(size, step) } else { by_reading(sample) }
}

fn by_reading(sample: Sample) -> u32 {
  var ones = u32.max_value(), zeros = u32.max_value()
  var cursor = sample.start_part(0, 1), block = [u32(0); block_size]
  loop {
    size = sample.read(edit cursor, edit block)
    if size == 0 { return ones | zeros }
    for hash in block[..size] { (ones, zeros) = (ones & hash, zeros & ~hash) }
  }
}

// A sequence starts at 0, so a bit is stuck if it's never set. Only the step's bits up to that one
// affect it, and their multiples can't pass the bit's value without setting it.
fn by_arithmetic(size: SampleSize, step: u32) -> u32 {
  var stuck: u32 = 0
  for bit in 0..32 {
    value = 1 << bit
    if i128(size - 1) * (step % (2 * value)) < value { stuck |= u32(value) }
  }

  stuck
}
