// Why the masks and the arithmetic give the bits that never change.
part of stuck

spec fn is_never_set(bit: Int, hashes: [u32]) -> Bool {
  every hash in hashes { not has_bit32(hash, bit) }
}

// Whether `ones` has the bits that are set in every hash, and `zeros` those that are set in none.
spec fn are_shared(ones: u32, zeros: u32, hashes: [u32]) -> Bool {
  every bit in 0..32 {
    has_bit32(ones, bit) == (every hash in hashes { has_bit32(hash, bit) })
      and has_bit32(zeros, bit) == is_never_set(bit, hashes)
  }
}

proof fn shared_bits_are_stuck(ones: u32, zeros: u32, hashes: [u32]) {
  require are_shared(ones, zeros, hashes)
  claim are_stuck(ones | zeros, hashes)
}

proof fn low_bits_decide(size: Int, step: u32, bit: Int) {
  require size >= 1, 0 <= bit < 32

  spec value = Int(u32(1) << bit)
  spec low = step % (2 * value)
  claim is_never_set(bit, sequence_hashes(size, step)) == ((size - 1) * low < value)

  all = sequence_hashes(size, step)
  if (size - 1) * low < value {
    prove every i in 0..size { not has_bit32(all[i], bit) } by { bit_of_a_multiple(i, step, bit) }
  } else {
    first = (value + low - 1) / low
    bit_of_a_multiple(first, step, bit)
    prove has_bit32(all[first], bit)
  }
}

proof fn bit_of_a_multiple(index: Int, step: u32, bit: Int) {
  require index >= 0, 0 <= bit < 32

  spec value = Int(u32(1) << bit)
  spec low = step % (2 * value)

  require index * low < 2 * value

  claim has_bit32(u32(index * step % hash_space), bit) == (index * low >= value)

  turns = index * (step / (2 * value))
  prove index * step == turns * (2 * value) + index * low
}
