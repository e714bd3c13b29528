// Counts how many of some evenly spaced numbers, which wrap around at 2^32, are below a limit.
part proofs/strides

import ./reduce { hash_space }

// Up to about this many numbers, looking at each is quicker than the arithmetic.
const max_singly = 1024

pub spec fn number_below(limit: Int, first: Int, stride: Int, size: Int) -> Int {
  claim 0 <= result <= max(size, 0)

  if size <= 0 { return 0 }
  last = (first + (size - 1) * stride) % hash_space
  number_below(limit, first, stride, size - 1) + Int(last < limit)
}

pub inline fn count_below(limit: u32, first: u32, stride: u32, size: Size) -> Int {
  claim result == number_below(limit, first, stride, size)

  if size > max_singly {
    // Taking the limit from a number puts it in an earlier lap just if it's below the limit.
    proof sums_count_those_below(limit, first, stride, size)
    lowered = Int(first) + hash_space - limit
    return size + Int(
      sum_of_quotients(first, stride, size, hash_space)
        - sum_of_quotients(lowered, stride, size, hash_space)
    )
  }

  var below = 0, next = first
  for i in 0..size {
    invariant next == (first + i * stride) % hash_space

    below += Int(next < limit)
    next = next +% stride
  }

  below
}

// Adds up (first + i * stride) / divisor, each rounded down, in as few steps as Euclid's algorithm.
// That's the number of points on a grid that lie under a line, and they can be counted by rows too.
fn sum_of_quotients(first: Int, stride: Int, size: Int, divisor: Int) -> i128 {
  require first >= 0, stride >= 0, size >= 0, divisor >= 1
  claim result == quotients(first, stride, size, divisor)

  (start, slope) = (first % divisor, stride % divisor)
  whole = i128(first / divisor) * size + i128(stride / divisor) * (i128(size) * (size - 1) / 2)
  proof whole_parts_come_out(start, slope, size, divisor, first / divisor, stride / divisor)
  proof rows_match_columns(start, slope, size, divisor)
  top = start + i128(slope) * size
  if top < divisor { return whole }
  whole + sum_of_quotients(Int(top % divisor), divisor, Int(top / divisor), slope)
}

test "any number of strides is counted as by looking at each" (
  limit: u32,
  first: u32,
  stride: u32,
) {
  var below = 0
  for size in 0..3 * max_singly {
    if size % 97 == 0 { expect count_below(limit, first, stride, size) == below }
    below += Int(first +% u32(size) *% stride < limit)
  }
}

test "an odd stride reaches every number once" (limit: u32, first: u32, stride: u32) {
  expect count_below(limit, first, stride | 1, hash_space) == limit
}
