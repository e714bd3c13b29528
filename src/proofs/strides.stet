// Why sums of quotients count the numbers below a limit, and why Euclid's steps find those sums.
part of strides

spec fn quotients(first: Int, stride: Int, size: Int, divisor: Int) -> Int {
  require divisor >= 1

  if size <= 0 { return 0 }
  quotients(first, stride, size - 1, divisor) + (first + (size - 1) * stride) / divisor
}

proof fn sums_count_those_below(limit: u32, first: u32, stride: u32, size: Int) {
  require size >= 0
  decreases size
  claim number_below(limit, first, stride, size)
    == size
      + quotients(first, stride, size, hash_space)
      - quotients(first + hash_space - limit, stride, size, hash_space)

  if size > 0 { sums_count_those_below(limit, first, stride, size - 1) }
}

proof fn whole_parts_come_out(
  first: Int,
  stride: Int,
  size: Int,
  divisor: Int,
  in_first: Int,
  in_stride: Int,
) {
  require first >= 0, stride >= 0, size >= 0, divisor >= 1, in_first >= 0, in_stride >= 0
  decreases size
  claim 2 * quotients(first + in_first * divisor, stride + in_stride * divisor, size, divisor)
    == 2 * quotients(first, stride, size, divisor)
      + 2 * in_first * size
      + in_stride * size * (size - 1)

  if size > 0 {
    whole_parts_come_out(first, stride, size - 1, divisor, in_first, in_stride)
  }
}

proof fn first_quotient_comes_out(first: Int, stride: Int, size: Int, divisor: Int) {
  require size >= 0, divisor >= 1
  decreases size
  claim quotients(first, stride, size + 1, divisor)
    == first / divisor + quotients(first + stride, stride, size, divisor)

  if size > 0 { first_quotient_comes_out(first, stride, size - 1, divisor) }
}

proof fn rows_match_columns(first: Int, stride: Int, size: Int, divisor: Int) {
  spec top = first + stride * size

  require 0 <= first < divisor, 0 <= stride < divisor, size >= 0
  decreases size

  claim quotients(first, stride, size, divisor)
    == if top < divisor { 0 } else { quotients(top % divisor, divisor, top / divisor, stride) }

  if size > 0 {
    rows_match_columns(first, stride, size - 1, divisor)
    (rows, rest) = ((top - stride) / divisor, (top - stride) % divisor)
    if stride > 0 {
      whole_parts_come_out(rest, divisor, rows, stride, 1, 0)
      if rest + stride >= divisor {
        first_quotient_comes_out(rest + stride - divisor, divisor, rows, stride)
      }
    }
  }
}
