// Why a line's value can be had from its first two bytes and its last eight.
part of hash_lines

spec fn are_below(digits: u64, radix: Int) -> Bool {
  every k in 0..8 { byte_of(digits, k) < radix }
}

// The number that a word's bytes are the digits of, with the most significant first.
spec fn joined(digits: u64, radix: Int) -> Int {
  pair = (byte_of(digits, 0) * radix + byte_of(digits, 1)) * radix
  four = ((pair + byte_of(digits, 2)) * radix + byte_of(digits, 3)) * radix
  six = ((four + byte_of(digits, 4)) * radix + byte_of(digits, 5)) * radix
  (six + byte_of(digits, 6)) * radix + byte_of(digits, 7)
}

// The digit that's this far from the end of a number with this many, or 0 if it's before the start.
spec fn digit_from_end(head: u64, tail: u64, count: Int, back: Int) -> Int {
  if not 0 <= back < count or count > 10 { return 0 }
  digit_of(if back < 8 { byte_of(tail, 7 - back) } else { byte_of(head, count - 1 - back) })
}

// The value of such a number, without its last few digits.
spec fn value_from(head: u64, tail: u64, count: Int, radix: Int, back: Int) -> Int {
  decreases 10 - back

  if back >= 10 { return 0 }
  value_from(head, tail, count, radix, back + 1) * radix + digit_from_end(head, tail, count, back)
}

spec fn spells(head: u64, tail: u64, count: Int, radix: Int, value: Int) -> Bool {
  (every back in 0..10 { digit_from_end(head, tail, count, back) < radix })
    and value == value_from(head, tail, count, radix, 0)
}

proof fn eight_digits_spell(head: u64, tail: u64, count: Int, nibbles: u64) {
  require count <= 8, are_below(nibbles, 16)
  require every back in 0..8 {
    digit_from_end(head, tail, count, back) == byte_of(nibbles, 7 - back)
  }

  claim spells(head, tail, count, 16, joined(nibbles, 16))
}

spec fn is_decimal(head: u64, tail: u64, value: Int) -> Bool {
  1 <= head >> 16 <= 10 and spells(head, tail, head >> 16, 10, value)
}

spec fn is_hexadecimal(head: u64, tail: u64, value: Int) -> Bool {
  3 <= head >> 16 <= 10
    and byte_of(head, 0) == '0'
    and (byte_of(head, 1) == 'x' or byte_of(head, 1) == 'X')
    and spells(head, tail, (head >> 16) - 2, 16, value)
}

spec fn is_spelled(head: u64, tail: u64, value: Int) -> Bool {
  opaque
  is_decimal(head, tail, value) or is_hexadecimal(head, tail, value)
}

spec fn are_spelled(heads: [u64], tails: [u64], values: [u32]) -> Bool {
  values.size <= min(heads.size, tails.size)
    and every i, value in values { is_spelled(heads[i], tails[i], value) }
}

// Whether these are the line's head and tail. A length of 0 says nothing about the line.
spec fn is_gathered(line: [u8], head: u64, tail: u64) -> Bool {
  opaque
  length = Int(head >> 16)
  if length == 0 { return true }
  (length == line.size or (length == line.size - 1 and line[length] == '\r'))
    and (every k in 0..min(2, length) { byte_of(head, k) == line[k] })
    and (every back in 0..min(8, length) { byte_of(tail, 7 - back) == line[length - 1 - back] })
}

proof fn loads_gather_the_line(text: [u8], start: Int, end: Int, feed: Int, head: u64, tail: u64) {
  require 0 <= start <= end, 8 <= end <= feed < text.size, start < feed, end - start < 1 << 48
  require end == feed or (end == feed - 1 and text[end] == '\r')
  require head == u64(text.load_le16(start)) | (u64(end - start) <<% 16)
  require tail == text.load_le64(end - 8)
  claim is_gathered(text[start..feed], head, tail)

  prove head >> 16 == end - start
  prove byte_of(head, 0) == text[start] and byte_of(head, 1) == text[start + 1]
}

proof fn digits_have_the_value(digits: [u8], head: u64, tail: u64, radix: Int, back: Int) {
  require 0 <= back <= 10, digits.size <= 10
  require every i, byte in digits {
    digit_of(byte) == digit_from_end(head, tail, digits.size, digits.size - 1 - i)
  }

  decreases 10 - back
  claim value_from(head, tail, digits.size, radix, back)
    == value_of_digits(digits[..max(0, digits.size - back)], radix)

  if back < 10 { digits_have_the_value(digits, head, tail, radix, back + 1) }
}

// The vector code accepts a line only if it's a hash, and gives it its own value.
proof fn quick_value_is_right(line: [u8], head: u64, tail: u64, hash: u32) {
  require is_gathered(line, head, tail), is_spelled(head, tail, hash)
  claim format.read_line(line) == format.Reading { hashes: [hash], lines: 1 }

  word = line[..head >> 16]
  (digits, radix) = if is_decimal(head, tail, hash) { (word, 10) } else { (word[2..], 16) }

  digits_have_the_value(digits, head, tail, radix, 0)
  prove every byte in digits { digit_of(byte) < radix }
  prove hash_in(word) == hash
}

proof fn is_a_digit(byte: u8) {
  claim if byte ^ 0x30 < 10 { digit_of(byte) == byte ^ 0x30 }
}
