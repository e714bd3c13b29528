// Parses lines of hashes, many at a time. Vector code takes the lines that are a bare unsigned hash
// of up to ten characters, and leaves all others to `parse_hash`, which alone can refuse one.
part proofs/hash_words, proofs/line_ends

import masks
import cpu/simd512
import ./format { Reading, end_of_whole_lines, hash_in, is_line, read_line, read_text }

// Its number counts from 1, at the first line that the parser was given.
pub data BadLine { number: Int }

// Few enough bytes that their lines' scratch space stays in the first-level cache.
const window = 4096

// For each line of a window, `tails` has its last eight bytes, and `heads` has its first two with
// its length above them.
pub type Parser {
  pub readonly lines: Int,
  ends: List<u32>,
  tails: List<u64>,
  heads: List<u64>,
  values: List<u32>,
}

pub fn Parser.new() -> Parser {
  Parser {
    lines: 0,
    ends: List.filled(window + 8, u32(0)),
    tails: List.filled(window, u64(0)),
    heads: List.filled(window, u64(0)),
    values: List.filled(window, u32(0)),
  }
}

// What has been read so far, if these are the hashes that were added.
pub spec fn Parser.reading(self, hashes: [u32]) -> Reading { Reading { hashes, lines: @lines } }

// Adds the hashes from all of `text`'s whole lines, and returns where the last of those ends.
pub fn Parser.add_lines(edit self, text: [u8], edit hashes: List<u32>) -> Size {
  spec whole = end_of_whole_lines(text)
  spec expected = (old self).reading(old hashes).then(read_text(text[..whole]))
  claim if succeeds { result == whole and @reading(hashes) == expected }
  claim if fails line { expected.is_refused and line.number == expected.lines }

  var at: Size = 0
  loop {
    invariant at <= whole, @reading(hashes).then(read_text(text[at..whole])) == expected

    rest = text[at..]
    count = find_line_ends(rest.first_items(window), edit @ends)
    if count > 0 {
      proof format.reading_splits(text[at..whole], Int(@ends[count - 1]) + 1)
      @add_window(text, at, count, edit hashes)
      at += Int(@ends[count - 1]) + 1
    } else {
      // This line is longer than a window, or it's among the last few bytes.
      proof unfold read_text(text[at..at])
      end = rest.find('\n') else return at
      proof format.one_more_line(text[..whole], at, at + end)
      @add_line(rest[..end], edit hashes)
      at += end + 1
    }
  }
}

// Every padded or negative hash comes through here, and a call for each would take a tenth longer.
pub inline fn Parser.add_line(edit self, line: [u8], edit hashes: List<u32>) {
  spec expected = (old self).reading(old hashes).then(read_line(line))
  claim if succeeds { @reading(hashes) == expected }
  claim if fails bad { expected.is_refused and bad.number == expected.lines }

  @lines += 1
  word = line.trim()
  if not word.is_empty() {
    hashes.push(parse_hash(word) else fail BadLine { number: @lines })
  }
}

pub fn parse_hash(word: [u8]) -> u32? {
  claim never panics
  claim result == hash_in(word)

  // No negative number is cut down to fit: as a signed integer, the hash is what was written.
  claim if word.starts_with("-") and result is some(hash) {
    parsed_int(word) == Int(i32.wrap(hash))
  }

  if word.starts_with("-") {
    signed = try i32.of(try word.to_int())
    return u32.wrap(signed)
  }

  after_prefix = word.strip_prefix("0x") else word.strip_prefix("0X")
  number = if after_prefix is some(digits) {
    digits.parse_digits(16)
  } else {
    word.parse_digits(10)
  }

  u32.of(try number)
}

fn Parser.add_window(edit self, text: [u8], at: Size, count: Size, edit hashes: List<u32>) {
  spec ends = (old @ends)[..count]
  spec expected =
    (old self).reading(old hashes).then(read_text(text[at..at + line_start(ends, count)]))
  proved require at <= text.size,
    1 <= count <= @ends.size,
    are_line_ends(text[at..], @ends[..count])
  claim @ends == old @ends
  claim if succeeds { @reading(hashes) == expected }
  claim if fails line { expected.is_refused and line.number == expected.lines }

  gather(text, at, @ends[..count], edit @heads[..count], edit @tails[..count])
  is_hex = has_hex_prefix(@heads[count / 2])
  if convert(is_hex, @heads[..count], @tails[..count], edit @values[..count]) {
    prove every i in 0..count {
      read_line(line_at(text[at..], ends, i)) == Reading { hashes: [@values[i]], lines: 1 }
    } by {
      quick_value_is_right(line_at(text[at..], ends, i), @heads[i], @tails[i], @values[i])
    }

    proof every_line_is_a_hash(text[at..], ends, @values[..count], 0)
    hashes.extend(@values[..count])
    @lines += count
    return
  }

  var start = at
  for i in 0..count {
    invariant start == at + line_start(ends, i)
    invariant @reading(hashes).then(read_from(text[at..], ends, i)) == expected

    end = at + @ends[i]
    proof next_line(text[at..], ends, i)
    if u32.of(value_of_line(has_hex_prefix(@heads[i]), @heads[i], @tails[i])) is some(hash) {
      proof quick_value_is_right(line_at(text[at..], ends, i), @heads[i], @tails[i], hash)
      hashes.push(hash)
      @lines += 1
    } else {
      @add_line(text[start..end], edit hashes)
    }

    start = end + 1
  }
}

// Finds the line feeds in whole blocks of 64 bytes, and returns how many there are.
simd fn find_line_ends(text: [u8], edit ends: [u32]) -> Size {
  require text.size <= window, ends.size == window + 8
  claim result <= ends.size and are_line_ends(text, ends[..result])

  simd512.enable()
  var count: Size = 0
  for index in 0..text.size / 64 {
    invariant count <= index * 64, has_found(text, ends[..count], index * 64)

    block = text[index * 64..][..64]
    var feeds = masks.bitmask_x64(k => block[k] == '\n'), next = count
    count += feeds.count_ones()

    // Storing eight whether or not there are that many avoids a branch that's hard to predict.
    while next < count {
      // What's stored past `count` is never read.
      invariant is_scanning(text, ends, min(next, count), count, index * 64, feeds)

      for k in 0..8 {
        spec (before, found) = (ends, min(next + k, count))
        ends[next + k] = u32(index * 64 + masks.first_set_bit(feeds))
        proof one_more_end(text, before, ends, found, count, index * 64, feeds)
        feeds = masks.clear_first_set_bit(feeds)
      }

      next += 8
    }
  }

  count
}

// A line that's too near the text's edge for these loads gets a length of 0, like a blank one.
fn gather(text: [u8], at: Size, ends: [u32], edit heads: [u64], edit tails: [u64]) {
  require heads.size == ends.size, tails.size == ends.size
  claim if at <= text.size and are_line_ends(text[at..], ends) {
    every i in 0..ends.size {
      is_gathered(line_at(text[at..], ends, i), heads[i], tails[i])
    }
  }

  var start = at
  for i, offset in ends {
    invariant start == at + line_start(ends, i)

    feed = at + offset
    if feed >= 9 and start < feed and feed < text.size {
      end = feed - Int(text[feed - 1] == '\r')
      heads[i] = u64(text.load_le16(start)) | (u64.wrap(end - start) <<% 16)
      tails[i] = text.load_le64(end - 8)
      proof loads_gather_the_line(text, start, end, feed, heads[i], tails[i])
    } else {
      heads[i] = 0
    }

    start = feed + 1
  }
}

// Returns false unless every line is a bare hash of the one kind.
simd fn convert(is_hex: Bool, heads: [u64], tails: [u64], edit values: [u32]) -> Bool {
  require heads.size == values.size, tails.size == values.size
  claim if result { are_spelled(heads, tails, values) }

  simd512.enable()
  var all_bits: u64 = 0
  if is_hex {
    for i in 0..values.size {
      value = hex_value(heads[i], tails[i])
      values[i] = u32.wrap(value)
      all_bits |= value
    }
  } else {
    for i in 0..values.size {
      value = decimal_value(heads[i], tails[i])
      values[i] = u32.wrap(value)
      all_bits |= value
    }
  }

  all_bits <= u32.max_value()
}

// These return more than 32 bits for a line that they can't read.
inline fn value_of_line(is_hex: Bool, head: u64, tail: u64) -> u64 {
  if is_hex { hex_value(head, tail) } else { decimal_value(head, tail) }
}

const unreadable: u64 = 1 << 32
const each_byte: u64 = 0x0101_0101_0101_0101
const top_bits = each_byte * 0x80

inline fn has_hex_prefix(head: u64) -> Bool { head & 0xdfff == 0x5830 }

// The last `count` bytes, with '0' to '9' turned to 0 to 9, and zeros before them.
inline fn last_digits(tail: u64, count: u64) -> u64 {
  claim if 1 <= count <= 8 {
    every k in 0..8 {
      byte_of(result, k) == if k + count >= 8 { byte_of(tail, k) ^ 0x30 } else { 0 }
    }
  }

  (tail ^ (each_byte * 0x30)) & (u64.max_value() <<% Int((64 -% (count <<% 3)) & 63))
}

// The top bit of each byte that's above 9. One above 0x89 may also set its neighbor's.
inline fn above_nine(digits: u64) -> u64 {
  claim (result == 0) == are_below(digits, 10)

  (digits | (digits +% each_byte * 0x76)) & top_bits
}

inline fn decimal_value(head: u64, tail: u64) -> u64 {
  claim result > u32.max_value() or is_spelled(head, tail, result)

  length = head >> 16
  digits = last_digits(tail, min(length, 8))
  first_two = (head ^ 0x3030) & 0xffff
  leading = if length == 10 { first_two } else if length == 9 { (first_two & 0xff) << 8 } else { 0 }

  value = ((leading & 0xff) * 10 + (leading >> 8)) * 100_000_000 + join_decimal(digits)
  if (length -% 1 < 10) & (above_nine(digits) | above_nine(leading) == 0) {
    proof {
      prove are_below(digits, 10) and are_below(leading, 10)
      prove every back in 0..8 {
        digit_from_end(head, tail, length, back) == byte_of(digits, 7 - back)
      } by {
        is_a_digit(byte_of(tail, 7 - back))
      }

      prove byte_of(first_two, 0) == byte_of(head, 0) ^ 0x30
        and byte_of(first_two, 1) == byte_of(head, 1) ^ 0x30
      prove leading >> 8 == byte_of(leading, 1) and leading & 0xff == byte_of(leading, 0)
      prove digit_from_end(head, tail, length, 8) == byte_of(leading, 1)
      prove digit_from_end(head, tail, length, 9) == byte_of(leading, 0)
      prove value == value_from(head, tail, length, 10, 0)
    }

    value
  } else {
    unreadable
  }
}

inline fn join_decimal(digits: u64) -> u64 {
  claim if are_below(digits, 10) { result == joined(digits, 10) }

  pairs = (digits *% 10 +% (digits >> 8)) & 0x00ff_00ff_00ff_00ff
  fours = (pairs * 100 + (pairs >> 16)) & 0x0000_ffff_0000_ffff
  (fours & 0xffff) * 10_000 + (fours >> 32)
}

inline fn hex_value(head: u64, tail: u64) -> u64 {
  claim result > u32.max_value() or is_spelled(head, tail, result)

  count = (head >> 16) -% 2
  (nibbles, wrong) = hex_digits(last_digits(tail, count))
  value = join_hex(nibbles)
  if has_hex_prefix(head) & (count -% 1 < 8) & (wrong == 0) {
    proof {
      prove every back in 0..8 {
        digit_from_end(head, tail, count, back) == byte_of(nibbles, 7 - back)
      }

      eight_digits_spell(head, tail, count, nibbles)
      prove is_hexadecimal(head, tail, value)
    }

    value
  } else {
    unreadable
  }
}

// Returns each byte's value as a digit, and a word that's 0 if they all have one.
inline fn hex_digits(digits: u64) -> (u64, u64) {
  claim if result.1 == 0 {
    every k in 0..8 {
      byte_of(result.0, k) < 16 and byte_of(result.0, k) == digit_of(byte_of(digits, k) ^ 0x30)
    }
  }

  not_digits = above_nine(digits)

  // 'a' to 'f' and 'A' to 'F' are 1 to 6 here.
  letters = (digits | (each_byte * 0x20)) ^ (each_byte * 0x70)
  is_letter = (letters +% each_byte * 0x7f) & ~(letters +% each_byte * 0x79)
  wrong = (digits & top_bits) | (not_digits & ~is_letter)

  ((digits & (each_byte * 0x0f)) +% (not_digits >> 4) +% (not_digits >> 7), wrong)
}

inline fn join_hex(nibbles: u64) -> u64 {
  claim if are_below(nibbles, 16) { result == joined(nibbles, 16) }

  pairs = ((nibbles <<% 4) | (nibbles >> 8)) & 0x00ff_00ff_00ff_00ff
  fours = ((pairs <<% 8) | (pairs >> 16)) & 0x0000_ffff_0000_ffff
  value = ((fours <<% 16) | (fours >> 32)) & 0xffff_ffff
  proof if are_below(nibbles, 16) {
    prove every k in 0..4 {
      byte_of(pairs, 2 * k) == byte_of(nibbles, 2 * k) * 16 + byte_of(nibbles, 2 * k + 1)
    }

    prove every k in 0..4 { byte_of(value, 3 - k) == byte_of(pairs, 2 * k) }
  }

  value
}
