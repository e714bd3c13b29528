// What a text of hashes means. The parser is proved against this, and nothing here is compiled.

// A hash is decimal digits, or hexadecimal ones after 0x, and its value has to fit in 32 bits.
// Decimal digits may follow a minus sign, and then it has to fit as a signed integer.
pub spec fn hash_in(word: [u8]) -> u32? {
  opaque
  if word.size >= 1 and word[0] == '-' { return negative_hash_in(word[1..]) }
  is_hex = word.size >= 2 and word[0] == '0' and (word[1] == 'x' or word[1] == 'X')
  (digits, radix) = if is_hex { (word[2..], 16) } else { (word, 10) }
  if digits.size == 0 or any byte in digits { digit_of(byte) >= radix } { return none }
  value = value_of_digits(digits, radix)
  if value < 1 << 32 { u32(value) } else { none }
}

// A negative hash stands for the unsigned one that's 2^32 more.
spec fn negative_hash_in(digits: [u8]) -> u32? {
  if digits.size == 0 or any byte in digits { digit_of(byte) >= 10 } { return none }
  value = -value_of_digits(digits, 10)
  if value == 0 { return 0 }
  if -(1 << 31) <= value < 0 { u32(value + (1 << 32)) } else { none }
}

// What some lines hold, up to the first that's refused. That's the last that's counted in `lines`.
pub spec data Reading { hashes: List<u32> = [], lines: Int = 0, is_refused: Bool = false }

pub spec fn Reading.then(self, later: Reading) -> Reading {
  if @is_refused { return self }
  Reading {
    hashes: @hashes + later.hashes,
    lines: @lines + later.lines,
    is_refused: later.is_refused,
  }
}

// A line is blank, or has one hash, or is refused.
pub spec fn read_line(line: [u8]) -> Reading {
  opaque

  claim result.lines == 1

  if line.trim().size == 0 { return Reading { lines: 1 } }
  hash = hash_in(line.trim()) else return Reading { lines: 1, is_refused: true }
  Reading { hashes: [hash], lines: 1 }
}

// Printed signed or unsigned, a hash is read as itself, so nothing after that can tell them apart.
pub proof fn signed_or_unsigned_is_the_same(hash: u32) {
  claim read_line("{i32.wrap(hash)}") == Reading { hashes: [hash], lines: 1 }
  claim read_line("{hash}") == Reading { hashes: [hash], lines: 1 }
}

// The last line doesn't need a line feed.
pub spec fn read_text(text: [u8]) -> Reading {
  opaque

  decreases text.size

  if text.size == 0 { return Reading {} }
  end = text.find_or_end('\n')
  read_line(text[..end]).then(read_text(text[min(end + 1, text.size)..]))
}

// A file may begin with a byte-order mark.
pub spec fn read_file(contents: [u8]) -> Reading { read_text(contents[mark_size(contents)..]) }

pub spec fn mark_size(text: [u8]) -> Int {
  if text.size >= 3 and text[0] == 0xef and text[1] == 0xbb and text[2] == 0xbf { 3 } else { 0 }
}

// Whether a text can be cut here without cutting a line.
pub spec fn is_between_lines(text: [u8], at: Int) -> Bool {
  at == 0 or at == text.size or (0 < at < text.size and text[at - 1] == '\n')
}

pub proof fn reading_splits(text: [u8], middle: Int) {
  require is_between_lines(text, middle)
  decreases text.size
  claim read_text(text) == read_text(text[..middle]).then(read_text(text[middle..]))

  if 0 < middle < text.size {
    end = text.find_or_end('\n')
    reading_splits(text[end + 1..], middle - end - 1)
  }
}

// Whether a line begins at `start`, and has its line feed at `end`.
pub spec fn is_line(text: [u8], start: Int, end: Int) -> Bool {
  0 <= start <= end < text.size
    and text[end] == '\n'
    and every at in start..end { text[at] != '\n' }
}

pub proof fn one_more_line(text: [u8], start: Int, end: Int) {
  require is_line(text, start, end)
  claim read_text(text[start..]) == read_line(text[start..end]).then(read_text(text[end + 1..]))
}

// Where the last line feed ends, or 0 if there's none.
pub spec fn end_of_whole_lines(text: [u8]) -> Int {
  claim 0 <= result <= text.size, result == 0 or text[result - 1] == '\n'
  claim every at in result..text.size { text[at] != '\n' }

  if text.size == 0 or text[text.size - 1] == '\n' { return text.size }
  end_of_whole_lines(text[..text.size - 1])
}
