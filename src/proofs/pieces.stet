// Why an open line can be shortened, or refused, before its end is known.
part of pieces

spec fn has_no_spaces(word: [u8]) -> Bool {
  every byte in word { not byte.is_space() }
}

spec fn are_spaces(bytes: [u8]) -> Bool {
  every byte in bytes { byte.is_space() }
}

// Whether two starts of a line are read alike, whatever follows.
spec fn end_alike(a: [u8], b: [u8]) -> Bool {
  opaque
  (a.size == 0) == (b.size == 0) and every rest: [u8] { read_line(a + rest) == read_line(b + rest) }
}

spec fn refused_line() -> Reading { Reading { lines: 1, is_refused: true } }

spec fn is_hopeless(start: [u8]) -> Bool {
  opaque
  start.size > 0 and every rest: [u8] { read_line(start + rest).is_refused }
}

proof fn first_line_goes_on(start: [u8], rest: [u8]) {
  spec end = rest.find_or_end('\n')

  require start.size + rest.size > 0, not start.has('\n')

  claim read_text(start + rest)
    == read_line(start + rest[..end]).then(read_text(rest[min(end + 1, rest.size)..]))
}

proof fn texts_read_alike(start: [u8], text: [u8], size: Int, kept: [u8]) {
  require 1 <= size <= text.size, end_alike(start + text[..size], kept)
  require not start.has('\n'), not text[..size].has('\n'), not kept.has('\n')
  claim read_text(start + text) == read_text(kept + text[size..])

  (seen, rest) = (start + text[..size], text[size..])
  first_line_goes_on(seen, rest)
  first_line_goes_on(kept, rest)
}

proof fn text_is_refused(start: [u8], text: [u8]) {
  require text.size >= 1, is_hopeless(start + [text[0]]), not start.has('\n'), text[0] != '\n'
  claim read_text(start + text) == refused_line()

  (seen, rest) = (start + [text[0]], text[1..])
  first_line_goes_on(seen, rest)
}

// The text is empty, or begins with a line feed.
proof fn line_is_its_word(word: [u8], ends_in_space: Bool, text: [u8]) {
  spec start = line_of(word, ends_in_space)

  require has_no_spaces(word), if text.size == 0 { start.size > 0 } else { text[0] == '\n' }

  claim read_text(start + text) == read_line(word).then(read_text(text[min(1, text.size)..]))

  first_line_goes_on(start, text)
  prove start + text[..text.find_or_end('\n')] == start
  prove read_line(start) == read_line(word)
}

// Whether the text holds the piece's whole lines, and then what follows them.
spec fn starts_with_whole_lines(text: [u8], piece: [u8]) -> Bool {
  end = format.end_of_whole_lines(piece)
  end <= text.size and read_text(text) == read_text(piece[..end]).then(read_text(text[end..]))
}

proof fn whole_lines_come_first(piece: [u8], text: [u8]) {
  require piece.is_prefix_of(text)
  claim starts_with_whole_lines(text, piece)

  end = format.end_of_whole_lines(piece)
  format.reading_splits(text, end)
}

// Where the spaces at the end begin.
spec fn end_of_words(text: [u8]) -> Int {
  claim 0 <= result <= text.size, result == 0 or not text[result - 1].is_space()
  claim every at in result..text.size { text[at].is_space() }

  if text.size == 0 or not text[text.size - 1].is_space() { return text.size }
  end_of_words(text[..text.size - 1])
}

proof fn leading_spaces_are_trimmed(gap: [u8], rest: [u8]) {
  require are_spaces(gap)
  claim (gap + rest).trim() == rest.trim()
}

proof fn no_hash_has_a_space(word: [u8], at: Int) {
  require 0 <= at < word.size, word[at].is_space()
  claim hash_in(word) is none
}

// Once a word has ended, the line has to.
proof fn only_spaces_may_follow(word: [u8], gap: [u8], rest: [u8]) {
  require word.size > 0, has_no_spaces(word), gap.size > 0, are_spaces(gap)
  claim read_line(word + gap + rest)
    == if are_spaces(rest) { read_line(word) } else { refused_line() }

  later = gap + rest
  if not are_spaces(rest) {
    no_hash_has_a_space(word + later[..end_of_words(later)], word.size)
  }
}

proof fn one_space_is_enough(word: [u8], gap: [u8]) {
  require has_no_spaces(word), gap.size > 0, are_spaces(gap)
  claim end_alike(word + gap, word + [' '])

  prove every rest: [u8] {
    read_line(word + gap + rest) == read_line(word + [' '] + rest)
  } by {
    if word.size == 0 {
      leading_spaces_are_trimmed([' '], rest)
    } else {
      only_spaces_may_follow(word, gap, rest)
    }
  }
}

proof fn zeros_add_nothing(zeros: [u8], digits: [u8], radix: Int) {
  require every byte in zeros { byte == '0' }
  decreases zeros.size + digits.size
  claim value_of_digits(zeros + digits, radix) == value_of_digits(digits, radix)

  if digits.size > 0 {
    zeros_add_nothing(zeros, digits[..digits.size - 1], radix)
  } else if zeros.size > 0 {
    zeros_add_nothing(zeros[..zeros.size - 1], digits, radix)
  }
}

// Where a word's digits begin.
spec fn prefix_size(word: [u8]) -> Int {
  if word.size >= 1 and word[0] == '-' { return 1 }
  if word.size >= 2 and word[0] == '0' and (word[1] == 'x' or word[1] == 'X') { 2 } else { 0 }
}

spec fn is_padding(word: [u8]) -> Bool {
  word.size >= 2
    and word.size > prefix_size(word)
    and every at in prefix_size(word)..word.size { word[at] == '0' }
}

proof fn padding_keeps_the_hash(word: [u8], zeros: [u8], tail: [u8]) {
  require is_padding(word), every byte in zeros { byte == '0' }
  claim hash_in(word + zeros + tail) == hash_in(word + tail)

  (start, own) = (prefix_size(word), word[prefix_size(word)..])
  radix = if start == 2 { 16 } else { 10 }
  zeros_add_nothing(own + zeros, tail, radix)
  zeros_add_nothing(own, tail, radix)
}

proof fn more_zeros_are_dropped(word: [u8], zeros: [u8]) {
  require is_padding(word), every byte in zeros { byte == '0' }
  claim end_alike(word + zeros, word)

  prove every rest: [u8] { read_line(word + zeros + rest) == read_line(word + rest) } by {
    padding_keeps_the_hash(word, zeros, rest[..end_of_words(rest)])
  }
}

// More digits only make a number larger.
proof fn no_tail_makes_a_hash(word: [u8], tail: [u8]) {
  require word.size > prefix_size(word), hash_in(word) is none
  claim hash_in(word + tail) is none

  start = prefix_size(word)
  digits = (word + tail)[start..]
  valued_on(digits, if start == 2 { 16 } else { 10 }, word.size - start)
}

proof fn bad_word_is_hopeless(word: [u8]) {
  require has_no_spaces(word), word.size > prefix_size(word), hash_in(word) is none
  claim is_hopeless(word)

  prove every rest: [u8] { read_line(word + rest).is_refused } by {
    no_tail_makes_a_hash(word, rest[..end_of_words(rest)])
  }
}

proof fn bare_prefix_is_hopeless(word: [u8], gap: [u8]) {
  require 0 < word.size == prefix_size(word), gap.size > 0, are_spaces(gap)
  claim is_hopeless(word + gap)

  prove every rest: [u8] { read_line(word + gap + rest).is_refused } by {
    only_spaces_may_follow(word, gap, rest)
  }
}

spec fn line_of(word: [u8], ends_in_space: Bool) -> [u8] {
  if ends_in_space { word + [' '] } else { word }
}

proof fn spaces_follow(word: [u8], ends_in_space: Bool, gap: [u8]) {
  spec start = line_of(word, ends_in_space)

  require has_no_spaces(word), gap.size > 0, are_spaces(gap)

  claim end_alike(start + gap, word + [' '])
  claim if 0 < word.size == prefix_size(word) { is_hopeless(start + [gap[0]]) }

  before = line_of([], ends_in_space)
  one_space_is_enough(word, before + gap)
  if 0 < word.size == prefix_size(word) { bare_prefix_is_hopeless(word, before + [gap[0]]) }
}

proof fn byte_follows(word: [u8], ends_in_space: Bool, byte: u8) {
  spec (start, longer) = (line_of(word, ends_in_space), word + [byte])

  require has_no_spaces(word), not byte.is_space(), word.size == 0 or not ends_in_space

  claim end_alike(start + [byte], longer)
  claim if longer.size > prefix_size(longer) and hash_in(longer) is none {
    is_hopeless(start + [byte])
  }

  if longer.size > prefix_size(longer) and hash_in(longer) is none { bad_word_is_hopeless(longer) }
}
