// Parses a text that comes in pieces, which may end anywhere. A line that's still open at the end
// of a piece is kept in a few bytes, and is refused as soon as no ending could make it a hash.
part proofs/pieces

import ./format { Reading, hash_in, read_line, read_text }
import ./hash_lines { BadLine, Parser, parse_hash }

const spaces = ascii_set_where(byte => byte.is_space() and byte != '\n')

// A sign or a prefix, a zero and ten digits, and then a byte that's too many.
const max_word_size = 14

// `word` is the open line without its spaces, and without most of any leading zeros.
pub type PieceParser { parser: Parser, word: List<u8>, ends_in_space: Bool }
  where word.size <= max_word_size
  claim has_no_spaces(@word)

pub fn PieceParser.new() -> PieceParser {
  claim every rest: [u8] { result.reading([], rest) == read_text(rest) }

  PieceParser { parser: Parser.new(), word: [], ends_in_space: false }
}

// What the whole text holds, if these are the hashes that were added and this is the rest of it.
pub spec fn PieceParser.reading(self, hashes: [u32], rest: [u8]) -> Reading {
  @parser.reading(hashes).then(read_text(@open_line() + rest))
}

spec fn PieceParser.open_line(self) -> [u8] {
  if @ends_in_space { @word + [' '] } else { @word }
}

// Takes some bytes from the start of the piece, and returns how many.
pub fn PieceParser.add(edit self, piece: [u8], edit hashes: List<u32>) -> Size {
  require piece.size > 0
  claim if succeeds { 1 <= result <= piece.size }
  claim every text: [u8] {
    if piece.is_prefix_of(text) {
      whole = (old self).reading(old hashes, text)
      (if succeeds { @reading(hashes, text[result..]) == whole })
        and (if fails line { whole.is_refused and line.number == whole.lines })
    }
  }

  spec start = @open_line()
  if not @has_open_line() {
    prove every text: [u8] {
      if piece.is_prefix_of(text) { starts_with_whole_lines(text, piece) }
    } by {
      whole_lines_come_first(piece, text)
    }

    end = @parser.add_lines(piece, edit hashes)
    if end > 0 { return end }
  }

  if piece[0] == '\n' {
    prove every text: [u8] {
      if piece.is_prefix_of(text) {
        read_text(start + text) == read_line(@word).then(read_text(text[1..]))
      }
    } by {
      line_is_its_word(@word, @ends_in_space, text)
    }

    @end_line(edit hashes)
    return 1
  }

  size = @add_run(piece) else {
    prove every text: [u8] {
      if piece.is_prefix_of(text) { read_text(start + text) == refused_line() }
    } by {
      text_is_refused(start, text)
    }

    fail BadLine { number: @parser.lines + 1 }
  }

  prove every text: [u8] {
    if piece.is_prefix_of(text) {
      read_text(start + text) == read_text(@open_line() + text[size..])
    }
  } by {
    texts_read_alike(start, text, size, @open_line())
  }

  size
}

// Ends the text, and returns how many lines it had.
pub fn PieceParser.finish(take self, edit hashes: List<u32>) -> Int {
  spec whole = (old self).reading(old hashes, [])
  claim if succeeds { whole == Reading { hashes, lines: result } }
  claim if fails line { whole.is_refused and line.number == whole.lines }

  if @has_open_line() {
    proof line_is_its_word(@word, @ends_in_space, [])
    @end_line(edit hashes)
  }

  @parser.lines
}

fn PieceParser.has_open_line(self) -> Bool { @ends_in_space or not @word.is_empty() }

fn PieceParser.end_line(edit self, edit hashes: List<u32>) {
  @parser.add_line(@word, edit hashes)
  @word.clear()
  @ends_in_space = false
}

// Adds the first byte, or a run of spaces or leading zeros, and returns how many bytes that was.
// Returns none if the line can no longer be a hash.
fn PieceParser.add_run(edit self, bytes: [u8]) -> Size? {
  spec start = (old self).open_line()
  proved require bytes.size > 0, bytes[0] != '\n'
  claim @parser.lines == (old self).parser.lines
  claim match result {
    some(size) => 1 <= size <= bytes.size
      and not bytes[..size].has('\n')
      and end_alike(start + bytes[..size], @open_line())
    none => is_hopeless(start + [bytes[0]])
  }

  if bytes[0].is_space() {
    size = bytes.skip(0, spaces)
    proof spaces_follow(@word, @ends_in_space, bytes[..size])
    @ends_in_space = true
    return if is_bare_prefix(@word) { none } else { size }
  }

  if @ends_in_space and not @word.is_empty() { return none }

  if bytes[0] == '0' and is_zero_padding(@word) {
    size = bytes.skip(0, "0")
    proof more_zeros_are_dropped(@word, bytes[..size])
    return size
  }

  proof byte_follows(@word, @ends_in_space, bytes[0])
  @word.push(bytes[0])
  @ends_in_space = false
  if is_bare_prefix(@word) or parse_hash(@word) is not none { 1 } else { none }
}

// These aren't hashes, but digits would make them so.
fn is_bare_prefix(word: [u8]) -> Bool { word is ['-'] | ['0', 'x' | 'X'] }

// More zeros after these change nothing. That isn't so of one zero, which an x may follow.
fn is_zero_padding(word: [u8]) -> Bool { word is ['0' | '-', '0'] | ['0', 'x' | 'X', '0'] }
