// Reads sample hashes from text: one on each line, in decimal or in hexadecimal after 0x.
import io
import ./hash_lines { Parser }
import ./samples { Hashes }

pub type Problem = not_a_hash(line_number: Int) | no_hashes

Problem is Shown {
  fn text(self) -> LogLine {
    match self {
      :not_a_hash(line_number) =>
        "line {line_number}: expected a hash from 0 to 4294967295, or from 0x0 to 0xffffffff"
      :no_hashes => "the input has no hashes"
    }
  }
}

const byte_order_mark: [u8; 3] = [0xef, 0xbb, 0xbf]

pub fn read_hashes(take input: io.Reader) -> Hashes {
  var hashes = List<u32>()
  read_lines(edit input, edit hashes) catch hash_lines.BadLine(line) {
    fail Problem.not_a_hash(line.number)
  }

  Hashes.of(hashes) else fail Problem.no_hashes
}

fn read_lines(edit input: io.Reader, edit hashes: List<u32>) {
  var parser = Parser.new(), unfinished = 0
  while input.fill(unfinished + 1) > unfinished {
    // Only the new bytes are searched, so that a very long line isn't read over and over.
    if input.buffered()[unfinished..].has('\n') {
      skip_byte_order_mark(edit input)
      input.skip(parser.add_lines(input.buffered(), edit hashes))
    }

    unfinished = input.buffered().size
  }

  skip_byte_order_mark(edit input)
  if not input.buffered().is_empty() { parser.add_line(input.buffered(), edit hashes) }
}

fn skip_byte_order_mark(edit input: io.Reader) {
  if input.position() == 0 and input.buffered().starts_with(byte_order_mark) {
    input.skip(byte_order_mark.size)
  }
}
