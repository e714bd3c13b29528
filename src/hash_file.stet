// Reads sample hashes from text: one on each line, in decimal or in hexadecimal after 0x.
import cores
import io
import ./hash_lines { Parser }
import ./samples { Hashes, Piece, share }

pub type Problem = not_a_hash(line_number: Int) | no_hashes

Problem is Shown {
  fn text(self) -> LogLine {
    match self {
      :not_a_hash(line_number) =>
        "line {line_number}: expected a hash from 0 to 4294967295, or from 0x0 to 0xffffffff"
      :no_hashes => "the input has no hashes"
    }
  }
}

const byte_order_mark: [u8; 3] = [0xef, 0xbb, 0xbf]

// A smaller part of a file than this isn't worth starting a thread for.
const min_part_bytes = 1 << 20

const hashes_per_piece = 1 << 17

// What some consecutive lines held. If one was refused, it's the last that's counted in `lines`.
data Part { pieces: List<Piece>, lines: Int, is_refused: Bool }

// Reads standard input if there's no path.
pub fn read_hashes(path: Path?, workers: Int) -> Hashes {
  require workers >= 1

  input = io.reader_or_stdin(path)
  size = input.size() else 0
  parts = min(workers, size / min_part_bytes)
  if parts > 1 and path is some(name) { return read_in_parts(io.open(name), size, parts) }
  join([read_part(input)])
}

fn read_in_parts(file: io.File, size: Size, parts: Int) -> Hashes {
  var starts: List<Size> = [0]
  for part in 1..parts {
    guess = share(size, part, parts)
    var rest = file.reader(at: guess, max_bytes: size - guess)
    _ = rest.read_until('\n')
    starts.push(rest.position())
  }

  starts.push(size)
  spans = List.filled_by(parts, part => (starts[part], starts[part + 1] - starts[part]))
  join(cores.map(spans, ((at, max_bytes)) => read_part(file.reader(at: at, max_bytes: max_bytes))))
}

fn join(take parts: List<Part>) -> Hashes {
  var pieces = List<Piece>(), lines = 0
  for part in take parts {
    lines += part.lines
    if part.is_refused { fail Problem.not_a_hash(lines) }
    pieces.append(take part.pieces)
  }

  Hashes.of(pieces) else fail Problem.no_hashes
}

fn read_part(take input: io.Reader) -> Part {
  var parser = Parser.new()
  pieces = read_lines(edit input, edit parser) catch hash_lines.BadLine(line) {
    return Part { pieces: [], lines: line.number, is_refused: true }
  }

  Part { pieces, lines: parser.lines, is_refused: false }
}

fn read_lines(edit input: io.Reader, edit parser: Parser) -> List<Piece> {
  var pieces = List<Piece>(), hashes = List<u32>(), unfinished = 0
  while input.fill(unfinished + 1) > unfinished {
    // Only the new bytes are searched, so that a very long line isn't read over and over.
    if input.buffered()[unfinished..].has('\n') {
      skip_byte_order_mark(edit input)
      input.skip(parser.add_lines(input.buffered(), edit hashes))
    }

    unfinished = input.buffered().size
    if hashes.size >= hashes_per_piece {
      pieces.push(copy hashes[..])
      hashes.clear()
    }
  }

  skip_byte_order_mark(edit input)
  if not input.buffered().is_empty() { parser.add_line(input.buffered(), edit hashes) }
  if not hashes.is_empty() { pieces.push(hashes) }
  pieces
}

fn skip_byte_order_mark(edit input: io.Reader) {
  if input.position() == 0 and input.buffered().starts_with(byte_order_mark) {
    input.skip(byte_order_mark.size)
  }
}
