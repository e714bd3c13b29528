// Reads sample hashes from text: one on each line, in decimal or in hexadecimal after 0x.
import cores
import io
import ./groups { Grouper, Groups }
import ./hash_lines { Parser }
import ./samples { Hashes, Sample, block_size, share }

pub type Problem = not_a_hash(line_number: Int) | no_hashes

Problem is Shown {
  fn text(self) -> LogLine {
    match self {
      :not_a_hash(line_number) =>
        "line {line_number}: expected a hash from 0 to 4294967295, or from 0x0 to 0xffffffff"
      :no_hashes => "the input has no hashes"
    }
  }
}

const byte_order_mark: [u8; 3] = [0xef, 0xbb, 0xbf]

// A smaller part of a file than this isn't worth starting a thread for.
const min_part_bytes = 1 << 20

// Once a part has this many hashes, it groups them as they come, which also packs them.
const max_listed_hashes = 1 << 17

// Even the smallest grouped sample keeps enough hashes in order for a whole excerpt.
const pick_interval = max_listed_hashes / block_size

// What some consecutive lines held. If one was refused, it's the last that's counted in `lines`.
data Part { grouper: Grouper, listed: List<u32> = [], lines: Int = 0, is_refused: Bool = false }

// Reads standard input if there's no path.
pub fn read_hashes(path: Path?, workers: Int) -> Sample {
  require workers >= 1

  input = io.reader_or_stdin(path)
  size = input.size() else 0
  parts = min(workers, size / min_part_bytes)
  if parts > 1 and path is some(name) {
    return read_in_parts(io.open(name), size, parts, max_listed_hashes)
  }

  join([read_part(input, max_listed_hashes)])
}

fn read_in_parts(file: io.File, size: Size, parts: Int, max_listed: Int) -> Sample {
  var starts: List<Size> = [0]
  for part in 1..parts {
    guess = share(size, part, parts)
    var rest = file.reader(at: guess, max_bytes: size - guess)
    _ = rest.read_until('\n')
    starts.push(rest.position())
  }

  starts.push(size)
  spans = List.filled_by(parts, part => (starts[part], starts[part + 1] - starts[part]))
  join(
    cores.map(
      spans,
      ((at, max_bytes)) => read_part(file.reader(at: at, max_bytes: max_bytes), max_listed),
    )
  )
}

fn join(take parts: List<Part>) -> Sample {
  var lines = 0
  for part in parts {
    lines += part.lines
    if part.is_refused { fail Problem.not_a_hash(lines) }
  }

  if parts.all(part => part.grouper.size == 0) {
    return :listed(Hashes.of(parts.flat_map(part => part.listed)) else fail Problem.no_hashes)
  }

  var groupers = List<Grouper>()
  for edit part in parts { part.group_listed() }
  for part in take parts { groupers.push(take part.grouper) }
  :grouped(Groups.join(groupers))
}

fn read_part(take input: io.Reader, max_listed: Int) -> Part {
  // A line with a hash takes at least two bytes.
  most_bytes = min(input.end, input.size() else input.end) - input.position()
  var part = Part { grouper: Grouper.new(most_bytes / 2 + 1, pick_interval) }
  part.read_lines(edit input, max_listed) catch hash_lines.BadLine(line) {
    (part.lines, part.is_refused) = (line.number, true)
  }

  part
}

fn Part.read_lines(edit self, edit input: io.Reader, max_listed: Int) {
  var parser = Parser.new(), unfinished = 0
  while input.fill(unfinished + 1) > unfinished {
    // Only the new bytes are searched, so that a very long line isn't read over and over.
    if input.buffered()[unfinished..].has('\n') {
      skip_byte_order_mark(edit input)
      input.skip(parser.add_lines(input.buffered(), edit @listed))
    }

    unfinished = input.buffered().size
    if @grouper.size > 0 or @listed.size >= max_listed { @group_listed() }
  }

  skip_byte_order_mark(edit input)
  if not input.buffered().is_empty() { parser.add_line(input.buffered(), edit @listed) }
  @lines = parser.lines
}

fn Part.group_listed(edit self) {
  @grouper.add(@listed)
  @listed.clear()
}

fn skip_byte_order_mark(edit input: io.Reader) {
  if input.position() == 0 and input.buffered().starts_with(byte_order_mark) {
    input.skip(byte_order_mark.size)
  }
}
