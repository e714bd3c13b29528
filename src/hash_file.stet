// Reads sample hashes from text: one on each line, in signed or unsigned decimal, or in hexadecimal
// after 0x.
part proofs/hash_file

import cores
import io
import ./format { Reading, is_between_lines, mark_size, read_file }
import ./groups { Grouper, Groups }
import ./hash_lines
import ./pieces { PieceParser }
import ./samples { Hashes, Sample, block_size, share }

pub type Problem = not_a_hash(line_number: Int) | no_hashes

Problem is Shown {
  fn text(self) -> LogLine {
    match self {
      :not_a_hash(line) =>
        "line {line}: expected a hash from -2147483648 to 4294967295, or from 0x0 to 0xffffffff"
      :no_hashes => "the input has no hashes"
    }
  }
}

const byte_order_mark: [u8; 3] = [0xef, 0xbb, 0xbf]

// A smaller part of a file than this isn't worth starting a thread for.
const min_part_bytes = 1 << 20

// Once a part has this many hashes, it groups them as they come, which also packs them.
const max_listed_hashes = 1 << 17

// Even the smallest grouped sample keeps enough hashes in order for a whole excerpt.
const pick_interval = max_listed_hashes / block_size

// What some consecutive lines held. If one was refused, it's the last that's counted in `lines`.
data Part { grouper: Grouper, listed: List<u32> = [], lines: Int = 0, is_refused: Bool = false }

// Whether the input that was opened held these bytes all along.
spec fn was_given(contents: [u8]) -> Bool {
  (every io.open(_) returned file { io.holds(file.name, contents) })
    and (every io.open_stdin() returned opened {
      if opened is some(file) { io.holds(file.name, contents) }
    })
    and every io.stdin() returned input { io.holds(input.name, contents) }
}

// A sample has each line's hash once, and there's only a sample if no line is refused.
spec fn is_sample_of(sample: Sample, reading: Reading) -> Bool {
  not reading.is_refused and is_permutation(sample.hashes(), reading.hashes)
}

spec fn is_problem_with(problem: Problem, reading: Reading) -> Bool {
  match problem {
    :not_a_hash(line_number) => reading.is_refused and line_number == reading.lines
    :no_hashes => not reading.is_refused and reading.hashes.size == 0
  }
}

// Reads standard input if there's no path.
pub fn read_hashes(path: Path?, workers: Int) -> Sample {
  require workers >= 1
  claim never uses files except [files.read]

  // However long a line is, a reader is never asked to hold more than its next few bytes.
  claim before io.Reader.fill(_, wanted) { wanted <= byte_order_mark.size }
  claim every contents: List<u8> {
    if was_given(contents) {
      (if succeeds { is_sample_of(result, read_file(contents)) })
        and (if fails Problem(problem) { is_problem_with(problem, read_file(contents)) })
    }
  }

  if path is some(name) {
    return read_unchanged(io.open(name), workers, min_part_bytes)
  }

  if io.open_stdin() is some(file) { return read_unchanged(file, workers, min_part_bytes) }
  join([read_part(io.stdin(), max_listed_hashes)])
}

// A change outranks any other failure, since it may have been the cause.
fn read_unchanged(file: io.File, workers: Int, min_bytes: Int) -> Sample {
  require workers >= 1, min_bytes >= 1
  claim every contents: List<u8> {
    if io.holds(file.name, contents) {
      (if succeeds { is_sample_of(result, read_file(contents)) })
        and (if fails Problem(problem) { is_problem_with(problem, read_file(contents)) })
    }
  }

  before = file.stat()
  parts = if before.kind is :file { min(workers, before.size / min_bytes) } else { 1 }
  sample = {
    if parts > 1 {
      read_in_parts(file, parts, max_listed_hashes)
    } else {
      join([read_part(file.reader(), max_listed_hashes)])
    }
  } catch e {
    fail_if_overwritten(file, before)
    fail e
  }

  fail_if_overwritten(file, before)
  sample
}

// A file that has grown is taken to have been appended to. Any write to a named pipe changes its
// time, so that means nothing.
fn fail_if_overwritten(file: io.File, before: io.Stat) {
  if before.kind is not :file { return }
  after = file.stat()
  is_rewritten = after.size == before.size and after.modified != before.modified

  // A large file that's being cut short loses its bytes well before it gets its new time.
  if is_rewritten or after.size < before.size { fail file.error(:changed) }
}

fn read_in_parts(file: io.File, parts: Int, max_listed: Int) -> Sample {
  require parts >= 1
  claim every contents: List<u8> {
    if io.holds(file.name, contents) {
      (if succeeds { is_sample_of(result, read_file(contents)) })
        and (if fails Problem(problem) { is_problem_with(problem, read_file(contents)) })
    }
  }

  spans = cut_into_spans(file, parts)
  all = cores.map(spans, each => read_at_span(file, each, max_listed))
  prove every contents: List<u8> {
    if io.holds(file.name, contents) {
      every i, each in spans {
        all[i].agrees_with(read_span(contents, each.start, each.start + each.size))
      }
    }
  }

  prove every contents: List<u8> {
    if io.holds(file.name, contents) { are_alike(read_parts(all), read_file(contents)) }
  } by {
    parts_make_the_file(contents, spans, all, contents.size)
  }

  join(all)
}

data Span { start: Size, size: Size }

fn read_at_span(file: io.File, own: Span, max_listed: Int) -> Part {
  claim every contents: List<u8> {
    if succeeds and io.holds(file.name, contents) {
      result.agrees_with(read_span(contents, own.start, own.start + own.size))
    }
  }

  read_part(open_span(file, own), max_listed)
}

// A reader fails if its file gets shorter, but doesn't know what was lost before it was made.
inline fn open_span(file: io.File, own: Span) -> io.Reader {
  input = file.reader(at: own.start, max_bytes: own.size)
  if input.size() is some(size) and size < own.start + own.size { fail file.error(:busy) }
  input
}

// The spans are about equal, and no line is in two of them.
fn cut_into_spans(file: io.File, parts: Int) -> List<Span> {
  require parts >= 1
  claim every contents: List<u8> {
    if succeeds and io.holds(file.name, contents) { are_spans(contents, result, contents.size) }
  }

  size = file.size()
  var spans = List<Span>(), start: Size = 0
  for part in 1..parts {
    end = end_of_line(file, max(start, share(size, part, parts)), size)
    spans.push(Span { start, size: end - start })
    start = end
  }

  spans.push(Span { start, size: size - start })
  spans
}

// Where a line ends after this byte, with its line feed. A long line may be a bad one that
// shouldn't be read, so the search takes ever longer strides, and may pass some ends. If the file
// has grown past `size`, the rest is left out.
fn end_of_line(file: io.File, at: Size, size: Size) -> Size {
  require at <= size
  claim every contents: List<u8> {
    if succeeds and io.holds(file.name, contents) and size == contents.size {
      is_between_lines(contents, result)
    }
  }

  var start = at
  while start < size {
    var rest = open_span(file, Span { start, size: size - start })
    _ = rest.fill(1)
    if rest.buffered().find('\n') is some(feed) { return start + feed + 1 }
    start += max(1, max(rest.buffered().size, start - at))
  }

  size
}

fn join(take parts: List<Part>) -> Sample {
  spec all = read_parts(old parts)
  claim if succeeds { is_sample_of(result, all) }
  claim if fails problem { is_problem_with(problem, all) }

  var lines = 0
  for i, part in parts {
    invariant read_parts(parts[..i])
      == Reading { hashes: parts[..i].flat_map(each => each.hashes()), lines }

    lines += part.lines
    proof first_refusal_stands(parts, i + 1)
    if part.is_refused { fail Problem.not_a_hash(lines) }
  }

  if parts.all(part => part.grouper.size == 0) {
    prove parts.flat_map(part => part.listed) == all.hashes
    return :listed(Hashes.of(parts.flat_map(part => part.listed)) else fail Problem.no_hashes)
  }

  var groupers = List<Grouper>()
  for i, part in take parts {
    invariant groupers.flat_map(each => each.hashes())
      == (old parts)[..i].flat_map(each => each.hashes())

    groupers.push(part.into_grouper())
  }

  grouped = Groups.join(groupers)
  proof groups.piles_hold_the_hashes(grouped)
  :grouped(grouped)
}

fn read_part(take input: io.Reader, max_listed: Int) -> Part {
  proved require input.buffered().size == 0
  claim every contents: List<u8> {
    if succeeds and io.holds(input.name, contents) {
      result.agrees_with(read_span(contents, input.position(), input.end))
    }
  }

  // A line with a hash takes at least two bytes.
  most_bytes = min(input.end, input.size() else input.end) - input.position()
  var part = Part { grouper: Grouper.new(most_bytes / 2 + 1, pick_interval) }
  part.read_lines(edit input, max_listed) catch hash_lines.BadLine(line) {
    (part.lines, part.is_refused) = (line.number, true)
  }

  part
}

fn Part.read_lines(edit self, edit input: io.Reader, max_listed: Int) {
  spec name = (old input).name
  spec start = (old input).position()
  spec end = (old input).end
  proved require @agrees_with(Reading {}), input.buffered().size == 0
  claim every contents: List<u8> {
    if succeeds and io.holds(name, contents) { @agrees_with(read_span(contents, start, end)) }
  }

  claim every contents: List<u8> {
    if fails hash_lines.BadLine(line) and io.holds(name, contents) {
      read_span(contents, start, end).is_refused
        and line.number == read_span(contents, start, end).lines
    }
  }

  skip_byte_order_mark(edit input)
  var parser = PieceParser.new()
  while input.fill(1) > 0 {
    invariant input.name == name, input.end == end, not @is_refused
    invariant every contents: List<u8> {
      if io.holds(name, contents) {
        read_span(contents, start, end)
          == parser.reading(@hashes(), span(contents, input.position(), end))
      }
    }

    input.skip(parser.add(input.buffered(), edit @listed))
    if @grouper.size > 0 or @listed.size >= max_listed { @group_listed() }
  }

  @lines = parser.finish(edit @listed)
}

fn Part.into_grouper(take self) -> Grouper {
  @group_listed()
  take @grouper
}

fn Part.group_listed(edit self) {
  @grouper.add(@listed)
  @listed.clear()
}

// It only waits for another byte while those so far could begin the mark.
fn skip_byte_order_mark(edit input: io.Reader) {
  spec start = (old input).position()
  proved require input.buffered().size == 0
  claim input.name == (old input).name, input.end == (old input).end
  claim every contents: List<u8> {
    if succeeds and io.holds(input.name, contents) {
      read_span(contents, start, input.end)
        == format.read_text(span(contents, input.position(), input.end))
    }
  }

  if input.position() > 0 { return }
  for i, byte in byte_order_mark {
    if input.fill(i + 1) <= i or input.buffered()[i] != byte { return }
  }

  input.skip(byte_order_mark.size)
}
