// Gathers the hashes from each part of a file, and joins the parts into a sample.
import io
import ./file_spans { bytes_between, span_reading }
import ./format { Reading }
import ./groups { Grouper, Groups }
import ./hash_lines
import ./pieces { PieceParser }
import ./samples { Hashes, Sample, block_size }

pub type Problem = not_a_hash(line_number: Int) | no_hashes

Problem is Shown {
  fn text(self) -> LogLine {
    match self {
      :not_a_hash(line) =>
        "line {line}: expected a hash from -2147483648 to 4294967295, or from 0x0 to 0xffffffff"
      :no_hashes => "the input has no hashes"
    }
  }
}

pub const byte_order_mark: [u8; 3] = [0xef, 0xbb, 0xbf]

// Once a part has this many hashes, it groups them as they come, which also packs them.
pub const max_listed_hashes = 1 << 17

// Even the smallest grouped sample keeps enough hashes in order for a whole excerpt.
const pick_interval = max_listed_hashes / block_size

// What some consecutive lines held. If one was refused, it's the last that's counted in `lines`.
pub type Part { grouper: Grouper, listed: List<u32> = [], lines: Int = 0, is_refused: Bool = false }

// A sample has each line's hash once, and there's only a sample if no line is refused.
pub spec fn is_sample_of(sample: Sample, reading: Reading) -> Bool {
  not reading.is_refused and is_permutation(sample.hashes(), reading.hashes)
}

pub spec fn is_problem_with(problem: Problem, reading: Reading) -> Bool {
  match problem {
    :not_a_hash(line_number) => reading.is_refused and line_number == reading.lines
    :no_hashes => not reading.is_refused and reading.hashes.size == 0
  }
}

pub fn join(take parts: List<Part>) -> Sample {
  spec all = joined_reading(old parts)
  claim if succeeds { is_sample_of(result, all) }
  claim if fails problem { is_problem_with(problem, all) }

  var lines = 0
  for i, part in parts {
    invariant joined_reading(parts[..i])
      == Reading { hashes: parts[..i].flat_map(each => each.hashes()), lines }

    lines += part.lines
    proof first_refusal_stands(parts, i + 1)
    if part.is_refused { fail Problem.not_a_hash(lines) }
  }

  if parts.all(part => part.grouper.size == 0) {
    prove parts.flat_map(part => part.listed) == all.hashes
    return :listed(Hashes.of(parts.flat_map(part => part.listed)) else fail Problem.no_hashes)
  }

  var groupers = List<Grouper>()
  for i, part in take parts {
    invariant groupers.flat_map(each => each.hashes())
      == (old parts)[..i].flat_map(each => each.hashes())

    groupers.push(part.into_grouper())
  }

  grouped = Groups.join(groupers)
  proof groups.piles_hold_the_hashes(grouped)
  :grouped(grouped)
}

pub fn Part.read(take input: io.Reader, max_listed: Int) -> Part {
  proved require input.buffered().size == 0
  claim every contents: List<u8> {
    if succeeds and io.holds(input.name, contents) {
      result.agrees_with(span_reading(contents, input.position(), input.end))
    }
  }

  // A line with a hash takes at least two bytes.
  most_bytes = min(input.end, input.size() else input.end) - input.position()
  var part = Part { grouper: Grouper.new(most_bytes / 2 + 1, pick_interval) }
  part.read_lines(edit input, max_listed) catch hash_lines.BadLine(line) {
    (part.lines, part.is_refused) = (line.number, true)
  }

  part
}

fn Part.read_lines(edit self, edit input: io.Reader, max_listed: Int) {
  spec name = (old input).name
  spec start = (old input).position()
  spec end = (old input).end
  proved require @agrees_with(Reading {}), input.buffered().size == 0
  claim every contents: List<u8> {
    if succeeds and io.holds(name, contents) { @agrees_with(span_reading(contents, start, end)) }
  }

  claim every contents: List<u8> {
    if fails hash_lines.BadLine(line) and io.holds(name, contents) {
      span_reading(contents, start, end).is_refused
        and line.number == span_reading(contents, start, end).lines
    }
  }

  skip_byte_order_mark(edit input)
  var parser = PieceParser.new()
  while input.fill(1) > 0 {
    invariant input.name == name, input.end == end, not @is_refused
    invariant every contents: List<u8> {
      if io.holds(name, contents) {
        span_reading(contents, start, end)
          == parser.reading(@hashes(), bytes_between(contents, input.position(), end))
      }
    }

    input.skip(parser.add(input.buffered(), edit @listed))
    if @grouper.size > 0 or @listed.size >= max_listed { @group_listed() }
  }

  @lines = parser.finish(edit @listed)
}

fn Part.into_grouper(take self) -> Grouper {
  @group_listed()
  take @grouper
}

fn Part.group_listed(edit self) {
  @grouper.add(@listed)
  @listed.clear()
}

// It only waits for another byte while those so far could begin the mark.
fn skip_byte_order_mark(edit input: io.Reader) {
  spec start = (old input).position()
  proved require input.buffered().size == 0
  claim input.name == (old input).name, input.end == (old input).end
  claim every contents: List<u8> {
    if succeeds and io.holds(input.name, contents) {
      span_reading(contents, start, input.end)
        == format.read_text(bytes_between(contents, input.position(), input.end))
    }
  }

  if input.position() > 0 { return }
  for i, byte in byte_order_mark {
    if input.fill(i + 1) <= i or input.buffered()[i] != byte { return }
  }

  input.skip(byte_order_mark.size)
}

spec fn Part.hashes(self) -> [u32] { @grouper.hashes() + @listed }

spec fn Part.reading(self) -> Reading {
  Reading { hashes: @hashes(), lines: @lines, is_refused: @is_refused }
}

// Once a line has been refused, the hashes don't matter.
pub spec fn are_alike(a: Reading, b: Reading) -> Bool {
  a.lines == b.lines and a.is_refused == b.is_refused and (a.is_refused or a.hashes == b.hashes)
}

pub spec fn Part.agrees_with(self, reading: Reading) -> Bool { are_alike(@reading(), reading) }

pub spec fn joined_reading(parts: [Part]) -> Reading {
  last = parts.last() else return Reading {}
  joined_reading(parts[..parts.size - 1]).then(last.reading())
}

proof fn first_refusal_stands(parts: [Part], count: Int) {
  require 0 <= count <= parts.size
  decreases parts.size
  claim if joined_reading(parts[..count]).is_refused {
    joined_reading(parts) == joined_reading(parts[..count])
  }

  if count < parts.size { first_refusal_stands(parts[..parts.size - 1], count) }
}
