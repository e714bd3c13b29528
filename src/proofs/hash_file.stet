// Why reading a file in pieces, and in parts, gives what reading all its lines in turn would.
part of hash_file

spec fn Part.hashes(self) -> [u32] { @grouper.hashes() + @listed }

spec fn Part.reading(self) -> Reading {
  Reading { hashes: @hashes(), lines: @lines, is_refused: @is_refused }
}

// Once a line has been refused, the hashes don't matter.
spec fn are_alike(a: Reading, b: Reading) -> Bool {
  a.lines == b.lines and a.is_refused == b.is_refused and (a.is_refused or a.hashes == b.hashes)
}

spec fn Part.agrees_with(self, reading: Reading) -> Bool { are_alike(@reading(), reading) }

// The bytes from `start` up to `end`, as far as the file has them.
spec fn span(contents: [u8], start: Int, end: Int) -> [u8] {
  if 0 <= start <= min(end, contents.size) { contents[start..min(end, contents.size)] } else { [] }
}

spec fn read_span(contents: [u8], start: Int, end: Int) -> Reading {
  opaque
  text = span(contents, start, end)
  if start == 0 { read_file(text) } else { format.read_text(text) }
}

spec fn read_parts(parts: [Part]) -> Reading {
  last = parts.last() else return Reading {}
  read_parts(parts[..parts.size - 1]).then(last.reading())
}

proof fn first_refusal_stands(parts: [Part], count: Int) {
  require 0 <= count <= parts.size
  decreases parts.size
  claim if read_parts(parts[..count]).is_refused { read_parts(parts) == read_parts(parts[..count]) }

  if count < parts.size { first_refusal_stands(parts[..parts.size - 1], count) }
}

// Whether the spans follow each other from the file's start to `end`, and cut no line.
spec fn are_spans(contents: [u8], spans: [Span], end: Int) -> Bool {
  last = spans.last() else return end == 0
  last.start + last.size == end
    and is_between_lines(contents, end)
    and are_spans(contents, spans[..spans.size - 1], last.start)
}

proof fn parts_make_the_file(contents: [u8], spans: [Span], parts: [Part], end: Int) {
  require are_spans(contents, spans, end), parts.size == spans.size
  require every i, each in spans {
    parts[i].agrees_with(read_span(contents, each.start, each.start + each.size))
  }

  decreases spans.size
  claim is_between_lines(contents, end) and are_alike(read_parts(parts), read_file(contents[..end]))

  if spans.last() is some(last) {
    parts_make_the_file(contents, spans[..spans.size - 1], parts[..spans.size - 1], last.start)
    file_splits(contents[..end], last.start)
  }
}

proof fn file_splits(contents: [u8], middle: Int) {
  require is_between_lines(contents, middle)
  claim middle == 0
    or read_file(contents)
      == read_file(contents[..middle]).then(format.read_text(contents[middle..]))

  mark = mark_size(contents)
  if middle > 0 { format.reading_splits(contents[mark..], middle - mark) }
}
