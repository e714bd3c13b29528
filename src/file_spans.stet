// Cuts a file into spans of whole lines, so that each core can read one.
import io
import ./format { Reading, is_between_lines }
import ./samples { share }

pub data Span { start: Size, size: Size }

// A reader fails with `:busy` if its file gets shorter, and this does the same for what was lost
// before the reader was made. The user sees `:changed` instead, from `file_changes.watch`, unless
// the file has since grown past its first size.
pub inline fn open_span(file: io.File, own: Span) -> io.Reader {
  input = file.reader(at: own.start, max_bytes: own.size)
  if input.size() is some(size) and size < own.start + own.size { fail file.error(:busy) }
  input
}

// The spans are about equal, and no line is in two of them.
pub fn cut_into_spans(file: io.File, parts: Int) -> List<Span> {
  require parts >= 1
  claim every contents: List<u8> {
    if succeeds and io.holds(file.name, contents) { are_spans(contents, result, contents.size) }
  }

  size = file.size()
  var spans = List<Span>(), start: Size = 0
  for part in 1..parts {
    end = end_of_line(file, max(start, share(size, part, parts)), size)
    spans.push(Span { start, size: end - start })
    start = end
  }

  spans.push(Span { start, size: size - start })
  spans
}

// Where a line ends after this byte, with its line feed. A long line may be a bad one that
// shouldn't be read, so the search takes ever longer strides, and may pass some ends. If the file
// has grown past `size`, the rest is left out.
fn end_of_line(file: io.File, at: Size, size: Size) -> Size {
  require at <= size
  claim every contents: List<u8> {
    if succeeds and io.holds(file.name, contents) and size == contents.size {
      is_between_lines(contents, result)
    }
  }

  var start = at
  while start < size {
    var rest = open_span(file, Span { start, size: size - start })
    _ = rest.fill(1)
    if rest.buffered().find('\n') is some(feed) { return start + feed + 1 }
    start += max(1, max(rest.buffered().size, start - at))
  }

  size
}

// The bytes from `start` up to `end`, as far as the file has them.
pub spec fn bytes_between(contents: [u8], start: Int, end: Int) -> [u8] {
  if 0 <= start <= min(end, contents.size) { contents[start..min(end, contents.size)] } else { [] }
}

// What those bytes hold. Only a file's start may have a byte-order mark.
pub spec fn span_reading(contents: [u8], start: Int, end: Int) -> Reading {
  opaque
  text = bytes_between(contents, start, end)
  if start == 0 { format.read_file(text) } else { format.read_text(text) }
}

// Whether the spans follow each other from the file's start to `end`, and cut no line.
pub spec fn are_spans(contents: [u8], spans: [Span], end: Int) -> Bool {
  last = spans.last() else return end == 0
  last.start + last.size == end
    and is_between_lines(contents, end)
    and are_spans(contents, spans[..spans.size - 1], last.start)
}
