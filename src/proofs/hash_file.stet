// Why reading a file in parts gives what reading all its lines in turn would.
part of hash_file

proof fn parts_make_the_file(contents: [u8], spans: [Span], parts: [Part], end: Int) {
  require are_spans(contents, spans, end), parts.size == spans.size
  require every i, each in spans {
    parts[i].agrees_with(span_reading(contents, each.start, each.start + each.size))
  }

  decreases spans.size
  claim is_between_lines(contents, end)
    and are_alike(joined_reading(parts), read_file(contents[..end]))

  if spans.last() is some(last) {
    parts_make_the_file(contents, spans[..spans.size - 1], parts[..spans.size - 1], last.start)
    file_splits(contents[..end], last.start)
  }
}

proof fn file_splits(contents: [u8], middle: Int) {
  require is_between_lines(contents, middle)
  claim middle == 0
    or read_file(contents)
      == read_file(contents[..middle]).then(format.read_text(contents[middle..]))

  mark = mark_size(contents)
  if middle > 0 { format.reading_splits(contents[mark..], middle - mark) }
}
