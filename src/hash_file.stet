// Reads sample hashes from text: one on each line, in signed or unsigned decimal, or in hexadecimal
// after 0x. From the outside in:
// - A file is cut into *spans* of whole lines, one for each core (file_spans.stet).
// - Reading a span gives a *part* of the sample (file_parts.stet). A pipe or a small file is one
//   part.
// - A span arrives in *pieces*, one from each read, which may end within a line (pieces.stet).
// - A piece's whole lines are parsed a *window* of a few kilobytes at a time (hash_lines.stet).
part proofs/hash_file

import cores
import io
import ./file_changes
import ./file_parts {
  Part, Problem, are_alike, is_problem_with, is_sample_of, joined_reading, max_listed_hashes,
}
import ./file_spans { Span, are_spans, cut_into_spans, open_span, span_reading }
import ./format { is_between_lines, mark_size, read_file }
import ./samples { Sample }

// A smaller part of a file than this isn't worth starting a thread for.
const min_part_bytes = 1 << 20

// Whether the input that was opened held these bytes all along.
spec fn was_given(contents: [u8]) -> Bool {
  (every io.open(_) returned file { io.holds(file.name, contents) })
    and (every io.open_stdin() returned opened {
      if opened is some(file) { io.holds(file.name, contents) }
    })
    and every io.stdin() returned input { io.holds(input.name, contents) }
}

// Reads standard input if there's no path. A file gets at most one part for every `min_bytes`.
pub fn read_hashes(path: Path?, workers: Int, min_bytes: Int = min_part_bytes) -> Sample {
  require workers >= 1, min_bytes >= 1
  claim never uses files except [files.read]

  // However long a line is, a reader is never asked to hold more than its next few bytes.
  claim before io.Reader.fill(_, wanted) { wanted <= file_parts.byte_order_mark.size }
  claim every contents: List<u8> {
    if was_given(contents) {
      (if succeeds { is_sample_of(result, read_file(contents)) })
        and (if fails Problem(problem) { is_problem_with(problem, read_file(contents)) })
    }
  }

  opened = if path is some(name) { some(io.open(name)) } else { io.open_stdin() }
  parts: List<Part> = match opened {
    some(file) => read_unchanged(file, workers, min_bytes)
    none => [Part.read(io.stdin(), max_listed_hashes)]
  }

  file_parts.join(parts)
}

// Whether the parts have the file's lines between them, in order, if it didn't change.
spec fn are_parts_of(parts: [Part], file: io.File) -> Bool {
  every contents: List<u8> {
    if io.holds(file.name, contents) { are_alike(joined_reading(parts), read_file(contents)) }
  }
}

fn read_unchanged(file: io.File, workers: Int, min_bytes: Int) -> List<Part> {
  require workers >= 1, min_bytes >= 1
  claim if succeeds { are_parts_of(result, file) }

  file_changes.watch(file, stat => {
    parts = if stat.kind is :file { min(workers, stat.size / min_bytes) } else { 1 }
    if parts > 1 {
      read_in_parts(file, parts, max_listed_hashes)
    } else {
      [Part.read(file.reader(), max_listed_hashes)]
    }
  })
}

fn read_in_parts(file: io.File, parts: Int, max_listed: Int) -> List<Part> {
  require parts >= 1
  claim if succeeds { are_parts_of(result, file) }

  spans = cut_into_spans(file, parts)
  all = cores.map(spans, each => read_part(file, each, max_listed))
  prove every contents: List<u8> {
    if io.holds(file.name, contents) {
      every i, each in spans {
        all[i].agrees_with(span_reading(contents, each.start, each.start + each.size))
      }
    }
  }

  prove every contents: List<u8> {
    if io.holds(file.name, contents) { are_alike(joined_reading(all), read_file(contents)) }
  } by {
    parts_make_the_file(contents, spans, all, contents.size)
  }

  all
}

fn read_part(file: io.File, own: Span, max_listed: Int) -> Part {
  claim every contents: List<u8> {
    if succeeds and io.holds(file.name, contents) {
      result.agrees_with(span_reading(contents, own.start, own.start + own.size))
    }
  }

  Part.read(open_span(file, own), max_listed)
}
