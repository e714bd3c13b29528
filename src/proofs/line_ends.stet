// Why the line ends that are found in a window cut it into its lines.
part of hash_lines

spec fn line_start(ends: [u32], line: Int) -> Int {
  if ends.get(line - 1) is some(end) { end + 1 } else { 0 }
}

// Whether these are the text's first line feeds, with none left out.
spec fn are_line_ends(text: [u8], ends: [u32]) -> Bool {
  every line, end in ends { is_line(text, line_start(ends, line), end) }
}

spec fn line_at(text: [u8], ends: [u32], line: Int) -> [u8] {
  end = ends.get(line) else return []
  start = line_start(ends, line)
  if start <= end <= text.size { text[start..end] } else { [] }
}

// Whether these are all the line feeds before `position`.
spec fn has_found(text: [u8], ends: [u32], position: Int) -> Bool {
  start = line_start(ends, ends.size)
  are_line_ends(text, ends)
    and start <= position <= text.size
    and every at in start..position { text[at] != '\n' }
}

// Whether `feeds` has the rest of the `count` line feeds, up to the end of the block at `base`.
spec fn is_scanning(
  text: [u8],
  ends: [u32],
  found: Int,
  count: Int,
  base: Int,
  feeds: u64,
) -> Bool {
  if not (0 <= found <= count <= ends.size and 0 <= base and base + 64 <= text.size) {
    return false
  }

  start = line_start(ends[..found], found)
  has_found(text, ends[..found], max(start, base))
    and start <= base + 64
    and feeds.count_ones() == count - found
    and every k in 0..64 {
      has_bit(feeds, k) == (base + k >= start and text[base + k] == '\n')
    }
}

proof fn one_more_end(
  text: [u8],
  before: [u32],
  after: [u32],
  found: Int,
  count: Int,
  base: Int,
  feeds: u64,
) {
  require is_scanning(text, before, found, count, base, feeds)
  require after.size == before.size, after[..found] == before[..found]
  require found == count or after[found] == base + masks.first_set_bit(feeds)
  claim is_scanning(
    text,
    after,
    min(found + 1, count),
    count,
    base,
    masks.clear_first_set_bit(feeds),
  )

  clearing_takes_one(feeds)
  if found < count {
    start = line_start(before[..found], found)
    prove every at in start..after[found] { text[at] != '\n' } by {
      prove at < base or not has_bit(feeds, at - base)
    }

    prove is_line(text, start, after[found])
    prove are_line_ends(text, after[..found + 1])
  }
}

proof fn clearing_takes_one(feeds: u64) {
  claim (feeds.count_ones() == 0) == (feeds == 0)
  claim masks.clear_first_set_bit(feeds).count_ones() == max(0, feeds.count_ones() - 1)
}

// What the lines hold, from this one on.
spec fn read_from(text: [u8], ends: [u32], line: Int) -> Reading {
  (start, end) = (line_start(ends, line), line_start(ends, ends.size))
  if start < end <= text.size { read_text(text[start..end]) } else { Reading {} }
}

proof fn next_line(text: [u8], ends: [u32], line: Int) {
  require are_line_ends(text, ends), 0 <= line < ends.size
  claim read_from(text, ends, line)
    == read_line(line_at(text, ends, line)).then(read_from(text, ends, line + 1))
}

proof fn every_line_is_a_hash(text: [u8], ends: [u32], values: [u32], line: Int) {
  require are_line_ends(text, ends), values.size == ends.size, 0 <= line <= ends.size
  require every i, value in values {
    read_line(line_at(text, ends, i)) == Reading { hashes: [value], lines: 1 }
  }

  decreases ends.size - line
  claim read_from(text, ends, line) == Reading { hashes: values[line..], lines: ends.size - line }

  if line < ends.size { every_line_is_a_hash(text, ends, values, line + 1) }
}
