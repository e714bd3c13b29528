// Reads sample hashes from text: one on each line, in decimal or in hexadecimal after 0x.
import io
import ./samples { Hashes }

pub type Problem = not_a_hash(line_number: Int) | no_hashes

Problem is Shown {
  fn text(self) -> LogLine {
    match self {
      :not_a_hash(line_number) =>
        "line {line_number}: expected a hash from 0 to 4294967295, or from 0x0 to 0xffffffff"
      :no_hashes => "the input has no hashes"
    }
  }
}

pub fn read_hashes(take input: io.Reader) -> Hashes {
  var hashes = List<u32>(), line_number = 0
  input.each_line(line => {
    line_number += 1
    word = line.trim()
    if not word.is_empty() {
      hashes.push(parse_hash(word) else fail Problem.not_a_hash(line_number))
    }
  })

  Hashes.of(hashes) else fail Problem.no_hashes
}

fn parse_hash(word: [u8]) -> u32? {
  claim never panics

  hex_digits = word.strip_prefix("0x") else word.strip_prefix("0X")
  number = if hex_digits is some(digits) { digits.parse_digits(16) } else { word.parse_digits(10) }
  u32.of(try number)
}
