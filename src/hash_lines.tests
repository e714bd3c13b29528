import sim

type Outcome = hashes(List<u32>) | bad_line(Int)

// Goes a line at a time.
fn plain_outcome(text: [u8]) -> Outcome {
  var hashes = List<u32>()
  for index, line in text.split('\n').list() {
    word = line.trim()
    if not word.is_empty() {
      hashes.push(parse_hash(word) else return :bad_line(index + 1))
    }
  }

  :hashes(hashes)
}

fn outcome(text: [u8]) -> Outcome {
  var parser = Parser.new(), hashes = List<u32>()
  end = parser.add_lines(text, edit hashes) catch e { return :bad_line(e.number) }
  parser.add_line(text[end..], edit hashes) catch e { return :bad_line(e.number) }
  :hashes(hashes)
}

test "any hash is read in decimal or hexadecimal" (hash: u32) {
  expect parse_hash("{hash}") == hash
  expect parse_hash("0x{hash.hex(8)}") == hash
  expect parse_hash("0x{hash.hex(1)}".upper_ascii()) == hash
}

test "any hash is read the same signed as unsigned" (hash: u32) {
  expect parse_hash("{i32.wrap(hash)}") == hash
}

fn quick_value(line: [u8]) -> u32? {
  var heads = [u64(0)], tails = [u64(0)]
  gather(concat(["0x345678\n", line, "\n"]), 9, [u32(line.size)], edit heads, edit tails)
  u32.of(value_of_line(has_hex_prefix(heads[0]), heads[0], tails[0]))
}

test "the vector code reads any bare hash" (hash: u32, bits: u8) {
  short = hash >> Int(bits % 32)
  for line in ["{short}", "{short}\r", "0x{short.hex(8)}", "0x{short.hex(1)}".upper_ascii()] {
    expect quick_value(line) == short
  }
}

test "the vector code reads no line otherwise than the plain code, whichever byte is changed" {
  original = each(
    "7",
    "12345678",
    "123456789",
    "4294967295",
    "0xa",
    "0xFf09aB3c",
    "00000000001",
    "-7",
    "-123456789",
    "-2147483648",
  )
  for at in 0..original.size {
    for byte in 0..256 {
      var line = copy original.bytes
      line[at] = u8(byte)
      if quick_value(line) is some(hash) { expect parse_hash(line.trim()) == hash }
    }
  }
}

fn any_line(style: Int) -> Text {
  hash = Sim.below(1 << 32) >> sim.one_of([0, 0, 2, 10, 28])
  match style {
    0 => "{hash}"
    1 => "0x{hash.hex(sim.one_of([1, 8]))}"
    2 => "{hash}\r"
    3 => "{i32.wrap(hash)}"
    else => sim.one_of([
      "",
      "\r",
      " {hash}\t",
      hash.zero_pad(12),
      "0X{hash.hex(9)}",
      any_line(0),
      any_line(1),
      any_line(3),
    ])
  }
}

test "generated text is read as it is a line at a time" (size: u8, style: u8) {
  var lines = List.filled_by(Int(size) + 1, _ => any_line(style % 5))
  lines[Sim.below(lines.size)] =
    sim.one_of(["1", "0x1", "", "4294967296", "0x", "1\r\r", "1\r2", "1 2", "-", "-2147483649"])
  text = lines.join("\n")
  expect outcome(text) == plain_outcome(text)
}

test "any bytes are read as they are a line at a time" (bytes: List<u8>) {
  text = concat(["12\n".repeat(4), bytes, "\n12".repeat(30)])
  expect outcome(text) == plain_outcome(text)
}

test "lines may cross windows, fill one, or be longer than one" {
  middle = each("\n".repeat(2 * window), " ".repeat(2 * window), "0".repeat(window))
  text = "4294967295\n".repeat(400) + middle + "0x12\n".repeat(900) + each("", "x\n")
  expect outcome(text) == plain_outcome(text)
}
