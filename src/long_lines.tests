// A line is refused as soon as it can't be a hash, and no sooner.
import sim
import system { FakeDisk }
import server/scenarios { run_command, start_command }
import ./file_parts { Problem }
import ./hash_file { print_hashes_from_stdin, read_text_in_parts }
import ./hash_lines { parse_hash }

fn is_good(line: Str) -> Bool { line.is_blank() or parse_hash(line.trim()) is not none }

fn can_be_finished(start: Str) -> Bool {
  ["", "0", "1", "x1", " "].any(rest => is_good(start + rest))
}

// A good line in pieces, of which one may have been swapped for anything.
fn any_pieces() -> List<Text> {
  var pieces: List<Text> = [
    sim.one_of(["", " ", "\t \r"]),
    sim.one_of(["", "", "-", "0"]),
    sim.one_of(["", "", "", "x", "X"]),
    sim.one_of(["", "0", "0000"]),
    sim.one_of(["", "7", "214748364", "429496729", "fffffff"]),
    sim.one_of(["", "0", "5", "6", "8", "9"]),
    sim.one_of(["", "0", " ", "  \r"]),
    sim.one_of(["", " "]),
  ]
  pieces[Sim.below(pieces.size)] = sim.one_of(["", " ", "-", "0", "1", "x", "f", ",", "\u{0}", "é"])
  pieces
}

test "a line from a pipe is refused just when nothing could mend it" (_run: u64) with scenarios {
  (earlier, pieces) = (sim.one_of(["", "\u{feff}", "1\n\n"]), any_pieces())
  scenarios.run(print_hashes_from_stdin, autostart: false, () => {
    tool = start_command("")
    tool.type_text(earlier)
    var line = ""
    for piece in pieces {
      line.add(piece)
      tool.type_text(piece)
      expect tool.wait_for_exit(1s) == if can_be_finished(line) { none } else { some(1) }
      if not can_be_finished(line) { break }
    }

    if can_be_finished(line) { tool.close_input() }
    whole = run_command("", input: "{earlier}{line}\n")
    expect tool.wait_for_exit(1s) == whole.exit_code
    expect tool.stdout() == whole.stdout and tool.stderr() == whole.stderr
  })
}

test "little of a file's long bad line is read, in any number of parts"
    with Fs, Disk, FileInfo, FileControl = FakeDisk.new() {
  (start, filler) = (each("17,", "1 2", "4294967296", "-0x"), each("0", " ", "7", "\u{0}"))
  text = "1\n{start}{filler.repeat(1 << 20)}\n2\n"
  expect read_text_in_parts(text, each(1, 4)) fails Problem.not_a_hash(2)
  reads = Disk.read_at_yielding.calls
  expect 0 < reads.sum(call => if call.result is :ok(size) { size } else { 0 }) < text.size / 4
}
