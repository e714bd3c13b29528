// A line is refused as soon as it can't be a hash, and no sooner.
import io
import sim
import server/scenarios { run_command, start_command }
import ./hash_file
import ./hash_lines { parse_hash }
import ./plain { hashes_of }

// A program that prints the hashes on its standard input, or why there are none.
fn print_hashes() -> u8 {
  sample = hash_file.read_hashes(none, 4) catch e { return io.report(1, "{e}") }
  Console.print("{hashes_of(sample)}")
  0
}

fn is_good(line: Str) -> Bool { line.is_blank() or parse_hash(line.trim()) is not none }

fn can_be_finished(start: Str) -> Bool {
  ["", "0", "1", "x1", " "].any(rest => is_good(start + rest))
}

// A good line in pieces, of which one may have been swapped for anything.
fn any_pieces() -> List<Text> {
  var pieces: List<Text> = [
    sim.one_of(["", " ", "\t \r"]),
    sim.one_of(["", "", "-", "0"]),
    sim.one_of(["", "", "", "x", "X"]),
    sim.one_of(["", "0", "0000"]),
    sim.one_of(["", "7", "214748364", "429496729", "fffffff"]),
    sim.one_of(["", "0", "5", "6", "8", "9"]),
    sim.one_of(["", "0", " ", "  \r"]),
    sim.one_of(["", " "]),
  ]
  pieces[Sim.below(pieces.size)] = sim.one_of(["", " ", "-", "0", "1", "x", "f", ",", "\u{0}", "é"])
  pieces
}

test "a line from a pipe is refused just when nothing could mend it" (_run: u64) with scenarios {
  (earlier, pieces) = (sim.one_of(["", "\u{feff}", "1\n\n"]), any_pieces())
  scenarios.run(print_hashes, autostart: false, () => {
    tool = start_command("")
    tool.type_text(earlier)
    var line = ""
    for piece in pieces {
      line.add(piece)
      tool.type_text(piece)
      expect tool.wait_for_exit(1s) == if can_be_finished(line) { none } else { some(1) }
      if not can_be_finished(line) { break }
    }

    if can_be_finished(line) { tool.close_input() }
    whole = run_command("", input: "{earlier}{line}\n")
    expect tool.wait_for_exit(1s) == whole.exit_code
    expect tool.stdout() == whole.stdout and tool.stderr() == whole.stderr
  })
}
