// The command lines and the input that the command refuses, and what it says.
import sim
import server/scenarios { CommandResult, run_command, start_command, write_file }
import ../main { bad_line, good_report, refusal, with_tool }

test "a count that's zero or out of range is refused, even after a good one" with scenarios {
  with_tool(() => {
    for counts in ["-b 0", "-b 4 -b 0", "-b -1", "-b 4294967297"] {
      expect run_command("{counts} file good")
        == refusal(2, "--buckets must be 1 to 4294967296 (see --help)")
    }

    expect run_command("-b 1024 -b 0 --time 1h random") == run_command("-b 0 file good")
  })
}

test "a run needs a count and some hashes" with scenarios {
  with_tool(() => {
    expect run_command("random") == refusal(2, "--buckets is needed (see --help)")
    expect run_command("-b 4") == refusal(2, "a command is needed (see --help)")
    expect run_command("-b 4 random -n 0") == refusal(2, "--hashes must be at least 1 (see --help)")
  })
}

test "there has to be a millisecond to measure in" with scenarios {
  with_tool(() => {
    for time in ["0s", "1us", "999us", "0.999ms"] {
      expect run_command("-b 1024 --time {time} random")
        == refusal(2, "--time: must be at least 1ms (see --help)")
    }

    for time in ["1ms", "1000us"] {
      expect run_command("-b 3 -b 4 -t {time} file good") == CommandResult { stdout: good_report }
    }
  })
}

test "a file that can't be used is refused" with scenarios {
  with_tool(() => {
    expect run_command("-b 4 file lost") == refusal(1, "\"lost\": no such file or folder")
    expect run_command("-b 8 file missing.txt")
      == refusal(1, "\"missing.txt\": no such file or folder")
    expect run_command("-b 4 file empty") == refusal(1, "the input has no hashes")
    expect run_command("--judge -b 8 file -", input: "\n \t\r\n\n")
      == refusal(1, "the input has no hashes")
    expect run_command("-b 4 file bad") == bad_line(2)
  })
}

test "a line that can't be a hash is refused before it ends" with scenarios {
  start = each("17,17,17,", "\u{0}")
  with_tool(() => {
    tool = start_command("-b 8 file -")
    tool.type_text(start)
    expect tool.wait_for_exit(1s) == 1
    expect tool.stderr() == run_command("-b 8 file -", input: "x\n").stderr
  })
}

test "a line that's too low is named after one with thousands of spaces and zeros" with scenarios {
  with_tool(() => {
    spaces = " ".repeat(3000)
    input = "-2147483648\n{spaces}{"0".repeat(3000)}7{spaces}\n-2147483649\n5\n"
    expect run_command("--judge -b 8 file -", input: input) == bad_line(3)
  })
}

test "a file that's overwritten during the read gives no answer" with scenarios {
  with_tool(() => {
    write_file("hashes", "1000000001\n".repeat(20_000))
    scenarios.wait(1s)
    (outcome, _) = sim.pause_at_file_operation(
      6,
      1m,
      () => run_command("--judge -b 8 file hashes"),
      _ => write_file("hashes", "2000000002\n".repeat(20_000)),
    )

    expect outcome == refusal(1, "\"hashes\": it has changed since it was read")
  })
}

test "--judge refuses --time, and all that a report does" with scenarios {
  with_tool(() => {
    for time in ["--time 500ms", "-t 1s"] {
      expect run_command("--judge -b 8 {time} random")
        == refusal(2, "--time can't be given with --judge (see --help)")
    }

    for line in [
      "random", "-b 0 random", "-b 4 -t 0s random", "-b 4 file lost", "-b 4 file empty",
    ] {
      expect run_command("--judge {line}") == run_command(line)
    }

    expect run_command("--judge -b 8 file -", input: "1\n1\n4294967296\n") == bad_line(3)
  })
}

test "a step or a seed can't be negative" with scenarios {
  with_tool(() => {
    expect run_command("-b 4 sequence --step -1")
      == refusal(2, "--step must be from 0 to 4294967295 (see --help)")
    expect run_command("-b 4 random --seed -1") == refusal(2, "--seed is out of range (see --help)")
  })
}

test "a byte-order mark is refused after the first line" with scenarios {
  with_tool(() => {
    expect run_command("-b 8 file -", input: "\u{feff}1\n\u{feff}2\n3\n") == bad_line(2)
  })
}
