// These tests run the real main on a simulated machine.
import server/scenarios { CommandResult, run_command }
import ./plain { hashes_of }

fn with_tool(scene: fn()) {
  files: [(Str, [u8])] = [
    ("good", "0\n4\n0x80000001\n0xc0000000\n"),
    ("bad", "1\nx\n"),
    ("empty", ""),
  ]
  scenarios.run(main, autostart: false, files: files, scene)
}

// In 3 buckets, the loads are 3, 1, 0 by modulo and 2, 1, 1 by multiply-shift. In 4 buckets,
// they're 3, 1, 0, 0 by modulo or mask, and 2, 0, 1, 1 by multiply-shift.
// The simulated clock stands still, so every time is 0.
const good_report = """
  4 hashes in 3 buckets: mean 1.33, std dev 0.943 if random
  method          ns/hash  noise  min  max  empty  std dev
  modulo                0     0%    0    3      1     1.25
  multiply-shift        0     0%    1    2      0    0.471

  4 hashes in 4 buckets: mean 1.00, std dev 0.866 if random
  method          ns/hash  noise  min  max  empty  std dev
  modulo                0     0%    0    3      2     1.22
  multiply-shift        0     0%    0    2      1    0.707
  mask                  0     0%    0    3      2     1.22

  """

test "a report worked by hand, from a file or standard input" with scenarios {
  with_tool(() => {
    expect run_command("-b 3 -b 4 file good") == CommandResult { stdout: good_report }
    expect run_command("file - -b 3 -b 4", input: "0\n4\n2147483649\n3221225472")
      == CommandResult { stdout: good_report }
  })
}

test "a generator reports what a file of its hashes does" with scenarios {
  with_tool(() => {
    expect run_command("-b 6 sequence -n 4 --step 9")
      == run_command("-b 6 file -", input: "0\n9\n18\n27")

    lines = hashes_of(:random(500, 7)).map(hash => "{hash}\n").join("")
    expect run_command("-b 6 random -n 500 --seed 7") == run_command("-b 6 file -", input: lines)
  })
}

test "counts are reported in the order given, repeats included" with scenarios {
  with_tool(() => {
    [three, four] = good_report.trim().split_text("\n\n").list() else panic("it has two tables")
    expect run_command("-b 4 -b 3 -b 4 file good")
      == CommandResult { stdout: "{four}\n\n{three}\n\n{four}\n" }
  })
}

test "the step and the seed are 1 by default, and a sequence has a million hashes" with scenarios {
  with_tool(() => {
    expect run_command("-b 6 sequence") == run_command("-b 6 sequence -n 1000000 --step 1")
    expect run_command("-b 60 random -n 500") == run_command("-b 60 random -n 500 --seed 1")
    expect run_command("-b 60 random -n 500") != run_command("-b 60 random -n 500 --seed 2")
  })
}

fn refusal(exit_code: u8, message: Str) -> CommandResult {
  CommandResult { exit_code, stderr: "hashbench: {message}\n" }
}

test "a count that's zero or out of range is refused, even after a good one" with scenarios {
  with_tool(() => {
    for counts in ["-b 0", "-b 4 -b 0", "-b -1", "-b 4294967297"] {
      expect run_command("{counts} file good")
        == refusal(2, "--buckets must be 1 to 4294967296 (see --help)")
    }
  })
}

test "a run needs a count and some hashes" with scenarios {
  with_tool(() => {
    expect run_command("random") == refusal(2, "--buckets is needed (see --help)")
    expect run_command("-b 4") == refusal(2, "a command is needed (see --help)")
    expect run_command("-b 4 random -n 0") == refusal(2, "--hashes must be at least 1 (see --help)")
  })
}

test "there has to be some time to measure in" with scenarios {
  with_tool(() => {
    expect run_command("-b 4 -t 0s file good")
      == refusal(2, "--time: must be more than zero (see --help)")
  })
}

test "a file that can't be used is refused" with scenarios {
  with_tool(() => {
    expect run_command("-b 4 file lost") == refusal(1, "\"lost\": no such file or folder")
    expect run_command("-b 4 file empty") == refusal(1, "the input has no hashes")
    expect run_command("-b 4 file bad")
      == refusal(1, "line 2: expected a hash from 0 to 4294967295, or from 0x0 to 0xffffffff")
  })
}

test "a long sequence is reported at once, whatever its deviation" with scenarios {
  with_tool(() => {
    // The loads are 10^15 and 0.
    report = run_command("-b 2 sequence -n 1000000000000000 --step 0").stdout
    expect report.count("  1  500,000,000,000,000\n") == 3
  })
}

test "a mean is right to its last digit" with scenarios {
  with_tool(() => {
    expect run_command("-b 1 sequence -n 9007199254740993").stdout
      .contains("mean 9,007,199,254,740,993,")
  })
}
