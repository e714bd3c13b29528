// The timed report, as the command prints it.
import server/scenarios { CommandResult, run_command }
import ../main { as_lines, good_report, with_tool }
import ../plain { hashes_of }

test "a report worked by hand, from a file or standard input" with scenarios {
  with_tool(() => {
    expect run_command("-b 3 -b 4 file good") == CommandResult { stdout: good_report }
    expect run_command("file - -b 3 -b 4", input: "0\n4\n2147483649\n3221225472")
      == CommandResult { stdout: good_report }
  })
}

test "a generator reports what a file of its hashes does" with scenarios {
  with_tool(() => {
    expect run_command("-b 6 sequence -n 4 --step 9")
      == run_command("-b 6 file -", input: "0\n9\n18\n27")

    lines = as_lines(hashes_of(:random(500, 7)))
    expect run_command("-b 6 random -n 500 --seed 7") == run_command("-b 6 file -", input: lines)
  })
}

test "counts are reported in the order given, repeats included" with scenarios {
  with_tool(() => {
    [three, four] = good_report.trim().split_text("\n\n").list() else panic("it has two tables")
    expect run_command("-b 4 -b 3 -b 4 file good")
      == CommandResult { stdout: "{four}\n\n{three}\n\n{four}\n" }
  })
}

test "the step and the seed are 1 by default, and a sequence has a million hashes" with scenarios {
  with_tool(() => {
    expect run_command("-b 6 sequence") == run_command("-b 6 sequence -n 1000000 --step 1")
    expect run_command("-b 60 random -n 500") == run_command("-b 60 random -n 500 --seed 1")
    expect run_command("-b 60 random -n 500") != run_command("-b 60 random -n 500 --seed 2")
  })
}

test "a long sequence is reported at once, whatever its deviation" with scenarios {
  with_tool(() => {
    // The loads are 10^15 and 0.
    report = run_command("-b 2 sequence -n 1000000000000000 --step 0").stdout
    expect report.count("  1  500,000,000,000,000\n") == 3
  })
}

test "a long sequence that wraps to land between its hashes is reported at once" with scenarios {
  with_tool(() => {
    stdout = """
      1,000,000,000,000,000 hashes in 4,096 buckets: mean 244,140,625,000, std dev 494,046 if random
      method          ns/hash  noise              min                    max  empty             std dev
      modulo                0     0%                0  1,000,000,000,000,000  4,095  15,623,092,534,938
      multiply-shift        0     0%  244,140,625,000        244,140,625,000      0                   0
      mask                  0     0%                0  1,000,000,000,000,000  4,095  15,623,092,534,938

      """
    expect run_command("-b 4096 sequence -n 1000000000000000 --step 3145728")
      == CommandResult { stdout }
  })
}

test "a mean is right to its last digit" with scenarios {
  with_tool(() => {
    expect run_command("-b 1 sequence -n 9007199254740993").stdout
      .contains("mean 9,007,199,254,740,993,")
  })
}
