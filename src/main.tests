// These tests run the real main on a simulated machine.
import sim
import server/scenarios { CommandResult, run_command, start_command, write_file }
import ./plain { hashes_of }

fn with_tool(scene: fn()) {
  files: [(Str, [u8])] = [
    ("good", "0\n4\n0x80000001\n0xc0000000\n"),
    ("bad", "1\nx\n"),
    ("empty", ""),
  ]
  scenarios.run(main, autostart: false, files: files, scene)
}

// In 3 buckets, the loads are 3, 1, 0 by modulo and 2, 1, 1 by multiply-shift. In 4 buckets,
// they're 3, 1, 0, 0 by modulo or mask, and 2, 0, 1, 1 by multiply-shift.
// The simulated clock stands still, so every time is 0.
const good_report = """
  4 hashes in 3 buckets: mean 1.33, std dev 0.943 if random
  method          ns/hash  noise  min  max  empty  std dev
  modulo                0     0%    0    3      1     1.25
  multiply-shift        0     0%    1    2      0    0.471

  4 hashes in 4 buckets: mean 1.00, std dev 0.866 if random
  method          ns/hash  noise  min  max  empty  std dev
  modulo                0     0%    0    3      2     1.22
  multiply-shift        0     0%    0    2      1    0.707
  mask                  0     0%    0    3      2     1.22

  """

test "a report worked by hand, from a file or standard input" with scenarios {
  with_tool(() => {
    expect run_command("-b 3 -b 4 file good") == CommandResult { stdout: good_report }
    expect run_command("file - -b 3 -b 4", input: "0\n4\n2147483649\n3221225472")
      == CommandResult { stdout: good_report }
  })
}

test "a generator reports what a file of its hashes does" with scenarios {
  with_tool(() => {
    expect run_command("-b 6 sequence -n 4 --step 9")
      == run_command("-b 6 file -", input: "0\n9\n18\n27")

    lines = hashes_of(:random(500, 7)).map(hash => "{hash}\n").join("")
    expect run_command("-b 6 random -n 500 --seed 7") == run_command("-b 6 file -", input: lines)
  })
}

test "counts are reported in the order given, repeats included" with scenarios {
  with_tool(() => {
    [three, four] = good_report.trim().split_text("\n\n").list() else panic("it has two tables")
    expect run_command("-b 4 -b 3 -b 4 file good")
      == CommandResult { stdout: "{four}\n\n{three}\n\n{four}\n" }
  })
}

test "the step and the seed are 1 by default, and a sequence has a million hashes" with scenarios {
  with_tool(() => {
    expect run_command("-b 6 sequence") == run_command("-b 6 sequence -n 1000000 --step 1")
    expect run_command("-b 60 random -n 500") == run_command("-b 60 random -n 500 --seed 1")
    expect run_command("-b 60 random -n 500") != run_command("-b 60 random -n 500 --seed 2")
  })
}

fn refusal(exit_code: u8, message: Str) -> CommandResult {
  CommandResult { exit_code, stderr: "hashbench: {message}\n" }
}

test "a count that's zero or out of range is refused, even after a good one" with scenarios {
  with_tool(() => {
    for counts in ["-b 0", "-b 4 -b 0", "-b -1", "-b 4294967297"] {
      expect run_command("{counts} file good")
        == refusal(2, "--buckets must be 1 to 4294967296 (see --help)")
    }

    expect run_command("-b 1024 -b 0 --time 1h random") == run_command("-b 0 file good")
  })
}

test "a run needs a count and some hashes" with scenarios {
  with_tool(() => {
    expect run_command("random") == refusal(2, "--buckets is needed (see --help)")
    expect run_command("-b 4") == refusal(2, "a command is needed (see --help)")
    expect run_command("-b 4 random -n 0") == refusal(2, "--hashes must be at least 1 (see --help)")
  })
}

test "there has to be a millisecond to measure in" with scenarios {
  with_tool(() => {
    for time in ["0s", "1us", "999us", "0.999ms"] {
      expect run_command("-b 1024 --time {time} random")
        == refusal(2, "--time: must be at least 1ms (see --help)")
    }

    for time in ["1ms", "1000us"] {
      expect run_command("-b 3 -b 4 -t {time} file good") == CommandResult { stdout: good_report }
    }
  })
}

test "a file that can't be used is refused" with scenarios {
  with_tool(() => {
    expect run_command("-b 4 file lost") == refusal(1, "\"lost\": no such file or folder")
    expect run_command("-b 8 file missing.txt")
      == refusal(1, "\"missing.txt\": no such file or folder")
    expect run_command("-b 4 file empty") == refusal(1, "the input has no hashes")
    expect run_command("--judge -b 8 file -", input: "\n \t\r\n\n")
      == refusal(1, "the input has no hashes")
    expect run_command("-b 4 file bad") == refusal(
      1,
      "line 2: expected a hash from -2147483648 to 4294967295, or from 0x0 to 0xffffffff",
    )
  })
}

test "a line that can't be a hash is refused before it ends" with scenarios {
  start = each("17,17,17,", "\u{0}")
  with_tool(() => {
    tool = start_command("-b 8 file -")
    tool.type_text(start)
    expect tool.wait_for_exit(1s) == 1
    expect tool.stderr() == run_command("-b 8 file -", input: "x\n").stderr
  })
}

test "a line that's too low is named after one with thousands of spaces and zeros" with scenarios {
  with_tool(() => {
    spaces = " ".repeat(3000)
    input = "-2147483648\n{spaces}{"0".repeat(3000)}7{spaces}\n-2147483649\n5\n"
    expect run_command("--judge -b 8 file -", input: input) == refusal(
      1,
      "line 3: expected a hash from -2147483648 to 4294967295, or from 0x0 to 0xffffffff",
    )
  })
}

test "a file that's overwritten during the read gives no answer" with scenarios {
  with_tool(() => {
    write_file("hashes", "1000000001\n".repeat(20_000))
    scenarios.wait(1s)
    (outcome, _) = sim.pause_at_file_operation(
      6,
      1m,
      () => run_command("--judge -b 8 file hashes"),
      _ => write_file("hashes", "2000000002\n".repeat(20_000)),
    )

    expect outcome == refusal(1, "\"hashes\": it has changed since it was read")
  })
}

test "a long sequence is reported at once, whatever its deviation" with scenarios {
  with_tool(() => {
    // The loads are 10^15 and 0.
    report = run_command("-b 2 sequence -n 1000000000000000 --step 0").stdout
    expect report.count("  1  500,000,000,000,000\n") == 3
  })
}

test "a long sequence that wraps to land between its hashes is reported at once" with scenarios {
  with_tool(() => {
    stdout = """
      1,000,000,000,000,000 hashes in 4,096 buckets: mean 244,140,625,000, std dev 494,046 if random
      method          ns/hash  noise              min                    max  empty             std dev
      modulo                0     0%                0  1,000,000,000,000,000  4,095  15,623,092,534,938
      multiply-shift        0     0%  244,140,625,000        244,140,625,000      0                   0
      mask                  0     0%                0  1,000,000,000,000,000  4,095  15,623,092,534,938

      """
    expect run_command("-b 4096 sequence -n 1000000000000000 --step 3145728")
      == CommandResult { stdout }
  })
}

test "a mean is right to its last digit" with scenarios {
  with_tool(() => {
    expect run_command("-b 1 sequence -n 9007199254740993").stdout
      .contains("mean 9,007,199,254,740,993,")
  })
}

test "--judge counts a hash once, however it's written" with scenarios {
  with_tool(() => {
    stdout = """
      16 hashes, 12 distinct, stuck bits 0xffffff87

      7 buckets: limit 25 pairs
      method          pairs  max  probes  verdict
      modulo              5    2    1.42  fair
      multiply-shift     66   12    6.50  skewed
      use modulo

      """
    input = "8\n16\n24\n32\n40\n48\n56\n64\n72\n80\n88\n96\n0x8\n008\n\n 8 \n0x10\n"
    expect run_command("--judge -b 7 file -", input: input) == CommandResult { stdout }
  })
}

test "--judge exits with 3 if any count has no fair method" with scenarios {
  with_tool(() => {
    stdout = """
      1,000,000 hashes, 1,000,000 distinct, stuck bits 0x00000fff

      1,009 buckets: limit 495,650,893 pairs
      method                pairs    max  probes  verdict
      modulo          495,040,176    992     496  fair
      multiply-shift  519,008,738  1,040     520  skewed
      use modulo

      1,000 buckets: limit 500,111,249 pairs
      method                  pairs    max  probes  verdict
      modulo          3,999,500,000  8,000   4,001  skewed
      multiply-shift    523,667,407  1,049     525  skewed
      none is fair, multiply-shift is the least skewed

      1,024 buckets: limit 488,391,195 pairs
      method                    pairs        max   probes  verdict
      modulo          499,999,500,000  1,000,000  500,001  skewed
      multiply-shift      511,370,976      1,024      512  skewed
      mask            499,999,500,000  1,000,000  500,001  skewed
      none is fair, multiply-shift is the least skewed

      """
    expect run_command("--judge -b 1009 -b 1000 -b 1024 sequence --step 4096")
      == CommandResult { exit_code: 3, stdout }
  })
}

test "--judge calls pairs at the limit fair, and one more skewed" with scenarios {
  with_tool(() => {
    stdout = """
      12 hashes, 12 distinct, stuck bits 0x3fffffc0

      4 buckets: limit 36 pairs
      method          pairs  max  probes  verdict
      modulo             37    9    4.08  skewed
      multiply-shift     36    9    4.00  fair
      mask               37    9    4.08  skewed
      use multiply-shift

      """
    input = "0x00000000\n0x00000004\n0x00000008\n0x0000000c\n0x00000010\n0x00000014\n"
      + "0x00000018\n0x0000001c\n0x00000020\n0x40000025\n0x80000029\n0xc000002e\n"
    expect run_command("--judge -b 4 file -", input: input) == CommandResult { stdout }
  })
}

fn as_lines(hashes: [Int]) -> Text { hashes.map(hash => "{hash}\n").join("") }

// 1,024 hashes, of which this many share one of 1,024 buckets by modulo. The rest have one each.
fn with_a_chain(length: Int) -> List<Int> {
  List.filled_by(1025 - length, i => i) + List.filled_by(length - 1, i => (i + 1) * 1024)
}

test "--judge calls a bucket past the cap crowded, though the pairs are few" with scenarios {
  with_tool(() => {
    stdout = """
      1,024 hashes, 1,024 distinct, stuck bits 0xffff8000

      1,024 buckets: limit 626 pairs
      method            pairs    max  probes  verdict
      modulo              435     30    1.42  crowded
      multiply-shift  523,776  1,024     513  skewed
      mask                435     30    1.42  crowded
      none is fair, mask is the least skewed

      1,031 buckets: limit 622 pairs
      method            pairs    max  probes  verdict
      modulo               24      2    1.02  fair
      multiply-shift  523,776  1,024     513  skewed
      use modulo

      512 buckets: limit 1,184 pairs
      method            pairs    max  probes  verdict
      modulo              947     31    1.92  fair
      multiply-shift  523,776  1,024     513  skewed
      mask                947     31    1.92  fair
      use mask

      """
    expect run_command("--judge -b 1024 -b 1031 -b 512 file -", input: as_lines(with_a_chain(30)))
      == CommandResult { exit_code: 3, stdout }
  })
}

test "--judge calls a bucket at the cap fair, and counts no repeats towards it" with scenarios {
  with_tool(() => {
    stdout = """
      1,029 hashes, 1,024 distinct, stuck bits 0xffff8000

      1,024 buckets: limit 626 pairs
      method            pairs    max  probes  verdict
      modulo              406     29    1.40  fair
      multiply-shift  523,776  1,024     513  skewed
      mask                406     29    1.40  fair
      use mask

      """
    input = as_lines(with_a_chain(29) + [0, 1024, 1024, 2048, 2048])
    expect run_command("--judge -b 1024 file -", input: input) == CommandResult { stdout }
  })
}

test "--judge passes over a crowded method for a dearer one" with scenarios {
  with_tool(() => {
    stdout = """
      1,024 hashes, 1,024 distinct, stuck bits 0x003ffc00

      1,024 buckets: limit 626 pairs
      method          pairs  max  probes  verdict
      modulo            435   30    1.42  crowded
      multiply-shift      0    1    1.00  fair
      mask              435   30    1.42  crowded
      use multiply-shift

      """
    input = as_lines(List.filled_by(1024, i => (i << 22) + if i < 30 { 0 } else { i }))
    expect run_command("--judge -b 1024 file -", input: input) == CommandResult { stdout }
  })
}

test "--judge rounds the mean up for the cap" with scenarios {
  with_tool(() => {
    stdout = """
      1,001 hashes, 1,001 distinct, stuck bits 0x00000000

      1,000 buckets: limit 614 pairs
      method          pairs  max  probes  verdict
      modulo            528   33    1.53  fair
      multiply-shift    561   34    1.56  crowded
      use modulo

      """

    // Multiply-shift puts the first 34 in one bucket, and modulo does the last 33.
    apart = List.filled_by(967, i => {
      lowest = ((i + 1) << 32).ceil_div(1000)
      lowest + ((if i < 934 { i + 34 } else { 999 }) - lowest).floor_mod(1000)
    })

    input = as_lines(List.filled_by(34, i => i) + apart)
    expect run_command("--judge -b 1000 file -", input: input) == CommandResult { stdout }
  })
}

test "--judge cuts a long sequence short, and may follow the source" with scenarios {
  with_tool(() => {
    stdout = """
      1,000,000,000,000,000 hashes, 4,096 distinct, stuck bits 0x000fffff

      4,096 buckets: limit 2,275 pairs
      method              pairs    max  probes  verdict
      modulo          8,386,560  4,096   2,049  skewed
      multiply-shift          0      1    1.00  fair
      mask            8,386,560  4,096   2,049  skewed
      use multiply-shift

      4,294,967,296 buckets: limit 2 pairs
      method          pairs  max  probes  verdict
      modulo              0    1    1.00  fair
      multiply-shift      0    1    1.00  fair
      mask                0    1    1.00  fair
      use mask

      """
    expect run_command("-b 4096 -b 4294967296 sequence -n 1000000000000000 --step 3145728 --judge")
      == CommandResult { stdout }
  })
}

test "--judge gives no verdict if no method could fail" with scenarios {
  with_tool(() => {
    stdout = """
      3 hashes, 2 distinct, stuck bits 0xfffffffd

      1 bucket: limit 3 pairs
      method          pairs  max  probes  verdict
      modulo              1    2    1.50  unknown
      multiply-shift      1    2    1.50  unknown
      mask                1    2    1.50  unknown
      too few hashes or buckets to judge

      1,000 buckets: limit 2 pairs
      method          pairs  max  probes  verdict
      modulo              0    1    1.00  unknown
      multiply-shift      1    2    1.50  unknown
      too few hashes or buckets to judge

      """
    input = "5\n5\n7\n"
    expect run_command("--judge -b 1 -b 1000 file -", input: input)
      == CommandResult { exit_code: 3, stdout }
  })
}

test "--judge is exact for all 2^32 hashes" with scenarios {
  with_tool(() => {
    stdout = """
      5,000,000,000 hashes, 4,294,967,296 distinct, stuck bits 0x00000000

      3 buckets: limit 3,074,457,352,060,709,547 pairs
      method                              pairs            max       probes  verdict
      modulo          3,074,457,343,470,774,955  1,431,655,766  715,827,883  fair
      multiply-shift  3,074,457,343,470,774,955  1,431,655,766  715,827,883  fair
      use multiply-shift

      4,294,967,296 buckets: limit 2,147,715,354 pairs
      method          pairs  max  probes  verdict
      modulo              0    1    1.00  fair
      multiply-shift      0    1    1.00  fair
      mask                0    1    1.00  fair
      use mask

      """
    expect run_command("--judge -b 3 -b 4294967296 sequence -n 5000000000")
      == CommandResult { stdout }
  })
}

test "--judge takes one hash, and all 2^32 in one bucket" with scenarios {
  with_tool(() => {
    expect run_command("--judge -b 2 file -", input: "0xAB").stdout
      .starts_with("1 hash, 1 distinct, stuck bits 0xffffffff\n\n2 buckets: limit 2 pairs\n")
    expect run_command("--judge -b 1 sequence -n 9223372036854775807").stdout
      .contains("  9,223,372,034,707,292,160  4,294,967,296  2,147,483,649  unknown\n")
  })
}

test "--judge refuses --time, and all that a report does" with scenarios {
  with_tool(() => {
    for time in ["--time 500ms", "-t 1s"] {
      expect run_command("--judge -b 8 {time} random")
        == refusal(2, "--time can't be given with --judge (see --help)")
    }

    for line in [
      "random", "-b 0 random", "-b 4 -t 0s random", "-b 4 file lost", "-b 4 file empty",
    ] {
      expect run_command("--judge {line}") == run_command(line)
    }

    expect run_command("--judge -b 8 file -", input: "1\n1\n4294967296\n") == refusal(
      1,
      "line 3: expected a hash from -2147483648 to 4294967295, or from 0x0 to 0xffffffff",
    )
  })
}

test "repeats count in the spread, but not in a judgement" with scenarios {
  with_tool(() => {
    expect run_command("-b 2 file -", input: "5\n5\n5").stdout.contains("0%    0    3      1")

    once = run_command("--judge -b 3 -b 4 file -", input: "1\n2\n3\n4\n8\n12")
    again = run_command("--judge -b 3 -b 4 file -", input: "12\n8\n8\n1\n4\n3\n2\n1")
    expect again == CommandResult { ..once, stdout: once.stdout.replace("6 hashes", "8 hashes") }
  })
}

test "--judge reads a dump of signed hashes" with scenarios {
  with_tool(() => {
    stdout = """
      20 hashes, 20 distinct, stuck bits 0x00000000

      7 buckets: limit 53 pairs
      method          pairs  max  probes  verdict
      modulo             32    6    2.60  fair
      multiply-shift     22    4    2.10  fair
      use multiply-shift

      16 buckets: limit 30 pairs
      method          pairs  max  probes  verdict
      modulo             11    3    1.55  fair
      multiply-shift     13    4    1.65  fair
      mask               11    3    1.55  fair
      use mask

      """
    dump = "-1177318867\n-1147692044\n-339185956\n50511102\n1536904518\n606175198\n823466996\n"
      + "273184065\n-2020599460\n1960198957\n954925063\n1216985755\n-786681338\n-309474065\n"
      + "-309425751\n-1285004149\n1984987798\n1434631203\n-516235858\n-1997587773\n"
    write_file("dump.txt", dump)
    expect run_command("--judge -b 7 -b 16 file dump.txt") == CommandResult { stdout }
  })
}

test "a hash that's written signed, unsigned and in hexadecimal is a repeat" with scenarios {
  with_tool(() => {
    stdout = """
      7 hashes, 3 distinct, stuck bits 0x00000001

      4,294,967,296 buckets: limit 2 pairs
      method          pairs  max  probes  verdict
      modulo              0    1    1.00  fair
      multiply-shift      0    1    1.00  fair
      mask                0    1    1.00  fair
      use mask

      """
    input = "-1\n4294967295\n0xffffffff\n-1640531535\n2654435761\n0x9e3779b1\n1\n"
    expect run_command("--judge -b 4294967296 file -", input: input) == CommandResult { stdout }
  })
}

test "the methods work on a negative hash's unsigned value" with scenarios {
  with_tool(() => {
    stdout = """
      12 hashes, 12 distinct, stuck bits 0xffffff87

      7 buckets: limit 25 pairs
      method          pairs  max  probes  verdict
      modulo              5    2    1.42  fair
      multiply-shift     66   12    6.50  skewed
      use modulo

      """
    input = "-8\n-16\n-24\n-32\n-40\n-48\n-56\n-64\n-72\n-80\n-88\n-96\n"
    expect run_command("--judge -b 7 file -", input: input) == CommandResult { stdout }
  })
}

test "a signed hash may have spaces and leading zeros, and -0 is 0" with scenarios {
  with_tool(() => {
    stdout = """
      6 hashes, 3 distinct, stuck bits 0x00000001

      3 buckets: limit 7 pairs
      method          pairs  max  probes  verdict
      modulo              1    2    1.33  unknown
      multiply-shift      1    2    1.33  unknown
      too few hashes or buckets to judge

      4,294,967,296 buckets: limit 2 pairs
      method          pairs  max  probes  verdict
      modulo              0    1    1.00  fair
      multiply-shift      0    1    1.00  fair
      mask                0    1    1.00  fair
      use mask

      """
    input = "-0\r\n0\r\n\r\n  -010\t\r\n4294967286\r\n-0000000000000000000010\r\n-2"
    expect run_command("--judge -b 3 -b 4294967296 file -", input: input)
      == CommandResult { exit_code: 3, stdout }
  })
}

test "the lowest signed hashes are the ones from 2^31 up" with scenarios {
  with_tool(() => {
    stdout = """
      4 hashes, 2 distinct, stuck bits 0xfffffffe

      2 buckets: limit 5 pairs
      method          pairs  max  probes  verdict
      modulo              0    1    1.00  unknown
      multiply-shift      1    2    1.50  unknown
      mask                0    1    1.00  unknown
      too few hashes or buckets to judge

      1,000 buckets: limit 2 pairs
      method          pairs  max  probes  verdict
      modulo              0    1    1.00  unknown
      multiply-shift      1    2    1.50  unknown
      too few hashes or buckets to judge

      """
    input = "-2147483648\n2147483648\n-2147483647\n2147483649\n"
    expect run_command("--judge -b 2 -b 1000 file -", input: input)
      == CommandResult { exit_code: 3, stdout }
  })
}

test "a line with a misplaced sign is refused by its number" with scenarios {
  with_tool(() => {
    expected = "expected a hash from -2147483648 to 4294967295, or from 0x0 to 0xffffffff"
    expect run_command("-b 8 file -", input: "-5\n-1640531535\n\n-0x5\n")
      == refusal(1, "line 4: {expected}")
    expect run_command("--judge -b 8 file -", input: "-5\n-\n7\n")
      == refusal(1, "line 2: {expected}")
    expect run_command("--judge -b 8 file -", input: "-5\n7\n--5\n- 5\n")
      == refusal(1, "line 3: {expected}")
  })
}

test "signed hashes get the report and the verdict that unsigned ones do" with scenarios {
  with_tool(() => {
    expect run_command("-b 3 -b 4 file -", input: "-0\n4\n-2147483647\n-1073741824")
      == CommandResult { stdout: good_report }

    signed = hashes_of(:random(500, 7)).map(hash => "{i32.wrap(hash)}\n").join("")
    for options in ["-b 6 -b 64", "--judge -b 6 -b 64"] {
      expect run_command("{options} file -", input: signed)
        == run_command("{options} random -n 500 --seed 7")
    }
  })
}

test "a step or a seed can't be negative" with scenarios {
  with_tool(() => {
    expect run_command("-b 4 sequence --step -1")
      == refusal(2, "--step must be from 0 to 4294967295 (see --help)")
    expect run_command("-b 4 random --seed -1") == refusal(2, "--seed is out of range (see --help)")
  })
}

test "--judge finds every method fair to random hashes" with scenarios {
  with_tool(() => {
    stdout = """
      5,000 hashes, 5,000 distinct, stuck bits 0x00000000

      1,000 buckets: limit 13,058 pairs
      method           pairs  max  probes  verdict
      modulo          12,563   12    3.51  fair
      multiply-shift  12,739   13    3.55  fair
      use multiply-shift

      1,024 buckets: limit 12,758 pairs
      method           pairs  max  probes  verdict
      modulo          12,210   13    3.44  fair
      multiply-shift  12,340   13    3.47  fair
      mask            12,210   13    3.44  fair
      use mask

      """
    expect run_command("--judge -b 1000 -b 1024 random -n 5000 --seed 7")
      == CommandResult { stdout }
  })
}

test "--judge takes a short sequence that wraps to land between its hashes" with scenarios {
  with_tool(() => {
    stdout = """
      5,000 hashes, 5,000 distinct, stuck bits 0x00000000

      1,000 buckets: limit 13,058 pairs
      method           pairs  max  probes  verdict
      modulo          10,208    8    3.04  fair
      multiply-shift  10,194    6    3.04  fair
      use multiply-shift

      1,024 buckets: limit 12,758 pairs
      method          pairs  max  probes  verdict
      modulo          9,760    5    2.95  fair
      multiply-shift  9,926    6    2.99  fair
      mask            9,760    5    2.95  fair
      use mask

      4,294,967,295 buckets: limit 2 pairs
      method          pairs  max  probes  verdict
      modulo              0    1    1.00  fair
      multiply-shift      0    1    1.00  fair
      use multiply-shift

      """
    counts = "-b 1000 -b 1024 -b 4294967295"
    expect run_command("--judge {counts} sequence -n 5000 --step 2654435769")
      == CommandResult { stdout }
  })
}

test "--judge finds one distinct hash in a sequence with a step of 0" with scenarios {
  with_tool(() => {
    stdout = """
      1,000 hashes, 1 distinct, stuck bits 0xffffffff

      8 buckets: limit 2 pairs
      method          pairs  max  probes  verdict
      modulo              0    1    1.00  unknown
      multiply-shift      0    1    1.00  unknown
      mask                0    1    1.00  unknown
      too few hashes or buckets to judge

      """
    expect run_command("--judge -b 8 sequence -n 1000 --step 0")
      == CommandResult { exit_code: 3, stdout }
  })
}

test "--judge reads a dump from Windows, and repeats a count that's repeated" with scenarios {
  with_tool(() => {
    stdout = """
      20 hashes, 20 distinct, stuck bits 0x0000000f

      16 buckets: limit 30 pairs
      method          pairs  max  probes  verdict
      modulo            190   20    10.5  skewed
      multiply-shift      4    2    1.20  fair
      mask              190   20    10.5  skewed
      use multiply-shift

      7 buckets: limit 53 pairs
      method          pairs  max  probes  verdict
      modulo             20    4    2.00  fair
      multiply-shift     19    3    1.95  fair
      use multiply-shift

      16 buckets: limit 30 pairs
      method          pairs  max  probes  verdict
      modulo            190   20    10.5  skewed
      multiply-shift      4    2    1.20  fair
      mask              190   20    10.5  skewed
      use multiply-shift

      """
    lines = List.filled_by(20, i => "0x{(u32(i + 1) *% 0x9e37_79b0).hex(8)}\r\n".upper_ascii())
    write_file("dump.txt", "\u{feff}" + lines.join(""))
    expect run_command("--judge -b 16 -b 7 -b 16 file dump.txt") == CommandResult { stdout }
  })
}

test "a byte-order mark is refused after the first line" with scenarios {
  with_tool(() => {
    expect run_command("-b 8 file -", input: "\u{feff}1\n\u{feff}2\n3\n") == refusal(
      1,
      "line 2: expected a hash from -2147483648 to 4294967295, or from 0x0 to 0xffffffff",
    )
  })
}
