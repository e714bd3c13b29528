// What --judge prints for each kind of sample, and how it treats repeats.
import server/scenarios { CommandResult, run_command, write_file }
import ../main { with_tool }

test "--judge counts a hash once, however it's written" with scenarios {
  with_tool(() => {
    stdout = """
      16 hashes, 12 distinct, stuck bits 0xffffff87

      7 buckets: limit 25 pairs
      method          pairs  max  probes  verdict
      modulo              5    2    1.42  fair
      multiply-shift     66   12    6.50  skewed
      use modulo

      """
    input = "8\n16\n24\n32\n40\n48\n56\n64\n72\n80\n88\n96\n0x8\n008\n\n 8 \n0x10\n"
    expect run_command("--judge -b 7 file -", input: input) == CommandResult { stdout }
  })
}

test "--judge cuts a long sequence short, and may follow the source" with scenarios {
  with_tool(() => {
    stdout = """
      1,000,000,000,000,000 hashes, 4,096 distinct, stuck bits 0x000fffff

      4,096 buckets: limit 2,275 pairs
      method              pairs    max  probes  verdict
      modulo          8,386,560  4,096   2,049  skewed
      multiply-shift          0      1    1.00  fair
      mask            8,386,560  4,096   2,049  skewed
      use multiply-shift

      4,294,967,296 buckets: limit 2 pairs
      method          pairs  max  probes  verdict
      modulo              0    1    1.00  fair
      multiply-shift      0    1    1.00  fair
      mask                0    1    1.00  fair
      use mask

      """
    expect run_command("-b 4096 -b 4294967296 sequence -n 1000000000000000 --step 3145728 --judge")
      == CommandResult { stdout }
  })
}

test "--judge is exact for all 2^32 hashes" with scenarios {
  with_tool(() => {
    stdout = """
      5,000,000,000 hashes, 4,294,967,296 distinct, stuck bits 0x00000000

      3 buckets: limit 3,074,457,352,060,709,547 pairs
      method                              pairs            max       probes  verdict
      modulo          3,074,457,343,470,774,955  1,431,655,766  715,827,883  fair
      multiply-shift  3,074,457,343,470,774,955  1,431,655,766  715,827,883  fair
      use multiply-shift

      4,294,967,296 buckets: limit 2,147,715,354 pairs
      method          pairs  max  probes  verdict
      modulo              0    1    1.00  fair
      multiply-shift      0    1    1.00  fair
      mask                0    1    1.00  fair
      use mask

      """
    expect run_command("--judge -b 3 -b 4294967296 sequence -n 5000000000")
      == CommandResult { stdout }
  })
}

test "--judge takes one hash, and all 2^32 in one bucket" with scenarios {
  with_tool(() => {
    expect run_command("--judge -b 2 file -", input: "0xAB").stdout
      .starts_with("1 hash, 1 distinct, stuck bits 0xffffffff\n\n2 buckets: limit 2 pairs\n")
    expect run_command("--judge -b 1 sequence -n 9223372036854775807").stdout
      .contains("  9,223,372,034,707,292,160  4,294,967,296  2,147,483,649  unknown\n")
  })
}

test "repeats count in the spread, but not in a judgement" with scenarios {
  with_tool(() => {
    expect run_command("-b 2 file -", input: "5\n5\n5").stdout.contains("0%    0    3      1")

    once = run_command("--judge -b 3 -b 4 file -", input: "1\n2\n3\n4\n8\n12")
    again = run_command("--judge -b 3 -b 4 file -", input: "12\n8\n8\n1\n4\n3\n2\n1")
    expect again == CommandResult { ..once, stdout: once.stdout.replace("6 hashes", "8 hashes") }
  })
}

test "--judge takes a short sequence that wraps to land between its hashes" with scenarios {
  with_tool(() => {
    stdout = """
      5,000 hashes, 5,000 distinct, stuck bits 0x00000000

      1,000 buckets: limit 13,058 pairs
      method           pairs  max  probes  verdict
      modulo          10,208    8    3.04  fair
      multiply-shift  10,194    6    3.04  fair
      use multiply-shift

      1,024 buckets: limit 12,758 pairs
      method          pairs  max  probes  verdict
      modulo          9,760    5    2.95  fair
      multiply-shift  9,926    6    2.99  fair
      mask            9,760    5    2.95  fair
      use mask

      4,294,967,295 buckets: limit 2 pairs
      method          pairs  max  probes  verdict
      modulo              0    1    1.00  fair
      multiply-shift      0    1    1.00  fair
      use multiply-shift

      """
    counts = "-b 1000 -b 1024 -b 4294967295"
    expect run_command("--judge {counts} sequence -n 5000 --step 2654435769")
      == CommandResult { stdout }
  })
}

test "--judge finds one distinct hash in a sequence with a step of 0" with scenarios {
  with_tool(() => {
    stdout = """
      1,000 hashes, 1 distinct, stuck bits 0xffffffff

      8 buckets: limit 2 pairs
      method          pairs  max  probes  verdict
      modulo              0    1    1.00  unknown
      multiply-shift      0    1    1.00  unknown
      mask                0    1    1.00  unknown
      too few hashes or buckets to judge

      """
    expect run_command("--judge -b 8 sequence -n 1000 --step 0")
      == CommandResult { exit_code: 3, stdout }
  })
}

test "--judge reads a dump from Windows, and repeats a count that's repeated" with scenarios {
  with_tool(() => {
    stdout = """
      20 hashes, 20 distinct, stuck bits 0x0000000f

      16 buckets: limit 30 pairs
      method          pairs  max  probes  verdict
      modulo            190   20    10.5  skewed
      multiply-shift      4    2    1.20  fair
      mask              190   20    10.5  skewed
      use multiply-shift

      7 buckets: limit 53 pairs
      method          pairs  max  probes  verdict
      modulo             20    4    2.00  fair
      multiply-shift     19    3    1.95  fair
      use multiply-shift

      16 buckets: limit 30 pairs
      method          pairs  max  probes  verdict
      modulo            190   20    10.5  skewed
      multiply-shift      4    2    1.20  fair
      mask              190   20    10.5  skewed
      use multiply-shift

      """
    lines = List.filled_by(20, i => "0x{(u32(i + 1) *% 0x9e37_79b0).hex(8)}\r\n".upper_ascii())
    write_file("dump.txt", "\u{feff}" + lines.join(""))
    expect run_command("--judge -b 16 -b 7 -b 16 file dump.txt") == CommandResult { stdout }
  })
}
