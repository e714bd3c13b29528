// How the command reads negative hashes.
import server/scenarios { CommandResult, run_command, write_file }
import ../main { as_lines, bad_line, good_report, with_tool }
import ../plain { hashes_of }

test "--judge reads a dump of signed hashes" with scenarios {
  with_tool(() => {
    stdout = """
      20 hashes, 20 distinct, stuck bits 0x00000000

      7 buckets: limit 53 pairs
      method          pairs  max  probes  verdict
      modulo             32    6    2.60  fair
      multiply-shift     22    4    2.10  fair
      use multiply-shift

      16 buckets: limit 30 pairs
      method          pairs  max  probes  verdict
      modulo             11    3    1.55  fair
      multiply-shift     13    4    1.65  fair
      mask               11    3    1.55  fair
      use mask

      """
    dump = "-1177318867\n-1147692044\n-339185956\n50511102\n1536904518\n606175198\n823466996\n"
      + "273184065\n-2020599460\n1960198957\n954925063\n1216985755\n-786681338\n-309474065\n"
      + "-309425751\n-1285004149\n1984987798\n1434631203\n-516235858\n-1997587773\n"
    write_file("dump.txt", dump)
    expect run_command("--judge -b 7 -b 16 file dump.txt") == CommandResult { stdout }
  })
}

test "a hash that's written signed, unsigned and in hexadecimal is a repeat" with scenarios {
  with_tool(() => {
    stdout = """
      7 hashes, 3 distinct, stuck bits 0x00000001

      4,294,967,296 buckets: limit 2 pairs
      method          pairs  max  probes  verdict
      modulo              0    1    1.00  fair
      multiply-shift      0    1    1.00  fair
      mask                0    1    1.00  fair
      use mask

      """
    input = "-1\n4294967295\n0xffffffff\n-1640531535\n2654435761\n0x9e3779b1\n1\n"
    expect run_command("--judge -b 4294967296 file -", input: input) == CommandResult { stdout }
  })
}

test "the methods work on a negative hash's unsigned value" with scenarios {
  with_tool(() => {
    stdout = """
      12 hashes, 12 distinct, stuck bits 0xffffff87

      7 buckets: limit 25 pairs
      method          pairs  max  probes  verdict
      modulo              5    2    1.42  fair
      multiply-shift     66   12    6.50  skewed
      use modulo

      """
    input = "-8\n-16\n-24\n-32\n-40\n-48\n-56\n-64\n-72\n-80\n-88\n-96\n"
    expect run_command("--judge -b 7 file -", input: input) == CommandResult { stdout }
  })
}

test "a signed hash may have spaces and leading zeros, and -0 is 0" with scenarios {
  with_tool(() => {
    stdout = """
      6 hashes, 3 distinct, stuck bits 0x00000001

      3 buckets: limit 7 pairs
      method          pairs  max  probes  verdict
      modulo              1    2    1.33  unknown
      multiply-shift      1    2    1.33  unknown
      too few hashes or buckets to judge

      4,294,967,296 buckets: limit 2 pairs
      method          pairs  max  probes  verdict
      modulo              0    1    1.00  fair
      multiply-shift      0    1    1.00  fair
      mask                0    1    1.00  fair
      use mask

      """
    input = "-0\r\n0\r\n\r\n  -010\t\r\n4294967286\r\n-0000000000000000000010\r\n-2"
    expect run_command("--judge -b 3 -b 4294967296 file -", input: input)
      == CommandResult { exit_code: 3, stdout }
  })
}

test "the lowest signed hashes are the ones from 2^31 up" with scenarios {
  with_tool(() => {
    stdout = """
      4 hashes, 2 distinct, stuck bits 0xfffffffe

      2 buckets: limit 5 pairs
      method          pairs  max  probes  verdict
      modulo              0    1    1.00  unknown
      multiply-shift      1    2    1.50  unknown
      mask                0    1    1.00  unknown
      too few hashes or buckets to judge

      1,000 buckets: limit 2 pairs
      method          pairs  max  probes  verdict
      modulo              0    1    1.00  unknown
      multiply-shift      1    2    1.50  unknown
      too few hashes or buckets to judge

      """
    input = "-2147483648\n2147483648\n-2147483647\n2147483649\n"
    expect run_command("--judge -b 2 -b 1000 file -", input: input)
      == CommandResult { exit_code: 3, stdout }
  })
}

test "a line with a misplaced sign is refused by its number" with scenarios {
  with_tool(() => {
    expect run_command("-b 8 file -", input: "-5\n-1640531535\n\n-0x5\n") == bad_line(4)
    expect run_command("--judge -b 8 file -", input: "-5\n-\n7\n") == bad_line(2)
    expect run_command("--judge -b 8 file -", input: "-5\n7\n--5\n- 5\n") == bad_line(3)
  })
}

test "signed hashes get the report and the verdict that unsigned ones do" with scenarios {
  with_tool(() => {
    expect run_command("-b 3 -b 4 file -", input: "-0\n4\n-2147483647\n-1073741824")
      == CommandResult { stdout: good_report }

    signed = as_lines(hashes_of(:random(500, 7)).map(hash => i32.wrap(hash)))
    for options in ["-b 6 -b 64", "--judge -b 6 -b 64"] {
      expect run_command("{options} file -", input: signed)
        == run_command("{options} random -n 500 --seed 7")
    }
  })
}
