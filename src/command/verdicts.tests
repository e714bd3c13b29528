// Each verdict and each kind of advice that --judge gives, and its exit code.
import server/scenarios { CommandResult, run_command }
import ../main { as_lines, with_tool }

test "--judge exits with 3 if any count has no fair method" with scenarios {
  with_tool(() => {
    stdout = """
      1,000,000 hashes, 1,000,000 distinct, stuck bits 0x00000fff

      1,009 buckets: limit 495,650,893 pairs
      method                pairs    max  probes  verdict
      modulo          495,040,176    992     496  fair
      multiply-shift  519,008,738  1,040     520  skewed
      use modulo

      1,000 buckets: limit 500,111,249 pairs
      method                  pairs    max  probes  verdict
      modulo          3,999,500,000  8,000   4,001  skewed
      multiply-shift    523,667,407  1,049     525  skewed
      none is fair, multiply-shift is the least skewed

      1,024 buckets: limit 488,391,195 pairs
      method                    pairs        max   probes  verdict
      modulo          499,999,500,000  1,000,000  500,001  skewed
      multiply-shift      511,370,976      1,024      512  skewed
      mask            499,999,500,000  1,000,000  500,001  skewed
      none is fair, multiply-shift is the least skewed

      """
    expect run_command("--judge -b 1009 -b 1000 -b 1024 sequence --step 4096")
      == CommandResult { exit_code: 3, stdout }
  })
}

test "--judge calls pairs at the limit fair, and one more skewed" with scenarios {
  with_tool(() => {
    stdout = """
      12 hashes, 12 distinct, stuck bits 0x3fffffc0

      4 buckets: limit 36 pairs
      method          pairs  max  probes  verdict
      modulo             37    9    4.08  skewed
      multiply-shift     36    9    4.00  fair
      mask               37    9    4.08  skewed
      use multiply-shift

      """
    input = "0x00000000\n0x00000004\n0x00000008\n0x0000000c\n0x00000010\n0x00000014\n"
      + "0x00000018\n0x0000001c\n0x00000020\n0x40000025\n0x80000029\n0xc000002e\n"
    expect run_command("--judge -b 4 file -", input: input) == CommandResult { stdout }
  })
}

// 1,024 hashes, of which this many share one of 1,024 buckets by modulo. The rest have one each.
fn with_a_chain(length: Int) -> List<Int> {
  List.filled_by(1025 - length, i => i) + List.filled_by(length - 1, i => (i + 1) * 1024)
}

test "--judge calls a bucket past the cap crowded, though the pairs are few" with scenarios {
  with_tool(() => {
    stdout = """
      1,024 hashes, 1,024 distinct, stuck bits 0xffff8000

      1,024 buckets: limit 626 pairs
      method            pairs    max  probes  verdict
      modulo              435     30    1.42  crowded
      multiply-shift  523,776  1,024     513  skewed
      mask                435     30    1.42  crowded
      none is fair, mask is the least skewed

      1,031 buckets: limit 622 pairs
      method            pairs    max  probes  verdict
      modulo               24      2    1.02  fair
      multiply-shift  523,776  1,024     513  skewed
      use modulo

      512 buckets: limit 1,184 pairs
      method            pairs    max  probes  verdict
      modulo              947     31    1.92  fair
      multiply-shift  523,776  1,024     513  skewed
      mask                947     31    1.92  fair
      use mask

      """
    expect run_command("--judge -b 1024 -b 1031 -b 512 file -", input: as_lines(with_a_chain(30)))
      == CommandResult { exit_code: 3, stdout }
  })
}

test "--judge calls a bucket at the cap fair, and counts no repeats towards it" with scenarios {
  with_tool(() => {
    stdout = """
      1,029 hashes, 1,024 distinct, stuck bits 0xffff8000

      1,024 buckets: limit 626 pairs
      method            pairs    max  probes  verdict
      modulo              406     29    1.40  fair
      multiply-shift  523,776  1,024     513  skewed
      mask                406     29    1.40  fair
      use mask

      """
    input = as_lines(with_a_chain(29) + [0, 1024, 1024, 2048, 2048])
    expect run_command("--judge -b 1024 file -", input: input) == CommandResult { stdout }
  })
}

test "--judge passes over a crowded method for a dearer one" with scenarios {
  with_tool(() => {
    stdout = """
      1,024 hashes, 1,024 distinct, stuck bits 0x003ffc00

      1,024 buckets: limit 626 pairs
      method          pairs  max  probes  verdict
      modulo            435   30    1.42  crowded
      multiply-shift      0    1    1.00  fair
      mask              435   30    1.42  crowded
      use multiply-shift

      """
    input = as_lines(List.filled_by(1024, i => (i << 22) + if i < 30 { 0 } else { i }))
    expect run_command("--judge -b 1024 file -", input: input) == CommandResult { stdout }
  })
}

test "--judge rounds the mean up for the cap" with scenarios {
  with_tool(() => {
    stdout = """
      1,001 hashes, 1,001 distinct, stuck bits 0x00000000

      1,000 buckets: limit 614 pairs
      method          pairs  max  probes  verdict
      modulo            528   33    1.53  fair
      multiply-shift    561   34    1.56  crowded
      use modulo

      """

    // Multiply-shift puts the first 34 in one bucket, and modulo does the last 33.
    apart = List.filled_by(967, i => {
      lowest = ((i + 1) << 32).ceil_div(1000)
      lowest + ((if i < 934 { i + 34 } else { 999 }) - lowest).floor_mod(1000)
    })

    input = as_lines(List.filled_by(34, i => i) + apart)
    expect run_command("--judge -b 1000 file -", input: input) == CommandResult { stdout }
  })
}

test "--judge gives no verdict if no method could fail" with scenarios {
  with_tool(() => {
    stdout = """
      3 hashes, 2 distinct, stuck bits 0xfffffffd

      1 bucket: limit 3 pairs
      method          pairs  max  probes  verdict
      modulo              1    2    1.50  unknown
      multiply-shift      1    2    1.50  unknown
      mask                1    2    1.50  unknown
      too few hashes or buckets to judge

      1,000 buckets: limit 2 pairs
      method          pairs  max  probes  verdict
      modulo              0    1    1.00  unknown
      multiply-shift      1    2    1.50  unknown
      too few hashes or buckets to judge

      """
    input = "5\n5\n7\n"
    expect run_command("--judge -b 1 -b 1000 file -", input: input)
      == CommandResult { exit_code: 3, stdout }
  })
}

test "--judge finds every method fair to random hashes" with scenarios {
  with_tool(() => {
    stdout = """
      5,000 hashes, 5,000 distinct, stuck bits 0x00000000

      1,000 buckets: limit 13,058 pairs
      method           pairs  max  probes  verdict
      modulo          12,563   12    3.51  fair
      multiply-shift  12,739   13    3.55  fair
      use multiply-shift

      1,024 buckets: limit 12,758 pairs
      method           pairs  max  probes  verdict
      modulo          12,210   13    3.44  fair
      multiply-shift  12,340   13    3.47  fair
      mask            12,210   13    3.44  fair
      use mask

      """
    expect run_command("--judge -b 1000 -b 1024 random -n 5000 --seed 7")
      == CommandResult { stdout }
  })
}
