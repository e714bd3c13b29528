// Runs the real main on a simulated machine, for the tests in command/.
import server/scenarios { CommandResult }

pub fn with_tool(scene: fn()) {
  files: [(Str, [u8])] = [
    ("good", "0\n4\n0x80000001\n0xc0000000\n"),
    ("bad", "1\nx\n"),
    ("empty", ""),
  ]
  scenarios.run(main, autostart: false, files: files, scene)
}

// In 3 buckets, the loads are 3, 1, 0 by modulo and 2, 1, 1 by multiply-shift. In 4 buckets,
// they're 3, 1, 0, 0 by modulo or mask, and 2, 0, 1, 1 by multiply-shift.
// The simulated clock stands still, so every time is 0.
pub const good_report = """
  4 hashes in 3 buckets: mean 1.33, std dev 0.943 if random
  method          ns/hash  noise  min  max  empty  std dev
  modulo                0     0%    0    3      1     1.25
  multiply-shift        0     0%    1    2      0    0.471

  4 hashes in 4 buckets: mean 1.00, std dev 0.866 if random
  method          ns/hash  noise  min  max  empty  std dev
  modulo                0     0%    0    3      2     1.22
  multiply-shift        0     0%    0    2      1    0.707
  mask                  0     0%    0    3      2     1.22

  """

pub fn refusal(exit_code: u8, message: Str) -> CommandResult {
  CommandResult { exit_code, stderr: "hashbench: {message}\n" }
}

pub fn bad_line(number: Int) -> CommandResult {
  refusal(
    1,
    "line {number}: expected a hash from -2147483648 to 4294967295, or from 0x0 to 0xffffffff",
  )
}

pub fn as_lines<T: Shown>(hashes: [T]) -> Text { hashes.map(hash => "{hash}\n").join("") }
