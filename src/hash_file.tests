import system { FakeDisk }
import ./plain { hashes_of }

with Fs, Disk, FileInfo, FileControl = FakeDisk.new()

fn save_and_read(text: Str) -> List<u32> {
  io.save("hashes", text)
  hashes_of(read_hashes("hashes", 4))
}

fn save_and_read_in_parts(text: Str, parts: Int, max_listed: Int = 100) -> List<u32> {
  io.save("hashes", text)
  hashes_of(file_parts.join(read_in_parts(io.open("hashes"), parts, max_listed)))
}

test "blank lines, spaces and line endings don't matter" {
  expect save_and_read("010\r\n\n  0xFF\t\n \n4294967295") == [10, 255, 0xffff_ffff]
}

test "a line that isn't a 32-bit hash is refused by its number" {
  too_large = ["4294967296", "0x100000000", "99999999999999999999"]
  for line in too_large[..] + ["+1", "0x", "0x-1", "ff", "1 2", "1.0", "1,000", "# note"] {
    expect save_and_read("1\n\n{line}\n2\n") fails Problem.not_a_hash(3)
  }
}

test "a negative hash is the unsigned one with the same bits" {
  expect save_and_read("-1\n-1640531535\n-2147483648\n-0\n \t-010 \r\n-00000000000000000000002")
    == [4_294_967_295, 2_654_435_761, 2_147_483_648, 0, 4_294_967_286, 4_294_967_294]
  expect save_and_read("\u{feff}-1\n1\n0x1") == [4_294_967_295, 1, 1]
}

test "a sign is refused unless it's one minus, directly before decimal digits" {
  line = each("-", "- 5", "--5", "5-", "+5", "-0x5", "-0X5", "-0x0", "-+5", "+-5", "0-5", "-1_0")
  expect save_and_read("-1\n\n{line}\n2\n") fails Problem.not_a_hash(3)
}

test "a negative number that doesn't fit in 32 bits is refused, and not wrapped" {
  too_low = each(
    "-2147483649",
    "-4294967295",
    "-4294967296",
    "-4294967297",
    "-9223372036854775808",
    "-18446744073709551617",
  )
  expect save_and_read("-1\n\n{too_low}\n2\n") fails Problem.not_a_hash(3)
}

test "a file with no hashes is refused" {
  expect save_and_read(each("", "\n \n")) fails Problem.no_hashes
}

test "a byte-order mark is dropped at the start, and refused elsewhere" {
  expect save_and_read(each("\u{feff}1", "\u{feff}1\n", "\u{feff}\n1")) == [1]
  expect save_and_read("1\n\u{feff}2") fails Problem.not_a_hash(2)
  expect save_and_read("\u{feff}\u{feff}2") fails Problem.not_a_hash(1)
}

test "wherever a read ends, a line is read as if it were whole" {
  // The first read takes 4,096 bytes.
  start = "\n".repeat(4096 - each(0..=24))
  expect save_and_read(start + " \t-0002147483648  \r\n0x000fF\n0 ") == [1 << 31, 255, 0]
  expect save_and_read(start + "0000x1\n2") fails Problem.not_a_hash(start.size + 1)
}

test "a line may be longer than several reads" {
  expect save_and_read("1\n" + "0".repeat(20_000) + "2\n3") == [1, 2, 3]
}

test "wherever a file is split among cores, each line is read once" {
  text = "\u{feff}1\n\n0x22\r\n   333   \n4\n55555"
  expect save_and_read_in_parts(text, each(1..=30)) == [1, 0x22, 333, 4, 55_555]
}

test "wherever a file is split, a sign stays with its digits" {
  expect save_and_read_in_parts("-1\n2\n -3\r\n-4", each(1..=14))
    == [0xffff_ffff, 2, 0xffff_fffd, 0xffff_fffc]
}

test "wherever a file is split, its first bad line is refused by its number" {
  text = "1\n\n22\n\u{feff}3\n4\nx\n"
  expect save_and_read_in_parts(text, each(1..=16)) fails Problem.not_a_hash(4)
}

test "a file may be split inside a line that's longer than several reads" {
  text = "1\n" + "0".repeat(20_000) + "2\n3"
  expect save_and_read_in_parts(text, each(2, 5)) == [1, 2, 3]
}

test "little of a file's long bad line is read, in any number of parts" {
  (start, filler) = (each("17,", "1 2", "4294967296", "-0x"), each("0", " ", "7", "\u{0}"))
  text = "1\n{start}{filler.repeat(1 << 20)}\n2\n"
  expect save_and_read_in_parts(text, each(1, 4)) fails Problem.not_a_hash(2)
  reads = Disk.read_at_yielding.calls
  expect 0 < reads.sum(call => if call.result is :ok(size) { size } else { 0 }) < text.size / 4
}

test "no hash is lost if all of a file's parts are grouped, or just some" {
  text = "1\n2\n3\n4\n" + "\n".repeat(12) + "0xffffffff\n5"
  expect save_and_read_in_parts(text, each(1, 3), each(1, 4)).sorted()
    == [1, 2, 3, 4, 5, 0xffff_ffff]
}

test "a part that's gone by the time that it's read isn't taken for an empty one" {
  io.save("hashes", "1\n2\n3\n4\n")
  file = io.open("hashes")
  spans = cut_into_spans(file, 2)
  io.open_to_write("hashes").resize(0)
  expect read_part(file, spans[1], 100) fails io.Error { reason: :busy, .. }
}

test "a file that has been cut short has changed, even before its time shows it" {
  io.save("hashes", "1\n2\n")
  file = io.open("hashes")
  Disk.stat_file.answer_next(:ok(io.Stat { ..file.stat(), size: 6 }))
  expect read_unchanged(file, 4, 1) fails io.Error { reason: :changed, .. }
}

test "standard input is watched for a change too, if it's a file" {
  io.save("hashes", "1\n2\n")
  Stdin.open_file.answer_next(:ok(io.open("hashes").into_handle()))
  expect hashes_of(read_hashes(none, 4)) == [1, 2]

  file = io.open("hashes")
  earlier = io.Stat { ..file.stat(), modified: system.FileTime.from_seconds(0) }
  Stdin.open_file.answer_next(:ok(file.into_handle()))
  Disk.stat_file.answer_next(:ok(earlier))
  expect read_hashes(none, 4) fails io.Error { reason: :changed, .. }
}
