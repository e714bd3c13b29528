import system { FakeDisk }

with Fs, Disk, FileInfo, FileControl = FakeDisk.new()

test "a part doesn't reach into what was added after the file was measured" {
  io.save("hashes", "1\n2345\n")
  expect end_of_line(io.open("hashes"), 2, 4) == 4
}
