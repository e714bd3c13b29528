import ./groups { Groups }
import ./plain { hashes_of, plain_stuck_bits }

test "a bit may be stuck at 0 or at 1, and one hash has all of them stuck" {
  expect bits_of(:listed([5, 5, 7])) == 0xffff_fffd
  expect bits_of(:listed([0x8000_0000, 1])) == 0x7fff_fffe
  expect bits_of(:listed([0xdead_beef])) == 0xffff_ffff
}

test "a list's stuck bits are those that its hashes agree on" (hashes: samples.Hashes) {
  expect bits_of(:listed(hashes)) == plain_stuck_bits(hashes)
}

test "the last hash of a later block can free a bit" {
  listed = Sample.listed(List.filled(block_size + 1, u32(0xf0)) + [0xe1])
  expect bits_of(each(listed, :grouped(Groups.of(listed, 2)))) == 0xffff_ffee
}

test "a sequence's stuck bits are those that its hashes agree on" (size: u8, step: u32) {
  sample = Sample.sequence(Int(size) + 1, step)
  expect bits_of(sample) == plain_stuck_bits(hashes_of(sample))
}

test "a long sequence frees a bit with the first hash that sets it" {
  expect bits_of(:sequence(1 << 31, 1)) == 0x8000_0000
  expect bits_of(:sequence((1 << 31) + 1, 1)) == 0
  expect bits_of(:sequence(Int.max_value(), 0xffff_fff0)) == 0xf
  expect bits_of(:sequence(Int.max_value(), 0)) == 0xffff_ffff
}
