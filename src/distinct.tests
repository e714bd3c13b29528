import ./groups { Groups }
import ./plain

fn expect_each_once(found: Sample, sample: Sample) {
  expect plain.hashes_of(found).sorted() == Set.of(plain.hashes_of(sample)).keys().sorted()
}

test "a list keeps each hash once" (hashes: samples.Hashes) {
  sample = Sample.listed(hashes + hashes.reversed())
  expect_each_once(hashes_of(sample), sample)
}

test "repeats are dropped across blocks, and across workers' groups" {
  listed = Sample.listed(plain.hashes_of(:random(3000, 1)) + plain.hashes_of(:random(5000, 1)))
  expect_each_once(hashes_of(each(listed, :grouped(Groups.of(listed, 2)))), listed)
}

test "marking keeps each hash once, at the ends of words and of the whole range too" {
  edges: List<u32> = [0, 1, 31, 32, 63, 64, 65, 0xffff_ffc0, 0xffff_ffff]
  hashes = edges + plain.hashes_of(:random(3000, 1))
  listed = Sample.listed(hashes + hashes.reversed())
  expect_each_once(by_marking(each(listed, :grouped(Groups.of(listed, 2)))), listed)
}

test "a sequence keeps each hash once" (size: u8, factor: u32) {
  sample = Sample.sequence(Int(size) + 1, factor <<% each(0, 25, 28, 31))
  expect_each_once(hashes_of(sample), sample)
}

test "the longest sequence is cut where it starts to repeat" {
  (step, size) = each((0, 1), (1, 1 << 32), (6, 1 << 31), (3 << 20, 4096), (0xffff_ffff, 1 << 32))
  expect hashes_of(:sequence(Int.max_value(), u32(step))).size() == size
}
