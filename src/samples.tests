import ./plain { hashes_of }

test "each hash is visited once, wherever the last block ends" {
  size = each(1, block_size - 1, block_size, block_size + 1, 3 * block_size + 5)
  hashes = List.filled_by(size, i => u32(3 * i))
  expect hashes_of(:listed(hashes)) == hashes
  expect hashes_of(:sequence(size, 3)) == hashes
}

test "a sequence wraps around at 2^32" {
  expect hashes_of(:sequence(4, 0x6000_0000)) == [0, 0x6000_0000, 0xc000_0000, 0x2000_0000]
}

test "a seed repeats its hashes, and another seed gives others" {
  expect hashes_of(:random(5, 1)) == hashes_of(:random(9, 1))[..5]
  expect not Set.of(hashes_of(:random(99, 1))).has_any(Set.of(hashes_of(:random(99, 2))))
}

test "each bit of a random hash is set about half the time" {
  hashes = hashes_of(:random(10_000, 1))
  for bit in 0..32 {
    expect 4800 <= hashes.count(hash => (hash >> bit) & 1 == 1) <= 5200
  }
}

test "an excerpt is one block, drawn evenly from a sample of any size" {
  expect Sample.sequence(10 * block_size, 1).excerpt() == hashes_of(:sequence(block_size, 10))
  expect Sample.listed([5, 6]).excerpt()
    == List.filled(block_size / 2, u32(5)) + List.filled(block_size / 2, u32(6))
  expect Sample.random(Int.max_value(), 1).excerpt().size == block_size
}

test "a block of random hashes is the library's streams' first numbers" (seed: u64, start: Size) {
  var block = [u32(0); 37]
  fill_random(seed, start, edit block)
  for i, hash in block {
    expect hash == Sample.random(Int.max_value(), seed).hash_at(start + i)
  }
}

test "the parts of a sample make up the whole" {
  size = each(1, 2, 2 * block_size + 5)
  sample = each(
    Sample.random(size, 7),
    Sample.sequence(size, 0x6000_0001),
    Sample.listed(List.filled_by(size, i => u32(i))),
  )
  expect hashes_of(sample, 3) == List.filled_by(size, i => sample.hash_at(i))
}
