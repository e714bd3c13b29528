test "buckets worked by hand" {
  expect Method.modulo.bucket(1234, 1000) == 234
  expect Method.mask.bucket(0x1234, 256) == 0x34
  expect Method.multiply_shift.bucket(0x1234_5678, 256) == 0x12

  // A third of the way through the hashes, the second of three buckets starts.
  expect Method.multiply_shift.bucket(0x5555_5555, 3) == 0
  expect Method.multiply_shift.bucket(0x5555_5556, 3) == 1
  expect Method.multiply_shift.bucket(0xffff_ffff, hash_space - 1) == 0xffff_fffe
}

test "the smallest and the largest count" (method: Method, hash: u32) {
  expect method.bucket(hash, 1) == 0
  expect method.bucket(hash, hash_space) == hash
}

test "a mask is only compared for a power of two" {
  expect methods_for(each(1, 2, 1024, hash_space)) == [:modulo, :multiply_shift, :mask]
  expect methods_for(each(3, 1000, hash_space - 1)) == [:modulo, :multiply_shift]
}
