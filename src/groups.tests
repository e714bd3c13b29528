import ./plain { hashes_from, hashes_of }

fn Groups.list_group(self, group: Int) -> List<u32> {
  hashes_from(:grouped(self), @start_group(group))
}

test "a group has its own hashes, wherever its last chunk ends" {
  size = each(1, chunk_size - 1, chunk_size, block_size, block_size + chunk_size + 1)
  var hashes = List<u32>()
  for i in 0..size { hashes.extend([u32(i), u32.max_value() - u32(i * 401)]) }
  groups = Groups.of(:listed(hashes), each(1, 2))
  expect groups.list_group(0) == hashes.filter(hash => hash < group_width)
  expect groups.list_group(group_count - 1) == hashes.filter(hash => hash >= group_width)
  expect groups.list_group(1).is_empty()
}

test "the parts of the groups make up the sample" {
  sample = Sample.random(3000, 1)
  expect hashes_of(:grouped(Groups.of(sample, 2)), 3).sorted() == hashes_of(sample).sorted()
}

test "a grouper takes more hashes than it expected, and picks some from across them" {
  hashes = List.filled_by(1000, i => u32(i))
  var grouper = Grouper.new(400, 64)
  for block in hashes.chunks(each(7, 400, 1000)) { grouper.add(block) }
  groups = Groups.join([Grouper.new(0, 64), grouper])
  expect groups.list_group(0) == hashes and groups.picks == hashes.filter(hash => hash % 64 == 0)
  expect Sample.grouped(groups).excerpt().is_sorted()
  expect Set.of(Sample.grouped(groups).excerpt()) == Set.of(groups.picks)
}
