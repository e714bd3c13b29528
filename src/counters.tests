import sim
import ./plain { plain_totals }

fn counted(method: Method, hashes: [u32], count: Int) -> Counters {
  var counters = Counters.new(count)
  for block in hashes.chunks(100) {
    counters.count(block.map(hash => method.bucket(hash, count)))
  }

  counters
}

// Some hashes come in runs, which may be long enough to take a load past its byte.
fn with_hot_keys(hashes: [u32]) -> List<u32> {
  hashes.flat_map(hash => List.filled(sim.one_of([1, 1, 1, 1, 130, 255, 256, 520]), hash))
}

test "counting matches a plain count" (method: Method, hashes: List<u32>) {
  count = sim.one_of([1, 2, 3, page_size - 1, page_size, 2 * page_size + 1])
  sample = with_hot_keys(hashes.first_items(20))
  expect counted(method, sample, count).totals() == plain_totals(method, sample, count)
}

test "a block of two neighboring buckets is split between them" {
  expect split_of_neighbors([6, 7, 7]) == (6, 2) and split_of_neighbors([8, 7, 7]) == (7, 1)
  expect split_of_neighbors([7, 7]) == (7, 0) and split_of_neighbors([6, 6]) == (6, 0)
  expect split_of_neighbors([7, 7, 7, 8, 6]) is none and split_of_neighbors([]) is none
}

test "folding finer tables matches counting afresh" (first: List<u32>, second: List<u32>) {
  method = each(Method.modulo, Method.multiply_shift)
  count = sim.one_of([1, 3, 100, page_size, page_size + 7])
  var counters = Counters.new(count), all_hashes = List<u32>()
  for hashes in [first, second, first] {
    sample = with_hot_keys(hashes.first_items(8))
    counters.fold_in_table(method, counted(method, sample, count * sim.one_of([1, 2, 7])))
    all_hashes.extend(sample)
  }

  expect counters.totals() == plain_totals(method, all_hashes, count)
}

test "a full page of the largest bytes is summed exactly" {
  var expected = Totals {}
  expected.add(255, page_size)
  expect Loads { low: List.filled(page_size, u8(255)), high: [] }.totals() == expected
}
