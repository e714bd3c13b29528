import ./plain { as_float }

// No claim covers the deviation's formula.
fn deviation_of(loads: [Int]) -> F64 {
  var totals = Totals {}
  for load in loads { totals.add(load) }
  if totals.hashes == 0 { return 0.0 }  // No sample is empty.
  as_float(totals.spread(loads.size).deviation(:random(totals.hashes, 1), loads.size))
}

type SmallLoads = List<u16> where 1 <= it.size <= 50

test "the deviation is the loads' own, empty buckets included" (small: SmallLoads) {
  mean = F64(small.sum(load => Int(load))) / F64(small.size)
  var squared_error = 0.0
  for load in small { squared_error += (F64(load) - mean).powi(2) }
  expected = (squared_error / F64(small.size)).sqrt()

  // Adding the same to every load changes nothing, even where a float can't tell the loads apart.
  for base in [0, 1 << 32, 1 << 57] {
    expect (deviation_of(small.map(load => base + load)) - expected).abs() <= 1e-12 * expected
  }
}
