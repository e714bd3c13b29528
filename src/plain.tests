// The model that the fast ways of counting are compared with, and other helpers for tests.
import ./reduce { BucketCount, Method }
import ./root { Root }
import ./samples { Cursor, Sample, block_size }
import ./totals { Totals }

pub fn plain_totals(method: Method, hashes: [u32], count: BucketCount) -> Totals {
  var by_bucket = Map<u32, Int>()
  for hash in hashes { by_bucket.increment(method.bucket(hash, count)) }
  loads = by_bucket.values()
  Totals {
    hashes: hashes.size,
    used_buckets: loads.size,
    min_load: loads.min() else Int.max_value(),
    max_load: loads.max() else 0,
    sum_of_squares: loads.sum(load => load * load),
  }
}

pub fn plain_stuck_bits(hashes: [u32]) -> u32 {
  var stuck: u32 = 0
  for bit in 0..32 {
    if Set.of(hashes.map(hash => (hash >> bit) & 1)).size == 1 { stuck += u32(1) << bit }
  }

  stuck
}

pub fn hashes_from(sample: Sample, start: Cursor) -> List<u32> {
  var hashes = List<u32>(), cursor = start, block = [u32(0); block_size]
  loop {
    size = sample.read(edit cursor, edit block)
    if size == 0 { return hashes }
    hashes.extend(block[..size])
  }
}

pub fn hashes_of(sample: Sample, parts: Int = 1) -> List<u32> {
  List.filled_by(parts, part => hashes_from(sample, sample.start_part(part, parts))).flatten()
}

pub fn as_float(number: Root) -> F64 {
  (number.square.to_float() else panic("it fits")).sqrt() / F64(number.divisor)
}
