// How evenly a method fills the buckets. A bucket's load is the number of hashes that land in it.
// This is the plain count, which says what the quicker ways in survey.stet have to report. Real
// runs use it too, for a table with far more buckets than hashes (plan.stet).
part proofs/spread

import big { Integer }
import sorted/numbers
import ./batch
import ./model { Tally, even_tally, load, loads, occurrences, tally }
import ./reduce { BucketCount, Method }
import ./root { Root }
import ./samples { Cursor, Sample, block_size }

pub data Spread { min_load: Int, max_load: Int, empty_buckets: Int, sum_of_squares: i128 }

// Whether these are the least and the greatest of the loads, the number that are zero, and the sum
// of their squares.
pub spec fn Spread.describes(self, loads: [Int]) -> Bool {
  opaque
  loads.has(@min_load)
    and loads.has(@max_load)
    and (every load in loads { @min_load <= load <= @max_load })
    and @empty_buckets == loads.count(load => load == 0)
    and @sum_of_squares == loads.sum(load => load * load)
}

// Whether the figures are those of this tally, once the empty buckets are put back.
pub spec fn Spread.shows(self, tally: Tally, count: Int) -> Bool {
  @empty_buckets == count - tally.used_buckets
    and @min_load == (if @empty_buckets > 0 { 0 } else { tally.min_load })
    and @max_load == tally.max_load
    and @sum_of_squares == tally.sum_of_squares
}

pub fn mean_load(sample: Sample, count: BucketCount) -> Root {
  Root { square: Integer.from_int(sample.size()).mul_int(sample.size()), divisor: count }
}

// The deviation to expect if each hash chose its bucket at random.
pub fn random_deviation(sample: Sample, count: BucketCount) -> Root {
  Root { square: Integer.from_int(sample.size()).mul_int(count - 1), divisor: count }
}

// The standard deviation of the loads, over all the buckets.
pub fn Spread.deviation(self, sample: Sample, count: BucketCount) -> Root {
  squares = Integer.from_i128(@sum_of_squares).mul_int(count)
  Root { square: squares.sub(mean_load(sample, count).square), divisor: count }
}

pub fn measure(method: Method, sample: Sample, count: BucketCount) -> Spread {
  spec all = loads(method, sample.hashes(), count)
  claim result.describes(all)

  var summary = Summary {}
  summary.add_sorted(sorted_buckets(method, sample, count), proof_only(all))
  spread = summary.finish(count)
  proof tally_gives_the_spread(spread, all)

  spread
}

// Each hash's bucket, in order.
fn sorted_buckets(method: Method, sample: Sample, count: BucketCount) -> List<u32> {
  claim are_sorted_buckets(result, loads(method, sample.hashes(), count))

  var all = List<u32>(), cursor = sample.start_part(0, 1), buckets = [u32(0); block_size]
  all.reserve(sample.size())
  loop {
    invariant every bucket in all { bucket < count }
    invariant every bucket in 0..count {
      occurrences(all, bucket) + load(method, sample.unread(cursor), count, bucket)
        == load(method, sample.hashes(), count, bucket)
    }

    size = reduce_next(method, sample, count, edit cursor, edit buckets)
    if size == 0 { break }
    all.extend(buckets[..size])
  }

  numbers.sort_u32s(edit all)
  all
}

// Puts the next hashes' buckets at the start of `buckets`, and returns how many.
fn reduce_next(
  method: Method,
  sample: Sample,
  count: BucketCount,
  edit cursor: Cursor,
  edit buckets: [u32; block_size],
) -> Size {
  claim result <= block_size and every bucket in buckets[..result] { bucket < count }
  claim result > 0 or sample.unread(cursor) == []
  claim every bucket in 0..count {
    load(method, sample.unread(old cursor), count, bucket)
      == occurrences(buckets[..result], bucket) + load(method, sample.unread(cursor), count, bucket)
  }

  var block = [u32(0); block_size]
  size = sample.read(edit cursor, edit block)
  batch.reduce_by_eights(method, block[..size], count, edit buckets[..size])
  size
}

// Running totals over the buckets that aren't empty.
type Summary {
  used_buckets: Int = 0,
  min_load: Int = Int.max_value(),
  max_load: Int = 0,
  sum_of_squares: i128 = 0,
}

spec fn Summary.agrees_with(self, tally: Tally) -> Bool {
  @used_buckets == tally.used_buckets
    and @min_load == tally.min_load
    and @max_load == tally.max_load
    and @sum_of_squares == tally.sum_of_squares
}

// A bucket's load is the length of its run.
fn Summary.add_sorted(edit self, buckets: [u32], all: ProofOnly<List<Int>>) {
  proved require @agrees_with(Tally {}), are_sorted_buckets(buckets, all)
  claim @agrees_with(tally(all))

  proof run_is_a_load(buckets, all, 0, 0)
  var run_start = 0
  for at, bucket in buckets {
    invariant is_run(buckets, run_start, at),
      @agrees_with(tally(all[..bucket_at(buckets, all, run_start)]))

    if at + 1 == buckets.size or buckets[at + 1] != bucket {
      proof run_is_a_load(buckets, all, run_start, at + 1)
      @add(at + 1 - run_start)
      run_start = at + 1
    }
  }
}

fn Summary.add(edit self, load: Int) {
  @used_buckets += 1
  @min_load = min(@min_load, load)
  @max_load = max(@max_load, load)
  @sum_of_squares += i128(load) * load
}

// Accounts for the empty buckets all at once, since there may be billions of them.
fn Summary.finish(self, count: BucketCount) -> Spread {
  empty_buckets = count - @used_buckets
  Spread {
    min_load: if empty_buckets > 0 { 0 } else { @min_load },
    max_load: @max_load,
    empty_buckets,
    sum_of_squares: @sum_of_squares,
  }
}
