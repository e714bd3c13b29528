// Works out a sequence's loads by arithmetic, in a time that doesn't depend on its size.
import ./reduce { BucketCount, Method, hash_space }
import ./samples { SampleSize }
import ./totals { Totals }

// The hashes 0, step, 2 * step and so on, of which there are `terms`, all below 2^32. Each occurs
// `laps` times, and the first `extra` of them once more.
pub type Progression { step: Int, terms: Int, laps: Int, extra: Int }
  where step >= 1, 0 <= extra < terms, laps >= 1

// Returns none if the sequence wraps around to land between its earlier hashes.
pub fn Progression.of_sequence(size: SampleSize, step: u32) -> Progression? {
  gap = if step == 0 { hash_space } else { Int(step) }
  terms = min(size, hash_space.ceil_div(gap))
  if size > terms and hash_space % gap != 0 { return none }
  Progression { step: gap, terms, laps: size / terms, extra: size % terms }
}

pub fn Progression.totals(self, method: Method, count: BucketCount) -> Totals {
  require method is not :mask

  if method is :modulo {
    @in_turn(count / count.gcd(@step))
  } else if @step >= hash_space.ceil_div(count) {
    @in_turn(@terms)  // A step is at least a bucket wide, so each term has a bucket to itself.
  } else {
    @in_runs(count)
  }
}

// The terms are dealt out to this many buckets in turn, so the earlier ones may get more.
fn Progression.in_turn(self, buckets: Int) -> Totals {
  (more_terms, more_extra) = (@terms % buckets, @extra % buckets)
  edges = [0, min(more_terms, more_extra), max(more_terms, more_extra), buckets]
  var totals = Totals {}
  for i in 0..3 {
    terms = @terms / buckets + Int(edges[i] < more_terms)
    extra = @extra / buckets + Int(edges[i] < more_extra)
    totals.add(@laps * terms + extra, edges[i + 1] - edges[i])
  }

  totals
}

// Multiply-shift gives each bucket a run of terms. Only the buckets where the extra terms end and
// where all the terms end are special.
fn Progression.in_runs(self, count: BucketCount) -> Totals {
  middle = Int(Method.multiply_shift.bucket(u32(@extra * @step), count))
  last = Int(Method.multiply_shift.bucket(u32((@terms - 1) * @step), count))
  var totals = @whole_runs(0, middle, @laps + Int(@extra > 0), count)
  totals.add(@load(middle, count))
  if last > middle {
    totals.merge(@whole_runs(middle + 1, last, @laps, count))
    totals.add(@load(last, count))
  }

  totals
}

// Whole runs differ in length by at most one, so their sum says how many are the longer kind.
fn Progression.whole_runs(self, start: Int, end: Int, repeats: Int, count: BucketCount) -> Totals {
  var totals = Totals {}
  if start == end { return totals }
  terms = @terms_before(end, count) - @terms_before(start, count)
  (shorter, longer_runs) = (terms / (end - start), terms % (end - start))
  totals.add(repeats * shorter, end - start - longer_runs)
  if longer_runs > 0 { totals.add(repeats * (shorter + 1), longer_runs) }
  totals
}

fn Progression.load(self, bucket: Int, count: BucketCount) -> Int {
  (start, end) = (@terms_before(bucket, count), @terms_before(bucket + 1, count))
  @laps * (end - start) + (min(end, @extra) - min(start, @extra))
}

// How many terms multiply-shift puts in the buckets before this one.
fn Progression.terms_before(self, bucket: Int, count: BucketCount) -> Int {
  width = i128(@step) * count
  min(@terms, Int((i128(bucket) * hash_space + width - 1) / width))
}
