// Works out a sequence's loads by arithmetic, in a time that doesn't depend on its size.
part proofs/progression

import ./cycles { Cycle, period_of }
import ./model { even_tally, load, loads, tally }
import ./reduce { BucketCount, Method, hash_space }
import ./totals { Totals }

// A sequence whose hashes rise until its lap ends. Its terms are its distinct hashes: 0, rise,
// 2 * rise and so on. `rise` is the step, but is 2^32 for a step of 0, so that it can be divided
// by.
pub type Progression { pub readonly cycle: Cycle, rise: Int } where 1 <= rise <= hash_space
  claim @rise % hash_space == @cycle.step, (@cycle.distinct() - 1) * @rise < hash_space

// Returns none if the sequence wraps around to land between its earlier hashes.
pub fn Progression.of_cycle(cycle: Cycle) -> Progression? {
  claim if result is some(found) { found.cycle == cycle }

  rise = if cycle.step == 0 { hash_space } else { Int(cycle.step) }
  if cycle.distinct() > hash_space.ceil_div(rise) { return none }
  Progression { cycle, rise }
}

fn Progression.terms(self) -> Int { @cycle.distinct() }

pub fn Progression.totals(self, method: Method, count: BucketCount) -> Totals {
  require method is not :mask
  claim result.tally() == tally(loads(method, @cycle.hashes(), count))

  proof is_the_sequence(self)
  if method is :modulo {
    proof modulo_deals_in_turn(self, count, period_of(@rise, count))
    @in_turn(period_of(@rise, count))
  } else if @rise >= hash_space.ceil_div(count) {
    proof wide_steps_deal_in_turn(self, count)
    @in_turn(@terms())  // A step is at least a bucket wide, so each term has a bucket to itself.
  } else {
    @in_runs(count)
  }
}

// The terms are dealt out to this many buckets in turn, so the earlier ones may get more.
fn Progression.in_turn(self, buckets: Int) -> Totals {
  proved require buckets >= 1
  claim result.tally() == tally(@dealt(buckets))

  (more_terms, more_extra) = (@terms() % buckets, @cycle.extra % buckets)
  edges = [0, min(more_terms, more_extra), max(more_terms, more_extra), buckets]
  var totals = Totals {}
  for i in 0..3 {
    // Between two edges, every bucket has the same load.
    invariant totals.tally() == tally(@dealt(buckets)[..edges[i]])

    terms = @terms() / buckets + Int(edges[i] < more_terms)
    extra = @cycle.extra / buckets + Int(edges[i] < more_extra)
    proof {
      model.tally_is_even(@dealt(buckets), edges[i], edges[i + 1], @cycle.laps * terms + extra)
      model.tally_splits(@dealt(buckets), 0, edges[i], edges[i + 1])
    }

    totals.add(@cycle.laps * terms + extra, edges[i + 1] - edges[i])
  }

  totals
}

// Multiply-shift gives each bucket a run of terms. Only the buckets where the extra terms end and
// where all the terms end are special.
fn Progression.in_runs(self, count: BucketCount) -> Totals {
  claim result.tally() == tally(loads(:multiply_shift, @hashes(), count))

  middle = Int(Method.multiply_shift.bucket(u32(min(@cycle.extra, @terms() - 1) * @rise), count))
  last = Int(Method.multiply_shift.bucket(u32((@terms() - 1) * @rise), count))
  proof runs_have_five_parts(self, count, middle, last)
  var totals = @whole_runs(0, middle, @cycle.laps + Int(@cycle.extra > 0), count)
  totals.add(@load(middle, count))
  if last > middle {
    totals.merge(@whole_runs(middle + 1, last, @cycle.laps, count))
    totals.add(@load(last, count))
  }

  totals
}

// Whole runs differ in length by at most one, so their sum says how many are the longer kind.
fn Progression.whole_runs(self, start: Int, end: Int, repeats: Int, count: BucketCount) -> Totals {
  spec all = loads(:multiply_shift, @hashes(), count)
  proved require 0 <= start <= end <= count, repeats >= 1
  proved require @are_whole_runs(start, end, repeats, count)
  claim result.tally() == tally(all[start..end])

  var totals = Totals {}
  if start == end { return totals }
  terms = @terms_before(end, count) - @terms_before(start, count)
  (shorter, longer_runs) = (terms / (end - start), terms % (end - start))
  proof runs_by_their_sum(self, count, start, end, repeats, shorter, longer_runs)
  totals.add(repeats * shorter, end - start - longer_runs)
  if longer_runs > 0 { totals.add(repeats * (shorter + 1), longer_runs) }
  totals
}

fn Progression.load(self, bucket: Int, count: BucketCount) -> Int {
  proved require 0 <= bucket < count
  claim result == load(:multiply_shift, @hashes(), count, bucket)

  proof load_is_a_run(self, count, bucket)
  (start, end) = (@terms_before(bucket, count), @terms_before(bucket + 1, count))
  @cycle.laps * (end - start) + (min(end, @cycle.extra) - min(start, @cycle.extra))
}

// How many terms multiply-shift puts in the buckets before this one.
fn Progression.terms_before(self, bucket: Int, count: BucketCount) -> Int {
  proved require bucket >= 0
  claim result == min(@terms(), @run_start(bucket, count))

  width = i128(@rise) * count
  min(@terms(), Int((i128(bucket) * hash_space + width - 1) / width))
}
