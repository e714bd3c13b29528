// Finds the loads of a sequence of any length from one look at each of its distinct hashes, and
// with no table. Those are all the multiples of a power of two, which every lap visits in the same
// order. So each occurs once for every whole lap, and once more if the last, short lap reaches it.
part proofs/laps

import parallel
import ./cycles { Cycle, period_of }
import ./model { load, loads, tally }
import ./reduce { BucketCount, Method, hash_space }
import ./samples { sequence_hashes, share }
import ./strides
import ./totals { Totals }

// A lap's hashes are numbered from the lowest, so a term is a hash divided by the gap. Multiplying
// a hash by `inverse` gives its turn within a lap, times the gap.
pub type Laps { pub readonly cycle: Cycle, inverse: u32 } where cycle.step *% inverse == cycle.gap

pub fn Laps.new(cycle: Cycle) -> Laps {
  require cycle.step > 0
  claim result.cycle == cycle

  Laps { cycle, inverse: inverse_of(cycle.step / u32(cycle.gap)) }
}

// Newton's method. An odd number is its own inverse in its last 3 bits, and each round doubles
// that.
fn inverse_of(odd: u32) -> u32 {
  var inverse = odd
  for _ in 0..4 { inverse = inverse *% (2 -% odd *% inverse) }
  inverse
}

pub fn Laps.totals(self, method: Method, count: BucketCount, workers: Int) -> Totals {
  require method is not :mask, workers >= 1
  claim result.tally() == tally(loads(method, @cycle.hashes(), count))

  piles = @pile_count(method, count)
  parts = parallel.filled_by(workers, worker => {
    @part_totals(method, piles, share(piles, worker, workers), share(piles, worker + 1, workers))
  })

  spec all = @pile_loads(method, piles)
  var totals = Totals {}
  for i, part in parts {
    invariant totals.tally() == tally(all[..i * piles / workers])

    proof model.tally_splits(all, 0, i * piles / workers, (i + 1) * piles / workers)
    totals.merge(part)
  }

  proof piles_give_the_tally(self, method, count, piles)
  totals
}

// A pile is the terms that share a bucket.
fn Laps.pile_count(self, method: Method, count: BucketCount) -> BucketCount {
  min(@cycle.period, if method is :modulo { period_of(@cycle.gap, count) } else { count })
}

// Modulo deals the terms to the piles in turn, and multiply-shift gives each pile a run of them.
// Either way, a pile's terms are evenly spaced, and two piles' lengths differ by at most one.
fn Laps.part_totals(self, method: Method, piles: BucketCount, start: Int, end: Int) -> Totals {
  spec all = @pile_loads(method, piles)
  require 0 <= start <= end <= piles <= @cycle.period
  claim result.tally() == tally(all[start..end])

  is_dealt = method is :modulo
  last_lap = u32(@cycle.extra * @cycle.gap)
  (shortest, stride) = (@cycle.period / piles, if is_dealt { piles } else { 1 })
  var first = if is_dealt { start } else { Int((i128(start) * @cycle.period + piles - 1) / piles) }
  var totals = Totals {}
  for pile in start..end {
    invariant first == @first_term(method, piles, pile), totals.tally() == tally(all[start..pile])

    // Dividing for each pile would take several times as long.
    is_longer = if is_dealt {
      first + shortest * piles < @cycle.period
    } else {
      i128(first + shortest) * piles < i128(pile + 1) * @cycle.period
    }

    length = shortest + Int(is_longer)
    proof {
      pile_has_a_share(self, method, piles, pile)
      places_give_the_load(self, first, stride, length)
    }

    totals.add(
      @cycle.laps * length + strides.count_below(last_lap, @place(first), @place(stride), length)
    )
    first += if is_dealt { 1 } else { length }
  }

  totals
}

// A term's turn within a lap, times `gap`.
inline fn Laps.place(self, term: Int) -> u32 {
  claim if term >= 0 { result == @place_of(term) }

  u32.wrap(term) *% u32(@cycle.gap) *% @inverse
}
