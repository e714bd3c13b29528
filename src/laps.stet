// Finds the loads of a sequence of any length from one look at each of its distinct hashes, and
// with no table. Those are all the multiples of a power of two, which every lap visits in the same
// order. So each occurs once for every whole lap, and once more if the last, short lap reaches it.
part proofs/laps

import parallel
import ./model { load, loads, tally }
import ./progression
import ./reduce { BucketCount, Method, hash_space }
import ./samples { SampleSize, sequence_hashes, share }
import ./strides
import ./totals { Totals }

// The distinct hashes are `terms` multiples of `gap`. Multiplying one by `inverse` gives its turn
// within a lap, times `gap`.
pub type Laps {
  pub readonly size: SampleSize,
  pub readonly step: u32,
  gap: u32,
  terms: BucketCount,
  inverse: u32,
} where gap >= 1, step *% inverse == gap
  claim @terms * @gap == hash_space, @step % @gap == 0

pub fn Laps.of_sequence(size: SampleSize, step: u32) -> Laps {
  require step > 0
  claim result.size == size, result.step == step

  gap = u32(hash_space.gcd(step))
  Laps { size, step, gap, terms: hash_space / gap, inverse: inverse_of(step / gap) }
}

// Newton's method. An odd number is its own inverse in its last 3 bits, and each round doubles
// that.
fn inverse_of(odd: u32) -> u32 {
  var inverse = odd
  for _ in 0..4 { inverse = inverse *% (2 -% odd *% inverse) }
  inverse
}

pub fn Laps.totals(self, method: Method, count: BucketCount, workers: Int) -> Totals {
  require method is not :mask, workers >= 1
  claim result.tally() == tally(loads(method, sequence_hashes(@size, @step), count))

  piles = @pile_count(method, count)
  parts = parallel.filled_by(workers, worker => {
    @part_totals(method, piles, share(piles, worker, workers), share(piles, worker + 1, workers))
  })

  spec all = @pile_loads(method, piles)
  var totals = Totals {}
  for i, part in parts {
    invariant totals.tally() == tally(all[..i * piles / workers])

    proof model.tally_splits(all, 0, i * piles / workers, (i + 1) * piles / workers)
    totals.merge(part)
  }

  proof piles_give_the_tally(self, method, count, piles)
  totals
}

// A pile is the terms that share a bucket.
fn Laps.pile_count(self, method: Method, count: BucketCount) -> BucketCount {
  min(@terms, if method is :modulo { count / count.gcd(@gap) } else { count })
}

// Modulo deals the terms to the piles in turn, and multiply-shift gives each pile a run of them.
// Either way, a pile's terms are evenly spaced, and two piles' lengths differ by at most one.
fn Laps.part_totals(self, method: Method, piles: BucketCount, start: Int, end: Int) -> Totals {
  spec all = @pile_loads(method, piles)
  require 0 <= start <= end <= piles <= @terms
  claim result.tally() == tally(all[start..end])

  is_dealt = method is :modulo
  (whole_laps, last_lap) = (@size / @terms, u32(@size % @terms * @gap))
  (shortest, stride) = (@terms / piles, if is_dealt { piles } else { 1 })
  var first = if is_dealt { start } else { Int((i128(start) * @terms + piles - 1) / piles) }
  var totals = Totals {}
  for pile in start..end {
    invariant first == @first_term(method, piles, pile), totals.tally() == tally(all[start..pile])

    // Dividing for each pile would take several times as long.
    is_longer = if is_dealt {
      first + shortest * piles < @terms
    } else {
      i128(first + shortest) * piles < i128(pile + 1) * @terms
    }

    length = shortest + Int(is_longer)
    proof {
      pile_has_a_share(self, method, piles, pile)
      places_give_the_load(self, first, stride, length)
    }

    totals.add(
      whole_laps * length + strides.count_below(last_lap, @place(first), @place(stride), length)
    )
    first += if is_dealt { 1 } else { length }
  }

  totals
}

// A term's turn within a lap, times `gap`.
inline fn Laps.place(self, term: Int) -> u32 {
  claim if term >= 0 { result == @place_of(term) }

  u32.wrap(term) *% @gap *% @inverse
}
