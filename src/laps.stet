// Finds the loads of a sequence of any length from one look at each of its distinct hashes, and
// with no table. Those are all the multiples of a power of two, which every lap visits in the same
// order. So each occurs once for every whole lap, and once more if the last, short lap reaches it.
part proofs/laps

import parallel
import ./cycles { Cycle, period_of }
import ./model { load, loads, tally }
import ./reduce { BucketCount, Method, hash_space }
import ./samples { sequence_hashes, share }
import ./strides
import ./totals { Totals }

// A lap's hashes are numbered from the lowest, so a term is a hash divided by the gap. Multiplying
// a hash by `inverse` gives its place, and the last, short lap reaches the places below `last_lap`.
pub type Laps { pub readonly cycle: Cycle, inverse: u32, last_lap: u32 }
  where cycle.step *% inverse == cycle.gap
  claim @last_lap == @cycle.extra * @cycle.gap

pub fn Laps.new(cycle: Cycle) -> Laps {
  require cycle.step > 0
  claim result.cycle == cycle

  Laps {
    cycle,
    inverse: inverse_of(cycle.step / u32(cycle.gap)),
    last_lap: u32(cycle.extra * cycle.gap),
  }
}

// Newton's method. An odd number is its own inverse in its last 3 bits, and each round doubles
// that.
fn inverse_of(odd: u32) -> u32 {
  var inverse = odd
  for _ in 0..4 { inverse = inverse *% (2 -% odd *% inverse) }
  inverse
}

pub fn Laps.totals(self, method: Method, count: BucketCount, workers: Int) -> Totals {
  require method is not :mask, workers >= 1
  claim result.tally() == tally(loads(method, @cycle.hashes(), count))

  chains = @chain_count(method, count)
  parts = parallel.filled_by(workers, worker => {
    (start, end) = (share(chains, worker, workers), share(chains, worker + 1, workers))
    if method is :modulo { @in_turn(chains, start, end) } else { @in_runs(chains, start, end) }
  })

  spec all = @chain_loads(method, chains)
  var totals = Totals {}
  for i, part in parts {
    invariant totals.tally() == tally(all[..i * chains / workers])

    proof model.tally_splits(all, 0, i * chains / workers, (i + 1) * chains / workers)
    totals.merge(part)
  }

  proof chains_give_the_tally(self, method, count, chains)
  totals
}

// A chain is the terms that share a bucket. Under either method they're evenly spaced, and two
// chains' lengths differ by at most one.
fn Laps.chain_count(self, method: Method, count: BucketCount) -> BucketCount {
  min(@cycle.period, if method is :modulo { period_of(@cycle.gap, count) } else { count })
}

// Modulo deals the terms to the chains in turn.
fn Laps.in_turn(self, chains: BucketCount, start: Int, end: Int) -> Totals {
  spec all = @chain_loads(:modulo, chains)
  require 0 <= start <= end <= chains <= @cycle.period
  claim result.tally() == tally(all[start..end])

  (shortest, longer_chains) = (@cycle.period / chains, @cycle.period % chains)
  var totals = Totals {}
  for chain in start..end {
    // The totals are those of the chains so far.
    invariant totals.tally() == tally(all[start..chain])

    proof chain_has_a_share(self, :modulo, chains, chain)
    totals.add(@load(chain, chains, shortest + Int(chain < longer_chains)))
  }

  totals
}

// Multiply-shift gives each chain a run of neighboring terms.
fn Laps.in_runs(self, chains: BucketCount, start: Int, end: Int) -> Totals {
  spec all = @chain_loads(:multiply_shift, chains)
  require 0 <= start <= end <= chains <= @cycle.period
  claim result.tally() == tally(all[start..end])

  (shortest, longer_chains) = (@cycle.period / chains, @cycle.period % chains)
  var first = Int((i128(start) * @cycle.period + chains - 1) / chains)

  // How far `first` was rounded up, times `chains`. Dividing for each chain would take several
  // times as long.
  var rounding = Int(i128(first) * chains - i128(start) * @cycle.period)
  var totals = Totals {}
  for chain in start..end {
    invariant first == @first_term(:multiply_shift, chains, chain)
    invariant 0 <= rounding < chains, rounding == first * chains - chain * @cycle.period
    invariant totals.tally() == tally(all[start..chain])

    is_longer = rounding < longer_chains
    length = shortest + Int(is_longer)
    proof chain_has_a_share(self, :multiply_shift, chains, chain)
    totals.add(@load(first, 1, length))
    first += length
    rounding += Int(is_longer) * chains - longer_chains
  }

  totals
}

// How many of the sequence's hashes are in the chain.
inline fn Laps.load(self, first: Int, stride: Int, length: Size) -> Int {
  proved require first >= 0, stride >= 0
  claim result == @load_of(Chain { first, stride, length }, @cycle.size)

  proof places_give_the_load(self, first, stride, length)
  @cycle.laps * length + strides.count_below(@last_lap, @place(first), @place(stride), length)
}

// A term's turn within a lap, times the gap.
inline fn Laps.place(self, term: Int) -> u32 {
  claim if term >= 0 { result == @place_of(term) }

  u32.wrap(term) *% u32(@cycle.gap) *% @inverse
}
