// Exact totals over the buckets' loads. They don't depend on the order in which loads are added.
import ./model { Tally, even_tally }
import ./reduce { BucketCount }
import ./spread { Spread }

// Empty buckets are left out, since there may be billions of them.
pub data Totals {
  hashes: Int = 0,
  used_buckets: Int = 0,
  min_load: Int = Int.max_value(),
  max_load: Int = 0,
  sum_of_squares: i128 = 0,
}

pub spec fn Totals.tally(self) -> Tally {
  Tally {
    hashes: @hashes,
    used_buckets: @used_buckets,
    min_load: @min_load,
    max_load: @max_load,
    sum_of_squares: @sum_of_squares,
  }
}

// Adds this many buckets, which each have this load.
pub inline fn Totals.add(edit self, load: Int, buckets: Int = 1) {
  claim if old @max_load >= 0 {
    @tally() == (old self).tally().plus(even_tally(load, buckets))
  }

  if load == 0 or buckets == 0 { return }
  @merge(Totals {
    hashes: load * buckets,
    used_buckets: buckets,
    min_load: load,
    max_load: load,
    sum_of_squares: i128(load * buckets) * load,
  })
}

pub inline fn Totals.merge(edit self, other: Totals) {
  claim @tally() == (old self).tally().plus(other.tally())

  @hashes += other.hashes
  @used_buckets += other.used_buckets
  @min_load = min(@min_load, other.min_load)
  @max_load = max(@max_load, other.max_load)
  @sum_of_squares += other.sum_of_squares
}

pub fn Totals.spread(self, count: BucketCount) -> Spread {
  claim result.shows(@tally(), count)

  empty_buckets = count - @used_buckets
  Spread {
    min_load: if empty_buckets > 0 { 0 } else { @min_load },
    max_load: @max_load,
    empty_buckets,
    sum_of_squares: @sum_of_squares,
  }
}
