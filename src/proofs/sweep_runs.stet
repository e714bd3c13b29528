// Why the runs take each hash to its own bucket, once.
part of sweep

spec data Layout { method: Method, buckets: BucketCount }

// Where a run puts a hash of its group. That's its bucket, unless it's outside the table.
spec fn Layout.spot(self, run: Run, hash: u32) -> Int {
  opaque
  if @method is :modulo { run.first + hash % group_width } else { @method.bucket(hash, @buckets) }
}

spec fn Layout.fits(self, run: Run) -> Bool {
  opaque
  if not 0 <= run.group < group_count or @method is :mask { return false }
  if @method is :modulo { return run.size == group_width }
  run.first == @method.bucket(u32(run.group * group_width), @buckets)
    and run.first + run.size == @method.bucket(u32((run.group + 1) * group_width - 1), @buckets) + 1
}

spec fn Layout.all_fit(self, runs: [Run]) -> Bool {
  every run in runs { @fits(run) }
}

spec fn is_in_order(runs: [Run]) -> Bool {
  every j in 0..runs.size {
    every i in 0..j { runs[i].first <= runs[j].first }
  }
}

proof fn spot_is_in_the_run(layout: Layout, run: Run, hash: u32) {
  require layout.fits(run)
  claim 0 <= run.group < group_count, 1 <= run.size <= group_width + 1
  claim if hash / group_width == run.group {
    run.first <= layout.spot(run, hash) < run.first + run.size
  }
}

// How many of the runs put this hash in this bucket.
spec fn Layout.takers(self, runs: [Run], hash: u32, bucket: Int) -> Int {
  runs.sum(run => Int(hash / group_width == run.group and @spot(run, hash) == bucket))
}

// Whether the runs put each hash of the first groups in its own bucket once, and in no other.
spec fn Layout.takes_each_once(self, runs: [Run], groups: Int) -> Bool {
  every hash: u32 {
    every bucket in 0..@buckets {
      @takers(runs, hash, bucket)
        == Int(hash / group_width < groups and @method.bucket(hash, @buckets) == bucket)
    }
  }
}

proof fn one_more_group(layout: Layout, earlier: [Run], runs: [Run], group: Int) {
  require 0 <= group < group_count, layout.method is not :mask, layout.buckets >= group_width

  spec first = Int(layout.method.bucket(u32(group * group_width), layout.buckets))
  spec last = Int(layout.method.bucket(u32((group + 1) * group_width - 1), layout.buckets))
  spec size = if layout.method is :modulo { group_width } else { last - first + 1 }
  spec own = Run { group, first, size }
  spec wrapped = Run { group, first: first - layout.buckets, size }
  spec wraps = layout.method is :modulo and first + group_width > layout.buckets

  require layout.all_fit(earlier), layout.takes_each_once(earlier, group)
  require runs == if wraps { earlier + [own] + [wrapped] } else { earlier + [own] }

  claim layout.all_fit(runs), layout.takes_each_once(runs, group + 1)

  prove every hash: u32 {
    every bucket in 0..layout.buckets {
      layout.takers(runs, hash, bucket)
        == Int(hash / group_width <= group and layout.method.bucket(hash, layout.buckets) == bucket)
    }
  } by {
    place_moves_along(group * group_width, hash % group_width, layout.buckets)
    prove layout.takers(runs, hash, bucket)
      == layout.takers(earlier, hash, bucket)
        + Int(hash / group_width == group and layout.spot(own, hash) == bucket)
        + Int(wraps and hash / group_width == group and layout.spot(wrapped, hash) == bucket)
  }
}

// A spot's place in the ring.
spec fn place(spot: Int, ring_size: Int) -> Int {
  opaque

  claim ring_size < 1 or 0 <= result < ring_size

  if ring_size < 1 { 0 } else { spot.floor_mod(ring_size) }
}

proof fn place_moves_along(spot: Int, steps: Int, ring_size: Int) {
  require 0 <= steps <= ring_size, ring_size >= 1

  spec ahead = place(spot, ring_size) + steps
  claim place(spot + steps, ring_size) == if ahead < ring_size { ahead } else { ahead - ring_size }
  claim place(spot, ring_size) == spot.floor_mod(ring_size)
  claim place(spot + steps, ring_size) == (spot + steps).floor_mod(ring_size)
}

spec fn Layout.has_placed(self, run: Run, ring_size: Int, hashes: [u32], places: [u32]) -> Bool {
  if not (@fits(run) and run.size <= ring_size <= 1 << 31) { return true }
  hashes.size <= places.size and every i, hash in hashes {
    if hash / group_width == run.group { places[i] == place(@spot(run, hash), ring_size) }
  }
}

proof fn spot_is_placed(layout: Layout, run: Run, hash: u32, ring_size: Int) {
  spec steps = layout.spot(run, hash) - run.first
  claim if layout.fits(run) and run.size <= ring_size and hash / group_width == run.group {
    0 <= steps < ring_size
      and (if layout.method is :modulo or layout.buckets == 1 << 32 {
        steps == hash - run.group * group_width
      } else {
        layout.method is :multiply_shift
          and steps == Method.multiply_shift.bucket(hash, layout.buckets) - run.first
      })
      and place(layout.spot(run, hash), ring_size)
        == run.first.floor_mod(ring_size)
          + steps
          - if run.first.floor_mod(ring_size) + steps < ring_size { 0 } else { ring_size }
  }
}
