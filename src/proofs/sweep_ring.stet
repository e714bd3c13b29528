// Why a page of the ring has its buckets' whole loads when it's closed.
part of sweep

// All that stays the same during one worker's sweep.
spec data Plan {
  layout: Layout,
  hashes: List<u32>,
  runs: List<Run>,
  start: Int,
  end: Int,
  coarser_size: Int?,
}

spec fn Plan.loads(self) -> [Int] { loads(@layout.method, @hashes, @layout.buckets) }

// How many of these hashes the run puts at this spot.
spec fn Layout.hits(self, run: Run, hashes: [u32], spot: Int) -> Int {
  hashes.count(hash => @spot(run, hash) == spot)
}

// How many hashes the runs put at this spot, each from its own group.
spec fn Layout.load(self, runs: [Run], hashes: [u32], spot: Int) -> Int {
  run = runs.last() else return 0
  @load(runs[..runs.size - 1], hashes, spot) + @hits(run, in_group(hashes, run.group), spot)
}

// Whether the runs are in order, and give the share's buckets their loads.
spec fn Plan.is_sound(self) -> Bool {
  0 <= @start <= @end <= @layout.buckets
    and @start % page_size == 0
    and is_in_order(@runs)
    and @layout.all_fit(@runs)
    and every bucket in @start..@end { @layout.load(@runs, @hashes, bucket) == @loads()[bucket] }
}

proof fn runs_give_the_load(layout: Layout, runs: [Run], hashes: [u32], bucket: Int) {
  require layout.takes_each_once(runs, group_count), 0 <= bucket < layout.buckets
  decreases hashes.size
  claim layout.load(runs, hashes, bucket)
    == model.load(layout.method, hashes, layout.buckets, bucket)

  one_more_hash(layout, runs, hashes, bucket)
  if hashes.size > 0 {
    runs_give_the_load(layout, runs, hashes[..hashes.size - 1], bucket)
  }
}

proof fn one_more_hash(layout: Layout, runs: [Run], hashes: [u32], bucket: Int) {
  decreases runs.size
  claim layout.load(runs, hashes, bucket)
    == if hashes.last() is some(hash) {
      layout.load(runs, hashes[..hashes.size - 1], bucket) + layout.takers(runs, hash, bucket)
    } else {
      0
    }

  if runs.size > 0 { one_more_hash(layout, runs[..runs.size - 1], hashes, bucket) }
}

proof fn run_stays_inside(layout: Layout, run: Run, hashes: [u32], spot: Int) {
  require layout.fits(run)
  claim run.first <= spot < run.first + run.size
    or layout.hits(run, in_group(hashes, run.group), spot) == 0
}

// The runs from `counted` on don't reach the spot, so they add nothing to it.
proof fn others_add_nothing(layout: Layout, runs: [Run], hashes: [u32], counted: Int, spot: Int) {
  require layout.all_fit(runs), 0 <= counted <= runs.size
  require every i in counted..runs.size { not runs[i].first <= spot < runs[i].first + runs[i].size }
  decreases runs.size
  claim layout.load(runs, hashes, spot) == layout.load(runs[..counted], hashes, spot)

  if runs.size > counted {
    others_add_nothing(layout, runs[..runs.size - 1], hashes, counted, spot)
  }
}

spec fn reaching(runs: [Run], start: Int, end: Int) -> [Run] {
  runs.filter(run => run.first < end and run.first + run.size > start)
}

proof fn filtering_keeps_the_loads(plan: Plan, all_runs: [Run]) {
  require is_in_order(all_runs), plan.layout.all_fit(all_runs)
  require plan.layout.takes_each_once(all_runs, group_count)
  require 0 <= plan.start <= plan.end <= plan.layout.buckets, plan.start % page_size == 0
  require plan.runs == reaching(all_runs, plan.start, plan.end)
  claim plan.is_sound()

  prove every bucket in plan.start..plan.end {
    plan.layout.load(plan.runs, plan.hashes, bucket) == plan.loads()[bucket]
  } by {
    runs_give_the_load(plan.layout, all_runs, plan.hashes, bucket)
    filtering_keeps_a_load(plan, all_runs, bucket)
  }
}

proof fn filtering_keeps_a_load(plan: Plan, runs: [Run], bucket: Int) {
  require plan.layout.all_fit(runs), plan.start <= bucket < plan.end
  decreases runs.size
  claim plan.layout.load(reaching(runs, plan.start, plan.end), plan.hashes, bucket)
    == plan.layout.load(runs, plan.hashes, bucket)

  if runs.size > 0 {
    run_stays_inside(plan.layout, runs[runs.size - 1], plan.hashes, bucket)
    filtering_keeps_a_load(plan, runs[..runs.size - 1], bucket)
  }
}

// Whether the ring has the first few runs' hashes, from the spot `open` on, and has room for them.
spec fn Plan.is_open(self, ring: Counters, open: Int, counted: Int) -> Bool {
  0 <= counted <= @runs.size
    and ring.size() >= 1
    and ring.size() % page_size == 0
    and open % page_size == 0
    and (every i in 0..counted { @runs[i].first + @runs[i].size <= open + ring.size() })
    and @is_in_ring(ring, open, counted)
}

spec fn Plan.is_in_ring(self, ring: Counters, open: Int, counted: Int) -> Bool {
  opaque

  require 0 <= counted <= @runs.size

  every spot in open..open + ring.size() {
    ring.load(place(spot, ring.size())) == @layout.load(@runs[..counted], @hashes, spot)
  }
}

proof fn empty_ring_is_open(plan: Plan, ring: Counters, open: Int) {
  require ring.size() >= 1, every at in 0..ring.size() { ring.load(at) == 0 }
  claim plan.is_in_ring(ring, open, 0)
}

spec fn Layout.hits_at(self, run: Run, hashes: [u32], ring_size: Int, at: Int) -> Int {
  hashes.count(hash => place(@spot(run, hash), ring_size) == at)
}

spec fn Layout.has_counted(
  self,
  run: Run,
  hashes: [u32],
  before: Counters,
  after: Counters,
) -> Bool {
  after.size() == before.size() and every at in 0..after.size() {
    after.load(at) == before.load(at) + @hits_at(run, hashes, after.size(), at)
  }
}

proof fn places_give_the_hits(
  layout: Layout,
  run: Run,
  ring_size: Int,
  seen: [u32],
  hashes: [u32],
  places: [u32],
) {
  require places.size == hashes.size
  require every i in 0..hashes.size { places[i] == place(layout.spot(run, hashes[i]), ring_size) }
  decreases hashes.size
  claim every at in 0..ring_size {
    layout.hits_at(run, seen + hashes, ring_size, at)
      == layout.hits_at(run, seen, ring_size, at) + occurrences(places, at)
  }

  if hashes.size > 0 {
    places_give_the_hits(
      layout,
      run,
      ring_size,
      seen,
      hashes[..hashes.size - 1],
      places[..hashes.size - 1],
    )
  }
}

proof fn ring_takes_a_run(plan: Plan, before: Counters, after: Counters, open: Int, counted: Int) {
  require 0 <= counted < plan.runs.size

  spec run = plan.runs[counted]
  spec own = in_group(plan.hashes, run.group)

  require plan.layout.fits(run), open <= run.first, run.first + run.size <= open + before.size()
  require plan.is_open(before, open, counted), plan.layout.has_counted(run, own, before, after)

  claim plan.is_open(after, open, counted + 1)

  size = after.size()
  prove every spot in open..open + size {
    after.load(place(spot, size)) == plan.layout.load(plan.runs[..counted + 1], plan.hashes, spot)
  } by {
    prove every hash in own {
      (place(plan.layout.spot(run, hash), size) == place(spot, size))
        == (plan.layout.spot(run, hash) == spot)
    } by {
      spot_is_in_the_run(plan.layout, run, hash)
      place_moves_along(open, spot - open, size)
      place_moves_along(open, plan.layout.spot(run, hash) - open, size)
    }
  }
}

proof fn pages_stay_whole(first: Int, ring_size: Int) {
  require ring_size >= 1, ring_size % page_size == 0, first % page_size == 0
  claim place(first, ring_size) == first.floor_mod(ring_size)
  claim place(first, ring_size) % page_size == 0
}

spec fn is_cleared(before: Counters, after: Counters, first: Int) -> Bool {
  page = place(first, before.size())
  after.size() == before.size() and every at in 0..after.size() {
    after.load(at) == if page <= at < page + page_size { 0 } else { before.load(at) }
  }
}

proof fn ring_moves_on(plan: Plan, before: Counters, after: Counters, open: Int, counted: Int) {
  require plan.layout.all_fit(plan.runs),
    plan.is_open(before, open, counted),
    is_cleared(before, after, open)
  claim plan.is_open(after, open + page_size, counted)

  size = after.size()
  prove every spot in open + page_size..open + page_size + size {
    after.load(place(spot, size)) == plan.layout.load(plan.runs[..counted], plan.hashes, spot)
  } by {
    if spot < open + size {
      place_moves_along(open, spot - open, size)
    } else {
      place_moves_along(spot - size, size, size)
      place_moves_along(open, spot - size - open, size)
      others_add_nothing(plan.layout, plan.runs[..counted], plan.hashes, 0, spot)
    }
  }
}

spec fn Outcome.coarser_size(self) -> Int? {
  if @coarser is some(table) { Int(table.size()) } else { none }
}

spec fn Outcome.is_fresh(self) -> Bool {
  @totals.tally() == model.Tally {}
    and if @coarser is some(table) {
      every bucket in 0..table.size() { table.load(bucket) == 0 }
    }
}

spec fn Layout.fold(self, coarser: Int) -> Fold {
  Fold { method: @method, finer: @buckets, coarser }
}

// Whether this is the outcome of just the buckets from `start` up to `end`.
spec fn Outcome.covers(
  self,
  layout: Layout,
  coarser_size: Int?,
  all: [Int],
  start: Int,
  end: Int,
) -> Bool {
  0 <= start <= end <= all.size
    and @totals.tally() == tally(all[start..end])
    and @coarser_size() == coarser_size
    and if @coarser is some(table) {
      every bucket in 0..table.size() {
        table.load(bucket) == layout.fold(table.size()).gain(start, all[start..end], bucket)
      }
    }
}

spec fn Outcome.has_added(self, earlier: Outcome, layout: Layout, first: Int, page: [Int]) -> Bool {
  @totals.tally() == earlier.totals.tally().plus(tally(page))
    and @coarser_size() == earlier.coarser_size()
    and if @coarser is some(table) and earlier.coarser is some(before) {
      table.has_gained(before, layout.fold(before.size()), first, page)
    }
}

proof fn adding_covers_more(
  layout: Layout,
  coarser_size: Int?,
  all: [Int],
  earlier: Outcome,
  outcome: Outcome,
  start: Int,
  middle: Int,
  end: Int,
) {
  require earlier.covers(layout, coarser_size, all, start, middle), middle <= end <= all.size
  require outcome.has_added(earlier, layout, middle, all[middle..end])
  claim outcome.covers(layout, coarser_size, all, start, end)

  model.tally_splits(all, start, middle, end)
  if coarser_size is some(size) {
    folding.gain_splits(layout.fold(size), start, all[start..], middle - start, end - start)
  }
}

// Whether the outcome has the share's buckets before `open`.
spec fn Sweep.has_closed(self, plan: Plan, open: Int) -> Bool {
  plan.layout == Layout { method: @method, buckets: @buckets }
    and @start == plan.start
    and @end == plan.end
    and plan.is_closed(@outcome, open)
}

spec fn Plan.is_closed(self, outcome: Outcome, open: Int) -> Bool {
  outcome.covers(@layout, @coarser_size, @loads(), @start, min(@end, max(@start, open)))
}

// The buckets before the first run are empty.
proof fn nothing_is_skipped(plan: Plan, outcome: Outcome, open: Int) {
  require plan.is_sound(), outcome.is_fresh(), outcome.coarser_size() == plan.coarser_size
  require plan.runs.size == 0 or open <= plan.runs[0].first
  claim plan.is_closed(outcome, open)

  end = min(plan.end, max(plan.start, open))
  prove every bucket in plan.start..end { plan.loads()[bucket] == 0 } by {
    others_add_nothing(plan.layout, plan.runs, plan.hashes, 0, bucket)
  }

  model.tally_is_even(plan.loads(), plan.start, end, 0)
  if plan.coarser_size is some(size) {
    folding.zeros_give_nothing(plan.layout.fold(size), plan.start, plan.loads()[plan.start..end])
  }
}

proof fn page_is_complete(
  plan: Plan,
  ring: Counters,
  earlier: Outcome,
  outcome: Outcome,
  open: Int,
  counted: Int,
) {
  spec at = place(open, ring.size())
  spec size = min(page_size, plan.end - open)

  require plan.is_sound(), plan.is_open(ring, open, counted), plan.is_closed(earlier, open)
  require open < plan.end, at + page_size <= ring.size()
  require counted == plan.runs.size or open + page_size <= plan.runs[counted].first
  require if open >= plan.start {
    outcome.has_added(earlier, plan.layout, open, ring.loads()[at..at + size])
  } else {
    identical(outcome, earlier)
  }

  claim plan.is_closed(outcome, open + page_size)

  if open >= plan.start {
    prove every k in 0..size { ring.loads()[at + k] == plan.loads()[open + k] } by {
      place_moves_along(open, k, ring.size())
      others_add_nothing(plan.layout, plan.runs, plan.hashes, counted, open + k)
    }

    adding_covers_more(
      plan.layout,
      plan.coarser_size,
      plan.loads(),
      earlier,
      outcome,
      plan.start,
      open,
      open + size,
    )
  }
}

proof fn shares_join(
  layout: Layout,
  coarser_size: Int?,
  all: [Int],
  earlier: Outcome,
  part: Outcome,
  outcome: Outcome,
  middle: Int,
  end: Int,
) {
  require earlier.covers(layout, coarser_size, all, 0, middle)
  require part.covers(layout, coarser_size, all, middle, end)
  require outcome.totals.tally() == earlier.totals.tally().plus(part.totals.tally())
  require outcome.coarser_size() == coarser_size
  require if outcome.coarser is some(table)
      and earlier.coarser is some(before)
      and part.coarser is some(other) {
    table.has_folded(before, layout.method, other)
  }

  claim outcome.covers(layout, coarser_size, all, 0, end)

  if part.coarser is some(other) {
    same_size = Fold { method: layout.method, finer: other.size(), coarser: other.size() }
    folding.gain_of_neighbors(same_size, 0, other.loads(), 0)
  }

  adding_covers_more(layout, coarser_size, all, earlier, outcome, 0, middle, end)
}
