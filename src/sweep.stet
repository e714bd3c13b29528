// Counts into a table that's too large for the cache, without ever holding it. The groups are taken
// in the order of their first buckets, so only a ring of about one group's buckets is open at a
// time.
part proofs/sweep_ring, proofs/sweep_runs

import parallel
import cpu/simd512
import ./counters { Counters, page_size }
import ./folding { Fold }
import ./groups { Groups, group_count, group_width, in_group }
import ./model { loads, occurrences, tally }
import ./reduce { BucketCount, Method }
import ./samples { block_size, share }
import ./totals { Totals }

// `coarser` has the same hashes' loads for a smaller count, if one was asked for.
pub data Outcome { totals: Totals, coarser: Counters? }

// The buckets that a group's hashes fall in. Where modulo wraps a group around the table's end, it
// has two runs: one that overhangs the end, and one that starts before bucket 0.
data Run { group: Int, first: Int, size: Int }

pub fn count(
  hashes: Groups,
  method: Method,
  buckets: BucketCount,
  coarser_size: BucketCount?,
  workers: Int,
) -> Outcome {
  require method is not :mask, buckets >= group_width, workers >= 1
  require buckets % (coarser_size else 1) == 0
  claim result.totals.tally() == tally(loads(method, hashes.hashes(), buckets))
  claim if coarser_size is some(size) {
    result.coarser is some(table) and table.holds(method, hashes.hashes(), size)
  }

  var parts = parallel.filled_by(workers, worker => {
    count_part(hashes, method, buckets, coarser_size, worker, workers)
  })

  spec layout = Layout { method, buckets }
  spec all = loads(method, hashes.hashes(), buckets)
  var outcome = parts.remove(0)
  for i, part in parts {
    spec done = share_start(buckets, i + 1, workers)

    invariant outcome.covers(layout, coarser_size, all, 0, done)

    spec earlier = outcome
    outcome.totals.merge(part.totals)
    if edit outcome.coarser is some(table) {
      table.fold_in_table(method, part.coarser else panic("every worker has one"))
    }

    proof shares_join(
      layout,
      coarser_size,
      all,
      earlier,
      part,
      outcome,
      done,
      share_start(buckets, i + 2, workers),
    )
  }

  proof if coarser_size is some(size) {
    folding.gives_the_loads(method, hashes.hashes(), buckets, size)
  }

  outcome
}

// The first bucket of a worker's share of the table, which is whole pages.
fn share_start(buckets: BucketCount, worker: Int, workers: Int) -> Int {
  require 0 <= worker <= workers, workers >= 1
  claim 0 <= result <= buckets
  claim if worker == 0 { result == 0 }
  claim if worker == workers { result == buckets } else { result % page_size == 0 }

  min(buckets, share(buckets.ceil_div(page_size), worker, workers) * page_size)
}

fn count_part(
  hashes: Groups,
  method: Method,
  buckets: BucketCount,
  coarser_size: BucketCount?,
  worker: Int,
  workers: Int,
) -> Outcome {
  require 0 <= worker < workers
  claim result.covers(
    Layout { method, buckets },
    coarser_size,
    loads(method, hashes.hashes(), buckets),
    share_start(buckets, worker, workers),
    share_start(buckets, worker + 1, workers),
  )

  var sweep = Sweep {
    method,
    buckets,
    start: share_start(buckets, worker, workers),
    end: share_start(buckets, worker + 1, workers),
    outcome: Outcome { totals: Totals {}, coarser: coarser_size.map(size => Counters.new(size)) },
  }

  sweep.count(hashes, runs_in_order(method, buckets))
  take sweep.outcome
}

fn runs_in_order(method: Method, buckets: BucketCount) -> List<Run> {
  spec layout = Layout { method, buckets }
  require method is not :mask, buckets >= group_width
  claim is_in_order(result), layout.all_fit(result), layout.takes_each_once(result, group_count)

  var runs = List<Run>()
  for group in 0..group_count {
    spec earlier = runs
    first = Int(method.bucket(u32(group * group_width), buckets))
    if method is :modulo {
      runs.push(Run { group, first, size: group_width })
      if first + group_width > buckets {
        runs.push(Run { group, first: first - buckets, size: group_width })
      }
    } else {
      last = Int(method.bucket(u32((group + 1) * group_width - 1), buckets))
      runs.push(Run { group, first, size: last - first + 1 })
    }

    proof one_more_group(layout, earlier, runs, group)
  }

  runs.sort_by_int(run => run.first)
  runs
}

// One worker's share of the table, which is the buckets from `start` up to `end`.
type Sweep { method: Method, buckets: BucketCount, start: Int, end: Int, outcome: Outcome }

fn Sweep.count(edit self, hashes: Groups, all_runs: [Run]) {
  spec layout = Layout { method: old @method, buckets: old @buckets }
  spec all = loads(old @method, hashes.hashes(), old @buckets)
  proved require is_in_order(all_runs), layout.all_fit(all_runs)
  proved require layout.takes_each_once(all_runs, group_count)
  proved require 0 <= @start <= @end <= @buckets, @start % page_size == 0, @outcome.is_fresh()
  claim @outcome.covers(layout, (old @outcome).coarser_size(), all, old @start, old @end)

  runs = all_runs.filter(run => run.first < @end and run.first + run.size > @start)
  spec plan = Plan {
    layout,
    hashes: hashes.hashes(),
    runs,
    start: @start,
    end: @end,
    coarser_size: @outcome.coarser_size(),
  }

  proof filtering_keeps_the_loads(plan, all_runs)
  proof if runs.size == 0 { nothing_is_skipped(plan, @outcome, @end) }
  widest = runs.map(run => run.size).max() else return

  // A bucket's place in the ring is its number, modulo the ring's size. The pages before `open`
  // have been closed, and their places are free again.
  var ring = Counters.new(widest.round_up(page_size) + page_size)
  var open = runs[0].first.floor_div(page_size) * page_size
  var block = [u32(0); block_size], places = [u32(0); block_size]
  spec ring_size = ring.size()
  proof {
    prove every run in runs { 1 <= run.size <= group_width + 1 } by {
      spot_is_in_the_run(layout, run, 0)
    }

    empty_ring_is_open(plan, ring, open)
  }

  for i, run in runs {
    // The outcome has the buckets before `open`, and the ring has the later ones' loads so far.
    invariant ring.size() == ring_size, @has_closed(plan, open), plan.is_open(ring, open, i)
    invariant i == runs.size or open <= runs[i].first

    @close_pages(run.first, edit open, edit ring, proof_only(plan), proof_only(i))
    spec before = ring
    @count_run(hashes, run, edit ring, edit block, edit places)
    proof ring_takes_a_run(plan, before, ring, open, i)
  }

  @close_pages(@end + page_size - 1, edit open, edit ring, proof_only(plan), proof_only(runs.size))
}

inline fn Sweep.count_run(
  self,
  hashes: Groups,
  run: Run,
  edit ring: Counters,
  edit block: [u32; block_size],
  edit places: [u32; block_size],
) {
  spec layout = Layout { method: @method, buckets: @buckets }
  spec own = in_group(hashes.hashes(), run.group)
  proved require layout.fits(run), run.size <= ring.size() <= 1 << 31
  claim layout.has_counted(run, own, old ring, ring)

  var cursor = hashes.start_group(run.group)
  spec var seen: [u32] = []
  loop {
    invariant seen + hashes.unread(cursor) == own, layout.has_counted(run, seen, old ring, ring)

    size = hashes.read(edit cursor, edit block)
    if size == 0 { return }
    find_places(@method, @buckets, run, u32(ring.size()), block[..size], edit places[..size])

    proof places_give_the_hits(layout, run, ring.size(), seen, block[..size], places[..size])
    ring.count(places[..size])
    spec seen = seen + block[..size]
  }
}

// Closes the pages that end by `limit`, which none of the runs that are left can reach.
inline fn Sweep.close_pages(
  edit self,
  limit: Int,
  edit open: Int,
  edit ring: Counters,
  plan: ProofOnly<Plan>,
  counted: ProofOnly<Int>,
) {
  proved require plan.is_sound(), @has_closed(plan, open), plan.is_open(ring, open, counted)
  proved require limit < @end + page_size, 0 <= counted <= plan.runs.size
  proved require counted == plan.runs.size or limit <= plan.runs[counted].first
  claim ring.size() == old ring.size(), @has_closed(plan, open), plan.is_open(ring, open, counted)
  claim limit < open + page_size, open <= max(limit, old open)

  while open + page_size <= limit {
    spec (sweep_before, ring_before) = (self, ring)
    @close_page(open, edit ring)
    proof {
      ring_moves_on(plan, ring_before, ring, open, counted)
      page_is_complete(plan, ring_before, sweep_before.outcome, @outcome, open, counted)
    }

    open += page_size
  }
}

// A run may reach outside this worker's share. The loads there are incomplete, and are dropped.
fn Sweep.close_page(edit self, first: Int, edit ring: Counters) {
  spec at = place(first, old ring.size())
  proved require ring.size() >= 1,
    ring.size() % page_size == 0,
    first % page_size == 0,
    first < @end
  claim @method == old @method, @buckets == old @buckets, @start == old @start, @end == old @end
  claim is_cleared(old ring, ring, first)
  claim at + page_size <= ring.size()
    and if first >= @start {
      @outcome.has_added(
        old @outcome,
        Layout { method: @method, buckets: @buckets },
        first,
        (old ring).loads()[at..at + min(page_size, @end - first)],
      )
    } else {
      identical(@outcome, old @outcome)
    }

  proof pages_stay_whole(first, ring.size())
  index = first.floor_mod(ring.size()) / page_size
  if first >= @start {
    page = ring.page(index).part(0, min(page_size, @end - first))
    @outcome.totals.merge(page.totals())
    if edit @outcome.coarser is some(coarser) { coarser.fold_in(@method, @buckets, first, page) }
  }

  ring.clear_page(index)
}

simd fn find_places(
  method: Method,
  buckets: BucketCount,
  run: Run,
  ring_size: u32,
  hashes: [u32],
  edit places: [u32],
) {
  spec layout = Layout { method, buckets }
  require places.size == hashes.size
  claim layout.has_placed(run, ring_size, hashes, places)

  simd512.enable()
  first_place = u32(run.first.floor_mod(ring_size))
  if method is :multiply_shift and u32.of(buckets) is some(narrow_count) {
    shift = first_place -% u32(run.first)
    for i, hash in hashes {
      invariant layout.has_placed(run, ring_size, hashes[..i], places)

      proof spot_is_placed(layout, run, hash, ring_size)
      places[i] = wrap_once(Method.multiply_shift.bucket(hash, narrow_count) +% shift, ring_size)
    }
  } else {
    // Neighboring hashes have neighboring buckets, as they do by either method for 2^32 buckets.
    shift = first_place -% u32(run.group * group_width)
    for i, hash in hashes {
      proof spot_is_placed(layout, run, hash, ring_size)
      places[i] = wrap_once(hash +% shift, ring_size)
    }
  }
}

inline fn wrap_once(place: u32, ring_size: u32) -> u32 { min(place, place -% ring_size) }
