// Counts into a table that's too large for the cache, without ever holding it. The groups are taken
// in the order of their first buckets, so only a ring of about one group's buckets is open at a
// time.
part proofs/sweep_runs

import parallel
import cpu/simd512
import ./counters { Counters, page_size }
import ./groups { Groups, group_count, group_width }
import ./reduce { BucketCount, Method }
import ./samples { block_size, share }
import ./totals { Totals }

// `coarser` has the same hashes' loads for a smaller count, if one was asked for.
pub data Outcome { totals: Totals, coarser: Counters? }

// The buckets that a group's hashes fall in. Where modulo wraps a group around the table's end, it
// has two runs: one that overhangs the end, and one that starts before bucket 0.
data Run { group: Int, first: Int, size: Int }

pub fn count(
  hashes: Groups,
  method: Method,
  buckets: BucketCount,
  coarser_size: Int?,
  workers: Int,
) -> Outcome {
  require method is not :mask, buckets >= group_width, workers >= 1

  runs = runs_in_order(method, buckets)
  pages = buckets.ceil_div(page_size)
  var parts = parallel.filled_by(workers, worker => {
    var sweep = Sweep {
      method,
      buckets,
      start: share(pages, worker, workers) * page_size,
      end: min(buckets, share(pages, worker + 1, workers) * page_size),
      outcome: Outcome { totals: Totals {}, coarser: coarser_size.map(size => Counters.new(size)) },
    }

    sweep.count(hashes, runs)
    take sweep.outcome
  })

  var outcome = parts.pop() else panic("there's a worker")
  for part in parts {
    outcome.totals.merge(part.totals)
    if edit outcome.coarser is some(all) {
      all.fold_in_table(method, part.coarser else panic("every worker has one"))
    }
  }

  outcome
}

fn runs_in_order(method: Method, buckets: BucketCount) -> List<Run> {
  spec layout = Layout { method, buckets }
  require method is not :mask, buckets >= group_width
  claim is_in_order(result), layout.all_fit(result), layout.takes_each_once(result, group_count)

  var runs = List<Run>()
  for group in 0..group_count {
    invariant layout.all_fit(runs), layout.takes_each_once(runs, group)

    spec earlier = runs
    first = Int(method.bucket(u32(group * group_width), buckets))
    if method is :modulo {
      runs.push(Run { group, first, size: group_width })
      if first + group_width > buckets {
        runs.push(Run { group, first: first - buckets, size: group_width })
      }
    } else {
      last = Int(method.bucket(u32((group + 1) * group_width - 1), buckets))
      runs.push(Run { group, first, size: last - first + 1 })
    }

    proof one_more_group(layout, earlier, runs, group)
  }

  spec unsorted = runs
  runs.sort_by_int(run => run.first)
  proof order_is_ignored(layout, unsorted, runs)
  runs
}

// One worker's share of the table, which is the buckets from `start` up to `end`.
type Sweep { method: Method, buckets: BucketCount, start: Int, end: Int, outcome: Outcome }

fn Sweep.count(edit self, hashes: Groups, all_runs: [Run]) {
  runs = all_runs.filter(run => run.first < @end and run.first + run.size > @start)
  widest = runs.map(run => run.size).max() else return

  // A bucket's place in the ring is its number, modulo the ring's size. The pages before `open`
  // have been closed, and their places are free again.
  var ring = Counters.new(widest.round_up(page_size) + page_size)
  var open = runs[0].first.floor_div(page_size) * page_size
  var block = [u32(0); block_size], places = [u32(0); block_size]
  for run in runs {
    while open + page_size <= run.first {
      @close_page(open, edit ring)
      open += page_size
    }

    var cursor = hashes.start_group(run.group)
    loop {
      size = hashes.read(edit cursor, edit block)
      if size == 0 { break }
      find_places(@method, @buckets, run, u32(ring.size()), block[..size], edit places[..size])
      ring.count(places[..size])
    }
  }

  for first in open..@end by page_size { @close_page(first, edit ring) }
}

// A run may reach outside this worker's share. The loads there are incomplete, and are dropped.
fn Sweep.close_page(edit self, first: Int, edit ring: Counters) {
  index = first.floor_mod(ring.size()) / page_size
  if first >= @start {
    loads = ring.page(index).part(0, min(page_size, @end - first))
    @outcome.totals.merge(loads.totals())
    if edit @outcome.coarser is some(coarser) { coarser.fold_in(@method, @buckets, first, loads) }
  }

  ring.clear_page(index)
}

simd fn find_places(
  method: Method,
  buckets: BucketCount,
  run: Run,
  ring_size: u32,
  hashes: [u32],
  edit places: [u32],
) {
  spec layout = Layout { method, buckets }
  require places.size == hashes.size
  claim layout.has_placed(run, ring_size, hashes, places)

  simd512.enable()
  first_place = u32(run.first.floor_mod(ring_size))
  if method is :multiply_shift and u32.of(buckets) is some(narrow_count) {
    shift = first_place -% u32(run.first)
    for i, hash in hashes {
      invariant layout.has_placed(run, ring_size, hashes[..i], places)

      proof spot_is_placed(layout, run, hash, ring_size)
      places[i] = wrap_once(Method.multiply_shift.bucket(hash, narrow_count) +% shift, ring_size)
    }
  } else {
    // Neighboring hashes have neighboring buckets, as they do by either method for 2^32 buckets.
    shift = first_place -% u32(run.group * group_width)
    for i, hash in hashes {
      invariant layout.has_placed(run, ring_size, hashes[..i], places)

      proof spot_is_placed(layout, run, hash, ring_size)
      places[i] = wrap_once(hash +% shift, ring_size)
    }
  }
}

inline fn wrap_once(place: u32, ring_size: u32) -> u32 { min(place, place -% ring_size) }
