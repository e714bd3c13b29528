// A table of loads that takes one byte for most buckets, so that a million fit in a core's cache.
import cpu/simd512
import ./folding { Fold }
import ./model { occurrences, tally }
import ./reduce { BucketCount, Method }
import ./totals { Totals }

pub const page_size = 512

// A bucket's load is its low byte plus its high part. A page of buckets has no high parts until
// one of its loads passes 255.
pub type Counters { low: List<u8>, high: List<List<Int>> }
  claim @high.size == @low.size.ceil_div(page_size), are_pages(@high)

spec fn are_pages(high: [List<Int>]) -> Bool {
  every page in high {
    (page.size == 0 or page.size == page_size) and every part in page { part >= 0 }
  }
}

spec fn high_part(high: [List<Int>], bucket: Int) -> Int {
  page = high.get(bucket / page_size) else return 0
  page.get(bucket % page_size) else 0
}

spec fn load_in(low: [u8], high: [List<Int>], bucket: Int) -> Int {
  (low.get(bucket) else 0) + high_part(high, bucket)
}

pub spec fn Counters.load(self, bucket: Int) -> Int { load_in(@low, @high, bucket) }

pub spec fn Counters.loads(self) -> [Int] {
  opaque

  claim result.size == @size()
  claim every bucket in 0..@size() { result[bucket] == @load(bucket) }

  range_list(0, @size()).map(bucket => @load(bucket))
}

// Whether these are the loads that the method gives for the hashes.
pub spec fn Counters.holds(self, method: Method, hashes: [u32], count: BucketCount) -> Bool {
  @size() == count
    and every bucket in 0..count { @load(bucket) == model.load(method, hashes, count, bucket) }
}

// The loads of some neighboring buckets. `high` is empty if they all fit in their low bytes.
pub type Loads { low: [u8], high: [Int] } where low.size <= page_size
  claim @high.size == 0 or @high.size == @low.size, every part in @high { part >= 0 }

pub spec fn Loads.list(self) -> [Int] {
  opaque

  claim result.size == @low.size
  claim every i in 0..@low.size { result[i] == @low[i] + (@high.get(i) else 0) }

  range_list(0, @low.size).map(i => @low[i] + (@high.get(i) else 0))
}

pub fn Counters.new(size: Size) -> Counters {
  claim result.size() == size, every bucket in 0..size { result.load(bucket) == 0 }

  Counters {
    low: List.filled(size, u8(0)),
    high: List.filled(size.ceil_div(page_size), List<Int>()),
  }
}

pub fn Counters.size(self) -> Size { @low.size }

pub fn Counters.page(self, index: Int) -> Loads {
  claim result.list() == @loads()[index * page_size..min(@size(), (index + 1) * page_size)]

  low = @low[index * page_size..].first_items(page_size)
  Loads { low, high: @high[index].first_items(low.size) }
}

pub fn Counters.clear_page(edit self, index: Int) {
  claim @size() == old @size()
  claim every bucket in 0..@size() {
    @load(bucket) == if bucket / page_size == index { 0 } else { (old self).load(bucket) }
  }

  @low[index * page_size..min(@size(), (index + 1) * page_size)].fill(0)
  @high[index] = []
}

// Adds one to each of these buckets.
pub fn Counters.count(edit self, buckets: [u32]) {
  claim @size() == old @size()
  claim every bucket in 0..@size() {
    @load(bucket) == (old self).load(bucket) + occurrences(buckets, bucket)
  }

  if split_of_neighbors(buckets) is some((lower, in_upper)) {
    @add(lower, buckets.size - in_upper)
    if in_upper > 0 { @add(lower + 1, in_upper) }
  } else {
    count_singly(buckets, edit @low, edit @high)
  }
}

// Taking eight in a step saves a quarter of the time.
fn count_singly(buckets: [u32], edit low: [u8], edit high: [List<Int>]) {
  proved require are_pages(high)
  claim are_pages(high), has_counted(buckets, old low, old high, low, high)

  var at: Size = 0
  while at + 8 <= buckets.size {
    invariant are_pages(high), has_counted(buckets[..at], old low, old high, low, high)

    for i in 0..8 {
      invariant are_pages(high), has_counted(buckets[..at + i], old low, old high, low, high)

      count_one(buckets[at + i], edit low, edit high)
    }

    at += 8
  }

  for i in at..buckets.size {
    invariant are_pages(high), has_counted(buckets[..i], old low, old high, low, high)

    count_one(buckets[i], edit low, edit high)
  }
}

spec fn has_counted(
  buckets: [u32],
  old_low: [u8],
  old_high: [List<Int>],
  low: [u8],
  high: [List<Int>],
) -> Bool {
  every bucket in 0..low.size {
    load_in(low, high, bucket) == load_in(old_low, old_high, bucket) + occurrences(buckets, bucket)
  }
}

inline fn count_one(bucket: u32, edit low: [u8], edit high: [List<Int>]) {
  proved require are_pages(high)
  claim are_pages(high)
  claim every other in 0..low.size {
    load_in(low, high, other) == load_in(old low, old high, other) + Int(other == bucket)
  }

  low[bucket] = low[bucket] +% 1
  if low[bucket] == 0 { add_high(edit high, bucket, 256) }
}

// If there are just two neighboring buckets here, or one, returns the lower and how often the upper
// occurs. Counting those singly would be slow, as each addition waits for the last.
simd fn split_of_neighbors(buckets: [u32]) -> (Int, Int)? {
  claim if result is some((lower, in_upper)) {
    (every bucket in buckets { lower <= bucket <= lower + 1 })
      and in_upper == occurrences(buckets, lower + 1)
      and buckets.size - in_upper == occurrences(buckets, lower)
  }

  simd512.enable()
  first = try buckets.first()
  if buckets.first_items(4).any(bucket => (Int(bucket) - first).abs() > 1) { return none }

  var lowest = first, highest = first, odd: u32 = 0
  for at, bucket in buckets {
    invariant lowest <= highest, every seen in buckets[..at] { lowest <= seen <= highest }
    invariant odd == buckets[..at].count(seen => seen % 2 == 1) % (1 << 32)

    (lowest, highest) = (min(lowest, bucket), max(highest, bucket))
    odd = odd +% (bucket & 1)
  }

  if highest - lowest > 1 or buckets.size > u32.max_value() { return none }
  proof parity_tells_neighbors_apart(buckets, lowest)
  (Int(lowest), if lowest % 2 == 0 { Int(odd) } else { buckets.size - odd })
}

proof fn parity_tells_neighbors_apart(buckets: [u32], lower: Int) {
  require lower >= 0, every bucket in buckets { lower <= bucket <= lower + 1 }
  decreases buckets.size
  claim occurrences(buckets, lower) + occurrences(buckets, lower + 1) == buckets.size
  claim buckets.count(bucket => bucket % 2 == 1) == occurrences(buckets, lower + 1 - lower % 2)

  if buckets.size > 0 {
    parity_tells_neighbors_apart(buckets[..buckets.size - 1], lower)
  }
}

inline fn Counters.add(edit self, bucket: Int, amount: Int) {
  proved require amount >= 0
  claim @size() == old @size()
  claim every other in 0..@size() {
    @load(other) == (old self).load(other) + if other == bucket { amount } else { 0 }
  }

  load = amount + @low[bucket]
  @low[bucket] = u8(load & 255)
  if load > 255 { add_high(edit @high, bucket, load & ~255) }
}

fn add_high(edit high: [List<Int>], bucket: Int, amount: Int) {
  proved require are_pages(high), bucket >= 0, amount >= 0
  claim are_pages(high)
  claim every other in 0..high.size * page_size {
    high_part(high, other) == high_part(old high, other) + if other == bucket { amount } else { 0 }
  }

  claim bucket < high.size * page_size

  high_page(edit high, bucket / page_size)[bucket % page_size] += amount
}

inline fn high_page(edit high: [List<Int>], index: Int) -> edit List<Int> {
  if high[index].is_empty() { high[index].grow_to(page_size, 0) }
  high[index]
}

// Adds in loads that a method gave for `finer_count` buckets, starting at bucket `first`. As that
// count is a multiple of this table's size, each of those buckets lies within one of these.
pub simd fn Counters.fold_in(
  edit self,
  method: Method,
  finer_count: Int,
  first: Int,
  loads: Loads,
) {
  spec fold = Fold { method, finer: finer_count, coarser: old @size() }
  require finer_count % @size() == 0, 0 <= first, first + loads.low.size <= finer_count
  claim @has_gained(old self, fold, first, loads.list())

  simd512.enable()
  ratio = finer_count / @size()
  var at = 0
  if method is :multiply_shift and ratio > 1 {
    var bucket = first / ratio
    while at < loads.low.size {
      invariant 0 <= at <= loads.low.size, @has_gained(old self, fold, first, loads.list()[..at])
      invariant at == loads.low.size or bucket * ratio <= first + at < (bucket + 1) * ratio

      end = min(loads.low.size, (bucket + 1) * ratio - first)
      proof {
        prove every finer in first + at..first + end { fold.target(finer) == bucket }
        folding.gain_of_a_run(fold, first + at, loads.list()[at..end], bucket)
        folding.gain_splits(fold, first, loads.list(), at, end)
      }

      @add(bucket, loads.part(at, end).sum())
      (at, bucket) = (end, bucket + 1)
    }
  } else {
    while at < loads.low.size {
      invariant 0 <= at <= loads.low.size, @has_gained(old self, fold, first, loads.list()[..at])

      bucket = (first + at) % @size()
      room = min(page_size - bucket % page_size, @size() - bucket)
      end = min(loads.low.size, at + room)
      proof {
        prove every finer in first + at..first + end {
          fold.target(finer) == bucket + finer - (first + at)
        }

        folding.gain_of_neighbors(fold, first + at, loads.list()[at..end], bucket)
        folding.gain_splits(fold, first, loads.list(), at, end)
      }

      @add_within_page(bucket, loads.part(at, end))
      at = end
    }
  }
}

// Whether this is the earlier table with these loads folded into it.
pub spec fn Counters.has_gained(
  self,
  earlier: Counters,
  fold: Fold,
  first: Int,
  loads: [Int],
) -> Bool {
  @size() == earlier.size() and every bucket in 0..@size() {
    @load(bucket) == earlier.load(bucket) + fold.gain(first, loads, bucket)
  }
}

// Adds in all of a table whose size is a multiple of this one's.
pub fn Counters.fold_in_table(edit self, method: Method, finer: Counters) {
  claim @has_folded(old self, method, finer)

  spec fold = Fold { method, finer: finer.size(), coarser: @size() }
  for index in 0..finer.high.size {
    spec done = min(finer.size(), index * page_size)

    invariant @has_gained(old self, fold, 0, finer.loads()[..done])

    @fold_in(method, finer.size(), index * page_size, finer.page(index))
  }
}

pub spec fn Counters.has_folded(self, earlier: Counters, method: Method, finer: Counters) -> Bool {
  @has_gained(
    earlier,
    Fold { method, finer: finer.size(), coarser: earlier.size() },
    0,
    finer.loads(),
  )
}

// After a fold, the table is as if the finer table's hashes had been counted in it too.
pub proof fn folding_adds_the_hashes(
  after: Counters,
  before: Counters,
  finer: Counters,
  method: Method,
  own_hashes: [u32],
  finer_hashes: [u32],
  count: BucketCount,
  finer_count: BucketCount,
) {
  require finer_count % count == 0, method is not :mask or finer_count == count
  require before.holds(method, own_hashes, count), finer.holds(method, finer_hashes, finer_count)
  require after.has_folded(before, method, finer)
  claim after.holds(method, own_hashes + finer_hashes, count)

  folding.gives_the_loads(method, finer_hashes, finer_count, count)
}

inline fn Counters.add_within_page(edit self, first: Int, loads: Loads) {
  proved require first >= 0, first % page_size + loads.list().size <= page_size
  claim @size() == old @size()
  claim every bucket in 0..@size() {
    @load(bucket) == (old self).load(bucket) + (loads.list().get(bucket - first) else 0)
  }

  size = loads.low.size
  if loads.high.is_empty() and add_if_all_fit(loads.low, edit @low[first..first + size]) { return }

  add_high_parts(loads, edit high_page(edit @high, first / page_size)[first % page_size..][..size])
}

inline fn add_high_parts(loads: Loads, edit high: [Int]) {
  require high.size == loads.low.size
  claim every i in 0..high.size { high[i] == (old high)[i] + loads.list()[i] }

  for i, load in loads.low { high[i] += load }
  for i, load in loads.high { high[i] += load }
}

inline fn add_if_all_fit(loads: [u8], edit low: [u8]) -> Bool {
  require loads.size == low.size
  claim every i in 0..low.size {
    low[i] == (old low)[i] + if result { loads[i] } else { 0 }
  }

  var overflow: u8 = 0
  for i in 0..low.size {
    overflow |= low[i].saturating_add(loads[i]) ^ (low[i] +% loads[i])
  }

  if overflow != 0 { return false }
  for i in 0..low.size { low[i] = low[i] +% loads[i] }
  true
}

pub fn Counters.totals(self) -> Totals {
  claim result.tally() == tally(@loads())

  var totals = Totals {}
  for index in 0..@high.size {
    proof model.tally_splits(@loads(), 0, index * page_size, min(@size(), (index + 1) * page_size))
    totals.merge(@page(index).totals())
  }

  totals
}

pub inline fn Loads.part(self, start: Int, end: Int) -> Loads {
  claim result.list() == @list()[start..end]

  Loads { low: @low[start..end], high: if @high.is_empty() { @high } else { @high[start..end] } }
}

inline fn Loads.sum(self) -> Int {
  claim result == @list().sum(), result >= 0

  var sum = 0
  for load in @low { sum += load }
  proof parts_add_up(self, @low.size)
  sum + @high.sum()
}

proof fn parts_add_up(loads: Loads, end: Int) {
  require 0 <= end <= loads.low.size
  decreases end
  claim loads.list()[..end].sum()
    == loads.low[..end].sum() + loads.high[..min(end, loads.high.size)].sum()

  if end > 0 { parts_add_up(loads, end - 1) }
}

pub simd fn Loads.totals(self) -> Totals {
  claim result.tally() == tally(@list())

  simd512.enable()
  var totals = Totals {}
  if not @high.is_empty() {
    for i, high in @high { totals.add(high + @low[i]) }

    return totals
  }

  // A page's sums can't overflow. Taking 1 from each byte puts an empty bucket above all others.
  var sum: u32 = 0, squares: u32 = 0, used: u16 = 0, below_min: u8 = 255, highest: u8 = 0
  for i, load in @low {
    spec so_far = tally(@list()[..i])

    invariant sum <= 255 * i, squares <= 255 * 255 * i, used <= i
    invariant so_far.hashes == sum, so_far.sum_of_squares == squares
    invariant so_far.used_buckets == used, so_far.max_load == highest
    invariant if used == 0 {
      so_far == model.Tally {} and below_min == 255
    } else {
      so_far.min_load == below_min + 1
    }

    sum = sum +% u32(load)
    squares = squares +% u32(load) * u32(load)
    used = used +% u16(min(load, 1))
    (below_min, highest) = (min(below_min, load -% 1), max(highest, load))
  }

  if used == 0 { return totals }
  Totals {
    hashes: sum,
    used_buckets: used,
    min_load: Int(below_min) + 1,
    max_load: highest,
    sum_of_squares: squares,
  }
}
