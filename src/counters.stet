// A table of loads that takes one byte for most buckets, so that a million fit in a core's cache.
import cpu/simd512
import ./reduce { Method }
import ./totals { Totals }

pub const page_size = 512

// A bucket's load is its low byte plus its high part. A page of buckets has no high parts until
// one of its loads passes 255.
pub type Counters { low: List<u8>, high: List<List<Int>> }

// The loads of some neighboring buckets. `high` is empty if they all fit in their low bytes.
pub type Loads { low: [u8], high: [Int] } where low.size <= page_size

pub fn Counters.new(size: Size) -> Counters {
  Counters {
    low: List.filled(size, u8(0)),
    high: List.filled(size.ceil_div(page_size), List<Int>()),
  }
}

pub fn Counters.size(self) -> Size { @low.size }

pub fn Counters.page(self, index: Int) -> Loads {
  low = @low[index * page_size..].first_items(page_size)
  Loads { low, high: @high[index].first_items(low.size) }
}

pub fn Counters.clear_page(edit self, index: Int) {
  @low[index * page_size..min(@size(), (index + 1) * page_size)].fill(0)
  @high[index] = []
}

// Adds one to each of these buckets.
pub fn Counters.count(edit self, buckets: [u32]) {
  if split_of_neighbors(buckets) is some((lower, in_upper)) {
    @add(lower, buckets.size - in_upper)
    if in_upper > 0 { @add(lower + 1, in_upper) }
  } else {
    count_singly(buckets, edit @low, edit @high)
  }
}

// Taking eight in a step saves a quarter of the time.
fn count_singly(buckets: [u32], edit low: [u8], edit high: [List<Int>]) {
  var at: Size = 0
  while at + 8 <= buckets.size {
    for i in 0..8 { count_one(buckets[at + i], edit low, edit high) }
    at += 8
  }

  for bucket in buckets[at..] { count_one(bucket, edit low, edit high) }
}

inline fn count_one(bucket: u32, edit low: [u8], edit high: [List<Int>]) {
  low[bucket] = low[bucket] +% 1
  if low[bucket] == 0 { add_high(edit high, bucket, 256) }
}

// If there are just two neighboring buckets here, or one, returns the lower and how often the upper
// occurs. Counting those singly would be slow, as each addition waits for the last.
simd fn split_of_neighbors(buckets: [u32]) -> (Int, Int)? {
  simd512.enable()
  first = try buckets.first()
  if buckets.first_items(4).any(bucket => (Int(bucket) - first).abs() > 1) { return none }

  var lowest = first, highest = first, odd: u32 = 0
  for bucket in buckets {
    (lowest, highest) = (min(lowest, bucket), max(highest, bucket))
    odd = odd +% (bucket & 1)
  }

  if highest - lowest > 1 or buckets.size > u32.max_value() { return none }
  (Int(lowest), if lowest % 2 == 0 { Int(odd) } else { buckets.size - odd })
}

inline fn Counters.add(edit self, bucket: Int, amount: Int) {
  load = amount + @low[bucket]
  @low[bucket] = u8(load & 255)
  if load > 255 { add_high(edit @high, bucket, load & ~255) }
}

fn add_high(edit high: [List<Int>], bucket: Int, amount: Int) {
  high_page(edit high, bucket / page_size)[bucket % page_size] += amount
}

inline fn high_page(edit high: [List<Int>], index: Int) -> edit List<Int> {
  if high[index].is_empty() { high[index].grow_to(page_size, 0) }
  high[index]
}

// Adds in loads that a method gave for `finer_count` buckets, starting at bucket `first`. As that
// count is a multiple of this table's size, each of those buckets lies within one of these.
pub simd fn Counters.fold_in(
  edit self,
  method: Method,
  finer_count: Int,
  first: Int,
  loads: Loads,
) {
  require finer_count % @size() == 0

  simd512.enable()
  ratio = finer_count / @size()
  var at = 0
  if method is :multiply_shift and ratio > 1 {
    var bucket = first / ratio
    while at < loads.low.size {
      end = min(loads.low.size, (bucket + 1) * ratio - first)
      @add(bucket, loads.part(at, end).sum())
      (at, bucket) = (end, bucket + 1)
    }
  } else {
    while at < loads.low.size {
      bucket = (first + at) % @size()
      room = min(page_size - bucket % page_size, @size() - bucket)
      end = min(loads.low.size, at + room)
      @add_within_page(bucket, loads.part(at, end))
      at = end
    }
  }
}

// Adds in all of a table whose size is a multiple of this one's.
pub fn Counters.fold_in_table(edit self, method: Method, finer: Counters) {
  for index in 0..finer.high.size {
    @fold_in(method, finer.size(), index * page_size, finer.page(index))
  }
}

inline fn Counters.add_within_page(edit self, first: Int, loads: Loads) {
  size = loads.low.size
  if loads.high.is_empty() and add_if_all_fit(loads.low, edit @low[first..first + size]) { return }

  edit high = high_page(edit @high, first / page_size)[first % page_size..][..size]
  for i, load in loads.low { high[i] += load }
  for i, load in loads.high { high[i] += load }
}

inline fn add_if_all_fit(loads: [u8], edit low: [u8]) -> Bool {
  require loads.size == low.size

  var overflow: u8 = 0
  for i in 0..low.size {
    overflow |= low[i].saturating_add(loads[i]) ^ (low[i] +% loads[i])
  }

  if overflow != 0 { return false }
  for i in 0..low.size { low[i] = low[i] +% loads[i] }
  true
}

pub fn Counters.totals(self) -> Totals {
  var totals = Totals {}
  for index in 0..@high.size { totals.merge(@page(index).totals()) }
  totals
}

pub inline fn Loads.part(self, start: Int, end: Int) -> Loads {
  Loads { low: @low[start..end], high: if @high.is_empty() { @high } else { @high[start..end] } }
}

inline fn Loads.sum(self) -> Int {
  var sum = 0
  for load in @low { sum += load }
  sum + @high.sum()
}

pub simd fn Loads.totals(self) -> Totals {
  simd512.enable()
  var totals = Totals {}
  if not @high.is_empty() {
    for i, high in @high { totals.add(high + @low[i]) }
    return totals
  }

  // A page's sums can't overflow. Taking 1 from each byte puts an empty bucket above all others.
  var sum: u32 = 0, squares: u32 = 0, used: u16 = 0, below_min: u8 = 255, highest: u8 = 0
  for load in @low {
    sum = sum +% u32(load)
    squares = squares +% u32(load) * u32(load)
    used = used +% u16(min(load, 1))
    (below_min, highest) = (min(below_min, load -% 1), max(highest, load))
  }

  if used == 0 { return totals }
  Totals {
    hashes: sum,
    used_buckets: used,
    min_load: Int(below_min) + 1,
    max_load: highest,
    sum_of_squares: squares,
  }
}
