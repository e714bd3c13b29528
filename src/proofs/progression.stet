// Why a progression's arithmetic gives the loads that counting its hashes would.
part of progression

// The sequence, as its terms lap after lap.
spec fn Progression.hashes(self) -> [u32] {
  opaque
  range_list(0, @cycle.laps * @terms() + @cycle.extra).map(index => @term(index % @terms()))
}

spec fn Progression.term(self, index: Int) -> u32 { u32((index * @rise).floor_mod(hash_space)) }

proof fn is_the_sequence(all: Progression) {
  claim all.hashes() == all.cycle.hashes()

  cycle = all.cycle
  prove every i in 0..cycle.size { all.term(i % all.terms()) == i * cycle.step % hash_space }
}

// How many of the first terms land in this bucket.
spec fn Progression.hits(self, method: Method, count: BucketCount, bucket: Int, terms: Int) -> Int {
  if terms <= 0 { return 0 }
  @hits(method, count, bucket, terms - 1) + Int(method.bucket(@term(terms - 1), count) == bucket)
}

proof fn load_by_laps(all: Progression, method: Method, count: BucketCount, bucket: Int) {
  claim load(method, all.hashes(), count, bucket)
    == all.cycle.laps * all.hits(method, count, bucket, all.terms())
      + all.hits(method, count, bucket, all.cycle.extra)

  load_so_far(all, method, count, bucket, all.cycle.laps, all.cycle.extra)
}

proof fn load_so_far(
  all: Progression,
  method: Method,
  count: BucketCount,
  bucket: Int,
  laps: Int,
  extra: Int,
) {
  require laps >= 0, 0 <= extra <= all.terms(), laps * all.terms() + extra <= all.hashes().size
  decreases (laps, extra)
  claim load(method, all.hashes()[..laps * all.terms() + extra], count, bucket)
    == laps * all.hits(method, count, bucket, all.terms()) + all.hits(method, count, bucket, extra)

  if extra > 0 {
    load_so_far(all, method, count, bucket, laps, extra - 1)
    index_splits(laps, extra - 1, all.terms())
  } else if laps > 0 {
    load_so_far(all, method, count, bucket, laps - 1, all.terms())
  }
}

// How many cards this player gets, if they're dealt to the players in turn.
spec fn hand(cards: Int, players: Int, player: Int) -> Int {
  require players >= 1

  cards / players + Int(player < cards % players)
}

// The loads of some buckets to which the terms are dealt in turn.
spec fn Progression.dealt(self, buckets: Int) -> [Int] {
  require buckets >= 1

  range_list(0, buckets)
    .map(i => @cycle.laps * hand(@terms(), buckets, i) + hand(@cycle.extra, buckets, i))
}

// Whether the method deals the terms to these different buckets in turn.
spec fn Progression.deals_to(self, method: Method, count: BucketCount, places: [Int]) -> Bool {
  places.size >= 1
    and (every place in places { 0 <= place < count })
    and (every j in 0..places.size {
      every i in 0..j { places[i] != places[j] }
    })
    and (every i in 0..@terms() { method.bucket(@term(i), count) == places[i % places.size] })
}

proof fn hits_are_a_hand(
  all: Progression,
  method: Method,
  count: BucketCount,
  places: [Int],
  turn: Int,
  terms: Int,
) {
  require all.deals_to(method, count, places), 0 <= turn < places.size, 0 <= terms <= all.terms()
  decreases terms
  claim all.hits(method, count, places[turn], terms) == hand(terms, places.size, turn)

  if terms > 0 { hits_are_a_hand(all, method, count, places, turn, terms - 1) }
}

proof fn others_get_no_hits(
  all: Progression,
  method: Method,
  count: BucketCount,
  places: [Int],
  bucket: Int,
  terms: Int,
) {
  require all.deals_to(method, count, places), not places.has(bucket), 0 <= terms <= all.terms()
  decreases terms
  claim all.hits(method, count, bucket, terms) == 0

  if terms > 0 {
    others_get_no_hits(all, method, count, places, bucket, terms - 1)
  }
}

proof fn dealing_gives_the_tally(
  all: Progression,
  method: Method,
  count: BucketCount,
  places: [Int],
) {
  require all.deals_to(method, count, places)
  claim tally(loads(method, all.hashes(), count)) == tally(all.dealt(places.size))

  found = loads(method, all.hashes(), count)
  prove every turn in 0..places.size { found[places[turn]] == all.dealt(places.size)[turn] } by {
    hits_are_a_hand(all, method, count, places, turn, all.terms())
    hits_are_a_hand(all, method, count, places, turn, all.cycle.extra)
  }

  prove every bucket in 0..count { found[bucket] == 0 or places.has(bucket) } by {
    load_by_laps(all, method, count, bucket)
    others_get_no_hits(all, method, count, places, bucket, all.terms())
  }

  model.tally_ignores_places(found, places, all.dealt(places.size))
}

proof fn modulo_deals_in_turn(all: Progression, count: BucketCount, period: Int) {
  require period == period_of(all.rise, count)
  claim period >= 1 and tally(loads(:modulo, all.hashes(), count)) == tally(all.dealt(period))

  places = range_list(0, period).map(i => i * all.rise % count)
  prove every j in 0..period {
    every i in 0..j { places[i] != places[j] }
  } by {
    cycles.repeats_each_period(all.rise, count, i, j)
  }

  prove every i in 0..all.terms() {
    Method.modulo.bucket(all.term(i), count) == places[i % period]
  } by {
    term_is_a_multiple(all, i)
  }

  dealing_gives_the_tally(all, :modulo, count, places)
}

proof fn term_is_a_multiple(all: Progression, index: Int) {
  require 0 <= index < all.terms()
  claim all.term(index) == index * all.rise
}

proof fn wide_steps_deal_in_turn(all: Progression, count: BucketCount) {
  require all.rise * count >= hash_space
  claim tally(loads(:multiply_shift, all.hashes(), count)) == tally(all.dealt(all.terms()))

  places =
    range_list(0, all.terms()).map(i => Int(Method.multiply_shift.bucket(all.term(i), count)))
  prove every j in 0..all.terms() {
    every i in 0..j { places[i] != places[j] }
  } by {
    term_is_a_multiple(all, i)
  }

  dealing_gives_the_tally(all, :multiply_shift, count, places)
}

// The first term that multiply-shift would put in this bucket or a later one.
spec fn Progression.run_start(self, bucket: Int, count: BucketCount) -> Int {
  (bucket * hash_space + @rise * count - 1) / (@rise * count)
}

proof fn term_reaches_bucket(all: Progression, count: BucketCount, index: Int, bucket: Int) {
  require 0 <= index < all.terms(), bucket >= 0
  claim (Method.multiply_shift.bucket(all.term(index), count) >= bucket)
    == (index >= all.run_start(bucket, count))
}

// Runs differ in length by at most one.
proof fn run_has_a_share(all: Progression, count: BucketCount, bucket: Int) {
  require bucket >= 0

  spec length = all.run_start(bucket + 1, count) - all.run_start(bucket, count)
  claim all.run_start(bucket, count) >= 0
  claim 0 <= all.shortest_run(count) <= length <= all.shortest_run(count) + 1
}

spec fn Progression.shortest_run(self, count: BucketCount) -> Int { hash_space / (@rise * count) }

proof fn hits_are_a_run(all: Progression, count: BucketCount, bucket: Int, terms: Int) {
  require bucket >= 0, 0 <= terms <= all.terms()
  decreases terms
  claim all.hits(:multiply_shift, count, bucket, terms)
    == min(terms, all.run_start(bucket + 1, count)) - min(terms, all.run_start(bucket, count))

  if terms > 0 {
    hits_are_a_run(all, count, bucket, terms - 1)
    term_reaches_bucket(all, count, terms - 1, bucket)
    term_reaches_bucket(all, count, terms - 1, bucket + 1)
  }
}

proof fn load_is_a_run(all: Progression, count: BucketCount, bucket: Int) {
  require bucket >= 0

  spec start = all.run_start(bucket, count)
  spec end = all.run_start(bucket + 1, count)
  claim load(:multiply_shift, all.hashes(), count, bucket)
    == all.cycle.laps * (min(all.terms(), end) - min(all.terms(), start))
      + (min(all.cycle.extra, end) - min(all.cycle.extra, start))

  load_by_laps(all, :multiply_shift, count, bucket)
  hits_are_a_run(all, count, bucket, all.cycle.extra)
}

// Whether the terms fill each of these buckets' runs, and occur `repeats` times.
spec fn Progression.are_whole_runs(
  self,
  start: Int,
  end: Int,
  repeats: Int,
  count: BucketCount,
) -> Bool {
  every bucket in start..end {
    @run_start(bucket + 1, count) <= @terms()
      and load(:multiply_shift, @hashes(), count, bucket)
        == repeats * (@run_start(bucket + 1, count) - @run_start(bucket, count))
  }
}

proof fn runs_have_five_parts(all: Progression, count: BucketCount, middle: Int, last: Int) {
  require middle
    == Method.multiply_shift.bucket(u32(min(all.cycle.extra, all.terms() - 1) * all.rise), count)
  require last == Method.multiply_shift.bucket(u32((all.terms() - 1) * all.rise), count)

  spec found = loads(:multiply_shift, all.hashes(), count)
  spec to_middle = tally(found[0..middle]).plus(even_tally(found[middle], 1))
  claim middle <= last
  claim all.are_whole_runs(0, middle, all.cycle.laps + Int(all.cycle.extra > 0), count)
  claim all.are_whole_runs(middle + 1, last, all.cycle.laps, count)
  claim tally(found)
    == if last == middle {
      to_middle
    } else {
      to_middle.plus(tally(found[middle + 1..last])).plus(even_tally(found[last], 1))
    }

  prove every bucket in middle + 1..last {
    all.are_whole_runs(bucket, bucket + 1, all.cycle.laps, count)
  } by {
    load_by_place(all, count, middle, last, bucket)
  }

  prove every bucket in last + 1..count { found[bucket] == 0 } by {
    load_by_place(all, count, middle, last, bucket)
  }

  model.tally_is_even(found, last + 1, count, 0)
  model.tally_splits(found, 0, last + 1, count)
  if last > middle { model.tally_splits(found, 0, middle + 1, last) }
}

proof fn load_by_place(all: Progression, count: BucketCount, middle: Int, last: Int, bucket: Int) {
  require middle
    == Method.multiply_shift.bucket(u32(min(all.cycle.extra, all.terms() - 1) * all.rise), count)
  require last == Method.multiply_shift.bucket(u32((all.terms() - 1) * all.rise), count)
  require bucket >= 0

  spec found = load(:multiply_shift, all.hashes(), count, bucket)
  spec length = all.run_start(bucket + 1, count) - all.run_start(bucket, count)
  claim middle <= last
  claim if bucket < last { all.run_start(bucket + 1, count) <= all.terms() }
  claim if bucket < middle {
    all.cycle.extra > 0 and found == (all.cycle.laps + 1) * length
  }

  claim if middle < bucket < last { found == all.cycle.laps * length }
  claim if bucket > last { found == 0 }

  edge = min(all.cycle.extra, all.terms() - 1)
  term_is_a_multiple(all, edge)
  term_reaches_bucket(all, count, edge, bucket)
  term_reaches_bucket(all, count, edge, bucket + 1)
  term_reaches_bucket(all, count, all.terms() - 1, bucket + 1)
  load_is_a_run(all, count, bucket)
}

proof fn runs_have_two_lengths(
  all: Progression,
  count: BucketCount,
  start: Int,
  end: Int,
  repeats: Int,
) {
  require 0 <= start <= end <= count, repeats >= 1, all.are_whole_runs(start, end, repeats, count)
  decreases end - start

  spec short = all.shortest_run(count)
  spec longer_runs = all.run_start(end, count) - all.run_start(start, count) - (end - start) * short
  claim 0 <= longer_runs <= end - start
  claim tally(loads(:multiply_shift, all.hashes(), count)[start..end])
    == two_loads(repeats * short, end - start - longer_runs, repeats * (short + 1), longer_runs)

  if end > start {
    runs_have_two_lengths(all, count, start, end - 1, repeats)
    run_has_a_share(all, count, end - 1)
    length = all.run_start(end, count) - all.run_start(end - 1, count)
    if length == short {
      add_to_two_loads(
        repeats * short,
        end - 1 - start - longer_runs,
        repeats * (short + 1),
        longer_runs,
      )
    } else {
      add_to_two_loads(
        repeats * short,
        end - start - longer_runs,
        repeats * (short + 1),
        longer_runs - 1,
      )
    }
  }
}

spec fn two_loads(low: Int, low_buckets: Int, high: Int, high_buckets: Int) -> model.Tally {
  opaque
  even_tally(low, low_buckets).plus(even_tally(high, high_buckets))
}

proof fn add_to_two_loads(low: Int, lows: Int, high: Int, highs: Int) {
  require lows >= 0, highs >= 0
  claim two_loads(low, lows, high, highs).plus(even_tally(low, 1))
    == two_loads(low, lows + 1, high, highs)
  claim two_loads(low, lows, high, highs).plus(even_tally(high, 1))
    == two_loads(low, lows, high, highs + 1)
}

proof fn runs_by_their_sum(
  all: Progression,
  count: BucketCount,
  start: Int,
  end: Int,
  repeats: Int,
  shorter: Int,
  longer_runs: Int,
) {
  spec terms =
    min(all.terms(), all.run_start(end, count)) - min(all.terms(), all.run_start(start, count))

  require 0 <= start < end <= count, repeats >= 1, all.are_whole_runs(start, end, repeats, count)
  require shorter == terms / (end - start), longer_runs == terms % (end - start)

  claim longer_runs >= 0
  claim tally(loads(:multiply_shift, all.hashes(), count)[start..end])
    == even_tally(repeats * shorter, end - start - longer_runs)
      .plus(even_tally(repeats * (shorter + 1), longer_runs))

  runs_have_two_lengths(all, count, start, end, repeats)
  run_has_a_share(all, count, end - 1)
  short = all.shortest_run(count)
  rest = terms - (end - start) * short
  if rest == end - start {
    division_is_unique(terms, end - start, short + 1, 0)
  } else {
    division_is_unique(terms, end - start, short, rest)
  }
}
