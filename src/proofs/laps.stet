// Why a bucket's load is its chain's length for each whole lap, plus the terms that the last
// reaches.
part of laps

spec fn Laps.place_of(self, term: Int) -> Int { term * @cycle.gap * @inverse % hash_space }

// Which term the hash at this index is.
spec fn Laps.term_at(self, index: Int) -> Int { index * (@cycle.step / @cycle.gap) % @cycle.period }

// How often a term is among the first `size` hashes.
spec fn Laps.repeats(self, term: Int, size: Int) -> Int {
  opaque
  size / @cycle.period + Int(@place_of(term) < size % @cycle.period * @cycle.gap)
}

proof fn scaling_keeps_the_remainder(all: Laps, number: Int) {
  require number >= 0
  claim number * all.cycle.gap % hash_space == number % all.cycle.period * all.cycle.gap
}

proof fn remainder_multiplies(a: Int, b: Int, divisor: Int) {
  require a >= 0, b >= 0, divisor >= 1
  claim a % divisor * b % divisor == a * b % divisor
}

proof fn hash_is_a_term(all: Laps, index: Int) {
  require index >= 0
  claim 0 <= all.term_at(index) < all.cycle.period
  claim index * all.cycle.step % hash_space == all.term_at(index) * all.cycle.gap
}

// Multiplying by both a number and its inverse changes nothing.
proof fn inverse_undoes(number: Int, a: Int, b: Int, divisor: Int) {
  require number >= 0, a >= 0, b >= 0, divisor >= 1, a * b % divisor == 1 % divisor
  claim number * a % divisor * b % divisor == number % divisor
}

proof fn term_has_its_turn(all: Laps, term: Int, index: Int) {
  spec turn = term * all.inverse % all.cycle.period

  require 0 <= term < all.cycle.period, index >= 0

  claim all.place_of(term) == turn * all.cycle.gap
  claim (turn == index % all.cycle.period) == (term == all.term_at(index))

  (factor, inverse) = (Int(all.cycle.step / all.cycle.gap), Int(all.inverse))
  scaling_keeps_the_remainder(all, factor * inverse)
  inverse_undoes(term, inverse, factor, all.cycle.period)
  remainder_multiplies(index, factor, all.cycle.period)
}

proof fn one_more_hash(all: Laps, term: Int, size: Int) {
  require 0 <= term < all.cycle.period, size >= 0
  claim all.repeats(term, 0) == 0
  claim all.repeats(term, size + 1) == all.repeats(term, size) + Int(term == all.term_at(size))

  term_has_its_turn(all, term, size)
}

// Some evenly spaced terms.
spec data Chain { first: Int, stride: Int, length: Int }

spec fn Chain.has(self, term: Int) -> Bool {
  @stride >= 1 and @first <= term < @first + @length * @stride and (term - @first) % @stride == 0
}

spec fn Chain.is_within(self, terms: Int) -> Bool {
  @first >= 0 and @stride >= 1 and @length >= 0 and @first + (@length - 1) * @stride < terms
}

// How many of the first `size` hashes are in the chain.
spec fn Laps.load_of(self, chain: Chain, size: Int) -> Int {
  decreases chain.length

  if chain.length <= 0 { return 0 }
  shorter = Chain { ..chain, length: chain.length - 1 }
  @load_of(shorter, size) + @repeats(chain.first + shorter.length * chain.stride, size)
}

proof fn places_are_evenly_spaced(all: Laps, first: Int, stride: Int, index: Int) {
  require first >= 0, stride >= 0, index >= 0
  claim all.place_of(first + index * stride)
    == (all.place_of(first) + index * all.place_of(stride)) % hash_space
}

proof fn places_give_the_load(all: Laps, first: Int, stride: Int, length: Int) {
  spec last_lap = all.cycle.extra * all.cycle.gap

  require first >= 0, stride >= 0, length >= 0
  decreases length

  claim all.load_of(Chain { first, stride, length }, all.cycle.size)
    == all.cycle.laps * length
      + strides.number_below(last_lap, all.place_of(first), all.place_of(stride), length)

  if length > 0 {
    places_give_the_load(all, first, stride, length - 1)
    places_are_evenly_spaced(all, first, stride, length - 1)
  }
}

proof fn one_more_hash_in_chain(all: Laps, chain: Chain, size: Int) {
  require chain.is_within(all.cycle.period), size >= 0
  decreases chain.length
  claim all.load_of(chain, 0) == 0
  claim all.load_of(chain, size + 1) == all.load_of(chain, size) + Int(chain.has(all.term_at(size)))

  if chain.length > 0 {
    one_more_hash_in_chain(all, Chain { ..chain, length: chain.length - 1 }, size)
    one_more_hash(all, chain.first + (chain.length - 1) * chain.stride, size)
  }
}

spec fn Laps.bucket_of(self, method: Method, count: BucketCount, term: Int) -> Int {
  opaque
  method.bucket(u32((term * @cycle.gap).floor_mod(hash_space)), count)
}

proof fn chain_has_the_load(
  all: Laps,
  method: Method,
  count: BucketCount,
  bucket: Int,
  chain: Chain,
  size: Int,
) {
  require chain.is_within(all.cycle.period), size >= 0
  require every term in 0..all.cycle.period {
    (all.bucket_of(method, count, term) == bucket) == chain.has(term)
  }

  decreases size
  claim load(method, sequence_hashes(size, all.cycle.step), count, bucket)
    == all.load_of(chain, size)

  one_more_hash_in_chain(all, chain, max(0, size - 1))
  if size > 0 {
    chain_has_the_load(all, method, count, bucket, chain, size - 1)
    hash_is_a_term(all, size - 1)
    hashes = sequence_hashes(size, all.cycle.step)
    prove method.bucket(hashes[size - 1], count)
      == all.bucket_of(method, count, all.term_at(size - 1))
  }
}

spec fn Laps.first_term(self, method: Method, chains: BucketCount, index: Int) -> Int {
  if method is :modulo { index } else { (index * @cycle.period + chains - 1) / chains }
}

spec fn Laps.chain(self, method: Method, chains: BucketCount, index: Int) -> Chain {
  first = @first_term(method, chains, index)
  if method is :modulo {
    Chain { first, stride: chains, length: (@cycle.period - index + chains - 1) / chains }
  } else {
    Chain { first, stride: 1, length: @first_term(method, chains, index + 1) - first }
  }
}

spec fn Laps.chain_loads(self, method: Method, chains: BucketCount) -> [Int] {
  opaque

  claim result.size == chains
  claim every i in 0..chains {
    result[i] == @load_of(@chain(method, chains, i), @cycle.size)
  }

  range_list(0, chains).map(i => @load_of(@chain(method, chains, i), @cycle.size))
}

spec fn Laps.chain_of(self, method: Method, chains: BucketCount, term: Int) -> Int {
  if method is :modulo { term % chains } else { term * chains / @cycle.period }
}

proof fn chain_has_a_share(all: Laps, method: Method, chains: BucketCount, index: Int) {
  spec (chain, shortest) = (all.chain(method, chains, index), all.cycle.period / chains)

  require 0 <= index < chains <= all.cycle.period

  claim chain.length
    == shortest + Int(
      if method is :modulo {
        index + shortest * chains < all.cycle.period
      } else {
        (chain.first + shortest) * chains < (index + 1) * all.cycle.period
      }
    )

  claim chain.length >= 1 and chain.is_within(all.cycle.period)
}

proof fn chain_has_its_terms(
  all: Laps,
  method: Method,
  chains: BucketCount,
  index: Int,
  term: Int,
) {
  require 0 <= index < chains <= all.cycle.period, 0 <= term < all.cycle.period
  claim 0 <= all.chain_of(method, chains, term) < chains
  claim all.chain(method, chains, index).has(term) == (all.chain_of(method, chains, term) == index)

  // Without these steps, the search is slow and may fail.
  if method is :modulo {
    if term >= index and (term - index) % chains == 0 {
      division_is_unique(term, chains, (term - index) / chains, index)
    }
  } else {
    run_reaches_term(all, chains, index, term)
    run_reaches_term(all, chains, index + 1, term)
  }
}

proof fn run_reaches_term(all: Laps, chains: BucketCount, index: Int, term: Int) {
  require index >= 0, term >= 0
  claim (all.first_term(:multiply_shift, chains, index) <= term)
    == (index <= all.chain_of(:multiply_shift, chains, term))
}

proof fn term_has_a_bucket(all: Laps, method: Method, count: BucketCount, term: Int) {
  spec bucket = all.bucket_of(method, count, term)

  require method is not :mask, 0 <= term < all.cycle.period

  claim 0 <= bucket < count
  claim bucket
    == if method is :modulo {
      term * all.cycle.gap % count
    } else {
      term * count / all.cycle.period
    }

  prove 0 <= term * all.cycle.gap < hash_space
  division_is_unique(
    term * all.cycle.gap * count,
    hash_space,
    term * count / all.cycle.period,
    term * count % all.cycle.period * all.cycle.gap,
  )
}

proof fn chains_are_buckets(all: Laps, method: Method, count: BucketCount, a: Int, b: Int) {
  spec chains = all.chain_count(method, count)

  require method is not :mask, 0 <= a < all.cycle.period, 0 <= b < all.cycle.period

  claim (all.bucket_of(method, count, a) == all.bucket_of(method, count, b))
    == (all.chain_of(method, chains, a) == all.chain_of(method, chains, b))

  term_has_a_bucket(all, method, count, a)
  term_has_a_bucket(all, method, count, b)
  if method is :modulo {
    cycles.repeats_each_period(all.cycle.gap, count, a, b)
  } else if count > all.cycle.period {
    prove if a < b { a * count / all.cycle.period < b * count / all.cycle.period }
  }
}

// The bucket that a chain's terms share.
spec fn Laps.home(
  self,
  method: Method,
  count: BucketCount,
  chains: BucketCount,
  index: Int,
) -> Int {
  opaque
  @bucket_of(method, count, @first_term(method, chains, index))
}

proof fn chain_fills_its_home(
  all: Laps,
  method: Method,
  count: BucketCount,
  chains: BucketCount,
  index: Int,
  term: Int,
) {
  spec (home, chain) = (all.home(method, count, chains, index), all.chain(method, chains, index))

  require method is not :mask, chains == all.chain_count(method, count)
  require 0 <= index < chains, 0 <= term < all.cycle.period

  claim 0 <= home < count,
    0 <= chain.first < all.cycle.period,
    all.chain_of(method, chains, chain.first) == index
  claim (all.bucket_of(method, count, term) == home)
    == (all.chain_of(method, chains, term) == index)

  chain_has_a_share(all, method, chains, index)
  chain_has_its_terms(all, method, chains, index, chain.first)
  chains_are_buckets(all, method, count, term, chain.first)
}

proof fn chains_give_the_tally(all: Laps, method: Method, count: BucketCount, chains: BucketCount) {
  spec found = loads(method, all.cycle.hashes(), count)

  require method is not :mask, chains == all.chain_count(method, count)

  claim tally(found) == tally(all.chain_loads(method, chains))

  homes = range_list(0, chains).map(i => all.home(method, count, chains, i))
  prove every i in 0..chains {
    0 <= homes[i] < count and found[homes[i]] == all.chain_loads(method, chains)[i]
  } by {
    chain = all.chain(method, chains, i)
    chain_fills_its_home(all, method, count, chains, i, 0)
    chain_has_a_share(all, method, chains, i)
    prove every term in 0..all.cycle.period {
      (all.bucket_of(method, count, term) == homes[i]) == chain.has(term)
    } by {
      chain_fills_its_home(all, method, count, chains, i, term)
      chain_has_its_terms(all, method, chains, i, term)
    }

    chain_has_the_load(all, method, count, homes[i], chain, all.cycle.size)
  }

  prove every j in 0..chains {
    every i in 0..j { homes[i] != homes[j] }
  } by {
    chain_fills_its_home(all, method, count, chains, j, 0)
    chain_fills_its_home(all, method, count, chains, i, all.first_term(method, chains, j))
  }

  prove every bucket in 0..count { found[bucket] == 0 or homes.has(bucket) } by {
    nothing = Chain { first: 0, stride: 1, length: 0 }
    prove every term in 0..all.cycle.period { all.bucket_of(method, count, term) != bucket } by {
      index = all.chain_of(method, chains, term)
      chain_fills_its_home(all, method, count, chains, index, term)
      prove homes[index] == bucket
    }

    chain_has_the_load(all, method, count, bucket, nothing, all.cycle.size)
  }

  model.tally_ignores_places(found, homes, all.chain_loads(method, chains))
}
