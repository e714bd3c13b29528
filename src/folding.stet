// The proof that a count's loads can be had from those of a multiple of it, since each of the finer
// buckets lies within one of the coarser. Nothing here is compiled.
import ./model { load, loads }
import ./reduce { BucketCount, Method, hash_space }

// A table of `finer` buckets that's folded into one of `coarser`.
pub spec data Fold { method: Method, finer: Int, coarser: Int }

// Where one of the finer buckets goes.
pub spec fn Fold.target(self, bucket: Int) -> Int {
  if not 1 <= @coarser <= @finer { return 0 }
  if @method is :multiply_shift { bucket / (@finer / @coarser) } else { bucket % @coarser }
}

// What a coarser bucket gets from these loads, which start at the finer bucket `first`.
pub spec fn Fold.gain(self, first: Int, loads: [Int], bucket: Int) -> Int {
  last = loads.last() else return 0
  @gain(first, loads[..loads.size - 1], bucket)
    + if @target(first + loads.size - 1) == bucket { last } else { 0 }
}

// Folding a table gives each bucket the load that counting the same hashes afresh would.
pub proof fn gives_the_loads(
  method: Method,
  hashes: [u32],
  finer: BucketCount,
  coarser: BucketCount,
) {
  require finer % coarser == 0, method is not :mask or finer == coarser
  decreases hashes.size

  spec fold = Fold { method, finer, coarser }
  claim every bucket in 0..coarser {
    fold.gain(0, loads(method, hashes, finer), bucket) == load(method, hashes, coarser, bucket)
  }

  if hashes.size > 0 {
    earlier = hashes[..hashes.size - 1]
    hash = hashes[hashes.size - 1]
    gives_the_loads(method, earlier, finer, coarser)
    target_is_the_bucket(method, hash, finer, coarser)
    one_more(
      fold,
      loads(method, earlier, finer),
      loads(method, hashes, finer),
      method.bucket(hash, finer),
    )
  }
}

proof fn target_is_the_bucket(method: Method, hash: u32, finer: BucketCount, coarser: BucketCount) {
  require finer % coarser == 0, method is not :mask or finer == coarser
  claim Fold { method, finer, coarser }.target(method.bucket(hash, finer))
    == method.bucket(hash, coarser)

  ratio = finer / coarser
  prove finer == ratio * coarser and ratio >= 1
  if method is :multiply_shift {
    bucket = hash * coarser / hash_space
    mul_monotonic(bucket * hash_space, hash * coarser, ratio)
  } else if method is :modulo {
    rest = hash % finer
    division_is_unique(hash, coarser, hash / finer * ratio + rest / coarser, rest % coarser)
  }
}

proof fn one_more(fold: Fold, before: [Int], after: [Int], at: Int) {
  require before.size == after.size, at >= 0
  require every i in 0..after.size { after[i] == before[i] + Int(i == at) }
  decreases after.size
  claim every bucket in 0..fold.coarser {
    fold.gain(0, after, bucket)
      == fold.gain(0, before, bucket) + Int(at < after.size and fold.target(at) == bucket)
  }

  if after.size > 0 {
    one_more(fold, before[..before.size - 1], after[..after.size - 1], at)
  }
}

pub proof fn zeros_give_nothing(fold: Fold, first: Int, loads: [Int]) {
  require every load in loads { load == 0 }
  decreases loads.size
  claim every bucket in 0..fold.coarser { fold.gain(first, loads, bucket) == 0 }

  if loads.size > 0 { zeros_give_nothing(fold, first, loads[..loads.size - 1]) }
}

pub proof fn gain_splits(fold: Fold, first: Int, loads: [Int], middle: Int, end: Int) {
  require 0 <= middle <= end <= loads.size
  decreases end
  claim every bucket in 0..fold.coarser {
    fold.gain(first, loads[..end], bucket)
      == fold.gain(first, loads[..middle], bucket)
        + fold.gain(first + middle, loads[middle..end], bucket)
  }

  if end > middle { gain_splits(fold, first, loads, middle, end - 1) }
}

// The loads all go to one bucket, as a run of multiply-shift's do.
pub proof fn gain_of_a_run(fold: Fold, first: Int, loads: [Int], target: Int) {
  require every at in first..first + loads.size { fold.target(at) == target }
  decreases loads.size
  claim every bucket in 0..fold.coarser {
    fold.gain(first, loads, bucket) == if bucket == target { loads.sum() } else { 0 }
  }

  if loads.size > 0 { gain_of_a_run(fold, first, loads[..loads.size - 1], target) }
}

// The loads go to neighboring buckets, as modulo's do.
pub proof fn gain_of_neighbors(fold: Fold, first: Int, loads: [Int], target: Int) {
  require every at in first..first + loads.size { fold.target(at) == target + at - first }
  decreases loads.size
  claim every bucket in 0..fold.coarser {
    fold.gain(first, loads, bucket) == (loads.get(bucket - target) else 0)
  }

  if loads.size > 0 {
    gain_of_neighbors(fold, first, loads[..loads.size - 1], target)
  }
}
