// The ways of turning a 32-bit hash into a bucket number.
must not panic

// How many different hashes there are.
pub const hash_space = 1 << 32

pub type BucketCount = Int where 1 <= it <= hash_space

// A method's cost is just its rank, from the cheapest.
pub table Method | label: Str       | cost: Int {
  modulo         | "modulo"         | 3
  multiply_shift | "multiply-shift" | 2
  mask           | "mask"           | 1
}

// A method's times are found by its label.
claim every a: Method {
  every b: Method { a == b or a.label != b.label }
}

// The methods that are worth comparing. Unless the count is a power of two, a mask would never
// reach some of the buckets.
pub fn methods_for(count: BucketCount) -> List<Method> {
  claim result
    == if count.is_power_of_two() {
      [:modulo, :multiply_shift, :mask]
    } else {
      [:modulo, :multiply_shift]
    }

  Method.all.filter(method => method is not :mask or count.is_power_of_two())
}

pub inline fn Method.bucket(self, hash: u32, count: BucketCount) -> u32 {
  claim result < count
  claim match self {
    :modulo => result == hash % count
    :multiply_shift => result == hash * count / hash_space
    :mask => if count.is_power_of_two() { result == hash % count }
  }

  match self {
    :modulo => u32(u64(hash) % u64(count))
    :multiply_shift => u32((u64(hash) * u64(count)) >> 32)
    :mask => hash & u32(count - 1)
  }
}
