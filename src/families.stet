// Which counts can share a table. If one count divides another, both modulo and multiply-shift put
// each of the larger's buckets within one of the smaller's. So only the larger has to be counted.
import ./reduce { BucketCount }

pub data Family { size: BucketCount, counts: List<BucketCount> }

pub spec fn Family.is_sound(self) -> Bool {
  every count in @counts { @size % count == 0 }
}

// A table that's been enlarged to serve more counts should still be quick to count in.
const max_common_multiple = 1 << 16

// Returns the largest family first.
pub fn of_counts(counts: [BucketCount]) -> List<Family> {
  claim every family in result { family.is_sound() }

  var families = List<Family>()
  for count in reverse Set.of(counts).keys().sorted() {
    if families.find_where(family => family.size % count == 0) is some(index) {
      families[index].counts.push(count)
    } else if families.find_where(family => can_enlarge(family.size, count)) is some(index) {
      families[index].size = least_common_multiple(families[index].size, count)
      families[index].counts.push(count)
    } else {
      families.push(Family { size: count, counts: [count] })
    }
  }

  families
}

fn can_enlarge(size: BucketCount, count: BucketCount) -> Bool {
  size <= max_common_multiple and least_common_multiple(size, count) <= max_common_multiple
}

fn least_common_multiple(a: BucketCount, b: BucketCount) -> Int {
  claim result % b == 0
  claim every divisor: BucketCount {
    if a % divisor == 0 { result % divisor == 0 }
  }

  a / a.gcd(b) * b
}

test "counts share a table if one divides another, or they have a small common multiple" {
  expect of_counts([12, 1000, 1024, 1_000_003, 1 << 20, 12]) == [
    Family { size: 1 << 20, counts: [1 << 20, 1024] },
    Family { size: 1_000_003, counts: [1_000_003] },
    Family { size: 3000, counts: [1000, 12] },
  ]
}

test "each count is in one family, and divides its size" (numbers: List<u8>) {
  counts: List<BucketCount> = numbers.map(number => Int(number) + 1)
  families = of_counts(counts)
  expect families.flat_map(family => family.counts).sorted() == Set.of(counts).keys().sorted()
  expect families.all(family => family.counts.all(count => family.size % count == 0))
}
