// Chooses the way to find each count's spread. Every way gives the same figures, so the choice only
// affects time and memory. survey.stet carries it out.
import ./cycles { Cycle }
import ./laps { Laps }
import ./progression { Progression }
import ./reduce { BucketCount, hash_space }
import ./samples { Sample }

pub type Way =
  | progression(Progression)  // Work out all the loads at once (progression.stet).
  | laps(Laps)  // Work out each bucket's load in turn (laps.stet).
  | sort  // Sort the hashes' buckets, with no table (spread.stet).
  | sweep  // Group the hashes, and count a part of the table at a time (sweep.stet).
  | table  // Count the hashes into a whole table (streaming.stet).

// With more buckets for each hash than this, sorting the hashes is quicker than reading the table.
const max_buckets_per_hash = 128

// A larger table than this falls out of a core's cache, so it pays to group the hashes first.
const max_cached_buckets = 1 << 21

// But the groups take 3 bytes for each hash, and a worker's table only about 1 for each bucket.
const max_grouped_hashes_per_bucket = 4

// Has each count once, in the order given.
pub fn choose(sample: Sample, counts: [BucketCount]) -> Map<BucketCount, Way> {
  claim every count in counts { result.has(count) }
  claim every _, way in result { way.suits(sample) }

  // If the hashes are worth grouping for one count, the others may use the groups too.
  has_groups = sample is :grouped(_) or counts.any(count => is_worth_grouping(sample, count))
  var ways = Map<BucketCount, Way>()
  for count in counts { ways[count] = way_for(sample, count, has_groups) }
  ways
}

fn way_for(sample: Sample, count: BucketCount, has_groups: Bool) -> Way {
  claim result.suits(sample)

  if sample is :sequence(size, step) {
    cycle = Cycle.of_sequence(size, step)

    // This takes a few steps, whatever the size and the count.
    if Progression.of_cycle(cycle) is some(rising) { return :progression(rising) }

    // Laps would be right for a shorter sequence too. But it visits every bucket that a whole lap
    // would reach, which may be billions for a handful of hashes. So it's kept for the sizes at
    // which counting would take ever longer.
    if size > hash_space { return :laps(Laps.new(cycle)) }
  }

  if count / max_buckets_per_hash > sample.size() { return :sort }
  if has_groups and count > max_cached_buckets { :sweep } else { :table }
}

fn is_worth_grouping(sample: Sample, count: BucketCount) -> Bool {
  way_for(sample, count, has_groups: true) is :sweep
    and sample.size() <= max_grouped_hashes_per_bucket * count
}

// Whether the arithmetic is for this sample, or the sample is short enough to be counted this way.
pub spec fn Way.suits(self, sample: Sample) -> Bool {
  match self {
    :progression(rising) => rising.cycle.hashes() == sample.hashes()
    :laps(repeating) => repeating.cycle.hashes() == sample.hashes()
    :sort => sample.size() < 1 << 25
    :sweep | :table => sample is not :sequence(_, _) or sample.size() <= hash_space
  }
}
