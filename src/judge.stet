// Judges each method for each count, by the spread of a sample's distinct hashes.
import ./distinct
import ./reduce { BucketCount }
import ./samples { Sample }
import ./spread { Spread }
import ./stuck
import ./survey { Survey }
import ./verdicts { Advice, DistinctCount, Row }

// All that --judge says about a sample, apart from its size.
pub data Judgement { distinct: DistinctCount, stuck_bits: u32, sections: List<Section> }

pub data Section { count: BucketCount, limit: Int, rows: List<Row>, advice: Advice }

pub fn run(sample: Sample, counts: [BucketCount], cores: Int) -> Judgement {
  require cores >= 1

  hashes = distinct.hashes_of(sample)
  spreads = survey.run(hashes, counts, cores)
  Judgement {
    distinct: hashes.size(),
    stuck_bits: stuck.bits_of(hashes),
    sections: counts.map(count => section(spreads, hashes.size(), count)),
  }
}

fn section(spreads: Survey, size: DistinctCount, count: BucketCount) -> Section {
  limit = verdicts.limit(size, count)
  rows = reduce.methods_for(count).map(method => {
    found = spreads.get(method, count)
    pairs = pairs_in(found, size)
    Row { method, pairs, max_load: found.max_load, verdict: verdicts.verdict(pairs, limit, size) }
  })

  Section { count, limit, rows, advice: verdicts.advice(rows) }
}

// A bucket has load * (load - 1) / 2 pairs, and the loads add up to the number of hashes.
fn pairs_in(found: Spread, size: DistinctCount) -> Int { Int((found.sum_of_squares - size) / 2) }

pub fn Judgement.has_a_method_for_each_count(self) -> Bool {
  @sections.all(each => each.advice is :use(_))
}
