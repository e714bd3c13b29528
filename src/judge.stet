// Judges each method for each count, by the spread of a sample's distinct hashes.
part proofs/judge

import ./distinct
import ./model { are_stuck, loads, without_repeats }
import ./reduce { BucketCount, Method }
import ./samples { Sample }
import ./spread { Spread }
import ./stuck
import ./survey { Survey }
import ./verdicts { Advice, Bounds, DistinctCount, JudgedRow }

// All that --judge says about a sample, apart from its size.
pub data Judgement { distinct: DistinctCount, stuck_bits: u32, sections: List<Section> }

pub data Section { count: BucketCount, bounds: Bounds, rows: List<JudgedRow>, advice: Advice }

// Whether this is the right judgement of the hashes, which may have repeats.
pub spec fn Judgement.is_for(self, hashes: [u32], counts: [BucketCount]) -> Bool {
  @distinct == without_repeats(hashes).size
    and are_stuck(@stuck_bits, hashes)
    and @sections.size == counts.size
    and every i, each in @sections { each.is_for(without_repeats(hashes), counts[i]) }
}

spec fn Section.is_for(self, hashes: [u32], count: BucketCount) -> Bool {
  @count == count
    and @bounds.are_for(hashes.size, count)
    and @rows.map(row => row.method) == reduce.methods_for(count)
    and @advice.follows_from(@rows)
    and every row in @rows {
      row.pairs == model.pairs(row.method, hashes, count)
        and is_greatest(row.max_load, loads(row.method, hashes, count))
        and row.has_its_verdict(@bounds)
    }
}

spec fn is_greatest(max_load: Int, loads: [Int]) -> Bool {
  loads.has(max_load) and every load in loads { load <= max_load }
}

// Whether the method to use, if there's one, keeps these hashes' pairs within their limit, and
// every bucket within their cap.
pub spec fn Section.keeps_in_bounds(self, hashes: [u32]) -> Bool {
  opaque
  :use(method) = @advice else return true
  @bounds.are_for(hashes.size, @count)
    and model.pairs(method, hashes, @count) <= @bounds.limit
    and every load in loads(method, hashes, @count) { load <= @bounds.cap }
}

// Samples with the same values have just one right judgement, whatever their order and repeats.
pub proof fn repeats_and_order_change_nothing(
  a: Judgement,
  b: Judgement,
  hashes: [u32],
  others: [u32],
  counts: [BucketCount],
) {
  require every hash: u32 { hashes.has(hash) == others.has(hash) }
  require a.is_for(hashes, counts), b.is_for(others, counts)
  claim a == b

  (once, others_once) = (without_repeats(hashes), without_repeats(others))
  prove is_permutation(once, others_once)
  same_values_stick_alike(a.stuck_bits, hashes, others)
  prove every i, count in counts { a.sections[i] == b.sections[i] } by {
    section_ignores_order(a.sections[i], once, others_once, count)
    one_section_is_right(a.sections[i], b.sections[i], others_once, count)
  }
}

pub fn run(sample: Sample, counts: [BucketCount], cores: Int) -> Judgement {
  require cores >= 1
  claim result.is_for(sample.hashes(), counts)
  claim every each in result.sections { each.keeps_in_bounds(without_repeats(sample.hashes())) }

  hashes = distinct.hashes_of(sample)
  proof samples.has_its_size(hashes)
  spreads = survey.run(hashes, counts, cores)
  judgement = Judgement {
    distinct: hashes.size(),
    stuck_bits: stuck.bits_of(hashes),
    sections: counts.map(count => section(spreads, hashes.size(), count)),
  }

  proof same_values_stick_alike(judgement.stuck_bits, hashes.hashes(), sample.hashes())
  prove every i, each in judgement.sections {
    each.is_for(without_repeats(sample.hashes()), counts[i])
  } by {
    section_ignores_order(each, hashes.hashes(), without_repeats(sample.hashes()), counts[i])
  }

  prove every each in judgement.sections {
    each.keeps_in_bounds(without_repeats(sample.hashes()))
  } by {
    right_section_keeps_in_bounds(each, without_repeats(sample.hashes()))
  }

  judgement
}

fn section(spreads: Survey, size: DistinctCount, count: BucketCount) -> Section {
  proved require size == spreads.hashes.size
  claim result.is_for(spreads.hashes, count)

  bounds = Bounds.new(size, count)
  rows = reduce.methods_for(count).map(method => {
    found = spreads.get(method, count)
    proof model.squares_give_the_pairs(method, spreads.hashes, count)
    pairs = pairs_in(found, size)
    verdict = bounds.verdict(pairs, found.max_load)
    JudgedRow { method, pairs, max_load: found.max_load, verdict }
  })

  Section { count, bounds, rows, advice: verdicts.advice(rows) }
}

// A bucket has load * (load - 1) / 2 pairs, and the loads add up to the number of hashes.
fn pairs_in(found: Spread, size: DistinctCount) -> Int { Int((found.sum_of_squares - size) / 2) }

pub fn Judgement.has_a_method_for_each_count(self) -> Bool {
  @sections.all(each => each.advice is :use(_))
}
