// Counts into several tables in one pass over the hashes, of which each core takes a part.
import parallel
import cpu/simd512
import ./counters { Counters }
import ./model
import ./reduce { BucketCount, Method, hash_space }
import ./samples { Sample, block_size }

pub data Table { method: Method, size: BucketCount }

// Whether each table has these hashes' loads.
pub spec fn are_counted(all: [Counters], tables: [Table], hashes: [u32]) -> Bool {
  all.size == tables.size
    and every i, table in tables { all[i].holds(table.method, hashes, table.size) }
}

pub fn count(sample: Sample, tables: [Table], workers: Int) -> List<Counters> {
  require workers >= 1
  claim are_counted(result, tables, sample.hashes())

  // The workers' tables are merged before many of their loads pass a byte, where a bucket starts to
  // take nine. Small tables aren't worth stopping for.
  largest = tables.map(table => Int(table.size)).max() else 0
  rounds = sample.size().ceil_div(max(1 << 30, 128 * largest * workers))

  spec all_parts = rounds * workers
  var merged = List<Counters>()
  for round in 0..rounds {
    parts = parallel.filled_by(workers, worker => {
      count_part(sample, round * workers + worker, rounds * workers, tables)
    })

    for worker, part in take parts {
      spec done = round * workers + worker

      invariant has_merged(merged, tables, sample, done, all_parts)

      proof samples.parts_make_the_whole(sample, done, all_parts)
      if merged.is_empty() {
        merged = part
      } else {
        spec earlier = merged
        merge(tables, part, edit merged)
        prove every i, table in tables {
          merged[i].holds(table.method, sample.parts(0, done + 1, all_parts), table.size)
        } by {
          counters.folding_adds_the_hashes(
            merged[i],
            earlier[i],
            part[i],
            table.method,
            sample.parts(0, done, all_parts),
            sample.parts(done, done + 1, all_parts),
            table.size,
            table.size,
          )
        }
      }
    }
  }

  proof samples.parts_make_the_whole(sample, 0, all_parts)
  merged
}

spec fn has_merged(
  merged: [Counters],
  tables: [Table],
  sample: Sample,
  done: Int,
  parts: Int,
) -> Bool {
  if done == 0 {
    merged.size == 0
  } else {
    are_counted(merged, tables, sample.parts(0, done, parts))
  }
}

fn merge(tables: [Table], part: [Counters], edit merged: [Counters]) {
  require part.size == tables.size, merged.size == tables.size
  claim every i in 0..tables.size {
    merged[i].has_folded((old merged)[i], tables[i].method, part[i])
  }

  merged.parallel_each((i, edit total) => total.fold_in_table(tables[i].method, part[i]))
}

fn count_part(sample: Sample, part: Int, parts: Int, tables: [Table]) -> List<Counters> {
  claim are_counted(result, tables, sample.parts(part, part + 1, parts))

  var counters = tables.map(table => Counters.new(table.size)), buckets = [u32(0); block_size]
  var cursor = sample.start_part(part, parts), block = [u32(0); block_size]
  spec var seen: [u32] = []
  loop {
    invariant seen + sample.unread(cursor) == sample.parts(part, part + 1, parts)
    invariant are_counted(counters, tables, seen)

    size = sample.read(edit cursor, edit block)
    if size == 0 { return counters }
    for i, table in tables {
      invariant counters.size == tables.size
      invariant every k, other in tables {
        counters[k].holds(other.method, if k < i { seen + block[..size] } else { seen }, other.size)
      }

      find_buckets(table.method, block[..size], table.size, edit buckets[..size])
      proof model.buckets_give_the_loads(table.method, block[..size], table.size, buckets[..size])
      counters[i].count(buckets[..size])
    }

    spec seen = seen + block[..size]
  }
}

// Gives the timed loop's buckets, but with no division for modulo.
pub simd fn find_buckets(method: Method, hashes: [u32], count: BucketCount, edit buckets: [u32]) {
  require buckets.size == hashes.size
  claim every i in 0..hashes.size { buckets[i] == method.bucket(hashes[i], count) }

  simd512.enable()
  narrow_count = u32.of(count) else {
    buckets.copy_from(hashes)
    return
  }

  if method is :modulo {
    reciprocal = u32.max_value() / narrow_count
    for i, hash in hashes { buckets[i] = remainder(hash, narrow_count, reciprocal) }
  } else if method is :multiply_shift {
    for i, hash in hashes {
      buckets[i] = Method.multiply_shift.bucket(hash, narrow_count)
    }
  } else {
    for i, hash in hashes { buckets[i] = Method.mask.bucket(hash, narrow_count) }
  }
}

inline fn remainder(hash: u32, count: u32, reciprocal: u32) -> u32 {
  require count >= 1, reciprocal == (hash_space - 1) / count
  claim result == hash % count

  quotient = u32((u64(hash) * u64(reciprocal)) >> 32)
  proof { quotient_is_close(hash, count, reciprocal, quotient) }
  rest = hash -% quotient *% count
  min(rest, rest -% count)
}

// The quotient is right, or one too small.
proof fn quotient_is_close(hash: Int, count: Int, reciprocal: Int, quotient: Int) {
  require 0 <= hash < hash_space, count >= 1
  require reciprocal == (hash_space - 1) / count, quotient == hash * reciprocal / hash_space
  claim 0 <= quotient * count <= hash
  claim hash % count == hash - quotient * count or hash % count == hash - quotient * count - count
  claim hash - quotient * count < 2 * count

  // The reciprocal is short by at most 1, so the product is short by at most the hash.
  prove hash * (hash_space - count) <= hash * (reciprocal * count) <= hash * hash_space
}
