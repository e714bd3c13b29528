// A sample's hashes, grouped by their top 12 bits. Under either method, a group's buckets are a run
// of at most 2^20 neighbors, so this one grouping keeps the counting for every count in the cache.
part proofs/groups

import parallel
import cpu/simd512
import ./samples { Cursor, Sample, SampleSize, block_size }

const low_bits = 20
pub const group_width = 1 << low_bits
pub const group_count = 1 << (32 - low_bits)

// A group takes room in a store by the chunk. A hash takes three bytes, as its group has the rest.
const chunk_size = 128
const hash_bytes = 3
const chunk_bytes = chunk_size * hash_bytes

// A store's positions have to fit in 32 bits, and its unused room takes address space.
const max_store_size = 1 << 26

// How many hashes ahead a store's memory is fetched as it's written, and chunks as it's read.
const write_ahead = 32
const read_ahead = 4

// Hashes are read back in short blocks, so that the next are fetched while these are counted.
const read_block = 256

// Some of the hashes. `chunks` lists each group's chunks. All are full but the last, whose first
// free position is in `ends`.
type Store {
  bytes: List<u8>,
  chunks: List<List<u32>>,
  ends: [u32; group_count],
  used_chunks: u32,
  hashes: ProofOnly<List<u32>>,
}

pub spec fn in_group(hashes: [u32], group: Int) -> [u32] {
  hashes.filter(hash => hash / group_width == group)
}

spec fn hashes_in(stores: [Store]) -> [u32] { stores.flat_map(store => store.hashes) }

pub type Groups {
  stores: List<Store>,
  pub readonly size: SampleSize,
  pub readonly picks: List<u32>,
}
  claim every store in @stores { store.is_valid() }
  claim @size == hashes_in(@stores).size

// The hashes that were added, in that order.
pub spec fn Groups.hashes(self) -> [u32] { hashes_in(@stores) }

// Groups one worker's hashes as they come. It also keeps one in every `pick_interval` in its
// original order, for the timed excerpt.
pub type Grouper {
  store_size: Size,
  pick_interval: SampleSize,
  stores: List<Store>,
  room: Size,
  pub readonly size: Int,
  picks: List<u32>,
}
  claim every store in @stores { store.is_valid() }
  claim @size == hashes_in(@stores).size

pub spec fn Grouper.hashes(self) -> [u32] { hashes_in(@stores) }

// It sets room aside for `expected` hashes at a time, and only touches the memory that it fills.
pub fn Grouper.new(expected: Int, pick_interval: SampleSize) -> Grouper {
  claim result.hashes() == []

  Grouper {
    store_size: expected.clamp(1, max_store_size),
    pick_interval,
    stores: [],
    room: 0,
    size: 0,
    picks: [],
  }
}

pub fn Grouper.add(edit self, hashes: [u32]) {
  claim @hashes() == (old self).hashes() + hashes

  for i in (-@size).floor_mod(@pick_interval)..hashes.size by @pick_interval {
    @picks.push(hashes[i])
  }

  @size += hashes.size

  var at: Size = 0
  while at < hashes.size {
    invariant at <= hashes.size, every store in @stores { store.is_valid() }
    invariant hashes_in(@stores) == (old self).hashes() + hashes[..at]

    if @room == 0 {
      @stores.push(Store.new(@store_size))
      @room = @store_size
    }

    fitting = hashes[at..].first_items(@room)
    @stores[@stores.size - 1].add(fitting)
    (at, @room) = (at + fitting.size, @room - fitting.size)
  }
}

// Between them, the groupers need at least one hash.
pub fn Groups.join(take groupers: List<Grouper>) -> Groups {
  claim result.hashes() == groupers.flat_map(grouper => grouper.hashes())

  var stores = List<Store>(), size = 0, picks = List<u32>()
  for grouper in take groupers {
    size += grouper.size
    picks.extend(grouper.picks)
    stores.append(take grouper.stores)
  }

  Groups { stores, size, picks }
}

pub fn Groups.of(sample: Sample, workers: Int) -> Groups {
  require workers >= 1
  claim result.hashes() == sample.hashes()

  groupers = parallel.filled_by(workers, worker => group_part(sample, worker, workers))
  proof groupers_have_the_sample(sample, groupers, workers)
  Groups.join(groupers)
}

fn group_part(sample: Sample, part: Int, parts: Int) -> Grouper {
  claim result.hashes() == sample.parts(part, part + 1, parts)

  var grouper = Grouper.new(sample.size().ceil_div(parts), sample.size().ceil_div(block_size))
  var cursor = sample.start_part(part, parts), block = [u32(0); block_size]
  loop {
    invariant grouper.hashes() + sample.unread(cursor) == sample.parts(part, part + 1, parts)

    size = sample.read(edit cursor, edit block)
    if size == 0 { return grouper }
    grouper.add(block[..size])
  }
}

// A pile is the hashes that one store has of one group. They're numbered store by store.
pub fn Groups.pile_count(self) -> Int { @stores.size * group_count }

spec fn Groups.pile(self, index: Int) -> [u32] {
  store = @stores.get(index / group_count) else return []
  in_group(store.hashes, index % group_count)
}

pub spec fn Groups.piles(self, first: Int, end: Int, stride: Int) -> [u32] {
  decreases end - first

  if first >= end or stride < 1 { return [] }
  @pile(first) + @piles(first + stride, end, stride)
}

pub spec fn Groups.unread(self, cursor: Cursor) -> [u32] {
  if cursor.next >= cursor.end { return [] }
  pile = @pile(cursor.next)
  pile[min(cursor.offset, pile.size)..]
    + @piles(cursor.next + cursor.stride, cursor.end, cursor.stride)
}

// The start of one group's hashes.
pub fn Groups.start_group(self, group: Int) -> Cursor {
  require 0 <= group < group_count
  claim @unread(result) == in_group(@hashes(), group)

  proof piles_of_a_group(self, group, 0)
  Cursor { next: group, end: @pile_count(), stride: group_count }
}

// Puts the next hashes at the start of `block`, and returns how many. That's 0 only at the end.
pub fn Groups.read(self, edit cursor: Cursor, edit block: [u32; block_size]) -> Size {
  claim result <= block_size and @unread(old cursor) == block[..result] + @unread(cursor)
  claim result > 0 or @unread(cursor) == []

  while cursor.next < cursor.end {
    invariant @unread(cursor) == @unread(old cursor)

    later = cursor.next + cursor.stride
    if cursor.offset == 0 and later < cursor.end {
      @stores[later / group_count].prefetch_group(later % group_count)
    }

    store = @stores[cursor.next / group_count]
    size = store.read(cursor.next % group_count, cursor.offset, edit block)
    if size == read_block {
      cursor.offset += size
    } else {
      (cursor.next, cursor.offset) = (later, 0)
    }

    if size > 0 { return size }
  }

  0
}

fn Store.new(capacity: Size) -> Store {
  claim result.is_valid(), result.hashes == []

  var store = Store {
    bytes: List.filled((capacity / chunk_size + group_count) * chunk_bytes, u8(0)),
    chunks: List.filled(group_count, List<u32>()),
    ends: [0; group_count],
    used_chunks: 0,
    hashes: proof_only([]),
  }

  for group in 0..group_count {
    invariant store.used_chunks == group, store.chunks.size == group_count, store.hashes == []
    invariant every each in 0..group {
      store.chunks[each] == [u32(each)] and store.ends[each] == each * chunk_size
    }

    store.start_chunk(group)
  }

  store
}

fn Store.start_chunk(edit self, group: Int) {
  @chunks[group].push(@used_chunks)
  @ends[group] = @used_chunks * chunk_size
  @used_chunks += 1
}

simd fn Store.add(edit self, hashes: [u32]) {
  proved require @is_valid()
  claim @is_valid(), @hashes == old @hashes + hashes

  var at: Size = 0
  while at + write_ahead + 4 <= hashes.size {
    invariant at <= hashes.size, @is_valid(), @hashes == old @hashes + hashes[..at]

    for i in 0..4 {
      invariant @is_valid(), @hashes == old @hashes + hashes[..at + i]

      later = Int(hashes[at + i + write_ahead] >> low_bits)
      @bytes.prefetch(Int(@ends[later]) * hash_bytes + hash_bytes)
      @add_one(hashes[at + i])
    }

    at += 4
  }

  for i in at..hashes.size {
    invariant @is_valid(), @hashes == old @hashes + hashes[..i]

    @add_one(hashes[i])
  }
}

inline fn Store.add_one(edit self, hash: u32) {
  proved require @is_valid()
  claim @is_valid(), @hashes == old @hashes + [hash]

  group = Int(hash >> low_bits)
  position = @ends[group]
  at = Int(position) * hash_bytes
  @bytes[at + 2] = u8.wrap(hash >> 16)
  @bytes.store_le16(at, u16.wrap(hash))
  @ends[group] = position + 1
  if (position + 1) % chunk_size == 0 { @start_chunk(group) }
  @hashes = proof_only(@hashes + [hash])
  proof adding_keeps_valid(old self, self, hash)
}

// Reads a short block of a group's hashes, from a multiple of `read_block`.
fn Store.read(self, group: Int, start: Size, edit block: [u32; block_size]) -> Size {
  spec pile = in_group(@hashes, group)
  require start % read_block == 0
  proved require @is_valid()
  claim result == min(read_block, pile.size - start)
  claim block[..result] == pile[start..start + result]

  chunks = @chunks[group]
  proof pile_is_kept(self, group)
  size = min(read_block, (chunks.size - 1) * chunk_size + @ends[group] % chunk_size - start)
  if size > 0 {
    @unpack(group, chunks[start / chunk_size..], edit block[..size.round_up(chunk_size)])
    prove every k in 0..size { block[k] == pile[start + k] } by {
      prove @position(group, start + k)
        == chunks[start / chunk_size..][k / chunk_size] * chunk_size + k % chunk_size
      prove packed(@bytes, @position(group, start + k)) == pile[start + k] % packed_space
      prove pile[start + k] / group_width == group
    }
  }

  size
}

// Fills `hashes` from the first of these chunks.
simd fn Store.unpack(self, group: Int, chunks: [u32], edit hashes: [u32]) {
  claim @has_unpacked(group, chunks, hashes, hashes.size / chunk_size * chunk_size)

  simd512.enable()
  top = u32(group * group_width)
  for i in 0..hashes.size / chunk_size {
    if chunks.get(i + read_ahead) is some(later) { @prefetch_chunk(later) }

    bytes = @bytes[Int(chunks[i]) * chunk_bytes..][..chunk_bytes]
    unpack_chunk(top, bytes, edit hashes[i * chunk_size..][..chunk_size])
  }
}

inline fn unpack_chunk(top: u32, bytes: [u8], edit hashes: [u32]) {
  require bytes.size == chunk_bytes, hashes.size == chunk_size
  claim every k in 0..chunk_size { hashes[k] == top | packed(bytes, k) }

  for k in 0..chunk_size {
    hashes[k] =
      top | u32(bytes[3 * k]) | (u32(bytes[3 * k + 1]) << 8) | (u32(bytes[3 * k + 2]) << 16)
  }
}

fn Store.prefetch_group(self, group: Int) {
  for chunk in @chunks[group].first_items(read_ahead) { @prefetch_chunk(chunk) }
}

inline fn Store.prefetch_chunk(self, chunk: u32) {
  for line in 0..chunk_bytes by 64 { @bytes.prefetch(Int(chunk) * chunk_bytes + line) }
}
