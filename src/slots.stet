// A flat hash table, which leads from a hash to the numbers that may have it.
//
// A large one is cut into shards, and a probe never leaves its own. So each core can fill a shard
// with no lock, and in the same order as one core would.
import ./jobs

pub const max_room = (1 << 32) - 1

pub type Room = Int where 1 <= it <= max_room

// A bucket is one cache line. In a full table, eight of its ten slots are in use on average.
const bucket_slots = 10
const bucket_load = 8

pub const bytes_per_element = 64 / bucket_load

// A slot has 48 bits, split between `highs` and `lows`. The bits that its number doesn't need hold
// some of the hash, so that a probe can pass other elements without looking at them.
//
// `fill` is the count of slots in use plus the table's `floor`. Raising that empties every bucket.
type Bucket { highs: [u16; bucket_slots], fill: u32, lows: [u32; bucket_slots] }

// Shards are so large that chance can't send one a quarter more than its share, and fill it.
const min_shard_buckets = 2048
const max_shards = 16

const min_parallel_entries = 64

// A large table isn't in the cache, so its lookups are started this many items before they're used.
const lookahead = 16

pub type Slots { pub readonly room: Room, shape: Shape, bounds: List<Int>, buckets: List<Bucket> }

// `tag_mask` covers the bits of a slot's high part that come from the hash.
type Shape { shards: u64, tag_mask: u16, floor: u32 }

// Numbers on their way into the table, in rising order for each shard. An entry is a hash whose low
// bits are replaced by how far its number is past `first`.
pub type Arrivals { first: Size = 0, by_shard: List<List<u64>> = [] }

const offset_bits = 20
const offset_mask: u64 = (1 << offset_bits) - 1

pub const offset_limit = 1 << offset_bits

pub type Offset = Int where 0 <= it < offset_limit

pub type Likeness = same | same_key_only | different

// A number whose key an earlier one has, though they're different permutations.
pub data Clash { number: Size, earlier: Size }

// What a shard did. `repeats` are the numbers that were the same as an earlier one, in rising
// order. It entered the others, as far as its first clash.
pub data Outcome { repeats: List<Size> = [], clash: Clash? = none }

// It has space for `spare` entries beyond its room, and all numbers are below `number_limit`.
pub fn Slots.new(room: Room, spare: Size, number_limit: Size) -> Slots {
  count = (room + spare).ceil_div(bucket_load)
  shards = (count / min_shard_buckets).clamp(1, max_shards)
  tag_mask = u16.wrap(u64.max_value() <<% u64(number_limit >> 32).bit_width())
  Slots {
    room,
    shape: Shape { shards: u64(shards), tag_mask, floor: 0 },
    bounds: List.filled_by(shards + 1, shard => count * shard / shards),
    buckets: List.filled(count, Bucket {
      highs: [0; bucket_slots],
      fill: 0,
      lows: [0; bucket_slots],
    }),
  }
}

pub fn Slots.clear(edit self) { @shape.floor += bucket_slots }

// Returns a number that may have the hash, and passes the test.
pub fn Slots.find(self, hash: u64, is_wanted: pure fn(Size) -> Bool) -> Size? {
  claim if result is some(number) { is_wanted(number) }

  at = shard_of(hash, @shape.shards)
  shard = @buckets[@bounds[at]..@bounds[at + 1]]
  home = @shape.home(hash, shard.size)
  for step in 0..shard.size {
    bucket = shard[(home + step) % shard.size]
    for slot in 0..@shape.used(bucket) {
      number = @shape.number(bucket, slot)
      if @shape.is_tagged(bucket, slot, @shape.tag(hash)) and is_wanted(number) { return number }
    }

    if @shape.used(bucket) < bucket_slots { break }
  }

  none
}

pub fn Arrivals.new() -> Arrivals { Arrivals {} }

pub fn Arrivals.restart(edit self, slots: Slots, first: Size) {
  @first = first
  @by_shard.grow_to(Int(slots.shape.shards), [])
  for edit entries in @by_shard { entries.clear() }
}

pub inline fn Arrivals.add(edit self, offset: Offset, hash: u64) {
  @by_shard[shard_of(hash, u64(@by_shard.size))].push((hash & ~offset_mask) | u64(offset))
}

// Enters the numbers in order, on all cores. `compare` gets a number, and then an earlier one.
pub fn Slots.enter(
  edit self,
  arrivals: [Arrivals],
  compare: pure fn(Size, Size) -> Likeness,
) -> List<Outcome> {
  shape = @shape
  count = arrivals.sum(batch => batch.by_shard.sum(entries => entries.size))
  jobs.map_parts(edit @buckets, @bounds, count < min_parallel_entries, (at, edit shard) => {
    shape.enter_shard(edit shard, at, arrivals, compare)
  })
}

simd fn Shape.enter_shard(
  self,
  edit shard: [Bucket],
  at: Size,
  arrivals: [Arrivals],
  compare: pure fn(Size, Size) -> Likeness,
) -> Outcome {
  count = arrivals.sum(batch => batch.by_shard[at].size)
  if count == 0 { return Outcome {} }

  // With all of the batches in one list, the prefetching needn't start again for each.
  var entries = List<Entry>()
  entries.reserve_exact(count)
  for turn, batch in arrivals {
    if arrivals.get(turn + 1) is some(next) {
      for line in 0..min(next.by_shard[at].size, 128) by 8 { next.by_shard[at].prefetch(line) }
    }

    for hash in batch.by_shard[at] {
      number = batch.first + Int(hash & offset_mask)
      entries.push(Entry { number, home: u32(@home(hash, shard.size)), tag: @tag(hash) })
    }
  }

  var outcome = Outcome {}
  for turn, entry in entries {
    if entries.get(turn + 2 * lookahead) is some(later) { shard.prefetch(later.home) }

    // If the home bucket is full, a probe goes on to the next.
    if entries.get(turn + lookahead) is some(later) {
      shard.prefetch(later.home + Int(@used(shard[later.home]) == bucket_slots))
    }

    match @enter_one(edit shard, entry, compare) {
      :entered => {}
      :repeat_of(_) => outcome.repeats.push(entry.number)
      :shares_key_with(earlier) => {
        outcome.clash = Clash { number: entry.number, earlier }
        break
      }
    }
  }

  outcome
}

type Entry { number: Size, home: u32, tag: u16 }

type Probe = entered | repeat_of(Size) | shares_key_with(Size)

inline fn Shape.enter_one(
  self,
  edit shard: [Bucket],
  entry: Entry,
  compare: pure fn(Size, Size) -> Likeness,
) -> Probe {
  claim if result is :repeat_of(earlier) { compare(entry.number, earlier) is :same }

  var at = Int(entry.home)
  for _ in 0..shard.size {
    edit bucket = shard[at]
    used = @used(bucket)
    var tagged: u32 = 0
    for slot in 0..bucket_slots {
      tagged |= if @is_tagged(bucket, slot, entry.tag) { u32(1) << slot } else { 0 }
    }

    tagged &= (u32(1) << used) - 1
    while tagged != 0 {
      earlier = @number(bucket, tagged.trailing_zeros())
      match compare(entry.number, earlier) {
        :same => return :repeat_of(earlier)
        :same_key_only => return :shares_key_with(earlier)
        :different => tagged &= tagged - 1
      }
    }

    if used < bucket_slots {
      bucket.highs[used] = entry.tag | u16(entry.number >> 32)
      bucket.lows[used] = u32.wrap(entry.number)
      bucket.fill = @floor + u32(used) + 1
      return :entered
    }

    at = if at + 1 == shard.size { 0 } else { at + 1 }
  }

  panic("a shard always has a vacant slot")
}

inline fn Shape.used(self, bucket: Bucket) -> Size { bucket.fill.saturating_sub(@floor) }

inline fn Shape.tag(self, hash: u64) -> u16 { u16.wrap(hash >> offset_bits) & @tag_mask }

inline fn Shape.is_tagged(self, bucket: Bucket, slot: Size, tag: u16) -> Bool {
  bucket.highs[slot] & @tag_mask == tag
}

inline fn Shape.number(self, bucket: Bucket, slot: Size) -> Size {
  (Int(bucket.highs[slot] & ~@tag_mask) << 32) + bucket.lows[slot]
}

// Scaling the hash allows any number of shards and buckets. The whole part of its product with the
// count of shards picks one, and the fraction picks a bucket there.
inline fn shard_of(hash: u64, shards: u64) -> Size { Int((hash & ~offset_mask).mul_high(shards)) }

inline fn Shape.home(self, hash: u64, shard_size: Size) -> Size {
  Int(((hash & ~offset_mask) *% @shards).mul_high(u64(shard_size)))
}
