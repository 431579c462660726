// A flat hash table, which leads from a hash to the numbers that may have it.
//
// A large one is cut into shards, and a probe never leaves its own. So each core can fill a shard
// with no lock, and in the same order as one core would.
import ./jobs

part proofs/slots

pub const max_room = (1 << 32) - 1

pub type Room = Int where 1 <= it <= max_room

// A bucket is one cache line. In a full table, eight of its ten slots are in use on average.
const bucket_slots = 10
const bucket_load = 8

pub const bytes_per_element = 64 / bucket_load

// A slot has 48 bits, split between `highs` and `lows`. The bits that its number doesn't need hold
// some of the hash, so that a probe can pass other elements without looking at them.
//
// `fill` is the count of slots in use plus the table's `floor`. Raising that empties every bucket.
type Bucket { highs: [u16; bucket_slots], fill: u32, lows: [u32; bucket_slots] }

// Shards are so large that chance can't send one a quarter more than its share, and fill it.
const min_shard_buckets = 2048
const max_shards = 16

const min_parallel_entries = 64

// A large table isn't in the cache, so its lookups are started this many items before they're used.
const lookahead = 16

// A number, and the part of its hash that the table goes by.
pub spec data Arrival { number: Int, hash: u64 }

pub spec fn arrival(number: Int, hash: u64) -> Arrival {
  Arrival { number, hash: hash & ~offset_mask }
}

pub type Slots {
  pub readonly room: Room,
  shape: Shape,
  bounds: List<Int>,
  buckets: List<Bucket>,
  pub readonly entered: ProofOnly<List<Arrival>> = proof_only([]),
}
  claim @shape.shards >= 1
    and @bounds.size == @shape.shards + 1
    and jobs.are_bounds(@bounds, @buckets.size)
  // A probe comes to each number that was entered, and there are no others.
  claim every at in 0..@bounds.size - 1 {
    @shape.holds_just(@buckets[@bounds[at]..@bounds[at + 1]], at, @entered)
  }

pub spec fn Slots.shard_count(self) -> Int { Int(@shape.shards) }

// `tag_mask` covers the bits of a slot's high part that come from the hash.
type Shape { shards: u64 where it <= max_shards, tag_mask: u16, floor: u32 }

// Numbers on their way into the table, in rising order for each shard. An entry is a hash whose low
// bits are replaced by how far its number is past `first`.
pub type Arrivals {
  pub readonly first: Size = 0,
  by_shard: List<List<u64>> = [],
  pub readonly listed: ProofOnly<List<Arrival>> = proof_only([]),
}
  claim every at, entries in @by_shard {
    decoded(@first, entries) == bound_for(@listed, at, u64(@by_shard.size))
  }

pub spec fn Arrivals.shard_count(self) -> Int { @by_shard.size }

pub spec fn all_listed(arrivals: [Arrivals]) -> [Arrival] {
  arrivals.flat_map(batch => batch.listed)
}

// They rise, and all come after the known ones.
pub spec fn come_after(known: [Arrival], arriving: [Arrival]) -> Bool {
  every at, later in arriving {
    later.number >= 0
      and (every earlier in known { earlier.number < later.number })
      and every earlier in 0..at { arriving[earlier].number < later.number }
  }
}

const offset_bits = 20
const offset_mask: u64 = (1 << offset_bits) - 1

pub const offset_limit = 1 << offset_bits

pub type Offset = Int where 0 <= it < offset_limit

pub type Likeness = same | same_key_only | different

// Compares what a number stands for with what an earlier one does.
pub trait Judge {
  spec likeness(self, number: Int, earlier: Int) -> Likeness
  pure compare(self, number: Size, earlier: Size) -> Likeness
    claim result == @likeness(number, earlier)
}

// A number whose key an earlier one has, though they're different permutations.
pub data Clash { number: Size, earlier: Size }

// What a shard did. `repeats` are the numbers that were the same as an earlier one, in rising
// order. It entered the others, as far as its first clash.
pub data Outcome {
  repeats: List<Size> = [],
  clash: Clash? = none,
  entered: ProofOnly<List<Arrival>>,
}

pub spec fn Outcome.drops(self, number: Int) -> Bool {
  any repeat in @repeats { repeat == number }
}

pub spec fn Outcome.got_to(self, number: Int) -> Bool {
  if @clash is some(clash) { number < clash.number }
}

pub spec fn has_number(arrivals: [Arrival], number: Int) -> Bool {
  any one in arrivals { one.number == number }
}

pub spec fn is_repeated<J: Judge>(judge: J, entered: [Arrival], number: Int) -> Bool {
  any earlier in entered {
    earlier.number < number and judge.likeness(number, earlier.number) is :same
  }
}

// It's different from each earlier one that has its hash.
pub spec fn stands_apart<J: Judge>(judge: J, entered: [Arrival], one: Arrival) -> Bool {
  every earlier in entered {
    if earlier.number < one.number and earlier.hash == one.hash {
      judge.likeness(one.number, earlier.number) is :different
    }
  }
}

// Each repeat and clash is with an earlier number that was entered.
pub spec fn Outcome.is_justified<J: Judge>(
  self,
  judge: J,
  entered: [Arrival],
  arriving: [Arrival],
) -> Bool {
  (every at, number in @repeats {
    is_repeated(judge, entered, number)
      and has_number(arriving, number)
      and every earlier in 0..at { @repeats[earlier] < number }
  })
    and if @clash is some(clash) {
      has_number(arriving, clash.number)
        and has_number(entered, clash.earlier)
        and clash.earlier < clash.number
        and judge.likeness(clash.number, clash.earlier) is :same_key_only
    }
}

// All that `Slots.enter` does. Up to the first clash, each number is either a repeat or entered.
pub spec fn were_entered<J: Judge>(
  judge: J,
  known: [Arrival],
  arriving: [Arrival],
  outcomes: [Outcome],
  entered: [Arrival],
) -> Bool {
  opaque

  (every one in known { entered.has(one) })
    and (every one in entered {
      known.has(one) or (arriving.has(one) and stands_apart(judge, entered, one))
    })
    and (every outcome in outcomes { outcome.is_justified(judge, entered, arriving) })
    and every one in arriving {
      entered.has(one)
        or any outcome in outcomes { outcome.drops(one.number) or not outcome.got_to(one.number) }
    }
}

// It has space for `spare` entries beyond its room, and all numbers are below `number_limit`.
pub fn Slots.new(room: Room, spare: Size, number_limit: Size) -> Slots {
  claim result.entered.is_empty() and result.room == room

  count = (room + spare).ceil_div(bucket_load)
  shards = (count / min_shard_buckets).clamp(1, max_shards)
  tag_mask = u16.wrap(u64.max_value() <<% u64(number_limit >> 32).bit_width())
  shape = Shape { shards: u64(shards), tag_mask, floor: 0 }
  bounds = List.filled_by(shards + 1, shard => count * shard / shards)
  buckets =
    List.filled(count, Bucket { highs: [0; bucket_slots], fill: 0, lows: [0; bucket_slots] })

  Slots { room, shape, bounds, buckets }
}

pub fn Slots.clear(edit self) {
  claim @entered.is_empty() and @room == old @room

  emptied = Shape { ..@shape, floor: @shape.floor + bucket_slots }

  (@shape, @entered) = (emptied, proof_only([]))
}

// What a lookup is for.
pub trait Query {
  spec is_named_by(self, number: Int) -> Bool
  matches(self, number: Size) -> Bool
    claim result == @is_named_by(number)
}

// Returns a number that was entered and answers the query. It finds one if any has the hash.
pub fn Slots.find<T: Query>(self, hash: u64, query: T) -> Size? {
  claim if result is some(number) { query.is_named_by(number) and has_number(@entered, number) }
  claim if result is none {
    every number: Size {
      if @entered.has(arrival(number, hash)) { not query.is_named_by(number) }
    }
  }

  at = shard_of(hash, @shape.shards)
  shard = @buckets[@bounds[at]..@bounds[at + 1]]
  (home, tag) = (@shape.home(hash, shard.size), @shape.tag(hash))
  proof @shape.probing(shard, at, @entered, hash)
  for step in 0..shard.size {
    invariant every number: Size {
      if @shape.is_met(shard, home, tag, number, step) { not query.is_named_by(number) }
    }

    bucket = shard[probed(home, step, shard.size)]
    for slot in 0..@shape.used(bucket) {
      invariant every earlier in 0..slot {
        earlier < bucket_slots
          and if @shape.is_tagged(bucket, earlier, tag) {
            not query.is_named_by(@shape.number(bucket, earlier))
          }
      }

      number = @shape.number(bucket, slot)
      if @shape.is_tagged(bucket, slot, tag) and query.matches(number) { return number }
    }

    proof @shape.one_more_step(shard, home, tag, step)
    if @shape.used(bucket) < bucket_slots { return none }
  }

  none
}

pub fn Arrivals.new() -> Arrivals { Arrivals {} }

pub fn Arrivals.restart(edit self, slots: Slots, first: Size) {
  claim @first == first and @listed.is_empty() and @shard_count() == slots.shard_count()

  (@first, @listed) = (first, proof_only([]))
  @by_shard.truncate(Int(slots.shape.shards))
  @by_shard.grow_to(Int(slots.shape.shards), [])
  for edit entries in @by_shard { entries.clear() }
}

pub inline fn Arrivals.add(edit self, offset: Offset, hash: u64) {
  claim @listed == old @listed + [arrival(@first + offset, hash)]
  claim @first == old @first and @shard_count() == (old self).shard_count()

  entry = (hash & ~offset_mask) | u64(offset)
  prove decode(@first, entry) == arrival(@first + offset, hash)
  @by_shard[shard_of(hash, u64(@by_shard.size))].push(entry)
  @listed = proof_only(@listed + [arrival(@first + offset, hash)])
}

// Enters the numbers in order, on all cores.
pub fn Slots.enter<J: Judge>(edit self, arrivals: [Arrivals], judge: J) -> List<Outcome> {
  proved require @can_take(arrivals)
  claim @room == old @room
  claim were_entered(judge, old @entered, all_listed(arrivals), result, @entered)

  (shape, known) = (@shape, @entered)
  outcomes = shape.enter_shards(edit @buckets, @bounds, arrivals, judge, known)
  @entered = proof_only(all_entered(outcomes))
  prove every at in 0..outcomes.size {
    shape.holds_just(@buckets[@bounds[at]..@bounds[at + 1]], at, @entered)
  } by {
    shape.holds_its_share(
      @buckets[@bounds[at]..@bounds[at + 1]],
      at,
      judge,
      known,
      all_listed(arrivals),
      outcomes,
    )
  }

  proof shards_add_up(shape.shards, judge, known, all_listed(arrivals), outcomes)
  outcomes
}

fn Shape.enter_shards<J: Judge>(
  self,
  edit buckets: [Bucket],
  bounds: [Int],
  arrivals: [Arrivals],
  judge: J,
  known: ProofOnly<List<Arrival>>,
) -> List<Outcome> {
  proved require @shards >= 1, bounds.size == @shards + 1, jobs.are_bounds(bounds, buckets.size)
  proved require every at in 0..bounds.size - 1 {
    @holds_just(buckets[bounds[at]..bounds[at + 1]], at, known)
  }

  proved require come_after(known, all_listed(arrivals)),
    every batch in arrivals { batch.shard_count() == @shards }
  claim all_account(@shards, judge, known, all_listed(arrivals), result)
  claim every at, outcome in result {
    @holds_just(buckets[bounds[at]..bounds[at + 1]], at, outcome.entered)
  }

  spec var done: [Outcome] = []
  count = arrivals.sum(batch => batch.by_shard.sum(entries => entries.size))
  jobs.map_parts(edit buckets, bounds, count < min_parallel_entries, (at, edit shard) => {
    outcome = @enter_shard(edit shard, at, arrivals, judge, known)
    spec done = done + [outcome]
    outcome
  })
}

pub spec fn Slots.can_take(self, arrivals: [Arrivals]) -> Bool {
  come_after(@entered, all_listed(arrivals))
    and every batch in arrivals { batch.shard_count() == @shard_count() }
}

simd fn Shape.enter_shard<J: Judge>(
  self,
  edit shard: [Bucket],
  at: Size,
  arrivals: [Arrivals],
  judge: J,
  known: ProofOnly<List<Arrival>>,
) -> Outcome {
  spec arriving = bound_for(all_listed(arrivals), at, @shards)
  proved require @holds_just(shard, at, known), come_after(known, all_listed(arrivals))
  proved require every batch in arrivals { batch.shard_count() == @shards }
  claim @holds_just(shard, at, result.entered) and result.accounts_for(judge, known, arriving)

  var outcome = Outcome { entered: known }
  if arrivals.all(batch => batch.by_shard[at].is_empty()) {
    proof none_are_bound_for(arrivals, at, @shards)
    return outcome
  }

  entries = @gather(arrivals, at, shard.size)
  proof some_come_after(known, all_listed(arrivals), at, @shards)
  for turn, entry in entries {
    if entries.get(turn + 2 * lookahead) is some(later) { shard.prefetch(later.home) }

    // If the home bucket is full, a probe goes on to the next.
    if entries.get(turn + lookahead) is some(later) {
      shard.prefetch(later.home + Int(@used(shard[later.home]) == bucket_slots))
    }

    spec (shard_before, before) = (shard, outcome)
    probe = @enter_one(edit shard, entry, judge)
    proof @was_probed(shard_before, shard, at, judge, before.entered, arriving[turn], entry, probe)
    match probe {
      :entered => outcome.entered = proof_only(outcome.entered + [arriving[turn]])
      :repeat_of(_) => outcome.repeats.push(entry.number)
      :shares_key_with(earlier) => {
        outcome.clash = Clash { number: entry.number, earlier }
        proof outcome.stops_at_a_clash(before, judge, known, arriving, turn)
        return outcome
      }
    }

    proof outcome.handles_one_more(before, judge, known, arriving, turn)
  }

  outcome
}

type Entry { number: Size, home: u32, tag: u16 }

// With all of the batches in one list, the prefetching needn't start again for each.
inline fn Shape.gather(self, arrivals: [Arrivals], at: Size, shard_size: Size) -> List<Entry> {
  proved require every batch in arrivals { batch.shard_count() == @shards }
  claim @are_entries(shard_size, bound_for(all_listed(arrivals), at, @shards), result)

  var entries = List<Entry>()
  entries.reserve_exact(arrivals.sum(batch => batch.by_shard[at].size))
  spec var gathered: [Arrival] = []
  for turn, batch in arrivals {
    invariant gathered == bound_for(all_listed(arrivals[..turn]), at, @shards)

    if arrivals.get(turn + 1) is some(next) {
      for line in 0..min(next.by_shard[at].size, 128) by 8 { next.by_shard[at].prefetch(line) }
    }

    spec earlier = gathered
    for index, hash in batch.by_shard[at] {
      invariant @are_entries(shard_size, gathered, entries)
      invariant gathered == earlier + decoded(batch.first, batch.by_shard[at][..index])

      number = batch.first + Int(hash & offset_mask)
      entries.push(Entry { number, home: u32(@home(hash, shard_size)), tag: @tag(hash) })
      proof @ignores_the_offset(hash, shard_size)
      spec gathered = gathered + [decode(batch.first, hash)]
    }
  }

  entries
}

type Probe = entered | repeat_of(Size) | shares_key_with(Size)

inline fn Shape.enter_one<J: Judge>(self, edit shard: [Bucket], entry: Entry, judge: J) -> Probe {
  claim if result is :repeat_of(earlier) { judge.likeness(entry.number, earlier) is :same }
  claim @is_probe(old shard, shard, judge, entry, result)

  for step in 0..shard.size {
    invariant shard == old shard and @are_full(shard, entry.home, step)
    invariant every number: Size {
      if @is_met(shard, entry.home, entry.tag, number, step) {
        judge.likeness(entry.number, number) is :different
      }
    }

    proof @one_more_step(shard, entry.home, entry.tag, step)
    at = probed(entry.home, step, shard.size)
    if @meet(shard[at], entry, judge) is some(probe) { return probe }
    if @used(shard[at]) < bucket_slots {
      @put(edit shard[at], entry)
      return :entered
    }
  }

  panic("a shard always has a vacant slot")
}

// Compares the entry with each number in the bucket that has its tag, until one isn't different.
inline fn Shape.meet<J: Judge>(self, bucket: Bucket, entry: Entry, judge: J) -> Probe? {
  claim match result {
    some(:repeat_of(earlier)) =>
      @has(bucket, entry.tag, earlier) and judge.likeness(entry.number, earlier) is :same
    some(:shares_key_with(earlier)) =>
      @has(bucket, entry.tag, earlier) and judge.likeness(entry.number, earlier) is :same_key_only
    some(:entered) => false
    none => every number: Size {
      if @has(bucket, entry.tag, number) { judge.likeness(entry.number, number) is :different }
    }
  }

  var tagged = @tagged_slots(bucket, entry.tag)
  spec all_tagged = tagged
  while tagged != 0 {
    invariant every slot in 0..bucket_slots {
      if has_bit32(all_tagged, slot) and not has_bit32(tagged, slot) {
        judge.likeness(entry.number, @number(bucket, slot)) is :different
      }
    }

    earlier = @number(bucket, tagged.trailing_zeros())
    match judge.compare(entry.number, earlier) {
      :same => return :repeat_of(earlier)
      :same_key_only => return :shares_key_with(earlier)
      :different => tagged &= tagged - 1
    }
  }

  none
}

inline fn Shape.tagged_slots(self, bucket: Bucket, tag: u16) -> u32 {
  claim every slot in 0..32 {
    has_bit32(result, slot)
      == (slot < bucket_slots and slot < @used(bucket) and @is_tagged(bucket, slot, tag))
  }

  var tagged: u32 = 0
  for slot in 0..bucket_slots {
    invariant every other in 0..32 {
      has_bit32(tagged, other) == (other < slot and @is_tagged(bucket, other, tag))
    }

    tagged |= if @is_tagged(bucket, slot, tag) { u32(1) << slot } else { 0 }
  }

  in_use = (u32(1) << @used(bucket)) - 1
  tagged & in_use
}

inline fn Shape.put(self, edit bucket: Bucket, entry: Entry) {
  proved require @used(bucket) < bucket_slots
  claim @is_put_in(old bucket, bucket, entry)

  (used, high) = (@used(bucket), u16(entry.number >> 32))
  if high & @tag_mask != 0 { panic("a number leaves room for its tag") }
  bucket.highs[used] = (entry.tag & @tag_mask) | high
  bucket.lows[used] = u32.wrap(entry.number)
  bucket.fill = @floor + u32(used) + 1
}

// A probe goes around the end of its shard.
inline fn probed(home: Size, step: Size, shard_size: Size) -> Int {
  if home + step < shard_size { home + step } else { home + step - shard_size }
}

inline fn Shape.used(self, bucket: Bucket) -> Size { bucket.fill.saturating_sub(@floor) }

inline fn Shape.tag(self, hash: u64) -> u16 { u16.wrap(hash >> offset_bits) & @tag_mask }

inline fn Shape.is_tagged(self, bucket: Bucket, slot: Size, tag: u16) -> Bool {
  bucket.highs[slot] & @tag_mask == tag
}

inline fn Shape.number(self, bucket: Bucket, slot: Size) -> Size {
  (Int(bucket.highs[slot] & ~@tag_mask) << 32) + bucket.lows[slot]
}

// Scaling the hash allows any number of shards and buckets. The whole part of its product with the
// count of shards picks one, and the fraction picks a bucket there.
inline fn shard_of(hash: u64, shards: u64) -> Size { Int((hash & ~offset_mask).mul_high(shards)) }

inline fn Shape.home(self, hash: u64, shard_size: Size) -> Size {
  Int(((hash & ~offset_mask) *% @shards).mul_high(u64(shard_size)))
}
