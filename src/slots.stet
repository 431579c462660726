// A flat hash table with linear probing, which leads from a hash to the indexes that may have it.
import parallel

// A slot holds an index plus one in its low bits. The bits that this doesn't need hold some of the
// hash, so that most probes can pass another element without fetching its row.
const vacant: u32 = 0

pub const max_room = (1 << 32) - 1

// At least half of the slots are vacant, so a probe soon reaches one.
const slots_per_element = 2

pub const bytes_per_element = 4 * slots_per_element

// A large table isn't in the cache, so its lookups are started this many items before they're used.
pub const lookahead = 32

// A rebuild takes this many hashes at a time, and splits a large table among the cores.
const block_size = 1 << 16
const max_parts = 4

pub type Room = Int where 1 <= it <= max_room

pub type Slots { pub readonly room: Room, entries: List<u32>, index_mask: u32 }

pub fn Slots.new(room: Room) -> Slots {
  index_mask = u32((1 << u32(room).bit_width()) - 1)
  Slots { room, entries: List.filled(slots_per_element * room, vacant), index_mask }
}

pub inline fn Slots.home(self, hash: u64) -> Size { home_slot(hash, @entries.size) }

pub inline fn Slots.prefetch(self, hash: u64) { prefetch_probe(@entries, @home(hash)) }

// Moves a probe past the next entry that may have the hash, and returns that entry's index. If
// there's no such entry, it leaves the probe at a vacant slot.
pub inline fn Slots.next_candidate(self, edit slot: Size, hash: u64) -> Size? {
  loop {
    entry = @entries[slot]
    if entry == vacant { return none }
    slot = if slot + 1 == @entries.size { 0 } else { slot + 1 }
    if (entry ^ u32.wrap(hash)) <= @index_mask { return Int(entry & @index_mask) - 1 }
  }
}

// Fills the vacant slot at which a probe for the hash has ended.
pub inline fn Slots.fill(edit self, slot: Size, index: Size, hash: u64) {
  require index < @room

  @entries[slot] = entry_for(index, hash, @index_mask)
}

// Replaces the table with one of the given room, which holds the indexes 0..count.
pub fn Slots.rebuild(edit self, room: Room, count: Size, hash_of: pure fn(Size) -> u64) {
  require count <= room

  @entries = []  // Freeing these first keeps the old and new slots from being in memory together.
  self = Slots(room)
  slot_count = @entries.size
  parts = min(slot_count.ceil_div(block_size), max_parts)
  bounds = List.filled_by(parts + 1, part => slot_count * part / parts)
  var hashes = List.filled(min(count, block_size), u64(0))
  for first in 0..count by block_size {
    hashes.truncate(count - first)
    hashes.parallel_chunks(4096, (start, edit chunk) => {
      for at in 0..chunk.size { chunk[at] = hash_of(first + start + at) }
    })

    block = Block { hashes, first, slot_count, index_mask: @index_mask }
    spills = parallel.map_parts(
      edit @entries,
      bounds,
      (part, edit own) => block.fill_part(edit own, bounds[part]),
    )
    for spilled in spills {
      for at in spilled { @insert(first + at, hashes[at]) }
    }
  }
}

fn Slots.insert(edit self, index: Size, hash: u64) {
  var slot = @home(hash)
  while @next_candidate(edit slot, hash) is not none {}
  @fill(slot, index, hash)
}

// The hashes of the indexes from `first` on, and the shape of the table that they're going into.
type Block { hashes: [u64], first: Size, slot_count: Size, index_mask: u32 }

// Enters the hashes whose homes are in the part that begins at slot `start`. Returns the positions
// of those whose probes ran off its end.
simd fn Block.fill_part(self, edit part: [u32], start: Size) -> List<Size> {
  // Each position is stored, and only counted if it belongs here, which avoids a random branch.
  var own = List.filled(@hashes.size, u32(0)), own_count = 0
  for at, hash in @hashes {
    own[own_count] = u32(at)
    own_count += Int(u64.wrap(home_slot(hash, @slot_count) - start) < u64(part.size))
  }

  own.truncate(own_count)
  var spilled = List<Size>()
  for turn, at in own {
    if own.get(turn + lookahead) is some(later) {
      prefetch_probe(part, home_slot(@hashes[later], @slot_count) - start)
    }

    if first_vacant(part, home_slot(@hashes[at], @slot_count) - start) is some(slot) {
      part[slot] = entry_for(@first + at, @hashes[at], @index_mask)
    } else {
      spilled.push(at)
    }
  }

  spilled
}

// A counted loop would be vectorized, and would then wait for a cache line that it seldom needs.
inline fn first_vacant(part: [u32], home: Size) -> Size? {
  var slot = home
  while part[slot] != vacant {
    slot += 1
    if slot == part.size { return none }
  }

  slot
}

// A probe often goes a few slots past its home, which may be in the next cache line.
inline fn prefetch_probe(entries: [u32], home: Int) {
  entries.prefetch(home)
  entries.prefetch(home + 4)
}

inline fn entry_for(index: Size, hash: u64, index_mask: u32) -> u32 {
  (u32.wrap(hash) & ~index_mask) | u32(index + 1)
}

// Scaling the hash allows any number of slots, so the table can use all of a memory limit.
inline fn home_slot(hash: u64, slot_count: Size) -> Size { Int(hash.mul_high(u64(slot_count))) }
