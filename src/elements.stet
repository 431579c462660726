// The table of the permutations that have been found.
//
// Their rows lie end to end in one list, in the order they were found, and an element is known by
// its index there. A flat hash table with linear probing leads from a key to that index. No two
// elements have the same key: when a new one would, the key gains a point and the slots are
// rebuilt.
import ./key { KeyPoints }
import ./rows { Layout }

// A slot holds an element's index plus one in its low bits. The bits that this doesn't need hold
// some of the hash, so that most probes can pass another element without fetching its row.
const vacant: u32 = 0

// At least half of the slots are vacant, so a probe soon reaches one.
const slots_per_element = 2

const slot_bytes = 4
const word_bytes = 8
const max_elements = (1 << 32) - 1
const initial_room = 64

// A large table isn't in the cache, so its lookups are started this many items before they're used.
const lookahead = 32

pub type Capacity = Int where 1 <= it <= max_elements

pub type Elements {
  pub readonly layout: Layout,
  pub readonly key: KeyPoints,
  pub readonly size: Size = 0,
  pub readonly capacity: Capacity,
  room: Capacity,  // How many elements the slots can take before they have to grow.
  words: List<u64> = [],
  slots: List<u32> = [],
  index_mask: u32 = 0,
}

type Probe = found(Size) | shares_key_with(Size) | vacant_slot(Size)

pub type Addition = added | known | full

// Returns how many elements fit in that much memory, or none if not even one does.
pub fn capacity_within(layout: Layout, bytes: Int) -> Capacity? {
  claim if result is some(count) { table_bytes(layout, count) <= bytes }
  claim result == max_elements or table_bytes(layout, (result else 0) + 1) > bytes

  count = bytes / (word_bytes * layout.words + slots_per_element * slot_bytes)
  Capacity.of(min(count, max_elements))
}

spec fn table_bytes(layout: Layout, count: Int) -> Int { 8 * layout.words * count + 4 * 2 * count }

pub fn Elements.new(layout: Layout, capacity: Capacity) -> Elements {
  var elements = Elements {
    layout,
    key: KeyPoints(layout),
    capacity,
    room: min(initial_room, capacity),
  }

  elements.rehash()
  elements
}

pub inline fn Elements.row(self, index: Size) -> [u64] {
  start = index * @layout.words
  @words[start..start + @layout.words]
}

// Returns the index of the element that equals the row.
pub fn Elements.find(self, row: [u64]) -> Size? {
  claim if result is some(index) { @row(index) == row }

  :found(index) = @probe(row, @key.hash(row)) else return none
  index
}

// Adds the row unless it's already there. Only a new row can find the table full.
pub inline fn Elements.add(edit self, row: [u64]) -> Addition {
  loop {
    hash = @key.hash(row)
    probe = @probe(row, hash)
    match probe {
      :found(_) => return :known
      _ if @size == @capacity => return :full
      :shares_key_with(other) => {
        point =
          @layout.first_difference(row, @row(other)) else panic("different rows differ at a point")
        @key.add(@layout, point)
      }
      :vacant_slot(_) if @size == @room => @room = min(2 * @room, @capacity)
      :vacant_slot(slot) => {
        @slots[slot] = entry_for(@size, hash, @index_mask)
        for word in row { @words.push(word) }
        @size += 1
        return :added
      }
    }

    @rehash()
  }
}

// Rows that are looked up together, so that their cache misses overlap. `hashes` is scratch space.
pub data Batch { words: List<u64> = [], hashes: List<u64> = [] }

// Leaves the batch with only the rows that aren't in the table, in the same order.
pub simd fn Elements.drop_known(self, edit batch: Batch) {
  width = @layout.words
  count = batch.words.size / width
  batch.hashes.clear()
  for row in batch.words.chunks(width) { batch.hashes.push(@key.hash(row)) }

  var kept = 0
  for at in 0..count {
    if batch.hashes.get(at + 2 * lookahead) is some(later) { @prefetch_slot(later) }
    if batch.hashes.get(at + lookahead) is some(later) { @prefetch_row(later) }

    hash = batch.hashes[at]
    if @probe(batch.words[at * width..][..width], hash) is :found(_) { continue }
    for word in 0..width {
      batch.words[kept * width + word] = batch.words[at * width + word]
    }

    batch.hashes[kept] = hash
    kept += 1
  }

  batch.words.truncate(kept * width)
  batch.hashes.truncate(kept)
}

// Adds the rows in order, and returns false if one doesn't fit. The batch's hashes only guide the
// prefetching, since they go stale when the key gains a point.
pub simd fn Elements.add_batch(edit self, batch: Batch) -> Bool {
  for at, row in batch.words.chunks(@layout.words) {
    if batch.hashes.get(at + lookahead) is some(later) { @prefetch_slot(later) }
    if @add(row) is :full { return false }
  }

  true
}

inline fn Elements.prefetch_slot(self, hash: u64) { @slots.prefetch(home_slot(hash, @slots.size)) }

// Fetches the first row that a probe would compare with.
inline fn Elements.prefetch_row(self, hash: u64) {
  var slot = home_slot(hash, @slots.size)
  while @slots[slot] != vacant {
    if @candidate(@slots[slot], hash) is some(index) {
      @words.prefetch(index * @layout.words)
      @words.prefetch((index + 1) * @layout.words - 1)
      return
    }

    slot = next_slot(slot, @slots.size)
  }
}

inline fn Elements.probe(self, row: [u64], hash: u64) -> Probe {
  claim if result is :found(index) { @row(index) == row }

  var slot = home_slot(hash, @slots.size)
  while @slots[slot] != vacant {
    if @candidate(@slots[slot], hash) is some(index) {
      match @key.compare(@row(index), row) {
        :same => return :found(index)
        :same_key_only => return :shares_key_with(index)
        :different => {}
      }
    }

    slot = next_slot(slot, @slots.size)
  }

  :vacant_slot(slot)
}

// Returns the index in an occupied slot's entry, unless its bits of the hash rule that element out.
inline fn Elements.candidate(self, entry: u32, hash: u64) -> Size? {
  if (entry ^ u32.wrap(hash)) > @index_mask { return none }
  Int(entry & @index_mask) - 1
}

// Rebuilds the slots from the rows, for the current key and room.
fn Elements.rehash(edit self) {
  @slots = []  // Freeing these first keeps the old and new slots from being in memory together.
  @slots = List.filled(slots_per_element * @room, vacant)
  @index_mask = u32((1 << u32(@room).bit_width()) - 1)
  for index in 0..@size {
    if index + lookahead < @size { @prefetch_slot(@key.hash(@row(index + lookahead))) }
    hash = @key.hash(@row(index))
    var slot = home_slot(hash, @slots.size)
    while @slots[slot] != vacant { slot = next_slot(slot, @slots.size) }
    @slots[slot] = entry_for(index, hash, @index_mask)
  }
}

inline fn entry_for(index: Size, hash: u64, index_mask: u32) -> u32 {
  (u32.wrap(hash) & ~index_mask) | u32(index + 1)
}

// Scaling the hash allows any number of slots, so the table can use all of a memory limit.
inline fn home_slot(hash: u64, slot_count: Size) -> Size { Int(hash.mul_high(u64(slot_count))) }

inline fn next_slot(slot: Size, slot_count: Size) -> Size {
  if slot + 1 == slot_count { 0 } else { slot + 1 }
}
