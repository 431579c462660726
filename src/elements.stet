// The table of the permutations that have been found.
//
// Their rows lie end to end in one list, in the order they were found, and an element is known by
// its index there. The slots lead from a key to that index. No two elements have the same key: when
// a new one would, the key gains a point and the slots are rebuilt.
import ./key { KeyPoints }
import ./rows { Layout }
import ./slots { Slots, lookahead }

const word_bytes = 8

// Doubling this stays just under each power of two, which leaves a slot one more bit of hash.
const initial_room = 63

pub type Capacity = slots.Room

pub type Elements {
  pub readonly layout: Layout,
  pub readonly key: KeyPoints,
  pub readonly size: Size = 0,
  pub readonly capacity: Capacity,
  words: List<u64> = [],
  slots: Slots,
}
  claim @size <= @capacity

type Probe = found(Size) | shares_key_with(Size) | vacant_slot(Size)

pub type Addition = added | known | full

// Returns how many elements fit in that much memory, or none if not even one does.
pub fn capacity_within(layout: Layout, bytes: Int) -> Capacity? {
  claim if result is some(count) { table_bytes(layout, count) <= bytes }
  claim result == slots.max_room or table_bytes(layout, (result else 0) + 1) > bytes

  count = bytes / (word_bytes * layout.words + slots.bytes_per_element)
  Capacity.of(min(count, slots.max_room))
}

spec fn table_bytes(layout: Layout, count: Int) -> Int { 8 * layout.words * count + 4 * 2 * count }

pub fn Elements.new(layout: Layout, capacity: Capacity) -> Elements {
  Elements { layout, key: KeyPoints(layout), capacity, slots: Slots(min(initial_room, capacity)) }
}

pub inline fn Elements.row(self, index: Size) -> [u64] {
  start = index * @layout.words
  @words[start..start + @layout.words]
}

// Returns the index of the element that equals the row.
pub fn Elements.find(self, row: [u64]) -> Size? {
  claim if result is some(index) { @row(index) == row }

  :found(index) = @probe(row, @key.hash(row)) else return none
  index
}

// Adds the row unless it's already there. Only a new row can find the table full.
pub inline fn Elements.add(edit self, row: [u64]) -> Addition {
  claim if result is :known { @find(row) is some(index) and @row(index) == row }
  claim if result is :full { @size == @capacity }
  claim @words == if result is :added { old @words + row } else { old @words }
  claim @size == old @size + Int(result is :added)

  loop {
    hash = @key.hash(row)
    probe = @probe(row, hash)
    match probe {
      :found(_) => return :known
      _ if @size == @capacity => return :full
      :shares_key_with(other) => {
        point =
          @layout.first_difference(row, @row(other)) else panic("different rows differ at a point")
        @key.add(@layout, point)
        @rehash(@slots.room)
      }
      :vacant_slot(_) if @size == @slots.room => @rehash(min(2 * @size, @capacity))
      :vacant_slot(slot) => {
        @slots.fill(slot, @size, hash)
        @words.extend(row)
        @size += 1
        return :added
      }
    }
  }
}

fn Elements.rehash(edit self, room: Capacity) {
  width = @layout.words
  @slots.rebuild(room, @size, index => @key.hash(@words[index * width..][..width]))
}

// Rows that are looked up together, so that their cache misses overlap. `hashes` is scratch space.
pub data Batch { words: List<u64> = [], hashes: List<u64> = [] }

// Leaves the batch with only the rows that aren't in the table, in the same order.
pub simd fn Elements.drop_known(self, edit batch: Batch) {
  width = @layout.words
  count = batch.words.size / width
  batch.hashes.clear()
  for row in batch.words.chunks(width) { batch.hashes.push(@key.hash(row)) }

  var kept = 0
  for at in 0..count {
    if batch.hashes.get(at + 2 * lookahead) is some(later) { @slots.prefetch(later) }
    if batch.hashes.get(at + lookahead) is some(later) { @prefetch_row(later) }

    hash = batch.hashes[at]
    if @probe(batch.words[at * width..][..width], hash) is :found(_) { continue }
    for word in 0..width {
      batch.words[kept * width + word] = batch.words[at * width + word]
    }

    batch.hashes[kept] = hash
    kept += 1
  }

  batch.words.truncate(kept * width)
  batch.hashes.truncate(kept)
}

// Adds the rows in order, and returns false if one doesn't fit. The batch's hashes only guide the
// prefetching, since they go stale when the key gains a point.
pub simd fn Elements.add_batch(edit self, batch: Batch) -> Bool {
  for at, row in batch.words.chunks(@layout.words) {
    if batch.hashes.get(at + lookahead) is some(later) { @slots.prefetch(later) }
    if @add(row) is :full { return false }
  }

  true
}

// Fetches the first row that a probe would compare with.
inline fn Elements.prefetch_row(self, hash: u64) {
  var slot = @slots.home(hash)
  index = @slots.next_candidate(edit slot, hash) else return
  @words.prefetch(index * @layout.words)
  @words.prefetch((index + 1) * @layout.words - 1)
}

inline fn Elements.probe(self, row: [u64], hash: u64) -> Probe {
  claim if result is :found(index) { @row(index) == row }

  var slot = @slots.home(hash)
  while @slots.next_candidate(edit slot, hash) is some(index) {
    match @key.compare(@row(index), row) {
      :same => return :found(index)
      :same_key_only => return :shares_key_with(index)
      :different => {}
    }
  }

  :vacant_slot(slot)
}
