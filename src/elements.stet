// The table of the permutations that have been found.
//
// The slots lead from a key to an element's number. No two elements have the same key: when a new
// one would, the key gains a point and the slots are rebuilt.
//
// Products are added in rounds, on all cores. The result is that of adding each one in turn.
import ./found { Found, Number }
import ./jobs
import ./key { KeyPoints }
import ./litters { Litter, brood_size }
import ./rows { Layout, Row }
import ./slots { Arrivals, Clash, Judge, Likeness, Outcome, Slots }

const word_bytes = 8
const initial_room = 64

// A round has several batches for each core.
const batches_per_round = 32

pub type Capacity = slots.Room

// A round may enter a few more products in the slots than fit in the table, and `first_refused` is
// the first of those.
pub type Elements {
  pub readonly found: Found,
  pub readonly key: KeyPoints,
  pub readonly capacity: Capacity,
  first_refused: Number? = none,
  slots: Slots,
  batches: List<Litter>,
  arrivals: List<Arrivals>,
}
  claim @found.size <= @capacity

// Returns how many elements fit in that much memory, or none if not even one does. Each may come to
// need a row.
pub fn capacity_within(layout: Layout, bytes: Int) -> Capacity? {
  claim if result is some(count) { table_bytes(layout, count) <= bytes }
  claim result == slots.max_room or table_bytes(layout, (result else 0) + 1) > bytes

  count = bytes / bytes_per_element(layout)
  Capacity.of(min(count, slots.max_room))
}

pub fn bytes_per_element(layout: Layout) -> Size {
  word_bytes * layout.words + slots.bytes_per_element
}

spec fn table_bytes(layout: Layout, count: Int) -> Int { 8 * layout.words * count + 4 * 2 * count }

// Starts with the identity.
pub fn Elements.new(layout: Layout, moves: [Row], capacity: Capacity) -> Elements {
  proved require layout.are_rows(moves)

  var elements = Elements {
    found: Found(layout, moves),
    key: KeyPoints(layout, moves),
    capacity,
    slots: Slots(1, 0, 0),
    batches: List.filled(batches_per_round, Litter {}),
    arrivals: List.filled(batches_per_round, Arrivals()),
  }

  elements.resize(min(initial_room, capacity))
  elements
}

// Returns the number of the element that equals the row. Earlier elements have lower numbers.
pub fn Elements.find(self, row: [u64]) -> Number? {
  claim if result is some(number) { @found.permutation(number) == row }

  number = try @slots.find(@key.hash(row), number => @found.permutation(number) == row)
  if @first_refused is some(refused) and number >= refused { none } else { number }
}

// Adds the products of the elements that haven't been multiplied yet, and expects about that many
// to be new. Returns false if a new one doesn't fit.
pub fn Elements.add_level(edit self, expected: Size) -> Bool {
  end = @found.size
  while @found.multiplied < end and @first_refused is none {
    @make_room(max(end + expected, @found.size + 1))
    @add_round(end)
  }

  @first_refused is none
}

fn Elements.add_round(edit self, level_end: Size) {
  move_count = max(@found.moves.size, 1)
  batch_size = @found.rows_per_job().ceil_div(move_count)

  // Even if every product is new, the slots only go a little past their room.
  vacancies = @slots.room + @slots.room / 16 - @found.size
  start = @found.multiplied
  end = min(start + (vacancies / move_count).clamp(1, batch_size * batches_per_round), level_end)
  count = (end - start).ceil_div(batch_size)
  if @found.stored < end {
    @found.store(min(end + @found.rows_per_job() * batches_per_round / 4, level_end))
  }

  jobs.each(edit @batches[..count], (at, edit batch) => {
    first = start + at * batch_size
    @found.list_products(first, min(first + batch_size, end), edit batch)
  })

  jobs.each(edit @arrivals[..count], (at, edit arrivals) => {
    hash_products(@found, @key, @slots, @batches[at], edit arrivals)
  })

  outcomes = @slots.enter(@arrivals[..count], Comparer { found: @found, key: @key })
  clash = outcomes.filter_map(outcome => outcome.clash).min_by(clash => clash.number)
  jobs.each(edit @batches[..count], (_, edit batch) => drop_repeats(@found, outcomes, edit batch))
  for at in 0..count {
    if not @add_batch(at, clash?.number) { return }
  }

  if clash is some(first) { @separate(first) } else { @found.resume_at(@found.products_start(end)) }
}

// Compares whole permutations, and only then their keys.
type Comparer { found: read Found, key: read KeyPoints }

Comparer is Judge {
  spec fn likeness(self, number: Int, earlier: Int) -> Likeness {
    (a, b) = (@found.named(number), @found.named(earlier))
    if a == b { return :same }
    if @key.key(@key.layout.unpacked(a)) == @key.key(@key.layout.unpacked(b)) {
      :same_key_only
    } else {
      :different
    }
  }

  fn compare(self, number: Number, earlier: Number) -> Likeness {
    if @found.is_same(number, earlier) { return :same }
    if @key.is_shared(@found.permutation(number), @found.permutation(earlier)) {
      :same_key_only
    } else {
      :different
    }
  }
}

// For elements that are known to have different keys.
type Distinct {}

Distinct is Judge {
  spec fn likeness(self, _number: Int, _earlier: Int) -> Likeness { :different }
  fn compare(self, _number: Number, _earlier: Number) -> Likeness { :different }
}

simd fn hash_products(
  found: Found,
  key: KeyPoints,
  slots: Slots,
  litter: Litter,
  edit arrivals: Arrivals,
) {
  arrivals.restart(slots, found.products_start(litter.first_parent))
  if found.moves.size <= 8 {
    hash_broods<1>(found, key, litter, edit arrivals)
  } else {
    hash_broods<2>(found, key, litter, edit arrivals)
  }
}

inline fn hash_broods<n>(found: Found, key: KeyPoints, litter: Litter, edit arrivals: Arrivals) {
  for brood in litter.broods {
    first_move = brood_size * u32(brood.group)
    hashes = key.product_hashes<n>(found.row(litter.first_parent + brood.parent), first_move / 8)
    offset = found.stride * brood.parent + first_move
    for bit in brood.bits() { arrivals.add(offset + bit, hashes[bit / 8][bit % 8]) }
  }
}

// The batch still has every brood that list_products gave it, so each number has its bit there.
simd fn drop_repeats(found: Found, outcomes: [Outcome], edit batch: Litter) {
  first = found.products_start(batch.first_parent)
  for outcome in outcomes {
    for number in outcome.repeats[outcome.repeats.partition_point(number => number < first)..] {
      if number - first >= brood_size * batch.broods.size { break }
      batch.drop(number - first)
    }
  }

  batch.tidy(proof_only(found.stride))
}

// Adds a batch's new products, as far as the one that clashed. Returns false if one doesn't fit.
fn Elements.add_batch(edit self, at: Size, clashed: Number?) -> Bool {
  var litter = @batches[at]
  first = @found.products_start(0)
  if clashed is some(last) { _ = litter.cut(@found.stride, litter.size, last - first + 1) }
  vacancies = @capacity - @found.size
  if litter.size > vacancies {
    @first_refused = litter.cut(@found.stride, vacancies, Int.max_value()).map(turn => first + turn)
  }

  @found.add(litter)
  @first_refused is none
}

// The rest of the round will be done again, with the longer key.
fn Elements.separate(edit self, clash: Clash) {
  (a, b) = (@found.permutation(clash.number), @found.permutation(clash.earlier))
  @key.add(@found.layout.first_difference(a, b) else panic("different rows differ at a point"))
  @found.resume_at(clash.number + 1)
  @slots.clear()
  @rehash()
}

// The room grows in long steps, since each of them costs a rehash.
fn Elements.make_room(edit self, needed: Size) {
  if needed <= @slots.room or @slots.room == @capacity { return }
  @resize(if 4 * needed >= @capacity { @capacity } else { min(3 * needed, @capacity / 3) })
}

fn Elements.resize(edit self, room: Capacity) {
  @slots = Slots(1, 0, 0)  // This keeps the old and new slots from being in memory together.
  @found.make_room(room)
  @slots = Slots(room, @found.moves.size, room * (@found.stride + 1))
  @rehash()
}

// Enters every element in the slots, which are empty.
fn Elements.rehash(edit self) {
  @found.renumber()
  row_jobs = @found.stored.ceil_div(@found.rows_per_job())
  job_count = row_jobs + @found.waiting.size
  for first in 0..job_count by batches_per_round {
    count = min(job_count - first, batches_per_round)
    jobs.each(edit @arrivals[..count], (at, edit arrivals) => {
      job = first + at
      if job < row_jobs {
        hash_rows(@found, @key, @slots, job * @found.rows_per_job(), edit arrivals)
      } else {
        hash_products(@found, @key, @slots, @found.waiting[job - row_jobs], edit arrivals)
      }
    })

    _ = @slots.enter(@arrivals[..count], Distinct {})
  }
}

simd fn hash_rows(
  found: Found,
  key: KeyPoints,
  slots: Slots,
  start: Size,
  edit arrivals: Arrivals,
) {
  arrivals.restart(slots, start)
  for offset in 0..min(found.rows_per_job(), found.stored - start) {
    arrivals.add(offset, key.hash(found.row(start + offset)))
  }
}
