// The table of the permutations that have been found.
//
// The slots lead from a key to an element's number. No two elements have the same key: when a new
// one would, the key gains a point and the slots are rebuilt.
//
// Products are added in rounds, on all cores. The result is that of adding each one in turn.
import ./found { Found, Number }
import ./groups { composed }
import ./jobs
import ./key { KeyPoints }
import ./limits { Capacity, Limit }
import ./litters { Litter, bits_of, brood_size, lists, rises }
import ./orders
import ./rows { Layout, Row }
import ./slots { Arrival, Arrivals, Clash, Judge, Likeness, Outcome, Slots, Query, all_listed }
import ./turns { Turns }

part proofs/elements, proofs/numbers

// This covers what the runtime adds to a list of broods.
const brood_bytes = 8

const initial_room = 64

// A round has several batches for each core.
const batches_per_round = 32

// Each rise of the ceiling costs a rehash, so it has to add more than this fraction.
const min_rise_divisor = 16

// The table holds at most `ceiling` elements. That starts at the capacity, and with real pricing it
// rises while many elements have no row. From then on it sets `census_price` aside for each
// element.
//
// A round may enter a few more products in the slots than fit in the table, and `first_refused` is
// the first of those.
pub type Elements {
  pub readonly found: Found,
  pub readonly key: KeyPoints,
  pub readonly limit: Limit,
  ceiling: Capacity,
  census_price: Size = 0,
  first_refused: Number? = none,
  slots: Slots,
  batches: List<Litter>,
  arrivals: List<Arrivals>,
}
  claim @found.size <= @ceiling and @limit.capacity <= @ceiling
  claim @limit.pricing is :real or @ceiling == @limit.capacity
  claim suits(@key, @found)

// The table is just where the plain search is when some turn begins. The size counts what that has
// found, no two of those share a key, and the slots lead to each of them.
pub spec fn Elements.is_sound(self) -> Bool {
  opaque

  claim if result { @turn() >= 0 and @found.size == @found.turns.count(@turn()) }

  @is_counted()
    and @numbers().has_exactly(@slots.entered, @turn())
    and if @is_full() {
      @found.size == @ceiling and @found.turns.is_new(@turn())
    } else {
      @numbers().are_before(@slots.entered, @turn())
    }
}

pub spec fn Elements.is_full(self) -> Bool { @first_refused is not none }

pub spec fn Elements.turn(self) -> Int {
  if @first_refused is some(number) { number - @found.first_product } else { @found.next_turn() }
}

// Which of the plain search's elements has this number, if any in the table does.
pub spec fn Elements.index_of(self, number: Int) -> Int? {
  is_element = @numbers().is_kept(number) and number < @found.first_product + @turn()
  if is_element { @numbers().index_of(number) } else { none }
}

pub fn Elements.bytes(self) -> Int { @bytes_with(@found.stored, @slots.room) }

// Returns what the table would take with that many rows, and that much room in the slots. An
// element that's waiting for its row has at most a brood.
fn Elements.bytes_with(self, row_count: Size, room: Size) -> Int {
  rows.word_bytes * @found.layout.words * row_count
    + brood_bytes * (@found.size - row_count)
    + slots.bytes_per_element * room
    + @census_price * @found.size
}

// Starts with the identity.
pub fn Elements.new(layout: Layout, moves: [Row], limit: Limit) -> Elements {
  proved require layout.are_rows(moves)
  claim result.is_sound() and not result.is_full() and result.found.size == 1
  claim result.found.layout == layout and result.found.moves == moves and result.limit == limit

  var elements = Elements {
    found: Found(layout, moves),
    key: KeyPoints(layout, moves),
    limit,
    ceiling: limit.capacity,
    slots: Slots(1, 0, 0),
    batches: List.filled(batches_per_round, Litter {}),
    arrivals: List.filled(batches_per_round, Arrivals()),
  }

  elements.resize(min(initial_room, limit.capacity))
  elements
}

// Returns the number of the element that equals the row. Earlier elements have lower numbers.
pub fn Elements.find(self, row: [u64]) -> Number? {
  spec element = @found.layout.unpacked(row)
  proved require @is_sound(), @found.layout.is_row(row)
  claim if result is some(number) { @found.permutation(number) == row }
  claim if result is some(number) {
    @index_of(number) is some(index)
      and 0 <= index < @found.size
      and @found.turns.element(index) == element
  }

  claim if result is none { not @found.turns.is_among_first(@found.size, element) }

  answer = @slots.find(@key.hash(row), WantedRow {
    found: @found,
    row,
    end: @first_refused else Int.max_value(),
  })

  proof if answer is some(number) { @is_a_match(number, row) } else { @has_no_match(row) }
  answer
}

// Only a number before `end` will do.
type WantedRow { found: read Found, row: [u64], end: Int }

WantedRow is Query {
  spec fn is_named_by(self, number: Int) -> Bool { number < @end and @found.named(number) == @row }
  fn matches(self, number: Number) -> Bool { number < @end and @found.permutation(number) == @row }
}

// Adds the products of the elements that haven't been multiplied yet, and expects about that many
// to be new. Returns false if a new one doesn't fit, or the rows that it needs don't.
pub fn Elements.add_level(edit self, expected: Size) -> Bool {
  proved require @is_sound()
  claim @is_sound() and @continues(old self)

  // It only stops if the group has more elements than the capacity.
  claim if not result { @is_full() or @found.size > @limit.capacity }
  claim if @is_full() {
    @found.size >= @limit.capacity and @found.turns.is_new(@turn())
  }

  claim if result {
    not @is_full() and @turn() >= old @found.size * @found.stride
  }

  // The size counts what was added. Found's own claims say that those are stored, and no others
  // change.
  claim @found.size == @found.turns.count(@turn()) and @found.size >= old @found.size

  end = @found.size
  while @found.multiplied < end and @first_refused is none {
    @make_room(max(end + expected, @found.size + 1))
    if @found.size > @limit.capacity
        and @bytes_with(@rows_after_round(end), @slots.room) > @limit.bytes {
      return false
    }

    @add_round(end)
    if @limit.pricing is :real { @raise_ceiling(end) }
  }

  @first_refused is none
}

// Returns the most elements that the next round may ask to have rows.
fn Elements.rows_after_round(self, level_end: Size) -> Size {
  round_end = @found.multiplied + @batch_size() * batches_per_round
  max(@found.stored, min(round_end + @rows_ahead(), level_end))
}

fn Elements.batch_size(self) -> Size { @found.rows_per_job().ceil_div(max(@found.moves.size, 1)) }

// Rows are made this far ahead of a round, so that each core has some to make.
fn Elements.rows_ahead(self) -> Size { @found.rows_per_job() * batches_per_round / 4 }

// If an element was refused, this makes room for as many as would fit at the average price so far.
// The search then goes on from that one.
fn Elements.raise_ceiling(edit self, level_end: Size) {
  proved require @is_sound(), @limit.pricing is :real
  claim @is_sound() and @continues(old self) and @found.size == old @found.size

  refused = @first_refused else return
  size = @found.size
  @census_price = orders.census_price(@found.layout, @found.moves, slots.max_room)
  affordable = size.mul_div(@limit.bytes, @bytes_with(@rows_after_round(level_end), size), :floor)
    else panic("each element takes some bytes")
  if affordable <= size + size / min_rise_divisor or size == slots.max_room { return }

  @found.resume_at(refused)
  (@first_refused, @ceiling) = (none, min(affordable, slots.max_room))
  @resize(@ceiling)
}

fn Elements.add_round(edit self, level_end: Size) {
  proved require @is_sound(), not @is_full(), @found.multiplied < level_end
  claim @is_sound() and @continues(old self) and @found.size >= old @found.size

  move_count = max(@found.moves.size, 1)
  batch_size = @batch_size()

  // Even if every product is new, the slots only go a little past their room.
  vacancies = @slots.room + @slots.room / 16 - @found.size
  start = @found.multiplied
  end = min(start + (vacancies / move_count).clamp(1, batch_size * batches_per_round), level_end)
  if @found.stored < end { @found.store(min(end + @rows_ahead(), level_end)) }

  round = Round { start, end, batch_size, batches: (end - start).ceil_div(batch_size) }
  clash = round.sift(
    @found,
    @key,
    edit @slots,
    edit @batches[..round.batches],
    edit @arrivals[..round.batches],
  )
  next = if clash is some(first) { first.number + 1 } else { @found.products_start(end) }
  if not @add_batches(round, next - @found.first_product) {
    proof @numbers().was_so_earlier(@slots.entered, @turn(), round.last_sure_turn(@found, clash))
    return
  }

  @found.resume_at(next)
  if clash is some(first) { @separate(first) }
}

// The parents whose products are added together, cut into batches.
type Round { start: Size, end: Size, batch_size: Size, batches: Size }
  claim @start < @end and @batch_size >= 1 and @batches == (@end - @start).ceil_div(@batch_size)

inline fn Round.first_parent(self, batch: Size) -> Size {
  claim result == @edge(batch)

  min(@start + batch * @batch_size, @end)
}

// Enters the products in the slots, and returns the first clash. As far as that, the batches are
// left with every new product, and no other.
fn Round.sift(
  self,
  found: Found,
  key: KeyPoints,
  edit slots: Slots,
  edit batches: [Litter],
  edit arrivals: [Arrivals],
) -> Clash? {
  proved require batches.size == @batches,
    arrivals.size == @batches,
    @can_begin(found, key, slots.entered)
  claim @is_entered(found, key, slots.entered, result)
  claim every at, batch in batches { @is_sifted(found, at, batch, @stop(found, result)) }

  @list_batches(found, edit batches)
  hash_batches(found, key, slots, batches, edit arrivals)
  proof @is_ready(found, key, slots.entered, batches, arrivals)
  outcomes = slots.enter(arrivals, Comparer { found, key })
  clash = first_clash(outcomes)
  proof @was_entered(found, key, (old slots).entered, batches, outcomes, slots.entered, clash)

  spec whole = batches
  drop_all_repeats(found, outcomes, edit batches)
  prove every at, batch in batches { @is_sifted(found, at, batch, @stop(found, clash)) } by {
    @was_sifted(found, whole, outcomes, at, batch, @stop(found, clash))
  }

  clash
}

fn Round.list_batches(self, found: Found, edit batches: [Litter]) {
  proved require @start == found.multiplied
  claim @are_batches(found, batches)

  jobs.each(edit batches, (at, edit batch) => {
    found.list_products(@first_parent(at), @first_parent(at + 1), edit batch)
  })
}

fn hash_batches(
  found: Found,
  key: KeyPoints,
  slots: Slots,
  batches: [Litter],
  edit arrivals: [Arrivals],
) {
  proved require suits(key, found),
    arrivals.size == batches.size,
    every batch in batches { can_hash(found, batch) }
  claim every at, batch in batches {
    are_hashes(found, key, batch, arrivals[at])
      and arrivals[at].shard_count() == slots.shard_count()
  }

  jobs.each(edit arrivals, (at, edit hashes) => {
    hash_products(found, key, slots, batches[at], edit hashes)
  })
}

fn first_clash(outcomes: [Outcome]) -> Clash? {
  claim is_first_clash(outcomes, result)

  outcomes.filter_map(outcome => outcome.clash).min_by(clash => clash.number)
}

// Compares whole permutations, and only then their keys.
type Comparer { found: read Found, key: read KeyPoints }

Comparer is Judge {
  spec fn likeness(self, number: Int, earlier: Int) -> Likeness {
    (a, b) = (@found.named(number), @found.named(earlier))
    if a == b { return :same }
    if @key.key(@key.layout.unpacked(a)) == @key.key(@key.layout.unpacked(b)) {
      :same_key_only
    } else {
      :different
    }
  }

  fn compare(self, number: Number, earlier: Number) -> Likeness {
    if @found.is_same(number, earlier) { return :same }
    if @key.is_shared(@found.permutation(number), @found.permutation(earlier)) {
      :same_key_only
    } else {
      :different
    }
  }
}

// For elements that are known to have different keys.
type Distinct {}

Distinct is Judge {
  spec fn likeness(self, _number: Int, _earlier: Int) -> Likeness { :different }
  fn compare(self, _number: Number, _earlier: Number) -> Likeness { :different }
}

simd fn hash_products(
  found: Found,
  key: KeyPoints,
  slots: Slots,
  litter: Litter,
  edit arrivals: Arrivals,
) {
  proved require suits(key, found), can_hash(found, litter)
  claim are_hashes(found, key, litter, arrivals) and arrivals.shard_count() == slots.shard_count()

  arrivals.restart(slots, found.products_start(litter.first_parent))
  if found.moves.size <= 8 {
    hash_broods<1>(found, key, litter, edit arrivals)
  } else {
    hash_broods<2>(found, key, litter, edit arrivals)
  }
}

inline fn hash_broods<n>(found: Found, key: KeyPoints, litter: Litter, edit arrivals: Arrivals) {
  spec expected = numbers_of(found, key).arrivals_for(litter.turns(found.stride))
  proved require suits(key, found), can_hash(found, litter), arrivals.listed.is_empty()
  proved require arrivals.first == found.first_product + litter.first_parent * found.stride
  claim arrivals.listed == expected and arrivals.shard_count() == (old arrivals).shard_count()

  for at, brood in litter.broods {
    invariant arrivals.listed.is_prefix_of(expected)
      and arrivals.listed.size == litters.count_in(litter.broods[..at])

    (distance, first_move) = brood.origin(found.stride)
    hashes = key.product_hashes<n>(found.row(litter.first_parent + distance), u32(first_move / 8))
    offset = brood_size * Int(brood.offset)
    for count, bit in brood.bits() {
      invariant count <= bits_of(brood.moves).size
        and _rest.remaining() == bits_of(brood.moves)[count..]
      invariant arrivals.listed.is_prefix_of(expected)
        and arrivals.listed.size == litters.count_in(litter.broods[..at]) + count

      proof one_product(found, key, litter, at, count, distance, first_move)
      arrivals.add(offset + bit, hashes[bit / 8][bit % 8])
    }
  }
}

fn drop_all_repeats(found: Found, outcomes: [Outcome], edit batches: [Litter]) {
  proved require every outcome in outcomes { rises(outcome.repeats) }
  claim every at, batch in batches {
    is_without_repeats(found, outcomes, (old batches)[at], batch)
  }

  jobs.each(edit batches, (at, edit batch) => {
    // Each job leaves the other batches as they were.
    invariant every done in 0..at {
      is_without_repeats(found, outcomes, (old batches)[done], batches[done])
    }

    drop_repeats(found, outcomes, edit batch)
  })
}

// The batch still has every brood that list_products gave it, so each number has its bit there.
simd fn drop_repeats(found: Found, outcomes: [Outcome], edit batch: Litter) {
  proved require every outcome in outcomes { rises(outcome.repeats) }
  claim is_without_repeats(found, outcomes, old batch, batch)

  first = found.products_start(batch.first_parent)
  for outcome in outcomes { drop_numbers(edit batch, first, outcome.repeats) }

  spec untidy = batch
  batch.tidy(proof_only(found.stride))
  proof repeats_are_gone(found, outcomes, old batch, untidy, batch)
}

inline fn drop_numbers(edit batch: Litter, first: Number, numbers: [Number]) {
  proved require rises(numbers)
  claim batch.is_laid_out_as(old batch)
  claim every offset in 0..brood_size * batch.broods.size {
    batch.has_offset(offset)
      == ((old batch).has_offset(offset) and every number in numbers { number != first + offset })
  }

  for at in numbers.partition_point(number => number < first)..numbers.size {
    if numbers[at] - first >= brood_size * batch.broods.size { return }
    batch.drop(numbers[at] - first)
  }
}

// Adds the round's new products whose turns are before `stop`. Returns false if one doesn't fit.
fn Elements.add_batches(edit self, round: Round, stop: Int) -> Bool {
  spec before = old @found
  proved require not @is_full(), @found.size == @found.turns.count(@found.next_turn())
  proved require round.start == @found.multiplied,
    @found.next_turn() <= stop <= round.end * @found.stride
  proved require round.batches <= @batches.size
  proved require every at in 0..round.batches { round.is_sifted(@found, at, @batches[at], stop) }
  claim result == not @is_full() and @has_added_to(before, stop)

  proof round.edges_rise(before, 0)
  for at in 0..round.batches {
    invariant not @is_full() and @has_added_to(before, min(round.first_turn(before, at), stop))

    var litter = @batches[at], first_dropped: Int? = none
    vacancies = @ceiling - @found.size
    if litter.size > vacancies or stop < round.end * @found.stride {
      first_dropped = litter.cut(@found.stride, vacancies, stop)
    }

    proof round.can_add(before, at, @batches[at], litter, stop)
    @found.add(litter)
    if first_dropped is some(turn) and turn < stop {
      @first_refused = @found.first_product + turn
      return false
    }
  }

  true
}

// The rest of the round will be done again, with the longer key.
fn Elements.separate(edit self, clash: Clash) {
  proved require not @is_full(), is_a_clash(@found, @key, clash)
  proved require @turn() == clash.number + 1 - @found.first_product,
    @found.size == @found.turns.count(@turn())
  claim @is_sound() and @continues(old self) and @found.size == old @found.size

  (a, b) = (@found.permutation(clash.number), @found.permutation(clash.earlier))
  point = @found.layout.first_difference(a, b) else panic("different rows differ at a point")
  proof keys_part(@found, @key, clash, point)
  @key.add(point)
  @slots.clear()
  @rehash()
}

// Gives back the slots' spare room, and makes each row's index its number.
pub fn Elements.compact(edit self) {
  proved require @is_sound(), not @is_full()
  claim @is_sound() and @continues(old self) and @found.size == old @found.size

  @resize(@found.size)
}

// The room grows in long steps, since each of them costs a rehash.
fn Elements.make_room(edit self, needed: Size) {
  proved require @is_sound(), not @is_full()
  claim @is_sound() and @continues(old self)

  if needed <= @slots.room or @slots.room == @ceiling { return }
  @resize(if 4 * needed >= @ceiling { @ceiling } else { min(3 * needed, @ceiling / 3) })
}

fn Elements.resize(edit self, room: Capacity) {
  proved require @is_counted(), not @is_full()
  claim @is_sound() and @continues(old self)

  @slots = Slots(1, 0, 0)  // This keeps the old and new slots from being in memory together.
  @slots = Slots(room, @found.moves.size, room * (@found.stride + 1))
  @rehash()
}

// Enters every element in the slots, which are empty.
fn Elements.rehash(edit self) {
  proved require @is_counted(), not @is_full(), @slots.entered.is_empty()
  claim @is_sound() and @continues(old self)

  @found.renumber()
  enter_all(@found, @key, edit @slots, edit @arrivals)
  proof @numbers().all_are_entered(@slots.entered, @turn())
}

fn enter_all(found: Found, key: KeyPoints, edit slots: Slots, edit arrivals: [Arrivals]) {
  spec numbers = numbers_of(found, key)
  proved require suits(key, found), found.first_product == found.stored, slots.entered.is_empty()
  claim numbers.has_first(slots.entered, found.size)

  job_count = row_jobs(found) + found.waiting.size
  var first = 0
  while first < job_count {
    // The slots have just the elements of the jobs that are done.
    invariant 0 <= first <= job_count and numbers.has_first(slots.entered, job_start(found, first))

    count = min(job_count - first, batches_per_round)
    hash_jobs(found, key, slots, first, edit arrivals[..count])
    spec (before, arriving) = (slots.entered, all_listed(arrivals[..count]))
    proof numbers.run_comes_after(
      before,
      arriving,
      job_start(found, first),
      job_start(found, first + count),
    )
    _outcomes = slots.enter(arrivals[..count], Distinct {})
    proof numbers.run_is_entered(
      before,
      arriving,
      _outcomes,
      slots.entered,
      job_start(found, first),
      job_start(found, first + count),
    )
    first += count
  }
}

// The first jobs have rows, and each of the others has a waiting litter.
fn row_jobs(found: Found) -> Size { found.stored.ceil_div(found.rows_per_job()) }

fn hash_jobs(found: Found, key: KeyPoints, slots: Slots, first: Size, edit arrivals: [Arrivals]) {
  proved require suits(key, found), found.first_product == found.stored
  claim every batch in arrivals { batch.shard_count() == slots.shard_count() }
  claim numbers_of(found, key)
    .is_run(all_listed(arrivals), job_start(found, first), job_start(found, first + arrivals.size))

  jobs.each(edit arrivals, (at, edit hashes) => {
    hash_job(found, key, slots, first + at, edit hashes)
  })

  proof jobs_make_a_run(found, key, first, arrivals)
}

simd fn hash_job(found: Found, key: KeyPoints, slots: Slots, job: Size, edit arrivals: Arrivals) {
  proved require suits(key, found), found.first_product == found.stored
  claim is_job(found, key, job, arrivals) and arrivals.shard_count() == slots.shard_count()

  if job >= row_jobs(found) {
    litter = found.waiting[job - row_jobs(found)]
    proof a_litter_is_a_run(found, key, job)
    hash_products(found, key, slots, litter, edit arrivals)
    return
  }

  start = job * found.rows_per_job()
  arrivals.restart(slots, start)
  for offset in 0..min(found.rows_per_job(), found.stored - start) {
    invariant arrivals.first == start and arrivals.shard_count() == slots.shard_count()

    arrivals.add(offset, key.hash(found.row(start + offset)))
  }
}
