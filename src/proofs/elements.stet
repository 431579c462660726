// What holds between the stages of a round, of a rehash and of a lookup.
part of elements

spec fn suits(key: KeyPoints, found: Found) -> Bool {
  key.layout == found.layout and key.moves == found.turns.moves
}

spec fn Elements.numbers(self) -> Numbers { numbers_of(@found, @key) }

spec fn Elements.is_counted(self) -> Bool {
  0 <= @turn() <= @found.stored * @found.stride
    and @found.size == @found.turns.count(@turn())
    and keys_differ(@found.turns, @key.points, @found.size)
}

pub spec fn Elements.continues(self, earlier: Elements) -> Bool {
  @limit == earlier.limit
    and @found.turns == earlier.found.turns
    and @found.layout == earlier.found.layout
    and @found.moves == earlier.found.moves
}

pub proof fn numbers_keep_the_order(hashed: Elements, a: Int, b: Int) {
  claim if hashed.index_of(a) is some(first) and hashed.index_of(b) is some(second) {
    (a < b) == (first < second)
  } by {
    hashed.numbers().keeps_the_order(a, b)
  }
}

proof fn Elements.is_a_match(self, number: Size, row: [u64]) {
  require @is_sound(), slots.has_number(@slots.entered, number), @found.named(number) == row
  require number < (@first_refused else Int.max_value())
  claim @index_of(number) is some(index)
    and 0 <= index < @found.size
    and @found.turns.element(index) == @found.layout.unpacked(row)

  @numbers().kept_number(number, @turn())
  @found.meaning_of(number)
}

proof fn Elements.has_no_match(self, row: [u64]) {
  spec element = @found.layout.unpacked(row)

  require @is_sound(), @found.layout.is_row(row)
  require every number: Size {
    if @slots.entered.has(slots.arrival(number, key.hash_of(@key.points, element))) {
      not (number < (@first_refused else Int.max_value()) and @found.named(number) == row)
    }
  }

  claim every index in 0..@found.size { @found.turns.element(index) != element } by {
    number = @numbers().number_of(@turn(), index)
    @numbers().found_element(@turn(), index)

    @slots.numbers_fit(@numbers().arrival_for(number))
    @found.meaning_of(number)
    rows.rows_are_unique(@found.layout, @found.named(number), row)
  }
}

spec fn Round.edge(self, batch: Int) -> Int { min(@start + batch * @batch_size, @end) }

spec fn Round.first_turn(self, found: Found, batch: Int) -> Int {
  max(@edge(batch) * found.stride, found.next_turn())
}

proof fn Round.edges_rise(self, found: Found, batch: Int) {
  require @start == found.multiplied, batch >= 0
  claim @first_turn(found, 0) == found.next_turn(),
    @first_turn(found, @batches) == @end * found.stride
  claim @first_turn(found, batch + 1) == @edge(batch + 1) * found.stride
  claim 0 <= @first_turn(found, batch) <= @first_turn(found, batch + 1) <= @end * found.stride
}

spec fn Round.can_begin(self, found: Found, key: KeyPoints, entered: [Arrival]) -> Bool {
  suits(key, found)
    and @start == found.multiplied
    and @end <= found.stored
    and found.size == found.turns.count(found.next_turn())
    and keys_differ(found.turns, key.points, found.size)
    and numbers_of(found, key).has_exactly(entered, found.next_turn())
    and numbers_of(found, key).are_before(entered, found.next_turn())
}

spec fn Round.are_batches(self, found: Found, batches: [Litter]) -> Bool {
  every at, batch in batches { found.is_batch(batch, @edge(at), @edge(at + 1)) }
}

spec fn can_hash(found: Found, litter: Litter) -> Bool {
  found.is_own(litter)
    and every turn in litter.turns(found.stride) { found.turns.move(turn) < found.moves.size }
}

spec fn are_hashes(found: Found, key: KeyPoints, litter: Litter, arrivals: Arrivals) -> Bool {
  arrivals.listed == numbers_of(found, key).arrivals_for(litter.turns(found.stride))
}

proof fn one_product(
  found: Found,
  points: KeyPoints,
  litter: Litter,
  at: Int,
  count: Int,
  distance: Int,
  first_move: Int,
) {
  spec brood = litter.broods[at]
  spec parent = litter.first_parent + distance
  spec move = first_move + bits_of(brood.moves)[count]

  require can_hash(found, litter),
    0 <= at < litter.broods.size,
    0 <= count < bits_of(brood.moves).size
  require distance >= 0, 0 <= first_move < found.stride, first_move % brood_size == 0
  require distance * found.stride + first_move == brood_size * Int(brood.offset)

  claim found.turns.moves.get(move) is some(images)
    and numbers_of(found, points)
        .arrivals_for(litter.turns(found.stride))
        .get(litters.count_in(litter.broods[..at]) + count)
      == slots.arrival(
        found.first_product + parent * found.stride + move,
        key.hash_of(points.points, composed(found.turns.element(parent), images)),
      )

  litters.turns_of_a_brood(litter.first_parent, found.stride, litter.broods, at)
  prove litter.turns(found.stride)[litters.count_in(litter.broods[..at]) + count]
    == parent * found.stride + move
  turns.turn_of(found.turns, parent, move)
  turns.product_of(found.turns, parent * found.stride + move)
}

spec fn all_turns(stride: Int, batches: [Litter]) -> [Int] {
  opaque

  last = batches.last() else return []
  all_turns(stride, batches[..batches.size - 1]) + last.turns(stride)
}

proof fn Round.tries_enough(self, found: Found, batches: [Litter]) {
  require @start == found.multiplied, @are_batches(found, batches)
  claim found.turns.are_worth_trying(
    all_turns(found.stride, batches),
    found.next_turn(),
    @first_turn(found, batches.size),
  )

  if batches.last() is some(last) {
    most = batches[..batches.size - 1]
    @tries_enough(found, most)
  }
}

proof fn is_tried(stride: Int, batches: [Litter], at: Int, index: Int) {
  require 0 <= at < batches.size, 0 <= index < batches[at].turns(stride).size
  claim lists(all_turns(stride, batches), batches[at].turns(stride)[index])

  most = batches[..batches.size - 1]
  if at < most.size { is_tried(stride, most, at, index) }
}

proof fn all_are_hashed(found: Found, key: KeyPoints, batches: [Litter], arrivals: [Arrivals]) {
  require arrivals.size == batches.size,
    every at, batch in batches { are_hashes(found, key, batch, arrivals[at]) }
  claim all_listed(arrivals)
    == numbers_of(found, key).arrivals_for(all_turns(found.stride, batches))

  if arrivals.last() is some(last) {
    all_are_hashed(found, key, batches[..batches.size - 1], arrivals[..arrivals.size - 1])
  }
}

proof fn Round.is_ready(
  self,
  found: Found,
  key: KeyPoints,
  known: [Arrival],
  batches: [Litter],
  arrivals: [Arrivals],
) {
  require @can_begin(found, key, known), @are_batches(found, batches)
  require arrivals.size == batches.size,
    every at, batch in batches { are_hashes(found, key, batch, arrivals[at]) }
  claim all_listed(arrivals)
    == numbers_of(found, key).arrivals_for(all_turns(found.stride, batches))
  claim slots.come_after(known, all_listed(arrivals))

  all_are_hashed(found, key, batches, arrivals)
  @tries_enough(found, batches)
}

spec fn is_first_clash(outcomes: [Outcome], clash: Clash?) -> Bool {
  first = clash else return every outcome in outcomes { outcome.clash is none }
  (any outcome in outcomes { outcome.clash == first })
    and every outcome in outcomes { outcome.got_to(first.number - 1) }
}

// The clash is between a new product and an element, and there was none before it.
spec fn is_a_clash(found: Found, key: KeyPoints, clash: Clash) -> Bool {
  (numbers, turn) = (numbers_of(found, key), clash.number - found.first_product)
  found.turns.is_new(turn)
    and turn < found.stored * found.stride
    and found.turns.count(turn) >= found.first_product
    and keys_differ(found.turns, key.points, found.turns.count(turn))
    and numbers.is_kept(clash.earlier)
    and clash.earlier < clash.number
    and numbers.likeness(clash.number, clash.earlier) is :same_key_only
}

// The slots are right as far as this turn.
spec fn Round.last_sure_turn(self, found: Found, clash: Clash?) -> Int {
  if clash is some(first) { first.number - found.first_product } else { @end * found.stride }
}

spec fn Round.stop(self, found: Found, clash: Clash?) -> Int {
  @last_sure_turn(found, clash) + Int(clash is not none)
}

spec fn Round.is_entered(
  self,
  found: Found,
  key: KeyPoints,
  entered: [Arrival],
  clash: Clash?,
) -> Bool {
  turn = @last_sure_turn(found, clash)
  found.next_turn() <= turn
    and @stop(found, clash) <= @end * found.stride
    and numbers_of(found, key).has_exactly(entered, turn)
    and keys_differ(found.turns, key.points, found.turns.count(turn))
    and if clash is some(first) {
      is_a_clash(found, key, first)
    } else {
      numbers_of(found, key).are_before(entered, turn)
    }
}

spec fn has_a_row(found: Found, number: Int) -> Bool {
  found.layout.is_row(found.named(number))
    and found.layout.unpacked(found.named(number))
      == if number < found.first_product {
        found.turns.element(number)
      } else {
        found.turns.product(number - found.first_product)
      }
}

proof fn judges_rightly(found: Found, key: KeyPoints, number: Int, earlier: Int) {
  require suits(key, found), has_a_row(found, number), has_a_row(found, earlier)
  claim Comparer { found, key }.likeness(number, earlier)
    == numbers_of(found, key).likeness(number, earlier)

  rows.rows_are_unique(found.layout, found.named(number), found.named(earlier))
}

// Every number in the round can be worked out from the rows.
proof fn Round.has_rows(self, found: Found, key: KeyPoints, known: [Arrival], tried: [Int]) {
  spec numbers = numbers_of(found, key)

  require @can_begin(found, key, known),
    found.turns.are_worth_trying(tried, found.next_turn(), @end * found.stride)

  claim every one in known { has_a_row(found, one.number) }
  claim every one in numbers.arrivals_for(tried) {
    has_a_row(found, one.number)
      and one == numbers.arrival_for(one.number)
      and found.turns.is_taken(one.number - found.first_product)
      and found.next_turn() <= one.number - found.first_product < @end * found.stride
  }

  @edges_rise(found, 0)
  prove every one in known { has_a_row(found, one.number) } by {
    unfold numbers.has_exactly(known, found.next_turn())
    found.meaning_of(one.number)
  }

  prove every turn in tried {
    has_a_row(found, found.first_product + turn) and found.turns.is_taken(turn)
  } by {
    found.meaning_of(found.first_product + turn)
    turns.turn_is_taken(found.turns, turn, found.next_turn())
  }
}

proof fn Round.in_permutations(
  self,
  found: Found,
  key: KeyPoints,
  known: [Arrival],
  tried: [Int],
  outcomes: [Outcome],
  entered: [Arrival],
  clash: Clash?,
) {
  spec numbers = numbers_of(found, key)
  spec judge = Comparer { found, key }
  spec (start, stop) = (found.next_turn(), @last_sure_turn(found, clash))

  require @can_begin(found, key, known),
    found.turns.are_worth_trying(tried, start, @end * found.stride)
  require slots.were_entered(judge, known, numbers.arrivals_for(tried), outcomes, entered),
    is_first_clash(outcomes, clash)

  claim numbers.has_exactly(entered, start)
    and numbers.is_round(tried, outcomes, entered, start, stop)
  claim every outcome in outcomes { rises(outcome.repeats) }
  claim numbers.are_before(entered, @end * found.stride)
  claim if clash is some(first) {
    start <= stop < @end * found.stride
      and found.turns.is_taken(stop)
      and slots.has_number(entered, first.earlier)
      and first.earlier < first.number
      and numbers.likeness(first.number, first.earlier) is :same_key_only
  }

  arriving = numbers.arrivals_for(tried)
  @has_rows(found, key, known, tried)
  unfold slots.were_entered(judge, known, arriving, outcomes, entered)
  prove every one in entered { has_a_row(found, one.number) }
  prove every one in arriving {
    every earlier in entered {
      judge.likeness(one.number, earlier.number) == numbers.likeness(one.number, earlier.number)
    }
  } by {
    judges_rightly(found, key, one.number, earlier.number)
  }

  prove every turn in start..stop + 1 {
    if is_dropped(outcomes, found.first_product + turn) {
      any earlier in entered {
        earlier.number < found.first_product + turn
          and numbers.meaning(earlier.number) == found.turns.product(turn)
      }
    }
  } by {
    prove slots.is_repeated(judge, entered, found.first_product + turn)
      and slots.has_number(arriving, found.first_product + turn)
  }

  prove every at, turn in tried {
    turn >= stop
      or entered.has(numbers.arrival_for(found.first_product + turn))
      or is_dropped(outcomes, found.first_product + turn)
  } by {
    prove arriving[at] == numbers.arrival_for(found.first_product + turn)
  }
}

proof fn Round.was_entered(
  self,
  found: Found,
  key: KeyPoints,
  known: [Arrival],
  batches: [Litter],
  outcomes: [Outcome],
  entered: [Arrival],
  clash: Clash?,
) {
  spec numbers = numbers_of(found, key)
  spec tried = all_turns(found.stride, batches)

  require @can_begin(found, key, known),
    batches.size == @batches,
    @are_batches(found, batches),
    is_first_clash(outcomes, clash)
  require slots.were_entered(
    Comparer { found, key },
    known,
    numbers.arrivals_for(tried),
    outcomes,
    entered,
  )

  claim @is_entered(found, key, entered, clash),
    every outcome in outcomes { rises(outcome.repeats) }
  claim sorts_out(
    found.turns,
    found.first_product,
    tried,
    outcomes,
    found.next_turn(),
    @stop(found, clash),
  )

  (start, stop) = (found.next_turn(), @last_sure_turn(found, clash))
  @tries_enough(found, batches)
  @in_permutations(found, key, known, tried, outcomes, entered, clash)
  numbers.turn_by_turn(tried, outcomes, entered, start, stop, stop)
  if clash is some(first) {
    turns.count_grows(found.turns, start, stop)
    numbers.a_clash_is_new(stop, first.earlier)
    prove not is_dropped(outcomes, found.first_product + stop) by {
      numbers.a_match_is_not_new(entered, stop)
    }
  }
}

spec fn is_without_repeats(
  found: Found,
  outcomes: [Outcome],
  whole: Litter,
  batch: Litter,
) -> Bool {
  opaque

  (before, after) = (whole.turns(found.stride), batch.turns(found.stride))
  if whole.is_whole(found.stride) and found.is_own(whole) {
    found.is_own(batch)
      and batch.size == after.size
      and rises(after)
      and (every turn in after {
        lists(before, turn) and not is_dropped(outcomes, found.first_product + turn)
      })
      and every turn in before {
        lists(after, turn) or is_dropped(outcomes, found.first_product + turn)
      }
  }
}

proof fn repeats_are_gone(
  found: Found,
  outcomes: [Outcome],
  whole: Litter,
  untidy: Litter,
  batch: Litter,
) {
  spec first = whole.first_parent * found.stride

  require untidy.is_laid_out_as(whole)
  require every offset in 0..brood_size * untidy.broods.size {
    untidy.has_offset(offset)
      == (whole.has_offset(offset)
        and not is_dropped(outcomes, found.first_product + first + offset))
  }

  require batch.turns(found.stride) == untidy.turns(found.stride),
    batch.size == batch.turns(found.stride).size
  require every brood in batch.broods { untidy.has_kin(batch.first_parent, found.stride, brood) }

  claim is_without_repeats(found, outcomes, whole, batch)

  if whole.is_whole(found.stride) and found.is_own(whole) {
    litters.turns_of_a_whole_litter(whole, found.stride)
    litters.turns_of_a_whole_litter(untidy, found.stride)
  }
}

// As far as `stop`, the list has just the new turns in the range.
spec fn are_the_new_ones(plain: Turns, list: [Int], start: Int, end: Int, stop: Int) -> Bool {
  rises(list)
    and (every turn in list { start <= turn < end and (turn >= stop or plain.is_new(turn)) })
    and every turn in start..min(end, stop) {
      if plain.is_new(turn) { lists(list, turn) }
    }
}

spec fn Round.is_sifted(self, found: Found, at: Int, batch: Litter, stop: Int) -> Bool {
  opaque

  claim if result { batch.size == batch.turns(found.stride).size }

  found.is_own(batch)
    and batch.size == batch.turns(found.stride).size
    and are_the_new_ones(
      found.turns,
      batch.turns(found.stride),
      @first_turn(found, at),
      @first_turn(found, at + 1),
      stop,
    )
}

proof fn Round.was_sifted(
  self,
  found: Found,
  whole: [Litter],
  outcomes: [Outcome],
  at: Int,
  batch: Litter,
  stop: Int,
) {
  require @start == found.multiplied, @are_batches(found, whole), 0 <= at < whole.size
  require sorts_out(
    found.turns,
    found.first_product,
    all_turns(found.stride, whole),
    outcomes,
    found.next_turn(),
    stop,
  )
  require is_without_repeats(found, outcomes, whole[at], batch)
  claim @is_sifted(found, at, batch, stop)

  @edges_rise(found, at)
  prove found.is_batch(whole[at], @edge(at), @edge(at + 1))
  prove every index, turn in whole[at].turns(found.stride) {
    turn >= stop or is_dropped(outcomes, found.first_product + turn) != found.turns.is_new(turn)
  } by {
    is_tried(found.stride, whole, at, index)
  }
}

// The turn just after the first few in the list.
spec fn turn_after(list: [Int], start: Int, count: Int) -> Int {
  if list.get(count - 1) is some(last) { last + 1 } else { start }
}

proof fn counted_so_far(
  plain: Turns,
  list: [Int],
  start: Int,
  end: Int,
  stop: Int,
  count: Int,
  turn: Int,
) {
  require are_the_new_ones(plain, list, start, end, stop), start >= 0, 0 <= count <= list.size
  require turn_after(list, start, count) <= turn <= min(end, stop),
    count == list.size or turn <= list[count]
  decreases count
  claim plain.count(turn) == plain.count(start) + count

  turns.nothing_new(plain, turn_after(list, start, count), turn)
  if count > 0 {
    counted_so_far(plain, list, start, end, stop, count - 1, list[count - 1])
    turns.one_turn(plain, list[count - 1])
  }
}

proof fn Round.can_add(self, found: Found, at: Int, batch: Litter, litter: Litter, stop: Int) {
  spec list = batch.turns(found.stride)
  spec (start, end) = (@first_turn(found, at), @first_turn(found, at + 1))
  spec size = found.turns.count(min(start, stop))

  require @start == found.multiplied, at >= 0, @is_sifted(found, at, batch, stop)
  require (litter == batch and stop >= @end * found.stride)
    or (litter.size <= list.size
      and litter.turns(found.stride) == list[..litter.size]
      and (every index in 0..litter.size { list[index] < stop })
      and every brood in litter.broods { batch.has_kin(litter.first_parent, found.stride, brood) })

  claim found.is_own(litter) and found.turns.find_in_order(litter.turns(found.stride), size)
  claim if list.get(litter.size) is some(turn) and turn < stop {
    found.turns.is_new(turn) and found.turns.count(turn) == size + litter.size
  } else {
    found.turns.count(min(end, stop)) == size + litter.size
  }

  @edges_rise(found, at)
  unfold @is_sifted(found, at, batch, stop)
  prove every index, turn in list { turn >= stop or found.turns.count(turn) == size + index } by {
    counted_so_far(found.turns, list, start, end, stop, index, turn)
  }

  if stop <= start {
    prove litter.size == 0 or list[0] < stop
  } else if (list.get(litter.size) else stop) >= stop {
    counted_so_far(found.turns, list, start, end, stop, litter.size, min(end, stop))
  }
}

// It has added each new product before `stop`, or as many as fit.
spec fn Elements.has_added_to(self, before: Found, stop: Int) -> Bool {
  @found.continues(before)
    and @found.size >= before.size
    and if @is_full() {
      @found.size == @ceiling
        and @turn() < stop
        and before.turns.is_new(@turn())
        and @found.size == before.turns.count(@turn())
    } else {
      @found.size == before.turns.count(stop)
    }
}

proof fn keys_part(found: Found, key: KeyPoints, clash: Clash, point: Int) {
  spec turn = clash.number - found.first_product

  require is_a_clash(found, key, clash), 0 <= point < found.layout.degree
  require found.layout.unpacked(found.named(clash.number))[point]
    != found.layout.unpacked(found.named(clash.earlier))[point]

  claim keys_differ(found.turns, key.points + [point], found.turns.count(turn + 1))

  (plain, longer) = (found.turns, key.points + [point])
  found.meaning_of(clash.number)
  found.meaning_of(clash.earlier)
  numbers_of(found, key).a_clash_is_new(turn, clash.earlier)
  turns.one_turn(plain, turn)
  prove every later in 0..plain.count(turn + 1) {
    every earlier in 0..later {
      composed(longer, plain.element(earlier)) != composed(longer, plain.element(later))
    }
  } by {
    a_longer_key(key.points, point, plain.element(earlier), plain.element(later))
  }
}

proof fn a_longer_key(points: [Int], point: Int, a: [Int], b: [Int]) {
  require composed(points + [point], a) == composed(points + [point], b)
  claim composed(points, a) == composed(points, b)
    and (a.get(point) else 0) == (b.get(point) else 0)
}

// The index of a rehashing job's first element.
spec fn job_start(kept: Found, job: Int) -> Int {
  if job < row_jobs(kept) { return job * kept.rows_per_job() }
  kept.stored + found.size_of(kept.waiting.items()[..min(job - row_jobs(kept), kept.waiting.size)])
}

spec fn is_job(found: Found, key: KeyPoints, job: Int, arrivals: Arrivals) -> Bool {
  numbers_of(found, key).is_run(arrivals.listed, job_start(found, job), job_start(found, job + 1))
}

proof fn a_litter_is_a_run(found: Found, key: KeyPoints, job: Int) {
  spec numbers = numbers_of(found, key)
  spec litter = found.waiting.items()[job - row_jobs(found)]

  require found.first_product == found.stored, 0 <= job - row_jobs(found) < found.waiting.size

  claim can_hash(found, litter)
  claim numbers.is_run(
    numbers.arrivals_for(litter.turns(found.stride)),
    job_start(found, job),
    job_start(found, job + 1),
  )

  found.waiting_litter(job - row_jobs(found))
  prove job_start(found, job + 1) == job_start(found, job) + litter.size
    and job_start(found, job) >= found.stored
}

proof fn jobs_make_a_run(found: Found, key: KeyPoints, first: Int, arrivals: [Arrivals]) {
  require every at, hashes in arrivals { is_job(found, key, first + at, hashes) }
  claim numbers_of(found, key)
    .is_run(all_listed(arrivals), job_start(found, first), job_start(found, first + arrivals.size))

  if arrivals.last() is some(last) {
    jobs_make_a_run(found, key, first, arrivals[..arrivals.size - 1])
  }
}
