// What the numbers in the slots stand for, and why entering a round's products tells which are new.
part of elements

pub spec data Numbers { turns: Turns, first_product: Int, points: List<Int> }

spec fn numbers_of(found: Found, key: KeyPoints) -> Numbers {
  Numbers { turns: found.turns, first_product: found.first_product, points: key.points }
}

spec fn Numbers.meaning(self, number: Int) -> [Int] {
  if number < @first_product {
    @turns.element(number)
  } else {
    @turns.product(number - @first_product)
  }
}

// It's the one number of an element.
spec fn Numbers.is_kept(self, number: Int) -> Bool {
  turn = number - @first_product
  0 <= number < @first_product or (@turns.is_new(turn) and @turns.count(turn) >= @first_product)
}

spec fn Numbers.index_of(self, number: Int) -> Int {
  if number < @first_product { number } else { @turns.count(number - @first_product) }
}

spec fn Numbers.number_of(self, turn: Int, index: Int) -> Int {
  if index < @first_product { index } else { @first_product + @turns.origin(turn, index) }
}

spec fn Numbers.arrival_for(self, number: Int) -> Arrival {
  slots.arrival(number, key.hash_of(@points, @meaning(number)))
}

spec fn Numbers.arrivals_for(self, list: [Int]) -> [Arrival] {
  opaque

  claim result.size == list.size
  claim every at in 0..list.size { result[at] == @arrival_for(@first_product + list[at]) }

  list.map(turn => @arrival_for(@first_product + turn))
}

spec fn Numbers.likeness(self, number: Int, earlier: Int) -> Likeness {
  if @meaning(number) == @meaning(earlier) { return :same }
  if composed(@points, @meaning(number)) == composed(@points, @meaning(earlier)) {
    :same_key_only
  } else {
    :different
  }
}

spec fn keys_differ(plain: Turns, points: [Int], count: Int) -> Bool {
  opaque

  claim count > 1 or result

  every later in 0..count {
    every earlier in 0..later {
      composed(points, plain.element(earlier)) != composed(points, plain.element(later))
    }
  }
}

// As far as that turn, just the elements' numbers were entered.
spec fn Numbers.has_exactly(self, entered: [Arrival], turn: Int) -> Bool {
  opaque

  (every one in entered {
    if one.number < @first_product + turn {
      @is_kept(one.number) and one == @arrival_for(one.number)
    }
  })
    and every number in 0..@first_product + turn {
      if @is_kept(number) { entered.has(@arrival_for(number)) }
    }
}

spec fn Numbers.are_before(self, entered: [Arrival], turn: Int) -> Bool {
  every one in entered { one.number < @first_product + turn }
}

spec fn is_dropped(outcomes: [Outcome], number: Int) -> Bool {
  any outcome in outcomes { outcome.drops(number) }
}

proof fn Numbers.kept_number(self, number: Int, turn: Int) {
  require @is_kept(number), turn >= 0, @turns.count(turn) >= @first_product
  claim @index_of(number) >= 0 and @meaning(number) == @turns.element(@index_of(number))
  claim (number < @first_product + turn) == (@index_of(number) < @turns.count(turn))

  own = number - @first_product
  if own >= 0 {
    turns.one_turn(@turns, own)
    if own < turn {
      turns.product_is_found(@turns, own, turn)
    } else {
      turns.count_grows(@turns, turn, own)
    }
  }
}

proof fn Numbers.found_element(self, turn: Int, index: Int) {
  spec number = @number_of(turn, index)

  require turn >= 0, 0 <= index < @turns.count(turn), @first_product >= 1

  claim @is_kept(number)
    and 0 <= number < @first_product + turn
    and @meaning(number) == @turns.element(index)

  if index >= @first_product { turns.found_at(@turns, turn, index) }
}

proof fn Numbers.keeps_the_order(self, a: Int, b: Int) {
  require @is_kept(a), @is_kept(b)
  claim (a < b) == (@index_of(a) < @index_of(b))

  if b >= @first_product { @kept_number(a, b - @first_product) }
}

// What `were_entered` says, in terms of permutations.
spec fn Numbers.is_round(
  self,
  tried: [Int],
  outcomes: [Outcome],
  entered: [Arrival],
  start: Int,
  stop: Int,
) -> Bool {
  opaque

  (every one in entered {
    one.number < @first_product + start
      or (one == @arrival_for(one.number)
        and @turns.is_taken(one.number - @first_product)
        and every earlier in entered {
          if earlier.number < one.number and earlier.hash == one.hash {
            @likeness(one.number, earlier.number) is :different
          }
        })
  })
    and (every turn in start..stop + 1 {
      if is_dropped(outcomes, @first_product + turn) {
        any earlier in entered {
          earlier.number < @first_product + turn
            and @meaning(earlier.number) == @turns.product(turn)
        }
      }
    })
    and every turn in tried {
      turn >= stop
        or entered.has(@arrival_for(@first_product + turn))
        or is_dropped(outcomes, @first_product + turn)
    }
}

// Of the products that were tried, just the repeats were dropped.
spec fn sorts_out(
  plain: Turns,
  first_product: Int,
  tried: [Int],
  outcomes: [Outcome],
  start: Int,
  stop: Int,
) -> Bool {
  every turn in start..stop {
    if lists(tried, turn) {
      is_dropped(outcomes, first_product + turn) != plain.is_new(turn)
    }
  }
}

// A product that has been entered already, as far as a turn, isn't new then.
proof fn Numbers.a_match_is_not_new(self, entered: [Arrival], turn: Int) {
  require turn >= 0, @has_exactly(entered, turn), @turns.count(turn) >= @first_product
  claim every earlier in entered {
    if earlier.number < @first_product + turn and @meaning(earlier.number) == @turns.product(turn) {
      not @turns.is_new(turn)
    }
  } by {
    @kept_number(earlier.number, turn)
  }
}

// If the probe met no element with its key, there's none, so it's new.
proof fn Numbers.a_new_key(self, entered: [Arrival], turn: Int) {
  spec one = @arrival_for(@first_product + turn)

  require @first_product >= 1,
    @turns.is_taken(turn),
    @has_exactly(entered, turn),
    keys_differ(@turns, @points, @turns.count(turn))
  require every earlier in entered {
    if earlier.number < one.number and earlier.hash == one.hash {
      @likeness(one.number, earlier.number) is :different
    }
  }

  claim @turns.is_new(turn) and keys_differ(@turns, @points, @turns.count(turn + 1))

  prove every index in 0..@turns.count(turn) {
    composed(@points, @turns.element(index)) != composed(@points, @turns.product(turn))
  } by {
    @found_element(turn, index)
    prove entered.has(@arrival_for(@number_of(turn, index)))
  }

  turns.one_turn(@turns, turn)
}

proof fn Numbers.turn_by_turn(
  self,
  tried: [Int],
  outcomes: [Outcome],
  entered: [Arrival],
  start: Int,
  stop: Int,
  end: Int,
) {
  require @is_round(tried, outcomes, entered, start, stop), 0 <= start <= end <= stop
  require 1 <= @first_product <= @turns.count(start)
  require @has_exactly(entered, start), keys_differ(@turns, @points, @turns.count(start))
  require every turn in start..stop {
    if @turns.is_new(turn) { lists(tried, turn) }
  }

  decreases end
  claim @has_exactly(entered, end) and keys_differ(@turns, @points, @turns.count(end))
  claim sorts_out(@turns, @first_product, tried, outcomes, start, end)

  if start == end { return }
  (turn, number) = (end - 1, @first_product + end - 1)
  @turn_by_turn(tried, outcomes, entered, start, stop, turn)
  turns.count_grows(@turns, start, turn)
  turns.one_turn(@turns, turn)
  prove if is_dropped(outcomes, number) { not @turns.is_new(turn) } by {
    @a_match_is_not_new(entered, turn)
  }

  if entered.has(@arrival_for(number)) { @a_new_key(entered, turn) }
}

proof fn Numbers.was_so_earlier(self, entered: [Arrival], earlier: Int, later: Int) {
  require 0 <= earlier <= later,
    @has_exactly(entered, later),
    keys_differ(@turns, @points, @turns.count(later))
  claim @has_exactly(entered, earlier) and keys_differ(@turns, @points, @turns.count(earlier))
}

// Only one element has the product's key, and that one is different.
proof fn Numbers.a_clash_is_new(self, turn: Int, earlier: Int) {
  require @turns.is_taken(turn),
    @turns.count(turn) >= @first_product,
    keys_differ(@turns, @points, @turns.count(turn))
  require @is_kept(earlier),
    earlier < @first_product + turn,
    @likeness(@first_product + turn, earlier) is :same_key_only
  claim @turns.is_new(turn)
  claim every index in 0..@turns.count(turn) {
    @turns.element(index) == @meaning(earlier)
      or composed(@points, @turns.element(index)) != composed(@points, @turns.product(turn))
  }

  @kept_number(earlier, turn)
}

// The numbers of the elements from `start` to `end`, in order.
spec fn Numbers.is_run(self, list: [Arrival], start: Int, end: Int) -> Bool {
  list.size == end - start and every at, one in list {
    @is_kept(one.number) and @index_of(one.number) == start + at and one == @arrival_for(one.number)
  }
}

spec fn Numbers.has_first(self, entered: [Arrival], count: Int) -> Bool {
  opaque

  claim if entered.is_empty() and count == 0 { result }

  (every one in entered {
    @is_kept(one.number) and @index_of(one.number) < count and one == @arrival_for(one.number)
  })
    and every index in 0..count {
      any one in entered { @index_of(one.number) == index }
    }
}

proof fn Numbers.run_comes_after(
  self,
  known: [Arrival],
  arriving: [Arrival],
  start: Int,
  end: Int,
) {
  require @has_first(known, start), @is_run(arriving, start, end), @first_product >= 0
  claim slots.come_after(known, arriving)

  prove every later in arriving {
    every earlier in known { earlier.number < later.number }
  } by {
    @keeps_the_order(earlier.number, later.number)
  }
}

proof fn Numbers.run_is_entered(
  self,
  known: [Arrival],
  arriving: [Arrival],
  outcomes: [Outcome],
  entered: [Arrival],
  start: Int,
  end: Int,
) {
  require @has_first(known, start),
    @is_run(arriving, start, end),
    slots.were_entered(Distinct {}, known, arriving, outcomes, entered)
  claim @has_first(entered, end)

  prove every index in start..end {
    any one in entered { @index_of(one.number) == index }
  } by {
    prove entered.has(arriving[index - start])
  }
}

proof fn Numbers.all_are_entered(self, entered: [Arrival], turn: Int) {
  require turn >= 0, @turns.count(turn) >= @first_product, @has_first(entered, @turns.count(turn))
  claim @has_exactly(entered, turn) and @are_before(entered, turn)

  prove every one in entered { one.number < @first_product + turn } by {
    @kept_number(one.number, turn)
  }

  prove every number in 0..@first_product + turn {
    if @is_kept(number) { entered.has(@arrival_for(number)) }
  } by {
    @kept_number(number, turn)
    prove every one in entered {
      @index_of(one.number) != @index_of(number) or one.number == number
    } by {
      @keeps_the_order(one.number, number)
    }
  }
}
