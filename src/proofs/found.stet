// Which elements of the plain search the rows and the litters hold.
part of found

pub spec fn row_in(words: [u64], width: Int, index: Int) -> [u64] {
  opaque

  claim result.size == max(width, 0)

  if width >= 0 and index >= 0 and index * width + width <= words.size {
    return words[index * width..index * width + width]
  }

  range_list(0, width).map(_ => u64(0))
}

spec fn Factors.is_row_of(self, row: [u64], index: Int) -> Bool {
  @layout.is_row(row) and @layout.unpacked(row) == @turns.element(index)
}

spec fn Factors.are_rows(self, words: [u64], first: Int, count: Int) -> Bool {
  opaque

  claim if result { count >= 0 and words.size == count * @layout.words }
  claim if words.is_empty() and count == 0 { result }

  words.size == count * @layout.words
    and every at in 0..count { @is_row_of(row_in(words, @layout.words, at), first + at) }
}

spec fn Factors.are_endings(self, list: [Ending], first: Int) -> Bool {
  every at, ending in list { @endings.fits(ending, @turns.recipe(first + at)) }
}

spec fn Factors.is_own_brood(self, first_parent: Int, brood: Brood) -> Bool {
  parent = @turns.parent(brood.first_turn(first_parent, @turns.stride))
  @endings.fits(brood.parent_ending, @turns.recipe(parent))
}

spec fn Factors.is_own(self, litter: Litter) -> Bool {
  every brood in litter.broods { @is_own_brood(litter.first_parent, brood) }
}

spec fn Factors.first_index(self, litter: Litter) -> Int {
  @turns.count(litter.turns(@turns.stride).first() else 0)
}

spec fn Factors.is_litter(self, litter: Litter, first: Int) -> Bool {
  @is_own(litter)
    and litter.size > 0
    and litter.turns(@turns.stride).size == litter.size
    and @turns.find_in_order(litter.turns(@turns.stride), first)
}

pub spec fn size_of(list: [Litter]) -> Int { list.sum(litter => litter.size) }

spec fn Factors.are_litters(self, list: [Litter], first: Int, end: Int) -> Bool {
  opaque

  claim if result { end == first + size_of(list) and end >= first }
  claim if list.is_empty() and end == first { result }

  end == first + size_of(list)
    and every at, litter in list { @is_litter(litter, first + size_of(list[..at])) }
}

// The bounds say where each litter's rows go.
spec fn Factors.are_due(self, due: [Litter], bounds: [Int], first: Int, end: Int) -> Bool {
  end == first + size_of(due)
    and bounds.size == due.size + 1
    and bounds[0] == 0
    and bounds[due.size] == (end - first) * @layout.words
    and jobs.are_bounds(bounds, bounds[due.size])
    and every at, litter in due {
      @is_litter(litter, @first_index(litter))
        and @first_index(litter) == first + size_of(due[..at])
        and bounds[at + 1] - bounds[at] == litter.size * @layout.words
    }
}

// The brood at that place in a batch has every new product, apart from the batch's first few.
spec fn Factors.is_fresh(self, first_parent: Int, at: Int, brood: Brood, done: Int) -> Bool {
  opaque

  first_turn = first_parent * @turns.stride + brood_size * at
  @is_own_brood(first_parent, brood)
    and brood.first_turn(first_parent, @turns.stride) == first_turn
    and every bit in 0..brood_size {
      if litters.is_set(brood.moves, bit) {
        brood_size * at + bit >= done and @turns.move(first_turn + bit) < @moves.size
      } else {
        brood_size * at + bit < done or not @turns.is_new(first_turn + bit)
      }
    }
}

proof fn Factors.one_row(self, row: [u64], index: Int) {
  require @is_row_of(row, index)
  claim @are_rows(row, index, 1)
}

proof fn Factors.row_at(self, words: [u64], count: Int, index: Int) {
  spec start = index * @layout.words

  require @are_rows(words, 0, count), index >= 0

  claim (index < count) == (start + @layout.words <= words.size)
  claim if start + @layout.words <= words.size {
    row_in(words, @layout.words, index) == words[start..start + @layout.words]
      and @is_row_of(row_in(words, @layout.words, index), index)
  }
}

proof fn Factors.joined_rows(self, a: [u64], b: [u64], first: Int, a_count: Int, b_count: Int) {
  require @are_rows(a, first, a_count), @are_rows(b, first + a_count, b_count)
  claim @are_rows(a + b, first, a_count + b_count)
}

proof fn Factors.one_more_litter(self, list: [Litter], litter: Litter, first: Int, end: Int) {
  require @are_litters(list, first, end), @is_litter(litter, end)
  claim @are_litters(list + [litter], first, end + litter.size)
}

proof fn Factors.joining(
  self,
  list: [Litter],
  litter: Litter,
  joined: Litter,
  first: Int,
  end: Int,
) {
  spec last = list[list.size - 1]

  require list.size > 0, @are_litters(list, first, end), @is_litter(litter, end)
  require joined.size == last.size + litter.size
  require joined.turns(@turns.stride) == last.turns(@turns.stride) + litter.turns(@turns.stride)
  require every brood in joined.broods {
    last.has_kin(joined.first_parent, @turns.stride, brood)
      or litter.has_kin(joined.first_parent, @turns.stride, brood)
  }

  claim @are_litters(list[..list.size - 1] + [joined], first, end + litter.size)

  prove @is_own(joined)
}

proof fn Factors.first_litter(self, list: [Litter], first: Int, end: Int) {
  require list.size > 0, @are_litters(list, first, end)
  claim @is_litter(list[0], first) and @are_litters(list[1..], first + list[0].size, end)
}

proof fn Factors.product_row(self, row: [u64], turn: Int) {
  spec product = @multipliers[@turns.move(turn)].times(row)

  require turn >= 0, @turns.move(turn) < @moves.size, @is_row_of(row, @turns.parent(turn))

  claim @layout.is_row(product) and @layout.unpacked(product) == @turns.product(turn)

  rows.multiplies_rightly(@layout, row, @moves[@turns.move(turn)], @multipliers[@turns.move(turn)])
}

proof fn Factors.child(self, row: [u64], ending: Ending, parent: Int, move: Int, index: Int) {
  spec turn = parent * @turns.stride + move

  require parent >= 0, 0 <= move < @turns.stride, @turns.is_new(turn), @turns.count(turn) == index
  require @is_row_of(row, parent), @endings.fits(ending, @turns.recipe(parent))

  claim move < @multipliers.size and @are_rows(@multipliers[move].times(row), index, 1)
  claim @endings.leads_to(ending, move) is some(after)
    and @endings.fits(after, @turns.recipe(index))

  turns.one_turn(@turns, turn)
  @product_row(row, turn)
  @skipping(ending, parent, move)
}

proof fn Factors.skipping(self, ending: Ending, parent: Int, move: Int) {
  spec turn = parent * @turns.stride + move

  require parent >= 0, 0 <= move < @turns.stride, @endings.fits(ending, @turns.recipe(parent))

  claim @turns.move(turn) == move
  claim match @endings.leads_to(ending, move) {
    some(after) => move < @moves.size and @endings.fits(after, @turns.product_recipe(turn))
    none => not @turns.is_new(turn)
  }

  endings.only_repeats_are_skipped(
    @endings,
    @turns.degree,
    @turns.moves,
    ending,
    @turns.recipe(parent),
    move,
  )
  if move < @moves.size and @endings.leads_to(ending, move) is none {
    turns.a_repeat_is_not_new(@turns, turn)
  }
}

proof fn Factors.origin_of(self, first_parent: Int, brood: Brood, distance: Int, first_move: Int) {
  require first_parent >= 0, distance >= 0, 0 <= first_move < @stride
  require distance * @stride + first_move == brood_size * Int(brood.offset)
  claim @turns.parent(brood.first_turn(first_parent, @stride)) == first_parent + distance
}

proof fn Factors.fresh_brood(self, first_parent: Int, parent: Int, group: Int, brood: Brood) {
  spec at = Int(brood.offset)

  require first_parent >= 0, parent >= 0, @turns.stride == brood_size * @endings.group_count
  require 0 <= group < @endings.group_count, at == parent * @endings.group_count + group
  require @endings.fits(brood.parent_ending, @turns.recipe(first_parent + parent))
  require every bit in 0..brood_size {
    litters.is_set(brood.moves, bit)
      == (@endings.leads_to(brood.parent_ending, brood_size * group + bit) is not none)
  }

  claim @is_fresh(first_parent, at, brood, 0)

  first_turn = first_parent * @turns.stride + brood_size * at
  prove every bit in 0..brood_size {
    if litters.is_set(brood.moves, bit) {
      @turns.move(first_turn + bit) < @moves.size
    } else {
      not @turns.is_new(first_turn + bit)
    }
  } by {
    @skipping(brood.parent_ending, first_parent + parent, brood_size * group + bit)
  }
}

proof fn Factors.one_more_done(self, before: Litter, after: Litter, done: Int) {
  require after.is_laid_out_as(before)
  require every at, brood in before.broods { @is_fresh(before.first_parent, at, brood, done) }
  require every other in 0..brood_size * after.broods.size {
    after.has_offset(other) == (other != done and before.has_offset(other))
  }

  claim every at, brood in after.broods { @is_fresh(before.first_parent, at, brood, done + 1) }

  prove every at, brood in after.broods { @is_fresh(before.first_parent, at, brood, done + 1) } by {
    prove every bit in 0..brood_size {
      litters.is_set(brood.moves, bit)
        == (brood_size * at + bit != done and litters.is_set(before.broods[at].moves, bit))
    } by {
      offset = brood_size * at + bit
      prove after.has_offset(offset) == (offset != done and before.has_offset(offset))
    }
  }
}

proof fn Found.lists_a_batch(self, batch: Litter, end: Int, done: Int) {
  spec start = batch.first_parent

  require start >= @multiplied, batch.broods.size == (end - start) * @factors.endings.group_count
  require done == if start == @multiplied { @moves_done } else { 0 }
  require every at, brood in batch.broods { @factors.is_fresh(start, at, brood, done) }

  claim @is_batch(batch, start, end)

  first = start * @stride
  prove every at, brood in batch.broods {
    @factors.is_own_brood(start, brood)
      and brood.first_turn(start, @stride) == first + brood_size * at
  }

  litters.turns_of_a_whole_litter(batch, @stride)
  prove @moves.is_empty() or first + brood_size * batch.broods.size == end * @stride
  prove every offset in 0..brood_size * batch.broods.size {
    if batch.has_offset(offset) {
      offset >= done and @turns.move(first + offset) < @moves.size
    } else {
      offset < done or not @turns.is_new(first + offset)
    }
  }
}

// A number stands for a stored element, or for one's product.
pub proof fn Found.meaning_of(self, number: Int) {
  spec turn = number - @first_product

  require number >= 0, turn < @stored * @stride, turn < 0 or @turns.move(turn) < @moves.size

  claim @layout.is_row(@named(number))
  claim @layout.unpacked(@named(number))
    == if turn < 0 { @turns.element(number) } else { @turns.product(turn) }

  if turn < 0 {} else {
    @factors.product_row(row_in(@words, @layout.words, @turns.parent(turn)), turn)
  }
}

pub proof fn Found.waiting_litter(self, at: Int) {
  spec litter = @waiting.items()[at]

  require 0 <= at < @waiting.size

  claim @is_own(litter) and litter.turns(@stride).size == litter.size
  claim @turns.find_in_order(litter.turns(@stride), @stored + size_of(@waiting.items()[..at]))
}
