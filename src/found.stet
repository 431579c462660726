// The elements that have been found, in that order, which makes this the search's queue too.
//
// An element only gets a row when its turn to be multiplied is near. Until then it waits as one
// bit, which says that a certain row times a certain move was new. Most elements of a group that
// grows quickly are still waiting when the search ends.
import ./endings { Ending, Endings }
import ./jobs
import ./lanes { Lanes }
import ./litters { Brood, Litter, brood_size }
import ./orders { Census, OrderCount }
import ./rows { Layout, Multiplier, Row }
import ./slots

// About this many words of rows are a job for one core.
const job_words = 1 << 16

// A number names a permutation that can be worked out from the rows. Below `first_product`, it's
// the index of a row. From there on it counts products, by parent and then by move, with `stride`
// numbers for each parent.
pub type Number = Size

// The first `stored` elements have rows, end to end in `words`, and the others are `waiting`. The
// first `multiplied` have had their turn. `upcoming` has the endings of the last rows, as far back
// as that at least.
pub type Found {
  pub readonly layout: Layout,
  pub readonly moves: List<Row>,
  pub readonly stride: Size,
  pub readonly size: Size = 1,
  pub readonly stored: Size = 1,
  pub readonly multiplied: Size = 0,
  pub readonly waiting: Deque<Litter> = Deque(),
  multipliers: List<Multiplier>,
  endings: Endings,
  words: List<u64>,
  upcoming: List<Ending> = [endings.empty],
  first_product: Number = 1,
  moves_done: Size = 0,  // How far the next element's turn had got when it was interrupted.
}

// Starts with the identity.
pub fn Found.new(layout: Layout, moves: [Row]) -> Found {
  proved require layout.are_rows(moves)

  Found {
    layout,
    moves,
    stride: max(moves.size, 1).round_up(brood_size),
    multipliers: moves.map(move => layout.multiplier(move)),
    endings: Endings(layout, moves),
    words: layout.identity(),
  }
}

spec fn row_in(words: [u64], width: Int, index: Int) -> [u64] {
  opaque

  claim result.size == max(width, 0)
  claim every at in 0..width { result[at] == (words.get(index * width + at) else 0) }

  range_list(0, width).map(at => words.get(index * width + at) else 0)
}

// The row that a number stands for.
pub spec fn Found.named(self, number: Int) -> [u64] {
  opaque

  claim result.size == @layout.words

  product = number - @first_product
  if product >= 0 and @stride > 0 and @multipliers.get(product % @stride) is some(multiplier) {
    return multiplier.times(row_in(@words, @layout.words, product / @stride))
  }

  row_in(@words, @layout.words, number)
}

pub inline fn Found.row(self, index: Size) -> [u64] {
  claim result == row_in(@words, @layout.words, index)

  @words[index * @layout.words..][..@layout.words]
}

pub fn Found.rows_per_job(self) -> Size { job_words.ceil_div(max(@layout.words, 8)) }

// Returns the number of the parent's product with the first move.
pub fn Found.products_start(self, parent: Size) -> Number { @first_product + parent * @stride }

// Makes each row's index its number. Numbers from before this mean nothing.
pub fn Found.renumber(edit self) { @first_product = @stored }

pub fn Found.permutation(self, number: Number) -> Row {
  claim result.size == @layout.words
  claim result == @named(number)

  List.filled_by(@layout.words, at => @word(number, at))
}

pub inline fn Found.is_same(self, a: Number, b: Number) -> Bool {
  claim result == (@named(a) == @named(b))

  for at in 0..@layout.words {
    if @word(a, at) != @word(b, at) { return false }
  }

  true
}

pub inline fn Found.word(self, number: Number, at: Size) -> u64 {
  claim @named(number).size == @layout.words and @named(number).get(at) == result

  if number < @first_product { return @row(number)[at] }
  product = number - @first_product
  @multipliers[product % @stride].apply(@row(product / @stride)[at])
}

pub fn Found.add(edit self, take litter: Litter) {
  if litter.size == 0 { return }
  @size += litter.size
  if @waiting.last() is some(last) and @should_join(last, litter) {
    @waiting[@waiting.size - 1].append(litter, proof_only(@stride))
  } else {
    @waiting.push_back(litter)
  }
}

// If nearly all products are repeats, a litter may have so few that it would cost more than their
// rows. But it has to stay one job, and its numbers have to stay close enough to enter together.
fn Found.should_join(self, first: Litter, second: Litter) -> Bool {
  last_parent = second.first_parent + second.broods[second.broods.size - 1].parent
  first.size + second.size <= @rows_per_job() / 8
    and (last_parent + 1 - first.first_parent) * @stride <= slots.offset_limit
}

// The spare room takes no memory until it's written to. The list grows in place, since the runtime
// may keep the pages of one that's replaced, which could take a third of the limit again.
pub fn Found.make_room(edit self, room: Size) {
  @words.reserve_exact(room * @layout.words - @words.size)
}

// Gives the batch a brood for each parent in the range and each group of moves, even an empty one.
pub fn Found.list_products(self, start: Size, end: Size, edit batch: Litter) {
  batch.first_parent = start
  batch.broods.clear()
  for parent, parent_ending in @upcoming.last_items(@stored - start)[..end - start] {
    for group, moves in @endings.fresh_moves(parent_ending) {
      batch.broods.push(Brood { parent: u16(parent), group: u16(group), moves, parent_ending })
    }
  }

  if start != @multiplied { return }
  for move in 0..@moves_done {
    batch.broods[move / brood_size].moves &= ~(u16(1) << (move % brood_size))
  }
}

// Records that every product before this one has had its turn.
pub fn Found.resume_at(edit self, next: Number) {
  @multiplied = (next - @first_product) / @stride
  @moves_done = (next - @first_product) % @stride
}

// Gives rows to at least the first `count` elements.
pub fn Found.store(edit self, count: Size) {
  @upcoming.remove_range(0, @upcoming.size - (@stored - @multiplied))
  width = @layout.words
  used = @stored * width
  var due = List<Litter>(), bounds: List<Int> = [0]
  while @stored < count {
    litter = @waiting.pop_front() else panic("each element is stored or waiting")
    @stored += litter.size
    bounds.push(@stored * width - used)
    due.push(litter)
  }

  @words.grow_to(@stored * width, 0)
  new_endings = @words.edit_split(used, (edit parents, edit products) => {
    jobs.map_parts(edit products, bounds, due.size == 1, (at, edit part) => {
      multiply(due[at], parents, @multipliers, @endings, edit part)
    })
  })

  for part in new_endings { @upcoming.extend(part) }
}

// Writes the products' rows, and returns their endings.
simd fn multiply(
  litter: Litter,
  parents: [u64],
  multipliers: [Multiplier],
  known: Endings,
  edit products: [u64],
) -> List<Ending> {
  width = products.size / litter.size
  var reached = List.filled(litter.size, endings.empty), next = 0
  for brood in litter.broods {
    parent = parents.chunk(litter.first_parent + brood.parent, width)
    brood.each_move(move => {
      multipliers[move].multiply(parent, edit products.chunk(next, width))
      reached[next] = known.after(brood.parent_ending, move)
      next += 1
    })
  }

  reached
}

// Visits the elements from the given index on.
pub fn Found.each_from<E>(self, start: Size, visit: fn([u64]) fails E) {
  for index in start..@stored { visit(@row(index)) }
  var index = @stored
  for litter in @waiting {
    for brood in litter.broods {
      first = @products_start(litter.first_parent + brood.parent)
      brood.each_move(move => {
        if index >= start { visit(@permutation(first + move)) }
        index += 1
      })
    }
  }
}

pub fn Found.census(self) -> List<OrderCount> {
  is_small = @layout.degree <= lanes.max_degree
  small_moves: List<Lanes> = if is_small { @moves.map(move => @layout.to_lanes(move)) } else { [] }

  row_jobs = @stored.ceil_div(@rows_per_job())
  orders.census(@layout, @moves, row_jobs + @waiting.size, (edit census, job) => {
    if job < row_jobs {
      @count_rows(edit census, job * @rows_per_job())
    } else if is_small {
      @count_small_products(edit census, @waiting[job - row_jobs], small_moves)
    } else {
      @count_products(edit census, @waiting[job - row_jobs])
    }
  })
}

simd fn Found.count_rows(self, edit census: Census, start: Size) {
  for index in start..min(start + @rows_per_job(), @stored) {
    row = @row(index)
    if @layout.degree <= lanes.max_degree {
      census.add_lanes(1, @layout.to_lanes(row))
    } else {
      census.add(1, point => @layout.image(row, point))
    }
  }
}

simd fn Found.count_small_products(self, edit census: Census, litter: Litter, moves: [Lanes]) {
  for brood in litter.broods {
    parent = @layout.to_lanes(@row(litter.first_parent + brood.parent))
    brood.each_move(move => census.add_lanes(1, lanes.look_up(parent, moves[move])))
  }
}

fn Found.count_products(self, edit census: Census, litter: Litter) {
  var product = @layout.identity()
  for brood in litter.broods {
    brood.each_move(move => {
      @multipliers[move].multiply(@row(litter.first_parent + brood.parent), edit product)
      census.add(1, point => @layout.image(product, point))
    })
  }
}
