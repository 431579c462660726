// The elements that have been found, in that order, which makes this the search's queue too.
//
// An element only gets a row when its turn to be multiplied is near. Until then it waits as one
// bit, which says that a certain row times a certain move was new. Most elements of a group that
// grows quickly are still waiting when the search ends.
import ./endings { Ending, Endings }
import ./jobs
import ./lanes { Lanes }
import ./litters { Brood, Litter, bits_of, brood_size }
import ./orders { Census, OrderCount }
import ./rows { Layout, Multiplier, Row }
import ./slots
import ./turns { Turns }

part proofs/found

// About this many words of rows are a job for one core.
const job_words = 1 << 16

// The rows grow in place, by this many words at a time. The runtime gives back freed pages, such as
// those of a chain that was given up, when a list grows, but not when its spare room is filled.
const growth_words = 1 << 19

// Litters are joined up to this size, since the runtime wastes more on smaller lists.
const max_joined_size = 4096

// A number names a permutation that can be worked out from the rows. Below `first_product`, it's
// the index of a row. From there on it counts products, by parent and then by move, with `stride`
// numbers for each parent.
pub type Number = Size

// The moves, prepared for multiplying. `turns` is the plain search that they make.
type Factors {
  layout: Layout,
  stride: Size,
  multipliers: List<Multiplier>,
  endings: Endings,
  moves: ProofOnly<List<Row>>,
  turns: ProofOnly<Turns>,
}
  claim @layout.are_rows(@moves)
    and @turns.degree == @layout.degree
    and @turns.moves == @layout.all_unpacked(@moves)
  claim @multipliers.size == @moves.size and @stride == @turns.stride and @stride % brood_size == 0
  claim every move, multiplier in @multipliers { multiplier.is_for(@layout, @moves[move]) }
  claim @endings.is_for(@turns.degree, @turns.moves)

// The first `stored` elements have rows, end to end in `words`, and the others are `waiting`. The
// first `multiplied` have had their turn. `upcoming` has the endings of the last rows, as far back
// as that at least.
pub type Found {
  pub readonly layout: Layout,
  pub readonly moves: List<Row>,
  pub readonly stride: Size,
  pub readonly size: Size = 1,
  pub readonly stored: Size = 1,
  pub readonly multiplied: Size = 0,
  pub readonly waiting: Deque<Litter> = Deque(),
  pub readonly first_product: Number = 1,
  pub readonly turns: ProofOnly<Turns>,
  factors: Factors,
  words: List<u64>,
  upcoming: List<Ending> = [endings.empty],
  moves_done: Size = 0,  // How far the next element's turn had got when it was interrupted.
}
  claim @factors.layout == @layout and @factors.moves == @moves and @factors.turns == @turns
  claim @turns.stride == @stride
    and @stride == brood_size * max(@moves.size, 1).ceil_div(brood_size)
  claim 1 <= @first_product
    and @first_product <= @stored
    and @stored <= @size
    and @moves_done < @stride
  // It holds the first `size` elements of the plain search, in order, and nothing else.
  claim @factors.are_rows(@words, 0, @stored)
  claim @factors.are_litters(@waiting.items(), @stored, @size)
  claim @upcoming.size <= @stored and @factors.are_endings(@upcoming, @stored - @upcoming.size)

pub spec fn Found.next_turn(self) -> Int { @multiplied * @stride + @moves_done }

// The row that a number stands for.
pub spec fn Found.named(self, number: Int) -> [u64] {
  opaque

  claim result.size == @layout.words

  product = number - @first_product
  if product >= 0 and @factors.multipliers.get(product % @stride) is some(multiplier) {
    return multiplier.times(row_in(@words, @layout.words, product / @stride))
  }

  row_in(@words, @layout.words, number)
}

// Its broods have their parents' endings.
pub spec fn Found.is_own(self, litter: Litter) -> Bool { @factors.is_own(litter) }

// It's the same search, and numbers mean what they did.
pub spec fn Found.continues(self, earlier: Found) -> Bool {
  @factors == earlier.factors and @first_product == earlier.first_product
}

// Starts with the identity.
pub fn Found.new(layout: Layout, moves: [Row]) -> Found {
  proved require layout.are_rows(moves)
  claim result.layout == layout
    and result.moves == moves
    and result.size == 1
    and result.next_turn() == 0

  stride = max(moves.size, 1).round_up(brood_size)
  plain: ProofOnly<Turns> =
    proof_only(Turns { degree: layout.degree, moves: layout.all_unpacked(moves), stride })
  factors = Factors {
    layout,
    stride,
    multipliers: moves.map(move => layout.multiplier(move)),
    endings: Endings(layout, moves),
    moves: proof_only(moves),
    turns: plain,
  }

  words = layout.identity()
  proof factors.one_row(words, 0)
  Found { layout, moves, stride, turns: plain, factors, words }
}

pub inline fn Found.row(self, index: Size) -> [u64] {
  claim index < @stored and result == row_in(@words, @layout.words, index)
  claim @layout.is_row(result) and @layout.unpacked(result) == @turns.element(index)

  @words[index * @layout.words..][..@layout.words]
}

// Each product of a job takes scratch space, and more if it's a repeat. So jobs are shorter if many
// moves make many repeats, or if rows are so small that waiting for one saves no memory.
pub fn Found.rows_per_job(self) -> Size {
  min_words = if @layout.words == 1 or @stride > brood_size { 16 } else { 8 }
  job_words.ceil_div(max(@layout.words, min_words))
}

// Returns the number of the parent's product with the first move.
pub fn Found.products_start(self, parent: Size) -> Number { @first_product + parent * @stride }

// Makes each row's index its number. Numbers from before this mean nothing.
pub fn Found.renumber(edit self) { @first_product = @stored }

pub fn Found.permutation(self, number: Number) -> Row {
  claim result.size == @layout.words
  claim result == @named(number)

  List.filled_by(@layout.words, at => @word(number, at))
}

pub inline fn Found.is_same(self, a: Number, b: Number) -> Bool {
  claim result == (@named(a) == @named(b))

  for at in 0..@layout.words {
    if @word(a, at) != @word(b, at) { return false }
  }

  true
}

pub inline fn Found.word(self, number: Number, at: Size) -> u64 {
  claim @named(number).size == @layout.words and @named(number).get(at) == result

  if number < @first_product { return @row(number)[at] }
  product = number - @first_product
  @factors.multipliers[product % @stride].apply(@row(product / @stride)[at])
}

pub fn Found.add(edit self, take litter: Litter) {
  proved require @is_own(litter), litter.turns(@stride).size == litter.size
  proved require @turns.find_in_order(litter.turns(@stride), @size)
  claim @size == old @size + litter.size

  if litter.size == 0 { return }
  size = @size + litter.size
  spec before = @waiting.items()
  if @waiting.last() is some(last) and @should_join(last, litter) {
    var joined = @waiting.pop_back() else panic("there's a last one")
    joined.append(litter, @stride)
    proof @factors.joining(before, litter, joined, @stored, @size)
    @waiting.push_back(joined)
  } else {
    proof @factors.one_more_litter(before, litter, @stored, @size)
    @waiting.push_back(litter)
  }

  @size = size
}

// If nearly all products are repeats, a litter may have so few that it would cost more than their
// rows. But it has to stay one job, and its numbers have to stay close enough to enter together.
fn Found.should_join(self, first: Litter, second: Litter) -> Bool {
  last_parent = second.first_parent + second.broods[second.broods.size - 1].origin(@stride).0
  first.size + second.size <= min(@rows_per_job(), max_joined_size)
    and (last_parent + 1 - first.first_parent) * @stride <= slots.offset_limit
}

// The batch has each of these parents' products that's still to come, unless it's a sure repeat.
pub spec fn Found.is_batch(self, batch: Litter, start: Int, end: Int) -> Bool {
  batch.first_parent == start
    and batch.is_whole(@stride)
    and @is_own(batch)
    and @turns.are_worth_trying(
      batch.turns(@stride),
      max(start * @stride, @next_turn()),
      end * @stride,
    )
}

// Gives the batch a brood for each parent in the range and each group of moves, even an empty one.
pub fn Found.list_products(self, start: Size, end: Size, edit batch: Litter) {
  proved require start >= @multiplied
  claim @is_batch(batch, start, end)

  batch.first_parent = start
  batch.broods.clear()
  for _parent, parent_ending in @upcoming[start - (@stored - @upcoming.size)..][..end - start] {
    for _group, moves in @factors.endings.fresh_moves(parent_ending) {
      brood = Brood { offset: u16(batch.broods.size), moves, parent_ending }
      proof @factors.fresh_brood(start, _parent, _group, brood)
      batch.broods.push(brood)
    }
  }

  done = if start == @multiplied { @moves_done } else { 0 }
  for move in 0..done {
    spec before = batch
    batch.drop(move)
    proof @factors.one_more_done(before, batch, move)
  }

  proof @lists_a_batch(batch, end, done)
}

// Records that every product before this one has had its turn.
pub fn Found.resume_at(edit self, next: Number) {
  proved require next >= @first_product
  claim @next_turn() == next - @first_product

  @multiplied = (next - @first_product) / @stride
  @moves_done = (next - @first_product) % @stride
}

// Gives rows to at least the first `count` elements.
pub fn Found.store(edit self, count: Size) {
  claim @stored >= count and @stored >= old @stored

  width = @layout.words
  var due = List<Litter>(), bounds: List<Int> = [0], stored = @stored
  var waiting = replace(edit @waiting, Deque())
  while stored < count {
    spec before = waiting.items()
    litter = waiting.pop_front() else panic("each element is stored or waiting")
    proof { @factors.first_litter(before, stored, @size) }

    stored += litter.size
    bounds.push((stored - @stored) * width)
    due.push(litter)
  }

  spec parents = @words
  @words.reserve_exact((stored * width).round_up(growth_words) - @words.size)
  @words.grow_to(stored * width, 0)
  first = @stored
  new_endings = @words.edit_split(first * width, (edit old_rows, edit products) => {
    @factors.multiply_all(due, bounds, old_rows, edit products, first, stored)
  })

  proof @factors.joined_rows(parents, @words[first * width..], 0, first, stored - first)
  @upcoming.remove_range(0, @upcoming.size - (@stored - @multiplied))
  @upcoming.extend(new_endings)
  (@stored, @waiting) = (stored, waiting)
}

// Writes the rows of the elements from `first` to `end`, and returns their endings.
fn Factors.multiply_all(
  self,
  due: [Litter],
  bounds: [Int],
  parents: [u64],
  edit products: [u64],
  first: Size,
  end: Size,
) -> List<Ending> {
  proved require @are_due(due, bounds, first, end), @are_rows(parents, 0, first)
  proved require products.size == (end - first) * @layout.words
  claim @are_rows(products, first, end - first)
    and result.size == end - first
    and @are_endings(result, first)

  spec var done: [List<Ending>] = []
  parts = jobs.map_parts(edit products, bounds, due.size == 1, (at, edit part) => {
    invariant every other in 0..at {
      @are_rows(
        products[bounds[other]..bounds[other + 1]],
        first + size_of(due[..other]),
        due[other].size,
      )
    }

    reached = @multiply(due[at], parents, edit part)
    spec done = done + [reached]
    reached
  })

  var reached = List<Ending>()
  reached.reserve_exact(end - first)
  for at, part in parts {
    invariant reached.size == size_of(due[..at]) and @are_endings(reached, first)

    proof @joined_rows(
      products[..bounds[at]],
      products[bounds[at]..bounds[at + 1]],
      first,
      size_of(due[..at]),
      due[at].size,
    )
    reached.extend(part)
  }

  prove parts.size == due.size
    and due[..parts.size] == due
    and products[..bounds[due.size]] == products
  reached
}

// Writes the products' rows, and returns their endings.
simd fn Factors.multiply(
  self,
  litter: Litter,
  parents: [u64],
  edit products: [u64],
) -> List<Ending> {
  spec first = @first_index(litter)
  proved require @is_litter(litter, first), @are_rows(parents, 0, parents.size / @layout.words)
  proved require products.size == litter.size * @layout.words
  claim @are_rows(products, first, litter.size)
    and result.size == litter.size
    and @are_endings(result, first)

  width = @layout.words
  var reached = List.filled(litter.size, endings.empty), next = 0
  for at, brood in litter.broods {
    invariant next == litters.count_in(litter.broods[..at]) and 0 <= next <= litter.size
    invariant @are_rows(products[..next * width], first, next)
      and @are_endings(reached[..next], first)

    (distance, first_move) = brood.origin(@stride)
    parent = parents.chunk(litter.first_parent + distance, width)
    proof {
      @origin_of(litter.first_parent, brood, distance, first_move)
      litters.turns_of_a_brood(litter.first_parent, @turns.stride, litter.broods, at)
      @row_at(parents, parents.size / width, litter.first_parent + distance)
    }

    for count, bit in brood.bits() {
      invariant count <= bits_of(brood.moves).size
        and _rest.remaining() == bits_of(brood.moves)[count..]
      invariant next == litters.count_in(litter.broods[..at]) + count

      move = first_move + bit
      prove bit == bits_of(brood.moves)[count]
      proof @child(parent, brood.parent_ending, litter.first_parent + distance, move, first + next)
      spec before = products[..next * width]
      @multipliers[move].multiply(parent, edit products.chunk(next, width))
      reached[next] = @endings.after(brood.parent_ending, move)
      proof @joined_rows(before, @multipliers[move].times(parent), first, next, 1)
      next += 1
    }
  }

  reached
}

// Visits the elements from the given index on.
pub fn Found.each_from<E>(self, start: Size, visit: fn([u64]) fails E) {
  for index in start..@stored { visit(@row(index)) }
  var index = @stored
  for litter in @waiting {
    for brood in litter.broods {
      first = @products_start(litter.first_parent) + brood_size * Int(brood.offset)
      for bit in brood.bits() {
        if index >= start { visit(@permutation(first + bit)) }
        index += 1
      }
    }
  }
}

pub fn Found.census(self) -> List<OrderCount> {
  is_small = @layout.degree <= lanes.max_degree
  small_moves: List<Lanes> = if is_small { @moves.map(move => @layout.to_lanes(move)) } else { [] }

  row_jobs = @stored.ceil_div(@rows_per_job())
  orders.census(@layout, @moves, row_jobs + @waiting.size, (edit census, job) => {
    if job < row_jobs {
      @count_rows(edit census, job * @rows_per_job())
    } else if is_small {
      @count_small_products(edit census, @waiting[job - row_jobs], small_moves)
    } else {
      @count_products(edit census, @waiting[job - row_jobs])
    }
  })
}

simd fn Found.count_rows(self, edit census: Census, start: Size) {
  for index in start..min(start + @rows_per_job(), @stored) {
    row = @row(index)
    if @layout.degree <= lanes.max_degree {
      census.add_lanes(1, @layout.to_lanes(row))
    } else {
      census.add(1, point => @layout.image(row, point))
    }
  }
}

simd fn Found.count_small_products(self, edit census: Census, litter: Litter, moves: [Lanes]) {
  for brood in litter.broods {
    (distance, first_move) = brood.origin(@stride)
    parent = @layout.to_lanes(@row(litter.first_parent + distance))
    for bit in brood.bits() {
      census.add_lanes(1, lanes.look_up(parent, moves[first_move + bit]))
    }
  }
}

fn Found.count_products(self, edit census: Census, litter: Litter) {
  var product = @layout.identity()
  for brood in litter.broods {
    (distance, first_move) = brood.origin(@stride)
    parent = @row(litter.first_parent + distance)
    for bit in brood.bits() {
      @factors.multipliers[first_move + bit].multiply(parent, edit product)
      census.add(1, point => @layout.image(product, point))
    }
  }
}
