// Composes the moves breadth first, starting from the identity.
//
// The table is also the queue. A level is all the elements whose shortest recipes have the same
// length, and each level follows the one before it in the table.
import ./elements { Batch, Capacity, Elements }
import ./lanes
import ./orders { OrderCount }
import ./rows { Layout, Multiplier, Row }

// A batch's rows should stay in a core's cache, and a round should have several for each core.
const batch_words = 4096
const batches_per_round = 16

pub type Progress = searching | complete | out_of_memory

pub type Search {
  pub readonly elements: Elements,
  pub readonly progress: Progress = :searching,

  // The deepest level runs from level_start to the end of the table, and is never empty.
  pub readonly depth: Size = 0,
  pub readonly level_start: Size = 0,
  moves: List<Row>,
  multipliers: List<Multiplier>,
  batches: List<Batch>,
}

pub fn Search.new(layout: Layout, moves: [Row], capacity: Capacity) -> Search {
  var elements = Elements(layout, capacity)
  _ = elements.add(layout.identity())
  Search {
    elements,
    moves,
    multipliers: moves.map(move => layout.multiplier(move)),
    batches: List.filled(batches_per_round, Batch {}),
  }
}

// Searches until there's nothing new or no room for it. It calls on_level once for each level, when
// that is the deepest. If memory runs out, the last of them may be only part of a level.
pub fn Search.run<E>(edit self, on_level: fn(Search) fails E) {
  on_level(self)
  while @progress is :searching {
    level_end = @elements.size
    if not @add_products(@level_start, level_end) {
      @progress = :out_of_memory
    } else if @elements.size == level_end {
      @progress = :complete
    }

    if @elements.size > level_end {
      @level_start = level_end
      @depth += 1
      on_level(self)
    }
  }
}

// Returns how many of the elements that were found have each order.
pub fn Search.census(self) -> List<OrderCount> {
  layout = @elements.layout
  orders.census(layout, @moves, @elements.size.ceil_div(batch_words), (edit census, job) => {
    for index in job * batch_words..min((job + 1) * batch_words, @elements.size) {
      row = @elements.row(index)
      if layout.degree <= lanes.max_degree {
        census.add_lanes(1, layout.to_lanes(row))
      } else {
        census.add(1, point => layout.image(row, point))
      }
    }
  })
}

// Adds the product of each element in the range with each move. Returns false if one doesn't fit.
//
// In each round, all cores make products and drop the known ones, which only reads the table. Then
// one core adds the rest in order, so the result is that of adding every product in turn.
fn Search.add_products(edit self, start: Size, end: Size) -> Bool {
  batch_size = batch_words.ceil_div(@elements.layout.words)
  last = end * @multipliers.size
  var next = start * @multipliers.size
  while next < last {
    count = min((last - next).ceil_div(batch_size), batches_per_round)
    @batches[..count].parallel_each((at, edit batch) => {
      first = next + at * batch_size
      make_products(@elements, @multipliers, first, min(first + batch_size, last), edit batch.words)
      @elements.drop_known(edit batch)
    })

    for batch in @batches[..count] {
      if not @elements.add_batch(batch) { return false }
    }

    next += count * batch_size
  }

  true
}

// Makes the products that are numbered start..end, counting by element and then by move.
simd fn make_products(
  elements: Elements,
  multipliers: [Multiplier],
  start: Size,
  end: Size,
  edit products: List<u64>,
) {
  products.clear()
  var index = start / multipliers.size, move = start % multipliers.size
  for _ in start..end {
    multiplier = multipliers[move]
    for word in elements.row(index) { products.push(multiplier.apply(word)) }
    move += 1
    if move == multipliers.size { (index, move) = (index + 1, 0) }
  }
}
