// Composes the moves breadth first, starting from the identity.
//
// The table is also the queue. A level is all the elements whose shortest recipes have the same
// length, and each level follows the one before it in the table.
import ./elements { Capacity, Elements }
import ./rows { Layout, Multiplier, Row }

pub type Progress = searching | complete | out_of_memory

pub type Search {
  pub readonly elements: Elements,
  pub readonly progress: Progress = :searching,

  // The deepest level runs from level_start to the end of the table, and is never empty.
  pub readonly depth: Size = 0,
  pub readonly level_start: Size = 0,
  multipliers: List<Multiplier>,
}

pub fn Search.new(layout: Layout, moves: [Row], capacity: Capacity) -> Search {
  var elements = Elements(layout, capacity)
  _ = elements.add(layout.identity())
  Search { elements, multipliers: moves.map(move => layout.multiplier(move)) }
}

// Searches until there's nothing new or no room for it. It calls on_level once for each level, when
// that is the deepest. If memory runs out, the last of them may be only part of a level.
pub fn Search.run<E>(edit self, on_level: fn(Search) fails E) {
  on_level(self)
  while @progress is :searching {
    level_end = @elements.size
    if not @add_products(@level_start, level_end) {
      @progress = :out_of_memory
    } else if @elements.size == level_end {
      @progress = :complete
    }

    if @elements.size > level_end {
      @level_start = level_end
      @depth += 1
      on_level(self)
    }
  }
}

// Adds the product of each element in the range with each move. Returns false if one doesn't fit.
fn Search.add_products(edit self, start: Size, end: Size) -> Bool {
  for index in start..end {
    for multiplier in @multipliers {
      product = @elements.row(index).map(word => multiplier.apply(word))
      if @elements.add(product) is :full { return false }
    }
  }

  true
}
