// Composes the moves breadth first, starting from the identity.
//
// A level is all the elements whose shortest recipes have the same length. Elements are in the
// order of those recipes: by length, and then as in a dictionary. The memory limit cuts that order
// short.
import ./elements { Capacity, Elements }
import ./orders { OrderCount }
import ./rows { Degree, Layout, Row }

pub type Progress = searching | complete | out_of_memory

pub type Search {
  pub readonly layout: Layout,
  pub readonly progress: Progress = :searching,
  pub readonly size: Size = 1,

  // The deepest level has `width` elements, and the one before it had `last_width`.
  pub readonly depth: Size = 0,
  width: Size = 1,
  last_width: Size = 1,
  elements: Elements,
}

pub fn Search.new(layout: Layout, moves: [Row], capacity: Capacity) -> Search {
  Search { layout, elements: Elements(layout, moves, capacity) }
}

// Searches until there's nothing new or no room for it.
pub fn Search.run(edit self) {
  while @progress is :searching { @add_level() }
}

// Does the same, and visits each element in order, with its depth.
pub fn Search.run_and_visit<E>(edit self, visit: fn(Size, [u64]) fails E) {
  visit(0, @layout.identity())
  while @progress is :searching {
    level_start = @size
    @add_level()
    @elements.found.each_from(level_start, row => visit(@depth, row))
  }
}

fn Search.add_level(edit self) {
  did_fit = @elements.add_level(@width * (16 * @width / @last_width) / 16)
  added = @elements.found.size - @size
  if not did_fit { @progress = :out_of_memory } else if added == 0 { @progress = :complete }

  if added > 0 {
    (@last_width, @width) = (@width, added)
    @size += added
    @depth += 1
  }
}

pub fn Search.key_points(self) -> [Degree] { @elements.key.points }

// Returns something that sorts the element among those that were found, or none if it wasn't.
pub fn Search.position(self, row: [u64]) -> Size? { @elements.find(row) }

// Returns how many of the elements that were found have each order.
pub fn Search.census(self) -> List<OrderCount> { @elements.found.census() }
