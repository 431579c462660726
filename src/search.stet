// Composes the moves breadth first, starting from the identity.
//
// A level is all the elements whose shortest recipes have the same length. Elements are in the
// order of those recipes: by length, and then as in a dictionary. The memory limit cuts that order
// short.
//
// Every search starts in the table of src/elements.stet, where the key gains its points. A large
// one moves to the far quicker and smaller table of src/ranked.stet when it can. That decides how
// far it gets, but no answer about the elements that it finds.
import ./blocks { Blocks }
import ./chain
import ./elements { Elements }
import ./families
import ./groups { AnyRecipe, are_inverses, composed, is_reachable, is_within, makes }
import ./limits { Limit }
import ./orders { OrderCount }
import ./plans { Plan }
import ./ranked { Ranked }
import ./rows { Degree, Layout, Row }
import ./turns

part proofs/search

// A smaller group is quickest in the hash table.
const first_try_size = 4096

pub type Progress = searching | complete | out_of_memory

pub type Table = hashed(Elements) | ranked(Ranked)

pub type Search {
  pub readonly layout: Layout,
  pub readonly progress: Progress = :searching,
  pub readonly size: Size = 1,
  pub readonly depth: Size = 0,
  pub readonly moves: List<Row>,
  pub readonly limit: Limit,
  pub readonly current: Table,

  // The hash table's deepest level has `width` elements, and the one before it had `last_width`.
  width: Size = 1,
  last_width: Size = 1,

  // It will next try to change tables at this size, unless it already has.
  next_try: Size? = first_try_size,
}
  claim @layout.are_rows(@moves)
  claim every method {
    @layout == old @layout and @moves == old @moves and @limit == old @limit
  }
  claim if @current is :hashed(hashed) {
    hashed.is_sound()
      and hashed.found.layout == @layout
      and hashed.found.moves == @moves
      and hashed.found.size == @size
      and hashed.limit == @limit
      and (if @progress is :out_of_memory {
        hashed.is_full() or @size > @limit.capacity
      } else {
        not hashed.is_full()
      })
      and if @progress is :complete { hashed.found.turns.is_over(hashed.turn()) }
  }

  // A search only keeps a ranked table once that has gone as far as it can.
  claim if @current is :ranked(marked) {
    marked.is_sound()
      and marked.blocks.chain.degree == @layout.degree
      and marked.moves == @layout.all_unpacked(@moves)
      and marked.size == @size
      and marked.max_size == @limit.max_size()
      and match @progress {
        :searching => false
        :complete => marked.is_complete()
        :out_of_memory => @size >= @limit.capacity and @size < marked.blocks.chain.rank_count()
      }
  }

pub spec fn Search.generators(self) -> [List<Int>] { @layout.all_unpacked(@moves) }

pub spec fn Search.can_reach(self, element: [Int]) -> Bool {
  is_reachable(@layout.degree, @generators(), element)
}

// The group has at least `size` different permutations, which `listed` numbers from 0. If the
// search is complete it has no others. If memory ran out, the table has at least its capacity, and
// the group has more than that.
pub proof fn size_is_right(search: Search) {
  spec sure = search.listed_count()
  claim every index in 0..sure { search.can_reach(search.listed(index)) }
  claim every later in 0..sure {
    every earlier in 0..later { search.listed(earlier) != search.listed(later) }
  }

  claim if search.progress is :complete {
    every element: List<Int> {
      if search.can_reach(element) {
        any index in 0..search.size { search.listed(index) == element }
      }
    }
  }

  claim sure >= search.size
  claim if search.progress is :out_of_memory {
    search.size >= search.limit.capacity and sure > search.limit.capacity
  }

  claim if search.limit.pricing is :full { search.size <= search.limit.capacity }

  prove every index in 0..sure { search.can_reach(search.listed(index)) } by {
    search.lists_what_is_reachable(index)
  }

  prove every later in 0..sure {
    every earlier in 0..later { search.listed(earlier) != search.listed(later) }
  } by {
    search.lists_each_once(earlier, later)
  }

  prove every element: List<Int> {
    if search.progress is :complete and search.can_reach(element) {
      any index in 0..search.size { search.listed(index) == element }
    }
  } by {
    search.lists_them_all(element)
  }
}

pub fn Search.new(layout: Layout, moves: [Row], limit: Limit) -> Search {
  proved require layout.are_rows(moves)
  claim result.layout == layout and result.moves == moves and result.limit == limit

  Search { layout, moves, limit, current: :hashed(Elements(layout, moves, limit)) }
}

// Searches until there's nothing new or no room for it. It tries to change tables whenever its size
// has doubled.
pub fn Search.run(edit self) {
  claim @progress is not :searching

  while @progress is :searching {
    if @next_try is some(size) and @size >= size and @current is :hashed(hashed) {
      plan = Plan.after(hashed, @width)
      @next_try = if plan is none { 2 * @size } else { none }
      if take plan is some(chosen) { @finish_ranked_or_fall_back(chosen) }
    } else {
      @add_level()
    }
  }
}

// Searches in the hash table alone, and visits each element in order, with its depth.
pub fn Search.run_and_visit<E>(edit self, visit: fn(Size, [u64]) fails E) {
  claim if succeeds { @progress is not :searching }

  visit(0, @layout.identity())
  while @progress is :searching {
    level_start = @size
    @add_level()
    :hashed(elements) = @current else panic("only `run` changes tables")
    elements.found.each_from(level_start, row => visit(@depth, row))
  }
}

// Makes the table of a complete search as small as it can be.
pub fn Search.compact(edit self) {
  proved require @progress is :complete

  if edit @current is :hashed(hashed) { hashed.compact() }
}

// Returns what the table leaves of the memory limit.
pub fn Search.spare_bytes(self) -> Int {
  match @current {
    :hashed(hashed) => @limit.bytes - hashed.bytes()
    :ranked(marked) => marked.spare_bytes()
  }
}

// Starts again in a ranked table, and takes that as far as it goes. If its marks leave little
// memory for wide levels, it may count fewer elements than the hash table would. The search then
// falls back to a new hash table.
fn Search.finish_ranked_or_fall_back(edit self, take plan: Plan) {
  proved require @progress is :searching
  proved require plan.chain.degree == @layout.degree,
    plan.chain.is_for(@layout.all_unpacked(@moves))

  // Both tables might not fit in memory together.
  @current = :hashed(Elements(@layout, [], Limit(@layout, 1)))
  var marked = Ranked(
    Blocks(plan.chain, plan.split),
    chain.images_of_all(@layout, @moves),
    @limit.max_size(),
    @limit.bytes,
  )

  reach = marked.fill()
  if reach.is_complete or marked.size >= max(@limit.capacity, @size) {
    @progress = if reach.is_complete { :complete } else { :out_of_memory }
    (@size, @depth) = (marked.size, reach.depth)
    @current = :ranked(marked)
  } else {
    @current = :hashed(Elements(@layout, @moves, @limit))
    (@size, @depth, @width, @last_width) = (1, 0, 1, 1)
  }
}

pub fn Search.move_images(self) -> List<chain.Images> {
  claim result == @layout.all_unpacked(@moves)

  chain.images_of_all(@layout, @moves)
}

fn Search.add_level(edit self) {
  proved require @progress is :searching

  :hashed(hashed) = edit @current else never

  // The next level will probably grow as this one did.
  did_fit = hashed.add_level(@width * (16 * @width / @last_width) / 16)
  size = hashed.found.size
  if not did_fit { @progress = :out_of_memory } else if size == @size { @progress = :complete }

  if size > @size {
    (@last_width, @width, @size) = (@width, size - @size, size)
    @depth += 1
  }
}

pub fn Search.key_points(self) -> List<Degree> {
  match @current {
    :hashed(hashed) => hashed.key.points
    :ranked(marked) => marked.blocks.chain.links.map(link => Degree(link.point))
  }
}

// Where an element is among those that were found, as the hash table or the ranked table tells it.
pub type Position = number(Size) | first_recipe(List<Size>)

// An element that takes fewer moves than another is less remote.
pub fn Position.remoteness(self) -> Size {
  match self {
    :number(number) => number
    :first_recipe(recipe) => recipe.size
  }
}

// Returns whether `--list` would print this element before the other.
pub fn Position.is_before(self, other: Position) -> Bool {
  claim if result {
    @remoteness() <= other.remoteness()
  } else {
    @remoteness() >= other.remoteness()
  }

  if @remoteness() != other.remoteness() { return @remoteness() < other.remoteness() }
  self is :first_recipe(own) and other is :first_recipe(others) and own < others
}

// Returns none if the permutation wasn't found.
pub fn Search.position(self, row: [u64]) -> Position? {
  spec element = @layout.unpacked(row)
  proved require @layout.is_row(row)
  claim if result is some(found) { @is_at(element, found.remoteness()) }
  claim if result is none { @lacks(element) }
  claim if result is none and @progress is :complete { not @can_reach(element) }

  match @current {
    :hashed(hashed) => {
      proof if @progress is :complete {
        turns.finds_what_is_reachable(hashed.found.turns, hashed.turn(), element)
      }

      :number(try hashed.find(row))
    }
    :ranked(marked) => :first_recipe(try marked.first_recipe(chain.images_of(@layout, row)))
  }
}

// Returns how many of the elements that were found have each order.
pub fn Search.census(self) -> List<OrderCount> {
  claim result.sum(entry => entry.count) == @size

  counts = match @current {
    :hashed(hashed) => hashed.found.census()
    :ranked(marked) => families.census(marked, @layout, @moves)
  }

  if counts.sum(entry => entry.count) != @size { panic("the census counts each element once") }
  counts
}
