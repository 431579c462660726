// What both tables' claims come to.
part of search

// A list of the group's elements, in whichever order the table numbers them.
pub spec fn Search.listed(self, index: Int) -> [Int] {
  match @current {
    :hashed(hashed) => hashed.found.turns.element(index)
    :ranked(marked) => marked.blocks.chain.with_rank(index)
  }
}

// How many of those are known to be there.
pub spec fn Search.listed_count(self) -> Int {
  if @progress is :out_of_memory { max(@size, @limit.capacity + 1) } else { @size }
}

proof fn Search.lists_what_is_reachable(self, index: Int) {
  require 0 <= index < @listed_count()
  claim @can_reach(@listed(index))
  claim if @current is :ranked(marked) { marked.blocks.chain.rank_of(@listed(index)) == index }

  if @current is :ranked(marked) { chain.each_rank_has_an_element(marked.blocks.chain, index) }
}

proof fn Search.lists_each_once(self, earlier: Int, later: Int) {
  require 0 <= earlier < later < @listed_count()
  claim @listed(earlier) != @listed(later)

  @lists_what_is_reachable(earlier)
  @lists_what_is_reachable(later)
  if @current is :hashed(hashed) {
    turns.one_turn(hashed.found.turns, hashed.turn())
    turns.elements_differ(hashed.found.turns, hashed.turn() + 1, earlier, later)
  }
}

proof fn Search.lists_them_all(self, element: [Int]) {
  require @progress is :complete, @can_reach(element)
  claim any index in 0..@size { @listed(index) == element }

  if @current is :hashed(hashed) {
    turns.finds_what_is_reachable(hashed.found.turns, hashed.turn(), element)
  }

  if @current is :ranked(marked) {
    chain.has_what_is_reachable(marked.blocks.chain, marked.moves, element)
    chain.each_element_has_a_rank(marked.blocks.chain, element)
  }
}

// The element's remoteness is its number in the hash table, and its distance in the ranked table.
pub spec fn Search.is_at(self, element: [Int], remoteness: Int) -> Bool {
  opaque

  match @current {
    :hashed(hashed) => hashed.index_of(remoteness) is some(index)
      and 0 <= index < @size
      and hashed.found.turns.element(index) == element
    :ranked(_) => is_within(@layout.degree, @generators(), element, remoteness)
      and not is_within(@layout.degree, @generators(), element, remoteness - 1)
  }
}

// Nothing is claimed of what a ranked table lacks, since it gives exact distances.
pub spec fn Search.lacks(self, element: [Int]) -> Bool {
  opaque

  if @current is :hashed(hashed) { not hashed.found.turns.is_among_first(@size, element) }
}

pub spec fn Search.is_no_earlier(self, element: [Int], remoteness: Int) -> Bool {
  @lacks(element) or any own: Size { own >= remoteness and @is_at(element, own) }
}

// Of what the possible first moves leave to be made, the earliest is a move nearer than the whole.
pub proof fn Search.earliest_is_nearer(
  self,
  inverses: [List<Int>],
  whole: [Int],
  whole_remoteness: Int,
  rest: [Int],
  rest_remoteness: Int,
  distance: Int,
) {
  spec (degree, moves) = (Int(@layout.degree), @generators())

  require inverses.size == moves.size,
    every at, undo in inverses { are_inverses(degree, moves[at], undo) }
  require @is_at(whole, whole_remoteness),
    @is_at(rest, rest_remoteness),
    rest_remoteness < whole_remoteness
  require every undo in inverses { @is_no_earlier(composed(undo, whole), rest_remoteness) }
  require is_within(degree, moves, whole, distance)

  claim is_within(degree, moves, rest, distance - 1)

  unfold @is_at(rest, rest_remoteness)
  if @current is :hashed(hashed)
      and hashed.index_of(rest_remoteness) is some(index)
      and hashed.index_of(whole_remoteness) is some(whole_index) {
    plain = hashed.found.turns
    turns.elements_differ(plain, hashed.turn(), 0, whole_index)
    prove every recipe: AnyRecipe {
      if makes(degree, moves, recipe.moves, whole) { plain.recipe(index).size < recipe.moves.size }
    } by {
      groups.without_the_first_move(degree, moves, recipe.moves, inverses[recipe.moves[0]])
      @is_not_among_the_earlier(hashed, plain.made(recipe.moves[1..]), rest_remoteness, index)
      turns.nearer_is_earlier(plain, hashed.turn(), index, recipe.moves[1..])
    }
  }
}

proof fn Search.is_not_among_the_earlier(
  self,
  hashed: Elements,
  element: [Int],
  remoteness: Int,
  index: Int,
) {
  require @current is :hashed(own) and identical(own, hashed)
  require @is_no_earlier(element, remoteness), hashed.index_of(remoteness) == index, index < @size
  claim every earlier in 0..index { hashed.found.turns.element(earlier) != element } by {
    prove every own: Size {
      if own >= remoteness and @is_at(element, own) {
        hashed.found.turns.element(earlier) != element
      }
    } by {
      elements.numbers_keep_the_order(hashed, own, remoteness)
      turns.elements_differ(hashed.found.turns, hashed.turn(), earlier, hashed.index_of(own) else 0)
    }
  }
}
