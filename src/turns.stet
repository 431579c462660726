// The breadth-first search as the spec describes it, one product at a time. The hash table is
// proved to hold just what this finds. None of it is compiled.
//
// Each product has a *turn*. They go by parent and then by move, with `stride` for each parent.
import ./groups { AnyRecipe, composed, is_reachable, is_recipe, made_by, precedes }

import ./litters { lists, rises }

part proofs/turns

pub spec data Turns { degree: Int, moves: List<List<Int>>, stride: Int }
  where degree >= 0 and stride >= 1 and stride >= moves.size

// A recipe for each element that the first turns find. A product is added unless it's there
// already.
spec fn Turns.recipes_after(self, turns: Int) -> [List<Int>] {
  opaque

  claim result.size >= 1
  claim every recipe in result { is_recipe(@moves.size, recipe) }

  if turns <= 0 { return [[]] }
  earlier = @recipes_after(turns - 1)
  parent = earlier.get(@parent(turns - 1)) else return earlier
  recipe = parent + [@move(turns - 1)]
  is_known = any at in 0..earlier.size { @made(earlier[at]) == @made(recipe) }
  if @move(turns - 1) >= @moves.size or is_known { earlier } else { earlier + [recipe] }
}

pub spec fn Turns.made(self, recipe: [Int]) -> [Int] { made_by(@degree, @moves, recipe) }

pub spec fn Turns.parent(self, turn: Int) -> Int {
  opaque

  claim if turn >= 0 { result >= 0 }

  turn / @stride
}

pub spec fn Turns.move(self, turn: Int) -> Int {
  opaque

  claim if turn >= 0 { 0 <= result < @stride }

  turn % @stride
}

// How many elements have been found when a turn begins.
pub spec fn Turns.count(self, turn: Int) -> Int {
  opaque

  claim result >= 1 and (turn > 0 or result == 1)

  @recipes_after(turn).size
}

// An element has been found by the time that its own turns begin, if it ever is.
pub spec fn Turns.recipe(self, index: Int) -> [Int] {
  opaque

  claim is_recipe(@moves.size, result)
  claim if index == 0 { result.is_empty() }

  @recipes_after(index * @stride).get(index) else []
}

pub spec fn Turns.element(self, index: Int) -> [Int] { @made(@recipe(index)) }

pub spec fn Turns.product_recipe(self, turn: Int) -> [Int] {
  @recipe(@parent(turn)) + [@move(turn)]
}

pub spec fn Turns.product(self, turn: Int) -> [Int] {
  opaque

  @made(@product_recipe(turn))
}

// The turn has both a parent and a move.
pub spec fn Turns.is_taken(self, turn: Int) -> Bool {
  turn >= 0 and @move(turn) < @moves.size and @parent(turn) < @count(turn)
}

pub spec fn Turns.is_among_first(self, count: Int, element: [Int]) -> Bool {
  any index in 0..count { @element(index) == element }
}

pub spec fn Turns.is_new(self, turn: Int) -> Bool {
  opaque

  claim if result { @is_taken(turn) }

  @is_taken(turn) and not @is_among_first(@count(turn), @product(turn))
}

// Every element that has been found has had all of its turns.
pub spec fn Turns.is_over(self, turn: Int) -> Bool { turn >= @count(turn) * @stride }

// These turns find the elements from that index on, one each.
pub spec fn Turns.find_in_order(self, list: [Int], first: Int) -> Bool {
  every at, turn in list { @is_new(turn) and @count(turn) == first + at }
}

// These turns rise, and have moves. They're in the range, and include all of its new ones.
pub spec fn Turns.are_worth_trying(self, list: [Int], start: Int, end: Int) -> Bool {
  rises(list)
    and (every turn in list { start <= turn < end and @move(turn) < @moves.size })
    and every turn in start..end {
      if @is_new(turn) { lists(list, turn) }
    }
}

// No element is found twice.
pub proof fn elements_differ(turns: Turns, turn: Int, earlier: Int, later: Int) {
  require 0 <= earlier < later < turns.count(turn)
  claim turns.element(earlier) != turns.element(later)

  found_at(turns, turn, later)
}

// A search that's over has found every reachable permutation, and nothing else.
pub proof fn finds_what_is_reachable(turns: Turns, turn: Int, element: [Int]) {
  require turns.is_over(turn)
  claim turns.is_among_first(turns.count(turn), element)
    == is_reachable(turns.degree, turns.moves, element)

  prove every recipe: AnyRecipe {
    if groups.makes(turns.degree, turns.moves, recipe.moves, element) {
      turns.is_among_first(turns.count(turn), element)
    }
  } by {
    every_recipe_is_found(turns, turn, recipe.moves)
  }
}

// Whatever a shorter recipe makes is found earlier. So no recipe for an element is shorter than its
// own.
pub proof fn nearer_is_earlier(turns: Turns, turn: Int, index: Int, shorter: [Int]) {
  require 0 <= index < turns.count(turn)
  require is_recipe(turns.moves.size, shorter), shorter.size < turns.recipe(index).size
  claim turns.is_among_first(index, turns.made(shorter))

  found_at(turns, turn, index)
  earlier_recipes_are_found(turns, turns.origin(turn, index), shorter)
}
