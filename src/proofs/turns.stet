// How the plain search goes from turn to turn.
part of turns

pub proof fn turn_of(turns: Turns, parent: Int, move: Int) {
  require parent >= 0, 0 <= move < turns.stride
  claim turns.parent(parent * turns.stride + move) == parent
  claim turns.move(parent * turns.stride + move) == move
}

proof fn recipes_are_kept(turns: Turns, earlier: Int, later: Int) {
  require 0 <= earlier <= later
  claim turns.recipes_after(earlier).is_prefix_of(turns.recipes_after(later))

  if earlier < later { recipes_are_kept(turns, earlier, later - 1) }
}

pub proof fn count_grows(turns: Turns, earlier: Int, later: Int) {
  require 0 <= earlier <= later
  claim turns.count(earlier) <= turns.count(later)
}

proof fn recipe_is_fixed(turns: Turns, turn: Int, index: Int) {
  require turn >= 0, 0 <= index < turns.recipes_after(turn).size
  claim turns.recipes_after(turn)[index] == turns.recipe(index)

  if turn <= index * turns.stride {
    recipes_are_kept(turns, turn, index * turns.stride)
  } else {
    recipe_is_fixed(turns, turn - 1, index)
  }
}

pub proof fn one_turn(turns: Turns, turn: Int) {
  require turn >= 0
  claim turns.count(turn + 1) == turns.count(turn) + Int(turns.is_new(turn))
  claim if turns.is_new(turn) {
    turns.recipe(turns.count(turn)) == turns.product_recipe(turn)
      and turns.element(turns.count(turn)) == turns.product(turn)
  }

  earlier = turns.recipes_after(turn)
  prove every index in 0..earlier.size { earlier[index] == turns.recipe(index) } by {
    recipe_is_fixed(turns, turn, index)
  }

  if turns.is_new(turn) { recipe_is_fixed(turns, turn + 1, earlier.size) }
}

pub proof fn product_of(turns: Turns, turn: Int) {
  require turn >= 0, turns.move(turn) < turns.moves.size
  claim turns.product(turn)
    == composed(turns.element(turns.parent(turn)), turns.moves[turns.move(turn)])
}

// The turn before `end` at which an element was found.
pub spec fn Turns.origin(self, end: Int, index: Int) -> Int {
  opaque

  if end <= 0 or @count(end) <= index { end } else { @origin(end - 1, index) }
}

pub proof fn found_at(turns: Turns, end: Int, index: Int) {
  spec turn = turns.origin(end, index)

  require 1 <= index < turns.count(end)

  claim 0 <= turn < end and turns.is_new(turn) and turns.count(turn) == index
  claim turns.recipe(index) == turns.product_recipe(turn)
    and turns.element(index) == turns.product(turn)

  one_turn(turns, end - 1)
  if index < turns.count(end - 1) { found_at(turns, end - 1, index) }
}

pub proof fn product_is_found(turns: Turns, turn: Int, later: Int) {
  require turns.is_taken(turn), turn < later
  claim turns.is_among_first(turns.count(later), turns.product(turn))
  claim if turns.is_new(turn) { turns.count(turn) < turns.count(later) }

  one_turn(turns, turn)
}

// An element is there in time for its turns.
pub proof fn turn_is_taken(turns: Turns, turn: Int, other: Int) {
  require turn >= 0,
    other >= 0,
    turns.move(turn) < turns.moves.size,
    turns.parent(turn) < turns.count(other)
  claim turns.is_taken(turn)

  parent = turns.parent(turn)
  if parent >= 1 { found_at(turns, other, parent) }
}

proof fn longer_recipe_is_found(turns: Turns, turn: Int, recipe: [Int], parent: Int) {
  require is_recipe(turns.moves.size, recipe), recipe.size >= 1, 0 <= parent < turns.count(turn)
  require turns.element(parent) == turns.made(recipe[..recipe.size - 1])
  require parent * turns.stride + recipe[recipe.size - 1] < turn
  claim turns.is_among_first(turns.count(turn), turns.made(recipe))

  own = parent * turns.stride + recipe[recipe.size - 1]
  turn_is_taken(turns, own, turn)
  product_is_found(turns, own, turn)
}

proof fn children_are_found(turns: Turns, turn: Int, recipe: [Int], parents: Int) {
  require is_recipe(turns.moves.size, recipe), recipe.size >= 1
  require parents <= turns.count(turn), parents * turns.stride <= turn
  require turns.is_among_first(parents, turns.made(recipe[..recipe.size - 1]))
  claim turns.is_among_first(turns.count(turn), turns.made(recipe))

  prove every parent in 0..parents {
    if turns.element(parent) == turns.made(recipe[..recipe.size - 1]) {
      turns.is_among_first(turns.count(turn), turns.made(recipe))
    }
  } by {
    longer_recipe_is_found(turns, turn, recipe, parent)
  }
}

proof fn every_recipe_is_found(turns: Turns, turn: Int, recipe: [Int]) {
  require turns.is_over(turn), is_recipe(turns.moves.size, recipe)
  claim turns.is_among_first(turns.count(turn), turns.made(recipe))

  if recipe.is_empty() {} else {
    every_recipe_is_found(turns, turn, recipe[..recipe.size - 1])
    children_are_found(turns, turn, recipe, turns.count(turn))
  }
}

proof fn earlier_recipes_are_found(turns: Turns, turn: Int, recipe: [Int]) {
  require turns.is_taken(turn),
    is_recipe(turns.moves.size, recipe),
    precedes(recipe, turns.product_recipe(turn))
  decreases turn
  claim turns.is_among_first(turns.count(turn), turns.made(recipe))

  if recipe.is_empty() {
    prove turns.element(0) == turns.made(recipe)
    return
  }

  (most, parent) = (recipe[..recipe.size - 1], turns.parent(turn))
  if precedes(most, turns.recipe(parent)) {
    found_at(turns, turn, parent)
    earlier_recipes_are_found(turns, turns.origin(turn, parent), most)
    children_are_found(turns, turn, recipe, parent)
  } else {
    longer_recipe_is_found(turns, turn, recipe, parent)
  }
}

pub proof fn a_repeat_is_not_new(turns: Turns, turn: Int) {
  require groups.is_repeat(turns.degree, turns.moves, turns.product_recipe(turn))
  claim not turns.is_new(turn)

  prove every earlier: AnyRecipe {
    if groups.makes(turns.degree, turns.moves, earlier.moves, turns.product(turn))
        and precedes(earlier.moves, turns.product_recipe(turn)) {
      not turns.is_new(turn)
    }
  } by {
    earlier_recipes_are_found(turns, turn, earlier.moves)
  }
}

pub proof fn nothing_new(turns: Turns, start: Int, end: Int) {
  require 0 <= start <= end, every turn in start..end { not turns.is_new(turn) }
  claim turns.count(end) == turns.count(start)

  if start < end {
    nothing_new(turns, start, end - 1)
    one_turn(turns, end - 1)
  }
}
