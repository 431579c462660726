// The reachable permutations are a group.
part of groups

pub proof fn product_permutes(degree: Int, a: [Int], b: [Int]) {
  require permutes(degree, a), permutes(degree, b)
  claim permutes(degree, composed(a, b))
}

pub proof fn regroup(degree: Int, a: [Int], b: [Int], c: [Int]) {
  require stays_within(degree, a), stays_within(degree, b)
  claim composed(composed(a, b), c) == composed(a, composed(b, c))
}

pub proof fn identity_changes_nothing(degree: Int, a: [Int]) {
  require stays_within(degree, a)
  claim composed(a, unmoved(degree)) == a, composed(unmoved(degree), a) == a
}

pub proof fn cancel(degree: Int, a: [Int], b: [Int], undo: [Int]) {
  require stays_within(degree, a), are_inverses(degree, b, undo)
  claim composed(composed(a, b), undo) == a, composed(composed(a, undo), b) == a
}

pub proof fn recipe_permutes(degree: Int, moves: [List<Int>], recipe: [Int]) {
  require degree >= 0, all_permute(degree, moves), is_recipe(moves.size, recipe)
  claim permutes(degree, made_by(degree, moves, recipe))

  if recipe.last() is some(last) { recipe_permutes(degree, moves, recipe[..recipe.size - 1]) }
}

pub proof fn one_more_move(degree: Int, moves: [List<Int>], recipe: [Int], move: Int) {
  require 0 <= move < moves.size
  claim made_by(degree, moves, recipe + [move])
    == composed(made_by(degree, moves, recipe), moves[move])
}

pub proof fn joined_recipes(degree: Int, moves: [List<Int>], a: [Int], b: [Int]) {
  require degree >= 0,
    all_permute(degree, moves),
    is_recipe(moves.size, a),
    is_recipe(moves.size, b)
  claim made_by(degree, moves, a + b)
    == composed(made_by(degree, moves, a), made_by(degree, moves, b))

  if b.last() is some(last) {
    most = b[..b.size - 1]
    joined_recipes(degree, moves, a, most)
  }
}

pub proof fn reached_by(degree: Int, moves: [List<Int>], recipe: [Int]) {
  require is_recipe(moves.size, recipe)
  claim is_reachable(degree, moves, made_by(degree, moves, recipe))
}

pub proof fn identity_is_reachable(degree: Int, moves: [List<Int>]) {
  claim is_reachable(degree, moves, unmoved(degree))
}

pub proof fn move_is_reachable(degree: Int, moves: [List<Int>], move: Int) {
  require 0 <= move < moves.size, permutes(degree, moves[move])
  claim is_reachable(degree, moves, moves[move])

  reached_by(degree, moves, [move])
}

pub proof fn reachable_permutes(degree: Int, moves: [List<Int>], element: [Int]) {
  require degree >= 0, all_permute(degree, moves), is_reachable(degree, moves, element)
  claim permutes(degree, element)

  prove every recipe: AnyRecipe {
    if makes(degree, moves, recipe.moves, element) { permutes(degree, element) }
  } by {
    recipe_permutes(degree, moves, recipe.moves)
  }
}

pub proof fn product_is_reachable(degree: Int, moves: [List<Int>], a: [Int], b: [Int]) {
  require degree >= 0, all_permute(degree, moves)
  require is_reachable(degree, moves, a), is_reachable(degree, moves, b)
  claim is_reachable(degree, moves, composed(a, b))

  prove every first: AnyRecipe {
    every second: AnyRecipe {
      if makes(degree, moves, first.moves, a) and makes(degree, moves, second.moves, b) {
        is_reachable(degree, moves, composed(a, b))
      }
    }
  } by {
    joined_recipes(degree, moves, first.moves, second.moves)
  }
}

// What reachable permutations make is reachable too.
pub proof fn reachable_through(
  degree: Int,
  moves: [List<Int>],
  others: [List<Int>],
  element: [Int],
) {
  require degree >= 0, all_permute(degree, moves), is_reachable(degree, others, element)
  require every other in others { is_reachable(degree, moves, other) }
  claim is_reachable(degree, moves, element)

  prove every recipe: AnyRecipe {
    if makes(degree, others, recipe.moves, element) { is_reachable(degree, moves, element) }
  } by {
    recipe_through(degree, moves, others, recipe.moves)
  }
}

proof fn recipe_through(degree: Int, moves: [List<Int>], others: [List<Int>], recipe: [Int]) {
  require degree >= 0, all_permute(degree, moves), is_recipe(others.size, recipe)
  require every other in others { is_reachable(degree, moves, other) }
  claim is_reachable(degree, moves, made_by(degree, others, recipe))

  if recipe.last() is some(last) {
    most = recipe[..recipe.size - 1]
    recipe_through(degree, moves, others, most)
    product_is_reachable(degree, moves, made_by(degree, others, most), others[last])
  }
}

// Enough repetitions undo a permutation, so one fewer make its inverse.
pub proof fn inverse_is_reachable(degree: Int, moves: [List<Int>], element: [Int], undo: [Int]) {
  require all_permute(degree, moves), is_reachable(degree, moves, element)
  require are_inverses(degree, element, undo)
  claim is_reachable(degree, moves, undo)

  undo_from(degree, moves, element, undo, 0)
}

// A power of the element puts one more point back, and the power's inverse leads to the element's.
proof fn undo_from(degree: Int, moves: [List<Int>], element: [Int], undo: [Int], point: Int) {
  require all_permute(degree, moves), is_reachable(degree, moves, element)
  require are_inverses(degree, element, undo), 0 <= point <= degree
  require every earlier in 0..point { element[earlier] == earlier }
  decreases degree - point
  claim is_reachable(degree, moves, undo)

  if point == degree { return }

  point_comes_back(degree, element, point)
  prove every times in 1..degree + 1 {
    if repeated(element, times)[point] == point { is_reachable(degree, moves, undo) }
  } by {
    powers(degree, moves, element, undo, times - 1)
    undo_from(degree, moves, repeated(element, times), repeated(undo, times), point + 1)
    product_is_reachable(degree, moves, repeated(element, times - 1), repeated(undo, times))
    regroup(degree, repeated(element, times - 1), repeated(undo, times - 1), undo)
    identity_changes_nothing(degree, undo)
  }
}

proof fn powers(degree: Int, moves: [List<Int>], element: [Int], undo: [Int], times: Int) {
  require all_permute(degree, moves), is_reachable(degree, moves, element)
  require are_inverses(degree, element, undo), times >= 0
  claim is_reachable(degree, moves, repeated(element, times))
  claim are_inverses(degree, repeated(element, times), repeated(undo, times))

  if times == 0 {
    identity_is_reachable(degree, moves)
  } else {
    (most, undo_most) = (repeated(element, times - 1), repeated(undo, times - 1))
    powers(degree, moves, element, undo, times - 1)
    product_is_reachable(degree, moves, most, element)
    power_commutes(degree, undo, times - 1)
    inverse_of_product(degree, most, undo_most, element, undo)
  }
}

proof fn power_commutes(degree: Int, element: [Int], times: Int) {
  require permutes(degree, element), times >= 0
  claim composed(element, repeated(element, times)) == repeated(element, times + 1)

  if times == 0 {} else { power_commutes(degree, element, times - 1) }
}

pub proof fn inverse_of_product(degree: Int, a: [Int], undo_a: [Int], b: [Int], undo_b: [Int]) {
  require are_inverses(degree, a, undo_a), are_inverses(degree, b, undo_b)
  claim are_inverses(degree, composed(a, b), composed(undo_b, undo_a))

  product_permutes(degree, a, b)
  product_permutes(degree, undo_b, undo_a)
  regroup(degree, composed(a, b), undo_b, undo_a)
  cancel(degree, a, b, undo_b)
  cancel(degree, undo_b, a, undo_a)
}

proof fn point_comes_back(degree: Int, element: [Int], point: Int) {
  require permutes(degree, element), 0 <= point < degree
  claim any times in 1..degree + 1 { repeated(element, times)[point] == point }

  if every times in 1..degree + 1 { repeated(element, times)[point] != point } {
    prove every later in 0..degree + 1 {
      every earlier in 0..later {
        repeated(element, earlier)[point] != repeated(element, later)[point]
      }
    }

    pigeonhole_in_range(
      range_list(0, degree + 1),
      times => repeated(element, times).get(point) else 0,
      0,
      degree,
    )
  }
}

pub proof fn undoing_one_way_is_enough(degree: Int, element: [Int], undo: [Int]) {
  require permutes(degree, element), undo.size == degree
  require every point in 0..degree { undo[element[point]] == point }
  claim are_inverses(degree, element, undo)

  pigeonhole_in_range(element, image => image, 0, degree)
}

pub proof fn only_the_identity_is_sorted(degree: Int, element: [Int]) {
  require permutes(degree, element)
  claim (element == unmoved(degree)) == every at in 1..degree { element[at - 1] <= element[at] }

  if every at in 1..degree { element[at - 1] <= element[at] } {
    prove every at in 0..degree { element[at] >= at }
    prove every back in 0..degree { element[degree - 1 - back] <= degree - 1 - back }
  }
}

pub proof fn stays_put(degree: Int, moves: [List<Int>], element: [Int], point: Int) {
  require is_reachable(degree, moves, element), 0 <= point < degree
  require every move in moves { move.get(point) == point }
  claim element.get(point) == point

  prove every recipe: AnyRecipe {
    if makes(degree, moves, recipe.moves, element) { element.get(point) == point }
  } by {
    recipe_leaves_put(degree, moves, recipe.moves, point)
  }
}

proof fn recipe_leaves_put(degree: Int, moves: [List<Int>], recipe: [Int], point: Int) {
  require is_recipe(moves.size, recipe), 0 <= point < degree
  require every move in moves { move.get(point) == point }
  claim made_by(degree, moves, recipe)[point] == point
}

pub proof fn precedes_in_turn(a: [Int], b: [Int], c: [Int]) {
  require precedes(a, b), precedes(b, c)
  claim precedes(a, c)

  if a.size > 0
      and precedes(a[..a.size - 1], b[..b.size - 1])
      and precedes(b[..b.size - 1], c[..c.size - 1]) {
    precedes_in_turn(a[..a.size - 1], b[..b.size - 1], c[..c.size - 1])
  }
}

proof fn precedes_after(start: [Int], a: [Int], b: [Int]) {
  require precedes(a, b)
  claim precedes(start + a, start + b)

  if a.size > 0 {
    (most_a, most_b) = (a[..a.size - 1], b[..b.size - 1])
    if precedes(most_a, most_b) { precedes_after(start, most_a, most_b) }
  }
}

pub proof fn made_before(degree: Int, moves: [List<Int>], earlier: AnyRecipe, later: [Int]) {
  require is_recipe(moves.size, earlier.moves), precedes(earlier.moves, later)
  claim is_made_before(degree, moves, made_by(degree, moves, earlier.moves), later)
}

// A recipe is a repeat if its end is.
pub proof fn ends_in_a_repeat(degree: Int, moves: [List<Int>], start: [Int], end: [Int]) {
  require degree >= 0,
    all_permute(degree, moves),
    is_recipe(moves.size, start),
    is_recipe(moves.size, end)
  require is_repeat(degree, moves, end)
  claim is_repeat(degree, moves, start + end)

  prove every earlier: AnyRecipe {
    if makes(degree, moves, earlier.moves, made_by(degree, moves, end))
        and precedes(earlier.moves, end) {
      is_repeat(degree, moves, start + end)
    }
  } by {
    joined_recipes(degree, moves, start, end)
    joined_recipes(degree, moves, start, earlier.moves)
    precedes_after(start, earlier.moves, end)
  }
}

pub spec fn inverse_of(element: [Int]) -> [Int] {
  opaque

  range_list(0, element.size).map(point => element.find_where(image => image == point) else 0)
}

pub proof fn has_an_inverse(degree: Int, element: [Int]) {
  require permutes(degree, element)
  claim are_inverses(degree, element, inverse_of(element))

  undoing_one_way_is_enough(degree, element, inverse_of(element))
}

pub proof fn within_its_length(degree: Int, moves: [List<Int>], recipe: AnyRecipe, distance: Int) {
  require is_recipe(moves.size, recipe.moves), recipe.moves.size <= distance
  claim is_within(degree, moves, made_by(degree, moves, recipe.moves), distance)
}

// Undoing a recipe's first move leaves what the others make.
pub proof fn without_the_first_move(degree: Int, moves: [List<Int>], recipe: [Int], undo: [Int]) {
  require all_permute(degree, moves),
    is_recipe(moves.size, recipe),
    recipe.size > 0,
    are_inverses(degree, moves[recipe[0]], undo)
  claim composed(undo, made_by(degree, moves, recipe)) == made_by(degree, moves, recipe[1..])

  joined_recipes(degree, moves, [recipe[0]], recipe[1..])
  one_more_move(degree, moves, [], recipe[0])
  regroup(degree, undo, moves[recipe[0]], made_by(degree, moves, recipe[1..]))
  identity_changes_nothing(degree, moves[recipe[0]])
}
