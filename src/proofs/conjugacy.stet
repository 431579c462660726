// Conjugacy is an equivalence, and any generators that aren't central give all of it.
part of groups

// Conjugating only renames the points.
pub proof fn conjugating_renames(degree: Int, element: [Int], by: [Int]) {
  require permutes(degree, element), permutes(degree, by)
  claim permutes(degree, conjugated(element, by))
  claim every point in 0..degree { conjugated(element, by)[by[point]] == by[element[point]] }

  has_an_inverse(degree, by)
}

pub proof fn renaming_conjugates(degree: Int, element: [Int], by: [Int], renamed: [Int]) {
  require permutes(degree, element), permutes(degree, by), renamed.size == degree
  require every point in 0..degree { renamed[by[point]] == by[element[point]] }
  claim conjugated(element, by) == renamed

  has_an_inverse(degree, by)
}

pub proof fn only_one_inverse(degree: Int, element: [Int], undo: [Int]) {
  require are_inverses(degree, element, undo)
  claim inverse_of(element) == undo
}

pub proof fn conjugating_by_nothing(degree: Int, element: [Int]) {
  require permutes(degree, element)
  claim conjugated(element, unmoved(degree)) == element
}

pub proof fn conjugating_twice(degree: Int, element: [Int], a: [Int], b: [Int]) {
  require permutes(degree, element), permutes(degree, a), permutes(degree, b)
  claim conjugated(element, composed(a, b)) == conjugated(conjugated(element, a), b)

  conjugating_renames(degree, element, a)
  conjugating_renames(degree, conjugated(element, a), b)
  renaming_conjugates(degree, element, composed(a, b), conjugated(conjugated(element, a), b))
}

pub proof fn inverse_of_conjugate(degree: Int, element: [Int], by: [Int]) {
  require permutes(degree, element), permutes(degree, by)
  claim inverse_of(conjugated(element, by)) == conjugated(inverse_of(element), by)

  has_an_inverse(degree, by)
  (undo, undo_by) = (inverse_of(element), inverse_of(by))
  inverse_of_product(degree, undo_by, by, element, undo)
  regroup(degree, undo_by, undo, by)
  only_one_inverse(degree, conjugated(element, by), conjugated(undo, by))
}

pub proof fn conjugate_is_reachable(degree: Int, moves: [List<Int>], element: [Int], by: [Int]) {
  require degree >= 0, all_permute(degree, moves)
  require is_reachable(degree, moves, element), is_reachable(degree, moves, by)
  claim is_reachable(degree, moves, conjugated(element, by))

  reachable_permutes(degree, moves, by)
  has_an_inverse(degree, by)
  inverse_is_reachable(degree, moves, by, inverse_of(by))
  product_is_reachable(degree, moves, inverse_of(by), element)
}

proof fn conjugate_by(degree: Int, moves: [List<Int>], element: [Int], by: AnyElement) {
  require is_reachable(degree, moves, by.images)
  claim are_conjugate(degree, moves, element, conjugated(element, by.images))
}

pub proof fn is_its_own_conjugate(degree: Int, moves: [List<Int>], element: [Int]) {
  require permutes(degree, element)
  claim are_conjugate(degree, moves, element, element)

  identity_is_reachable(degree, moves)
  conjugate_by(degree, moves, element, AnyElement { images: unmoved(degree) })
  conjugating_by_nothing(degree, element)
}

pub proof fn one_more_conjugation(degree: Int, moves: [List<Int>], a: [Int], b: [Int], by: [Int]) {
  require all_permute(degree, moves), permutes(degree, a)
  require are_conjugate(degree, moves, a, b), is_reachable(degree, moves, by)
  claim are_conjugate(degree, moves, a, conjugated(b, by))

  prove every first: AnyElement {
    if is_reachable(degree, moves, first.images) and conjugated(a, first.images) == b {
      are_conjugate(degree, moves, a, conjugated(b, by))
    }
  } by {
    reachable_permutes(degree, moves, first.images)
    product_is_reachable(degree, moves, first.images, by)
    conjugating_twice(degree, a, first.images, by)
  }
}

pub proof fn conjugacy_goes_back(degree: Int, moves: [List<Int>], a: [Int], b: [Int]) {
  require all_permute(degree, moves), permutes(degree, a), are_conjugate(degree, moves, a, b)
  claim are_conjugate(degree, moves, b, a)

  prove every first: AnyElement {
    if is_reachable(degree, moves, first.images) and conjugated(a, first.images) == b {
      are_conjugate(degree, moves, b, a)
    }
  } by {
    by = first.images
    reachable_permutes(degree, moves, by)
    has_an_inverse(degree, by)
    inverse_is_reachable(degree, moves, by, inverse_of(by))
    conjugating_twice(degree, a, by, inverse_of(by))
    conjugating_by_nothing(degree, a)
  }
}

pub spec fn is_central(generators: [List<Int>], element: [Int]) -> Bool {
  every other in generators { composed(element, other) == composed(other, element) }
}

pub proof fn central_changes_nothing(degree: Int, moves: [List<Int>], element: [Int], by: [Int]) {
  require all_permute(degree, moves), permutes(degree, by)
  require is_central(moves, by), is_reachable(degree, moves, element)
  claim conjugated(element, by) == element

  prove every recipe: AnyRecipe {
    if makes(degree, moves, recipe.moves, element) { conjugated(element, by) == element }
  } by {
    recipe_permutes(degree, moves, recipe.moves)
    commutes_with_a_recipe(degree, moves, recipe.moves, by)
    renaming_conjugates(degree, element, by, element)
  }
}

proof fn commutes_with_a_recipe(degree: Int, moves: [List<Int>], recipe: [Int], by: [Int]) {
  spec made = made_by(degree, moves, recipe)

  require all_permute(degree, moves), permutes(degree, by)
  require is_central(moves, by), is_recipe(moves.size, recipe)

  claim composed(by, made) == composed(made, by)

  identity_changes_nothing(degree, by)
  if recipe.last() is some(last) {
    most = recipe[..recipe.size - 1]
    commutes_with_a_recipe(degree, moves, most, by)
    recipe_permutes(degree, moves, most)
    regroup(degree, by, made_by(degree, moves, most), moves[last])
    regroup(degree, made_by(degree, moves, most), by, moves[last])
    regroup(degree, made_by(degree, moves, most), moves[last], by)
  }
}

// The chosen elements are in the group, and conjugating by them again and again gives all of an
// element's conjugates.
pub spec fn give_all_conjugates(degree: Int, moves: [List<Int>], chosen: [List<Int>]) -> Bool {
  opaque

  claim if result {
    every by in chosen { is_reachable(degree, moves, by) }
  }

  (every by in chosen { is_reachable(degree, moves, by) }) and every element: AnyElement {
    every by: AnyElement { can_give(degree, moves, chosen, element.images, by.images) }
  }
}

spec fn can_give(
  degree: Int,
  moves: [List<Int>],
  chosen: [List<Int>],
  element: [Int],
  by: [Int],
) -> Bool {
  if is_reachable(degree, moves, element) and is_reachable(degree, moves, by) {
    are_conjugate(degree, chosen, element, conjugated(element, by))
  }
}

pub proof fn chosen_give_a_conjugate(
  degree: Int,
  moves: [List<Int>],
  chosen: [List<Int>],
  a: [Int],
  b: [Int],
) {
  require give_all_conjugates(degree, moves, chosen)
  require is_reachable(degree, moves, a), are_conjugate(degree, moves, a, b)
  claim any recipe: AnyRecipe {
    is_recipe(chosen.size, recipe.moves)
      and conjugated(a, made_by(degree, chosen, recipe.moves)) == b
  }
}

// Each of the two lists makes what's in the other.
pub spec fn generate_alike(degree: Int, a: [List<Int>], b: [List<Int>]) -> Bool {
  (every element in a { is_reachable(degree, b, element) })
    and every element in b { is_reachable(degree, a, element) }
}

pub proof fn central_ones_are_not_needed(
  degree: Int,
  moves: [List<Int>],
  generators: [List<Int>],
  chosen: [List<Int>],
) {
  require degree >= 0, all_permute(degree, moves), all_permute(degree, generators)
  require generate_alike(degree, moves, generators), every by in chosen { generators.has(by) }
  require every by in generators { chosen.has(by) or is_central(generators, by) }
  claim give_all_conjugates(degree, moves, chosen)

  prove every first: AnyElement {
    every second: AnyElement { can_give(degree, moves, chosen, first.images, second.images) }
  } by {
    (element, by) = (first.images, second.images)
    if is_reachable(degree, moves, element) and is_reachable(degree, moves, by) {
      reachable_through(degree, generators, moves, element)
      prove every recipe: AnyRecipe {
        if makes(degree, generators, recipe.moves, by) {
          are_conjugate(degree, chosen, element, conjugated(element, by))
        }
      } by {
        skipping_central_ones(degree, generators, chosen, element, recipe.moves)
      }
    }
  }
}

proof fn skipping_central_ones(
  degree: Int,
  generators: [List<Int>],
  chosen: [List<Int>],
  element: [Int],
  recipe: [Int],
) {
  require degree >= 0, all_permute(degree, generators), all_permute(degree, chosen)
  require every by in generators { chosen.has(by) or is_central(generators, by) }
  require is_reachable(degree, generators, element), is_recipe(generators.size, recipe)
  claim are_conjugate(
    degree,
    chosen,
    element,
    conjugated(element, made_by(degree, generators, recipe)),
  )

  reachable_permutes(degree, generators, element)
  if recipe.last() is some(last) {
    most = recipe[..recipe.size - 1]
    (start, by) = (made_by(degree, generators, most), generators[last])
    skipping_central_ones(degree, generators, chosen, element, most)
    conjugating_twice(degree, element, start, by)
    if chosen.find(by) is some(at) {
      move_is_reachable(degree, chosen, at)
      one_more_conjugation(degree, chosen, element, conjugated(element, start), by)
    } else {
      conjugate_is_reachable(degree, generators, element, start)
      central_changes_nothing(degree, generators, conjugated(element, start), by)
    }
  } else {
    conjugating_by_nothing(degree, element)
  }
}
