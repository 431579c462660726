// What the claims mean by a permutation, a recipe and "reachable". None of this is compiled.
//
// A permutation is a list, whose item p is where point p goes.
part proofs/conjugacy, proofs/groups, proofs/powers

pub spec fn unmoved(degree: Int) -> [Int] {
  claim result.size == max(degree, 0)
  claim every point in 0..degree { result[point] == point }

  range_list(0, degree)
}

// The permutation that does one and then the other.
pub spec fn composed(first: [Int], second: [Int]) -> [Int] {
  opaque

  claim result.size == first.size
  claim every point in 0..first.size { result[point] == (second.get(first[point]) else 0) }

  first.map(point => second.get(point) else 0)
}

pub spec fn stays_within(degree: Int, images: [Int]) -> Bool {
  images.size == degree and every point in 0..degree { 0 <= images[point] < degree }
}

pub spec fn permutes(degree: Int, images: [Int]) -> Bool {
  stays_within(degree, images) and every a in 0..degree {
    every b in 0..degree { a == b or images[a] != images[b] }
  }
}

pub spec fn all_permute(degree: Int, moves: [List<Int>]) -> Bool {
  every move in moves { permutes(degree, move) }
}

pub spec fn are_inverses(degree: Int, a: [Int], b: [Int]) -> Bool {
  permutes(degree, a)
    and permutes(degree, b)
    and composed(a, b) == unmoved(degree)
    and composed(b, a) == unmoved(degree)
}

spec fn repeated(element: [Int], times: Int) -> [Int] {
  claim result.size == element.size
  claim if permutes(element.size, element) { permutes(element.size, result) }
  claim every point in 0..element.size { element[point] != point or result[point] == point }

  if times <= 0 { unmoved(element.size) } else { composed(repeated(element, times - 1), element) }
}

// A negative power repeats the inverse.
pub spec fn raised(element: [Int], exponent: Int) -> [Int] {
  opaque

  claim result.size == element.size

  if exponent >= 0 { repeated(element, exponent) } else { repeated(inverse_of(element), -exponent) }
}

// A recipe lists indexes into the moves.
pub spec fn is_recipe(move_count: Int, recipe: [Int]) -> Bool {
  every move in recipe { 0 <= move < move_count }
}

pub spec fn made_by(degree: Int, moves: [List<Int>], recipe: [Int]) -> [Int] {
  claim result.size == max(degree, 0)

  last = recipe.last() else return unmoved(degree)
  composed(made_by(degree, moves, recipe[..recipe.size - 1]), moves.get(last) else [])
}

// This lets `any` and `every` range over recipes of any length.
pub spec data AnyRecipe { moves: List<Int> }

pub spec fn makes(degree: Int, moves: [List<Int>], recipe: [Int], element: [Int]) -> Bool {
  is_recipe(moves.size, recipe) and made_by(degree, moves, recipe) == element
}

pub spec fn is_reachable(degree: Int, moves: [List<Int>], element: [Int]) -> Bool {
  opaque

  any recipe: AnyRecipe { makes(degree, moves, recipe.moves, element) }
}

// Some recipe makes the element in at most that many moves.
pub spec fn is_within(degree: Int, moves: [List<Int>], element: [Int], distance: Int) -> Bool {
  opaque

  any recipe: AnyRecipe {
    makes(degree, moves, recipe.moves, element) and recipe.moves.size <= distance
  }
}

// The recipe makes the element, and no shorter one does.
pub spec fn is_shortest(degree: Int, moves: [List<Int>], recipe: [Int], element: [Int]) -> Bool {
  makes(degree, moves, recipe, element) and every other: AnyRecipe {
    if makes(degree, moves, other.moves, element) { other.moves.size >= recipe.size }
  }
}

// Undoes `by`, does the element, and then does `by`.
pub spec fn conjugated(element: [Int], by: [Int]) -> [Int] {
  opaque

  claim result.size == by.size

  composed(composed(inverse_of(by), element), by)
}

// This lets `any` and `every` range over permutations of any degree.
pub spec data AnyElement { images: List<Int> }

// Some element of the group conjugates a into b.
pub spec fn are_conjugate(degree: Int, moves: [List<Int>], a: [Int], b: [Int]) -> Bool {
  opaque

  any by: AnyElement {
    is_reachable(degree, moves, by.images) and conjugated(a, by.images) == b
  }
}

// Recipes are in order of length, and then as in a dictionary.
pub spec fn precedes(a: [Int], b: [Int]) -> Bool {
  claim if a.size < b.size { result }

  b_last = b.last() else return false
  a_last = a.last() else return true
  precedes(a[..a.size - 1], b[..b.size - 1])
    or (a[..a.size - 1] == b[..b.size - 1] and a_last < b_last)
}

pub spec fn is_made_before(degree: Int, moves: [List<Int>], element: [Int], recipe: [Int]) -> Bool {
  opaque

  any earlier: AnyRecipe {
    makes(degree, moves, earlier.moves, element) and precedes(earlier.moves, recipe)
  }
}

// An earlier recipe makes the same permutation.
pub spec fn is_repeat(degree: Int, moves: [List<Int>], recipe: [Int]) -> Bool {
  is_made_before(degree, moves, made_by(degree, moves, recipe), recipe)
}
