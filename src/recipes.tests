import random
import ./fixtures { Width, finished_search, pack }
import ./model
import ./plain { PlainSearch }

test "each recipe makes its target in the fewest moves" (width: Width, seed: u32, extra: u8) {
  var rng = random.new(seed)
  moves = model.small_generators(width.degree, edit rng)
  search = finished_search(width.degree, moves, Int(extra) + 1)
  expected = PlainSearch(width.degree, moves, Int(extra) + 1)
  var reached = 0
  for target, distance in model.distances(width.degree, moves) {
    outcome = answer(search, pack(target))
    expect outcome is not :unreachable
    :reached(recipe) = outcome else continue
    var made = model.identity(width.degree)
    for move in recipe { made = model.product(made, moves[move]) }
    expect made == target and recipe.size == distance
    expect recipe.map(move => Int(move)) == expected.recipe(moves, target)
    reached += 1
  }

  expect reached == search.size
}

test "a target outside the group is unreachable only if the whole group fit" {
  turn = model.rotation(3, 0, 3)
  outsiders: List<Row?> = [pack(model.rotation(3, 0, 2)), none]
  for outsider in outsiders {
    expect answer(finished_search(3, [turn], 3), outsider) == :unreachable
    expect answer(finished_search(3, [turn], 2), outsider) == :undecided
  }
}
