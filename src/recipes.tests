import random
import ./fixtures { Width, finished_search, pack }
import ./model
import ./plain { PlainSearch }

test "each recipe makes its target in the fewest moves" (width: Width, seed: u32, extra: u8) {
  var rng = random.new(seed)
  moves = model.small_generators(width.degree, edit rng)
  search = finished_search(width.degree, moves, Int(extra) + 1)
  expected = PlainSearch(width.degree, moves, Int(extra) + 1)
  var reached = 0
  for target, distance in model.distances(width.degree, moves) {
    outcome = answer(search, pack(target))
    expect outcome is not :unreachable
    :reached(recipe) = outcome else continue
    expect model.follow(width.degree, moves, recipe) == target and recipe.size == distance
    expect recipe.map(move => Int(move)) == expected.recipe(moves, target)
    reached += 1
  }

  expect reached == search.size
}

test "a target outside the group is unreachable only if the whole group fit" {
  turn = model.rotation(3, 0, 3)
  outsiders: List<Row?> = [pack(model.rotation(3, 0, 2)), none]
  for outsider in outsiders {
    expect answer(finished_search(3, [turn], 3), outsider) == :unreachable
    expect answer(finished_search(3, [turn], 2), outsider) == :undecided
  }
}

test "a cookbook gives the same recipes in a deep group, whichever it has kept" (seed: u32) {
  var rng = random.new(seed)
  turn = model.product(model.rotation(23, 0, 11), model.rotation(23, 11, 23))
  flip = List.filled_by(23, point => if point < 11 { 10 - point } else { 33 - point })
  choices: List<List<model.Images>> = [
    [turn],
    [turn, model.inverse(turn)],
    [turn, flip],
    [flip, model.product(turn, flip)],
  ]
  moves = choices[rng.below(choices.size)]
  search = finished_search(23, moves, 1000)
  var cookbook = Cookbook(search), targets = model.distances(23, moves).keys()
  rng.shuffle(edit targets)
  for target in targets[..60] + targets[..5] {
    runs = cookbook.runs_for(pack(target))
    expect answer(search, pack(target))
      == :reached(runs.flat_map(run => List.filled(run.times, Size(run.move))))
    expect runs.chunks_by(run => run.move).size == runs.size
  }

  expect not cookbook.kept.is_empty()
}
