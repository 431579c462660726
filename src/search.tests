import random
import ./fixtures { Width, finished_search, pack, unpack }
import ./model { Images }
import ./plain { PlainSearch }
import ./recipes

fn check_against_model(degree: Size, moves: [Images], capacity: Capacity) {
  layout = Layout(degree)
  var unseen = model.distances(degree, moves)
  group_size = unseen.size
  var search = Search(layout, moves.map(move => pack(move)), capacity)
  var found = List<Images>()
  search.run_and_visit((depth, row) => {
    expect unseen.swap_remove(unpack(layout, row)) == depth
    found.push(unpack(layout, row))
  })

  expect search.size == min(group_size, capacity)
  expect unseen.size == group_size - search.size
  expect unseen.all((_, distance) => distance >= search.depth)
  expect search.progress == if group_size <= capacity { :complete } else { :out_of_memory }

  expected = PlainSearch(degree, moves, capacity)
  expect found == expected.elements
  expect search.key_points().map(point => Int(point)) == expected.key_points
}

test "each element is found once, at the model's depth" (width: Width, seed: u32, extra: u8) {
  var rng = random.new(seed)
  check_against_model(width.degree, model.small_generators(width.degree, edit rng), Int(extra) + 1)
}

test "the search is complete exactly when the group fits" {
  check_against_model(4, [model.rotation(4, 0, 2), model.rotation(4, 0, 4)], each(1..26))
}

test "rows with 32-bit fields" {
  degree = 65_540
  moves = [model.rotation(degree, 65_535, 65_537), model.rotation(degree, 65_535, 65_538)]
  check_against_model(degree, moves, 100)
}

test "swaps of neighbors make all 7! orders, and take 21 moves to reverse one" {
  search = finished_search(7, List.filled_by(6, at => model.rotation(7, at, at + 2)), 10_000)
  expect search.size == 5040 and search.depth == 21
}

// Rows this wide fill a round with few products, and keys gain points in the middle of rounds.
test "levels that take several rounds" {
  degree = 1000
  check_against_model(
    degree,
    List.filled_by(8, at => model.rotation(degree, 99 * at, 99 * at + 2)),
    each(200, 256),
  )
}

test "a search that moves to a ranked table gives the plain one's answers" {
  moves = [model.rotation(8, 0, 3), model.rotation(8, 1, 8)]
  rows = moves.map(move => pack(move))
  capacity = each(12_345, 20_160)
  search = finished_search(8, moves, capacity)
  expected = PlainSearch(8, moves, capacity)
  expect search.current is :ranked(_)
  expect search.size == capacity and search.depth == expected.depths.last()
  expect (search.progress is :complete) == expected.is_complete
  expect search.key_points().map(point => Int(point)) == expected.key_points
  expect search.census() == fixtures.plain_census(expected.elements)

  var rng = random.new(1)
  for _ in 0..40 {
    target = model.shuffled(8, edit rng)
    answer = recipes.answer(search, rows, pack(target))
    if expected.recipe(moves, target) is some(recipe) {
      expect answer == :reached(recipe.map(move => Size(move)))
    } else {
      expect answer == if expected.is_complete { :unreachable } else { :undecided }
    }
  }
}
