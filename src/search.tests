import random
import ./fixtures { Width, finished_search, new_search, pack, unpack }
import ./limits { Capacity, Pricing }
import ./model { Images }
import ./plain { PlainSearch }
import ./recipes

// Runs a search that first tries to change tables at the given size, and not at the usual one.
pub fn run_trying_at(edit search: Search, size: Size) {
  search.next_try = size
  search.run()
}

fn check_against_model(degree: Size, moves: [Images], capacity: Capacity) {
  layout = Layout(degree)
  var unseen = model.distances(degree, moves)
  group_size = unseen.size
  var search = new_search(degree, moves, capacity, :full)
  var found = List<Images>()
  search.run_and_visit((depth, row) => {
    expect unseen.swap_remove(unpack(layout, row)) == depth
    found.push(unpack(layout, row))
  })

  expect search.size == min(group_size, capacity)
  expect unseen.size == group_size - search.size
  expect unseen.all((_, distance) => distance >= search.depth)
  expect search.progress == if group_size <= capacity { :complete } else { :out_of_memory }

  expected = PlainSearch(degree, moves, capacity)
  expect found == expected.elements
  expect search.key_points().map(point => Int(point)) == expected.key_points
}

test "each element is found once, at the model's depth" (width: Width, seed: u32, extra: u8) {
  var rng = random.new(seed)
  check_against_model(width.degree, model.small_generators(width.degree, edit rng), Int(extra) + 1)
}

test "the search is complete exactly when the group fits" {
  check_against_model(4, [model.rotation(4, 0, 2), model.rotation(4, 0, 4)], each(1..26))
}

test "rows with 32-bit fields" {
  degree = 65_540
  moves = [model.rotation(degree, 65_535, 65_537), model.rotation(degree, 65_535, 65_538)]
  check_against_model(degree, moves, 100)
}

test "swaps of neighbors make all 7! orders, and take 21 moves to reverse one" {
  search = finished_search(7, List.filled_by(6, at => model.rotation(7, at, at + 2)), 10_000)
  expect search.size == 5040 and search.depth == 21
}

// Rows this wide fill a round with few products, and keys gain points in the middle of rounds.
test "levels that take several rounds" {
  degree = 1000
  check_against_model(
    degree,
    List.filled_by(8, at => model.rotation(degree, 99 * at, 99 * at + 2)),
    each(200, 256),
  )
}

// Compares all that a report says, and returns the search.
fn check_against_plain(
  degree: Size,
  moves: [Images],
  capacity: Capacity,
  pricing: Pricing,
  first_try: Size,
  edit rng: random.Rng,
) -> Search {
  var search = new_search(degree, moves, capacity, pricing)
  run_trying_at(edit search, first_try)
  expected =
    PlainSearch(degree, moves, if pricing is :full { capacity } else { max(search.size, capacity) })
  expect search.size == expected.elements.size and search.depth == expected.depths.last()

  // Past its capacity, a hash table may have found every element, but have no rows to tell that by.
  may_not_know = search.size > capacity and search.current is :hashed(_)
  is_complete = search.progress is :complete
  expect is_complete == expected.is_complete or (may_not_know and expected.is_complete)
  expect search.key_points().map(point => Int(point)) == expected.key_points
  expect search.census() == fixtures.plain_census(expected.elements)

  // The last element's products are the likeliest to be just past the limit.
  last = expected.elements[search.size - 1]
  var targets = moves.map(move => model.product(last, move)) + [last]
  for _ in 0..40 { targets.push(model.shuffled(degree, edit rng)) }
  for _ in 0..10 {
    element = expected.elements[rng.below(search.size)]
    targets.extend([element, model.product(element, model.rotation(degree, degree - 2, degree))])
  }

  for target in targets {
    answer = recipes.answer(search, pack(target))
    if expected.recipe(moves, target) is some(recipe) {
      expect answer == :reached(recipe.map(move => Size(move)))
    } else {
      expect answer == if is_complete { :unreachable } else { :undecided }
    }
  }

  search
}

test "a search that moves to a ranked table gives the plain one's answers" {
  var rng = random.new(1)
  moves = [model.rotation(8, 0, 3), model.rotation(8, 1, 8)]
  search = check_against_plain(8, moves, each(12_345, 20_160), each(Pricing.all), 4096, edit rng)
  expect search.current is :ranked(_)
}

test "a ranked table finishes a group that's far beyond the full price" {
  var rng = random.new(1)
  moves = [model.rotation(70, 0, 2), model.rotation(70, 0, 8)]
  expect check_against_plain(70, moves, 5000, :real, 4096, edit rng).size == 40_320
}

test "a hash table goes past its capacity while few elements have rows" {
  var rng = random.new(1)
  moves = List.filled_by(each(5, 17), _ => model.shuffled(8, edit rng) + model.identity(200)[8..])
  capacity = each(200, 1000)
  search = check_against_plain(200, moves, capacity, :real, 50_000, edit rng)
  expect search.size > capacity and search.progress is :out_of_memory
}

test "the key may only settle after the capacity is passed" {
  var rng = random.new(1)
  moves = List.filled_by(30, _ => model.shuffled(7, edit rng) + model.identity(2000)[7..])
  expect finished_search(2000, moves, 60).key_points().size < 6
  search = check_against_plain(2000, moves, 60, :real, 1, edit rng)
  expect search.key_points().size == 6
}

// The moves that repeat another add nothing, but their sheets take memory.
test "a ranked table that stops short of the capacity gives way to the hash table" {
  set_time_limit(120s)
  var rng = random.new(1)
  moves =
    List.filled_by(9, _ => model.shuffled(9, edit rng)).flat_map(move => List.filled(10, move))
  (capacity, gives_way) = each((64_000, true), (75_000, false))
  search = check_against_plain(9, moves, capacity, :real, 500, edit rng)
  expect search.next_try is none and search.progress is :out_of_memory
  expect (search.current is :hashed(_)) == gives_way
}

fn check_larger_group(seed: u32, pricing: Pricing) -> Bool {
  var rng = random.new(seed)
  degree = [10, 16, 19, 70][rng.below(4)]
  moves = model.larger_generators(degree, edit rng)
  capacity = if rng.below(2) == 0 { 40_320 } else { rng.below(15_000) + 1 }
  first_try = [1, 300, 4096, 50_000][rng.below(4)]
  search = check_against_plain(degree, moves, capacity, pricing, first_try, edit rng)
  search.current is :ranked(_)
}

test "a larger group gets the plain answers, whenever it changes tables" (
  seed: u32,
  pricing: Pricing,
) {
  set_time_limit(120s)
  _ = check_larger_group(seed, pricing)
}

test "the larger groups end up in both tables" {
  set_time_limit(120s)
  pricing = each(Pricing.all)
  moved = List.filled_by(12, seed => check_larger_group(u32(seed), pricing))
  expect moved.has(true) and moved.has(false)
}

test "the last key point may go to more places than a usual block has members" {
  set_time_limit(120s)
  long = blocks.usual_members + 1
  moves = [model.rotation(long + 9, 0, 9), model.rotation(long + 9, 9, long + 9)]
  var search = new_search(long + 9, moves, 20_000, :real)
  search.run()
  :ranked(marked) = search.current else panic("it stayed in the hash table")
  expect marked.blocks.size == long and search.size == 9 * long and search.depth == long + 7
}

test "any count of moves up to 1,000 gets the plain answers from a ranked table" (seed: u32) {
  set_time_limit(120s)
  var rng = random.new(seed)
  moves = [model.rotation(5, 0, 2), model.rotation(5, 0, 5)]
    + List.filled_by(rng.below(999), _ => model.shuffled(5, edit rng))
  expect check_against_plain(5, moves, 50_000, :real, 1, edit rng).current is :ranked(_)
}

test "a search that moves no point stays in the hash table, however early it tries to change" {
  var search = new_search(0, [[]], 10, each(Pricing.all))
  run_trying_at(edit search, 1)
  expect search.size == 1 and search.progress is :complete and search.current is :hashed(_)
}
