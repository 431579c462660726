import random
import ./fixtures { Width, finished_search, pack }
import ./model

fn nat(number: Int) -> Nat { Nat.from_u64(u64(number)) }

type SmallDegree = Int where 0 <= it <= 30

test "both ways to find an order agree with repeating the element" (
  degree: SmallDegree,
  seed: u32,
) {
  var rng = random.new(seed)
  element = model.shuffled(degree, edit rng)
  expected = nat(model.repetitions_to_undo(element))
  expect order_of(Layout(degree), pack(element)) == expected
  expect census_of(element) == [OrderCount { order: expected, count: 3 }]
}

fn census_of(element: [Int]) -> List<OrderCount> {
  layout = Layout(element.size)
  census(layout, [pack(element)], 1, (edit part, _) => {
    part.add(2, point => element[point])
    part.add_lanes(1, layout.to_lanes(pack(element)))
  })
}

test "vectors measure a cycle of every length, at each of their widths" {
  degree = each(16, 17, 32, 33, 64)
  var rng = random.new(1)
  for length in 1..=degree {
    cycles =
      model.product(model.rotation(degree, 0, length), model.rotation(degree, length, degree))
    renaming = model.shuffled(degree, edit rng)
    element = model.product(model.product(model.inverse(renaming), cycles), renaming)
    order = nat(model.repetitions_to_undo(element))
    expect census_of(element) == [OrderCount { order, count: 3 }]
  }
}

test "the census agrees with the model" (width: Width, seed: u32) {
  var rng = random.new(seed), expected = Map<Int, Int>()
  moves = model.small_generators(width.degree, edit rng)
  for element, _ in model.distances(width.degree, moves) {
    expected.increment(model.repetitions_to_undo(element))
  }

  expect finished_search(width.degree, moves, 120).census()
    == expected.entry_list()
      .sorted_by(entry => entry.key)
      .map(entry => OrderCount { order: nat(entry.key), count: entry.value })
}

test "one cycle through all of 64 or 65 points" {
  (degree, generators) = each((64, 32), (65, 48))
  counts = finished_search(degree, [model.rotation(degree, 0, degree)], 100).census()
  expect counts.last() == OrderCount { order: nat(degree), count: generators }
}

test "an order that needs more than 64 bits" {
  lengths = [2, 3, 5, 7, 11, 13, 17, 19, 23, 29, 31, 37, 41, 43, 47, 53, 12]
  degree = lengths.sum()
  var element = model.identity(degree), start = 0
  for length in lengths {
    element = model.product(element, model.rotation(degree, start, start + length))
    start += length
  }

  expect order_of(Layout(degree), pack(element)).decimal() == "65178316954380089460"
}
