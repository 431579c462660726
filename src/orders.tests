import random
import ./fixtures { Width, finished_search, pack }
import ./model
import ./search { run_trying_at }

fn nat(number: Int) -> Nat { Nat.from_u64(u64(number)) }

type SmallDegree = Int where 0 <= it <= 30

test "both ways to find an order agree with repeating the element" (
  degree: SmallDegree,
  seed: u32,
) {
  var rng = random.new(seed)
  element = model.shuffled(degree, edit rng)
  expected = nat(model.repetitions_to_undo(element))
  expect order_of(Layout(degree), pack(element)) == expected
  expect census_of(element) == [OrderCount { order: expected, count: 3 }]
}

fn census_of(element: [Int]) -> List<OrderCount> {
  layout = Layout(element.size)
  census(layout, [pack(element)], 1, (edit part, _) => {
    part.add(2, point => element[point])
    part.add_lanes(1, layout.to_lanes(pack(element)))
  })
}

test "vectors measure a cycle of every length, at each of their widths" {
  degree = each(16, 17, 32, 33, 64)
  var rng = random.new(1)
  for length in 1..=degree {
    cycles =
      model.product(model.rotation(degree, 0, length), model.rotation(degree, length, degree))
    renaming = model.shuffled(degree, edit rng)
    element = model.product(model.product(model.inverse(renaming), cycles), renaming)
    order = nat(model.repetitions_to_undo(element))
    expect census_of(element) == [OrderCount { order, count: 3 }]
  }
}

test "the census agrees with the model" (width: Width, seed: u32) {
  var rng = random.new(seed), expected = Map<Int, Int>()
  moves = model.small_generators(width.degree, edit rng)
  for element, _ in model.distances(width.degree, moves) {
    expected.increment(model.repetitions_to_undo(element))
  }

  expect finished_search(width.degree, moves, 120).census()
    == expected.entry_list()
      .sorted_by(entry => entry.key)
      .map(entry => OrderCount { order: nat(entry.key), count: entry.value })
}

test "one cycle through all of 64 or 65 points" {
  (degree, generators) = each((64, 32), (65, 48))
  counts = finished_search(degree, [model.rotation(degree, 0, degree)], 100).census()
  expect counts.last() == OrderCount { order: nat(degree), count: generators }
}

test "an order that needs more than 64 bits" {
  lengths = [2, 3, 5, 7, 11, 13, 17, 19, 23, 29, 31, 37, 41, 43, 47, 53, 12]
  degree = lengths.sum()
  var element = model.identity(degree), start = 0
  for length in lengths {
    element = model.product(element, model.rotation(degree, start, start + length))
    start += length
  }

  expect order_of(Layout(degree), pack(element)).decimal() == "65178316954380089460"
}

// Each set of points has a polygon's two reflections, which only make a long cycle together.
fn reflections(sides: [Int]) -> List<model.Images> {
  List.filled_by(2, shift => {
    var images = List<Int>()
    for count in sides {
      first = images.size
      for corner in 0..count { images.push(first + (count + shift - corner) % count) }
    }

    images
  })
}

fn check_census(moves: [model.Images]) {
  degree = moves[0].size
  elements = model.distances(degree, moves).keys()
  var search = fixtures.new_search(degree, moves, 100_000, :full)
  run_trying_at(edit search, each(1, 100_000))  // The first size lets it move to a ranked table.
  expect search.census() == fixtures.plain_census(elements)
}

test "the symmetries of a polygon, whose moves have only short cycles" {
  check_census(reflections([each(3..70)]))
}

test "the longest cycle may be in any orbit, and need any of the moves" {
  sides: List<List<Int>> = [[33, 3], [3, 33], [4, 36, 6], [32, 32], [31, 33], [62, 2], [16, 48]]
  var moves = reflections(sides[each(0..sides.size)])
  at = each(0..3)
  for _ in 0..20 { moves.insert(at, model.identity(moves[0].size)) }
  check_census(moves)
}

type AnyDegree = Int where 0 <= it <= 80

test "no product has a cycle that's longer than the largest orbit" (degree: AnyDegree, seed: u32) {
  var rng = random.new(seed)

  // The moves share out the links of a path through some of the points, so that it takes them all
  // to get along it.
  path = copy model.shuffled(degree, edit rng).first_items(rng.below(degree + 1))
  var moves = List.filled(rng.below(20) + 1, model.identity(degree))
  for at in 1..path.size { moves[rng.below(moves.size)].swap(path[at - 1], path[at]) }

  expect largest_orbit(Layout(degree), moves.map(move => pack(move)))
    == max(path.size, min(degree, 1))
}

fn with_cycles(lengths: [Int]) -> model.Images {
  var images = List<Int>()
  for length in lengths {
    first = images.size
    for step in 1..=length { images.push(first + step % length) }
  }

  images
}

// Repeating an element puts a cycle's points back just when its length divides the count. So the
// fewest repetitions have each prime as many times as some length does.
fn fewest_repetitions(lengths: [Int]) -> Nat {
  var rests = copy lengths, product = nat(1)
  for factor in 2..=(lengths.max() else 1) {
    while rests.any(rest => rest % factor == 0) {
      product = product.mul(nat(factor))
      rests = rests.map(rest => if rest % factor == 0 { rest / factor } else { rest })
    }
  }

  product
}

fn tally(orders: [Nat]) -> List<OrderCount> {
  orders
    .sorted_by(order => (order.decimal().size, order.decimal()))
    .chunks_by(order => order.decimal())
    .map(run => OrderCount { order: run[0], count: run.size })
}

test "an order that overflows 64 bits again and again" (seed: u32) {
  var rng = random.new(seed)
  longest = [6, 60, 150, 400][rng.below(4)]
  lengths = List.filled_by(rng.below(120), _ => rng.below(longest) + 1)
  element = with_cycles(lengths)
  expect order_of(Layout(element.size), pack(element)) == fewest_repetitions(lengths)
}

const primes: List<Int> = [
  2, 3, 5, 7, 11, 13, 17, 19, 23, 29, 31, 37, 41, 43, 47, 53, 59, 61, 67, 71, 73, 79, 83, 89, 97,
  101,
]

test "a cycle of each prime length up to 101, and the first powers of that" {
  element = with_cycles(primes)
  expect order_of(Layout(element.size), pack(element)).decimal()
    == "232862364358497360900063316880507363070"

  // A power undoes just the cycles whose lengths divide it.
  search = finished_search(element.size, [element], 300)
  orders = List.filled_by(search.size, power => {
    fewest_repetitions(primes.filter(prime => power % prime != 0))
  })

  expect search.census() == tally(orders)
}

test "more sets of lengths than the cache holds" {
  var rng = random.new(1)
  degree = each(32, 64, 65)
  drawn = List.filled_by(2 << recent_log, _ => {
    var lengths = List<Int>()
    while lengths.sum() < degree { lengths.push(rng.below(degree - lengths.sum()) + 1) }
    lengths
  })

  counts = census(Layout(degree), [pack(with_cycles([degree]))], 2, (edit part, job) => {
    for at in job..drawn.size by 2 {
      element = with_cycles(drawn[at])
      part.add(1, point => element[point])
    }
  })

  expect counts == tally(drawn.map(lengths => fewest_repetitions(lengths)))
}

test "a cycle may be longer than 16 bits can count" {
  element = with_cycles([3, 65_537, 2])
  expect order_of(Layout(element.size), pack(element)) == nat(6 * 65_537)
  expect finished_search(element.size, [element], 2).census() == tally([nat(1), nat(6 * 65_537)])
}

test "memory is only set aside for the orders of a group that's too large to finish" (seed: u32) {
  var rng = random.new(seed)
  small = model.small_generators(300, edit rng).map(move => pack(move))
  expect census_price(Layout(300), small, 120) == 0
  huge = List.filled_by(2, _ => pack(model.shuffled(300, edit rng)))
  expect census_price(Layout(300), huge, 1 << 32) == bytes_per_order
}
