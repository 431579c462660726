// Slow and obvious permutation groups, for the tests to compare with. This calls none of the
// program's code.
import random

// Item p is where point p goes.
pub type Images = List<Int>

pub fn identity(degree: Size) -> Images { List.filled_by(degree, point => point) }

pub fn product(first: [Int], second: [Int]) -> Images { first.map(point => second[point]) }

pub fn inverse(element: [Int]) -> Images {
  var sources = identity(element.size)
  for point, image in element { sources[image] = point }
  sources
}

// Returns what a recipe makes. Its items are indexes into the moves.
pub fn follow(degree: Size, moves: [Images], recipe: [Int]) -> Images {
  var made = identity(degree)
  for move in recipe { made = product(made, moves[move]) }
  made
}

// Squares its way up, so that it can check huge exponents.
pub fn raised(element: [Int], exponent: Int) -> Images {
  if exponent < 0 { return raised(inverse(element), -exponent) }
  if exponent == 0 { return identity(element.size) }
  half = raised(product(element, element), exponent / 2)
  if exponent % 2 == 0 { half } else { product(half, element) }
}

pub fn shuffled(degree: Size, edit rng: random.Rng) -> Images {
  var images = identity(degree)
  rng.shuffle(edit images)
  images
}

// Sends each point in start..end to the next, and the last of them back to the first.
pub fn rotation(degree: Size, start: Int, end: Int) -> Images {
  var images = identity(degree)
  for point in start..end {
    images[point] = if point + 1 == end { start } else { point + 1 }
  }

  images
}

// Returns up to three permutations that move the same few points, so that their group stays small
// whatever the degree.
pub fn small_generators(degree: Size, edit rng: random.Rng) -> List<Images> {
  points = copy shuffled(degree, edit rng).first_items(5)
  List.filled_by(rng.below(4), _ => {
    var images = identity(degree)
    for from, to in shuffled(points.size, edit rng) { images[points[from]] = points[to] }
    images
  })
}

// The lengths of the orbits of a larger group, which has at most 40,320 elements.
const orbit_lengths: List<List<Int>> = [
  [8],
  [7],
  [7, 3],
  [6, 4],
  [5, 5],
  [5, 4, 3],
  [4, 4, 4],
  [3, 3, 3, 3, 3, 2, 2],
]

// Returns up to 20 permutations that each shuffle some of the same few sets of points. Some move
// few points, so that a key is late to settle, and some do nothing or repeat another.
pub fn larger_generators(degree: Size, edit rng: random.Rng) -> List<Images> {
  fitting = orbit_lengths.filter(lengths => lengths.sum() <= degree)
  lengths = fitting[rng.below(fitting.size)]
  points = shuffled(degree, edit rng)
  var moves = List<Images>()
  for _ in 0..[2, 3, 4, 5, 9, 16, 17, 20][rng.below(8)] {
    var images = identity(degree), start = 0
    is_sparse = rng.below(3) == 0
    for length in lengths {
      count = if is_sparse { rng.below(3) } else { length }
      orbit = points[start + rng.below(length - count + 1)..][..count]
      for from, to in shuffled(count, edit rng) { images[orbit[from]] = orbit[to] }
      start += length
    }

    if moves.size > 2 and rng.below(8) == 0 { images = moves[rng.below(moves.size)] }
    moves.push(images)
  }

  moves
}

// Returns every product of the moves, with the fewest moves that make it.
pub fn distances(degree: Size, moves: [Images]) -> Map<Images, Int> {
  var fewest = Map.of_pairs([(identity(degree), 0)]), queue = Deque<(Images, Int)>()
  queue.push_back((identity(degree), 0))
  while queue.pop_front() is some((element, distance)) {
    for move in moves {
      next = product(element, move)
      if fewest.has(next) { continue }
      fewest[next] = distance + 1
      queue.push_back((next, distance + 1))
    }
  }

  fewest
}

pub fn repetitions_to_undo(element: [Int]) -> Int {
  start = identity(element.size)
  var power = copy element, count = 1
  while power != start {
    power = product(power, element)
    count += 1
  }

  count
}

// Undoes `by`, does the element, and then does `by`.
pub fn conjugated(element: [Int], by: [Int]) -> Images {
  product(product(inverse(by), element), by)
}

pub fn class_of(element: [Int], group: [Images]) -> Set<Images> {
  Set.of(group.map(by => conjugated(element, by)))
}
