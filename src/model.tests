// Slow and obvious permutation groups, for the tests to compare with. This calls none of the
// program's code.
import random

// Item p is where point p goes.
pub type Images = List<Int>

pub fn identity(degree: Size) -> Images { List.filled_by(degree, point => point) }

pub fn product(first: [Int], second: [Int]) -> Images { first.map(point => second[point]) }

pub fn shuffled(degree: Size, edit rng: random.Rng) -> Images {
  var images = identity(degree)
  rng.shuffle(edit images)
  images
}
