// Permutations of up to 64 points, with a byte for each. One fits in a vector, where a product is a
// single shuffle. The points beyond its degree stay put.

pub const max_degree = 64

pub type Lanes = [u8; max_degree]

pub inline fn identity<n>() -> [u8; n] {
  var points = [u8(0); n]
  for point in 0..n { points[point] = u8(point) }
  points
}

// Returns none if the permutation has too many points.
pub fn of(images: [u16]) -> Lanes? {
  if images.size > max_degree { return none }
  var permutation = identity<64>()
  for point, image in images { permutation[point] = u8(image) }
  permutation
}

// Looks each of the points up in `values`. For two permutations, that's their product.
pub inline fn look_up<n>(points: [u8; n], values: [u8; n]) -> [u8; n] {
  var found = [u8(0); n]
  for at in 0..n { found[at] = values[Int(points[at]) & (n - 1)] }
  found
}

// Returns one less than each cycle's length at the cycle's smallest point, and 0 at the others.
// The permutation moves only the first n points, and no cycle is longer than 2^rounds.
//
// Each point looks twice as far ahead in each round: first for its cycle's smallest point, and then
// for how many steps away that is.
pub inline fn cycle_lengths<n, rounds>(permutation: Lanes) -> [u8; n] {
  points = identity<n>()
  var step = [u8(0); n]
  for at in 0..n { step[at] = permutation[at] }
  var leaps = [step; rounds]
  for round in 1..rounds { leaps[round] = look_up(leaps[round - 1], leaps[round - 1]) }

  var smallest = [u8(0); n]
  for at in 0..n { smallest[at] = min(points[at], step[at]) }
  for round in 1..rounds {
    ahead = look_up(leaps[round], smallest)
    for at in 0..n { smallest[at] = min(smallest[at], ahead[at]) }
  }

  // These start at no more than 64 and only fall, so the sums never wrap.
  var between = [u8(0); n]
  for at in 0..n {
    between[at] = if leaps[1][at] == smallest[at] { 1 } else { max_degree }
  }

  for at in 0..n {
    between[at] = if step[at] == smallest[at] { 0 } else { between[at] }
  }

  for round in 1..rounds {
    ahead = look_up(leaps[round], between)
    for at in 0..n { between[at] = min(between[at], ahead[at] +% u8(1 << round)) }
  }

  for at in 0..n {
    between[at] = if points[at] == smallest[at] { between[at] } else { 0 }
  }

  between
}
