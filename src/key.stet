// A permutation's key is where it sends a few chosen points. It's never gathered or stored, only
// hashed: each point has a code, and the codes of the key's images are folded together in order.
import ./rows { Degree, Layout, Row }

// 2^64 over the golden ratio.
const hash_factor: u64 = 0x9e37_79b9_7f4a_7c15

// `codes` has the code of where each move sends each point, by point and then by move. So the keys
// of an element's products are hashed side by side, and the products needn't be made.
pub type KeyPoints {
  pub readonly points: List<Degree> = [],
  layout: Layout,
  move_count: u32,
  codes: List<u64>,
}

pub const max_side_by_side = 16

pub fn KeyPoints.new(layout: Layout, moves: [Row]) -> KeyPoints {
  var codes = List<u64>()
  for point in 0..layout.degree {
    for move in moves { codes.push(code(layout.image(move, point))) }
  }

  codes.grow_by(max_side_by_side, 0)
  KeyPoints { layout, move_count: u32(moves.size), codes }
}

pub fn KeyPoints.add(edit self, point: Degree) { @points.push(point) }

pub fn KeyPoints.is_shared(self, a: [u64], b: [u64]) -> Bool {
  @points.all(point => @layout.image(a, point) == @layout.image(b, point))
}

pub inline fn KeyPoints.hash(self, row: [u64]) -> u64 {
  var sum: u64 = 0
  for point in @points { sum = fold(sum, code(@layout.image(row, point))) }
  sum *% hash_factor
}

// Returns the hashes of the row's products with n moves in a row. Any that are past the last move
// mean nothing.
pub inline fn KeyPoints.product_hashes<n>(self, row: [u64], first_move: u32) -> [u64; n] {
  var sums = [u64(0); n]
  for point in @points {
    codes = @codes[@layout.image(row, point) * @move_count + first_move..][..n]
    for move in 0..n { sums[move] = fold(sums[move], codes[move]) }
  }

  var hashes = [u64(0); n]
  for move in 0..n { hashes[move] = sums[move] *% hash_factor }
  hashes
}

inline fn code(point: Degree) -> u64 {
  spread = u64(point + 1) *% hash_factor
  (spread *% spread) ^ spread.mul_high(hash_factor)
}

inline fn fold(sum: u64, next: u64) -> u64 { sum.rotate_left(23) +% next }
