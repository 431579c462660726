// A permutation's key is where it sends a few chosen points. It's never gathered or stored, only
// hashed: each point has a code, and the codes of the key's images are folded together in order.
import ./rows { Degree, Layout, Row }

// 2^64 over the golden ratio.
const hash_factor: u64 = 0x9e37_79b9_7f4a_7c15

// `codes` has the code of where each move sends each point, by point and then by move. So the keys
// of an element's products are hashed side by side, and the products needn't be made.
pub type KeyPoints {
  pub readonly points: List<Degree> = [],
  layout: Layout,
  octets: Int where 0 <= it < 1 << 24,
  codes: List<Octet>,
}

// A number for each of eight moves.
pub type Octet = [u64; 8]

pub fn KeyPoints.new(layout: Layout, moves: [Row]) -> KeyPoints {
  octets = moves.size.ceil_div(8)
  var codes = List.filled(layout.degree * octets + 1, [u64(0); 8])
  for move, row in moves {
    for point in 0..layout.degree {
      codes[point * octets + move / 8][move % 8] = code(layout.image(row, point))
    }
  }

  KeyPoints { layout, octets, codes }
}

pub fn KeyPoints.add(edit self, point: Degree) { @points.push(point) }

pub fn KeyPoints.is_shared(self, a: [u64], b: [u64]) -> Bool {
  @points.all(point => @layout.image(a, point) == @layout.image(b, point))
}

pub inline fn KeyPoints.hash(self, row: [u64]) -> u64 {
  var sum: u64 = 0
  for point in @points { sum = fold(sum, code(@layout.image(row, point))) }
  sum *% hash_factor
}

// Returns the hashes of the row's products with one or two octets of moves. Any that are past the
// last move mean nothing.
pub inline fn KeyPoints.product_hashes<n>(self, row: [u64], first_octet: u32) -> [Octet; n] {
  var sums = [[u64(0); 8]; n]
  for point in @points {
    first = @layout.image(row, point) * @octets + first_octet
    for octet in 0..n {
      codes = @codes[first + octet]
      for move in 0..8 { sums[octet][move] = fold(sums[octet][move], codes[move]) }
    }
  }

  for octet in 0..n {
    for move in 0..8 { sums[octet][move] *%= hash_factor }
  }

  sums
}

inline fn code(point: Degree) -> u64 {
  spread = u64(point + 1) *% hash_factor
  (spread *% spread) ^ spread.mul_high(hash_factor)
}

inline fn fold(sum: u64, next: u64) -> u64 { sum.rotate_left(23) +% next }
