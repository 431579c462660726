// A permutation's key is where it sends a few chosen points. It's never gathered or stored, only
// hashed: each point has a code, and the codes of the key's images are folded together in order.
import ./groups { composed }
import ./rows { Degree, Layout, Row }

// 2^64 over the golden ratio.
const hash_factor: u64 = 0x9e37_79b9_7f4a_7c15

// `codes` has the code of where each move sends each point, by point and then by move. So the keys
// of an element's products are hashed side by side, and the products needn't be made.
pub type KeyPoints {
  pub readonly points: List<Degree> = [],
  pub readonly layout: Layout,
  octets: Int where 0 <= it < 1 << 24,
  codes: List<Octet>,
  pub readonly moves: ProofOnly<List<List<Int>>>,
}
  claim @octets == @moves.size.ceil_div(8)
  claim every at, codes in @codes { are_codes(@moves, @octets, at, codes) }
  claim every point in @points { point < @layout.degree }

// A number for each of eight moves.
pub type Octet = [u64; 8]

pub spec fn KeyPoints.key(self, element: [Int]) -> [Int] { composed(@points, element) }

spec fn are_codes(moves: [List<Int>], octets: Int, at: Int, codes: Octet) -> Bool {
  opaque

  octets > 0 and every lane in 0..8 {
    if moves.get(8 * (at % octets) + lane) is some(move) {
      codes[lane] == code_of(move.get(at / octets) else 0)
    }
  }
}

// The hash of a permutation's key.
pub spec fn hash_of(points: [Int], element: [Int]) -> u64 {
  opaque

  folded(composed(points, element), points.size) *% hash_factor
}

spec fn folded(key: [Int], count: Int) -> u64 {
  if count <= 0 {
    0
  } else {
    fold(folded(key, count - 1), code_of(key.get(count - 1) else 0))
  }
}

spec fn code_of(point: Int) -> u64 {
  if 0 <= point <= 1 << 32 { code(point) } else { 0 }
}

pub fn KeyPoints.new(layout: Layout, moves: [Row]) -> KeyPoints {
  claim result.layout == layout
    and result.points.is_empty()
    and result.moves == layout.all_unpacked(moves)

  // A spare point lets two octets be read from the last one.
  octets = moves.size.ceil_div(8)
  codes = List.filled_by((layout.degree + 1) * octets, at => codes_at(layout, moves, octets, at))
  KeyPoints { layout, octets, codes, moves: proof_only(layout.all_unpacked(moves)) }
}

inline fn codes_at(layout: Layout, moves: [Row], octets: Size, at: Size) -> Octet {
  claim are_codes(layout.all_unpacked(moves), octets, at, result)

  (point, first_move) = (at / octets, 8 * (at % octets))
  var codes: Octet = [0; 8]
  for lane in 0..8 {
    invariant every done in 0..lane {
      if layout.all_unpacked(moves).get(first_move + done) is some(move) {
        codes[done] == code_of(move.get(point) else 0)
      }
    }

    if moves.get(first_move + lane) is some(row) {
      codes[lane] = code(if point < layout.degree { layout.image(row, point) } else { 0 })
    }
  }

  codes
}

pub fn KeyPoints.add(edit self, point: Degree) {
  require point < @layout.degree

  @points.push(point)
}

pub fn KeyPoints.is_shared(self, a: [u64], b: [u64]) -> Bool {
  claim result == (composed(@points, @layout.unpacked(a)) == composed(@points, @layout.unpacked(b)))

  @points.all(point => @layout.image(a, point) == @layout.image(b, point))
}

pub inline fn KeyPoints.hash(self, row: [u64]) -> u64 {
  claim result == hash_of(@points, @layout.unpacked(row))

  var sum: u64 = 0
  for at, point in @points {
    invariant sum == folded(composed(@points, @layout.unpacked(row)), at)

    sum = fold(sum, code(@layout.image(row, point)))
  }

  sum *% hash_factor
}

// Returns the hashes of the row's products with one or two octets of moves. Any that are past the
// last move mean nothing.
pub inline fn KeyPoints.product_hashes<n>(self, row: [u64], first_octet: u32) -> [Octet; n] {
  spec moves = @moves
  claim every octet in 0..n {
    every lane in 0..8 {
      if moves.get(8 * (first_octet + octet) + lane) is some(move) {
        result[octet][lane] == hash_of(@points, composed(@layout.unpacked(row), move))
      }
    }
  }

  spec key = composed(@points, @layout.unpacked(row))
  var sums = [[u64(0); 8]; n]
  for at, point in @points {
    first = @layout.image(row, point) * @octets + first_octet
    for octet in 0..n {
      codes = @codes[first + octet]
      spec before = sums[octet]
      for move in 0..8 { sums[octet][move] = fold(sums[octet][move], codes[move]) }
      proof one_more_point(self, moves, first_octet + octet, key, at, before, codes, sums[octet])
    }
  }

  spec whole = sums
  for octet in 0..n {
    for move in 0..8 { sums[octet][move] *%= hash_factor }
  }

  prove every octet in 0..n {
    every lane in 0..8 {
      if moves.get(8 * (first_octet + octet) + lane) is some(move) {
        whole[octet][lane] *% hash_factor == hash_of(@points, composed(@layout.unpacked(row), move))
      }
    }
  } by {
    sums_are_whole(self, moves, first_octet + octet, @layout.unpacked(row), whole[octet], lane)
  }

  sums
}

// The first points of the key have been folded in, for each move of the octet.
spec fn are_sums(moves: [List<Int>], octet: Int, key: [Int], count: Int, sums: Octet) -> Bool {
  opaque

  every lane in 0..8 {
    if moves.get(8 * octet + lane) is some(move) {
      sums[lane] == folded(composed(key, move), count)
    }
  }
}

proof fn one_more_point(
  points: KeyPoints,
  moves: [List<Int>],
  octet: Int,
  key: [Int],
  at: Int,
  before: Octet,
  codes: Octet,
  after: Octet,
) {
  require points.moves == moves,
    octet >= 0,
    0 <= at < key.size,
    key[at] >= 0,
    are_sums(moves, octet, key, at, before)
  require points.codes.get(key[at] * points.octets + octet) == codes
  require every lane in 0..8 { after[lane] == fold(before[lane], codes[lane]) }
  claim are_sums(moves, octet, key, at + 1, after)

  if octet < points.octets {
    index = key[at] * points.octets + octet
    prove index / points.octets == key[at] and index % points.octets == octet
  }
}

proof fn sums_are_whole(
  points: KeyPoints,
  moves: [List<Int>],
  octet: Int,
  element: [Int],
  sums: Octet,
  lane: Int,
) {
  require are_sums(moves, octet, composed(points.points, element), points.points.size, sums)
  require element.size == points.layout.degree, 0 <= lane < 8
  claim if moves.get(8 * octet + lane) is some(move) {
    sums[lane] *% hash_factor == hash_of(points.points, composed(element, move))
  }
}

inline fn code(point: Degree) -> u64 {
  spread = u64(point + 1) *% hash_factor
  (spread *% spread) ^ spread.mul_high(hash_factor)
}

inline fn fold(sum: u64, next: u64) -> u64 { sum.rotate_left(23) +% next }
