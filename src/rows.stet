// Permutations of the points 0, 1, 2 and so on, packed into 64-bit words.
//
// A row has a field for each point, which says where that point goes. Fields are 4, 8, 16 or 32
// bits wide, so a permutation of up to 16 points is a single word. Spare fields in the last word
// stand for extra points that never move, so a word can always be handled whole.
import ./groups { are_inverses, composed, permutes, raised, unmoved }
import ./lanes { Lanes }

part proofs/rows

pub type Row = List<u64>

pub const word_bytes = 8

// How many points are permuted.
pub type Degree = Int where 0 <= it <= 1 << 32

pub type WordCount = Int where 1 <= it <= 1 << 31

// A field is 2 to this power bits wide.
type WidthLog = Int where 2 <= it <= 5

pub type Layout { pub readonly degree: Degree, pub readonly words: WordCount, width_log: WidthLog }
  claim 8 * @words == row_bytes(@degree)
  claim @degree <= @words * per_word(@width_log)
  claim @words * per_word(@width_log) <= field_limit(@width_log)

// What README.md says that the memory limit charges for a row.
pub spec fn row_bytes(degree: Int) -> Int {
  opaque

  if degree <= 16 { return 8 }
  per_point = if degree <= 256 { 1 } else if degree <= 65_536 { 2 } else { 4 }
  (per_point * degree + 7) / 8 * 8
}

// The permutation that a row stands for.
pub spec fn Layout.unpacked(self, row: [u64]) -> [Int] {
  opaque

  claim result.size == @degree
  claim every point in 0..@degree { result[point] == @field_at(row, point) }

  range_list(0, @degree).map(point => @field_at(row, point))
}

// The row holds a permutation, and its spare fields stay put.
pub spec fn Layout.is_row(self, row: [u64]) -> Bool {
  opaque

  claim if result { row.size == @words and permutes(@degree, @unpacked(row)) }

  row.size == @words
    and permutes(@degree, @unpacked(row))
    and every point in @degree..@field_count() { @field_at(row, point) == point }
}

pub spec fn Layout.are_rows(self, rows: [Row]) -> Bool {
  every row in rows { @is_row(row) }
}

pub spec fn Layout.all_unpacked(self, rows: [Row]) -> [List<Int>] {
  opaque

  claim result.size == rows.size
  claim every at in 0..rows.size { result[at] == @unpacked(rows[at]) }
  claim if @are_rows(rows) { groups.all_permute(@degree, result) }

  rows.map(row => @unpacked(row))
}

// A permutation has only one row, so comparing rows is comparing permutations.
pub proof fn rows_are_unique(layout: Layout, a: [u64], b: [u64]) {
  require layout.is_row(a), layout.is_row(b)
  claim (a == b) == (layout.unpacked(a) == layout.unpacked(b))

  if layout.unpacked(a) == layout.unpacked(b) {
    prove every at in 0..layout.words { a[at] == b[at] } by { words_match(layout, a, b, at) }
  }
}

table narrowest_width_log(degree: Degree) -> WidthLog {
  0..=16       => 2
  17..=256     => 3
  257..=65_536 => 4
  else         => 5
}

pub fn Layout.new(degree: Degree) -> Layout {
  claim result.degree == degree

  width_log = narrowest_width_log(degree)
  Layout { degree, words: max((degree << width_log).ceil_div(64), 1), width_log }
}

// Returns where the row sends a point.
pub inline fn Layout.image(self, row: [u64], point: Degree) -> Degree {
  claim result == @field_at(row, point)

  bit = point << @width_log
  Int((row[bit / 64] >> (bit % 64)) & @field_mask())
}

inline fn Layout.field_mask(self) -> u64 { (u64(1) << (1 << @width_log)) - 1 }

pub fn Layout.pack(self, images: [Int]) -> Row {
  proved require permutes(@degree, images)
  claim @is_row(result) and @unpacked(result) == images

  var row = List.filled(@words, u64(0))
  prove (64 * @words) >> @width_log == @field_count() by { cases @width_log }
  for point in 0..(64 * @words) >> @width_log {
    invariant every other in 0..@field_count() {
      @field_at(row, other) == if other < point { images.get(other) else other } else { 0 }
    }

    bit = point << @width_log
    image = if point < @degree { images[point] } else { point }
    spec before = row
    row[bit / 64] |= u64(image) << (bit % 64)
    proof fills_one_field(self, before, row, point, u64(image))
  }

  row
}

pub inline fn Layout.to_lanes(self, row: [u64]) -> Lanes {
  require @degree <= lanes.max_degree

  var images = lanes.identity<64>()
  if @width_log == 2 {
    images.store_le64(0, spread_nibbles(row[0] & 0xffff_ffff))
    images.store_le64(8, spread_nibbles(row[0] >> 32))
  } else {
    for at, word in row { images.store_le64(8 * at, word) }
  }

  images
}

// Gives each of the low eight 4-bit fields a byte of its own.
inline fn spread_nibbles(fields: u64) -> u64 {
  halves = (fields | (fields <<% 16)) & 0x0000_ffff_0000_ffff
  pairs = (halves | (halves <<% 8)) & 0x00ff_00ff_00ff_00ff
  (pairs | (pairs <<% 4)) & 0x0f0f_0f0f_0f0f_0f0f
}

pub fn Layout.identity(self) -> Row {
  claim @is_row(result) and @unpacked(result) == unmoved(@degree)

  @pack(List.filled_by(@degree, point => point))
}

pub fn Layout.product(self, first: [u64], second: [u64]) -> Row {
  proved require @is_row(first), @is_row(second)
  claim @is_row(result) and @unpacked(result) == composed(@unpacked(first), @unpacked(second))

  images = List.filled_by(@degree, point => Int(@image(second, @image(first, point))))
  @pack(images)
}

pub fn Layout.inverse(self, row: [u64]) -> Row {
  proved require @is_row(row)
  claim @is_row(result) and are_inverses(@degree, @unpacked(row), @unpacked(result))

  var sources = List.filled(@degree, 0)
  for point in 0..@degree { sources[@image(row, point)] = point }

  proof groups.undoing_one_way_is_enough(@degree, @unpacked(row), sources)
  @pack(sources)
}

// Does the row that many times, or undoes it if the exponent is negative. Each cycle is turned just
// once, so the time doesn't grow with the exponent.
pub fn Layout.power(self, row: [u64], exponent: Int) -> Row {
  spec element = @unpacked(row)
  spec wanted = raised(element, exponent)
  proved require @is_row(row)
  claim @is_row(result) and @unpacked(result) == wanted

  proof groups.power_permutes(@degree, element, exponent)
  proof groups.next_power(@degree, element, exponent)
  var images = List.filled(@degree, 0), is_done = List.filled(@degree, false)
  for start in 0..@degree {
    if is_done[start] { continue }
    var point: Degree = start, ahead = @image_under_power(row, start, exponent)
    while not is_done[point] {
      // `ahead` stays the same number of steps ahead as both go round the cycle.
      invariant point < @degree and ahead == wanted[point] and (point == start or is_done[start])
      invariant every other in 0..@degree {
        if is_done[other] { images[other] == wanted[other] } else { other >= start }
      }

      (images[point], is_done[point]) = (ahead, true)
      (point, ahead) = (@image(row, point), @image(row, ahead))
    }
  }

  @pack(images)
}

fn Layout.image_under_power(self, row: [u64], start: Degree, exponent: Int) -> Degree {
  spec element = @unpacked(row)
  proved require @is_row(row), start < @degree
  claim result == raised(element, exponent)[start]

  length = @cycle_length(row, start)
  proof groups.only_the_remainder_counts(@degree, element, start, length, exponent)
  var point = start
  for steps in 0..exponent.floor_mod(length) {
    invariant point < @degree and point == raised(element, steps)[start]

    point = @image(row, point)
  }

  point
}

fn Layout.cycle_length(self, row: [u64], start: Degree) -> Int {
  spec element = @unpacked(row)
  proved require @is_row(row), start < @degree
  claim result > 0 and raised(element, result)[start] == start

  var point = @image(row, start), length = 1
  while point != start {
    invariant length > 0 and point < @degree and point == raised(element, length)[start]

    point = @image(row, point)
    length += 1
  }

  length
}

// Returns the first point that the two rows send to different places.
pub fn Layout.first_difference(self, a: [u64], b: [u64]) -> Degree? {
  claim if result is some(point) { @image(a, point) != @image(b, point) }

  for point in 0..@degree {
    if @image(a, point) != @image(b, point) { return point }
  }

  none
}

// A permutation that's prepared to be the second factor of many products. Such a product replaces
// each field of the first factor by itself, so it can be made a word at a time.
pub type Multiplier =
  | by_byte(Box<[u8; 256]>)  // One lookup replaces an 8-bit field, or two 4-bit fields at once.
  | by_16_bits(List<u16>)
  | by_32_bits(List<u32>)

pub spec fn Multiplier.times(self, first: [u64]) -> [u64] {
  opaque

  claim result.size == first.size
  claim every at in 0..first.size { result[at] == @applied(first[at]) }

  first.map(word => @applied(word))
}

// A product that's made a word at a time does one permutation and then the other.
pub proof fn multiplies_rightly(layout: Layout, first: [u64], second: [u64], prepared: Multiplier) {
  require layout.is_row(first), layout.is_row(second), prepared.is_for(layout, second)
  claim layout.is_row(prepared.times(first))
  claim layout.unpacked(prepared.times(first))
    == composed(layout.unpacked(first), layout.unpacked(second))

  prove every point in 0..layout.field_count() {
    layout.field_at(prepared.times(first), point)
      == layout.field_at(second, layout.field_at(first, point))
  } by {
    replaces_a_field(
      layout,
      first[point / per_word(layout.width_log)],
      point % per_word(layout.width_log),
      second,
      prepared,
    )
  }

  prove layout.unpacked(prepared.times(first))
    == composed(layout.unpacked(first), layout.unpacked(second))
}

pub fn Layout.multiplier(self, row: [u64]) -> Multiplier {
  claim result.is_for(self, row)

  fields = (64 * @words) >> @width_log
  match @width_log {
    2 => byte_multiplier(256, byte => 16 * @image(row, byte / 16) + @image(row, byte % 16))
    3 => byte_multiplier(fields, point => @image(row, point))
    4 => :by_16_bits(List.filled_by(fields, point => u16(@image(row, point))))
    5 => :by_32_bits(List.filled_by(fields, point => u32(@image(row, point))))
  }
}

fn byte_multiplier(count: Size, image_of: fn(Degree) -> Int) -> Multiplier {
  var images = [u8(0); 256]
  for byte in 0..count { images[byte] = u8(image_of(byte)) }
  :by_byte(Box.of(images))
}

// Returns a word of the product, given the same word of the first factor.
pub inline fn Multiplier.apply(self, word: u64) -> u64 {
  claim result == @applied(word)

  var product: u64 = 0
  match self {
    :by_byte(images) => for field in 0..8 {
      product |= u64(images[u8.wrap(word >> (8 * field))]) << (8 * field)
    }
    :by_16_bits(images) => for field in 0..4 {
      product |= u64(images[u16.wrap(word >> (16 * field))]) << (16 * field)
    }
    :by_32_bits(images) => for field in 0..2 {
      product |= u64(images[u32.wrap(word >> (32 * field))]) << (32 * field)
    }
  }

  product
}

pub inline fn Multiplier.multiply(self, first: [u64], edit product: [u64]) {
  require product.size == first.size
  claim product == @times(first)

  for at, word in first { product[at] = @apply(word) }
}
