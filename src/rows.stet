// Permutations of the points 0, 1, 2 and so on, packed into 64-bit words.
//
// A row has a field for each point, which says where that point goes. Fields are 4, 8, 16 or 32
// bits wide, so a permutation of up to 16 points is a single word. Spare fields in the last word
// stand for extra points that never move, so a word can always be handled whole.
import ./lanes { Lanes }

pub type Row = List<u64>

// How many points are permuted.
pub type Degree = Int where 0 <= it <= 1 << 32

pub type WordCount = Int where 1 <= it <= 1 << 31

// A field is 2 to this power bits wide.
type WidthLog = Int where 2 <= it <= 5

pub type Layout { pub readonly degree: Degree, pub readonly words: WordCount, width_log: WidthLog }

table narrowest_width_log(degree: Degree) -> WidthLog {
  0..=16       => 2
  17..=256     => 3
  257..=65_536 => 4
  else         => 5
}

pub fn Layout.new(degree: Degree) -> Layout {
  width_log = narrowest_width_log(degree)
  Layout { degree, words: max((degree << width_log).ceil_div(64), 1), width_log }
}

// Returns where the row sends a point.
pub inline fn Layout.image(self, row: [u64], point: Degree) -> Degree {
  bit = point << @width_log
  Int((row[bit / 64] >> (bit % 64)) & @field_mask())
}

inline fn Layout.field_mask(self) -> u64 { (u64(1) << (1 << @width_log)) - 1 }

pub fn Layout.pack(self, image_of: fn(Degree) -> Int) -> Row {
  var row = List.filled(@words, u64(0))
  for point in 0..(64 * @words) >> @width_log {
    bit = point << @width_log
    image = if point < @degree { image_of(point) } else { point }
    row[bit / 64] |= u64(image) << (bit % 64)
  }

  row
}

pub inline fn Layout.to_lanes(self, row: [u64]) -> Lanes {
  require @degree <= lanes.max_degree

  var images = lanes.identity<64>()
  if @width_log == 2 {
    images.store_le64(0, spread_nibbles(row[0] & 0xffff_ffff))
    images.store_le64(8, spread_nibbles(row[0] >> 32))
  } else {
    for at, word in row { images.store_le64(8 * at, word) }
  }

  images
}

// Gives each of the low eight 4-bit fields a byte of its own.
inline fn spread_nibbles(fields: u64) -> u64 {
  halves = (fields | (fields <<% 16)) & 0x0000_ffff_0000_ffff
  pairs = (halves | (halves <<% 8)) & 0x00ff_00ff_00ff_00ff
  (pairs | (pairs <<% 4)) & 0x0f0f_0f0f_0f0f_0f0f
}

pub fn Layout.identity(self) -> Row { @pack(point => point) }

pub fn Layout.product(self, first: [u64], second: [u64]) -> Row {
  @pack(point => @image(second, @image(first, point)))
}

pub fn Layout.inverse(self, row: [u64]) -> Row {
  var sources = List.filled(@degree, 0)
  for point in 0..@degree { sources[@image(row, point)] = point }
  @pack(point => sources[point])
}

// Returns the first point that the two rows send to different places.
pub fn Layout.first_difference(self, a: [u64], b: [u64]) -> Degree? {
  claim if result is some(point) { @image(a, point) != @image(b, point) }

  for point in 0..@degree {
    if @image(a, point) != @image(b, point) { return point }
  }

  none
}

// A permutation that's prepared to be the second factor of many products. Such a product replaces
// each field of the first factor by itself, so it can be made a word at a time.
pub type Multiplier =
  | by_byte(Box<[u8; 256]>)  // One lookup replaces an 8-bit field, or two 4-bit fields at once.
  | by_16_bits(List<u16>)
  | by_32_bits(List<u32>)

pub fn Layout.multiplier(self, row: [u64]) -> Multiplier {
  fields = (64 * @words) >> @width_log
  match @width_log {
    2 => byte_multiplier(256, byte => 16 * @image(row, byte / 16) + @image(row, byte % 16))
    3 => byte_multiplier(fields, point => @image(row, point))
    4 => :by_16_bits(List.filled_by(fields, point => u16(@image(row, point))))
    5 => :by_32_bits(List.filled_by(fields, point => u32(@image(row, point))))
  }
}

fn byte_multiplier(count: Size, image_of: fn(Degree) -> Int) -> Multiplier {
  var images = [u8(0); 256]
  for byte in 0..count { images[byte] = u8(image_of(byte)) }
  :by_byte(Box.of(images))
}

// Returns a word of the product, given the same word of the first factor.
pub inline fn Multiplier.apply(self, word: u64) -> u64 {
  var product: u64 = 0
  match self {
    :by_byte(images) => for field in 0..8 {
      product |= u64(images[u8.wrap(word >> (8 * field))]) << (8 * field)
    }
    :by_16_bits(images) => for field in 0..4 {
      product |= u64(images[u16.wrap(word >> (16 * field))]) << (16 * field)
    }
    :by_32_bits(images) => for field in 0..2 {
      product |= u64(images[u32.wrap(word >> (32 * field))]) << (32 * field)
    }
  }

  product
}

pub inline fn Multiplier.multiply(self, first: [u64], edit product: [u64]) {
  require product.size == first.size

  for at, word in first { product[at] = @apply(word) }
}
