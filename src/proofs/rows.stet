// What the fields of a row hold.
part of rows

pub spec fn per_word(width_log: Int) -> Int {
  match width_log {
    2 => 16
    3 => 8
    4 => 4
    else => 2
  }
}

spec fn field_limit(width_log: Int) -> Int {
  match width_log {
    2 => 16
    3 => 256
    4 => 65_536
    else => 1 << 32
  }
}

spec fn field_in(width_log: Int, word: u64, at: Int) -> Int {
  opaque

  claim result >= 0

  if not 0 <= at < per_word(width_log) { return 0 }
  match width_log {
    2 => Int((word >> (4 * at)) & 0xf)
    3 => Int((word >> (8 * at)) & 0xff)
    4 => Int((word >> (16 * at)) & 0xffff)
    else => Int((word >> (32 * at)) & 0xffff_ffff)
  }
}

pub spec fn Layout.field_count(self) -> Int { @words * per_word(@width_log) }

pub spec fn Layout.field_at(self, row: [u64], point: Int) -> Int {
  opaque

  claim result >= 0

  field_in(@width_log, row.get(point / per_word(@width_log)) else 0, point % per_word(@width_log))
}

pub spec fn Multiplier.is_for(self, layout: Layout, row: [u64]) -> Bool {
  opaque

  match self {
    :by_byte(images) if layout.width_log == 2 => every byte in 0..256 {
      images[byte] == 16 * layout.field_at(row, byte / 16) + layout.field_at(row, byte % 16)
    }
    :by_byte(images) => layout.width_log == 3 and lists_fields(layout, row, images[..])
    :by_16_bits(images) => layout.width_log == 4 and lists_fields(layout, row, images)
    :by_32_bits(images) => layout.width_log == 5 and lists_fields(layout, row, images)
  }
}

spec fn lists_fields(layout: Layout, row: [u64], images: [Int]) -> Bool {
  every point in 0..layout.field_count() { images.get(point) == layout.field_at(row, point) }
}

// What `apply` returns. A field that's past the table, where that would panic, becomes 0.
pub spec fn Multiplier.applied(self, word: u64) -> u64 {
  opaque

  match self {
    :by_byte(images) =>
      bytes_replaced(images[..], word, 0) | (bytes_replaced(images[..], word, 32) <<% 32)
    :by_16_bits(images) => u64(images.get(u16.wrap(word)) else 0)
      | (u64(images.get(u16.wrap(word >> 16)) else 0) << 16)
      | (u64(images.get(u16.wrap(word >> 32)) else 0) << 32)
      | (u64(images.get(u16.wrap(word >> 48)) else 0) << 48)
    :by_32_bits(images) =>
      u64(images.get(u32.wrap(word)) else 0) | (u64(images.get(u32.wrap(word >> 32)) else 0) << 32)
  }
}

spec fn bytes_replaced(images: [u8], word: u64, first_bit: Int) -> u64 {
  require 0 <= first_bit <= 32

  u64(images.get(u8.wrap(word >> first_bit)) else 0)
    | (u64(images.get(u8.wrap(word >> (first_bit + 8))) else 0) << 8)
    | (u64(images.get(u8.wrap(word >> (first_bit + 16))) else 0) << 16)
    | (u64(images.get(u8.wrap(word >> (first_bit + 24))) else 0) << 24)
}

proof fn fills_one_field(layout: Layout, before: [u64], after: [u64], point: Int, image: u64) {
  spec bit = point << layout.width_log

  require before.size == layout.words,
    0 <= point < layout.field_count(),
    image < layout.field_count()
  require layout.field_at(before, point) == 0, bit / 64 < before.size
  require after == before.with_item_at(bit / 64, before[bit / 64] | (image <<% (bit % 64)))

  claim every other in 0..layout.field_count() {
    layout.field_at(after, other)
      == if other == point { Int(image) } else { layout.field_at(before, other) }
  }

  count = per_word(layout.width_log)

  prove every other in 0..layout.field_count() {
    layout.field_at(after, other)
      == if other == point { Int(image) } else { layout.field_at(before, other) }
  } by {
    fills_in_word(layout.width_log, before[bit / 64], point % count, bit % 64, other % count, image)
  }
}

proof fn fills_in_word(
  width_log: WidthLog,
  word: u64,
  at: Int,
  shift: Int,
  other: Int,
  image: u64,
) {
  require 0 <= at < per_word(width_log), 0 <= other < per_word(width_log)
  require shift == at << width_log, shift < 64
  require field_in(width_log, word, at) == 0, image < field_limit(width_log)
  claim field_in(width_log, word | (image <<% shift), other)
    == if other == at { Int(image) } else { field_in(width_log, word, other) }

  (mask, other_shift) = (u64(field_limit(width_log) - 1), other << width_log)
  field_by_mask(width_log, word, other)
  field_by_mask(width_log, word | (image <<% shift), other)
  fields_of_either(word, image <<% shift, other_shift, mask)
  shifted_field(image, 1 << width_log, mask, shift, other_shift)
}

proof fn field_by_mask(width_log: WidthLog, word: u64, at: Int) {
  require 0 <= at < per_word(width_log), at << width_log < 64
  claim field_in(width_log, word, at)
    == (word >> (at << width_log)) & u64(field_limit(width_log) - 1)
}

pub proof fn fields_of_either(a: u64, b: u64, shift: Int, mask: u64) {
  require 0 <= shift < 64
  claim ((a | b) >> shift) & mask == ((a >> shift) & mask) | ((b >> shift) & mask)
}

pub proof fn shifted_field(value: u64, width: Int, mask: u64, shift: Int, other_shift: Int) {
  require 1 <= width <= 32, mask == (1 << width) - 1, value <= mask
  require 0 <= shift <= 64 - width, 0 <= other_shift < 64
  claim ((value <<% shift) >> shift) & mask == value
  claim if (other_shift - shift).abs() >= width { ((value <<% shift) >> other_shift) & mask == 0 }
}

proof fn fields_make_the_word(width_log: WidthLog, a: u64, b: u64) {
  claim if every at in 0..16 { field_in(width_log, a, at) == field_in(width_log, b, at) } {
    a == b
  } by bits
}

proof fn words_match(layout: Layout, a: [u64], b: [u64], at: Int) {
  require a.size == layout.words, b.size == layout.words, 0 <= at < layout.words
  require every point in 0..layout.field_count() {
    layout.field_at(a, point) == layout.field_at(b, point)
  }

  claim a[at] == b[at]

  count = per_word(layout.width_log)
  prove every field in 0..count {
    field_in(layout.width_log, a[at], field) == field_in(layout.width_log, b[at], field)
  } by {
    point = at * count + field
    prove point < layout.field_count() and point / count == at and point % count == field
  }

  fields_make_the_word(layout.width_log, a[at], b[at])
}

proof fn replaces_a_field(layout: Layout, word: u64, at: Int, second: [u64], prepared: Multiplier) {
  spec field = field_in(layout.width_log, word, at)

  require layout.is_row(second), prepared.is_for(layout, second)
  require 0 <= at < per_word(layout.width_log), field < layout.field_count()

  claim field_in(layout.width_log, prepared.applied(word), at) == layout.field_at(second, field)

  if layout.width_log == 2 {
    looks_up(prepared, word, at / 2)
    halves_of_a_byte(word, at)
    halves_of_a_byte(prepared.applied(word), at)
  } else {
    looks_up(prepared, word, at)
  }
}

proof fn halves_of_a_byte(word: u64, at: Int) {
  require 0 <= at < 16
  claim field_in(3, word, at / 2) < 256
  claim field_in(2, word, at)
    == if at % 2 == 0 {
      field_in(3, word, at / 2) % 16
    } else {
      field_in(3, word, at / 2) / 16
    } by bits
}

proof fn looks_up(prepared: Multiplier, word: u64, at: Int) {
  spec product = prepared.applied(word)

  require at >= 0

  claim if prepared is :by_byte(images) and at < 8 {
    field_in(3, product, at) == (images[..].get(field_in(3, word, at)) else 0)
  } by {
    unfold prepared.applied(word)
  }

  claim if prepared is :by_16_bits(images) and at < 4 {
    field_in(4, product, at) == (images.get(field_in(4, word, at)) else 0)
  }

  claim if prepared is :by_32_bits(images) and at < 2 {
    field_in(5, product, at) == (images.get(field_in(5, word, at)) else 0)
  }
}
