// What setting or clearing a mark does to a word, and to a block.
part of marks

spec fn MarkFormat.shift(self, member: Int) -> Int {
  opaque

  claim 0 <= result < 64

  (max(member, 0) << @mark_log) % 64
}

spec fn MarkFormat.word_of(self, member: Int) -> Int { (member << @mark_log) / 64 }

spec fn MarkFormat.mark_of(self, word: u64, member: Int) -> Int {
  opaque

  claim result >= 0 and (word != 0 or result == 0)

  Int((word >> @shift(member)) & @mask)
}

pub spec fn MarkFormat.mark_in(self, block: [u64], member: Int) -> Int {
  opaque

  claim result >= 0

  @mark_of(block.get(@word_of(member)) else 0, member)
}

pub spec fn MarkFormat.block_in(self, marks: [u64], block: Int) -> [u64] {
  opaque

  start = block * @block_words
  if block >= 0 and start + @block_words <= marks.size {
    marks[start..start + @block_words]
  } else {
    []
  }
}

// How many of the first members are marked.
pub spec fn MarkFormat.count_in(self, block: [u64], members: Int) -> Int {
  claim 0 <= result <= max(members, 0)

  if members <= 0 {
    0
  } else {
    @count_in(block, members - 1) + Int(@mark_in(block, members - 1) != 0)
  }
}

pub spec fn MarkFormat.is_set_to(
  self,
  before: [u64],
  after: [u64],
  member: Int,
  mark: Int,
) -> Bool {
  every other: Size {
    @mark_in(after, other) == if other == member { mark } else { @mark_in(before, other) }
  }
}

pub spec fn MarkFormat.only_clears(self, before: [u64], after: [u64]) -> Bool {
  after.size == before.size and every at in 0..before.size {
    every member in 0..blocks.max_members {
      @mark_of(after[at], member) == 0
        or @mark_of(after[at], member) == @mark_of(before[at], member)
    }
  }
}

proof fn MarkFormat.fields_are_apart(self, a: Int, b: Int) {
  spec width = 1 << @mark_log

  require a >= 0, b >= 0

  claim @shift(a) == (a << @mark_log) % 64 and @shift(a) % width == 0 and @shift(a) + width <= 64
  claim @shift(a) == @shift(b) or (@shift(a) - @shift(b)).abs() >= width
  claim a == b or @shift(a) != @shift(b) or @word_of(a) != @word_of(b)
}

proof fn MarkFormat.one_of_the_marks(self, mark: u16, shift: Int) {
  require mark <= @mask, 0 <= shift < 64, shift % (1 << @mark_log) == 0
  claim (@units *% u64(mark)) & (@mask <<% shift) == u64(mark) <<% shift

  filled_words(mark, shift)
}

proof fn filled_words(mark: u16, shift: Int) {
  require 0 <= shift < 64
  claim if mark <= 1 {
    (0xffff_ffff_ffff_ffff *% u64(mark)) & (u64(1) <<% shift) == u64(mark) <<% shift
  } by bits

  claim if mark <= 3 and shift % 2 == 0 {
    (0x5555_5555_5555_5555 *% u64(mark)) & (u64(3) <<% shift) == u64(mark) <<% shift
  } by bits

  claim if mark <= 15 and shift % 4 == 0 {
    (0x1111_1111_1111_1111 *% u64(mark)) & (u64(15) <<% shift) == u64(mark) <<% shift
  } by bits

  claim if mark <= 255 and shift % 8 == 0 {
    (0x0101_0101_0101_0101 *% u64(mark)) & (u64(255) <<% shift) == u64(mark) <<% shift
  } by bits

  claim if shift % 16 == 0 {
    (0x0001_0001_0001_0001 *% u64(mark)) & (u64(65_535) <<% shift) == u64(mark) <<% shift
  } by bits
}

proof fn a_field_is_zero(word: u64, mask: u16, shift: Int) {
  require 0 <= shift < 64
  claim (word & (u64(mask) <<% shift) == 0) == ((word >> shift) & u64(mask) == 0) by bits
}

proof fn MarkFormat.setting_in_a_word(self, word: u64, member: Int, other: Int, mark: u16) {
  spec placed = u64(mark) <<% @shift(member)

  require member >= 0, other >= 0, mark <= @mask, @mark_of(word, member) == 0

  claim @mark_of(word | placed, other)
    == if @shift(other) == @shift(member) { Int(mark) } else { @mark_of(word, other) }

  @fields_are_apart(member, other)
  rows.fields_of_either(word, placed, @shift(other), @mask)
  rows.shifted_field(mark, 1 << @mark_log, @mask, @shift(member), @shift(other))
}

proof fn MarkFormat.setting_a_mark(self, block: [u64], member: Int, mark: u16) {
  spec (at, field) = (@word_of(member), @mask <<% @shift(member))

  require member >= 0, at < block.size, mark <= @mask

  claim @shift(member) == (member << @mark_log) % 64
  claim (block[at] & field == 0) == (@mark_in(block, member) == 0)
  claim if block[at] & field == 0 {
    @is_set_to(
      block,
      block.with_item_at(at, block[at] | ((@units *% u64(mark)) & field)),
      member,
      mark,
    )
  }

  @one_of_the_marks(mark, @shift(member))
  a_field_is_zero(block[at], u16(@mask), @shift(member))
  word = block[at] | (u64(mark) <<% @shift(member))
  prove @mark_in(block, member) == (block[at] >> @shift(member)) & @mask
  if block[at] & field == 0 {
    prove every other: Size {
      @mark_in(block.with_item_at(at, word), other)
        == if other == member { Int(mark) } else { @mark_in(block, other) }
    } by {
      @setting_in_a_word(block[at], member, other, mark)
    }
  }
}

proof fn MarkFormat.clearing_a_mark(self, word: u64, member: Int) {
  spec field = @mask <<% ((member << @mark_log) % 64)

  require member >= 0

  claim every other in 0..blocks.max_members {
    @mark_of(word & ~field, other) == 0 or @mark_of(word & ~field, other) == @mark_of(word, other)
  }
}

pub proof fn MarkFormat.one_more_mark(
  self,
  before: [u64],
  after: [u64],
  member: Int,
  mark: Int,
  members: Size,
) {
  require @is_set_to(before, after, member, mark),
    mark != 0,
    member >= 0,
    @mark_in(before, member) == 0
  claim @count_in(after, members) == @count_in(before, members) + Int(member < members)

  if members > 0 { @one_more_mark(before, after, member, mark, members - 1) }
}

pub proof fn MarkFormat.counts_the_first(self, block: [u64], marked: Int, members: Int) {
  require marked >= 0,
    members >= 0,
    every member in 0..members { (@mark_in(block, member) != 0) == (member < marked) }
  claim @count_in(block, members) == min(marked, members)

  if members > 0 { @counts_the_first(block, marked, members - 1) }
}

pub proof fn MarkFormat.only_the_first_mark(self, marks: [u64], block: Int, member: Int) {
  require block >= 0,
    member >= 0,
    marks.size >= @block_words,
    every at, word in marks { word == Int(at == 0) }
  claim (@mark_in(@block_in(marks, block), member) != 0) == (block == 0 and member == 0)
}

pub proof fn MarkFormat.counts_only_marks(self, block: [u64], members: Int) {
  require @count_in(block, members) == members
  claim every member in 0..members { @mark_in(block, member) != 0 }

  if members > 0 { @counts_only_marks(block, members - 1) }
}

pub proof fn MarkFormat.block_of_a_part(self, marks: [u64], start: Int, end: Int, block: Int) {
  require 0 <= start, 0 <= block < end - start, end * @block_words <= marks.size
  claim @block_in(marks[start * @block_words..end * @block_words], block)
    == @block_in(marks, start + block)
}
