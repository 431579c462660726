// The slots of the ranked table. Each is a *mark* of a few bits: 0 until its element is found, and
// then one more than the first move of its first recipe. Each block's marks fill some whole words.
import ./blocks { Member }
import ./rows

part proofs/marks

// The widest mark has a value for each.
pub const max_moves = 65_535

// A mark is 2 to this power bits wide.
type MarkLog = Int where 0 <= it <= 4

type BlockWords = Int where 1 <= it <= blocks.max_members / 4

pub table mark_log_for(move_count: Size) -> MarkLog {
  0..=1    => 0
  2..=3    => 1
  4..=15   => 2
  16..=255 => 3
  else     => 4
}

// `mask` covers the lowest mark in a word, and `units` has a 1 in each.
pub type MarkFormat {
  pub readonly mark_log: MarkLog,
  pub readonly mask: u64,
  pub readonly units: u64,
  pub readonly block_words: BlockWords,
}
  claim @mask == (1 << (1 << @mark_log)) - 1 and @units == u64.max_value() / @mask

pub fn MarkFormat.new(block_size: Size, move_count: Size) -> MarkFormat {
  require move_count <= max_moves
  claim move_count <= result.mask and result.block_words == words_per_block(block_size, move_count)

  mark_log = mark_log_for(move_count)
  mask = (u64(1) << (1 << mark_log)) - 1
  MarkFormat {
    mark_log,
    mask,
    units: u64.max_value() / mask,
    block_words: words_per_block(block_size, move_count),
  }
}

pub fn words_per_block(block_size: Size, move_count: Size) -> Size {
  (block_size << mark_log_for(move_count)).ceil_div(64)
}

pub inline fn MarkFormat.prefetch(self, marks: [u64], block: Size) {
  for word in 0..Int(@block_words) + 7 by 8 { marks.prefetch(block * @block_words + word) }
}

pub inline fn MarkFormat.mark(self, block: [u64], member: Member) -> u16 {
  claim result == @mark_in(block, member)

  bit = Int(member) << @mark_log
  u16.wrap((block[bit / 64] >> (bit % 64)) & @mask)
}

// Returns which of a block's words has the member's mark, and a mask of it.
inline fn MarkFormat.field(self, member: Member) -> (Size, u64) {
  bit = Int(member) << @mark_log
  (bit / 64, @mask <<% (bit % 64))
}

// `marks` is a word that's filled with the mark. Returns 1 if the member had none, and 0 if it did.
pub inline fn MarkFormat.mark_if_new(
  self,
  edit block: [u64],
  member: Member,
  marks: u64,
  mark: ProofOnly<u16>,
) -> Int {
  proved require mark <= @mask, marks == @units *% u64(mark)
  claim result == Int(@mark_in(old block, member) == 0)
  claim if result == 0 { block == old block } else { @is_set_to(old block, block, member, mark) }

  (at, field) = @field(member)
  is_new = Int(block[at] & field == 0)
  block[at] |= marks & field & u64.wrap(-is_new)
  proof @setting_a_mark(old block, member, mark)
  is_new
}

pub inline fn MarkFormat.unmark(self, edit block: [u64], members: [Member]) {
  claim @only_clears(old block, block)

  for member in members {
    (at, field) = @field(member)
    word = block[at]
    proof @clearing_a_mark(word, member)
    block[at] = word & ~field
  }
}

// Visits the members of a block that have a mark.
pub inline fn MarkFormat.each_marked(self, block: [u64], visit: fn(Size)) {
  // Adding ones to the lower bits of a mark carries into its top bit, unless they're all 0.
  top_bits = @units * (@mask - @mask / 2)
  for word, marks in block {
    var bits = (marks | ((marks & ~top_bits) +% ~top_bits)) & top_bits
    while bits != 0 {
      visit((64 * word + bits.trailing_zeros()) >> @mark_log)
      bits &= bits - 1
    }
  }
}
