// The table that a large search moves to once its key is settled. The key's hash is perfect then,
// so each element of the group has a slot of its own, and needs no row.
//
// A slot is a *mark* of a few bits: 0 until its element is found, and then one more than the first
// move of its first recipe. The search puts each move in turn before the last level's recipes, so
// the first mark is the right one, whatever order the level is in. Blocks multiply on the other
// side, so each element is filed under its inverse's key.
import parallel
import ./blocks { Blocks, Member, Place, Steps }
import ./chain { Chain, Images }
import ./groups { permutes }

pub const max_moves = 255

// Blocks are shared out among the cores in at most this many parts.
const max_parts = 64

// About what a list costs, apart from its items.
const list_bytes = 48

// A mark is 2 to this power bits wide.
type MarkLog = Int where 0 <= it <= 3

type BlockWords = Int where 1 <= it <= blocks.max_members / 8

table mark_log_for(move_count: Size) -> MarkLog {
  0..=1  => 0
  2..=3  => 1
  4..=15 => 2
  else   => 3
}

// `mask` covers the lowest mark in a word, and `units` has a 1 in each. A part has 2^part_log
// blocks.
type Shape {
  mark_log: MarkLog,
  mask: u64,
  units: u64,
  block_words: BlockWords,
  part_log: Int where 0 <= it <= 32,
}

// The elements of a level that begin with some range of moves, by part.
type Sheet { parts: List<Part>, size: Size }

// The members that are in the part's block b run from starts[b] to starts[b + 1].
type Part { starts: List<u32>, members: List<Member> }

// `level` is the deepest. It's a single sheet, unless it came close to filling the table.
pub type Ranked {
  pub readonly blocks: Blocks,
  pub readonly size: Size = 1,
  pub readonly capacity: Size,
  steps: Steps,
  shape: Shape,
  marks: List<u64>,
  level: List<Sheet>,
}
  claim @size <= @capacity

// Starts with the identity.
pub fn Ranked.new(take blocks: Blocks, moves: [Images], capacity: Size) -> Ranked {
  require moves.size <= max_moves, capacity >= 1

  mark_log = mark_log_for(moves.size)
  part_log = u32((blocks.count - 1) / max_parts).bit_width()
  mask = (u64(1) << (1 << mark_log)) - 1
  shape = Shape {
    mark_log,
    mask,
    units: u64.max_value() / mask,
    block_words: block_words(blocks.size, moves.size),
    part_log,
  }

  var marks = List.filled(blocks.count * shape.block_words, u64(0))
  marks[0] = 1
  parts = List.filled_by(blocks.count.ceil_div(1 << part_log), at => {
    var part = Part { starts: [0], members: List.filled(Int(at == 0), Member(0)) }
    part.starts.grow_by(1 << part_log, u32(part.members.size))
    part
  })

  Ranked {
    steps: blocks.steps(moves),
    blocks,
    capacity,
    shape,
    marks,
    level: [Sheet { parts, size: 1 }],
  }
}

// Returns a generous estimate of the memory that a table, its chain and its census would take. It
// leaves out scratch space, which is a few megabytes however large the group is.
pub fn most_bytes(group: Chain, split: Size, move_count: Size, capacity: Size) -> Int {
  block_size = group.size_fixing(split)
  member_generators = group.links.get(split)?.generators.size else 0

  // Each move may have a sheet in both of the last two levels. So a block has a step and two starts
  // for each move, as well as a step for each generator, a tie and a relative.
  per_block = 8 * block_words(block_size, move_count) + 16 * move_count + 8 * member_generators + 32
  parts = 2 * move_count * max_parts

  // The census writes out the members, and each sender has a returner.
  written_out = block_size + group.links.sum(link => 2 * link.senders.size + link.generators.size)

  // An element is listed while it's in one of the last two levels.
  group.size_fixing(0) / block_size * per_block
    + 8 * min(group.size_fixing(0), capacity)
    + parts * 2 * list_bytes
    + written_out * (2 * Int(group.degree) + list_bytes)
}

fn block_words(block_size: Size, move_count: Size) -> Size {
  (block_size << mark_log_for(move_count)).ceil_div(64)
}

inline fn Shape.mark(self, block: [u64], member: Member) -> u8 {
  bit = Int(member) << @mark_log
  u8.wrap((block[bit / 64] >> (bit % 64)) & @mask)
}

// Returns which of a block's words has the member's mark, and a mask of it.
inline fn Shape.field(self, member: Member) -> (Size, u64) {
  bit = Int(member) << @mark_log
  (bit / 64, @mask <<% (bit % 64))
}

pub inline fn Ranked.prefetch(self, block: Size) {
  prefetch_block(@marks, block, @shape.block_words)
}

inline fn prefetch_block(marks: [u64], block: Size, block_words: BlockWords) {
  for word in 0..Int(block_words) + 7 by 8 { marks.prefetch(block * block_words + word) }
}

inline fn Ranked.marks_of(self, block: Size) -> [u64] { @marks.chunk(block, @shape.block_words) }

fn Ranked.part_bounds(self) -> List<Int> {
  part_words = @shape.block_words << @shape.part_log
  List.filled_by(@marks.size.ceil_div(part_words) + 1, at => min(at * part_words, @marks.size))
}

// Returns the permutation's first recipe, or none if it hasn't been found.
pub fn Ranked.first_recipe(self, images: [u16]) -> List<Size>? {
  proved require permutes(@blocks.chain.degree, images)

  var place = try @blocks.place(chain.inverse(images)), recipe = List<Size>()
  while place.block != 0 or place.member != 0 {
    move = try Size.of(Int(@shape.mark(@marks_of(place.block), place.member)) - 1)
    recipe.push(move)
    place = @blocks.follow(place, @steps, move)
  }

  recipe
}

// Adds the next level, or as much of it as fits. Returns false if that isn't all of it.
pub fn Ranked.add_level(edit self) -> Bool {
  var sources = @level.take()
  width = max(sources.sum(sheet => sheet.size), 1)
  var first_move = 0
  while first_move < @steps.factors {
    // A move adds at most `width` elements, so only a sheet of one move can be too large.
    vacancies = @capacity - @size
    end_move = min(first_move + max(vacancies / width, 1), @steps.factors)
    sheet = @mark_sheet(sources, first_move, end_move)
    if sheet.size > vacancies {
      sources = []  // This makes room for the work below.
      @unmark_after(sheet, first_move, vacancies)
      @size = @capacity
      return false
    }

    @size += sheet.size
    @level.push(sheet)
    first_move = end_move
  }

  true
}

fn Ranked.mark_sheet(edit self, sources: [Sheet], first_move: Size, end_move: Size) -> Sheet {
  bounds = @part_bounds()
  pass = Pass { blocks: @blocks, steps: @steps, shape: @shape, sources, first_move, end_move }
  parts =
    parallel.map_parts(edit @marks, bounds, (at, edit marks) => pass.mark_part(at, edit marks))
  Sheet { size: parts.sum(part => part.members.size), parts }
}

// What the cores share while each marks its own parts.
type Pass {
  blocks: read Blocks,
  steps: read Steps,
  shape: Shape,
  sources: [Sheet],
  first_move: Size,
  end_move: Size,
}

// Some of the last level, which all lands in one block once it's multiplied by `factor`.
type Delivery { members: [Member], block: u32, factor: Member, mark: u8 }

// Deliveries are listed for this many blocks at a time, so that their members can be prefetched.
// Each delivery needs scratch space for all of its members, so many moves make a turn shorter.
const max_blocks_per_turn = 64
const max_steps_per_turn = 1024

// Each block fetches what lands in it, so no two cores write to the same marks.
simd fn Pass.mark_part(self, at: Size, edit marks: [u64]) -> Part {
  count = marks.size / @shape.block_words
  var starts = List.filled(count + 1, u32(0)), members = List<Member>(), size = 0
  var deliveries = List<Delivery>()
  blocks_per_turn = (max_steps_per_turn / (@end_move - @first_move)).clamp(1, max_blocks_per_turn)
  for first in 0..count by blocks_per_turn {
    deliveries.clear()
    for block in first..min(first + blocks_per_turn, count) {
      steps = @steps.from((at << @shape.part_log) + block)
      for move in @first_move..@end_move {
        for sheet in @sources {
          arriving = sheet.members(@shape, steps[move].block)
          if arriving.is_empty() { continue }
          arriving.prefetch(0)
          arriving.prefetch(arriving.size - 1)
          factor = @blocks.inverses[steps[move].member]
          deliveries.push(Delivery {
            members: arriving,
            block: u32(block),
            factor,
            mark: u8(move + 1),
          })
        }
      }
    }

    members.grow_to(size + deliveries.sum(delivery => delivery.members.size), 0)
    for turn, delivery in deliveries {
      if deliveries.get(turn + 3) is some(later) {
        prefetch_block(marks, later.block, @shape.block_words)
      }

      size += @shape.deliver(
        delivery,
        @blocks.times(delivery.factor),
        edit marks.chunk(delivery.block, @shape.block_words),
        edit members[size..],
      )
      starts[delivery.block + 1] = u32(size)
    }
  }

  for block in 0..count { starts[block + 1] = max(starts[block + 1], starts[block]) }
  members.truncate(size)
  members.shrink_to_fit()
  Part { starts, members }
}

inline fn Sheet.members(self, shape: Shape, block: u32) -> [Member] {
  part = @parts[Int(block) >> shape.part_log]
  at = Int(block) & ((1 << shape.part_log) - 1)
  part.members[part.starts[at]..part.starts[at + 1]]
}

// Marks the products that are new, lists them in `added`, and returns how many there are. There's
// no branch on whether one is new, since that can't be predicted.
simd fn Shape.deliver(
  self,
  delivery: Delivery,
  times_factor: [Member],
  edit block: [u64],
  edit added: [Member],
) -> Size {
  marks = @units *% u64(delivery.mark)
  var count = 0
  for member in delivery.members {
    product = times_factor[member]
    (at, field) = @field(product)
    is_new = Int(block[at] & field == 0)
    block[at] |= marks & field & u64.wrap(-is_new)
    added[count] = product
    count += is_new
  }

  count
}

// The next `size` of a part's members are in this block. Undoing the moves that they all begin with
// takes the block's leader to `rest`.
type Tie { block: u32, size: u16, rest: Place }

// The elements of a part whose recipes have matched so far, with each one's next mark.
type Tied {
  ties: List<Tie>,
  members: List<Member>,
  next_marks: List<u8> = [],
  counts: List<Int> = [],
}

// Unmarks all but the first `count` elements of a sheet, which all begin with the given move.
//
// It compares their recipes a move at a time. Only those that tie with the first one to go need
// another look, so few are left after a few moves.
fn Ranked.unmark_after(edit self, take sheet: Sheet, first_move: Size, count: Size) {
  var parts = List<Tied>(), to_keep = count, move: Int = first_move
  for at, part in take sheet.parts { parts.push(Tied(part, at << @shape.part_log)) }
  loop {
    parts.parallel_each((_, edit tied) => @read_next_marks(move, edit tied))

    // Any whose next mark is lower than the pivot stay. With none left to keep, all are higher.
    var pivot = 0
    while to_keep > 0 {
      pivot += 1
      matching = parts.sum(tied => tied.counts[pivot])
      if matching > to_keep { break }
      to_keep -= matching
    }

    is_decided = to_keep == 0
    shape = @shape
    edit marks = @marks[..]
    part_words = shape.block_words << shape.part_log
    parallel.each_index(parts.size, at => {
      parts[at].narrow(shape, edit marks.chunk_up_to(at, part_words), u8(pivot))
    })

    if is_decided { return }
    move = pivot - 1
  }
}

fn Tied.new(take part: Part, first_block: Size) -> Tied {
  var ties = List<Tie>()
  for block in 0..part.starts.size - 1 {
    size = u16(part.starts[block + 1] - part.starts[block])
    rest = Place { block: u32(first_block + block), member: 0 }
    if size > 0 { ties.push(Tie { block: u32(block), size, rest }) }
  }

  Tied { ties, members: part.members }
}

simd fn Ranked.read_next_marks(self, move: Size, edit tied: Tied) {
  tied.next_marks = List.filled(tied.members.size, u8(0))
  for edit tie in tied.ties { tie.rest = @blocks.follow(tie.rest, @steps, move) }
  var start = 0
  for turn, tie in tied.ties {
    if tied.ties.get(turn + 4) is some(later) { @prefetch(later.rest.block) }

    (marks, times_rest) = (@marks_of(tie.rest.block), @blocks.times(tie.rest.member))
    edit next_marks = tied.next_marks[start..][..tie.size]
    for at, member in tied.members[start..][..tie.size] {
      next_marks[at] = @shape.mark(marks, times_rest[member])
    }

    start += tie.size
  }

  tied.counts =
    List.filled_by(@steps.factors + 1, mark => tied.next_marks.count(next => next == u8(mark)))
}

// Unmarks the elements whose next mark is above the pivot, and leaves only those that have it tied.
// A pivot of 0 unmarks them all.
simd fn Tied.narrow(edit self, shape: Shape, edit marks: [u64], pivot: u8) {
  var start = 0, kept = 0, dropped = [Member(0); blocks.max_members]
  edit members = @members[..]
  for edit tie in @ties {
    edit block = marks.chunk(tie.block, shape.block_words)
    kept_before = kept
    var dropped_count = 0
    for at, next in @next_marks[start..][..tie.size] {
      member = members[start + at]
      (members[kept], dropped[dropped_count]) = (member, member)
      kept += Int(next == pivot)
      dropped_count += Int(next > pivot)
    }

    for member in dropped[..dropped_count] {
      (at, field) = shape.field(member)
      block[at] &= ~field
    }

    start += tie.size
    tie.size = u16(kept - kept_before)
  }

  @members.truncate(kept)
  @ties.retain(tie => tie.size > 0)
}

// Visits the members of a block that have been found.
pub inline fn Ranked.each_found(self, block: Size, visit: fn(Size)) {
  // Adding ones to the lower bits of a mark carries into its top bit, unless they're all 0.
  top_bits = @shape.units * (@shape.mask - @shape.mask / 2)
  for word, marks in @marks_of(block) {
    var bits = (marks | ((marks & ~top_bits) +% ~top_bits)) & top_bits
    while bits != 0 {
      visit((64 * word + bits.trailing_zeros()) >> @shape.mark_log)
      bits &= bits - 1
    }
  }
}
