// Cuts the last level of a ranked table short, so that it keeps just the nearest elements.
//
// That's only needed when a table passes its maximum size, and not when it runs out of memory,
// since it then stops between two sheets. So the command only comes here at 4,294,967,295 elements.
// The tests come here by giving a table a smaller maximum.
import parallel
import ./blocks { Blocks, Member, Place, Steps }
import ./levels { Level }
import ./marks { MarkFormat }

// What a table reads its recipes by.
pub data Cut { blocks: read Blocks, steps: read Steps, format: MarkFormat }

// The next `size` of a part's members are in this block. Undoing the moves that they all begin with
// takes the block's leader to `rest`.
type Tie { block: u32, size: u16, rest: Place }

// The elements of a part whose recipes have matched so far, with each one's next mark.
type Tied {
  ties: List<Tie>,
  members: List<Member>,
  next_marks: List<u16> = [],
  counts: List<Int> = [],
}

// Unmarks all but the first `count` elements of the level's last sheet, which all begin with the
// given move, and drops the level.
//
// It compares their recipes a move at a time. Only those that tie with the first one to go need
// another look, so few are left after a few moves.
pub fn Cut.unmark_after(self, edit marks: [u64], take level: Level, first_move: Size, count: Size) {
  claim @format.only_clears(old marks, marks)

  part_blocks = 1 << levels.part_log(@blocks.count)
  var parts = List.filled_by(@blocks.count.ceil_div(part_blocks), at => {
    @last_sheet_tied(level, at * part_blocks, min((at + 1) * part_blocks, @blocks.count))
  })

  var to_keep = count, move: Int = first_move
  level = Level {}  // This makes room for the work below.
  loop {
    parts.parallel_each((_, edit tied) => @read_next_marks(marks, move, edit tied))

    // Any whose next mark is lower than the pivot stay. With none left to keep, all are higher.
    var pivot = 0
    while to_keep > 0 {
      pivot += 1
      matching = parts.sum(tied => tied.counts[pivot])
      if matching > to_keep { break }
      to_keep -= matching
    }

    is_decided = to_keep == 0
    @narrow_all(edit parts, edit marks, u16(pivot))
    if is_decided { return }
    move = pivot - 1
  }
}

fn Cut.narrow_all(self, edit parts: [Tied], edit marks: [u64], pivot: u16) {
  claim @format.only_clears(old marks, marks)

  part_words = @format.block_words << levels.part_log(@blocks.count)
  parallel.each_index(parts.size, at => {
    parts[at].narrow(@format, edit marks.chunk_up_to(at, part_words), pivot)
  })
}

// Returns the part of the last sheet that's in a run of blocks.
fn Cut.last_sheet_tied(self, level: Level, first_block: Size, end_block: Size) -> Tied {
  var ties = List<Tie>(), members = List<Member>()
  for block in first_block..end_block {
    listed = level.members(@blocks.count, level.sheets - 1, block)
    if listed.is_empty() { continue }
    rest = Place { block: u32(block), member: 0 }
    ties.push(Tie { block: u32(block - first_block), size: u16(listed.size), rest })
    members.extend(listed)
  }

  members.shrink_to_fit()
  Tied { ties, members }
}

simd fn Cut.read_next_marks(self, marks: [u64], move: Size, edit tied: Tied) {
  tied.next_marks = List.filled(tied.members.size, u16(0))
  for edit tie in tied.ties { tie.rest = @blocks.follow(tie.rest, @steps, move) }
  var start = 0
  for turn, tie in tied.ties {
    if tied.ties.get(turn + 4) is some(later) { @format.prefetch(marks, later.rest.block) }

    block = marks.chunk(tie.rest.block, @format.block_words)
    times_rest = @blocks.times(tie.rest.member)
    edit next_marks = tied.next_marks[start..][..tie.size]
    for at, member in tied.members[start..][..tie.size] {
      next_marks[at] = @format.mark(block, times_rest[member])
    }

    start += tie.size
  }

  tied.counts = List.filled(@steps.factors + 1, 0)
  for next in tied.next_marks { tied.counts[next] += 1 }
}

// Unmarks the elements whose next mark is above the pivot, and leaves only those that have it tied.
// A pivot of 0 unmarks them all.
simd fn Tied.narrow(edit self, format: MarkFormat, edit marks: [u64], pivot: u16) {
  claim format.only_clears(old marks, marks)

  var start = 0, kept = 0, dropped = [Member(0); blocks.max_members]
  edit members = @members[..]
  for edit tie in @ties {
    edit block = marks.chunk(tie.block, format.block_words)
    kept_before = kept
    var dropped_count = 0
    for at, next in @next_marks[start..][..tie.size] {
      member = members[start + at]
      (members[kept], dropped[dropped_count]) = (member, member)
      kept += Int(next == pivot)
      dropped_count += Int(next > pivot)
    }

    format.unmark(edit block, dropped[..dropped_count])
    start += tie.size
    tie.size = u16(kept - kept_before)
  }

  @members.truncate(kept)
  @ties.retain(tie => tie.size > 0)
}
