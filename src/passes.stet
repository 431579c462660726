// Marks the elements that some moves make of a ranked table's last level, on all cores.
import parallel
import ./blocks { Blocks, Member, Place, Steps }
import ./graphs { Graph }
import ./jobs
import ./levels { Level, max_parts }
import ./marks { MarkFormat }
import ./rosters { Part, PartLog, Roster, members_between, size_of }

part proofs/passes

// It puts some moves before the recipes of the `sources`, which are the last level.
pub data Pass {
  blocks: read Blocks,
  steps: read Steps,
  format: MarkFormat,
  sources: read Level,
  first_move: Size,
  end_move: Size,
}

// Some of the last level, which all lands in one block once it's multiplied by `factor`.
type Delivery { members: [Member], block: u32, factor: Member, mark: u16 }

// Deliveries are listed for this many blocks at a time, so that their members can be prefetched.
// A block may have one for each move and each sheet of the sources, and they take scratch space. So
// many of those make a turn shorter, and limit the moves that a sheet covers.
const max_blocks_per_turn = 64
pub const max_deliveries_per_turn = 1024
pub const max_deliveries_per_block = 1 << 16

// A packed sheet is made in rounds, which are meant to find about this many members at most.
const round_members = 1 << 19

// Marks all of the blocks at once, and returns a level whose only sheet lists what's new.
pub fn Pass.loose_level(self, edit marks: [u64]) -> Level {
  spec wave = @wave()
  proved require wave.is_valid(), marks.size == @blocks.count * @format.block_words
  claim wave.has_marked_all(old marks, marks, Level {}, result)

  roster = @mark_parts(edit marks, 0, @blocks.count, levels.part_log(@blocks.count))
  level = Level { sheets: 1, roster }
  proof wave.makes_a_sheet(old marks, marks, Level {}, level, level.roster.entries())
  level
}

// Marks a round of blocks at a time, and adds a sheet of what's new to a packed level. It will have
// at most `most_new` members.
pub fn Pass.add_packed_sheet(self, edit marks: [u64], edit level: Level, most_new: Int) {
  spec wave = @wave()
  spec shorter = old level
  proved require wave.is_valid(), marks.size == @blocks.count * @format.block_words
  proved require level.has_packed_sheets(@blocks.count)
  claim wave.has_marked_all(old marks, marks, shorter, level)
    and level.has_packed_sheets(@blocks.count)

  rounds = max(most_new.ceil_div(round_members), 1)
  part_log = rosters.part_log_for(@blocks.count, rounds * max_parts)
  spec var sheet: [List<Member>] = []
  while level.roster.count < (level.sheets + 1) * @blocks.count {
    invariant level.roster.is_packed() and level.sheets == shorter.sheets
    invariant level.roster.entries() == shorter.roster.entries() + sheet
    invariant sheet.size <= @blocks.count and wave.has_marked_run(0, old marks, marks, sheet)

    first = level.roster.count - level.sheets * @blocks.count
    count = min(max_parts << part_log, @blocks.count - first)
    spec before = marks
    round = @mark_parts(edit marks, first, count, part_log)
    proof wave.one_more_run(old marks, before, marks, sheet, round.entries())
    spec sheet = sheet + round.entries()
    level.roster.append(round)
  }

  level.sheets += 1
  proof wave.makes_a_sheet(old marks, marks, shorter, level, sheet)
}

// Returns how many elements a pass of one move would mark. No two of its products are the same.
pub fn Pass.count_new(self, marks: [u64]) -> Int {
  require @end_move == @first_move + 1

  part_blocks = 1 << levels.part_log(@blocks.count)
  counts = parallel.filled_by(@blocks.count.ceil_div(part_blocks), at => {
    var count = 0
    for block in at * part_blocks..min((at + 1) * part_blocks, @blocks.count) {
      step = @steps.from(block)[@first_move]
      own = marks.chunk(block, @format.block_words)
      times = @blocks.times(@blocks.inverses[step.member])
      for sheet in 0..@sources.sheets {
        arriving = @sources.members(@blocks.count, sheet, step.block)
        count += arriving.count(member => @format.mark(own, times[member]) == 0)
      }
    }

    count
  })

  counts.sum()
}

// Marks a run of blocks on all cores, and lists what's new in each.
fn Pass.mark_parts(self, edit marks: [u64], first: Size, count: Size, part_log: PartLog) -> Roster {
  spec wave = @wave()
  proved require wave.is_valid(), (first + count) * @format.block_words <= marks.size
  claim result.count == count and not result.is_packed()
  claim wave.has_marked_run(first, old marks, marks, result.entries())

  edges =
    List.filled_by(count.ceil_div(1 << part_log) + 1, at => first + min(at << part_log, count))
  bounds = edges.map(block => block * @format.block_words)
  proof wave.parts_are_in_order(first, count, part_log, edges, bounds, marks.size)
  parts = @mark_each_part(edit marks, edges, bounds)
  proof wave.parts_make_a_run(first, count, part_log, edges, bounds, old marks, marks, parts)
  Roster.loose(parts, part_log, count)
}

fn Pass.mark_each_part(self, edit marks: [u64], edges: [Int], bounds: [Int]) -> List<Part> {
  proved require @wave().is_valid(), jobs.are_bounds(bounds, marks.size)
  claim result.size == bounds.size - 1
  claim every at, part in result {
    @wave().has_marked_part(
      edges[at],
      (old marks)[bounds[at]..bounds[at + 1]],
      marks[bounds[at]..bounds[at + 1]],
      part,
    )
  }

  claim every word in 0..marks.size {
    bounds[0] <= word < bounds[bounds.size - 1] or marks[word] == (old marks)[word]
  }

  spec var done: [Part] = []
  parallel.map_parts(edit marks, bounds, (at, edit own) => {
    part = @mark_part(edges[at], edit own)
    spec done = done + [part]
    part
  })
}

// Each block fetches what lands in it, so no two cores write to the same marks.
simd fn Pass.mark_part(self, first_block: Size, edit marks: [u64]) -> Part {
  spec wave = @wave()
  proved require wave.is_valid()
  claim wave.has_marked_part(first_block, old marks, marks, result)

  count = marks.size / @format.block_words
  var starts: List<u32> = [0], members = List<Member>(), size: Size = 0
  starts.reserve_exact(count)
  var deliveries = List<Delivery>(), bounds = List<Size>(), ends = List<Size>(), first = 0
  per_block = (@end_move - @first_move) * @sources.sheets
  blocks_per_turn = (max_deliveries_per_turn / per_block).clamp(1, max_blocks_per_turn)
  while first < count {
    invariant every word in first * @format.block_words..marks.size {
      marks[word] == (old marks)[word]
    }

    invariant wave.has_marked_first(first_block, first, old marks, marks, starts, members[..size])

    turn_size = min(blocks_per_turn, count - first)
    @list_deliveries(first_block + first, turn_size, edit deliveries, edit bounds)

    // Each product is written after the new ones, whether or not it's one of them.
    arriving = deliveries.sum(delivery => delivery.members.size)
    members.grow_to(size + min(arriving, turn_size * @blocks.size + 1), 0)
    (start, end) = (first * @format.block_words, (first + turn_size) * @format.block_words)
    spec (before, listed) = (marks, members[..size])
    @mark_blocks(
      first_block + first,
      deliveries,
      bounds,
      edit marks[start..end],
      edit members[size..],
      edit ends,
    )
    proof wave.keeps_the_first(first_block, first, old marks, before, marks, starts, listed)
    for turn in 0..turn_size {
      invariant wave.has_marked_first(
        first_block,
        first + turn,
        old marks,
        marks,
        starts,
        members[..size + ends[bounds[turn]]],
      )

      spec (from, to) = (ends[bounds[turn]], ends[bounds[turn + 1]])
      proof {
        @format.block_of_a_part(old marks, first, first + turn_size, turn)
        @format.block_of_a_part(marks, first, first + turn_size, turn)
        prove from <= to and members[..size + to][size + from..] == members[size..][from..to]
        wave.one_more_block(
          first_block,
          first + turn,
          old marks,
          marks,
          starts,
          members[..size + from],
          members[..size + to],
        )
      }

      starts.push(u32(size + ends[bounds[turn + 1]]))
    }

    size += ends[bounds[turn_size]]
    first += turn_size
  }

  members.truncate(size)
  members.shrink_to_fit()
  Part { starts, members }
}

// Lists the deliveries for some blocks, and where each block's start and end.
inline fn Pass.list_deliveries(
  self,
  first_block: Size,
  count: Size,
  edit deliveries: List<Delivery>,
  edit bounds: List<Size>,
) {
  from self

  proved require @wave().is_valid()
  claim bounds.size == count + 1 and bounds[0] == 0 and bounds[count] == deliveries.size
  claim jobs.are_bounds(bounds, deliveries.size)
  claim every at in 0..count {
    @wave().are_deliveries(first_block + at, deliveries[bounds[at]..bounds[at + 1]])
  }

  deliveries.clear()
  bounds.clear()
  bounds.push(0)
  for at in 0..count {
    invariant bounds.size == at + 1
      and bounds[at] == deliveries.size
      and jobs.are_bounds(bounds, deliveries.size)

    @add_deliveries(first_block + at, edit deliveries)

    bounds.push(deliveries.size)
  }
}

inline fn Pass.add_deliveries(self, block: Size, edit deliveries: List<Delivery>) {
  from self

  spec wave = @wave()
  claim (old deliveries).is_prefix_of(deliveries)
    and wave.are_deliveries(block, deliveries[old deliveries.size..])

  steps = @steps.from(block)
  spec var added: [Delivery] = []
  for move in @first_move..@end_move {
    for sheet in 0..@sources.sheets {
      invariant deliveries == old deliveries + added
        and wave.has_delivered(block, added, move, sheet)

      arriving = @sources.members(@blocks.count, sheet, steps[move].block)
      if arriving.is_empty() { continue }
      arriving.prefetch(0)
      arriving.prefetch(arriving.size - 1)
      factor = @blocks.inverses[steps[move].member]
      delivery = Delivery { members: arriving, block: u32(block), factor, mark: u16(move + 1) }
      spec added = added + [delivery]
      deliveries.push(delivery)
    }
  }
}

// Makes some blocks' deliveries. It lists the new members in `added`, and in `ends` how many there
// are before and after each delivery. It's one loop, since a block's count can't be predicted.
inline fn Pass.mark_blocks(
  self,
  first_block: Size,
  deliveries: [Delivery],
  _bounds: [Size],
  edit marks: [u64],
  edit added: [Member],
  edit ends: List<Size>,
) {
  spec route = Route { wave: @wave(), first_block, bounds: _bounds }
  proved require route.is_for(deliveries)
  claim ends.size == deliveries.size + 1 and ends[0] == 0 and jobs.are_bounds(ends, added.size)
  claim every block in 0.._bounds.size - 1 {
    @wave().has_marked(
      first_block + block,
      @format.block_in(old marks, block),
      @format.block_in(marks, block),
      added[ends[_bounds[block]]..ends[_bounds[block + 1]]],
    )
  }

  var count: Size = 0
  ends.clear()
  ends.push(0)
  proof route.begins(deliveries, marks)
  for at, delivery in deliveries {
    invariant count <= added.size and ends.size == at + 1 and ends[0] == 0
    invariant route.has_made(deliveries, old marks, marks, added[..count], ends)

    if deliveries.get(at + 3) is some(later) { @format.prefetch(marks, later.block - first_block) }

    spec (before, listed) = (marks, added[..count])
    proof route.goes_to_its_block(deliveries, at, _bounds.size - 1)
    times = @blocks.times(delivery.factor)
    count += deliver(
      @format,
      delivery,
      times,
      edit marks.chunk(delivery.block - first_block, @format.block_words),
      edit added[count..],
    )
    proof route.makes_one_more(
      deliveries,
      times,
      old marks,
      before,
      marks,
      listed,
      added[..count],
      ends,
    )
    ends.push(count)
  }

  prove every block in 0.._bounds.size - 1 {
    @wave().has_marked(
      first_block + block,
      @format.block_in(old marks, block),
      @format.block_in(marks, block),
      added[ends[_bounds[block]]..ends[_bounds[block + 1]]],
    )
  } by {
    route.has_made_all(deliveries, old marks, marks, added[..count], ends, block)
  }
}

// Marks the products that are new, lists them in `added`, and returns how many there are. There's
// no branch on whether one is new, since that can't be predicted.
simd fn deliver(
  format: MarkFormat,
  delivery: Delivery,
  times_factor: [Member],
  edit block: [u64],
  edit added: [Member],
) -> Size {
  proved require 1 <= delivery.mark <= format.mask,
    every product in times_factor { product < times_factor.size }
  claim result <= added.size
    and is_delivered(
      format,
      delivery,
      times_factor,
      delivery.members.size,
      old block,
      block,
      added[..result],
    )

  marks = format.units *% u64(delivery.mark)
  var count = 0
  for turn, member in delivery.members {
    spec (before, listed) = (block, added[..count])
    product = times_factor[member]
    is_new = format.mark_if_new(edit block, product, marks, proof_only(delivery.mark))
    added[count] = product
    count += is_new
    proof one_more_is_delivered(
      format,
      delivery,
      times_factor,
      turn,
      old block,
      before,
      block,
      listed,
      added[..count],
    )
  }

  count
}
