// What a ranked table and its chain are charged against the memory limit.
import ./blocks
import ./chain { Chain }
import ./levels { Level }
import ./marks { mark_log_for, words_per_block }
import ./overheads

// A chain may take this much scratch space, beyond any memory that's spare.
const chain_scratch_bytes = 4 << 20

// This much of the members' products, and of what the runtime adds to a chain, is scratch space.
const table_scratch_bytes = 6 << 20

// A permutation that's written out takes this much for each point.
const point_bytes = 2

// A chain writes out each sender, and the returner that undoes it.
const copies_per_sender = 2

// A member takes two bytes in a sheet. While that's made, it may be in a second list too.
const member_bytes = 2
const new_member_bytes = 2 * member_bytes

// A cut's tie takes half of this, in a list that may have doubled.
pub const tie_bytes = 32

// Returns how many senders a chain on that many points may have, if that much memory is spare.
// Returns none if no chain should be made. That's so if no point moves, or if a block couldn't have
// a member for each place that the last key point goes.
pub fn sender_budget(degree: Size, spare_bytes: Size) -> Size? {
  claim (result is not none) == (1 <= degree <= blocks.max_members)

  if degree == 0 or degree > blocks.max_members { return none }
  bytes = chain_scratch_bytes + overheads.small_lists_within(spare_bytes)
  bytes / (copies_per_sender * point_bytes * degree)
}

// Returns the memory that makes a table worth starting, if a hash table would hold `size` elements.
// It covers the chain, the census, and a sheet of that many. That's sure to finish a group that's
// no larger, and usually finds far more. It leaves out scratch space, which is a few megabytes
// however large the group is.
pub fn memory_for(group: Chain, split: Size, move_count: Size, size: Size) -> Int {
  claim if fixed_bytes(group, split, move_count) returns fixed {
    result >= fixed + 2 * min(group.rank_count(), size)
  }

  (order, block_size) = (group.size_fixing(0), group.size_fixing(split))
  block_count = order / block_size
  (fixed, sheet) = (fixed_bytes(group, split, move_count), empty_sheet_bytes(block_count))

  // The census writes out the members, and a block has a step for each of their generators, a
  // relative, and perhaps a family.
  member_generators = group.links.get(split)?.generators.size else 0
  census =
    block_size * images_bytes(group) + block_count * (blocks.step_bytes * member_generators + 32)

  // The census begins when the sheets are gone.
  fixed + max(census, 3 * sheet + new_member_bytes * min(order, size))
}

// Returns what the marks, the steps, the chain and the members' products take.
pub fn fixed_bytes(group: Chain, split: Size, move_count: Size) -> Int {
  spec members = chain.count_from(group.links, split)
  claim result
    >= group.rank_count() / members
      * (8 * (members << mark_log_for(move_count)).ceil_div(64) + 8 * move_count)

  block_size = group.size_fixing(split)
  per_block = 8 * words_per_block(block_size, move_count) + blocks.step_bytes * move_count

  written_out =
    group.links.sum(link => copies_per_sender * link.senders.size + link.generators.size)

  // The runtime adds to each of those, and to the members that the census writes out.
  extra = overheads.of_small_lists((written_out + block_size) * images_bytes(group))
    + member_bytes * block_size * block_size
  group.size_fixing(0) / block_size * per_block
    + written_out * images_bytes(group)
    + max(extra - table_scratch_bytes, 0)
}

fn images_bytes(group: Chain) -> Size { point_bytes * Int(group.degree) + overheads.per_list }

// A sheet has a start for each block, and a loose one has two lists for each part. A packed sheet
// shares its level's two lists, but it's charged the same.
pub fn empty_sheet_bytes(block_count: Size) -> Int {
  4 * block_count + levels.max_parts * 2 * overheads.per_list
}

// What a table has left as it adds a level. Its levels may take `sheet_memory` between them. It may
// count `vacancies` more elements, and the group has `unfound` more.
pub data Headroom { block_count: Size, sheet_memory: Int, vacancies: Int, unfound: Int }

pub fn Headroom.bytes_of(self, level: Level) -> Int {
  level.sheets * empty_sheet_bytes(@block_count) + member_bytes * level.roster.size
}

// Like its members, a new sheet's starts may be in a second list too.
fn Headroom.new_sheet_bytes(self) -> Int { 2 * empty_sheet_bytes(@block_count) }

// Returns the most new elements that so many moves can make of the sources.
pub fn Headroom.most_new(self, sources: Level, move_count: Size) -> Int {
  min(sources.roster.size * move_count, @unfound)
}

// Returns whether the next level is sure to fit in one loose sheet, with all that the runtime adds,
// and to leave room for packing it. Once a level has been packed, so are all that follow it.
pub fn Headroom.can_stay_loose(self, sources: Level, move_count: Size) -> Bool {
  most = @most_new(sources, move_count)
  loose = @bytes_of(sources) + @new_sheet_bytes() + member_bytes * most
  not sources.roster.is_packed()
    and most <= @vacancies
    and loose + overheads.of_loose_lists(loose) + member_bytes * most <= @sheet_memory
}

// Returns how many moves the level's next packed sheet may cover, or 0 if there's no memory for it.
// Only a sheet of one move can go past the vacancies. `count_next` gives the size that the next
// move's sheet would have, which takes long to find out.
pub fn Headroom.moves_that_fit(
  self,
  sources: Level,
  level: Level,
  move_count: Size,
  count_next: fn() -> Int,
) -> Size {
  width = max(sources.roster.size, 1)
  most_per_move = min(width, @unfound)
  taken = @bytes_of(sources)
    + @bytes_of(level)
    + @new_sheet_bytes()
    + if most_per_move > @vacancies { tie_bytes * @block_count } else { 0 }
  room = (@sheet_memory - taken).floor_div(new_member_bytes)

  sure_room = min(max(room, 0), @vacancies)
  if @unfound <= sure_room { return move_count }
  if most_per_move > room and count_next() > room { return 0 }
  max(sure_room / width, 1)
}
