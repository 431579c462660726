// The table that a large search moves to once its key is settled. The key's hash is perfect then,
// so each element of the group has a slot of its own, and needs no row.
//
// A slot is a mark (src/marks.stet), which gives the first move of its element's first recipe. The
// search puts each move in turn before the last level's recipes, so the first mark is the right
// one, whatever order the level is in. Blocks multiply on the other side, so each element is filed
// under its inverse's key.
import parallel
import ./allowance { lists }
import ./blocks { Blocks, Member, Place, Steps }
import ./chain { Chain, Images }
import ./cuts { Cut }
import ./graphs { Graph, is_origin }
import ./groups {
  AnyRecipe, are_inverses, composed, is_reachable, is_recipe, made_by, makes, permutes, unmoved,
}
import ./levels { Level, max_parts }
import ./marks { MarkFormat, mark_log_for, max_moves, words_per_block }
import ./passes { Pass, Wave, max_deliveries_per_block }
import ./rosters

part proofs/extensions, proofs/ranked

// A packed sheet is made in rounds, which are meant to find about this many members at most.
const round_members = 1 << 19

// About what a list costs, apart from its items.
const list_bytes = 48

// This much of the members' products, and of what the runtime adds to a chain, is scratch space.
const scratch_bytes = 6 << 20

// A member takes two bytes in a sheet. While that's made, it may be in a second list too.
const listed_bytes = 2
const listing_bytes = 2 * listed_bytes

// A tie takes half of this, in a list that may have doubled.
const tie_bytes = 32

// `level` is the deepest. `sheet_memory` is what the marks, the lookups and the chain leave of the
// limit.
pub type Ranked {
  pub readonly blocks: Blocks,
  pub readonly size: Size = 1,
  pub readonly max_size: Size,
  sheet_memory: Int,
  steps: Steps,
  format: MarkFormat,
  marks: List<u64>,
  level: Level,
  pub readonly moves: ProofOnly<List<List<Int>>>,
}
  claim @size <= @max_size
  claim @blocks.chain.is_for(@moves)
    and @steps.are_for(@blocks, @moves)
    and @moves.size <= @format.mask
  claim @marks.size == @blocks.count * @format.block_words

// Each mark is for a move that begins a shortest recipe.
pub spec fn Ranked.is_sound(self) -> Bool { @graph().leads_back(@marks) }

// It has marked just the elements that are at most that deep, and `size` counts them.
pub spec fn Ranked.has_reached(self, depth: Int) -> Bool {
  depth >= 0
    and @graph().is_level(@marks, @level, depth)
    and @size == @graph().marked(@marks, @blocks.count)
}

// It has marked every element of the group, and `size` counts them.
pub spec fn Ranked.is_complete(self) -> Bool {
  @graph().has_all(@marks) and @size == @blocks.chain.rank_count()
}

// Starts with the identity.
pub fn Ranked.new(take blocks: Blocks, moves: [Images], max_size: Size, memory: Int) -> Ranked {
  require moves.size <= max_moves, max_size >= 1
  proved require blocks.chain.is_for(moves)
  claim result.moves == moves
    and result.blocks == blocks
    and result.max_size == max_size
    and result.size == 1
  claim result.is_sound() and result.has_reached(0)

  // The estimate covers the marks and the steps, and the sheets only get what those leave.
  claim if fixed_bytes(blocks.chain, blocks.split, moves.size) returns estimate {
    8 * result.marks.size + 8 * result.steps.size() <= estimate
      and result.sheet_memory == memory - estimate
  }

  prove blocks.chain.rank_count() / blocks.size == blocks.count
  format = MarkFormat(blocks.size, moves.size)
  var marks = List.filled(blocks.count * format.block_words, u64(0))
  marks[0] = 1
  ranked = Ranked {
    level: Level.first(blocks.count),
    steps: blocks.steps(moves),
    sheet_memory: memory - fixed_bytes(blocks.chain, blocks.split, moves.size),
    blocks,
    max_size,
    format,
    marks,
    moves: proof_only(moves),
  }

  proof ranked.graph().begins(ranked.marks, ranked.level)
  ranked
}

// Returns how many key points should pick a block. Blocks are only larger than usual if they'd
// otherwise have one member each, or if they'd have more steps than members and it saves memory.
pub fn choose_split(group: Chain, move_count: Size) -> Size {
  usual = blocks.split_for(group, blocks.usual_members)
  large = blocks.split_for(group, blocks.max_members)
  usual_size = group.size_fixing(usual)
  saves_memory = memory_for(group, large, move_count, 1) < memory_for(group, usual, move_count, 1)
  if usual_size == 1 or (usual_size < move_count and saves_memory) { large } else { usual }
}

// Returns the memory that makes a table worth starting, if a hash table would hold `size` elements.
// It covers the chain, the census, and listing that many at once. That's sure to finish a group
// that's no larger, and usually finds far more. It leaves out scratch space, which is a few
// megabytes however large the group is.
pub fn memory_for(group: Chain, split: Size, move_count: Size, size: Size) -> Int {
  claim if fixed_bytes(group, split, move_count) returns fixed {
    result >= fixed + 2 * min(group.rank_count(), size)
  }

  (order, block_size) = (group.size_fixing(0), group.size_fixing(split))
  block_count = order / block_size
  (fixed, sheet) = (fixed_bytes(group, split, move_count), empty_sheet_bytes(block_count))

  // The census writes out the members, and a block has a step for each of their generators, a
  // relative, and perhaps a family.
  member_generators = group.links.get(split)?.generators.size else 0
  census = block_size * images_bytes(group) + block_count * (8 * member_generators + 32)

  // The census begins when the sheets are gone.
  fixed + max(census, 3 * sheet + listing_bytes * min(order, size))
}

// Returns what the table leaves of the memory that it was given.
pub fn Ranked.spare_bytes(self) -> Int { @sheet_memory - @bytes_of(@level) }

fn Ranked.bytes_of(self, level: Level) -> Int {
  level.sheets * empty_sheet_bytes(@blocks.count) + listed_bytes * level.roster.size
}

// Returns what the marks, the steps, the chain and the members' products take.
fn fixed_bytes(group: Chain, split: Size, move_count: Size) -> Int {
  spec members = chain.count_from(group.links, split)
  claim result
    >= group.rank_count() / members
      * (8 * (members << mark_log_for(move_count)).ceil_div(64) + 8 * move_count)

  block_size = group.size_fixing(split)
  per_block = 8 * words_per_block(block_size, move_count) + 8 * move_count

  // Each sender has a returner.
  written_out = group.links.sum(link => 2 * link.senders.size + link.generators.size)

  // The runtime may add a third to each of those, and to the members that the census writes out.
  extra = (written_out + block_size) * images_bytes(group) / 3 + 2 * block_size * block_size
  group.size_fixing(0) / block_size * per_block
    + written_out * images_bytes(group)
    + max(extra - scratch_bytes, 0)
}

fn images_bytes(group: Chain) -> Size { 2 * Int(group.degree) + list_bytes }

// A sheet has a start for each block, and two lists for each part.
fn empty_sheet_bytes(block_count: Size) -> Int { 4 * block_count + max_parts * 2 * list_bytes }

pub inline fn Ranked.prefetch(self, block: Size) { @format.prefetch(@marks, block) }

inline fn Ranked.marks_of(self, block: Size) -> [u64] { @marks.chunk(block, @format.block_words) }

// Returns the permutation's first recipe, or none if it hasn't been found.
pub fn Ranked.first_recipe(self, images: [u16]) -> List<Size>? {
  spec degree = Int(@blocks.chain.degree)
  proved require @is_sound(), permutes(degree, images)
  claim if result is some(recipe) { groups.is_shortest(degree, @moves, recipe, images) }
  claim if result is none and @is_complete() { not is_reachable(degree, @moves, images) }

  undo = chain.inverse(images)
  proof @has_inverses(images, undo)
  start = try @blocks.place(undo)
  var place = start, recipe = List<Size>()
  while place.block != 0 or place.member != 0 {
    invariant @blocks.has(place) and @graph().is_on_the_way(start, recipe, place)

    mark = @format.mark(@marks_of(place.block), place.member)
    prove mark == @graph().mark_at(@marks, place)
    move = try Size.of(Int(mark) - 1)
    proof @graph().one_step_back(@marks, start, recipe, place)
    proof @blocks.multiplies_rightly(@steps, @moves, place, move)
    recipe.push(move)
    place = @blocks.follow(place, @steps, move)
  }

  proof @has_come_back(images, start, recipe, place)
  recipe
}

// Returns the ranks of the elements whose first recipes are the move and then a given element's.
// `undoings` has a step for each move's inverse.
pub fn Ranked.extensions(
  self,
  undoings: Steps,
  inverses: ProofOnly<List<List<Int>>>,
  move: Size,
  ranks: [u32],
) -> List<u32> {
  require move < undoings.factors
  proved require @is_complete(), @is_undone_by(undoings, inverses)
  proved require every rank in ranks { rank < @size }
  claim every rank: Int { lists(result, rank) == @extends(rank, move, ranks) }

  // The loops are kept apart so that the processor can overlap many passes of each.
  places = ranks.map(rank => @blocks.follow(@blocks.place_of_rank(rank), undoings, move))
  marks = places.map(place => @format.mark(@marks_of(place.block), place.member))
  var extended = List<u32>()
  for at, place in places {
    invariant every rank: Int { lists(extended, rank) == @extends(rank, move, ranks[..at]) }

    rank = place.block * @blocks.size + place.member
    prove marks[at] == @graph().mark_at(@marks, place)
    prove every other: Int {
      @extends(other, move, [ranks[at]]) == (other == rank and rank != 0 and marks[at] == move + 1)
    } by {
      @has_its_rank(@blocks.place_of_rank(ranks[at]))
      @one_extension(undoings, inverses, @blocks.place_of_rank(ranks[at]), move, other)
    }

    // The identity has a mark, but no first move.
    if marks[at] == move + 1 and rank != 0 { extended.push(u32(rank)) }
  }

  extended
}

// Adds the next level, or as much of it as fits. Returns false if that isn't all of it.
pub fn Ranked.add_level(edit self, depth: ProofOnly<Size>) -> Bool {
  spec graph = (old self).graph()
  proved require @is_sound(), @has_reached(depth)
  claim @is_sound()
    and @size >= old @size
    and @max_size == old @max_size
    and @moves == old @moves
    and @blocks == old @blocks
  claim if result {
    @has_reached(depth + 1) and (@size > old @size or @is_complete())
  }

  // It only stops if the group has more.
  claim if not result { @size < @blocks.chain.rank_count() }

  var sources = replace(edit @level, Level {})
  if not @is_roomy(sources) { sources.roster.pack() }
  var first_move = 0
  proof graph.level_begins(@marks, sources, @level, depth)
  while first_move < @steps.factors and @unfound() > 0 {
    invariant @size == graph.marked(@marks, graph.blocks.count) and @size >= old @size
    invariant @size > old @size or graph.is_empty(@level)
    invariant first_move == @steps.factors or @can_add_sheet(sources)
    invariant sources.roster.is_packed() or first_move == 0 or first_move == @steps.factors

    vacancies = @max_size - @size
    move_count = if sources.roster.is_packed() {
      min(@moves_that_fit(sources, first_move), max_deliveries_per_block.ceil_div(sources.sheets))
    } else {
      @steps.factors
    }

    if move_count == 0 {
      @level = Level {}  // This makes room for the census.
      return false
    }

    end_move = min(first_move + move_count, @steps.factors)
    spec (before, shorter) = (@marks, @level)
    added = @add_sheet(sources, first_move, end_move)
    proof Wave { graph, sources, first_move, end_move }.one_more_sheet(
      before, @marks, shorter, @level, depth,
    )
    if added > vacancies {
      sources = Level {}  // This makes room for the work below.
      spec all = @marks
      cut = Cut { blocks: @blocks, steps: @steps, format: @format }
      cut.unmark_after(edit @marks, replace(edit @level, Level {}), first_move, vacancies)
      proof graph.still_leads_back(all, @marks)
      @size = @max_size
      return false
    }

    @size += added
    first_move = end_move
  }

  proof {
    if @unfound() == 0 {
      graph.has_no_more(@marks, sources, @level, depth, first_move)
    }

    graph.level_ends(@marks, sources, @level, depth, @steps.factors)
    if graph.is_empty(@level) { @has_run_out(depth) }
  }

  true
}

// Returns whether the next level is sure to fit in one loose sheet, with all that the runtime adds,
// and to leave room for packing it.
fn Ranked.is_roomy(self, sources: Level) -> Bool {
  most = @most_new(sources, @steps.factors)
  loose = @bytes_of(sources) + 2 * empty_sheet_bytes(@blocks.count) + listed_bytes * most
  most <= @max_size - @size and loose + loose / 2 + listed_bytes * most <= @sheet_memory
}

fn Ranked.most_new(self, sources: Level, move_count: Size) -> Int {
  min(sources.roster.size * move_count, @unfound())
}

fn Ranked.unfound(self) -> Int { @blocks.count * @blocks.size - @size }

// Returns how many moves the next sheet may cover, or 0 if there's no memory for it. Only a sheet
// of one move can go past the maximum size.
fn Ranked.moves_that_fit(self, sources: Level, first_move: Size) -> Size {
  require first_move < @steps.factors

  (unfound, vacancies) = (@unfound(), @max_size - @size)
  width = max(sources.roster.size, 1)
  most_per_move = min(width, unfound)

  // Like its members, the new sheet's starts may be in a second list too.
  taken = @bytes_of(sources)
    + @bytes_of(@level)
    + 2 * empty_sheet_bytes(@blocks.count)
    + if most_per_move > vacancies { tie_bytes * @blocks.count } else { 0 }
  room = (@sheet_memory - taken).floor_div(listing_bytes)

  sure_room = min(max(room, 0), vacancies)
  if unfound <= sure_room { return @steps.factors }
  if most_per_move > room and @count_new(sources, first_move) > room { return 0 }
  max(sure_room / width, 1)
}

// Returns the size that a move's sheet would have. No two of its products are the same.
fn Ranked.count_new(self, sources: Level, move: Size) -> Int {
  part_blocks = 1 << levels.part_log(@blocks.count)
  counts = parallel.filled_by(@blocks.count.ceil_div(part_blocks), at => {
    var count = 0
    for block in at * part_blocks..min((at + 1) * part_blocks, @blocks.count) {
      step = @steps.from(block)[move]
      (marks, times) = (@marks_of(block), @blocks.times(@blocks.inverses[step.member]))
      for sheet in 0..sources.sheets {
        arriving = sources.members(@blocks.count, sheet, step.block)
        count += arriving.count(member => @format.mark(marks, times[member]) == 0)
      }
    }

    count
  })

  counts.sum()
}

// Marks what some moves make of the sources, and returns how many are new. Those join the level.
fn Ranked.add_sheet(edit self, sources: Level, first_move: Size, end_move: Size) -> Size {
  spec wave = Wave { graph: (old self).graph(), sources, first_move, end_move }
  spec shorter = old @level
  proved require end_move <= @moves.size, @can_add_sheet(sources)
  claim wave.graph.is_closed() and wave.has_marked_all(old @marks, @marks, shorter, @level)
  claim result == @level.roster.size - shorter.roster.size
  claim if sources.roster.is_packed() { @can_add_sheet(sources) }

  proof @steps_stay_inside()
  pass = Pass { blocks: @blocks, steps: @steps, format: @format, sources, first_move, end_move }
  earlier_size = @level.roster.size
  spec var sheet: [List<Member>] = []
  if sources.roster.is_packed() {
    rounds = max(@most_new(sources, end_move - first_move).ceil_div(round_members), 1)
    part_log = rosters.part_log_for(@blocks.count, rounds * max_parts)
    while @level.roster.count < (@level.sheets + 1) * @blocks.count {
      invariant @level.roster.is_packed() and @level.sheets == shorter.sheets
      invariant @level.roster.entries() == shorter.roster.entries() + sheet
      invariant sheet.size <= @blocks.count and wave.has_marked_run(0, old @marks, @marks, sheet)

      first = @level.roster.count - @level.sheets * @blocks.count
      count = min(max_parts << part_log, @blocks.count - first)
      spec before = @marks
      round = pass.mark_parts(edit @marks, first, count, part_log)
      proof wave.one_more_run(old @marks, before, @marks, sheet, round.entries())
      spec sheet = sheet + round.entries()
      @level.roster.append(round)
    }
  } else {
    @level.roster = pass.mark_parts(edit @marks, 0, @blocks.count, levels.part_log(@blocks.count))
    spec sheet = @level.roster.entries()
  }

  @level.sheets += 1
  proof wave.makes_a_sheet(old @marks, @marks, shorter, @level, sheet)
  @level.roster.size - earlier_size
}

// Visits the members of a block that have been found.
pub inline fn Ranked.each_found(self, block: Size, visit: fn(Size)) {
  @format.each_marked(@marks_of(block), visit)
}
