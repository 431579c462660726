// The table that a large search moves to once its key is settled. The key's hash is perfect then,
// so each element of the group has a slot of its own, and needs no row.
//
// A slot is a mark (src/marks.stet), which gives the first move of its element's first recipe. The
// search puts each move in turn before the last level's recipes, so the first mark is the right
// one, whatever order the level is in. Blocks multiply on the other side, so each element is filed
// under its inverse's key.
import ./allowance { lists }
import ./blocks { Blocks, Member, Place, Steps }
import ./chain { Chain, Images }
import ./cuts { Cut }
import ./estimates { Headroom, fixed_bytes, memory_for }
import ./graphs { Graph, is_origin }
import ./groups {
  AnyRecipe, are_inverses, composed, is_reachable, is_recipe, made_by, makes, permutes, unmoved,
}
import ./levels { Level, max_parts }
import ./marks { MarkFormat, max_moves }
import ./passes { Pass, Wave, max_deliveries_per_block }
import ./rosters

part proofs/extensions, proofs/ranked

// A packed sheet is made in rounds, which are meant to find about this many members at most.
const round_members = 1 << 19

// `level` is the deepest. `sheet_memory` is what the marks, the lookups and the chain leave of the
// limit.
pub type Ranked {
  pub readonly blocks: Blocks,
  pub readonly size: Size = 1,
  pub readonly max_size: Size,
  sheet_memory: Int,
  steps: Steps,
  format: MarkFormat,
  marks: List<u64>,
  level: Level,
  pub readonly moves: ProofOnly<List<List<Int>>>,
}
  claim @size <= @max_size
  claim @blocks.chain.is_for(@moves)
    and @steps.are_for(@blocks, @moves)
    and @moves.size <= @format.mask
  claim @marks.size == @blocks.count * @format.block_words

// Each mark is for a move that begins a shortest recipe.
pub spec fn Ranked.is_sound(self) -> Bool { @graph().leads_back(@marks) }

// It has marked just the elements that are at most that deep, and `size` counts them.
pub spec fn Ranked.has_reached(self, depth: Int) -> Bool {
  depth >= 0
    and @graph().is_level(@marks, @level, depth)
    and @size == @graph().marked(@marks, @blocks.count)
}

// It has marked every element of the group, and `size` counts them.
pub spec fn Ranked.is_complete(self) -> Bool {
  @graph().has_all(@marks) and @size == @blocks.chain.rank_count()
}

// Starts with the identity.
pub fn Ranked.new(take blocks: Blocks, moves: [Images], max_size: Size, memory: Int) -> Ranked {
  require moves.size <= max_moves, max_size >= 1
  proved require blocks.chain.is_for(moves)
  claim result.moves == moves
    and result.blocks == blocks
    and result.max_size == max_size
    and result.size == 1
  claim result.is_sound() and result.has_reached(0)

  // The estimate covers the marks and the steps, and the sheets only get what those leave.
  claim if fixed_bytes(blocks.chain, blocks.split, moves.size) returns estimate {
    8 * result.marks.size + 8 * result.steps.size() <= estimate
      and result.sheet_memory == memory - estimate
  }

  prove blocks.chain.rank_count() / blocks.size == blocks.count
  format = MarkFormat(blocks.size, moves.size)
  var marks = List.filled(blocks.count * format.block_words, u64(0))
  marks[0] = 1
  ranked = Ranked {
    level: Level.first(blocks.count),
    steps: blocks.steps(moves),
    sheet_memory: memory - fixed_bytes(blocks.chain, blocks.split, moves.size),
    blocks,
    max_size,
    format,
    marks,
    moves: proof_only(moves),
  }

  proof ranked.graph().begins(ranked.marks, ranked.level)
  ranked
}

// Returns how many key points should pick a block. Blocks are only larger than usual if they'd
// otherwise have one member each, or if they'd have more steps than members and it saves memory.
pub fn choose_split(group: Chain, move_count: Size) -> Size {
  usual = blocks.split_for(group, blocks.usual_members)
  large = blocks.split_for(group, blocks.max_members)
  usual_size = group.size_fixing(usual)
  saves_memory = memory_for(group, large, move_count, 1) < memory_for(group, usual, move_count, 1)
  if usual_size == 1 or (usual_size < move_count and saves_memory) { large } else { usual }
}

// Returns what the table leaves of the memory that it was given.
pub fn Ranked.spare_bytes(self) -> Int { @sheet_memory - @headroom().bytes_of(@level) }

pub inline fn Ranked.prefetch(self, block: Size) { @format.prefetch(@marks, block) }

inline fn Ranked.marks_of(self, block: Size) -> [u64] { @marks.chunk(block, @format.block_words) }

// Returns the permutation's first recipe, or none if it hasn't been found.
pub fn Ranked.first_recipe(self, images: [u16]) -> List<Size>? {
  spec degree = Int(@blocks.chain.degree)
  proved require @is_sound(), permutes(degree, images)
  claim if result is some(recipe) { groups.is_shortest(degree, @moves, recipe, images) }
  claim if result is none and @is_complete() { not is_reachable(degree, @moves, images) }

  undo = chain.inverse(images)
  proof @has_inverses(images, undo)
  start = try @blocks.place(undo)
  var place = start, recipe = List<Size>()
  while place.block != 0 or place.member != 0 {
    invariant @blocks.has(place) and @graph().is_on_the_way(start, recipe, place)

    mark = @format.mark(@marks_of(place.block), place.member)
    prove mark == @graph().mark_at(@marks, place)
    move = try Size.of(Int(mark) - 1)
    proof @graph().one_step_back(@marks, start, recipe, place)
    proof @blocks.multiplies_rightly(@steps, @moves, place, move)
    recipe.push(move)
    place = @blocks.follow(place, @steps, move)
  }

  proof @has_come_back(images, start, recipe, place)
  recipe
}

// Returns the ranks of the elements whose first recipes are the move and then a given element's.
// `undoings` has a step for each move's inverse.
pub fn Ranked.extensions(
  self,
  undoings: Steps,
  inverses: ProofOnly<List<List<Int>>>,
  move: Size,
  ranks: [u32],
) -> List<u32> {
  require move < undoings.factors
  proved require @is_complete(), @is_undone_by(undoings, inverses)
  proved require every rank in ranks { rank < @size }
  claim every rank: Int { lists(result, rank) == @extends(rank, move, ranks) }

  // The loops are kept apart so that the processor can overlap many passes of each.
  places = ranks.map(rank => @blocks.follow(@blocks.place_of_rank(rank), undoings, move))
  marks = places.map(place => @format.mark(@marks_of(place.block), place.member))
  var extended = List<u32>()
  for at, place in places {
    invariant every rank: Int { lists(extended, rank) == @extends(rank, move, ranks[..at]) }

    rank = place.block * @blocks.size + place.member
    prove marks[at] == @graph().mark_at(@marks, place)
    prove every other: Int {
      @extends(other, move, [ranks[at]]) == (other == rank and rank != 0 and marks[at] == move + 1)
    } by {
      @has_its_rank(@blocks.place_of_rank(ranks[at]))
      @one_extension(undoings, inverses, @blocks.place_of_rank(ranks[at]), move, other)
    }

    // The identity has a mark, but no first move.
    if marks[at] == move + 1 and rank != 0 { extended.push(u32(rank)) }
  }

  extended
}

// Adds the next level, or as much of it as fits. Returns false if that isn't all of it.
pub fn Ranked.add_level(edit self, depth: ProofOnly<Size>) -> Bool {
  spec graph = (old self).graph()
  proved require @is_sound(), @has_reached(depth)
  claim @is_sound()
    and @size >= old @size
    and @max_size == old @max_size
    and @moves == old @moves
    and @blocks == old @blocks
  claim if result {
    @has_reached(depth + 1) and (@size > old @size or @is_complete())
  }

  // It only stops if the group has more.
  claim if not result { @size < @blocks.chain.rank_count() }

  var sources = replace(edit @level, Level {})
  if not @headroom().fits_loose_sheet(sources, @steps.factors) { sources.roster.pack() }
  var first_move = 0
  proof graph.level_begins(@marks, sources, @level, depth)
  while first_move < @steps.factors and @unfound() > 0 {
    invariant @size == graph.marked(@marks, graph.blocks.count) and @size >= old @size
    invariant @size > old @size or graph.is_empty(@level)
    invariant first_move == @steps.factors or @can_add_sheet(sources)
    invariant sources.roster.is_packed() or first_move == 0 or first_move == @steps.factors

    vacancies = @max_size - @size
    move_count = if sources.roster.is_packed() {
      fitting = @headroom()
        .moves_that_fit(sources, @level, @steps.factors, () => @count_new(sources, first_move))
      min(fitting, max_deliveries_per_block.ceil_div(sources.sheets))
    } else {
      @steps.factors
    }

    if move_count == 0 {
      @level = Level {}  // This makes room for the census.
      return false
    }

    end_move = min(first_move + move_count, @steps.factors)
    spec (before, shorter) = (@marks, @level)
    added = @add_sheet(sources, first_move, end_move)
    proof Wave { graph, sources, first_move, end_move }.one_more_sheet(
      before, @marks, shorter, @level, depth,
    )
    if added > vacancies {
      sources = Level {}  // This makes room for the work below.
      spec all = @marks
      cut = Cut { blocks: @blocks, steps: @steps, format: @format }
      cut.unmark_after(edit @marks, replace(edit @level, Level {}), first_move, vacancies)
      proof graph.still_leads_back(all, @marks)
      @size = @max_size
      return false
    }

    @size += added
    first_move = end_move
  }

  proof {
    if @unfound() == 0 {
      graph.has_no_more(@marks, sources, @level, depth, first_move)
    }

    graph.level_ends(@marks, sources, @level, depth, @steps.factors)
    if graph.is_empty(@level) { @has_run_out(depth) }
  }

  true
}

fn Ranked.headroom(self) -> Headroom {
  Headroom {
    block_count: @blocks.count,
    sheet_memory: @sheet_memory,
    vacancies: @max_size - @size,
    unfound: @unfound(),
  }
}

// Returns the size that a move's sheet would have.
fn Ranked.count_new(self, sources: Level, move: Size) -> Int {
  Pass {
    blocks: @blocks,
    steps: @steps,
    format: @format,
    sources,
    first_move: move,
    end_move: move + 1,
  }.count_new(@marks)
}

fn Ranked.unfound(self) -> Int { @blocks.count * @blocks.size - @size }

// Marks what some moves make of the sources, and returns how many are new. Those join the level.
fn Ranked.add_sheet(edit self, sources: Level, first_move: Size, end_move: Size) -> Size {
  spec wave = Wave { graph: (old self).graph(), sources, first_move, end_move }
  spec shorter = old @level
  proved require end_move <= @moves.size, @can_add_sheet(sources)
  claim wave.graph.is_closed() and wave.has_marked_all(old @marks, @marks, shorter, @level)
  claim result == @level.roster.size - shorter.roster.size
  claim if sources.roster.is_packed() { @can_add_sheet(sources) }

  proof @steps_stay_inside()
  pass = Pass { blocks: @blocks, steps: @steps, format: @format, sources, first_move, end_move }
  earlier_size = @level.roster.size
  spec var sheet: [List<Member>] = []
  if sources.roster.is_packed() {
    rounds = max(@headroom().most_new(sources, end_move - first_move).ceil_div(round_members), 1)
    part_log = rosters.part_log_for(@blocks.count, rounds * max_parts)
    while @level.roster.count < (@level.sheets + 1) * @blocks.count {
      invariant @level.roster.is_packed() and @level.sheets == shorter.sheets
      invariant @level.roster.entries() == shorter.roster.entries() + sheet
      invariant sheet.size <= @blocks.count and wave.has_marked_run(0, old @marks, @marks, sheet)

      first = @level.roster.count - @level.sheets * @blocks.count
      count = min(max_parts << part_log, @blocks.count - first)
      spec before = @marks
      round = pass.mark_parts(edit @marks, first, count, part_log)
      proof wave.one_more_run(old @marks, before, @marks, sheet, round.entries())
      spec sheet = sheet + round.entries()
      @level.roster.append(round)
    }
  } else {
    @level.roster = pass.mark_parts(edit @marks, 0, @blocks.count, levels.part_log(@blocks.count))
    spec sheet = @level.roster.entries()
  }

  @level.sheets += 1
  proof wave.makes_a_sheet(old @marks, @marks, shorter, @level, sheet)
  @level.roster.size - earlier_size
}

// Visits the members of a block that have been found.
pub inline fn Ranked.each_found(self, block: Size, visit: fn(Size)) {
  @format.each_marked(@marks_of(block), visit)
}
