// The table that a large search moves to once its key is settled. The key's hash is perfect then,
// so each element of the group has a slot of its own, and needs no row.
//
// A slot is a mark (src/marks.stet), which gives the first move of its element's first recipe. The
// search puts each move in turn before the last level's recipes, so the first mark is the right
// one, whatever order the level is in. Blocks multiply on the other side, so each element is filed
// under its inverse's key.
import ./allowance { lists }
import ./blocks { Blocks, Member, Place, Steps }
import ./chain { Images }
import ./cuts { Cut }
import ./estimates { Headroom, fixed_bytes }
import ./graphs { Graph, is_origin }
import ./groups {
  AnyRecipe, are_inverses, composed, is_reachable, is_recipe, made_by, makes, permutes, unmoved,
}
import ./levels { Level }
import ./marks { MarkFormat, max_moves }
import ./passes { Pass, Wave, max_deliveries_per_block }

part proofs/extensions, proofs/ranked

// `level` is the deepest. `sheet_memory` is what the marks, the lookups and the chain leave of the
// limit.
pub type Ranked {
  pub readonly blocks: Blocks,
  pub readonly size: Size = 1,
  pub readonly max_size: Size,
  sheet_memory: Int,
  steps: Steps,
  format: MarkFormat,
  marks: List<u64>,
  level: Level,
  pub readonly moves: ProofOnly<List<List<Int>>>,
}
  claim @size <= @max_size
  claim @blocks.chain.is_for(@moves)
    and @steps.are_for(@blocks, @moves)
    and @moves.size <= @format.mask
  claim @marks.size == @blocks.count * @format.block_words

// Each mark is for a move that begins a shortest recipe.
pub spec fn Ranked.is_sound(self) -> Bool { @graph().leads_back(@marks) }

// It has marked just the elements that are at most that deep, and `size` counts them.
pub spec fn Ranked.has_reached(self, depth: Int) -> Bool {
  depth >= 0
    and @graph().is_level(@marks, @level, depth)
    and @size == @graph().marked(@marks, @blocks.count)
}

// It has marked every element of the group, and `size` counts them.
pub spec fn Ranked.is_complete(self) -> Bool {
  @graph().has_all(@marks) and @size == @blocks.chain.rank_count()
}

pub spec fn Ranked.continues(self, earlier: Ranked) -> Bool {
  @size >= earlier.size
    and @max_size == earlier.max_size
    and @moves == earlier.moves
    and @blocks == earlier.blocks
}

// Starts with the identity.
pub fn Ranked.new(take blocks: Blocks, moves: [Images], max_size: Size, memory: Int) -> Ranked {
  require moves.size <= max_moves, max_size >= 1
  proved require blocks.chain.is_for(moves)
  claim result.moves == moves
    and result.blocks == blocks
    and result.max_size == max_size
    and result.size == 1
  claim result.is_sound() and result.has_reached(0)

  // The estimate covers the marks and the steps, and the sheets only get what those leave.
  claim if fixed_bytes(blocks.chain, blocks.split, moves.size) returns estimate {
    8 * result.marks.size + 8 * result.steps.size() <= estimate
      and result.sheet_memory == memory - estimate
  }

  prove blocks.chain.rank_count() / blocks.size == blocks.count
  format = MarkFormat(blocks.size, moves.size)
  var marks = List.filled(blocks.count * format.block_words, u64(0))
  marks[0] = 1
  ranked = Ranked {
    level: Level.first(blocks.count),
    steps: blocks.steps(moves),
    sheet_memory: memory - fixed_bytes(blocks.chain, blocks.split, moves.size),
    blocks,
    max_size,
    format,
    marks,
    moves: proof_only(moves),
  }

  proof ranked.graph().begins(ranked.marks, ranked.level)
  ranked
}

// Returns what the table leaves of the memory that it was given.
pub fn Ranked.spare_bytes(self) -> Int { @sheet_memory - @headroom().bytes_of(@level) }

pub inline fn Ranked.prefetch(self, block: Size) { @format.prefetch(@marks, block) }

inline fn Ranked.marks_of(self, block: Size) -> [u64] { @marks.chunk(block, @format.block_words) }

// Returns the permutation's first recipe, or none if it hasn't been found.
pub fn Ranked.first_recipe(self, images: [u16]) -> List<Size>? {
  spec degree = Int(@blocks.chain.degree)
  proved require @is_sound(), permutes(degree, images)
  claim if result is some(recipe) { groups.is_shortest(degree, @moves, recipe, images) }
  claim if result is none and @is_complete() { not is_reachable(degree, @moves, images) }

  undo = chain.inverse(images)
  proof @has_inverses(images, undo)
  start = try @blocks.place(undo)
  var place = start, recipe = List<Size>()
  while place.block != 0 or place.member != 0 {
    invariant @blocks.has(place) and @graph().is_on_the_way(start, recipe, place)

    mark = @format.mark(@marks_of(place.block), place.member)
    prove mark == @graph().mark_at(@marks, place)
    move = try Size.of(Int(mark) - 1)
    proof @graph().one_step_back(@marks, start, recipe, place)
    proof @blocks.multiplies_rightly(@steps, @moves, place, move)
    recipe.push(move)
    place = @blocks.follow(place, @steps, move)
  }

  proof @has_come_back(images, start, recipe, place)
  recipe
}

// Returns the ranks of the elements whose first recipes are the move and then a given element's.
// `undoings` has a step for each move's inverse.
pub fn Ranked.extensions(
  self,
  undoings: Steps,
  inverses: ProofOnly<List<List<Int>>>,
  move: Size,
  ranks: [u32],
) -> List<u32> {
  require move < undoings.factors
  proved require @is_complete(), @is_undone_by(undoings, inverses)
  proved require every rank in ranks { rank < @size }
  claim every rank: Int { lists(result, rank) == @extends(rank, move, ranks) }

  // The loops are kept apart so that the processor can overlap many passes of each.
  places = ranks.map(rank => @blocks.follow(@blocks.place_of_rank(rank), undoings, move))
  marks = places.map(place => @format.mark(@marks_of(place.block), place.member))
  var extended = List<u32>()
  for at, place in places {
    invariant every rank: Int { lists(extended, rank) == @extends(rank, move, ranks[..at]) }

    rank = place.block * @blocks.size + place.member
    prove marks[at] == @graph().mark_at(@marks, place)
    prove every other: Int {
      @extends(other, move, [ranks[at]]) == (other == rank and rank != 0 and marks[at] == move + 1)
    } by {
      @has_its_rank(@blocks.place_of_rank(ranks[at]))
      @one_extension(undoings, inverses, @blocks.place_of_rank(ranks[at]), move, other)
    }

    // The identity has a mark, but no first move.
    if marks[at] == move + 1 and rank != 0 { extended.push(u32(rank)) }
  }

  extended
}

// How far a table got. `depth` is that of its farthest element.
pub data Reach { depth: Size, is_complete: Bool }

// Adds levels to a new table, until it has the whole group or no room for more.
pub fn Ranked.fill(edit self) -> Reach {
  proved require @is_sound(), @has_reached(0)
  claim @is_sound() and @continues(old self)
  claim if result.is_complete { @is_complete() } else { @size < @blocks.chain.rank_count() }

  var depth: Size = 0
  loop {
    // It has just the elements that take at most `depth` moves.
    invariant @is_sound() and @continues(old self) and @has_reached(depth)

    earlier_size = @size
    did_fit = @add_level(proof_only(depth))
    if @size > earlier_size { depth += 1 }
    if not did_fit or @size == earlier_size { return Reach { depth, is_complete: did_fit } }
  }
}

// Adds the next level, or as much of it as fits. Returns false if that isn't all of it.
fn Ranked.add_level(edit self, depth: ProofOnly<Size>) -> Bool {
  proved require @is_sound(), @has_reached(depth)
  claim @is_sound() and @continues(old self)
  claim if result {
    @has_reached(depth + 1) and (@size > old @size or @is_complete())
  }

  // It only stops if the group has more.
  claim if not result { @size < @blocks.chain.rank_count() }

  if @unfound() == 0 {
    @add_empty_level(depth)
  } else if @headroom().can_stay_loose(@level, @steps.factors) {
    @add_loose_level(depth)
  } else if not @add_packed_level(depth) {
    return false
  }

  proof if @graph().is_empty(@level) { @has_run_out(depth) }
  true
}

// Once every element has been found, the moves can bring nothing.
fn Ranked.add_empty_level(edit self, _depth: ProofOnly<Size>) {
  spec graph = (old self).graph()
  spec sources = old @level
  proved require @is_sound(), @has_reached(_depth), @unfound() == 0
  claim @is_sound() and @continues(old self) and @has_added_level(old self, _depth)

  @level = Level {}
  proof {
    graph.level_begins(@marks, sources, @level, _depth)
    graph.has_no_more(@marks, sources, @level, _depth, 0)
    graph.level_ends(@marks, sources, @level, _depth, @steps.factors)
  }
}

// Adds the whole level in one pass.
fn Ranked.add_loose_level(edit self, _depth: ProofOnly<Size>) {
  spec graph = (old self).graph()
  proved require @is_sound(), @has_reached(_depth)
  claim @is_sound() and @continues(old self) and @has_added_level(old self, _depth)

  sources = replace(edit @level, Level {})
  proof @steps_stay_inside()
  proof graph.level_begins(@marks, sources, Level {}, _depth)
  pass = Pass {
    blocks: @blocks,
    steps: @steps,
    format: @format,
    sources,
    first_move: 0,
    end_move: @steps.factors,
  }

  @level = pass.loose_level(edit @marks)
  proof pass.wave().one_more_sheet(old @marks, @marks, Level {}, @level, _depth)
  proof graph.level_ends(@marks, sources, @level, _depth, @steps.factors)

  if @level.roster.size > @max_size - @size { panic("a level is only loose if it's sure to fit") }
  @size += @level.roster.size
}

// Adds the level a few moves at a time, for as long as those fit. Returns false if some didn't.
fn Ranked.add_packed_level(edit self, _depth: ProofOnly<Size>) -> Bool {
  spec graph = (old self).graph()
  proved require @is_sound(), @has_reached(_depth)
  claim @is_sound() and @continues(old self)
  claim if result { @has_added_level(old self, _depth) } else { @size < @blocks.chain.rank_count() }

  var sources = replace(edit @level, Level {}), first_move = 0
  sources.roster.pack()
  proof graph.level_begins(@marks, sources, @level, _depth)
  while first_move < @steps.factors and @unfound() > 0 {
    invariant @size == graph.marked(@marks, graph.blocks.count) and @size >= old @size
    invariant @size > old @size or graph.is_empty(@level)
    invariant @level.has_packed_sheets(@blocks.count)

    move_count = @moves_in_next_sheet(sources, first_move)
    if move_count == 0 {
      @level = Level {}  // This makes room for the census.
      return false
    }

    end_move = min(first_move + move_count, @steps.factors)
    spec (before, shorter) = (@marks, @level)
    added = @add_packed_sheet(sources, first_move, end_move)
    spec wave = Wave { graph, sources, first_move, end_move }
    proof wave.one_more_sheet(before, @marks, shorter, @level, _depth)
    if added > @max_size - @size {
      sources = Level {}  // This makes room for the cut.
      @cut_to_max_size(first_move)
      return false
    }

    @size += added
    first_move = end_move
  }

  proof {
    if @unfound() == 0 {
      graph.has_no_more(@marks, sources, @level, _depth, first_move)
    }

    graph.level_ends(@marks, sources, @level, _depth, @steps.factors)
  }

  true
}

// Returns 0 if there's no memory for another sheet.
fn Ranked.moves_in_next_sheet(self, sources: Level, first_move: Size) -> Size {
  fitting = @headroom()
    .moves_that_fit(sources, @level, @steps.factors, () => { @count_new(sources, first_move) })

  min(fitting, max_deliveries_per_block.ceil_div(sources.sheets))
}

// Marks what some moves make of the sources, and returns how many are new. Those join the level.
fn Ranked.add_packed_sheet(edit self, sources: Level, first_move: Size, end_move: Size) -> Size {
  spec wave = Wave { graph: (old self).graph(), sources, first_move, end_move }
  spec shorter = old @level
  proved require end_move <= @moves.size, @level.has_packed_sheets(@blocks.count)
  claim wave.graph.is_closed() and wave.has_marked_all(old @marks, @marks, shorter, @level)
  claim result == @level.roster.size - shorter.roster.size
  claim @level.has_packed_sheets(@blocks.count)

  proof @steps_stay_inside()
  (earlier_size, most_new) =
    (@level.roster.size, @headroom().most_new(sources, end_move - first_move))
  pass = Pass { blocks: @blocks, steps: @steps, format: @format, sources, first_move, end_move }
  pass.add_packed_sheet(edit @marks, edit @level, most_new)
  @level.roster.size - earlier_size
}

// Keeps as much of the last sheet, which is for that move, as brings the table to its maximum size.
// The command only gets here at 4,294,967,295 elements.
fn Ranked.cut_to_max_size(edit self, move: Size) {
  proved require @is_sound()
  claim @is_sound() and @size == @max_size

  cut = Cut { blocks: @blocks, steps: @steps, format: @format }
  cut.unmark_after(edit @marks, replace(edit @level, Level {}), move, @max_size - @size)
  proof @graph().still_leads_back(old @marks, @marks)
  @size = @max_size
}

fn Ranked.headroom(self) -> Headroom {
  Headroom {
    block_count: @blocks.count,
    sheet_memory: @sheet_memory,
    vacancies: @max_size - @size,
    unfound: @unfound(),
  }
}

// Returns the size that a move's sheet would have.
fn Ranked.count_new(self, sources: Level, move: Size) -> Int {
  Pass {
    blocks: @blocks,
    steps: @steps,
    format: @format,
    sources,
    first_move: move,
    end_move: move + 1,
  }.count_new(@marks)
}

fn Ranked.unfound(self) -> Int { @blocks.count * @blocks.size - @size }

// Visits the members of a block that have been found.
pub inline fn Ranked.each_found(self, block: Size, visit: fn(Size)) {
  @format.each_marked(@marks_of(block), visit)
}
