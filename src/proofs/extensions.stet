// In a complete table, each element but the identity extends one that's a move nearer.
part of ranked

spec fn Ranked.place_at(self, rank: Int) -> Place {
  opaque

  claim if 0 <= rank < @blocks.count * @blocks.size {
    @blocks.has(result) and @blocks.rank(result) == rank
  }

  if 0 <= rank < @blocks.count * @blocks.size {
    Place { block: u32(rank / @blocks.size), member: u16(rank % @blocks.size) }
  } else {
    Place { block: 0, member: 0 }
  }
}

pub spec fn Ranked.first_move(self, rank: Int) -> Int {
  opaque

  @graph().mark_at(@marks, @place_at(rank)) - 1
}

// What's left of the element after its first move.
pub spec fn Ranked.rest(self, rank: Int) -> Int {
  opaque

  @blocks.rank(@graph().next(@place_at(rank), @first_move(rank)))
}

pub spec fn Ranked.extends(self, rank: Int, move: Int, ranks: [u32]) -> Bool {
  0 < rank < @size and @first_move(rank) == move and lists(ranks, @rest(rank))
}

// The element that's filed at that rank takes at most that many moves.
pub spec fn Ranked.is_near(self, rank: Int, depth: Int) -> Bool {
  opaque

  claim if result { 0 <= rank < @size and depth >= 0 }

  0 <= rank < @size and @graph().is_within(@place_at(rank), depth)
}

pub spec fn Ranked.is_undone_by(self, undoings: Steps, inverses: [List<Int>]) -> Bool {
  undoings.are_for(@blocks, inverses)
    and inverses.size == @moves.size
    and every at, undo in inverses { are_inverses(@blocks.chain.degree, @moves[at], undo) }
}

proof fn Ranked.has_its_rank(self, place: Place) {
  require @blocks.has(place)
  claim 0 <= @blocks.rank(place) < @blocks.count * @blocks.size
  claim @place_at(@blocks.rank(place)) == place and (@blocks.rank(place) == 0) == is_origin(place)
}

proof fn Ranked.undoing_cancels(
  self,
  undoings: Steps,
  inverses: [List<Int>],
  place: Place,
  move: Int,
) {
  spec back = @blocks.after(place, undoings, move)
  spec next = @graph().next(place, move)

  require @is_undone_by(undoings, inverses), @blocks.has(place), 0 <= move < @moves.size

  claim @blocks.has(back) and @graph().next(back, move) == place
  claim @blocks.has(next) and @blocks.after(next, undoings, move) == place

  degree = Int(@blocks.chain.degree)
  @has_inverses(@moves[move], inverses[move])
  @blocks.multiplies_rightly(undoings, inverses, place, move)
  @blocks.multiplies_rightly(@steps, @moves, back, move)
  @blocks.multiplies_rightly(@steps, @moves, place, move)
  @blocks.multiplies_rightly(undoings, inverses, next, move)
  @blocks.has_an_element(place)
  @blocks.has_an_element(@graph().next(back, move))
  @blocks.has_an_element(@blocks.after(next, undoings, move))
  groups.cancel(degree, @blocks.at(place), @moves[move], inverses[move])
}

// Just one element can extend a given one by a given move, and undoing the move leads to its place.
proof fn Ranked.one_extension(
  self,
  undoings: Steps,
  inverses: [List<Int>],
  rest: Place,
  move: Int,
  rank: Int,
) {
  spec place = @blocks.after(rest, undoings, move)

  require @is_complete(), @is_undone_by(undoings, inverses)
  require @blocks.has(rest), 0 <= move < @moves.size

  claim (0 < rank < @size and @first_move(rank) == move and @rest(rank) == @blocks.rank(rest))
    == (rank == @blocks.rank(place) and rank != 0 and @graph().mark_at(@marks, place) == move + 1)

  @undoing_cancels(undoings, inverses, rest, move)
  @has_its_rank(place)
  @has_its_rank(rest)
  if 0 < rank < @size {
    @undoing_cancels(undoings, inverses, @place_at(rank), move)
    @has_its_rank(@graph().next(@place_at(rank), move))
  }
}

pub proof fn Ranked.is_a_move_from_its_rest(self, rank: Int, depth: Int) {
  require @is_sound(), @is_complete(), 0 < rank < @size
  claim 0 <= @first_move(rank) < @moves.size
  claim @is_near(rank, depth + 1) == @is_near(@rest(rank), depth)

  place = @place_at(rank)
  prove 0 <= @first_move(rank) < @moves.size
  next = @graph().next(place, @first_move(rank))
  @blocks.multiplies_rightly(@steps, @moves, place, @first_move(rank))
  @has_its_rank(next)
  prove every gap: Size {
    if @graph().is_within(next, gap)
        and not @graph().is_within(place, gap)
        and @graph().is_within(place, depth + 1) {
      @graph().is_within(next, depth)
    }
  } by {
    if gap <= depth { @graph().stays_within(next, gap, depth) }
  }
}

pub proof fn Ranked.nearness_counts_moves(self, rank: Int, depth: Int) {
  spec degree = Int(@blocks.chain.degree)
  spec element = groups.inverse_of(@blocks.chain.with_rank(rank))

  require @is_complete(), 0 <= rank < @size

  claim @is_near(rank, depth) == groups.is_within(degree, @moves, element, depth)

  place = @place_at(rank)
  groups.has_an_inverse(degree, @blocks.at(place))
  if @is_near(rank, depth) {
    way = @graph().way_home(place, depth)
    @graph().finds_the_way_home(place, depth)
    @recipes_lead_home(element, place, way)
  }

  prove every recipe: AnyRecipe {
    if makes(degree, @moves, recipe.moves, element) and recipe.moves.size <= depth {
      @is_near(rank, depth)
    }
  } by {
    @recipes_lead_home(element, place, recipe.moves)
    @graph().walks_home(place, recipe.moves)
    @graph().stays_within(place, recipe.moves.size, depth)
  }
}
