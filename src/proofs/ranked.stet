// Why marking level by level finds the whole group, and leaves a shortest recipe for each element.
part of ranked

// The places, and where the moves lead from them.
pub spec data Graph { blocks: Blocks, steps: Steps, format: MarkFormat }

pub spec fn Ranked.graph(self) -> Graph {
  Graph { blocks: @blocks, steps: @steps, format: @format }
}

spec fn is_origin(place: Place) -> Bool { place.block == 0 and place.member == 0 }

spec fn Graph.next(self, place: Place, move: Int) -> Place { @blocks.after(place, @steps, move) }

spec fn Graph.is_closed(self) -> Bool {
  opaque

  every place: Place {
    every move in 0..@steps.factors {
      if @blocks.has(place) { @blocks.has(@next(place, move)) }
    }
  }
}

// At most that many moves lead from the place to the identity's.
spec fn Graph.is_within(self, place: Place, depth: Int) -> Bool {
  opaque

  decreases depth
  claim depth > 0 or result == (depth == 0 and is_origin(place))

  depth >= 0
    and (is_origin(place)
      or (depth > 0
        and any move in 0..@steps.factors { @is_within(@next(place, move), depth - 1) }))
}

spec fn Graph.is_nearer(self, a: Place, b: Place) -> Bool {
  opaque

  any depth: Size { @is_within(a, depth) and not @is_within(b, depth) }
}

spec fn Graph.mark_at(self, marks: [u64], place: Place) -> Int {
  @format.mark_in(@format.block_in(marks, place.block), place.member)
}

// How many marks the first blocks have.
spec fn Graph.marked(self, marks: [u64], count: Int) -> Int {
  claim 0 <= result <= max(count, 0) * @blocks.size

  if count <= 0 {
    0
  } else {
    @marked(marks, count - 1) + @format.count_in(@format.block_in(marks, count - 1), @blocks.size)
  }
}

spec fn Graph.gained(self, before: [u64], after: [u64], count: Int) -> Int {
  @marked(after, count) - @marked(before, count)
}

spec fn Graph.members_in(self, level: Level, sheet: Int, block: Int) -> [Member] {
  level.members_in(@blocks.count, sheet, block)
}

spec fn Graph.lists(self, level: Level, place: Place) -> Bool {
  any sheet in 0..level.sheets { @members_in(level, sheet, place.block).has(place.member) }
}

spec fn Graph.is_empty(self, level: Level) -> Bool {
  opaque

  claim if level.sheets == 0 { result }

  every place: Place { not (@blocks.has(place) and @lists(level, place)) }
}

spec fn Graph.leads_back(self, marks: [u64]) -> Bool {
  opaque

  every place: Place {
    if @blocks.has(place) and not is_origin(place) and @mark_at(marks, place) != 0 {
      @mark_at(marks, place) <= @steps.factors
        and @is_nearer(@next(place, @mark_at(marks, place) - 1), place)
    }
  }
}

spec fn Graph.has_all(self, marks: [u64]) -> Bool {
  every place: Place {
    if @blocks.has(place) { @mark_at(marks, place) != 0 }
  }
}

spec fn Graph.is_at_depth(self, place: Place, depth: Int) -> Bool {
  @is_within(place, depth) and not @is_within(place, depth - 1)
}

spec fn Graph.is_level(self, marks: [u64], level: Level, depth: Int) -> Bool {
  opaque

  every place: Place {
    if @blocks.has(place) {
      (@mark_at(marks, place) != 0) == @is_within(place, depth)
        and @lists(level, place) == @is_at_depth(place, depth)
    }
  }
}

// The level after `depth` has all that the first moves bring to this place.
spec fn Graph.is_partway_at(
  self,
  marks: [u64],
  sources: Level,
  level: Level,
  depth: Int,
  moves: Int,
  place: Place,
) -> Bool {
  is_marked = @mark_at(marks, place) != 0
  @lists(sources, place) == @is_at_depth(place, depth)
    and @lists(level, place) == (is_marked and not @is_within(place, depth))
    and if is_marked {
      @is_within(place, depth + 1)
    } else {
      not @is_within(place, depth)
        and every move in 0..moves { not @is_within(@next(place, move), depth) }
    }
}

spec fn Graph.is_partway(
  self,
  marks: [u64],
  sources: Level,
  level: Level,
  depth: Int,
  moves: Int,
) -> Bool {
  opaque

  every place: Place {
    if @blocks.has(place) { @is_partway_at(marks, sources, level, depth, moves, place) }
  }
}

proof fn Graph.stays_within(self, place: Place, depth: Int, deeper: Int) {
  require depth <= deeper
  decreases max(depth, 0)
  claim if @is_within(place, depth) { @is_within(place, deeper) }

  if depth > 0 {
    prove every move in 0..@steps.factors {
      if @is_within(@next(place, move), depth - 1) { @is_within(@next(place, move), deeper - 1) }
    } by {
      @stays_within(@next(place, move), depth - 1, deeper - 1)
    }
  }
}

proof fn Graph.begins(self, marks: [u64], level: Level) {
  require marks.size == @blocks.count * @format.block_words,
    every at, word in marks { word == Int(at == 0) }
  require level.sheets == 1,
    every block in 0..@blocks.count {
      level.roster.entries().get(block) is some(members)
        and members == if block == 0 { [Member(0)] } else { [] }
    }

  claim @leads_back(marks) and @is_level(marks, level, 0) and @marked(marks, @blocks.count) == 1

  prove every block in 0..@blocks.count {
    every member in 0..@blocks.size {
      (@format.mark_in(@format.block_in(marks, block), member) != 0) == (block == 0 and member == 0)
    }
  } by {
    @format.only_the_first_mark(marks, block, member)
  }

  prove every block in 0..@blocks.count {
    @format.count_in(@format.block_in(marks, block), @blocks.size) == Int(block == 0)
  } by {
    @format.counts_the_first(@format.block_in(marks, block), Int(block == 0), @blocks.size)
  }

  prove every count in 0..@blocks.count + 1 { @marked(marks, count) == min(count, 1) }
  prove every place: Place {
    if @blocks.has(place) { @lists(level, place) == is_origin(place) }
  } by {
    unfold level.members_in(@blocks.count, 0, place.block)
  }
}

proof fn Graph.level_begins(self, marks: [u64], sources: Level, level: Level, depth: Int) {
  require @is_level(marks, sources, depth), level.sheets == 0
  claim @is_partway(marks, sources, level, depth, 0)

  prove every place: Place {
    if @blocks.has(place) { @is_partway_at(marks, sources, level, depth, 0, place) }
  } by {
    @stays_within(place, depth, depth + 1)
  }
}

proof fn Graph.one_place(
  self,
  wave: Wave,
  before: [u64],
  after: [u64],
  shorter: Level,
  level: Level,
  depth: Size,
  place: Place,
) {
  spec mark = @mark_at(after, place)

  require wave.graph == self,
    @is_closed(),
    0 <= wave.first_move <= wave.end_move <= @steps.factors,
    @blocks.has(place)
  require @is_partway(before, wave.sources, shorter, depth, wave.first_move),
    wave.has_marked_all(before, after, shorter, level)

  claim @is_partway_at(after, wave.sources, level, depth, wave.end_move, place)
  claim mark == @mark_at(before, place)
    or (mark <= @steps.factors and @is_nearer(@next(place, mark - 1), place))

  added = @members_in(level, shorter.sheets, place.block)
  prove @is_partway_at(before, wave.sources, shorter, depth, wave.first_move, place)

  prove every move in 0..@steps.factors {
    wave.arrives(place.block, place.member, move) == @is_at_depth(@next(place, move), depth)
  }

  if added.has(place.member) {
    prove @is_within(@next(place, mark - 1), depth) and not @is_within(place, depth)
  }
}

proof fn Wave.gains_what_it_lists(self, before: [u64], after: [u64], level: Level, count: Int) {
  require every block in 0..count { @has_marked_block(block, before, after, level) }
  claim @graph.gained(before, after, count) >= 0
  claim every block in 0..count {
    @graph.members_in(level, level.sheets - 1, block).size <= @graph.gained(before, after, count)
  }

  if count > 0 { @gains_what_it_lists(before, after, level, count - 1) }
}

proof fn Graph.one_more_sheet(
  self,
  wave: Wave,
  before: [u64],
  after: [u64],
  shorter: Level,
  level: Level,
  depth: Size,
) {
  require wave.graph == self, @is_closed(), 0 <= wave.first_move <= wave.end_move <= @steps.factors
  require @leads_back(before),
    @is_partway(before, wave.sources, shorter, depth, wave.first_move),
    wave.has_marked_all(before, after, shorter, level)
  claim @leads_back(after) and @is_partway(after, wave.sources, level, depth, wave.end_move)
  claim if @is_empty(shorter) and level.roster.size == shorter.roster.size { @is_empty(level) } by {
    wave.gains_what_it_lists(before, after, level, @blocks.count)
  }

  prove every place: Place {
    if @blocks.has(place) {
      @is_partway_at(after, wave.sources, level, depth, wave.end_move, place)
        and (@mark_at(after, place) == @mark_at(before, place)
          or (@mark_at(after, place) <= @steps.factors
            and @is_nearer(@next(place, @mark_at(after, place) - 1), place)))
    }
  } by {
    @one_place(wave, before, after, shorter, level, depth, place)
  }
}

proof fn Graph.level_ends(
  self,
  marks: [u64],
  sources: Level,
  level: Level,
  depth: Int,
  moves: Int,
) {
  require @is_partway(marks, sources, level, depth, moves), moves >= @steps.factors, depth >= 0
  claim @is_level(marks, level, depth + 1)
}

proof fn Graph.fills_its_blocks(self, marks: [u64], count: Int) {
  require @marked(marks, count) == count * @blocks.size
  claim every block in 0..count {
    every member in 0..@blocks.size { @format.mark_in(@format.block_in(marks, block), member) != 0 }
  }

  if count > 0 {
    @fills_its_blocks(marks, count - 1)
    @format.counts_only_marks(@format.block_in(marks, count - 1), @blocks.size)
  }
}

// Once every place is marked, the other moves would bring nothing.
proof fn Graph.has_no_more(
  self,
  marks: [u64],
  sources: Level,
  level: Level,
  depth: Int,
  moves: Int,
) {
  require @is_partway(marks, sources, level, depth, moves)
  require @marked(marks, @blocks.count) == @blocks.count * @blocks.size
  claim @is_partway(marks, sources, level, depth, @steps.factors)

  @fills_its_blocks(marks, @blocks.count)
}

proof fn Graph.still_leads_back(self, before: [u64], after: [u64]) {
  require @leads_back(before), @format.only_clears(before, after)
  claim @leads_back(after)

  prove every place: Place {
    @mark_at(after, place) == 0 or @mark_at(after, place) == @mark_at(before, place)
  }
}

// Where a recipe's moves lead from a place.
spec fn Graph.walk(self, place: Place, recipe: [Int]) -> Place {
  first = recipe.first() else return place
  @walk(@next(place, first), recipe[1..])
}

proof fn Graph.walks_on(self, place: Place, recipe: [Int], move: Int) {
  claim @walk(place, recipe + [move]) == @next(@walk(place, recipe), move)

  if recipe.first() is some(first) { @walks_on(@next(place, first), recipe[1..], move) }
}

proof fn Graph.walks_home(self, place: Place, recipe: [Int]) {
  require is_recipe(@steps.factors, recipe), is_origin(@walk(place, recipe))
  claim @is_within(place, recipe.size)

  if recipe.first() is some(first) { @walks_home(@next(place, first), recipe[1..]) }
}

// The recipe leads to `place`, and hasn't wasted a move.
spec fn Graph.is_on_the_way(self, start: Place, recipe: [Int], place: Place) -> Bool {
  opaque

  claim if recipe.is_empty() and place == start { result }

  is_recipe(@steps.factors, recipe) and @walk(start, recipe) == place and every depth: Size {
    if @is_within(start, depth) { @is_within(place, depth - recipe.size) }
  }
}

proof fn Graph.one_step_back(self, marks: [u64], start: Place, recipe: [Int], place: Place) {
  spec move = @mark_at(marks, place) - 1

  require @leads_back(marks),
    @blocks.has(place),
    not is_origin(place),
    move >= 0,
    @is_on_the_way(start, recipe, place)

  claim move < @steps.factors and @is_on_the_way(start, recipe + [move], @next(place, move))

  next = @next(place, move)
  @walks_on(start, recipe, move)
  prove every depth: Size {
    every gap: Size {
      if @is_within(next, gap)
          and not @is_within(place, gap)
          and @is_within(place, depth - recipe.size) {
        @is_within(next, depth - recipe.size - 1)
      }
    }
  } by {
    if gap < depth - recipe.size { @stays_within(next, gap, depth - recipe.size - 1) }
  }
}

proof fn Ranked.steps_stay_inside(self) {
  claim @graph().is_closed()

  prove every place: Place {
    every move in 0..@steps.factors {
      if @blocks.has(place) { @blocks.has(@graph().next(place, move)) }
    }
  } by {
    @blocks.multiplies_rightly(@steps, @moves, place, move)
  }
}

proof fn Ranked.walking_multiplies(self, place: Place, recipe: [Int]) {
  spec (degree, end) = (Int(@blocks.chain.degree), @graph().walk(place, recipe))

  require @blocks.has(place), is_recipe(@moves.size, recipe)

  claim @blocks.has(end)
    and @blocks.at(end) == composed(@blocks.at(place), made_by(degree, @moves, recipe))

  @blocks.has_an_element(place)
  if recipe.last() is some(last) {
    most = recipe[..recipe.size - 1]
    @walking_multiplies(place, most)
    @graph().walks_on(place, most, last)
    @blocks.multiplies_rightly(@steps, @moves, @graph().walk(place, most), last)
    groups.recipe_permutes(degree, @moves, most)
    groups.regroup(degree, @blocks.at(place), made_by(degree, @moves, most), @moves[last])
  }
}

// An element is filed under its inverse, so its recipes are just those that lead from there to the
// identity.
proof fn Ranked.recipes_lead_home(self, element: [Int], place: Place, recipe: [Int]) {
  spec degree = Int(@blocks.chain.degree)

  require @blocks.has(place),
    are_inverses(degree, element, @blocks.at(place)),
    is_recipe(@moves.size, recipe)

  claim is_origin(@graph().walk(place, recipe)) == (made_by(degree, @moves, recipe) == element)

  made = made_by(degree, @moves, recipe)
  @walking_multiplies(place, recipe)
  @blocks.has_an_element(@graph().walk(place, recipe))
  groups.recipe_permutes(degree, @moves, recipe)
  groups.regroup(degree, element, @blocks.at(place), made)
  groups.identity_changes_nothing(degree, made)
}

proof fn Ranked.has_come_back(self, element: [Int], start: Place, recipe: [Int], place: Place) {
  spec degree = Int(@blocks.chain.degree)

  require @blocks.has(start),
    are_inverses(degree, element, @blocks.at(start)),
    recipe.size <= 1 << 56
  require @graph().is_on_the_way(start, recipe, place), is_origin(place)

  claim groups.is_shortest(degree, @moves, recipe, element)

  @recipes_lead_home(element, start, recipe)
  prove every other: AnyRecipe {
    if makes(degree, @moves, other.moves, element) { other.moves.size >= recipe.size }
  } by {
    @graph().walks_home(start, other.moves)
  }
}

proof fn Ranked.has_inverses(self, element: [Int], undo: [Int]) {
  spec degree = Int(@blocks.chain.degree)

  require are_inverses(degree, element, undo)

  claim if is_reachable(degree, @moves, element) { @blocks.chain.has(undo) } by {
    groups.inverse_is_reachable(degree, @moves, element, undo)
    chain.has_what_is_reachable(@blocks.chain, @moves, undo)
  }
}

// If one level is empty, nothing is deeper.
proof fn Graph.nothing_is_deeper(self, place: Place, depth: Int, deeper: Int) {
  require @is_closed(), @blocks.has(place), @is_within(place, deeper), depth >= 0
  require every other: Place { not (@blocks.has(other) and @is_at_depth(other, depth + 1)) }
  decreases deeper
  claim @is_within(place, depth)

  if deeper > 0 {
    prove every move in 0..@steps.factors {
      if @is_within(@next(place, move), deeper - 1) { @is_within(@next(place, move), depth) }
    } by {
      @nothing_is_deeper(@next(place, move), depth, deeper - 1)
    }
  }
}

proof fn Ranked.is_reached(self, place: Place, depth: Int) {
  require @blocks.has(place), depth >= 0
  require every other: Place {
    not (@blocks.has(other) and @graph().is_at_depth(other, depth + 1))
  }

  claim @graph().is_within(place, depth)

  (degree, undo) = (Int(@blocks.chain.degree), @blocks.at(place))
  element = groups.inverse_of(undo)
  @steps_stay_inside()
  @blocks.has_an_element(place)
  groups.has_an_inverse(degree, undo)
  groups.inverse_is_reachable(degree, @moves, undo, element)
  prove every recipe: AnyRecipe {
    if makes(degree, @moves, recipe.moves, element) { @graph().is_within(place, depth) }
  } by {
    @recipes_lead_home(element, place, recipe.moves)
    @graph().walks_home(place, recipe.moves)
    @graph().nothing_is_deeper(place, depth, recipe.moves.size)
  }
}

proof fn Ranked.has_run_out(self, depth: Int) {
  spec graph = @graph()

  require depth >= 0, graph.is_level(@marks, @level, depth + 1), graph.is_empty(@level)

  claim graph.has_all(@marks) and graph.marked(@marks, @blocks.count) == @blocks.chain.rank_count()

  prove every place: Place {
    if @blocks.has(place) { graph.mark_at(@marks, place) != 0 }
  } by {
    @is_reached(place, depth)
    graph.stays_within(place, depth, depth + 1)
  }

  graph.counts_them_all(@marks, @blocks.count)
}

proof fn Graph.counts_them_all(self, marks: [u64], count: Int) {
  require @has_all(marks), 0 <= count <= @blocks.count
  claim @marked(marks, count) == count * @blocks.size

  if count > 0 {
    block = @format.block_in(marks, count - 1)
    @counts_them_all(marks, count - 1)
    prove every member in 0..@blocks.size { @format.mark_in(block, member) != 0 } by {
      prove @mark_at(marks, Place { block: u32(count - 1), member: u16(member) }) != 0
    }

    @format.counts_the_first(block, @blocks.size, @blocks.size)
  }
}
