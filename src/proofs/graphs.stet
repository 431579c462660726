// Why marking level by level reaches each place at its depth, and leaves a shortest way back.
part of graphs

pub proof fn Graph.stays_within(self, place: Place, depth: Int, deeper: Int) {
  require depth <= deeper
  decreases max(depth, 0)
  claim if @is_within(place, depth) { @is_within(place, deeper) }

  if depth > 0 {
    prove every move in 0..@steps.factors {
      if @is_within(@next(place, move), depth - 1) { @is_within(@next(place, move), deeper - 1) }
    } by {
      @stays_within(@next(place, move), depth - 1, deeper - 1)
    }
  }
}

pub proof fn Graph.begins(self, marks: [u64], level: Level) {
  require marks.size == @blocks.count * @format.block_words,
    every at, word in marks { word == Int(at == 0) }
  require level.sheets == 1,
    every block in 0..@blocks.count {
      level.roster.entries().get(block) is some(members)
        and members == if block == 0 { [Member(0)] } else { [] }
    }

  claim @leads_back(marks) and @is_level(marks, level, 0) and @marked(marks, @blocks.count) == 1

  prove every block in 0..@blocks.count {
    every member in 0..@blocks.size {
      (@format.mark_in(@format.block_in(marks, block), member) != 0) == (block == 0 and member == 0)
    }
  } by {
    @format.only_the_first_mark(marks, block, member)
  }

  prove every block in 0..@blocks.count {
    @format.count_in(@format.block_in(marks, block), @blocks.size) == Int(block == 0)
  } by {
    @format.counts_the_first(@format.block_in(marks, block), Int(block == 0), @blocks.size)
  }

  prove every count in 0..@blocks.count + 1 { @marked(marks, count) == min(count, 1) }
  prove every place: Place {
    if @blocks.has(place) { @lists(level, place) == is_origin(place) }
  } by {
    unfold level.members_in(@blocks.count, 0, place.block)
  }
}

pub proof fn Graph.level_begins(self, marks: [u64], sources: Level, level: Level, depth: Int) {
  require @is_level(marks, sources, depth), level.sheets == 0
  claim @is_partway(marks, sources, level, depth, 0)

  prove every place: Place {
    if @blocks.has(place) { @is_partway_at(marks, sources, level, depth, 0, place) }
  } by {
    @stays_within(place, depth, depth + 1)
  }
}

pub proof fn Graph.level_ends(
  self,
  marks: [u64],
  sources: Level,
  level: Level,
  depth: Int,
  moves: Int,
) {
  require @is_partway(marks, sources, level, depth, moves), moves >= @steps.factors, depth >= 0
  claim @is_level(marks, level, depth + 1)
}

proof fn Graph.fills_its_blocks(self, marks: [u64], count: Int) {
  require @marked(marks, count) == count * @blocks.size
  claim every block in 0..count {
    every member in 0..@blocks.size { @format.mark_in(@format.block_in(marks, block), member) != 0 }
  }

  if count > 0 {
    @fills_its_blocks(marks, count - 1)
    @format.counts_only_marks(@format.block_in(marks, count - 1), @blocks.size)
  }
}

// Once every place is marked, the other moves would bring nothing.
pub proof fn Graph.has_no_more(
  self,
  marks: [u64],
  sources: Level,
  level: Level,
  depth: Int,
  moves: Int,
) {
  require @is_partway(marks, sources, level, depth, moves)
  require @marked(marks, @blocks.count) == @blocks.count * @blocks.size
  claim @is_partway(marks, sources, level, depth, @steps.factors)

  @fills_its_blocks(marks, @blocks.count)
}

pub proof fn Graph.still_leads_back(self, before: [u64], after: [u64]) {
  require @leads_back(before), @format.only_clears(before, after)
  claim @leads_back(after)

  prove every place: Place {
    @mark_at(after, place) == 0 or @mark_at(after, place) == @mark_at(before, place)
  }
}

pub proof fn Graph.walks_on(self, place: Place, recipe: [Int], move: Int) {
  claim @walk(place, recipe + [move]) == @next(@walk(place, recipe), move)

  if recipe.first() is some(first) { @walks_on(@next(place, first), recipe[1..], move) }
}

pub proof fn Graph.walks_home(self, place: Place, recipe: [Int]) {
  require is_recipe(@steps.factors, recipe), is_origin(@walk(place, recipe))
  claim @is_within(place, recipe.size)

  if recipe.first() is some(first) { @walks_home(@next(place, first), recipe[1..]) }
}

pub proof fn Graph.one_step_back(self, marks: [u64], start: Place, recipe: [Int], place: Place) {
  spec move = @mark_at(marks, place) - 1

  require @leads_back(marks),
    @blocks.has(place),
    not is_origin(place),
    move >= 0,
    @is_on_the_way(start, recipe, place)

  claim move < @steps.factors and @is_on_the_way(start, recipe + [move], @next(place, move))

  next = @next(place, move)
  @walks_on(start, recipe, move)
  prove every depth: Size {
    every gap: Size {
      if @is_within(next, gap)
          and not @is_within(place, gap)
          and @is_within(place, depth - recipe.size) {
        @is_within(next, depth - recipe.size - 1)
      }
    }
  } by {
    if gap < depth - recipe.size { @stays_within(next, gap, depth - recipe.size - 1) }
  }
}

// If one level is empty, nothing is deeper.
pub proof fn Graph.nothing_is_deeper(self, place: Place, depth: Int, deeper: Int) {
  require @is_closed(), @blocks.has(place), @is_within(place, deeper), depth >= 0
  require every other: Place { not (@blocks.has(other) and @is_at_depth(other, depth + 1)) }
  decreases deeper
  claim @is_within(place, depth)

  if deeper > 0 {
    prove every move in 0..@steps.factors {
      if @is_within(@next(place, move), deeper - 1) { @is_within(@next(place, move), depth) }
    } by {
      @nothing_is_deeper(@next(place, move), depth, deeper - 1)
    }
  }
}

pub proof fn Graph.counts_them_all(self, marks: [u64], count: Int) {
  require @has_all(marks), 0 <= count <= @blocks.count
  claim @marked(marks, count) == count * @blocks.size

  if count > 0 {
    block = @format.block_in(marks, count - 1)
    @counts_them_all(marks, count - 1)
    prove every member in 0..@blocks.size { @format.mark_in(block, member) != 0 } by {
      prove @mark_at(marks, Place { block: u32(count - 1), member: u16(member) }) != 0
    }

    @format.counts_the_first(block, @blocks.size, @blocks.size)
  }
}

pub proof fn Graph.finds_the_way_home(self, place: Place, depth: Int) {
  spec way = @way_home(place, depth)

  require @is_within(place, depth)
  decreases max(depth, 0)

  claim is_recipe(@steps.factors, way) and way.size <= depth and is_origin(@walk(place, way))

  moves = range_list(0, @steps.factors)
  if not is_origin(place)
      and moves.find_where(move => @is_within(@next(place, move), depth - 1)) is some(move) {
    @finds_the_way_home(@next(place, move), depth - 1)
  }
}
