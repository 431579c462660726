// What the small search knows as it goes.
part of endings

spec fn ends_with(recipe: [Int], end: [Int]) -> Bool {
  end.size <= recipe.size and recipe[recipe.size - end.size..] == end
}

spec fn is_fresh(next: [Ending?], move_count: Int, ending: Int, move: Int) -> Bool {
  move < move_count and next.get(ending * move_count + move) is some(some(_))
}

spec fn has_fresh_bits(
  next: [Ending?],
  move_count: Int,
  group_count: Int,
  at: Int,
  bits: u16,
) -> Bool {
  group_count > 0 and every bit in 0..brood_size {
    is_set(bits, bit)
      == is_fresh(next, move_count, at / group_count, brood_size * (at % group_count) + bit)
  }
}

spec fn describes(
  degree: Int,
  moves: [List<Int>],
  recipes: [List<Int>],
  recipe: [Int],
  after: Ending?,
) -> Bool {
  ending = after else return is_repeat(degree, moves, recipe)
  recipes.get(ending) is some(end) and ends_with(recipe, end)
}

// `after` is right for that place in `next`.
spec fn follows(
  degree: Int,
  moves: [List<Int>],
  recipes: [List<Int>],
  at: Int,
  after: Ending?,
) -> Bool {
  moves.size > 0
    and recipes.get(at / moves.size) is some(recipe)
    and describes(degree, moves, recipes, recipe + [at % moves.size], after)
}

spec fn SmallSearch.is_sound(self, layout: Layout, moves: [Row]) -> Bool {
  spec images = layout.all_unpacked(moves)
  layout.are_rows(moves)
    and @recipes.size == @endings.size
    and @recipes.size >= 1
    and @recipes[0].is_empty()
    and (every ending, (row, shorter) in @endings {
      layout.is_row(row)
        and groups.makes(layout.degree, images, @recipes[ending], layout.unpacked(row))
        and shorter < @recipes.size
        and ends_with(@recipes[ending], @recipes[shorter])
    })
    and (every ending in 1..@recipes.size { precedes(@recipes[ending - 1], @recipes[ending]) })
    and every at, after in @next { follows(layout.degree, images, @recipes, at, after) }
}

// All that it has seen was made before this recipe.
spec fn SmallSearch.is_before(self, layout: Layout, moves: [Row], recipe: [Int]) -> Bool {
  precedes(@recipes.last() else [], recipe) and every row in @seen {
    is_made_before(layout.degree, layout.all_unpacked(moves), layout.unpacked(row), recipe)
  }
}

spec fn SmallSearch.is_at(self, layout: Layout, moves: [Row], at: Int, move: Int) -> Bool {
  @is_sound(layout, moves)
    and @next.size == at * moves.size + move
    and if @recipes.get(at) is some(recipe) { @is_before(layout, moves, recipe + [move]) }
}

proof fn index_of(ending: Int, move: Int, move_count: Int, endings: Int) {
  require 0 <= ending < endings, 0 <= move < move_count
  claim 0 <= ending * move_count + move < endings * move_count
  claim (ending * move_count + move) / move_count == ending,
    (ending * move_count + move) % move_count == move
}

proof fn longer_recipe_follows(
  degree: Int,
  moves: [List<Int>],
  recipes: [List<Int>],
  at: Int,
  after: Ending?,
  recipe: [Int],
) {
  require degree >= 0, all_permute(degree, moves), is_recipe(moves.size, recipe), at >= 0
  require follows(degree, moves, recipes, at, after), ends_with(recipe, recipes[at / moves.size])
  claim describes(degree, moves, recipes, recipe + [at % moves.size], after)

  (end, move) = (recipes[at / moves.size], at % moves.size)
  start = recipe[..recipe.size - end.size]
  if after is none { groups.ends_in_a_repeat(degree, moves, start, end + [move]) }
}

proof fn SmallSearch.begins(self, layout: Layout, moves: [Row], identity: Row) {
  require layout.are_rows(moves),
    layout.is_row(identity),
    layout.unpacked(identity) == groups.unmoved(layout.degree)
  require @endings == [(identity, empty)], @next.is_empty(), @recipes == [[]]
  require every row in @seen { row == identity }
  claim @is_at(layout, moves, 0, 0)
}

proof fn SmallSearch.stays_before(self, layout: Layout, moves: [Row], a: [Int], b: [Int]) {
  require @is_before(layout, moves, a), precedes(a, b)
  claim @is_before(layout, moves, b)

  groups.precedes_in_turn(@recipes.last() else [], a, b)
}

proof fn SmallSearch.goes_on(self, layout: Layout, moves: [Row], at: Int) {
  require @is_at(layout, moves, at, moves.size), at >= 0
  claim @is_at(layout, moves, at + 1, 0)

  if at + 1 < @recipes.size {
    @stays_before(layout, moves, @recipes[at] + [moves.size], @recipes[at + 1] + [0])
  }
}

proof fn SmallSearch.inherits(
  self,
  layout: Layout,
  moves: [Row],
  at: Int,
  move: Int,
  after: Ending?,
) {
  require @is_sound(layout, moves), 0 <= at < @endings.size, 0 <= move < moves.size
  require if at == 0 {
    after == empty
  } else {
    @next.get(@endings[at].1 * moves.size + move) == some(after)
  }

  claim describes(layout.degree, layout.all_unpacked(moves), @recipes, @recipes[at] + [move], after)

  if at > 0 {
    shorter = Int(@endings[at].1)
    longer_recipe_follows(
      layout.degree,
      layout.all_unpacked(moves),
      @recipes,
      shorter * moves.size + move,
      after,
      @recipes[at],
    )
  }
}

proof fn SmallSearch.has_tried(
  self,
  before: SmallSearch,
  layout: Layout,
  moves: [Row],
  at: Int,
  move: Int,
  after: Ending?,
) {
  spec images = layout.all_unpacked(moves)
  spec recipe = before.recipes[at] + [move]

  require before.is_at(layout, moves, at, move),
    0 <= at < before.endings.size,
    0 <= move < moves.size
  require @next == before.next + [after], describes(layout.degree, images, @recipes, recipe, after)
  require every row in @seen {
    before.seen.has(row) or layout.unpacked(row) == made_by(layout.degree, images, recipe)
  }

  require (@recipes == before.recipes and @endings == before.endings)
    or (@recipes == before.recipes + [recipe]
      and @endings.last() is some((row, shorter))
      and @endings == before.endings + [(row, shorter)]
      and layout.is_row(row)
      and layout.unpacked(row) == made_by(layout.degree, images, recipe)
      and describes(layout.degree, images, before.recipes, recipe, shorter))

  claim @is_at(layout, moves, at, move + 1)

  index_of(at, move, moves.size, @recipes.size)
  prove every index in 0..@next.size {
    follows(layout.degree, images, @recipes, index, @next[index])
  } by {
    prove index == before.next.size
      or follows(layout.degree, images, before.recipes, index, before.next[index])
  }

  later = before.recipes[at] + [move + 1]
  before.stays_before(layout, moves, recipe, later)
  groups.made_before(layout.degree, images, groups.AnyRecipe { moves: recipe }, later)
}
