// Why a way through the graph is a recipe, so that the marks give shortest ones and miss no
// element.
part of ranked

pub spec fn Ranked.graph(self) -> Graph {
  Graph { blocks: @blocks, steps: @steps, format: @format }
}

proof fn Ranked.steps_stay_inside(self) {
  claim @graph().is_closed()

  prove every place: Place {
    every move in 0..@steps.factors {
      if @blocks.has(place) { @blocks.has(@graph().next(place, move)) }
    }
  } by {
    @blocks.multiplies_rightly(@steps, @moves, place, move)
  }
}

proof fn Ranked.walking_multiplies(self, place: Place, recipe: [Int]) {
  spec (degree, end) = (Int(@blocks.chain.degree), @graph().walk(place, recipe))

  require @blocks.has(place), is_recipe(@moves.size, recipe)

  claim @blocks.has(end)
    and @blocks.at(end) == composed(@blocks.at(place), made_by(degree, @moves, recipe))

  @blocks.has_an_element(place)
  if recipe.last() is some(last) {
    most = recipe[..recipe.size - 1]
    @walking_multiplies(place, most)
    @graph().walks_on(place, most, last)
    @blocks.multiplies_rightly(@steps, @moves, @graph().walk(place, most), last)
    groups.recipe_permutes(degree, @moves, most)
    groups.regroup(degree, @blocks.at(place), made_by(degree, @moves, most), @moves[last])
  }
}

// An element is filed under its inverse, so its recipes are just those that lead from there to the
// identity.
proof fn Ranked.recipes_lead_home(self, element: [Int], place: Place, recipe: [Int]) {
  spec degree = Int(@blocks.chain.degree)

  require @blocks.has(place),
    are_inverses(degree, element, @blocks.at(place)),
    is_recipe(@moves.size, recipe)

  claim is_origin(@graph().walk(place, recipe)) == (made_by(degree, @moves, recipe) == element)

  made = made_by(degree, @moves, recipe)
  @walking_multiplies(place, recipe)
  @blocks.has_an_element(@graph().walk(place, recipe))
  groups.recipe_permutes(degree, @moves, recipe)
  groups.regroup(degree, element, @blocks.at(place), made)
  groups.identity_changes_nothing(degree, made)
}

proof fn Ranked.has_come_back(self, element: [Int], start: Place, recipe: [Int], place: Place) {
  spec degree = Int(@blocks.chain.degree)

  require @blocks.has(start),
    are_inverses(degree, element, @blocks.at(start)),
    recipe.size <= 1 << 56
  require @graph().is_on_the_way(start, recipe, place), is_origin(place)

  claim groups.is_shortest(degree, @moves, recipe, element)

  @recipes_lead_home(element, start, recipe)
  prove every other: AnyRecipe {
    if makes(degree, @moves, other.moves, element) { other.moves.size >= recipe.size }
  } by {
    @graph().walks_home(start, other.moves)
  }
}

proof fn Ranked.has_inverses(self, element: [Int], undo: [Int]) {
  spec degree = Int(@blocks.chain.degree)

  require are_inverses(degree, element, undo)

  claim if is_reachable(degree, @moves, element) { @blocks.chain.has(undo) } by {
    groups.inverse_is_reachable(degree, @moves, element, undo)
    chain.has_what_is_reachable(@blocks.chain, @moves, undo)
  }
}

proof fn Ranked.is_reached(self, place: Place, depth: Int) {
  require @blocks.has(place), depth >= 0
  require every other: Place {
    not (@blocks.has(other) and @graph().is_at_depth(other, depth + 1))
  }

  claim @graph().is_within(place, depth)

  (degree, undo) = (Int(@blocks.chain.degree), @blocks.at(place))
  element = groups.inverse_of(undo)
  @steps_stay_inside()
  @blocks.has_an_element(place)
  groups.has_an_inverse(degree, undo)
  groups.inverse_is_reachable(degree, @moves, undo, element)
  prove every recipe: AnyRecipe {
    if makes(degree, @moves, recipe.moves, element) { @graph().is_within(place, depth) }
  } by {
    @recipes_lead_home(element, place, recipe.moves)
    @graph().walks_home(place, recipe.moves)
    @graph().nothing_is_deeper(place, depth, recipe.moves.size)
  }
}

proof fn Ranked.has_run_out(self, depth: Int) {
  spec graph = @graph()

  require depth >= 0, graph.is_level(@marks, @level, depth + 1), graph.is_empty(@level)

  claim graph.has_all(@marks) and graph.marked(@marks, @blocks.count) == @blocks.chain.rank_count()

  prove every place: Place {
    if @blocks.has(place) { graph.mark_at(@marks, place) != 0 }
  } by {
    @is_reached(place, depth)
    graph.stays_within(place, depth, depth + 1)
  }

  graph.counts_them_all(@marks, @blocks.count)
}

// It has added the whole level after that depth, which is empty unless the size has grown.
spec fn Ranked.has_added_level(self, earlier: Ranked, depth: Int) -> Bool {
  @has_reached(depth + 1) and (@size > earlier.size or @graph().is_empty(@level))
}
