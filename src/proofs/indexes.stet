// The indexes number the group, so conjugacy can be told in terms of them.
part of indexes

pub spec fn Indexes.degree(self) -> Int { @search.layout.degree }

pub spec fn Indexes.has(self, index: Int) -> Bool { 0 <= index < @search.size }

spec fn Indexes.index_of(self, element: [Int]) -> Int {
  opaque

  range_list(0, @search.size).find_where(index => @element(index) == element) else -1
}

// The index of an element's conjugate.
pub spec fn Indexes.after(self, index: Int, by: [Int]) -> Int {
  opaque

  @index_of(conjugated(@element(index), by))
}

proof fn Indexes.has_as_listed(self, index: Int) {
  require @has(index)
  claim @search.can_reach(@search.listed(index)) and permutes(@degree(), @search.listed(index))
  claim every other in 0..@search.size {
    other == index or @search.listed(other) != @search.listed(index)
  }

  search.size_is_right(@search)
  groups.reachable_permutes(@degree(), @search.generators(), @search.listed(index))
}

pub proof fn Indexes.has_an_element(self, index: Int) {
  require @has(index)
  claim @search.can_reach(@element(index)) and permutes(@degree(), @element(index))

  listed = @search.listed(index)
  @has_as_listed(index)
  groups.has_an_inverse(@degree(), listed)
  groups.inverse_is_reachable(@degree(), @search.generators(), listed, inverse_of(listed))
}

pub proof fn Indexes.elements_differ(self, a: Int, b: Int) {
  require @has(a), @has(b), @element(a) == @element(b)
  claim a == b

  @has_as_listed(a)
  @has_as_listed(b)
  groups.has_an_inverse(@degree(), @search.listed(a))
  groups.has_an_inverse(@degree(), @search.listed(b))
}

proof fn Indexes.has_an_index(self, element: [Int]) {
  require @search.can_reach(element)
  claim @has(@index_of(element)) and @element(@index_of(element)) == element

  search.size_is_right(@search)
  groups.reachable_permutes(@degree(), @search.generators(), element)
  groups.has_an_inverse(@degree(), element)
  groups.inverse_is_reachable(@degree(), @search.generators(), element, inverse_of(element))
  groups.only_one_inverse(@degree(), inverse_of(element), element)
  filed = if @search.current is :ranked(_) { inverse_of(element) } else { element }
  prove any index in 0..@search.size { @search.listed(index) == filed }

  prove any index in 0..@search.size { @element(index) == element }
}

pub proof fn Indexes.one_step(self, index: Int, by: [Int]) {
  require @has(index), @search.can_reach(by)
  claim @has(@after(index, by)) and @element(@after(index, by)) == conjugated(@element(index), by)

  @has_an_element(index)
  groups.conjugate_is_reachable(@degree(), @search.generators(), @element(index), by)
  @has_an_index(conjugated(@element(index), by))
}

proof fn Indexes.conjugates_what_is_filed(self, marked: Ranked, index: Int, by: [Int]) {
  spec rank = marked.blocks.chain.rank_of(conjugated(@search.listed(index), by))

  require @search.current is :ranked(own) and identical(own, marked)
  require @has(index), @search.can_reach(by)

  claim @has(rank) and @element(rank) == conjugated(@element(index), by)

  conjugate = conjugated(@search.listed(index), by)
  @has_as_listed(index)
  groups.reachable_permutes(@degree(), @search.generators(), by)
  groups.conjugate_is_reachable(@degree(), @search.generators(), @search.listed(index), by)
  groups.inverse_of_conjugate(@degree(), @search.listed(index), by)
  chain.has_what_is_reachable(marked.blocks.chain, marked.moves, conjugate)
  chain.each_element_has_a_rank(marked.blocks.chain, conjugate)
}

proof fn Indexes.renames_as_filed(self, index: Int, from: [Int], to: [Int]) {
  spec filed = @search.listed(index)

  require @has(index), permutes(@degree(), from), conjugated(from, @element(index)) == to

  claim permutes(@degree(), filed) and to.size == @degree()
  claim every point in 0..@degree() {
    if @search.current is :ranked(_) {
      filed.get(to[point]) == from[filed[point]]
    } else {
      filed[from[point]] == to[filed[point]]
    }
  }

  @has_as_listed(index)
  groups.conjugating_renames(@degree(), from, @element(index))
  if @search.current is :ranked(_) {
    groups.has_an_inverse(@degree(), filed)
    groups.conjugating_twice(@degree(), from, inverse_of(filed), filed)
    groups.conjugating_by_nothing(@degree(), from)
    groups.conjugating_renames(@degree(), to, filed)
  }
}

pub proof fn Indexes.is_in_its_own_class(self, index: Int) {
  require @has(index)
  claim @share_a_class(index, index)

  @has_an_element(index)
  groups.is_its_own_conjugate(@degree(), @search.generators(), @element(index))
}

pub proof fn Indexes.steps_stay_in_the_class(self, first: Int, index: Int, by: [Int]) {
  require @share_a_class(first, index), @search.can_reach(by)
  claim @share_a_class(first, @after(index, by))

  @has_an_element(first)
  @one_step(index, by)
  groups.one_more_conjugation(@degree(), @search.generators(), @element(first), @element(index), by)
}

pub proof fn Indexes.classes_are_shared_back(self, a: Int, b: Int) {
  require @share_a_class(a, b)
  claim @share_a_class(b, a)

  @has_an_element(a)
  groups.conjugacy_goes_back(@degree(), @search.generators(), @element(a), @element(b))
}

pub spec fn Indexes.is_closed(self, members: [Index], chosen: [List<Int>]) -> Bool {
  every member in members {
    every by in chosen { lists(members, @after(member, by)) }
  }
}

pub proof fn Indexes.closed_has_the_class(
  self,
  members: [Index],
  chosen: [List<Int>],
  first: Int,
  index: Int,
) {
  require groups.give_all_conjugates(@degree(), @search.generators(), chosen)
  require @is_closed(members, chosen), lists(members, first), @share_a_class(first, index)
  claim lists(members, index)

  @has_an_element(first)
  groups.chosen_give_a_conjugate(
    @degree(),
    @search.generators(),
    chosen,
    @element(first),
    @element(index),
  )
  prove every by in chosen { permutes(@degree(), by) } by {
    groups.reachable_permutes(@degree(), @search.generators(), by)
  }

  prove every recipe: AnyRecipe {
    if is_recipe(chosen.size, recipe.moves)
        and conjugated(@element(first), made_by(@degree(), chosen, recipe.moves))
          == @element(index) {
      lists(members, index)
    }
  } by {
    @follows_a_recipe(members, chosen, first, recipe.moves)
    @elements_differ(@after_all(first, chosen, recipe.moves), index)
  }
}

spec fn Indexes.after_all(self, first: Int, chosen: [List<Int>], recipe: [Int]) -> Int {
  last = recipe.last() else return first
  @after(@after_all(first, chosen, recipe[..recipe.size - 1]), chosen.get(last) else [])
}

proof fn Indexes.follows_a_recipe(
  self,
  members: [Index],
  chosen: [List<Int>],
  first: Int,
  recipe: [Int],
) {
  spec end = @after_all(first, chosen, recipe)

  require groups.all_permute(@degree(), chosen), every by in chosen { @search.can_reach(by) }
  require @is_closed(members, chosen), lists(members, first), @has(first)
  require is_recipe(chosen.size, recipe)

  claim lists(members, end) and @has(end)
  claim @element(end) == conjugated(@element(first), made_by(@degree(), chosen, recipe))

  @has_an_element(first)
  if recipe.last() is some(last) {
    most = recipe[..recipe.size - 1]
    @follows_a_recipe(members, chosen, first, most)
    @one_step(@after_all(first, chosen, most), chosen[last])
    groups.recipe_permutes(@degree(), chosen, most)
    groups.conjugating_twice(
      @degree(),
      @element(first),
      made_by(@degree(), chosen, most),
      chosen[last],
    )
  } else {
    groups.conjugating_by_nothing(@degree(), @element(first))
  }
}
