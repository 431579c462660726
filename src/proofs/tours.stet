// Why a tour never gives out an element before a nearer one.
part of tours

pub spec fn Tour.has_given(self, group: Indexes, index: Int) -> Bool {
  match group.search.current {
    :hashed(_) => 0 <= index < @count
    :ranked(marked) => @count > 0 and @has_listed(marked, index)
  }
}

pub spec fn Tour.is_through(self, group: Indexes) -> Bool {
  if group.search.current is :ranked(marked) {
    @can_step(marked) and if @count == 0 { @is_at_the_start() } else { @is_partway(marked) }
  }
}

spec fn Tour.has_listed(self, marked: Ranked, index: Int) -> Bool {
  marked.is_near(index, @depth.value) or lists(@level.items, index)
}

spec fn Tour.can_step(self, marked: Ranked) -> Bool {
  @undoings is some(steps) and marked.is_undone_by(steps, @inverses)
}

spec fn Tour.is_at_the_start(self) -> Bool {
  @sources.items.is_empty() and @level.items.is_empty() and @move == 0 and @source == 0
}

spec data Depth { value: Int }

// The sources have all of one depth, and the level has all that they've been extended to so far.
spec fn Tour.is_partway(self, marked: Ranked) -> Bool {
  depth = @depth.value
  depth >= 0
    and @source <= @sources.items.size
    and (every source in @sources.items { marked.is_near(source, depth) })
    and (every index in @level.items { marked.is_near(index, depth + 1) })
    and (every index: Int {
      if is_at(marked, index, depth) { lists(@sources.items, index) }
    })
    and every index: Int {
      if is_at(marked, index, depth + 1) and @has_passed(marked, index) {
        lists(@level.items, index)
      }
    }
}

spec fn is_at(marked: Ranked, index: Int, depth: Int) -> Bool {
  marked.is_near(index, depth) and not marked.is_near(index, depth - 1)
}

spec fn Tour.has_passed(self, marked: Ranked, index: Int) -> Bool {
  marked.first_move(index) < @move or marked.extends(index, @move, @sources.items[..@source])
}

proof fn comes_from_the_last_level(marked: Ranked, index: Int, depth: Int) {
  require marked.is_sound(), marked.is_complete(), depth >= 0
  claim if is_at(marked, index, depth + 1) {
    0 < index < marked.size
      and 0 <= marked.first_move(index) < marked.moves.size
      and is_at(marked, marked.rest(index), depth)
  }

  if 0 < index < marked.size {
    marked.is_a_move_from_its_rest(index, depth)
    marked.is_a_move_from_its_rest(index, depth - 1)
  }
}

proof fn nearer_is_a_level_up(group: Indexes, marked: Ranked, a: Int, b: Int, depth: Int) {
  require group.search.current is :ranked(own) and identical(own, marked)
  require group.is_nearer(a, b), marked.is_near(b, depth + 1)
  claim marked.is_near(a, depth)

  prove every moves: Int {
    if group.is_within(a, moves) and not group.is_within(b, moves) { marked.is_near(a, depth) }
  } by {
    marked.nearness_counts_moves(a, moves)
  }
}

proof fn nearer_is_listed_first(group: Indexes, a: Int, b: Int) {
  require group.search.current is :hashed(_), group.is_nearer(a, b)
  claim 0 <= a < b

  if group.search.current is :hashed(hashed) and b <= a {
    plain = hashed.found.turns
    unfold group.element(a)
    unfold group.element(b)
    prove every moves: Int {
      every recipe: AnyRecipe {
        if groups.makes(plain.degree, plain.moves, recipe.moves, plain.element(a))
            and recipe.moves.size <= moves {
          group.is_within(b, moves)
        }
      }
    } by {
      if recipe.moves.size < plain.recipe(b).size {
        turns.nearer_is_earlier(plain, hashed.turn(), b, recipe.moves)
        prove every earlier in 0..b { plain.element(earlier) != plain.element(a) } by {
          turns.elements_differ(plain, hashed.turn(), earlier, a)
        }
      } else {
        groups.within_its_length(
          plain.degree,
          plain.moves,
          AnyRecipe { moves: plain.recipe(b) },
          moves,
        )
      }
    }
  }
}
