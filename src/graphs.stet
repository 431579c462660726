// What the claims about a ranked table mean by a place's depth, and by marks that lead back. None
// of this runs.
import ./blocks { Blocks, Member, Place, Steps }
import ./groups { is_recipe }
import ./levels { Level }
import ./marks { MarkFormat }

part proofs/graphs

// The places, and where the moves lead from them.
pub spec data Graph { blocks: Blocks, steps: Steps, format: MarkFormat }

pub spec fn is_origin(place: Place) -> Bool { place.block == 0 and place.member == 0 }

pub spec fn Graph.next(self, place: Place, move: Int) -> Place {
  @blocks.after(place, @steps, move)
}

pub spec fn Graph.is_closed(self) -> Bool {
  opaque

  every place: Place {
    every move in 0..@steps.factors {
      if @blocks.has(place) { @blocks.has(@next(place, move)) }
    }
  }
}

// At most that many moves lead from the place to the identity's.
pub spec fn Graph.is_within(self, place: Place, depth: Int) -> Bool {
  opaque

  decreases depth
  claim depth > 0 or result == (depth == 0 and is_origin(place))

  depth >= 0
    and (is_origin(place)
      or (depth > 0
        and any move in 0..@steps.factors { @is_within(@next(place, move), depth - 1) }))
}

pub spec fn Graph.is_nearer(self, a: Place, b: Place) -> Bool {
  opaque

  any depth: Size { @is_within(a, depth) and not @is_within(b, depth) }
}

pub spec fn Graph.mark_at(self, marks: [u64], place: Place) -> Int {
  @format.mark_in(@format.block_in(marks, place.block), place.member)
}

// How many marks the first blocks have.
pub spec fn Graph.marked(self, marks: [u64], count: Int) -> Int {
  claim 0 <= result <= max(count, 0) * @blocks.size

  if count <= 0 {
    0
  } else {
    @marked(marks, count - 1) + @format.count_in(@format.block_in(marks, count - 1), @blocks.size)
  }
}

pub spec fn Graph.gained(self, before: [u64], after: [u64], count: Int) -> Int {
  @marked(after, count) - @marked(before, count)
}

pub spec fn Graph.members_in(self, level: Level, sheet: Int, block: Int) -> [Member] {
  level.members_in(@blocks.count, sheet, block)
}

pub spec fn Graph.lists(self, level: Level, place: Place) -> Bool {
  any sheet in 0..level.sheets { @members_in(level, sheet, place.block).has(place.member) }
}

pub spec fn Graph.is_empty(self, level: Level) -> Bool {
  opaque

  claim if level.sheets == 0 { result }

  every place: Place { not (@blocks.has(place) and @lists(level, place)) }
}

pub spec fn Graph.leads_back(self, marks: [u64]) -> Bool {
  opaque

  every place: Place {
    if @blocks.has(place) and not is_origin(place) and @mark_at(marks, place) != 0 {
      @mark_at(marks, place) <= @steps.factors
        and @is_nearer(@next(place, @mark_at(marks, place) - 1), place)
    }
  }
}

pub spec fn Graph.has_all(self, marks: [u64]) -> Bool {
  every place: Place {
    if @blocks.has(place) { @mark_at(marks, place) != 0 }
  }
}

pub spec fn Graph.is_at_depth(self, place: Place, depth: Int) -> Bool {
  @is_within(place, depth) and not @is_within(place, depth - 1)
}

pub spec fn Graph.is_level(self, marks: [u64], level: Level, depth: Int) -> Bool {
  opaque

  every place: Place {
    if @blocks.has(place) {
      (@mark_at(marks, place) != 0) == @is_within(place, depth)
        and @lists(level, place) == @is_at_depth(place, depth)
    }
  }
}

// The level after `depth` has all that the first moves bring to this place.
pub spec fn Graph.is_partway_at(
  self,
  marks: [u64],
  sources: Level,
  level: Level,
  depth: Int,
  moves: Int,
  place: Place,
) -> Bool {
  is_marked = @mark_at(marks, place) != 0
  @lists(sources, place) == @is_at_depth(place, depth)
    and @lists(level, place) == (is_marked and not @is_within(place, depth))
    and if is_marked {
      @is_within(place, depth + 1)
    } else {
      not @is_within(place, depth)
        and every move in 0..moves { not @is_within(@next(place, move), depth) }
    }
}

pub spec fn Graph.is_partway(
  self,
  marks: [u64],
  sources: Level,
  level: Level,
  depth: Int,
  moves: Int,
) -> Bool {
  opaque

  every place: Place {
    if @blocks.has(place) { @is_partway_at(marks, sources, level, depth, moves, place) }
  }
}

// Where a recipe's moves lead from a place.
pub spec fn Graph.walk(self, place: Place, recipe: [Int]) -> Place {
  first = recipe.first() else return place
  @walk(@next(place, first), recipe[1..])
}

// The recipe leads to `place`, and hasn't wasted a move.
pub spec fn Graph.is_on_the_way(self, start: Place, recipe: [Int], place: Place) -> Bool {
  opaque

  claim if recipe.is_empty() and place == start { result }

  is_recipe(@steps.factors, recipe) and @walk(start, recipe) == place and every depth: Size {
    if @is_within(start, depth) { @is_within(place, depth - recipe.size) }
  }
}

// A recipe that leads from the place to the identity's.
pub spec fn Graph.way_home(self, place: Place, depth: Int) -> [Int] {
  decreases max(depth, 0)

  if is_origin(place) or depth <= 0 { return [] }
  moves = range_list(0, @steps.factors)
  move = moves.find_where(move => @is_within(@next(place, move), depth - 1)) else return []
  [move] + @way_home(@next(place, move), depth - 1)
}
