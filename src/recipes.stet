// Shortest recipes, worked out from the order of the table, so that elements need no parent links.
import ./groups { makes }
import ./rows { Layout, Row }
import ./search { Position, Search }

// Indexes into the list of moves, in the order that they're made.
pub type Recipe = List<Size>

pub type Answer = reached(Recipe) | unreachable | undecided

// `moves` are those that the search was given. The target is none if it moves a point outside the
// layout.
pub fn answer(search: Search, moves: [Row], target: Row?) -> Answer {
  proved require search.layout.are_rows(moves)
  proved require if target is some(row) { search.layout.is_row(row) }
  claim if result is :unreachable { search.progress is :complete }
  claim if result is :undecided { search.progress is not :complete }
  claim if result is :reached(recipe) { follow(search.layout, moves, recipe) == target }
  claim if result is :reached(recipe) and target is some(row) {
    makes(
      search.layout.degree,
      search.layout.all_unpacked(moves),
      recipe,
      search.layout.unpacked(row),
    )
  }

  if target is some(row) and search.position(row) is not none {
    recipe = shortest_recipe(search, moves, row)
    if follow(search.layout, moves, recipe) != row { panic("a recipe missed its target") }
    return :reached(recipe)
  }

  if search.progress is :complete { :unreachable } else { :undecided }
}

// Each possible first move leaves some element still to be made. The table is in order of depth, so
// the earliest of those is one move closer to the identity. That holds after the memory limit too,
// since only the deepest level can be incomplete.
fn shortest_recipe(search: Search, moves: [Row], target: Row) -> Recipe {
  proved require search.layout.are_rows(moves), search.layout.is_row(target)

  layout = search.layout
  inverses = moves.map(move => layout.inverse(move))
  identity = layout.identity()
  var recipe: Recipe = [], remaining = target
  while remaining != identity {
    invariant layout.is_row(remaining)

    var earliest: (Position, Size, Row)? = none
    for move, inverse in inverses {
      invariant if earliest is some(best) { layout.is_row(best.2) }

      rest = layout.product(inverse, remaining)
      position = search.position(rest) else continue
      if earliest is some(best) and best.0 <= position { continue }
      earliest = (position, move, rest)
    }

    (_, move, rest) =
      earliest else panic("every element but the identity comes from an earlier one")
    recipe.push(move)
    remaining = rest
  }

  recipe
}

fn follow(layout: Layout, moves: [Row], recipe: [Size]) -> Row {
  proved require layout.are_rows(moves)
  claim makes(layout.degree, layout.all_unpacked(moves), recipe, layout.unpacked(result))

  var row = layout.identity()
  for at, move in recipe {
    invariant layout.is_row(row)
    invariant makes(layout.degree, layout.all_unpacked(moves), recipe[..at], layout.unpacked(row))

    row = layout.product(row, moves[move])
    prove recipe[..at + 1][..at] == recipe[..at]
  }

  row
}
