// Shortest recipes, worked out from the order of the table, so that elements need no parent links.
import ./elements { Elements }
import ./rows { Layout, Row }
import ./search { Search }

// Indexes into the list of moves, in the order that they're made.
pub type Recipe = List<Size>

pub type Answer = reached(Recipe) | unreachable | undecided

// `moves` are those that the search was given. The target is none if it moves a point outside the
// layout.
pub fn answer(search: Search, moves: [Row], target: Row?) -> Answer {
  claim if result is :unreachable { search.progress is :complete }
  claim if result is :undecided { search.progress is not :complete }
  claim if result is :reached(recipe) { follow(search.elements.layout, moves, recipe) == target }

  if target is some(row) and search.elements.find(row) is some(index) {
    recipe = shortest_recipe(search.elements, moves, index)
    if follow(search.elements.layout, moves, recipe) != row { panic("a recipe missed its target") }
    return :reached(recipe)
  }

  if search.progress is :complete { :unreachable } else { :undecided }
}

// Each possible first move leaves some element still to be made. The table is in order of depth, so
// the earliest of those is one move closer to the identity. That holds after the memory limit too,
// since only the deepest level can be incomplete.
fn shortest_recipe(elements: Elements, moves: [Row], target: Size) -> Recipe {
  layout = elements.layout
  inverses = moves.map(move => layout.inverse(move))
  var recipe: Recipe = [], remaining = target
  while remaining != 0 {
    row = elements.row(remaining)
    var first_move: Size? = none
    for move, inverse in inverses {
      if elements.find(layout.product(inverse, row)) is some(rest) and rest < remaining {
        remaining = rest
        first_move = move
      }
    }

    recipe.push(first_move else panic("every element but the identity comes from an earlier one"))
  }

  recipe
}

fn follow(layout: Layout, moves: [Row], recipe: [Size]) -> Row {
  var row = layout.identity()
  for move in recipe { row = layout.product(row, moves[move]) }
  row
}
