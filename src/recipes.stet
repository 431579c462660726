// Shortest recipes, worked out from the order of the table, so that elements need no parent links.
import ./groups { AnyRecipe, composed, is_shortest, is_within, makes }
import ./rows { Layout, Row }
import ./search { Position, Search }

// Indexes into the list of moves, in the order that they're made.
pub type Recipe = List<Size>

// A target is undecided if the memory limit came first.
pub type Answer = reached(Recipe) | unreachable | undecided

// The target is none if it moves a point outside the layout.
pub fn answer(search: Search, target: Row?) -> Answer {
  spec layout = search.layout
  proved require search.progress is not :searching
  proved require if target is some(row) { layout.is_row(row) }
  claim if result is :unreachable { search.progress is :complete }
  claim if result is :undecided { search.progress is :out_of_memory }
  claim if result is :undecided and target is some(row) { search.lacks(layout.unpacked(row)) }

  // No product of the moves is ever called unreachable.
  claim if result is :unreachable and target is some(row) {
    not search.can_reach(layout.unpacked(row))
  }

  // A recipe makes its target, and no shorter one does.
  claim if result is :reached(recipe) {
    target is some(row)
      and is_shortest(layout.degree, search.generators(), recipe, layout.unpacked(row))
  }

  if target is some(row) and search.position(row) is some(position) {
    (recipe, _) = shortest_recipe(search, row, position, Map())
    if follow(search.layout, search.moves, recipe) != row { panic("a recipe missed its target") }
    return :reached(recipe)
  }

  if search.progress is :complete { :unreachable } else { :undecided }
}

// The same move, some times in a row.
pub data Run { move: u32, times: u32 }

pub fn runs_of(recipe: [Size]) -> List<Run> {
  var runs = List<Run>()
  for move in recipe { add_run(edit runs, Run { move: u32(move), times: 1 }) }
  runs
}

fn add_run(edit runs: List<Run>, run: Run) {
  if runs.last()?.move == run.move {
    runs[runs.size - 1].times += run.times
  } else {
    runs.push(run)
  }
}

// A recipe is only worth keeping if it took this many steps to find.
const min_kept_steps = 32

// What's kept counts as scratch space.
const max_kept_bytes = 2 << 20
const entry_bytes = 128

// Gives the recipes that `answer` does, for many elements of a complete search. If the group is
// deep, those are long and have the same ends, so it keeps some to finish the later ones with.
pub type Cookbook { search: read Search, kept: Map<Row, List<Run>> = Map(), kept_bytes: Size = 0 }

pub fn Cookbook.new(search: Search) -> Cookbook { Cookbook { search } }

// The target has to be in the group.
pub fn Cookbook.runs_for(edit self, target: Row) -> List<Run> {
  proved require @search.layout.is_row(target)

  layout = @search.layout
  position = @search.position(target) else panic("a complete search has every element")
  (start, rest) = shortest_recipe(@search, target, position, @kept)
  if layout.product(follow(layout, @search.moves, start), rest) != target {
    panic("a recipe missed its target")
  }

  var runs = runs_of(start)
  if @kept.get(rest) is some(end) {
    for run in end { add_run(edit runs, run) }
  }

  bytes = entry_bytes + 8 * (target.size + runs.size)
  if start.size >= min_kept_steps and @kept_bytes + bytes <= max_kept_bytes {
    @kept[target] = runs
    @kept_bytes += bytes
  }

  runs
}

// Returns the start of a recipe, and what that leaves to be made: the identity, or else an element
// that's `known`.
//
// Each possible first move leaves some element still to be made. The table is in order of depth, so
// the earliest of those is one move closer to the identity. That holds after the memory limit too,
// since only the deepest level can be incomplete.
fn shortest_recipe(
  search: Search,
  target: Row,
  target_position: Position,
  known: Map<Row, List<Run>>,
) -> (Recipe, Row) {
  spec degree = search.layout.degree
  spec element = search.layout.unpacked(target)
  proved require search.layout.is_row(target), search.is_at(element, target_position.remoteness())
  claim search.layout.is_row(result.1)
    and (result.1 == search.layout.identity() or known.has(result.1))
  claim every other: AnyRecipe {
    if makes(degree, search.generators(), other.moves, element) {
      is_within(
        degree,
        search.generators(),
        search.layout.unpacked(result.1),
        other.moves.size - result.0.size,
      )
    }
  }

  layout = search.layout
  inverses = search.moves.map(move => layout.inverse(move))
  identity = layout.identity()
  var recipe: Recipe = [], remaining = target, remoteness = target_position.remoteness()
  while remaining != identity and not known.has(remaining) {
    // No move has been wasted: what remains can be made in time to tie with any other recipe.
    invariant every other: AnyRecipe {
      if makes(degree, search.generators(), other.moves, element) {
        is_within(
          degree,
          search.generators(),
          layout.unpacked(remaining),
          other.moves.size - recipe.size,
        )
      }
    }

    step = earliest_step(search, inverses, remaining)
      else panic("every element but the identity comes from another")
    if step.position.remoteness() >= remoteness {
      panic("every element but the identity comes from an earlier one")
    }

    prove every other: AnyRecipe {
      if makes(degree, search.generators(), other.moves, element) {
        is_within(
          degree,
          search.generators(),
          layout.unpacked(step.rest),
          other.moves.size - recipe.size - 1,
        )
      }
    } by {
      search.earliest_is_nearer(
        layout.all_unpacked(inverses),
        layout.unpacked(remaining),
        remoteness,
        layout.unpacked(step.rest),
        step.position.remoteness(),
        other.moves.size - recipe.size,
      )
    }

    recipe.push(step.move)
    (remaining, remoteness) = (step.rest, step.position.remoteness())
  }

  (recipe, remaining)
}

// A first move, and what it leaves to be made.
type Step { move: Size, rest: Row, position: Position }

fn earliest_step(search: Search, inverses: [Row], target: Row) -> Step? {
  spec layout = search.layout
  proved require layout.are_rows(inverses), layout.is_row(target)
  claim if result is some(step) {
    layout.is_row(step.rest)
      and search.is_at(layout.unpacked(step.rest), step.position.remoteness())
      and every inverse in layout.all_unpacked(inverses) {
        search.is_no_earlier(composed(inverse, layout.unpacked(target)), step.position.remoteness())
      }
  }

  var earliest: Step? = none
  for move, inverse in inverses {
    invariant if earliest is some(best) {
      layout.is_row(best.rest)
        and search.is_at(layout.unpacked(best.rest), best.position.remoteness())
    }

    invariant every done in 0..move {
      search.is_no_earlier(
        composed(layout.unpacked(inverses[done]), layout.unpacked(target)),
        if earliest is some(best) { Int(best.position.remoteness()) } else { Int.max_value() },
      )
    }

    rest = search.layout.product(inverse, target)
    position = search.position(rest) else continue
    if earliest is some(best) and not position.is_before(best.position) { continue }
    earliest = Step { move, rest, position }
  }

  earliest
}

fn follow(layout: Layout, moves: [Row], recipe: [Size]) -> Row {
  proved require layout.are_rows(moves)
  claim makes(layout.degree, layout.all_unpacked(moves), recipe, layout.unpacked(result))

  var row = layout.identity()
  for move in recipe { row = layout.product(row, moves[move]) }

  row
}
