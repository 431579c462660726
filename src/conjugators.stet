// Chooses a few elements to conjugate by, since gathering a class takes time for each of them.
//
// Any that generate the group will do, and one that commutes with the others can be left out.
import random
import ./chain { Budget, Chain }
import ./indexes { Index, Indexes }
import ./rows { Layout, Row }
import ./search

// Most groups are generated by two random elements, at least some of the time.
const fewest = 2
const max_tries = 8
const draws_per_try = 4

pub data Conjugator { row: Row, undo: Row }

pub fn choose(group: Indexes) -> List<Conjugator> {
  layout = group.search.layout
  var best = without_central(layout, group.search.moves), rng = random.new(0)
  for _ in 0..max_tries {
    if best.size <= fewest { break }
    drawn = List.filled_by(draws_per_try, _ => group.row(Index(rng.below(group.search.size))))
    needed = those_needed(group, drawn) else break
    others = without_central(layout, needed)
    if others.size < best.size { best = others }
  }

  best
}

fn without_central(layout: Layout, generators: [Row]) -> List<Conjugator> {
  generators
    .filter(
      row => generators.any(other => layout.product(row, other) != layout.product(other, row))
    )
    .map(row => Conjugator { row, undo: layout.inverse(row) })
}

// Returns the drawn elements and then the moves, without any that the earlier ones make. Returns
// none if the chain that tells would take more than scratch space.
fn those_needed(group: Indexes, drawn: [Row]) -> List<Row>? {
  layout = group.search.layout
  if layout.degree > search.max_ranked_degree { return none }
  images = drawn.map(row => search.images_of(layout, row)) + group.search.move_images()
  key_points = group.search.key_points().map(point => u16(point))
  budget = Budget {
    elements: group.search.size,
    senders: search.min_chain_bytes / (4 * layout.degree),
  }

  made = try Chain.of(u16(layout.degree), images, key_points, budget)
  made.links[0].generators.map(generator => indexes.row_of(layout, generator))
}
