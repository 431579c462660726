// Chooses a few elements to conjugate by, since gathering a class takes time for each of them.
//
// Any that generate the group will do, and one that commutes with the others can be left out.
import random
import ./chain { Budget, Chain }
import ./estimates
import ./groups { generate_alike, give_all_conjugates, is_central, is_reachable }
import ./indexes { Conjugator, Index, Indexes }
import ./rows { Layout, Row }

// Most groups are generated by two random elements, at least some of the time.
const fewest = 2
const max_tries = 8
const draws_per_try = 4

pub spec fn unpacked(group: Indexes, chosen: [Conjugator]) -> [List<Int>] {
  opaque

  claim result.size == chosen.size
  claim every at, by in chosen { result[at] == group.search.layout.unpacked(by.row) }

  chosen.map(by => group.search.layout.unpacked(by.row))
}

pub spec fn suffice(group: Indexes, chosen: [Conjugator]) -> Bool {
  (every by in chosen { group.can_use(by) })
    and give_all_conjugates(group.degree(), group.search.generators(), unpacked(group, chosen))
}

spec fn generate(group: Indexes, rows: [Row]) -> Bool {
  group.search.layout.are_rows(rows)
    and generate_alike(
      group.degree(),
      group.search.generators(),
      group.search.layout.all_unpacked(rows),
    )
}

pub fn choose(group: Indexes) -> List<Conjugator> {
  claim suffice(group, result)

  prove every at, move in group.search.generators() { group.search.can_reach(move) } by {
    groups.move_is_reachable(group.degree(), group.search.generators(), at)
  }

  var best = without_central(group, group.search.moves), rng = random.new(0)
  for _ in 0..max_tries {
    if best.size <= fewest { break }
    drawn = List.filled_by(draws_per_try, _ => Index(rng.below(group.search.size)))
    needed = those_needed(group, drawn) else break
    others = without_central(group, needed)
    if others.size < best.size { best = others }
  }

  best
}

fn without_central(group: Indexes, generators: [Row]) -> List<Conjugator> {
  spec images = group.search.layout.all_unpacked(generators)
  proved require generate(group, generators)
  claim suffice(group, result)

  layout = group.search.layout
  var chosen = List<Conjugator>()
  for at, row in generators {
    invariant every by in chosen { group.can_use(by) and images.has(layout.unpacked(by.row)) }
    invariant every done in 0..at {
      is_central(images, images[done])
        or any by in chosen { layout.unpacked(by.row) == images[done] }
    }

    if commutes_with_all(layout, row, generators) { continue }
    chosen.push(Conjugator { row, undo: layout.inverse(row) })
  }

  proof groups.central_ones_are_not_needed(
    group.degree(),
    group.search.generators(),
    images,
    unpacked(group, chosen),
  )
  chosen
}

fn commutes_with_all(layout: Layout, row: [u64], others: [Row]) -> Bool {
  proved require layout.is_row(row), layout.are_rows(others)
  claim if result {
    is_central(layout.all_unpacked(others), layout.unpacked(row))
  }

  others.all(other => layout.product(row, other) == layout.product(other, row))
}

// Returns the drawn elements and then the moves, without any that the earlier ones make. Returns
// none if the chain that tells would take more than scratch space.
fn those_needed(group: Indexes, drawn: [Index]) -> List<Row>? {
  spec moves = group.search.generators()
  proved require every index in drawn { group.has(index) }
  claim if result is some(rows) { generate(group, rows) }

  layout = group.search.layout
  senders = try estimates.sender_budget(layout.degree, spare_bytes: 0)
  images =
    drawn.map(index => chain.images_of(layout, group.row(index))) + group.search.move_images()
  prove every at, element in images {
    groups.permutes(group.degree(), element) and group.search.can_reach(element)
  } by {
    if at < drawn.size {
      group.has_an_element(drawn[at])
    } else {
      groups.move_is_reachable(group.degree(), moves, at - drawn.size)
    }
  }

  key_points = group.search.key_points().map(point => u16(point))
  budget = Budget { elements: group.search.size, senders }
  made = try Chain.of(u16(layout.degree), images, key_points, budget)
  generators = made.links[0].generators
  proof chain.has_its_generators(made, images)
  prove every generator in generators { group.search.can_reach(generator) } by {
    groups.reachable_through(group.degree(), moves, images, generator)
  }

  prove every at, move in moves { is_reachable(group.degree(), generators, move) } by {
    prove images[drawn.size + at] == move
  }

  rows = generators.map(generator => chain.row_of(layout, generator))
  prove layout.all_unpacked(rows) == generators
  rows
}
