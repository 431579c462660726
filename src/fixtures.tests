// Carries the model's permutations to and from the program's.
import big { Nat }
import random
import ./chain { Budget, Chain }
import ./limits { Capacity, Limit, Pricing }
import ./model { Images }
import ./orders { OrderCount }
import ./plain { PlainSearch }
import ./rows { Degree, Layout, Row }
import ./search { Search, run_trying_at }

// Degrees that between them take each path through the code, apart from 32-bit fields.
pub table Width | degree: Degree {
  no_points     | 0
  tiny          | 4
  one_word      | 16
  several_words | 64
  many_words    | 70
  wide_fields   | 257
}

pub fn pack(images: [Int]) -> Row { Layout(images.size).pack(images) }

pub fn unpack(layout: Layout, row: [u64]) -> Images {
  List.filled_by(layout.degree, point => Int(layout.image(row, point)))
}

pub fn new_search(degree: Degree, moves: [Images], capacity: Capacity, pricing: Pricing) -> Search {
  layout = Layout(degree)
  Search(layout, moves.map(move => pack(move)), Limit(layout, capacity, pricing))
}

pub fn finished_search(degree: Degree, moves: [Images], capacity: Capacity) -> Search {
  var search = new_search(degree, moves, capacity, :full)
  search.run()
  search
}

// Returns a complete, compacted search. It's in the ranked table if that's asked for and pays.
pub fn whole_search(degree: Degree, moves: [Images], prefers_ranked: Bool) -> Search {
  var search = new_search(degree, moves, 1_000_000, :real)
  run_trying_at(edit search, if prefers_ranked { 2 } else { 1_000_000 })
  search.compact()
  search
}

// Checks the whole searches of a few larger groups, in each table. Some have to end in the ranked
// table if that's asked for, and none otherwise.
pub fn check_larger_groups<E>(check: fn(Search, [Images], edit random.Rng) fails E) {
  prefers_ranked = each(false, true)
  are_ranked = List.filled_by(8, seed => {
    var rng = random.new(u32(seed))
    moves = model.larger_generators(19, edit rng)
    search = whole_search(19, moves, prefers_ranked)
    check(search, moves, edit rng)
    search.current is :ranked(_)
  })

  expect are_ranked.has(true) == prefers_ranked
}

pub fn narrow(points: [Int]) -> List<u16> { points.map(point => u16(point)) }

// A search that has found the whole group has a settled key.
pub fn settled_chain(degree: Degree, moves: [Images]) -> Chain {
  key_points = narrow(PlainSearch(degree, moves, 10_000).key_points)
  budget = Budget { elements: 10_000, senders: 10_000 }
  Chain.of(u16(degree), moves.map(move => narrow(move)), key_points, budget)
    else panic("the key is settled")
}

pub fn plain_census(elements: [Images]) -> List<OrderCount> {
  elements
    .map(element => model.repetitions_to_undo(element))
    .sorted()
    .chunks_by(order => order)
    .map(run => OrderCount { order: Nat.from_u64(u64(run[0])), count: run.size })
}
