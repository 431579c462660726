import random
import ./fixtures { Width, pack, unpack, whole_search }
import ./model { Images }
import ./plain { PlainSearch }

// Returns whether the search ended in the ranked table.
fn check_tour(degree: Size, moves: [Images], prefers_ranked: Bool) -> Bool {
  search = whole_search(degree, moves, prefers_ranked)
  group = Indexes(search)
  var allowance = Allowance(search.spare_bytes())
  var tour = Tour(group, edit allowance), toured = List<Index>()
  while toured.size < search.size { toured.extend(tour.next(group, edit allowance)) }

  listing = PlainSearch(degree, moves, 1_000_000).elements
  expect toured.map(index => unpack(search.layout, group.row(index))) == listing
  expect listing.filter_map(element => group.find(pack(element))) == toured
  search.current is :ranked(_)
}

test "a tour of a small group is in the listing's order" (
  width: Width,
  seed: u32,
  prefers_ranked: Bool,
) {
  var rng = random.new(seed)
  _ = check_tour(width.degree, model.small_generators(width.degree, edit rng), prefers_ranked)
}

test "so is a tour of a larger group, in either table" {
  set_time_limit(120s)
  prefers_ranked = each(false, true)
  are_ranked = List.filled_by(8, seed => {
    var rng = random.new(u32(seed))
    check_tour(19, model.larger_generators(19, edit rng), prefers_ranked)
  })

  expect are_ranked.has(true) == prefers_ranked
}

test "a permutation outside the group has no index" {
  moves = [model.rotation(7, 0, 3), model.rotation(7, 0, 7)]
  search = whole_search(7, moves, each(false, true))
  expect Indexes(search).find(pack(model.rotation(7, 0, 2))) is none
}
