import random
import ./fixtures { Width, pack, unpack, whole_search }
import ./model { Images }
import ./plain { PlainSearch }
import ./search { Search }

fn check_tour(search: Search, moves: [Images]) {
  group = Indexes(search)
  var allowance = Allowance(search.spare_bytes())
  var tour = Tour(group, edit allowance), toured = List<Index>()
  while toured.size < search.size { toured.extend(tour.next(group, edit allowance)) }

  listing = PlainSearch(search.layout.degree, moves, 1_000_000).elements
  expect toured.map(index => unpack(search.layout, group.row(index))) == listing
  expect listing.filter_map(element => group.find(pack(element))) == toured
}

test "a tour of a small group is in the listing's order" (
  width: Width,
  seed: u32,
  prefers_ranked: Bool,
) {
  var rng = random.new(seed)
  moves = model.small_generators(width.degree, edit rng)
  check_tour(whole_search(width.degree, moves, prefers_ranked), moves)
}

test "a tour of a larger group is in the listing's order, in either table" {
  set_time_limit(120s)
  fixtures.check_larger_groups((search, moves, edit _) => check_tour(search, moves))
}

test "a permutation outside the group has no index" {
  moves = [model.rotation(7, 0, 3), model.rotation(7, 0, 7)]
  search = whole_search(7, moves, each(false, true))
  expect Indexes(search).find(pack(model.rotation(7, 0, 2))) is none
}
