import random
import ./fixtures { Width, unpack, whole_search }
import ./model { Images }
import ./search { Search }

fn check_some_classes(search: Search, moves: [Images], edit rng: random.Rng) {
  group = Indexes(search)
  elements = model.distances(search.layout.degree, moves).keys()
  var allowance = Allowance(search.spare_bytes())
  var gatherer = Gatherer(group, edit allowance), total = 0
  for _ in 0..5 {
    first = Index(rng.below(search.size))
    if gatherer.gathered.has(first) { continue }
    gatherer.gather(first, edit allowance)
    members = gatherer.members.items.map(index => unpack(search.layout, group.row(index)))
    expected = model.class_of(unpack(search.layout, group.row(first)), elements)
    expect members.size == expected.size and Set.of(members) == expected
    total += members.size
  }

  expect gatherer.gathered.count() == total
}

test "a class is all that an element's conjugates are" (
  width: Width,
  seed: u32,
  prefers_ranked: Bool,
) {
  var rng = random.new(seed)
  moves = model.small_generators(width.degree, edit rng)
  check_some_classes(whole_search(width.degree, moves, prefers_ranked), moves, edit rng)
}

test "a class of a larger group is all of an element's conjugates, in either table" {
  set_time_limit(120s)
  fixtures.check_larger_groups(check_some_classes)
}
