import random
import ./fixtures { Width, unpack, whole_search }
import ./model { Images }

// Gathers a few classes, and returns whether the search ended in the ranked table.
fn check_classes(
  degree: Size,
  moves: [Images],
  prefers_ranked: Bool,
  edit rng: random.Rng,
) -> Bool {
  search = whole_search(degree, moves, prefers_ranked)
  group = Indexes(search)
  elements = model.distances(degree, moves).keys()
  var allowance = Allowance(search.spare_bytes())
  var gatherer = Gatherer(group, edit allowance), total = 0
  for _ in 0..5 {
    first = Index(rng.below(search.size))
    if gatherer.gathered.has(first) { continue }
    gatherer.gather(first, edit allowance)
    members = gatherer.members.items.map(index => unpack(search.layout, group.row(index)))
    expected = model.class_of(unpack(search.layout, group.row(first)), elements)
    expect members.size == expected.size and Set.of(members) == expected
    total += members.size
  }

  expect gatherer.gathered.count() == total
  search.current is :ranked(_)
}

test "a class is all that an element's conjugates are" (
  width: Width,
  seed: u32,
  prefers_ranked: Bool,
) {
  var rng = random.new(seed)
  moves = model.small_generators(width.degree, edit rng)
  _ = check_classes(width.degree, moves, prefers_ranked, edit rng)
}

test "so is a class of a larger group, in either table" {
  set_time_limit(120s)
  prefers_ranked = each(false, true)
  are_ranked = List.filled_by(8, seed => {
    var rng = random.new(u32(seed))
    check_classes(19, model.larger_generators(19, edit rng), prefers_ranked, edit rng)
  })

  expect are_ranked.has(true) == prefers_ranked
}
