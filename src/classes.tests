import random
import ./fixtures { Width, pack, unpack, whole_search }
import ./model { Images }
import ./plain { PlainSearch }

// Returns whether the search ended in the ranked table.
fn check_classes(degree: Size, moves: [Images], prefers_ranked: Bool, max_rows: Size) -> Bool {
  search = whole_search(degree, moves, prefers_ranked)
  group = Indexes(search)
  plain = PlainSearch(degree, moves, 1_000_000)
  expected = plain.classes()
  var rng = random.new(0), targets = List.filled_by(3, _ => model.shuffled(degree, edit rng))
  for _ in 0..10 { targets.push(plain.elements[rng.below(search.size)]) }
  classes = find(group, targets.map(target => group.find(pack(target))), max_rows)
    else panic("memory is ample")

  for at, target in targets {
    conjugation = classes.targets[at]
    expect (conjugation is none) == (plain.find(target) is none)
    some(Conjugation { class, by, .. }) = conjugation else continue
    own = expected.first_where(other => other.members.has(target)) else panic("it has a class")
    expect class.size == own.members.size
    expect unpack(search.layout, group.row(class.nearest)) == own.nearest
    expect plain.elements.first_where(first => model.conjugated(own.nearest, first) == target)
      == unpack(search.layout, group.row(by))
  }

  alike = expected.chunks_by(class => (class.order, class.members.size))
  expect classes.kinds.size == alike.size
  for at, kind in classes.kinds {
    expect kind.order == alike[at][0].order and kind.size == alike[at][0].members.size
    expect kind.count == alike[at].size
    expect kind.nearest.map(index => unpack(search.layout, group.row(index)))
      == alike[at].first_items(max_rows).map(class => class.nearest)
  }

  search.current is :ranked(_)
}

test "a small group has the plain classes" (width: Width, seed: u32, prefers_ranked: Bool) {
  var rng = random.new(seed)
  moves = model.small_generators(width.degree, edit rng)
  _ = check_classes(width.degree, moves, prefers_ranked, [1, 2, 200][rng.below(3)])
}

// It has 1,728 elements, and many of its 120 classes have the same order and size.
const product_moves: List<Images> = [
  model.product(model.rotation(14, 0, 4), model.rotation(14, 11, 14)),
  model.product(model.rotation(14, 0, 2), model.rotation(14, 4, 7)),
  model.product(model.rotation(14, 5, 8), model.rotation(14, 8, 10)),
]

test "a product of groups has the plain classes, in either table" {
  prefers_ranked = each(false, true)
  expect check_classes(14, product_moves, prefers_ranked, each(2, 200)) == prefers_ranked
}

fn classes_within(moves: [Images], capacity: Size) -> Classes? {
  var search = fixtures.finished_search(5, moves, capacity)
  if search.progress is not :complete { return none }
  search.compact()
  group = Indexes(search)
  find(group, [group.find(pack(model.rotation(5, 2, 5)))], 200)
}

test "under any limit, the classes are exact or unknown, and more memory never loses them" {
  moves = [model.rotation(5, 0, 2), model.rotation(5, 0, 5)]
  ample = classes_within(moves, 1_000_000)
  answers = List.filled_by(400, extra => classes_within(moves, extra + 1))

  // The table alone takes the capacity of 120.
  least = answers.find_where(answer => answer is not none) else panic("400 is enough")
  expect least + 1 > 120 and answers[least..].all(answer => answer == ample)
}
