import random
import ./fixtures
import ./model
import ./plain { PlainSearch }

fn swap_row(layout: Layout, a: Int, b: Int) -> Row {
  var images = model.identity(layout.degree)
  images.swap(a, b)
  layout.pack(images)
}

// The first level adds each of the moves in turn.
fn table_of(layout: Layout, moves: [Row], capacity: Capacity) -> (Elements, Bool) {
  var elements = Elements(layout, moves, Limit(layout, capacity))
  did_fit = elements.add_level(0)
  (elements, did_fit)
}

test "a shared key gains a point, and both permutations are kept" {
  layout = Layout(each(8, 40, 300))
  last = layout.degree - 1
  lookalike = swap_row(layout, last - 1, last)
  moves: List<Row> = [swap_row(layout, 0, 1), swap_row(layout, 0, 2), lookalike]
  expect table_of(layout, [], 10).0.key.points.is_empty()
  expect table_of(layout, moves[..each(1, 2)], 10).0.key.points == [0]

  (elements, _) = table_of(layout, moves, 10)
  expect elements.key.points == [0, last - 1] and elements.found.size == 4
  expect elements.find(layout.identity()) == 0 and elements.find(lookalike) == 3
}

test "a full table still knows its elements" {
  layout = Layout(3)
  expect table_of(layout, [layout.identity()], 1).1
  (elements, did_fit) = table_of(layout, [swap_row(layout, 0, 1)], 1)
  expect not did_fit and elements.found.size == 1
  expect elements.find(layout.identity()) == 0 and elements.find(swap_row(layout, 0, 1)) is none
}

test "the table agrees with a plain list, and no two keys are the same" (seed: u32, extra: u8) {
  var rng = random.new(seed)
  layout = Layout([5, 19][seed % 2])
  fixed = layout.degree - 5
  moves = List.filled_by(200, _ => {
    images = model.shuffled(5, edit rng)
    layout.pack(model.identity(fixed) + images.map(image => fixed + image))
  })

  var expected: List<Row> = [layout.identity()], listed = List<Row>()
  for row in moves { expected.push_unique(row) }
  (elements, did_fit) = table_of(layout, moves, Int(extra) + 1)
  expect did_fit == (expected.size <= Int(extra) + 1)
  expected.truncate(Int(extra) + 1)
  elements.found.each_from(0, row => listed.push(row))
  expect listed == expected and elements.found.size == expected.size

  for row in moves { expect (elements.find(row) is not none) == expected.has(row) }
  expect expected.filter_map(row => elements.find(row)).is_sorted()
  keys = expected.map(row => elements.key.points.map(point => layout.image(row, point)))
  expect Set.of(keys).size == expected.size
}

// A batch has only three parents here, and finds about four new elements.
test "waiting elements share litters, even if nearly every product is a repeat" {
  generators = [model.rotation(16, 0, 2), model.rotation(16, 0, 16)]
  moves = List.filled_by(3000, at => fixtures.pack(generators[at % 2]))
  var elements = Elements(Layout(16), moves, Limit(Layout(16), 3000))
  while elements.add_level(0) {}
  expect elements.found.size - elements.found.stored > 400 and elements.found.waiting.size <= 5

  var listed = List<Row>()
  elements.found.each_from(0, row => listed.push(row))
  expect listed == PlainSearch(16, generators, 3000).elements.map(element => fixtures.pack(element))
}

test "with real pricing, the table holds the plain search's first elements, within its memory" (
  seed: u32,
) {
  var rng = random.new(seed)
  degree = [10, 19, 70, 257][rng.below(4)]
  moves = model.larger_generators(degree, edit rng)
  capacity = rng.below(300) + 1
  limit = Limit(Layout(degree), capacity, :real)
  var elements = Elements(Layout(degree), moves.map(move => fixtures.pack(move)), limit)
  var did_fit = true, last_size = 0
  while did_fit and elements.found.size > last_size {
    last_size = elements.found.size
    did_fit = elements.add_level(rng.below(500))
    expect elements.bytes() <= limit.bytes
  }

  var listed = List<Row>()
  elements.found.each_from(0, row => listed.push(row))
  expected = PlainSearch(degree, moves, max(elements.found.size, capacity))
  expect listed == expected.elements.map(element => fixtures.pack(element))
  expect elements.key.points.map(point => Int(point)) == expected.key_points
  expect expected.is_complete or not did_fit
}
