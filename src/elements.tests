import random
import ./model
import ./rows { Row }

fn swap_row(layout: Layout, a: Int, b: Int) -> Row {
  layout.pack(point => if point == a { b } else if point == b { a } else { point })
}

test "a shared key gains a point, and both permutations are kept" {
  layout = Layout(each(8, 40, 300))
  last = layout.degree - 1
  var elements = Elements(layout, 10)
  expect elements.add(layout.identity()) == :added and elements.key.points.is_empty()
  expect elements.add(swap_row(layout, 0, 1)) == :added and elements.key.points == [0]
  expect elements.add(swap_row(layout, 0, 2)) == :added and elements.key.points == [0]

  lookalike = swap_row(layout, last - 1, last)
  expect elements.find(lookalike) is none
  expect elements.add(lookalike) == :added and elements.key.points == [0, last - 1]
  expect elements.find(layout.identity()) == 0 and elements.find(lookalike) == 3
}

test "a full table still knows its elements" {
  layout = Layout(3)
  var elements = Elements(layout, 1)
  expect elements.add(layout.identity()) == :added
  expect elements.add(swap_row(layout, 0, 1)) == :full
  expect elements.add(layout.identity()) == :known and elements.size == 1
}

test "the table agrees with a plain list, and no two keys are the same" (seed: u32, extra: u8) {
  var rng = random.new(seed)
  layout = Layout([5, 19][seed % 2])
  fixed = layout.degree - 5
  var elements = Elements(layout, Int(extra) + 1), expected = List<Row>()
  for _ in 0..200 {
    images = model.shuffled(5, edit rng)
    row = layout.pack(point => if point < fixed { point } else { fixed + images[point - fixed] })
    expect elements.find(row) == expected.find(row)
    outcome: Addition = if expected.has(row) {
      :known
    } else if expected.size > extra {
      :full
    } else {
      :added
    }

    expect elements.add(row) == outcome
    if outcome is :added { expected.push(row) }
  }

  keys = expected.map(row => elements.key.points.map(point => layout.image(row, point)))
  expect elements.size == expected.size and Set.of(keys).size == expected.size
}

test "an element costs its row and two slots" {
  expect capacity_within(Layout(16), 15) is none
  expect capacity_within(Layout(16), 16) == 1
  expect capacity_within(Layout(17), 100) == 3
  expect capacity_within(Layout(16), 1 << 50) == slots.max_room
}
