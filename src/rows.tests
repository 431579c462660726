import random
import ./model

fn check_against_model(degree: Degree, seed: u32) {
  var rng = random.new(seed)
  layout = Layout(degree)
  a = model.shuffled(degree, edit rng)
  b = model.shuffled(degree, edit rng)
  first = layout.pack(a)
  second = layout.pack(b)

  product = layout.product(first, second)
  expect List.filled_by(degree, point => Int(layout.image(product, point))) == model.product(a, b)
  multiplier = layout.multiplier(second)
  expect first.map(word => multiplier.apply(word)) == product
  expect layout.product(first, layout.inverse(first)) == layout.identity()
  expect (layout.first_difference(first, second) is none) == (a == b)

  for exponent in [0, 1, -1, rng.below(600) - 300, rng.below(1 << 61) - (1 << 60)] {
    expect layout.power(first, exponent) == layout.pack(model.raised(a, exponent))
  }
}

type SmallDegree = Int where 0 <= it <= 300

test "packed rows multiply as plain lists do" (degree: SmallDegree, seed: u32) {
  check_against_model(degree, seed)
}

test "the degrees on each side of a change of width" {
  check_against_model(each(0, 1, 16, 17, 256, 257, 65_536, 65_537), 1)
}

test "a row takes as few words as its width allows" {
  expect [0, 16, 17, 256, 257, 65_537].map(degree => Int(Layout(degree).words))
    == [1, 1, 3, 32, 65, 32_769]
}
