// What the tables of products and steps hold.
part of blocks

spec fn products_with(products: [Member], size: Int, second: Int) -> [Member] {
  opaque

  if size >= 0 and second >= 0 and second * size + size <= products.size {
    products[second * size..second * size + size]
  } else {
    []
  }
}

spec fn is_product(group: Chain, size: Int, first: Int, second: [Int], product: Int) -> Bool {
  product < size and group.with_rank(product) == composed(group.with_rank(first), second)
}

// The row has each member's product with `second`.
spec fn is_times(group: Chain, row: [Member], size: Int, second: [Int]) -> Bool {
  opaque

  row.size == size
    and every first, product in row { is_product(group, size, first, second, product) }
}

spec fn undoes(group: Chain, size: Int, inverse: Int, member: Int) -> Bool {
  inverse < size and is_product(group, size, inverse, group.with_rank(member), 0)
}

spec fn Blocks.is_step(self, factors: [List<Int>], at: Int, place: Place) -> Bool {
  opaque

  if 0 <= at < @count * factors.size and @chain.has(factors[at % factors.size]) {
    @has(place)
      and @at(place)
        == composed(@chain.with_rank(at / factors.size * @size), factors[at % factors.size])
  }
}

proof fn a_member(group: Chain, split: Int, member: Int) {
  require group.is_finished(),
    0 <= split <= group.links.size,
    0 <= member < count_from(group.links, split)
  claim permutes(group.degree, group.with_rank(member))
    and group.with_rank(0) == unmoved(group.degree)
  claim member < group.rank_count() and group.is_low(split, group.with_rank(member))

  chain.low_ranks_divide_evenly(group, split)
  chain.a_low_rank(group, split, member)
}

proof fn times_the_identity(group: Chain, split: Int, row: [Member]) {
  require group.is_finished(),
    0 <= split <= group.links.size,
    row.size == count_from(group.links, split)
  require every first, product in row { product == first }
  claim is_times(group, row, row.size, group.with_rank(0))

  prove every first in 0..row.size {
    is_product(group, row.size, first, group.with_rank(0), first)
  } by {
    a_member(group, split, first)
  }
}

proof fn times_a_member(group: Chain, split: Int, first: Int, second: [Int]) {
  spec size = count_from(group.links, split)

  require group.is_finished(),
    0 <= split <= group.links.size,
    0 <= first < size,
    group.is_low(split, second)

  claim is_product(
    group,
    size,
    first,
    second,
    chain.rank_from(
      group.links,
      0,
      composed(composed(group.key_points(), group.with_rank(first)), second),
    ),
  )

  a_member(group, split, first)
  chain.a_low_element(group, split, second)
  chain.product_has_a_rank(group, first, second)
  chain.a_low_product(group, split, group.with_rank(first), second)
  chain.a_low_element(group, split, composed(group.with_rank(first), second))
}

proof fn times_a_product(
  group: Chain,
  split: Int,
  from_row: [Member],
  from: Int,
  times: [Member],
  generator: [Int],
  row: [Member],
) {
  spec size = count_from(group.links, split)

  require group.is_finished(), 0 <= split <= group.links.size, 0 <= from < times.size
  require is_times(group, from_row, size, group.with_rank(from)),
    is_times(group, times, size, generator)
  require row.size == from_row.size,
    every first, product in row { times.get(from_row[first]) == product }

  claim is_times(group, row, size, group.with_rank(times[from]))

  prove every first, product in row {
    is_product(group, size, first, group.with_rank(times[from]), product)
  } by {
    a_member(group, split, first)
    groups.regroup(group.degree, group.with_rank(first), group.with_rank(from), generator)
  }
}

proof fn Blocks.one_step(self, factors: [List<Int>], block: Int, which: Int, place: Place) {
  spec key = composed(@chain.key_points(), @chain.with_rank(block * @size))

  require block >= 0,
    0 <= which < factors.size,
    @rank(place) == chain.rank_from(@chain.links, 0, composed(key, factors[which]))
  require @rank(place) >= @chain.rank_count() or @has(place)

  claim @is_step(factors, block * factors.size + which, place)

  at = block * factors.size + which
  if at < @count * factors.size and @chain.has(factors[which]) {
    chain.product_has_a_rank(@chain, block * @size, factors[which])
  }
}

proof fn Blocks.step_is_right(self, steps: Steps, factors: [List<Int>], block: Int, factor: Int) {
  require steps.are_for(self, factors),
    0 <= block < @count,
    0 <= factor < factors.size,
    @chain.has(factors[factor])
  claim @has(steps.step(block, factor))
  claim @at(steps.step(block, factor)) == composed(@chain.with_rank(block * @size), factors[factor])

  at = block * factors.size + factor
  prove at / factors.size == block and at % factors.size == factor and at < @count * factors.size
}

proof fn Blocks.product_is_right(self, first: Int, second: Int) {
  require 0 <= first < @size, 0 <= second < @size
  claim is_product(@chain, @size, first, @chain.with_rank(second), @product(first, second))
}

// Each place has an element of the group, which no other has.
pub proof fn Blocks.has_an_element(self, place: Place) {
  require @has(place)
  claim @chain.has(@at(place)) and permutes(@chain.degree, @at(place))
  claim @chain.rank_of(@at(place)) / @size == place.block
    and @chain.rank_of(@at(place)) % @size == place.member
  claim (@at(place) == unmoved(@chain.degree)) == (place.block == 0 and place.member == 0)

  chain.each_rank_has_an_element(@chain, @rank(place))
  chain.each_rank_has_an_element(@chain, 0)
  a_member(@chain, @split, 0)
}

proof fn Blocks.a_place_splits(self, place: Place) {
  spec (member, leader) = (@chain.with_rank(place.member), @chain.with_rank(place.block * @size))

  require @has(place)

  claim @at(place) == composed(member, leader)
    and permutes(@chain.degree, member)
    and permutes(@chain.degree, leader)

  chain.a_rank_splits(@chain, @split, place.block, place.member)
}

// Multiplying by a member's inverse undoes multiplying by the member, and the other way around.
pub proof fn Blocks.inverses_cancel(self, first: Int, second: Int) {
  require 0 <= first < @size, 0 <= second < @size
  claim @inverses[second] < @size
    and @product(first, second) < @size
    and @product(first, @inverses[second]) < @size
  claim @product(@product(first, second), @inverses[second]) == first
  claim @product(@product(first, @inverses[second]), second) == first

  inverse = Int(@inverses[second])
  a_member(@chain, @split, inverse)
  groups.undoing_one_way_is_enough(
    @chain.degree,
    @chain.with_rank(inverse),
    @chain.with_rank(second),
  )
  groups.cancel(
    @chain.degree,
    @chain.with_rank(first),
    @chain.with_rank(inverse),
    @chain.with_rank(second),
  )
  @comes_back(first, second, inverse)
}

proof fn Blocks.comes_back(self, first: Int, second: Int, third: Int) {
  require 0 <= first < @size, 0 <= second < @size, 0 <= third < @size
  require composed(
    composed(@chain.with_rank(first), @chain.with_rank(second)),
    @chain.with_rank(third),
  ) == @chain.with_rank(first)
  claim @product(first, second) < @size and @product(@product(first, second), third) == first

  last = Int(@product(@product(first, second), third))
  @product_is_right(@product(first, second), third)
  chain.each_rank_has_an_element(@chain, first)
  chain.each_rank_has_an_element(@chain, last)
}
