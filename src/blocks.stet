// Multiplies elements by table lookups, once the key is settled.
//
// A *block* is the elements that agree on the first few key points. Those of block 0 leave them in
// place, and are the *members*. Each element is a member times its block's *leader*. So a move
// carries a whole block to one other, and multiplies all of its members by the same member.
import ./chain { Chain, Images, count_from }
import ./groups { composed, permutes, unmoved }

part proofs/blocks

// A larger block's products don't stay in the cache, and at the most they take 32 MB.
pub const usual_members = 1024
pub const max_members = 4096

pub const step_bytes = 8

pub type Member = u16 where it < max_members

// The element that's this member times this block's leader.
pub data Place { block: u32, member: Member }

// The first `split` key points pick a block. `products` has a row for each second factor.
pub type Blocks {
  pub readonly chain: Chain,
  pub readonly count: Size,
  pub readonly size: Size,
  pub readonly inverses: List<Member>,
  pub readonly split: Size,
  products: List<Member>,
}
  claim @chain.is_finished() and @split <= @chain.links.size
  claim @size == count_from(@chain.links, @split) and @count * @size == @chain.rank_count()
  claim 1 <= @size and @size <= max_members and 1 <= @count and @count <= 1 << 32
  claim @products.size == @size * @size and @inverses.size == @size
  claim every second in 0..@size {
    is_times(@chain, products_with(@products, @size, second), @size, @chain.with_rank(second))
  }
  claim every member, inverse in @inverses { undoes(@chain, @size, inverse, member) }

pub spec fn Blocks.has(self, place: Place) -> Bool { place.block < @count and place.member < @size }

pub spec fn Blocks.rank(self, place: Place) -> Int { place.block * @size + place.member }

pub spec fn Blocks.at(self, place: Place) -> [Int] { @chain.with_rank(@rank(place)) }

// Returns how many key points it takes to pick a block of at most that size.
pub fn split_for(chain: Chain, max_size: Size) -> Size {
  var split = 0
  while chain.size_fixing(split) > max_size { split += 1 }
  split
}

pub fn Blocks.new(take group: Chain, split: Size) -> Blocks {
  require split <= group.links.size
  proved require group.is_finished()
  claim result.chain == group and result.split == split

  size = group.size_fixing(split)
  count = group.size_fixing(0) / size
  if size > max_members or count > 1 << 32 {
    panic("each element's block and member fit in a place")
  }

  products = multiply_members(group, split, size)
  inverses = List.filled_by(size, member => inverse_of(group, products, size, member))
  proof chain.low_ranks_divide_evenly(group, split)
  Blocks { count, size, split, products, inverses, chain: group }
}

// These make all of the members.
pub fn Blocks.member_generators(self) -> List<Images> { generators_of(@chain, @split) }

fn generators_of(group: Chain, split: Size) -> List<Images> {
  claim result == chain.generators_at(group.links, split)

  if group.links.get(split) is some(link) { link.generators } else { [] }
}

// The row of a member times a generator is the member's row, with each entry times that generator.
fn multiply_members(group: Chain, split: Size, size: Size) -> List<Member> {
  proved require group.is_finished(),
    split <= group.links.size,
    size == count_from(group.links, split)
  claim result.size == size * size
  claim every second in 0..size {
    is_times(group, products_with(result, size, second), size, group.with_rank(second))
  }

  generators = generators_of(group, split)
  proof chain.generators_are_low(group, split)
  generator_rows = generators.map(generator => times_generator(group, split, size, generator))

  var products = List.filled(size * size, Member(0))
  first_row = List.filled_by(size, member => Member(member))
  proof times_the_identity(group, split, first_row)
  set_row(edit products, size, 0, first_row)
  var is_filled = List.filled_by(size, member => member == 0), unvisited: List<Size> = [0]
  while unvisited.pop() is some(from) {
    invariant every member in unvisited { member < size and is_filled[member] }
    invariant every second in 0..size {
      if is_filled[second] {
        is_times(group, products_with(products, size, second), size, group.with_rank(second))
      }
    }

    for which, times in generator_rows {
      invariant is_filled[from]
        and every member in unvisited { member < size and is_filled[member] }
      invariant every second in 0..size {
        if is_filled[second] {
          is_times(group, products_with(products, size, second), size, group.with_rank(second))
        }
      }

      to = Int(times[from])
      if is_filled[to] { continue }
      row = products.chunk(from, size).map(product => times[product])
      prove products.chunk(from, size) == products_with(products, size, from)
      proof times_a_product(
        group,
        split,
        products_with(products, size, from),
        from,
        times,
        generators[which],
        row,
      )
      set_row(edit products, size, to, row)
      is_filled[to] = true
      unvisited.push(to)
    }
  }

  if is_filled.has(false) { panic("the generators make every member") }
  products
}

fn times_generator(group: Chain, split: Size, size: Size, generator: [u16]) -> List<Member> {
  proved require group.is_finished(),
    split <= group.links.size,
    size == count_from(group.links, split),
    group.is_low(split, generator)
  claim is_times(group, result, size, generator)

  var row = List<Member>()
  for member in 0..size {
    invariant row.size == member
      and every first, product in row { is_product(group, size, first, generator, product) }

    proof times_a_member(group, split, member, generator)
    row.push(Member(group.rank_of_product(group.key_of(member), generator)))
  }

  row
}

fn set_row(edit products: [Member], size: Size, second: Size, row: [Member]) {
  proved require products.size == size * size, second < size
  claim every other in 0..size {
    products_with(products, size, other)
      == if other == second { row } else { products_with(old products, size, other) }
  }

  products.chunk(second, size).copy_from(row)
}

fn inverse_of(group: Chain, products: [Member], size: Size, member: Size) -> Member {
  proved require is_times(
    group,
    products_with(products, size, member),
    size,
    group.with_rank(member),
  )
  claim undoes(group, size, result, member)

  row = products.chunk(member, size)
  Member(row.find(0) else panic("every member has an inverse"))
}

// Returns each member's product with this one.
pub inline fn Blocks.times(self, second: Member) -> [Member] {
  claim result.size == @size
    and every first, product in result { product == @product(first, second) }

  row = @products.chunk(second, @size)
  row
}

pub spec fn Blocks.product(self, first: Int, second: Int) -> Member {
  opaque

  products_with(@products, @size, second).get(first) else 0
}

pub inline fn Blocks.prefetch_times(self, second: Member) {
  row = @times(second)
  for member in 0..row.size by 32 { row.prefetch(member) }
}

// Returns where a permutation is, or none if it isn't in the group.
pub fn Blocks.place(self, images: [u16]) -> Place? {
  proved require permutes(@chain.degree, images)
  claim if result is some(place) { @has(place) and @at(place) == images }
  claim (result is not none) == @chain.has(images)

  rank = try @chain.rank(images)
  proof chain.each_element_has_a_rank(@chain, images)
  @place_of_rank(rank)
}

pub fn Blocks.element(self, place: Place) -> Images {
  claim result == @at(place)

  @chain.element(place.block * @size + place.member)
}

pub inline fn Blocks.place_of_rank(self, rank: Size) -> Place {
  claim @rank(result) == rank and (rank >= @chain.rank_count() or @has(result))

  Place { block: u32(rank / @size), member: u16(rank % @size) }
}

// The product of each block's leader with each of some elements, which are its factors.
pub type Steps { pub readonly factors: Size, places: List<Place> }

pub spec fn Steps.are_for(self, blocks: Blocks, factors: [List<Int>]) -> Bool {
  opaque

  claim if result {
    @factors == factors.size and @size() == blocks.count * factors.size
  }

  @factors == factors.size
    and @places.size == blocks.count * factors.size
    and every at, place in @places { blocks.is_step(factors, at, place) }
}

pub spec fn Steps.size(self) -> Int { @places.size }

pub fn Blocks.steps(self, factors: [Images]) -> Steps {
  claim result.are_for(self, factors)

  var places = List.filled(@count * factors.size, Place { block: 0, member: 0 })
  places.parallel_chunks(max(1024 * factors.size, 1), (start, edit part) => {
    @fill_steps(factors, start, edit part)
  })

  Steps { factors: factors.size, places }
}

fn Blocks.fill_steps(self, factors: [Images], start: Size, edit places: [Place]) {
  claim every at, place in places { @is_step(factors, start + at, place) }

  var block = start / factors.size, which = start % factors.size
  var leader = @chain.key_of(block * @size)
  for at in 0..places.size {
    invariant block >= 0
      and 0 <= which < factors.size
      and start + at == block * factors.size + which
    invariant leader[..@chain.links.size]
      == composed(@chain.key_points(), @chain.with_rank(block * @size))

    places[at] = @place_of_rank(@chain.rank_of_product(leader, factors[which]))
    proof @one_step(factors, block, which, places[at])
    which += 1
    if which == factors.size {
      (block, which) = (block + 1, 0)
      leader = @chain.key_of(block * @size)
    }
  }
}

pub spec fn Steps.step(self, block: Int, factor: Int) -> Place {
  opaque

  @places.get(block * @factors + factor) else Place { block: 0, member: 0 }
}

pub inline fn Steps.from(self, block: Size) -> [Place] {
  claim result.size == @factors and every factor, place in result { place == @step(block, factor) }

  @places.chunk(block, @factors)
}

pub spec fn Blocks.after(self, place: Place, steps: Steps, factor: Int) -> Place {
  step = steps.step(place.block, factor)
  Place { block: step.block, member: @product(place.member, step.member) }
}

// Returns the product of the element at a place with one of the factors.
pub inline fn Blocks.follow(self, place: Place, steps: Steps, factor: Size) -> Place {
  claim factor < steps.factors and result == @after(place, steps, factor)

  step = steps.from(place.block)[factor]
  Place { block: step.block, member: @times(step.member)[place.member] }
}

// The lookups give the real product.
pub proof fn Blocks.multiplies_rightly(
  self,
  steps: Steps,
  factors: [List<Int>],
  place: Place,
  factor: Int,
) {
  require steps.are_for(self, factors),
    @has(place),
    0 <= factor < factors.size,
    @chain.has(factors[factor])
  claim @has(steps.step(place.block, factor)) and @has(@after(place, steps, factor))
  claim @at(@after(place, steps, factor)) == composed(@at(place), factors[factor])

  step = steps.step(place.block, factor)
  @step_is_right(steps, factors, place.block, factor)
  @product_is_right(place.member, step.member)
  @a_place_splits(place)
  @a_place_splits(step)
  @a_place_splits(@after(place, steps, factor))
  member = @chain.with_rank(place.member)
  groups.regroup(@chain.degree, member, @chain.with_rank(place.block * @size), factors[factor])
  groups.regroup(
    @chain.degree,
    member,
    @chain.with_rank(step.member),
    @chain.with_rank(step.block * @size),
  )
}
