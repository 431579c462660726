// Multiplies elements by table lookups, once the key is settled.
//
// A *block* is the elements that agree on the first few key points. Those of block 0 leave them in
// place, and are the *members*. Each element is a member times its block's *leader*. So a move
// carries a whole block to one other, and multiplies all of its members by the same member.
import ./chain { Chain, Images, KeyImages }
import ./groups { permutes }

pub const max_members = 1024

pub type Member = u16 where it < max_members

// The element that's this member times this block's leader.
pub data Place { block: u32, member: Member }

// The first `split` key points pick a block. `products` has a row for each second factor.
pub type Blocks {
  pub readonly chain: Chain,
  pub readonly count: Size,
  pub readonly size: Size,
  pub readonly inverses: List<Member> = [],
  split: Size,
  products: List<Member> = [],
}
  claim @chain.is_finished()

// Returns how many key points it takes to pick a block of at most that size.
pub fn split_for(chain: Chain, max_size: Size) -> Size {
  var split = 0
  while chain.size_fixing(split) > max_size { split += 1 }
  split
}

pub fn Blocks.new(take chain: Chain, split: Size) -> Blocks {
  proved require chain.is_finished()

  size = chain.size_fixing(split)
  var blocks = Blocks { count: chain.size_fixing(0) / size, size, split, chain }
  blocks.fill_products()
  blocks
}

// These make all of the members.
pub fn Blocks.member_generators(self) -> List<Images> {
  if @chain.links.get(@split) is some(link) { link.generators } else { [] }
}

// The row of a member times a generator is the member's row, with each entry times that generator.
fn Blocks.fill_products(edit self) {
  generator_rows = @member_generators().map(generator => {
    List.filled_by(@size, member => @place_of_product(@key_of(member), generator).member)
  })

  @products = List.filled(@size * @size, Member(0))
  @inverses = List.filled(@size, Member(0))
  for member in 0..@size { @products[member] = u16(member) }
  var is_filled = List.filled_by(@size, member => member == 0), unvisited: List<Int> = [0]
  while unvisited.pop() is some(from) {
    for times_generator in generator_rows {
      to = Int(times_generator[from])
      if replace(edit is_filled[to], true) { continue }
      row = @products.chunk(from, @size).map(product => times_generator[product])
      @products.chunk(to, @size).copy_from(row)
      @inverses[to] = u16(row.find(0) else panic("every member has an inverse"))
      unvisited.push(to)
    }
  }
}

// Returns each member's product with this one.
pub inline fn Blocks.times(self, second: Member) -> [Member] { @products.chunk(second, @size) }

pub inline fn Blocks.prefetch_times(self, second: Member) {
  row = @times(second)
  for member in 0..row.size by 32 { row.prefetch(member) }
}

// Returns where a permutation is, or none if it isn't in the group.
pub fn Blocks.place(self, images: [u16]) -> Place? {
  proved require permutes(@chain.degree, images)
  claim if result is some(place) { @element(place) == images }

  @place_of_rank(try @chain.rank(images))
}

pub fn Blocks.element(self, place: Place) -> Images {
  @chain.element(place.block * @size + place.member)
}

inline fn Blocks.place_of_rank(self, rank: Size) -> Place {
  Place { block: u32(rank / @size), member: u16(rank % @size) }
}

inline fn Blocks.key_of(self, rank: Size) -> KeyImages {
  var key: KeyImages = [0; chain.max_key_points]
  for at, link in @chain.links { key[at] = link.point }
  @chain.send(rank, edit key[..@chain.links.size])
  key
}

inline fn Blocks.place_of_product(self, first: KeyImages, second: [u16]) -> Place {
  var key = first
  for at in 0..@chain.links.size { key[at] = second[first[at]] }
  @place_of_rank(@chain.rank_of_key(key))
}

// The product of each block's leader with each of some elements, which are its factors.
pub type Steps { pub readonly factors: Size, places: List<Place> }

pub fn Blocks.steps(self, factors: [Images]) -> Steps {
  var places = List.filled(@count * factors.size, Place { block: 0, member: 0 })
  places.parallel_chunks(max(1024 * factors.size, 1), (start, edit part) => {
    for at in 0..part.size / factors.size {
      leader = @key_of((start / factors.size + at) * @size)
      for which, factor in factors {
        part[at * factors.size + which] = @place_of_product(leader, factor)
      }
    }
  })

  Steps { factors: factors.size, places }
}

pub inline fn Steps.from(self, block: Size) -> [Place] { @places.chunk(block, @factors) }

// Returns the product of the element at a place with one of the factors.
pub inline fn Blocks.follow(self, place: Place, steps: Steps, factor: Size) -> Place {
  step = steps.from(place.block)[factor]
  Place { block: step.block, member: @times(step.member)[place.member] }
}
