// A perfect hash for a key that's *settled*, which means that no two elements of the group share
// it.
//
// The key is settled if only the identity leaves all of its points in place, and the Schreier-Sims
// method checks that. It makes a link for each key point, which lists where that point can be sent
// while the earlier ones stay put. An element's *rank* has a digit for each link.
import ./groups { all_permute, are_inverses, composed, is_reachable, permutes, unmoved }
import ./rows { Layout, Row }

part proofs/chain

// Item p is where point p goes.
pub type Images = List<u16>

pub const max_key_points = 32

// Where a permutation sends each key point.
pub type KeyImages = [u16; max_key_points]

const nowhere = u16.max_value()

// The generators make all the elements that leave the earlier key points in place. Of those,
// `senders[digits[p]]` is one that sends this link's point to p, and `returners` has their
// inverses.
pub type Link {
  pub readonly point: u16,
  pub readonly generators: List<Images> = [],
  pub readonly senders: List<Images>,
  returners: List<Images>,
  digits: List<u16>,
}
  claim @point < @digits.size and @digits.size <= nowhere
  claim @senders.size >= 1 and @senders[0] == unmoved(@digits.size)
  claim @senders.size == @digits.count(digit => digit != nowhere)
  claim @returners.size == @senders.size
  claim every digit, sender in @senders {
    sender.get(@point) is some(image) and @digits.get(image) == digit
  }

  claim every image, digit in @digits {
    digit == nowhere or (@senders.get(digit) is some(sender) and sender.get(@point) == image)
  }

pub type Chain { pub readonly degree: u16, pub readonly links: List<Link> }

// A chain isn't worth finishing if the group has more elements, or the links more senders, than
// this.
pub data Budget { elements: Size, senders: Size }

// The Schreier-Sims method has finished. The lemmas below say what follows from that.
pub spec fn Chain.is_finished(self) -> Bool {
  opaque

  claim if result { @links.size <= max_key_points }

  @links.size <= max_key_points and are_finished(@degree, @links, 0)
}

// Whether the permutation is in the chain's group.
pub spec fn Chain.has(self, element: [Int]) -> Bool {
  is_reachable(@degree, generators_at(@links, 0), element)
}

pub spec fn Chain.is_for(self, moves: [List<Int>]) -> Bool {
  opaque

  claim if result {
    all_permute(@degree, moves) and @is_finished() and every move in moves { @has(move) }
  }

  all_permute(@degree, moves)
    and @is_finished()
    and all_reachable(@degree, generators_at(@links, 0), moves)
    and all_reachable(@degree, moves, generators_at(@links, 0))
}

pub spec fn Chain.key_points(self) -> [Int] { @links.map(link => Int(link.point)) }

pub spec fn Chain.rank_count(self) -> Int { count_from(@links, 0) }

pub spec fn Chain.rank_of(self, element: [Int]) -> Int {
  rank_from(@links, 0, composed(@key_points(), element))
}

pub spec fn Chain.with_rank(self, rank: Int) -> [Int] { element_from(@degree, @links, 0, rank) }

// The chain's group is exactly what the moves can reach.
pub proof fn has_what_is_reachable(chain: Chain, moves: [List<Int>], element: [Int]) {
  require chain.is_for(moves)
  claim chain.has(element) == is_reachable(chain.degree, moves, element)

  generators = generators_at(chain.links, 0)
  if chain.has(element) {
    groups.reachable_through(chain.degree, moves, generators, element)
  }
}

// Each element has a rank of its own, so two are never merged.
pub proof fn each_element_has_a_rank(chain: Chain, element: [Int]) {
  require chain.is_finished(), chain.has(element)
  claim permutes(chain.degree, element)
  claim 0 <= chain.rank_of(element) < chain.rank_count()
  claim chain.with_rank(chain.rank_of(element)) == element

  sifts_if_reachable(chain.degree, chain.links, 0, element)
  groups.reachable_permutes(chain.degree, generators_at(chain.links, 0), element)
  rank_leads_back(chain.degree, chain.links, 0, element, 0)
}

// Each rank has an element of its own, so the count of ranks is the group's exact size.
pub proof fn each_rank_has_an_element(chain: Chain, rank: Int) {
  require chain.is_finished(), 0 <= rank < chain.rank_count()
  claim chain.has(chain.with_rank(rank)) and permutes(chain.degree, chain.with_rank(rank))
  claim chain.rank_of(chain.with_rank(rank)) == rank

  element_leads_back(chain.degree, chain.links, 0, rank)
}

pub fn identity(degree: u16) -> Images {
  claim result == unmoved(degree)

  List.filled_by(degree, point => u16(point))
}

pub fn images_of(layout: Layout, row: [u64]) -> Images {
  claim result == layout.unpacked(row)

  List.filled_by(layout.degree, point => u16(layout.image(row, point)))
}

pub fn images_of_all(layout: Layout, all: [Row]) -> List<Images> {
  claim result == layout.all_unpacked(all)

  all.map(row => images_of(layout, row))
}

pub fn row_of(layout: Layout, images: [u16]) -> Row {
  proved require permutes(layout.degree, images)
  claim layout.is_row(result) and layout.unpacked(result) == images

  layout.pack(images.map(point => Int(point)))
}

pub fn product(first: [u16], second: [u16]) -> Images {
  claim result == composed(first, second)

  first.map(point => second[point])
}

pub fn inverse(images: [u16]) -> Images {
  claim if permutes(images.size, images) { are_inverses(images.size, images, result) }

  var sources = List.filled(images.size, u16(0))
  for point, image in images { sources[image] = u16(point) }

  proof if permutes(images.size, images) {
    groups.undoing_one_way_is_enough(images.size, images, sources)
  }

  sources
}

// Returns none if the key isn't settled, or the budget runs out.
pub fn Chain.of(degree: u16, moves: [Images], key_points: [u16], budget: Budget) -> Chain? {
  proved require all_permute(degree, moves)
  claim if result is some(made) { made.is_for(moves) and made.degree == degree }

  if key_points.size > max_key_points { return none }
  links = key_points.map(point => {
    var digits = List.filled(degree, nowhere)
    digits[point] = 0
    Link { point, senders: [identity(degree)], returners: [identity(degree)], digits }
  })

  var chain = Chain { degree, links }
  proof new_links_are_finished(degree, chain.links)
  for at, move in moves {
    // The chain's generators make each of the moves so far.
    invariant all_reachable(degree, generators_at(chain.links, 0), moves[..at])

    // The other way round, the moves make each of the generators.
    invariant all_reachable(degree, moves, generators_at(chain.links, 0))

    spec before = generators_at(chain.links, 0)
    if not chain.include(0, move, budget) { return none }
    proof {
      groups.move_is_reachable(degree, moves, at)
      all_reachable_through(degree, generators_at(chain.links, 0), before, moves[..at])
    }
  }

  chain
}

// Returns how many elements leave the first key points in place.
pub fn Chain.size_fixing(self, points: Size) -> Size {
  claim result == count_from(@links, points)

  var size = 1
  for at, link in @links[points..] {
    invariant size * count_from(@links, points + at) == count_from(@links, points)

    size *= link.senders.size
  }

  size
}

// Extends the links from `depth` on to make an element that leaves the earlier key points in place.
fn Chain.include(edit self, depth: Size, element: Images, budget: Budget) -> Bool {
  proved require depth <= @links.size,
    are_finished(@degree, @links, depth),
    permutes(@degree, element)
  claim @degree == old @degree and @links.size == old @links.size
  claim every earlier in 0..depth { @links[earlier] == (old @links)[earlier] }
  claim if result { are_finished(@degree, @links, depth) }
  claim if result {
    is_extended(@degree, generators_at(old @links, depth), element, generators_at(@links, depth))
  }

  proof extending(@degree, generators_at(@links, depth), element)
  if @can_make(depth, element) {
    proof reachable_if_sifts(@degree, @links, depth, element)
    return true
  }

  if depth == @links.size { return false }

  // Senders take long to make, so this finds out first if there would be too many.
  more = @links[depth].orbit_size(element) - @links[depth].senders.size
  if @sender_count() + more > budget.senders { return false }

  spec before = @links[depth]
  @links[depth].generators.push(element)
  newest = @links[depth].generators.size - 1
  old_senders = @links[depth].senders.size
  spec generators = @links[depth].generators
  proof one_more_generator(
    @degree,
    before,
    @links[depth],
    element,
    generators_at(@links, depth + 1),
  )
  var digit = 0
  while digit < @links[depth].senders.size {
    invariant @degree == old @degree and @links.size == old @links.size and digit >= 0
    invariant every earlier in 0..depth { @links[earlier] == (old @links)[earlier] }
    invariant @links[depth].generators == generators and are_finished(@degree, @links, depth + 1)
    invariant @links[depth].is_visited(
      @degree,
      generators_at(@links, depth + 1),
      old_senders,
      digit,
      0,
    )

    for generator in (if digit < old_senders { newest } else { 0 })..newest + 1 {
      invariant @degree == old @degree and @links.size == old @links.size
      invariant every earlier in 0..depth { @links[earlier] == (old @links)[earlier] }
      invariant @links[depth].generators == generators and are_finished(@degree, @links, depth + 1)
      invariant @links[depth].is_visited(
        @degree,
        generators_at(@links, depth + 1),
        old_senders,
        digit,
        generator,
      )

      spec (link, below) = (@links[depth], generators_at(@links, depth + 1))
      if @links[depth].visit(digit, generator) is some(fixer) {
        proof round_trip_is_reachable(@degree, link, digit, generator)
        if not @include(depth + 1, fixer, budget) { return false }
        proof visited_by_round_trip(
          @degree,
          link,
          below,
          generators_at(@links, depth + 1),
          old_senders,
          digit,
          generator,
        )
      } else {
        if @exceeds(budget) { return false }
        proof visited_by_new_sender(
          @degree,
          link,
          @links[depth],
          below,
          old_senders,
          digit,
          generator,
        )
      }
    }

    digit += 1
  }

  true
}

fn Chain.exceeds(self, budget: Budget) -> Bool {
  @size_fixing(0) > budget.elements or @sender_count() > budget.senders
}

fn Chain.sender_count(self) -> Int { @links.sum(link => link.senders.size) }

// Returns how many senders the link would come to have, with one more generator.
fn Link.orbit_size(self, added: [u16]) -> Int {
  var seen = List.filled(added.size, false), reached: List<u16> = [@point], size = 0
  while reached.pop() is some(point) {
    if replace(edit seen[point], true) { continue }
    size += 1
    reached.push(added[point])
    for generator in @generators { reached.push(generator[point]) }
  }

  size
}

// Follows a sender with a generator. If that reaches a new point, it becomes a sender too.
// Otherwise, this adds the way back from there, and returns the round trip.
fn Link.visit(edit self, digit: Size, generator: Size) -> Images? {
  proved require @is_sound(@digits.size)
  claim digit < old @senders.size and generator < @generators.size
  claim match result {
    some(fixer) => self == old self and @remainder(@step(digit, generator)) == fixer
    none => @has_one_more_sender(old self, (old self).step(digit, generator))
  }

  sender = product(@senders[digit], @generators[generator])
  reached = sender[@point]
  if @digits[reached] != nowhere { return product(sender, @returners[@digits[reached]]) }
  @digits[reached] = u16(@senders.size)
  @returners.push(inverse(sender))
  @senders.push(sender)
  none
}

fn Chain.can_make(self, depth: Size, element: [u16]) -> Bool {
  proved require are_finished(@degree, @links, depth), permutes(@degree, element)
  claim result == sifts(@links, depth, element)

  var rest = copy element
  for at, link in @links[depth..] {
    invariant permutes(@degree, rest)
    invariant sifts(@links, depth + at, rest) == sifts(@links, depth, element)

    returner = link.returners.get(link.digits[rest[link.point]]) else return false
    for edit point in rest { point = returner[point] }
  }

  proof groups.only_the_identity_is_sorted(@degree, rest)
  rest.is_sorted()
}

// Returns the rank of the element that has this key. Some element has to.
pub inline fn Chain.rank_of_key(self, take key: KeyImages) -> Size {
  proved require @links.size <= max_key_points
  claim result == rank_from(@links, 0, key[..@links.size])

  var rank = 0
  spec whole: [Int] = key[..@links.size]
  spec var rest = whole
  for depth, link in @links {
    invariant rest.size == @links.size
      and every later in depth..@links.size { key[later] == rest[later] }
    invariant rank * count_from(@links, depth) + rank_from(@links, depth, rest)
      == rank_from(@links, 0, whole)

    digit = link.digits[key[depth]]
    rank = rank * link.senders.size + digit
    returner = link.returners[digit]
    for later in depth + 1..@links.size { key[later] = returner[key[later]] }
    spec rest = composed(rest, returner)
  }

  rank
}

// Returns the rank of any permutation, or none if it isn't in the group.
pub fn Chain.rank(self, images: [u16]) -> Size? {
  proved require @is_finished(), permutes(@degree, images)
  claim if result is some(rank) { @element(rank) == images }
  claim (result is not none) == @has(images)
  claim if result is some(rank) { rank == @rank_of(images) }

  proof {
    if @has(images) { sifts_if_reachable(@degree, @links, 0, images) }
    if sifts(@links, 0, images) { reachable_if_sifts(@degree, @links, 0, images) }
  }

  if not @can_make(0, images) { return none }
  var key: KeyImages = [0; max_key_points]
  for depth, link in @links { key[depth] = images[link.point] }
  prove key[..@links.size] == composed(@key_points(), images)
  rank = @rank_of_key(key)
  if @element(rank) != images { panic("a settled key belongs to one element") }
  rank
}

// Replaces each point with where the element of that rank sends it.
pub fn Chain.send(self, rank: Size, edit points: [u16]) {
  proved require @is_finished(), every point in points { point < @degree }
  claim points == composed(old points, @with_rank(rank))

  var rest = rank
  for depth, link in reverse @links {
    invariant rest == rank / count_from(@links, depth)

    // The points have been through the senders of the rank's last digits.
    invariant points == composed(old points, element_from(@degree, @links, depth, rank))

    digit = rest % link.senders.size
    rest /= link.senders.size
    proof one_more_sender(self, depth, rank, old points)
    spec before = points
    if digit == 0 { continue }
    for edit point in points { point = link.senders[digit][point] }
    prove points == composed(before, link.senders[digit])
  }
}

pub fn Chain.element(self, rank: Size) -> Images {
  proved require @is_finished()
  claim result == @with_rank(rank)

  var images = identity(@degree)
  @send(rank, edit images)
  images
}

pub inline fn Chain.key_of(self, rank: Size) -> KeyImages {
  proved require @is_finished()
  claim result[..@links.size] == composed(@key_points(), @with_rank(rank))

  var key: KeyImages = [0; max_key_points]
  for at, link in @links { key[at] = link.point }
  @send(rank, edit key[..@links.size])
  key
}

// Returns the rank of the product of the element that has this key with another.
pub inline fn Chain.rank_of_product(self, first: KeyImages, second: [u16]) -> Size {
  proved require @is_finished()
  claim result == rank_from(@links, 0, composed(first[..@links.size], second))

  var key = first
  for at in 0..@links.size { key[at] = second[first[at]] }
  prove key[..@links.size] == composed(first[..@links.size], second)
  @rank_of_key(key)
}
