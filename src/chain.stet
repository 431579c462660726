// A perfect hash for a key that's *settled*, which means that no two elements of the group share
// it.
//
// The key is settled if only the identity leaves all of its points in place, and the Schreier-Sims
// method checks that. It makes a link for each key point, which lists where that point can be sent
// while the earlier ones stay put. An element's *rank* has a digit for each link.

// Item p is where point p goes.
pub type Images = List<u16>

pub const max_key_points = 32

// Where a permutation sends each key point.
pub type KeyImages = [u16; max_key_points]

const nowhere = u16.max_value()

// The generators make all the elements that leave the earlier key points in place. Of those,
// `senders[digits[p]]` is one that sends this link's point to p, and `returners` has their
// inverses.
pub type Link {
  pub readonly point: u16,
  pub readonly generators: List<Images> = [],
  pub readonly senders: List<Images>,
  returners: List<Images>,
  digits: List<u16>,
}

pub type Chain { pub readonly degree: u16, pub readonly links: List<Link> }

// A chain isn't worth finishing if the group has more elements, or the links more senders, than
// this.
pub data Budget { elements: Size, senders: Size }

pub fn identity(degree: u16) -> Images { List.filled_by(degree, point => u16(point)) }

pub fn product(first: [u16], second: [u16]) -> Images { first.map(point => second[point]) }

pub fn inverse(images: [u16]) -> Images {
  var sources = List.filled(images.size, u16(0))
  for point, image in images { sources[image] = u16(point) }
  sources
}

// Returns none if the key isn't settled, or the budget runs out.
pub fn Chain.of(degree: u16, moves: [Images], key_points: [u16], budget: Budget) -> Chain? {
  if key_points.size > max_key_points { return none }
  links = key_points.map(point => {
    var digits = List.filled(degree, nowhere)
    digits[point] = 0
    Link { point, senders: [identity(degree)], returners: [identity(degree)], digits }
  })

  var chain = Chain { degree, links }
  for move in moves {
    if not chain.include(0, move, budget) { return none }
  }

  chain
}

// Returns how many elements leave the first key points in place.
pub fn Chain.size_fixing(self, points: Size) -> Size {
  var size = 1
  for link in @links[points..] { size *= link.senders.size }
  size
}

// Extends the links from `depth` on to make an element that leaves the earlier key points in place.
fn Chain.include(edit self, depth: Size, element: Images, budget: Budget) -> Bool {
  if @can_make(depth, element) { return true }
  if depth == @links.size { return false }

  @links[depth].generators.push(element)
  newest = @links[depth].generators.size - 1
  old_senders = @links[depth].senders.size
  var digit = 0
  while digit < @links[depth].senders.size {
    for generator in (if digit < old_senders { newest } else { 0 })..=newest {
      if @links[depth].visit(digit, generator) is some(fixer) {
        if not @include(depth + 1, fixer, budget) { return false }
      } else if @exceeds(budget) {
        return false
      }
    }

    digit += 1
  }

  true
}

fn Chain.exceeds(self, budget: Budget) -> Bool {
  @size_fixing(0) > budget.elements or @links.sum(link => link.senders.size) > budget.senders
}

// Follows a sender with a generator. If that reaches a new point, it becomes a sender too.
// Otherwise, this adds the way back from there, and returns the round trip.
fn Link.visit(edit self, digit: Size, generator: Size) -> Images? {
  sender = product(@senders[digit], @generators[generator])
  reached = sender[@point]
  if @digits[reached] != nowhere { return product(sender, @returners[@digits[reached]]) }
  @digits[reached] = u16(@senders.size)
  @returners.push(inverse(sender))
  @senders.push(sender)
  none
}

fn Chain.can_make(self, depth: Size, element: [u16]) -> Bool {
  var rest = copy element
  for link in @links[depth..] {
    returner = link.returners.get(link.digits[rest[link.point]]) else return false
    for edit point in rest { point = returner[point] }
  }

  rest.is_sorted()
}

// Returns the first digits of the rank of the element that has this key. Some element has to.
pub inline fn Chain.rank_prefix(self, take key: KeyImages, digit_count: Size) -> Size {
  var rank = 0
  for depth, link in @links[..digit_count] {
    digit = link.digits[key[depth]]
    rank = rank * link.senders.size + digit
    returner = link.returners[digit]
    for later in depth + 1..digit_count { key[later] = returner[key[later]] }
  }

  rank
}

// Returns the rank of any permutation, or none if it isn't in the group.
pub fn Chain.rank(self, images: [u16]) -> Size? {
  claim if result is some(rank) { @element(rank) == images }

  if not @can_make(0, images) { return none }
  var key: KeyImages = [0; max_key_points]
  for depth, link in @links { key[depth] = images[link.point] }
  rank = @rank_prefix(key, @links.size)
  if @element(rank) != images { panic("a settled key belongs to one element") }
  rank
}

// Replaces each point with where the element of that rank sends it.
pub fn Chain.send(self, rank: Size, edit points: [u16]) {
  var rest = rank
  for link in reverse @links {
    digit = rest % link.senders.size
    rest /= link.senders.size
    if digit == 0 { continue }
    for edit point in points { point = link.senders[digit][point] }
  }
}

pub fn Chain.element(self, rank: Size) -> Images {
  var images = identity(@degree)
  @send(rank, edit images)
  images
}
