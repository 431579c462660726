// Why the Schreier-Sims method works.
//
// A link is finished once each sender has been followed by each generator, and the next link's
// generators can make every round trip. Each element that the link's generators make is then one of
// the next link's, followed by a sender.
part of chain

spec fn all_reachable(degree: Int, moves: [List<Int>], elements: [List<Int>]) -> Bool {
  every element in elements { is_reachable(degree, moves, element) }
}

pub spec fn generators_at(links: [Link], depth: Int) -> [List<Int>] {
  if 0 <= depth < links.size { links[depth].generators } else { [] }
}

spec fn Link.step(self, digit: Int, generator: Int) -> [Int] {
  composed(@senders.get(digit) else [], @generators.get(generator) else [])
}

spec fn Link.digit_for(self, image: Int) -> Int { @digits.get(image) else nowhere }

// What's left of an element once the link's point has been sent back, if it can be.
spec fn Link.remainder(self, element: [Int]) -> [Int]? {
  returner = try @returners.get(@digit_for(try element.get(@point)))
  composed(element, returner)
}

spec fn Link.splits(self, degree: Int, below: [List<Int>], element: [Int]) -> Bool {
  @remainder(element) is some(rest) and is_reachable(degree, below, rest)
}

spec fn Link.is_sound(self, degree: Int) -> Bool {
  @digits.size == degree
    and all_permute(degree, @generators)
    and all_reachable(degree, @generators, @senders)
    and every digit, sender in @senders { are_inverses(degree, sender, @returners[digit]) }
}

// The visits have got as far as this digit and generator. The old senders had already been followed
// by all but the newest generator.
spec fn Link.is_visited(
  self,
  degree: Int,
  below: [List<Int>],
  old_senders: Int,
  digit: Int,
  generator: Int,
) -> Bool {
  @is_sound(degree)
    and old_senders <= @senders.size
    and all_reachable(degree, @generators, below)
    and (every fixer in below { fixer.get(@point) == Int(@point) })
    and every from in 0..@senders.size {
      every by_way_of in 0..@generators.size {
        if from < digit
            or (from == digit and by_way_of < generator)
            or (from < old_senders and by_way_of < @generators.size - 1) {
          @splits(degree, below, @step(from, by_way_of))
        }
      }
    }
}

spec fn Link.is_finished(self, degree: Int, below: [List<Int>]) -> Bool {
  opaque

  claim if result { @is_sound(degree) }

  @is_visited(degree, below, 0, @senders.size, 0)
}

pub spec fn are_finished(degree: Int, links: [Link], first: Int) -> Bool {
  first >= 0 and every depth in first..links.size {
    links[depth].is_finished(degree, generators_at(links, depth + 1))
  }
}

spec fn Link.has_one_more_sender(self, before: Link, sender: [Int]) -> Bool {
  @point == before.point
    and @generators == before.generators
    and @senders.size == before.senders.size + 1
    and @senders[before.senders.size] == sender
    and are_inverses(@digits.size, sender, @returners[before.senders.size])
    and (every digit in 0..before.senders.size {
      @senders[digit] == before.senders[digit] and @returners[digit] == before.returners[digit]
    })
    and @digits.size == before.digits.size
    and every image, digit in before.digits { digit == nowhere or @digits[image] == digit }
}

// The generators can now make the element too, and nothing else has joined them.
spec fn is_extended(degree: Int, before: [List<Int>], element: [Int], after: [List<Int>]) -> Bool {
  is_reachable(degree, after, element)
    and all_reachable(degree, after, before)
    and every generator in after { generator == element or before.has(generator) }
}

// Taking each link's remainder in turn leaves the identity.
pub spec fn sifts(links: [Link], depth: Int, element: [Int]) -> Bool {
  decreases links.size - depth

  link = links.get(depth) else return element == unmoved(element.size)
  link.remainder(element) is some(rest) and sifts(links, depth + 1, rest)
}

pub spec fn count_from(links: [Link], depth: Int) -> Int {
  decreases links.size - depth
  claim result >= 1

  link = links.get(depth) else return 1
  link.senders.size * count_from(links, depth + 1)
}

pub spec fn rank_from(links: [Link], depth: Int, key: [Int]) -> Int {
  decreases links.size - depth

  link = links.get(depth) else return 0
  digit = link.digit_for(key.get(depth) else 0)
  digit * count_from(links, depth + 1)
    + rank_from(links, depth + 1, composed(key, link.returners.get(digit) else []))
}

pub spec fn element_from(degree: Int, links: [Link], depth: Int, rank: Int) -> [Int] {
  decreases links.size - depth
  claim result.size == max(degree, 0)

  link = links.get(depth) else return unmoved(degree)
  digit = rank / count_from(links, depth + 1) % link.senders.size
  composed(element_from(degree, links, depth + 1, rank), link.senders.get(digit) else [])
}

proof fn all_reachable_through(
  degree: Int,
  moves: [List<Int>],
  others: [List<Int>],
  elements: [List<Int>],
) {
  require degree >= 0, all_permute(degree, moves)
  require all_reachable(degree, moves, others), all_reachable(degree, others, elements)
  claim all_reachable(degree, moves, elements)

  prove every element in elements { is_reachable(degree, moves, element) } by {
    groups.reachable_through(degree, moves, others, element)
  }
}

proof fn extending(degree: Int, before: [List<Int>], element: [Int]) {
  require all_permute(degree, before), permutes(degree, element)
  claim all_reachable(degree, before, before),
    is_extended(degree, before, element, before + [element])

  groups.move_is_reachable(degree, before + [element], before.size)
  prove every at in 0..before.size {
    is_reachable(degree, before, before[at])
      and is_reachable(degree, before + [element], before[at])
  } by {
    groups.move_is_reachable(degree, before, at)
  }
}

proof fn new_links_are_finished(degree: Int, links: [Link]) {
  require every link in links {
    link.digits.size == degree
      and link.generators.is_empty()
      and link.returners == [unmoved(degree)]
  }

  claim are_finished(degree, links, 0)

  prove every depth, link in links {
    link.is_finished(degree, generators_at(links, depth + 1))
  } by {
    groups.identity_is_reachable(degree, link.generators)
  }
}

proof fn one_more_generator(
  degree: Int,
  before: Link,
  after: Link,
  element: Images,
  below: [List<Int>],
) {
  require before.is_finished(degree, below), permutes(degree, element)
  require after.generators == before.generators + [element]
  require after.point == before.point, after.digits == before.digits
  require after.senders == before.senders, after.returners == before.returners
  claim after.is_visited(degree, below, before.senders.size, 0, 0)

  prove before.is_visited(degree, below, 0, before.senders.size, 0)

  extending(degree, before.generators, element)
  all_reachable_through(degree, after.generators, before.generators, below)
}

proof fn round_trip_is_reachable(degree: Int, link: Link, digit: Int, generator: Int) {
  require link.is_sound(degree),
    0 <= digit < link.senders.size,
    0 <= generator < link.generators.size
  claim is_reachable(degree, link.generators, link.step(digit, generator))
  claim if link.remainder(link.step(digit, generator)) is some(fixer) {
    is_reachable(degree, link.generators, fixer)
      and permutes(degree, fixer)
      and fixer[link.point] == link.point
  }

  step = link.step(digit, generator)
  groups.move_is_reachable(degree, link.generators, generator)
  groups.product_is_reachable(
    degree,
    link.generators,
    link.senders[digit],
    link.generators[generator],
  )
  if link.remainder(step) is some(fixer) {
    back = link.digit_for(step[link.point])
    groups.inverse_is_reachable(degree, link.generators, link.senders[back], link.returners[back])
    groups.product_is_reachable(degree, link.generators, step, link.returners[back])
  }
}

proof fn visited_by_round_trip(
  degree: Int,
  link: Link,
  before: [List<Int>],
  after: [List<Int>],
  old_senders: Int,
  digit: Int,
  generator: Int,
) {
  require link.is_visited(degree, before, old_senders, digit, generator), all_permute(degree, after)
  require 0 <= digit < link.senders.size, 0 <= generator < link.generators.size
  require link.remainder(link.step(digit, generator)) is some(fixer)
    and is_extended(degree, before, fixer, after)
  claim link.is_visited(degree, after, old_senders, digit, generator + 1)

  round_trip_is_reachable(degree, link, digit, generator)
  prove every from in 0..link.senders.size {
    every by_way_of in 0..link.generators.size {
      if link.splits(degree, before, link.step(from, by_way_of)) {
        link.splits(degree, after, link.step(from, by_way_of))
      }
    }
  } by {
    groups.reachable_through(
      degree,
      after,
      before,
      link.remainder(link.step(from, by_way_of)) else [],
    )
  }
}

proof fn visited_by_new_sender(
  degree: Int,
  before: Link,
  after: Link,
  below: [List<Int>],
  old_senders: Int,
  digit: Int,
  generator: Int,
) {
  require before.is_visited(degree, below, old_senders, digit, generator)
  require 0 <= digit < before.senders.size, 0 <= generator < before.generators.size
  require after.has_one_more_sender(before, before.step(digit, generator))
  claim after.is_visited(degree, below, old_senders, digit, generator + 1)

  round_trip_is_reachable(degree, before, digit, generator)
  groups.identity_is_reachable(degree, below)
  prove after.is_sound(degree)
  prove after.remainder(after.step(digit, generator)) == unmoved(degree)
  prove every from in 0..before.senders.size {
    every by_way_of in 0..before.generators.size {
      if before.splits(degree, below, before.step(from, by_way_of)) {
        after.splits(degree, below, after.step(from, by_way_of))
      }
    }
  }
}

// An element of the next link, followed by a sender, splits into just those two.
proof fn splits_back(degree: Int, link: Link, below: [List<Int>], rest: [Int], digit: Int) {
  require link.is_finished(degree, below), all_permute(degree, below)
  require is_reachable(degree, below, rest), 0 <= digit < link.senders.size
  claim permutes(degree, rest), permutes(degree, composed(rest, link.senders[digit]))
  claim link.digit_for(composed(rest, link.senders[digit])[link.point]) == digit
  claim link.remainder(composed(rest, link.senders[digit])) == rest
  claim is_reachable(degree, link.generators, composed(rest, link.senders[digit]))

  groups.reachable_permutes(degree, below, rest)
  groups.stays_put(degree, below, rest, link.point)
  groups.reachable_through(degree, link.generators, below, rest)
  groups.product_is_reachable(degree, link.generators, rest, link.senders[digit])
}

// Schreier's lemma.
proof fn recipe_splits(degree: Int, link: Link, below: [List<Int>], recipe: [Int]) {
  require link.is_finished(degree, below), all_permute(degree, below)
  require groups.is_recipe(link.generators.size, recipe)
  claim link.splits(degree, below, groups.made_by(degree, link.generators, recipe))

  if recipe.last() is some(last) {
    most = groups.made_by(degree, link.generators, recipe[..recipe.size - 1])
    recipe_splits(degree, link, below, recipe[..recipe.size - 1])
    groups.recipe_permutes(degree, link.generators, recipe[..recipe.size - 1])
    digit = link.digit_for(most[link.point])
    rest = composed(most, link.returners[digit])
    step = link.step(digit, last)
    prove link.splits(degree, below, step)
    next_digit = link.digit_for(step[link.point])
    round_trip = composed(step, link.returners[next_digit])
    groups.reachable_permutes(degree, below, rest)
    groups.reachable_permutes(degree, below, round_trip)
    groups.cancel(degree, most, link.senders[digit], link.returners[digit])
    groups.cancel(degree, step, link.senders[next_digit], link.returners[next_digit])
    groups.regroup(degree, rest, link.senders[digit], link.generators[last])
    groups.regroup(degree, rest, round_trip, link.senders[next_digit])
    groups.product_is_reachable(degree, below, rest, round_trip)
    splits_back(degree, link, below, composed(rest, round_trip), next_digit)
  } else {
    groups.identity_is_reachable(degree, below)
  }
}

proof fn sifts_if_reachable(degree: Int, links: [Link], depth: Int, element: [Int]) {
  require degree >= 0, are_finished(degree, links, depth)
  require is_reachable(degree, generators_at(links, depth), element)
  decreases links.size - depth
  claim sifts(links, depth, element)

  prove every recipe: groups.AnyRecipe {
    if groups.makes(degree, generators_at(links, depth), recipe.moves, element) {
      sifts(links, depth, element)
    }
  } by {
    if links.get(depth) is some(link) {
      recipe_splits(degree, link, generators_at(links, depth + 1), recipe.moves)
      sifts_if_reachable(degree, links, depth + 1, link.remainder(element) else [])
    }
  }
}

proof fn reachable_if_sifts(degree: Int, links: [Link], depth: Int, element: [Int]) {
  require are_finished(degree, links, depth),
    permutes(degree, element),
    sifts(links, depth, element)
  decreases links.size - depth
  claim is_reachable(degree, generators_at(links, depth), element)

  if links.get(depth) is some(link) {
    digit = link.digit_for(element[link.point])
    rest = composed(element, link.returners[digit])
    groups.product_permutes(degree, element, link.returners[digit])
    reachable_if_sifts(degree, links, depth + 1, rest)
    splits_back(degree, link, generators_at(links, depth + 1), rest, digit)
  }
}

spec fn key_under(links: [Link], element: [Int]) -> [Int] {
  composed(links.map(link => Int(link.point)), element)
}

// Earlier digits make no difference.
proof fn rank_leads_back(degree: Int, links: [Link], depth: Int, element: [Int], earlier: Int) {
  spec rank = rank_from(links, depth, key_under(links, element))

  require are_finished(degree, links, 0), depth >= 0, earlier >= 0
  require permutes(degree, element), sifts(links, depth, element)
  decreases links.size - depth

  claim 0 <= rank < count_from(links, depth)
  claim element_from(degree, links, depth, earlier * count_from(links, depth) + rank) == element

  if links.get(depth) is some(link) {
    digit = link.digit_for(element[link.point])
    rest = composed(element, link.returners[digit])
    groups.product_permutes(degree, element, link.returners[digit])
    groups.cancel(degree, element, link.senders[digit], link.returners[digit])
    rank_leads_back(degree, links, depth + 1, rest, earlier * link.senders.size + digit)
    key_of_product(degree, links, element, link.returners[digit])
    middle_digit(
      earlier,
      digit,
      link.senders.size,
      rank_from(links, depth + 1, key_under(links, rest)),
      count_from(links, depth + 1),
    )
  }
}

proof fn middle_digit(high: Int, digit: Int, base: Int, low: Int, unit: Int) {
  require high >= 0, 0 <= digit < base, 0 <= low < unit
  claim digit * unit + low < base * unit
  claim (high * (base * unit) + digit * unit + low) / unit % base == digit
}

proof fn element_leads_back(degree: Int, links: [Link], depth: Int, rank: Int) {
  spec element = element_from(degree, links, depth, rank)

  require degree >= 0, are_finished(degree, links, 0), depth >= 0, rank >= 0
  decreases links.size - depth

  claim is_reachable(degree, generators_at(links, depth), element)
  claim rank_from(links, depth, key_under(links, element)) == rank % count_from(links, depth)

  if links.get(depth) is some(link) {
    unit = count_from(links, depth + 1)
    digit = rank / unit % link.senders.size
    rest = element_from(degree, links, depth + 1, rank)
    element_leads_back(degree, links, depth + 1, rank)
    splits_back(degree, link, generators_at(links, depth + 1), rest, digit)
    key_of_product(degree, links, element, link.returners[digit])
    low_digits(rank, link.senders.size, unit)
  } else {
    groups.identity_is_reachable(degree, [])
  }
}

proof fn low_digits(number: Int, base: Int, unit: Int) {
  require number >= 0, base >= 1, unit >= 1
  claim number / unit / base == number / (base * unit)
  claim number % (base * unit) == number / unit % base * unit + number % unit
}

proof fn key_of_product(degree: Int, links: [Link], a: [Int], b: [Int]) {
  require are_finished(degree, links, 0), a.size == degree
  claim composed(key_under(links, a), b) == key_under(links, composed(a, b))
}

proof fn one_more_sender(chain: Chain, depth: Int, rank: Int, points: [Int]) {
  spec link = chain.links[depth]
  spec digit = rank / count_from(chain.links, depth + 1) % link.senders.size
  spec before = composed(points, element_from(chain.degree, chain.links, depth + 1, rank))
  spec after = composed(points, element_from(chain.degree, chain.links, depth, rank))

  require chain.is_finished(), 0 <= depth < chain.links.size, rank >= 0
  require every point in points { 0 <= point < chain.degree }

  claim after == composed(before, link.senders[digit]), digit != 0 or after == before
  claim rank / count_from(chain.links, depth + 1) / link.senders.size
    == rank / count_from(chain.links, depth)

  rest = element_from(chain.degree, chain.links, depth + 1, rank)
  element_leads_back(chain.degree, chain.links, depth + 1, rank)
  groups.reachable_permutes(chain.degree, generators_at(chain.links, depth + 1), rest)
  low_digits(rank, link.senders.size, count_from(chain.links, depth + 1))
}

pub proof fn product_has_a_rank(chain: Chain, rank: Int, second: [Int]) {
  spec product = composed(chain.with_rank(rank), second)

  require chain.is_finished(), 0 <= rank < chain.rank_count(), chain.has(second)

  claim rank_from(
    chain.links,
    0,
    composed(composed(chain.key_points(), chain.with_rank(rank)), second),
  ) == chain.rank_of(product)
  claim 0 <= chain.rank_of(product) < chain.rank_count()
    and chain.with_rank(chain.rank_of(product)) == product

  key_of_product(chain.degree, chain.links, chain.with_rank(rank), second)
  each_rank_has_an_element(chain, rank)
  each_element_has_a_rank(chain, product)
}

pub proof fn key_points_are_points(chain: Chain) {
  require chain.is_finished()
  claim every link in chain.links { link.point < chain.degree }
}

// The generators make the same group as the moves.
pub proof fn has_its_generators(chain: Chain, moves: [List<Int>]) {
  require chain.is_for(moves)
  claim all_permute(chain.degree, generators_at(chain.links, 0))
  claim groups.generate_alike(chain.degree, moves, generators_at(chain.links, 0))
}

// The first `split` digits of its rank are 0.
pub spec fn Chain.is_low(self, split: Int, element: [Int]) -> Bool {
  is_reachable(@degree, generators_at(@links, split), element)
}

proof fn rank_zero(degree: Int, links: [Link], depth: Int) {
  require degree >= 0, are_finished(degree, links, 0), depth >= 0
  decreases links.size - depth
  claim element_from(degree, links, depth, 0) == unmoved(degree)

  if depth < links.size { rank_zero(degree, links, depth + 1) }
}

proof fn high_digits_are_ignored(degree: Int, links: [Link], depth: Int, high: Int, low: Int) {
  require depth >= 0, high >= 0, low >= 0
  decreases links.size - depth
  claim element_from(degree, links, depth, high * count_from(links, depth) + low)
    == element_from(degree, links, depth, low)

  if links.get(depth) is some(link) {
    (base, unit) = (link.senders.size, count_from(links, depth + 1))
    high_digits_are_ignored(degree, links, depth + 1, high * base, low)
    same_digit(high, low, base, unit)
  }
}

proof fn same_digit(high: Int, low: Int, base: Int, unit: Int) {
  require high >= 0, low >= 0, base >= 1, unit >= 1
  claim (high * (base * unit) + low) / unit % base == low / unit % base

  prove (high * base * unit + low) / unit == high * base + low / unit
}

// How many ways there are to choose the digits from `depth` to `split`.
spec fn count_between(links: [Link], depth: Int, split: Int) -> Int {
  require 0 <= depth <= split <= links.size
  decreases split - depth
  claim result >= 1 and result * count_from(links, split) == count_from(links, depth)

  if depth == split {
    1
  } else {
    links[depth].senders.size * count_between(links, depth + 1, split)
  }
}

proof fn splits_from(degree: Int, links: [Link], depth: Int, split: Int, high: Int, low: Int) {
  spec unit = count_from(links, split)

  require degree >= 0,
    are_finished(degree, links, 0),
    0 <= depth <= split <= links.size,
    high >= 0,
    0 <= low < unit
  decreases split - depth

  claim element_from(degree, links, depth, high * unit + low) == composed(
    element_from(degree, links, split, low),
    element_from(degree, links, depth, high * unit),
  )

  member = element_from(degree, links, split, low)
  element_permutes(degree, links, split, low)
  if depth == split {
    high_digits_are_ignored(degree, links, split, high, low)
    high_digits_are_ignored(degree, links, split, high, 0)
    rank_zero(degree, links, split)
  } else {
    splits_from(degree, links, depth + 1, split, high, low)
    same_high_digits(high, low, count_between(links, depth + 1, split), unit)
    digit = high * unit / count_from(links, depth + 1) % links[depth].senders.size
    groups.regroup(
      degree,
      member,
      element_from(degree, links, depth + 1, high * unit),
      links[depth].senders[digit],
    )
  }
}

proof fn same_high_digits(high: Int, low: Int, base: Int, unit: Int) {
  require high >= 0, 0 <= low < unit, base >= 1
  claim (high * unit + low) / (base * unit) == high * unit / (base * unit)
}

proof fn element_permutes(degree: Int, links: [Link], depth: Int, rank: Int) {
  require degree >= 0, are_finished(degree, links, 0), depth >= 0, rank >= 0
  claim permutes(degree, element_from(degree, links, depth, rank))

  element_leads_back(degree, links, depth, rank)
}

pub proof fn low_ranks_divide_evenly(chain: Chain, split: Int) {
  require 0 <= split <= chain.links.size
  claim chain.rank_count() / count_from(chain.links, split) * count_from(chain.links, split)
    == chain.rank_count()

  prove chain.rank_count() / count_from(chain.links, split) == count_between(chain.links, 0, split)
}

pub proof fn a_low_rank(chain: Chain, split: Int, low: Int) {
  require chain.is_finished(),
    0 <= split <= chain.links.size,
    0 <= low < count_from(chain.links, split)
  claim chain.with_rank(0) == unmoved(chain.degree)
  claim chain.with_rank(low) == element_from(chain.degree, chain.links, split, low)
  claim chain.is_low(split, chain.with_rank(low))

  splits_from(chain.degree, chain.links, 0, split, 0, low)
  rank_zero(chain.degree, chain.links, 0)
  element_permutes(chain.degree, chain.links, split, low)
  element_leads_back(chain.degree, chain.links, split, low)
}

// An element is that of its rank's low digits, and then that of the high ones.
pub proof fn a_rank_splits(chain: Chain, split: Int, high: Int, low: Int) {
  spec unit = count_from(chain.links, split)

  require chain.is_finished(), 0 <= split <= chain.links.size, high >= 0, 0 <= low < unit

  claim chain.with_rank(high * unit + low)
    == composed(chain.with_rank(low), chain.with_rank(high * unit))

  a_low_rank(chain, split, low)
  splits_from(chain.degree, chain.links, 0, split, high, low)
}

pub proof fn a_low_element(chain: Chain, split: Int, element: [Int]) {
  require chain.is_finished(), 0 <= split <= chain.links.size, chain.is_low(split, element)
  claim chain.has(element) and 0 <= chain.rank_of(element) < count_from(chain.links, split)
  claim chain.with_rank(chain.rank_of(element)) == element

  low = rank_from(chain.links, split, key_under(chain.links, element))
  sifts_if_reachable(chain.degree, chain.links, split, element)
  groups.reachable_permutes(chain.degree, generators_at(chain.links, split), element)
  rank_leads_back(chain.degree, chain.links, split, element, 0)
  a_low_rank(chain, split, low)
  prove low < count_between(chain.links, 0, split) * count_from(chain.links, split)
  each_rank_has_an_element(chain, low)
}

pub proof fn a_low_product(chain: Chain, split: Int, a: [Int], b: [Int]) {
  require chain.is_finished(), chain.is_low(split, a), chain.is_low(split, b)
  claim chain.is_low(split, composed(a, b))

  groups.product_is_reachable(chain.degree, generators_at(chain.links, split), a, b)
}

pub proof fn generators_are_low(chain: Chain, split: Int) {
  require chain.is_finished()
  claim every generator in generators_at(chain.links, split) { chain.is_low(split, generator) }

  extending(chain.degree, generators_at(chain.links, split), unmoved(chain.degree))
}
