// Products that are known to be repeats without looking them up.
//
// The search finds each element by its first recipe: the shortest, and then the first as in a
// dictionary. Every ending of a first recipe is a first recipe too, or swapping it for an earlier
// one would improve the whole. So once `b a` has turned out to equal `a b`, no recipe that ends in
// `b a` needs to be tried. A small search near the identity collects such endings.
import ./found { brood_size }
import ./rows { Layout, Row }

// These bound the small search, so that it takes about a millisecond.
const max_products = 2048
const max_images = 1 << 17

// The longest ending of an element's recipe that the small search multiplied.
pub type Ending = u16

pub const empty: Ending = 0

// `next` says where each move leads from each ending, or none if it makes a repeat. `fresh` has a
// bit for each of the other moves, in groups as broods do.
pub type Endings { move_count: u32, groups: u32, next: List<Ending?>, fresh: List<u16> }

pub fn Endings.new(layout: Layout, moves: [Row]) -> Endings {
  limit = min(max_products, max_images / max(layout.degree, 1)) / max(moves.size, 1)
  multipliers = moves.map(move => layout.multiplier(move))

  // Each ending has its element, and what's left of it without its first move.
  var endings: List<(Row, Ending)> = [(layout.identity(), empty)]
  var seen = Set.of([layout.identity()]), next = List<Ending?>(), at = 0
  while at < endings.size {
    (row, shorter) = copy endings[at]
    for move, multiplier in multipliers {
      var after: Ending? = if at == 0 { empty } else { next[shorter * moves.size + move] }
      if after is some(shorter_after) {
        product = row.map(word => multiplier.apply(word))
        if seen.has(product) {
          after = none
        } else if endings.size < limit {
          after = u16(endings.size)
          endings.push((product, shorter_after))
        }

        seen.add(product)
      }

      next.push(after)
    }

    at += 1
  }

  var fresh = List<u16>()
  for afters in next.chunks(max(moves.size, 1)) {
    for group in afters.chunks(brood_size) { fresh.push(bits_of(group)) }
  }

  Endings { move_count: u32(moves.size), groups: u32(moves.size.ceil_div(brood_size)), next, fresh }
}

fn bits_of(group: [Ending?]) -> u16 {
  var bits: u16 = 0
  for bit, after in group { bits |= u16(Int(after is not none)) << bit }
  bits
}

// Returns a bit for each move that may make a new element after this ending.
pub inline fn Endings.fresh_moves(self, ending: Ending) -> [u16] { @fresh.chunk(ending, @groups) }

pub inline fn Endings.after(self, ending: Ending, move: Size) -> Ending {
  @next[Int(ending) * @move_count + move] else panic("a repeat is never added")
}
