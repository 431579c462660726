// Products that are known to be repeats without looking them up.
//
// The search finds each element by its first recipe: the shortest, and then the first as in a
// dictionary. Every ending of a first recipe is a first recipe too, or swapping it for an earlier
// one would improve the whole. So once `b a` has turned out to equal `a b`, no recipe that ends in
// `b a` needs to be tried. A small search near the identity collects such endings.
import ./groups { all_permute, is_made_before, is_recipe, is_repeat, made_by, precedes }
import ./litters { brood_size, is_set }
import ./rows { Layout, Multiplier, Row }

part proofs/endings

// These bound the small search, so that it takes about a millisecond.
const max_products = 2048
const max_images = 1 << 17

// The longest ending of an element's recipe that the small search multiplied.
pub type Ending = u16

pub const empty: Ending = 0

// `next` says where each move leads from each ending, or none if it makes a repeat. `fresh` has a
// bit for each of the other moves, in groups as broods do.
pub type Endings {
  move_count: u32,
  pub readonly group_count: u32,
  next: List<Ending?>,
  fresh: List<u16>,
  recipes: ProofOnly<List<List<Int>>>,
}
  claim @group_count == Int(@move_count).ceil_div(brood_size)
  claim every at, bits in @fresh { has_fresh_bits(@next, @move_count, @group_count, at, bits) }

pub spec fn Endings.is_for(self, degree: Int, moves: [List<Int>]) -> Bool {
  opaque

  claim if result {
    @group_count == moves.size.ceil_div(brood_size) and @fits(empty, [])
  }

  @move_count == moves.size
    and degree >= 0
    and all_permute(degree, moves)
    and @recipes.size >= 1
    and @recipes[0].is_empty()
    and @next.size == @recipes.size * moves.size
    and every at, after in @next { follows(degree, moves, @recipes, at, after) }
}

// The recipe ends in that way.
pub spec fn Endings.fits(self, ending: Int, recipe: [Int]) -> Bool {
  opaque

  @recipes.get(ending) is some(end) and ends_with(recipe, end)
}

pub spec fn Endings.leads_to(self, ending: Int, move: Int) -> Ending? {
  opaque

  claim result is none or 0 <= move < @move_count

  if 0 <= move < @move_count { @next.get(ending * @move_count + move) else none } else { none }
}

// A move is only skipped if an earlier recipe makes the same permutation.
pub proof fn only_repeats_are_skipped(
  known: Endings,
  degree: Int,
  moves: [List<Int>],
  ending: Int,
  recipe: [Int],
  move: Int,
) {
  require known.is_for(degree, moves),
    known.fits(ending, recipe),
    is_recipe(moves.size, recipe),
    move >= 0
  claim match known.leads_to(ending, move) {
    some(after) => move < moves.size and known.fits(after, recipe + [move])
    none => move >= moves.size or is_repeat(degree, moves, recipe + [move])
  }

  if move < moves.size {
    at = ending * moves.size + move
    longer_recipe_follows(degree, moves, known.recipes, at, known.next[at], recipe)
  }
}

// Each ending has its element, and what's left of it without its first move.
type SmallSearch {
  endings: List<(Row, Ending)>,
  seen: Set<Row>,
  next: List<Ending?> = [],
  recipes: ProofOnly<List<List<Int>>> = proof_only([[]]),
}

pub fn Endings.new(layout: Layout, moves: [Row]) -> Endings {
  proved require layout.are_rows(moves)
  claim result.is_for(layout.degree, layout.all_unpacked(moves))

  limit = min(max_products, max_images / max(layout.degree, 1)) / max(moves.size, 1)
  multipliers = moves.map(move => layout.multiplier(move))
  identity = layout.identity()
  var search = SmallSearch { endings: [(identity, empty)], seen: Set.of([identity]) }, at = 0
  proof search.begins(layout, moves, layout.identity())
  while at < search.endings.size {
    for move, multiplier in multipliers {
      search.try_move(
        at,
        move,
        multiplier,
        moves.size,
        limit,
        proof_only(layout),
        proof_only(moves),
      )
    }

    proof search.goes_on(layout, moves, at)
    at += 1
  }

  group_count = moves.size.ceil_div(brood_size)
  fresh = List.filled_by(
    at * group_count,
    index => fresh_bits(search.next, moves.size, group_count, index),
  )
  Endings {
    move_count: u32(moves.size),
    group_count: u32(group_count),
    next: search.next,
    fresh,
    recipes: search.recipes,
  }
}

fn SmallSearch.try_move(
  edit self,
  at: Size,
  move: Size,
  multiplier: Multiplier,
  move_count: Size,
  limit: Size,
  layout: ProofOnly<Layout>,
  moves: ProofOnly<List<Row>>,
) {
  proved require @is_at(layout, moves, at, move), at < @endings.size
  proved require move < move_count, move_count == moves.size, multiplier.is_for(layout, moves[move])
  claim @is_at(layout, moves, at, move + 1) and @endings.size >= old @endings.size

  spec recipe = @recipes[at] + [move]
  (row, shorter) = copy @endings[at]
  var after: Ending? = if at == 0 { empty } else { @next[shorter * move_count + move] }
  proof @inherits(layout, moves, at, move, after)
  if after is some(shorter_after) {
    product = row.map(word => multiplier.apply(word))
    prove product == multiplier.times(row)
    proof {
      rows.multiplies_rightly(layout, row, moves[move], multiplier)
      groups.one_more_move(layout.degree, layout.all_unpacked(moves), @recipes[at], move)
    }

    if @seen.has(product) {
      after = none
    } else if @endings.size < limit {
      after = u16(@endings.size)
      @endings.push((product, shorter_after))
      @recipes = proof_only(@recipes + [recipe])
    }

    @seen.add(product)
  }

  @next.push(after)
  proof @has_tried(old self, layout, moves, at, move, after)
}

fn fresh_bits(next: [Ending?], move_count: Size, group_count: Size, at: Size) -> u16 {
  claim has_fresh_bits(next, move_count, group_count, at, result)

  (ending, first_move) = (at / group_count, brood_size * (at % group_count))
  var bits: u16 = 0
  for bit in 0..brood_size {
    invariant every other in 0..brood_size {
      is_set(bits, other)
        == (other < bit and is_fresh(next, move_count, ending, first_move + other))
    }

    move = first_move + bit
    if move < move_count and next[ending * move_count + move] is not none { bits |= u16(1) << bit }
  }

  bits
}

// Returns a bit for each move that may make a new element after this ending.
pub inline fn Endings.fresh_moves(self, ending: Ending) -> [u16] {
  claim result.size == @group_count
  claim every group, bits in result {
    every bit in 0..brood_size {
      is_set(bits, bit) == (@leads_to(ending, brood_size * group + bit) is not none)
    }
  }

  @fresh.chunk(ending, @group_count)
}

pub inline fn Endings.after(self, ending: Ending, move: Size) -> Ending {
  claim if @leads_to(ending, move) is some(after) { result == after }

  @next[Int(ending) * @move_count + move] else panic("a repeat is never added")
}
