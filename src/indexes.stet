// Gives each element of a complete search an *index* below its size, whichever table it's in.
//
// In the hash table, that's the element's place in the listing. In the ranked table, it's the rank
// of the element's inverse, which is where the element is filed.
import ./allowance { lists }
import ./chain { Chain, KeyImages }
import ./groups {
  AnyRecipe, are_inverses, composed, conjugated, inverse_of, is_recipe, made_by, permutes,
}
import ./ranked { Ranked }
import ./rows { Layout, Row }
import ./search { Search }
import ./turns

part proofs/indexes

pub type Index = u32

pub type Indexes { pub readonly search: read Search }
  claim @search.progress is :complete
  claim if @search.current is :hashed(hashed) { hashed.found.first_product == @search.size }

pub spec fn Indexes.element(self, index: Int) -> [Int] {
  opaque

  if @search.current is :ranked(_) {
    inverse_of(@search.listed(index))
  } else {
    @search.listed(index)
  }
}

pub spec fn Indexes.share_a_class(self, a: Int, b: Int) -> Bool {
  opaque

  claim if result { @has(a) and @has(b) }

  @has(a)
    and @has(b)
    and groups.are_conjugate(@degree(), @search.generators(), @element(a), @element(b))
}

pub spec fn Indexes.is_within(self, index: Int, moves: Int) -> Bool {
  groups.is_within(@degree(), @search.generators(), @element(index), moves)
}

// Element a takes fewer moves than element b.
pub spec fn Indexes.is_nearer(self, a: Int, b: Int) -> Bool {
  opaque

  claim if result { @has(a) and @has(b) }

  @has(a) and @has(b) and any moves: Int { @is_within(a, moves) and not @is_within(b, moves) }
}

// The search has to have been compacted.
pub fn Indexes.new(finished: Search) -> Indexes {
  claim identical(result.search, finished)

  if finished.progress is not :complete { panic("only a whole group has indexes") }
  if finished.current is :hashed(hashed) and hashed.found.first_product != finished.size {
    panic("each element's number is its index")
  }

  Indexes { search: finished }
}

pub fn Indexes.row(self, index: Index) -> Row {
  require index < @search.size
  claim @search.layout.is_row(result) and @search.layout.unpacked(result) == @element(index)

  match @search.current {
    :hashed(hashed) => copy hashed.found.row(index)
    :ranked(marked) => {
      filed = marked.blocks.chain.element(index)
      proof @has_as_listed(index)
      images = chain.inverse(filed)
      proof groups.only_one_inverse(@degree(), filed, images)
      chain.row_of(@search.layout, images)
    }
  }
}

// Returns none if the permutation isn't in the group.
pub fn Indexes.find(self, row: [u64]) -> Index? {
  spec element = @search.layout.unpacked(row)
  proved require @search.layout.is_row(row)
  claim if result is some(index) {
    @has(index) and @element(index) == element
  } else {
    not @search.can_reach(element)
  }

  match @search.current {
    :hashed(hashed) => {
      proof turns.finds_what_is_reachable(hashed.found.turns, hashed.turn(), element)
      Index(try hashed.find(row))
    }
    :ranked(marked) => {
      undo = chain.inverse(chain.images_of(@search.layout, row))
      proof {
        groups.only_one_inverse(@degree(), undo, element)
        chain.has_what_is_reachable(marked.blocks.chain, marked.moves, undo)
        if @search.can_reach(element) {
          groups.inverse_is_reachable(@degree(), @search.generators(), element, undo)
        }

        if marked.blocks.chain.has(undo) {
          chain.each_element_has_a_rank(marked.blocks.chain, undo)
        }
      }

      Index(try marked.blocks.chain.rank(undo))
    }
  }
}

// An element to conjugate by, and its inverse.
pub data Conjugator { row: Row, undo: Row }

pub spec fn Indexes.can_use(self, by: Conjugator) -> Bool {
  layout = @search.layout
  layout.is_row(by.row)
    and layout.is_row(by.undo)
    and are_inverses(layout.degree, layout.unpacked(by.row), layout.unpacked(by.undo))
    and @search.can_reach(layout.unpacked(by.row))
}

// A conjugate's inverse is the inverse's conjugate, so it doesn't matter which of them is filed.
pub fn Indexes.conjugate(self, index: Index, by: Conjugator) -> Index {
  spec images = @search.layout.unpacked(by.row)
  proved require @has(index), @can_use(by)
  claim result == @after(index, images)

  layout = @search.layout
  proof groups.only_one_inverse(@degree(), images, layout.unpacked(by.undo))
  conjugate = match @search.current {
    :hashed(_) => @find(layout.product(layout.product(by.undo, @row(index)), by.row))
      else panic("the group has its elements' products")
    :ranked(marked) => {
      proof @conjugates_what_is_filed(marked, index, images)
      Index(conjugate_rank(marked.blocks.chain, layout, index, by))
    }
  }

  proof {
    @one_step(index, images)
    @elements_differ(conjugate, @after(index, images))
  }

  conjugate
}

// Only the conjugate's key is worked out.
fn conjugate_rank(group: Chain, layout: Layout, rank: Size, by: Conjugator) -> Size {
  spec images = layout.unpacked(by.row)
  spec undo = layout.unpacked(by.undo)
  proved require group.is_finished(), group.degree == layout.degree, rank < group.rank_count()
  proved require layout.is_row(by.row), layout.is_row(by.undo)
  claim result == group.rank_of(composed(composed(undo, group.with_rank(rank)), images))

  proof {
    chain.each_rank_has_an_element(group, rank)
    chain.key_points_are_points(group)
  }

  var key: KeyImages = [0; chain.max_key_points]
  for at, link in group.links { key[at] = u16(layout.image(by.undo, link.point)) }
  prove key[..group.links.size] == composed(group.key_points(), undo)
  group.send(rank, edit key[..group.links.size])
  spec sent: [Int] = key[..group.links.size]
  for at in 0..group.links.size {
    invariant every other in 0..group.links.size {
      key[other] == if other < at { images[sent[other]] } else { sent[other] }
    }

    key[at] = u16(layout.image(by.row, key[at]))
  }

  prove key[..group.links.size]
    == composed(group.key_points(), composed(composed(undo, group.with_rank(rank)), images))
  group.rank_of_key(key)
}

// Returns whether `from` conjugated by the element is `to`. Both have to be in the group, so that
// it's enough to compare keys.
pub fn Indexes.turns_into(self, index: Index, from: [u64], to: [u64]) -> Bool {
  spec before = @search.layout.unpacked(from)
  spec after = @search.layout.unpacked(to)
  proved require @search.layout.is_row(from), @search.layout.is_row(to)
  claim if @has(index) and conjugated(before, @element(index)) == after { result }

  proof if @has(index) and conjugated(before, @element(index)) == after {
    @renames_as_filed(index, before, after)
  }

  layout = @search.layout
  match @search.current {
    :hashed(hashed) => hashed.key.points.all(point => {
      by = hashed.found.row(index)
      layout.image(by, layout.image(from, point)) == layout.image(to, layout.image(by, point))
    })

    // What's filed is the inverse, which has to turn `to` into `from`.
    :ranked(marked) => marked.blocks.chain.links.all(link => {
      proof chain.key_points_are_points(marked.blocks.chain)
      var points = [u16(layout.image(to, link.point)), link.point]
      marked.blocks.chain.send(index, edit points)
      points[0] == layout.image(from, points[1])
    })
  }
}
