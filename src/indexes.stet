// Gives each element of a complete search an *index* below its size, whichever table it's in.
//
// In the hash table, that's the element's place in the listing. In the ranked table, it's the rank
// of the element's inverse, which is where the element is filed.
import ./chain { Chain, KeyImages }
import ./rows { Layout, Row }
import ./search { Search }

pub type Index = u32

pub type Indexes { pub readonly search: read Search }

// The search has to have been compacted.
pub fn Indexes.new(finished: Search) -> Indexes {
  proved require finished.progress is :complete

  if finished.current is :hashed(hashed) and hashed.found.first_product != finished.size {
    panic("each element's number is its index")
  }

  Indexes { search: finished }
}

pub fn Indexes.row(self, index: Index) -> Row {
  match @search.current {
    :hashed(hashed) => copy hashed.found.row(index)
    :ranked(marked) => row_of(@search.layout, chain.inverse(marked.blocks.chain.element(index)))
  }
}

// Returns none if the permutation isn't in the group.
pub fn Indexes.find(self, row: [u64]) -> Index? {
  match @search.current {
    :hashed(hashed) => Index(try hashed.find(row))
    :ranked(marked) => {
      undo = chain.inverse(search.images_of(@search.layout, row))
      Index(try marked.blocks.chain.rank(undo))
    }
  }
}

// Returns the element that undoes `by`, does the given one, and then does `by`. A conjugate's
// inverse is the inverse's conjugate, so it doesn't matter which of them is filed.
pub fn Indexes.conjugate(self, index: Index, by: [u64], undo: [u64]) -> Index {
  layout = @search.layout
  match @search.current {
    :hashed(_) => @find(layout.product(layout.product(undo, @row(index)), by))
      else panic("the group has its elements' products")
    :ranked(marked) => Index(conjugate_rank(marked.blocks.chain, layout, index, by, undo))
  }
}

// Only the conjugate's key is worked out.
fn conjugate_rank(group: Chain, layout: Layout, rank: Size, by: [u64], undo: [u64]) -> Size {
  var key: KeyImages = [0; chain.max_key_points]
  for at, link in group.links { key[at] = u16(layout.image(undo, link.point)) }
  group.send(rank, edit key[..group.links.size])
  for at in 0..group.links.size { key[at] = u16(layout.image(by, key[at])) }
  group.rank_of_key(key)
}

// Returns whether `from` conjugated by the element is `to`. Both have to be in the group, so that
// it's enough to compare keys.
pub fn Indexes.turns_into(self, index: Index, from: [u64], to: [u64]) -> Bool {
  layout = @search.layout
  match @search.current {
    :hashed(hashed) => hashed.key.points.all(point => {
      by = hashed.found.row(index)
      layout.image(by, layout.image(from, point)) == layout.image(to, layout.image(by, point))
    })

    // What's filed is the inverse, which has to turn `to` into `from`.
    :ranked(marked) => marked.blocks.chain.links.all(link => {
      var points = [u16(layout.image(to, link.point)), link.point]
      marked.blocks.chain.send(index, edit points)
      points[0] == layout.image(from, points[1])
    })
  }
}

pub fn row_of(layout: Layout, images: [u16]) -> Row { layout.pack(images.map(point => Int(point))) }
