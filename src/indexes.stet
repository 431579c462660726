// Gives each element of a complete search an *index* below its size, whichever table it's in.
//
// In the hash table, that's the element's place in the listing. In the ranked table, it's the rank
// of the element's inverse, which is where the element is filed.
import ./chain
import ./rows { Layout, Row }
import ./search { Search }

pub type Index = u32

pub type Indexes { pub readonly search: read Search }

// The search has to have been compacted.
pub fn Indexes.new(finished: Search) -> Indexes {
  proved require finished.progress is :complete

  if finished.current is :hashed(hashed) and hashed.found.first_product != finished.size {
    panic("each element's number is its index")
  }

  Indexes { search: finished }
}

pub fn Indexes.row(self, index: Index) -> Row {
  match @search.current {
    :hashed(hashed) => copy hashed.found.row(index)
    :ranked(marked) => row_of(@search.layout, chain.inverse(marked.blocks.chain.element(index)))
  }
}

// Returns none if the permutation isn't in the group.
pub fn Indexes.find(self, row: [u64]) -> Index? {
  match @search.current {
    :hashed(hashed) => Index(try hashed.find(row))
    :ranked(marked) => {
      undo = chain.inverse(search.images_of(@search.layout, row))
      Index(try marked.blocks.chain.rank(undo))
    }
  }
}

pub fn row_of(layout: Layout, images: [u16]) -> Row { layout.pack(images.map(point => Int(point))) }
