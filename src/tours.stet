// Goes through the elements of a complete search in the order that `--list` would print them.
//
// The hash table is in that order. The ranked table only has the first move of each first recipe,
// so its levels are listed again: for each move in turn, the elements that begin with it, in the
// order of what's left of them. That takes memory, but only for as far as the tour goes.
import ./allowance { Allowance, PaidList }
import ./blocks { Steps }
import ./chain
import ./indexes { Index, Indexes }
import ./jobs
import ./ranked { Ranked }

const batch_size = 1 << 16
const job_size = 1 << 11

// `count` elements have been given out. In a ranked table, the last of them are `level`, which has
// come from `sources` as far as `source` and `move`.
pub type Tour {
  undoings: Steps?,
  count: Size = 0,
  sources: PaidList = PaidList(),
  level: PaidList = PaidList(),
  move: Size = 0,
  source: Size = 0,
}

pub fn Tour.new(group: Indexes, edit allowance: Allowance) -> Tour {
  :ranked(marked) = group.search.current else return Tour { undoings: none }
  inverses = group.search.move_images().map(move => chain.inverse(move))
  allowance.charge(blocks.step_bytes * marked.blocks.count * inverses.size)
  Tour { undoings: marked.blocks.steps(inverses) }
}

// Goes back to the identity, and keeps the memory that's been paid for.
pub fn Tour.restart(edit self) {
  @sources.clear()
  @level.clear()
  (@count, @move, @source) = (0, 0, 0)
}

// Returns the next few elements. There have to be some left.
pub fn Tour.next(edit self, group: Indexes, edit allowance: Allowance) -> List<Index> {
  require @count < group.search.size

  batch = match group.search.current {
    :hashed(_) =>
      List.filled_by(min(batch_size, group.search.size - @count), at => Index(@count + at))
    :ranked(marked) => @next_ranked(marked, edit allowance)
  }

  @count += batch.size
  batch
}

fn Tour.next_ranked(edit self, marked: Ranked, edit allowance: Allowance) -> List<Index> {
  undoings = @undoings else panic("a tour stays with one table")
  if @count == 0 {
    @sources.push(0, edit allowance)
    return [0]
  }

  if @source == @sources.items.size { (@move, @source) = (@move + 1, 0) }
  if @move == undoings.factors {
    if @level.items.is_empty() { panic("the marks lead to every element") }
    swap(edit @sources, edit @level)
    @level.clear()
    @move = 0
  }

  sources = @sources.items[@source..].first_items(batch_size)
  parts = jobs.filled_by(sources.size.ceil_div(job_size), job => {
    marked.extensions(undoings, @move, sources.chunk_up_to(job, job_size))
  })

  @source += sources.size
  batch = parts.flat_map(part => part)
  for index in batch { @level.push(index, edit allowance) }
  batch
}
