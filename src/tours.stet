// Goes through the elements of a complete search in the order that `--list` would print them.
//
// The hash table is in that order. The ranked table only has the first move of each first recipe,
// so its levels are listed again: for each move in turn, the elements that begin with it, in the
// order of what's left of them. That takes memory, but only for as far as the tour goes.
import ./allowance { Allowance, PaidList, lists }
import ./blocks { Steps }
import ./chain
import ./groups { AnyRecipe }
import ./indexes { Index, Indexes }
import ./jobs
import ./ranked { Ranked }
import ./turns

part proofs/tours

const batch_size = 1 << 16
const job_size = 1 << 11

// `count` elements have been given out. In a ranked table, the last of them are `level`, which has
// come from `sources` as far as `source` and `move`.
pub type Tour {
  undoings: Steps? = none,
  count: Size = 0,
  sources: PaidList = PaidList(),
  level: PaidList = PaidList(),
  move: Size = 0,
  source: Size = 0,
  inverses: ProofOnly<List<List<Int>>> = proof_only([]),
  depth: ProofOnly<Depth> = proof_only(Depth { value: 0 }),
}

pub fn Tour.new(group: Indexes, edit allowance: Allowance) -> Tour {
  claim if succeeds {
    result.is_through(group) and every index: Int { not result.has_given(group, index) }
  }

  :ranked(marked) = group.search.current else return Tour {}
  inverses = group.search.move_images().map(move => chain.inverse(move))
  allowance.charge(blocks.step_bytes * marked.blocks.count * inverses.size)
  Tour { undoings: marked.blocks.steps(inverses), inverses: proof_only(inverses) }
}

// Goes back to the identity, and keeps the memory that's been paid for.
pub fn Tour.restart(edit self) {
  claim @count == 0 and @is_at_the_start()

  @sources.clear()
  @level.clear()
  (@count, @move, @source) = (0, 0, 0)
}

// Returns the next few elements. There have to be some left.
pub fn Tour.next(edit self, group: Indexes, edit allowance: Allowance) -> List<Index> {
  require @count < group.search.size
  proved require @is_through(group)
  claim if succeeds {
    @is_through(group) and every index: Int {
      if @has_given(group, index) { (old self).has_given(group, index) or lists(result, index) }
    }
  }

  // No element comes before one that takes fewer moves.
  claim if succeeds {
    every at, index in result {
      every other: Int {
        if group.is_nearer(other, index) {
          (old self).has_given(group, other) or lists(result[..at], other)
        }
      }
    }
  }

  match group.search.current {
    :hashed(_) => {
      first = @count
      @count = min(first + batch_size, group.search.size)
      batch = List.filled_by(@count - first, at => Index(first + at))
      prove every at in 0..batch.size + 1 {
        every other in first..first + at { batch[..at][other - first] == other }
      }

      prove every index in batch {
        every other: Int {
          if group.is_nearer(other, index) { 0 <= other < index }
        }
      } by {
        nearer_is_listed_first(group, other, index)
      }

      batch
    }
    :ranked(marked) => {
      batch = if @count == 0 {
        @begin(marked, edit allowance)
      } else {
        @go_on(marked, edit allowance)
      }

      spec depth = if @count == 0 { -1 } else { @depth.value }
      prove every index in batch {
        every other: Int {
          if group.is_nearer(other, index) { marked.is_near(other, depth) }
        }
      } by {
        nearer_is_a_level_up(group, marked, other, index, depth)
      }

      @count += batch.size
      batch
    }
  }
}

fn Tour.begin(edit self, _marked: Ranked, edit allowance: Allowance) -> List<Index> {
  proved require _marked.is_sound(), _marked.is_complete(), @is_at_the_start()
  claim if succeeds {
    result == [0] and _marked.is_near(0, 0) and @is_partway(_marked) and every index: Int {
      if @has_listed(_marked, index) { index == 0 }
    }
  }

  @depth = proof_only(Depth { value: 0 })
  @sources.push(0, edit allowance)

  prove every index: Int {
    if is_at(_marked, index, 1) { _marked.first_move(index) >= 0 }
  }

  [0]
}

fn Tour.go_on(edit self, marked: Ranked, edit allowance: Allowance) -> List<Index> {
  proved require marked.is_sound(), marked.is_complete(), @can_step(marked), @is_partway(marked)
  claim if succeeds {
    @is_partway(marked) and every index in result { marked.is_near(index, @depth.value + 1) }
  }

  claim if succeeds {
    every index: Int {
      (if marked.is_near(index, @depth.value) { (old self).has_listed(marked, index) })
        and if lists(@level.items, index) {
          (old self).has_listed(marked, index) or lists(result, index)
        }
    }
  }

  move_count = @undoings?.factors else panic("a tour stays with one table")
  if @source == @sources.items.size { @turn_over(marked, move_count) }
  sources = @sources.items[@source..].first_items(batch_size)
  batch = @extensions(marked, sources)
  prove every index in batch { marked.is_near(index, @depth.value + 1) } by {
    marked.is_a_move_from_its_rest(index, @depth.value)
  }

  spec before = @level.items
  for at, index in batch {
    invariant @level.items == before + batch[..at]

    @level.push(index, edit allowance)
  }

  @source += sources.size
  batch
}

// Goes on to the next move, or after the last one, to the next level.
fn Tour.turn_over(edit self, _marked: Ranked, move_count: Size) {
  proved require _marked.is_sound(), _marked.is_complete(), move_count == _marked.moves.size
  proved require @is_partway(_marked), @source == @sources.items.size
  claim @is_partway(_marked) and every index: Int {
    if @has_listed(_marked, index) { (old self).has_listed(_marked, index) }
  }

  spec depth = @depth.value
  prove every index: Int {
    if is_at(_marked, index, depth + 1) and _marked.first_move(index) <= @move {
      lists(@level.items, index)
    }
  } by {
    comes_from_the_last_level(_marked, index, depth)
  }

  (@move, @source) = (@move + 1, 0)
  if @move < move_count { return }
  if @level.items.is_empty() { panic("the marks lead to every element") }

  swap(edit @sources, edit @level)
  @level.clear()
  @move = 0
  @depth = proof_only(Depth { value: depth + 1 })
}

fn Tour.extensions(self, marked: Ranked, sources: [Index]) -> List<Index> {
  proved require marked.is_complete(), @can_step(marked)
  proved require every source in sources { source < marked.size }
  claim every index: Int {
    lists(result, index) == marked.extends(index, @move, sources)
  }

  undoings = @undoings else panic("a tour stays with one table")
  parts = jobs.filled_by(sources.size.ceil_div(job_size), job => {
    marked.extensions(undoings, @inverses, @move, sources.chunk_up_to(job, job_size))
  })

  var batch = List<Index>()
  for job, part in parts {
    invariant every index: Int {
      lists(batch, index)
        == marked.extends(index, @move, sources[..min(job * job_size, sources.size)])
    }

    batch.extend(part)
  }

  batch
}
