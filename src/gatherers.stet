// Gathers the members of a conjugacy class, by conjugating each one by each of some generators.
import bitset { BitSet }
import ./allowance { Allowance, PaidList }
import ./conjugators { Conjugator }
import ./indexes { Index, Indexes }
import ./jobs

// These count conjugations.
const batch_size = 1 << 16
const job_size = 1 << 10

// `gathered` has the members of every class so far, and `members` those of the last.
pub type Gatherer {
  group: Indexes,
  conjugators: List<Conjugator>,
  pub readonly gathered: BitSet,
  pub readonly members: PaidList,
}

pub fn Gatherer.new(group: Indexes, edit allowance: Allowance) -> Gatherer {
  chosen = conjugators.choose(group)
  words = group.search.size.ceil_div(64)
  allowance.charge(8 * words + 16 * group.search.layout.words * chosen.size)
  gathered = BitSet.of_words(List.filled(words, u64(0)))
  Gatherer { group, conjugators: chosen, gathered, members: PaidList() }
}

// Gathers the class of an element that's in none of those so far.
pub fn Gatherer.gather(edit self, first: Index, edit allowance: Allowance) {
  @members.clear()
  @members.push(first, edit allowance)
  @gathered.add(first)
  var done = if @conjugators.is_empty() { 1 } else { 0 }
  while done < @members.items.size {
    batch = @members.items[done..].first_items(batch_size.ceil_div(@conjugators.size))
    done += batch.size
    for part in @conjugate_all(batch) {
      for index in part {
        if @gathered.add(index) { @members.push(index, edit allowance) }
      }
    }
  }
}

fn Gatherer.conjugate_all(self, batch: [Index]) -> List<List<Index>> {
  per_job = job_size.ceil_div(@conjugators.size)
  jobs.filled_by(batch.size.ceil_div(per_job), job => {
    var conjugates = List<Index>()
    for index in batch.chunk_up_to(job, per_job) {
      for by in @conjugators { conjugates.push(@group.conjugate(index, by.row, by.undo)) }
    }

    conjugates
  })
}
