// Gathers the members of a conjugacy class, by conjugating each one by each of some generators.
import bitset { BitSet }
import parallel
import ./allowance { Allowance, PaidList, lists }
import ./conjugators
import ./groups
import ./indexes { Conjugator, Index, Indexes }

part proofs/gatherers

const batch_size = 1 << 16

// A smaller batch stays on one core.
const min_parallel_size = 256

// `gathered` has the members of every class so far, and `members` those of the last.
pub type Gatherer {
  pub readonly group: Indexes,
  conjugators: List<Conjugator>,
  pub readonly gathered: BitSet,
  pub readonly members: PaidList,
}
  claim conjugators.suffice(@group, @conjugators)

// It has gathered all of each class, or none of it.
pub spec fn Gatherer.has_whole_classes(self) -> Bool { are_whole_classes(@group, @gathered) }

pub fn Gatherer.new(group: Indexes, edit allowance: Allowance) -> Gatherer {
  claim if succeeds {
    identical(result.group, group)
      and result.has_whole_classes()
      and every index: Int { not result.gathered.has(index) }
  }

  chosen = conjugators.choose(group)
  words = group.search.size.ceil_div(64)
  allowance.charge(8 * words + 16 * group.search.layout.words * chosen.size)
  var gathered = BitSet.of_words(List.filled(words, u64(0)))
  gathered.clear()  // The prover can't tell that it's empty otherwise.
  Gatherer { group, conjugators: chosen, gathered, members: PaidList() }
}

// Gathers the class of an element that's in none of those so far.
pub fn Gatherer.gather(edit self, first: Index, edit allowance: Allowance) {
  spec group = old @group
  spec before = old @gathered
  require first < @group.search.size
  proved require @has_whole_classes(), not @gathered.has(first)
  claim identical(@group, group)

  // The members are just what the group conjugates the element into, and none is listed twice.
  claim if succeeds {
    are_distinct(@members.items) and every index: Int {
      lists(@members.items, index) == group.share_a_class(first, index)
    }
  }

  claim if succeeds {
    @has_whole_classes() and every index: Int {
      @gathered.has(index) == (before.has(index) or group.share_a_class(first, index))
    }
  }

  spec chosen = conjugators.unpacked(group, @conjugators)
  @members.clear()
  add_new([first], edit @gathered, edit @members, edit allowance)
  proof group.is_in_its_own_class(first)
  var done = 0
  while done < @members.items.size {
    // Every member so far is in the class, and the conjugates of those that are done are gathered.
    invariant 0 <= done <= @members.items.size
      and is_partway(group, first, before, @gathered, @members.items)
    invariant has_followed(group, chosen, @members.items[..done], @gathered)

    end = min(done + batch_size, @members.items.size)
    spec batch = @members.items[..end]
    for at, by in @conjugators {
      invariant end <= @members.items.size and @members.items[..end] == batch
      invariant is_partway(group, first, before, @gathered, @members.items)
      invariant has_followed(group, chosen, batch[..done], @gathered)
      invariant has_followed(group, chosen[..at], batch[done..], @gathered)

      conjugates = conjugate_all(@group, @members.items[done..end], by)
      prove every turn, index in conjugates { group.share_a_class(first, index) } by {
        group.steps_stay_in_the_class(first, batch[done + turn], chosen[at])
      }

      add_new(conjugates, edit @gathered, edit @members, edit allowance)
    }

    done = end
  }

  proof has_the_class(group, chosen, first, before, @gathered, @members.items)
}

fn conjugate_all(group: Indexes, batch: [Index], by: Conjugator) -> List<Index> {
  proved require group.can_use(by), every index in batch { group.has(index) }
  claim result.size == batch.size and every at, index in batch {
    result[at] == group.after(index, group.search.layout.unpacked(by.row))
  }

  if batch.size < min_parallel_size { return batch.map(index => group.conjugate(index, by)) }
  parallel.map(batch, index => group.conjugate(index, by))
}

fn add_new(
  found: [Index],
  edit gathered: BitSet,
  edit members: PaidList,
  edit allowance: Allowance,
) {
  proved require are_distinct(members.items), every member in members.items { gathered.has(member) }
  claim if succeeds {
    has_added(found, old gathered, gathered, old members.items, members.items)
  }

  for index in found {
    if gathered.add(index) { members.push(index, edit allowance) }
  }
}
