// Why conjugating until there's nothing new gives a whole class, and nothing else.
part of gatherers

pub spec fn are_distinct(members: [Index]) -> Bool {
  every later in 0..members.size {
    every earlier in 0..later { members[earlier] != members[later] }
  }
}

spec fn are_whole_classes(group: Indexes, gathered: BitSet) -> Bool {
  every a: Int {
    every b: Int {
      if gathered.has(a) and group.share_a_class(a, b) { gathered.has(b) }
    }
  }
}

spec fn has_added(
  found: [Index],
  gathered_before: BitSet,
  gathered: BitSet,
  members_before: [Index],
  members: [Index],
) -> Bool {
  members_before.is_prefix_of(members) and are_distinct(members) and every index: Int {
    gathered.has(index) == (gathered_before.has(index) or lists(found, index))
      and lists(members, index)
        == (lists(members_before, index)
          or (lists(found, index) and not gathered_before.has(index)))
  }
}

// The members are in the class of `first`, and are all that's been gathered since `before`.
spec fn is_partway(
  group: Indexes,
  first: Int,
  before: BitSet,
  gathered: BitSet,
  members: [Index],
) -> Bool {
  lists(members, first)
    and are_distinct(members)
    and (every member in members { group.share_a_class(first, member) })
    and every index: Int {
      gathered.has(index) == (before.has(index) or lists(members, index))
    }
}

spec fn has_followed(
  group: Indexes,
  chosen: [List<Int>],
  members: [Index],
  gathered: BitSet,
) -> Bool {
  every member in members {
    every by in chosen { gathered.has(group.after(member, by)) }
  }
}

proof fn has_the_class(
  group: Indexes,
  chosen: [List<Int>],
  first: Int,
  before: BitSet,
  gathered: BitSet,
  members: [Index],
) {
  require groups.give_all_conjugates(group.degree(), group.search.generators(), chosen)
  require are_whole_classes(group, before), not before.has(first)
  require is_partway(group, first, before, gathered, members)
  require has_followed(group, chosen, members, gathered)
  claim every index: Int { lists(members, index) == group.share_a_class(first, index) }
  claim are_whole_classes(group, gathered)

  prove every member in members {
    every by in chosen { lists(members, group.after(member, by)) }
  } by {
    group.steps_stay_in_the_class(first, member, by)
    group.classes_are_shared_back(first, group.after(member, by))
  }

  prove every index: Int {
    if group.share_a_class(first, index) { lists(members, index) }
  } by {
    group.closed_has_the_class(members, chosen, first, index)
  }
}
