// Which members a roster's parts have for each entry.
part of rosters

pub spec fn members_between(starts: [u32], members: [Member], entry: Int) -> [Member] {
  opaque

  start = starts.get(entry) else return []
  end = starts.get(entry + 1) else return []
  if start <= end <= members.size { members[start..end] } else { [] }
}

pub spec fn size_of(entries: [List<Member>]) -> Int { entries.sum(members => members.size) }

// Its entries cut all of its members into runs.
pub spec fn Part.is_whole(self) -> Bool {
  @starts.size >= 1
    and @starts[0] == 0
    and @starts[@starts.size - 1] == @members.size
    and every entry in 0..@starts.size - 1 { @starts[entry] <= @starts[entry + 1] <= @members.size }
}

spec fn Part.entries(self) -> [List<Member>] {
  opaque

  claim result.size == max(@starts.size - 1, 0)
  claim every entry, members in result { members == members_between(@starts, @members, entry) }

  range_list(0, @starts.size - 1).map(entry => members_between(@starts, @members, entry))
}

spec fn Form.all_parts(self) -> [Part] {
  match self {
    :loose(parts, _) => parts
    :packed(whole) => [whole]
  }
}

spec fn entries_of(parts: [Part]) -> [List<Member>] {
  last = parts.last() else return []
  entries_of(parts[..parts.size - 1]) + last.entries()
}

pub spec fn per_part(part_log: PartLog) -> Int {
  opaque

  claim result >= 1

  1 << part_log
}

pub spec fn edge(part_log: PartLog, count: Int, part: Int) -> Int {
  min(part * per_part(part_log), count)
}

pub spec fn are_parts(parts: [Part], part_log: PartLog, count: Int) -> Bool {
  edge(part_log, count, parts.size) == count and every at, part in parts {
    part.is_whole()
      and part.starts.size - 1 == edge(part_log, count, at + 1) - edge(part_log, count, at)
  }
}

pub spec fn entry_in(parts: [Part], part_log: PartLog, entry: Int) -> [Member] {
  part = parts.get(entry / per_part(part_log)) else return []
  members_between(part.starts, part.members, entry % per_part(part_log))
}

proof fn entries_add_up(part: Part, count: Int) {
  require part.is_whole(), 0 <= count < part.starts.size
  claim size_of(part.entries()[..count]) == part.starts[count]

  if count > 0 { entries_add_up(part, count - 1) }
}

proof fn parts_add_up(parts: [Part], part_log: PartLog, count: Int) {
  require are_parts(parts, part_log, count), count >= 0
  claim entries_of(parts).size == count
  claim size_of(entries_of(parts)) == parts.sum(part => part.members.size)
  claim every at, members in entries_of(parts) { members == entry_in(parts, part_log, at) }

  if parts.last() is some(last) {
    most = parts[..parts.size - 1]
    parts_add_up(most, part_log, edge(part_log, count, most.size))
    entries_add_up(last, last.starts.size - 1)
  }
}
