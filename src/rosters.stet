// Lists some members for each of a run of *entries*, such as blocks.
//
// Each core lists what it finds in a part of its own. But the runtime may add a fifth to lists of
// that size, and keep their pages once they're dropped. So a roster can be *packed* into one part,
// whose lists grow in place, and take next to nothing more than their items.
import ./blocks { Member }

part proofs/rosters

// A packed roster's part has room for any count of entries.
const packed_log = 56

pub type PartLog = Int where 0 <= it <= packed_log

// The members of entry e run from starts[e] to starts[e + 1].
pub data Part { starts: List<u32>, members: List<Member> }

// Each part but the last has 2^part_log of the `count` entries. `size` counts the members.
pub type Roster {
  pub readonly count: Size,
  pub readonly size: Size,
  part_log: PartLog,
  parts: List<Part>,
}
  claim are_parts(@parts, @part_log, @count)
  claim @count == @entries().size and @size == size_of(@entries())
  claim if @is_packed() { @parts.size == 1 }

pub spec fn Roster.entries(self) -> [List<Member>] { entries_of(@parts) }

pub fn Roster.is_packed(self) -> Bool { @part_log == packed_log }

pub fn Roster.of(take parts: List<Part>, part_log: PartLog, count: Size) -> Roster {
  proved require are_parts(parts, part_log, count), part_log < packed_log or parts.size == 1
  claim result.count == count and result.is_packed() == (part_log == packed_log)
  claim every at, members in result.entries() { members == entry_in(parts, part_log, at) }

  proof parts_add_up(parts, part_log, count)
  Roster { count, size: parts.sum(part => part.members.size), part_log, parts }
}

pub fn Roster.empty() -> Roster {
  claim result.is_packed() and result.count == 0

  Roster.of([Part { starts: [0], members: [] }], packed_log, 0)
}

pub inline fn Roster.members(self, entry: Size) -> [Member] {
  claim @entries().get(entry) == result

  proof parts_add_up(@parts, @part_log, @count)
  part = @parts[entry >> @part_log]
  at = entry & ((1 << @part_log) - 1)
  part.members[part.starts[at]..part.starts[at + 1]]
}

pub fn Roster.pack(edit self) {
  claim @is_packed() and @entries() == (old self).entries()

  if @is_packed() { return }
  loose = replace(edit self, Roster.empty())
  @append(loose)
}

pub fn Roster.append(edit self, later: Roster) {
  proved require @is_packed()
  claim @is_packed() and @entries() == (old self).entries() + later.entries()

  edit whole = @parts[0]
  whole.starts.reserve_exact(later.count)
  whole.members.reserve_exact(later.size)
  for at, part in later.parts {
    invariant whole.is_whole()
      and whole.entries() == (old self).entries() + entries_of(later.parts[..at])

    whole.append(part)
  }

  @count += later.count
  @size += later.size
}

fn Part.append(edit self, later: Part) {
  proved require @is_whole(), later.is_whole()
  claim @is_whole() and @entries() == (old self).entries() + later.entries()

  offset = @members.size
  @starts.extend(later.starts[1..].map(start => u32(offset + start)))
  @members.extend(later.members)
}
