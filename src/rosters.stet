// Lists some members for each of a run of *entries*, such as blocks.
//
// Each core lists what it finds in a part of its own, which makes a *loose* roster. But the runtime
// may add a fifth to lists of that size, and keep their pages once they're dropped. So a roster can
// be *packed* into one part, whose lists grow in place, and take next to nothing more than their
// items.
import ./blocks { Member }

part proofs/rosters

pub type PartLog = Int where 0 <= it <= 32

// The members of entry e run from starts[e] to starts[e + 1].
pub data Part { starts: List<u32>, members: List<Member> }

// Each loose part but the last has 2^part_log entries.
type Form = loose(parts: List<Part>, part_log: PartLog) | packed(Part)

// It has `count` entries, which have `size` members in all.
pub type Roster { pub readonly count: Size, pub readonly size: Size, form: Form }
  claim match @form {
    :loose(parts, part_log) => are_parts(parts, part_log, @count)
    :packed(whole) => whole.is_whole()
  }

  claim @count == @entries().size and @size == size_of(@entries())

pub spec fn Roster.entries(self) -> [List<Member>] { entries_of(@form.all_parts()) }

pub fn Roster.is_packed(self) -> Bool { @form is :packed(_) }

// Returns the least PartLog that cuts the entries into at most that many parts.
pub fn part_log_for(count: Size, max_parts: Size) -> PartLog {
  u32((count - 1) / max_parts).bit_width()
}

pub fn Roster.loose(take parts: List<Part>, part_log: PartLog, count: Size) -> Roster {
  proved require are_parts(parts, part_log, count)
  claim result.count == count and not result.is_packed()
  claim every at, members in result.entries() { members == entry_in(parts, part_log, at) }

  proof parts_add_up(parts, part_log, count)
  Roster { count, size: parts.sum(part => part.members.size), form: :loose(parts, part_log) }
}

pub fn Roster.empty() -> Roster {
  claim result.is_packed() and result.count == 0

  Roster { count: 0, size: 0, form: :packed(Part { starts: [0], members: [] }) }
}

pub inline fn Roster.members(self, entry: Size) -> [Member] {
  claim @entries().get(entry) == result

  match @form {
    :loose(parts, part_log) => {
      proof parts_add_up(parts, part_log, @count)
      parts[entry >> part_log].members_of(entry & ((1 << part_log) - 1))
    }
    :packed(whole) => whole.members_of(entry)
  }
}

pub fn Roster.pack(edit self) {
  claim @is_packed() and @entries() == (old self).entries()

  if @is_packed() { return }
  loose = replace(edit self, Roster.empty())
  @append(loose)
}

pub fn Roster.append(edit self, later: Roster) {
  proved require @is_packed(), not later.is_packed()
  claim @is_packed() and @entries() == (old self).entries() + later.entries()

  :packed(whole) = edit @form else never
  :loose(parts, _) = later.form else never
  whole.starts.reserve_exact(later.count)
  whole.members.reserve_exact(later.size)
  for at, part in parts {
    invariant whole.is_whole() and whole.entries() == (old self).entries() + entries_of(parts[..at])

    whole.append(part)
  }

  @count += later.count
  @size += later.size
}

inline fn Part.members_of(self, entry: Size) -> [Member] {
  @members[@starts[entry]..@starts[entry + 1]]
}

fn Part.append(edit self, later: Part) {
  proved require @is_whole(), later.is_whole()
  claim @is_whole() and @entries() == (old self).entries() + later.entries()

  offset = @members.size
  @starts.extend(later.starts[1..].map(start => u32(offset + start)))
  @members.extend(later.members)
}
