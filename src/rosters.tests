import random

// Returns some entries, and a roster of them in parts of a drawn size.
fn drawn_roster(edit rng: random.Rng) -> (List<List<Member>>, Roster) {
  entries = List.filled_by(rng.below(20), _ => {
    List.filled_by(rng.below(4), _ => Member(rng.below(blocks.max_members)))
  })

  part_log = rng.below(6)
  parts = entries.chunks(1 << part_log).map(own => Part {
    starts: List.filled_by(own.size + 1, end => u32(own[..end].sum(members => members.size))),
    members: own.flat_map(members => members),
  })

  (entries, Roster.loose(parts, part_log, entries.size))
}

fn expect_entries(roster: Roster, entries: [List<Member>]) {
  expect roster.count == entries.size and roster.size == entries.sum(members => members.size)
  for entry, members in entries { expect roster.members(entry) == members }
}

test "a roster keeps its entries as it's packed and added to" (seed: u32) {
  var rng = random.new(seed)
  (first_entries, first) = drawn_roster(edit rng)
  var entries = first_entries, roster = first
  expect_entries(roster, entries)
  for _ in 0..3 {
    roster.pack()
    (more, later) = drawn_roster(edit rng)
    roster.append(later)
    entries.extend(more)
    expect_entries(roster, entries)
    expect roster.is_packed()
  }
}
