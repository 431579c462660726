import random

// Returns some entries, and a listing of them in parts of a drawn size.
fn drawn_listing(edit rng: random.Rng) -> (List<List<Member>>, Listing) {
  entries = List.filled_by(rng.below(20), _ => {
    List.filled_by(rng.below(4), _ => Member(rng.below(blocks.max_members)))
  })

  part_log = rng.below(6)
  parts = entries.chunks(1 << part_log).map(own => Part {
    starts: List.filled_by(own.size + 1, end => u32(own[..end].sum(members => members.size))),
    members: own.flat_map(members => members),
  })

  (entries, Listing.of(parts, part_log, entries.size))
}

fn expect_entries(listing: Listing, entries: [List<Member>]) {
  expect listing.count == entries.size and listing.size == entries.sum(members => members.size)
  for entry, members in entries { expect listing.members(entry) == members }
}

test "a listing keeps its entries as it's packed and added to" (seed: u32) {
  var rng = random.new(seed)
  (first_entries, first) = drawn_listing(edit rng)
  var entries = first_entries, listing = first
  expect_entries(listing, entries)
  for _ in 0..3 {
    listing.pack()
    (more, later) = drawn_listing(edit rng)
    listing.append(later)
    entries.extend(more)
    expect_entries(listing, entries)
    expect listing.parts.size == 1
  }
}
