fn leads_to(slots: Slots, hash: u64, index: Size) -> Bool {
  var slot = slots.home(hash), times = 0
  while slots.next_candidate(edit slot, hash) is some(candidate) {
    times += Int(candidate == index)
  }

  times == 1
}

fn check_rebuild(room: Room, hashes: [u64]) {
  var slots = Slots(1)
  slots.rebuild(room, hashes.size, index => hashes[index])
  expect slots.entries.count(entry => entry != vacant) == hashes.size
  for index, hash in hashes { expect leads_to(slots, hash, index) }
}

test "a full table leads from each hash to its index" (hashes: List<u64>) {
  check_rebuild(max(hashes.size, 1), hashes)
}

test "probes that run into the next part, or around the end of the table" {
  last_of_part = each(u64.max_value() / 4, u64.max_value())
  check_rebuild(2 * block_size, List.filled_by(8, at => (last_of_part - 3) +% u64(at)))
}

test "a rebuild of more than one block" {
  count = block_size + 5
  check_rebuild(count, List.filled_by(count, index => u64(index * index) *% 0x9e37_79b9_7f4a_7c15))
}
