// Numbers count from `first`, and two are the same if their hashes are.
type ByHash { first: Size, hashes: [u64] }

ByHash is Judge {
  spec fn likeness(self, number: Int, earlier: Int) -> Likeness {
    if @hashes.get(number - @first) == @hashes.get(earlier - @first) { :same } else { :different }
  }

  fn compare(self, number: Size, earlier: Size) -> Likeness {
    if @hashes[number - @first] == @hashes[earlier - @first] { :same } else { :different }
  }
}

type Wanted { first: Size, hashes: [u64], hash: u64 }

Wanted is Query {
  spec fn is_named_by(self, number: Int) -> Bool { @hashes.get(number - @first) == @hash }
  fn matches(self, number: Size) -> Bool { @hashes[number - @first] == @hash }
}

type Lookalikes {}

Lookalikes is Judge {
  spec fn likeness(self, _number: Int, _earlier: Int) -> Likeness { :same_key_only }
  fn compare(self, _number: Size, _earlier: Size) -> Likeness { :same_key_only }
}

fn check_entering(room: Room, first: Size, hashes: [u64]) {
  var slots = Slots(room, 0, first + hashes.size), arrivals = Arrivals()
  var expected = Map<u64, Int>(), repeats = List<Size>()
  arrivals.restart(slots, first)
  for offset, hash in hashes {
    arrivals.add(offset, hash)
    if expected.has(hash) { repeats.push(first + offset) } else { expected[hash] = first + offset }
  }

  for _ in 0..2 {
    outcomes = slots.enter([arrivals], ByHash { first, hashes })
    expect outcomes.flat_map(outcome => outcome.repeats).sorted() == repeats
    expect slots.buckets.sum(bucket => slots.shape.used(bucket)) == expected.size
    for hash, number in expected {
      expect slots.find(hash, Wanted { first, hashes, hash }) == number
    }

    slots.clear()
  }
}

test "a full table leads from each hash to its first number" (hashes: List<u64>) {
  check_entering(max(hashes.size, 1), each(0, (1 << 32) - 2, 1 << 47), hashes + hashes)
}

test "probes that run past a bucket, or around the end of a shard" {
  last_of_shard = each(u64.max_value() / 4, u64.max_value())
  room = 4 * min_shard_buckets * bucket_load
  check_entering(room, 0, List.filled_by(50, at => (last_of_shard - 24) +% u64(at)))
}

test "a full table of several shards" {
  count = 3 * min_shard_buckets * bucket_load + 5
  check_entering(count, 0, List.filled_by(count, at => u64(at * at) *% 0x9e37_79b9_7f4a_7c15))
}

test "a shard stops at its first clash" {
  var slots = Slots(10, 0, 10), arrivals = Arrivals()
  arrivals.restart(slots, 5)
  for offset in 0..3 { arrivals.add(offset, 0) }
  [outcome] = slots.enter([arrivals], Lookalikes {}) else panic("there's one shard")
  expect outcome.repeats.is_empty() and outcome.clash == Clash { number: 6, earlier: 5 }
}
