import random
import ./fixtures { Width, narrow }
import ./model

const plenty = Budget { elements: 1000, senders: 1000 }

test "there's a chain exactly when no two elements share a key" (seed: u32) {
  var rng = random.new(seed)
  moves = model.small_generators(6, edit rng)
  key_points = copy model.shuffled(6, edit rng)[..rng.below(7)]
  elements = model.distances(6, moves).keys()
  keys = Set.of(elements.map(element => key_points.map(point => element[point])))
  chain = Chain.of(6, moves.map(move => narrow(move)), narrow(key_points), plenty)
  expect (chain is not none) == (keys.size == elements.size)
}

test "the ranks number the group, and nothing else" (width: Width, seed: u32) {
  var rng = random.new(seed)
  moves = model.small_generators(width.degree, edit rng)
  group = model.distances(width.degree, moves)
  chain = fixtures.settled_chain(width.degree, moves)
  expect chain.size_fixing(0) == group.size
  expect group.filter_map((element, _) => chain.rank(narrow(element))).sorted()
    == List.filled_by(group.size, rank => Size(rank))

  other = model.shuffled(width.degree, edit rng)
  expect (chain.rank(narrow(other)) is not none) == group.has(other)
}

test "an outsider with an element's key has no rank" {
  chain = fixtures.settled_chain(3, [model.rotation(3, 0, 3)])
  expect chain.rank([1, 2, 0]) == 1 and chain.rank([1, 0, 2]) is none
}

test "a chain stays within its budget" {
  moves = [model.rotation(4, 0, 2), model.rotation(4, 0, 4)].map(move => narrow(move))
  expect Chain.of(4, moves, [0, 1, 2], Budget { elements: 24, senders: 9 }) is not none
  (elements, senders) = each((23, 9), (24, 8))
  expect Chain.of(4, moves, [0, 1, 2], Budget { elements, senders }) is none
}

test "a chain is only given up early if it would have had too many senders" (seed: u32) {
  var rng = random.new(seed)
  moves = List.filled_by(rng.below(3) + 1, _ => narrow(model.shuffled(6, edit rng)))
  whole = Chain.of(6, moves, [0, 1, 2, 3, 4], plenty) else panic("five points settle the key")
  budget = Budget { ..plenty, senders: whole.sender_count() }
  expect Chain.of(6, moves, [0, 1, 2, 3, 4], budget) == whole
  for link in whole.links { expect link.orbit_size(identity(6)) == link.senders.size }
}
