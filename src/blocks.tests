import random
import ./fixtures { Width, narrow, settled_chain }
import ./model

test "the tables multiply as plain lists do" (width: Width, seed: u32, max_size: u8) {
  var rng = random.new(seed)
  moves = model.small_generators(width.degree, edit rng)
  group = settled_chain(width.degree, moves)
  blocks = Blocks(group, split_for(group, Int(max_size) + 1))
  steps = blocks.steps(moves.map(move => narrow(move)))
  for element, _ in model.distances(width.degree, moves) {
    place = blocks.place(narrow(element)) else panic("it's in the group")
    for which, move in moves {
      expect blocks.element(blocks.follow(place, steps, which))
        == narrow(model.product(element, move))
    }
  }

  for member, inverse in blocks.inverses { expect blocks.times(inverse)[member] == 0 }
}
