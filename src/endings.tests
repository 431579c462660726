import random
import ./fixtures { Width, pack }
import ./model
import ./plain { PlainSearch }

test "no move that makes a new element is skipped" (width: Width, seed: u32) {
  var rng = random.new(seed), reached: List<Ending> = [empty]
  moves = model.small_generators(width.degree, edit rng)
  endings = Endings(Layout(width.degree), moves.map(move => pack(move)))
  search = PlainSearch(width.degree, moves, 120)
  for parent, element in search.elements {
    for move, images in moves {
      if search.find(model.product(element, images)) != reached.size { continue }
      expect (endings.fresh_moves(reached[parent])[0] >> move) & 1 == 1
      reached.push(endings.after(reached[parent], move))
    }
  }

  expect reached.size == search.elements.size
}

test "separate swaps are only tried in rising order" {
  endings =
    Endings(Layout(36), List.filled_by(18, at => pack(model.rotation(36, 2 * at, 2 * at + 2))))
  expect endings.fresh_moves(empty) == [0xffff, 0b11]
  expect endings.fresh_moves(endings.after(empty, 3)) == [0xfff0, 0b11]
  expect endings.fresh_moves(endings.after(endings.after(empty, 15), 16)) == [0, 0b10]
}
