import ./fixtures { unpack, whole_search }
import ./model { Images }

fn chosen_for(degree: Size, moves: [Images]) -> List<Images> {
  search = whole_search(degree, moves, each(false, true))
  choose(Indexes(search)).map(conjugator => unpack(search.layout, conjugator.row))
}

test "two elements do for all swaps of neighbors" {
  chosen = chosen_for(7, List.filled_by(6, at => model.rotation(7, at, at + 2)))
  expect chosen.size == 2 and model.distances(7, chosen).size == 5040
}

test "a group whose moves all commute needs none" {
  expect chosen_for(12, List.filled_by(6, at => model.rotation(12, 2 * at, 2 * at + 2))).is_empty()
}

test "the moves are kept if there are too many points for a chain" {
  moves = List.filled_by(3, at => model.rotation(5000, at, at + 2))
  expect chosen_for(5000, moves) == moves
}
