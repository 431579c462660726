import ./fixtures { narrow }
import ./model

test "blocks are larger than usual if that saves more steps than it adds products" {
  (degree, move_count, size) = each((11, 360, 360), (11, 361, 2520), (9, 1000, 360))
  moves = List.filled_by(degree - 2, at => narrow(model.rotation(degree, at, at + 3)))
  budget = Budget { elements: 1 << 25, senders: 100 }
  group = Chain.of(u16(degree), moves, chain.identity(u16(degree - 2)), budget)
    else panic("all but two points settle the key of an alternating group")
  expect group.size_fixing(choose_split(group, move_count)) == size
}
