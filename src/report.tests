import ./classes { Kind }
import ./fixtures

test "the columns of the classes are as wide as the rows that are shown need" {
  moves = Moves.parse(["(1 2)"])
  search = fixtures.whole_search(2, [[1, 0]], false)
  kinds: List<Kind> = [
    Kind { order: 1, size: 1, count: 1, nearest: [0] },
    Kind { order: 120_120, size: 10_200_960, count: 1, nearest: [1] },
  ]

  narrow = """
      order  elements  nearest member
          1         1  (): do nothing (0 moves)
      and 1 more class

    """
  wide = """
       order    elements  nearest member
           1           1  (): do nothing (0 moves)
      120120  10,200,960  (1 2): a (1 move)

    """
  (max_rows, expected) = each((1, narrow), (2, wide))
  var text = ""
  print_class_table(moves, Indexes(search), Classes { kinds }, max_rows, part => text.add(part))
  expect text == expected
}
