// The size, the farthest element, the key and the orders of groups that fit.
import server/scenarios { run_command }
import ./main { as_cycles, expect_output }

test "the symmetries of a square" with scenarios {
  expected = """
    Moves, applied from left to right:
      r = (1 2 3 4)
      a = (2 4)

    Size: 8
    Farthest element: 3 moves
    Key points: 1 2

    Repetitions that undo each element:
      order  elements
          1         1
          2         5
          4         2

    """

  // Without the --, run_command would take a leading NAME= as an environment variable.
  expect_output("-- 'r=(1 2 3 4)' '[1 4 3 2]'", output => output == expected)
}

test "the group that moves nothing" with scenarios {
  expect_output(
    "'()'",
    output => output.contains("Size: 1\nFarthest element: 0 moves\nKey points: none\n"),
  )
}

test "the symmetries of a 33-gon, from two reflections" with scenarios {
  labels = List.filled_by(33, point => point + 1)
  first = as_cycles(labels, List.filled_by(33, point => 32 - point))
  second = as_cycles(labels, List.filled_by(33, point => (33 - point) % 33))
  expected = """
    Size: 66
    Farthest element: 33 moves
    Key points: 1 2

    Repetitions that undo each element:
      order  elements
          1         1
          2        33
          3         2
         11        10
         33        20

    """
  expect_output("'{first}' '{second}'", output => output.ends_with(expected))
}

test "the pancake flips of 10 points, in 40M" with scenarios {
  expected = """
    Moves, applied from left to right:
      a = (1 2)
      b = (1 3)
      c = (1 4)(2 3)
      d = (1 5)(2 4)
      e = (1 6)(2 5)(3 4)
      f = (1 7)(2 6)(3 5)
      g = (1 8)(2 7)(3 6)(4 5)
      h = (1 9)(2 8)(3 7)(4 6)
      i = (1 10)(2 9)(3 8)(4 7)(5 6)

    Size: 3,628,800
    Farthest element: 11 moves
    Key points: 1 2 3 4 5 6 7 8 9

    Repetitions that undo each element:
      order  elements
          1         1
          2     9,495
          3    31,040
          4   209,160
          5    78,624
          6   584,640
          7    86,400
          8   453,600
          9   403,200
         10   514,080
         12   403,200
         14   259,200
         15   120,960
         20   181,440
         21   172,800
         30   120,960

    Shortest recipes:
      (1 2 4 8 5 10 9 7 3 6): e d f e g f h g i h (10 moves)

    """
  expect_output(
    "-m 40M '[2 1]' '[3 2 1]' '[4 3 2 1]' '[5 4 3 2 1]' '[6 5 4 3 2 1]' '[7 6 5 4 3 2 1]' '[8 7 6 5 4 3 2 1]' '[9 8 7 6 5 4 3 2 1]' '[10 9 8 7 6 5 4 3 2 1]' -t '[2 4 6 8 10 1 3 5 7 9]'",
    output => output == expected,
  )
}
