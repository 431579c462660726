// What the command accepts and refuses, and how it ends.
import server/scenarios { start_command }
import ./main { expect_output, expect_refusal, with_command }

test "bad arguments are refused before anything is printed" with scenarios {
  (arguments, message) = each(
    ("'(1 2'", "in '(1 2': expected numbers, and then )"),
    ("'(1 2)' -m lots", "--memory has to be a size, such as 500M or 8G"),
    ("'(1 2)' -m 15", "--memory is too small for even one element"),
  )
  expect_refusal(arguments, message)
}

test "a name can't hide a space, which would make one move read as two" with scenarios {
  argument = "a\u{a0}b=(1 2 3)"
  expect_refusal(
    "-t '(1 2 3)' 'a=(1 2)' 'b=(2 3)' '{argument}'",
    "in '{argument}': a name is a letter, and then letters, digits or _",
  )
}

test "two moves can't have the same name" with scenarios {
  expect_refusal("-- 'r=(1 2 3)' 'r=(1 2)'", "in 'r=(1 2)': that name is already used")
}

test "a bad target is refused before the search" with scenarios {
  expect_refusal(
    "'(1 2)' -t '(1 1)'",
    "in '(1 1)': 1 appears twice, but cycles have to be disjoint",
  )
}

test "a bad word in a target is refused before any of the report" with scenarios {
  (target, problem) = each(
    ("r rs", "expected a move's name, but found 'rs'"),
    ("s r^", "the power in 'r^' has to be an optional minus sign and 1 to 18 digits"),
    ("r (1 2)", "expected a move's name, but found '(1'"),
  )
  expect_refusal("-t 'r s' -t '{target}' 'r=(1 2 3 4)' 's=(2 4)'", "in '{target}': {problem}")
}

test "points can be from 0 to 2^63 - 1, and names go on past z" with scenarios {
  expected = """
    Moves, applied from left to right:
      c = (0 9223372036854775807)
      a = ()
      b = ()
      d = ()
      e = ()
      f = ()
      g = ()
      h = ()
      i = ()
      j = ()
      k = ()
      l = ()
      m = ()
      n = ()
      o = ()
      p = ()
      q = ()
      r = ()
      s = ()
      t = ()
      u = ()
      v = ()
      w = ()
      x = ()
      y = ()
      z = (0 5)
      g27 = (5 7)
      g28 = (0 5 7 9223372036854775807)
      g28^-1 = (0 9223372036854775807 7 5)

    Size: 24
    Farthest element: 4 moves
    Key points: 0 5 7

    Repetitions that undo each element:
      order  elements
          1         1
          2         9
          3         8
          4         6

    Shortest recipes:
      g28^2 g27 y = (0 5 9223372036854775807 7): g28^-1 c z (3 moves)
      (0 9223372036854775807 7 5): g28^-1 (1 move)

    """
  expect_output(
    "-i 'c = (0,9223372036854775807)' '()' '()' '()' '()' '()' '()' '()' '()' '()' '()' '()' '()' '()' '()' '()' '()' '()' '()' '()' '()' '()' '()' '()' '()' '(5, 0)(7)' '[1,2,3,4,7,6,5]' '(0 5 7 9223372036854775807)' -t 'g28^2 g27 y' -t '(0 9223372036854775807 7 5)'",
    output => output == expected,
  )
}

test "a reader that goes away ends the tool with 141" with scenarios {
  with_command(() => {
    process = start_command("--list '(1 2)'")
    process.close_output()
    expect process.wait_for_exit(1m) == 141
  })
}
