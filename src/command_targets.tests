// The shortest recipes for targets that are written out.
import server/scenarios
import ./main { expect_output }

test "recipes read from left to right" with scenarios {
  expected = """
    Shortest recipes:
      (1 3 2): a b (2 moves)
      (1 2 3): b a (2 moves)
      (1 2): a (1 move)
      (): do nothing (0 moves)

    """
  expect_output(
    "'(1 2)' '(2 3)' -t '(1 3 2)' -t '[2 3 1]' -t '(2 1)(9)' -t '()'",
    output => output.ends_with(expected),
  )
}

test "undoing a move counts as one only with --inverses" with scenarios {
  (flag, recipe) = each(("", "a^5 (5 moves)"), ("--inverses", "a^-2 (2 moves)"))
  expect_output(
    "{flag} '(1 2 3 4 5 6 7)' -t '[6 7 1 2 3 4 5]'",
    output => output.ends_with(": {recipe}\n"),
  )
}

test "a complete search says which targets are unreachable" with scenarios {
  expect_output(
    "'(1 2 3)' -t '(1 2)' -t '(1 9)'",
    output => output.ends_with("  (1 2): unreachable\n  (1 9): unreachable\n"),
  )
}
