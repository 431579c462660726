// These tests run the real main on a simulated machine.
import server/scenarios { CommandResult, run_command, start_command }

fn expect_output(arguments: Str, check: fn(Str) -> Bool) {
  scenarios.run(main, autostart: false, () => {
    outcome = run_command(arguments)
    expect outcome.exit_code == 0 and outcome.stderr == ""
    expect check(outcome.stdout)
  })
}

fn expect_refusal(arguments: Str, message: Str) {
  scenarios.run(main, autostart: false, () => {
    expect run_command(arguments)
      == CommandResult { exit_code: 2, stderr: "permgroup: {message}\n" }
  })
}

test "the symmetries of a square" with scenarios {
  expected = """
    Moves, applied from left to right:
      r = (1 2 3 4)
      a = (2 4)

    Size: 8
    Farthest element: 3 moves
    Key points: 1 2

    Repetitions that undo each element:
      order  elements
          1         1
          2         5
          4         2

    """

  // Without the --, run_command would take a leading NAME= as an environment variable.
  expect_output("-- 'r=(1 2 3 4)' '[1 4 3 2]'", output => output == expected)
}

test "the group that moves nothing" with scenarios {
  expect_output(
    "'()'",
    output => output.contains("Size: 1\nFarthest element: 0 moves\nKey points: none\n"),
  )
}

test "a group that just fits has an exact size" with scenarios {
  expect_output("-m 384 '(1 2)' '(1 2 3 4)'", output => output.contains("Size: 24\n"))
}

test "with one byte less, every figure is labeled as partial" with scenarios {
  expect_output("-m 383 '(1 2)' '(1 2 3 4)'", output => {
    output.contains("Size (lower bound): at least 23, since the memory limit was reached\n")
      and output.contains("Farthest element: at least 6 moves\n")
      and output.contains("each element, among those found:\n")
  })
}

test "bad arguments are refused before anything is printed" with scenarios {
  (arguments, message) = each(
    ("'(1 2'", "in '(1 2': expected numbers, and then )"),
    ("'(1 2)' -m lots", "--memory has to be a size, such as 500M or 8G"),
    ("'(1 2)' -m 15", "--memory is too small for even one element"),
  )
  expect_refusal(arguments, message)
}

test "recipes read from left to right" with scenarios {
  expected = """
    Shortest recipes:
      (1 3 2): a b (2 moves)
      (1 2 3): b a (2 moves)
      (1 2): a (1 move)
      (): do nothing (0 moves)

    """
  expect_output(
    "'(1 2)' '(2 3)' -t '(1 3 2)' -t '[2 3 1]' -t '(2 1)(9)' -t '()'",
    output => output.ends_with(expected),
  )
}

test "undoing a move counts as one only with --inverses" with scenarios {
  (flag, recipe) = each(("", "a^5 (5 moves)"), ("--inverses", "a^-2 (2 moves)"))
  expect_output(
    "{flag} '(1 2 3 4 5 6 7)' -t '[6 7 1 2 3 4 5]'",
    output => output.ends_with(": {recipe}\n"),
  )
}

test "a complete search says which targets are unreachable" with scenarios {
  expect_output(
    "'(1 2 3)' -t '(1 2)' -t '(1 9)'",
    output => output.ends_with("  (1 2): unreachable\n  (1 9): unreachable\n"),
  )
}

test "after the memory limit, a target is either found or unknown" with scenarios {
  expect_output("-m 32 '(1 2 3)' -t '(1 2)' -t '(1 9)' -t '(1 3 2)' -t '(1 2 3)'", output => {
    not output.contains("unreachable")
      and output.count(": unknown") == 3
      and output.ends_with("(1 2 3): a (1 move)\n")
  })
}

test "a bad target is refused before the search" with scenarios {
  expect_refusal(
    "'(1 2)' -t '(1 1)'",
    "in '(1 1)': 1 appears twice, but cycles have to be disjoint",
  )
}

test "--list writes out each element, nearest first" with scenarios {
  expected = """
    moves  order  element
        0      1  ()
        1      2  (5 10)
        1      2  (10 20)
        2      3  (5 20 10)
        2      3  (5 10 20)
        3      2  (5 20)

    Size: 6
    """
  expect_output("--list '(5 10)' '(10 20)'", output => output.contains(expected))
}

test "a reader that goes away ends the tool with 141" with scenarios {
  scenarios.run(main, autostart: false, () => {
    process = start_command("--list '(1 2)'")
    process.close_output()
    expect process.wait_for_exit(1m) == 141
  })
}

test "a name can't hide a space, which would make one move read as two" with scenarios {
  argument = "a\u{a0}b=(1 2 3)"
  expect_refusal(
    "-t '(1 2 3)' 'a=(1 2)' 'b=(2 3)' '{argument}'",
    "in '{argument}': a name is a letter, and then letters, digits or _",
  )
}
