// These tests run the real main on a simulated machine.
import random
import server/scenarios { CommandResult, run_command, start_command }
import ./model { Images }
import ./plain { PlainSearch }

fn expect_output(arguments: Str, check: fn(Str) -> Bool) {
  scenarios.run(main, autostart: false, () => {
    outcome = run_command(arguments)
    expect outcome.exit_code == 0 and outcome.stderr == ""
    expect check(outcome.stdout)
  })
}

fn expect_refusal(arguments: Str, message: Str) {
  scenarios.run(main, autostart: false, () => {
    expect run_command(arguments)
      == CommandResult { exit_code: 2, stderr: "permgroup: {message}\n" }
  })
}

test "the symmetries of a square" with scenarios {
  expected = """
    Moves, applied from left to right:
      r = (1 2 3 4)
      a = (2 4)

    Size: 8
    Farthest element: 3 moves
    Key points: 1 2

    Repetitions that undo each element:
      order  elements
          1         1
          2         5
          4         2

    """

  // Without the --, run_command would take a leading NAME= as an environment variable.
  expect_output("-- 'r=(1 2 3 4)' '[1 4 3 2]'", output => output == expected)
}

test "the group that moves nothing" with scenarios {
  expect_output(
    "'()'",
    output => output.contains("Size: 1\nFarthest element: 0 moves\nKey points: none\n"),
  )
}

test "a group that just fits has an exact size" with scenarios {
  expect_output("-m 384 '(1 2)' '(1 2 3 4)'", output => output.contains("Size: 24\n"))
}

test "with one byte less, every figure is labeled as partial" with scenarios {
  expect_output("-m 383 '(1 2)' '(1 2 3 4)'", output => {
    output.contains("Size (lower bound): at least 23, since the memory limit was reached\n")
      and output.contains("Farthest element: at least 6 moves\n")
      and output.contains("each element, among those found:\n")
  })
}

test "bad arguments are refused before anything is printed" with scenarios {
  (arguments, message) = each(
    ("'(1 2'", "in '(1 2': expected numbers, and then )"),
    ("'(1 2)' -m lots", "--memory has to be a size, such as 500M or 8G"),
    ("'(1 2)' -m 15", "--memory is too small for even one element"),
  )
  expect_refusal(arguments, message)
}

test "recipes read from left to right" with scenarios {
  expected = """
    Shortest recipes:
      (1 3 2): a b (2 moves)
      (1 2 3): b a (2 moves)
      (1 2): a (1 move)
      (): do nothing (0 moves)

    """
  expect_output(
    "'(1 2)' '(2 3)' -t '(1 3 2)' -t '[2 3 1]' -t '(2 1)(9)' -t '()'",
    output => output.ends_with(expected),
  )
}

test "undoing a move counts as one only with --inverses" with scenarios {
  (flag, recipe) = each(("", "a^5 (5 moves)"), ("--inverses", "a^-2 (2 moves)"))
  expect_output(
    "{flag} '(1 2 3 4 5 6 7)' -t '[6 7 1 2 3 4 5]'",
    output => output.ends_with(": {recipe}\n"),
  )
}

test "a complete search says which targets are unreachable" with scenarios {
  expect_output(
    "'(1 2 3)' -t '(1 2)' -t '(1 9)'",
    output => output.ends_with("  (1 2): unreachable\n  (1 9): unreachable\n"),
  )
}

test "after the memory limit, a target is either found or unknown" with scenarios {
  expect_output("-m 32 '(1 2 3)' -t '(1 2)' -t '(1 9)' -t '(1 3 2)' -t '(1 2 3)'", output => {
    not output.contains("unreachable")
      and output.count(": unknown") == 3
      and output.ends_with("(1 2 3): a (1 move)\n")
  })
}

test "a bad target is refused before the search" with scenarios {
  expect_refusal(
    "'(1 2)' -t '(1 1)'",
    "in '(1 1)': 1 appears twice, but cycles have to be disjoint",
  )
}

test "--list writes out each element, nearest first" with scenarios {
  expected = """
    moves  order  element
        0      1  ()
        1      2  (5 10)
        1      2  (10 20)
        2      3  (5 20 10)
        2      3  (5 10 20)
        3      2  (5 20)

    Size: 6
    """
  expect_output("--list '(5 10)' '(10 20)'", output => output.contains(expected))
}

test "a listing that reaches the limit" with scenarios {
  expected = """
    Moves, applied from left to right:
      a = (1 2)
      b = (1 2 3 4)

    moves  order  element
        0      1  ()
        1      2  (1 2)
        1      4  (1 2 3 4)
        2      3  (1 3 4)
        2      3  (2 3 4)
        2      2  (1 3)(2 4)

    Size (lower bound): at least 6, since the memory limit was reached
    Farthest element: at least 2 moves
    Key points: 1 2

    Repetitions that undo each element, among those found:
      order  elements
          1         1
          2         2
          3         2
          4         1

    Shortest recipes:
      (2 3 4): b a (2 moves)
      (1 3): unknown, since the memory limit was reached before it was found
      (4 5): unknown, since the memory limit was reached before it was found

    """
  expect_output(
    "-l -m 100 '(1 2)' '(1 2 3 4)' -t '(2 3 4)' -t '(1 3)' -t '(4 5)'",
    output => output == expected,
  )
}

test "only a listing pays the full price" with scenarios {
  // These move 40 points, so an element's full price is 48 bytes.
  swaps = List.filled_by(20, at => "'({2 * at + 1} {2 * at + 2})'").join(" ")
  expect_output("-l -m 4800 {swaps}", output => output.contains("at least 100,"))
  expect_output("-m 4800 {swaps}", output => output.contains("at least 211,"))
}

test "a reader that goes away ends the tool with 141" with scenarios {
  scenarios.run(main, autostart: false, () => {
    process = start_command("--list '(1 2)'")
    process.close_output()
    expect process.wait_for_exit(1m) == 141
  })
}

test "a name can't hide a space, which would make one move read as two" with scenarios {
  argument = "a\u{a0}b=(1 2 3)"
  expect_refusal(
    "-t '(1 2 3)' 'a=(1 2)' 'b=(2 3)' '{argument}'",
    "in '{argument}': a name is a letter, and then letters, digits or _",
  )
}

// Point p is called labels[p].
fn as_cycles(labels: [Int], images: [Int]) -> Text {
  var text = "", seen = Set<Int>()
  for start, image in images {
    if image == start or seen.has(start) { continue }
    var cycle = List<Text>(), point = start
    while not seen.has(point) {
      seen.add(point)
      cycle.push("{labels[point]}")
      point = images[point]
    }

    text.add("({cycle.join(" ")})")
  }

  if text.is_empty() { "()" } else { text }
}

test "the symmetries of a 33-gon, from two reflections" with scenarios {
  labels = List.filled_by(33, point => point + 1)
  first = as_cycles(labels, List.filled_by(33, point => 32 - point))
  second = as_cycles(labels, List.filled_by(33, point => (33 - point) % 33))
  expected = """
    Size: 66
    Farthest element: 33 moves
    Key points: 1 2

    Repetitions that undo each element:
      order  elements
          1         1
          2        33
          3         2
         11        10
         33        20

    """
  expect_output("'{first}' '{second}'", output => output.ends_with(expected))
}

test "a move with a cycle of each prime length up to 101" with scenarios {
  var move = "", first = 1
  for length in 2..=101 {
    if model.identity(length)[2..].any(factor => length % factor == 0) { continue }
    move.add("({List.filled_by(length, at => "{first + at}").join(" ")})")
    first += length
  }

  expected = """
    moves  order  element
        0      1  ()
        1  232862364358497360900063316880507363070  {move}

    Size (lower bound): at least 2, since the memory limit was reached
    Farthest element: at least 1 move
    Key points: 1

    Repetitions that undo each element, among those found:
                                        order  elements
                                            1         1
      232862364358497360900063316880507363070         1

    """
  expect_output("-l -m 6K '{move}'", output => output.ends_with(expected))
}

// Returns what a recipe such as "m0 m1^-2" makes, and how many moves it has.
fn follow_recipe(degree: Size, given: [Images], recipe: Str) -> (Images, Int) {
  var made = model.identity(degree), length = 0
  for word in recipe.replace("do nothing", "").words() {
    (name, exponent) = word.cut('^')
    move = given[name[1..].to_int() else panic("a name is m and a number")]
    power = (exponent else "1").to_int() else panic("a power is a number")
    step = if power < 0 { model.inverse(move) } else { move }
    for _ in 0..power.abs() { made = model.product(made, step) }
    length += power.abs()
  }

  (made, length)
}

test "the listing, key and recipes are in the user's own points and moves" (
  seed: u32,
  inverses: Bool,
) with scenarios {
  var rng = random.new(seed)
  var labels: List<Int> = [rng.below(3)]
  degree = 7
  while labels.size < degree {
    labels.push(labels[labels.size - 1] + 1 + rng.below([1, 20, 1 << 60][rng.below(3)]))
  }

  var given = model.small_generators(degree, edit rng)
  given.insert(rng.below(given.size + 1), model.identity(degree))
  moves = if inverses { given + given.map(move => model.inverse(move)) } else { given }
  capacity = rng.below(150) + 1
  expected = PlainSearch(degree, moves, capacity)

  // No move touches two of the points, so most of the shuffled targets have no row.
  var targets = List.filled_by(3, _ => model.shuffled(degree, edit rng))
  for _ in 0..5 {
    targets.push(expected.elements[rng.below(expected.elements.size)])
  }

  var arguments = "--list --memory {16 * capacity}"
  if inverses { arguments.add(" --inverses") }
  for at, move in given { arguments.add(" 'm{at}={as_cycles(labels, move)}'") }
  for target in targets { arguments.add(" -t '{as_cycles(labels, target)}'") }

  scenarios.run(main, autostart: false, () => {
    outcome = run_command(arguments)
    expect outcome.exit_code == 0
    [_, listing, summary, _, answers] = outcome.stdout.split_text("\n\n").map(part => part.lines())
      else panic("a report has five parts")

    expect listing.size == expected.elements.size + 1
    for at, element in expected.elements {
      order = model.repetitions_to_undo(element)
      expect listing[at + 1].words().list().join(" ")
        == "{expected.depths[at]} {order} {as_cycles(labels, element)}"
    }

    key = expected.key_points.map(point => "{labels[point]}").join(" ")
    expect summary[2] == "Key points: {if key.is_empty() { "none" } else { key }}"

    expect answers.size == targets.size + 1
    for at, target in targets {
      answer = answers[at + 1].strip_prefix("  {as_cycles(labels, target)}: ")
        else panic("each answer names its target")
      if expected.find(target) is some(index) {
        (recipe, count) = answer.cut('(')
        expect follow_recipe(degree, given, recipe) == (target, expected.depths[index])
        expect count == "{expected.depths[index].with_noun("move", "moves")})"
      } else {
        expect answer.starts_with(if expected.is_complete { "unreachable" } else { "unknown" })
      }
    }
  })
}

test "the quaternions' classes come after a listing" with scenarios {
  expected = """
    Moves, applied from left to right:
      i = (1 2 3 4)(5 6 7 8)
      j = (1 5 3 7)(2 8 4 6)

    moves  order  element
        0      1  ()
        1      4  (1 2 3 4)(5 6 7 8)
        1      4  (1 5 3 7)(2 8 4 6)
        2      2  (1 3)(2 4)(5 7)(6 8)
        2      4  (1 8 3 6)(2 7 4 5)
        2      4  (1 6 3 8)(2 5 4 7)
        3      4  (1 4 3 2)(5 8 7 6)
        3      4  (1 7 3 5)(2 6 4 8)

    Size: 8
    Farthest element: 3 moves
    Key points: 1

    Repetitions that undo each element:
      order  elements
          1         1
          2         1
          4         6

    Conjugacy classes: 5
    Center: 2 elements
    Class equation: 8 = 2*1 + 3*2
      order  elements  nearest member
          1         1  (): do nothing (0 moves)
          2         1  (1 3)(2 4)(5 7)(6 8): i^2 (2 moves)
          4         2  (1 2 3 4)(5 6 7 8): i (1 move)
          4         2  (1 5 3 7)(2 8 4 6): j (1 move)
          4         2  (1 8 3 6)(2 7 4 5): i j (2 moves)

    """
  expect_output("-c -l 'i=(1 2 3 4)(5 6 7 8)' 'j=(1 5 3 7)(2 8 4 6)'", output => output == expected)
}

test "a listing that reaches the limit has unknown classes" with scenarios {
  expected = """
    Moves, applied from left to right:
      a = (1 2)
      b = (1 2 3 4)

    moves  order  element
        0      1  ()
        1      2  (1 2)
        1      4  (1 2 3 4)
        2      3  (1 3 4)
        2      3  (2 3 4)
        2      2  (1 3)(2 4)

    Size (lower bound): at least 6, since the memory limit was reached
    Farthest element: at least 2 moves
    Key points: 1 2

    Repetitions that undo each element, among those found:
      order  elements
          1         1
          2         2
          3         2
          4         1

    Conjugacy classes: unknown, since the memory limit was reached

    Shortest recipes:
      (2 3 4): b a (2 moves)
      (1 3): unknown, since the memory limit was reached before it was found

    """
  expect_output(
    "-c -l -m 100 '(1 2)' '(1 2 3 4)' -t '(2 3 4)' -t '(1 3)'",
    output => output == expected,
  )
}

test "so does a search that reaches it" with scenarios {
  expected = """
    Moves, applied from left to right:
      a = (1 2)
      b = (1 2 3 4 5 6 7 8 9 10 11 12 13 14 15 16)

    Size (lower bound): at least 65,536, since the memory limit was reached
    Farthest element: at least 21 moves
    Key points: 1 2 15 14 12 13 10 9 11 7 6 4 5 8 3

    Repetitions that undo each element, among those found:
      order  elements
          1         1
          2     1,783
          3       134
          4       954
          5        26
          6     3,280
          8     3,401
         10     5,137
         11     4,004
         12     6,798
         13     1,298
         14     1,269
         15       417
         16    17,669
         20        50
         21       274
         24       152
         26        97
         30     6,234
         36       432
         39     1,922
         42       588
         55     3,446
         56        72
         60       152
         63     4,266
         66       124
         70        54
         90       148
        120       570
        140       784

    Conjugacy classes: unknown, since the memory limit was reached

    Shortest recipes:
      (2 3): b^15 a b (17 moves)
      (1 9): unknown, since the memory limit was reached before it was found

    """
  expect_output(
    "-c -m 1M '(1 2)' '(1 2 3 4 5 6 7 8 9 10 11 12 13 14 15 16)' -t '(2 3)' -t '(1 9)'",
    output => output == expected,
  )
}

test "a group that just fits has no room for its classes" with scenarios {
  expect_output("-c -m 384 '(1 2)' '(1 2 3 4)' -t '(1 2)'", output => {
    output.contains("Size: 24\n")
      and output.ends_with("\n\n{report.unknown_classes}\nShortest recipes:\n  (1 2): a (1 move)\n")
  })
}

// Each element of a cyclic group is alone in its class.
test "only a listing shows more than 200 classes" with scenarios {
  (flag, size, rows, last_words) = each(
    ("", 200, 200, "a^199 (199 moves)"),
    ("", 201, 200, "  and 1 more class"),
    ("", 1260, 200, "  and 1,060 more classes"),
    ("--list", 201, 201, "a^200 (200 moves)"),
  )
  cycle = as_cycles(model.identity(size), model.rotation(size, 0, size))
  count = size.with_commas()
  expect_output("-c {flag} '{cycle}'", output => {
    output.contains("classes: {count}\nCenter: {count} elements\n")
      and output.contains("Class equation: {count} = {count}*1\n")
      and output.lines().count(line => line.contains("): ")) == rows
      and output.ends_with("{last_words}\n")
  })
}
