// These tests run the real main on a simulated machine.
import random
import server/scenarios { CommandResult, run_command, start_command }
import ./model { Images }
import ./plain { PlainSearch }

fn expect_output(arguments: Str, check: fn(Str) -> Bool) {
  scenarios.run(main, autostart: false, () => {
    outcome = run_command(arguments)
    expect outcome.exit_code == 0 and outcome.stderr == ""
    expect check(outcome.stdout)
  })
}

fn expect_refusal(arguments: Str, message: Str) {
  scenarios.run(main, autostart: false, () => {
    expect run_command(arguments)
      == CommandResult { exit_code: 2, stderr: "permgroup: {message}\n" }
  })
}

test "the symmetries of a square" with scenarios {
  expected = """
    Moves, applied from left to right:
      r = (1 2 3 4)
      a = (2 4)

    Size: 8
    Farthest element: 3 moves
    Key points: 1 2

    Repetitions that undo each element:
      order  elements
          1         1
          2         5
          4         2

    """

  // Without the --, run_command would take a leading NAME= as an environment variable.
  expect_output("-- 'r=(1 2 3 4)' '[1 4 3 2]'", output => output == expected)
}

test "the group that moves nothing" with scenarios {
  expect_output(
    "'()'",
    output => output.contains("Size: 1\nFarthest element: 0 moves\nKey points: none\n"),
  )
}

test "a group that just fits has an exact size" with scenarios {
  expect_output("-m 384 '(1 2)' '(1 2 3 4)'", output => output.contains("Size: 24\n"))
}

test "with one byte less, every figure is labeled as partial" with scenarios {
  expect_output("-m 383 '(1 2)' '(1 2 3 4)'", output => {
    output.contains("Size (lower bound): at least 23, since the memory limit was reached\n")
      and output.contains("Farthest element: at least 6 moves\n")
      and output.contains("each element, among those found:\n")
  })
}

test "bad arguments are refused before anything is printed" with scenarios {
  (arguments, message) = each(
    ("'(1 2'", "in '(1 2': expected numbers, and then )"),
    ("'(1 2)' -m lots", "--memory has to be a size, such as 500M or 8G"),
    ("'(1 2)' -m 15", "--memory is too small for even one element"),
  )
  expect_refusal(arguments, message)
}

test "recipes read from left to right" with scenarios {
  expected = """
    Shortest recipes:
      (1 3 2): a b (2 moves)
      (1 2 3): b a (2 moves)
      (1 2): a (1 move)
      (): do nothing (0 moves)

    """
  expect_output(
    "'(1 2)' '(2 3)' -t '(1 3 2)' -t '[2 3 1]' -t '(2 1)(9)' -t '()'",
    output => output.ends_with(expected),
  )
}

test "undoing a move counts as one only with --inverses" with scenarios {
  (flag, recipe) = each(("", "a^5 (5 moves)"), ("--inverses", "a^-2 (2 moves)"))
  expect_output(
    "{flag} '(1 2 3 4 5 6 7)' -t '[6 7 1 2 3 4 5]'",
    output => output.ends_with(": {recipe}\n"),
  )
}

test "a complete search says which targets are unreachable" with scenarios {
  expect_output(
    "'(1 2 3)' -t '(1 2)' -t '(1 9)'",
    output => output.ends_with("  (1 2): unreachable\n  (1 9): unreachable\n"),
  )
}

test "after the memory limit, a target is either found or unknown" with scenarios {
  expect_output("-m 32 '(1 2 3)' -t '(1 2)' -t '(1 9)' -t '(1 3 2)' -t '(1 2 3)'", output => {
    not output.contains("unreachable")
      and output.count(": unknown") == 3
      and output.ends_with("(1 2 3): a (1 move)\n")
  })
}

test "a bad target is refused before the search" with scenarios {
  expect_refusal(
    "'(1 2)' -t '(1 1)'",
    "in '(1 1)': 1 appears twice, but cycles have to be disjoint",
  )
}

test "--list writes out each element, nearest first" with scenarios {
  expected = """
    moves  order  element
        0      1  ()
        1      2  (5 10)
        1      2  (10 20)
        2      3  (5 20 10)
        2      3  (5 10 20)
        3      2  (5 20)

    Size: 6
    """
  expect_output("--list '(5 10)' '(10 20)'", output => output.contains(expected))
}

test "a listing that reaches the limit" with scenarios {
  expected = """
    Moves, applied from left to right:
      a = (1 2)
      b = (1 2 3 4)

    moves  order  element
        0      1  ()
        1      2  (1 2)
        1      4  (1 2 3 4)
        2      3  (1 3 4)
        2      3  (2 3 4)
        2      2  (1 3)(2 4)

    Size (lower bound): at least 6, since the memory limit was reached
    Farthest element: at least 2 moves
    Key points: 1 2

    Repetitions that undo each element, among those found:
      order  elements
          1         1
          2         2
          3         2
          4         1

    Shortest recipes:
      (2 3 4): b a (2 moves)
      (1 3): unknown, since the memory limit was reached before it was found
      (4 5): unknown, since the memory limit was reached before it was found

    """
  expect_output(
    "-l -m 100 '(1 2)' '(1 2 3 4)' -t '(2 3 4)' -t '(1 3)' -t '(4 5)'",
    output => output == expected,
  )
}

test "only a listing pays the full price" with scenarios {
  // These move 40 points, so an element's full price is 48 bytes.
  swaps = List.filled_by(20, at => "'({2 * at + 1} {2 * at + 2})'").join(" ")
  expect_output("-l -m 4800 {swaps}", output => output.contains("at least 100,"))
  expect_output("-m 4800 {swaps}", output => output.contains("at least 211,"))
}

test "a reader that goes away ends the tool with 141" with scenarios {
  scenarios.run(main, autostart: false, () => {
    process = start_command("--list '(1 2)'")
    process.close_output()
    expect process.wait_for_exit(1m) == 141
  })
}

test "a name can't hide a space, which would make one move read as two" with scenarios {
  argument = "a\u{a0}b=(1 2 3)"
  expect_refusal(
    "-t '(1 2 3)' 'a=(1 2)' 'b=(2 3)' '{argument}'",
    "in '{argument}': a name is a letter, and then letters, digits or _",
  )
}

// Point p is called labels[p].
fn as_cycles(labels: [Int], images: [Int]) -> Text {
  var text = "", seen = Set<Int>()
  for start, image in images {
    if image == start or seen.has(start) { continue }
    var cycle = List<Text>(), point = start
    while not seen.has(point) {
      seen.add(point)
      cycle.push("{labels[point]}")
      point = images[point]
    }

    text.add("({cycle.join(" ")})")
  }

  if text.is_empty() { "()" } else { text }
}

test "the symmetries of a 33-gon, from two reflections" with scenarios {
  labels = List.filled_by(33, point => point + 1)
  first = as_cycles(labels, List.filled_by(33, point => 32 - point))
  second = as_cycles(labels, List.filled_by(33, point => (33 - point) % 33))
  expected = """
    Size: 66
    Farthest element: 33 moves
    Key points: 1 2

    Repetitions that undo each element:
      order  elements
          1         1
          2        33
          3         2
         11        10
         33        20

    """
  expect_output("'{first}' '{second}'", output => output.ends_with(expected))
}

test "a move with a cycle of each prime length up to 101" with scenarios {
  var move = "", first = 1
  for length in 2..=101 {
    if model.identity(length)[2..].any(factor => length % factor == 0) { continue }
    move.add("({List.filled_by(length, at => "{first + at}").join(" ")})")
    first += length
  }

  expected = """
    moves  order  element
        0      1  ()
        1  232862364358497360900063316880507363070  {move}

    Size (lower bound): at least 2, since the memory limit was reached
    Farthest element: at least 1 move
    Key points: 1

    Repetitions that undo each element, among those found:
                                        order  elements
                                            1         1
      232862364358497360900063316880507363070         1

    """
  expect_output("-l -m 6K '{move}'", output => output.ends_with(expected))
}

// Returns what a recipe such as "m0 m1^-2" makes, and how many moves it has.
fn follow_recipe(degree: Size, given: [Images], recipe: Str) -> (Images, Int) {
  var made = model.identity(degree), length = 0
  for word in recipe.replace("do nothing", "").words() {
    (name, exponent) = word.cut('^')
    move = given[name[1..].to_int() else panic("a name is m and a number")]
    power = (exponent else "1").to_int() else panic("a power is a number")
    step = if power < 0 { model.inverse(move) } else { move }
    for _ in 0..power.abs() { made = model.product(made, step) }
    length += power.abs()
  }

  (made, length)
}

test "the listing, key and recipes are in the user's own points and moves" (
  seed: u32,
  inverses: Bool,
) with scenarios {
  var rng = random.new(seed)
  var labels: List<Int> = [rng.below(3)]
  degree = 7
  while labels.size < degree {
    labels.push(labels[labels.size - 1] + 1 + rng.below([1, 20, 1 << 60][rng.below(3)]))
  }

  var given = model.small_generators(degree, edit rng)
  given.insert(rng.below(given.size + 1), model.identity(degree))
  moves = if inverses { given + given.map(move => model.inverse(move)) } else { given }
  capacity = rng.below(150) + 1
  expected = PlainSearch(degree, moves, capacity)

  // No move touches two of the points, so most of the shuffled targets have no row.
  var targets = List.filled_by(3, _ => model.shuffled(degree, edit rng))
  for _ in 0..5 {
    targets.push(expected.elements[rng.below(expected.elements.size)])
  }

  var arguments = "--list --memory {16 * capacity}"
  if inverses { arguments.add(" --inverses") }
  for at, move in given { arguments.add(" 'm{at}={as_cycles(labels, move)}'") }
  for target in targets { arguments.add(" -t '{as_cycles(labels, target)}'") }

  scenarios.run(main, autostart: false, () => {
    outcome = run_command(arguments)
    expect outcome.exit_code == 0
    [_, listing, summary, _, answers] = outcome.stdout.split_text("\n\n").map(part => part.lines())
      else panic("a report has five parts")

    expect listing.size == expected.elements.size + 1
    for at, element in expected.elements {
      order = model.repetitions_to_undo(element)
      expect listing[at + 1].words().list().join(" ")
        == "{expected.depths[at]} {order} {as_cycles(labels, element)}"
    }

    key = expected.key_points.map(point => "{labels[point]}").join(" ")
    expect summary[2] == "Key points: {if key.is_empty() { "none" } else { key }}"

    expect answers.size == targets.size + 1
    for at, target in targets {
      answer = answers[at + 1].strip_prefix("  {as_cycles(labels, target)}: ")
        else panic("each answer names its target")
      if expected.find(target) is some(index) {
        (recipe, count) = answer.cut('(')
        expect follow_recipe(degree, given, recipe) == (target, expected.depths[index])
        expect count == "{expected.depths[index].with_noun("move", "moves")})"
      } else {
        expect answer.starts_with(if expected.is_complete { "unreachable" } else { "unknown" })
      }
    }
  })
}

test "the quaternions' classes come after a listing" with scenarios {
  expected = """
    Moves, applied from left to right:
      i = (1 2 3 4)(5 6 7 8)
      j = (1 5 3 7)(2 8 4 6)

    moves  order  element
        0      1  ()
        1      4  (1 2 3 4)(5 6 7 8)
        1      4  (1 5 3 7)(2 8 4 6)
        2      2  (1 3)(2 4)(5 7)(6 8)
        2      4  (1 8 3 6)(2 7 4 5)
        2      4  (1 6 3 8)(2 5 4 7)
        3      4  (1 4 3 2)(5 8 7 6)
        3      4  (1 7 3 5)(2 6 4 8)

    Size: 8
    Farthest element: 3 moves
    Key points: 1

    Repetitions that undo each element:
      order  elements
          1         1
          2         1
          4         6

    Conjugacy classes: 5
    Center: 2 elements
    Class equation: 8 = 2*1 + 3*2
      order  elements  nearest member
          1         1  (): do nothing (0 moves)
          2         1  (1 3)(2 4)(5 7)(6 8): i^2 (2 moves)
          4         2  (1 2 3 4)(5 6 7 8): i (1 move)
          4         2  (1 5 3 7)(2 8 4 6): j (1 move)
          4         2  (1 8 3 6)(2 7 4 5): i j (2 moves)

    """
  expect_output("-c -l 'i=(1 2 3 4)(5 6 7 8)' 'j=(1 5 3 7)(2 8 4 6)'", output => output == expected)
}

test "a listing that reaches the limit has unknown classes" with scenarios {
  expected = """
    Moves, applied from left to right:
      a = (1 2)
      b = (1 2 3 4)

    moves  order  element
        0      1  ()
        1      2  (1 2)
        1      4  (1 2 3 4)
        2      3  (1 3 4)
        2      3  (2 3 4)
        2      2  (1 3)(2 4)

    Size (lower bound): at least 6, since the memory limit was reached
    Farthest element: at least 2 moves
    Key points: 1 2

    Repetitions that undo each element, among those found:
      order  elements
          1         1
          2         2
          3         2
          4         1

    Conjugacy classes: unknown, since the memory limit was reached

    Shortest recipes:
      (2 3 4): b a (2 moves)
      (1 3): unknown, since the memory limit was reached before it was found

    """
  expect_output(
    "-c -l -m 100 '(1 2)' '(1 2 3 4)' -t '(2 3 4)' -t '(1 3)'",
    output => output == expected,
  )
}

test "so does a search that reaches it" with scenarios {
  expected = """
    Moves, applied from left to right:
      a = (1 2)
      b = (1 2 3 4 5 6 7 8 9 10 11 12 13 14 15 16)

    Size (lower bound): at least 65,536, since the memory limit was reached
    Farthest element: at least 21 moves
    Key points: 1 2 15 14 12 13 10 9 11 7 6 4 5 8 3

    Repetitions that undo each element, among those found:
      order  elements
          1         1
          2     1,783
          3       134
          4       954
          5        26
          6     3,280
          8     3,401
         10     5,137
         11     4,004
         12     6,798
         13     1,298
         14     1,269
         15       417
         16    17,669
         20        50
         21       274
         24       152
         26        97
         30     6,234
         36       432
         39     1,922
         42       588
         55     3,446
         56        72
         60       152
         63     4,266
         66       124
         70        54
         90       148
        120       570
        140       784

    Conjugacy classes: unknown, since the memory limit was reached

    Shortest recipes:
      (2 3): b^15 a b (17 moves)
      (1 9): unknown, since the memory limit was reached before it was found

    """
  expect_output(
    "-c -m 1M '(1 2)' '(1 2 3 4 5 6 7 8 9 10 11 12 13 14 15 16)' -t '(2 3)' -t '(1 9)'",
    output => output == expected,
  )
}

test "a group that just fits has no room for its classes" with scenarios {
  expect_output("-c -m 384 '(1 2)' '(1 2 3 4)' -t '(1 2)'", output => {
    output.contains("Size: 24\n")
      and output.ends_with("\n\n{report.unknown_classes}\nShortest recipes:\n  (1 2): a (1 move)\n")
  })
}

// Each element of a cyclic group is alone in its class.
test "only a listing shows more than 200 classes" with scenarios {
  (flag, size, rows, last_words) = each(
    ("", 200, 200, "a^199 (199 moves)"),
    ("", 201, 200, "  and 1 more class"),
    ("", 1260, 200, "  and 1,060 more classes"),
    ("--list", 201, 201, "a^200 (200 moves)"),
  )
  cycle = as_cycles(model.identity(size), model.rotation(size, 0, size))
  count = size.with_commas()
  expect_output("-c {flag} '{cycle}'", output => {
    output.contains("classes: {count}\nCenter: {count} elements\n")
      and output.contains("Class equation: {count} = {count}*1\n")
      and output.lines().count(line => line.contains("): ")) == rows
      and output.ends_with("{last_words}\n")
  })
}

test "the square's classes, and those of its targets" with scenarios {
  expected = """
    Moves, applied from left to right:
      r = (1 2 3 4)
      s = (2 4)

    Size: 8
    Farthest element: 3 moves
    Key points: 1 2

    Repetitions that undo each element:
      order  elements
          1         1
          2         5
          4         2

    Conjugacy classes: 5
    Center: 2 elements
    Class equation: 8 = 2*1 + 3*2
      order  elements  nearest member
          1         1  (): do nothing (0 moves)
          2         1  (1 3)(2 4): r^2 (2 moves)
          2         2  (2 4): s (1 move)
          2         2  (1 4)(2 3): r s (2 moves)
          4         2  (1 2 3 4): r (1 move)

    Shortest recipes:
      (1 3): s r^2 (3 moves)
      (2 4): s (1 move)
      (1 2): unreachable

    Classes of the targets:
      (1 3): in a class of 2, as (2 4) conjugated by r (1 move)
      (2 4): in a class of 2, as its nearest member
      (1 2): unreachable

    """
  expect_output(
    "--classes 'r=(1 2 3 4)' 's=(2 4)' -t '(1 3)' -t '(2 4)' -t '(1 2)'",
    output => output == expected,
  )
}

test "the 5-cycles of A5 are in two classes" with scenarios {
  expected = """
    Moves, applied from left to right:
      a = (1 2 3)
      b = (1 2 3 4 5)
      a^-1 = (1 3 2)
      b^-1 = (1 5 4 3 2)

    Size: 60
    Farthest element: 6 moves
    Key points: 1 3 2

    Repetitions that undo each element:
      order  elements
          1         1
          2        15
          3        20
          5        24

    Conjugacy classes: 5
    Center: 1 element
    Class equation: 60 = 1 + 2*12 + 15 + 20
      order  elements  nearest member
          1         1  (): do nothing (0 moves)
          2        15  (1 4)(2 5): a b^2 (3 moves)
          3        20  (1 2 3): a (1 move)
          5        12  (1 2 3 4 5): b (1 move)
          5        12  (1 3 2 4 5): a b (2 moves)

    Shortest recipes:
      (1 3 5 2 4): b^2 (2 moves)
      (1 5 4 3 2): b^-1 (1 move)
      (2 5)(3 4): a b a b a^-1 (5 moves)
      (5 6 7): unreachable

    Classes of the targets:
      (1 3 5 2 4): in a class of 12, as (1 3 2 4 5) conjugated by a^-1 b a (3 moves)
      (1 5 4 3 2): in a class of 12, as (1 2 3 4 5) conjugated by a b a b a^-1 (5 moves)
      (2 5)(3 4): in a class of 15, as (1 4)(2 5) conjugated by b^-1 a^-1 (2 moves)
      (5 6 7): unreachable

    """
  expect_output(
    "-c -i '(1 2 3)' '(1 2 3 4 5)' -t '(1 3 5 2 4)' -t '(1 5 4 3 2)' -t '(2 5)(3 4)' -t '(5 6 7)'",
    output => output == expected,
  )
}

test "the classes of M22, from the ranked table" with scenarios {
  expected = """
    Moves, applied from left to right:
      a = (1 2 3 4 5 6 7 8 9 10 11)(12 13 14 15 16 17 18 19 20 21 22)
      b = (1 4 5 9 3)(2 8 10 7 6)(12 15 16 20 14)(13 19 21 18 17)
      c = (1 21)(2 10 8 6)(3 13 4 17)(5 19 9 18)(11 22)(12 14 16 20)

    Size: 443,520
    Farthest element: 18 moves
    Key points: 1 2 3 4 5

    Repetitions that undo each element:
      order  elements
          1         1
          2     1,155
          3    12,320
          4    41,580
          5    88,704
          6    36,960
          7   126,720
          8    55,440
         11    80,640

    Conjugacy classes: 12
    Center: 1 element
    Class equation: 443,520 = 1 + 1,155 + 12,320 + 13,860 + 27,720 + 36,960 + 2*40,320 + 55,440 + 2*63,360 + 88,704
      order  elements  nearest member
          1         1  (): do nothing (0 moves)
          2     1,155  (2 8)(3 4)(5 9)(6 10)(12 16)(13 17)(14 20)(18 19): c^2 (2 moves)
          3    12,320  (1 22 15)(2 16 17)(3 5 13)(4 12 19)(8 9 18)(10 14 20): a c a c (4 moves)
          4    13,860  (1 12)(2 16 8 22)(3 11 6 13)(4 18 20 21)(5 7)(9 14 15 10): a^2 c b a c (6 moves)
          4    27,720  (1 21)(2 10 8 6)(3 13 4 17)(5 19 9 18)(11 22)(12 14 16 20): c (1 move)
          5    88,704  (1 4 5 9 3)(2 8 10 7 6)(12 15 16 20 14)(13 19 21 18 17): b (1 move)
          6    36,960  (1 10 22 14 15 20)(2 13 16 3 17 5)(4 19 12)(6 7)(8 18 9)(11 21): a c (2 moves)
          7    63,360  (1 7 2 19 15 14 16)(3 13 20 4 21 11 18)(5 8 17 9 10 22 12): a c b (3 moves)
          7    63,360  (1 10 22 15 16 3 18)(2 21 11 13 20 9 7)(4 19 12 5 6 8 17): a b c^3 (5 moves)
          8    55,440  (1 16 2 5 6 7 9 14)(3 12)(4 13 20 21 15 17 8 18)(10 11 22 19): a^2 c a c (5 moves)
         11    40,320  (1 2 3 4 5 6 7 8 9 10 11)(12 13 14 15 16 17 18 19 20 21 22): a (1 move)
         11    40,320  (1 3 5 7 9 11 2 4 6 8 10)(12 14 16 18 20 22 13 15 17 19 21): a^2 (2 moves)

    Shortest recipes:
      (1 18 11 19 20 15 4 6)(2 22 9 14 3 5 17 16)(7 12 10 13)(8 21): b a c a^2 c a c b a b c a c (14 moves)
      (1 20 12 21 9 22 14 3)(2 11)(4 19 5 18 8 6 17 7)(10 13 15 16): a b^2 a c b a c a c^3 a c (14 moves)

    Classes of the targets:
      (1 18 11 19 20 15 4 6)(2 22 9 14 3 5 17 16)(7 12 10 13)(8 21): in a class of 55,440, as (1 16 2 5 6 7 9 14)(3 12)(4 13 20 21 15 17 8 18)(10 11 22 19) conjugated by a^2 c b a b c^3 a c (11 moves)
      (1 20 12 21 9 22 14 3)(2 11)(4 19 5 18 8 6 17 7)(10 13 15 16): in a class of 55,440, as (1 16 2 5 6 7 9 14)(3 12)(4 13 20 21 15 17 8 18)(10 11 22 19) conjugated by c^3 a c b a^2 c b c b (12 moves)

    """
  expect_output(
    "-c '(1 2 3 4 5 6 7 8 9 10 11)(12 13 14 15 16 17 18 19 20 21 22)' '(1 4 5 9 3)(2 8 10 7 6)(12 15 16 20 14)(13 19 21 18 17)' '(1 21)(2 10 8 6)(3 13 4 17)(5 19 9 18)(11 22)(12 14 16 20)' -t '(1 18 11 19 20 15 4 6)(2 22 9 14 3 5 17 16)(7 12 10 13)(8 21)' -t '(1 20 12 21 9 22 14 3)(2 11)(4 19 5 18 8 6 17 7)(10 13 15 16)'",
    output => output == expected,
  )
}

test "a target whose class is past the last row" with scenarios {
  expected = """
    Moves, applied from left to right:
      a = (1 2 3 4)
      b = (2 4)
      c = (5 6 7)(8 9)
      d = (10 11 12 13 14 15 16)

    Size: 336
    Farthest element: 14 moves
    Key points: 1 2 5 10 8

    Repetitions that undo each element:
      order  elements
          1         1
          2        11
          3         2
          4         4
          6        22
          7         6
         12         8
         14        66
         21        12
         28        24
         42       132
         84        48

    Conjugacy classes: 210
    Center: 84 elements
    Class equation: 336 = 84*1 + 126*2
      order  elements  nearest member
          1         1  (): do nothing (0 moves)
          2         1  (1 3)(2 4): a^2 (2 moves)
          2         1  (8 9): c^3 (3 moves)
          2         1  (1 3)(2 4)(8 9): c^3 a^2 (5 moves)
          2         2  (2 4): b (1 move)
          2         2  (1 4)(2 3): a b (2 moves)
          2         2  (2 4)(8 9): c^3 b (4 moves)
          2         2  (1 4)(2 3)(8 9): c^3 a b (5 moves)
          3         1  (5 7 6): c^2 (2 moves)
          3         1  (5 6 7): c^4 (4 moves)
          4         2  (1 2 3 4): a (1 move)
          4         2  (1 2 3 4)(8 9): c^3 a (4 moves)
          6         1  (5 6 7)(8 9): c (1 move)
          6         1  (1 3)(2 4)(5 6 7)(8 9): c a^2 (3 moves)
          6         1  (1 3)(2 4)(5 7 6): c^2 a^2 (4 moves)
          6         1  (5 7 6)(8 9): c^5 (5 moves)
          6         1  (1 3)(2 4)(5 6 7): c^4 a^2 (6 moves)
          6         1  (1 3)(2 4)(5 7 6)(8 9): c^5 a^2 (7 moves)
          6         2  (2 4)(5 6 7)(8 9): c b (2 moves)
          6         2  (1 4)(2 3)(5 6 7)(8 9): c a b (3 moves)
          6         2  (2 4)(5 7 6): c^2 b (3 moves)
          6         2  (1 4)(2 3)(5 7 6): c^2 a b (4 moves)
          6         2  (2 4)(5 6 7): c^4 b (5 moves)
          6         2  (1 4)(2 3)(5 6 7): c^4 a b (6 moves)
          6         2  (2 4)(5 7 6)(8 9): c^5 b (6 moves)
          6         2  (1 4)(2 3)(5 7 6)(8 9): c^5 a b (7 moves)
          7         1  (10 11 12 13 14 15 16): d (1 move)
          7         1  (10 12 14 16 11 13 15): d^2 (2 moves)
          7         1  (10 13 16 12 15 11 14): d^3 (3 moves)
          7         1  (10 14 11 15 12 16 13): d^4 (4 moves)
          7         1  (10 15 13 11 16 14 12): d^5 (5 moves)
          7         1  (10 16 15 14 13 12 11): d^6 (6 moves)
         12         2  (1 2 3 4)(5 6 7)(8 9): c a (2 moves)
         12         2  (1 2 3 4)(5 7 6): c^2 a (3 moves)
         12         2  (1 2 3 4)(5 6 7): c^4 a (5 moves)
         12         2  (1 2 3 4)(5 7 6)(8 9): c^5 a (6 moves)
         14         1  (1 3)(2 4)(10 11 12 13 14 15 16): d a^2 (3 moves)
         14         1  (1 3)(2 4)(10 12 14 16 11 13 15): d^2 a^2 (4 moves)
         14         1  (8 9)(10 11 12 13 14 15 16): d c^3 (4 moves)
         14         1  (1 3)(2 4)(10 13 16 12 15 11 14): d^3 a^2 (5 moves)
         14         1  (8 9)(10 12 14 16 11 13 15): d^2 c^3 (5 moves)
         14         1  (1 3)(2 4)(8 9)(10 11 12 13 14 15 16): d c^3 a^2 (6 moves)
         14         1  (1 3)(2 4)(10 14 11 15 12 16 13): d^4 a^2 (6 moves)
         14         1  (8 9)(10 13 16 12 15 11 14): d^3 c^3 (6 moves)
         14         1  (1 3)(2 4)(8 9)(10 12 14 16 11 13 15): d^2 c^3 a^2 (7 moves)
         14         1  (1 3)(2 4)(10 15 13 11 16 14 12): d^5 a^2 (7 moves)
         14         1  (8 9)(10 14 11 15 12 16 13): d^4 c^3 (7 moves)
         14         1  (1 3)(2 4)(8 9)(10 13 16 12 15 11 14): d^3 c^3 a^2 (8 moves)
         14         1  (1 3)(2 4)(10 16 15 14 13 12 11): d^6 a^2 (8 moves)
         14         1  (8 9)(10 15 13 11 16 14 12): d^5 c^3 (8 moves)
         14         1  (1 3)(2 4)(8 9)(10 14 11 15 12 16 13): d^4 c^3 a^2 (9 moves)
         14         1  (8 9)(10 16 15 14 13 12 11): d^6 c^3 (9 moves)
         14         1  (1 3)(2 4)(8 9)(10 15 13 11 16 14 12): d^5 c^3 a^2 (10 moves)
         14         1  (1 3)(2 4)(8 9)(10 16 15 14 13 12 11): d^6 c^3 a^2 (11 moves)
         14         2  (2 4)(10 11 12 13 14 15 16): d b (2 moves)
         14         2  (1 4)(2 3)(10 11 12 13 14 15 16): d a b (3 moves)
         14         2  (2 4)(10 12 14 16 11 13 15): d^2 b (3 moves)
         14         2  (1 4)(2 3)(10 12 14 16 11 13 15): d^2 a b (4 moves)
         14         2  (2 4)(10 13 16 12 15 11 14): d^3 b (4 moves)
         14         2  (1 4)(2 3)(10 13 16 12 15 11 14): d^3 a b (5 moves)
         14         2  (2 4)(8 9)(10 11 12 13 14 15 16): d c^3 b (5 moves)
         14         2  (2 4)(10 14 11 15 12 16 13): d^4 b (5 moves)
         14         2  (1 4)(2 3)(8 9)(10 11 12 13 14 15 16): d c^3 a b (6 moves)
         14         2  (1 4)(2 3)(10 14 11 15 12 16 13): d^4 a b (6 moves)
         14         2  (2 4)(8 9)(10 12 14 16 11 13 15): d^2 c^3 b (6 moves)
         14         2  (2 4)(10 15 13 11 16 14 12): d^5 b (6 moves)
         14         2  (1 4)(2 3)(8 9)(10 12 14 16 11 13 15): d^2 c^3 a b (7 moves)
         14         2  (1 4)(2 3)(10 15 13 11 16 14 12): d^5 a b (7 moves)
         14         2  (2 4)(8 9)(10 13 16 12 15 11 14): d^3 c^3 b (7 moves)
         14         2  (2 4)(10 16 15 14 13 12 11): d^6 b (7 moves)
         14         2  (1 4)(2 3)(8 9)(10 13 16 12 15 11 14): d^3 c^3 a b (8 moves)
         14         2  (1 4)(2 3)(10 16 15 14 13 12 11): d^6 a b (8 moves)
         14         2  (2 4)(8 9)(10 14 11 15 12 16 13): d^4 c^3 b (8 moves)
         14         2  (1 4)(2 3)(8 9)(10 14 11 15 12 16 13): d^4 c^3 a b (9 moves)
         14         2  (2 4)(8 9)(10 15 13 11 16 14 12): d^5 c^3 b (9 moves)
         14         2  (1 4)(2 3)(8 9)(10 15 13 11 16 14 12): d^5 c^3 a b (10 moves)
         14         2  (2 4)(8 9)(10 16 15 14 13 12 11): d^6 c^3 b (10 moves)
         14         2  (1 4)(2 3)(8 9)(10 16 15 14 13 12 11): d^6 c^3 a b (11 moves)
         21         1  (5 7 6)(10 11 12 13 14 15 16): d c^2 (3 moves)
         21         1  (5 7 6)(10 12 14 16 11 13 15): d^2 c^2 (4 moves)
         21         1  (5 6 7)(10 11 12 13 14 15 16): d c^4 (5 moves)
         21         1  (5 7 6)(10 13 16 12 15 11 14): d^3 c^2 (5 moves)
         21         1  (5 6 7)(10 12 14 16 11 13 15): d^2 c^4 (6 moves)
         21         1  (5 7 6)(10 14 11 15 12 16 13): d^4 c^2 (6 moves)
         21         1  (5 6 7)(10 13 16 12 15 11 14): d^3 c^4 (7 moves)
         21         1  (5 7 6)(10 15 13 11 16 14 12): d^5 c^2 (7 moves)
         21         1  (5 6 7)(10 14 11 15 12 16 13): d^4 c^4 (8 moves)
         21         1  (5 7 6)(10 16 15 14 13 12 11): d^6 c^2 (8 moves)
         21         1  (5 6 7)(10 15 13 11 16 14 12): d^5 c^4 (9 moves)
         21         1  (5 6 7)(10 16 15 14 13 12 11): d^6 c^4 (10 moves)
         28         2  (1 2 3 4)(10 11 12 13 14 15 16): d a (2 moves)
         28         2  (1 2 3 4)(10 12 14 16 11 13 15): d^2 a (3 moves)
         28         2  (1 2 3 4)(10 13 16 12 15 11 14): d^3 a (4 moves)
         28         2  (1 2 3 4)(8 9)(10 11 12 13 14 15 16): d c^3 a (5 moves)
         28         2  (1 2 3 4)(10 14 11 15 12 16 13): d^4 a (5 moves)
         28         2  (1 2 3 4)(8 9)(10 12 14 16 11 13 15): d^2 c^3 a (6 moves)
         28         2  (1 2 3 4)(10 15 13 11 16 14 12): d^5 a (6 moves)
         28         2  (1 2 3 4)(8 9)(10 13 16 12 15 11 14): d^3 c^3 a (7 moves)
         28         2  (1 2 3 4)(10 16 15 14 13 12 11): d^6 a (7 moves)
         28         2  (1 2 3 4)(8 9)(10 14 11 15 12 16 13): d^4 c^3 a (8 moves)
         28         2  (1 2 3 4)(8 9)(10 15 13 11 16 14 12): d^5 c^3 a (9 moves)
         28         2  (1 2 3 4)(8 9)(10 16 15 14 13 12 11): d^6 c^3 a (10 moves)
         42         1  (5 6 7)(8 9)(10 11 12 13 14 15 16): d c (2 moves)
         42         1  (5 6 7)(8 9)(10 12 14 16 11 13 15): d^2 c (3 moves)
         42         1  (1 3)(2 4)(5 6 7)(8 9)(10 11 12 13 14 15 16): d c a^2 (4 moves)
         42         1  (5 6 7)(8 9)(10 13 16 12 15 11 14): d^3 c (4 moves)
         42         1  (1 3)(2 4)(5 7 6)(10 11 12 13 14 15 16): d c^2 a^2 (5 moves)
         42         1  (1 3)(2 4)(5 6 7)(8 9)(10 12 14 16 11 13 15): d^2 c a^2 (5 moves)
         42         1  (5 6 7)(8 9)(10 14 11 15 12 16 13): d^4 c (5 moves)
         42         1  (1 3)(2 4)(5 7 6)(10 12 14 16 11 13 15): d^2 c^2 a^2 (6 moves)
         42         1  (1 3)(2 4)(5 6 7)(8 9)(10 13 16 12 15 11 14): d^3 c a^2 (6 moves)
         42         1  (5 7 6)(8 9)(10 11 12 13 14 15 16): d c^5 (6 moves)
         42         1  (5 6 7)(8 9)(10 15 13 11 16 14 12): d^5 c (6 moves)
         42         1  (1 3)(2 4)(5 6 7)(10 11 12 13 14 15 16): d c^4 a^2 (7 moves)
         42         1  (1 3)(2 4)(5 7 6)(10 13 16 12 15 11 14): d^3 c^2 a^2 (7 moves)
         42         1  (1 3)(2 4)(5 6 7)(8 9)(10 14 11 15 12 16 13): d^4 c a^2 (7 moves)
         42         1  (5 7 6)(8 9)(10 12 14 16 11 13 15): d^2 c^5 (7 moves)
         42         1  (5 6 7)(8 9)(10 16 15 14 13 12 11): d^6 c (7 moves)
         42         1  (1 3)(2 4)(5 7 6)(8 9)(10 11 12 13 14 15 16): d c^5 a^2 (8 moves)
         42         1  (1 3)(2 4)(5 6 7)(10 12 14 16 11 13 15): d^2 c^4 a^2 (8 moves)
         42         1  (1 3)(2 4)(5 7 6)(10 14 11 15 12 16 13): d^4 c^2 a^2 (8 moves)
         42         1  (1 3)(2 4)(5 6 7)(8 9)(10 15 13 11 16 14 12): d^5 c a^2 (8 moves)
         42         1  (5 7 6)(8 9)(10 13 16 12 15 11 14): d^3 c^5 (8 moves)
         42         1  (1 3)(2 4)(5 7 6)(8 9)(10 12 14 16 11 13 15): d^2 c^5 a^2 (9 moves)
         42         1  (1 3)(2 4)(5 6 7)(10 13 16 12 15 11 14): d^3 c^4 a^2 (9 moves)
         42         1  (1 3)(2 4)(5 7 6)(10 15 13 11 16 14 12): d^5 c^2 a^2 (9 moves)
         42         1  (1 3)(2 4)(5 6 7)(8 9)(10 16 15 14 13 12 11): d^6 c a^2 (9 moves)
         42         1  (5 7 6)(8 9)(10 14 11 15 12 16 13): d^4 c^5 (9 moves)
         42         1  (1 3)(2 4)(5 7 6)(8 9)(10 13 16 12 15 11 14): d^3 c^5 a^2 (10 moves)
         42         1  (1 3)(2 4)(5 6 7)(10 14 11 15 12 16 13): d^4 c^4 a^2 (10 moves)
         42         1  (1 3)(2 4)(5 7 6)(10 16 15 14 13 12 11): d^6 c^2 a^2 (10 moves)
         42         1  (5 7 6)(8 9)(10 15 13 11 16 14 12): d^5 c^5 (10 moves)
         42         1  (1 3)(2 4)(5 7 6)(8 9)(10 14 11 15 12 16 13): d^4 c^5 a^2 (11 moves)
         42         1  (1 3)(2 4)(5 6 7)(10 15 13 11 16 14 12): d^5 c^4 a^2 (11 moves)
         42         1  (5 7 6)(8 9)(10 16 15 14 13 12 11): d^6 c^5 (11 moves)
         42         1  (1 3)(2 4)(5 7 6)(8 9)(10 15 13 11 16 14 12): d^5 c^5 a^2 (12 moves)
         42         1  (1 3)(2 4)(5 6 7)(10 16 15 14 13 12 11): d^6 c^4 a^2 (12 moves)
         42         1  (1 3)(2 4)(5 7 6)(8 9)(10 16 15 14 13 12 11): d^6 c^5 a^2 (13 moves)
         42         2  (2 4)(5 6 7)(8 9)(10 11 12 13 14 15 16): d c b (3 moves)
         42         2  (1 4)(2 3)(5 6 7)(8 9)(10 11 12 13 14 15 16): d c a b (4 moves)
         42         2  (2 4)(5 7 6)(10 11 12 13 14 15 16): d c^2 b (4 moves)
         42         2  (2 4)(5 6 7)(8 9)(10 12 14 16 11 13 15): d^2 c b (4 moves)
         42         2  (1 4)(2 3)(5 7 6)(10 11 12 13 14 15 16): d c^2 a b (5 moves)
         42         2  (1 4)(2 3)(5 6 7)(8 9)(10 12 14 16 11 13 15): d^2 c a b (5 moves)
         42         2  (2 4)(5 7 6)(10 12 14 16 11 13 15): d^2 c^2 b (5 moves)
         42         2  (2 4)(5 6 7)(8 9)(10 13 16 12 15 11 14): d^3 c b (5 moves)
         42         2  (1 4)(2 3)(5 7 6)(10 12 14 16 11 13 15): d^2 c^2 a b (6 moves)
         42         2  (1 4)(2 3)(5 6 7)(8 9)(10 13 16 12 15 11 14): d^3 c a b (6 moves)
         42         2  (2 4)(5 6 7)(10 11 12 13 14 15 16): d c^4 b (6 moves)
         42         2  (2 4)(5 7 6)(10 13 16 12 15 11 14): d^3 c^2 b (6 moves)
         42         2  (2 4)(5 6 7)(8 9)(10 14 11 15 12 16 13): d^4 c b (6 moves)
         42         2  (1 4)(2 3)(5 6 7)(10 11 12 13 14 15 16): d c^4 a b (7 moves)
         42         2  (1 4)(2 3)(5 7 6)(10 13 16 12 15 11 14): d^3 c^2 a b (7 moves)
         42         2  (1 4)(2 3)(5 6 7)(8 9)(10 14 11 15 12 16 13): d^4 c a b (7 moves)
         42         2  (2 4)(5 7 6)(8 9)(10 11 12 13 14 15 16): d c^5 b (7 moves)
         42         2  (2 4)(5 6 7)(10 12 14 16 11 13 15): d^2 c^4 b (7 moves)
         42         2  (2 4)(5 7 6)(10 14 11 15 12 16 13): d^4 c^2 b (7 moves)
         42         2  (2 4)(5 6 7)(8 9)(10 15 13 11 16 14 12): d^5 c b (7 moves)
         42         2  (1 4)(2 3)(5 7 6)(8 9)(10 11 12 13 14 15 16): d c^5 a b (8 moves)
         42         2  (1 4)(2 3)(5 6 7)(10 12 14 16 11 13 15): d^2 c^4 a b (8 moves)
         42         2  (1 4)(2 3)(5 7 6)(10 14 11 15 12 16 13): d^4 c^2 a b (8 moves)
         42         2  (1 4)(2 3)(5 6 7)(8 9)(10 15 13 11 16 14 12): d^5 c a b (8 moves)
         42         2  (2 4)(5 7 6)(8 9)(10 12 14 16 11 13 15): d^2 c^5 b (8 moves)
         42         2  (2 4)(5 6 7)(10 13 16 12 15 11 14): d^3 c^4 b (8 moves)
         42         2  (2 4)(5 7 6)(10 15 13 11 16 14 12): d^5 c^2 b (8 moves)
         42         2  (2 4)(5 6 7)(8 9)(10 16 15 14 13 12 11): d^6 c b (8 moves)
         42         2  (1 4)(2 3)(5 7 6)(8 9)(10 12 14 16 11 13 15): d^2 c^5 a b (9 moves)
         42         2  (1 4)(2 3)(5 6 7)(10 13 16 12 15 11 14): d^3 c^4 a b (9 moves)
         42         2  (1 4)(2 3)(5 7 6)(10 15 13 11 16 14 12): d^5 c^2 a b (9 moves)
         42         2  (1 4)(2 3)(5 6 7)(8 9)(10 16 15 14 13 12 11): d^6 c a b (9 moves)
         42         2  (2 4)(5 7 6)(8 9)(10 13 16 12 15 11 14): d^3 c^5 b (9 moves)
         42         2  (2 4)(5 6 7)(10 14 11 15 12 16 13): d^4 c^4 b (9 moves)
         42         2  (2 4)(5 7 6)(10 16 15 14 13 12 11): d^6 c^2 b (9 moves)
         42         2  (1 4)(2 3)(5 7 6)(8 9)(10 13 16 12 15 11 14): d^3 c^5 a b (10 moves)
         42         2  (1 4)(2 3)(5 6 7)(10 14 11 15 12 16 13): d^4 c^4 a b (10 moves)
         42         2  (1 4)(2 3)(5 7 6)(10 16 15 14 13 12 11): d^6 c^2 a b (10 moves)
         42         2  (2 4)(5 7 6)(8 9)(10 14 11 15 12 16 13): d^4 c^5 b (10 moves)
         42         2  (2 4)(5 6 7)(10 15 13 11 16 14 12): d^5 c^4 b (10 moves)
         42         2  (1 4)(2 3)(5 7 6)(8 9)(10 14 11 15 12 16 13): d^4 c^5 a b (11 moves)
         42         2  (1 4)(2 3)(5 6 7)(10 15 13 11 16 14 12): d^5 c^4 a b (11 moves)
         42         2  (2 4)(5 7 6)(8 9)(10 15 13 11 16 14 12): d^5 c^5 b (11 moves)
         42         2  (2 4)(5 6 7)(10 16 15 14 13 12 11): d^6 c^4 b (11 moves)
         42         2  (1 4)(2 3)(5 7 6)(8 9)(10 15 13 11 16 14 12): d^5 c^5 a b (12 moves)
         42         2  (1 4)(2 3)(5 6 7)(10 16 15 14 13 12 11): d^6 c^4 a b (12 moves)
         42         2  (2 4)(5 7 6)(8 9)(10 16 15 14 13 12 11): d^6 c^5 b (12 moves)
         42         2  (1 4)(2 3)(5 7 6)(8 9)(10 16 15 14 13 12 11): d^6 c^5 a b (13 moves)
         84         2  (1 2 3 4)(5 6 7)(8 9)(10 11 12 13 14 15 16): d c a (3 moves)
         84         2  (1 2 3 4)(5 7 6)(10 11 12 13 14 15 16): d c^2 a (4 moves)
         84         2  (1 2 3 4)(5 6 7)(8 9)(10 12 14 16 11 13 15): d^2 c a (4 moves)
         84         2  (1 2 3 4)(5 7 6)(10 12 14 16 11 13 15): d^2 c^2 a (5 moves)
         84         2  (1 2 3 4)(5 6 7)(8 9)(10 13 16 12 15 11 14): d^3 c a (5 moves)
         84         2  (1 2 3 4)(5 6 7)(10 11 12 13 14 15 16): d c^4 a (6 moves)
         84         2  (1 2 3 4)(5 7 6)(10 13 16 12 15 11 14): d^3 c^2 a (6 moves)
         84         2  (1 2 3 4)(5 6 7)(8 9)(10 14 11 15 12 16 13): d^4 c a (6 moves)
         84         2  (1 2 3 4)(5 7 6)(8 9)(10 11 12 13 14 15 16): d c^5 a (7 moves)
         84         2  (1 2 3 4)(5 6 7)(10 12 14 16 11 13 15): d^2 c^4 a (7 moves)
         84         2  (1 2 3 4)(5 7 6)(10 14 11 15 12 16 13): d^4 c^2 a (7 moves)
         84         2  (1 2 3 4)(5 6 7)(8 9)(10 15 13 11 16 14 12): d^5 c a (7 moves)
         84         2  (1 2 3 4)(5 7 6)(8 9)(10 12 14 16 11 13 15): d^2 c^5 a (8 moves)
         84         2  (1 2 3 4)(5 6 7)(10 13 16 12 15 11 14): d^3 c^4 a (8 moves)
      and 10 more classes

    Shortest recipes:
      (1 4 3 2)(5 7 6)(10 16 15 14 13 12 11): d^6 c^2 a^3 (11 moves)

    Classes of the targets:
      (1 4 3 2)(5 7 6)(10 16 15 14 13 12 11): in a class of 2, as (1 2 3 4)(5 7 6)(10 16 15 14 13 12 11) conjugated by b (1 move)

    """
  expect_output(
    "-c '(1 2 3 4)' '(2 4)' '(5 6 7)(8 9)' '(10 11 12 13 14 15 16)' -t '(1 4 3 2)(5 7 6)(10 16 15 14 13 12 11)'",
    output => output == expected,
  )
}

test "the group that moves nothing has one class" with scenarios {
  expected = """
    Moves, applied from left to right:
      a = ()

    Size: 1
    Farthest element: 0 moves
    Key points: none

    Repetitions that undo each element:
      order  elements
          1         1

    Conjugacy classes: 1
    Center: 1 element
    Class equation: 1 = 1
      order  elements  nearest member
          1         1  (): do nothing (0 moves)

    Shortest recipes:
      (): do nothing (0 moves)
      (1 2): unreachable

    Classes of the targets:
      (): in a class of 1, as its nearest member
      (1 2): unreachable

    """
  expect_output("-c '()' -t '()' -t '(1 2)'", output => output == expected)
}

test "the square's targets can be written as recipes" with scenarios {
  expected = """
    Moves, applied from left to right:
      r = (1 2 3 4)
      s = (2 4)

    Size: 8
    Farthest element: 3 moves
    Key points: 1 2

    Repetitions that undo each element:
      order  elements
          1         1
          2         5
          4         2

    Shortest recipes:
      r s r^-1 s = (1 3)(2 4): r^2 (2 moves)
      (1 3): s r^2 (3 moves)
      r s = (1 4)(2 3): r s (2 moves)
      s r = (1 2)(3 4): s r (2 moves)
      r^4 = (): do nothing (0 moves)
      (1 2): unreachable

    """
  expect_output(
    "-t 'r s r^-1 s' -t '(1 3)' -t 'r s' -t ' s   r ' -t 'r^4' -t '(1 2)' 'r=(1 2 3 4)' 's=(2 4)'",
    output => output == expected,
  )
}

test "a target's powers can be negative, zero or huge" with scenarios {
  expected = """
    Moves, applied from left to right:
      a = (1 2)
      b = (1 2 3 4 5)

    Size: 120
    Farthest element: 11 moves
    Key points: 1 2 4 3

    Repetitions that undo each element:
      order  elements
          1         1
          2        25
          3        20
          4        30
          5        24
          6        20

    Shortest recipes:
      b^-1 = (1 5 4 3 2): b^4 (4 moves)
      a^0 b^1 = (1 2 3 4 5): b (1 move)
      b^999999999999999999 = (1 5 4 3 2): b^4 (4 moves)
      b^-999999999999999998 a^3 = (1 3 5)(2 4): b^2 a (3 moves)

    """
  expect_output(
    "'(1 2)' '(1 2 3 4 5)' -t 'b^-1' -t 'a^0 b^1' -t 'b^999999999999999999' -t 'b^-999999999999999998 a^3'",
    output => output == expected,
  )
}

test "a target that's a recipe has a class too" with scenarios {
  expected = """
    Moves, applied from left to right:
      x = (1 2 3)
      y = (1 2 3 4 5)
      x^-1 = (1 3 2)
      y^-1 = (1 5 4 3 2)

    Size: 60
    Farthest element: 6 moves
    Key points: 1 3 2

    Repetitions that undo each element:
      order  elements
          1         1
          2        15
          3        20
          5        24

    Conjugacy classes: 5
    Center: 1 element
    Class equation: 60 = 1 + 2*12 + 15 + 20
      order  elements  nearest member
          1         1  (): do nothing (0 moves)
          2        15  (1 4)(2 5): x y^2 (3 moves)
          3        20  (1 2 3): x (1 move)
          5        12  (1 2 3 4 5): y (1 move)
          5        12  (1 3 2 4 5): x y (2 moves)

    Shortest recipes:
      x y x^-1 y^-1 = (2 3 5): x y x^-1 y^-1 (4 moves)
      y^7 = (1 3 5 2 4): y^2 (2 moves)
      (2 5)(3 4): x y x y x^-1 (5 moves)

    Classes of the targets:
      x y x^-1 y^-1 = (2 3 5): in a class of 20, as (1 2 3) conjugated by y^-1 x (2 moves)
      y^7 = (1 3 5 2 4): in a class of 12, as (1 3 2 4 5) conjugated by x^-1 y x (3 moves)
      (2 5)(3 4): in a class of 15, as (1 4)(2 5) conjugated by y^-1 x^-1 (2 moves)

    """
  expect_output(
    "-c -i 'x=(1 2 3)' 'y=(1 2 3 4 5)' -t 'x y x^-1 y^-1' -t 'y^7' -t '(2 5)(3 4)'",
    output => output == expected,
  )
}

test "the turns that scrambled a cube" with scenarios {
  expected = """
    Moves, applied from left to right:
      U = (1 3 8 6)(9 33 25 17)(11 35 27 19)
      F = (6 25 43 16)(8 30 41 11)(17 19 24 22)
      R = (3 38 43 19)(8 33 48 24)(25 27 32 30)
      U^-1 = (1 6 8 3)(9 17 25 33)(11 19 27 35)
      F^-1 = (6 16 43 25)(8 11 41 30)(17 22 24 19)
      R^-1 = (3 19 43 38)(8 24 48 33)(25 30 32 27)

    Size: 3,674,160
    Farthest element: 14 moves
    Key points: 1 6 3 8 16 24

    Repetitions that undo each element:
      order  elements
          1         1
          2     3,843
          3    40,418
          4    56,700
          5    40,824
          6   521,766
          7   524,880
          9   215,460
         10   122,472
         12   657,720
         15   326,592
         18   714,420
         30   244,944
         36   204,120

    Shortest recipes:
      R U R^-1 U^-1 = (1 27 35 33 9 3)(8 30 25 43 19 24): R U R^-1 U^-1 (4 moves)
      R U R^-1 U R U^2 R^-1 U^2 = (1 9 35)(3 33 27)(8 25 19): F^-1 U^2 F U F^-1 U F U^2 (10 moves)
      F R^2 U^-1 F^2 R U R^-1 F U^2 R F^-1 U R^2 F U^-1 R = (1 16 19 6 48 33 43)(3 30 35 41 25 11 38)(8 17 32 27 24 9 22): U F^-1 R U^-1 F U^-1 R F U^2 (10 moves)

    """
  expect_output(
    "-i 'U=(1 3 8 6)(9 33 25 17)(11 35 27 19)' 'F=(17 19 24 22)(6 25 43 16)(8 30 41 11)' 'R=(25 27 32 30)(3 38 43 19)(8 33 48 24)' -t 'R U R^-1 U^-1' -t 'R U R^-1 U R U^2 R^-1 U^2' -t 'F R^2 U^-1 F^2 R U R^-1 F U^2 R F^-1 U R^2 F U^-1 R'",
    output => output == expected,
  )
}

test "a target can use the names that the program chose" with scenarios {
  expected = """
    Moves, applied from left to right:
      b = (1 2)
      a = (2 3)
      σ₁ = (1 2 3)

    moves  order  element
        0      1  ()
        1      2  (1 2)
        1      2  (2 3)
        1      3  (1 2 3)
        2      3  (1 3 2)
        2      2  (1 3)

    Size: 6
    Farthest element: 2 moves
    Key points: 1 2

    Repetitions that undo each element:
      order  elements
          1         1
          2         3
          3         2

    Shortest recipes:
      a b = (1 2 3): σ₁ (1 move)
      b a = (1 3 2): b a (2 moves)
      σ₁^2 a = (1 2): b (1 move)

    """
  expect_output(
    "-l '(1 2)' 'a=(2 3)' 'σ₁=(1 2 3)' -t 'a b' -t 'b a' -t 'σ₁^2 a'",
    output => output == expected,
  )
}

test "a bad word in a target is refused before any of the report" with scenarios {
  (target, problem) = each(
    ("r rs", "expected a move's name, but found 'rs'"),
    ("s r^", "the power in 'r^' has to be an optional minus sign and 1 to 18 digits"),
    ("r (1 2)", "expected a move's name, but found '(1'"),
  )
  expect_refusal("-t 'r s' -t '{target}' 'r=(1 2 3 4)' 's=(2 4)'", "in '{target}': {problem}")
}

const too_far = "reachable, but the memory limit was reached before a shortest recipe was found"

// The shortest recipe for (1 4 3 2) is b^3, so b^7 would be a wrong answer.
test "past the memory limit, a recipe is reachable, but isn't passed off as shortest"
    with scenarios {
  expected = """
    Shortest recipes:
      b^5 a^-1 = (2 3 4): b a (2 moves)
      b^7 = (1 4 3 2): {too_far}
      (1 4 3 2): unknown, since the memory limit was reached before it was found

    """
  expect_output(
    "{each("", "-l", "-c")} -m 100 '(1 2)' '(1 2 3 4)' -t 'b^5 a^-1' -t b^7 -t '(1 4 3 2)'",
    output => output.ends_with(expected),
  )
}

test "a drawn recipe gets the answers that its permutation does" (
  seed: u32,
  inverses: Bool,
  is_cut_short: Bool,
) with scenarios {
  var rng = random.new(seed)
  degree = 7
  labels = List.filled_by(degree, point => 3 * point + 2)
  var given = model.small_generators(degree, edit rng)
  given.insert(rng.below(given.size + 1), model.identity(degree))

  var words = List<Text>(), made = model.identity(degree)
  for _ in 0..=rng.below(8) {
    (move, bound) = (rng.below(given.size), [3, 100, Int(10).pow(18)][rng.below(3)])
    power = rng.below(bound) * [1, -1][rng.below(2)]
    words.push(if power == 1 { "m{move}" } else { "m{move}^{power}" })
    made = model.product(made, model.raised(given[move], power))
  }

  var arguments = if is_cut_short { "-c -m {16 * (rng.below(20) + 1)}" } else { "-c" }
  if inverses { arguments.add(" --inverses") }
  for at, move in given { arguments.add(" 'm{at}={as_cycles(labels, move)}'") }
  (recipe, cycles) = (words.join(" "), as_cycles(labels, made))

  scenarios.run(main, autostart: false, () => {
    expected = run_command("{arguments} -t '{cycles}'").stdout
      .replace("\n  {cycles}: ", "\n  {recipe} = {cycles}: ")
      .replace("unknown, since the memory limit was reached before it was found", too_far)
    expect expected.contains("{recipe} = ") and not expected.contains("unreachable")
    expect run_command("{arguments} -t '{recipe}'")
      == CommandResult { exit_code: 0, stdout: expected }
  })
}

test "the pancake flips of 10 points, in 40M" with scenarios {
  expected = """
    Moves, applied from left to right:
      a = (1 2)
      b = (1 3)
      c = (1 4)(2 3)
      d = (1 5)(2 4)
      e = (1 6)(2 5)(3 4)
      f = (1 7)(2 6)(3 5)
      g = (1 8)(2 7)(3 6)(4 5)
      h = (1 9)(2 8)(3 7)(4 6)
      i = (1 10)(2 9)(3 8)(4 7)(5 6)

    Size: 3,628,800
    Farthest element: 11 moves
    Key points: 1 2 3 4 5 6 7 8 9

    Repetitions that undo each element:
      order  elements
          1         1
          2     9,495
          3    31,040
          4   209,160
          5    78,624
          6   584,640
          7    86,400
          8   453,600
          9   403,200
         10   514,080
         12   403,200
         14   259,200
         15   120,960
         20   181,440
         21   172,800
         30   120,960

    Shortest recipes:
      (1 2 4 8 5 10 9 7 3 6): e d f e g f h g i h (10 moves)

    """
  expect_output(
    "-m 40M '[2 1]' '[3 2 1]' '[4 3 2 1]' '[5 4 3 2 1]' '[6 5 4 3 2 1]' '[7 6 5 4 3 2 1]' '[8 7 6 5 4 3 2 1]' '[9 8 7 6 5 4 3 2 1]' '[10 9 8 7 6 5 4 3 2 1]' -t '[2 4 6 8 10 1 3 5 7 9]'",
    output => output == expected,
  )
}

test "past the memory limit, each target is answered on its own" with scenarios {
  expected = """
    Moves, applied from left to right:
      a = (1 2)
      b = (1 2 3 4)

    Size (lower bound): at least 6, since the memory limit was reached
    Farthest element: at least 2 moves
    Key points: 1 2

    Repetitions that undo each element, among those found:
      order  elements
          1         1
          2         2
          3         2
          4         1

    Shortest recipes:
      b^7 = (1 4 3 2): reachable, but the memory limit was reached before a shortest recipe was found
      (1 4 3 2): unknown, since the memory limit was reached before it was found

    """
  expect_output("-m 100 '(1 2)' '(1 2 3 4)' -t b^7 -t '(1 4 3 2)'", output => output == expected)
}

const s9_search = """
  Moves, applied from left to right:
    a = (1 2)
    b = (1 2 3 4 5 6 7 8 9)

  Size: 362,880
  Farthest element: 45 moves
  Key points: 1 2 8 7 5 6 3 4

  Repetitions that undo each element:
    order  elements
        1         1
        2     2,619
        3     5,768
        4    30,996
        5     3,024
        6    83,160
        7    25,920
        8    45,360
        9    40,320
       10    27,216
       12    30,240
       14    25,920
       15    24,192
       20    18,144

  """

// The classes would fit in this limit if that bit were free.
test "the classes pay for a bit for each element, so S9's are unknown in 350,000 bytes"
    with scenarios {
  expected = """
    {s9_search}
    Conjugacy classes: unknown, since the memory limit was reached

    Shortest recipes:
      (2 3): b^8 a b (10 moves)

    """
  expect_output(
    "-c -m 350000 '(1 2)' '(1 2 3 4 5 6 7 8 9)' -t '(2 3)'",
    output => output == expected,
  )
}

test "S9's classes fit in 380,000 bytes" with scenarios {
  expected = """
    {s9_search}
    Conjugacy classes: 30
    Center: 1 element
    Class equation: 362,880 = 1 + 36 + 168 + 378 + 756 + 945 + 1,260 + 2,240 + 2*2,520 + 3,024 + 3,360 + 2*7,560 + 9,072 + 2*10,080 + 2*11,340 + 2*15,120 + 2*18,144 + 20,160 + 24,192 + 2*25,920 + 30,240 + 40,320 + 45,360
      order  elements  nearest member
          1         1  (): do nothing (0 moves)
          2        36  (1 2): a (1 move)
          2       378  (1 2)(8 9): b^2 a b^7 a (11 moves)
          2       945  (1 6)(3 7)(4 8)(5 9): a b a b a b a b (8 moves)
          2     1,260  (1 2)(6 7)(8 9): b^2 a b^2 a b^5 a (12 moves)
          3       168  (1 2 9): a b a b^8 (11 moves)
          3     2,240  (1 4 7)(2 5 8)(3 6 9): b^3 (3 moves)
          3     3,360  (1 2 9)(6 7 8): a b a b^2 a b a b^5 (13 moves)
          4       756  (1 2 8 9): a b a b a b^7 (12 moves)
          4     7,560  (1 2 8 9)(6 7): a b a b a b^2 a b^5 (13 moves)
          4    11,340  (1 4 6 8)(3 5 7 9): a b a b (4 moves)
          4    11,340  (1 2 8 9)(4 5)(6 7): a b a b a b^2 a b^2 a b^3 (14 moves)
          5     3,024  (2 6 5 4 3): a b a b a b a b^5 (12 moves)
          6     2,520  (1 6)(2 3 7)(4 8)(5 9): a b a b a b^2 (7 moves)
          6     2,520  (1 2 9)(7 8): a b a b^2 a b^6 (12 moves)
          6     7,560  (1 2 9)(5 6)(7 8): a b a b^2 a b^2 a b^4 (13 moves)
          6    10,080  (2 7 6 5 4 3): a b a b a b^6 (11 moves)
          6    10,080  (1 2 9)(4 5)(6 7 8): a b a b^2 a b a b^2 a b^3 (14 moves)
          6    20,160  (1 5 8 2 4 7)(3 6 9): a b^3 (4 moves)
          6    30,240  (1 3 4 5 6 8)(2 9): a b a b a b^2 a b^6 (14 moves)
          7    25,920  (2 8 7 6 5 4 3): a b a b^7 (10 moves)
          8    45,360  (1 3 4 5 6 7 8 9): a b (2 moves)
          9    40,320  (1 2 3 4 5 6 7 8 9): b (1 move)
         10     9,072  (1 6)(2 4 8 3 7)(5 9): a b a b^3 (6 moves)
         10    18,144  (1 2 7 8 9)(5 6): a b a b a b a b^2 a b^4 (14 moves)
         12    15,120  (1 8 6 4)(2 5)(3 9 7): a b a b a b^2 a b^2 (10 moves)
         12    15,120  (1 2 8 9)(5 6 7): a b a b a b^2 a b a b^4 (14 moves)
         14    25,920  (1 6)(2 5 9 4 8 3 7): a b^4 (5 moves)
         15    24,192  (1 2 7 8 9)(4 5 6): a b a b a b a b^2 a b a b^3 (15 moves)
         20    18,144  (1 4 6 8)(2 3 5 7 9): a b^2 (3 moves)

    Shortest recipes:
      (2 3): b^8 a b (10 moves)

    Classes of the targets:
      (2 3): in a class of 36, as (1 2) conjugated by b (1 move)

    """
  expect_output(
    "-c -m 380000 '(1 2)' '(1 2 3 4 5 6 7 8 9)' -t '(2 3)'",
    output => output == expected,
  )
}

// The classes would fit in this limit if their nearest members were free.
test "the classes pay for their nearest members, so those of seven swaps are unknown in 3,500 bytes"
    with scenarios {
  expected = """
    Moves, applied from left to right:
      a = (1 2)
      b = (3 4)
      c = (5 6)
      d = (7 8)
      e = (9 10)
      f = (11 12)
      g = (13 14)

    Size: 128
    Farthest element: 7 moves
    Key points: 1 3 5 7 9 11 13

    Repetitions that undo each element:
      order  elements
          1         1
          2       127

    Conjugacy classes: unknown, since the memory limit was reached

    """
  expect_output(
    "-c -m 3500 '(1 2)' '(3 4)' '(5 6)' '(7 8)' '(9 10)' '(11 12)' '(13 14)'",
    output => output == expected,
  )
}

test "the pancake flips of 9 points run out of 500K in the ranked table" with scenarios {
  expected = """
    Moves, applied from left to right:
      a = (1 2)
      b = (1 3)
      c = (1 4)(2 3)
      d = (1 5)(2 4)
      e = (1 6)(2 5)(3 4)
      f = (1 7)(2 6)(3 5)
      g = (1 8)(2 7)(3 6)(4 5)
      h = (1 9)(2 8)(3 7)(4 6)

    Size (lower bound): at least 112,138, since the memory limit was reached
    Farthest element: at least 7 moves
    Key points: 1 2 3 4 5 6 7 8

    Repetitions that undo each element, among those found:
      order  elements
          1         1
          2     1,291
          3     1,945
          4    11,074
          5     1,713
          6    27,012
          7     7,675
          8    12,093
          9    10,849
         10     9,437
         12     9,351
         14     8,286
         15     6,359
         20     5,052

    Shortest recipes:
      (1 9): g f g h (4 moves)
      (1 2 4 8 7 5)(3 6): unknown, since the memory limit was reached before it was found
      h g f e d c b a h f d b g e c = (1 5 9)(2 4)(3 8 7): reachable, but the memory limit was reached before a shortest recipe was found
      (9 10): unknown, since the memory limit was reached before it was found

    """
  expect_output(
    "-m 500K '(1 2)' '(1 3)' '(1 4)(2 3)' '(1 5)(2 4)' '(1 6)(2 5)(3 4)' '(1 7)(2 6)(3 5)' '(1 8)(2 7)(3 6)(4 5)' '(1 9)(2 8)(3 7)(4 6)' -t '(1 9)' -t '(1 2 4 8 7 5)(3 6)' -t 'h g f e d c b a h f d b g e c' -t '(9 10)'",
    output => output == expected,
  )
}

test "twenty separate 3-cycles run out of 20K in the hash table" with scenarios {
  expected = """
    Moves, applied from left to right:
      a = (1 2 3)
      b = (4 5 6)
      c = (7 8 9)
      d = (10 11 12)
      e = (13 14 15)
      f = (16 17 18)
      g = (19 20 21)
      h = (22 23 24)
      i = (25 26 27)
      j = (28 29 30)
      k = (31 32 33)
      l = (34 35 36)
      m = (37 38 39)
      n = (40 41 42)
      o = (43 44 45)
      p = (46 47 48)
      q = (49 50 51)
      r = (52 53 54)
      s = (55 56 57)
      t = (58 59 60)

    Size (lower bound): at least 402, since the memory limit was reached
    Farthest element: at least 3 moves
    Key points: 1 4 7 10 13 16 19 22 25 28 31 34 37 40 43 46 49 52 55 58

    Repetitions that undo each element, among those found:
      order  elements
          1         1
          3       401

    Shortest recipes:
      a^-1 t = (1 3 2)(58 59 60): t a^2 (3 moves)
      (55 57 56)(58 60 59): unknown, since the memory limit was reached before it was found

    """
  expect_output(
    "-m 20K '(1 2 3)' '(4 5 6)' '(7 8 9)' '(10 11 12)' '(13 14 15)' '(16 17 18)' '(19 20 21)' '(22 23 24)' '(25 26 27)' '(28 29 30)' '(31 32 33)' '(34 35 36)' '(37 38 39)' '(40 41 42)' '(43 44 45)' '(46 47 48)' '(49 50 51)' '(52 53 54)' '(55 56 57)' '(58 59 60)' -t 'a^-1 t' -t '(58 60 59)(55 57 56)'",
    output => output == expected,
  )
}

test "points can be from 0 to 2^63 - 1, and names go on past z" with scenarios {
  expected = """
    Moves, applied from left to right:
      c = (0 9223372036854775807)
      a = ()
      b = ()
      d = ()
      e = ()
      f = ()
      g = ()
      h = ()
      i = ()
      j = ()
      k = ()
      l = ()
      m = ()
      n = ()
      o = ()
      p = ()
      q = ()
      r = ()
      s = ()
      t = ()
      u = ()
      v = ()
      w = ()
      x = ()
      y = ()
      z = (0 5)
      g27 = (5 7)
      g28 = (0 5 7 9223372036854775807)
      g28^-1 = (0 9223372036854775807 7 5)

    Size: 24
    Farthest element: 4 moves
    Key points: 0 5 7

    Repetitions that undo each element:
      order  elements
          1         1
          2         9
          3         8
          4         6

    Shortest recipes:
      g28^2 g27 y = (0 5 9223372036854775807 7): g28^-1 c z (3 moves)
      (0 9223372036854775807 7 5): g28^-1 (1 move)

    """
  expect_output(
    "-i 'c = (0,9223372036854775807)' '()' '()' '()' '()' '()' '()' '()' '()' '()' '()' '()' '()' '()' '()' '()' '()' '()' '()' '()' '()' '()' '()' '()' '()' '(5, 0)(7)' '[1,2,3,4,7,6,5]' '(0 5 7 9223372036854775807)' -t 'g28^2 g27 y' -t '(0 9223372036854775807 7 5)'",
    output => output == expected,
  )
}

test "two moves can't have the same name" with scenarios {
  expect_refusal("-- 'r=(1 2 3)' 'r=(1 2)'", "in 'r=(1 2)': that name is already used")
}
