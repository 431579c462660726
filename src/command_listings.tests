// What --list prints.
import random
import server/scenarios { run_command }
import ./main { as_cycles, expect_output, with_command }
import ./model
import ./plain { PlainSearch }

test "--list writes out each element, nearest first" with scenarios {
  expected = """
    moves  order  element
        0      1  ()
        1      2  (5 10)
        1      2  (10 20)
        2      3  (5 20 10)
        2      3  (5 10 20)
        3      2  (5 20)

    Size: 6
    """
  expect_output("--list '(5 10)' '(10 20)'", output => output.contains(expected))
}

test "a move with a cycle of each prime length up to 101" with scenarios {
  var move = "", first = 1
  for length in 2..=101 {
    if model.identity(length)[2..].any(factor => length % factor == 0) { continue }
    move.add("({List.filled_by(length, at => "{first + at}").join(" ")})")
    first += length
  }

  expected = """
    moves  order  element
        0      1  ()
        1  232862364358497360900063316880507363070  {move}

    Size (lower bound): at least 2, since the memory limit was reached
    Farthest element: at least 1 move
    Key points: 1

    Repetitions that undo each element, among those found:
                                        order  elements
                                            1         1
      232862364358497360900063316880507363070         1

    """
  expect_output("-l -m 6K '{move}'", output => output.ends_with(expected))
}

// Reads a recipe such as "m0 m1^-2". The inverse of move m is numbered given_count + m.
fn parse_recipe(given_count: Size, text: Str) -> List<Int> {
  text.replace("do nothing", "").words().list().flat_map(word => {
    (name, exponent) = word.cut('^')
    move = name[1..].to_int() else panic("a name is m and a number")
    power = (exponent else "1").to_int() else panic("a power is a number")
    List.filled(power.abs(), if power < 0 { given_count + move } else { move })
  })
}

test "the listing, key and recipes are in the user's own points and moves" (
  seed: u32,
  inverses: Bool,
) with scenarios {
  var rng = random.new(seed)
  var labels: List<Int> = [rng.below(3)]
  degree = 7
  while labels.size < degree {
    labels.push(labels[labels.size - 1] + 1 + rng.below([1, 20, 1 << 60][rng.below(3)]))
  }

  var given = model.small_generators(degree, edit rng)
  given.insert(rng.below(given.size + 1), model.identity(degree))
  moves = if inverses { given + given.map(move => model.inverse(move)) } else { given }
  capacity = rng.below(150) + 1
  expected = PlainSearch(degree, moves, capacity)

  // No move touches two of the points, so most of the shuffled targets have no row.
  var targets = List.filled_by(3, _ => model.shuffled(degree, edit rng))
  for _ in 0..5 {
    targets.push(expected.elements[rng.below(expected.elements.size)])
  }

  var arguments = "--list --memory {16 * capacity}"
  if inverses { arguments.add(" --inverses") }
  for at, move in given { arguments.add(" 'm{at}={as_cycles(labels, move)}'") }
  for target in targets { arguments.add(" -t '{as_cycles(labels, target)}'") }

  with_command(() => {
    outcome = run_command(arguments)
    expect outcome.exit_code == 0
    [_, listing, summary, _, answers] = outcome.stdout.split_text("\n\n").map(part => part.lines())
      else panic("a report has five parts")

    expect listing.size == expected.elements.size + 1
    for at, element in expected.elements {
      order = model.repetitions_to_undo(element)
      expect listing[at + 1].words().list().join(" ")
        == "{expected.depths[at]} {order} {as_cycles(labels, element)}"
    }

    key = expected.key_points.map(point => "{labels[point]}").join(" ")
    expect summary[2] == "Key points: {if key.is_empty() { "none" } else { key }}"

    expect answers.size == targets.size + 1
    for at, target in targets {
      answer = answers[at + 1].strip_prefix("  {as_cycles(labels, target)}: ")
        else panic("each answer names its target")
      if expected.find(target) is some(index) {
        (words, count) = answer.cut('(')
        recipe = parse_recipe(given.size, words)
        expect model.follow(degree, moves, recipe) == target
          and recipe.size == expected.depths[index]
        expect count == "{expected.depths[index].with_noun("move", "moves")})"
      } else {
        expect answer.starts_with(if expected.is_complete { "unreachable" } else { "unknown" })
      }
    }
  })
}
