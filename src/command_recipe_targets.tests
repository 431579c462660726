// Targets that are written as recipes.
import random
import server/scenarios { CommandResult, run_command }
import ./main { as_cycles, expect_output, too_far, with_command }
import ./model

test "the square's targets can be written as recipes" with scenarios {
  expected = """
    Moves, applied from left to right:
      r = (1 2 3 4)
      s = (2 4)

    Size: 8
    Farthest element: 3 moves
    Key points: 1 2

    Repetitions that undo each element:
      order  elements
          1         1
          2         5
          4         2

    Shortest recipes:
      r s r^-1 s = (1 3)(2 4): r^2 (2 moves)
      (1 3): s r^2 (3 moves)
      r s = (1 4)(2 3): r s (2 moves)
      s r = (1 2)(3 4): s r (2 moves)
      r^4 = (): do nothing (0 moves)
      (1 2): unreachable

    """
  expect_output(
    "-t 'r s r^-1 s' -t '(1 3)' -t 'r s' -t ' s   r ' -t 'r^4' -t '(1 2)' 'r=(1 2 3 4)' 's=(2 4)'",
    output => output == expected,
  )
}

test "a target's powers can be negative, zero or huge" with scenarios {
  expected = """
    Moves, applied from left to right:
      a = (1 2)
      b = (1 2 3 4 5)

    Size: 120
    Farthest element: 11 moves
    Key points: 1 2 4 3

    Repetitions that undo each element:
      order  elements
          1         1
          2        25
          3        20
          4        30
          5        24
          6        20

    Shortest recipes:
      b^-1 = (1 5 4 3 2): b^4 (4 moves)
      a^0 b^1 = (1 2 3 4 5): b (1 move)
      b^999999999999999999 = (1 5 4 3 2): b^4 (4 moves)
      b^-999999999999999998 a^3 = (1 3 5)(2 4): b^2 a (3 moves)

    """
  expect_output(
    "'(1 2)' '(1 2 3 4 5)' -t 'b^-1' -t 'a^0 b^1' -t 'b^999999999999999999' -t 'b^-999999999999999998 a^3'",
    output => output == expected,
  )
}

test "a target can use the names that the program chose" with scenarios {
  expected = """
    Moves, applied from left to right:
      b = (1 2)
      a = (2 3)
      σ₁ = (1 2 3)

    moves  order  element
        0      1  ()
        1      2  (1 2)
        1      2  (2 3)
        1      3  (1 2 3)
        2      3  (1 3 2)
        2      2  (1 3)

    Size: 6
    Farthest element: 2 moves
    Key points: 1 2

    Repetitions that undo each element:
      order  elements
          1         1
          2         3
          3         2

    Shortest recipes:
      a b = (1 2 3): σ₁ (1 move)
      b a = (1 3 2): b a (2 moves)
      σ₁^2 a = (1 2): b (1 move)

    """
  expect_output(
    "-l '(1 2)' 'a=(2 3)' 'σ₁=(1 2 3)' -t 'a b' -t 'b a' -t 'σ₁^2 a'",
    output => output == expected,
  )
}

test "the turns that scrambled a cube" with scenarios {
  expected = """
    Moves, applied from left to right:
      U = (1 3 8 6)(9 33 25 17)(11 35 27 19)
      F = (6 25 43 16)(8 30 41 11)(17 19 24 22)
      R = (3 38 43 19)(8 33 48 24)(25 27 32 30)
      U^-1 = (1 6 8 3)(9 17 25 33)(11 19 27 35)
      F^-1 = (6 16 43 25)(8 11 41 30)(17 22 24 19)
      R^-1 = (3 19 43 38)(8 24 48 33)(25 30 32 27)

    Size: 3,674,160
    Farthest element: 14 moves
    Key points: 1 6 3 8 16 24

    Repetitions that undo each element:
      order  elements
          1         1
          2     3,843
          3    40,418
          4    56,700
          5    40,824
          6   521,766
          7   524,880
          9   215,460
         10   122,472
         12   657,720
         15   326,592
         18   714,420
         30   244,944
         36   204,120

    Shortest recipes:
      R U R^-1 U^-1 = (1 27 35 33 9 3)(8 30 25 43 19 24): R U R^-1 U^-1 (4 moves)
      R U R^-1 U R U^2 R^-1 U^2 = (1 9 35)(3 33 27)(8 25 19): F^-1 U^2 F U F^-1 U F U^2 (10 moves)
      F R^2 U^-1 F^2 R U R^-1 F U^2 R F^-1 U R^2 F U^-1 R = (1 16 19 6 48 33 43)(3 30 35 41 25 11 38)(8 17 32 27 24 9 22): U F^-1 R U^-1 F U^-1 R F U^2 (10 moves)

    """
  expect_output(
    "-i 'U=(1 3 8 6)(9 33 25 17)(11 35 27 19)' 'F=(17 19 24 22)(6 25 43 16)(8 30 41 11)' 'R=(25 27 32 30)(3 38 43 19)(8 33 48 24)' -t 'R U R^-1 U^-1' -t 'R U R^-1 U R U^2 R^-1 U^2' -t 'F R^2 U^-1 F^2 R U R^-1 F U^2 R F^-1 U R^2 F U^-1 R'",
    output => output == expected,
  )
}

test "a target that's a recipe has a class too" with scenarios {
  expected = """
    Moves, applied from left to right:
      x = (1 2 3)
      y = (1 2 3 4 5)
      x^-1 = (1 3 2)
      y^-1 = (1 5 4 3 2)

    Size: 60
    Farthest element: 6 moves
    Key points: 1 3 2

    Repetitions that undo each element:
      order  elements
          1         1
          2        15
          3        20
          5        24

    Conjugacy classes: 5
    Center: 1 element
    Class equation: 60 = 1 + 2*12 + 15 + 20
      order  elements  nearest member
          1         1  (): do nothing (0 moves)
          2        15  (1 4)(2 5): x y^2 (3 moves)
          3        20  (1 2 3): x (1 move)
          5        12  (1 2 3 4 5): y (1 move)
          5        12  (1 3 2 4 5): x y (2 moves)

    Shortest recipes:
      x y x^-1 y^-1 = (2 3 5): x y x^-1 y^-1 (4 moves)
      y^7 = (1 3 5 2 4): y^2 (2 moves)
      (2 5)(3 4): x y x y x^-1 (5 moves)

    Classes of the targets:
      x y x^-1 y^-1 = (2 3 5): in a class of 20, as (1 2 3) conjugated by y^-1 x (2 moves)
      y^7 = (1 3 5 2 4): in a class of 12, as (1 3 2 4 5) conjugated by x^-1 y x (3 moves)
      (2 5)(3 4): in a class of 15, as (1 4)(2 5) conjugated by y^-1 x^-1 (2 moves)

    """
  expect_output(
    "-c -i 'x=(1 2 3)' 'y=(1 2 3 4 5)' -t 'x y x^-1 y^-1' -t 'y^7' -t '(2 5)(3 4)'",
    output => output == expected,
  )
}

test "a drawn recipe gets the answers that its permutation does" (
  seed: u32,
  inverses: Bool,
  is_cut_short: Bool,
) with scenarios {
  var rng = random.new(seed)
  degree = 7
  labels = List.filled_by(degree, point => 3 * point + 2)
  var given = model.small_generators(degree, edit rng)
  given.insert(rng.below(given.size + 1), model.identity(degree))

  var words = List<Text>(), made = model.identity(degree)
  for _ in 0..=rng.below(8) {
    (move, bound) = (rng.below(given.size), [3, 100, Int(10).pow(18)][rng.below(3)])
    power = rng.below(bound) * [1, -1][rng.below(2)]
    words.push(if power == 1 { "m{move}" } else { "m{move}^{power}" })
    made = model.product(made, model.raised(given[move], power))
  }

  var arguments = if is_cut_short { "-c -m {16 * (rng.below(20) + 1)}" } else { "-c" }
  if inverses { arguments.add(" --inverses") }
  for at, move in given { arguments.add(" 'm{at}={as_cycles(labels, move)}'") }
  (recipe, cycles) = (words.join(" "), as_cycles(labels, made))

  with_command(() => {
    expected = run_command("{arguments} -t '{cycles}'").stdout
      .replace("\n  {cycles}: ", "\n  {recipe} = {cycles}: ")
      .replace("unknown, since the memory limit was reached before it was found", too_far)
    expect expected.contains("{recipe} = ") and not expected.contains("unreachable")
    expect run_command("{arguments} -t '{recipe}'")
      == CommandResult { exit_code: 0, stdout: expected }
  })
}
