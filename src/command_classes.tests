// What --classes prints if there is room. command_limits.tests has the cases where there is not.
import server/scenarios
import ./main { as_cycles, expect_output }
import ./model { Images }
import ./plain { PlainSearch }

test "the group that moves nothing has one class" with scenarios {
  expected = """
    Moves, applied from left to right:
      a = ()

    Size: 1
    Farthest element: 0 moves
    Key points: none

    Repetitions that undo each element:
      order  elements
          1         1

    Conjugacy classes: 1
    Center: 1 element
    Class equation: 1 = 1
      order  elements  nearest member
          1         1  (): do nothing (0 moves)

    Shortest recipes:
      (): do nothing (0 moves)
      (1 2): unreachable

    Classes of the targets:
      (): in a class of 1, as its nearest member
      (1 2): unreachable

    """
  expect_output("-c '()' -t '()' -t '(1 2)'", output => output == expected)
}

test "the square's classes, and those of its targets" with scenarios {
  expected = """
    Moves, applied from left to right:
      r = (1 2 3 4)
      s = (2 4)

    Size: 8
    Farthest element: 3 moves
    Key points: 1 2

    Repetitions that undo each element:
      order  elements
          1         1
          2         5
          4         2

    Conjugacy classes: 5
    Center: 2 elements
    Class equation: 8 = 2*1 + 3*2
      order  elements  nearest member
          1         1  (): do nothing (0 moves)
          2         1  (1 3)(2 4): r^2 (2 moves)
          2         2  (2 4): s (1 move)
          2         2  (1 4)(2 3): r s (2 moves)
          4         2  (1 2 3 4): r (1 move)

    Shortest recipes:
      (1 3): s r^2 (3 moves)
      (2 4): s (1 move)
      (1 2): unreachable

    Classes of the targets:
      (1 3): in a class of 2, as (2 4) conjugated by r (1 move)
      (2 4): in a class of 2, as its nearest member
      (1 2): unreachable

    """
  expect_output(
    "--classes 'r=(1 2 3 4)' 's=(2 4)' -t '(1 3)' -t '(2 4)' -t '(1 2)'",
    output => output == expected,
  )
}

test "the quaternions' classes come after a listing" with scenarios {
  expected = """
    Moves, applied from left to right:
      i = (1 2 3 4)(5 6 7 8)
      j = (1 5 3 7)(2 8 4 6)

    moves  order  element
        0      1  ()
        1      4  (1 2 3 4)(5 6 7 8)
        1      4  (1 5 3 7)(2 8 4 6)
        2      2  (1 3)(2 4)(5 7)(6 8)
        2      4  (1 8 3 6)(2 7 4 5)
        2      4  (1 6 3 8)(2 5 4 7)
        3      4  (1 4 3 2)(5 8 7 6)
        3      4  (1 7 3 5)(2 6 4 8)

    Size: 8
    Farthest element: 3 moves
    Key points: 1

    Repetitions that undo each element:
      order  elements
          1         1
          2         1
          4         6

    Conjugacy classes: 5
    Center: 2 elements
    Class equation: 8 = 2*1 + 3*2
      order  elements  nearest member
          1         1  (): do nothing (0 moves)
          2         1  (1 3)(2 4)(5 7)(6 8): i^2 (2 moves)
          4         2  (1 2 3 4)(5 6 7 8): i (1 move)
          4         2  (1 5 3 7)(2 8 4 6): j (1 move)
          4         2  (1 8 3 6)(2 7 4 5): i j (2 moves)

    """
  expect_output("-c -l 'i=(1 2 3 4)(5 6 7 8)' 'j=(1 5 3 7)(2 8 4 6)'", output => output == expected)
}

test "the 5-cycles of A5 are in two classes" with scenarios {
  expected = """
    Moves, applied from left to right:
      a = (1 2 3)
      b = (1 2 3 4 5)
      a^-1 = (1 3 2)
      b^-1 = (1 5 4 3 2)

    Size: 60
    Farthest element: 6 moves
    Key points: 1 3 2

    Repetitions that undo each element:
      order  elements
          1         1
          2        15
          3        20
          5        24

    Conjugacy classes: 5
    Center: 1 element
    Class equation: 60 = 1 + 2*12 + 15 + 20
      order  elements  nearest member
          1         1  (): do nothing (0 moves)
          2        15  (1 4)(2 5): a b^2 (3 moves)
          3        20  (1 2 3): a (1 move)
          5        12  (1 2 3 4 5): b (1 move)
          5        12  (1 3 2 4 5): a b (2 moves)

    Shortest recipes:
      (1 3 5 2 4): b^2 (2 moves)
      (1 5 4 3 2): b^-1 (1 move)
      (2 5)(3 4): a b a b a^-1 (5 moves)
      (5 6 7): unreachable

    Classes of the targets:
      (1 3 5 2 4): in a class of 12, as (1 3 2 4 5) conjugated by a^-1 b a (3 moves)
      (1 5 4 3 2): in a class of 12, as (1 2 3 4 5) conjugated by a b a b a^-1 (5 moves)
      (2 5)(3 4): in a class of 15, as (1 4)(2 5) conjugated by b^-1 a^-1 (2 moves)
      (5 6 7): unreachable

    """
  expect_output(
    "-c -i '(1 2 3)' '(1 2 3 4 5)' -t '(1 3 5 2 4)' -t '(1 5 4 3 2)' -t '(2 5)(3 4)' -t '(5 6 7)'",
    output => output == expected,
  )
}

test "the classes of M22, from the ranked table" with scenarios {
  expected = """
    Moves, applied from left to right:
      a = (1 2 3 4 5 6 7 8 9 10 11)(12 13 14 15 16 17 18 19 20 21 22)
      b = (1 4 5 9 3)(2 8 10 7 6)(12 15 16 20 14)(13 19 21 18 17)
      c = (1 21)(2 10 8 6)(3 13 4 17)(5 19 9 18)(11 22)(12 14 16 20)

    Size: 443,520
    Farthest element: 18 moves
    Key points: 1 2 3 4 5

    Repetitions that undo each element:
      order  elements
          1         1
          2     1,155
          3    12,320
          4    41,580
          5    88,704
          6    36,960
          7   126,720
          8    55,440
         11    80,640

    Conjugacy classes: 12
    Center: 1 element
    Class equation: 443,520 = 1 + 1,155 + 12,320 + 13,860 + 27,720 + 36,960 + 2*40,320 + 55,440 + 2*63,360 + 88,704
      order  elements  nearest member
          1         1  (): do nothing (0 moves)
          2     1,155  (2 8)(3 4)(5 9)(6 10)(12 16)(13 17)(14 20)(18 19): c^2 (2 moves)
          3    12,320  (1 22 15)(2 16 17)(3 5 13)(4 12 19)(8 9 18)(10 14 20): a c a c (4 moves)
          4    13,860  (1 12)(2 16 8 22)(3 11 6 13)(4 18 20 21)(5 7)(9 14 15 10): a^2 c b a c (6 moves)
          4    27,720  (1 21)(2 10 8 6)(3 13 4 17)(5 19 9 18)(11 22)(12 14 16 20): c (1 move)
          5    88,704  (1 4 5 9 3)(2 8 10 7 6)(12 15 16 20 14)(13 19 21 18 17): b (1 move)
          6    36,960  (1 10 22 14 15 20)(2 13 16 3 17 5)(4 19 12)(6 7)(8 18 9)(11 21): a c (2 moves)
          7    63,360  (1 7 2 19 15 14 16)(3 13 20 4 21 11 18)(5 8 17 9 10 22 12): a c b (3 moves)
          7    63,360  (1 10 22 15 16 3 18)(2 21 11 13 20 9 7)(4 19 12 5 6 8 17): a b c^3 (5 moves)
          8    55,440  (1 16 2 5 6 7 9 14)(3 12)(4 13 20 21 15 17 8 18)(10 11 22 19): a^2 c a c (5 moves)
         11    40,320  (1 2 3 4 5 6 7 8 9 10 11)(12 13 14 15 16 17 18 19 20 21 22): a (1 move)
         11    40,320  (1 3 5 7 9 11 2 4 6 8 10)(12 14 16 18 20 22 13 15 17 19 21): a^2 (2 moves)

    Shortest recipes:
      (1 18 11 19 20 15 4 6)(2 22 9 14 3 5 17 16)(7 12 10 13)(8 21): b a c a^2 c a c b a b c a c (14 moves)
      (1 20 12 21 9 22 14 3)(2 11)(4 19 5 18 8 6 17 7)(10 13 15 16): a b^2 a c b a c a c^3 a c (14 moves)

    Classes of the targets:
      (1 18 11 19 20 15 4 6)(2 22 9 14 3 5 17 16)(7 12 10 13)(8 21): in a class of 55,440, as (1 16 2 5 6 7 9 14)(3 12)(4 13 20 21 15 17 8 18)(10 11 22 19) conjugated by a^2 c b a b c^3 a c (11 moves)
      (1 20 12 21 9 22 14 3)(2 11)(4 19 5 18 8 6 17 7)(10 13 15 16): in a class of 55,440, as (1 16 2 5 6 7 9 14)(3 12)(4 13 20 21 15 17 8 18)(10 11 22 19) conjugated by c^3 a c b a^2 c b c b (12 moves)

    """
  expect_output(
    "-c '(1 2 3 4 5 6 7 8 9 10 11)(12 13 14 15 16 17 18 19 20 21 22)' '(1 4 5 9 3)(2 8 10 7 6)(12 15 16 20 14)(13 19 21 18 17)' '(1 21)(2 10 8 6)(3 13 4 17)(5 19 9 18)(11 22)(12 14 16 20)' -t '(1 18 11 19 20 15 4 6)(2 22 9 14 3 5 17 16)(7 12 10 13)(8 21)' -t '(1 20 12 21 9 22 14 3)(2 11)(4 19 5 18 8 6 17 7)(10 13 15 16)'",
    output => output == expected,
  )
}

// Each element of a cyclic group is alone in its class.
test "only a listing shows more than 200 classes" with scenarios {
  (flag, size, rows, last_words) = each(
    ("", 200, 200, "a^199 (199 moves)"),
    ("", 201, 200, "  and 1 more class"),
    ("", 1260, 200, "  and 1,060 more classes"),
    ("--list", 201, 201, "a^200 (200 moves)"),
  )
  cycle = as_cycles(model.identity(size), model.rotation(size, 0, size))
  count = size.with_commas()
  expect_output("-c {flag} '{cycle}'", output => {
    output.contains("classes: {count}\nCenter: {count} elements\n")
      and output.contains("Class equation: {count} = {count}*1\n")
      and output.lines().count(line => line.contains("): ")) == rows
      and output.ends_with("{last_words}\n")
  })
}

// Returns the rows that the plain search gives the classes, if the moves are called a, b and so on.
fn plain_class_rows(degree: Size, moves: [Images]) -> List<Text> {
  plain = PlainSearch(degree, moves, 1000)
  labels = List.filled_by(degree, point => point + 1)
  plain.classes().map(class => {
    recipe = plain.recipe(moves, class.nearest) else panic("it's in the group")
    words = recipe.chunks_by(move => move).map(run => {
      name = Char(u8(run[0]) + 'a')
      if run.size == 1 { "{name}" } else { "{name}^{run.size}" }
    })

    text = if words.is_empty() { "do nothing" } else { words.join(" ") }
    "  {"{class.order}".pad_start(5)}  {"{class.members.size}".pad_start(8)}  "
      + "{as_cycles(labels, class.nearest)}: {text} ({recipe.size.with_noun("move", "moves")})"
  })
}

test "a target gets its class even if that is past the last row" with scenarios {
  moves = [
    model.rotation(16, 0, 4),
    [0, 3, 2, 1] + model.identity(16)[4..],
    model.product(model.rotation(16, 4, 7), model.rotation(16, 7, 9)),
    model.rotation(16, 9, 16),
  ]
  rows = plain_class_rows(16, moves)[..200]
  expected = """
    Moves, applied from left to right:
      a = (1 2 3 4)
      b = (2 4)
      c = (5 6 7)(8 9)
      d = (10 11 12 13 14 15 16)

    Size: 336
    Farthest element: 14 moves
    Key points: 1 2 5 10 8

    Repetitions that undo each element:
      order  elements
          1         1
          2        11
          3         2
          4         4
          6        22
          7         6
         12         8
         14        66
         21        12
         28        24
         42       132
         84        48

    Conjugacy classes: 210
    Center: 84 elements
    Class equation: 336 = 84*1 + 126*2
      order  elements  nearest member
    {rows.join("\n")}
      and 10 more classes

    Shortest recipes:
      (1 4 3 2)(5 7 6)(10 16 15 14 13 12 11): d^6 c^2 a^3 (11 moves)

    Classes of the targets:
      (1 4 3 2)(5 7 6)(10 16 15 14 13 12 11): in a class of 2, as (1 2 3 4)(5 7 6)(10 16 15 14 13 12 11) conjugated by b (1 move)

    """
  expect_output(
    "-c '(1 2 3 4)' '(2 4)' '(5 6 7)(8 9)' '(10 11 12 13 14 15 16)' -t '(1 4 3 2)(5 7 6)(10 16 15 14 13 12 11)'",
    output => output == expected,
  )
}
