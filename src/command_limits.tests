// What the report says when the memory limit is reached, or nearly is.
import server/scenarios
import ./main { expect_output, too_far }
import ./report

// These are parts of the report on S4 with -m 100, which has room for six elements.
const s4_moves = """
  Moves, applied from left to right:
    a = (1 2)
    b = (1 2 3 4)

  """

const s4_cut_listing = """
  moves  order  element
      0      1  ()
      1      2  (1 2)
      1      4  (1 2 3 4)
      2      3  (1 3 4)
      2      3  (2 3 4)
      2      2  (1 3)(2 4)

  """

const s4_cut_summary = """
  Size (lower bound): at least 6, since the memory limit was reached
  Farthest element: at least 2 moves
  Key points: 1 2

  Repetitions that undo each element, among those found:
    order  elements
        1         1
        2         2
        3         2
        4         1

  """

test "a group that just fits has an exact size" with scenarios {
  expect_output("-m 384 '(1 2)' '(1 2 3 4)'", output => output.contains("Size: 24\n"))
}

test "with one byte less, every figure is labeled as partial" with scenarios {
  expect_output("-m 383 '(1 2)' '(1 2 3 4)'", output => {
    output.contains("Size (lower bound): at least 23, since the memory limit was reached\n")
      and output.contains("Farthest element: at least 6 moves\n")
      and output.contains("each element, among those found:\n")
  })
}

test "a listing stops at the limit, and a target that it lacks is unknown" with scenarios {
  expected = """
    {s4_moves}
    {s4_cut_listing}
    {s4_cut_summary}
    Shortest recipes:
      (2 3 4): b a (2 moves)
      (1 3): unknown, since the memory limit was reached before it was found
      (4 5): unknown, since the memory limit was reached before it was found

    """
  expect_output(
    "-l -m 100 '(1 2)' '(1 2 3 4)' -t '(2 3 4)' -t '(1 3)' -t '(4 5)'",
    output => output == expected,
  )
}

test "only a listing pays the full price" with scenarios {
  // These move 40 points, so an element's full price is 48 bytes.
  swaps = List.filled_by(20, at => "'({2 * at + 1} {2 * at + 2})'").join(" ")
  expect_output("-l -m 4800 {swaps}", output => output.contains("at least 100,"))
  expect_output("-m 4800 {swaps}", output => output.contains("at least 211,"))
}

test "the pancake flips of 9 points run out of 500K in the ranked table" with scenarios {
  expected = """
    Moves, applied from left to right:
      a = (1 2)
      b = (1 3)
      c = (1 4)(2 3)
      d = (1 5)(2 4)
      e = (1 6)(2 5)(3 4)
      f = (1 7)(2 6)(3 5)
      g = (1 8)(2 7)(3 6)(4 5)
      h = (1 9)(2 8)(3 7)(4 6)

    Size (lower bound): at least 112,138, since the memory limit was reached
    Farthest element: at least 7 moves
    Key points: 1 2 3 4 5 6 7 8

    Repetitions that undo each element, among those found:
      order  elements
          1         1
          2     1,291
          3     1,945
          4    11,074
          5     1,713
          6    27,012
          7     7,675
          8    12,093
          9    10,849
         10     9,437
         12     9,351
         14     8,286
         15     6,359
         20     5,052

    Shortest recipes:
      (1 9): g f g h (4 moves)
      (1 2 4 8 7 5)(3 6): unknown, since the memory limit was reached before it was found
      h g f e d c b a h f d b g e c = (1 5 9)(2 4)(3 8 7): reachable, but the memory limit was reached before a shortest recipe was found
      (9 10): unknown, since the memory limit was reached before it was found

    """
  expect_output(
    "-m 500K '(1 2)' '(1 3)' '(1 4)(2 3)' '(1 5)(2 4)' '(1 6)(2 5)(3 4)' '(1 7)(2 6)(3 5)' '(1 8)(2 7)(3 6)(4 5)' '(1 9)(2 8)(3 7)(4 6)' -t '(1 9)' -t '(1 2 4 8 7 5)(3 6)' -t 'h g f e d c b a h f d b g e c' -t '(9 10)'",
    output => output == expected,
  )
}

test "twenty separate 3-cycles run out of 20K in the hash table" with scenarios {
  expected = """
    Moves, applied from left to right:
      a = (1 2 3)
      b = (4 5 6)
      c = (7 8 9)
      d = (10 11 12)
      e = (13 14 15)
      f = (16 17 18)
      g = (19 20 21)
      h = (22 23 24)
      i = (25 26 27)
      j = (28 29 30)
      k = (31 32 33)
      l = (34 35 36)
      m = (37 38 39)
      n = (40 41 42)
      o = (43 44 45)
      p = (46 47 48)
      q = (49 50 51)
      r = (52 53 54)
      s = (55 56 57)
      t = (58 59 60)

    Size (lower bound): at least 402, since the memory limit was reached
    Farthest element: at least 3 moves
    Key points: 1 4 7 10 13 16 19 22 25 28 31 34 37 40 43 46 49 52 55 58

    Repetitions that undo each element, among those found:
      order  elements
          1         1
          3       401

    Shortest recipes:
      a^-1 t = (1 3 2)(58 59 60): t a^2 (3 moves)
      (55 57 56)(58 60 59): unknown, since the memory limit was reached before it was found

    """
  expect_output(
    "-m 20K '(1 2 3)' '(4 5 6)' '(7 8 9)' '(10 11 12)' '(13 14 15)' '(16 17 18)' '(19 20 21)' '(22 23 24)' '(25 26 27)' '(28 29 30)' '(31 32 33)' '(34 35 36)' '(37 38 39)' '(40 41 42)' '(43 44 45)' '(46 47 48)' '(49 50 51)' '(52 53 54)' '(55 56 57)' '(58 59 60)' -t 'a^-1 t' -t '(58 60 59)(55 57 56)'",
    output => output == expected,
  )
}

test "after the memory limit, a target is either found or unknown" with scenarios {
  expect_output("-m 32 '(1 2 3)' -t '(1 2)' -t '(1 9)' -t '(1 3 2)' -t '(1 2 3)'", output => {
    not output.contains("unreachable")
      and output.count(": unknown") == 3
      and output.ends_with("(1 2 3): a (1 move)\n")
  })
}

test "past the memory limit, each target is answered on its own" with scenarios {
  expected = """
    {s4_moves}
    {s4_cut_summary}
    Shortest recipes:
      b^7 = (1 4 3 2): reachable, but the memory limit was reached before a shortest recipe was found
      (1 4 3 2): unknown, since the memory limit was reached before it was found

    """
  expect_output("-m 100 '(1 2)' '(1 2 3 4)' -t b^7 -t '(1 4 3 2)'", output => output == expected)
}

// The shortest recipe for (1 4 3 2) is b^3, so b^7 would be a wrong answer.
test "past the memory limit, a recipe is reachable, but isn't passed off as shortest"
    with scenarios {
  expected = """
    Shortest recipes:
      b^5 a^-1 = (2 3 4): b a (2 moves)
      b^7 = (1 4 3 2): {too_far}
      (1 4 3 2): unknown, since the memory limit was reached before it was found

    """
  expect_output(
    "{each("", "-l", "-c")} -m 100 '(1 2)' '(1 2 3 4)' -t 'b^5 a^-1' -t b^7 -t '(1 4 3 2)'",
    output => output.ends_with(expected),
  )
}

test "a listing that reaches the limit has unknown classes" with scenarios {
  expected = """
    {s4_moves}
    {s4_cut_listing}
    {s4_cut_summary}
    Conjugacy classes: unknown, since the memory limit was reached

    Shortest recipes:
      (2 3 4): b a (2 moves)
      (1 3): unknown, since the memory limit was reached before it was found

    """
  expect_output(
    "-c -l -m 100 '(1 2)' '(1 2 3 4)' -t '(2 3 4)' -t '(1 3)'",
    output => output == expected,
  )
}

test "a search that reaches the limit has unknown classes" with scenarios {
  expected = """
    Moves, applied from left to right:
      a = (1 2)
      b = (1 2 3 4 5 6 7 8 9 10 11 12 13 14 15 16)

    Size (lower bound): at least 65,536, since the memory limit was reached
    Farthest element: at least 21 moves
    Key points: 1 2 15 14 12 13 10 9 11 7 6 4 5 8 3

    Repetitions that undo each element, among those found:
      order  elements
          1         1
          2     1,783
          3       134
          4       954
          5        26
          6     3,280
          8     3,401
         10     5,137
         11     4,004
         12     6,798
         13     1,298
         14     1,269
         15       417
         16    17,669
         20        50
         21       274
         24       152
         26        97
         30     6,234
         36       432
         39     1,922
         42       588
         55     3,446
         56        72
         60       152
         63     4,266
         66       124
         70        54
         90       148
        120       570
        140       784

    Conjugacy classes: unknown, since the memory limit was reached

    Shortest recipes:
      (2 3): b^15 a b (17 moves)
      (1 9): unknown, since the memory limit was reached before it was found

    """
  expect_output(
    "-c -m 1M '(1 2)' '(1 2 3 4 5 6 7 8 9 10 11 12 13 14 15 16)' -t '(2 3)' -t '(1 9)'",
    output => output == expected,
  )
}

test "a group that just fits has no room for its classes" with scenarios {
  expect_output("-c -m 384 '(1 2)' '(1 2 3 4)' -t '(1 2)'", output => {
    output.contains("Size: 24\n")
      and output.ends_with("\n{report.unknown_classes}\nShortest recipes:\n  (1 2): a (1 move)\n")
  })
}

const s9_search = """
  Moves, applied from left to right:
    a = (1 2)
    b = (1 2 3 4 5 6 7 8 9)

  Size: 362,880
  Farthest element: 45 moves
  Key points: 1 2 8 7 5 6 3 4

  Repetitions that undo each element:
    order  elements
        1         1
        2     2,619
        3     5,768
        4    30,996
        5     3,024
        6    83,160
        7    25,920
        8    45,360
        9    40,320
       10    27,216
       12    30,240
       14    25,920
       15    24,192
       20    18,144

  """

// The classes would fit in this limit if that bit were free.
test "the classes pay for a bit for each element, so S9's are unknown in 350,000 bytes"
    with scenarios {
  expected = """
    {s9_search}
    Conjugacy classes: unknown, since the memory limit was reached

    Shortest recipes:
      (2 3): b^8 a b (10 moves)

    """
  expect_output(
    "-c -m 350000 '(1 2)' '(1 2 3 4 5 6 7 8 9)' -t '(2 3)'",
    output => output == expected,
  )
}

test "S9's classes fit in 380,000 bytes" with scenarios {
  expected = """
    {s9_search}
    Conjugacy classes: 30
    Center: 1 element
    Class equation: 362,880 = 1 + 36 + 168 + 378 + 756 + 945 + 1,260 + 2,240 + 2*2,520 + 3,024 + 3,360 + 2*7,560 + 9,072 + 2*10,080 + 2*11,340 + 2*15,120 + 2*18,144 + 20,160 + 24,192 + 2*25,920 + 30,240 + 40,320 + 45,360
      order  elements  nearest member
          1         1  (): do nothing (0 moves)
          2        36  (1 2): a (1 move)
          2       378  (1 2)(8 9): b^2 a b^7 a (11 moves)
          2       945  (1 6)(3 7)(4 8)(5 9): a b a b a b a b (8 moves)
          2     1,260  (1 2)(6 7)(8 9): b^2 a b^2 a b^5 a (12 moves)
          3       168  (1 2 9): a b a b^8 (11 moves)
          3     2,240  (1 4 7)(2 5 8)(3 6 9): b^3 (3 moves)
          3     3,360  (1 2 9)(6 7 8): a b a b^2 a b a b^5 (13 moves)
          4       756  (1 2 8 9): a b a b a b^7 (12 moves)
          4     7,560  (1 2 8 9)(6 7): a b a b a b^2 a b^5 (13 moves)
          4    11,340  (1 4 6 8)(3 5 7 9): a b a b (4 moves)
          4    11,340  (1 2 8 9)(4 5)(6 7): a b a b a b^2 a b^2 a b^3 (14 moves)
          5     3,024  (2 6 5 4 3): a b a b a b a b^5 (12 moves)
          6     2,520  (1 6)(2 3 7)(4 8)(5 9): a b a b a b^2 (7 moves)
          6     2,520  (1 2 9)(7 8): a b a b^2 a b^6 (12 moves)
          6     7,560  (1 2 9)(5 6)(7 8): a b a b^2 a b^2 a b^4 (13 moves)
          6    10,080  (2 7 6 5 4 3): a b a b a b^6 (11 moves)
          6    10,080  (1 2 9)(4 5)(6 7 8): a b a b^2 a b a b^2 a b^3 (14 moves)
          6    20,160  (1 5 8 2 4 7)(3 6 9): a b^3 (4 moves)
          6    30,240  (1 3 4 5 6 8)(2 9): a b a b a b^2 a b^6 (14 moves)
          7    25,920  (2 8 7 6 5 4 3): a b a b^7 (10 moves)
          8    45,360  (1 3 4 5 6 7 8 9): a b (2 moves)
          9    40,320  (1 2 3 4 5 6 7 8 9): b (1 move)
         10     9,072  (1 6)(2 4 8 3 7)(5 9): a b a b^3 (6 moves)
         10    18,144  (1 2 7 8 9)(5 6): a b a b a b a b^2 a b^4 (14 moves)
         12    15,120  (1 8 6 4)(2 5)(3 9 7): a b a b a b^2 a b^2 (10 moves)
         12    15,120  (1 2 8 9)(5 6 7): a b a b a b^2 a b a b^4 (14 moves)
         14    25,920  (1 6)(2 5 9 4 8 3 7): a b^4 (5 moves)
         15    24,192  (1 2 7 8 9)(4 5 6): a b a b a b a b^2 a b a b^3 (15 moves)
         20    18,144  (1 4 6 8)(2 3 5 7 9): a b^2 (3 moves)

    Shortest recipes:
      (2 3): b^8 a b (10 moves)

    Classes of the targets:
      (2 3): in a class of 36, as (1 2) conjugated by b (1 move)

    """
  expect_output(
    "-c -m 380000 '(1 2)' '(1 2 3 4 5 6 7 8 9)' -t '(2 3)'",
    output => output == expected,
  )
}

// The classes would fit in this limit if their nearest members were free.
test "the classes pay for their nearest members, so those of seven swaps are unknown in 3,500 bytes"
    with scenarios {
  expected = """
    Moves, applied from left to right:
      a = (1 2)
      b = (3 4)
      c = (5 6)
      d = (7 8)
      e = (9 10)
      f = (11 12)
      g = (13 14)

    Size: 128
    Farthest element: 7 moves
    Key points: 1 3 5 7 9 11 13

    Repetitions that undo each element:
      order  elements
          1         1
          2       127

    Conjugacy classes: unknown, since the memory limit was reached

    """
  expect_output(
    "-c -m 3500 '(1 2)' '(3 4)' '(5 6)' '(7 8)' '(9 10)' '(11 12)' '(13 14)'",
    output => output == expected,
  )
}
