import ./moves { BadArgument }
import ./notation
import ./report

// With inverses, r^-1 is among the moves' names.
fn square() -> Moves {
  var moves = Moves.parse(["r=(1 2 3 4)", "s=(2 4)"])
  if each(false, true) { moves.add_inverses() }
  moves
}

fn shown(moves: Moves, text: Str) -> Text {
  target = Target.parse(moves, text) catch error { return error.message }
  report.target_text(moves, target, target.row(moves))
}

test "a recipe's words are done from left to right, and shown as they were typed" {
  moves = square()
  expect shown(moves, "r s") == "r s = (1 4)(2 3)"
  expect shown(moves, " s \t\n r\u{a0}s^0\u{2009}") == "s r s^0 = (1 2)(3 4)"
  expect shown(moves, "r^-1") == "r^-1 = (1 4 3 2)"
  expect shown(moves, "r^-0 r^002") == "r^-0 r^002 = (1 3)(2 4)"
  expect shown(moves, "r^-999999999999999999") == "r^-999999999999999999 = (1 2 3 4)"
}

test "a word that isn't a move's name is refused" {
  word = each("rs", "R", "a", "^2", "-r", "r,", "r*s", "(1", "[2", "r(1", "do", "σ", "r\u{200b}")
  expect shown(square(), "s {word} r")
    == "in 's {word} r': expected a move's name, but found '{word}'"
}

test "a power is an optional minus sign and 1 to 18 digits" {
  moves = square()
  too_long = ["1" + "0".repeat(18), "0".repeat(19), "-" + "9".repeat(19), "9".repeat(40)]
  malformed: List<Text> = ["", "-", "+1", "--1", "1-", "-1^2", "^2", "1.5", "1_0", "s", "2s", "²"]
  for power in malformed + too_long {
    expect shown(moves, "r^{power}")
      == "in 'r^{power}': the power in 'r^{power}' has to be an optional minus sign and 1 to 18 digits"
  }
}

test "an empty target is refused, and so are cycles with a name after them" {
  text = each("", " ", "\u{a0}", "(1 2) r", "[2 1] r")
  expect Target.parse(square(), text) fails BadArgument { .. }
}

test "whatever can be read as a permutation is still read as one" {
  moves = Moves.parse(["(1 2)"])
  for code in 0..0x1_0000 {
    char = Char.of(u32(code)) else continue
    for text in ["{char}(1 2)", "{char}[2 1]", "{char}1 2)", "{char}2 1]"] {
      permutation = notation.parse(text) catch _ { continue }
      expect Target.parse(moves, text) == :permutation(permutation)
    }
  }
}
