import unicode

test "a move with no name gets one that isn't taken" {
  expect Moves.parse(["(1 2)", "a=(2 3)", " σ_1 = (3 4)", "()"]).names == ["b", "a", "σ_1", "c"]
  expect Moves.parse(List.filled(27, "(1 2)")).names[25..] == ["z", "g27"]
}

test "a name can have marks, and any kind of space around it" {
  expect Moves.parse(["σ₁=()", "τ′=()", "\u{a0}r\u{2009}=()"]).names == ["σ₁", "τ′", "r"]
}

test "a name that would make a recipe unclear is refused" {
  expect Moves.parse(["{each("", "2", "a b", "a^2")}=(1 2)"]) fails BadArgument { .. }
  expect Moves.parse(["r=(1 2)", "r=(2 3)"]) fails BadArgument {
    message: "in 'r=(2 3)': that name is already used",
  }
}

test "every letter can be in a name, and nothing can that's blank, invisible or a control" {
  set_time_limit(120s)
  for code in 0..0x11_0000 {
    char = Char.of(u32(code)) else continue
    for given in ["{char}", "a{char}b"] {
      moves = Moves.parse(["{given}=()"]) catch _ {
        expect not unicode.is_letter(char) or unicode.is_default_ignorable(char)
        continue
      }

      expect moves.names[0] == given
      expect not (char.is_space()
        or char.is_unsafe_to_print()
        or unicode.is_default_ignorable(char))
    }
  }
}

test "an inverse is added only where it's new" {
  var moves = Moves.parse(["(1 2)", "(1 2 3)", "(3 2 1)", "(1 2 3 4)"])
  moves.add_inverses()
  expect moves.names == ["a", "b", "c", "d", "d^-1"]
  expect moves.numbering.cycles_text(moves.rows[4]) == "(1 4 3 2)"
}
