import random
import ./fixtures { Width }
import ./model

fn normalized(text: Str) -> Text {
  parse(text).cycles_text() catch e { e.message }
}

test "the ways to write a permutation" {
  expect normalized(each("(1 2 3)(4 5)", " (5,4) (3, 1, 2)(7) ", "[2 3 1 5 4]", "[2,3,1,5,4,6]"))
    == "(1 2 3)(4 5)"
  expect normalized(each("()", "(1)", "[]", "[1 2]")) == "()"
  expect normalized("(9223372036854775807 0)") == "(0 9223372036854775807)"
}

test "what isn't clearly a permutation is refused" {
  expect normalized(each("", "1 2", "é")).starts_with("expected a permutation")
  for text in ["(1 2", "(1,)", "(,1)", "(1 -2)", "(1.5 2)", "((1 2))"] {
    expect normalized(text) == "expected numbers, and then )"
  }

  for text in ["[1 1]", "[0 1]", "[2 3]"] {
    expect normalized(text) == "the list has to have each number from 1 to 2 once"
  }

  expect normalized("(1 2)(2 3)").starts_with("2 appears twice")
  expect normalized("(1 2 1)").starts_with("1 appears twice")
  expect normalized("(123)").starts_with("(123) is ambiguous")
  expect normalized("(01)").starts_with("01 is ambiguous")
  expect normalized("(1 9223372036854775808)") == "9223372036854775808 is too large"
  expect parse("(1 2) 3") fails scan.ParseError { .. }
}

test "a list of images survives being written as cycles" (width: Width, seed: u32) {
  var rng = random.new(seed)
  images = model.shuffled(width.degree, edit rng)
  cycles = parse("[{images.map(image => "{image + 1}").join(" ")}]").cycles_text()
  read_back = parse(cycles).images
  for point, image in images {
    expect (read_back.get(point + 1) else (point + 1)) == image + 1
  }
}

test "any text is either refused or read as something that can be written" (picks: List<u8>) {
  pieces = ["(", ")", "[", "]", " ", ",", "0", "1 ", "2 ", "3", "(1 2)"]
  permutation = parse(picks.map(pick => pieces[Int(pick) % pieces.size]).join("")) catch _ {
    return
  }

  expect parse(permutation.cycles_text()) == permutation
}

test "only the points that move are numbered" {
  numbering = Numbering([parse("(1000 5)(7)"), parse("(5 20)")])
  expect numbering.labels == [5, 20, 1000]
  expect numbering.pack(parse("(20 1000)(9)")) == fixtures.pack([0, 2, 1])
  expect numbering.pack(parse(each("(5 7)", "(5 2000)"))) is none
}

test "the check on a row refuses what isn't a permutation" {
  expect is_permutation_of_points([]) and is_permutation_of_points([2, 0, 1])
  expect not is_permutation_of_points([0, each(-1, 0, 2)])
}
