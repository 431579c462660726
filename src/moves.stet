// The permutations that the user gave, which are the moves that recipes are made of.
import scan
import unicode
import ./groups { are_inverses }
import ./notation { Numbering, Permutation }
import ./rows { Layout, Row }

// names[i] is the name of rows[i].
pub type Moves {
  pub readonly numbering: Numbering,
  pub readonly names: List<Text>,
  pub readonly rows: List<Row>,
}
  claim @numbering.layout.are_rows(@rows)

spec fn undoes(layout: Layout, undo: [u64], move: [u64]) -> Bool {
  are_inverses(layout.degree, layout.unpacked(move), layout.unpacked(undo))
}

pub data BadArgument { message: Text }

// Each argument is a permutation, which may have a name, as in r=(1 2 3).
pub fn Moves.parse(arguments: [Text]) -> Moves {
  var chosen = List<Text?>(), permutations = List<Permutation>()
  for argument in arguments {
    (before, after) = argument.cut('=')
    var name: Text? = none
    if after is not none {
      name = unicode.trim(before)
      if not is_name(unicode.trim(before)) {
        fail bad_argument(argument, "a name is a letter, and then letters, digits or _")
      }

      if chosen.has(name) { fail bad_argument(argument, "that name is already used") }
    }

    chosen.push(name)
    permutations.push(parse_argument(after else before))
  }

  numbering = Numbering(permutations)
  rows = permutations.map(given => numbering.pack(given) else panic("its points are numbered"))
  Moves { numbering, names: fill_in_names(chosen), rows }
}

const inverse_suffix = "^-1"

// Makes undoing each move a move too, unless there's one that does so already.
pub fn Moves.add_inverses(edit self) {
  spec layout = old @numbering.layout
  spec given = old @rows
  claim given.is_prefix_of(@rows)
  claim every move in given {
    any undo in @rows { undoes(layout, undo, move) }
  }

  claim every added in @rows[given.size..] {
    any move in given { undoes(layout, added, move) }
  }

  given_count = @rows.size
  for at in 0..given_count {
    inverse = @numbering.layout.inverse(@rows[at])
    if @rows.has(inverse) { continue }
    @rows.push(inverse)
    @names.push("{@names[at]}{inverse_suffix}")
  }
}

// Returns how a recipe writes a move that's made several times in a row: a, a^3, a^-1 or a^-3.
pub fn Moves.power_text(self, move: Size, times: Int) -> Text {
  name = @names[move]
  if name.strip_suffix(inverse_suffix) is some(undone) { return "{undone}^-{times}" }
  if times == 1 { name } else { "{name}^{times}" }
}

pub fn parse_argument(text: Str) -> Permutation {
  notation.parse(text) catch scan.ParseError(error) { fail bad_argument(text, error.message) }
}

pub fn bad_argument(text: Str, problem: Str) -> BadArgument {
  BadArgument { message: "in '{text}': {problem}" }
}

fn is_name(text: Str) -> Bool {
  chars = text.char_list()
  first = chars.first() else return false
  counts_as_letter(first) and chars.all(char => counts_as_letter(char) or char is '0'..='9' | '_')
}

// Outside ASCII, that's anything that can be seen, so that σ, σ₁ and τ′ are names.
fn counts_as_letter(char: Char) -> Bool {
  if Int(char) < 128 { return unicode.is_letter(char) }
  unicode.is_printable(char) and not unicode.is_default_ignorable(char)
}

// A move with no name gets the first free one of a to z, and then of g27, g28 and so on.
fn fill_in_names(chosen: [Text?]) -> List<Text> {
  var names = List<Text>(), next = 0
  for choice in chosen {
    if choice is some(name) {
      names.push(name)
      continue
    }

    while chosen.has(default_name(next)) { next += 1 }
    names.push(default_name(next))
    next += 1
  }

  names
}

fn default_name(index: Size) -> Text {
  if index < 26 { "{Char(u8(index) + 'a')}" } else { "g{index + 1}" }
}
