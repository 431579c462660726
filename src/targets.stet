// The permutations that the user asks about, each written out or else written as a recipe.
import unicode
import ./groups { composed, is_reachable, is_shortest, raised, unmoved }
import ./moves { Moves, bad_argument, parse_argument }
import ./notation { Permutation }
import ./recipes { Answer }
import ./rows { Row }
import ./search { Search }

const max_power_digits = 18

// A move's name and its power, as in r^-1.
pub data Word { text: Text, move: Size, power: Int }

// Neither keeps its row, since there may be many targets, and rows may be wide.
pub type Target = permutation(Permutation) | recipe(List<Word>)

// The permutation that the words make, from left to right.
spec fn made_by_words(moves: Moves, words: [Word]) -> [Int] {
  layout = moves.numbering.layout
  last = words.last() else return unmoved(layout.degree)
  move = layout.all_unpacked(moves.rows).get(last.move) else []
  composed(made_by_words(moves, words[..words.size - 1]), raised(move, last.power))
}

pub fn Target.parse(moves: Moves, text: Str) -> Target {
  words = unicode.words(text)
  if words.is_empty() or words[0][0] is '(' | '[' { return :permutation(parse_argument(text)) }
  :recipe(words.map(word => parse_word(moves, text, word)))
}

fn parse_word(moves: Moves, argument: Str, word: Str) -> Word {
  (name, after) = word.cut('^')
  move = moves.names.find_where(known => known == name)
    else fail bad_argument(argument, "expected a move's name, but found '{word}'")
  power = parse_power(after else "1") else fail bad_argument(
    argument,
    "the power in '{word}' has to be an optional minus sign and 1 to {max_power_digits} digits",
  )
  Word { text: word, move, power }
}

fn parse_power(text: Str) -> Int? {
  digits = text.trim_prefix("-")
  if digits.size > max_power_digits { return none }
  times = try digits.parse_digits(10)
  if text.starts_with("-") { -times } else { times }
}

// Returns none if the target moves a point that no move does.
pub fn Target.row(self, moves: Moves) -> Row? {
  spec layout = moves.numbering.layout
  claim if result is some(row) { layout.is_row(row) }
  claim if self is :recipe(words) {
    result is some(row)
      and layout.unpacked(row) == made_by_words(moves, words)
      and is_reachable(layout.degree, layout.all_unpacked(moves.rows), layout.unpacked(row))
  }

  match self {
    :permutation(permutation) => moves.numbering.pack(permutation)
    :recipe(words) => multiply_out(moves, words)
  }
}

fn multiply_out(moves: Moves, words: [Word]) -> Row {
  spec degree = moves.numbering.layout.degree
  spec generators = moves.numbering.layout.all_unpacked(moves.rows)
  claim moves.numbering.layout.is_row(result)
    and moves.numbering.layout.unpacked(result) == made_by_words(moves, words)
  claim is_reachable(degree, generators, made_by_words(moves, words))

  layout = moves.numbering.layout
  var row = layout.identity()
  for word in words {
    power = layout.power(moves.rows[word.move], word.power)
    proof groups.power_is_reachable(degree, generators, word.move, word.power)
    proof groups.product_is_reachable(
      degree,
      generators,
      layout.unpacked(row),
      layout.unpacked(power),
    )
    row = layout.product(row, power)
  }

  row
}

// A target that's too far is sure to be reachable, but the memory limit came before its shortest
// recipe was found.
pub type Verdict = answered(Answer) | too_far

// The row is as `Target.row` gives it.
pub data Finding { row: Row?, verdict: Verdict }

// A target's own words show that it's reachable. But they may not be a shortest recipe, so they're
// never given as the answer.
pub fn Target.look_up(self, moves: Moves, search: Search) -> Finding {
  proved require search.progress is not :searching
  proved require search.layout == moves.numbering.layout and search.moves == moves.rows
  claim result.row == @row(moves)
  claim if self is :permutation(permutation) {
    result.verdict == :answered(recipes.answer(search, moves.numbering.pack(permutation)))
  }

  claim if self is :recipe(words) {
    match result.verdict {
      :answered(:reached(recipe)) =>
        is_shortest(search.layout.degree, search.generators(), recipe, made_by_words(moves, words))
      :too_far => search.progress is :out_of_memory
        and search.can_reach(made_by_words(moves, words))
        and search.lacks(made_by_words(moves, words))
      :answered(:unreachable | :undecided) => false
    }
  }

  row = @row(moves)
  answer = recipes.answer(search, row)
  is_too_far = self is :recipe(_) and answer is :undecided
  Finding { row, verdict: if is_too_far { :too_far } else { :answered(answer) } }
}
