// The words that the command prints.
import ./moves { Moves }
import ./orders
import ./recipes { Answer, Recipe }
import ./search { Search }

pub fn moves_text(moves: Moves) -> Text {
  var text = "Moves, applied from left to right:\n"
  for at, row in moves.rows {
    text.add("  {moves.names[at]} = {moves.numbering.cycles_text(row)}\n")
  }

  text
}

pub const list_heading = "moves  order  element\n"

pub fn list_line(moves: Moves, depth: Size, row: [u64]) -> Text {
  order = orders.order_of(moves.numbering.layout, row).decimal()
  "{"{depth}".pad_start(5)}  {order.pad_start(5)}  {moves.numbering.cycles_text(row)}\n"
}

pub fn summary(moves: Moves, search: Search) -> Text {
  proved require search.progress is not :searching
  claim result.starts_with(size_line(search))

  labels = search.key_points().map(point => "{moves.numbering.labels[point]}")
  key_points = if labels.is_empty() { "none" } else { labels.join(" ") }
  at_least = if search.progress is :complete { "" } else { "at least " }
  size_line(search)
    + "Farthest element: {at_least}{search.depth.with_noun("move", "moves")}\n"
    + "Key points: {key_points}\n"
}

fn size_line(search: Search) -> Text {
  proved require search.progress is not :searching
  claim if search.progress is :out_of_memory {
    result.starts_with("Size (lower bound): at least {search.size.with_commas()}, ")
  }

  claim if search.progress is :complete { result == "Size: {search.size.with_commas()}\n" }

  count = search.size.with_commas()
  if search.progress is :complete { return "Size: {count}\n" }
  "Size (lower bound): at least {count}, since the memory limit was reached\n"
}

pub fn order_table(search: Search) -> Text {
  var lines: List<(Text, Text)> = [("order", "elements")]
  for entry in search.census() {
    lines.push((entry.order.decimal(), entry.count.with_commas()))
  }

  var order_width = 0, count_width = 0
  for (order, count) in lines {
    order_width = max(order_width, order.size)
    count_width = max(count_width, count.size)
  }

  scope = if search.progress is :complete { "" } else { ", among those found" }
  var text = "Repetitions that undo each element{scope}:\n"
  for (order, count) in lines {
    text.add("  {order.pad_start(order_width)}  {count.pad_start(count_width)}\n")
  }

  text
}

pub fn answer_text(moves: Moves, answer: Answer) -> Text {
  claim (result == "unreachable") == (answer is :unreachable)

  match answer {
    :reached(recipe) => "{recipe_text(moves, recipe)} ({recipe.size.with_noun("move", "moves")})"
    :unreachable => "unreachable"
    :undecided => "unknown, since the memory limit was reached before it was found"
  }
}

fn recipe_text(moves: Moves, recipe: Recipe) -> Text {
  var text = ""
  for run in recipe.chunks_by(move => move) {
    if not text.is_empty() { text.push(' ') }
    text.add(moves.power_text(run[0], run.size))
  }

  if text.is_empty() { "do nothing" } else { text }
}
