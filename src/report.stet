// The words that the command prints. Each section but the first begins with an empty line.
import ./classes { Classes, Conjugation }
import ./indexes { Index, Indexes }
import ./moves { Moves }
import ./orders
import ./recipes { Answer, Cookbook, Run }
import ./rows { Row }
import ./search { Search }
import ./targets { Finding, Target, Verdict }

pub fn moves_text(moves: Moves) -> Text {
  var text = "Moves, applied from left to right:\n"
  for at, row in moves.rows {
    text.add("  {moves.names[at]} = {moves.numbering.cycles_text(row)}\n")
  }

  text
}

pub const list_heading = "\nmoves  order  element\n"

pub fn list_line(moves: Moves, depth: Size, row: [u64]) -> Text {
  order = orders.order_of(moves.numbering.layout, row).decimal()
  "{"{depth}".pad_start(5)}  {order.pad_start(5)}  {moves.numbering.cycles_text(row)}\n"
}

pub fn search_text(moves: Moves, search: Search) -> Text {
  proved require search.progress is not :searching

  "\n{summary(moves, search)}\n{order_table(search)}"
}

fn summary(moves: Moves, search: Search) -> Text {
  proved require search.progress is not :searching
  claim result.starts_with(size_line(search))

  labels = search.key_points().map(point => "{moves.numbering.labels[point]}")
  key_points = if labels.is_empty() { "none" } else { labels.join(" ") }
  at_least = if search.progress is :complete { "" } else { "at least " }
  size_line(search)
    + "Farthest element: {at_least}{search.depth.with_noun("move", "moves")}\n"
    + "Key points: {key_points}\n"
}

fn size_line(search: Search) -> Text {
  proved require search.progress is not :searching
  claim if search.progress is :out_of_memory {
    result.starts_with("Size (lower bound): at least {search.size.with_commas()}, ")
  }

  claim if search.progress is :complete { result == "Size: {search.size.with_commas()}\n" }

  count = search.size.with_commas()
  if search.progress is :complete { return "Size: {count}\n" }
  "Size (lower bound): at least {count}, since the memory limit was reached\n"
}

fn order_table(search: Search) -> Text {
  var lines: List<(Text, Text)> = [("order", "elements")]
  for entry in search.census() {
    lines.push((entry.order.decimal(), entry.count.with_commas()))
  }

  var order_width = 0, count_width = 0
  for (order, count) in lines {
    order_width = max(order_width, order.size)
    count_width = max(count_width, count.size)
  }

  scope = if search.progress is :complete { "" } else { ", among those found" }
  var text = "Repetitions that undo each element{scope}:\n"
  for (order, count) in lines {
    text.add("  {order.pad_start(order_width)}  {count.pad_start(count_width)}\n")
  }

  text
}

pub const max_class_rows = 200

pub const unknown_classes = "\nConjugacy classes: unknown, since the memory limit was reached\n"

// The classes of a group, of which at most `max_rows` are shown.
pub data FoundClasses { group: Indexes, classes: Classes, max_rows: Size }

pub fn print_classes<E>(moves: Moves, found: FoundClasses?, print: fn(Str) fails E) {
  if found is some(known) {
    print("\n{class_summary(known.classes)}")
    print_class_table(moves, known.group, known.classes, known.max_rows, print)
  } else {
    print(unknown_classes)
  }
}

fn class_summary(found: Classes) -> Text {
  var counts = Map<Size, Int>()
  for kind in found.kinds { counts.get_or_insert(kind.size, 0) += kind.count }
  terms = counts.keys().sorted().map(size => {
    times = if counts[size] == 1 { "" } else { "{counts[size].with_commas()}*" }
    "{times}{size.with_commas()}"
  })

  // An element commutes with all others exactly when it's alone in its class.
  center = counts.get(1) else panic("the identity is alone in its class")
  total = found.kinds.sum(kind => kind.count * kind.size)
  "Conjugacy classes: {found.count().with_commas()}\n"
    + "Center: {center.with_noun("element", "elements")}\n"
    + "Class equation: {total.with_commas()} = {terms.join(" + ")}\n"
}

// Prints a line at a time, since a listing may have millions of classes.
fn print_class_table<E>(
  moves: Moves,
  group: Indexes,
  found: Classes,
  max_rows: Size,
  print: fn(Str) fails E,
) {
  var lines: List<(Text, Text, [Index])> = [], row_count = 0
  var order_width = "order".size, size_width = "elements".size
  for kind in found.kinds {
    if row_count == max_rows { break }
    (order, size) = ("{kind.order}", kind.size.with_commas())
    (order_width, size_width) = (max(order_width, order.size), max(size_width, size.size))
    shown = kind.nearest.first_items(max_rows - row_count)
    row_count += shown.size
    lines.push((order, size, shown))
  }

  print("  {"order".pad_start(order_width)}  {"elements".pad_start(size_width)}  nearest member\n")
  var cookbook = Cookbook(group.search)
  for (order, size, shown) in lines {
    for nearest in shown {
      row = group.row(nearest)
      recipe = recipe_text(moves, cookbook.runs_for(row))
      print("  {order.pad_start(order_width)}  {size.pad_start(size_width)}  ")
      print("{moves.numbering.cycles_text(row)}: {recipe}\n")
    }
  }

  hidden = found.count() - row_count
  if hidden > 0 {
    print("  and {hidden.with_noun("more class", "more classes")}\n")
  }
}

pub const recipes_heading = "\nShortest recipes:\n"

pub fn recipe_line(moves: Moves, target: Target, finding: Finding) -> Text {
  "  {target_text(moves, target, finding.row)}: {verdict_text(moves, finding.verdict)}\n"
}

pub fn print_target_classes<E>(
  moves: Moves,
  found: FoundClasses,
  targets: [Target],
  print: fn(Str) fails E,
) {
  if not targets.is_empty() { print("\nClasses of the targets:\n") }
  for at, conjugation in found.classes.targets {
    start = target_text(moves, targets[at], conjugation.map(known => found.group.row(known.target)))
    print("  {start}: {conjugation_text(moves, found.group, conjugation)}\n")
  }
}

fn conjugation_text(moves: Moves, group: Indexes, conjugation: Conjugation?) -> Text {
  some(Conjugation { class, by, .. }) = conjugation else return "unreachable"
  start = "in a class of {class.size.with_commas()}, as"
  row = group.row(by)
  if row == group.search.layout.identity() { return "{start} its nearest member" }
  recipe = answer_text(moves, recipes.answer(group.search, row))
  "{start} {moves.numbering.cycles_text(group.row(class.nearest))} conjugated by {recipe}"
}

// Returns how a line about the target begins. The row is the target's own.
pub fn target_text(moves: Moves, target: Target, row: Row?) -> Text {
  match target {
    :permutation(permutation) => permutation.cycles_text()
    :recipe(words) => {
      cycles = moves.numbering.cycles_text(row else panic("a recipe makes a row"))
      "{words.map(word => word.text).join(" ")} = {cycles}"
    }
  }
}

fn verdict_text(moves: Moves, verdict: Verdict) -> Text {
  claim (result == "unreachable") == (verdict is :answered(:unreachable))

  match verdict {
    :answered(answer) => answer_text(moves, answer)
    :too_far => "reachable, but the memory limit was reached before a shortest recipe was found"
  }
}

fn answer_text(moves: Moves, answer: Answer) -> Text {
  claim (result == "unreachable") == (answer is :unreachable)

  match answer {
    :reached(recipe) => recipe_text(moves, recipes.runs_of(recipe))
    :unreachable => "unreachable"
    :undecided => "unknown, since the memory limit was reached before it was found"
  }
}

fn recipe_text(moves: Moves, runs: [Run]) -> Text {
  var text = if runs.is_empty() { "do nothing " } else { "" }
  for run in runs { text.add("{moves.power_text(run.move, run.times)} ") }
  text.add("({runs.sum(run => Int(run.times)).with_noun("move", "moves")})")
  text
}
