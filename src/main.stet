// permgroup [OPTIONS] PERMUTATION...
import cli
import io
import settings
import system
import ./classes
import ./indexes { Indexes }
import ./limits { Limit, Pricing }
import ./moves { BadArgument, Moves }
import ./report { FoundClasses }
import ./search { Search }
import ./targets { Target }

// Explores the group of all rearrangements that the given permutations can make.
// Quote each one, as in: permgroup '(1 2)' 'r=(1 2 3 4)'
data Options {
  // cycles, as in '(1 2 3)(4 5)', or where each point goes,
  // as in '[2 3 1 5 4]'. Put NAME= in front to name it
  permutations: Arguments,
  // find a shortest recipe for this permutation, which may itself be
  // a recipe of moves' names and powers, as in 'r a r^-1 a^3'
  targets: List<Text>,
  inverses: Bool,  // count undoing a given permutation as one move
  list: Bool,      // write out every element, with its fewest moves and its order
  // show the conjugacy classes, the center and the class equation,
  // and how each target is a conjugate of its class's nearest member
  classes: Bool,
  // the most that the table and the work on classes may take,
  // such as 500M or 8G
  memory: Text = "1G",
}

type Arguments = List<Text> where it.size > 0

Options is cli.Cli {
  permutations as "PERMUTATION",
  targets as "-t --target TARGET",
  inverses as "-i --inverses",
  list as "-l --list",
  classes as "-c --classes",
  memory as "-m --memory SIZE"
}

fn start_search(moves: Moves, memory: Str, pricing: Pricing) -> Search {
  claim if succeeds {
    result.layout == moves.numbering.layout
      and result.moves == moves.rows
      and settings.SizeBase.binary.parse_size(memory) is some(size)
      and Limit.within(result.layout, size, pricing) == result.limit
  }

  bytes = settings.SizeBase.binary.parse_size(memory)
    else fail BadArgument { message: "--memory has to be a size, such as 500M or 8G" }
  limit = Limit.within(moves.numbering.layout, bytes, pricing)
    else fail BadArgument { message: "--memory is too small for even one element" }
  Search(moves.numbering.layout, moves.rows, limit)
}

// Returns none if the work doesn't fit in what the table leaves of the limit.
fn find_classes(
  moves: Moves,
  group: Indexes,
  targets: [Target],
  is_listing: Bool,
) -> FoundClasses? {
  proved require group.search.layout == moves.numbering.layout

  max_rows = if is_listing { group.search.size } else { report.max_class_rows }
  wanted = targets.map(target => group.find(try target.row(moves)))
  FoundClasses { group, classes: try classes.find(group, wanted, max_rows), max_rows }
}

fn explore(options: Options) {
  var given = Moves.parse(options.permutations)
  if options.inverses { given.add_inverses() }
  targets = options.targets.map(target => Target.parse(given, target))

  // Nobody wants a listing to be longer than the full price allows.
  var search = start_search(given, options.memory, if options.list { :full } else { :real })
  io.with_stdout(print => {
    print(report.moves_text(given))
    if options.list {
      print(report.list_heading)
      search.run_and_visit((depth, row) => print(report.list_line(given, depth, row)))
    } else {
      search.run()
    }

    print(report.search_text(given, search))

    var found: FoundClasses? = none
    if options.classes and search.progress is :complete {
      search.compact()
      found = find_classes(given, Indexes(search), targets, options.list)
    }

    if options.classes { report.print_classes(given, found, text => print(text)) }
    if not targets.is_empty() { print(report.recipes_heading) }
    for target in targets {
      print(report.recipe_line(given, target, target.look_up(given, search)))
    }

    if found is some(known) {
      report.print_target_classes(given, known, targets, text => print(text))
    }
  })
}

fn main() -> u8 {
  options = cli.read<Options>("permgroup") catch error { return cli.report(error) }
  explore(options) catch error {
    return match error {
      BadArgument(bad) => io.report(2, "permgroup: {system.unquoted_line(bad.message)}")
      io.Error(lost) => io.report(3, "permgroup: the output is incomplete: {lost}")
    }
  }

  0
}
