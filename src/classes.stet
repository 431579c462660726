// Sorts the elements of a group into their conjugacy classes.
//
// It goes through them in the listing's order. Each one that's in no class yet is the nearest
// member of a new one.
import parallel
import ./allowance { Allowance, OutOfMemory }
import ./gatherers { Gatherer }
import ./indexes { Index, Indexes }
import ./jobs
import ./orders
import ./rows { Layout, Row }
import ./search { Search }
import ./tours { Tour }

// About what a kind takes, apart from its nearest members.
const kind_bytes = 256

// A nearest member takes 4 bytes, in a list that leaves smaller copies behind as it grows.
const nearest_bytes = 12

// While a recipe is worked out, each of its moves is in a list, and may be a run too.
const recipe_move_bytes = 16

const orders_per_job = 256

// The `count` classes that have the same order and size. It has the nearest members of the first
// few, in the listing's order.
pub data Kind { order: Size, size: Size, count: Size = 0, nearest: List<Index> = [] }

pub data Class { nearest: Index, size: Size }

// `by` is the first element that conjugates the class's nearest member into some target.
pub data Conjugation { class: Class, by: Index }

// The kinds go by order, and then by size. A target that's unreachable has no conjugation.
pub data Classes { kinds: List<Kind>, targets: List<Conjugation?> = [] }

pub fn Classes.count(self) -> Int { @kinds.sum(kind => kind.count) }

spec fn are_rows(layout: Layout, targets: [Row?]) -> Bool {
  every target in targets {
    if target is some(row) { layout.is_row(row) }
  }
}

// Keeps at most `max_rows` nearest members of each kind. Returns none if the search or this work
// reaches the memory limit.
pub fn find(search: Search, targets: [Row?], max_rows: Size) -> Classes? {
  proved require are_rows(search.layout, targets)

  if search.progress is not :complete { return none }
  var allowance = Allowance(search.spare_bytes())
  work_out(Indexes(search), targets, max_rows, edit allowance) catch OutOfMemory(_) { return none }
}

fn work_out(group: Indexes, targets: [Row?], max_rows: Size, edit allowance: Allowance) -> Classes {
  proved require are_rows(group.search.layout, targets)

  allowance.charge(recipe_move_bytes * group.search.depth)
  var tour = Tour(group, edit allowance), gatherer = Gatherer(group, edit allowance)
  var kinds = Map<(Size, Size), Kind>(), remaining = group.search.size
  wanted = targets.map(target => group.find(try target))
  var target_classes: List<Class?> = List.filled(targets.size, none)
  while remaining > 0 {
    invariant gatherer.has_whole_classes()

    var found = List<Class>()
    for nearest in tour.next(group, edit allowance) {
      invariant gatherer.has_whole_classes()

      if gatherer.gathered.has(nearest) { continue }
      gatherer.gather(nearest, edit allowance)
      size = gatherer.members.items.size
      if group.search.size % size != 0 { panic("a class's size divides the group's") }
      found.push(Class { nearest, size })
      remaining -= size
      for at, edit class in target_classes {
        if class is none and wanted[at] is some(index) and gatherer.gathered.has(index) {
          class = Class { nearest, size }
        }
      }
    }

    for at, order in orders_of(group, found) {
      tally(edit kinds, found[at], order, max_rows, edit allowance)
    }
  }

  var sorted = List<Kind>()
  for _, kind in take kinds { sorted.push(kind) }
  sorted.sort_by(kind => (kind.order, kind.size))
  var conjugations = List<Conjugation?>()
  for at, target in targets {
    conjugations.push(
      if target is some(row) and target_classes[at] is some(class) {
        Conjugation {
          class,
          by: first_conjugator(group, class.nearest, row, edit tour, edit allowance),
        }
      } else {
        none
      }
    )
  }

  Classes { kinds: sorted, targets: conjugations }
}

// The target has to be in the nearest member's class.
fn first_conjugator(
  group: Indexes,
  nearest: Index,
  target: Row,
  edit tour: Tour,
  edit allowance: Allowance,
) -> Index {
  proved require group.search.layout.is_row(target)

  (layout, from) = (group.search.layout, group.row(nearest))
  tour.restart()
  loop {
    batch = tour.next(group, edit allowance)
    at = parallel.find_where(batch, index => group.turns_into(index, from, target)) else continue
    first = batch[at]
    by = group.row(first)
    if layout.product(from, by) != layout.product(by, target) {
      panic("elements with the same key are equal")
    }

    return first
  }
}

fn orders_of(group: Indexes, classes: [Class]) -> List<Size> {
  parts = jobs.filled_by(classes.size.ceil_div(orders_per_job), job => {
    classes.chunk_up_to(job, orders_per_job).map(class => {
      order = orders.order_of(group.search.layout, group.row(class.nearest))
      Size(order.to_u64() else panic("an order divides the group's size"))
    })
  })

  parts.flat_map(part => part)
}

fn tally(
  edit kinds: Map<(Size, Size), Kind>,
  class: Class,
  order: Size,
  max_rows: Size,
  edit allowance: Allowance,
) {
  edit kind = kinds.get_or_insert((order, class.size), Kind { order, size: class.size })
  if kind.count == 0 { allowance.charge(kind_bytes) }
  kind.count += 1
  if kind.nearest.size < max_rows {
    allowance.charge(nearest_bytes)
    kind.nearest.push(class.nearest)
  }
}
