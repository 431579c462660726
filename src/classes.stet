// Sorts the elements of a group into their conjugacy classes.
//
// It goes through them in the listing's order. Each one that's in no class yet is the nearest
// member of a new one.
import parallel
import ./allowance { Allowance, OutOfMemory, lists }
import ./gatherers { Gatherer }
import ./groups { conjugated }
import ./indexes { Index, Indexes }
import ./jobs
import ./orders
import ./rows { Row }
import ./tours { Tour }

part proofs/classes

// About what a kind takes, apart from its nearest members.
const kind_bytes = 256

// A nearest member takes 4 bytes, in a list that leaves smaller copies behind as it grows.
const nearest_bytes = 12

// While a recipe is worked out, each of its moves is in a list, and may be a run too.
const recipe_move_bytes = 16

const orders_per_job = 256

// The `count` classes that have the same order and size. It has the nearest members of the first
// few, in the listing's order.
pub data Kind { order: Size, size: Size, count: Size = 0, nearest: List<Index> = [] }

pub data Class { nearest: Index, size: Size }

// `by` is the first element that conjugates the class's nearest member into the target.
pub data Conjugation { target: Index, class: Class, by: Index }

// The kinds go by order, and then by size. A target that's unreachable has no conjugation.
pub data Classes { kinds: List<Kind>, targets: List<Conjugation?> = [] }

pub fn Classes.count(self) -> Int { @kinds.sum(kind => kind.count) }

// No member of its class takes fewer moves.
spec fn is_nearest(group: Indexes, index: Int) -> Bool {
  opaque

  every other: Int {
    not (group.share_a_class(index, other) and group.is_nearer(other, index))
  }
}

// It conjugates `from` into the target, and no element that takes fewer moves does.
spec fn is_nearest_conjugator(group: Indexes, by: Int, from: Int, target: [Int]) -> Bool {
  conjugated(group.element(from), group.element(by)) == target and every other: Int {
    if group.is_nearer(other, by) {
      conjugated(group.element(from), group.element(other)) != target
    }
  }
}

spec fn is_for(group: Indexes, conjugation: Conjugation?, target: Index?) -> Bool {
  opaque

  index = target else return conjugation is none
  known = conjugation else return false
  known.target == index
    and is_nearest(group, known.class.nearest)
    and is_nearest_conjugator(group, known.by, known.class.nearest, group.element(index))
}

// Keeps at most `max_rows` nearest members of each kind. A target is none if it's unreachable.
// Returns none if the work doesn't fit in the memory that the table leaves.
pub fn find(group: Indexes, targets: [Index?], max_rows: Size) -> Classes? {
  claim if result is some(found) {
    every kind in found.kinds {
      every nearest in kind.nearest { is_nearest(group, nearest) }
    }
  }

  claim if result is some(found) {
    found.targets.size == targets.size
      and every at, conjugation in found.targets { is_for(group, conjugation, targets[at]) }
  }

  var allowance = Allowance(group.search.spare_bytes())
  work_out(group, targets, max_rows, edit allowance) catch OutOfMemory(_) { return none }
}

fn work_out(
  group: Indexes,
  targets: [Index?],
  max_rows: Size,
  edit allowance: Allowance,
) -> Classes {
  claim if succeeds {
    every kind in result.kinds { has_nearest(group, kind) }
  }

  claim if succeeds {
    result.targets.size == targets.size
      and every at, conjugation in result.targets { is_for(group, conjugation, targets[at]) }
  }

  allowance.charge(recipe_move_bytes * group.search.depth)
  var tour = Tour(group, edit allowance), gatherer = Gatherer(group, edit allowance)
  var kinds = Map<(Size, Size), Kind>(), remaining = group.search.size
  var target_classes: List<Class?> = List.filled(targets.size, none)
  while remaining > 0 {
    invariant tour.is_through(group) and every index: Int {
      if tour.has_given(group, index) { gatherer.gathered.has(index) }
    }

    invariant target_classes.size == targets.size and are_nearest(group, target_classes)
    invariant every _, kind in kinds { has_nearest(group, kind) }

    batch = tour.next(group, edit allowance)
    found = new_classes(batch, targets, edit target_classes, edit gatherer, edit allowance)
    remaining -= found.sum(class => class.size)
    for at, order in orders_of(group, found) {
      invariant every _, kind in kinds { has_nearest(group, kind) }

      edit kind = kinds.get_or_insert((order, found[at].size), Kind { order, size: found[at].size })
      kind.add(found[at].nearest, max_rows, edit allowance)
    }
  }

  var sorted = List<Kind>()
  for _, kind in take kinds { sorted.push(kind) }
  sorted.sort_by(kind => (kind.order, kind.size))

  var conjugations = List<Conjugation?>()
  for at, target in targets {
    invariant tour.is_through(group) and conjugations.size == at
    invariant every done, conjugation in conjugations { is_for(group, conjugation, targets[done]) }

    if target is some(index) {
      class = target_classes[at] else panic("every element is in a class")
      by = first_conjugator(group, class.nearest, group.row(index), edit tour, edit allowance)
      conjugations.push(Conjugation { target: index, class, by })
    } else {
      conjugations.push(none)
    }
  }

  Classes { kinds: sorted, targets: conjugations }
}

// Gathers the classes that the batch is the first to meet, and notes which have targets.
fn new_classes(
  batch: [Index],
  targets: [Index?],
  edit target_classes: [Class?],
  edit gatherer: Gatherer,
  edit allowance: Allowance,
) -> List<Class> {
  spec group = old gatherer.group
  spec before = old gatherer.gathered
  proved require gatherer.has_whole_classes(), are_nearest(group, target_classes)
  proved require every at, index in batch {
    every other: Int {
      if group.is_nearer(other, index) { gatherer.gathered.has(other) or lists(batch[..at], other) }
    }
  }

  claim if succeeds {
    identical(gatherer.group, group) and gatherer.has_whole_classes() and every index: Int {
      if before.has(index) or lists(batch, index) { gatherer.gathered.has(index) }
    }
  }

  claim if succeeds {
    are_nearest(group, target_classes)
      and every class in result { is_nearest(group, class.nearest) }
  }

  var found = List<Class>()
  for turn, nearest in batch {
    invariant identical(gatherer.group, group) and gatherer.has_whole_classes()
    invariant every index: Int {
      if before.has(index) or lists(batch[..turn], index) { gatherer.gathered.has(index) }
    }

    invariant are_nearest(group, target_classes)
    invariant every class in found { is_nearest(group, class.nearest) }

    proof one_more_is_listed(batch, turn)
    if gatherer.gathered.has(nearest) { continue }
    prove every other: Int {
      if group.share_a_class(nearest, other) { not gatherer.gathered.has(other) }
    } by {
      group.classes_are_shared_back(nearest, other)
    }

    gatherer.gather(nearest, edit allowance)
    class = Class { nearest, size: gatherer.members.items.size }
    if gatherer.group.search.size % class.size != 0 { panic("a class's size divides the group's") }
    found.push(class)
    for at, target in targets {
      if target_classes[at] is none and target is some(index) and gatherer.gathered.has(index) {
        target_classes[at] = class
      }
    }
  }

  found
}

// The target has to be in the nearest member's class.
fn first_conjugator(
  group: Indexes,
  nearest: Index,
  target: Row,
  edit tour: Tour,
  edit allowance: Allowance,
) -> Index {
  spec element = group.search.layout.unpacked(target)
  proved require group.search.layout.is_row(target), tour.is_through(group)
  claim if succeeds {
    tour.is_through(group) and is_nearest_conjugator(group, result, nearest, element)
  }

  (layout, from) = (group.search.layout, group.row(nearest))
  tour.restart()
  loop {
    invariant tour.is_through(group) and every index: Int {
      if tour.has_given(group, index) and group.has(index) {
        conjugated(group.element(nearest), group.element(index)) != element
      }
    }

    batch = tour.next(group, edit allowance)
    at = first_to_turn(group, batch, from, target) else continue
    by = group.row(batch[at])
    undo = layout.inverse(by)
    proof groups.only_one_inverse(layout.degree, layout.unpacked(by), layout.unpacked(undo))
    if layout.product(layout.product(undo, from), by) != target {
      panic("elements with the same key are equal")
    }

    return batch[at]
  }
}

// Returns where the batch's first element is that conjugates `from` into `to`.
fn first_to_turn(group: Indexes, batch: [Index], from: [u64], to: [u64]) -> Size? {
  spec layout = group.search.layout
  proved require layout.is_row(from), layout.is_row(to)
  claim (result else 0) <= batch.size and every index: Int {
    if lists(batch[..result else batch.size], index) and group.has(index) {
      conjugated(layout.unpacked(from), group.element(index)) != layout.unpacked(to)
    }
  }

  parallel.map(batch, index => group.turns_into(index, from, to)).find(true)
}

fn orders_of(group: Indexes, classes: [Class]) -> List<Size> {
  parts = jobs.filled_by(classes.size.ceil_div(orders_per_job), job => {
    classes.chunk_up_to(job, orders_per_job).map(class => {
      order = orders.order_of(group.search.layout, group.row(class.nearest))
      Size(order.to_u64() else panic("an order divides the group's size"))
    })
  })

  parts.flat_map(part => part)
}

fn Kind.add(edit self, nearest: Index, max_rows: Size, edit allowance: Allowance) {
  if @count == 0 { allowance.charge(kind_bytes) }
  @count += 1
  if @nearest.size < max_rows {
    allowance.charge(nearest_bytes)
    @nearest.push(nearest)
  }
}
