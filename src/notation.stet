// Permutations as people write them, and the way between those and packed rows.
import scan { Scanner }
import ./groups
import ./rows { Degree, Layout, Row }

const digits = ascii_set("0123456789")

// Where each point goes, by the user's numbers for them. Points that stay put are left out.
pub type Permutation { images: Map<Int, Int> }
  claim every point, image in @images { point != image }

pub spec fn Permutation.image(self, point: Int) -> Int { @images.get(point) else point }

// Reads disjoint cycles, as in (1 2 3)(4 5), or where each of the points from 1 on goes, as in
// [2 3 1 5 4].
pub fn parse(text: Str) -> Permutation {
  var scanner = scan.new(text)
  var images = if scanner.eat_token("[") {
    read_images(edit scanner)
  } else {
    read_cycles(edit scanner)
  }

  scanner.expect_end()
  images.retain((point, image) => point != image)
  Permutation { images }
}

fn read_cycles(edit scanner: Scanner) -> Map<Int, Int> {
  if scanner.skip_to_token() != '(' {
    fail scanner.error("expected a permutation, such as (1 2 3)(4 5) or [2 3 1 5 4]")
  }

  var images = Map<Int, Int>()
  while scanner.eat_token("(") {
    cycle = read_points(edit scanner, ")")

    // Many textbooks write (123) for (1 2 3), so taking it as one point would quietly change the
    // group.
    if cycle.size == 1 and cycle[0] >= 10 {
      fail scanner.error(
        "({cycle[0]}) is ambiguous: put spaces between points, or leave out one that stays put"
      )
    }

    for at, point in cycle {
      if images.has(point) {
        fail scanner.error("{point} appears twice, but cycles have to be disjoint")
      }

      images[point] = cycle[(at + 1) % cycle.size]
    }
  }

  images
}

fn read_images(edit scanner: Scanner) -> Map<Int, Int> {
  listed = read_points(edit scanner, "]")
  if listed.sorted() != List.filled_by(listed.size, at => at + 1) {
    fail scanner.error("the list has to have each number from 1 to {listed.size} once")
  }

  Map.of_pairs(List.filled_by(listed.size, at => (at + 1, listed[at])))
}

fn read_points(edit scanner: Scanner, closer: Str) -> List<Int> {
  var points = List<Int>()
  while not scanner.eat_token(closer) {
    if not points.is_empty() { _ = scanner.eat_token(",") }
    word = scanner.eat_word(digits)
    if word.is_empty() { fail scanner.error("expected numbers, and then {closer}") }
    if word.size > 1 and word.starts_with("0") {
      fail scanner.error("{word} is ambiguous: put spaces between points, or leave out the 0")
    }

    points.push(word.to_int() else fail scanner.error("{word} is too large"))
  }

  points
}

// The points that some permutation moves, in rising order. A row's point p is the user's labels[p],
// so rows stay small however large the user's numbers are.
pub type Numbering { pub readonly labels: List<Int>, pub readonly layout: Layout }
  claim @layout.degree == @labels.size
  claim every later in 0..@labels.size {
    every earlier in 0..later { @labels[earlier] < @labels[later] }
  }

pub fn Numbering.new(permutations: [Permutation]) -> Numbering {
  claim every label: Int {
    result.labels.has(label) == permutations.any(given => given.images.has(label))
  }

  var labels = permutations.flat_map(permutation => permutation.images.keys()).sorted()
  labels.dedup()
  Numbering { layout: Layout(labels.size), labels }
}

// Returns none if the permutation moves a point that has no number here.
pub fn Numbering.pack(self, permutation: Permutation) -> Row? {
  claim if result is some(row) { @layout.is_row(row) }
  claim (result is not none)
    == every from, to in permutation.images { @labels.has(from) and @labels.has(to) }

  // The row does to the points just what the permutation does to their labels.
  claim if result is some(row) {
    every point, image in @layout.unpacked(row) {
      @labels.get(image) == permutation.image(@labels[point])
    }
  }

  var images = List.filled_by(@labels.size, point => point)
  for from, to in permutation.images {
    invariant images.size == @labels.size and every point, label in @labels {
      @labels.get(images[point]) == if _rest.has(label) { label } else { permutation.image(label) }
    }

    images[try @point_for(from)] = try @point_for(to)
  }

  if not is_permutation_of_points(images) { panic("what was read is a permutation") }
  @layout.pack(images)
}

// The proofs about the search start from this check, since reading is only tested.
fn is_permutation_of_points(images: [Int]) -> Bool {
  claim if result { groups.permutes(images.size, images) }

  var is_taken = List.filled(images.size, false)
  for image in images {
    if is_taken.get(image) != false { return false }
    is_taken[image] = true
  }

  true
}

fn Numbering.point_for(self, label: Int) -> Int? {
  claim if result is some(point) { @labels.get(point) == label } else { not @labels.has(label) }

  point = @labels.partition_point(other => other < label)
  if @labels.get(point) == label { point } else { none }
}

// Each cycle begins with its smallest point, and the identity is ().
pub fn Numbering.cycles_text(self, row: [u64]) -> Text {
  var text = "", seen = List.filled(@layout.degree, false)
  for start in 0..@layout.degree {
    var point: Degree = @layout.image(row, start)
    if seen[start] or point == start { continue }
    text.add("({@labels[start]}")
    while point != start {
      seen[point] = true
      text.add(" {@labels[point]}")
      point = @layout.image(row, point)
    }

    text.push(')')
  }

  if text.is_empty() { "()" } else { text }
}

pub fn Permutation.cycles_text(self) -> Text {
  numbering = Numbering([self])
  numbering.cycles_text(numbering.pack(self) else panic("its own points are numbered"))
}
