// The spec's method, one product at a time. It fixes the answers that the group alone doesn't: the
// order of the elements, the key's points, where the limit falls, and which recipe is chosen. This
// calls none of the program's code.
import ./model { Images }

// `indexes` leads from each element's key to its place in `elements` and `depths`.
pub data PlainSearch {
  elements: List<Images> = [],
  depths: List<Int> = [],
  key_points: List<Int> = [],
  indexes: Map<List<Int>, Int> = Map(),
  is_complete: Bool = false,
}

pub fn PlainSearch.new(degree: Size, moves: [Images], capacity: Int) -> PlainSearch {
  var search = PlainSearch {}, next = 0
  search.add(model.identity(degree), 0)
  while next < search.elements.size {
    for move in moves {
      product = model.product(search.elements[next], move)
      if search.find(product) is not none { continue }
      if search.elements.size == capacity { return search }
      search.add(product, search.depths[next] + 1)
    }

    next += 1
  }

  search.is_complete = true
  search
}

fn PlainSearch.key(self, element: [Int]) -> List<Int> { @key_points.map(point => element[point]) }

pub fn PlainSearch.find(self, element: [Int]) -> Int? {
  index = try @indexes.get(@key(element))
  if @elements[index] == element { index } else { none }
}

fn PlainSearch.add(edit self, element: Images, depth: Int) {
  if @indexes.get(@key(element)) is some(other) {
    @key_points.push(element.common_prefix(@elements[other]).size)
    @indexes = Map.of_pairs(List.filled_by(@elements.size, at => (@key(@elements[at]), at)))
  }

  @indexes.put(@key(element), @elements.size)
  @elements.push(element)
  @depths.push(depth)
}

// Each move is the one that leaves the earliest element still to be made.
pub fn PlainSearch.recipe(self, moves: [Images], target: [Int]) -> List<Int>? {
  inverses = moves.map(move => model.inverse(move))
  var recipe = List<Int>(), remaining = try @find(target)
  while remaining != 0 {
    rests = inverses.map(inverse => @find(model.product(inverse, @elements[remaining])))
    remaining = rests.filter_map(rest => rest).min() else panic("some move led to it")
    recipe.push(rests.find(remaining) else panic("it's one of them"))
  }

  recipe
}

pub data PlainClass { order: Int, members: Set<Images>, nearest: Images }

// Returns the classes of a complete search by order, then size, and then their nearest members.
pub fn PlainSearch.classes(self) -> List<PlainClass> {
  var classes = List<PlainClass>(), classed = Set<Images>()
  for nearest in @elements {
    if classed.has(nearest) { continue }
    members = model.class_of(nearest, @elements)
    classed.add_all(members)
    classes.push(PlainClass { order: model.repetitions_to_undo(nearest), members, nearest })
  }

  classes.sorted_by(class => (class.order, class.members.size))
}
