// Parallel loops that stay on one core when there's little to do. A group may have a million levels
// of a few elements each, and then calling on the other cores would cost more than the work.
import parallel

// They cut a list of that size into parts.
pub spec fn are_bounds(bounds: [Int], size: Int) -> Bool {
  bounds.size >= 1 and every later in 0..bounds.size {
    every earlier in 0..later + 1 { 0 <= bounds[earlier] <= bounds[later] <= size }
  }
}

pub inline fn each<T: Any>(edit items: [T], run: pure fn(Int, edit T)) {
  if items.size == 1 { run(0, edit items[0]) } else { items.parallel_each(run) }
}

pub inline fn filled_by<U: Owned>(count: Size, run: pure fn(Int) -> U) -> List<U> {
  if count == 1 { [run(0)] } else { parallel.filled_by(count, run) }
}

pub inline fn map_parts<T: Any + Owned, U: Owned>(
  edit items: [T],
  bounds: [Int],
  is_small: Bool,
  run: pure fn(Int, edit [T]) -> U,
) -> List<U> {
  if not is_small { return parallel.map_parts(edit items, bounds, run) }
  List.filled_by(bounds.size - 1, at => run(at, edit items[bounds[at]..bounds[at + 1]]))
}
