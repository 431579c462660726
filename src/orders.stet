// An element's order is how many repetitions undo it: the least common multiple of the lengths of
// its cycles. On a few hundred points, that can already be too large for 64 bits.
import big { Nat }
import parallel
import random
import ./lanes { Lanes }
import ./rows { Degree, Layout, Row }

const census_parts = 16

// Small permutations wait until there are this many, and are then measured in one vector loop.
const pending_limit = 64

const recent_log = 12

// About what an element adds to a census and its report, if no other has its order.
const bytes_per_order = 320

const sample_size = 64

pub data OrderCount { order: Nat, count: Int }

// Bit n - 1 is set if there's a cycle of length n, for each n from 2 on.
type LengthBits = u64

// Counts elements by their orders. For small permutations it counts sets of lengths instead, since
// few of those occur, and `recent` is a cache in front of that count.
pub type Census {
  degree: Degree,
  longest_cycle: Int,
  pending: List<Lanes> = [],
  pending_counts: List<Int> = [],
  recent: List<(LengthBits, Int)> = [],
  by_lengths: Map<LengthBits, Int> = Map(),
  by_order: Map<Nat, Int> = Map(),
  scratch: List<u32> = [],
}

// Returns how many elements have each order, from the smallest order up. Each job adds some of
// them, and all are products of the moves.
pub fn census(
  layout: Layout,
  moves: [Row],
  jobs: Size,
  run_job: pure fn(edit Census, Size),
) -> List<OrderCount> {
  longest_cycle = largest_orbit(layout, moves)
  parts = parallel.filled_by(min(jobs, census_parts), first => {
    var part = Census { degree: layout.degree, longest_cycle }
    for job in first..jobs by census_parts { run_job(edit part, job) }
    part.finish()
    (part.by_lengths, part.by_order)
  })

  var by_lengths = Map<LengthBits, Int>(), by_order = Map<Nat, Int>()
  for (part_by_lengths, part_by_order) in parts {
    for lengths, count in part_by_lengths { by_lengths.get_or_insert(lengths, 0) += count }
    for order, count in part_by_order { by_order.get_or_insert(order, 0) += count }
  }

  for lengths, count in by_lengths { by_order.get_or_insert(order_from_bits(lengths), 0) += count }
  var counts = by_order.map((order, count) => OrderCount { order, count })
  counts.sort_with((a, b) => a.order.compare(b.order) < 0)
  counts
}

// Returns the memory to set aside for each element's part in a census.
//
// Orders divide the group's size. So if a sample of them has a common multiple of at most
// `max_size`, there are probably few, and otherwise the group is sure to be larger than that.
pub fn census_price(layout: Layout, moves: [Row], max_size: Size) -> Size {
  proved require layout.are_rows(moves)

  var rng = random.new(0), element = layout.identity(), multiple = Nat.from_u64(1)
  for _ in 0..sample_size {
    if moves.is_empty() { break }
    element = layout.product(element, moves[rng.below(moves.size)])
    multiple = common_multiple(multiple, order_of(layout, element))
  }

  if multiple.compare(Nat.from_u64(u64(max_size))) > 0 { bytes_per_order } else { 0 }
}

// A cycle stays among the points that the moves can carry its first point to.
fn largest_orbit(layout: Layout, moves: [Row]) -> Int {
  var seen = List.filled(layout.degree, false), largest = 0
  for start in 0..layout.degree {
    var reached: List<Degree> = [start], size = 0
    while reached.pop() is some(point) {
      if seen[point] { continue }
      seen[point] = true
      size += 1
      for move in moves { reached.push(layout.image(move, point)) }
    }

    largest = max(largest, size)
  }

  largest
}

// Counts that many elements with the order of the given permutation.
pub inline fn Census.add(edit self, count: Int, image_of: fn(Degree) -> Int) {
  if @degree <= lanes.max_degree {
    var permutation = lanes.identity<64>()
    for point in 0..@degree { permutation[point] = u8(image_of(point)) }
    @add_lanes(count, permutation)
  } else {
    @scratch.grow_to(@degree, 0)
    for point in 0..@degree { @scratch[point] = u32(image_of(point)) }
    @by_order.get_or_insert(unwind(edit @scratch), 0) += count
  }
}

pub inline fn Census.add_lanes(edit self, count: Int, permutation: Lanes) {
  @pending.push(permutation)
  @pending_counts.push(count)
  if @pending.size == pending_limit { @count_pending() }
}

simd fn Census.count_pending(edit self) {
  if @degree <= 16 {
    @count_pending_in<16, 4>()
  } else if @degree <= 32 {
    @count_pending_in<32, 5>()
  } else if @longest_cycle <= 32 {
    @count_pending_in<64, 5>()
  } else {
    @count_pending_in<64, 6>()
  }

  @pending.clear()
  @pending_counts.clear()
}

// The loops are kept apart so that the processor can overlap many passes of each.
inline fn Census.count_pending_in<n, rounds>(edit self) {
  for edit permutation in @pending {
    lengths = lanes.cycle_lengths<n, rounds>(permutation)
    for at in 0..n { permutation[at] = lengths[at] }
  }

  var sets = [u64(0); pending_limit]
  for turn, lengths in @pending { sets[turn] = length_bits<n, rounds>(lengths) }

  @recent.grow_to(1 << recent_log, (0, 0))
  for turn, count in @pending_counts {
    edit entry = @recent[Int((sets[turn] *% 0x9e37_79b9_7f4a_7c15) >> (64 - recent_log))]
    if entry.0 != sets[turn] {
      if entry.1 > 0 { @by_lengths.get_or_insert(entry.0, 0) += entry.1 }
      entry = (sets[turn], 0)
    }

    entry.1 += count
  }
}

inline fn length_bits<n, rounds>(lengths: Lanes) -> LengthBits {
  var short: u32 = 0, long: u64 = 0
  if rounds <= 5 {
    for at in 0..n { short |= u32(1) << Int(lengths[at] & 31) }
  } else {
    for at in 0..n { long |= u64(1) << Int(lengths[at] & 63) }
  }

  u64(short) | long
}

fn Census.finish(edit self) {
  @count_pending()
  for (lengths, count) in @recent {
    if count > 0 { @by_lengths.get_or_insert(lengths, 0) += count }
  }
}

pub fn order_of(layout: Layout, row: [u64]) -> Nat {
  var images = List.filled_by(layout.degree, point => u32(layout.image(row, point)))
  unwind(edit images)
}

// Returns the permutation's order, and leaves the identity in its place.
fn unwind(edit images: [u32]) -> Nat {
  var multiple = CommonMultiple {}, last_length = 1, unseen = images.size, start: u32 = 0
  while unseen > 0 and start < images.size {
    var length = 1, point = images[start]
    while point != start {
      point = replace(edit images[point], point)
      length += 1
    }

    if length > 1 {
      images[start] = start
      unseen -= length
      if length != last_length { multiple.include(length) }
      last_length = length
    }

    start += 1
  }

  multiple.value()
}

fn order_from_bits(lengths: u64) -> Nat {
  var multiple = CommonMultiple {}
  for bit in 0..64 {
    if (lengths >> bit) & 1 == 1 { multiple.include(bit + 1) }
  }

  multiple.value()
}

// The least common multiple of `small` and `large`. It needs no big arithmetic until an Int
// overflows.
type CommonMultiple { small: Int = 1, large: Nat? = none }

fn CommonMultiple.include(edit self, length: Int) {
  if @small.checked_mul(length / @small.gcd(length)) is some(multiple) {
    @small = multiple
  } else {
    @large = @value()
    @small = length
  }
}

fn CommonMultiple.value(self) -> Nat {
  small = Nat.from_u64(u64(@small))
  large = @large else return small
  common_multiple(large, small)
}

fn common_multiple(a: Nat, b: Nat) -> Nat {
  division = b.div_rem(a.gcd(b)) else panic("an order is never zero")
  a.mul(division.quotient)
}
