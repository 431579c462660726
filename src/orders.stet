// An element's order is how many repetitions undo it: the least common multiple of the lengths of
// its cycles. On a few hundred points, that can already be too large for 64 bits.
import big { Nat }
import parallel
import ./elements { Elements }
import ./rows { Degree, Layout }

const census_parts = 32

pub data OrderCount { order: Nat, count: Int }

// Returns how many elements have each order, from the smallest order up.
pub fn census(elements: Elements) -> List<OrderCount> {
  var by_order = Map<Nat, Int>()
  if elements.layout.degree <= 64 {
    // Few sets of lengths occur, so counting those first saves working out each element's order.
    for lengths, count in tally(elements, row => cycle_length_bits(elements.layout, row)) {
      by_order.get_or_insert(order_from_bits(lengths), 0) += count
    }
  } else {
    by_order = tally(elements, row => order_of(elements.layout, row))
  }

  var counts = by_order.map((order, count) => OrderCount { order, count })
  counts.sort_with((a, b) => a.order.compare(b.order) < 0)
  counts
}

fn tally<K: Key + Owned + Copy>(elements: Elements, classify: pure fn([u64]) -> K) -> Map<K, Int> {
  parallel.fold(
    elements.size,
    census_parts,
    Map<K, Int>(),
    (edit counts, index) => { counts.increment(classify(elements.row(index))) },
    (edit counts, take part) => {
      for class, count in part { counts.get_or_insert(class, 0) += count }
    },
  )
}

pub fn order_of(layout: Layout, row: [u64]) -> Nat {
  var seen = List.filled(layout.degree, false), multiple = CommonMultiple {}
  for start in 0..layout.degree {
    var length = 0, point: Degree = start
    while not seen[point] {
      seen[point] = true
      point = layout.image(row, point)
      length += 1
    }

    if length > 1 { multiple.include(length) }
  }

  multiple.value()
}

// Bit n - 1 of the result is set if there's a cycle of length n. This takes exactly one step for
// each point, and has no branch that depends on the row, since where a cycle ends is unpredictable.
inline fn cycle_length_bits(layout: Layout, row: [u64]) -> u64 {
  require layout.degree <= 64

  var lengths: u64 = 0, length_bit: u64 = 1, unseen = ~u64(0), point = 0
  for _ in 0..layout.degree {
    unseen &= ~(u64(1) << point)
    next = layout.image(row, point)
    is_open = u64(0) -% ((unseen >> next) & 1)  // All ones, or zero if this step closes the cycle.
    lengths |= length_bit & ~is_open
    length_bit = select(is_open, length_bit <<% 1, 1)
    point = Int(select(is_open, u64(next), u64(unseen.trailing_zeros())))
  }

  lengths
}

inline fn select(mask: u64, if_set: u64, if_clear: u64) -> u64 {
  (if_set & mask) | (if_clear & ~mask)
}

fn order_from_bits(lengths: u64) -> Nat {
  var multiple = CommonMultiple {}
  for bit in 0..64 {
    if (lengths >> bit) & 1 == 1 { multiple.include(bit + 1) }
  }

  multiple.value()
}

// The least common multiple of `small` and `large`. It needs no big arithmetic until an Int
// overflows.
type CommonMultiple { small: Int = 1, large: Nat? = none }

fn CommonMultiple.include(edit self, length: Int) {
  if @small.checked_mul(length / @small.gcd(length)) is some(multiple) {
    @small = multiple
  } else {
    @large = @value()
    @small = length
  }
}

fn CommonMultiple.value(self) -> Nat {
  small = Nat.from_u64(u64(@small))
  large = @large else return small
  division = small.div_rem(large.gcd(small)) else panic("a cycle's length is never zero")
  large.mul(division.quotient)
}
