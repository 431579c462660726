// How a litter's bits make a list of turns.
part of litters

pub spec fn rises(numbers: [Int]) -> Bool {
  every later in 0..numbers.size {
    every earlier in 0..later { numbers[earlier] < numbers[later] }
  }
}

pub spec fn lists(numbers: [Int], number: Int) -> Bool {
  any at in 0..numbers.size { numbers[at] == number }
}

pub spec fn bits_of(bits: u16) -> [Int] {
  opaque

  decreases bits
  claim result.size == bits.count_ones()
  claim every bit in result { 0 <= bit < brood_size }

  if bits == 0 { return [] }
  lowest_bit(bits)
  [bits.trailing_zeros()] + bits_of(bits & (bits - 1))
}

pub spec fn count_in(broods: [Brood]) -> Int { broods.sum(brood => brood.moves.count_ones()) }

pub spec fn turns_of(first_parent: Int, stride: Int, broods: [Brood]) -> [Int] {
  opaque

  claim result.size == count_in(broods)

  last = broods.last() else return []
  turns_of(first_parent, stride, broods[..broods.size - 1])
    + shifted(bits_of(last.moves), last.first_turn(first_parent, stride))
}

spec fn shifted(bits: [Int], first: Int) -> [Int] { bits.map(bit => first + bit) }

proof fn lowest_bit(bits: u16) {
  spec (lowest, rest) = (bits.trailing_zeros(), bits & (bits -% 1))

  require bits != 0

  claim rest < bits and rest.count_ones() + 1 == bits.count_ones() and is_set(bits, lowest) by bits
  claim every bit in 0..16 { is_set(rest, bit) == (is_set(bits, bit) and bit != lowest) } by bits
  claim every bit in 0..16 { bit >= lowest or not is_set(bits, bit) } by bits
}

proof fn bits_are_listed(bits: u16) {
  decreases bits
  claim rises(bits_of(bits))
  claim every bit in bits_of(bits) { is_set(bits, bit) }
  claim every bit in 0..brood_size {
    if is_set(bits, bit) { lists(bits_of(bits), bit) }
  }

  unfold bits_of(bits)
  if bits != 0 {
    lowest_bit(bits)
    bits_are_listed(bits & (bits - 1))
    prove every at, bit in bits_of(bits & (bits - 1)) { bits_of(bits)[at + 1] == bit }
    prove bits_of(bits)[0] == bits.trailing_zeros()
  }
}

proof fn bits_below(bits: u16, count: Int, bit: Int) {
  require bits_of(bits).get(count) == bit, 0 <= bit < brood_size
  decreases bits
  claim bits_of(bits & ((u16(1) <<% bit) -% 1)) == bits_of(bits)[..count]

  unfold bits_of(bits)
  masking_keeps_the_lowest(bits, bit)
  if count > 0 {
    bits_are_listed(bits)
    bits_below(bits & (bits - 1), count - 1, bit)
  }
}

proof fn masking_keeps_the_lowest(bits: u16, bit: Int) {
  spec mask = (u16(1) <<% bit) -% 1
  spec low = bits & mask

  require 0 <= bit < brood_size

  claim (low == 0) == (bits.trailing_zeros() >= bit) by bits
  claim low == 0
    or (low.trailing_zeros() == bits.trailing_zeros()
      and low & (low -% 1) == (bits & (bits -% 1)) & mask) by bits
}

pub proof fn turns_of_a_brood(first_parent: Int, stride: Int, broods: [Brood], at: Int) {
  spec all = turns_of(first_parent, stride, broods)

  require 0 <= at < broods.size

  claim count_in(broods[..at]) >= 0
  claim count_in(broods[..at + 1]) == count_in(broods[..at]) + bits_of(broods[at].moves).size
  claim count_in(broods[..at + 1]) <= all.size
  claim every count, bit in bits_of(broods[at].moves) {
    all.get(count_in(broods[..at]) + count) == broods[at].first_turn(first_parent, stride) + bit
  }

  most = broods[..broods.size - 1]
  if at < most.size { turns_of_a_brood(first_parent, stride, most, at) }
}

proof fn joined_turns(first_parent: Int, stride: Int, a: [Brood], b: [Brood]) {
  claim turns_of(first_parent, stride, a + b)
    == turns_of(first_parent, stride, a) + turns_of(first_parent, stride, b)

  if not b.is_empty() { joined_turns(first_parent, stride, a, b[..b.size - 1]) }
}

proof fn same_turns(a_first: Int, a: [Brood], b_first: Int, b: [Brood], stride: Int) {
  require a.size == b.size
  require every at in 0..a.size {
    a[at].moves == b[at].moves
      and a[at].first_turn(a_first, stride) == b[at].first_turn(b_first, stride)
  }

  claim turns_of(a_first, stride, a) == turns_of(b_first, stride, b)

  if not a.is_empty() {
    same_turns(a_first, a[..a.size - 1], b_first, b[..b.size - 1], stride)
  }
}

proof fn without_empty_broods(first_parent: Int, stride: Int, broods: [Brood]) {
  claim turns_of(first_parent, stride, broods.filter(brood => brood.moves != 0))
    == turns_of(first_parent, stride, broods)

  if broods.last() is some(last) {
    most = broods[..broods.size - 1]
    without_empty_broods(first_parent, stride, most)
  }
}

proof fn cut_in_a_brood(
  first_parent: Int,
  stride: Int,
  before: [Brood],
  after: [Brood],
  at: Int,
  count: Int,
) {
  require 0 <= at < before.size
  require bits_of(before[at].moves).get(count) is some(bit)
    and after
      == before[..at] + [Brood { ..before[at], moves: before[at].moves & ((u16(1) <<% bit) -% 1) }]
  claim count_in(after) == count_in(before[..at]) + count
  claim turns_of(first_parent, stride, after).is_prefix_of(turns_of(first_parent, stride, before))

  bits_below(before[at].moves, count, bits_of(before[at].moves)[count])
  prove after[..at] == before[..at] and before[..at + 1][..at] == before[..at]
  prove before == before[..at + 1] + before[at + 1..]
  joined_turns(first_parent, stride, before[..at + 1], before[at + 1..])
  unfold turns_of(first_parent, stride, after)
  unfold turns_of(first_parent, stride, before[..at + 1])
}

// The turns of a whole litter are in order, and are just those whose bits are set.
pub proof fn turns_of_a_whole_litter(litter: Litter, stride: Int) {
  spec first = litter.first_parent * stride

  require litter.is_whole(stride)

  claim rises(litter.turns(stride))
  claim every turn in litter.turns(stride) { litter.has_offset(turn - first) }
  claim every offset in 0..brood_size * litter.broods.size {
    if litter.has_offset(offset) { lists(litter.turns(stride), first + offset) }
  }

  turns_of_the_first_broods(litter, stride, litter.broods.size)
}

proof fn turns_of_the_first_broods(litter: Litter, stride: Int, count: Int) {
  spec first = litter.first_parent * stride
  spec all = turns_of(litter.first_parent, stride, litter.broods[..count])

  require litter.is_whole(stride), 0 <= count <= litter.broods.size

  claim rises(all)
  claim every turn in all {
    turn < first + brood_size * count and litter.has_offset(turn - first)
  }

  claim every offset in 0..brood_size * count {
    if litter.has_offset(offset) { lists(all, first + offset) }
  }

  if count > 0 {
    (last, start) = (litter.broods[count - 1], first + brood_size * (count - 1))
    most = turns_of(litter.first_parent, stride, litter.broods[..count - 1])
    turns_of_the_first_broods(litter, stride, count - 1)
    bits_are_listed(last.moves)
    prove all == most + shifted(bits_of(last.moves), start)

    prove every at, bit in bits_of(last.moves) { all[most.size + at] == start + bit }
  }
}
