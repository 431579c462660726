// A power only turns each cycle, by its exponent modulo the cycle's length.
part of groups

pub proof fn power_permutes(degree: Int, element: [Int], exponent: Int) {
  require permutes(degree, element)
  claim permutes(degree, raised(element, exponent))

  has_an_inverse(degree, element)
}

pub proof fn power_is_reachable(degree: Int, moves: [List<Int>], move: Int, exponent: Int) {
  require all_permute(degree, moves), 0 <= move < moves.size
  claim is_reachable(degree, moves, raised(moves[move], exponent))

  (element, undo) = (moves[move], inverse_of(moves[move]))
  move_is_reachable(degree, moves, move)
  has_an_inverse(degree, element)
  if exponent >= 0 {
    powers(degree, moves, element, undo, exponent)
  } else {
    inverse_is_reachable(degree, moves, element, undo)
    powers(degree, moves, undo, element, -exponent)
  }
}

pub proof fn next_power(degree: Int, element: [Int], exponent: Int) {
  require permutes(degree, element)
  claim raised(element, exponent + 1) == composed(raised(element, exponent), element)
  claim raised(element, exponent + 1) == composed(element, raised(element, exponent))

  if exponent < 0 {
    undo = inverse_of(element)
    most = repeated(undo, -exponent - 1)
    has_an_inverse(degree, element)
    prove raised(element, exponent + 1) == most
    prove raised(element, exponent) == composed(most, undo)
    cancel(degree, most, element, undo)
    power_commutes(degree, undo, -exponent - 1)
    regroup(degree, element, undo, most)
    identity_changes_nothing(degree, most)
  }
}

proof fn powers_add(degree: Int, element: [Int], times: Int, exponent: Int) {
  require permutes(degree, element), times >= 0
  decreases times
  claim raised(element, times + exponent)
    == composed(raised(element, times), raised(element, exponent))

  if times > 0 {
    powers_add(degree, element, times - 1, exponent)
    next_power(degree, element, times - 1)
    next_power(degree, element, times - 1 + exponent)
    regroup(degree, element, raised(element, times - 1), raised(element, exponent))
  }
}

pub proof fn only_the_remainder_counts(
  degree: Int,
  element: [Int],
  point: Int,
  length: Int,
  exponent: Int,
) {
  require permutes(degree, element), 0 <= point < degree
  require length > 0, raised(element, length)[point] == point
  claim raised(element, exponent)[point] == raised(element, exponent.floor_mod(length))[point]

  whole_turns(
    degree,
    element,
    point,
    length,
    exponent.floor_div(length),
    exponent.floor_mod(length),
  )
}

proof fn whole_turns(degree: Int, element: [Int], point: Int, length: Int, turns: Int, rest: Int) {
  require permutes(degree, element), 0 <= point < degree
  require length > 0, raised(element, length)[point] == point
  decreases if turns < 0 { -turns } else { turns }
  claim raised(element, turns * length + rest)[point] == raised(element, rest)[point]

  if turns > 0 {
    whole_turns(degree, element, point, length, turns - 1, rest)
    powers_add(degree, element, length, (turns - 1) * length + rest)
  } else if turns < 0 {
    whole_turns(degree, element, point, length, turns + 1, rest)
    powers_add(degree, element, length, turns * length + rest)
  }
}
