// Counts the orders in a ranked table, without measuring most of its elements.
//
// `a b` and `b a` have the same cycles, under other names. So if a member carries one block to
// another, each element of the second has the order of one in the first. Such blocks are
// a *family*, and only the first block of each is measured.
import ./blocks { Blocks, Member, Place }
import ./chain { Images }
import ./lanes { Lanes }
import ./orders { Census, OrderCount }
import ./ranked { Ranked }
import ./rows { Layout, Row }

// Member m of this block has the order of member `before m after` of its family's first block.
type Relative { block: u32, before: Member, after: Member }

// Returns how many of the elements that were found have each order. The table has their inverses,
// whose orders are the same.
pub fn census(found: Ranked, layout: Layout, moves: [Row]) -> List<OrderCount> {
  (relatives, bounds) = list_families(found.blocks)
  members = List.filled_by(found.blocks.size, member => found.blocks.chain.element(member))
  small_members = members.filter_map(member => lanes.of(member))
  orders.census(layout, moves, bounds.size - 1, (edit part, at) => {
    family = relatives[bounds[at]..bounds[at + 1]]
    leader = found.blocks.element(Place { block: family[0].block, member: 0 })
    measure(edit part, count_found(found, family), members, small_members, leader)
  })
}

// Returns the blocks family by family, and where each family starts and ends.
fn list_families(blocks: Blocks) -> (List<Relative>, List<Size>) {
  steps = blocks.steps(blocks.member_generators())
  generators = steps.from(0)
  var is_listed = List.filled(blocks.count, false)
  var relatives = List<Relative>(), bounds: List<Size> = [0], next = 0
  relatives.reserve_exact(blocks.count)
  for first in 0..blocks.count {
    if replace(edit is_listed[first], true) { continue }
    relatives.push(Relative { block: u32(first), before: 0, after: 0 })
    while next < relatives.size {
      known = relatives[next]
      for which, step in steps.from(known.block) {
        if replace(edit is_listed[step.block], true) { continue }
        relatives.push(Relative {
          block: step.block,
          before: blocks.times(generators[which].member)[known.before],
          after: blocks.times(known.after)[blocks.inverses[step.member]],
        })
      }

      next += 1
    }

    bounds.push(next)
  }

  (relatives, bounds)
}

// Returns how many of the elements that were found each member of the first block stands for.
simd fn count_found(found: Ranked, family: [Relative]) -> List<Int> {
  blocks = found.blocks
  if found.size == blocks.count * blocks.size { return List.filled(blocks.size, family.size) }

  // Products are stored by their second factor, so this works out the inverse of `before m after`.
  var by_inverse = List.filled(blocks.size, 0)
  for turn, relative in family {
    if family.get(turn + 1) is some(next) {
      found.prefetch(next.block)
      blocks.prefetch_times(blocks.inverses[next.before])
    }

    times_after = blocks.times(relative.after)
    undo_before = blocks.times(blocks.inverses[relative.before])
    found.each_found(relative.block, member => {
      by_inverse[undo_before[blocks.inverses[times_after[member]]]] += 1
    })
  }

  blocks.inverses.map(inverse => by_inverse[inverse])
}

simd fn measure(
  edit part: Census,
  counts: [Int],
  members: [Images],
  small_members: [Lanes],
  leader: [u16],
) {
  small_leader = lanes.of(leader)
  for at, count in counts {
    if count == 0 { continue }
    if small_leader is some(second) {
      part.add_lanes(count, lanes.look_up(small_members[at], second))
    } else {
      member = members[at]
      part.add(count, point => leader[member[point]])
    }
  }
}
