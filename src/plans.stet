// Decides whether a search should move from the hash table to a ranked one.
import ./blocks
import ./chain { Budget, Chain }
import ./elements { Elements }
import ./estimates { memory_for }
import ./marks

// A mark takes at least a bit.
const max_marks_per_byte = 8

// A chain is given up if it would take long, compared with the search so far.
const min_elements_per_sender = 4

// A ranked table visits every block at each level, and follows a recipe to compare two elements. So
// it only pays if levels are wide and few.
const max_blocks_per_word = 64
const max_levels = 4096

// The first `split` key points will pick a block.
pub data Plan { chain: Chain, split: Size }

// Returns a plan for a ranked table, if the key is settled, and one would fit and be quicker.
// Whether it's quicker mustn't depend on the memory, or a search could miss the table that it fits.
// The hash table's deepest level has `width` elements.
pub fn Plan.after(hashed: Elements, width: Size) -> Plan? {
  claim if result is some(plan) {
    memory_for(plan.chain, plan.split, hashed.found.moves.size, hashed.limit.capacity)
      <= hashed.limit.bytes
  }

  claim if result is some(plan) {
    plan.chain.degree == hashed.found.layout.degree
      and plan.chain.is_for(hashed.found.layout.all_unpacked(hashed.found.moves))
  }

  (layout, limit) = (hashed.found.layout, hashed.limit)
  moves = hashed.found.moves
  if moves.size > marks.max_moves { return none }

  // The chain is made beside the hash table.
  senders = try estimates.sender_budget(layout.degree, max(limit.bytes - hashed.bytes(), 0))
  budget = Budget {
    elements: max_marks_per_byte * limit.bytes,
    senders: min(senders, hashed.found.size / min_elements_per_sender),
  }

  key_points = hashed.key.points.map(point => u16(point))
  group = try Chain.of(u16(layout.degree), chain.images_of_all(layout, moves), key_points, budget)

  split = choose_split(group, moves.size)
  block_count = group.size_fixing(0) / group.size_fixing(split)
  final_size = min(group.size_fixing(0), limit.max_size())
  if block_count > min(max_blocks_per_word * width * layout.words, final_size / 2)
      or final_size > max_levels * width
      or memory_for(group, split, moves.size, limit.capacity) > limit.bytes {
    return none
  }

  Plan { chain: group, split }
}

// Returns how many key points should pick a block. Blocks are only larger than usual if they'd
// otherwise have one member each, or if they'd have more steps than members and it saves memory.
fn choose_split(group: Chain, move_count: Size) -> Size {
  usual = blocks.split_for(group, blocks.usual_members)
  large = blocks.split_for(group, blocks.max_members)
  usual_size = group.size_fixing(usual)
  saves_memory = memory_for(group, large, move_count, 1) < memory_for(group, usual, move_count, 1)
  if usual_size == 1 or (usual_size < move_count and saves_memory) { large } else { usual }
}
