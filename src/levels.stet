// The elements of a ranked table whose shortest recipes have the same length.
import ./blocks { Member }
import ./rosters { Part, PartLog, Roster }

// Blocks are shared out among the cores in at most this many parts.
pub const max_parts = 64

// A *sheet* is the elements of a level that begin with some range of moves. The roster has an
// entry for each block of each sheet. A level is one loose sheet, which is quicker to make, until
// the search first comes near its limit on memory or size. From then on, each is packed.
pub data Level { sheets: Size = 0, roster: Roster = Roster.empty() }

pub spec fn Level.members_in(self, block_count: Int, sheet: Int, block: Int) -> [Member] {
  opaque

  @roster.entries().get(sheet * block_count + block) else []
}

pub spec fn Level.has_packed_sheets(self, block_count: Int) -> Bool {
  @roster.is_packed() and @roster.count == @sheets * block_count
}

// Returns the loose level that has just the identity, which is member 0 of block 0.
pub fn Level.first(block_count: Size) -> Level {
  require 1 <= block_count <= 1 << 32
  claim result.sheets == 1 and every block in 0..block_count {
    result.roster.entries().get(block) is some(members)
      and members == if block == 0 { [Member(0)] } else { [] }
  }

  whole = Part {
    starts: List.filled_by(block_count + 1, block => u32(min(block, 1))),
    members: [0],
  }

  part_log = rosters.part_log_for(block_count, 1)
  Level { sheets: 1, roster: Roster.loose([whole], part_log, block_count) }
}

pub inline fn Level.members(self, block_count: Size, sheet: Size, block: Size) -> [Member] {
  claim result == @members_in(block_count, sheet, block)

  @roster.members(sheet * block_count + block)
}

// Returns how large the parts are when all of the blocks are shared out at once.
pub fn part_log(block_count: Size) -> PartLog { rosters.part_log_for(block_count, max_parts) }
