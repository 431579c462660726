// What a pass does to the marks: of a block, of a part, and of the whole table.
part of passes

// The first `count` members have been delivered.
spec fn is_delivered(
  format: MarkFormat,
  delivery: Delivery,
  times: [Member],
  count: Int,
  before: [u64],
  after: [u64],
  added: [Member],
) -> Bool {
  opaque

  0 <= count <= delivery.members.size
    and format.count_in(after, times.size) == format.count_in(before, times.size) + added.size
    and (every turn in 0..count {
      times.get(delivery.members[turn]) is some(product) and format.mark_in(after, product) != 0
    })
    and (every product in added {
      format.mark_in(before, product) == 0
        and format.mark_in(after, product) == delivery.mark
        and any turn in 0..count { times.get(delivery.members[turn]) == product }
    })
    and every member: Member {
      added.has(member) or format.mark_in(after, member) == format.mark_in(before, member)
    }
}

proof fn one_more_is_delivered(
  format: MarkFormat,
  delivery: Delivery,
  times: [Member],
  turn: Int,
  first: [u64],
  before: [u64],
  after: [u64],
  listed: [Member],
  added: [Member],
) {
  spec product = times[delivery.members[turn]]

  require is_delivered(format, delivery, times, turn, first, before, listed),
    delivery.mark >= 1,
    times.size <= 1 << 56
  require 0 <= turn < delivery.members.size,
    delivery.members[turn] < times.size,
    product < times.size
  require if format.mark_in(before, product) == 0 {
    format.is_set_to(before, after, product, delivery.mark) and added == listed + [product]
  } else {
    after == before and added == listed
  }

  claim is_delivered(format, delivery, times, turn + 1, first, after, added)

  if format.mark_in(before, product) == 0 {
    format.one_more_mark(before, after, product, delivery.mark, times.size)
  }
}

// A pass, as a value that proofs can keep.
pub spec data Wave { graph: Graph, sources: Level, first_move: Int, end_move: Int }

pub spec fn Pass.wave(self) -> Wave {
  Wave {
    graph: Graph { blocks: @blocks, steps: @steps, format: @format },
    sources: @sources,
    first_move: @first_move,
    end_move: @end_move,
  }
}

pub spec fn Wave.is_valid(self) -> Bool { 0 <= @first_move and @end_move <= @graph.format.mask }

// The move leads from this member of the block to one in the last level.
spec fn Wave.arrives(self, block: Int, member: Int, move: Int) -> Bool {
  opaque

  step = @graph.steps.step(block, move)
  @graph.lists(@sources, Place {
    block: step.block,
    member: @graph.blocks.product(member, step.member),
  })
}

spec fn Wave.is_delivery(self, block: Int, delivery: Delivery, move: Int, turn: Int) -> Bool {
  step = @graph.steps.step(block, move)
  0 <= turn < @sources.sheets
    and delivery.members == @graph.members_in(@sources, turn, step.block)
    and @graph.blocks.inverses.get(step.member) == delivery.factor
    and delivery.mark == move + 1
    and delivery.block == block
}

spec fn Wave.is_sent(self, block: Int, deliveries: [Delivery], move: Int, turn: Int) -> Bool {
  @graph.members_in(@sources, turn, @graph.steps.step(block, move).block).is_empty()
    or any delivery in deliveries { @is_delivery(block, delivery, move, turn) }
}

// The deliveries are those of the moves and sheets before this one.
spec fn Wave.has_delivered(self, block: Int, deliveries: [Delivery], move: Int, turn: Int) -> Bool {
  (every delivery in deliveries {
    @first_move < delivery.mark <= @end_move
      and any from in 0..@sources.sheets { @is_delivery(block, delivery, delivery.mark - 1, from) }
  })
    and every other in @first_move..move + 1 {
      every from in 0..@sources.sheets {
        (other == move and from >= turn) or @is_sent(block, deliveries, other, from)
      }
    }
}

spec fn Wave.are_deliveries(self, block: Int, deliveries: [Delivery]) -> Bool {
  opaque

  claim if result {
    every delivery in deliveries {
      @first_move < delivery.mark <= @end_move and delivery.block == block
    }
  }

  @has_delivered(block, deliveries, max(@first_move, @end_move), 0)
}

// The members that were added had no mark, and now have that of a move that brings them. No other
// mark has changed.
spec fn Wave.has_added(self, block: Int, before: [u64], after: [u64], added: [Member]) -> Bool {
  (format, size) = (@graph.format, @graph.blocks.size)
  format.count_in(after, size) == format.count_in(before, size) + added.size
    and (every member in added {
      format.mark_in(before, member) == 0
        and @first_move < format.mark_in(after, member) <= @end_move
        and @arrives(block, member, format.mark_in(after, member) - 1)
    })
    and every member: Member {
      added.has(member) or format.mark_in(after, member) == format.mark_in(before, member)
    }
}

spec fn Wave.has_taken(
  self,
  block: Int,
  deliveries: [Delivery],
  before: [u64],
  after: [u64],
  added: [Member],
) -> Bool {
  opaque

  @has_added(block, before, after, added) and every delivery in deliveries {
    every member in delivery.members {
      @graph.format.mark_in(after, @graph.blocks.product(member, delivery.factor)) != 0
    }
  }
}

spec fn Wave.has_marked(self, block: Int, before: [u64], after: [u64], added: [Member]) -> Bool {
  opaque

  claim if result {
    @graph.format.count_in(after, @graph.blocks.size)
      == @graph.format.count_in(before, @graph.blocks.size) + added.size
  }

  @has_added(block, before, after, added) and every member in 0..@graph.blocks.size {
    every move in @first_move..@end_move {
      if @arrives(block, member, move) { @graph.format.mark_in(after, member) != 0 }
    }
  }
}

proof fn Wave.brings(self, block: Int, delivery: Delivery, from: Int, turn: Int) {
  require @is_delivery(block, delivery, delivery.mark - 1, from),
    0 <= turn < delivery.members.size,
    delivery.members[turn] < @graph.blocks.size
  claim @arrives(
    block,
    @graph.blocks.product(delivery.members[turn], delivery.factor),
    delivery.mark - 1,
  )

  @graph.blocks.inverses_cancel(
    delivery.members[turn],
    @graph.steps.step(block, delivery.mark - 1).member,
  )
}

proof fn Wave.takes_one_more(
  self,
  block: Int,
  deliveries: [Delivery],
  at: Int,
  times: [Member],
  first: [u64],
  before: [u64],
  after: [u64],
  listed: [Member],
  added: [Member],
) {
  spec delivery = deliveries[at]

  require @is_valid(),
    @are_deliveries(block, deliveries),
    0 <= at < deliveries.size,
    listed.is_prefix_of(added)
  require times.size == @graph.blocks.size,
    every member, product in times { product == @graph.blocks.product(member, delivery.factor) }
  require @has_taken(block, deliveries[..at], first, before, listed)
  require is_delivered(
    @graph.format,
    delivery,
    times,
    delivery.members.size,
    before,
    after,
    added[listed.size..],
  )

  claim @has_taken(block, deliveries[..at + 1], first, after, added)

  later = added[listed.size..]

  prove every from in 0..@sources.sheets {
    every turn in 0..delivery.members.size {
      if @is_delivery(block, delivery, delivery.mark - 1, from)
          and times.get(delivery.members[turn]) is some(product) {
        @arrives(block, product, delivery.mark - 1)
      }
    }
  } by {
    @brings(block, delivery, from, turn)
  }

  prove every product in later { @arrives(block, product, delivery.mark - 1) }
  unfold @has_taken(block, deliveries[..at], first, before, listed)
  prove added == listed + later
}

proof fn Wave.has_taken_all(
  self,
  block: Int,
  deliveries: [Delivery],
  before: [u64],
  after: [u64],
  added: [Member],
) {
  require @are_deliveries(block, deliveries), @has_taken(block, deliveries, before, after, added)
  claim @has_marked(block, before, after, added)

  prove every member in 0..@graph.blocks.size {
    every move in @first_move..@end_move {
      if @arrives(block, member, move) { @graph.format.mark_in(after, member) != 0 }
    }
  } by {
    step = @graph.steps.step(block, move)
    prove any delivery in deliveries {
      delivery.members.has(@graph.blocks.product(member, step.member))
        and @graph.blocks.inverses.get(step.member) == delivery.factor
    }

    @graph.blocks.inverses_cancel(member, step.member)
  }
}

spec fn Wave.has_marked_first(
  self,
  first_block: Int,
  count: Int,
  before: [u64],
  after: [u64],
  starts: [u32],
  members: [Member],
) -> Bool {
  opaque

  claim if count == 0 and after == before and starts == [0] and members.is_empty() { result }

  format = @graph.format
  count >= 0
    and starts.size == count + 1
    and starts[0] == 0
    and starts[count] == members.size
    and every block in 0..count {
      starts[block] <= starts[block + 1] <= members.size
        and @has_marked(
          first_block + block,
          format.block_in(before, block),
          format.block_in(after, block),
          members_between(starts, members, block),
        )
    }
}

spec fn Wave.has_marked_part(
  self,
  first_block: Int,
  before: [u64],
  after: [u64],
  part: Part,
) -> Bool {
  @has_marked_first(
    first_block,
    before.size / @graph.format.block_words,
    before,
    after,
    part.starts,
    part.members,
  )
}

proof fn Wave.keeps_the_first(
  self,
  first_block: Int,
  count: Int,
  first: [u64],
  before: [u64],
  after: [u64],
  starts: [u32],
  members: [Member],
) {
  spec format = @graph.format

  require @has_marked_first(first_block, count, first, before, starts, members),
    after.size == before.size
  require every at in 0..before.size { at >= count * format.block_words or after[at] == before[at] }

  claim @has_marked_first(first_block, count, first, after, starts, members)
}

proof fn Wave.one_more_block(
  self,
  first_block: Int,
  block: Int,
  before: [u64],
  after: [u64],
  starts: [u32],
  listed: [Member],
  members: [Member],
) {
  spec format = @graph.format

  require @has_marked_first(first_block, block, before, after, starts, listed),
    listed.is_prefix_of(members)
  require @has_marked(
    first_block + block,
    format.block_in(before, block),
    format.block_in(after, block),
    members[listed.size..],
  )

  claim if members.size < 1 << 32 {
    @has_marked_first(first_block, block + 1, before, after, starts + [u32(members.size)], members)
  }

  if members.size >= 1 << 32 { return }
}

// The blocks whose deliveries are made together, and where each one's are in the list.
spec data Route { wave: Wave, first_block: Int, bounds: List<Int> }

spec fn Route.is_for(self, deliveries: [Delivery]) -> Bool {
  @wave.is_valid()
    and jobs.are_bounds(@bounds, deliveries.size)
    and @bounds[0] == 0
    and @bounds[@bounds.size - 1] == deliveries.size
    and every block in 0..@bounds.size - 1 {
      @wave.are_deliveries(@first_block + block, deliveries[@bounds[block]..@bounds[block + 1]])
    }
}

spec fn Route.has_made_to(
  self,
  block: Int,
  deliveries: [Delivery],
  before: [u64],
  after: [u64],
  added: [Member],
  ends: [Int],
) -> Bool {
  opaque

  format = @wave.graph.format
  (from, to) = (
    min(@bounds.get(block) else 0, ends.size - 1),
    min(@bounds.get(block + 1) else 0, ends.size - 1),
  )
  0 <= from <= to <= deliveries.size
    and 0 <= ends[from] <= ends[to] <= added.size
    and @wave.has_taken(
      @first_block + block,
      deliveries[from..to],
      format.block_in(before, block),
      format.block_in(after, block),
      added[ends[from]..ends[to]],
    )
}

// It has made the deliveries that have an end.
spec fn Route.has_made(
  self,
  deliveries: [Delivery],
  before: [u64],
  after: [u64],
  added: [Member],
  ends: [Int],
) -> Bool {
  opaque

  claim if result { jobs.are_bounds(ends, added.size) }

  jobs.are_bounds(ends, added.size)
    and ends[ends.size - 1] == added.size
    and every block in 0..@bounds.size - 1 {
      @has_made_to(block, deliveries, before, after, added, ends)
    }
}

proof fn Route.begins(self, deliveries: [Delivery], marks: [u64]) {
  require @is_for(deliveries)
  claim @has_made(deliveries, marks, marks, [], [0])
}

proof fn Route.goes_to_its_block(self, deliveries: [Delivery], at: Int, end: Int) {
  spec block = deliveries[at].block - @first_block

  require @is_for(deliveries), 0 <= end < @bounds.size, 0 <= at < @bounds[end]

  claim @wave.first_move < deliveries[at].mark <= @wave.end_move
  claim 0 <= block < end and @bounds[block] <= at < @bounds[block + 1]

  if at < @bounds[end - 1] { @goes_to_its_block(deliveries, at, end - 1) }
}

proof fn Route.makes_one_more(
  self,
  deliveries: [Delivery],
  times: [Member],
  first: [u64],
  before: [u64],
  after: [u64],
  listed: [Member],
  added: [Member],
  ends: [Int],
) {
  spec (at, format) = (ends.size - 1, @wave.graph.format)
  spec delivery = deliveries[at]
  spec own = delivery.block - @first_block
  spec (start, end) = (own * format.block_words, (own + 1) * format.block_words)

  require @is_for(deliveries),
    @has_made(deliveries, first, before, listed, ends),
    at < deliveries.size,
    listed.is_prefix_of(added)
  require times.size == @wave.graph.blocks.size,
    every member, product in times {
      product == @wave.graph.blocks.product(member, delivery.factor)
    }

  require own >= 0,
    end <= before.size,
    after.size == before.size,
    every word in 0..before.size { start <= word < end or after[word] == before[word] }
  require is_delivered(
    format,
    delivery,
    times,
    delivery.members.size,
    before[start..end],
    after[start..end],
    added[listed.size..],
  )

  claim @has_made(deliveries, first, after, added, ends + [added.size])

  @goes_to_its_block(deliveries, at, @bounds.size - 1)
  prove every block in 0..@bounds.size - 1 {
    block == own or @has_made_to(block, deliveries, first, after, added, ends + [added.size])
  } by {
    prove format.block_in(after, block) == format.block_in(before, block)
  }

  @delivers_to(own, deliveries, times, first, before, after, listed, added, ends)
}

proof fn Route.delivers_to(
  self,
  block: Int,
  deliveries: [Delivery],
  times: [Member],
  first: [u64],
  before: [u64],
  after: [u64],
  listed: [Member],
  added: [Member],
  ends: [Int],
) {
  spec (at, format) = (ends.size - 1, @wave.graph.format)
  spec delivery = deliveries[at]

  require @is_for(deliveries),
    0 <= block < @bounds.size - 1,
    @bounds[block] <= at < @bounds[block + 1]
  require @has_made_to(block, deliveries, first, before, listed, ends),
    listed.is_prefix_of(added),
    ends[at] == listed.size
  require times.size == @wave.graph.blocks.size,
    every member, product in times {
      product == @wave.graph.blocks.product(member, delivery.factor)
    }

  require is_delivered(
    format,
    delivery,
    times,
    delivery.members.size,
    format.block_in(before, block),
    format.block_in(after, block),
    added[listed.size..],
  )

  claim @has_made_to(block, deliveries, first, after, added, ends + [added.size])

  (from, own) = (@bounds[block], deliveries[@bounds[block]..@bounds[block + 1]])
  @wave.takes_one_more(
    @first_block + block,
    own,
    at - from,
    times,
    format.block_in(first, block),
    format.block_in(before, block),
    format.block_in(after, block),
    listed[ends[from]..],
    added[ends[from]..],
  )
}

proof fn Route.has_made_all(
  self,
  deliveries: [Delivery],
  before: [u64],
  after: [u64],
  added: [Member],
  ends: [Int],
  block: Int,
) {
  spec format = @wave.graph.format
  spec own = added[ends[@bounds[block]]..ends[@bounds[block + 1]]]

  require @is_for(deliveries),
    @has_made(deliveries, before, after, added, ends),
    ends.size == deliveries.size + 1,
    0 <= block < @bounds.size - 1

  claim @wave.has_marked(
    @first_block + block,
    format.block_in(before, block),
    format.block_in(after, block),
    own,
  )

  @wave.has_taken_all(
    @first_block + block,
    deliveries[@bounds[block]..@bounds[block + 1]],
    format.block_in(before, block),
    format.block_in(after, block),
    own,
  )
}

spec fn Wave.has_marked_block(self, block: Int, before: [u64], after: [u64], level: Level) -> Bool {
  format = @graph.format
  @has_marked(
    block,
    format.block_in(before, block),
    format.block_in(after, block),
    @graph.members_in(level, level.sheets - 1, block),
  )
}

// The level has gained a sheet, which lists what was marked.
pub spec fn Wave.has_marked_all(
  self,
  before: [u64],
  after: [u64],
  shorter: Level,
  level: Level,
) -> Bool {
  count = @graph.blocks.count
  level.sheets == shorter.sheets + 1
    and @graph.gained(before, after, count) == level.roster.size - shorter.roster.size
    and every block in 0..count {
      @has_marked_block(block, before, after, level) and every sheet in 0..shorter.sheets {
        @graph.members_in(level, sheet, block) == @graph.members_in(shorter, sheet, block)
      }
    }
}

// A run of blocks has been marked, with an entry for each, and no other block has changed.
spec fn Wave.has_marked_run(
  self,
  first: Int,
  before: [u64],
  after: [u64],
  entries: [List<Member>],
) -> Bool {
  opaque

  claim if entries.is_empty() and after == before { result }

  format = @graph.format
  every block in 0..@graph.blocks.count {
    if entries.get(block - first) is some(added) {
      @has_marked(block, format.block_in(before, block), format.block_in(after, block), added)
    } else {
      format.block_in(after, block) == format.block_in(before, block)
    }
  }
}

spec fn Wave.are_edges(
  self,
  first: Int,
  count: Int,
  part_log: PartLog,
  edges: [Int],
  bounds: [Int],
) -> Bool {
  first >= 0
    and count >= 0
    and edges.size == count.ceil_div(rosters.per_part(part_log)) + 1
    and bounds.size == edges.size
    and every at, edge in edges {
      edge == first + rosters.edge(part_log, count, at)
        and bounds[at] == edge * @graph.format.block_words
    }
}

proof fn Wave.parts_are_in_order(
  self,
  first: Int,
  count: Int,
  part_log: PartLog,
  edges: [Int],
  bounds: [Int],
  words: Int,
) {
  require @are_edges(first, count, part_log, edges, bounds)
  require (first + count) * @graph.format.block_words <= words
  claim jobs.are_bounds(bounds, words)
}

proof fn Wave.parts_make_a_run(
  self,
  first: Int,
  count: Int,
  part_log: PartLog,
  edges: [Int],
  bounds: [Int],
  before: [u64],
  after: [u64],
  parts: [Part],
) {
  spec format = @graph.format

  require @are_edges(first, count, part_log, edges, bounds), parts.size == bounds.size - 1
  require jobs.are_bounds(bounds, before.size), after.size == before.size
  require every at, part in parts {
    @has_marked_part(
      edges[at],
      before[bounds[at]..bounds[at + 1]],
      after[bounds[at]..bounds[at + 1]],
      part,
    )
  }

  require every word in 0..after.size {
    bounds[0] <= word < bounds[bounds.size - 1] or after[word] == before[word]
  }

  claim rosters.are_parts(parts, part_log, count)
  claim every block in 0..@graph.blocks.count {
    if first <= block < first + count {
      @has_marked(
        block,
        format.block_in(before, block),
        format.block_in(after, block),
        rosters.entry_in(parts, part_log, block - first),
      )
    } else {
      format.block_in(after, block) == format.block_in(before, block)
    }
  } by {
    if first <= block < first + count {
      at = (block - first) / rosters.per_part(part_log)
      @one_block_of_a_part(edges[at], edges[at + 1], before, after, parts[at], block)
    }
  }

  prove every at, part in parts {
    part.is_whole() and part.starts.size - 1 == edges[at + 1] - edges[at]
  }
}

proof fn Wave.one_block_of_a_part(
  self,
  start: Int,
  end: Int,
  before: [u64],
  after: [u64],
  part: Part,
  block: Int,
) {
  spec (format, words) = (@graph.format, Int(@graph.format.block_words))

  require 0 <= start <= block < end, end * words <= before.size, after.size == before.size
  require @has_marked_part(
    start,
    before[start * words..end * words],
    after[start * words..end * words],
    part,
  )

  claim part.is_whole() and part.starts.size - 1 == end - start
  claim @has_marked(
    block,
    format.block_in(before, block),
    format.block_in(after, block),
    members_between(part.starts, part.members, block - start),
  )
}

proof fn Wave.one_more_run(
  self,
  first: [u64],
  before: [u64],
  after: [u64],
  listed: [List<Member>],
  added: [List<Member>],
) {
  require @has_marked_run(0, first, before, listed),
    @has_marked_run(listed.size, before, after, added)
  claim @has_marked_run(0, first, after, listed + added)
}

proof fn Wave.entries_add_up(self, before: [u64], after: [u64], sheet: [List<Member>], count: Int) {
  require @has_marked_run(0, before, after, sheet),
    0 <= count <= sheet.size,
    sheet.size == @graph.blocks.count
  claim @graph.gained(before, after, count) == size_of(sheet[..count])

  if count > 0 { @entries_add_up(before, after, sheet, count - 1) }
}

proof fn Wave.makes_a_sheet(
  self,
  before: [u64],
  after: [u64],
  shorter: Level,
  level: Level,
  sheet: [List<Member>],
) {
  require @has_marked_run(0, before, after, sheet), sheet.size == @graph.blocks.count
  require shorter.roster.count == shorter.sheets * sheet.size, level.sheets == shorter.sheets + 1
  require level.roster.entries() == shorter.roster.entries() + sheet
  claim @has_marked_all(before, after, shorter, level)

  @entries_add_up(before, after, sheet, sheet.size)
}

proof fn Wave.one_place(
  self,
  before: [u64],
  after: [u64],
  shorter: Level,
  level: Level,
  depth: Size,
  place: Place,
) {
  spec mark = @graph.mark_at(after, place)

  require @graph.is_closed(),
    0 <= @first_move <= @end_move <= @graph.steps.factors,
    @graph.blocks.has(place)
  require @graph.is_partway(before, @sources, shorter, depth, @first_move),
    @has_marked_all(before, after, shorter, level)

  claim @graph.is_partway_at(after, @sources, level, depth, @end_move, place)
  claim mark == @graph.mark_at(before, place)
    or (mark <= @graph.steps.factors and @graph.is_nearer(@graph.next(place, mark - 1), place))

  added = @graph.members_in(level, shorter.sheets, place.block)
  prove @graph.is_partway_at(before, @sources, shorter, depth, @first_move, place)

  prove every move in 0..@graph.steps.factors {
    @arrives(place.block, place.member, move) == @graph.is_at_depth(@graph.next(place, move), depth)
  }

  if added.has(place.member) {
    prove @graph.is_within(@graph.next(place, mark - 1), depth)
      and not @graph.is_within(place, depth)
  }
}

proof fn Wave.gains_what_it_lists(self, before: [u64], after: [u64], level: Level, count: Int) {
  require every block in 0..count { @has_marked_block(block, before, after, level) }
  claim @graph.gained(before, after, count) >= 0
  claim every block in 0..count {
    @graph.members_in(level, level.sheets - 1, block).size <= @graph.gained(before, after, count)
  }

  if count > 0 { @gains_what_it_lists(before, after, level, count - 1) }
}

pub proof fn Wave.one_more_sheet(
  self,
  before: [u64],
  after: [u64],
  shorter: Level,
  level: Level,
  depth: Size,
) {
  require @graph.is_closed(), 0 <= @first_move <= @end_move <= @graph.steps.factors
  require @graph.leads_back(before),
    @graph.is_partway(before, @sources, shorter, depth, @first_move),
    @has_marked_all(before, after, shorter, level)
  claim @graph.leads_back(after) and @graph.is_partway(after, @sources, level, depth, @end_move)
  claim if @graph.is_empty(shorter) and level.roster.size == shorter.roster.size {
    @graph.is_empty(level)
  } by {
    @gains_what_it_lists(before, after, level, @graph.blocks.count)
  }

  prove every place: Place {
    if @graph.blocks.has(place) {
      @graph.is_partway_at(after, @sources, level, depth, @end_move, place)
        and (@graph.mark_at(after, place) == @graph.mark_at(before, place)
          or (@graph.mark_at(after, place) <= @graph.steps.factors
            and @graph.is_nearer(@graph.next(place, @graph.mark_at(after, place) - 1), place)))
    }
  } by {
    @one_place(before, after, shorter, level, depth, place)
  }
}
