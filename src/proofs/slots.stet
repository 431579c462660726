// Why a probe finds what was entered, and how the shards' work adds up.
part of slots

spec fn decode(first: Int, entry: u64) -> Arrival {
  arrival(first + Int(entry & offset_mask), entry)
}

spec fn decoded(first: Int, entries: [u64]) -> [Arrival] {
  entries.map(entry => decode(first, entry))
}

spec fn Arrival.shard(self, shards: u64) -> Int { Int((@hash & ~offset_mask).mul_high(shards)) }

spec fn bound_for(arrivals: [Arrival], at: Int, shards: u64) -> [Arrival] {
  arrivals.filter(one => one.shard(shards) == at)
}

spec fn Shape.has(self, bucket: Bucket, tag: u16, number: Int) -> Bool {
  any slot in 0..bucket_slots {
    slot < @used(bucket) and @is_tagged(bucket, slot, tag) and @number(bucket, slot) == number
  }
}

spec fn bucket_at(shard: [Bucket], home: Int, step: Int) -> Bucket? {
  shard.get(if home + step < shard.size { home + step } else { home + step - shard.size })
}

spec fn Shape.are_full(self, shard: [Bucket], home: Int, steps: Int) -> Bool {
  every step in 0..steps {
    bucket_at(shard, home, step) is some(bucket) and @used(bucket) >= bucket_slots
  }
}

// A probe comes to the number in its first steps.
spec fn Shape.is_met(self, shard: [Bucket], home: Int, tag: u16, number: Int, steps: Int) -> Bool {
  opaque

  claim steps > 0 or not result

  any step in 0..steps {
    bucket_at(shard, home, step) is some(bucket)
      and @has(bucket, tag, number)
      and @are_full(shard, home, step)
  }
}

spec fn Shape.home_of(self, hash: u64, shard_size: Int) -> Int {
  opaque

  if 0 <= shard_size <= 1 << 56 { @home(hash, shard_size) } else { 0 }
}

spec fn Shape.leads_to(self, shard: [Bucket], one: Arrival) -> Bool {
  @is_met(shard, @home_of(one.hash, shard.size), @tag(one.hash), one.number, shard.size)
}

spec fn Shape.has_only(self, bucket: Bucket, entered: [Arrival]) -> Bool {
  @used(bucket) <= bucket_slots
    and every slot in 0..@used(bucket) { has_number(entered, @number(bucket, slot)) }
}

spec fn Shape.holds_just(self, shard: [Bucket], at: Int, entered: [Arrival]) -> Bool {
  opaque

  (every bucket in shard { @has_only(bucket, entered) })
    and every one in entered { one.shard(@shards) != at or @leads_to(shard, one) }
}

spec fn Shape.is_entry(self, shard_size: Int, one: Arrival, entry: Entry) -> Bool {
  entry.number == one.number
    and entry.home == @home_of(one.hash, shard_size)
    and entry.tag == @tag(one.hash)
}

spec fn Shape.are_entries(self, shard_size: Int, arriving: [Arrival], entries: [Entry]) -> Bool {
  entries.size == arriving.size
    and every at, entry in entries { @is_entry(shard_size, arriving[at], entry) }
}

spec fn Shape.is_put_in(self, before: Bucket, after: Bucket, entry: Entry) -> Bool {
  @used(before) < bucket_slots
    and @used(after) == @used(before) + 1
    and @is_tagged(after, @used(before), entry.tag & @tag_mask)
    and @number(after, @used(before)) == entry.number
    and every slot in 0..@used(before) {
      after.highs[slot] == before.highs[slot] and after.lows[slot] == before.lows[slot]
    }
}

spec fn Shape.is_put_at(self, before: [Bucket], after: [Bucket], entry: Entry, step: Int) -> Bool {
  spec at = if entry.home + step < before.size {
    entry.home + step
  } else {
    entry.home + step - before.size
  }

  0 <= at < before.size
    and after.size == before.size
    and @are_full(before, entry.home, step)
    and @is_put_in(before[at], after[at], entry)
    and every other in 0..before.size { other == at or after[other] == before[other] }
}

spec fn Shape.is_probe<J: Judge>(
  self,
  before: [Bucket],
  after: [Bucket],
  judge: J,
  entry: Entry,
  probe: Probe,
) -> Bool {
  match probe {
    :entered => (any step in 0..before.size { @is_put_at(before, after, entry, step) })
      and every number: Size {
        if @is_met(before, entry.home, entry.tag, number, before.size) {
          judge.likeness(entry.number, number) is :different
        }
      }
    :repeat_of(earlier) | :shares_key_with(earlier) => after == before
      and (any bucket in before { @has(bucket, entry.tag, earlier) })
      and judge.likeness(entry.number, earlier)
        == if probe is :repeat_of(_) { Likeness.same } else { :same_key_only }
  }
}

// The shard has dealt with that many of its arrivals.
spec fn Outcome.has_handled<J: Judge>(
  self,
  judge: J,
  known: [Arrival],
  arriving: [Arrival],
  count: Int,
) -> Bool {
  opaque

  0 <= count <= arriving.size
    and (every one in known { @entered.has(one) })
    and (every one in @entered {
      known.has(one)
        or ((any at in 0..count { arriving[at] == one }) and stands_apart(judge, @entered, one))
    })
    and @is_justified(judge, @entered, arriving)
    and (every number in @repeats { count > 0 and number <= arriving[count - 1].number })
    and every at in 0..count {
      @entered.has(arriving[at]) or @drops(arriving[at].number) or not @got_to(arriving[at].number)
    }
}

spec fn Outcome.accounts_for<J: Judge>(
  self,
  judge: J,
  known: [Arrival],
  arriving: [Arrival],
) -> Bool {
  @has_handled(judge, known, arriving, arriving.size)
}

spec fn all_entered(outcomes: [Outcome]) -> [Arrival] {
  opaque

  claim every outcome in outcomes {
    every one in outcome.entered { result.has(one) }
  }

  claim every one in result {
    any at in 0..outcomes.size { outcomes[at].entered.has(one) }
  }

  last = outcomes.last() else return []
  all_entered(outcomes[..outcomes.size - 1]) + last.entered
}

proof fn Shape.ignores_the_offset(self, hash: u64, shard_size: Size) {
  claim @home_of(hash & ~offset_mask, shard_size) == @home(hash, shard_size)
  claim @tag(hash & ~offset_mask) == @tag(hash),
    (hash & ~offset_mask) & ~offset_mask == hash & ~offset_mask
}

proof fn Shape.probing(self, shard: [Bucket], at: Int, entered: [Arrival], hash: u64) {
  require @holds_just(shard, at, entered), at == shard_of(hash, @shards), shard.size <= 1 << 56
  claim every bucket in shard { @has_only(bucket, entered) }
  claim every number: Size {
    if entered.has(arrival(number, hash)) {
      @is_met(shard, @home(hash, shard.size), @tag(hash), number, shard.size)
    }
  }

  @ignores_the_offset(hash, shard.size)
}

proof fn Shape.one_more_step(self, shard: [Bucket], home: Int, tag: u16, step: Int) {
  require step >= 0
  claim if bucket_at(shard, home, step) is some(bucket) {
    every number: Size {
      if @is_met(shard, home, tag, number, step + 1)
          or (@used(bucket) < bucket_slots and @is_met(shard, home, tag, number, shard.size)) {
        @is_met(shard, home, tag, number, step) or @has(bucket, tag, number)
      }
    }
  }
}

proof fn Shape.is_still_met(
  self,
  before: [Bucket],
  after: [Bucket],
  entry: Entry,
  step: Int,
  one: Arrival,
) {
  require @is_put_at(before, after, entry, step), @leads_to(before, one)
  claim @leads_to(after, one)

  (home, tag) = (@home_of(one.hash, before.size), @tag(one.hash))
  unfold @is_met(before, home, tag, one.number, before.size)
  unfold @is_met(after, home, tag, one.number, before.size)
  prove every met in 0..before.size {
    if bucket_at(before, home, met) is some(bucket)
        and @has(bucket, tag, one.number)
        and @are_full(before, home, met) {
      bucket_at(after, home, met) is some(filled)
        and @has(filled, tag, one.number)
        and @are_full(after, home, met)
    }
  }
}

proof fn Shape.holds_one_more(
  self,
  before: [Bucket],
  after: [Bucket],
  at: Int,
  entered: [Arrival],
  one: Arrival,
  entry: Entry,
  step: Int,
) {
  require @holds_just(before, at, entered), @is_entry(before.size, one, entry)
  require 0 <= step < before.size, @is_put_at(before, after, entry, step)
  claim @holds_just(after, at, entered + [one])

  prove every other in entered { other.shard(@shards) != at or @leads_to(after, other) } by {
    @is_still_met(before, after, entry, step, other)
  }

  prove bucket_at(after, entry.home, step) is some(bucket) and @has(bucket, entry.tag, one.number)
  prove @are_full(after, entry.home, step)
  prove @leads_to(after, one)
  prove every index in 0..after.size { @has_only(after[index], entered + [one]) } by {
    prove @has_only(before[index], entered)
  }
}

proof fn Shape.was_probed<J: Judge>(
  self,
  before: [Bucket],
  after: [Bucket],
  at: Int,
  judge: J,
  entered: [Arrival],
  one: Arrival,
  entry: Entry,
  probe: Probe,
) {
  require @holds_just(before, at, entered),
    @is_entry(before.size, one, entry),
    one.shard(@shards) == at
  require @is_probe(before, after, judge, entry, probe)
  claim match probe {
    :entered => @holds_just(after, at, entered + [one]) and stands_apart(judge, entered, one)
    :repeat_of(earlier) | :shares_key_with(earlier) => has_number(entered, earlier)
  }

  unfold @holds_just(before, at, entered)
  if probe is :entered {
    prove every step in 0..before.size {
      if @is_put_at(before, after, entry, step) { @holds_just(after, at, entered + [one]) }
    } by {
      @holds_one_more(before, after, at, entered, one, entry, step)
    }
  }
}

proof fn some_come_after(known: [Arrival], arriving: [Arrival], at: Int, shards: u64) {
  require come_after(known, arriving)
  claim come_after(known, bound_for(arriving, at, shards))
  claim every one in bound_for(arriving, at, shards) { one.shard(shards) == at }
}

proof fn none_are_bound_for(arrivals: [Arrivals], at: Size, shards: u64) {
  require every batch in arrivals {
    batch.shard_count() == shards and at < shards and batch.by_shard[at].is_empty()
  }

  claim bound_for(all_listed(arrivals), at, shards).is_empty()

  if not arrivals.is_empty() {
    none_are_bound_for(arrivals[..arrivals.size - 1], at, shards)
  }
}

proof fn Outcome.handles_one_more<J: Judge>(
  self,
  before: Outcome,
  judge: J,
  known: [Arrival],
  arriving: [Arrival],
  turn: Int,
) {
  spec one = arriving[turn]

  require before.has_handled(judge, known, arriving, turn),
    come_after(known, arriving),
    0 <= turn < arriving.size
  require before.clash is none, @clash is none
  require (@entered == before.entered + [one]
      and @repeats == before.repeats
      and stands_apart(judge, before.entered, one))
    or (@entered == before.entered
      and @repeats == before.repeats + [one.number]
      and any earlier in @entered { judge.likeness(one.number, earlier.number) is :same })

  claim @has_handled(judge, known, arriving, turn + 1)
}

proof fn Outcome.stops_at_a_clash<J: Judge>(
  self,
  before: Outcome,
  judge: J,
  known: [Arrival],
  arriving: [Arrival],
  turn: Int,
) {
  require before.has_handled(judge, known, arriving, turn),
    come_after(known, arriving),
    0 <= turn < arriving.size
  require before.clash is none, @entered == before.entered, @repeats == before.repeats
  require @clash is some(clash)
    and clash.number == arriving[turn].number
    and has_number(@entered, clash.earlier)
    and judge.likeness(clash.number, clash.earlier) is :same_key_only
  claim @accounts_for(judge, known, arriving)
}

spec fn all_account<J: Judge>(
  shards: u64,
  judge: J,
  known: [Arrival],
  arriving: [Arrival],
  outcomes: [Outcome],
) -> Bool {
  shards >= 1 and outcomes.size == shards and every at, outcome in outcomes {
    outcome.accounts_for(judge, known, bound_for(arriving, at, shards))
  }
}

proof fn own_shard_has_it<J: Judge>(
  shards: u64,
  judge: J,
  known: [Arrival],
  arriving: [Arrival],
  outcomes: [Outcome],
  one: Arrival,
) {
  require all_account(shards, judge, known, arriving, outcomes), all_entered(outcomes).has(one)
  claim 0 <= one.shard(shards) < shards and outcomes[one.shard(shards)].entered.has(one)

  own = one.shard(shards)
  prove 0 <= own < shards
  unfold outcomes[own].has_handled(
    judge,
    known,
    bound_for(arriving, own, shards),
    bound_for(arriving, own, shards).size,
  )
  prove every at in 0..outcomes.size {
    if outcomes[at].entered.has(one) { known.has(one) or at == own }
  } by {
    share = bound_for(arriving, at, shards)
    unfold outcomes[at].has_handled(judge, known, share, share.size)
  }
}

proof fn Shape.holds_its_share<J: Judge>(
  self,
  shard: [Bucket],
  at: Int,
  judge: J,
  known: [Arrival],
  arriving: [Arrival],
  outcomes: [Outcome],
) {
  require all_account(@shards, judge, known, arriving, outcomes), 0 <= at < outcomes.size
  require @holds_just(shard, at, outcomes[at].entered)
  claim @holds_just(shard, at, all_entered(outcomes))

  unfold @holds_just(shard, at, outcomes[at].entered)
  prove every one in all_entered(outcomes) {
    one.shard(@shards) != at or @leads_to(shard, one)
  } by {
    own_shard_has_it(@shards, judge, known, arriving, outcomes, one)
  }
}

proof fn shards_add_up<J: Judge>(
  shards: u64,
  judge: J,
  known: [Arrival],
  arriving: [Arrival],
  outcomes: [Outcome],
) {
  require all_account(shards, judge, known, arriving, outcomes)
  claim were_entered(judge, known, arriving, outcomes, all_entered(outcomes))

  entered = all_entered(outcomes)
  prove every one in known { entered.has(one) }

  prove every one in entered {
    0 <= one.shard(shards) < shards and outcomes[one.shard(shards)].entered.has(one)
  } by {
    own_shard_has_it(shards, judge, known, arriving, outcomes, one)
  }

  prove every one in entered {
    known.has(one) or (arriving.has(one) and stands_apart(judge, entered, one))
  } by {
    (outcome, share) = (outcomes[one.shard(shards)], bound_for(arriving, one.shard(shards), shards))
    prove share.has(one) and stands_apart(judge, outcome.entered, one)
  }

  prove every at in 0..outcomes.size { outcomes[at].is_justified(judge, entered, arriving) } by {
    share = bound_for(arriving, at, shards)

    outcomes[at].stays_justified(judge, share, entered, arriving)
  }

  prove every one in arriving {
    entered.has(one)
      or any outcome in outcomes { outcome.drops(one.number) or not outcome.got_to(one.number) }
  } by {
    (outcome, share) = (outcomes[one.shard(shards)], bound_for(arriving, one.shard(shards), shards))
    prove share.has(one)
    prove outcome.entered.has(one) or outcome.drops(one.number) or not outcome.got_to(one.number)
  }
}

proof fn Outcome.stays_justified<J: Judge>(
  self,
  judge: J,
  share: [Arrival],
  entered: [Arrival],
  arriving: [Arrival],
) {
  require @is_justified(judge, @entered, share)
  require every one in @entered { entered.has(one) }
  require every one in share { arriving.has(one) }
  claim @is_justified(judge, entered, arriving)
}

pub proof fn Slots.numbers_fit(self, one: Arrival) {
  require @entered.has(one)
  claim 0 <= one.number < 1 << 56

  at = one.shard(@shape.shards)
  shard = @buckets[@bounds[at]..@bounds[at + 1]]
  unfold @shape.is_met(
    shard,
    @shape.home_of(one.hash, shard.size),
    @shape.tag(one.hash),
    one.number,
    shard.size,
  )
}
