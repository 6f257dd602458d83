// The definitions that an Rcu's claims are written in, by topic. Nothing here is compiled. Those
// that are `internal` let other modules state their claims without the private fields.

part of rcu

// The Rcu as a whole

internal spec fn Rcu.has_stamp(self, stamp: Stamp) -> Bool { @stamp == stamp }

internal spec fn Rcu.is_new(self) -> Bool {
  @is_moving()
    and @is_plain()
    and @added_count() == 0
    and (@published.size, @backlog(), @slot_count(), @grace_periods) == (0, 0, 0, 0)
    and every p in 0..@processor_count() { @is_idle(p) }
}

// Nobody is set aside or will be, and no callback has been passed over.
internal spec fn Rcu.is_plain(self) -> Bool {
  @waiting_limit is none and @batches.passed_over.size == 0 and @has_nobody_aside()
}

// Tables and ids

// `add_table` has returned this id, going by its stamp.
internal spec fn Rcu.has_issued(self, id: TableId) -> Bool {
  id.stamp == @stamp and id.index < @published.size
}

internal spec fn Rcu.has_removed(self, id: TableId) -> Bool {
  @has_issued(id) and @published[id.index] == removed
}

internal spec fn Rcu.has_latest(self, id: TableId, table: Table) -> Bool {
  @owns_table(id) and identical(@pool.get(@published[id.index]), some(table))
}

spec fn Rcu.is_in_use(self, slot: Size) -> Bool { @pool.get(slot) is not none }

// Each published or retired table has a slot to itself.
spec fn owns_slots<Table: Owned, Callback: Owned>(
  pool: Pool<Table>,
  published: [Place],
  batches: Batches<Retired<Callback>>,
  keepers: Keepers,
) -> Bool {
  (every i, slot in published {
    if slot != removed {
      pool.get(slot) is not none
        and keepers.has_slot(slot)
        and keepers.callback_of(slot) is none
        and every j in 0..i { published[j] != slot }
    }
  })
    and every number: Size {
      if batches.get(number) is some(Retired { slot, .. }) {
        pool.get(slot) is not none and keepers.callback_of(slot) == number
      }
    }
}

// Reads

internal spec fn Rcu.open_read_count(self, processor: Int) -> Int {
  if @is_aside(processor) { @keepers.read_count(processor) } else { @early_count(processor) }
}

// The processor's open reads that didn't begin while it was set aside.
internal spec fn Rcu.early_count(self, processor: Int) -> Int {
  if @is_aside(processor) { return @keepers.early_count(processor) }
  max(0, @activity.get(processor) else 0)
}

// Late reads are counted by their table, and the others by their processor.
internal spec fn Read.is_like(self, other: Read) -> Bool {
  @is_late == other.is_late
    and if @is_late { @slot == other.slot } else { @processor == other.processor }
}

internal spec fn Rcu.count_like(self, reading: Read) -> Int {
  if reading.is_late { @keepers.late_count(reading.slot) } else { @early_count(reading.processor) }
}

// The counts that include a read have changed by this much, and no others have.
spec fn Rcu.has_counted(
  self,
  before: Rcu<Table, Callback>,
  processor: Int,
  slot: Size,
  is_late: Bool,
  change: Int,
) -> Bool {
  (every p: Int {
    own = if p == processor { change } else { 0 }
    @open_read_count(p) == before.open_read_count(p) + own
      and @early_count(p) == before.early_count(p) + if is_late { 0 } else { own }
  })
    and every other: Size {
      own = if is_late and other == slot { change } else { 0 }
      @keepers.late_count(other) == before.keepers.late_count(other) + own
    }
}

// The read's slot can't be reclaimed while it's counted. On an ordinary processor, a slot that has
// been retired is in the next batch, or in one whose grace period is waiting for that processor.
spec fn Rcu.protects(self, reading: Read) -> Bool {
  (processor, slot) = (reading.processor, reading.slot)
  if not 0 <= processor < @processor_count() or not @is_in_use(slot) { return false }
  if reading.is_late { return @keepers.late_count(slot) > 0 }
  if @is_aside(processor) { return @keepers.keeps_early(processor, slot) }
  @activity[processor] > 0
    and if @keepers.callback_of(slot) is some(number) {
      number
        >= @batches.safe_count()
          + if @tree.is_holdout(processor) { 0 } else { @batches.waiting_count }
    }
}

spec fn Rcu.keeps_protecting(self, before: Rcu<Table, Callback>) -> Bool {
  every reading: Read {
    if before.protects(reading) and @count_like(reading) > 0 {
      @protects(reading) and identical(@pool.get(reading.slot), before.pool.get(reading.slot))
    }
  }
}

// The read is this Rcu's, and has this table for as long as it's open.
internal spec fn Rcu.is_read_of(self, reading: Read, table: Table) -> Bool {
  @owns_read(reading) and @protects(reading) and identical(@pool.get(reading.slot), some(table))
}

// Grace periods

internal spec fn Rcu.is_holdout(self, processor: Int) -> Bool {
  0 <= processor < @processor_count() and @tree.is_holdout(processor)
}

// No callback is left without a grace period that will lead to it, and a grace period waits only
// for processors that are enrolled.
internal spec fn Rcu.is_moving(self) -> Bool {
  @tree.is_clear() == (@batches.waiting_count == 0)
    and (@batches.waiting_count > 0 or @batches.next_count() == 0)
    and every p in 0..@processor_count() { @tree.is_enrolled(p) or not @tree.is_holdout(p) }
}

internal spec fn Rcu.ledger(self) -> Ledger {
  Ledger {
    is_enrolled: enrolled_flags(@tree),
    is_holdout: holdout_flags(@tree),
    ready: @batches.passed_over.size + @batches.ready_count,
    waiting: @batches.waiting_count,
    next: @batches.next_count(),
    periods: @grace_periods,
    used_count: @pool.used_count(),
    slot_count: @slot_count(),
  }
}

spec fn enrolled_flags(tree: MaskTree) -> [Bool] {
  opaque

  claim result.size == tree.processor_count
  claim every p in 0..tree.processor_count { result[p] == tree.is_enrolled(p) }

  range_list(0, tree.processor_count).map(p => tree.is_enrolled(p))
}

spec fn holdout_flags(tree: MaskTree) -> [Bool] {
  opaque

  claim result.size == tree.processor_count
  claim every p in 0..tree.processor_count { result[p] == tree.is_holdout(p) }

  range_list(0, tree.processor_count).map(p => tree.is_holdout(p))
}

// A call has counted as a point outside any read, unless the processor is still in one.
internal spec fn Rcu.has_reported(self, before: Rcu<Table, Callback>, processor: Int) -> Bool {
  @ledger()
    == if @open_read_count(processor) > 0 {
      before.ledger()
    } else {
      before.ledger().passed(processor)
    }
}

// Setting aside

internal spec fn Rcu.is_aside(self, processor: Int) -> Bool { @activity.get(processor) == aside }

internal spec fn Rcu.has_nobody_aside(self) -> Bool {
  every p: Int { not @is_aside(p) }
}

// The reads that a processor had open when it was set aside keep back the table in a slot.
spec fn Rcu.keeps_back(self, processor: Int, slot: Size) -> Bool {
  @is_in_use(slot) and @keepers.keeps_early(processor, slot)
}

// A processor that has just been set aside keeps back each table that's the latest or was waiting
// for a grace period. After that it keeps back just those, until its last early read ends.
spec fn Rcu.keeps_back_the_same(self, before: Rcu<Table, Callback>) -> Bool {
  every p: Int {
    every slot: Size {
      @keeps_back(p, slot)
        == if before.is_aside(p) {
          before.keeps_back(p, slot) and @early_count(p) > 0
        } else {
          @is_aside(p)
            and @is_in_use(slot)
            and if @keepers.callback_of(slot) is some(number) {
              number >= before.batches.safe_count()
            }
        }
    }
  }
}

// The holdouts that come before `end` no longer are, and those that are reading are set aside.
spec fn Rcu.has_let_off(self, before: Rcu<Table, Callback>, end: Int) -> Bool {
  every p in 0..@processor_count() {
    @is_holdout(p) == (before.is_holdout(p) and p >= end)
      and @is_aside(p)
        == (before.is_aside(p) or (before.is_holdout(p) and p < end and @open_read_count(p) > 0))
  }
}

// Each holdout in `ledger` that's reading has been set aside, and so that period has ended.
spec fn Rcu.has_cut_short(self, before: Rcu<Table, Callback>, ledger: Ledger) -> Bool {
  @ledger() == Ledger { ..ledger, is_enrolled: @ledger().is_enrolled }.cut_short()
    and every p in 0..@processor_count() {
      @is_aside(p)
        == (before.is_aside(p) or (ledger.is_holdout.get(p) == true and @open_read_count(p) > 0))
    }
}

// An update has led to `added`. If that's at the limit, the holdouts that are reading have been set
// aside, and the period has ended. So the callbacks that wait for one never grow to that many.
spec fn Rcu.has_applied_limit(self, before: Rcu<Table, Callback>, added: Ledger) -> Bool {
  (if @waiting_limit is some(limit) and added.waiting + added.next >= limit {
    @has_cut_short(before, added)
  } else {
    @ledger() == added and every p: Int { @is_aside(p) == before.is_aside(p) }
  })
    and if @waiting_limit is some(limit) and before.is_moving() {
      @batches.unready_count() <= max(before.batches.unready_count(), limit - 1)
    }
}

// Callbacks

internal spec fn Rcu.added_count(self) -> Int { @batches.added_count() }

internal spec fn Rcu.next_count(self) -> Int { @batches.next_count() }

// Callbacks are numbered from 0 as they're left. This one is in the backlog.
internal spec fn Rcu.is_owed(self, number: Size) -> Bool { @batches.get(number) is not none }

// And it's this callback, and its slot has this table.
internal spec fn Rcu.owes(self, number: Size, callback: Callback, table: Table) -> Bool {
  @batches.get(number) is some(retired)
    and identical(retired.callback, callback)
    and identical(@pool.get(retired.slot), some(table))
}

// This callback has joined the back of the queue with this table, and the others are as they were.
spec fn Rcu.has_queued(
  self,
  before: Rcu<Table, Callback>,
  callback: Callback,
  table: Table,
) -> Bool {
  last = before.batches.added_count()
  @backlog() == before.backlog() + 1
    and @batches.added_count() == last + 1
    and @owes(last, callback, table)
    and every number: Size {
      number == last or identical(@batches.get(number), before.batches.get(number))
    }
}

internal spec fn Rcu.is_kept_back(self, number: Size) -> Bool {
  claim if @has_nobody_aside() { not result }

  @batches.get(number) is some(retired) and @keepers.is_kept(retired.slot)
}

internal spec fn Rcu.can_run(self, number: Size) -> Bool { can_run(@batches, @keepers, number) }

// The callback's grace period is over, and no read keeps its table back.
spec fn can_run<Callback: Owned>(
  batches: Batches<Retired<Callback>>,
  keepers: Keepers,
  number: Size,
) -> Bool {
  number < batches.safe_count()
    and batches.get(number) is some(retired)
    and not keepers.is_kept(retired.slot)
}

// Each callback that has been passed over is due for another look, or is filed under a Keeper that
// still keeps it back or has just been released. One that's just about to run needn't be.
spec fn is_filed<Callback: Owned>(
  batches: Batches<Retired<Callback>>,
  waitlist: Waitlist,
  keepers: Keepers,
  running: Size?,
) -> Bool {
  every number, retired in batches.passed_over {
    number == running or waitlist.is_due(number) or any keeper: Keeper {
      keepers.covers(keeper, retired.slot)
        and (waitlist.is_released(number, keeper)
          or (waitlist.is_blocked(number, keeper) and keepers.is_open(keeper)))
    }
  }
}

// The numbers of the callbacks that can run, oldest first.
internal spec fn Rcu.runnable(self) -> [Int] {
  opaque

  claim every number in result { 0 <= number < @batches.safe_count() and @can_run(number) }
  claim every number in 0..@batches.safe_count() {
    if @can_run(number) { result.has(number) }
  }

  claim every j in 0..result.size {
    every i in 0..j { result[i] < result[j] }
  }

  range_list(0, @batches.safe_count()).filter(number => @can_run(number))
}

// Of the callbacks that could run, just the oldest `count` have left the backlog.
internal spec fn Rcu.has_run_first(self, before: Rcu<Table, Callback>, count: Int) -> Bool {
  runnable = before.runnable()
  0 <= count <= runnable.size and every i, number in runnable { @is_owed(number) == (i >= count) }
}

proof fn next_is_oldest<Table: Owned, Callback: Owned>(
  before: Rcu<Table, Callback>,
  now: Rcu<Table, Callback>,
  count: Int,
) {
  require now.has_only_reclaimed(before), now.has_run_first(before, count)

  spec runnable = before.runnable()
  claim if count < runnable.size { now.can_run(runnable[count]) }
  claim every number: Size {
    if now.can_run(number) { count < runnable.size and runnable[count] <= number }
  }
}

// What a call leaves alone

internal spec fn Rcu.has_same_reads(self, before: Rcu<Table, Callback>) -> Bool {
  (every p: Int {
    @open_read_count(p) == before.open_read_count(p) and @early_count(p) == before.early_count(p)
  }) and every slot: Size { @keepers.late_count(slot) == before.keepers.late_count(slot) }
}

// Every read is as it was, and so is every published table.
internal spec fn Rcu.has_same_tables(self, before: Rcu<Table, Callback>) -> Bool {
  @processor_count() == before.processor_count()
    and @has_same_reads(before)
    and @is_plain() == before.is_plain()
    and (every reading: Read {
      every table: Table {
        if before.is_read_of(reading, table) { @is_read_of(reading, table) }
      }
    })
    and (every id: TableId {
      every table: Table {
        if before.has_latest(id, table) { @has_latest(id, table) }
      }
    })
}

// Every table but this one is still there, with the same latest version.
spec fn Rcu.has_same_others(self, before: Rcu<Table, Callback>, id: TableId) -> Bool {
  @published.size == before.published.size and every other: TableId {
    if other != id and before.owns_table(other) {
      slot = before.published[other.index]
      @published.get(other.index) == slot and identical(@pool.get(slot), before.pool.get(slot))
    }
  }
}

// No table, callback or read has changed, though some processors may have been set aside.
spec fn Rcu.has_only_set_aside(self, before: Rcu<Table, Callback>) -> Bool {
  identical((@pool, @published), (before.pool, before.published))
    and @batches.has_same_callbacks(before.batches)
    and (@stamp, @waiting_limit) == (before.stamp, before.waiting_limit)
    and @processor_count() == before.processor_count()
    and @has_same_reads(before)
    and @keeps_protecting(before)
    and @keeps_back_the_same(before)
    and (every slot: Size { @keepers.has_same_tenant(before.keepers, slot) })
    and every p in 0..@processor_count() { @is_idle(p) == before.is_idle(p) }
}

// Nothing has happened but that some of the callbacks which could run have.
spec fn Rcu.has_only_reclaimed(self, before: Rcu<Table, Callback>) -> Bool {
  identical((@published, @activity, @tree), (before.published, before.activity, before.tree))
    and identical(@keepers, before.keepers)
    and (@stamp, @waiting_limit) == (before.stamp, before.waiting_limit)
    and @batches.has_same_batches(before.batches)
    and (every slot: Size {
      identical(@pool.get(slot), before.pool.get(slot))
        or (@pool.get(slot) is none
          and not @keepers.is_kept(slot)
          and @keepers.callback_of(slot) is some(number)
          and number < @batches.safe_count())
    })
    and every number: Size {
      identical(@batches.get(number), before.batches.get(number))
        or (before.can_run(number) and not @is_owed(number))
    }
}
