// A plain account of an Rcu's grace periods, with no tree, queue or pool. Each of the Rcu's calls
// claims what it does to this, so a proof about a run can go by these few lines.

pub spec data Ledger {
  is_enrolled: List<Bool>,  // for each processor, whether it's awake and isn't set aside
  is_holdout: List<Bool>,   // whether the current grace period is waiting for it
  // The sizes of the three batches of callbacks. Those that are kept back count as ready.
  ready: Int,
  waiting: Int,
  next: Int,
  periods: Int,     // that have ended
  used_count: Int,  // of slots, by tables that are published or retired
  slot_count: Int,
}

pub spec fn Ledger.backlog(self) -> Int { @ready + @waiting + @next }

pub spec fn Ledger.has_holdouts(self) -> Bool {
  any p in 0..@is_holdout.size { @is_holdout[p] }
}

pub spec fn Ledger.enrolled(self, processor: Int) -> Ledger {
  Ledger { ..self, is_enrolled: with_flag(@is_enrolled, processor, true) }
}

// A processor has passed a point outside any read.
pub spec fn Ledger.passed(self, processor: Int) -> Ledger {
  Ledger { ..self, is_holdout: with_flag(@is_holdout, processor, false) }.settled()
}

pub spec fn Ledger.withdrawn(self, processor: Int) -> Ledger {
  Ledger { ..self, is_enrolled: with_flag(@is_enrolled, processor, false) }.passed(processor)
}

// A new table takes a slot, and the pool grows only if it has none to spare.
pub spec fn Ledger.stored(self) -> Ledger {
  Ledger { ..self, used_count: @used_count + 1, slot_count: max(@slot_count, @used_count + 1) }
}

// A table that's replaced or removed keeps its slot, and its callback joins the next batch.
pub spec fn Ledger.retired(self) -> Ledger { Ledger { ..self, next: @next + 1 }.settled() }

pub spec fn Ledger.published(self) -> Ledger { @stored().retired() }

pub spec fn Ledger.reclaimed(self, count: Int) -> Ledger {
  Ledger { ..self, ready: @ready - count, used_count: @used_count - count }
}

// The period waits for nobody any longer.
pub spec fn Ledger.cut_short(self) -> Ledger {
  Ledger { ..self, is_holdout: @is_holdout.map(_ => false) }.settled()
}

// Once there are no holdouts, the period ends, and another begins for every callback that's left.
pub spec fn Ledger.settled(self) -> Ledger {
  if @has_holdouts() { return self }
  ended = @ended()
  if @next == 0 { return ended }
  begun = Ledger { ..ended, is_holdout: @is_enrolled, waiting: @next, next: 0 }
  if begun.has_holdouts() { begun } else { begun.ended() }
}

pub spec fn Ledger.ended(self) -> Ledger {
  Ledger { ..self, ready: @ready + @waiting, waiting: 0, periods: @periods + Int(@waiting > 0) }
}

spec fn with_flag(flags: [Bool], at: Int, flag: Bool) -> [Bool] {
  if 0 <= at < flags.size { flags.with_item_at(at, flag) } else { flags }
}

// A period is under way just when a callback needs one, and it waits only for the enrolled.
pub spec fn Ledger.is_moving(self) -> Bool {
  @has_holdouts() == (@waiting > 0)
    and (@waiting > 0 or @next == 0)
    and @ready >= 0
    and @waiting >= 0
    and @next >= 0
    and @used_count <= @slot_count
    and @is_holdout.size == @is_enrolled.size
    and every p in 0..@is_holdout.size { @is_enrolled[p] or not @is_holdout[p] }
}

// A change that keeps things moving, and makes no callback ready unless it ends a period.
pub spec fn Ledger.follows(self, before: Ledger) -> Bool {
  @is_moving()
    and @is_enrolled.size == before.is_enrolled.size
    and @periods >= before.periods
    and @ready >= before.ready
    and (@periods > before.periods or @ready == before.ready)
}

pub proof fn reports_keep_moving(start: Ledger, processor: Int) {
  require start.is_moving(), 0 <= processor < start.is_holdout.size

  spec (passed, withdrawn) = (start.passed(processor), start.withdrawn(processor))
  claim start.enrolled(processor).follows(start)
  claim passed.follows(start)
    and (passed.periods > start.periods or not passed.is_holdout[processor])
  claim withdrawn.follows(start)
    and (withdrawn.periods > start.periods or not withdrawn.is_holdout[processor])
  claim start.is_holdout[processor] or passed == start
  claim (passed.used_count, passed.slot_count) == (start.used_count, start.slot_count)
  claim (withdrawn.used_count, withdrawn.slot_count) == (start.used_count, start.slot_count)
}

pub proof fn publishing_keeps_moving(start: Ledger) {
  require start.is_moving()
  claim start.published().follows(start) and start.published().is_enrolled == start.is_enrolled
}

// Running callbacks sooner makes no difference to the grace periods.
pub proof fn reports_ignore_callbacks(start: Ledger, processor: Int, count: Int) {
  claim start.reclaimed(count).passed(processor) == start.passed(processor).reclaimed(count)
  claim start.reclaimed(count).withdrawn(processor) == start.withdrawn(processor).reclaimed(count)
}

// Nor to the size of the pool, if that has a slot to spare anyway.
pub proof fn publishing_ignores_callbacks(start: Ledger, count: Int) {
  require count == 0 or (count > 0 and start.used_count < start.slot_count)
  claim start.reclaimed(count).published() == start.published().reclaimed(count)
}
