// A plain account of an Rcu's grace periods, with no tree, queue or pool. Each of the Rcu's calls
// claims what it does to this, so a proof about a run can go by these few lines.

pub spec data Ledger {
  awake: List<Bool>,  // for each processor
  owing: List<Bool>,  // whether the current grace period is waiting for it
  // The sizes of the three batches of callbacks.
  ready: Int,
  waiting: Int,
  next: Int,
  periods: Int,      // that have ended
  table_count: Int,  // published or retired
  slot_count: Int,
}

pub spec fn Ledger.backlog(self) -> Int { @ready + @waiting + @next }

pub spec fn Ledger.is_owed(self) -> Bool {
  any p in 0..@owing.size { @owing[p] }
}

pub spec fn Ledger.woken(self, processor: Int) -> Ledger {
  Ledger { ..self, awake: with_flag(@awake, processor, true) }
}

// A processor has passed a point outside any read.
pub spec fn Ledger.passed(self, processor: Int) -> Ledger {
  Ledger { ..self, owing: with_flag(@owing, processor, false) }.settled()
}

pub spec fn Ledger.idled(self, processor: Int) -> Ledger {
  Ledger { ..self, awake: with_flag(@awake, processor, false) }.passed(processor)
}

// A new table takes a slot, and the pool grows only if it has none to spare.
pub spec fn Ledger.stored(self) -> Ledger {
  Ledger { ..self, table_count: @table_count + 1, slot_count: max(@slot_count, @table_count + 1) }
}

pub spec fn Ledger.published(self) -> Ledger { Ledger { ..@stored(), next: @next + 1 }.settled() }

pub spec fn Ledger.reclaimed(self, count: Int) -> Ledger {
  Ledger { ..self, ready: @ready - count, table_count: @table_count - count }
}

// Once nobody is owing, the period ends, and another begins for every callback that's left.
pub spec fn Ledger.settled(self) -> Ledger {
  if @is_owed() { return self }
  ended = @ended()
  if @next == 0 { return ended }
  begun = Ledger { ..ended, owing: @awake, waiting: @next, next: 0 }
  if begun.is_owed() { begun } else { begun.ended() }
}

pub spec fn Ledger.ended(self) -> Ledger {
  Ledger { ..self, ready: @ready + @waiting, waiting: 0, periods: @periods + Int(@waiting > 0) }
}

spec fn with_flag(flags: [Bool], at: Int, flag: Bool) -> [Bool] {
  if 0 <= at < flags.size { flags.with_item_at(at, flag) } else { flags }
}
