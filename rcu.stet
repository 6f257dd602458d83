// Read-copy-update for a simulated multiprocessor. Readers keep using a table while a writer
// replaces it, and the old table goes to the writer's callback once no reader can still hold it.
//
// Each call is one indivisible step of the simulation. Processors are numbered from 0, and passing
// a number that's out of range panics.
//
// This file has the calls. An Rcu's fields and invariants are in rcu/state.stet, and the longer
// work behind the calls is in the rest of that folder. `stet doc rcu.stet --code` prints this file
// without its claims.

pub module

part rcu/state, rcu/periods, rcu/aside, rcu/reclaim, proofs/rcu

import clock
import ./batches { Batches }
import ./keepers { Keeper, Keepers }
import ./mask_tree { MaskTree }
import ./pool { Pool }
import ./proofs/ledger { Ledger }
import ./waitlist { Waitlist }

// Tells one Rcu from another. It's only ever compared, so it has no bearing on how a run goes.
pub type Stamp = Int

// A number of callbacks that are waiting for a grace period.
pub type WaitingLimit = Int where it >= 1

// Names one published table, through all of its replacements. Using it with another Rcu panics, and
// so does using it once its table has been removed.
pub type TableId { stamp: Stamp, index: Size }

// No index is used twice, so two ids are equal just when they name the same table.
TableId is Equal

// An open read, which holds one version of a table. It can't be copied or dropped, and only
// `end_read` uses it up. So code doesn't compile if it loses a read, even by failing, or ends one
// twice, or looks at its table afterward. Using it with another Rcu panics.
pub unique type Read {
  stamp: Stamp,
  pub readonly processor: Int,
  slot: Size,
  internal readonly is_late: Bool,  // whether it began while its processor was set aside
} must finish

// Every processor starts idle. The stamp is drawn at random, since two Rcus that have had the same
// calls are alike in every other way.
pub fn Rcu.new(processor_count: Size) -> Rcu<Table, Callback> uses Random {
  Rcu.with_stamp(processor_count, clock.random_id(Int.max_value()))
}

// The same as `new`, for code that can't use Random. Two Rcus with one stamp can't tell their reads
// apart, so give each its own, unless no read or id could ever pass between them.
pub fn Rcu.with_stamp(processor_count: Size, stamp: Stamp) -> Rcu<Table, Callback> {
  require processor_count >= 1
  claim result.processor_count() == processor_count and result.is_new()
  claim result.has_stamp(stamp)

  Rcu {
    stamp,
    pool: Pool.new(),
    published: [],
    activity: List.filled(processor_count, idle),
    tree: MaskTree.new(processor_count),
    batches: Batches.new(),
    keepers: Keepers.new(),
    waitlist: Waitlist.new(),
    waiting_limit: none,
    grace_periods: 0,
  }
}

pub fn Rcu.processor_count(self) -> Size { @activity.size }

// The number of callbacks that haven't run yet. Each keeps an old table in its slot, so a writer
// that has to bound its memory can hold off while this is high.
pub fn Rcu.backlog(self) -> Size { @batches.size() }

// The size of the pool, which is the most tables that have been alive at once.
pub fn Rcu.slot_count(self) -> Size { @pool.capacity() }

// Whether a TableId names a table of this Rcu that hasn't been removed. If not, using it panics.
pub fn Rcu.owns_table(self, id: TableId) -> Bool {
  claim result == (@has_issued(id) and not @has_removed(id))

  @slot_of(id) is not none
}

// The slot of a table's latest version, or none if the id names no table here.
inline fn Rcu.slot_of(self, id: TableId) -> Size? {
  if id.stamp == @stamp and @published.get(id.index) is some(place) and place >= 0 { return place }
  none
}

// Whether a Read came from this Rcu.
pub fn Rcu.owns_read(self, reading: Read) -> Bool { reading.stamp == @stamp }

// Processors

pub fn Rcu.is_idle(self, processor: Int) -> Bool {
  // Comparing with 0 first, and not with `idle`, lets `begin_read` make do with one test.
  @activity[processor] < 0 and @activity[processor] != aside
}

pub fn Rcu.is_reading(self, processor: Int) -> Bool {
  @activity[processor] > 0 or @activity[processor] == aside
}

// Lets a processor read. Until it goes idle again, each new grace period waits for it to pass a
// point outside any read. Waking one that's awake changes nothing.
pub fn Rcu.wake(edit self, processor: Int) {
  claim every p in 0..@processor_count() {
    @is_idle(p) == (p != processor and (old self).is_idle(p))
  }

  claim @ledger()
    == if @is_aside(processor) {
      (old self).ledger()
    } else {
      (old self).ledger().enrolled(processor)
    }

  claim @has_same_tables(old self)

  if not @is_idle(processor) { return }
  @activity[processor] = 0
  @tree.enroll(processor)
}

// No grace period waits for an idle processor, so it needs no more steps until it's woken.
pub fn Rcu.go_idle(edit self, processor: Int) {
  require not @is_reading(processor)
  claim @is_idle(processor)
  claim @ledger() == (old self).ledger().withdrawn(processor)
  claim @has_same_tables(old self)

  @activity[processor] = idle
  @tree.withdraw(processor)
  @advance()
}

// Reports that a processor is outside any read, if it is. Like a timer interrupt, this is safe at
// any time, and each processor that's awake needs it now and then.
pub fn Rcu.tick(edit self, processor: Int) {
  claim if (old self).is_moving() { @has_reported(old self, processor) }
  claim @has_same_tables(old self)

  // One that's set aside has nothing to report, so it needs no test of its own.
  if @activity[processor] > 0 { return }
  if not @tree.is_last_in_group(processor) { return @tree.report_in_group(processor) }
  @report_upward(processor)
}

// The processors that the current grace period is still waiting for, in rising order.
pub fn Rcu.holdouts(self) -> List<Int> {
  claim @tree.lists_holdouts(result, @processor_count())

  @tree.holdouts()
}

// Carries on without a processor that may be stuck in a read. No grace period waits for it, not
// even the current one, until it has no read open. If it has none now, this is just a tick.
//
// Until the last of its open reads ends, they keep back the callback of each table that's now the
// latest or is waiting for a grace period. Any read that it begins later keeps back only its own.
pub fn Rcu.set_aside(edit self, processor: Int) {
  spec was_reading = (old self).open_read_count(processor) > 0
  claim every p: Int {
    @is_aside(p) == ((old self).is_aside(p) or (p == processor and was_reading))
  }

  claim if was_reading and not (old self).is_aside(processor) {
    @ledger() == (old self).ledger().withdrawn(processor)
  } else if (old self).is_moving() {
    @has_reported(old self, processor)
  }

  @stop_waiting_for(processor)
  @advance()
}

// The processors that are set aside, in rising order.
pub fn Rcu.set_aside_processors(self) -> List<Int> {
  claim every p: Int { result.has(p) == @is_aside(p) }
  claim every i in 1..result.size { result[i - 1] < result[i] }

  @keepers.processors()
}

// From the next update on, one that leaves at least this many callbacks waiting for a grace period,
// the current one or the next, sets all the holdouts aside. At first the limit is none.
pub fn Rcu.set_waiting_limit(edit self, limit: WaitingLimit?) {
  claim identical(self, Rcu { ..old self, waiting_limit: limit })

  @waiting_limit = limit
}

// Readers

// Begins a read of the latest version of a table. A processor may have several reads open, and may
// end them in any order. It panics unless `owns_table(id)`.
pub fn Rcu.begin_read(edit self, processor: Int, id: TableId) -> Read {
  require not @is_idle(processor)
  claim (old self).owns_table(id)
  claim @owns_read(result) and result.processor == processor and @protects(result)
  claim result.is_late == @is_aside(processor)
    and @has_counted(old self, processor, result.slot, result.is_late, 1)
  claim identical(@get(result), (old self).latest(id))
  claim @ledger() == (old self).ledger()
  claim never allocates
  claim terminates

  if @activity[processor] < 0 {
    slot = @slot_to_read(id)
    @keepers.begin_late_read(processor, slot)
    return Read { stamp: @stamp, processor, slot, is_late: true }
  }

  slot = @slot_to_read(id)
  @activity[processor] += 1
  Read { stamp: @stamp, processor, slot, is_late: false }
}

// Checks the id as it looks it up. A `require` would look twice, and slow short reads by about 8%.
inline fn Rcu.slot_to_read(self, id: TableId) -> Size {
  @slot_of(id) else panic("begin_read: require @owns_table(id)")
}

// The table that was the latest when the read began, whatever has been published since.
pub fn Rcu.get(self, reading: Read) -> read Table {
  from self
  require @owns_read(reading)
  claim never allocates
  claim terminates

  @pool.get(reading.slot) else panic("a table outlives its reads")
}

pub fn Rcu.end_read(edit self, take reading: Read) {
  require @owns_read(reading)
  claim @has_counted(old self, old reading.processor, old reading.slot, old reading.is_late, -1)

  // A processor that was set aside is ordinary again, but only for periods that begin later.
  spec on = old reading.processor
  claim if (old self).is_aside(on) {
    @ledger() == if @is_aside(on) { (old self).ledger() } else { (old self).ledger().enrolled(on) }
  } else if (old self).is_moving() {
    @has_reported(old self, on)
  }

  claim never allocates
  claim terminates

  Read { processor, slot, is_late, .. } = take reading
  if @activity[processor] == 1 and not is_late {
    @activity[processor] = 0

    // A busy processor may begin its next read at once, and never get a tick between the two.
    @tick(processor)
  } else if @activity[processor] > 1 and not is_late {
    @activity[processor] -= 1
  } else {
    @end_read_aside(processor, slot, is_late)
  }
}

// Writers

// Publishes the first version of a table.
pub fn Rcu.add_table(edit self, take table: Table) -> TableId {
  claim @owns_table(result) and identical(@latest(result), old table)

  // The id is a new one, so it equals that of no other table, not even one that has been removed.
  claim not (old self).has_issued(result)
  claim every id: TableId { id == result or @owns_table(id) == (old self).owns_table(id) }
  claim @ledger() == (old self).ledger().stored()

  slot = @pool.store(table)
  @keepers.note_published(slot)
  @published.push(slot)
  TableId { stamp: @stamp, index: @published.size - 1 }
}

// The latest version of a table, for a writer to copy. To hold one across steps, use `begin_read`.
pub fn Rcu.latest(self, id: TableId) -> read Table {
  from self
  require @owns_table(id)
  claim never panics

  @pool.get(@published[id.index]) else panic("a published table isn't reclaimed")
}

// Replaces a table, without waiting. `run_callbacks` hands back the callback and the old table
// once a whole grace period has gone by, and no read keeps that table back.
pub fn Rcu.publish(edit self, id: TableId, take table: Table, take callback: Callback) {
  require @owns_table(id)
  claim identical(@latest(id), old table)
  claim @has_same_others(old self, id)
  claim @has_queued(old self, old callback, (old self).latest(id))
  claim @has_applied_limit(old self, (old self).ledger().published())

  fresh = @pool.store(table)
  slot = replace(edit @published[id.index], fresh)
  @keepers.note_published(fresh)
  retire(edit @batches, edit @keepers, Retired { slot, callback })
  @finish_update()
}

// Removes a table, without waiting, and refuses its id from now on. Reads that are open carry on.
// This is an update like `publish`, so the callback gets the last version when that's safe.
pub fn Rcu.remove_table(edit self, id: TableId, take callback: Callback) {
  require @owns_table(id)
  claim @has_removed(id) and not @owns_table(id)
  claim @has_same_others(old self, id)
  claim @has_queued(old self, old callback, (old self).latest(id))
  claim @has_applied_limit(old self, (old self).ledger().retired())

  slot = replace(edit @published[id.index], removed)
  retire(edit @batches, edit @keepers, Retired { slot, callback })
  @finish_update()
}

// Queues the callback for a table that's no longer published. This isn't a method, since the Rcu's
// invariants don't hold until it's done.
inline fn retire<Callback: Owned>(
  edit batches: Batches<Retired<Callback>>,
  edit keepers: Keepers,
  take retired: Retired<Callback>,
) {
  keepers.note_retired(retired.slot, batches.added_count())
  batches.add(retired)
}

// Starts a grace period for a new callback if none is under way, and applies the waiting limit.
inline fn Rcu.finish_update(edit self) {
  if @tree.is_clear() { @advance() }
  prove @ledger() == (old self).ledger().settled()
  prove @has_same_reads(old self) and @keeps_protecting(old self) and @keeps_back_the_same(old self)
  if @waiting_limit is some(limit) and @batches.unready_count() >= limit { @set_holdouts_aside() }
}

// Frees the slots of the old tables that are safe to reclaim, oldest first, and passes each table
// to `run` with its callback. Given a `limit`, it stops after that many. Callbacks belong to no
// processor, so this works even when they're all idle. Those that are kept back for a processor
// that's set aside are passed over, and don't count toward the limit.
//
// If `run` fails, that callback counts as having run, and the rest are kept for the next call.
pub fn Rcu.run_callbacks<Table: Owned, Callback: Owned, E>(
  edit self,
  limit: Size? = none,
  run: fn(take Callback, take Table) fails E,
) fails E {
  // The callbacks that can run leave the backlog, oldest first and up to the limit.
  spec before = old @backlog()
  spec runnable = (old self).runnable()
  claim @has_only_reclaimed(old self) and @has_run_first(old self, before - @backlog())
  claim before - @backlog() <= (limit else before)
  claim if succeeds { before - @backlog() == min(runnable.size, limit else before) }
  claim if succeeds and @has_nobody_aside() {
    @backlog() == before - min(old @ledger().ready, limit else before)
  }

  claim @ledger() == (old self).ledger().reclaimed(before - @backlog())

  for done in 0..(limit else @backlog()) {
    invariant @ledger() == (old self).ledger().reclaimed(done) and @backlog() == before - done
    invariant @has_only_reclaimed(old self) and @has_run_first(old self, done)

    proof next_is_oldest(old self, self, done)
    if not @batches.has_ready() { return }
    Reclaimed { number, callback, table } = @reclaim_next() else return
    prove done < runnable.size and number == runnable[done]
    run(callback, table)
  }
}
