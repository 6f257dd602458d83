// Read-copy-update for a simulated multiprocessor. Readers keep using a table while a writer
// replaces it, and the old table goes to the writer's callback once no reader can still hold it.
//
// Each call is one indivisible step of the simulation. Processors are numbered from 0, and passing
// a number that's out of range panics.

pub module

import clock
import hint
import ./batches { Batches }
import ./keepers { Keepers }
import ./ledger { Ledger }
import ./mask_tree { MaskTree }
import ./pool { Pool }
import ./waitlist { Waitlist }

// Tells one Rcu from another. It's only ever compared, so it has no bearing on how a run goes.
pub type Stamp = Int

// A number of callbacks that are waiting for a grace period.
pub type WaitingLimit = Int where it >= 1

// Names one published table, through all of its replacements. Using it with another Rcu panics.
pub type TableId { stamp: Stamp, index: Size }

// An open read, which holds one version of a table. It can't be copied or dropped, and only
// `end_read` uses it up. So code doesn't compile if it loses a read, even by failing, or ends one
// twice, or looks at its table afterward. Using it with another Rcu panics.
pub unique type Read {
  stamp: Stamp,
  pub readonly processor: Int,
  slot: Size,
  is_late: Bool,  // whether it began while its processor was set aside
} must finish

// How many reads a processor has open, or `idle`, or `aside` if the Keepers are counting them. With
// all of that in one word, an ordinary read needs one load.
type Activity = Int where aside <= it
const idle = -1
const aside = -2

type Retired<Callback: Owned> { slot: Size, callback: Callback }
type Reclaimed<Table: Owned, Callback: Owned> { number: Size, callback: Callback, table: Table }

// A Callback is any value that says what to do with an old table, such as a case of a variant or a
// stored function. An Rcu is unique, since a copy of one would run each callback a second time.
pub unique type Rcu<Table: Owned, Callback: Owned> {
  stamp: Stamp,
  pool: Pool<Table>,
  published: List<Size>,     // the current slot of each TableId
  activity: List<Activity>,  // for each processor
  tree: MaskTree,
  batches: Batches<Retired<Callback>>,
  keepers: Keepers,
  waitlist: Waitlist,
  waiting_limit: WaitingLimit?,
  // The number of grace periods that have ended.
  pub readonly grace_periods: Size,
} where activity.size == tree.processor_count
  claim every p in 0..@activity.size { @tree.is_awake(p) == (@activity[p] != idle) }
  claim owns_slots(@pool, @published, @batches.queue)
  claim @pool.used_count() == @published.size + @batches.queue.size
  claim every method {
    @stamp == old @stamp and @processor_count() == old @processor_count()
  }
  claim every pub method {
    if (old self).is_moving() { @is_moving() }
  }
  // Only `wake` ends a processor's idleness, and only `publish` replaces a table.
  claim every pub method except [wake] {
    every p in 0..@processor_count() { @is_idle(p) or not (old self).is_idle(p) }
  }
  claim every pub method except [publish] {
    every i, slot in old @published {
      @published[i] == slot and identical(@pool.get(slot), (old @pool).get(slot))
    }
  }
  // Only these two calls add or remove a callback.
  claim every pub method except [publish, run_callbacks] {
    identical(@batches.queue, old @batches.queue)
  }
  // A table that waits for its callback stays as it is.
  claim every pub method {
    every i in 0..@backlog() {
      spec slot = @batches.queue[i].slot
      identical(@pool.get(slot), (old @pool).get(slot))
    }
  }
  // Only these two calls open or close a read.
  claim every pub method except [begin_read, end_read] {
    every p in 0..@processor_count() { @open_read_count(p) == (old self).open_read_count(p) }
  }
  // No call disturbs a table that a reader holds, for as long as its processor is reading.
  claim every pub method {
    every p in 0..@processor_count() {
      every slot: Size {
        if (old self).protects(p, slot) and @is_reading(p) {
          @protects(p, slot) and identical(@pool.get(slot), (old @pool).get(slot))
        }
      }
    }
  }

// Every processor starts idle. The stamp is drawn at random, since two Rcus that have had the same
// calls are alike in every other way.
pub fn Rcu.new(processor_count: Size) -> Rcu<Table, Callback> uses Random {
  Rcu.with_stamp(processor_count, clock.random_id(Int.max_value()))
}

// The same as `new`, for code that can't use Random. Two Rcus with one stamp can't tell their reads
// apart, so give each its own, unless no read or id could ever pass between them.
pub fn Rcu.with_stamp(processor_count: Size, stamp: Stamp) -> Rcu<Table, Callback> {
  require processor_count >= 1
  claim result.processor_count() == processor_count and result.is_new()
  claim result.has_stamp(stamp)

  Rcu {
    stamp,
    pool: Pool.new(),
    published: [],
    activity: List.filled(processor_count, idle),
    tree: MaskTree.new(processor_count),
    batches: Batches.new(),
    keepers: Keepers.new(),
    waitlist: Waitlist.new(),
    waiting_limit: none,
    grace_periods: 0,
  }
}

pub fn Rcu.processor_count(self) -> Size { @activity.size }

// The number of callbacks that haven't run yet. Each keeps an old table in its slot, so a writer
// that has to bound its memory can hold off while this is high.
pub fn Rcu.backlog(self) -> Size { @batches.size() }

// The size of the pool, which is the most tables that have been alive at once.
pub fn Rcu.slot_count(self) -> Size { @pool.capacity() }

// Whether a TableId or a Read came from this Rcu.
pub fn Rcu.owns_table(self, id: TableId) -> Bool { id.stamp == @stamp }
pub fn Rcu.owns_read(self, reading: Read) -> Bool { reading.stamp == @stamp }

// Processors

pub fn Rcu.is_idle(self, processor: Int) -> Bool {
  // Comparing with 0 first, and not with `idle`, lets `begin_read` make do with one test.
  @activity[processor] < 0 and @activity[processor] != aside
}

pub fn Rcu.is_reading(self, processor: Int) -> Bool {
  @activity[processor] > 0 or @activity[processor] == aside
}

// Lets a processor read. Until it goes idle again, each new grace period waits for it to pass a
// point outside any read. Waking one that's awake changes nothing.
pub fn Rcu.wake(edit self, processor: Int) {
  claim every p in 0..@processor_count() {
    @is_idle(p) == (p != processor and (old self).is_idle(p))
  }

  claim @ledger() == (old self).ledger().woken(processor)

  if not @is_idle(processor) { return }
  @activity[processor] = 0
  @tree.wake(processor)
}

// No grace period waits for an idle processor, so it needs no more steps until it's woken.
pub fn Rcu.go_idle(edit self, processor: Int) {
  require not @is_reading(processor)
  claim @is_idle(processor)
  claim @ledger() == (old self).ledger().idled(processor)

  @activity[processor] = idle
  @tree.go_idle(processor)
  @advance()
}

// Reports that a processor is outside any read, if it is. Like a timer interrupt, this is safe at
// any time, and each processor that's awake needs it now and then.
pub fn Rcu.tick(edit self, processor: Int) {
  claim if (old self).is_moving() { @has_reported(old self, processor) }
  claim @has_same_tables(old self)

  // One that's set aside has nothing to report, so it needs no test of its own.
  if @activity[processor] > 0 { return }
  if not @tree.is_last_in_group(processor) { return @tree.report_in_group(processor) }
  @report_upward(processor)
}

// A `simd fn` isn't inlined in ordinary code, so a handler's loop has the registers to itself.
simd fn Rcu.report_upward(edit self, processor: Int) {
  claim @ledger() == (old self).ledger().passed(processor)

  @tree.report(processor)
  @advance()
}

// The processors that the current grace period is still waiting for, in rising order.
pub fn Rcu.holdouts(self) -> List<Int> {
  claim @tree.lists_pending(result, @processor_count())

  @tree.pending_processors()
}

// Carries on without a processor that may be stuck in a read. No grace period waits for it, not
// even the current one, until it has no read open. If it has none now, this is just a tick.
//
// Until the last of its open reads ends, they keep back the callback of each table that's now the
// latest or is waiting for a grace period. Any read that it begins later keeps back only its own.
pub fn Rcu.set_aside(edit self, processor: Int) {
  read_count = @activity[processor]
  if read_count <= 0 { return @tick(processor) }
  @keepers.set_aside(processor, read_count, @batches.safe_count())
  @activity[processor] = aside
  @tree.go_idle(processor)
  @advance()
}

// The processors that are set aside, in rising order.
pub fn Rcu.set_aside_processors(self) -> List<Int> { @keepers.processors() }

// From the next update on, one that leaves at least this many callbacks waiting for a grace period,
// the current one or the next, sets all the holdouts aside. At first the limit is none.
pub fn Rcu.set_waiting_limit(edit self, limit: WaitingLimit?) { @waiting_limit = limit }

// Readers

// Begins a read of the latest version of a table. A processor may have several reads open, and may
// end them in any order.
pub fn Rcu.begin_read(edit self, processor: Int, id: TableId) -> Read {
  require not @is_idle(processor), @owns_table(id)
  claim @owns_read(result) and result.processor == processor and @protects(processor, result.slot)
  claim identical(@get(result), (old self).latest(id))
  claim every p in 0..@processor_count() {
    @open_read_count(p) == (old self).open_read_count(p) + Int(p == processor)
  }

  claim @ledger() == (old self).ledger()
  claim never allocates
  claim terminates

  var is_late = false
  if @activity[processor] < 0 {
    hint.cold_path()
    @keepers.begin_late_read(processor, @published[id.index])
    is_late = true
  } else {
    @activity[processor] += 1
  }

  Read { stamp: @stamp, processor, slot: @published[id.index], is_late }
}

// The table that was the latest when the read began, whatever has been published since.
pub fn Rcu.get(self, reading: Read) -> read Table {
  from self
  require @owns_read(reading)
  claim never allocates
  claim terminates

  @pool.get(reading.slot) else panic("a table outlives its reads")
}

pub fn Rcu.end_read(edit self, take reading: Read) {
  require @owns_read(reading)
  claim every p in 0..@processor_count() {
    @open_read_count(p) == (old self).open_read_count(p) - Int(p == old reading.processor)
  }

  claim if (old self).is_moving() { @has_reported(old self, old reading.processor) }
  claim never allocates
  claim terminates

  Read { processor, slot, is_late, .. } = take reading
  if @activity[processor] == 1 {
    @activity[processor] = 0

    // A busy processor may begin its next read at once, and never get a tick between the two.
    @tick(processor)
  } else if @activity[processor] > 1 {
    @activity[processor] -= 1
  } else {
    hint.cold_path()
    @end_read_aside(processor, slot, is_late)
  }
}

simd fn Rcu.end_read_aside(edit self, processor: Int, slot: Size, is_late: Bool) {
  if @activity[processor] != aside { panic("a processor counts each of its open reads") }
  ended = if is_late {
    @keepers.end_late_read(processor, slot)
  } else {
    @keepers.end_early_read(processor)
  }

  if ended is some(keeper) { @waitlist.release(keeper) }
  if not @keepers.restore(processor) { return }
  @activity[processor] = 0
  @tree.wake(processor)
}

// Writers

// Publishes the first version of a table.
pub fn Rcu.add_table(edit self, take table: Table) -> TableId {
  claim @owns_table(result) and identical(@latest(result), old table)
  claim @ledger() == (old self).ledger().stored()

  slot = @pool.store(table)
  @keepers.note_published(slot)
  @published.push(slot)
  TableId { stamp: @stamp, index: @published.size - 1 }
}

// The latest version of a table, for a writer to copy. To hold one across steps, use `begin_read`.
pub fn Rcu.latest(self, id: TableId) -> read Table {
  from self
  require @owns_table(id)

  @pool.get(@published[id.index]) else panic("a published table isn't reclaimed")
}

// Replaces a table, without waiting. `run_callbacks` hands back the callback and the old table
// once a whole grace period has gone by.
pub fn Rcu.publish(edit self, id: TableId, take table: Table, take callback: Callback) {
  require @owns_table(id)
  claim identical(@latest(id), old table)
  claim every other: TableId {
    if other != id and @owns_table(other) and other.index < @published.size {
      identical(@latest(other), (old self).latest(other))
    }
  }

  // The callback joins the back of the queue, with the table that was replaced.
  spec last = old @backlog()
  claim @backlog() == last + 1 and identical(@batches.queue[last].callback, old callback)
  claim identical(@pool.get(@batches.queue[last].slot), some((old self).latest(id)))
  claim every i in 0..last { identical(@batches.queue[i], (old @batches.queue)[i]) }
  claim @ledger() == (old self).ledger().published()

  fresh = @pool.store(table)
  slot = replace(edit @published[id.index], fresh)
  @keepers.note_published(fresh)
  @keepers.note_retired(slot, @batches.added_count())
  @batches.add(Retired { slot, callback })
  if @tree.is_clear() { @advance() }
  if @waiting_limit is some(limit) and @batches.unready_count() >= limit { @set_holdouts_aside() }
}

// The last one ends the period. The list is made first, so the next period's are left alone.
fn Rcu.set_holdouts_aside(edit self) {
  hint.no_inline()

  for processor in @holdouts() { @set_aside(processor) }
}

// Frees the slots of the old tables that are safe to reclaim, oldest first, and passes each table
// to `run` with its callback. Given a `limit`, it stops after that many. Callbacks belong to no
// processor, so this works even when they're all idle. Those that are kept back for a processor
// that's set aside are passed over, and don't count toward the limit.
//
// If `run` fails, that callback counts as having run, and the rest are kept for the next call.
pub fn Rcu.run_callbacks<Table: Owned, Callback: Owned, E>(
  edit self,
  limit: Size? = none,
  run: fn(take Callback, take Table) fails E,
) fails E {
  // Each callback that's ready leaves the queue, up to the limit, and the rest keep their order.
  spec before = old @backlog()
  spec ready = old @ready_count()
  claim before - ready <= @backlog() <= before
  claim if succeeds { @backlog() == before - min(ready, limit else ready) }
  claim every i in 0..@backlog() {
    identical(@batches.queue[i], (old @batches.queue)[before - @backlog() + i])
  }

  claim @ledger() == (old self).ledger().reclaimed(before - @backlog())

  for done in 0..(limit else @backlog()) {
    invariant @ledger() == (old self).ledger().reclaimed(done)
    invariant @backlog() == before - done and @ready_count() == ready - done
    invariant every i in 0..@backlog() {
      identical(@batches.queue[i], (old @batches.queue)[done + i])
        and identical(@pool.get(@batches.queue[i].slot), (old @pool).get(@batches.queue[i].slot))
    }

    if not @batches.has_ready() { return }
    Reclaimed { callback, table, .. } = @reclaim_next() else return
    run(callback, table)
  }
}

// Removes the oldest callback that can run, with its table.
fn Rcu.reclaim_next(edit self) -> Reclaimed<Table, Callback>? {
  proved require @batches.has_ready()

  // Most runs find nothing ready, so this is kept out of a handler's loop.
  hint.no_inline()

  number = if @keepers.is_empty() and @batches.passed_over.is_empty() {
    @batches.front
  } else {
    try first_not_kept(edit @batches, edit @waitlist, @keepers)
  }

  Retired { slot, callback } = @batches.remove(number)
  Reclaimed { number, callback, table: @pool.release(slot) }
}

// The number of the oldest callback that can run. Any that it passes over join the waitlist.
fn first_not_kept<Callback: Owned>(
  edit batches: Batches<Retired<Callback>>,
  edit waitlist: Waitlist,
  keepers: Keepers,
) -> Size? {
  hint.no_inline()

  // Those that were passed over before are older than any in the queue.
  while waitlist.take_due() is some(number) {
    keeper = keepers.keeper_of(slot_of(batches, number)) else return number
    waitlist.block(number, keeper)
  }

  while batches.ready_count > 0 {
    keeper = keepers.keeper_of(slot_of(batches, batches.front)) else return batches.front
    waitlist.block(batches.front, keeper)
    batches.pass_over()
  }

  none
}

fn slot_of<Callback: Owned>(batches: Batches<Retired<Callback>>, number: Size) -> Size {
  (batches.get(number) else panic("the callback has yet to run")).slot
}

// Ends the grace period if the root is empty, and starts another if callbacks need one.
fn Rcu.advance(edit self) {
  claim @ledger() == (old self).ledger().settled()

  if not @tree.is_clear() { return }
  @end_period()
  if @batches.next_count() == 0 { return }
  @batches.start_period()
  @tree.start_period()

  // If every processor is idle, no report will come to end this one.
  if @tree.is_clear() { @end_period() }
}

fn Rcu.end_period(edit self) {
  if @batches.waiting_count == 0 { return }
  @batches.end_period()
  @grace_periods += 1
}

// The claims above are written in terms of these definitions, which are never compiled.

// The processor is reading, and the slot can't be reclaimed until it stops. If the slot has been
// retired, then it's in the next batch, or in one whose grace period is waiting for the processor.
spec fn Rcu.protects(self, processor: Int, slot: Size) -> Bool {
  0 <= processor < @processor_count()
    and @is_reading(processor)
    and @pool.get(slot) is not none
    and every i in 0..@batches.ready_count + @batches.waiting_count {
      @batches.queue[i].slot != slot or (i >= @batches.ready_count and @tree.is_pending(processor))
    }
}

// No callback is left without a grace period that will lead to it, and a grace period waits only
// for processors that are awake.
internal spec fn Rcu.is_moving(self) -> Bool {
  @tree.is_clear() == (@batches.waiting_count == 0)
    and (@batches.waiting_count > 0 or @batches.next_count() == 0)
    and every p in 0..@processor_count() { @tree.is_awake(p) or not @tree.is_pending(p) }
}

// Each published or retired table has a slot to itself.
spec fn owns_slots<Table: Owned, Callback: Owned>(
  pool: Pool<Table>,
  published: [Size],
  retired: Deque<Retired<Callback>>,
) -> Bool {
  (every i in 0..published.size {
    pool.get(published[i]) is not none and every j in 0..i { published[j] != published[i] }
  })
    and (every i in 0..retired.size {
      pool.get(retired[i].slot) is not none
        and (every j in 0..i { retired[j].slot != retired[i].slot })
        and every j in 0..published.size { published[j] != retired[i].slot }
    })
}

internal spec fn Rcu.ledger(self) -> Ledger {
  Ledger {
    awake: awake_flags(@tree),
    owing: pending_flags(@tree),
    ready: @batches.ready_count,
    waiting: @batches.waiting_count,
    next: @batches.next_count(),
    periods: @grace_periods,
    table_count: @pool.used_count(),
    slot_count: @slot_count(),
  }
}

spec fn awake_flags(tree: MaskTree) -> [Bool] {
  opaque

  claim result.size == tree.processor_count
  claim every p in 0..tree.processor_count { result[p] == tree.is_awake(p) }

  range_list(0, tree.processor_count).map(p => tree.is_awake(p))
}

spec fn pending_flags(tree: MaskTree) -> [Bool] {
  opaque

  claim result.size == tree.processor_count
  claim every p in 0..tree.processor_count { result[p] == tree.is_pending(p) }

  range_list(0, tree.processor_count).map(p => tree.is_pending(p))
}

// A call has counted as a point outside any read, unless the processor is still in one.
internal spec fn Rcu.has_reported(self, before: Rcu<Table, Callback>, processor: Int) -> Bool {
  @ledger()
    == if @open_read_count(processor) > 0 {
      before.ledger()
    } else {
      before.ledger().passed(processor)
    }
}

// These let other files state their claims without the private fields.
internal spec fn Rcu.holds(self, reading: Read, table: Table) -> Bool {
  @owns_read(reading)
    and @protects(reading.processor, reading.slot)
    and identical(@pool.get(reading.slot), some(table))
}

internal spec fn Rcu.has_stamp(self, stamp: Stamp) -> Bool { @stamp == stamp }

internal spec fn Rcu.is_new(self) -> Bool {
  @is_moving()
    and (@published.size, @backlog(), @slot_count(), @grace_periods) == (0, 0, 0, 0)
    and every p in 0..@processor_count() { @is_idle(p) }
}

// Every read is as it was, and so is every published table.
internal spec fn Rcu.has_same_tables(self, before: Rcu<Table, Callback>) -> Bool {
  @processor_count() == before.processor_count()
    and (every p in 0..@processor_count() { @open_read_count(p) == before.open_read_count(p) })
    and (every reading: Read {
      every table: Table {
        if before.holds(reading, table) { @holds(reading, table) }
      }
    })
    and (every id: TableId {
      every table: Table {
        if before.has_latest(id, table) { @has_latest(id, table) }
      }
    })
}

internal spec fn Rcu.has_latest(self, id: TableId, table: Table) -> Bool {
  @owns_table(id)
    and id.index < @published.size
    and identical(@pool.get(@published[id.index]), some(table))
}

internal spec fn Rcu.open_read_count(self, processor: Int) -> Int {
  max(0, @activity.get(processor) else 0)
}

// The callback at a place in the queue is this one, and its slot has this table.
internal spec fn Rcu.owes(self, at: Int, callback: Callback, table: Table) -> Bool {
  0 <= at < @backlog()
    and identical(@batches.queue[at].callback, callback)
    and identical(@pool.get(@batches.queue[at].slot), some(table))
}

internal spec fn Rcu.ready_count(self) -> Int { @batches.ready_count }
internal spec fn Rcu.next_count(self) -> Int { @batches.next_count() }

internal spec fn Rcu.is_waiting_for(self, processor: Int) -> Bool {
  0 <= processor < @processor_count() and @tree.is_pending(processor)
}
