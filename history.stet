// An Rcu, beside a record of all that its caller has given it and been given. The claims on a
// History hold after any steps, in any order. This file is only here for its proofs.
import ./rcu { Rcu, Read, TableId }

pub type Step =
  | begin_read(Int, TableId)
  | end_read(Size)  // by its place among the open reads
  | tick(Int)
  | wake(Int)
  | go_idle(Int)
  | add_table(Int)
  | publish(TableId, Int, Int)
  | run_callbacks(Size?, Int?)  // a limit, and a callback that fails if it's run

pub data Jammed {}

// A callback, and the table that its update replaced.
pub data Update { callback: Int, replaced: Int }

// An open read, and the table that was the latest when it began.
type Held { reading: Read, table: Int }

pub type History {
  pub readonly tables: Rcu<Int, Int>,
  pub readonly left: List<Update> = [],    // with `publish`
  pub readonly handed: List<Update> = [],  // by `run_callbacks`
  held: List<Held> = [],
}
  // The caller has been handed the callbacks that it left, each once, in order and with its table.
  claim @handed.size <= @left.size and every i in 0..@handed.size { @handed[i] == @left[i] }
  // The rest are all in the backlog, each with its table.
  claim @tables.backlog() == @left.size - @handed.size
  claim every i in 0..@tables.backlog() {
    @tables.owes(i, @left[@handed.size + i].callback, @left[@handed.size + i].replaced)
  }
  // Every open read still has its table, and the Rcu counts just those reads.
  claim every held in @held { @tables.holds(held.reading, held.table) }
  claim every p in 0..@tables.processor_count() {
    @tables.open_read_count(p) == @held.count(held => held.reading.processor == p)
  }
  claim @tables.is_moving()

pub fn History.new(processor_count: Size) -> History {
  History { tables: Rcu.new(processor_count) }
}

// Ends the reads that are still open.
pub fn History.close(take self) {
  for Held { reading, .. } in take @held { @tables.end_read(reading) }
}

// Takes the steps, and says whether every processor was idle at first or else passed a point
// outside any read. Each may do so in its own time, and begin another read at once.
pub fn History.follow(edit self, steps: [Step]) -> Bool {
  claim @has_kept_up_with(old self)
  claim if result {
    @safe_count() >= (old self).covered_count() and @covered_count() >= old @left.size
  }

  var has_passed = List.filled_by(@tables.processor_count(), p => @tables.is_idle(p))
  for step in steps {
    invariant @has_kept_up_with(old self) and has_passed.size == @tables.processor_count()
    invariant if @tables.grace_periods == old @tables.grace_periods and (old self).is_in_period() {
      @is_in_period()
        and every p in 0..has_passed.size { not (has_passed[p] and @tables.is_waiting_for(p)) }
    } else {
      @covered_count() >= old @left.size
    }

    if @passer(step) is some(processor) { has_passed[processor] = true }
    @apply(step)
  }

  not has_passed.has(false)
}

// The processor that a step would take past a point outside any read. This goes by the reads that
// the caller holds, and doesn't ask the Rcu.
fn History.passer(self, step: Step) -> Int? {
  match step {
    :tick(processor) | :go_idle(processor) if @held_count(processor) == 0 => processor
    :end_read(at) if @held_count(@held[at].reading.processor) == 1 => @held[at].reading.processor
    else => none
  }
}

fn History.held_count(self, processor: Int) -> Int {
  @held.count(held => held.reading.processor == processor)
}

pub fn History.apply(edit self, step: Step) {
  claim @has_kept_up_with(old self)
  claim if step is :run_callbacks(none, none) {
    @handed.size == (old self).safe_count() and @tables.grace_periods == old @tables.grace_periods
  }

  // A period waits for no more processors as it goes on, and not for one that has passed.
  claim if @tables.grace_periods == old @tables.grace_periods and (old self).is_in_period() {
    @is_in_period() and every p in 0..@tables.processor_count() {
      if @tables.is_waiting_for(p) {
        (old @tables).is_waiting_for(p) and (old self).passer(step) != p
      }
    }
  } else {
    @covered_count() == @left.size
  }

  match step {
    :begin_read(processor, id) => @begin_read(processor, id)
    :end_read(at) => @end_read(at)
    :tick(processor) => @tables.tick(processor)
    :wake(processor) => @tables.wake(processor)
    :go_idle(processor) => @tables.go_idle(processor)
    :add_table(table) => _ = @add_table(table)
    :publish(id, table, callback) => @publish(id, table, callback)
    :run_callbacks(limit, failing) => @run_callbacks(limit, failing)
  }
}

pub fn History.add_table(edit self, table: Int) -> TableId { @tables.add_table(table) }

fn History.begin_read(edit self, processor: Int, id: TableId) {
  table = @tables.latest(id)
  @held.push(Held { reading: @tables.begin_read(processor, id), table })
}

fn History.end_read(edit self, at: Size) {
  Held { reading, .. } = @held.remove(at)
  @tables.end_read(reading)
}

fn History.publish(edit self, id: TableId, table: Int, callback: Int) {
  @left.push(Update { callback, replaced: @tables.latest(id) })
  @tables.publish(id, table, callback)
}

fn History.run_callbacks(edit self, limit: Size?, failing: Int?) {
  @tables.run_callbacks(limit, (take callback, take table) => {
    invariant @handed.size <= @left.size and every i in 0..@handed.size { @handed[i] == @left[i] }

    @handed.push(Update { callback, replaced: table })
    if callback == failing { fail Jammed {} }
  }) catch _ {}
}

// Of the callbacks that have been left, this many of the first have run or are ready to.
pub spec fn History.safe_count(self) -> Int { @handed.size + @tables.ledger().ready }

// And this many will be once the current grace period ends.
pub spec fn History.covered_count(self) -> Int { @safe_count() + @tables.ledger().waiting }

pub spec fn History.is_in_period(self) -> Bool { @tables.ledger().waiting > 0 }

pub spec fn History.periods_begun(self) -> Int { @tables.grace_periods + Int(@is_in_period()) }

// Nothing has gone backward, and a period that has ended has served all that it covered.
spec fn History.has_kept_up_with(self, before: History) -> Bool {
  @tables.processor_count() == before.tables.processor_count()
    and @left.size >= before.left.size
    and @covered_count() >= before.covered_count()
    and @tables.grace_periods >= before.tables.grace_periods
    and if @tables.grace_periods == before.tables.grace_periods {
      @safe_count() == before.safe_count()
    } else {
      @safe_count() >= before.covered_count() and @covered_count() >= before.left.size
    }
    and (@tables.grace_periods < before.tables.grace_periods + 2
      or @safe_count() >= before.left.size)
}
