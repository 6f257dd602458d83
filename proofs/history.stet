// An Rcu, beside a record of all that its caller has given it and been given. The claims on a
// History hold after any steps, in any order. This file is only here for its proofs.
//
// A History starts with a new Rcu and makes every call itself, which is how it can account for each
// callback. `read_through` in proved.stet plays the same steps without that assumption, so a new
// kind of Step needs an arm both there and in `History.apply`.
import ../rcu { Rcu, Read, TableId, WaitingLimit }

pub type Step =
  | begin_read(Int, TableId)
  | end_read(Size)  // by its place among the open reads
  | tick(Int)
  | wake(Int)
  | go_idle(Int)
  | set_aside(Int)
  | set_waiting_limit(WaitingLimit?)
  | add_table(Int)
  | publish(TableId, Int)
  | remove_table(TableId)
  | run_callbacks(Size?, Int?)  // a limit, and a callback that fails if it's run

pub data Jammed {}

// A callback, and the table that its update replaced or removed. Each callback is the number of
// those that were left before it, so it can be told from the others in any order.
pub data Update { callback: Int, replaced: Int }

// An open read, and the table that was the latest when it began.
type Held { reading: Read, table: Int }

pub type History {
  pub readonly tables: Rcu<Int, Int>,
  pub readonly left: List<Update> = [],    // with `publish` or `remove_table`
  pub readonly handed: List<Update> = [],  // by `run_callbacks`
  held: List<Held> = [],
}
  claim accounts_for(@left, @handed, @tables)
  // Every open read still has its table, and the Rcu counts just those reads.
  claim every held in @held { @tables.is_read_of(held.reading, held.table) }
  claim every p in 0..@tables.processor_count() {
    @tables.open_read_count(p) == @held.count(held => held.reading.processor == p)
  }
  claim every reading: Read {
    @tables.count_like(reading) == @held.count(held => held.reading.is_like(reading))
  }
  claim @tables.is_moving()

pub fn History.new(processor_count: Size) -> History {
  History { tables: Rcu.new(processor_count) }
}

// Ends the reads that are still open.
pub fn History.close(take self) {
  for Held { reading, .. } in take @held { @tables.end_read(reading) }
}

// Takes the steps, and says whether every processor was idle or set aside at first, or else passed
// a point outside any read, or was set aside. Each may do so in its own time, and read again at
// once.
pub fn History.follow(edit self, steps: [Step]) -> Bool {
  claim @has_kept_up_with(old self)
  claim if result {
    @safe_count() >= (old self).covered_count() and @covered_count() >= old @left.size
  }

  aside = @tables.set_aside_processors()
  var has_passed =
    List.filled_by(@tables.processor_count(), p => @tables.is_idle(p) or aside.has(p))
  for step in steps {
    invariant @has_kept_up_with(old self) and has_passed.size == @tables.processor_count()
    invariant if @tables.grace_periods == old @tables.grace_periods and (old self).is_in_period() {
      @is_in_period()
        and every p in 0..has_passed.size { not (has_passed[p] and @tables.is_holdout(p)) }
    } else {
      @covered_count() >= old @left.size
    }

    if @passer(step) is some(processor) { has_passed[processor] = true }
    @apply(step)
  }

  not has_passed.has(false)
}

// The processor that a step would set aside or take past a point outside any read. This goes by the
// reads that the caller holds, and doesn't ask the Rcu.
fn History.passer(self, step: Step) -> Int? {
  match step {
    :tick(processor) | :go_idle(processor) if @held_count(processor) == 0 => processor
    :end_read(at) if @held_count(@held[at].reading.processor) == 1 => @held[at].reading.processor
    :set_aside(processor) => processor
    else => none
  }
}

fn History.held_count(self, processor: Int) -> Int {
  @held.count(held => held.reading.processor == processor)
}

pub fn History.apply(edit self, step: Step) {
  claim @has_kept_up_with(old self)
  claim if step is :run_callbacks(none, none) {
    @has_had((old self).safe_count()) and @tables.grace_periods == old @tables.grace_periods
  }

  claim came_in_order(@handed, old @handed, @left, (old @tables).runnable())

  // A period waits for no more processors as it goes on, and not for one that has passed.
  claim if @tables.grace_periods == old @tables.grace_periods and (old self).is_in_period() {
    @is_in_period() and every p in 0..@tables.processor_count() {
      if @tables.is_holdout(p) { (old @tables).is_holdout(p) and (old self).passer(step) != p }
    }
  } else {
    @covered_count() == @left.size
  }

  match step {
    :begin_read(processor, id) => @begin_read(processor, id)
    :end_read(at) => @end_read(at)
    :tick(processor) => @tables.tick(processor)
    :wake(processor) => @tables.wake(processor)
    :go_idle(processor) => @tables.go_idle(processor)
    :set_aside(processor) => @tables.set_aside(processor)
    :set_waiting_limit(limit) => @tables.set_waiting_limit(limit)
    :add_table(table) => _ = @add_table(table)
    :publish(id, table) => @publish(id, table)
    :remove_table(id) => @remove_table(id)
    :run_callbacks(limit, failing) => @run_callbacks(limit, failing)
  }
}

pub fn History.add_table(edit self, table: Int) -> TableId { @tables.add_table(table) }

fn History.begin_read(edit self, processor: Int, id: TableId) {
  table = @tables.latest(id)
  @held.push(Held { reading: @tables.begin_read(processor, id), table })
}

fn History.end_read(edit self, at: Size) {
  Held { reading, .. } = @held.remove(at)
  @tables.end_read(reading)
}

fn History.publish(edit self, id: TableId, table: Int) {
  claim @has_kept_up_with(old self) and @has_updated(old self)

  callback = @left.size
  @left.push(Update { callback, replaced: @tables.latest(id) })
  @tables.publish(id, table, callback)
}

fn History.remove_table(edit self, id: TableId) {
  claim @has_kept_up_with(old self) and @has_updated(old self)

  callback = @left.size
  @left.push(Update { callback, replaced: @tables.latest(id) })
  @tables.remove_table(id, callback)
}

fn History.run_callbacks(edit self, limit: Size?, failing: Int?) {
  claim came_in_order(@handed, old @handed, @left, (old @tables).runnable())
  claim @tables.ledger() == (old @tables).ledger().reclaimed(@handed.size - old @handed.size)
  claim @left == old @left and @tables.processor_count() == (old @tables).processor_count()
  claim if limit is none and failing is none { @has_had(@safe_count()) }

  @tables.run_callbacks(limit, (take callback, take table) => {
    invariant came_in_order(@handed, old @handed, @left, (old @tables).runnable())

    @handed.push(Update { callback, replaced: table })
    if callback == failing { fail Jammed {} }
  }) catch _ {}

  // Those that ran were the oldest that could, in rising order, so each was handed over just once.
  prove @tables.has_run_first(old @tables, @handed.size - old @handed.size)
  prove every number in 0..@left.size {
    @times_handed(number)
      == (old self).times_handed(number)
        + Int((old @tables).is_owed(number) and not @tables.is_owed(number))
  } by {
    counts_once(@handed[old @handed.size..], number)
  }
}

// Callbacks that come in rising order don't repeat.
proof fn counts_once(updates: [Update], number: Int) {
  require every j in 0..updates.size {
    every i in 0..j { updates[i].callback < updates[j].callback }
  }

  claim updates.count(update => update.callback == number)
    == Int(updates.any(update => update.callback == number))
}

// The caller has been handed only callbacks that it left, with their tables, and after their grace
// periods. Each that it left has been handed back once, or else is in the backlog with its table.
spec fn accounts_for(left: [Update], handed: [Update], tables: Rcu<Int, Int>) -> Bool {
  tables.added_count() == left.size
    and tables.backlog() == left.size - handed.size
    and (every update in handed {
      left.get(update.callback) == update and update.callback < handed.size + tables.ledger().ready
    })
    and every number, update in left {
      times = handed.count(other => other.callback == number)
      update.callback == number
        and if tables.is_owed(number) {
          times == 0 and tables.owes(number, number, update.replaced)
        } else {
          times == 1
        }
    }
}

pub spec fn History.times_handed(self, number: Int) -> Int {
  @handed.count(update => update.callback == number)
}

// The caller has been handed each of the first `count` callbacks that no read keeps back.
pub spec fn History.has_had(self, count: Int) -> Bool {
  every number: Size {
    number >= count or @times_handed(number) == 1 or @tables.is_kept_back(number)
  }
}

// Those that have been handed back since `before` are the first of those that could run, in order.
spec fn came_in_order(handed: [Update], before: [Update], left: [Update], runnable: [Int]) -> Bool {
  before.is_prefix_of(handed)
    and handed.size - before.size <= runnable.size
    and every i in before.size..handed.size { left.get(runnable[i - before.size]) == handed[i] }
}

// Of the callbacks that have been left, this many of the first have had their grace period.
pub spec fn History.safe_count(self) -> Int { @handed.size + @tables.ledger().ready }

// And this many will be once the current grace period ends.
pub spec fn History.covered_count(self) -> Int { @safe_count() + @tables.ledger().waiting }

pub spec fn History.is_in_period(self) -> Bool { @tables.ledger().waiting > 0 }

pub spec fn History.periods_begun(self) -> Int { @tables.grace_periods + Int(@is_in_period()) }

// Nothing has gone backward, and a period that has ended has served all that it covered.
spec fn History.has_kept_up_with(self, before: History) -> Bool {
  @tables.processor_count() == before.tables.processor_count()
    and @left.size >= before.left.size
    and @covered_count() >= before.covered_count()
    and @tables.grace_periods >= before.tables.grace_periods
    and if @tables.grace_periods == before.tables.grace_periods {
      @safe_count() == before.safe_count()
    } else {
      @safe_count() >= before.covered_count() and @covered_count() >= before.left.size
    }
    and (@tables.grace_periods < before.tables.grace_periods + 2
      or @safe_count() >= before.left.size)
}

// An update has handed nothing over. It has left the period with no more holdouts, or else every
// callback has been covered by one.
spec fn History.has_updated(self, before: History) -> Bool {
  @handed == before.handed
    and if @tables.grace_periods == before.tables.grace_periods and before.is_in_period() {
      @is_in_period() and every p in 0..@tables.processor_count() {
        before.tables.is_holdout(p) or not @tables.is_holdout(p)
      }
    } else {
      @covered_count() == @left.size
    }
}
