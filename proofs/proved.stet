// Laws about whole runs. This file is only here for its proofs, and users can't import it.
import ../rcu { Rcu, Read, Stamp, TableId }
import ./history { History, Jammed, Step }

// Whatever state a read begins in, and whatever any processor does while it's open, its slot still
// has the table that was the latest when it began. The steps may begin other reads, and may end
// those or the ones that were already open. Any number of `others` may be from other Rcus.
//
// This can't use `History.apply`, since a History has to hold every open read of its Rcu, and no
// others, and to have left every callback. Here the Rcu may have reads and callbacks that nobody
// has told this function about.
pub fn read_through(
  edit tables: Rcu<Int, Int>,
  edit others: List<Read>,
  processor: Int,
  id: TableId,
  steps: [Step],
) -> Read {
  proved require every reading: Read {
    count_like(reading, tables, others) <= tables.count_like(reading)
  }

  claim tables.is_read_of(result, (old tables).latest(id))
  claim tables.get(result) == (old tables).latest(id)

  reading = tables.begin_read(processor, id)
  for step in steps {
    // The read has its table after every step, and not just the last.
    invariant tables.is_read_of(reading, (old tables).latest(id))
    invariant count_like(reading, tables, others) < tables.count_like(reading)

    match step {
      :begin_read(on, which) => others.push(tables.begin_read(on, which))
      :end_read(at) => tables.end_read(others.remove(at))
      :tick(on) => tables.tick(on)
      :wake(on) => tables.wake(on)
      :go_idle(on) => tables.go_idle(on)
      :set_aside(on) => tables.set_aside(on)
      :set_waiting_limit(limit) => tables.set_waiting_limit(limit)
      :add_table(table) => _ = tables.add_table(table)
      :publish(which, table) => tables.publish(which, table, tables.backlog())
      :remove_table(which) => tables.remove_table(which, tables.backlog())
      :run_callbacks(limit, failing) => tables.run_callbacks(limit, (take callback, _) => {
        if callback == failing { fail Jammed {} }
      }) catch _ {}
    }
  }

  reading
}

// How many of the other reads this Rcu would count together with this one.
spec fn count_like(reading: Read, tables: Rcu<Int, Int>, others: [Read]) -> Int {
  others.count(other => tables.owns_read(other) and other.is_like(reading))
}

// `read_through` goes by `owns_read` to say which reads are from other Rcus, so this says that it
// and `owns_table` are right. Whatever state two Rcus are in, one never takes the other's id or
// read for its own, if their stamps differ.
pub fn is_taken_for_own(
  edit tables: Rcu<Int, Int>,
  other: Rcu<Int, Int>,
  stamp: Stamp,
  processor: Int,
) -> Bool {
  claim if (old tables).has_stamp(stamp) and not other.has_stamp(stamp) { not result }

  id = tables.add_table(0)
  reading = tables.begin_read(processor, id)
  is_taken = other.owns_table(id) or other.owns_read(reading)
  tables.end_read(reading)
  is_taken
}

// Callbacks run on a busy farm too. If every processor is idle or passes a point outside any read
// in each of two stretches of steps, the caller can then have every callback that was left before
// them. There need never be a moment when nobody is reading, and an idle processor needs no step.
pub fn outlast_readers(edit history: History, first: [Step], second: [Step]) -> Bool {
  claim if result { history.has_had(old history.left.size) }

  all_passed_once = history.follow(first)
  all_passed_again = history.follow(second)
  history.apply(:run_callbacks(none, none))
  all_passed_once and all_passed_again
}

// One grace period serves every update that was waiting when it began. If `beginning` starts a
// period, then as soon as `grace_periods` has counted that one, the caller can have every callback
// that had been left by then.
pub fn share_a_period(edit history: History, beginning: Step, later: [Step]) -> ProofOnly<Bool> {
  claim result

  spec begun_before = history.periods_begun()
  history.apply(beginning)
  spec (period, waiting) = (history.periods_begun(), history.left.size)
  _ = history.follow(later)
  history.apply(:run_callbacks(none, none))
  proof_only(
    if period > begun_before and history.tables.grace_periods >= period { history.has_had(waiting) }
  )
}

// So a callback waits for at most two periods, however many others there are. None becomes ready
// unless a period is counted, so the count isn't kept low by leaving some out.
pub fn wait_two_periods(edit history: History, steps: [Step]) -> ProofOnly<Bool> {
  claim result

  spec (start, waiting, safe) =
    (history.tables.grace_periods, history.left.size, history.safe_count())
  _ = history.follow(steps)
  history.apply(:run_callbacks(none, none))
  proof_only(
    (if history.tables.grace_periods >= start + 2 { history.has_had(waiting) })
      and (if history.tables.grace_periods == start {
        history.has_had(safe) and history.handed.all(update => update.callback < safe)
      })
  )
}

// Once readers have finished, two ticks of each processor that's awake make every callback ready.
// The idle processors get no step at all.
pub fn finish_callbacks(edit tables: Rcu<Int, Int>) {
  proved require tables.is_moving()
  proved require every p in 0..tables.processor_count() { not tables.is_reading(p) }
  claim tables.backlog() == 0

  // The first round ends the current grace period, and the second ends the one after it.
  for processor in 0..tables.processor_count() {
    invariant tables.is_moving()
    invariant tables.next_count() == 0 or every p in 0..processor { not tables.is_holdout(p) }

    if not tables.is_idle(processor) { tables.tick(processor) }
  }

  for processor in 0..tables.processor_count() {
    invariant tables.is_moving() and tables.next_count() == 0
    invariant every p in 0..processor { not tables.is_holdout(p) }

    if not tables.is_idle(processor) { tables.tick(processor) }
  }

  tables.run_callbacks((_, _) => {})
}
