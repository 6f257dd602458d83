# Notes

## Open questions about the spec
None.

## Rules that must always hold
1. A table that my handler is reading is never reclaimed or changed under it, even if the table was
   replaced or removed midway through a grace period, and whichever processors are set aside,
   whenever.
2. A read never waits, and gets the table that was published last, even on a processor that's set
   aside.
3. Once its grace period is over, and the reads that kept it back have ended, each callback that I
   leave runs exactly once, with the table that it was left for.
4. An idle processor never holds up a callback.
5. One grace period serves every update that was waiting when it began.
6. The same seed gives the same run, whether the plain farm or the fast one takes it.
7. A read or an id from one Rcu is refused by any other that has a different stamp.
8. Failing can't lose a read or a tick. But a read that a handler keeps between steps stays open
   when a step fails, and holds up callbacks as a stuck one does, until it ends or is set aside.
9. A handler that's set aside holds up only the callbacks of the tables that it keeps back, however
   long it stays stuck. So with a waiting limit, and callbacks being run, it can't keep the pool
   growing, unless it keeps beginning reads that it never ends.
10. No update is ever delayed, or refused for anything but its id.
11. A removed table's id stays refused for good. It never gives me another crop's table.
12. Removing one table changes no other.
13. Whatever order stuck reads end in, ending them and running the callbacks stays quick.
14. If I'm told that an id can be used, it isn't then refused, unless I've removed its table since.
15. A removed table's id never equals that of a table which is added later.

## Other rules that a user would notice
- A call is one indivisible step. Locks and weak memory ordering aren't simulated.
- A processor whose reads always overlap holds up callbacks, unless it's set aside.
- Dropping an Rcu with a backlog is allowed, and those callbacks never run.
- `Rcu.new` needs the Random grant for its stamp, and `Rcu.with_stamp` lets the caller choose one.
  If two Rcus share a stamp, ending a read on the wrong one can reclaim a table under a reader. Each
  takes the other's nth id for its own nth, and refuses it until it has added that many tables.
- The pool grows as needed and never shrinks. A reader that never finishes keeps every table that's
  retired from then on, until it's set aside.
- A set-aside handler that keeps beginning reads and never ends them may grow the pool, even with a
  waiting limit, since each of those reads keeps its own table back.
- A removed table is gone at once. Beginning a read of it, asking for its latest version, publishing
  and removing it again are all refused, and `owns_table` says so. Reads that are open carry on.
- A removal's callback is like any other. It gets the table's last version, after a grace period and
  once no read keeps that back, and its slot is then free for any table.
- The holdouts are the processors that the current grace period is still waiting for. They, and the
  processors that are set aside, are listed in rising order, and asking changes nothing.
- Setting aside a processor with no read open is a tick, and doing it twice changes nothing.
  Otherwise no grace period waits for it until it has no read open, and then only those that begin
  afterward.
- Until the last of them ends, the reads that were open when a processor was set aside keep back
  every table that was then the latest, or still waiting for a grace period, and no others. A read
  that it begins later keeps back only its own table, until that read ends.
- Callbacks that can run go oldest first. Those that are kept back are passed over, stay in the
  backlog, don't count toward a run's limit, and don't make the others slow.
- When an update leaves at least the waiting limit of callbacks waiting for a grace period, that
  moment's holdouts are set aside. The next period's are left alone until a later update.
- There's no waiting limit until I give one, and one under 1 is refused. A removal counts as an
  update for it, as `publish` does. Neither giving a limit nor `add_table` sets anyone aside.
- Callbacks belong to no processor, and run only inside `run_callbacks`.
- A callback that fails counts as having run, and the rest are kept for the next call.
- The scheduler picks each step's processor at random, with equal odds, whether or not it's idle.
- A step that fails ends `Scheduler.run`, and the next call carries on with the next pick.
