# Notes

## Open questions about the spec
None.

## Rules that must always hold
1. A table that my handler is reading is never reclaimed or changed under it, even if the table was
   replaced or removed midway through a grace period, and whichever processors are set aside,
   whenever.
2. A read never waits, and gets the table that was published last, even on a processor that's set
   aside.
3. Once its grace period is over, and the reads that kept it back have ended, each callback that I
   leave runs exactly once, with the table that it was left for.
4. An idle processor never holds up a callback.
5. One grace period serves every update that was waiting when it began.
6. The same seed gives the same run, whether the plain farm or the fast one takes it.
7. A read or an id from one Rcu is refused by any other that has a different stamp.
8. Failing can't lose a read or a tick. But a read that a handler keeps between steps stays open
   when a step fails, and holds up callbacks as a stuck one does, until it ends or is set aside.
9. A handler that's set aside holds up only the callbacks of the tables that it keeps back, however
   long it stays stuck. So with a waiting limit, and callbacks being run, it can't keep the pool
   growing, unless it keeps beginning reads that it never ends.
10. Callbacks that are kept back don't make the others slow. Whatever order stuck reads end in,
    ending them and running the callbacks stays quick.
11. No update is ever delayed, or refused for anything but its id. If I'm told that an id can be
    used, no call then refuses it, unless I've removed its table since.
12. A removed table's id stays refused for good, and never equals that of a table which is added
    later. So it never gives me another crop's table.
13. Removing one table changes no other.

## Other rules that a user would notice
- If two Rcus share a stamp, each takes the other's nth id for its own nth, and refuses it until it
  has added that many tables.
- Asking for the holdouts, or for the processors that are set aside, changes nothing.
- Setting a processor aside twice changes nothing. Once it has no read open, only the grace periods
  that begin afterward wait for it.
- An update that reaches the waiting limit leaves the next period's holdouts alone, until a later
  update. Neither giving a limit nor `add_table` sets anyone aside.
- The scheduler picks each step's processor at random, with equal odds, whether or not it's idle.
- A step that fails ends `Scheduler.run`, and the next call carries on with the next pick.
