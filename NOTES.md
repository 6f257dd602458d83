# Notes

## Open questions about the spec
- **How small is a step?** We take each call of the package as indivisible, so a report climbs the
  tree in one go, and every processor sees a new table at once. A read spans as many steps as its
  handler likes. Locks and weak memory ordering aren't simulated.
- **When has a reader finished?** We say when its processor has no read open. A processor that
  always begins one read before it ends another never passes a point outside any read, so it holds
  up reclamation as one endless read would, though each of its reads does finish. Counting each
  period's reads apart would let those callbacks run, but would add work to every read.
- **May an Rcu be dropped while callbacks wait?** We say yes. Its tables are freed, and those
  callbacks never run, so a caller who needs them has to get `backlog()` to 0 first. The other way
  is to make every owner of an Rcu close it, as every reader has to end its read.
- **May the package need a grant?** We say yes. Only something from outside can tell apart two Rcus
  that have had the same calls, so `Rcu.new` uses Random, and an importer has to grant that.
  `Rcu.with_stamp` needs no grant, but leaves it to the caller to choose different stamps. If two
  Rcus share one, ending a read on the wrong one can reclaim a table under a reader, with no panic.

## Rules that must always hold
1. A table that my handler is reading is never reclaimed or changed under it, even if the table was
   retired midway through a grace period.
2. A read never waits, and gets the table that was published last.
3. Provided readers finish, each callback that I leave runs exactly once, with the table that it
   was left for.
4. An idle processor never holds up a callback.
5. One grace period serves every update that was waiting when it began.
6. The same seed gives the same run, whether the plain farm or the fast one takes it.
7. A read or an id from one Rcu is refused by any other that has a different stamp.
8. A handler that fails holds up no callback. It can't lose its read, and its step is still ticked.

## Other rules that a user would notice
- The pool grows as needed and never shrinks. A reader that never finishes keeps every table that's
  retired from then on, since `publish` is never refused.
- Callbacks belong to no processor, and run only inside `run_callbacks`.
- A callback that fails counts as having run, and the rest are kept for the next call.
- The scheduler picks each step's processor at random, with equal odds, whether or not it's idle.
- A step that fails ends `Scheduler.run`, and the next call carries on with the next pick.
