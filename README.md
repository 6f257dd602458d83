# rcu

This is a Stet package for read-copy-update (RCU) on a simulated multiprocessor. It lets a mushroom
farm's sensor handlers keep reading their rule tables while the grower replaces them, and neither
has to wait for the other. The grower leaves a callback with each update, and gets it back with the
old table once no reader can still hold that table.

Each call is one indivisible step of the simulation, so locks and weak memory ordering aren't
simulated.

## Using it
Add this folder to your project with `stet add PATH farm/rcu`, and write `may use Random` below its
entry in your package.stet, for `Rcu.new`.

```stet
import farm/rcu { Rcu }

fn main() {
  // A table is a target humidity, and a callback is a note. There are 256 processors.
  var tables = Rcu<Int, Text>.new(256)
  humidity = tables.add_table(70)

  tables.wake(0)
  reading = tables.begin_read(0, humidity)
  tables.publish(humidity, 95, "colonizing is over")
  Console.print("the reader still has {tables.get(reading)}")
  tables.end_read(reading)

  tables.run_callbacks((take note, take table) => Console.print("reclaimed {table}: {note}"))
}
```

Save that as src/main.stet, and `stet run` prints:

```text
the reader still has 70
reclaimed 70: colonizing is over
```

A table and a callback can be any types that own their data, unless they're `must finish`.

## When a table is reclaimed
Each processor is either **awake** or **idle**, and starts idle. Only one that's awake may read.

A table that has been replaced waits for a **grace period**. That's a stretch of time in which every
processor that was awake at its start has been seen outside any read, or has gone idle. After that,
none of them can still hold the table. A processor **reports** that it's outside any read when it
ends its last open one, or when you **tick** it, as a timer would. Those that have yet to report are
the period's **holdouts**. The callbacks that haven't run yet are the **backlog**.

A handler that's stuck in a read would be a holdout for good. You can **set it aside**, so that
grace periods go on without it. The tables that it may be reading are then **kept back**, which
means that their callbacks don't run until its reads have ended.

Each table has a slot in a **pool**, and frees it as its callback runs. The pool grows as needed,
and never shrinks.

## The calls
| Call | What it does |
|-|-|
| `wake(processor)`, `go_idle(processor)` | These make a processor awake or idle. No grace period waits for one that's idle. |
| `begin_read(processor, id)`, `get(reading)`, `end_read(reading)` | A read holds the latest version of a table for as many steps as you like. Reads may overlap, but a processor that always has one open holds up every callback, unless it's set aside. |
| `tick(processor)` | This reports for the processor if it's outside any read, as `end_read` does. **Each processor that's awake has to keep getting one or the other,** or no grace period ends. |
| `add_table(table)`, `latest(id)` | The first publishes a new table and gives its id. The second shows a writer the version to copy. |
| `publish(id, table, callback)` | This replaces a table, without waiting. |
| `remove_table(id, callback)` | This removes a table, without waiting. See "When a crop is over". |
| `run_callbacks(run)`, `run_callbacks(limit, run)` | This passes `run` each callback that can run, with its old table, oldest first. It passes over those that are kept back, which don't count toward the limit. |
| `backlog()`, `slot_count()`, `grace_periods` | These count the callbacks still to run, the pool's slots, and the periods that have ended. |
| `holdouts()`, `set_aside_processors()` | These list the holdouts, and the processors that are set aside, in rising order. |
| `set_aside(processor)`, `set_waiting_limit(limit)` | These set a processor aside, now or whenever callbacks pile up. See "When a handler is stuck". |

Callbacks belong to no processor, and run only inside `run_callbacks`. One that fails counts as
having run, and the rest are kept for the next call. **Any that are left when the `Rcu` is dropped
never run.**

Every `Read` has to reach `end_read`, or your code doesn't compile, since a lost one would stop all
reclamation. So if a call can fail during a read, follow it with
`catch e { tables.end_read(reading); fail e }`. To keep reads in a list, put them in with `push` or
`replace`, and use the list up with `for … in take`, as farm.stet does.

**A read that you keep between steps stays open when a step fails.** Its table stays safe, so it
holds up every callback as a stuck read does, and the pool grows with each update. End it where you
catch the failure, or set its processor aside, by hand or with a waiting limit. See "When a handler
is stuck".

Using a `Read` or a `TableId` with another `Rcu` panics, and `owns_read` and `owns_table` say
whether it would. To tell them apart, `Rcu.new` gives each a random 63-bit stamp, which affects
nothing else. To do without Random, call `Rcu.with_stamp(processor_count, stamp)`, with a different
stamp for each. **Two with one stamp can't be told apart,** so an id can give the wrong table, and
ending a read on the wrong one can reclaim a table under a reader. An id that names no table in one
is still refused by it.

You can compare `TableId`s with `==`, and use them as the keys of a Map or a Set, so a callback can
carry one to say which crop it's for. Two are equal just when they name the same table of the same
Rcu, going by its stamp, and publishing or removing doesn't change that. Ids have no order, and you
can't make one up.

## When a crop is over
Remove its table, and leave a callback for the last version:

```stet
import farm/rcu { Rcu }

fn main() {
  var tables = Rcu<Int, Text>.new(256)
  oysters = tables.add_table(85)
  tables.wake(0)
  reading = tables.begin_read(0, oysters)

  tables.remove_table(oysters, "harvested")
  Console.print("the id can be used: {tables.owns_table(oysters)}")
  Console.print("the reader still has {tables.get(reading)}")
  tables.end_read(reading)

  tables.run_callbacks((take note, take table) => Console.print("reclaimed {table}: {note}"))
  _ = tables.add_table(90)
  Console.print("the pool has {tables.slot_count()} slot")
}
```

It prints:

```text
the id can be used: false
the reader still has 85
reclaimed 85: harvested
the pool has 1 slot
```

- The id is refused at once, and for good. `begin_read`, `latest`, `publish` and `remove_table`
  panic if they're given it, and `owns_table(id)` is false, as for an id from another Rcu.
- Reads that are open carry on. The callback waits for a grace period, counts in `backlog()` and
  takes its turn like any other, and running it frees the slot for any table.
- A removal is an update, as `publish` is, so it counts for the waiting limit that's described
  below.
- **Eight bytes stay behind for each removed table,** until the `Rcu` is dropped. They're what keeps
  its id refused. A million crops leave about 8 MB.

## When a handler is stuck
A handler that hangs in a read holds up every callback, and the pool grows with each update. It's
among the `holdouts()`, and once the others have reported, it's the only one. Set it aside:

```stet
import farm/rcu { Rcu }

fn main() {
  var tables = Rcu<Int, Text>.new(256)
  humidity = tables.add_table(70)
  tables.wake(9)
  stuck = tables.begin_read(9, humidity)
  tables.publish(humidity, 80, "first")
  Console.print("waiting for {tables.holdouts()}")

  // Its read keeps back 70, which was waiting, and 80, which was the latest. Only 90 is reclaimed.
  tables.set_aside(9)
  tables.publish(humidity, 90, "second")
  tables.publish(humidity, 95, "third")
  tables.run_callbacks((take note, take table) => Console.print("reclaimed {table}: {note}"))
  Console.print("{tables.set_aside_processors()} has {tables.get(stuck)}")

  // If it ever finishes, it's ordinary again, and the callbacks for 70 and 80 can run.
  tables.end_read(stuck)
  tables.run_callbacks((take note, take table) => Console.print("reclaimed {table}: {note}"))
}
```

It prints:

```text
waiting for [9]
reclaimed 90: third
[9] has 70
reclaimed 70: first
reclaimed 80: second
```

- It's safe to set aside any processor at any time. If it has no read open, that's just a tick.
  Otherwise no grace period waits for it until it has none.
- Until the last of the reads that it had open ends, they keep back each table that was then the
  latest, or was still waiting for a grace period. A read that it begins later gets the latest table
  as ever, and keeps back only that one. Callbacks that are kept back stay in `backlog()`.
- **To have it done for you,** call `tables.set_waiting_limit(100)`. An update that leaves at least
  100 callbacks waiting for a grace period then sets aside all of that moment's holdouts, stuck or
  not, which ends the period. With 512 handlers, one of them stuck, and 10,000 updates, that limit
  keeps the pool to about 120 slots and not 10,001. A limit is 1 or more, and `none` removes it.
  **There's no limit until you give one.**
- A limit can't stop the pool from growing if a handler keeps beginning reads that it never ends,
  since each of those keeps its own table back.

## Simulating a farm
A `Scheduler` interleaves your own handlers from a seed, and ticks each processor after its step,
even one that fails:

```stet
import farm/rcu { Rcu }
import farm/rcu/scheduler { Scheduler }

fn main() {
  var tables = Rcu<Int, Text>.new(256), scheduler = Scheduler.new(42), reclaimed = 0
  id = tables.add_table(0)
  scheduler.run(edit tables, 1_000_000, (edit rcu, processor) => {
    rcu.wake(processor)
    if processor == 0 { rcu.publish(id, rcu.latest(id) + 1, "an update") }
    rcu.run_callbacks((_, _) => { reclaimed += 1 })
  })

  Console.print("{reclaimed} tables reclaimed in {tables.grace_periods} grace periods")
}
```

It prints:

```text
3801 tables reclaimed in 640 grace periods
```

`plain_farm` in farm.stet is a whole farm that's built this way, with the tables in rules.stet.
Callers use `simulate_farm`, which gives the same report, and gets there faster on a long run. To
see a small farm, run `stet run demo/main.stet` in this folder.

## Speed
These times are from a shared machine with four cores and AVX-512, where one run can take twice as
long as another. To time a load yourself, build its benchmark in this folder:

    stet build bench/main.stet -o tmp/bench && tmp/bench --steps 200000000

| Load, on 512 processors | Arguments for bench/main.stet | Time | Memory |
|-|-|-|-|
| The farm, with an update in 1,000 steps | `--steps 200000000` | 1.1 s, or 1.7 s on one core | 2.4 MB |
| The farm, with an update in 10 | `--steps 200000000 --steps-per-update 10` | 1.5 s, or 3.3 s on one core | 2.9 MB |
| Short reads of a rule table | `--load reads --steps 500000000` | 3.2 s | 1.2 MB |
| Short reads, with random processors and measurements | `--load scheduled --steps 500000000` | 6.5 s | 1.2 MB |

| Load, with stuck handlers | Arguments for bench/stuck.stet | Time |
|-|-|-|
| A million updates, while 100,001 callbacks are kept back | `--load backlog` | 0.1 s |
| A million updates, and then ending 5,000 reads that keep back 200,000 | `--load shared-backlog` | 0.2 s |
| Ending the reads of 200,000 handlers, each set aside at its own moment | `--load ending-many-reads` | 0.2 s, or 0.5 s with `--order shuffled` |
| Setting a million handlers aside at once, and ending their reads | `--load setting-aside-at-once` | 0.9 s |

bench/crops.stet adds, replaces and removes a million tables in 0.06 s. Only `simulate_farm` uses
threads, and `STET_CORES=1` turns them off.

## How it works
Users import rcu.stet, scheduler.stet, rules.stet and farm.stet. The calls are in rcu.stet, and the
state and the longer work behind them are in rcu/. The files in proofs/ and fast/proofs/ are there
only for the proofs, and the laws about whole runs are in proofs/proved.stet and
proofs/history.stet. To check everything, run `stet prove --thorough`, and then
`stet test --thorough --scripts`.

- **The tree** has up to 64 members in each group, and two masks for each. One has the processors
  that are enrolled, which means awake and not set aside, and the other has the holdouts. A grace
  period starts by copying the first to the second. The last of a group to report clears the group's
  own bit above it, and an empty root ends the period (mask_tree.stet).
- **Callbacks wait in batches.** A period starts as soon as a callback needs one. All that arrive
  during it share the next, so a callback waits for at most two (batches.stet).
- **A read** changes only its own processor's count, except that the first to end in a grace period
  also reports.
- **A processor that's set aside** leaves the tree as an idle one does. Two counts say which tables
  its open reads keep back, and each later read is counted on its table (keepers.stet). A callback
  that's passed over is filed under the oldest reads that keep it. When those end, all that are
  still kept back move to the next oldest together, and only the rest are looked at (waitlist.stet).
  The pairs of counts are listed oldest first, and one whose reads have ended is skipped until the
  list is next swept, so ending a read moves none of the others (holds.stet).
- **The fast farm,** in fast/, has three stages that run side by side. The first makes the seed's
  random numbers in vectors, the second works out each handler's steps from a table, and the third
  makes the calls on the `Rcu`. The plain farm, at about 25 ns a step, takes a run of under 150,000
  steps, over 2^24 processors or over a million steps for each update. It also starts again on one
  that the fast farm gives up, as it does when a lone processor is awake to end a grace period.

## What's proved
These are about calls that return, so they don't rule out a panic unless they say so. They cover any
calls in any order, but with this package's own types and closures, and not with yours. The laws
about whole runs, in proofs/, use Ints for tables and callbacks.
- A read gets the latest table, and that table stays in its slot, unchanged, until the read ends.
  That holds whatever any processor does meanwhile, whichever are set aside, and even if the table
  is removed.
- An Rcu keeps the stamp that it's given, and never takes a read or an id from an Rcu with a
  different stamp for its own. If two share a stamp and you mix up their reads or ids, the other
  rules here don't protect you.
- `owns_table` is true for just the ids that the Rcu has given out, going by its stamp, and whose
  tables haven't been removed. `latest` never panics on one of those. That `begin_read`, `publish`
  and `remove_table` don't refuse one is only tested.
- `owns_table` is false for a table's id once it's removed, no later call makes it true again, and
  no read begins by such an id. Every other table keeps its id and its latest version.
- `add_table` gives an id that the Rcu has never given before, so it never equals a removed table's.
- A callback can run once its grace period is over, unless its table is kept back. `run_callbacks`
  hands over those that can run, oldest first and up to its limit, each once and with the table that
  was replaced or removed. The rest stay in the backlog, even after one has failed.
- Only the open reads of a set-aside processor keep a table back. Those that it had when it was set
  aside keep just the tables that were then the latest or waiting for a grace period, until the last
  of them ends. Each later one keeps just its own.
- Callbacks run on a busy farm: after two rounds, `run_callbacks` hands over every callback that was
  left before them and isn't kept back. A round is any stretch of steps in which each processor gets
  a tick outside any read, ends its last open read, goes idle or is passed to `set_aside`. One
  that's idle or set aside as the round begins needs no step.
- One grace period serves every update that was waiting when it began. A callback's wait for a
  period is over by the time that `grace_periods` has gone up by two, and never before it has gone
  up by one.
- An update that reaches the waiting limit sets aside just the holdouts that are reading, and ends
  the period. So the number of callbacks that wait for a period never grows to the limit. That
  doesn't bound `backlog()` or the pool, which also count those that are kept back or ready to run.
- `holdouts` lists just the processors that the grace period is still waiting for, and
  `set_aside_processors` just those that are set aside, both in rising order.
- The pool grows only when all of its slots are in use.
- The tree's root is empty exactly when every processor that the period waits for has reported.
- `begin_read`, `get` and `end_read` always come to an end, and never allocate.
- `power_for` gives the same power as a plain search for the first rule that fits.
- `simulate_farm` gives `plain_farm`'s report, for every seed and size at which both return. The
  proof goes by the farm's constants and recipes as they're written, and fails if one changes in a
  way that fast/ doesn't follow. It takes the `random` package's claims as given, and that stages
  which run side by side do what they would in turn.

The farms' proof is long, but you needn't read it to trust that claim. Each farm is tied to
proofs/farm_model.stet. Each stage in fast/ claims what it makes, and fast/proofs/agreement.stet
shows that those add up to the model's run.

## What's only tested or checked at run time
- The compiler refuses code that loses a read, ends it twice or uses it afterward, or that makes up
  an id. `simulate_farm` and `Scheduler.run` use no port, so only a step of your own can make a
  seed's run differ. The build stops if a sensor's recipes have more than seven distinct limits
  between them.
- Every call checks for misuse. It panics if you use a read or an id with another Rcu, use an id
  that names no table, read on an idle processor, go idle in a read, name a processor that doesn't
  exist, or give a waiting limit under 1. That `Rcu.new` gives each Rcu its own stamp is only
  tested. Two get the same one with odds of one in 2^63.
- A farm checks each callback and its table as it runs, and that they've all run by the end. The
  plain farm checks a read's table at each measurement, and the fast one does so as the read ends.
  The fast one's vector generator jumps ahead by an unproved formula, and checks every jump.
- Tests against a plain model check the rules above once more, and that calls which keep to them
  don't panic. They cover generated runs, and every seven-step interleaving of two processors, or
  five-step if they're set aside.
- Comparing ids, and using them as keys, is tested from a project that adds the package.
- Tests at full size check that the pool stays small with a stuck handler and a limit, and that many
  kept-back callbacks, reads or set-aside processors don't make the other callbacks slow. Ending
  stuck reads and running the callbacks is timed for a dozen orders. A million crops in turn need
  only three slots. The bytes that they leave behind were measured by hand.
- Tests against the plain farm and recorded reports check that the fast farm finishes an ordinary
  run, on one core or several, and doesn't panic or give up.
- Other tests check that a seed gives the run that it always has, what the recipes say, and the
  speed. They check that the scheduler is fair and ticks a step that fails, and that a read which is
  kept through failing steps holds up callbacks only until it ends or is set aside.
