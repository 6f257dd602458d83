# rcu

Read-copy-update for a simulated multiprocessor, as a Stet package. A mushroom farm's sensor
handlers keep reading rule tables while the grower replaces them, and each old table goes to a
callback once no reader can still hold it. A table and a callback can be any types that you like.

## Using it
Add this folder to your project with `stet add PATH farm/rcu`.

```stet
import farm/rcu { Rcu }

fn main() {
  // A table is a target humidity, and a callback is a note. The 256 processors start idle.
  var tables = Rcu<Int, Text>.new(256)
  humidity = tables.add_table(70)

  tables.wake(0)
  reading = tables.begin_read(0, humidity)
  tables.publish(humidity, 95, "colonizing is over")
  Console.print("the reader still has {tables.get(reading)}")
  tables.end_read(reading)

  tables.run_callbacks((take note, take table) => Console.print("reclaimed {table}: {note}"))
}
```

| Call | What it does |
|-|-|
| `wake(processor)`, `go_idle(processor)` | Only a processor that's awake may read, and no grace period waits for one that's idle. |
| `begin_read(processor, id)`, `get(reading)`, `end_read(reading)` | Holds the latest version of a table for as many steps as you like. Reads may nest. |
| `tick(processor)` | Reports the processor if it's outside any read, as `end_read` does. **Each processor that's awake has to keep getting one or the other,** or reclamation stalls. |
| `add_table(table)`, `latest(id)` | Publishes a first version, and shows a writer the one to copy. |
| `publish(id, table, callback)` | Replaces a table, without waiting. |
| `run_callbacks(run)`, `run_callbacks(limit, run)` | Frees the slots that are safe to reclaim, and passes `run` each callback with its old table, oldest first. |
| `backlog()`, `slot_count()`, `grace_periods` | Counts the callbacks still to run, the pool's slots, and the periods that have ended. |

Use a `Read` or a `TableId` only with the `Rcu` that it came from, as nothing checks that.

A `Scheduler` interleaves your own handlers from a seed, and ticks each processor after its step:

```stet
import farm/rcu { Rcu }
import farm/rcu/scheduler { Scheduler }

fn main() {
  var tables = Rcu<Int, Text>.new(256), scheduler = Scheduler.new(42), reclaimed = 0
  id = tables.add_table(0)
  scheduler.run(edit tables, 1_000_000, (edit rcu, processor) => {
    rcu.wake(processor)
    if processor == 0 { rcu.publish(id, rcu.latest(id) + 1, "an update") }
    rcu.run_callbacks((_, _) => { reclaimed += 1 })
  })

  Console.print("{reclaimed} tables reclaimed in {tables.grace_periods} grace periods")
}
```

farm.stet is a whole farm that's built this way, with the tables in rules.stet. From this folder:

    stet build demo/main.stet -o tmp/demo && tmp/demo
    stet build bench/main.stet -o tmp/bench && tmp/bench --processors 512 --steps 20000000

On one core, those 20 million steps took half a second, and a bare read took about 5 ns.

## How it works
- **The tree** has up to 64 members in each group, and two masks for each: who is awake, and who has
  yet to report. A grace period starts by copying the first to the second, which leaves out the idle.
- **The batches.** A period starts as soon as a callback needs one. All that arrive during it share
  the next, so a callback waits for at most two.
- **A read** changes only its own processor's count, except that the first to end in a grace period
  also reports.

## What's proved
These are about calls that return. The laws about whole runs, in proved.stet, use Int tables.
- A read gets the latest table, and that table stays in its slot, unchanged, until the read ends,
  whatever any processor does meanwhile.
- Once no read is open, two rounds of ticks for the processors that are awake let `run_callbacks`
  empty the backlog. Idle processors need no step.
- `publish` queues its callback once, with the table that it replaced. Only `run_callbacks` removes
  one, and it takes the oldest first.
- The root is empty exactly when no processor has yet to report.
- `begin_read`, `get` and `end_read` never allocate.

## What's only tested or checked at run time
- Tested against a plain model, on generated runs and on every seven-step interleaving of two
  processors: that `run` is called exactly once with each callback and its table, that callbacks
  keep running while other reads come and go, and that updates share grace periods.
- Also tested: the reuse of slots, that a seed repeats its run, the farm's rules, and the speed.
- Ending a read twice, or using it afterward, doesn't compile.
- Reading on an idle processor, going idle in a read, or naming a processor that doesn't exist panics.
- The farm checks each measurement's table and each callback as it runs.
