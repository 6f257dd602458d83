// Times the farm, or a caller's own handlers.
import cli
import random
import ../farm { Positive }
import ../rcu { Rcu, TableId }
import ../rules { RuleTable, Sensor, Stage }
import ../scheduler { Scheduler }

// `reads` has the processors take turns, and `scheduled` has a Scheduler pick them.
type Load = farm | reads | scheduled

// Times a simulated farm, or handlers that make one short read in each step.
data Bench {
  load: Load = :farm,
  seed: Int = 1,
  processors: Positive = 512,
  steps: Positive = 20_000_000,
  steps_per_update: Positive = 1000,
}

Bench is cli.Cli { load as "--load" }

// The answers go to standard output and the time to the log, so that two builds can be compared.
fn main() -> u8 {
  bench = cli.read<Bench>("bench") catch e { return cli.report(e) }
  start = Clock.monotonic()
  match bench.load {
    :farm => run_farm(bench)
    :reads => run_reads(bench)
    :scheduled => run_scheduled(bench)
  }

  Log.line("took {(Clock.monotonic() - start).ms()} ms")
  0
}

fn run_farm(bench: Bench) {
  Bench { seed, processors, steps, steps_per_update, .. } = bench
  report = farm.simulate_farm(farm.Options { seed, processors, steps, steps_per_update })
  Console.print("{report.reads} reads, {report.outdated_reads} outdated")
  Console.print("{report.measurements} measurements, total power {report.total_power}")
  Console.print("{report.updates} updates, {report.callbacks} callbacks")
  Console.print("{report.grace_periods} grace periods, {report.slots} slots")
}

// Each callback is the number of the update that left it.
type Tables = Rcu<RuleTable, Int>

fn add_tables(edit tables: Tables) -> [TableId; 2] {
  for processor in 0..tables.processor_count() { tables.wake(processor) }
  humidity = tables.add_table(rules.recipe(:humidity, :colonizing))
  [humidity, tables.add_table(rules.recipe(:airflow, :colonizing))]
}

// Replaces one of the tables, and returns the number of callbacks that then ran.
fn update(edit tables: Tables, ids: [TableId; 2], number: Size) -> Size {
  var ran: Size = 0
  recipe = rules.recipe(Sensor.all[number % 2], Stage.all[number % 3])
  tables.publish(ids[number % 2], recipe, number)
  tables.run_callbacks((_, _) => { ran += 1 })
  ran
}

fn run_reads(bench: Bench) {
  var tables = Tables.new(bench.processors), processor = 0, power = 0, updates = 0, callbacks = 0
  ids = add_tables(edit tables)
  var done = 0
  while done < bench.steps {
    end = min(bench.steps, done + bench.steps_per_update)
    for step in done..end {
      reading = tables.begin_read(processor, ids[step & 1])
      power += tables.get(reading).power_for(if (step & 1) == 0 { step & 127 } else { step & 8191 })
      tables.end_read(reading)
      processor = if processor + 1 == bench.processors { 0 } else { processor + 1 }
    }

    done = end
    callbacks += update(edit tables, ids, updates)
    updates += 1
  }

  print_totals(tables, power, updates, callbacks)
}

// Here the sensors and their measurements are random too, so no branch on them can be predicted.
fn run_scheduled(bench: Bench) {
  var tables = Tables.new(bench.processors), power = 0, updates = 0, callbacks = 0
  var scheduler = Scheduler.new(bench.seed), rng = random.new(bench.seed)
  ids = add_tables(edit tables)
  var done = 0
  while done < bench.steps {
    count = min(bench.steps - done, bench.steps_per_update)
    scheduler.run(edit tables, count, (edit rcu, processor) => {
      sensor = Sensor.all[rng.below(2)]
      reading = rcu.begin_read(processor, ids[Int(sensor)])
      power += rcu.get(reading).power_for(rng.between(0, sensor.full_scale))
      rcu.end_read(reading)
    })

    done += count
    callbacks += update(edit tables, ids, updates)
    updates += 1
  }

  print_totals(tables, power, updates, callbacks)
}

fn print_totals(tables: Tables, power: Int, updates: Int, callbacks: Int) {
  Console.print("total power {power}")
  Console.print("{updates} updates, {callbacks} callbacks")
  Console.print("{tables.grace_periods} grace periods, {tables.slot_count()} slots")
}
