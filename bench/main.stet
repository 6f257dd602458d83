// Times the farm, and then reads by themselves.
import cli
import ../farm { Positive }
import ../rcu { Rcu }

// Times a simulated farm, and as many bare reads as it has steps.
data Bench {
  seed: Int = 1,
  processors: Positive = 512,
  steps: Positive = 20_000_000,
  steps_per_update: Positive = 1000,  // on average
}

Bench is cli.Cli

fn main() -> u8 {
  bench = cli.read<Bench>("bench") catch e { return cli.report(e) }
  time_farm(bench)
  time_reads(bench)
  0
}

fn time_farm(bench: Bench) {
  Bench { seed, processors, steps, steps_per_update } = bench
  start = Clock.monotonic()
  report = farm.simulate_farm(farm.Options { seed, processors, steps, steps_per_update })
  Console.print("{steps} steps on {processors} processors: {pace(start, steps)}")
  Console.print("  {report.reads} reads, {report.updates} updates, {report.callbacks} callbacks")
  Console.print("  {report.grace_periods} grace periods, {report.slots} slots")
}

// Each read is a `begin_read`, a `get` and an `end_read`, and the processors take turns.
fn time_reads(bench: Bench) {
  var tables = Rcu<Int, Int>.new(bench.processors), total = 0, processor = 0
  id = tables.add_table(0)
  for each in 0..bench.processors { tables.wake(each) }
  start = Clock.monotonic()
  var left = bench.steps
  while left > 0 {
    count = min(left, bench.steps_per_update)
    for _ in 0..count {
      reading = tables.begin_read(processor, id)
      total += tables.get(reading)
      tables.end_read(reading)
      processor = if processor + 1 == bench.processors { 0 } else { processor + 1 }
    }

    left -= count
    tables.publish(id, 1 - tables.latest(id), 0)
    tables.run_callbacks((_, _) => {})
  }

  // The total is printed so that the compiler can't drop the reads.
  Console.print("{bench.steps} bare reads, adding up to {total}: {pace(start, bench.steps)}")
}

fn pace(start: MonotonicTime, count: Positive) -> Text {
  seconds = (Clock.monotonic() - start).float_seconds()
  "{seconds.to_fixed(2)} s, {(seconds * 1e9 / F64(count)).to_fixed(1)} ns each"
}
