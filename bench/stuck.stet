// Times what a grower does while handlers are stuck, and prints what came of it.
import cli
import random
import ../rcu { Rcu, Read, TableId }
import ../scheduler { Scheduler }

type Load = farm | backlog | late_reads | many_holds | crowd | recovery | tangle | parade

// The order in which stuck handlers finish. `outward` spreads from one point to both ends, and
// `inward` is that backward. `thinning` takes every other one of those that are left, in rounds.
type Order = oldest | newest | outward | inward | shuffled | thinning
type Eighths = Int where 0 <= it <= 8

// Times updates and callbacks while handlers are stuck.
data Bench {
  load: Load = :farm,
  order: Order = :oldest,
  // How many eighths of the handlers are older than the point that an order spreads from.
  start: Eighths = 4,
  // How many of a tangle's handlers are reading at once, until they're set aside.
  reach: Size = 5000,
  // Spreads a tangle's updates among the moments when its handlers are set aside.
  spread: Bool = false,
  // Runs the callbacks after each of a parade's reads ends.
  busy: Bool = false,
  seed: Int = 1,
}

Bench is cli.Cli { load as "--load", order as "--order" }

// A table is its edition, counting from 0, and so is the callback that's left for it.
type Grower { tables: Rcu<Int, Int>, id: TableId, ran: Size = 0 }

fn main() -> u8 {
  bench = cli.read<Bench>("stuck") catch e { return cli.report(e) }
  start = Clock.monotonic()
  match bench.load {
    :farm => run_farm(bench.seed)
    :backlog => run_backlog()
    :late_reads => run_late_reads()
    :many_holds => run_many_holds()
    :crowd => run_crowd()
    :recovery => run_recovery(bench.arrange(5000))
    :tangle => run_tangle(bench.arrange(5000), bench.reach, bench.spread)
    :parade => run_parade(bench.arrange(200_000), bench.busy)
  }

  Log.line("took {(Clock.monotonic() - start).ms()} ms")
  0
}

type Visit { reading: Read, steps_left: Size }

// One of 512 handlers is stuck, and only a waiting limit sets it aside.
fn run_farm(seed: Int) {
  var grower = Grower.new(512), scheduler = Scheduler.new(seed), visits = List<Visit?>()
  for _ in 0..512 { visits.push(none) }
  grower.tables.set_waiting_limit(100)
  (stuck, id) = (grower.begin_read(300), copy grower.id)
  for _ in 0..10_000 {
    scheduler.run(edit grower.tables, 1000, (edit tables, processor) => {
      if processor != 300 {
        take_step(edit tables, edit visits[processor], processor, id)
      }
    })

    grower.update_and_run()
  }

  for visit in take visits {
    if take visit is some(Visit { reading, .. }) { grower.tables.end_read(reading) }
  }

  for step in 0..2 * 512 { grower.tables.tick(step % 512) }
  grower.run()
  grower.print()
  Console.print(
    "set aside: {grower.tables.set_aside_processors()}, with {grower.tables.get(stuck)}"
  )
  grower.tables.end_read(stuck)
}

// Begins a read, and ends it on the fourth step after that.
fn take_step(edit tables: Rcu<Int, Int>, edit visit: Visit?, processor: Int, id: TableId) {
  if edit visit is some(open) and open.steps_left > 1 {
    open.steps_left -= 1
  } else if take visit.take() is some(Visit { reading, .. }) {
    tables.end_read(reading)
  } else {
    begun = Visit { reading: tables.begin_read(processor, id), steps_left: 4 }
    none = replace(edit visit, begun) else panic("a handler makes one visit at a time")
  }
}

// One read keeps back 100,001 callbacks, while a million others run.
fn run_backlog() {
  var grower = Grower.new(1), in_order = 0
  stuck = grower.begin_read(0)
  for _ in 0..100_000 { grower.update() }
  grower.tables.set_aside(0)
  for _ in 0..1_000_000 { grower.update_and_run() }
  grower.print()
  grower.tables.end_read(stuck)
  grower.tables.run_callbacks((take callback, take table) => {
    if callback == in_order and table == in_order { in_order += 1 }
  })

  Console.print("{in_order} more ran in order, leaving {grower.tables.backlog()}")
}

// Beside as many that stay kept back, 200,000 later reads keep a table each, and end one at a time.
fn run_late_reads() {
  var grower = Grower.new(1), reads = List<Read>()
  stuck = grower.begin_read(0)
  for _ in 0..200_000 { grower.update() }
  grower.tables.set_aside(0)
  for _ in 0..200_000 {
    grower.update_and_run()
    reads.push(grower.begin_read(0))
  }

  grower.end_in_turn(reads)
  grower.tables.end_read(stuck)
}

// 5,000 processors are set aside at different moments, and all keep back the same 200,000.
fn run_many_holds() {
  var grower = Grower.new(5000), reads = List<Read>()
  for processor in 0..5000 { reads.push(grower.begin_read(processor)) }
  for _ in 0..200_000 { grower.update() }
  for processor in 0..5000 {
    grower.update()
    grower.tables.set_aside(processor)
  }

  for _ in 0..1_000_000 { grower.update_and_run() }
  grower.end_in_turn(reads)
}

// One update sets aside a million processors.
fn run_crowd() {
  var grower = Grower.new(1_000_000), reads = List<Read>()
  for processor in 0..1_000_000 { reads.push(grower.begin_read(processor)) }
  grower.tables.set_waiting_limit(100_000)
  for _ in 0..200_000 { grower.update_and_run() }
  grower.end_in_turn(reads)
}

// Processors are set aside at different moments, and all keep back the same 200,000. They finish
// in the given order, with an update and a run after each.
fn run_recovery(order: [Int]) {
  var grower = Grower.new(order.size), reads = List<Read?>()
  for processor in 0..order.size { reads.push(grower.begin_read(processor)) }
  for _ in 0..200_000 { grower.update() }
  for processor in 0..order.size {
    grower.update()
    grower.tables.set_aside(processor)
  }

  for _ in 0..1000 { grower.update_and_run() }
  grower.print()
  grower.recover(reads, order)
  grower.print()
}

// The same, but different processors can keep back different ones of the 200,000.
fn run_tangle(order: [Int], reach: Size, is_spread: Bool) {
  var grower = Grower.new(order.size), reads = List<Read?>()
  for processor in 0..order.size { grower.tables.go_idle(processor) }
  for processor in 0..order.size {
    while reads.size < min(processor + reach, order.size) {
      grower.tables.wake(reads.size)
      reads.push(grower.begin_read(reads.size))
    }

    updates = if is_spread { 200_000 / order.size } else if processor == 0 { 200_000 } else { 0 }
    for _ in 0..=updates { grower.update_and_run() }
    grower.tables.set_aside(processor)
  }

  grower.recover(reads, order)
  Console.print("{grower.ran} ran, backlog {grower.tables.backlog()}")
}

// Each processor is set aside at its own moment. Unless it's busy, their reads all end before any
// callback is run.
fn run_parade(order: [Int], is_busy: Bool) {
  var grower = Grower.new(order.size), reads = List<Read?>(), in_order = 0
  for processor in 0..order.size { reads.push(grower.begin_read(processor)) }
  for processor in 0..order.size {
    grower.update()
    grower.tables.set_aside(processor)
  }

  for processor in order {
    grower.end_read(edit reads[processor])
    if is_busy { grower.run() }
  }

  expect_all_ended(reads)
  Console.print("set aside: {grower.tables.set_aside_processors()}")
  if is_busy { return grower.print() }
  grower.tables.run_callbacks((take callback, take table) => {
    if callback == in_order and table == in_order { in_order += 1 }
  })

  Console.print("{in_order} ran in order, leaving {grower.tables.backlog()}")
}

// The numbers of this many processors, which were set aside from 0 upward.
fn Bench.arrange(self, count: Size) -> List<Int> {
  var processors = List.filled_by(count, i => Int(i)), rng = random.new(@seed)
  match @order {
    :oldest | :newest => {}
    :outward | :inward => processors.sort_by(p => distance(p, count * @start / 8, count))
    :shuffled => rng.shuffle(edit processors)
    :thinning => processors.sort_by(p => (p + 1) & -(p + 1))
  }

  if @order is :newest | :inward { processors.reverse() }
  processors
}

// How far a processor is from `start`, as a part of the way to its end of the line. So as they
// finish, `start` stays at the same fraction of those that are left.
fn distance(processor: Int, start: Int, count: Int) -> F64 {
  F64(4 * (processor - start) + 1) / F64(if processor < start { -start } else { count - start })
}

fn expect_all_ended(take reads: List<Read?>) {
  for reading in take reads {
    none = take reading else panic("an order has every processor")
  }
}

fn Grower.new(awake_count: Size) -> Grower {
  var tables = Rcu<Int, Int>.new(awake_count)
  for processor in 0..awake_count { tables.wake(processor) }
  id = tables.add_table(0)
  Grower { tables, id }
}

fn Grower.begin_read(edit self, processor: Int) -> Read { @tables.begin_read(processor, @id) }

fn Grower.end_read(edit self, edit reading: Read?) {
  @tables.end_read(reading.take() else panic("an order has each processor once"))
}

fn Grower.update(edit self) {
  edition = @tables.latest(@id)
  @tables.publish(@id, edition + 1, edition)
}

fn Grower.run(edit self) {
  @tables.run_callbacks((take callback, take table) => {
    if callback != table { panic("a callback was given the wrong table") }
    @ran += 1
  })
}

fn Grower.update_and_run(edit self) {
  @update()
  @run()
}

// Ends the reads with a run after each, and prints the counts before and after.
fn Grower.end_in_turn(edit self, take reads: List<Read>) {
  @print()
  for reading in take reads {
    @tables.end_read(reading)
    @run()
  }

  @print()
}

// Lets each processor finish and go idle, with an update and a run after each.
fn Grower.recover(edit self, take reads: List<Read?>, order: [Int]) {
  for processor in order {
    @end_read(edit reads[processor])
    @tables.go_idle(processor)
    @update_and_run()
  }

  expect_all_ended(reads)
}

fn Grower.print(self) {
  Console.print("{@ran} ran, backlog {@tables.backlog()}, {@tables.slot_count()} slots")
}
