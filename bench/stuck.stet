// Times what a grower does while handlers are stuck, and prints what came of it.
import cli
import random
import ../rcu { Rcu, Read, TableId }
import ../scheduler { Scheduler }

// The function that runs each load says what it times.
type Load =
  | farm
  | backlog
  | late_reads
  | shared_backlog
  | uneven_backlog
  | setting_aside_at_once
  | ending_many_reads

// The order in which stuck handlers finish. `outward` spreads from one point to both ends, and
// `inward` is that backward. `thinning` takes every other one of those that are left, in rounds.
type Order = oldest | newest | outward | inward | shuffled | thinning
type Eighths = Int where 0 <= it <= 8

// What follows the end of each stuck read. With `update`, its processor goes idle, and then there's
// an update and a run.
type Sequel = nothing | run | update

// Times updates and callbacks while handlers are stuck.
data Bench {
  load: Load = :farm,
  order: Order = :oldest,
  // How many eighths of the handlers are older than the point that an order spreads from.
  start: Eighths = 4,
  sequel: Sequel = :run,
  // How many other updates there are while a shared backlog is kept back.
  updates: Size = 1_000_000,
  // How many handlers are reading at once while an uneven backlog builds up.
  reach: Size = 5000,
  // Spreads an uneven backlog's updates among the moments when its handlers are set aside.
  spread: Bool = false,
  seed: Int = 1,
}

Bench is cli.Cli { load as "--load", order as "--order", sequel as "--sequel" }

// A table is its edition, counting from 0, and so is the callback that's left for it.
type Grower { tables: Rcu<Int, Int>, id: TableId, ran: Size = 0 }

fn main() -> u8 {
  bench = cli.read<Bench>("stuck") catch e { return cli.report(e) }
  start = Clock.monotonic()
  match bench.load {
    :farm => run_farm(bench.seed)
    :backlog => run_backlog()
    :late_reads => run_late_reads(bench)
    :shared_backlog => run_shared_backlog(bench)
    :uneven_backlog => run_uneven_backlog(bench)
    :setting_aside_at_once => run_setting_aside_at_once(bench)
    :ending_many_reads => run_ending_many_reads(bench)
  }

  Log.line("took {(Clock.monotonic() - start).ms()} ms")
  0
}

type Visit { reading: Read, steps_left: Size }

// One of 512 handlers is stuck, and only a waiting limit sets it aside.
fn run_farm(seed: Int) {
  var grower = Grower.new(512), scheduler = Scheduler.new(seed), visits = List<Visit?>()
  for _ in 0..512 { visits.push(none) }
  grower.tables.set_waiting_limit(100)
  (stuck, id) = (grower.begin_read(300), copy grower.id)
  for _ in 0..10_000 {
    scheduler.run(edit grower.tables, 1000, (edit tables, processor) => {
      if processor != 300 {
        take_step(edit tables, edit visits[processor], processor, id)
      }
    })

    grower.update_and_run()
  }

  for visit in take visits {
    if take visit is some(Visit { reading, .. }) { grower.tables.end_read(reading) }
  }

  for step in 0..2 * 512 { grower.tables.tick(step % 512) }
  grower.run()
  grower.print()
  Console.print(
    "set aside: {grower.tables.set_aside_processors()}, with {grower.tables.get(stuck)}"
  )
  grower.tables.end_read(stuck)
}

// Begins a read, and ends it on the fourth step after that.
fn take_step(edit tables: Rcu<Int, Int>, edit visit: Visit?, processor: Int, id: TableId) {
  if edit visit is some(open) and open.steps_left > 1 {
    open.steps_left -= 1
  } else if take visit.take() is some(Visit { reading, .. }) {
    tables.end_read(reading)
  } else {
    begun = Visit { reading: tables.begin_read(processor, id), steps_left: 4 }
    none = replace(edit visit, begun) else panic("a handler makes one visit at a time")
  }
}

// One read keeps back 100,001 callbacks, while a million others run.
fn run_backlog() {
  var grower = Grower.new(1)
  stuck = grower.begin_read(0)
  for _ in 0..100_000 { grower.update() }
  grower.tables.set_aside(0)
  for _ in 0..1_000_000 { grower.update_and_run() }
  grower.print()
  grower.tables.end_read(stuck)
  in_order = grower.run_in_order()
  Console.print("{in_order} more ran in order, leaving {grower.tables.backlog()}")
}

// Beside as many that stay kept back, 200,000 later reads keep a table each, and end one at a time.
// They're all on one processor, which can't go idle, so no update follows them.
fn run_late_reads(bench: Bench) {
  var grower = Grower.new(1), reads = List<Read?>()
  stuck = grower.begin_read(0)
  for _ in 0..200_000 { grower.update() }
  grower.tables.set_aside(0)
  for _ in 0..200_000 {
    grower.update_and_run()
    reads.push(grower.begin_read(0))
  }

  grower.print()
  grower.end_reads(reads, bench.arrange(200_000), :run)
  grower.print()
  grower.tables.end_read(stuck)
}

// 5,000 processors are set aside at different moments, and all keep back the same 200,000. Other
// updates come and go, and then the reads end.
fn run_shared_backlog(bench: Bench) {
  var grower = Grower.new(5000)
  reads = grower.begin_read_on_each()
  for _ in 0..200_000 { grower.update() }
  grower.set_aside_in_turn()
  for _ in 0..bench.updates { grower.update_and_run() }
  grower.print()
  grower.end_reads(reads, bench.arrange(5000), bench.sequel)
  grower.print()
}

// Different ones of 5,000 processors keep back different ones of 200,000, until their reads end.
fn run_uneven_backlog(bench: Bench) {
  count = 5000
  var grower = Grower.new(count), reads = List<Read?>()
  for processor in 0..count { grower.tables.go_idle(processor) }
  for processor in 0..count {
    while reads.size < min(processor + bench.reach, count) {
      grower.tables.wake(reads.size)
      reads.push(grower.begin_read(reads.size))
    }

    updates = if bench.spread { 200_000 / count } else if processor == 0 { 200_000 } else { 0 }
    for _ in 0..=updates { grower.update_and_run() }
    grower.tables.set_aside(processor)
  }

  grower.end_reads(reads, bench.arrange(count), bench.sequel)
  Console.print("{grower.ran} ran, backlog {grower.tables.backlog()}")
}

// One update sets aside a million processors, and later their reads end.
fn run_setting_aside_at_once(bench: Bench) {
  var grower = Grower.new(1_000_000)
  reads = grower.begin_read_on_each()
  grower.tables.set_waiting_limit(100_000)
  for _ in 0..200_000 { grower.update_and_run() }
  grower.print()
  grower.end_reads(reads, bench.arrange(1_000_000), bench.sequel)
  grower.print()
}

// The reads of 200,000 processors end, each of which was set aside at its own moment.
fn run_ending_many_reads(bench: Bench) {
  var grower = Grower.new(200_000)
  reads = grower.begin_read_on_each()
  grower.set_aside_in_turn()
  grower.end_reads(reads, bench.arrange(200_000), bench.sequel)
  Console.print("set aside: {grower.tables.set_aside_processors()}")
  if bench.sequel is not :nothing { return grower.print() }
  in_order = grower.run_in_order()
  Console.print("{in_order} ran in order, leaving {grower.tables.backlog()}")
}

// The order in which this many reads end. They're numbered from 0, oldest first.
fn Bench.arrange(self, count: Size) -> List<Int> {
  var reads = List.filled_by(count, i => Int(i)), rng = random.new(@seed)
  match @order {
    :oldest | :newest => {}
    :outward | :inward => reads.sort_by(n => distance(n, count * @start / 8, count))
    :shuffled => rng.shuffle(edit reads)
    :thinning => reads.sort_by(n => (n + 1) & -(n + 1))
  }

  if @order is :newest | :inward { reads.reverse() }
  reads
}

// How far a read is from `start`, as a part of the way to its end of the line. So as they
// finish, `start` stays at the same fraction of those that are left.
fn distance(number: Int, start: Int, count: Int) -> F64 {
  F64(4 * (number - start) + 1) / F64(if number < start { -start } else { count - start })
}

fn Grower.new(awake_count: Size) -> Grower {
  var tables = Rcu<Int, Int>.new(awake_count)
  for processor in 0..awake_count { tables.wake(processor) }
  id = tables.add_table(0)
  Grower { tables, id }
}

fn Grower.begin_read(edit self, processor: Int) -> Read { @tables.begin_read(processor, @id) }

fn Grower.begin_read_on_each(edit self) -> List<Read?> {
  var reads = List<Read?>()
  for processor in 0..@tables.processor_count() { reads.push(@begin_read(processor)) }
  reads
}

// An update comes before each, so no two processors are set aside at the same moment.
fn Grower.set_aside_in_turn(edit self) {
  for processor in 0..@tables.processor_count() {
    @update()
    @tables.set_aside(processor)
  }
}

fn Grower.update(edit self) {
  edition = @tables.latest(@id)
  @tables.publish(@id, edition + 1, edition)
}

fn Grower.run(edit self) {
  @tables.run_callbacks((take callback, take table) => {
    if callback != table { panic("a callback was given the wrong table") }
    @ran += 1
  })
}

fn Grower.update_and_run(edit self) {
  @update()
  @run()
}

// Runs the callbacks, and counts those that come in order from the first edition.
fn Grower.run_in_order(edit self) -> Int {
  var in_order = 0
  @tables.run_callbacks((take callback, take table) => {
    if callback == in_order and table == in_order { in_order += 1 }
  })

  in_order
}

fn Grower.end_reads(edit self, take reads: List<Read?>, order: [Int], sequel: Sequel) {
  for at in order {
    reading = reads[at].take() else panic("an order has each read once")
    processor = reading.processor
    @tables.end_read(reading)
    match sequel {
      :nothing => {}
      :run => @run()
      :update => {
        @tables.go_idle(processor)
        @update_and_run()
      }
    }
  }

  for reading in take reads { none = take reading else panic("an order has every read") }
}

fn Grower.print(self) {
  Console.print("{@ran} ran, backlog {@tables.backlog()}, {@tables.slot_count()} slots")
}
