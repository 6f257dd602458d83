// A simulated farm. Each processor runs a sensor handler that reads the rule tables, while a grower
// keeps replacing them. The run panics if a table changes under a reader, or if a callback is
// repeated, skipped or given the wrong table.
//
// The code in fast/ is built around the numbers here and the order of the random draws. If you
// change those, change it and proofs/farm_model.stet too, or the farms' proof will fail.

pub module

part proofs/farm

import random
import ./fast/pipeline
import ./proofs/farm_model { Headway, Model, last_world, model_after }
import ./proofs/ledger { Ledger }
import ./proofs/stream
import ./proofs/world { Version }
import ./rcu { Rcu, Read, TableId }
import ./rules { RuleTable, Sensor, Stage }
import ./scheduler { Scheduler }

// A handler judges up to this many measurements by one table, one in each step.
internal const longest_read = 8

// Between reads, a handler goes idle with odds of one in this, and then wakes with the same odds.
internal const nap_odds = 16

// So that no step is held up by a large batch. It's more than the one update that a step can make.
internal const callbacks_per_step = 4

// A shorter run would be over before the fast farm had filled its buffers and started its threads.
const fewest_fast_steps = 150_000

pub type Positive = Int where 1 <= it <= 1 << 56  // any Size but 0

pub data Options {
  seed: Int = 1,
  processors: Positive = 512,
  steps: Size = 10_000_000,
  steps_per_update: Positive = 1000,  // on average
}

pub data Report {
  reads: Size = 0,
  // Reads whose table had been replaced by the time that they ended.
  outdated_reads: Size = 0,
  measurements: Size = 0,
  // The sum of the power that was chosen for each measurement.
  total_power: Size = 0,
  updates: Size = 0,
  callbacks: Size = 0,
  grace_periods: Size = 0,
  slots: Size = 0,
}

// Tells each table from every other. A table's label is also the callback that's left for it.
type Label { sensor: Sensor, edition: Size }

type Edition { label: Label, rules: RuleTable }
type Tables = Rcu<Edition, Label>

// A handler's read, which lasts for several steps.
type Visit { reading: Read, label: Label, measurements_left: Size }

// What the grower knows about one sensor's table.
type Shelf { id: TableId, latest_edition: Size = 0, reclaimed_count: Size = 0 }

type Farm {
  rng: random.Rng,
  shelves: List<Shelf>,  // for each sensor
  visits: List<Visit?>,  // for each processor
  report: Report = Report {},
}

// Runs the farm for the given steps. Then every handler ends its read and goes idle, and the
// remaining callbacks run. It uses no port, so nothing but the options can affect the report.
pub fn simulate_farm(options: Options = Options {}) -> Report uses nothing {
  claim if plain_farm(options) returns report { result == report }

  if options.steps < fewest_fast_steps { return plain_farm(options) }
  pipeline.simulate(options) else plain_farm(options)
}

// The farm, one step at a time. This says what a run is, and fast/ has to give the same report.
fn plain_farm(options: Options) -> Report {
  claim last_world(options).is_reported_by(result)

  // No read or id leaves this function, so any stamp will do.
  var tables = Tables.with_stamp(options.processors, 0), scheduler = Scheduler.new(options.seed)
  var farm = Farm.new(edit tables, options)
  scheduler.run(edit tables, options.steps, (edit rcu, processor) => {
    spec done = scheduler.taken.count

    invariant scheduler.taken.same_size_count == done
      and tables.processor_count() == options.processors
    invariant farm.is_like(tables, model_after(options, done))

    prove processor == options.pick(done)
    farm.run_handler(edit rcu, processor)
    farm.run_grower(edit rcu, options.steps_per_update)
    farm.reclaim(edit rcu, callbacks_per_step)
    proof tick_ends_the_step(farm, rcu, options, done)
  })

  for processor in 0..options.processors {
    invariant farm.is_like(tables, model_after(options, options.steps).closed(processor))
    invariant farm.visits.size == options.processors
      and every p in 0..processor { farm.visits[p] is none }

    farm.end_visit(edit tables, processor)
    tables.go_idle(processor)
  }

  proof nothing_is_under_way(
    farm,
    tables,
    model_after(options, options.steps).closed(options.processors),
  )
  farm.reclaim(edit tables, none)
  for visit in take farm.visits {
    if visit is not none { panic("a read never ended") }
  }

  if farm.report.callbacks != farm.report.updates { panic("a callback never ran") }
  Report { ..farm.report, grace_periods: tables.grace_periods, slots: tables.slot_count() }
}

fn Farm.new(edit tables: Tables, options: Options) -> Farm {
  proved require tables.is_new() and tables.processor_count() == options.processors
  claim result.is_like(tables, model_after(options, 0))

  var shelves = List<Shelf>()
  for count, sensor in Sensor.all {
    invariant shelves.size == count
      and tables.is_moving()
      and tables.is_plain()
      and tables.processor_count() == options.processors
    invariant tables.ledger()
      == Ledger { ..(old tables).ledger(), used_count: count, slot_count: count }

    // Each shelf so far has its sensor's first table, under an id of its own.
    invariant has_first_tables(tables, shelves)

    first = Edition {
      label: Label { sensor, edition: 0 },
      rules: rules.recipe(sensor, :colonizing),
    }

    shelves.push(Shelf { id: tables.add_table(first) })
  }

  var visits = List<Visit?>()
  for processor in 0..tables.processor_count() {
    invariant every p in 0..processor { tables.ledger().is_enrolled[p] }
    invariant visits.size == processor and every visit in visits { visit is none }

    tables.wake(processor)
    visits.push(none)
  }

  proof start_is_the_models(tables, shelves, options)
  Farm { rng: random.new(options.seed), shelves, visits }
}

fn Farm.run_handler(edit self, edit tables: Tables, processor: Int) {
  claim every model: Model {
    if (old self).is_like(old tables, model) { @is_like(tables, model.handled(processor)) }
  }

  if edit @visits[processor] is some(visit) {
    if visit.measurements_left == 0 { return @end_visit(edit tables, processor) }
    held = tables.get(visit.reading)
    if held.label != visit.label { panic("a table changed under its reader") }
    visit.measurements_left -= 1
    @report.measurements += 1
    @report.total_power += held.rules.power_for(@rng.between(0, held.label.sensor.full_scale))
  } else if tables.is_idle(processor) {
    if @rng.below(nap_odds) == 0 { tables.wake(processor) }
  } else if @rng.below(nap_odds) == 0 {
    tables.go_idle(processor)
  } else {
    @begin_visit(edit tables, processor)
  }
}

fn Farm.begin_visit(edit self, edit tables: Tables, processor: Int) {
  proved require @visits.get(processor) is not some(some(_))
  claim every model: Model {
    if (old self).is_like(old tables, model) { @is_like(tables, model.begun(processor)) }
  }

  sensor = Sensor.all[@rng.below(Sensor.all.size)]
  shelf = @shelves[Int(sensor)]
  visit = Visit {
    reading: tables.begin_read(processor, shelf.id),
    label: Label { sensor, edition: shelf.latest_edition },
    measurements_left: @rng.between(1, longest_read),
  }

  none = replace(edit @visits[processor], visit) else panic("a handler makes one visit at a time")
}

// Ends the processor's read, if it has one.
fn Farm.end_visit(edit self, edit tables: Tables, processor: Int) {
  claim every model: Model {
    if (old self).is_like(old tables, model) { @is_like(tables, model.ended(processor)) }
  }

  Visit { reading, label, .. } = @visits[processor].take() else return
  tables.end_read(reading)
  @report.reads += 1
  if label.edition < @shelves[Int(label.sensor)].latest_edition { @report.outdated_reads += 1 }
}

fn Farm.run_grower(edit self, edit tables: Tables, steps_per_update: Positive) {
  claim every model: Model {
    if (old self).is_like(old tables, model) { @is_like(tables, model.grown(steps_per_update)) }
  }

  if @rng.below(steps_per_update) == 0 { @update(edit tables) }
}

// The grower switches one sensor's table to the recipe for some stage.
fn Farm.update(edit self, edit tables: Tables) {
  claim every model: Model {
    if (old self).is_like(old tables, model) { @is_like(tables, model.updated()) }
  }

  sensor = Sensor.all[@rng.below(Sensor.all.size)]
  stage = Stage.all[@rng.below(Stage.all.size)]
  edit shelf = @shelves[Int(sensor)]
  retired = Label { sensor, edition: shelf.latest_edition }
  shelf.latest_edition += 1
  label = Label { sensor, edition: shelf.latest_edition }
  tables.publish(shelf.id, Edition { label, rules: rules.recipe(sensor, stage) }, retired)
  @report.updates += 1
}

fn Farm.reclaim(edit self, edit tables: Tables, limit: Size?) {
  claim every model: Model {
    if (old self).is_like(old tables, model) {
      @is_like(tables, model.reclaimed(limit else model.world.ledger.ready))
    }
  }

  tables.run_callbacks(limit, (take label, take retired) => {
    edit shelf = @shelves[Int(label.sensor)]
    if retired.label != label { panic("a callback was given the wrong table") }
    if label.edition != shelf.reclaimed_count { panic("a callback was repeated or skipped") }
    shelf.reclaimed_count += 1
    @report.callbacks += 1
  })
}

// The processor that the scheduler picks for a step, counting from 0.
internal spec fn Options.pick(self, step: Int) -> Int {
  claim 0 <= result < @processors

  stream.later_answer(random.stream(@seed, 1), @processors, step)
}
