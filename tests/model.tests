// Runs the package beside a plain model of the spec, and watches for harm after every step.
import random
import rcu { Rcu, Read, TableId }

// The model has no tree, pool or queue. A table is a version number that's never used twice.
type Model {
  awake: List<Int> = [],
  holdouts: List<Int> = [],  // the processors that this grace period is waiting for
  covered: List<Int> = [],   // the versions that were retired before it began
  later: List<Int> = [],     // and those retired since
  safe: List<Int> = [],      // the versions whose period is over, and whose callback hasn't run
  periods: Int = 0,
  aside: List<Int> = [],
  waiting_limit: Int? = none,
  most_alive: Int = 2,  // the most versions that there have been at once
}

fn Model.passes(edit self, processor: Int) { @holdouts.retain(other => other != processor) }

fn Model.settle(edit self) {
  while @holdouts.is_empty() and @covered.size + @later.size > 0 {
    if not @covered.is_empty() { @periods += 1 }
    @safe.extend(@covered)
    @covered = replace(edit @later, [])
    if not @covered.is_empty() { @holdouts = @awake.filter(other => not @aside.has(other)) }
  }
}

// A Who picks one of a trial's processors, and a Which picks one of its two shelves for a table.
type Who = Int where 0 <= it < 4
type Which = Int where 0 <= it < 2
type Limit = Int where 1 <= it <= 4

type Step =
  | begin(Who, Which)
  | end_oldest(Who)
  | end_newest(Who)
  | tick(Who)
  | wake(Who)
  | go_idle(Who)
  | publish(Which)
  | run_one
  | set_aside(Who)
  | set_waiting_limit(Limit?)
  | remove_table(Which)
  | add_table(Which)

// A read, its version, and the versions that it keeps back if its processor is set aside.
type Held { reading: Read, version: Int, kept: List<Int> }

// Each callback is the version that it was left for.
type Trial {
  rcu: Rcu<Int, Int>,
  processors: List<Int>,
  ids: List<TableId>,
  latest: List<Int?> = [0, 1],  // none while the shelf is empty
  removed_ids: List<TableId> = [],
  version_count: Int = 2,
  held: List<Held> = [],
  ran: List<Int> = [],
  model: Model = Model {},
}

fn Trial.new(processor_count: Size, take processors: List<Int>) -> Trial {
  var tables = Rcu<Int, Int>.new(processor_count)
  ids: List<TableId> = [tables.add_table(0), tables.add_table(1)]
  var trial = Trial { rcu: tables, processors, ids }
  for who in 0..trial.processors.size { trial.apply(:wake(who)) }
  trial
}

fn Trial.is_reading(self, processor: Int) -> Bool {
  @held.any(held => held.reading.processor == processor)
}

fn Trial.version_on(self, which: Which) -> Int {
  @latest[which] else panic("the shelf has a table")
}

fn Trial.latest_versions(self) -> List<Int> { @latest.filter_map(version => version) }

fn Trial.retired_count(self) -> Int { @version_count - @latest_versions().size }

fn Trial.new_version(edit self) -> Int {
  @version_count += 1
  @version_count - 1
}

// Whether a step is one that a caller may take now.
fn Trial.allows(self, step: Step) -> Bool {
  match step {
    :begin(who, which) => @model.awake.has(@processors[who]) and @latest[which] is not none
    :end_oldest(who) | :end_newest(who) => @is_reading(@processors[who])
    :go_idle(who) => not @is_reading(@processors[who])
    :publish(which) | :remove_table(which) => @latest[which] is not none
    :add_table(which) => @latest[which] is none
    :tick(_) | :wake(_) | :run_one | :set_aside(_) | :set_waiting_limit(_) => true
  }
}

fn Trial.apply(edit self, step: Step) {
  if not @allows(step) { return }
  match step {
    :begin(who, which) => {
      reading = @rcu.begin_read(@processors[who], @ids[which])
      version = @version_on(which)
      kept: List<Int> = if @model.aside.has(@processors[who]) { [version] } else { [] }
      @held.push(Held { reading, version, kept })
    }
    :end_oldest(who) => @end(@held.find_where(h => h.reading.processor == @processors[who]))
    :end_newest(who) => @end(@held.find_last_where(h => h.reading.processor == @processors[who]))
    :tick(who) => {
      @rcu.tick(@processors[who])
      if not @is_reading(@processors[who]) { @model.passes(@processors[who]) }
    }
    :wake(who) => {
      @rcu.wake(@processors[who])
      @model.awake.push_unique(@processors[who])
    }
    :go_idle(who) => {
      processor = @processors[who]
      @rcu.go_idle(processor)
      @model.awake.retain(other => other != processor)
      @model.passes(processor)
    }
    :publish(which) => {
      version = @new_version()
      @rcu.publish(@ids[which], version, @version_on(which))
      @update_in_model(which, version)
    }
    :remove_table(which) => {
      @rcu.remove_table(@ids[which], @version_on(which))
      @removed_ids.push(@ids[which])
      @update_in_model(which, none)
    }
    :add_table(which) => {
      version = @new_version()
      @ids[which] = @rcu.add_table(version)
      @latest[which] = version
    }
    :run_one => @run_callbacks(1)
    :set_aside(who) => {
      @rcu.set_aside(@processors[who])
      @set_aside_in_model(@processors[who])
    }
    :set_waiting_limit(limit) => {
      @rcu.set_waiting_limit(limit.map(count => rcu.WaitingLimit(count)))
      @model.waiting_limit = limit.map(count => Int(count))
    }
  }

  @model.settle()
  expect @rcu.grace_periods == @model.periods and @rcu.holdouts() == @model.holdouts.sorted()
  expect @rcu.set_aside_processors() == @model.aside.sorted()
  expect @rcu.backlog() == @retired_count() - @ran.size
  @model.most_alive = max(@model.most_alive, @version_count - @ran.size)
  expect @rcu.slot_count() == @model.most_alive
  expect not @removed_ids.any(id => @rcu.owns_table(id))
  for which, id in @ids {
    if @latest[which] is some(version) { expect @rcu.owns_table(id) and @rcu.latest(id) == version }
  }

  expect @held.all(held => @rcu.get(held.reading) == held.version)
  for processor in @processors {
    expect @rcu.is_idle(processor) == not @model.awake.has(processor)
    expect @rcu.is_reading(processor) == @is_reading(processor)
  }
}

fn Trial.update_in_model(edit self, which: Which, successor: Int?) {
  @model.later.push(@version_on(which))
  @latest[which] = successor
  @model.settle()
  if @model.waiting_limit is some(limit) and @model.covered.size + @model.later.size >= limit {
    for processor in copy @model.holdouts { @set_aside_in_model(processor) }
  }
}

fn Trial.set_aside_in_model(edit self, processor: Int) {
  @model.passes(processor)
  if @model.aside.has(processor) or not @is_reading(processor) { return }
  @model.aside.push(processor)
  kept = @latest_versions() + @model.covered + @model.later
  for edit held in @held {
    if held.reading.processor == processor { held.kept = kept }
  }
}

fn Trial.end(edit self, at: Int?) {
  Held { reading, .. } = @held.remove(at else panic("the processor is reading"))
  processor = reading.processor
  @rcu.end_read(reading)
  if @is_reading(processor) { return }
  @model.passes(processor)
  @model.aside.retain(other => other != processor)
}

fn Trial.run_callbacks(edit self, limit: Size) {
  var batch = List<(Int, Int)>()
  @rcu.run_callbacks(limit, (take callback, take table) => batch.push((callback, table)))
  runnable = @model.safe.filter(version => not @held.any(held => held.kept.has(version)))
  expected = runnable.first_items(limit).map(version => (version, version))
  @model.safe.retain(version => not expected.has((version, version)))

  // These checks are about harm, and don't depend on the model.
  for (callback, table) in batch {
    expect callback == table and not @ran.has(table) and not @latest.has(table)
    expect @held.all(held => held.version != table)
    @ran.push(table)
  }

  expect batch == expected
}

// Once readers finish, two ticks of each processor that's awake are enough for every callback.
// Returns the number of grace periods that the trial had.
fn Trial.finish(take self) -> Size {
  @run_callbacks(@version_count)
  while not @held.is_empty() {
    @end(0)
    @model.settle()
  }

  for _ in 0..2 {
    for who in 0..@processors.size {
      if @model.awake.has(@processors[who]) { @apply(:tick(who)) }
    }
  }

  @run_callbacks(@version_count)
  expect @ran.size == @retired_count() and @rcu.backlog() == 0
  for _ in take @held { panic("every read has ended") }
  @rcu.grace_periods
}

// These four are on two levels of a tree of three, and the other 4,996 stay idle.
fn deep_trial() -> Trial { Trial.new(5000, [0, 2000, 4081, 4082]) }

test "any steps agree with the model and do no harm" (steps: List<Step>) {
  var trial = deep_trial()
  for step in steps { trial.apply(step) }
  _ = trial.finish()
}

// What a run may do, besides reading, publishing, running callbacks, ticking, waking and idling.
type Feature = setting_aside | waiting_limit | removal

// A step that's listed twice is twice as likely.
fn random_step(edit rng: random.Rng, features: [Feature]) -> Step {
  (who, which) = (rng.below(4), rng.below(2))
  var choices: List<Step> = [:tick(who), :wake(who), :go_idle(who), :publish(which)]
  for _ in 0..2 {
    choices.extend([:begin(who, which), :end_oldest(who), :end_newest(who), :run_one])
  }

  for feature in features {
    choices.extend(match feature {
      :setting_aside => [:set_aside(who), :begin(who, which), :publish(which), :publish(which)]
      :waiting_limit => [:set_waiting_limit(Limit.of(rng.below(8)))]
      :removal => [:remove_table(which), :add_table(which), :add_table(which)]
    })
  }

  choices[rng.below(choices.size)]
}

// Takes a thousand steps, and returns the number of grace periods.
fn long_run(seed: u32, features: [Feature]) -> Size {
  var trial = deep_trial(), rng = random.new(seed)
  for _ in 0..1000 { trial.apply(random_step(edit rng, features)) }
  trial.finish()
}

test "a long run with many grace periods agrees with the model" (seed: u32) {
  expect long_run(seed, []) > 0
}

test "a long run that sets processors aside by hand agrees with the model" (seed: u32) {
  set_time_limit(120s)
  expect long_run(seed, [:setting_aside]) > 0
}

test "a long run that has waiting limits agrees with the model" (seed: u32) {
  set_time_limit(120s)
  expect long_run(seed, [:setting_aside, :waiting_limit]) > 0
}

test "a long run that removes and adds tables agrees with the model" (seed: u32) {
  set_time_limit(120s)
  expect long_run(seed, Feature.all) > 0
}

// Tries every way to extend the steps by up to `depth` more. Callbacks run as soon as they can,
// which is the worst case for a reader.
fn explore(edit steps: List<Step>, depth: Int, features: [Feature]) {
  var trial = Trial.new(2, [0, 1])
  for step in steps {
    trial.apply(step)
    trial.run_callbacks(steps.size)
  }

  var choices: List<Step> = [:publish(0)]
  for who in 0..2 {
    choices.extend(
      if trial.rcu.is_idle(who) {
        [:wake(who)]
      } else if trial.is_reading(who) {
        [:begin(who, 0), :tick(who), :end_oldest(who)]
      } else {
        [:begin(who, 0), :tick(who), :go_idle(who)]
      }
    )

    if features.has(:setting_aside) and trial.is_reading(who) {
      choices.push(if trial.model.aside.has(who) { :end_newest(who) } else { :set_aside(who) })
    }
  }

  if features.has(:removal) { choices.extend([:remove_table(0), :add_table(0)]) }
  choices.retain(step => trial.allows(step))
  _ = trial.finish()
  if depth == 0 { return }
  for step in choices {
    steps.push(step)
    explore(edit steps, depth - 1, features)
    _ = steps.pop()
  }
}

test "every interleaving of seven steps on two processors agrees with the model" {
  set_time_limit(120s)
  var steps = List<Step>()
  explore(edit steps, 7, [])
}

test "any five steps of two readers who may be set aside agree with the model" {
  set_time_limit(120s)
  limit = each(none, some(Limit(1)), some(Limit(2)))
  var steps: List<Step> = [:set_waiting_limit(limit), :begin(0, 0), :begin(1, 0)]
  explore(edit steps, 5, [:setting_aside])
}

test "any five steps of two readers whose table may be removed agree with the model" {
  set_time_limit(120s)
  limit = each(none, some(Limit(1)), some(Limit(2)))
  var steps: List<Step> = [:set_waiting_limit(limit), :begin(0, 0), :begin(1, 0)]
  explore(edit steps, 5, [:setting_aside, :removal])
}
