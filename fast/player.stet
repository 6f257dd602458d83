// Plays a planner's events on an Rcu. Like the plain farm, it panics if a table changes under a
// reader, or if a callback is repeated, skipped or given the wrong table.
//
// It leaves out the calls that can't change anything. A handler judges all of a visit's
// measurements as the visit ends, since its table is the same throughout. A processor is only
// ticked if a grace period has just begun, since at any other time `end_read` has reported for it.

import ../farm { Report }
import ../rcu { Rcu, Read, TableId }
import ../rules { Sensor, Stage }
import ./cues
import ./planner { Event, processor_of }

// Twice a table's edition, plus its sensor. It's also the callback that's left for the table.
type Label = Int

// The power for each four bits of an event's measurements, which are 0 where there's none.
type Powers = [u8; 16]

type Edition { label: Label, powers: Powers }

// By the sensor times 4, plus the stage.
const recipes = all_recipes()

fn all_recipes() -> [Powers; 8] {
  var all = [[u8(0); 16]; 8]
  for sensor in Sensor.all {
    for stage in Stage.all {
      edit powers = all[Int(sensor) * 4 + Int(stage)]
      for band, power in cues.band_powers(sensor, stage) { powers[8 + band] = power }
    }
  }

  all
}

type Visit { reading: Read, label: Label }

// Events are played in chunks of this many.
const chunk_size = 1024

pub type Player {
  tables: Rcu<Edition, Label>,
  ids: [TableId; 2],
  latest: [Label; 2] = [0, 1],
  next_to_reclaim: [Label; 2] = [0, 1],
  visits: List<Visit?>,
  // The grace periods that had ended when callbacks last ran.
  periods_seen: Int = 0,
  // Whether the run has taken a turn that only the plain farm can follow.
  pub readonly is_lost: Bool = false,
  reads: Int = 0,
  outdated_reads: Int = 0,
  measurements: Int = 0,
  total_power: Int = 0,
}

pub fn Player.new(processor_count: Size) -> Player {
  // No read or id leaves a Player, so any stamp will do.
  var tables = Rcu<Edition, Label>.with_stamp(processor_count, 0)
  humidity = tables.add_table(Edition { label: 0, powers: recipes[0] })
  airflow = tables.add_table(Edition { label: 1, powers: recipes[4] })
  for processor in 0..processor_count { tables.wake(processor) }
  Player { tables, ids: [humidity, airflow], visits: List.filled_by(processor_count, _ => none) }
}

pub fn Player.play(edit self, events: [Event]) {
  for chunk in events.chunks(chunk_size) { @play_chunk(chunk) }
}

// Runs the callbacks that are left after the planner's closing events.
pub fn Player.finish(edit self) -> Report {
  @reclaim()
  if @next_to_reclaim != @latest { panic("a callback never ran") }
  Report {
    reads: @reads,
    outdated_reads: @outdated_reads,
    measurements: @measurements,
    total_power: @total_power,
    updates: @latest.sum(label => label / 2),
    callbacks: @next_to_reclaim.sum(label => label / 2),
    grace_periods: @tables.grace_periods,
    slots: @tables.slot_count(),
  }
}

// Whether an event begins a read or ends one is a coin toss, which is slow to branch on. So the
// beginnings are set aside, and are played in bursts. Nothing can tell that one has been put off,
// until a table is replaced or that read ends.
simd fn Player.play_chunk(edit self, events: [Event]) {
  require events.size <= chunk_size

  var beginnings = [Event(0); chunk_size], others = [u16(0); chunk_size], beginning_count = 0
  for at, event in events {
    invariant 0 <= beginning_count <= at

    beginnings[beginning_count] = event
    others[at - beginning_count] = u16(at)
    beginning_count += Int((event & planner.visiting) != 0)
  }

  var begun = 0
  for i, at in others[..events.size - beginning_count] {
    (event, due) = (events[at], Int(at) - i)
    processor = processor_of(event)
    if (event & 15) == planner.free {
      if @visits[processor] is none { @begin_visits(beginnings[replace(edit begun, due)..due]) }
      @end_visit(event)
    } else if (event & planner.updating) != 0 {
      @begin_visits(beginnings[replace(edit begun, due)..due])
      @update(event)

      // With no other callback waiting, this one has begun a grace period.
      if @tables.backlog() == 1 { @end_step(processor) }
    } else if (event & 15) == planner.waking {
      @tables.wake(processor)
    } else {
      @tables.go_idle(processor)
    }

    if @tables.grace_periods != @periods_seen and (event & planner.unticked) == 0 {
      @end_step(processor)
    }
  }

  @begin_visits(beginnings[begun..beginning_count])
}

inline fn Player.begin_visits(edit self, events: [Event]) {
  for event in events {
    (processor, sensor) = (processor_of(event), Int((event >> 3) & 1))
    @visits[processor] = Visit {
      reading: @tables.begin_read(processor, @ids[sensor]),
      label: @latest[sensor],
    }
  }
}

inline fn Player.end_visit(edit self, event: Event) {
  Visit { reading, label } = @visits[processor_of(event)].take() else panic("a visit has begun")
  held = @tables.get(reading)
  if held.label != label { panic("a table changed under its reader") }
  measurements = planner.measurements_of(event)
  @measurements += (measurements & 0x8888_8888).count_ones()
  @total_power += total_power(held.powers, measurements)
  @tables.end_read(reading)
  @reads += 1
  @outdated_reads += Int(label < @latest[label & 1])
}

inline fn total_power(powers: Powers, measurements: u32) -> Int {
  spread = (u64(measurements) << 28) | u64(measurements)
  var total = 0
  for k in 0..8 { total += powers[u8.wrap(spread >> (8 * k)) & 15] }
  total
}

inline fn Player.update(edit self, event: Event) {
  sensor = Int((event >> 2) & 1)
  retired = @latest[sensor]
  @latest[sensor] += 2
  @tables.publish(@ids[sensor], Edition { label: retired + 2, powers: recipes[event & 7] }, retired)
}

// The plain farm runs only four callbacks in a step. That's more than a step can add, so running
// them all at once leaves the pool just as large.
fn Player.end_step(edit self, processor: Int) {
  @reclaim()
  @tables.tick(processor)

  // If only this processor is awake, its tick can end a period. Those callbacks belong at the end
  // of the next step, but the events don't say where that is.
  if @tables.grace_periods != @periods_seen { @is_lost = true }
}

fn Player.reclaim(edit self) {
  @periods_seen = @tables.grace_periods
  @tables.run_callbacks((take label, take retired) => {
    if retired.label != label { panic("a callback was given the wrong table") }
    if label != @next_to_reclaim[label & 1] { panic("a callback was repeated or skipped") }
    @next_to_reclaim[label & 1] += 2
  })
}
