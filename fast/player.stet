// Plays a planner's events on an Rcu. Like the plain farm, it panics if a table changes under a
// reader, or if a callback is repeated, skipped or given the wrong table.
//
// It leaves out the calls that can't change anything. A handler judges all of a visit's
// measurements as the visit ends, since its table is the same throughout. A processor is only
// ticked if a grace period has just begun, since at any other time `end_read` has reported for it.

part proofs/player

import ../farm { Report }
import ../proofs/farm_model
import ../proofs/ledger { Ledger }
import ../proofs/world { Tally, Version, first_world }
import ../rcu { Rcu, Read, TableId }
import ../rules { Sensor, Stage }
import ./cues
import ./planner { Event, noted_bit, processor_of, recipe_count, recipe_number }
import ./proofs/playback { Playback, is_beginning, is_ending, is_update }

// Twice a table's edition, plus its sensor. It's also the callback that's left for the table.
type Label = Int

const first_labels: [Label; 2] = [0, 1]  // for each sensor

inline fn sensor_of(label: Label) -> Int { label & 1 }
inline fn edition_of(label: Label) -> Int { label / 2 }
inline fn next_edition(label: Label) -> Label { label + 2 }

// The power for each nibble of an event's measurements, which is 0 where there's none.
type Powers = [u8; 16]

type Edition { label: Label, powers: Powers }

// By `recipe_number`.
const recipes = all_recipes()

fn all_recipes() -> [Powers; recipe_count] {
  var all = [[u8(0); 16]; recipe_count]
  for sensor in Sensor.all {
    for stage in Stage.all {
      edit powers = all[recipe_number(Int(sensor), Int(stage))]
      for band, power in cues.band_powers(sensor, stage) { powers[noted_bit + band] = power }
    }
  }

  all
}

inline fn first_edition(sensor: Sensor) -> Edition {
  powers = recipes[recipe_number(Int(sensor), Int(Stage.colonizing))]
  Edition { label: first_labels[Int(sensor)], powers }
}

type Visit { reading: Read, label: Label }

// Events are played in chunks of this many.
const chunk_size = 1024

pub type Player {
  tables: Rcu<Edition, Label>,
  ids: [TableId; 2],
  latest: [Label; 2] = first_labels,
  next_to_reclaim: [Label; 2] = first_labels,
  visits: List<Visit?>,
  // The grace periods that had ended when callbacks last ran.
  periods_seen: Int = 0,
  // Whether the run has taken a turn that only the plain farm can follow.
  pub readonly is_lost: Bool = false,
  reads: Int = 0,
  outdated_reads: Int = 0,
  measurements: Int = 0,
  total_power: Int = 0,
  // What has been played so far.
  pub readonly playback: ProofOnly<Playback>,
}
  claim @playback.is_garbled or @is_like(@playback)

pub fn Player.new(processor_count: Size) -> Player {
  require processor_count >= 1
  claim result.playback == Playback { world: first_world(processor_count) }

  // No read or id leaves a Player, so any stamp will do.
  var tables = Rcu<Edition, Label>.with_stamp(processor_count, 0)
  humidity = tables.add_table(first_edition(:humidity))
  airflow = tables.add_table(first_edition(:airflow))
  var visits = List<Visit?>()
  for processor in 0..processor_count {
    invariant every p in 0..processor { tables.ledger().is_enrolled[p] }
    invariant visits.size == processor and every visit in visits { visit is none }

    tables.wake(processor)
    visits.push(none)
  }

  Player {
    tables,
    ids: [humidity, airflow],
    visits,
    playback: proof_only(Playback { world: first_world(processor_count) }),
  }
}

pub fn Player.play(edit self, events: [Event]) {
  claim @has_played(old @playback, events)

  for chunk in 0..events.size.ceil_div(chunk_size) {
    (start, end) = (chunk * chunk_size, min((chunk + 1) * chunk_size, events.size))
    proof {
      playback.plays_add_up(old @playback, events[..start], events[start..end])
      playback.stays_garbled((old @playback).played(events[..start]), events[start..end])
    }

    @play_chunk(events[start..end])
  }
}

// Runs the callbacks that are left after the planner's closing events.
pub fn Player.finish(edit self) -> Report {
  claim (old @playback).is_garbled or (old @playback).world.is_reported_by(result)

  @reclaim()
  if @next_to_reclaim != @latest { panic("a callback never ran") }
  Report {
    reads: @reads,
    outdated_reads: @outdated_reads,
    measurements: @measurements,
    total_power: @total_power,
    updates: @latest.sum(label => edition_of(label)),
    callbacks: @next_to_reclaim.sum(label => edition_of(label)),
    grace_periods: @tables.grace_periods,
    slots: @tables.slot_count(),
  }
}

// Ends any reads that are still open, as they are in a run that was given up.
pub fn Player.close(take self) {
  for visit in take @visits {
    if take visit is some(Visit { reading, .. }) { @tables.end_read(reading) }
  }
}

// Whether an event begins a read or ends one is a coin toss, which is slow to branch on. So the
// beginnings are put off, and are played in bursts. Nothing can tell that one has been put off,
// until a table is replaced or that read ends.
simd fn Player.play_chunk(edit self, events: [Event]) {
  require events.size <= chunk_size
  claim @has_played(old @playback, events)

  var beginnings = [Event(0); chunk_size], others = [u16(0); chunk_size], beginning_count = 0
  for at, event in events {
    // This is why neither array can fill up, so the loop needn't check them.
    invariant 0 <= beginning_count <= at
    invariant is_split(events, at, beginnings, others, at - beginning_count)

    beginnings[beginning_count] = event
    others[at - beginning_count] = u16(at)
    beginning_count += Int(planner.begins_read(event))
  }

  var begun = 0
  other_count = events.size - beginning_count
  for i, at in others[..other_count] {
    spec reached = gap_end(events.size, others, other_count, i)

    invariant has_put_off(
      @playback,
      beginnings[begun..reached - i],
      (old @playback).played(events[..reached]),
    )

    (event, due) = (events[at], Int(at) - i)
    spec in_order = (old @playback).played(events[..at])
    if @is_held_up(event) { @begin_visits(beginnings[replace(edit begun, due)..due]) }
    proof event_can_go_first(@playback, beginnings[begun..due], event, in_order)
    @play_event(event)
    proof {
      gap_is_put_off(
        old @playback,
        @playback,
        events,
        beginnings,
        others,
        other_count,
        i + 1,
        begun,
      )
    }
  }

  @begin_visits(beginnings[begun..beginning_count])
}

// Whether an event has to come after the beginnings that have been put off.
inline fn Player.is_held_up(self, event: Event) -> Bool {
  claim @playback.is_garbled or result == needs_beginnings(@playback, event)

  if planner.ends_read(event) {
    @visits[processor_of(event)] is none
  } else {
    planner.replaces_table(event)
  }
}

// Plays any event but a beginning.
inline fn Player.play_event(edit self, event: Event) {
  proved require not is_beginning(event)
  claim (old @playback).after(event).is_garbled or @playback == (old @playback).after(event)

  processor = processor_of(event)
  if planner.ends_read(event) {
    @end_visit(event)
  } else if planner.replaces_table(event) {
    @update(event)

    // With no other callback waiting, this one has begun a grace period.
    if @tables.backlog() == 1 { @end_step(processor) }
  } else {
    @wake_or_go_idle(event)
  }

  if @tables.grace_periods != @periods_seen and planner.ends_step(event) { @end_step(processor) }
}

inline fn Player.begin_visits(edit self, events: [Event]) {
  proved require every event in events { is_beginning(event) }
  claim @playback == (old @playback).played(events)

  for at, event in events {
    invariant @playback == (old @playback).played(events[..at])

    prove events[..at + 1][..at] == events[..at]
    @begin_visit(event)
  }
}

inline fn Player.begin_visit(edit self, event: Event) {
  claim @playback == (old @playback).begun(event)

  (processor, sensor) = (processor_of(event), planner.sensor_read_by(event))
  visit = Visit { reading: @tables.begin_read(processor, @ids[sensor]), label: @latest[sensor] }

  none = replace(edit @visits[processor], visit) else panic("a handler makes one visit at a time")
  @playback = proof_only(@playback.begun(event))
}

inline fn Player.end_visit(edit self, event: Event) {
  claim @playback == (old @playback).ended(event)

  Visit { reading, label } = @visits[processor_of(event)].take() else panic("a visit has begun")
  held = @tables.get(reading)
  if held.label != label { panic("a table changed under its reader") }
  measurements = planner.measurements_of(event)
  @measurements += count_of(measurements)
  @total_power += total_power(held.powers, measurements)
  @tables.end_read(reading)
  @reads += 1
  @outdated_reads += Int(label < @latest[sensor_of(label)])
  proof if not @playback.is_garbled
      and @playback.world.visit(processor_of(event)) is some(version) {
    prove is_label(label, version)
    prove sensor_of(label) == Int(version.sensor)
    prove @tables.ledger() == @playback.ended(event).world.ledger
    prove every p in 0..@visits.size { @has_visit(p, @playback.ended(event).world.visits[p]) }
  }

  @playback = proof_only(@playback.ended(event))
}

const noted_bits = noted_bit * 0x1111_1111  // that bit of every nibble
const nibble_bits = 15

inline fn count_of(measurements: u32) -> Int { (measurements & noted_bits).count_ones() }

inline fn total_power(powers: Powers, measurements: u32) -> Int {
  claim result == power_of_first(powers, measurements, 8)

  // This gives each nibble the low half of a byte, with the even ones first and then the odd ones.
  spread = (u64(measurements) << (32 - planner.nibble_size)) | u64(measurements)
  var total = 0
  for k in 0..8 {
    prove (u8.wrap(spread >> (8 * k)) & nibble_bits) == nibble(measurements, k)
    total += powers[u8.wrap(spread >> (8 * k)) & nibble_bits]
  }

  total
}

inline fn Player.update(edit self, event: Event) {
  claim @playback == (old @playback).updated(event)

  sensor = planner.sensor_updated_by(event)
  retired = @latest[sensor]
  label = next_edition(retired)
  @latest[sensor] = label
  @tables.publish(
    @ids[sensor],
    Edition { label, powers: recipes[planner.recipe_of(event)] },
    retired,
  )

  // These steps keep the proof quick.
  proof if not @playback.updated(event).is_garbled {
    prove @tables.ledger() == @playback.updated(event).world.ledger
    prove every p in 0..@visits.size { @has_visit(p, @playback.world.visits[p]) }
  }

  @playback = proof_only(@playback.updated(event))
}

inline fn Player.wake_or_go_idle(edit self, event: Event) {
  proved require not is_ending(event) and not is_update(event)
  claim @playback == (old @playback).acted(event)

  processor = processor_of(event)
  if planner.wakes(event) { @tables.wake(processor) } else { @tables.go_idle(processor) }
  @playback = proof_only(@playback.acted(event))
}

// The plain farm runs only four callbacks in a step. That's more than a step can add, so running
// them all at once leaves the pool just as large.
fn Player.end_step(edit self, processor: Int) {
  claim @playback == (old @playback).step_ended(processor)

  @reclaim()
  @tables.tick(processor)

  // If only this processor is awake, its tick can end a period. Those callbacks belong at the end
  // of the next step, but the events don't say where that is.
  if @tables.grace_periods != @periods_seen { @is_lost = true }
  @playback = proof_only((old @playback).step_ended(processor))
}

fn Player.reclaim(edit self) {
  claim @playback == (old @playback).reclaimed()

  @periods_seen = @tables.grace_periods
  @tables.run_callbacks((take label, take retired) => {
    if retired.label != label { panic("a callback was given the wrong table") }
    edit expected = @next_to_reclaim[sensor_of(label)]
    if label != expected { panic("a callback was repeated or skipped") }
    expected = next_edition(label)
  })

  @playback = proof_only(@playback.reclaimed())
}

// The claims above are written in terms of these definitions, which are never compiled.

// Putting off some beginnings has made no difference.
pub spec fn Player.has_played(self, start: Playback, events: [Event]) -> Bool {
  start.played(events).is_garbled or @playback == start.played(events)
}

// What the player makes of the measurements in an event, if its visit holds this table.
pub spec fn tally_of(held: Version, measurements: u32) -> Tally {
  opaque

  Tally { count: count_of(measurements), power: power_of_first(powers_of(held), measurements, 8) }
}

spec fn power_of_first(powers: Powers, measurements: u32, count: Int) -> Int {
  if not 0 < count <= 8 { return 0 }
  power_of_first(powers, measurements, count - 1) + powers[nibble(measurements, count - 1)]
}

// `total_power` takes the even nibbles, and then the odd ones.
spec fn nibble(measurements: u32, k: Int) -> Int {
  require 0 <= k < 8

  (measurements >> (8 * (k % 4) + 4 * (k / 4))) & 15
}

spec fn powers_of(version: Version) -> Powers {
  recipes[Int(version.sensor) * 4 + Int(version.stage)]
}
