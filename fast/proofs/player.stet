part of player

spec fn Player.is_like(self, playback: Playback) -> Bool {
  world = playback.world
  @tables.is_moving()
    and @tables.is_plain()
    and @tables.ledger() == world.ledger
    and @visits.size == world.visits.size == @tables.processor_count()
    and (every p in 0..@visits.size { @has_visit(p, world.visits[p]) })
    and @has_latest(:humidity, world.humidity)
    and @has_latest(:airflow, world.airflow)
    and @ids[0] != @ids[1]
    and (@periods_seen, @is_lost) == (playback.periods_seen, playback.is_lost)
    and (@reads, @outdated_reads) == (world.reads, world.outdated_reads)
    and (@measurements, @total_power) == (world.tally.count, world.tally.power)
}

spec fn Player.has_visit(self, processor: Int, expected: Version?) -> Bool {
  require 0 <= processor < @visits.size

  visit =
    @visits[processor] else return expected is none and @tables.open_read_count(processor) == 0
  expected is some(version)
    and @tables.open_read_count(processor) == 1
    and visit.reading.processor == processor
    and not visit.reading.is_late
    and is_label(visit.label, version)
    and @tables.is_read_of(visit.reading, Edition {
      label: visit.label,
      powers: powers_of(version),
    })
}

spec fn Player.has_latest(self, sensor: Sensor, version: Version) -> Bool {
  label = @latest[Int(sensor)]
  version.sensor == sensor
    and is_label(label, version)
    and @tables.has_latest(@ids[Int(sensor)], Edition { label, powers: powers_of(version) })
}

spec fn is_label(label: Label, version: Version) -> Bool {
  version.edition >= 0 and label == 2 * version.edition + Int(version.sensor)
}

// The first `size` events have been sorted. `others` has the places of the `count` that aren't
// beginnings, and `beginnings` has what's in the gaps around those.
spec fn is_split(
  events: [Event],
  size: Int,
  beginnings: [Event],
  others: [u16],
  count: Int,
) -> Bool {
  0 <= count <= size <= events.size <= beginnings.size == others.size
    and (every i in 0..count { others[i] < size and not is_beginning(events[others[i]]) })
    and every i in 0..=count {
      i <= gap_start(others, i) <= gap_end(size, others, count, i) <= size - count + i
        and every j in gap_start(others, i)..gap_end(size, others, count, i) {
          is_beginning(events[j]) and beginnings[j - i] == events[j]
        }
    }
}

spec fn gap_start(others: [u16], i: Int) -> Int {
  if 0 < i <= others.size { others[i - 1] + 1 } else { 0 }
}

spec fn gap_end(size: Int, others: [u16], count: Int, i: Int) -> Int {
  if 0 <= i < count <= others.size { others[i] } else { size }
}

// Playing the beginnings that were put off would catch up with playing everything in order.
spec fn has_put_off(now: Playback, beginnings: [Event], in_order: Playback) -> Bool {
  (every event in beginnings { is_beginning(event) })
    and (in_order.is_garbled or now.played(beginnings) == in_order)
}

spec fn needs_beginnings(now: Playback, event: Event) -> Bool {
  if is_ending(event) { now.world.visit(processor_of(event)) is none } else { is_update(event) }
}

// The beginnings in a gap join those that were already put off.
proof fn gap_is_put_off(
  start: Playback,
  now: Playback,
  events: [Event],
  beginnings: [Event],
  others: [u16],
  count: Int,
  i: Int,
  begun: Int,
) {
  spec (from, to) = (gap_start(others, i), gap_end(events.size, others, count, i))

  require is_split(events, events.size, beginnings, others, count),
    0 <= i <= count,
    0 <= begun <= from - i
  require has_put_off(now, beginnings[begun..from - i], start.played(events[..from]))

  claim from <= to <= events.size - count + i
  claim has_put_off(now, beginnings[begun..to - i], start.played(events[..to]))

  playback.plays_add_up(start, events[..from], events[from..to])
  playback.plays_add_up(now, beginnings[begun..from - i], events[from..to])
  playback.stays_garbled(start.played(events[..from]), events[from..to])
}

proof fn event_can_go_first(now: Playback, beginnings: [Event], event: Event, in_order: Playback) {
  require has_put_off(now, beginnings, in_order), not is_beginning(event)
  require beginnings.size == 0 or now.is_garbled or not needs_beginnings(now, event)
  claim has_put_off(now.after(event), beginnings, in_order.after(event))
  claim in_order.after(event).is_garbled or not now.after(event).is_garbled

  playback.stays_garbled(now, beginnings)
  if beginnings.size > 0 and not in_order.after(event).is_garbled {
    event_overtakes(now, beginnings, event)
  }
}

proof fn event_overtakes(now: Playback, beginnings: [Event], event: Event) {
  require every beginning in beginnings { is_beginning(beginning) }
  require not is_beginning(event), not needs_beginnings(now, event)
  require not now.played(beginnings).after(event).is_garbled
  claim now.after(event).played(beginnings) == now.played(beginnings).after(event)
  decreases beginnings.size

  if beginnings.last() is some(last) {
    rest = beginnings[..beginnings.size - 1]
    visits_stay(now, rest, event)
    event_overtakes_one(now.played(rest), last, event)
    event_overtakes(now, rest, event)
  }
}

proof fn visits_stay(now: Playback, beginnings: [Event], event: Event) {
  require every beginning in beginnings { is_beginning(beginning) }
  require not needs_beginnings(now, event)
  claim not needs_beginnings(now.played(beginnings), event)
  decreases beginnings.size

  if beginnings.size > 0 { visits_stay(now, beginnings[..beginnings.size - 1], event) }
}

proof fn event_overtakes_one(now: Playback, beginning: Event, event: Event) {
  require is_beginning(beginning), not is_beginning(event), not needs_beginnings(now, event)
  require not now.after(beginning).after(event).is_garbled
  claim now.after(event).after(beginning) == now.after(beginning).after(event)

  unfold now.after(event)
  prove processor_of(event) != processor_of(beginning)
  prove now.acted(event).begun(beginning) == now.begun(beginning).acted(event)
}

// The lowest `count` nibbles are still empty.
pub spec fn has_room(measurements: u32, count: Int) -> Bool {
  0 <= count <= 8 and (u64(measurements) & u64((1 << (4 * count)) - 1)) == 0
}

pub spec fn with_band(measurements: u32, place: Int, band: Int) -> u32 {
  require 0 <= place < 8, 0 <= band < 8

  measurements | (u32(8 + band) <<% (4 * place))
}

pub proof fn nothing_is_tallied(held: Version, count: Int) {
  require 0 <= count <= 8
  claim tally_of(held, 0) == Tally {} and has_room(0, count)
}

// Noting a measurement's band adds just what the plain farm's rule table would give.
pub proof fn measurement_is_tallied(
  held: Version,
  measurements: u32,
  place: Int,
  measurement: Int,
) {
  require 0 <= place < 8,
    has_room(measurements, place + 1),
    0 <= measurement <= held.sensor.full_scale

  spec band = cues.band_of(held.sensor, measurement)
  spec (before, after) =
    (tally_of(held, measurements), tally_of(held, with_band(measurements, place, band)))
  claim has_room(with_band(measurements, place, band), place)
  claim after == Tally {
    count: before.count + 1,
    power: before.power + farm_model.power_for(held, measurement),
  }

  band_has_its_power(held, measurement)
  band_is_counted(measurements, place, band)
  band_is_added(powers_of(held), measurements, place, band)
}

// This is where the recipes' limits matter. It goes through each recipe as it's written.
proof fn band_has_its_power(held: Version, measurement: Int) {
  require 0 <= measurement <= held.sensor.full_scale
  claim powers_of(held)[0] == 0
  claim powers_of(held)[8 + cues.band_of(held.sensor, measurement)]
      == farm_model.power_for(held, measurement) by {
    unfold farm_model.power_for(held, measurement)
    cases held.sensor, held.stage
  }
}

proof fn band_is_counted(measurements: u32, place: Int, band: Int) {
  require 0 <= place < 8, 0 <= band < 8, has_room(measurements, place + 1)
  claim count_of(with_band(measurements, place, band)) == count_of(measurements) + 1

  claim has_room(with_band(measurements, place, band), place)
}

proof fn band_is_added(powers: Powers, measurements: u32, place: Int, band: Int) {
  require 0 <= place < 8, 0 <= band < 8, has_room(measurements, place + 1), powers[0] == 0

  spec noted = with_band(measurements, place, band)
  claim power_of_first(powers, noted, 8)
    == power_of_first(powers, measurements, 8) + powers[8 + band]

  turn = place / 2 + 4 * (place % 2)
  prove nibble(measurements, turn) == 0 and nibble(noted, turn) == 8 + band
  prove every k in 0..8 { k == turn or nibble(noted, k) == nibble(measurements, k) }

  prove every count in 0..=8 {
    power_of_first(powers, noted, count)
      == power_of_first(powers, measurements, count)
        + if count > turn { powers[8 + band] } else { 0 }
  }
}
