part of player

spec fn Player.is_like(self, playback: Playback) -> Bool {
  world = playback.world
  @tables.is_moving()
    and @tables.ledger() == world.ledger
    and @visits.size == world.visits.size == @tables.processor_count()
    and (every p in 0..@visits.size { @has_visit(p, world.visits[p]) })
    and @has_latest(:humidity, world.humidity)
    and @has_latest(:airflow, world.airflow)
    and @ids[0] != @ids[1]
    and (@periods_seen, @is_lost) == (playback.periods_seen, playback.is_lost)
    and (@reads, @outdated_reads) == (world.reads, world.outdated_reads)
    and (@measurements, @total_power) == (world.tally.count, world.tally.power)
}

spec fn Player.has_visit(self, processor: Int, expected: Version?) -> Bool {
  require 0 <= processor < @visits.size

  visit =
    @visits[processor] else return expected is none and @tables.open_read_count(processor) == 0
  expected is some(version)
    and @tables.open_read_count(processor) == 1
    and visit.reading.processor == processor
    and is_label(visit.label, version)
    and @tables.holds(visit.reading, Edition { label: visit.label, powers: powers_of(version) })
}

spec fn Player.has_latest(self, sensor: Sensor, version: Version) -> Bool {
  label = @latest[Int(sensor)]
  version.sensor == sensor
    and is_label(label, version)
    and @tables.has_latest(@ids[Int(sensor)], Edition { label, powers: powers_of(version) })
}

spec fn is_label(label: Label, version: Version) -> Bool {
  version.edition >= 0 and label == 2 * version.edition + Int(version.sensor)
}

// The first `size` events have been sorted. `others` has the places of the `count` that aren't
// beginnings, and `beginnings` has what's in the gaps around those.
spec fn is_split(
  events: [Event],
  size: Int,
  beginnings: [Event],
  others: [u16],
  count: Int,
) -> Bool {
  0 <= count <= size <= events.size <= beginnings.size == others.size
    and (every i in 0..count { others[i] < size and not is_beginning(events[others[i]]) })
    and every i in 0..=count {
      i <= gap_start(others, i) <= gap_end(size, others, count, i) <= size - count + i
        and every j in gap_start(others, i)..gap_end(size, others, count, i) {
          is_beginning(events[j]) and beginnings[j - i] == events[j]
        }
    }
}

spec fn gap_start(others: [u16], i: Int) -> Int {
  if 0 < i <= others.size { others[i - 1] + 1 } else { 0 }
}

spec fn gap_end(size: Int, others: [u16], count: Int, i: Int) -> Int {
  if 0 <= i < count <= others.size { others[i] } else { size }
}

// Playing the beginnings that were put off would catch up with playing everything in order.
spec fn has_put_off(now: Playback, beginnings: [Event], in_order: Playback) -> Bool {
  (every event in beginnings { is_beginning(event) })
    and (in_order.is_garbled or now.played(beginnings) == in_order)
}

spec fn needs_beginnings(now: Playback, event: Event) -> Bool {
  if is_ending(event) { now.world.visit(processor_of(event)) is none } else { is_update(event) }
}

// The beginnings in a gap join those that were already put off.
proof fn gap_is_put_off(
  start: Playback,
  now: Playback,
  events: [Event],
  beginnings: [Event],
  others: [u16],
  count: Int,
  i: Int,
  begun: Int,
) {
  spec (from, to) = (gap_start(others, i), gap_end(events.size, others, count, i))

  require is_split(events, events.size, beginnings, others, count),
    0 <= i <= count,
    0 <= begun <= from - i
  require has_put_off(now, beginnings[begun..from - i], start.played(events[..from]))

  claim from <= to <= events.size - count + i
  claim has_put_off(now, beginnings[begun..to - i], start.played(events[..to]))

  prove every k in 0..to - from {
    is_beginning(events[from + k]) and beginnings[from + k - i] == events[from + k]
  }

  prove beginnings[begun..to - i] == beginnings[begun..from - i] + events[from..to]
  prove events[..to] == events[..from] + events[from..to]
  playback.plays_add_up(start, events[..from], events[from..to])
  playback.plays_add_up(now, beginnings[begun..from - i], events[from..to])
  playback.stays_garbled(start.played(events[..from]), events[from..to])
}

proof fn event_can_go_first(now: Playback, beginnings: [Event], event: Event, in_order: Playback) {
  require has_put_off(now, beginnings, in_order), not is_beginning(event)
  require beginnings.size == 0 or now.is_garbled or not needs_beginnings(now, event)
  claim has_put_off(now.after(event), beginnings, in_order.after(event))
  claim in_order.after(event).is_garbled or not now.after(event).is_garbled

  playback.stays_garbled(now, beginnings)
  playback.stays_garbled(now.after(event), beginnings)
  if beginnings.size > 0 and not in_order.after(event).is_garbled {
    event_overtakes(now, beginnings, event)
  }
}

proof fn event_overtakes(now: Playback, beginnings: [Event], event: Event) {
  require every beginning in beginnings { is_beginning(beginning) }
  require not is_beginning(event), not needs_beginnings(now, event)
  require not now.played(beginnings).after(event).is_garbled
  claim now.after(event).played(beginnings) == now.played(beginnings).after(event)
  decreases beginnings.size

  if beginnings.last() is some(last) {
    rest = beginnings[..beginnings.size - 1]
    visits_stay(now, rest, event)
    event_overtakes_one(now.played(rest), last, event)
    event_overtakes(now, rest, event)
  }
}

proof fn visits_stay(now: Playback, beginnings: [Event], event: Event) {
  require every beginning in beginnings { is_beginning(beginning) }
  require not needs_beginnings(now, event)
  claim not needs_beginnings(now.played(beginnings), event)
  decreases beginnings.size

  if beginnings.size > 0 { visits_stay(now, beginnings[..beginnings.size - 1], event) }
}

proof fn event_overtakes_one(now: Playback, beginning: Event, event: Event) {
  require is_beginning(beginning), not is_beginning(event), not needs_beginnings(now, event)
  require not now.after(beginning).after(event).is_garbled
  claim now.after(event).after(beginning) == now.after(beginning).after(event)

  unfold now.after(beginning)
  unfold now.after(event)
  unfold now.after(event).after(beginning)
  unfold now.after(beginning).after(event)
  prove processor_of(event) != processor_of(beginning)
  prove now.acted(event).begun(beginning) == now.begun(beginning).acted(event)
}
