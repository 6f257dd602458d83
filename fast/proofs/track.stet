// The events that a planner has to make, worked out one step at a time from the plain generator.
// Nothing here is compiled.
import random { Rng }
import ../../farm { Options, longest_read, nap_odds }
import ../../proofs/stream { answer, answered }
import ../../rules { Sensor, Stage }
import ../cues { band_of }
import ../planner {
  Event, ending, free, idle, processor_bits, state_bits, unticked, updating, visiting, waking,
}

pub spec data Track { rng: Rng, handlers: List<Event>, events: List<Event> }

pub spec fn track_after(options: Options, step_count: Int) -> Track {
  opaque

  require options.processors <= planner.most_processors
  claim result.handlers.size == options.processors

  if step_count <= 0 {
    handlers = range_list(0, options.processors).map(processor => u64(processor << 40))
    return Track { rng: random.new(options.seed), handlers, events: [] }
  }

  before = track_after(options, step_count - 1)
  processor = options.pick(step_count - 1)
  turn = whole_turn(before.handlers[processor], before.rng, options.steps_per_update)
  Track {
    rng: turn.rng,
    handlers: before.handlers.with_item_at(processor, turn.handler),
    events: before.events + turn.events,
  }
}

// What one step, or a part of one, leaves.
pub spec data Turn { rng: Rng, handler: Event, events: List<Event> }

pub spec fn whole_turn(handler: Event, rng: Rng, steps_per_update: Int) -> Turn {
  opaque

  require 1 <= steps_per_update <= 1 << 56

  own = handler_turn(handler, rng)
  chosen = answered(own.rng, steps_per_update)
  if answer(own.rng, steps_per_update) != 0 { return Turn { ..own, rng: chosen } }
  sensor = answer(chosen, Sensor.all.size)
  stage = answer(answered(chosen, Sensor.all.size), Stage.all.size)
  update = (handler & processor_bits) | u64(updating + sensor * 4 + stage)
  Turn {
    rng: answered(answered(chosen, Sensor.all.size), Stage.all.size),
    handler: own.handler,
    events: if own.events.size == 0 { [update] } else { [own.events[0] | unticked, update] },
  }
}

pub spec fn handler_turn(handler: Event, rng: Rng) -> Turn {
  opaque

  claim result.events.size <= 1

  (state, processor) = (handler & state_bits, handler & processor_bits)
  (is_napping, asked) = (answer(rng, nap_odds) == 0, answered(rng, nap_odds))
  if state >= visiting {
    sensor = if state < visiting + 8 { Sensor.humidity } else { Sensor.airflow }
    band = band_of(sensor, answer(rng, sensor.full_scale + 1))
    Turn { rng: answered(rng, sensor.full_scale + 1), handler: measured(handler, band), events: [] }
  } else if state >= ending {
    ended = handler & ~u64(state_bits)
    Turn { rng, handler: ended, events: [ended] }
  } else if state == idle and is_napping {
    Turn { rng: asked, handler: processor | free, events: [processor | waking] }
  } else if state == idle {
    Turn { rng: asked, handler, events: [] }
  } else if is_napping {
    Turn { rng: asked, handler: processor | idle, events: [processor | idle] }
  } else {
    sensor = answer(asked, Sensor.all.size)
    length = answer(answered(asked, Sensor.all.size), longest_read)
    begun = processor | u64(visiting + sensor * 8 + length)
    Turn {
      rng: answered(answered(asked, Sensor.all.size), longest_read),
      handler: begun,
      events: [begun],
    }
  }
}

// A visiting handler notes a measurement's band, and has one less to go.
pub spec fn measured(handler: Event, band: Int) -> Event {
  require (handler & state_bits) >= visiting, 0 <= band < 8

  (state, left) = (handler & state_bits, handler & 7)
  (handler & ~u64(state_bits))
    | (u64(8 + band) <<% (8 + 4 * left))
    | if left == 0 { u64(ending) } else { u64(state - 1) }
}

// After the last step, each of the first `count` handlers ends its read and goes idle.
pub spec fn closing(handlers: [Event], count: Int) -> [Event] {
  require count <= handlers.size

  if count <= 0 { return [] }
  closing(handlers, count - 1) + last_events(handlers[count - 1])
}

pub spec fn last_events(handler: Event) -> [Event] {
  (state, rest) = (handler & state_bits, handler & ~u64(state_bits))
  if state >= ending {
    [rest | free | unticked, rest | idle | unticked]
  } else {
    [rest | idle | unticked]
  }
}
