// Why playing the track's events leaves the world that the plain farm's model does, although the
// player leaves out most ticks and runs callbacks sooner. Nothing here is compiled.
import ../../farm { Options, callbacks_per_step }
import ../../proofs/farm_model { Headway, Model, last_world, model_after }
import ../../proofs/ledger { Ledger }
import ../../proofs/stream
import ../../proofs/world { Version, World, first_world }
import ../../rules { Sensor, Stage }
import ../cues
import ../planner {
  Event, ending, free, idle, measurements_of, processor_bits, processor_of, state_bits, unticked,
  visiting,
}
import ../player { tally_of }
import ./playback { Playback, is_beginning, is_update }
import ./track { Turn, closing, handler_turn, track_after, whole_turn }

pub spec fn first_playback(options: Options) -> Playback {
  Playback { world: first_world(options.processors) }
}

// The events of a whole run make sense, and unless the player is lost, they lead to the plain
// farm's report.
pub proof fn runs_agree(options: Options) {
  require options.processors <= planner.most_processors

  spec track = track_after(options, options.steps)
  spec last =
    first_playback(options).played(track.events).played(closing(track.handlers, options.processors))
  claim not last.is_garbled
  claim last.is_lost
    or last.world
      == last_world(options).reclaimed(model_after(options, options.steps).world.ledger.ready)

  steps_agree(options, options.steps)
  model = model_after(options, options.steps)
  closings_agree(
    model,
    track.handlers,
    first_playback(options).played(track.events),
    model.world.ledger.ready,
    options.processors,
  )
}

// A handler's word says what the model knows about its processor.
spec fn is_encoded(
  handler: Event,
  processor: Int,
  visit: Version?,
  is_awake: Bool,
  headway: Headway,
) -> Bool {
  (state, left) = (handler & state_bits, headway.measurements_left)
  processor_of(handler) == processor and (handler & 0xe0) == 0 and match visit {
    none => state == (if is_awake { free } else { idle }) and headway == Headway {}
    some(held) => is_awake
      and 0 <= left <= 8
      and state == (if left == 0 { ending } else { visiting + 8 * Int(held.sensor) + left - 1 })
      and player.has_room(measurements_of(handler), left)
      and tally_of(held, measurements_of(handler)) == headway.tally
  }
}

spec fn are_encoded(handlers: [Event], model: Model) -> Bool {
  world = model.world
  handlers.size == model.headways.size == world.visits.size == world.ledger.is_enrolled.size
    and world.humidity.sensor == :humidity
    and world.airflow.sensor == :airflow
    and every p in 0..handlers.size {
      is_encoded(handlers[p], p, world.visits[p], world.ledger.is_enrolled[p], model.headways[p])
    }
}

// The player has run `lead` more callbacks than the plain farm, and is otherwise in the same state.
// Once it's lost, nothing is known of its ledger.
spec fn is_ahead(playback: Playback, world: World, lead: Int) -> Bool {
  not playback.is_garbled
    and world.ledger.is_moving()
    and playback.world == World { ..world, ledger: playback.world.ledger }
    and (playback.is_lost or playback.world.ledger == world.ledger.reclaimed(lead))
}

// Between steps, the player has run every callback that's ready. If the plain farm hasn't, it has
// just freed a slot, so its pool won't grow any sooner.
spec fn is_level(playback: Playback, world: World) -> Bool {
  ledger = world.ledger
  is_ahead(playback, world, ledger.ready)
    and (playback.is_lost
      or (playback.periods_seen == ledger.periods
        and (ledger.ready == 0 or ledger.used_count < ledger.slot_count)))
}

// Since the step began, no period has ended, and the tick that ends the step would change nothing.
spec fn is_quiet(world: World, start: Ledger, processor: Int) -> Bool {
  world.ledger.ready == start.ready
    and (world.visit(processor) is not none or world.ledger.is_holdout.get(processor) == false)
}

proof fn steps_agree(options: Options, count: Int) {
  require options.processors <= planner.most_processors, count >= 0

  spec (model, track) = (model_after(options, count), track_after(options, count))
  claim track.rng == model.rng and are_encoded(track.handlers, model)
  claim is_level(first_playback(options).played(track.events), model.world)

  decreases count

  if count > 0 {
    steps_agree(options, count - 1)
    (before, processor) = (track_after(options, count - 1), options.pick(count - 1))
    turn = whole_turn(before.handlers[processor], before.rng, options.steps_per_update)
    playback.plays_add_up(first_playback(options), before.events, turn.events)
    step_agrees(
      model_after(options, count - 1),
      before.handlers,
      first_playback(options).played(before.events),
      processor,
      options.steps_per_update,
    )
  }
}

proof fn step_agrees(model: Model, handlers: [Event], start: Playback, processor: Int, pace: Int) {
  require are_encoded(handlers, model), is_level(start, model.world)
  require 0 <= processor < handlers.size, 1 <= pace <= 1 << 56

  spec (turn, next) =
    (whole_turn(handlers[processor], model.rng, pace), model.stepped(processor, pace))
  claim turn.rng == next.rng and are_encoded(handlers.with_item_at(processor, turn.handler), next)
  claim is_level(start.played(turn.events), next.world)

  (own, handled) = (handler_turn(handlers[processor], model.rng), model.handled(processor))
  handler_agrees(model, handlers, processor)
  deed_agrees(model.world, start, own.events, handled.world, processor)
  grown = handled.grown(pace)
  enrolled_stay(grown.world, processor)
  if stream.answer(own.rng, pace) != 0 {
    plain_step_agrees(model.world, start, own.events, handled.world, processor)
  } else {
    update = turn.events[turn.events.size - 1]
    (sensor, chosen) = (
      stream.answer(stream.answered(own.rng, pace), 2),
      stream.answered(stream.answered(own.rng, pace), 2),
    )
    stage = stream.answer(chosen, 3)
    update_is_read_back(handlers[processor], sensor, stage)
    update_agrees(
      model.world,
      done(start, own.events),
      handled.world,
      update,
      processor,
      Sensor.all[sensor],
      Stage.all[stage],
    )
    if own.events.size > 0 { plays_two(start, own.events[0], update) }
  }
}

// The world after the end of a step, when some callbacks have run and its processor is ticked.
spec fn ticked(world: World, processor: Int) -> World {
  world.reclaimed(min(world.ledger.ready, callbacks_per_step)).ticked(processor)
}

proof fn enrolled_stay(world: World, processor: Int) {
  claim ticked(world, processor).ledger.is_enrolled == world.ledger.is_enrolled
  claim ticked(world, processor) == World { ..world, ledger: ticked(world, processor).ledger }
}

// What a handler's event does, if it has one, short of ending the step.
spec fn done(start: Playback, events: [Event]) -> Playback {
  event = events.first() else return start
  if is_beginning(event) { start.begun(event) } else { start.acted(event) }
}

// The events say how a handler has changed the world.
spec fn is_deed(before: World, events: [Event], after: World, processor: Int) -> Bool {
  event = events.first()
    else return after == before
      and (before.visit(processor) is not none or before.ledger.is_enrolled.get(processor) == false)
  events.size == 1
    and processor_of(event) == processor
    and (event & unticked) == 0
    and if is_beginning(event) {
      before.visit(processor) is none
        and after == before.begun(processor, playback.sensor_of((event >> 3) & 1))
    } else if playback.is_ending(event) {
      before.visit(processor) is some(held)
        and after == before.ended(processor, tally_of(held, measurements_of(event)))
    } else if (event & 15) == planner.waking {
      not is_update(event)
        and before.visit(processor) is none
        and before.ledger.is_enrolled.get(processor) == false
        and after == before.woken(processor)
    } else {
      not is_update(event) and before.visit(processor) is none and after == before.idled(processor)
    }
}

proof fn handler_agrees(model: Model, handlers: [Event], processor: Int) {
  require are_encoded(handlers, model), 0 <= processor < handlers.size

  spec (own, next) = (handler_turn(handlers[processor], model.rng), model.handled(processor))
  claim own.rng == next.rng and is_deed(model.world, own.events, next.world, processor)
  claim are_encoded(handlers.with_item_at(processor, own.handler), next)

  handler = handlers[processor]
  if model.world.visit(processor) is some(held) {
    if model.headways[processor].measurements_left != 0 {
      measuring_agrees(model, handler, processor, held)
    }
  } else {
    resting_agrees(model, handler, processor)
  }
}

spec fn has_handler(model: Model, handler: Event, processor: Int) -> Bool {
  world = model.world
  world.has_processor(processor)
    and model.headways.size == world.visits.size == world.ledger.is_enrolled.size
    and world.humidity.sensor == :humidity
    and world.airflow.sensor == :airflow
    and is_encoded(
      handler,
      processor,
      world.visits[processor],
      world.ledger.is_enrolled[processor],
      model.headways[processor],
    )
}

// A handler's turn is the model's, and leaves the other handlers alone.
spec fn is_turn_of(model: Model, handler: Event, processor: Int) -> Bool {
  (own, next) = (handler_turn(handler, model.rng), model.handled(processor))
  own.rng == next.rng
    and is_deed(model.world, own.events, next.world, processor)
    and has_handler(next, own.handler, processor)
    and next.headways.size == model.headways.size
    and every p in 0..next.headways.size {
      p == processor
        or (next.headways[p] == model.headways[p]
          and next.world.visits[p] == model.world.visits[p]
          and next.world.ledger.is_enrolled[p] == model.world.ledger.is_enrolled[p])
    }
}

proof fn measuring_agrees(model: Model, handler: Event, processor: Int, held: Version) {
  require has_handler(model, handler, processor), model.world.visit(processor) == held
  require model.headways[processor].measurements_left != 0
  claim is_turn_of(model, handler, processor)

  measurement = stream.answer(model.rng, held.sensor.full_scale + 1)
  band = cues.band_of(held.sensor, measurement)
  place = model.headways[processor].measurements_left - 1
  prove (handler & 7) == place
  band_is_read_back(handler, band)
  player.measurement_is_tallied(held, measurements_of(handler), place, measurement)
}

proof fn resting_agrees(model: Model, handler: Event, processor: Int) {
  require has_handler(model, handler, processor), model.world.visit(processor) is none
  claim is_turn_of(model, handler, processor)

  unfold handler_turn(handler, model.rng)
  unfold model.handled(processor)
  own = handler_turn(handler, model.rng)
  asked = stream.answered(model.rng, farm.nap_odds)
  (sensor, length) =
    (stream.answer(asked, 2), stream.answer(stream.answered(asked, 2), farm.longest_read))
  code_is_read_back(handler, handler & processor_bits, free)
  code_is_read_back(handler, handler & processor_bits, idle)
  code_is_read_back(handler, handler & processor_bits, planner.waking)
  code_is_read_back(handler, handler & processor_bits, visiting + sensor * 8 + length)
  player.nothing_is_tallied(model.world.latest(Sensor.all[sensor]), length + 1)
  is_napping = stream.answer(model.rng, farm.nap_odds) == 0
  prove is_turn_of(model, handler, processor) by {
    cases model.world.ledger.is_enrolled[processor], is_napping
  }
}

// An event is a code, added to a handler's word without its state, or to just its processor.
proof fn code_is_read_back(handler: Event, rest: Event, code: Int) {
  require (handler & 0xe0) == 0,
    rest == handler & ~u64(state_bits) or rest == handler & processor_bits
  require 0 <= code < 64

  spec event = rest | u64(code)
  claim processor_of(event) == processor_of(handler)
  claim measurements_of(event)
    == if rest == handler & processor_bits { 0 } else { measurements_of(handler) }
  claim (event & 0xe0) == code / 32 * 32 and (event & unticked) == code / 32 * 32
  claim (event & state_bits) == code % 32 and (event & 15) == code % 16 and (event & 3) == code % 4
  claim is_beginning(event) == (code % 32 >= 16) and is_update(event) == (code % 16 >= 8)
  claim ((event >> 3) & 1) == code / 8 % 2 and ((event >> 2) & 1) == code / 4 % 2
  claim rest | 0 == rest
}

proof fn band_is_read_back(handler: Event, band: Int) {
  require (handler & state_bits) >= visiting, (handler & 0xe0) == 0, 0 <= band < 8

  spec (next, place) = (track.measured(handler, band), handler & 7)
  claim processor_of(next) == processor_of(handler) and (next & 0xe0) == 0
  claim (next & state_bits) == if place == 0 { ending } else { (handler & state_bits) - 1 }

  claim measurements_of(next) == player.with_band(measurements_of(handler), place, band)
}

spec fn is_update_of(event: Event, processor: Int, sensor: Sensor, stage: Stage) -> Bool {
  processor_of(event) == processor
    and is_update(event)
    and not is_beginning(event)
    and not playback.is_ending(event)
    and (event & unticked) == 0
    and playback.sensor_of((event >> 2) & 1) == sensor
    and Stage.all.get(event & 3) == stage
}

proof fn update_is_read_back(handler: Event, sensor: Int, stage: Int) {
  require (handler & 0xe0) == 0, 0 <= sensor < 2, 0 <= stage < 3
  claim is_update_of(
    (handler & processor_bits) | u64(planner.updating + sensor * 4 + stage),
    processor_of(handler),
    Sensor.all[sensor],
    Stage.all[stage],
  )
}

// Partway through a step, the player hasn't run any more callbacks, and will do so if a period has
// ended. If none has, it needn't tick.
spec fn is_midway(playback: Playback, world: World, start: Ledger, processor: Int) -> Bool {
  is_ahead(playback, world, start.ready)
    and world.has_processor(processor)
    and world.visits.size == world.ledger.is_enrolled.size
    and world.ledger.periods >= start.periods
    and world.ledger.ready >= start.ready >= 0
    and (playback.is_lost or playback.periods_seen == start.periods)
}

proof fn deed_agrees(
  before: World,
  start: Playback,
  events: [Event],
  after: World,
  processor: Int,
) {
  require is_level(start, before), is_deed(before, events, after, processor)
  require before.has_processor(processor), before.visits.size == before.ledger.is_enrolled.size

  spec now = done(start, events)
  claim is_midway(now, after, before.ledger, processor)
  claim after.ledger.periods != before.ledger.periods or is_quiet(after, before.ledger, processor)
  claim now.is_lost or before.ledger.ready == 0 or after.ledger.used_count < after.ledger.slot_count
  claim if events.size == 0 or is_beginning(events[0]) { after.ledger == before.ledger }

  ledger.reports_keep_moving(before.ledger, processor)
  ledger.reports_ignore_callbacks(before.ledger, processor, before.ledger.ready)
}

proof fn plain_step_agrees(
  before: World,
  start: Playback,
  events: [Event],
  after: World,
  processor: Int,
) {
  require is_level(start, before), is_deed(before, events, after, processor)
  require before.has_processor(processor), before.visits.size == before.ledger.is_enrolled.size
  claim is_level(start.played(events), ticked(after, processor))

  deed_agrees(before, start, events, after, processor)
  step_ends(done(start, events), after, before.ledger, processor)
}

proof fn update_agrees(
  before: World,
  now: Playback,
  world: World,
  event: Event,
  processor: Int,
  sensor: Sensor,
  stage: Stage,
) {
  spec start = before.ledger

  require is_midway(now, world, start, processor), is_update_of(event, processor, sensor, stage)
  require world.ledger.periods != start.periods or is_quiet(world, start, processor)
  require now.is_lost or start.ready == 0 or world.ledger.used_count < world.ledger.slot_count

  claim is_level(now.after(event), ticked(world.updated(sensor, stage), processor))

  (updated, next) = (now.updated(event), world.updated(sensor, stage))
  ledger.publishing_keeps_moving(world.ledger)

  // This is why the pool is as large in both farms.
  if not now.is_lost {
    ledger.publishing_ignores_callbacks(world.ledger, start.ready)
  }

  step_ends(updated, next, start, processor)
}

// The player can end a step at any time, and can leave that out if the step was quiet.
proof fn step_ends(now: Playback, world: World, start: Ledger, processor: Int) {
  require is_midway(now, world, start, processor)
  claim is_level(now.step_ended(processor), ticked(world, processor))
  claim if now.is_lost
      or (world.ledger.periods == start.periods and is_quiet(world, start, processor)) {
    is_level(now, ticked(world, processor))
  }
}

proof fn plays_one(start: Playback, event: Event) {
  claim start.played([event]) == start.after(event)
}

proof fn plays_two(start: Playback, event: Event, update: Event) {
  claim start.played([event | unticked, update]) == done(start, [event]).after(update)

  unticked_is_done(start, event)
}

proof fn unticked_is_done(start: Playback, event: Event) {
  claim start.after(event | unticked) == done(start, [event])

  marked = event | unticked
  prove (marked & 15) == (event & 15) and (marked & 3) == (event & 3) and (marked & unticked) != 0
  prove is_beginning(marked) == is_beginning(event) and is_update(marked) == is_update(event)
}

proof fn closings_agree(model: Model, handlers: [Event], start: Playback, lead: Int, count: Int) {
  require are_encoded(handlers, model),
    is_ahead(start, model.world, lead),
    0 <= count <= handlers.size

  spec closed = model.closed(count)
  claim is_ahead(start.played(closing(handlers, count)), closed.world, lead)
  claim closed.headways.size == handlers.size
    and every p in count..handlers.size { has_handler(closed, handlers[p], p) }

  decreases count

  if count > 0 {
    closings_agree(model, handlers, start, lead, count - 1)
    (before, now) = (model.closed(count - 1), start.played(closing(handlers, count - 1)))
    playback.plays_add_up(
      start,
      closing(handlers, count - 1),
      track.last_events(handlers[count - 1]),
    )
    handler_closes(before, handlers[count - 1], now, lead, count - 1)
  }
}

proof fn handler_closes(model: Model, handler: Event, start: Playback, lead: Int, processor: Int) {
  require has_handler(model, handler, processor), is_ahead(start, model.world, lead)

  spec ended = model.ended(processor).world
  claim is_ahead(start.played(track.last_events(handler)), ended.idled(processor), lead)

  rest = handler & ~u64(state_bits)
  (end, nap) = (rest | free | unticked, rest | idle | unticked)
  prove end == rest | u64(unticked) and nap == rest | u64(unticked + idle)
  code_is_read_back(handler, rest, unticked)
  code_is_read_back(handler, rest, unticked + idle)
  ledger.reports_keep_moving(model.world.ledger, processor)
  ledger.reports_ignore_callbacks(model.world.ledger, processor, lead)
  ledger.reports_keep_moving(ended.ledger, processor)
  ledger.reports_ignore_callbacks(ended.ledger, processor, lead)
  now = if model.world.visit(processor) is none { start } else { start.after(end) }
  unfold start.after(end)
  prove is_ahead(now, ended, lead) and ended.visit(processor) is none
  unfold now.after(nap)
  prove is_ahead(now.after(nap), ended.idled(processor), lead)
  plays_one(start, end)
  prove start.played(track.last_events(handler)) == now.after(nap)
}
