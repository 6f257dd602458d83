// The plain farm, as a function from one step to the next. Both farms are proved to give this one's
// report, which is how they're known to agree. Nothing here is compiled.
import random { Rng }
import ../farm { Options, callbacks_per_step, longest_read, nap_odds }
import ../rules { Sensor, Stage }
import ./stream { answer, answered }
import ./world { Tally, Version, World, first_world }

// How far a handler has got with its visit. Between visits, it's all zeros.
pub spec data Headway { measurements_left: Int = 0, tally: Tally = Tally {} }

pub spec data Model { rng: Rng, world: World, headways: List<Headway> }

// The world that a whole run leaves.
pub spec fn last_world(options: Options) -> World {
  model_after(options, options.steps).closed(options.processors).world
}

pub spec fn model_after(options: Options, step_count: Int) -> Model {
  opaque

  if step_count <= 0 {
    headways = range_list(0, options.processors).map(_ => Headway {})
    return Model { rng: random.new(options.seed), world: first_world(options.processors), headways }
  }

  model_after(options, step_count - 1)
    .stepped(options.pick(step_count - 1), options.steps_per_update)
}

pub spec fn Model.stepped(self, processor: Int, steps_per_update: Int) -> Model {
  require 1 <= steps_per_update <= 1 << 56

  @handled(processor).grown(steps_per_update).reclaimed(callbacks_per_step).ticked(processor)
}

pub spec fn Model.handled(self, processor: Int) -> Model {
  opaque

  headway = @headways.get(processor) else return self
  if @world.visit(processor) is some(held) {
    return if headway.measurements_left == 0 {
      @ended(processor)
    } else {
      @measured(processor, held)
    }
  }

  asked = Model { ..self, rng: answered(@rng, nap_odds) }
  is_napping = answer(@rng, nap_odds) == 0
  if @world.ledger.is_enrolled.get(processor) != true {
    if is_napping { Model { ..asked, world: @world.woken(processor) } } else { asked }
  } else if is_napping {
    Model { ..asked, world: @world.idled(processor) }
  } else {
    asked.begun(processor)
  }
}

pub spec fn Model.begun(self, processor: Int) -> Model {
  if not 0 <= processor < @headways.size { return self }
  (sensor, chosen) = (Sensor.all[answer(@rng, Sensor.all.size)], answered(@rng, Sensor.all.size))
  headway = Headway { measurements_left: 1 + answer(chosen, longest_read) }
  Model {
    rng: answered(chosen, longest_read),
    world: @world.begun(processor, sensor),
    headways: @headways.with_item_at(processor, headway),
  }
}

pub spec fn Model.measured(self, processor: Int, held: Version) -> Model {
  Headway { measurements_left, tally } = @headways.get(processor) else return self
  power = power_for(held, answer(@rng, held.sensor.full_scale + 1))
  headway = Headway {
    measurements_left: measurements_left - 1,
    tally: Tally { count: tally.count + 1, power: tally.power + power },
  }

  Model {
    ..self,
    rng: answered(@rng, held.sensor.full_scale + 1),
    headways: @headways.with_item_at(processor, headway),
  }
}

pub spec fn power_for(held: Version, measurement: Int) -> Int {
  opaque

  require 0 <= measurement <= held.sensor.full_scale

  rules.recipe(held.sensor, held.stage).power_for(measurement)
}

pub spec fn Model.ended(self, processor: Int) -> Model {
  headway = @headways.get(processor) else return self
  if @world.visit(processor) is none { return self }
  Model {
    ..self,
    world: @world.ended(processor, headway.tally),
    headways: @headways.with_item_at(processor, Headway {}),
  }
}

// The grower's part of a step.
pub spec fn Model.grown(self, steps_per_update: Int) -> Model {
  require 1 <= steps_per_update <= 1 << 56

  asked = Model { ..self, rng: answered(@rng, steps_per_update) }
  if answer(@rng, steps_per_update) == 0 { asked.updated() } else { asked }
}

pub spec fn Model.updated(self) -> Model {
  (sensor, chosen) = (Sensor.all[answer(@rng, Sensor.all.size)], answered(@rng, Sensor.all.size))
  stage = Stage.all[answer(chosen, Stage.all.size)]
  Model { ..self, rng: answered(chosen, Stage.all.size), world: @world.updated(sensor, stage) }
}

pub spec fn Model.reclaimed(self, limit: Int) -> Model {
  Model { ..self, world: @world.reclaimed(min(@world.ledger.ready, limit)) }
}

pub spec fn Model.ticked(self, processor: Int) -> Model {
  Model { ..self, world: @world.ticked(processor) }
}

// Each of the first `count` handlers ends its read and goes idle.
pub spec fn Model.closed(self, count: Int) -> Model {
  if count <= 0 { return self }
  ended = @closed(count - 1).ended(count - 1)
  Model { ..ended, world: ended.world.idled(count - 1) }
}
