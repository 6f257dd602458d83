// What a player has to do with its events, taken strictly in order. Nothing here is compiled.
import ../../proofs/world { Tally, Version, World }
import ../../rules { Sensor, Stage }
import ../planner { Event, processor_of }
import ../player

pub spec data Playback {
  world: World,
  periods_seen: Int = 0,
  is_lost: Bool = false,
  // Whether an event has made no sense, as the end of a read that never began doesn't.
  is_garbled: Bool = false,
}

pub spec fn Playback.played(self, events: [Event]) -> Playback {
  last = events.last() else return self
  @played(events[..events.size - 1]).after(last)
}

pub spec fn Playback.after(self, event: Event) -> Playback {
  opaque

  claim if @is_garbled { result.is_garbled }

  if is_beginning(event) { return @begun(event) }
  done = @acted(event)
  if done.world.ledger.periods != done.periods_seen and (event & planner.unticked) == 0 {
    done.step_ended(processor_of(event))
  } else {
    done
  }
}

pub spec fn is_beginning(event: Event) -> Bool { (event & planner.visiting) != 0 }
pub spec fn is_ending(event: Event) -> Bool { (event & 15) == planner.free }
pub spec fn is_update(event: Event) -> Bool { (event & planner.updating) != 0 }

pub spec fn Playback.begun(self, event: Event) -> Playback {
  processor = processor_of(event)
  Playback {
    ..self,
    world: @world.begun(processor, sensor_of((event >> 3) & 1)),
    is_garbled: @is_garbled
      or not @world.has_processor(processor)
      or @world.visit(processor) is not none,
  }
}

pub spec fn Playback.acted(self, event: Event) -> Playback {
  processor = processor_of(event)
  if is_ending(event) { return @ended(event) }
  if is_update(event) {
    updated = @updated(event)
    return if updated.world.ledger.backlog() == 1 { updated.step_ended(processor) } else { updated }
  }

  Playback {
    ..self,
    world: if (event & 15) == planner.waking {
      @world.woken(processor)
    } else {
      @world.idled(processor)
    },
    is_garbled: @is_garbled or @world.visit(processor) is not none,
  }
}

pub spec fn Playback.ended(self, event: Event) -> Playback {
  held = @world.visit(processor_of(event)) else return Playback { ..self, is_garbled: true }
  Playback {
    ..self,
    world: @world.ended(processor_of(event), player.tally_of(held, planner.measurements_of(event))),
  }
}

pub spec fn Playback.updated(self, event: Event) -> Playback {
  stage = Stage.all.get(event & 3) else return Playback { ..self, is_garbled: true }
  Playback { ..self, world: @world.updated(sensor_of((event >> 2) & 1), stage) }
}

pub spec fn Playback.reclaimed(self) -> Playback {
  Playback {
    ..self,
    world: @world.reclaimed(@world.ledger.ready),
    periods_seen: @world.ledger.periods,
  }
}

pub spec fn Playback.step_ended(self, processor: Int) -> Playback {
  world = @reclaimed().world.ticked(processor)
  Playback {
    ..@reclaimed(),
    world,
    is_lost: @is_lost or world.ledger.periods != @world.ledger.periods,
  }
}

pub spec fn sensor_of(bit: Int) -> Sensor {
  if bit == 0 { :humidity } else { :airflow }
}

pub proof fn plays_add_up(start: Playback, first: [Event], second: [Event]) {
  claim start.played(first).played(second) == start.played(first + second)
  decreases second.size

  if second.size > 0 { plays_add_up(start, first, second[..second.size - 1]) }
}

pub proof fn stays_garbled(start: Playback, events: [Event]) {
  claim if start.is_garbled { start.played(events).is_garbled }
}
