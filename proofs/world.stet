// What a farm's steps have done, as far as its report depends on it. The plain farm and the fast
// one both claim what they do to a World. Nothing here is compiled.
import ../farm { Report }
import ../rules { Sensor, Stage }
import ./ledger { Ledger }

// One of the tables that a sensor has had.
pub spec data Version { sensor: Sensor, edition: Int, stage: Stage }

// Some measurements, and the sum of the power that was chosen for them.
pub spec data Tally { count: Int = 0, power: Int = 0 }

pub spec data World {
  ledger: Ledger,
  visits: List<Version?>,  // what each processor is reading
  humidity: Version,
  airflow: Version,
  reads: Int = 0,
  outdated_reads: Int = 0,
  tally: Tally = Tally {},  // of the visits that have ended
}

// Both tables are published, and every processor is awake.
pub spec fn first_world(processor_count: Int) -> World {
  require processor_count >= 1

  processors = range_list(0, processor_count)
  World {
    ledger: Ledger {
      is_enrolled: processors.map(_ => true),
      is_holdout: processors.map(_ => false),
      ready: 0,
      waiting: 0,
      next: 0,
      periods: 0,
      used_count: 2,
      slot_count: 2,
    },
    visits: processors.map(_ => no_visit()),
    humidity: Version { sensor: :humidity, edition: 0, stage: :colonizing },
    airflow: Version { sensor: :airflow, edition: 0, stage: :colonizing },
  }
}

spec fn no_visit() -> Version? { none }

pub spec fn World.latest(self, sensor: Sensor) -> Version {
  match sensor {
    :humidity => @humidity
    :airflow => @airflow
  }
}

pub spec fn World.has_processor(self, processor: Int) -> Bool { 0 <= processor < @visits.size }

pub spec fn World.visit(self, processor: Int) -> Version? {
  if @has_processor(processor) { @visits[processor] } else { none }
}

pub spec fn World.begun(self, processor: Int, sensor: Sensor) -> World {
  if not @has_processor(processor) { return self }
  World { ..self, visits: @visits.with_item_at(processor, some(@latest(sensor))) }
}

pub spec fn World.ended(self, processor: Int, judged: Tally) -> World {
  held = @visit(processor) else return self
  World {
    ..self,
    ledger: @ledger.passed(processor),
    visits: @visits.with_item_at(processor, none),
    reads: @reads + 1,
    outdated_reads: @outdated_reads + Int(held.edition < @latest(held.sensor).edition),
    tally: Tally { count: @tally.count + judged.count, power: @tally.power + judged.power },
  }
}

pub spec fn World.updated(self, sensor: Sensor, stage: Stage) -> World {
  next = Version { sensor, edition: @latest(sensor).edition + 1, stage }
  match sensor {
    :humidity => World { ..self, ledger: @ledger.published(), humidity: next }
    :airflow => World { ..self, ledger: @ledger.published(), airflow: next }
  }
}

pub spec fn World.woken(self, processor: Int) -> World {
  World { ..self, ledger: @ledger.enrolled(processor) }
}

pub spec fn World.idled(self, processor: Int) -> World {
  World { ..self, ledger: @ledger.withdrawn(processor) }
}

pub spec fn World.reclaimed(self, count: Int) -> World {
  World { ..self, ledger: @ledger.reclaimed(count) }
}

pub spec fn World.ticked(self, processor: Int) -> World {
  if @visit(processor) is none { World { ..self, ledger: @ledger.passed(processor) } } else { self }
}

// The report at the end of a run, when every callback has run.
pub spec fn World.is_reported_by(self, report: Report) -> Bool {
  report.reads == @reads
    and report.outdated_reads == @outdated_reads
    and report.measurements == @tally.count
    and report.total_power == @tally.power
    and report.updates == @humidity.edition + @airflow.edition
    and report.callbacks == report.updates
    and report.grace_periods == @ledger.periods
    and report.slots == @ledger.slot_count
}
