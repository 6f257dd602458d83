part of farm

spec fn Farm.is_like(self, tables: Tables, model: Model) -> Bool {
  opaque

  world = model.world
  tables.is_moving()
    and tables.is_plain()
    and tables.ledger() == world.ledger
    and @rng == model.rng
    and @visits.size == world.visits.size == model.headways.size == tables.processor_count()
    and (every p in 0..@visits.size {
      has_visit(tables, p, @visits[p], world.visits[p], model.headways[p])
    })
    and @shelves.size == 2
    and has_latest(tables, @shelves[0], :humidity, world.humidity)
    and has_latest(tables, @shelves[1], :airflow, world.airflow)
    and @shelves[0].id != @shelves[1].id
    and (@report.reads, @report.outdated_reads) == (world.reads, world.outdated_reads)
    and @report.updates == world.humidity.edition + world.airflow.edition
    // The report counts each measurement as it's made, and the world as its visit ends.
    and @report.measurements
      == world.tally.count + model.headways.sum(headway => headway.tally.count)
    and @report.total_power
      == world.tally.power + model.headways.sum(headway => headway.tally.power)
}

spec fn has_visit(
  tables: Tables,
  processor: Int,
  actual: Visit?,
  expected: Version?,
  headway: Headway,
) -> Bool {
  visit = actual
    else return expected is none
      and headway == Headway {}
      and tables.open_read_count(processor) == 0
  expected is some(version)
    and tables.open_read_count(processor) == 1
    and visit.reading.processor == processor
    and not visit.reading.is_late
    and (visit.label.sensor, visit.label.edition) == (version.sensor, version.edition)
    and visit.measurements_left == headway.measurements_left
    and tables.is_read_of(visit.reading, Edition {
      label: visit.label,
      rules: rules.recipe(version.sensor, version.stage),
    })
}

spec fn has_latest(tables: Tables, shelf: Shelf, sensor: Sensor, version: Version) -> Bool {
  label = Label { sensor, edition: shelf.latest_edition }
  (version.sensor, version.edition) == (sensor, shelf.latest_edition)
    and tables.has_latest(shelf.id, Edition { label, rules: rules.recipe(sensor, version.stage) })
}

spec fn has_first_tables(tables: Tables, shelves: [Shelf]) -> Bool {
  shelves.size <= Sensor.all.size and every i in 0..shelves.size {
    sensor = Sensor.all[i]
    has_latest(tables, shelves[i], sensor, Version { sensor, edition: 0, stage: :colonizing })
      and every j in 0..i { shelves[j].id != shelves[i].id }
  }
}

proof fn start_is_the_models(tables: Tables, shelves: [Shelf], options: Options) {
  spec first = model_after(options, 0)

  require tables.processor_count() == options.processors
    and tables.is_moving()
    and tables.is_plain()
    and tables.backlog() == 0
  require shelves.size == 2 and has_first_tables(tables, shelves)
  require every p in 0..options.processors {
    tables.ledger().is_enrolled[p] and tables.open_read_count(p) == 0
  }

  claim tables.ledger().is_enrolled == first.world.ledger.is_enrolled
    and tables.ledger().is_holdout == first.world.ledger.is_holdout
  claim has_latest(tables, shelves[0], :humidity, first.world.humidity)
  claim has_latest(tables, shelves[1], :airflow, first.world.airflow)
  claim first.headways.sum(headway => headway.tally.count) == 0
  claim first.headways.sum(headway => headway.tally.power) == 0
  claim every p in 0..options.processors {
    has_visit(tables, p, none, first.world.visits[p], first.headways[p])
  }
}

proof fn tick_ends_the_step(farm: Farm, tables: Tables, options: Options, step: Int) {
  spec processor = options.pick(step)
  spec model = model_after(options, step)
    .handled(processor)
    .grown(options.steps_per_update)
    .reclaimed(callbacks_per_step)

  require step >= 0, farm.is_like(tables, model), tables.processor_count() == options.processors

  claim tables.is_moving()
  claim every ticked: Tables {
    if ticked.has_same_tables(tables)
        and ticked.is_moving()
        and ticked.has_reported(tables, processor) {
      farm.is_like(ticked, model_after(options, step + 1))
    }
  }

  prove model_after(options, step + 1) == model.ticked(processor)
}

proof fn nothing_is_under_way(farm: Farm, tables: Tables, model: Model) {
  require farm.is_like(tables, model), every visit in farm.visits { visit is none }
  claim model.headways.sum(headway => headway.tally.count) == 0
  claim model.headways.sum(headway => headway.tally.power) == 0
}
