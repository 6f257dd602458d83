test "a farm of any size and pace reclaims each old table, and none too soon" (seed: Int) {
  processors = each(1, 2, 65, 300)
  steps_per_update = each(1, 50)
  report = simulate_farm(Options { seed, processors, steps: 5000, steps_per_update })
  expect report.callbacks == report.updates and report.updates > 0
}

test "handlers do keep reading tables that have been replaced, and periods are shared" {
  report = simulate_farm(Options { processors: 200, steps: 200_000, steps_per_update: 100 })
  expect report.outdated_reads > report.reads / 2
  expect report.grace_periods > 10 and report.updates > 10 * report.grace_periods
  expect report.slots < report.updates / 10
}

test "a seed repeats its run" {
  options = Options { seed: 5, processors: 70, steps: 10_000, steps_per_update: 20 }
  expect simulate_farm(options) == simulate_farm(options)
  expect simulate_farm(options) != simulate_farm(Options { ..options, seed: 6 })
}

expect simulate_farm(Options { steps: 0 }) == Report { slots: 2 }
