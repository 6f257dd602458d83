test "a farm of any size and pace reclaims each old table, and none too soon" (seed: Int) {
  processors = each(1, 2, 65, 300)
  steps_per_update = each(1, 50)
  report = simulate_farm(Options { seed, processors, steps: 5000, steps_per_update })
  expect report.callbacks == report.updates and report.updates > 0
}

test "handlers do keep reading tables that have been replaced, and periods are shared" {
  report = simulate_farm(Options { processors: 200, steps: 200_000, steps_per_update: 100 })
  expect report.outdated_reads > report.reads / 2
  expect report.grace_periods > 10 and report.updates > 10 * report.grace_periods
  expect report.slots < report.updates / 10
}

test "a seed repeats its run" {
  options = Options { seed: 5, processors: 70, steps: 10_000, steps_per_update: 20 }
  expect simulate_farm(options) == simulate_farm(options)
  expect simulate_farm(options) != simulate_farm(Options { ..options, seed: 6 })
}

expect simulate_farm(Options { steps: 0 }) == Report { slots: 2 }

// The first version of the package gave this report.
test "a seed gives the run that it always has" {
  options = Options { seed: 7, processors: 200, steps: 60_000, steps_per_update: 100 }
  expected = Report {
    reads: 7820,
    outdated_reads: 7349,
    measurements: 34_822,
    total_power: 2_499_310,
    updates: 618,
    callbacks: 618,
    grace_periods: 21,
    slots: 87,
  }

  expect plain_farm(options) == expected and pipeline.simulate(options) == expected
}

test "the fast farm gives the plain one's report, at every size and pace" {
  set_time_limit(120s)
  processors = each(20, 65, 512, 5000)
  steps_per_update = each(1, 10, 1000, 1_000_000)
  options = Options { seed: processors, processors, steps: 20_000, steps_per_update }
  expect pipeline.simulate(options, blocks_per_round: 1) == plain_farm(options)
}

test "the fast farm gives the plain one's report over several rounds of its stages" {
  set_time_limit(120s)
  options = Options { steps: 100_000, steps_per_update: each(3, 300) }
  expect pipeline.simulate(options, blocks_per_round: each(3, 8)) == plain_farm(options)
}

test "the fast farm gives the plain one's report from any seed, wherever the run stops" (
  seed: Int,
  extra: u8,
  steps: u16,
  pace: u8,
) {
  options = Options {
    seed,
    processors: 20 + Int(extra),
    steps: steps,
    steps_per_update: 1 + Int(pace),
  }

  expect pipeline.simulate(options, blocks_per_round: 1) == plain_farm(options)
}

// Here an update often begins a grace period, in a step whose own processor then reports at once.
test "the fast farm gives the plain one's report where grace periods come and go" {
  options = Options { seed: each(0..8), processors: 8, steps: 40_000, steps_per_update: 60 }
  expect pipeline.simulate(options, blocks_per_round: 1) == plain_farm(options)
}

// A short run can end before the fast farm has to give up, so these try its answers too.
test "the fast farm gives the plain one's report or none, on a few processors" (
  seed: Int,
  steps: u8,
  pace: u8,
) {
  options = Options {
    seed,
    processors: each(1, 2, 3, 5),
    steps: 4 * Int(steps),
    steps_per_update: 1 + pace % 8,
  }

  if pipeline.simulate(options, blocks_per_round: 1) is some(report) {
    expect report == plain_farm(options)
  }
}

test "the plain farm takes over a run that the fast one gives up" {
  (processors, steps_per_update) = each((1, 3), (100, 1_000_000_007), (100, 1 << 56))
  options = Options { processors, steps: fewest_fast_steps, steps_per_update }
  expect pipeline.simulate(options) is none and simulate_farm(options) == plain_farm(options)
}
