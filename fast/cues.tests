fn skip(start: random.Rng, count: Size) -> random.Rng {
  var rng = copy start
  for _ in 0..count { _ = rng.next() }
  rng
}

// What the plain generator gives below a bound, after it skips some draws.
fn ask(start: random.Rng, skipped: Size, bound: Int) -> Int {
  var rng = skip(start, skipped)
  rng.below(bound)
}

const all_starts: List<List<Int>> = Sensor.all.map(sensor => band_starts(sensor))

fn plain_cue(rng: random.Rng, steps_per_update: Int) -> Int {
  var cue = ask(rng, 1, 2) * 8 + ask(rng, 2, 8) + (ask(rng, 0, 3) << stage_shift)
  if ask(rng, 0, 16) == 0 { cue += naps }
  if ask(rng, 0, steps_per_update) == 0 { cue += updates_after_1 }
  if ask(rng, 1, steps_per_update) == 0 { cue += updates_after_2 }
  if ask(rng, 3, steps_per_update) == 0 { cue += updates_after_4 }
  for i, sensor in Sensor.all {
    measurement = ask(rng, 0, sensor.full_scale + 1)
    cue += (all_starts[i].count(start => start <= measurement) - 1) << band_shifts[i]
  }

  cue
}

test "each cue says what the plain generator would, across blocks and runs" {
  steps_per_update = each(1, 10, 1000)
  var maker = CueMaker.new(7, u32(steps_per_update)), rng = random.new(7), at = first_cue
  for block_count in [2, 1] {
    var cues = List<Cue>.filled(run_size(block_count), 0)
    expect maker.fill(edit cues)
    for cue in cues[at..cues.size - row_size] {
      expect cue == plain_cue(rng, steps_per_update)
      _ = rng.next()
    }

    expect cues[cues.size - 1] == plain_cue(skip(rng, row_size - 1), steps_per_update)
    at = 0
  }
}

test "the draws at both ends of each measurement get the power that the recipe gives it" {
  (sensor, stage) = (each(Sensor.all), each(Stage.all))
  (recipe, powers) = (rules.recipe(sensor, stage), band_powers(sensor, stage))
  bound = u32(sensor.full_scale + 1)
  var cues = [Cue(0); row_size]
  for measurement in 0..bound {
    last = if measurement + 1 < bound {
      least_draw_for(measurement + 1, bound) - 1
    } else {
      u32.max_value()
    }

    for draw in [least_draw_for(measurement, bound), last] {
      decode([draw; row_size + lookahead], 0, edit cues)
      expect powers[(cues[0] >> band_shifts[Int(sensor)]) & 7] == recipe.power_for(measurement)
    }
  }
}
