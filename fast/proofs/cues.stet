part of cues

spec fn is_draw(short: u32, place: Place, offset: Int, steps_per_update: u32) -> Bool {
  place.count + offset < 0
    or stands_for(short, output(place.rng(offset)), bounds_for(steps_per_update))
}

// How many of the first `count` bands end below a draw.
spec fn bands_below(ends: [u32; band_count - 1], count: Int, draw: u32) -> Int {
  claim 0 <= result <= max(count, 0)

  if 0 < count < band_count {
    bands_below(ends, count - 1, draw) + Int(draw > ends[count - 1])
  } else {
    0
  }
}

spec fn cue_at(draws: [u32], at: Int, last_update: u32) -> Int {
  require 0 <= at, at + lookahead < draws.size

  cue_of(draws[at], draws[at + 1], draws[at + 2], draws[at + 3], last_update)
}

spec fn cue_of(first: u32, second: u32, third: u32, fourth: u32, last_update: u32) -> Int {
  opaque

  (second >> 31) * 8
    + (third >> 29)
    + (bands_below(humidity_ends, band_count - 1, first) << band_shifts[0])
    + (bands_below(airflow_ends, band_count - 1, first) << band_shifts[1])
    + Int(first < (1 << 28)) * naps
    + Int(first <= last_update) * updates_after_1
    + Int(second <= last_update) * updates_after_2
    + Int(fourth <= last_update) * updates_after_4
    + ((Int(first > stage_ends[0]) + Int(first > stage_ends[1])) << stage_shift)
}

proof fn window_is_filled(window: [u32], place: Place, steps_per_update: u32) {
  require window.size == overlap + block_size, place.count + overlap >= 0
  require every i in 0..overlap { is_draw(window[i], place, i, steps_per_update) }
  require every i in 0..block_size {
    stands_for(
      window[overlap + i],
      output(skipped(place.rng(overlap), i)),
      bounds_for(steps_per_update),
    )
  }

  claim every i in 0..window.size { is_draw(window[i], place, i, steps_per_update) } by {
    if i >= overlap {
      stream.skips_add_up(place.origin, place.count + overlap, i - overlap)
    }
  }

  claim skipped(place.rng(overlap), block_size) == place.rng(overlap + block_size)

  stream.skips_add_up(place.origin, place.count + overlap, block_size)
}

proof fn window_makes_a_run(window: [u32], cues: [Cue], place: Place, steps_per_update: u32) {
  require window.size == cues.size + lookahead, steps_per_update >= 1
  require every i in 0..window.size { is_draw(window[i], place, i, steps_per_update) }
  require every i in 0..cues.size {
    cues[i] == cue_at(window, i, u32.max_value() / steps_per_update)
  }

  claim is_run(cues, place, steps_per_update)

  prove every i in 0..cues.size {
    if place.count + i >= 0 { is_cue(cues[i], place.rng(i), steps_per_update) }
  } by {
    prove place.rng(i + 1) == advanced(place.rng(i))
    prove place.rng(i + 2) == advanced(place.rng(i + 1))
    prove place.rng(i + 3) == advanced(place.rng(i + 2))
    draw_answers(window[i], place.rng(i), steps_per_update)
    draw_answers(window[i + 1], place.rng(i + 1), steps_per_update)
    draw_answers(window[i + 2], place.rng(i + 2), steps_per_update)
    draw_answers(window[i + 3], place.rng(i + 3), steps_per_update)
    fields_of_a_cue(
      cues[i],
      window[i],
      window[i + 1],
      window[i + 2],
      window[i + 3],
      u32.max_value() / steps_per_update,
    )
  }
}

// What `decode` reads from a short draw is what the generator would answer.
proof fn draw_answers(short: u32, rng: Rng, steps_per_update: u32) {
  require steps_per_update >= 1, stands_for(short, output(rng), bounds_for(steps_per_update))
  claim takes_one_draw(rng, steps_per_update)
  claim answer(rng, 2) == short >> 31 and answer(rng, 8) == short >> 29
  claim (answer(rng, 16) == 0) == (short < (1 << 28))
  claim (answer(rng, steps_per_update) == 0) == (short <= u32.max_value() / steps_per_update)
  claim answer(rng, 3) == Int(short > stage_ends[0]) + Int(short > stage_ends[1])
  claim band_of(:humidity, answer(rng, Sensor.humidity.full_scale + 1))
    == bands_below(humidity_ends, band_count - 1, short)
  claim band_of(:airflow, answer(rng, Sensor.airflow.full_scale + 1))
    == bands_below(airflow_ends, band_count - 1, short)

  bounds = bounds_for(steps_per_update)
  humidities = u32(Sensor.humidity.full_scale + 1)
  prove every k in 0..4 {
    stream.is_kept(output(rng), bounds[k])
      and scale(short, bounds[k]) == output(rng).mul_high(bounds[k])
  }

  divisor_answers(short, rng, 2, 8)
  divisor_answers(short, rng, 8, 2)
  divisor_answers(short, rng, 16, 1)
  divisor_answers(short, rng, 3, humidities)
  divisor_answers(short, rng, humidities, 3)
  divisor_answers(short, rng, bounds[2], 1)
  divisor_answers(short, rng, steps_per_update, 1)
  bands_agree(short)
}

proof fn bands_agree(short: u32) {
  claim band_of(:humidity, scale(short, u32(Sensor.humidity.full_scale + 1)))
    == bands_below(humidity_ends, band_count - 1, short)

  claim band_of(:airflow, scale(short, u32(Sensor.airflow.full_scale + 1)))
    == bands_below(airflow_ends, band_count - 1, short)
}

// A short draw that will do for a bound will do for any number that divides it.
proof fn divisor_answers(short: u32, rng: Rng, bound: u32, factor: u32) {
  require bound >= 1, factor >= 1, bound * factor <= u32.max_value()
  require scale(short, u32(bound * factor)) == output(rng).mul_high(u64(bound * factor))
  require bound.is_power_of_two() or output(rng) *% u64(bound * factor) >= bound * factor
  claim answer(rng, bound) == scale(short, bound) and answered(rng, bound) == advanced(rng)

  stream.kept_is_scaled(rng, bound)
  factor_cancels(short * bound, factor, 1 << 32)
  factor_cancels(output(rng) * bound, factor, 1 << 64)
}

proof fn factor_cancels(number: Int, factor: Int, divisor: Int) {
  require number >= 0, factor >= 1, divisor == 1 << 32 or divisor == 1 << 64
  claim number * factor / divisor / factor == number / divisor

  prove number / divisor * factor <= number * factor / divisor < (number / divisor + 1) * factor
}

proof fn fields_of_a_cue(
  cue: Cue,
  first: u32,
  second: u32,
  third: u32,
  fourth: u32,
  last_update: u32,
) {
  require cue == cue_of(first, second, third, fourth, last_update)
  claim (cue & opening_bits) == (second >> 31) * 8 + (third >> 29)
    and ((cue >> 3) & 1) == second >> 31
  claim ((cue >> band_shifts[0]) & 7) == bands_below(humidity_ends, band_count - 1, first)
  claim ((cue >> band_shifts[1]) & 7) == bands_below(airflow_ends, band_count - 1, first)
  claim ((cue & naps) != 0) == (first < (1 << 28))
  claim ((cue & updates_after_1) != 0) == (first <= last_update)
  claim ((cue & updates_after_2) != 0) == (second <= last_update)
  claim ((cue & updates_after_4) != 0) == (fourth <= last_update)
  claim cue >> stage_shift == Int(first > stage_ends[0]) + Int(first > stage_ends[1])
}
