// Turns the farm's draws into cues. What a draw is used for depends on every step before it, so a
// cue answers all that a step which starts at that draw might ask. That takes no branches, and
// can be done far ahead of the steps.

part proofs/cues

import random { Rng }
import ../farm { longest_read, nap_odds }
import ../proofs/stream { Place, advanced, answer, answered, output, skipped }
import ../rules { Sensor, Stage }
import ./draws { Draws, block_size, least_draw_for, scale, stands_for }

pub type Cue = u16

// A cue's fields. The lowest are how a visit would open: its length less one, and above that a bit
// for its sensor.
const length_width = longest_read.trailing_zeros()
pub const opening_bits = Sensor.all.size * longest_read - 1
pub const band_shifts = [4, 7]       // three bits for each sensor, with a measurement's band
pub const naps = 1 << 10             // an idle handler would wake, or a free one go idle
pub const updates_after_1 = 1 << 11  // the grower would act, in a step of this many draws
pub const updates_after_2 = 1 << 12
pub const updates_after_4 = 1 << 13
pub const stage_shift = 14

// The sensor in the opening that a word's lowest bits have.
pub inline fn opening_sensor(word: u64) -> Int { Int((word >> length_width) & 1) }

// Measurements in one band get the same power from every recipe, so a band can stand for them.
pub const band_count = 8

// The measurement at which each of a sensor's bands starts.
fn band_starts(sensor: Sensor) -> List<Int> {
  var starts: List<Int> = [0]
  for stage in Stage.all {
    for rule in rules.recipe(sensor, stage).rules {
      if 0 < rule.below <= sensor.full_scale { starts.push_unique(rule.below) }
    }
  }

  if starts.size > band_count {
    panic("the recipes have more limits than a cue has bands for")
  }

  starts.sorted()
}

// The power that a recipe gives in each band.
pub fn band_powers(sensor: Sensor, stage: Stage) -> List<u8> {
  band_starts(sensor).map(start => u8(rules.recipe(sensor, stage).power_for(start)))
}

// The last draw in each band but the top one. No draw is past those that aren't needed.
fn band_ends(sensor: Sensor) -> [u32; band_count - 1] {
  var ends = [u32.max_value(); band_count - 1]
  for band, start in band_starts(sensor)[1..] {
    ends[band] = least_draw_for(u32(start), u32(sensor.full_scale + 1)) - 1
  }

  ends
}

const humidity_ends = band_ends(:humidity)
const airflow_ends = band_ends(:airflow)
const stage_count = u32(Stage.all.size)
const stage_ends = [least_draw_for(1, stage_count) - 1, least_draw_for(2, stage_count) - 1]

// The numbers of sensors and of lengths are powers of two, so each choice is a draw's top bits.
const draw_width = 32
const sensor_shift = draw_width - Sensor.all.size.trailing_zeros()
const length_shift = draw_width - length_width

// A handler naps or wakes at the draws below this.
const nap_draws = u32((1 << draw_width) / nap_odds)

// A cue looks this far past its own draw.
const lookahead = 3

pub type CueMaker {
  source: Draws,
  pub readonly steps_per_update: u32 where it >= 1,
  // The latest block, after the draws from the one before that it had too few to make cues for.
  window: List<u32>,
  // The draw that the next run's first cue is for.
  pub readonly place: ProofOnly<Place>,
} where window.size == overlap + block_size

// Each run of cues begins by repeating the last row of the run before. That's more draws than a
// step takes, so a step never has to straddle two runs.
pub const row_size = 16
const overlap = row_size + lookahead

// Where the first run's first real cue is.
pub const first_cue = overlap

pub fn CueMaker.new(seed: Int, steps_per_update: u32) -> CueMaker {
  claim result.is_in_step() and result.steps_per_update == steps_per_update
  claim result.place == Place { origin: random.new(seed), count: -first_cue }

  origin = random.new(seed)
  CueMaker {
    source: Draws.new(origin),
    place: proof_only(Place { origin, count: -first_cue }),
    steps_per_update,
    window: List.filled(overlap + block_size, 0),
  }
}

// The size of a run of cues that's made from this many blocks.
pub fn run_size(block_count: Size) -> Size { row_size + block_count * block_size }

// Writes the next run of cues. Returns false if a draw couldn't be shortened.
pub fn CueMaker.fill(edit self, edit cues: [Cue]) -> Bool {
  require cues.size > row_size, (cues.size - row_size) % block_size == 0

  claim @steps_per_update == old @steps_per_update
  claim if result and (old self).is_in_step() {
    is_run(cues, old @place, @steps_per_update)
      and @is_in_step()
      and @place == (old @place).moved(cues.size - row_size)
  }

  for block in 0..(cues.size - row_size) / block_size {
    invariant @steps_per_update == old @steps_per_update
      and @place == (old @place).moved(block * block_size)
    invariant if (old self).is_in_step() {
      @is_in_step()
        and (block == 0
          or is_run(cues[..block * block_size + row_size], old @place, @steps_per_update))
    }

    start = block * block_size
    if not @fill_block(edit cues[start..start + run_size(1)]) { return false }
  }

  true
}

inline fn CueMaker.fill_block(edit self, edit cues: [Cue]) -> Bool {
  require cues.size == row_size + block_size
  claim @steps_per_update == old @steps_per_update
  claim if result { @place == (old @place).moved(block_size) }
  claim if result and (old self).is_in_step() {
    is_run(cues, old @place, @steps_per_update) and @is_in_step()
  }

  @window.copy_items(block_size, 0, overlap)
  if not @source.fill(edit @window[overlap..], bounds_for(@steps_per_update)) { return false }
  decode(@window, u32.max_value() / @steps_per_update, edit cues)
  proof if (old self).is_in_step() {
    window_is_filled(@window, @place, @steps_per_update)
    window_makes_a_run(@window, cues, @place, @steps_per_update)
  }

  @place = proof_only(@place.moved(block_size))
  true
}

// Every bound that the farm draws below is one of these, or divides one.
inline fn bounds_for(steps_per_update: u32) -> [u32; 4] {
  [
    nap_odds,
    u32(Stage.all.size * (Sensor.humidity.full_scale + 1)),
    u32(Sensor.airflow.full_scale + 1),
    steps_per_update,
  ]
}

// `last_update` is the largest draw at which the grower acts.
simd fn decode(window: [u32], last_update: u32, edit cues: [Cue]) {
  require window.size == cues.size + lookahead, cues.size % row_size == 0
  claim every i in 0..cues.size { cues[i] == cue_at(window, i, last_update) }

  for row_number in 0..cues.size / row_size {
    start = row_number * row_size
    row = decode_row(window[start..start + row_size + lookahead], last_update)
    for k in 0..row_size { cues[start + k] = u16(row[k]) }
  }
}

inline fn decode_row(draws: [u32], last_update: u32) -> [u32; row_size] {
  require draws.size == row_size + lookahead
  claim every k in 0..row_size { result[k] == cue_at(draws, k, last_update) }

  var row = [u32(0); row_size]
  for k in 0..row_size {
    (sensor, length) = (draws[k + 1] >> sensor_shift, draws[k + 2] >> length_shift)
    row[k] = (sensor << length_width) | length
  }

  add_where(edit row, naps, k => draws[k] < nap_draws)
  add_where(edit row, updates_after_1, k => draws[k] <= last_update)
  add_where(edit row, updates_after_2, k => draws[k + 1] <= last_update)
  add_where(edit row, updates_after_4, k => draws[k + 3] <= last_update)
  spec flags = row
  for band in 0..band_count - 1 {
    invariant every k in 0..row_size {
      row[k]
        == flags[k]
          + (bands_below(humidity_ends, band, draws[k]) << band_shifts[0])
          + (bands_below(airflow_ends, band, draws[k]) << band_shifts[1])
    }

    add_where(edit row, 1 << band_shifts[0], k => draws[k] > humidity_ends[band])
    add_where(edit row, 1 << band_shifts[1], k => draws[k] > airflow_ends[band])
  }

  add_where(edit row, 1 << stage_shift, k => draws[k] > stage_ends[0])
  add_where(edit row, 1 << stage_shift, k => draws[k] > stage_ends[1])
  row
}

inline fn add_where(edit row: [u32; row_size], amount: u32, applies: pure fn(Int) -> Bool) {
  claim every k in 0..row_size {
    row[k] == (old row)[k] + if applies(k) { amount } else { 0 }
  }

  for k in 0..row_size {
    row[k] = if applies(k) { row[k] + amount } else { row[k] }
  }
}

// The claims above are written in terms of these definitions, which are never compiled.

// A cue has what the plain farm's generator would answer, from this state on. It names the farm's
// own constants, so it can't be proved if one of them changes and the cues don't.
pub spec fn is_cue(cue: Cue, rng: Rng, steps_per_update: u32) -> Bool {
  opaque

  second = advanced(rng)
  third = advanced(second)
  steps_per_update >= 1
    and takes_one_draw(rng, steps_per_update)
    and (cue & opening_bits) == answer(second, Sensor.all.size) * 8 + answer(third, longest_read)
    and ((cue >> 3) & 1) == answer(second, Sensor.all.size)
    and ((cue >> band_shifts[0]) & 7)
      == band_of(:humidity, answer(rng, Sensor.humidity.full_scale + 1))
    and ((cue >> band_shifts[1]) & 7)
      == band_of(:airflow, answer(rng, Sensor.airflow.full_scale + 1))
    and ((cue & naps) != 0) == (answer(rng, nap_odds) == 0)
    and ((cue & updates_after_1) != 0) == (answer(rng, steps_per_update) == 0)
    and ((cue & updates_after_2) != 0) == (answer(second, steps_per_update) == 0)
    and ((cue & updates_after_4) != 0) == (answer(advanced(third), steps_per_update) == 0)
    and cue >> stage_shift == answer(rng, Stage.all.size)
}

// Whatever the farm asks of this generator, it moves on by just one draw.
pub spec fn takes_one_draw(rng: Rng, steps_per_update: u32) -> Bool {
  steps_per_update >= 1
    and answered(rng, Sensor.all.size) == advanced(rng)
    and answered(rng, Stage.all.size) == advanced(rng)
    and answered(rng, longest_read) == advanced(rng)
    and answered(rng, nap_odds) == advanced(rng)
    and answered(rng, Sensor.humidity.full_scale + 1) == advanced(rng)
    and answered(rng, Sensor.airflow.full_scale + 1) == advanced(rng)
    and answered(rng, steps_per_update) == advanced(rng)
}

pub spec fn is_run(cues: [Cue], place: Place, steps_per_update: u32) -> Bool {
  every i in 0..cues.size {
    place.count + i < 0 or is_cue(cues[i], place.rng(i), steps_per_update)
  }
}

// The number of bands that end below a measurement.
pub spec fn band_of(sensor: Sensor, measurement: Int) -> Int {
  claim 0 <= result < band_count

  ends = match sensor {
    :humidity => humidity_ends
    :airflow => airflow_ends
  }

  var count = 0
  for band in 0..band_count - 1 {
    count += Int(scale(ends[band], u32(sensor.full_scale + 1)) < measurement)
  }

  count
}

// The window ends with the draws that the next run begins with, and the source carries on from
// there.
pub spec fn CueMaker.is_in_step(self) -> Bool {
  @place.count + overlap >= 0 and @source.is_at(@place.rng(overlap)) and every i in 0..overlap {
    is_draw(@window[block_size + i], @place, i, @steps_per_update)
  }
}
