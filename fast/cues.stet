// Turns the farm's draws into cues. What a draw is used for depends on every step before it, so a
// cue answers all that a step which starts at that draw might ask. That takes no branches, and
// can be done far ahead of the steps.

import random
import ../rules { Sensor, Stage }
import ./draws { Draws, block_size, least_draw_for }

pub type Cue = u16

// A cue's fields. The low four bits are how a visit would open: its sensor, times 8, plus its
// length less one.
pub const opening_bits = 15
pub const band_shifts = [4, 7]       // three bits for each sensor, with a measurement's band
pub const naps = 1 << 10             // an idle handler would wake, or a free one go idle
pub const updates_after_1 = 1 << 11  // the grower would act, in a step of this many draws
pub const updates_after_2 = 1 << 12
pub const updates_after_4 = 1 << 13
pub const stage_shift = 14

// Measurements in one band get the same power from every recipe, so a band can stand for them.
pub const band_count = 8

// The measurement at which each of a sensor's bands starts.
fn band_starts(sensor: Sensor) -> List<Int> {
  var starts: List<Int> = [0]
  for stage in Stage.all {
    for rule in rules.recipe(sensor, stage).rules {
      if 0 < rule.below <= sensor.full_scale { starts.push_unique(rule.below) }
    }
  }

  if starts.size > band_count {
    panic("the recipes have more limits than a cue has bands for")
  }

  starts.sorted()
}

// The power that a recipe gives in each band.
pub fn band_powers(sensor: Sensor, stage: Stage) -> List<u8> {
  band_starts(sensor).map(start => u8(rules.recipe(sensor, stage).power_for(start)))
}

// The last draw in each band but the top one. No draw is past those that aren't needed.
fn band_ends(sensor: Sensor) -> [u32; band_count - 1] {
  var ends = [u32.max_value(); band_count - 1]
  for band, start in band_starts(sensor)[1..] {
    ends[band] = least_draw_for(u32(start), u32(sensor.full_scale + 1)) - 1
  }

  ends
}

const humidity_ends = band_ends(:humidity)
const airflow_ends = band_ends(:airflow)
const stage_ends = [least_draw_for(1, 3) - 1, least_draw_for(2, 3) - 1]

// A cue looks this far past its own draw.
const lookahead = 3

pub type CueMaker {
  source: Draws,
  steps_per_update: u32 where it >= 1,
  // The latest block, after the draws from the one before that it had too few to make cues for.
  window: List<u32>,
} where window.size == overlap + block_size

// Each run of cues begins by repeating the last row of the run before. That's more draws than a
// step takes, so a step never has to straddle two runs.
pub const row_size = 16
const overlap = row_size + lookahead

// Where the first run's first real cue is.
pub const first_cue = overlap

pub fn CueMaker.new(seed: Int, steps_per_update: u32) -> CueMaker {
  CueMaker {
    source: Draws.new(random.new(seed)),
    steps_per_update,
    window: List.filled(overlap + block_size, 0),
  }
}

// The size of a run of cues that's made from this many blocks.
pub fn run_size(block_count: Size) -> Size { row_size + block_count * block_size }

// Writes the next run of cues. Returns false if a draw couldn't be shortened.
pub fn CueMaker.fill(edit self, edit cues: [Cue]) -> Bool {
  require cues.size > row_size, (cues.size - row_size) % block_size == 0

  bounds = [
    16,
    u32(Stage.all.size * (Sensor.humidity.full_scale + 1)),
    u32(Sensor.airflow.full_scale + 1),
    @steps_per_update,
  ]

  for start in 0..cues.size - row_size by block_size {
    @window.copy_items(block_size, 0, overlap)
    if not @source.fill(edit @window[overlap..], bounds) { return false }
    last_update = u32.max_value() / @steps_per_update
    decode(@window, last_update, edit cues[start..start + run_size(1)])
  }

  true
}

// `last_update` is the largest draw at which the grower acts.
simd fn decode(window: [u32], last_update: u32, edit cues: [Cue]) {
  require window.size == cues.size + lookahead, cues.size % row_size == 0

  for start in 0..cues.size by row_size {
    draws = window[start..start + row_size + lookahead]
    var row = [u32(0); row_size]
    for k in 0..row_size { row[k] = ((draws[k + 1] >> 31) << 3) | (draws[k + 2] >> 29) }
    add_where(edit row, naps, k => draws[k] < (1 << 28))
    add_where(edit row, updates_after_1, k => draws[k] <= last_update)
    add_where(edit row, updates_after_2, k => draws[k + 1] <= last_update)
    add_where(edit row, updates_after_4, k => draws[k + 3] <= last_update)
    for band in 0..band_count - 1 {
      add_where(edit row, 1 << band_shifts[0], k => draws[k] > humidity_ends[band])
      add_where(edit row, 1 << band_shifts[1], k => draws[k] > airflow_ends[band])
    }

    for stage in 0..2 {
      add_where(edit row, 1 << stage_shift, k => draws[k] > stage_ends[stage])
    }

    for k in 0..row_size { cues[start + k] = u16(row[k]) }
  }
}

inline fn add_where(edit row: [u32; row_size], amount: u32, applies: fn(Int) -> Bool) {
  for k in 0..row_size {
    row[k] = if applies(k) { row[k] + amount } else { row[k] }
  }
}
