// A `random.Rng`'s numbers in bulk, made eight at a time and cut to 32 bits.
//
// Each vector lane runs the generator, xoshiro256**, over its own stretch of a block. The lanes
// then all jump to their stretches of the next block, so the draws are the very ones that `next`
// gives.

import random

const lane_count = 8

// This is just over a power of two, so that the lanes write to different sets of the cache.
const lane_size = 2048 + 16

pub const block_size = lane_count * lane_size

type Row = [u64; lane_count]

// The four words of each lane's generator.
pub type Draws {
  a: Row = [0; lane_count],
  b: Row = [0; lane_count],
  c: Row = [0; lane_count],
  d: Row = [0; lane_count],
}

pub fn Draws.new(start: random.Rng) -> Draws {
  var draws = Draws {}, rng = copy start
  for k in 0..lane_count {
    (draws.a[k], draws.b[k], draws.c[k], draws.d[k]) = rng.stand_in()
    for _ in 0..lane_size { _ = rng.next() }
  }

  draws
}

// The number below `bound` that a draw stands for.
pub inline fn scale(draw: u32, bound: u32) -> u32 { u32((u64(draw) * u64(bound)) >> 32) }

// The least draw that stands for `number` or more.
pub fn least_draw_for(number: u32, bound: u32) -> u32 {
  require number < bound

  u32((u64(number) << 32).ceil_div(bound))
}

// Fills `block` with the next draws. For each of the bounds, and any number that divides one,
// `scale` then gives just what `Rng.below` would have. Returns false if there's a draw for which 32
// bits can't do that. With bounds in the thousands, that's about one draw in 10^15.
pub fn Draws.fill(edit self, edit block: [u32], bounds: [u32]) -> Bool {
  require block.size == block_size

  start = copy self
  @generate(edit block)
  for k in 0..lane_count {
    edit stretch = block[k * lane_size..(k + 1) * lane_size]
    if not bounds.any(bound => has_close_call(stretch, bound)) { continue }
    var rng = random.Rng.from_stand_in((start.a[k], start.b[k], start.c[k], start.d[k]))
      else panic("each lane has a state that an Rng reached")
    for edit draw in stretch { draw = shorten(rng.next(), bounds) else return false }
  }

  true
}

// Rounds a draw down or up to 32 bits, whichever keeps its meaning under every bound.
fn shorten(draw: u64, bounds: [u32]) -> u32? {
  // `below` may throw such a draw away, which would move all that follow it.
  if bounds.any(bound => draw *% u64(bound) < bound) { return none }
  down = u32(draw >> 32)
  if bounds.all(bound => scale(down, bound) == draw.mul_high(bound)) { return down }
  up = try down.checked_add(1)
  if bounds.all(bound => scale(up, bound) == draw.mul_high(bound)) { up } else { none }
}

// Whether any draw is so near the edge between two numbers that its lost bits might matter.
simd fn has_close_call(stretch: [u32], bound: u32) -> Bool {
  require stretch.size == lane_size

  if bound.is_power_of_two() { return false }

  // Modulo 2^32, `-draw * bound` is the way to the next edge, and the lost bits add under `bound`.
  var least = [u32.max_value(); 16]
  for at in 0..lane_size by 16 {
    for k in 0..16 { least[k] = min(least[k], stretch[at + k] *% (0 -% bound)) }
  }

  least.any(gap => gap < bound)
}

// Writes the top half of each of a block's draws, and moves on to the next block.
simd fn Draws.generate(edit self, edit block: [u32]) {
  require block.size == block_size

  var lanes = copy self
  for at in 0..lane_size by 16 {
    var pairs = [[u64(0); lane_count]; 8]
    for j in 0..8 {
      first = lanes.next()
      second = lanes.next()
      for k in 0..lane_count {
        pairs[j][k] = (first[k] >> 32) | (second[k] & 0xffff_ffff_0000_0000)
      }
    }

    // The compiler makes this a transpose and eight stores.
    for k in 0..lane_count {
      var column = [u64(0); 8]
      for j in 0..8 { column[j] = pairs[j][k] }
      for j in 0..16 {
        block[k * lane_size + at + j] = u32.wrap(column[j / 2] >> (32 * (j % 2)))
      }
    }
  }

  self = lanes.jumped()
}

inline fn Draws.next(edit self) -> Row {
  var row = [u64(0); lane_count]
  for k in 0..lane_count {
    row[k] = (@b[k] *% 5).rotate_left(7) *% 9
    shifted = @b[k] <<% 17
    @c[k] ^= @a[k]
    @d[k] ^= @b[k]
    @b[k] ^= @c[k]
    @a[k] ^= @d[k]
    @c[k] ^= shifted
    @d[k] = @d[k].rotate_left(45)
  }

  row
}

// The generator is linear over bits, so any later state is the XOR of some of the next 256. The
// bits of `jump` say which ones take a lane past the other lanes' stretches.
inline fn Draws.jumped(take self) -> Draws {
  var sum = Draws {}
  for word in jump {
    for bit in 0..64 {
      mask = u64(0) -% ((word >> bit) & 1)
      for k in 0..lane_count {
        sum.a[k] ^= @a[k] & mask
        sum.b[k] ^= @b[k] & mask
        sum.c[k] ^= @c[k] & mask
        sum.d[k] ^= @d[k] & mask
      }

      _ = @next()
    }
  }

  sum
}

const jump = jump_polynomial(block_size - lane_size)

// x^distance, modulo the generator's characteristic polynomial. The low words come first.
fn jump_polynomial(distance: Size) -> [u64; 4] {
  x_to_the_256: [u64; 4] = [
    0x9d11_6f2b_b0f0_f001, 0x0280_002b_cefd_1a5e, 0x04b4_edcf_2625_9f85, 0x0003_c03c_3f3e_cb19,
  ]
  var power: [u64; 4] = [1, 0, 0, 0]
  for _ in 0..distance {
    overflows = (power[3] >> 63) == 1
    for i in reverse 0..4 {
      power[i] = (power[i] <<% 1) | (if i > 0 { power[i - 1] >> 63 } else { 0 })
      if overflows { power[i] ^= x_to_the_256[i] }
    }
  }

  power
}
