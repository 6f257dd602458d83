// A `random.Rng`'s numbers in bulk, made eight at a time and cut to 32 bits.
//
// Each vector lane runs the generator, xoshiro256**, over its own stretch of a block. The lanes
// then all jump to their stretches of the next block, so the draws are the very ones that `next`
// gives. The jump isn't proved, so each block checks that every lane stops where the next began.

part proofs/draws

import random { Rng }
import ../proofs/stream { advanced, is_kept, output, skipped }

const lane_count = 8

// This is just over a power of two, so that the lanes write to different sets of the cache.
const lane_size = 2048 + 16

pub const block_size = lane_count * lane_size

type Row = [u64; lane_count]

// A generator's state.
type Words = (u64, u64, u64, u64)

// The four words of each lane's generator.
pub type Draws {
  a: Row = [0; lane_count],
  b: Row = [0; lane_count],
  c: Row = [0; lane_count],
  d: Row = [0; lane_count],
}

pub fn Draws.new(start: Rng) -> Draws {
  claim result.is_at(start)

  var draws = Draws {}, rng = copy start
  for k in 0..lane_count {
    (draws.a[k], draws.b[k], draws.c[k], draws.d[k]) = rng.stand_in()
    for _ in 0..lane_size { _ = rng.next() }
  }

  draws
}

// The number below `bound` that a draw stands for.
pub inline fn scale(draw: u32, bound: u32) -> u32 { u32((u64(draw) * u64(bound)) >> 32) }

// The least draw that stands for `number` or more.
pub fn least_draw_for(number: u32, bound: u32) -> u32 {
  require number < bound

  u32((u64(number) << 32).ceil_div(bound))
}

// Fills `block` with the next draws. For each of the bounds, and any number that divides one,
// `scale` then gives just what `Rng.below` would have. Returns false if there's a draw for which 32
// bits can't do that. With bounds in the thousands, that's about one draw in 10^15.
pub fn Draws.fill(edit self, edit block: [u32], bounds: [u32]) -> Bool {
  require block.size == block_size
  claim every rng: Rng {
    if result and (old self).is_at(rng) {
      @is_at(skipped(rng, block_size))
        and every i in 0..block_size { stands_for(block[i], output(skipped(rng, i)), bounds) }
    }
  }

  start = copy self
  @generate(edit block)
  for k in 0..lane_count {
    invariant every i in 0..k * lane_size {
      stands_for(block[i], word_output(start.ahead(i)), bounds)
    }

    invariant every i in k * lane_size..block_size { block[i] == top_half(start.lane(0), i) }

    proof lane_is_ahead(start, k)
    if not correct(edit block[k * lane_size..(k + 1) * lane_size], start.lane(k), bounds) {
      return false
    }
  }

  prove every rng: Rng {
    every i in 0..=block_size {
      skipped(rng, i).stand_in() == stepped_by(rng.stand_in(), i)
        and output(skipped(rng, i)) == word_output(stepped_by(rng.stand_in(), i))
    }
  } by {
    steps_follow_rng(rng, i)
  }

  true
}

// Makes a lane's stretch again, one draw at a time, if cutting any of them may have changed it.
inline fn correct(edit stretch: [u32], start: Words, bounds: [u32]) -> Bool {
  require stretch.size == lane_size
  proved require every i in 0..lane_size { stretch[i] == top_half(start, i) }
  claim if result {
    every i in 0..lane_size {
      stands_for(stretch[i], word_output(stepped_by(start, i)), bounds)
    }
  }

  if not bounds.any(bound => has_close_call(stretch, bound)) {
    prove every i in 0..lane_size {
      stands_for(stretch[i], word_output(stepped_by(start, i)), bounds)
    } by {
      top_half_will_do(word_output(stepped_by(start, i)), bounds)
    }

    return true
  }

  var rng = Rng.from_stand_in(start) else panic("each lane has a state that an Rng reached")
  for at in 0..lane_size {
    invariant rng.stand_in() == stepped_by(start, at)

    stretch[at] = shorten(rng.next(), bounds) else return false
  }

  true
}

// Rounds a draw down or up to 32 bits, whichever keeps its meaning under every bound.
fn shorten(draw: u64, bounds: [u32]) -> u32? {
  claim if result is some(short) { stands_for(short, draw, bounds) }

  // `below` may throw such a draw away, which would move all that follow it.
  if bounds.any(bound => draw *% u64(bound) < bound) { return none }
  down = u32(draw >> 32)
  if bounds.all(bound => scale(down, bound) == draw.mul_high(bound)) { return down }
  up = try down.checked_add(1)
  if bounds.all(bound => scale(up, bound) == draw.mul_high(bound)) { up } else { none }
}

// Whether any draw is so near the edge between two numbers that its lost bits might matter.
simd fn has_close_call(stretch: [u32], bound: u32) -> Bool {
  require stretch.size == lane_size
  claim result or every draw in stretch { is_clear_of_edges(draw, bound) }

  if bound.is_power_of_two() { return false }

  // Modulo 2^32, `-draw * bound` is the way to the next edge, and the lost bits add under `bound`.
  var least = [u32.max_value(); 16]
  for at in 0..lane_size by 16 {
    for k in 0..16 { least[k] = min(least[k], stretch[at + k] *% (0 -% bound)) }
  }

  least.any(gap => gap < bound)
}

// Writes the top half of each of a block's draws, and moves on to the next block.
simd fn Draws.generate(edit self, edit block: [u32]) {
  require block.size == block_size
  claim (old self).is_chained() and @lane(0) == (old self).ahead(block_size)
  claim every i in 0..block_size { block[i] == top_half((old self).lane(0), i) }

  var lanes = copy self
  for turn in 0..lane_size / 16 {
    // Every lane has made 16 draws in each turn so far.
    invariant lanes.is_past(self, 16 * turn)
    invariant every k in 0..lane_count {
      every i in 0..16 * turn { block[k * lane_size + i] == top_half(@lane(k), i) }
    }

    store_pairs(lanes.next_pairs(proof_only(self), 16 * turn), 16 * turn, edit block)
  }

  next = (copy lanes).jumped()
  for k in 0..lane_count {
    invariant every j in 0..k {
      lanes.lane(j) == if j + 1 < lane_count { @lane(j + 1) } else { next.lane(0) }
    }

    follower = if k + 1 < lane_count { @lane(k + 1) } else { next.lane(0) }
    if lanes.lane(k) != follower { panic("a lane didn't jump to where the one before it stops") }
  }

  proof lanes_make_a_block(self, block)
  self = next
}

// The top halves of each lane's next 16 draws, two to a word.
inline fn Draws.next_pairs(edit self, start: ProofOnly<Draws>, at: Size) -> [Row; 8] {
  proved require @is_past(start, at)
  claim @is_past(start, at + 16)
  claim every k in 0..lane_count {
    every i in 0..16 {
      half_of(result[i / 2][k], i % 2) == top_half(start.lane(k), at + i)
    }
  }

  var pairs = [[u64(0); lane_count]; 8]
  for j in 0..8 {
    invariant @is_past(start, at + 2 * j)
    invariant every k in 0..lane_count {
      every i in 0..2 * j {
        half_of(pairs[i / 2][k], i % 2) == top_half(start.lane(k), at + i)
      }
    }

    first = @next()
    second = @next()
    for k in 0..lane_count { pairs[j][k] = pair_of(first[k], second[k]) }
  }

  pairs
}

inline fn pair_of(first: u64, second: u64) -> u64 {
  claim half_of(result, 0) == first >> 32 and half_of(result, 1) == second >> 32

  (first >> 32) | (second & 0xffff_ffff_0000_0000)
}

inline fn half_of(pair: u64, half: Int) -> u32 {
  require 0 <= half < 2

  u32.wrap(pair >> (32 * half))
}

// The compiler makes this a transpose and eight stores.
inline fn store_pairs(pairs: [Row; 8], at: Size, edit block: [u32]) {
  require block.size == block_size, at <= lane_size - 16
  claim every k in 0..lane_count {
    every i in 0..at + 16 {
      block[k * lane_size + i]
        == if i < at {
          (old block)[k * lane_size + i]
        } else {
          half_of(pairs[(i - at) / 2][k], (i - at) % 2)
        }
    }
  }

  for k in 0..lane_count {
    invariant every lane in 0..lane_count {
      every i in 0..at + 16 {
        block[lane * lane_size + i]
          == if i < at or lane >= k {
            (old block)[lane * lane_size + i]
          } else {
            half_of(pairs[(i - at) / 2][lane], (i - at) % 2)
          }
      }
    }

    var column = [u64(0); 8]
    for j in 0..8 { column[j] = pairs[j][k] }
    for j in 0..16 {
      block[k * lane_size + at + j] = half_of(column[j / 2], j % 2)
    }
  }
}

inline fn Draws.lane(self, k: Int) -> Words {
  require 0 <= k < lane_count

  (@a[k], @b[k], @c[k], @d[k])
}

inline fn Draws.next(edit self) -> Row {
  claim every k in 0..lane_count {
    result[k] == word_output((old self).lane(k)) and @lane(k) == stepped((old self).lane(k))
  }

  var row = [u64(0); lane_count]
  for k in 0..lane_count {
    row[k] = (@b[k] *% 5).rotate_left(7) *% 9
    shifted = @b[k] <<% 17
    @c[k] ^= @a[k]
    @d[k] ^= @b[k]
    @b[k] ^= @c[k]
    @a[k] ^= @d[k]
    @c[k] ^= shifted
    @d[k] = @d[k].rotate_left(45)
  }

  row
}

// The generator is linear over bits, so any later state is the XOR of some of the next 256. The
// bits of `jump` say which ones take a lane past the other lanes' stretches.
inline fn Draws.jumped(take self) -> Draws {
  var sum = Draws {}
  for word in jump {
    for bit in 0..64 {
      mask = u64(0) -% ((word >> bit) & 1)
      for k in 0..lane_count {
        sum.a[k] ^= @a[k] & mask
        sum.b[k] ^= @b[k] & mask
        sum.c[k] ^= @c[k] & mask
        sum.d[k] ^= @d[k] & mask
      }

      _ = @next()
    }
  }

  sum
}

const jump = jump_polynomial(block_size - lane_size)

// x^distance, modulo the generator's characteristic polynomial. The low words come first.
fn jump_polynomial(distance: Size) -> [u64; 4] {
  x_to_the_256: [u64; 4] = [
    0x9d11_6f2b_b0f0_f001, 0x0280_002b_cefd_1a5e, 0x04b4_edcf_2625_9f85, 0x0003_c03c_3f3e_cb19,
  ]
  var power: [u64; 4] = [1, 0, 0, 0]
  for _ in 0..distance {
    overflows = (power[3] >> 63) == 1
    for i in reverse 0..4 {
      power[i] = (power[i] <<% 1) | (if i > 0 { power[i - 1] >> 63 } else { 0 })
      if overflows { power[i] ^= x_to_the_256[i] }
    }
  }

  power
}

// The next draw will be this generator's.
pub spec fn Draws.is_at(self, rng: Rng) -> Bool { @lane(0) == rng.stand_in() }

// Under each of the bounds, `below` keeps the draw, and the short one scales to the same number.
pub spec fn stands_for(short: u32, draw: u64, bounds: [u32]) -> Bool {
  opaque

  every bound in bounds {
    is_kept(draw, bound) and scale(short, bound) == draw.mul_high(bound)
  }
}
