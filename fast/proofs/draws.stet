part of draws

spec fn word_output(words: Words) -> u64 {
  opaque

  (words.1 *% 5).rotate_left(7) *% 9
}

spec fn stepped(words: Words) -> Words {
  opaque

  (a, b, c, d) = words
  (a ^ d ^ b, b ^ c ^ a, c ^ a ^ (b <<% 17), (d ^ b).rotate_left(45))
}

spec fn stepped_by(words: Words, count: Int) -> Words {
  if count <= 0 { words } else { stepped(stepped_by(words, count - 1)) }
}

spec fn top_half(words: Words, count: Int) -> Int { word_output(stepped_by(words, count)) >> 32 }

spec fn Draws.ahead(self, count: Int) -> Words { stepped_by(@lane(0), count) }

spec fn Draws.is_past(self, start: Draws, count: Int) -> Bool {
  every k in 0..lane_count { @lane(k) == stepped_by(start.lane(k), count) }
}

// Each lane starts where the one before it will stop.
spec fn Draws.is_chained(self) -> Bool {
  every k in 1..lane_count { @lane(k) == stepped_by(@lane(k - 1), lane_size) }
}

proof fn lane_is_ahead(draws: Draws, k: Int) {
  require draws.is_chained(), 0 <= k < lane_count
  claim every i in 0..=lane_size {
    stepped_by(draws.lane(k), i) == draws.ahead(k * lane_size + i)
  }

  if k > 0 { lane_is_ahead(draws, k - 1) }
}

proof fn lanes_make_a_block(draws: Draws, block: [u32]) {
  require draws.is_chained(), block.size == block_size
  require every k in 0..lane_count {
    every i in 0..lane_size { block[k * lane_size + i] == top_half(draws.lane(k), i) }
  }

  claim every i in 0..block_size { block[i] == top_half(draws.lane(0), i) } by {
    lane_is_ahead(draws, i / lane_size)
  }

  claim stepped_by(draws.lane(lane_count - 1), lane_size) == draws.ahead(block_size)

  lane_is_ahead(draws, lane_count - 1)
}

proof fn steps_follow_rng(rng: Rng, count: Int) {
  claim skipped(rng, count).stand_in() == stepped_by(rng.stand_in(), count)
  claim output(skipped(rng, count)) == word_output(stepped_by(rng.stand_in(), count))

  if count > 0 { steps_follow_rng(rng, count - 1) }
}

spec fn is_clear_of_edges(short: u32, bound: u32) -> Bool {
  bound.is_power_of_two() or (short *% (0 -% bound) >= bound)
}

proof fn top_half_will_do(draw: u64, bounds: [u32]) {
  require every bound in bounds { is_clear_of_edges(u32(draw >> 32), bound) }
  claim stands_for(u32(draw >> 32), draw, bounds)

  prove every bound in bounds {
    is_kept(draw, bound) and scale(u32(draw >> 32), bound) == draw.mul_high(bound)
  } by {
    top_half_scales(draw, bound)
  }
}

proof fn top_half_scales(draw: u64, bound: u32) {
  require is_clear_of_edges(u32(draw >> 32), bound)
  claim is_kept(draw, bound) and scale(u32(draw >> 32), bound) == draw.mul_high(bound)
}
