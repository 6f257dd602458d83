// What a `random.Rng` gives, as values that claims can name. Nothing here is compiled.
import random { Rng }

// What `below` returns, and the state that it leaves.
pub spec fn answer(rng: Rng, bound: Int) -> Int {
  opaque

  require 1 <= bound <= 1 << 56
  claim 0 <= result < bound

  var asked = rng
  asked.below(bound)
}

pub spec fn answered(rng: Rng, bound: Int) -> Rng {
  opaque

  require 1 <= bound <= 1 << 56

  var asked = rng
  _ = asked.below(bound)
  asked
}

pub spec fn answered_times(rng: Rng, bound: Int, count: Int) -> Rng {
  require 1 <= bound <= 1 << 56

  if count <= 0 { rng } else { answered(answered_times(rng, bound, count - 1), bound) }
}

// What `below` returns once it has been asked the same thing `count` times.
pub spec fn later_answer(rng: Rng, bound: Int, count: Int) -> Int {
  require 1 <= bound <= 1 << 56
  claim 0 <= result < bound

  answer(answered_times(rng, bound, count), bound)
}

// What `next` returns, and the state that it leaves.
pub spec fn output(rng: Rng) -> u64 {
  opaque

  var asked = rng
  asked.next()
}

pub spec fn advanced(rng: Rng) -> Rng {
  opaque

  var asked = rng
  _ = asked.next()
  asked
}

pub spec fn skipped(rng: Rng, count: Int) -> Rng {
  if count <= 0 { rng } else { advanced(skipped(rng, count - 1)) }
}

// A place in a generator's draws. One that's before the first has no draw.
pub spec data Place { origin: Rng, count: Int }

pub spec fn Place.moved(self, by_count: Int) -> Place { Place { ..self, count: @count + by_count } }
pub spec fn Place.rng(self, offset: Int) -> Rng { skipped(@origin, @count + offset) }

// Whether `below` is sure to use this output, and not throw it away and draw again.
pub spec fn is_kept(draw: u64, bound: u32) -> Bool {
  bound.is_power_of_two() or (draw *% u64(bound) >= bound)
}

pub proof fn kept_is_scaled(rng: Rng, bound: u32) {
  require bound >= 1, is_kept(output(rng), bound)
  claim answer(rng, bound) == output(rng).mul_high(bound)
  claim answered(rng, bound) == advanced(rng)

  if bound.is_power_of_two() { prove (1 << 64) % bound == 0 }
}

pub proof fn skips_add_up(rng: Rng, first: Int, second: Int) {
  require first >= 0, second >= 0
  claim skipped(skipped(rng, first), second) == skipped(rng, first + second)
}
