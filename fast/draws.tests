// Checks some blocks against the plain generator, asking each draw for every one of the numbers.
fn expect_plain_draws(start: random.Rng, bounds: [u32], asked: [u32], block_count: Size) {
  var rng = copy start, draws = Draws.new(start), block = List.filled(block_size, u32(0))
  for _ in 0..block_count {
    expect draws.fill(edit block, bounds)
    for draw in block {
      for bound in asked {
        var same = copy rng
        expect scale(draw, bound) == same.below(bound)
      }

      _ = rng.next()
    }
  }
}

test "the draws are the generator's own, from one block to the next" (seed: Int) {
  expect_plain_draws(random.new(seed), [303, 512], [3, 101, 512], 2)
}

test "the draws are the generator's own for a bound at which the top 32 bits are often one short" {
  expect_plain_draws(random.new(1), [1_000_000_007], [1_000_000_007], 2)
}

// A generator whose first draw is the given one. The factors are the inverses of 9 and 5.
fn starting_with(draw: u64) -> random.Rng {
  b = (draw *% 0x8e38_e38e_38e3_8e39).rotate_right(7) *% 0xcccc_cccc_cccc_cccd
  random.Rng.from_stand_in((1, b, 2, 3)) else panic("the state isn't all zeros")
}

test "a lone draw on either side of an edge keeps its meaning" {
  // The edges between 0 and 1, 2 and 3, and 5999 and 6000.
  edge = u64.max_value() / 6001 * each(1, 3, 6000)
  draw = each(edge - 10_000, edge + 10_000)
  var rng = starting_with(draw)
  expect rng.next() == draw
  expect_plain_draws(starting_with(draw), [16, 6001], [16, 6001], 1)
}

test "a draw that `below` would throw away is refused" {
  var draws = Draws.new(starting_with(0)), block = List.filled(block_size, u32(0))
  expect not draws.fill(edit block, [3])
}

test "a draw is refused if it lies between two edges, where neither rounding will do" {
  var draws = Draws.new(random.new(1)), block = List.filled(block_size, u32(0))
  expect not draws.fill(edit block, [1_000_000_007, 2_000_000_011])
}

test "the least draw for a number is the first that scales to it" (number: u32, bound: u32) {
  if not 0 < number < bound { return }
  least = least_draw_for(number, bound)
  expect scale(least, bound) == number and scale(least - 1, bound) == number - 1
}
