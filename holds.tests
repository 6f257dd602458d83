import random

// Holds begin and end in waves, so that long stretches end, are swept and are followed by others.
test "holds agree with a plain list, whatever order they end in" (seed: u32) {
  var holds = Holds.new(), open = List<Hold>(), rng = random.new(seed)
  var now = Hold { published_count: 0, safe_count: 0 }
  for _ in 0..4 {
    for _ in 0..rng.below(50) {
      now.published_count += rng.below(2)
      now.safe_count += rng.below(2)
      holds.join(now)
      open.push(now)
    }

    for _ in 0..rng.below(open.size + 1) {
      hold = open.remove(rng.below(open.size))
      expect holds.leave(hold) == not open.has(hold)
      published_count = rng.below(now.published_count + 2)
      expect holds.oldest_after(published_count)
        == open.filter(other => other.published_count >= published_count).first()
    }
  }
}

test "holds that come and go beside one that stays take no more room" {
  var holds = Holds.new()
  holds.join(Hold { published_count: 0, safe_count: 0 })
  updates_between = each(0, 1)
  for round in 0..1000 {
    hold = Hold { published_count: 1 + round * updates_between, safe_count: 0 }
    holds.join(hold)
    expect holds.leave(hold) and holds.listed.size <= 2
  }
}
