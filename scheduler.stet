// Interleaves the processors of an Rcu step by step, in an order that a seed repeats.

pub module

import random
import ./rcu { Rcu }

pub type Scheduler { rng: random.Rng }

// The order comes from its own stream of the seed, so a handler's `random.new(seed)` won't echo it.
pub fn Scheduler.new(seed: Int) -> Scheduler { Scheduler { rng: random.stream(seed, 1) } }

// For each step, picks a processor at random, calls `step` with it, and then ticks it. Idle
// processors are picked too, which is their chance to wake. A later call carries on from here.
pub fn Scheduler.run<Table: Owned, Callback: Owned, E>(
  edit self,
  edit tables: Rcu<Table, Callback>,
  step_count: Size,
  step: fn(edit Rcu<Table, Callback>, Int) fails E,
) fails E uses nothing {
  for _ in 0..step_count {
    processor = @rng.below(tables.processor_count())
    step(edit tables, processor)
    tables.tick(processor)
  }
}
