// Interleaves the processors of an Rcu step by step, in an order that a seed repeats.

pub module

import random
import ./proofs/stream
import ./rcu { Rcu }

pub type Scheduler {
  rng: random.Rng,
  internal readonly taken: ProofOnly<Steps> = proof_only(Steps {}),
}

// For proofs, the steps of the latest run. A step could swap in an Rcu of another size, which would
// change the picks, so those that began with the first size are counted too.
internal spec data Steps { count: Int = 0, same_size_count: Int = 0 }

// The order comes from its own stream of the seed, so a handler's `random.new(seed)` won't echo it.
pub fn Scheduler.new(seed: Int) -> Scheduler { Scheduler { rng: random.stream(seed, 1) } }

// For each step, picks a processor at random, calls `step` with it, and then ticks it. Idle
// processors are picked too, which is their chance to wake. A later call carries on from here.
//
// A step that fails ends the run, but still gets its tick. Otherwise a handler that always failed
// would hold up every callback. It still does if it keeps a read open between steps, since a tick
// counts only outside a read. Then end that read, or set the processor aside.
pub fn Scheduler.run<Table: Owned, Callback: Owned, E>(
  edit self,
  edit tables: Rcu<Table, Callback>,
  step_count: Size,
  step: fn(edit Rcu<Table, Callback>, Int) fails E,
) fails E uses nothing {
  spec first_size = tables.processor_count()
  @taken = proof_only(Steps {})
  for done in 0..step_count {
    invariant @taken.same_size_count <= @taken.count == done
    invariant if @taken.same_size_count == done {
      @rng == stream.answered_times(old @rng, first_size, done)
    }

    size = tables.processor_count()
    processor = @rng.below(size)
    step(edit tables, processor) catch failure {
      tables.tick(processor)
      fail failure
    }

    tables.tick(processor)
    @taken = proof_only(
      Steps { count: done + 1, same_size_count: @taken.same_size_count + Int(size == first_size) }
    )
  }
}
