// Finding the oldest callback that can run, past those that are kept back.

part of rcu

type Reclaimed<Table: Owned, Callback: Owned> { number: Size, callback: Callback, table: Table }

// Removes the oldest callback that can run, with its table. Most runs find nothing ready, so
// `simd` keeps this out of a handler's loop.
simd fn Rcu.reclaim_next(edit self) -> Reclaimed<Table, Callback>? {
  proved require @batches.has_ready()
  claim @has_only_reclaimed(old self)
  claim @ledger() == (old self).ledger().reclaimed(Int(result is not none))
  claim if (old self).is_plain() { @is_plain() }
  claim if @has_nobody_aside() { result is not none }
  claim if result is some(Reclaimed { number, callback, table }) {
    (old self).can_run(number) and (old self).owes(number, callback, table) and every other: Size {
      @is_owed(other) == (other != number and (old self).is_owed(other))
        and (other >= number or not (old self).can_run(other))
    }
  } else {
    every number: Size {
      @is_owed(number) == (old self).is_owed(number) and not @can_run(number)
    }
  }

  // With nobody set aside, any one that's ready can run. This names one for the prover.
  spec ready = if @batches.ready_count > 0 {
    @batches.front
  } else {
    @batches.passed_over.keys()[0]
  }

  prove @can_run(ready) or @is_kept_back(ready)

  number = if @keepers.is_empty() and @batches.passed_over.is_empty() {
    @batches.front
  } else {
    try first_not_kept(edit @batches, edit @waitlist, @keepers)
  }

  Retired { slot, callback } = @batches.remove(number)
  Reclaimed { number, callback, table: @pool.release(slot) }
}

// The number of the oldest callback that can run. Any that it passes over join the waitlist.
fn first_not_kept<Callback: Owned>(
  edit batches: Batches<Retired<Callback>>,
  edit waitlist: Waitlist,
  keepers: Keepers,
) -> Size? {
  proved require is_filed(batches, waitlist, keepers, none)
  proved require every number, retired in batches.passed_over {
    keepers.callback_of(retired.slot) == number
  }

  claim is_filed(batches, waitlist, keepers, result)
  claim batches.has_same_batches(old batches) and batches.size() == (old batches).size()
  claim every number: Size { identical(batches.get(number), (old batches).get(number)) }
  claim if result is some(number) { can_run(batches, keepers, number) }
  claim every number: Size {
    if can_run(batches, keepers, number) { result is some(oldest) and oldest <= number }
  }

  // Those that were passed over before are older than any in the queue.
  waitlist.sort_released(keepers)
  while waitlist.take_due() is some(number) {
    invariant is_filed(batches, waitlist, keepers, none) and waitlist.is_sorted_out()

    retired = batches.passed_over.get(number) else panic("it has yet to run")
    keeper = keepers.keeper_of(retired.slot) else return number
    waitlist.block(number, keeper)
  }

  while batches.ready_count > 0 {
    invariant is_filed(batches, waitlist, keepers, none)
    invariant every number in 0..batches.front { not can_run(batches, keepers, number) }
    invariant batches.has_same_batches(old batches) and batches.size() == (old batches).size()
    invariant every number: Size { identical(batches.get(number), (old batches).get(number)) }

    keeper = keepers.keeper_of(batches.queue[0].slot) else return batches.front
    waitlist.block(batches.front, keeper)
    batches.pass_over()
  }

  none
}
