// Setting processors aside, and making them ordinary again. The Keepers count their reads
// meanwhile.

part of rcu

// Sets a processor aside or reports for it, and leaves the caller to end the period.
fn Rcu.stop_waiting_for(edit self, processor: Int) {
  claim @has_only_set_aside(old self)
  claim identical(@batches, old @batches) and @grace_periods == old @grace_periods
  claim every p in 0..@processor_count() {
    @tree.is_holdout(p) == ((old @tree).is_holdout(p) and p != processor)
      and @is_aside(p) == ((old self).is_aside(p) or (p == processor and @open_read_count(p) > 0))
  }

  spec before = (old self).ledger()
  claim @ledger().is_holdout == before.is_holdout.with_item_at(processor, false)
  claim @ledger().is_enrolled
    == if old @activity[processor] > 0 {
      before.is_enrolled.with_item_at(processor, false)
    } else {
      before.is_enrolled
    }

  read_count = @activity[processor]
  if read_count <= 0 { return @tree.report(processor) }
  @keepers.set_aside(processor, read_count, @batches.safe_count())
  @activity[processor] = aside
  @tree.withdraw(processor)
}

// This ends the current period, and leaves the next one's holdouts alone. Few updates reach the
// limit, so `simd` keeps it from being inlined with `publish` in a caller's loop.
simd fn Rcu.set_holdouts_aside(edit self) {
  claim @has_cut_short(old self, (old self).ledger())
  claim @is_moving() and @has_only_set_aside(old self)

  @stop_waiting_for_all()
  prove @ledger() == Ledger {
    ..(old self).ledger(),
    is_enrolled: @ledger().is_enrolled,
    is_holdout: (old self).ledger().is_holdout.map(_ => false),
  }

  @advance()
}

fn Rcu.stop_waiting_for_all(edit self) {
  claim @has_only_set_aside(old self) and @has_let_off(old self, @processor_count())
  claim identical(@batches, old @batches) and @grace_periods == old @grace_periods

  holdouts = @holdouts()
  for at, processor in holdouts {
    invariant @has_only_set_aside(old self)
    invariant @has_let_off(old self, holdouts.get(at) else @processor_count())

    @stop_waiting_for(processor)
  }
}

// Ends a read of a processor that's set aside, and makes it ordinary again if that was its last.
// This is rare, so `simd` keeps it from being inlined with `end_read` in a handler's loop.
simd fn Rcu.end_read_aside(edit self, processor: Int, slot: Size, is_late: Bool) {
  claim (old self).is_aside(processor) and @has_counted(old self, processor, slot, is_late, -1)
  claim @keeps_protecting(old self) and @keeps_back_the_same(old self)
  claim identical(self, Rcu {
    ..old self,
    activity: @activity,
    tree: @tree,
    keepers: @keepers,
    waitlist: @waitlist,
  })

  claim every p: Int {
    @activity.get(p) == (old @activity).get(p) or (p == processor and @activity[p] == 0)
  }

  claim every p in 0..@processor_count() { @tree.is_holdout(p) == (old @tree).is_holdout(p) }
  claim @ledger()
    == if @is_aside(processor) {
      (old self).ledger()
    } else {
      (old self).ledger().enrolled(processor)
    }

  if @activity[processor] != aside { panic("a processor counts each of its open reads") }
  ended = if is_late {
    @keepers.end_late_read(processor, slot)
  } else {
    @keepers.end_early_read(processor)
  }

  if ended is some(keeper) { @waitlist.release(keeper) }
  if not @keepers.restore(processor) { return }
  @activity[processor] = 0
  @tree.enroll(processor)
}
