// Ending one grace period and starting the next.

part of rcu

// A `simd fn` isn't inlined in ordinary code, so a handler's loop has the registers to itself.
simd fn Rcu.report_upward(edit self, processor: Int) {
  claim @ledger() == (old self).ledger().passed(processor)

  @tree.report(processor)
  @advance()
}

// Ends the grace period if the root is empty, and starts another if callbacks need one.
fn Rcu.advance(edit self) {
  claim @ledger() == (old self).ledger().settled()

  if not @tree.is_clear() { return }
  @end_period()
  if @batches.next_count() == 0 { return }
  @batches.start_period()
  @tree.start_period()

  // If every processor is idle, no report will come to end this one.
  if @tree.is_clear() { @end_period() }
}

fn Rcu.end_period(edit self) {
  if @batches.waiting_count == 0 { return }
  @batches.end_period()
  @grace_periods += 1
}
