import system { FakeLog, FakeStdout }

test "the old table is reclaimed only after its reader finishes" {
  var stdout = FakeStdout.new()
  with Console = edit stdout, Log = FakeLog.new() { main() }
  expect stdout.out.starts_with("""
    Processor 0 begins a read, and the grower switches to pinning.
      at 80% humidity, processor 0 mists at 0%
      and processor 1, which began later, at 100%
    Processor 1 finishes.
      callbacks waiting: 1
    Processor 0 finishes, which ends the grace period.
      reclaimed the colonizing table
      callbacks waiting: 0
    """)
}
