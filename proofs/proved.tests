// A law that's under an `if` would hold if no run met its condition. These runs do.

test "callbacks outlast readers who overlap, so that someone is always reading" {
  var history = History.new(3)
  id = history.add_table(0)
  _ = history.follow([:wake(0), :wake(1), :begin_read(0, id), :begin_read(1, id)])
  _ = history.follow([:publish(id, 1), :publish(id, 2)])

  // Processor 2 is idle, and the others never get a tick.
  turns: List<Step> = [:end_read(0), :begin_read(0, id), :end_read(0), :begin_read(1, id)]
  if each(true, false) {
    expect outlast_readers(edit history, turns, turns) and history.handed.size == 2
  } else {
    expect not outlast_readers(edit history, turns, turns[..2]) and history.handed.size == 1
  }

  history.close()
}

test "an Rcu takes another's id or read for its own only if they share a stamp" {
  var tables = Rcu<Int, Int>.with_stamp(1, 7)
  tables.wake(0)
  stamp = each(7, 8)
  expect is_taken_for_own(edit tables, Rcu.with_stamp(1, stamp), 7, 0) == (stamp == 7)
}

test "callbacks outlast a stuck reader that's set aside, but for those that it keeps back" {
  var history = History.new(2)
  id = history.add_table(0)
  _ = history.follow([:wake(0), :wake(1), :begin_read(0, id), :set_aside(0)])
  _ = history.follow([:publish(id, 1), :publish(id, 2)])

  // Processor 0 takes no more steps until the end.
  expect outlast_readers(edit history, [:tick(1)], [:tick(1)])
  expect history.handed.map(update => update.replaced) == [1]
  _ = history.follow([:end_read(0), :run_callbacks(none, none)])
  expect history.handed.map(update => update.replaced) == [1, 0]
  history.close()
}

test "a removal's callback outlasts the table's reader" {
  var history = History.new(1)
  id = history.add_table(7)
  _ = history.follow([:wake(0), :begin_read(0, id), :remove_table(id)])
  expect outlast_readers(edit history, [:end_read(0)], [:tick(0)])
  expect history.handed.map(update => update.replaced) == [7]
  history.close()
}
