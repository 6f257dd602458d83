// A law that's under an `if` would hold if no run met its condition. These runs do.

test "callbacks outlast readers who overlap, so that someone is always reading" {
  var history = History.new(3)
  id = history.add_table(0)
  _ = history.follow([:wake(0), :wake(1), :begin_read(0, id), :begin_read(1, id)])
  _ = history.follow([:publish(id, 1, 1), :publish(id, 2, 2)])

  // Processor 2 is idle, and the others never get a tick.
  turns: List<Step> = [:end_read(0), :begin_read(0, id), :end_read(0), :begin_read(1, id)]
  if each(true, false) {
    expect outlast_readers(edit history, turns, turns) and history.handed.size == 2
  } else {
    expect not outlast_readers(edit history, turns, turns[..2]) and history.handed.size == 1
  }

  history.close()
}
