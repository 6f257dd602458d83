test "a history has each callback that was handed back, even one that failed" {
  var history = History.new(1)
  id = history.add_table(10)
  for n in 1..=3 { history.apply(:publish(id, 10 + n)) }
  history.apply(:run_callbacks(none, 1))
  expect history.handed
    == [Update { callback: 0, replaced: 10 }, Update { callback: 1, replaced: 11 }]
  history.apply(:run_callbacks(none, 1))
  expect history.handed == history.left
  history.close()
}
