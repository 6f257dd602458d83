fn drain(edit batches: Batches<Int>) -> List<Int> {
  var taken = List<Int>()
  while batches.ready_count > 0 { taken.push(batches.remove(batches.front)) }
  taken
}

test "one period serves all that came before it, and nothing that came during it" {
  var batches = Batches<Int>.new()
  batches.add(1)
  batches.add(2)
  batches.start_period()
  batches.add(3)
  expect drain(edit batches) == []
  batches.end_period()
  expect drain(edit batches) == [1, 2] and batches.next_count() == 1
  batches.start_period()
  batches.end_period()
  expect drain(edit batches) == [3]
}

test "callbacks that are ready can be left while later periods go by" {
  var batches = Batches<Int>.new()
  for item in 1..=3 {
    batches.add(item)
    batches.start_period()
    if item < 3 { batches.end_period() }
  }

  expect drain(edit batches) == [1, 2] and batches.waiting_count == 1
}

test "a callback that's passed over keeps its number, and doesn't block those behind it" {
  var batches = Batches<Int>.new()
  for item in 10..13 { batches.add(item) }
  batches.start_period()
  batches.end_period()
  batches.pass_over()
  expect drain(edit batches) == [11, 12] and batches.size() == 1
  expect batches.get(0) == 10 and batches.get(1) is none
  expect batches.remove(0) == 10 and batches.size() == 0
  expect batches.safe_count() == 3 and batches.added_count() == 3
}
