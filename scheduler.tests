// The processors that are picked, over several calls with these numbers of steps.
fn order(seed: Int, step_counts: [Size]) -> List<Int> {
  var scheduler = Scheduler.new(seed), tables = Rcu<Int, Int>.new(10), picked = List<Int>()
  for step_count in step_counts {
    scheduler.run(edit tables, step_count, (edit _, processor) => picked.push(processor))
  }

  picked
}

test "a seed repeats its order, however the run is cut up" (seed: Int) {
  expect order(seed, [100]) == order(seed, [1, 0, 60, 39])
  expect order(seed, [100]) != order(seed +% 1, [100])
}

test "each processor gets its share of the steps" {
  picked = order(7, [10_000])
  for processor in 0..10 {
    expect 900 <= picked.count(each => each == processor) <= 1100
  }
}

test "its ticks end a grace period, but not under a reader" {
  var scheduler = Scheduler.new(7), tables = Rcu<Text, Int>.new(100)
  for processor in 0..100 { tables.wake(processor) }
  id = tables.add_table("damp")
  reading = tables.begin_read(42, id)
  tables.publish(id, "dry", 1)
  scheduler.run(edit tables, 5000, (edit _, _) => {})
  expect tables.grace_periods == 0
  tables.end_read(reading)
  expect tables.grace_periods == 1
}

data Unplugged {}

test "a handler that always fails, and never reads, holds up no callback" {
  var scheduler = Scheduler.new(42), tables = Rcu<Text, Int>.new(8), ran = List<Int>()
  for processor in 0..8 { tables.wake(processor) }
  tables.publish(tables.add_table("damp"), "dry", 1)
  for _ in 0..100 {
    scheduler.run(edit tables, 100, (edit _, processor) => {
      if processor == 3 { fail Unplugged {} }
    }) catch _ {}
  }

  tables.run_callbacks((take callback, _) => ran.push(callback))
  expect ran == [1]
}
