import ./tests/helpers { all_awake, tick_all }

// In these tests a table is its name, and a callback is a number.
type Names = Rcu<Text, Int>

fn reclaimed(edit rcu: Names) -> List<(Int, Text)> {
  var ran = List<(Int, Text)>()
  rcu.run_callbacks((take callback, take table) => ran.push((callback, table)))
  ran
}

test "a reader keeps its table, while a later one gets the new table" {
  var rcu: Names = all_awake(2)
  id = rcu.add_table("damp")
  early = rcu.begin_read(0, id)
  rcu.publish(id, "dry", 1)
  late = rcu.begin_read(1, id)
  expect rcu.get(early) == "damp" and rcu.get(late) == "dry" and rcu.latest(id) == "dry"
  rcu.end_read(late)
  tick_all(edit rcu)
  expect reclaimed(edit rcu) == [] and rcu.get(early) == "damp"
  rcu.end_read(early)
  expect reclaimed(edit rcu) == [(1, "damp")]
  expect reclaimed(edit rcu) == [] and rcu.backlog() == 0
}

test "a table that's retired midway through a grace period waits for the next one" {
  var rcu: Names = all_awake(2)
  id = rcu.add_table("first")
  rcu.publish(id, "second", 1)

  // Processor 0 has reported by the time that it picks up the second table.
  rcu.tick(0)
  reading = rcu.begin_read(0, id)
  rcu.publish(id, "third", 2)
  for _ in 0..3 { tick_all(edit rcu) }
  expect reclaimed(edit rcu) == [(1, "first")] and rcu.get(reading) == "second"
  rcu.end_read(reading)
  expect reclaimed(edit rcu) == [(2, "second")]
}

test "a processor that wakes midway doesn't hold up that period, but is protected" {
  var rcu = Names.new(2)
  id = rcu.add_table("first")
  rcu.wake(0)
  rcu.publish(id, "second", 1)
  rcu.wake(1)
  reading = rcu.begin_read(1, id)
  rcu.publish(id, "third", 2)
  rcu.go_idle(0)
  expect reclaimed(edit rcu) == [(1, "first")] and rcu.get(reading) == "second"
  rcu.end_read(reading)
  expect reclaimed(edit rcu) == [(2, "second")]
}

test "a processor reports only when its last read ends, in either order" {
  var rcu: Names = all_awake(1)
  humidity = rcu.add_table("damp")
  airflow = rcu.add_table("still")
  var first = rcu.begin_read(0, humidity), last = rcu.begin_read(0, airflow)
  if each(false, true) { swap(edit first, edit last) }
  rcu.publish(airflow, "breezy", 1)
  rcu.end_read(first)
  rcu.tick(0)
  expect reclaimed(edit rcu) == []
  rcu.end_read(last)
  expect reclaimed(edit rcu) == [(1, "still")] and rcu.latest(humidity) == "damp"
}

test "with every processor idle, a callback is ready at once" {
  var rcu = Names.new(300)
  id = rcu.add_table("damp")
  rcu.publish(id, "dry", 1)
  expect reclaimed(edit rcu) == [(1, "damp")]
}

test "the last processor to go idle leaves no batch behind" {
  var rcu: Names = all_awake(300)
  id = rcu.add_table("first")
  rcu.publish(id, "second", 1)
  rcu.publish(id, "third", 2)
  for processor in 0..300 { rcu.go_idle(processor) }
  expect reclaimed(edit rcu) == [(1, "first"), (2, "second")] and rcu.grace_periods == 2
}

test "one grace period serves a thousand updates" {
  var rcu: Names = all_awake(1)
  id = rcu.add_table("0")
  for n in 1..=1001 { rcu.publish(id, "{n}", n) }
  rcu.tick(0)
  expect reclaimed(edit rcu).size == 1 and rcu.grace_periods == 1
  rcu.tick(0)
  expect reclaimed(edit rcu).size == 1000 and rcu.grace_periods == 2
}

test "a steady turnover of tables needs no more slots" {
  var rcu: Names = all_awake(3)
  id = rcu.add_table("0")
  for n in 1..=100 {
    rcu.publish(id, "{n}", n)
    tick_all(edit rcu)
    expect reclaimed(edit rcu) == [(n, "{n - 1}")]
  }

  expect rcu.slot_count() == 2
}

data Jammed {}

test "a limit or a failure leaves the other callbacks for later" {
  var rcu = Names.new(1), ran = List<Int>()
  id = rcu.add_table("0")
  for n in 1..=4 { rcu.publish(id, "{n}", n) }
  rcu.run_callbacks(0, (take callback, _) => ran.push(callback))
  rcu.run_callbacks(2, (take callback, _) => ran.push(callback))
  expect ran == [1, 2]
  expect rcu.run_callbacks((_, _) => fail Jammed {}) fails Jammed {}
  expect reclaimed(edit rcu) == [(4, "3")]
}

fn discard(take _rcu: Names) {}

test "an Rcu can be dropped with a backlog, and those callbacks never run" {
  var rcu = Names.new(1), ran = List<Text>()
  id = rcu.add_table("A")
  rcu.publish(id, "B", 1)
  rcu.publish(id, "C", 2)
  rcu.run_callbacks(1, (_, take table) => ran.push(table))
  expect ran == ["A"] and rcu.backlog() == 1
  discard(rcu)
  expect ran == ["A"]
}

fn keep_as_spare(take table: Text, edit spares: List<Text>) { spares.push(table) }

test "a callback can be a stored function" {
  var rcu = Rcu<Text, fn(take Text, edit List<Text>)>.new(1), spares = List<Text>()
  rcu.publish(rcu.add_table("damp"), "dry", keep_as_spare)
  rcu.run_callbacks((take callback, take table) => callback(table, edit spares))
  expect spares == ["damp"]
}

test "two Rcus that have had the same calls still know their own reads and ids" {
  var first: Names = all_awake(1), second: Names = all_awake(1)
  (first_id, second_id) = (first.add_table("damp"), second.add_table("damp"))
  reading = first.begin_read(0, first_id)
  expect first.owns_read(reading) and not second.owns_read(reading)
  expect second.owns_table(second_id) and not second.owns_table(first_id)
  first.end_read(reading)
}

test "an Rcu can be given its stamp" {
  var first = Names.with_stamp(1, 1)
  id = first.add_table("damp")
  expect first.owns_table(id) and not Names.with_stamp(1, 2).owns_table(id)
}

test "the holdouts are the processors that the current period is still waiting for" {
  var rcu = Names.new(5000)
  id = rcu.add_table("A")
  for processor in [4999, 3, 70] { rcu.wake(processor) }
  expect rcu.holdouts() == []
  reading = rcu.begin_read(70, id)
  rcu.publish(id, "B", 1)
  expect rcu.holdouts() == [3, 70, 4999]
  rcu.tick(3)
  rcu.tick(70)
  rcu.wake(8)
  expect rcu.holdouts() == [70, 4999]
  rcu.set_aside(4999)
  expect rcu.holdouts() == [70] and rcu.set_aside_processors() == []
  rcu.end_read(reading)
  expect rcu.holdouts() == [] and reclaimed(edit rcu) == [(1, "A")]
}
