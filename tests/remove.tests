// Removing a table when its crop is over. test/misuse.sh has the calls that are then refused.
import ./helpers { Letters, all_awake, run, tick_all }

test "a removed table goes to its callback once, and its slot is used again" {
  var tables = Letters.new(2)
  tables.remove_table(tables.add_table('A'), 'A')
  expect tables.backlog() == 1
  expect run(edit tables) == "A" and tables.backlog() == 0
  expect run(edit tables) == ""
  _ = tables.add_table('X')
  expect tables.slot_count() == 1
}

test "a removal's callback takes its turn, and counts toward a run's limit" {
  var tables = Letters.new(2)
  (first, second) = (tables.add_table('A'), tables.add_table('X'))
  tables.publish(first, 'B', 'A')
  tables.remove_table(first, 'B')
  tables.publish(second, 'Y', 'X')
  expect tables.backlog() == 3 and tables.slot_count() == 4
  expect run(edit tables, 2) == "AB"
  expect run(edit tables) == "X" and tables.latest(second) == 'Y'
}

test "an id would be refused at once, and still would when another table has its slot" {
  var tables = Letters.new(2)
  first = tables.add_table('A')
  tables.remove_table(first, 'A')
  expect not tables.owns_table(first) and run(edit tables) == "A"
  second = tables.add_table('X')
  tables.wake(0)
  expect not tables.owns_table(first) and tables.owns_table(second)
  reading = tables.begin_read(0, second)
  expect tables.get(reading) == 'X'
  tables.end_read(reading)
}

test "removing one table leaves another to be read" {
  var tables: Letters = all_awake(2)
  (first, second) = (tables.add_table('A'), tables.add_table('X'))
  tables.end_read(tables.begin_read(0, first))
  tables.remove_table(first, 'A')
  tick_all(edit tables)
  expect run(edit tables) == "A"
  reading = tables.begin_read(1, second)
  expect tables.get(reading) == 'X'
  tables.end_read(reading)
}

test "a reader keeps a table that's removed, even midway through a grace period" {
  var tables: Letters = all_awake(2)
  id = tables.add_table('A')
  tables.publish(id, 'B', 'A')

  // Processor 0 has reported by the time that it picks up B.
  tables.tick(0)
  reading = tables.begin_read(0, id)
  tables.remove_table(id, 'B')
  for _ in 0..3 { tick_all(edit tables) }
  expect run(edit tables) == "A"
  for letter in "XY".chars { _ = tables.add_table(letter) }
  expect tables.owns_read(reading) and tables.get(reading) == 'B'
  tables.end_read(reading)
  expect run(edit tables) == "B"
}

test "a set-aside processor keeps back a removed table as it would a replaced one" {
  var tables = Letters.new(2)
  first = tables.add_table('A')
  tables.wake(0)
  early = tables.begin_read(0, first)
  if each(false, true) { tables.set_aside(0) }
  tables.remove_table(first, 'A')
  tables.set_aside(0)
  (second, unread) = (tables.add_table('X'), tables.add_table('Y'))
  late = tables.begin_read(0, second)
  tables.remove_table(second, 'X')
  tables.remove_table(unread, 'Y')
  expect run(edit tables) == "Y" and tables.get(early) == 'A' and tables.get(late) == 'X'
  tables.end_read(late)
  expect run(edit tables) == "X"
  tables.end_read(early)
  expect run(edit tables) == "A"
}

test "removals reach the waiting limit, so a stuck handler doesn't cost a slot for each crop" {
  var tables = Letters.new(2)
  tables.set_waiting_limit(3)
  tables.wake(0)
  stuck = tables.begin_read(0, tables.add_table('K'))
  for crop in 1..=100 {
    tables.remove_table(tables.add_table('A'), 'A')
    expect tables.set_aside_processors().has(0) == (crop >= 3)
    expect run(edit tables) == if crop > 3 { "A" } else { "" }
  }

  expect tables.slot_count() == 5 and tables.get(stuck) == 'K'
  tables.end_read(stuck)
  expect run(edit tables) == "AAA"
}
