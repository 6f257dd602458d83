// Carrying on past a handler that's stuck in a read.
import rcu { Read, TableId }
import ./helpers { Letters, all_awake, run }

// It starts with one table, A.
type Shelf { rcu: Letters, id: TableId }

fn Shelf.new(awake_count: Size) -> Shelf {
  var tables: Letters = all_awake(awake_count)
  id = tables.add_table('A')
  Shelf { rcu: tables, id }
}

fn Shelf.publish(edit self, letters: Str) {
  for letter in letters.chars {
    replaced = @rcu.latest(@id)
    @rcu.publish(@id, letter, replaced)
  }
}

test "periods go on without a stuck reader, which keeps back only what it could have" {
  var shelf = Shelf.new(2)
  stuck = shelf.rcu.begin_read(0, shelf.id)
  shelf.publish("B")
  shelf.rcu.tick(1)
  shelf.publish("C")
  shelf.rcu.set_aside(0)
  expect shelf.rcu.grace_periods == 1 and shelf.rcu.holdouts() == [1]
  expect shelf.rcu.set_aside_processors() == [0]
  shelf.rcu.tick(1)
  expect shelf.rcu.grace_periods == 2 and run(edit shelf.rcu) == ""
  for letter in ["D", "E"] {
    shelf.publish(letter)
    shelf.rcu.tick(1)
  }

  expect run(edit shelf.rcu) == "D" and shelf.rcu.backlog() == 3 and shelf.rcu.get(stuck) == 'A'
  shelf.rcu.end_read(stuck)
  expect shelf.rcu.set_aside_processors() == [] and run(edit shelf.rcu) == "ABC"
  shelf.publish("F")
  expect shelf.rcu.holdouts() == [0, 1]
}

test "a read that begins on a set-aside processor keeps back only its own table" {
  var shelf = Shelf.new(1)
  first = shelf.rcu.begin_read(0, shelf.id)
  shelf.rcu.set_aside(0)
  shelf.publish("BC")
  second = shelf.rcu.begin_read(0, shelf.id)
  expect shelf.rcu.get(second) == 'C'

  // Setting it aside again doesn't widen what it keeps back, and waking it changes nothing.
  if each(false, true) {
    shelf.rcu.set_aside(0)
    shelf.rcu.wake(0)
  }

  shelf.publish("DE")
  expect run(edit shelf.rcu) == "BD"
  shelf.rcu.end_read(first)
  expect shelf.rcu.set_aside_processors() == [0] and run(edit shelf.rcu) == "A"
  expect shelf.rcu.get(second) == 'C'
  shelf.rcu.end_read(second)
  expect run(edit shelf.rcu) == "C" and shelf.rcu.set_aside_processors() == []
}

test "a callback that's kept back doesn't count toward a run's limit" {
  var shelf = Shelf.new(2)
  first = shelf.rcu.begin_read(0, shelf.id)
  second = shelf.rcu.begin_read(1, shelf.id)
  for processor in 0..2 { shelf.rcu.set_aside(processor) }
  shelf.publish("BCDE")
  expect run(edit shelf.rcu, 1) == "B"
  shelf.rcu.end_read(first)
  expect run(edit shelf.rcu, 1) == "C"
  shelf.rcu.end_read(second)
  expect run(edit shelf.rcu) == "AD"
}

test "each table that was the latest is kept back, but not one that was safe or came later" {
  var shelf = Shelf.new(1)
  shelf.publish("B")
  shelf.rcu.tick(0)
  unread = shelf.rcu.add_table('X')
  stuck = shelf.rcu.begin_read(0, shelf.id)
  shelf.rcu.set_aside(0)
  later = shelf.rcu.add_table('Y')
  shelf.rcu.publish(unread, 'Z', 'X')
  shelf.rcu.publish(later, 'Z', 'Y')
  expect run(edit shelf.rcu) == "AY"
  shelf.rcu.end_read(stuck)
  expect run(edit shelf.rcu) == "X"
}

data Jammed {}

test "a kept-back callback that fails has run, and the others stay" {
  var shelf = Shelf.new(1)
  stuck = shelf.rcu.begin_read(0, shelf.id)
  shelf.publish("BC")
  shelf.rcu.set_aside(0)
  expect run(edit shelf.rcu) == ""
  shelf.rcu.end_read(stuck)
  expect shelf.rcu.run_callbacks((_, _) => fail Jammed {}) fails Jammed {}
  expect run(edit shelf.rcu) == "B" and shelf.rcu.backlog() == 0
}

test "the update that reaches the waiting limit sets aside that period's holdouts" {
  var shelf = Shelf.new(2)
  shelf.rcu.set_waiting_limit(3)
  stuck = shelf.rcu.begin_read(0, shelf.id)
  shelf.publish("BC")
  expect shelf.rcu.holdouts() == [0, 1] and shelf.rcu.set_aside_processors() == []
  shelf.publish("D")
  expect shelf.rcu.grace_periods == 1 and shelf.rcu.set_aside_processors() == [0]
  expect shelf.rcu.holdouts() == [1]
  shelf.rcu.tick(1)
  expect run(edit shelf.rcu) == ""
  shelf.rcu.end_read(stuck)
  expect run(edit shelf.rcu) == "ABC"
}

test "a limit does nothing until the next update, and can be changed or removed" {
  var shelf = Shelf.new(1)
  stuck = shelf.rcu.begin_read(0, shelf.id)
  shelf.publish("BC")
  shelf.rcu.set_waiting_limit(1)
  _ = shelf.rcu.add_table('X')
  shelf.rcu.tick(0)
  expect run(edit shelf.rcu) == "" and shelf.rcu.holdouts() == [0]
  limit = each(none, some(3), some(4))
  shelf.rcu.set_waiting_limit(limit)
  shelf.publish("D")
  expect shelf.rcu.set_aside_processors().has(0) == (limit == 3)
  shelf.rcu.end_read(stuck)
}

test "callbacks that are ready or kept back don't count toward the waiting limit" {
  var shelf = Shelf.new(2)
  stuck = shelf.rcu.begin_read(0, shelf.id)
  shelf.publish("BCD")
  shelf.rcu.set_aside(0)
  for _ in 0..2 { shelf.rcu.tick(1) }
  if each(false, true) { expect run(edit shelf.rcu) == "" }
  shelf.rcu.set_waiting_limit(2)
  shelf.publish("E")
  expect shelf.rcu.holdouts() == [1] and shelf.rcu.grace_periods == 2
  shelf.rcu.end_read(stuck)
}

// Publishes B to G, while processor 0 begins each read before it ends the last. Returns what a run
// gives after each, and the read that's still open.
fn Shelf.publish_under_overlapping_reads(edit self) -> (List<Text>, Read) {
  var reading = @rcu.begin_read(0, @id), given = List<Text>()
  for letter in ["B", "C", "D", "E", "F", "G"] {
    @publish(letter)
    newer = @rcu.begin_read(0, @id)
    @rcu.end_read(replace(edit reading, newer))
    given.push(run(edit @rcu))
  }

  (given, reading)
}

test "reads that always overlap hold up every callback, if there's no waiting limit" {
  var shelf = Shelf.new(1)
  (given, last) = shelf.publish_under_overlapping_reads()
  expect given == ["", "", "", "", "", ""]
  expect shelf.rcu.backlog() == 6 and shelf.rcu.slot_count() == 7 and shelf.rcu.holdouts() == [0]
  shelf.rcu.end_read(last)
  expect run(edit shelf.rcu) == "A"
  shelf.rcu.tick(0)
  expect run(edit shelf.rcu) == "BCDEF"
}

test "a waiting limit keeps callbacks running under reads that always overlap" {
  var shelf = Shelf.new(1)
  shelf.rcu.set_waiting_limit(3)
  (given, last) = shelf.publish_under_overlapping_reads()
  expect given == ["", "", "ABC", "D", "E", "F"]
  expect shelf.rcu.backlog() == 0 and shelf.rcu.slot_count() == 4
  expect shelf.rcu.set_aside_processors() == [0]
  shelf.rcu.end_read(last)
  expect shelf.rcu.set_aside_processors() == []
}

test "a waiting limit reports for a processor that's never ticked, and doesn't set it aside" {
  var shelf = Shelf.new(1)
  shelf.rcu.set_waiting_limit(2)
  for (letter, expected) in [("B", ""), ("C", "A"), ("D", "B")] {
    shelf.publish(letter)
    expect run(edit shelf.rcu) == expected
  }

  expect shelf.rcu.set_aside_processors() == [] and shelf.rcu.holdouts() == [0]
  expect shelf.rcu.slot_count() == 3
}

test "reads that are begun and left open grow the pool, despite a waiting limit" {
  var shelf = Shelf.new(1), reads = List<Read>(), given = List<Text>()
  shelf.rcu.set_waiting_limit(1)
  for letter in ["B", "C", "D", "E", "F"] {
    reads.push(shelf.rcu.begin_read(0, shelf.id))
    shelf.publish(letter)
    expect run(edit shelf.rcu) == ""
  }

  expect shelf.rcu.slot_count() == 6
  reads.reverse()
  for reading in take reads {
    shelf.rcu.end_read(reading)
    given.push(run(edit shelf.rcu))
  }

  expect given == ["E", "D", "C", "", "AB"]
}

test "a table and a callback that are none are kept back and handed over like any others" {
  var tables = all_awake<Int?, Int?>(1), given = List<(Int?, Int?)>()
  id = tables.add_table(none)
  stuck = tables.begin_read(0, id)
  tables.set_aside(0)
  tables.publish(id, 7, none)
  tables.run_callbacks((take callback, take table) => given.push((callback, table)))
  expect given == [] and tables.backlog() == 1 and tables.get(stuck) is none
  tables.end_read(stuck)
  tables.run_callbacks((take callback, take table) => given.push((callback, table)))
  expect given == [(none, none)] and tables.latest(id) == 7 and tables.slot_count() == 2
}
