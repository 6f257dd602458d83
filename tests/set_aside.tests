// Carrying on past a handler that's stuck in a read.
import rcu { TableId }
import ./helpers { Letters, all_awake, run }

// It starts with one table, A.
type Shelf { rcu: Letters, id: TableId }

fn Shelf.new(awake_count: Size) -> Shelf {
  var tables: Letters = all_awake(awake_count)
  id = tables.add_table('A')
  Shelf { rcu: tables, id }
}

fn Shelf.publish(edit self, letters: Str) {
  for letter in letters.chars {
    replaced = @rcu.latest(@id)
    @rcu.publish(@id, letter, replaced)
  }
}

test "periods go on without a stuck reader, which keeps back only what it could have" {
  var shelf = Shelf.new(2)
  stuck = shelf.rcu.begin_read(0, shelf.id)
  shelf.publish("B")
  shelf.rcu.tick(1)
  shelf.publish("C")
  shelf.rcu.set_aside(0)
  expect shelf.rcu.grace_periods == 1 and shelf.rcu.holdouts() == [1]
  expect shelf.rcu.set_aside_processors() == [0]
  shelf.rcu.tick(1)
  expect shelf.rcu.grace_periods == 2 and run(edit shelf.rcu) == ""
  for letter in ["D", "E"] {
    shelf.publish(letter)
    shelf.rcu.tick(1)
  }

  expect run(edit shelf.rcu) == "D" and shelf.rcu.backlog() == 3 and shelf.rcu.get(stuck) == 'A'
  shelf.rcu.end_read(stuck)
  expect shelf.rcu.set_aside_processors() == [] and run(edit shelf.rcu) == "ABC"
  shelf.publish("F")
  expect shelf.rcu.holdouts() == [0, 1]
}

test "a read that begins on a set-aside processor keeps back only its own table" {
  var shelf = Shelf.new(1)
  first = shelf.rcu.begin_read(0, shelf.id)
  shelf.rcu.set_aside(0)
  shelf.publish("BC")
  second = shelf.rcu.begin_read(0, shelf.id)
  expect shelf.rcu.get(second) == 'C'

  // Setting it aside again doesn't widen what it keeps back, and waking it changes nothing.
  if each(false, true) {
    shelf.rcu.set_aside(0)
    shelf.rcu.wake(0)
  }

  shelf.publish("DE")
  expect run(edit shelf.rcu) == "BD"
  shelf.rcu.end_read(first)
  expect shelf.rcu.set_aside_processors() == [0] and run(edit shelf.rcu) == "A"
  expect shelf.rcu.get(second) == 'C'
  shelf.rcu.end_read(second)
  expect run(edit shelf.rcu) == "C" and shelf.rcu.set_aside_processors() == []
}

test "a callback that's kept back doesn't count toward a run's limit" {
  var shelf = Shelf.new(2)
  first = shelf.rcu.begin_read(0, shelf.id)
  second = shelf.rcu.begin_read(1, shelf.id)
  for processor in 0..2 { shelf.rcu.set_aside(processor) }
  shelf.publish("BCDE")
  expect run(edit shelf.rcu, 1) == "B"
  shelf.rcu.end_read(first)
  expect run(edit shelf.rcu, 1) == "C"
  shelf.rcu.end_read(second)
  expect run(edit shelf.rcu) == "AD"
}

test "each table that was the latest is kept back, but not one that was safe or came later" {
  var shelf = Shelf.new(1)
  shelf.publish("B")
  shelf.rcu.tick(0)
  unread = shelf.rcu.add_table('X')
  stuck = shelf.rcu.begin_read(0, shelf.id)
  shelf.rcu.set_aside(0)
  later = shelf.rcu.add_table('Y')
  shelf.rcu.publish(unread, 'Z', 'X')
  shelf.rcu.publish(later, 'Z', 'Y')
  expect run(edit shelf.rcu) == "AY"
  shelf.rcu.end_read(stuck)
  expect run(edit shelf.rcu) == "X"
}

data Jammed {}

test "a kept-back callback that fails has run, and the others stay" {
  var shelf = Shelf.new(1)
  stuck = shelf.rcu.begin_read(0, shelf.id)
  shelf.publish("BC")
  shelf.rcu.set_aside(0)
  expect run(edit shelf.rcu) == ""
  shelf.rcu.end_read(stuck)
  expect shelf.rcu.run_callbacks((_, _) => fail Jammed {}) fails Jammed {}
  expect run(edit shelf.rcu) == "B" and shelf.rcu.backlog() == 0
}

test "the update that reaches the waiting limit sets aside that period's holdouts" {
  var shelf = Shelf.new(2)
  shelf.rcu.set_waiting_limit(3)
  stuck = shelf.rcu.begin_read(0, shelf.id)
  shelf.publish("BC")
  expect shelf.rcu.holdouts() == [0, 1] and shelf.rcu.set_aside_processors() == []
  shelf.publish("D")
  expect shelf.rcu.grace_periods == 1 and shelf.rcu.set_aside_processors() == [0]
  expect shelf.rcu.holdouts() == [1]
  shelf.rcu.tick(1)
  expect run(edit shelf.rcu) == ""
  shelf.rcu.end_read(stuck)
  expect run(edit shelf.rcu) == "ABC"
}

test "a limit does nothing until the next update, and can be changed or removed" {
  var shelf = Shelf.new(1)
  stuck = shelf.rcu.begin_read(0, shelf.id)
  shelf.publish("BC")
  shelf.rcu.set_waiting_limit(1)
  _ = shelf.rcu.add_table('X')
  shelf.rcu.tick(0)
  expect run(edit shelf.rcu) == "" and shelf.rcu.holdouts() == [0]
  limit = each(none, some(3), some(4))
  shelf.rcu.set_waiting_limit(limit)
  shelf.publish("D")
  expect shelf.rcu.set_aside_processors().has(0) == (limit == 3)
  shelf.rcu.end_read(stuck)
}

test "callbacks that are ready or kept back don't count toward the waiting limit" {
  var shelf = Shelf.new(2)
  stuck = shelf.rcu.begin_read(0, shelf.id)
  shelf.publish("BCD")
  shelf.rcu.set_aside(0)
  for _ in 0..2 { shelf.rcu.tick(1) }
  if each(false, true) { expect run(edit shelf.rcu) == "" }
  shelf.rcu.set_waiting_limit(2)
  shelf.publish("E")
  expect shelf.rcu.holdouts() == [1] and shelf.rcu.grace_periods == 2
  shelf.rcu.end_read(stuck)
}
