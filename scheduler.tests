import ./tests/helpers { Letters, all_awake, run }

// The processors that are picked, over several calls with these numbers of steps.
fn order(seed: Int, step_counts: [Size]) -> List<Int> {
  var scheduler = Scheduler.new(seed), tables = Rcu<Int, Int>.new(10), picked = List<Int>()
  for step_count in step_counts {
    scheduler.run(edit tables, step_count, (edit _, processor) => picked.push(processor))
  }

  picked
}

test "a seed repeats its order, however the run is cut up" (seed: Int) {
  expect order(seed, [100]) == order(seed, [1, 0, 60, 39])
  expect order(seed, [100]) != order(seed +% 1, [100])
}

test "each processor gets its share of the steps" {
  picked = order(7, [10_000])
  for processor in 0..10 {
    expect 900 <= picked.count(each => each == processor) <= 1100
  }
}

test "a scheduler's ticks end a grace period, but not under a reader" {
  var scheduler = Scheduler.new(7), tables = all_awake<Text, Int>(100)
  id = tables.add_table("damp")
  reading = tables.begin_read(42, id)
  tables.publish(id, "dry", 1)
  scheduler.run(edit tables, 5000, (edit _, _) => {})
  expect tables.grace_periods == 0
  tables.end_read(reading)
  expect tables.grace_periods == 1
}

data Unplugged {}

test "a handler that always fails, and never reads, holds up no callback" {
  var scheduler = Scheduler.new(42), tables = all_awake<Text, Int>(8), ran = List<Int>()
  tables.publish(tables.add_table("damp"), "dry", 1)
  for _ in 0..100 {
    scheduler.run(edit tables, 100, (edit _, processor) => {
      if processor == 3 { fail Unplugged {} }
    }) catch _ {}
  }

  tables.run_callbacks((take callback, _) => ran.push(callback))
  expect ran == [1]
}

test "a read that's kept between failing steps holds up callbacks until it ends" {
  var scheduler = Scheduler.new(42), tables: Letters = all_awake(2)
  id = tables.add_table('A')
  kept = tables.begin_read(0, id)
  tables.publish(id, 'B', 'A')
  for _ in 0..100 {
    scheduler.run(edit tables, 10, (edit _, processor) => {
      if processor == 0 { fail Unplugged {} }
    }) catch _ {}
  }

  expect run(edit tables) == "" and tables.holdouts() == [0] and tables.get(kept) == 'A'
  tables.end_read(kept)
  expect run(edit tables) == "A"
}

type Remedy = nothing | setting_aside | waiting_limit

test "a read that's kept between failing steps holds up callbacks until it's set aside" {
  var scheduler = Scheduler.new(42), tables = all_awake<Int, Int>(8), ran = 0
  id = tables.add_table(0)
  kept = tables.begin_read(3, id)
  remedy = each(Remedy.all)
  if remedy is :waiting_limit { tables.set_waiting_limit(10) }
  for edition in 1..=200 {
    tables.publish(id, edition, edition)
    scheduler.run(edit tables, 100, (edit _, processor) => {
      if processor == 3 { fail Unplugged {} }
    }) catch _ {
      if remedy is :setting_aside { tables.set_aside(3) }
    }

    tables.run_callbacks((_, _) => { ran += 1 })
  }

  expect tables.get(kept) == 0
  if remedy is :nothing {
    expect ran == 0 and tables.slot_count() == 201
  } else {
    expect ran >= 175 and tables.slot_count() <= 25
  }

  tables.end_read(kept)
}

// What a handler does with its step, and whether it then fails.
data Turn { deed: Deed, is_failing: Bool }
type Deed = rest | wake | go_idle | publish

fn Deed.act(self, edit tables: Rcu<Int, Int>, processor: Int) {
  match self {
    :rest => {}
    :wake => tables.wake(processor)
    :go_idle => tables.go_idle(processor)
    :publish => tables.publish(tables.add_table(0), 1, 1)
  }
}

test "each step gets its processor and then its tick, whichever steps fail" (
  seed: Int,
  turns: List<Turn>,
) {
  var scheduler = Scheduler.new(seed), tables = Rcu<Int, Int>.new(10), failure_count = 0, done = 0
  var by_hand = Rcu<Int, Int>.new(10)
  picks = order(seed, [turns.size])
  while done < turns.size {
    scheduler.run(edit tables, turns.size - done, (edit rcu, processor) => {
      expect processor == picks[done] and rcu.grace_periods == by_hand.grace_periods
      turn = turns[done]
      done += 1
      turn.deed.act(edit rcu, processor)
      turn.deed.act(edit by_hand, processor)
      by_hand.tick(processor)
      if turn.is_failing { fail Unplugged {} }
    }) catch _ {
      failure_count += 1
    }
  }

  expect tables.grace_periods == by_hand.grace_periods
  expect failure_count == turns.count(turn => turn.is_failing)
}
