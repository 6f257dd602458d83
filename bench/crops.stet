// Times a table for each crop, one crop at a time, beside a table that stays.
import cli
import ../rcu { Rcu }

// Times adding a table, replacing it, removing it and running the callbacks.
data Bench { crops: Size = 1_000_000 }

Bench is cli.Cli

// A table is a letter, and so is the callback that's left for it.
fn main() -> u8 {
  bench = cli.read<Bench>("crops") catch e { return cli.report(e) }
  start = Clock.monotonic()
  var tables = Rcu<Char, Char>.new(2), ran = 0
  staying = tables.add_table('K')
  for _ in 0..bench.crops {
    id = tables.add_table('A')
    tables.publish(id, 'B', 'A')
    tables.remove_table(id, 'B')
    tables.run_callbacks((take callback, take table) => {
      if callback != table { panic("a callback was given the wrong table") }
      ran += 1
    })
  }

  Console.print("{ran} ran, backlog {tables.backlog()}, {tables.slot_count()} slots")
  Console.print("the first table is {tables.latest(staying)}")
  Log.line("took {(Clock.monotonic() - start).ms()} ms")
  0
}
