// What several files of tests share.
import rcu { Rcu }

// A table is a letter, and so is the callback that's left for it.
pub type Letters = Rcu<Char, Char>

pub fn all_awake<Table: Owned, Callback: Owned>(processor_count: Size) -> Rcu<Table, Callback> {
  var tables = Rcu<Table, Callback>.new(processor_count)
  for processor in 0..processor_count { tables.wake(processor) }
  tables
}

pub fn tick_all<Table: Owned, Callback: Owned>(edit tables: Rcu<Table, Callback>) {
  for processor in 0..tables.processor_count() { tables.tick(processor) }
}

// The tables that a run hands over, each of which has to come with its own callback.
pub fn run(edit tables: Letters, limit: Size? = none) -> Text {
  var given = ""
  tables.run_callbacks(limit, (take callback, take table) => {
    expect callback == table
    given.push_char(table)
  })

  given
}
