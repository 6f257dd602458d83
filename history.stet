// An Rcu, beside a record of all that its caller has given it and been given. The claims on a
// History hold after any steps, in any order. This file is only here for its proofs.
import ./rcu { Rcu, Read, TableId }

pub type Step =
  | begin_read(Int, TableId)
  | end_read(Size)  // by its place among the open reads
  | tick(Int)
  | wake(Int)
  | go_idle(Int)
  | add_table(Int)
  | publish(TableId, Int, Int)
  | run_callbacks(Size?, Int?)  // a limit, and a callback that fails if it's run

pub data Jammed {}

// A callback, and the table that its update replaced.
pub data Update { callback: Int, replaced: Int }

// An open read, and the table that was the latest when it began.
type Held { reading: Read, table: Int }

pub type History {
  pub readonly tables: Rcu<Int, Int>,
  pub readonly left: List<Update> = [],    // with `publish`
  pub readonly handed: List<Update> = [],  // by `run_callbacks`
  held: List<Held> = [],
}
  // The caller has been handed the callbacks that it left, each once, in order and with its table.
  claim @handed.size <= @left.size and every i in 0..@handed.size { @handed[i] == @left[i] }
  // The rest are all in the backlog, each with its table.
  claim @tables.backlog() == @left.size - @handed.size
  claim every i in 0..@tables.backlog() {
    @tables.owes(i, @left[@handed.size + i].callback, @left[@handed.size + i].replaced)
  }
  // Every open read still has its table, and the Rcu counts just those reads.
  claim every held in @held { @tables.holds(held.reading, held.table) }
  claim every p in 0..@tables.processor_count() {
    @tables.open_read_count(p) == @held.count(held => held.reading.processor == p)
  }
  claim @tables.is_moving()

pub fn History.new(processor_count: Size) -> History {
  History { tables: Rcu.new(processor_count) }
}

pub fn History.apply(edit self, step: Step) {
  match step {
    :begin_read(processor, id) => @begin_read(processor, id)
    :end_read(at) => @end_read(at)
    :tick(processor) => @tables.tick(processor)
    :wake(processor) => @tables.wake(processor)
    :go_idle(processor) => @tables.go_idle(processor)
    :add_table(table) => _ = @tables.add_table(table)
    :publish(id, table, callback) => @publish(id, table, callback)
    :run_callbacks(limit, failing) => @run_callbacks(limit, failing)
  }
}

fn History.begin_read(edit self, processor: Int, id: TableId) {
  table = @tables.latest(id)
  @held.push(Held { reading: @tables.begin_read(processor, id), table })
}

fn History.end_read(edit self, at: Size) {
  Held { reading, .. } = @held.remove(at)
  @tables.end_read(reading)
}

fn History.publish(edit self, id: TableId, table: Int, callback: Int) {
  @left.push(Update { callback, replaced: @tables.latest(id) })
  @tables.publish(id, table, callback)
}

fn History.run_callbacks(edit self, limit: Size?, failing: Int?) {
  @tables.run_callbacks(limit, (take callback, take table) => {
    invariant @handed.size <= @left.size and every i in 0..@handed.size { @handed[i] == @left[i] }

    @handed.push(Update { callback, replaced: table })
    if callback == failing { fail Jammed {} }
  }) catch _ {}
}
