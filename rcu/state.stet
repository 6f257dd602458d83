// What an Rcu is made of, and what's true of it after every call.

part of rcu

// How many reads a processor has open, or `idle`, or `aside` if the Keepers are counting them. With
// all of that in one word, an ordinary read needs one load.
type Activity = Int where aside <= it
const idle = -1
const aside = -2

// The slot of a table's latest version, or `removed`. That mark stays for good, so an old id can't
// come to name another table.
type Place = Int where removed <= it <= 1 << 56
const removed = -1

type Retired<Callback: Owned> { slot: Size, callback: Callback }

// A Callback is any value that says what to do with an old table, such as a case of a variant or a
// stored function. An Rcu is unique, since a copy of one would run each callback a second time.
pub unique type Rcu<Table: Owned, Callback: Owned> {
  stamp: Stamp,
  pool: Pool<Table>,
  published: List<Place>,    // for each TableId
  activity: List<Activity>,  // for each processor
  tree: MaskTree,
  batches: Batches<Retired<Callback>>,
  keepers: Keepers,
  waitlist: Waitlist,
  waiting_limit: WaitingLimit?,
  // The number of grace periods that have ended.
  pub readonly grace_periods: Size,
} where activity.size == tree.processor_count
  claim every p in 0..@activity.size { @tree.is_enrolled(p) == (@activity[p] >= 0) }
  // A processor is set aside only while it has a read open, and no grace period waits for it.
  claim every p: Int { @keepers.is_aside(p) == (@activity.get(p) == aside) }
  claim every p in 0..@activity.size {
    if @activity[p] == aside { @keepers.read_count(p) > 0 and not @tree.is_holdout(p) }
  }
  claim @keepers.is_no_later_than(@batches.safe_count())
  claim every slot: Size { @keepers.has_slot(slot) or not @is_in_use(slot) }
  claim owns_slots(@pool, @published, @batches, @keepers)
  claim @pool.used_count() == @published.count(place => place != removed) + @backlog()
  claim is_filed(@batches, @waitlist, @keepers, none)
  claim every method {
    @stamp == old @stamp and @processor_count() == old @processor_count()
  }
  claim every pub method {
    if (old self).is_moving() { @is_moving() }
  }
  // Only `wake` ends a processor's idleness, and only `go_idle` begins it.
  claim every pub method except [wake] {
    every p in 0..@processor_count() { @is_idle(p) or not (old self).is_idle(p) }
  }
  claim every pub method except [go_idle] {
    every p in 0..@processor_count() { (old self).is_idle(p) or not @is_idle(p) }
  }
  // Only these two calls replace or remove a table.
  claim every pub method except [publish, remove_table] {
    every i, slot in old @published {
      @published[i] == slot
        and (slot == removed or identical(@pool.get(slot), (old @pool).get(slot)))
    }
  }
  // A removed table's id stays refused. Only `add_table` has an id accepted, and only
  // `remove_table` has one refused.
  claim every pub method {
    every id: TableId { @has_removed(id) or not (old self).has_removed(id) }
  }
  claim every pub method except [add_table] {
    every id: TableId { (old self).owns_table(id) or not @owns_table(id) }
  }
  claim every pub method except [remove_table] {
    every id: TableId { @owns_table(id) or not (old self).owns_table(id) }
  }
  // Only these calls add or remove a callback.
  claim every pub method except [publish, remove_table, run_callbacks] {
    @batches.has_same_callbacks(old @batches)
  }
  // A table that waits for its callback stays as it is.
  claim every pub method {
    every number: Size {
      if @batches.get(number) is some(Retired { slot, .. }) {
        identical(@pool.get(slot), (old @pool).get(slot))
      }
    }
  }
  // Only these two calls open or close a read.
  claim every pub method except [begin_read, end_read] { @has_same_reads(old self) }
  // No call disturbs a table that a reader holds, until the reads that are counted with it end.
  claim every pub method { @keeps_protecting(old self) }
  // No call changes what a processor keeps back, unless it sets it aside or ends its early reads.
  claim every pub method {
    if (old self).is_moving() { @keeps_back_the_same(old self) }
  }
  // Only these calls set a processor aside, make it ordinary again, or change the waiting limit.
  claim every pub method except [set_aside, publish, remove_table] {
    every p: Int { (old self).is_aside(p) or not @is_aside(p) }
  }
  claim every pub method except [end_read] {
    every p: Int { @is_aside(p) or not (old self).is_aside(p) }
  }
  claim every pub method except [set_waiting_limit] { @waiting_limit == old @waiting_limit }
  claim every pub method except [set_aside, set_waiting_limit] {
    if (old self).is_plain() { @is_plain() }
  }
