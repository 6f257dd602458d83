// The processors that are set aside, and the tables that their reads keep back.
//
// A read is early if it was open when its processor was set aside, and late if it began afterward.
// Nobody noted which tables the early ones have, so they share a Hold on all that they could have.
import hint

// Covers each table that was the latest, or was still waiting for a grace period, at some moment.
// Tables and callbacks are both numbered as they arrive, so two counts say which those are.
pub data Hold {
  table_count: Size,  // that had been published by then
  safe_count: Size,   // of callbacks whose grace period was over
}

// Some open reads that keep tables back together, until the last of them ends.
pub type Keeper = early_reads(Hold) | late_reads(Size)  // of the table in this slot

// A processor's open reads.
type Aside { hold: Hold, early_count: Size, late_count: Size = 0 }

// Processors that are set aside together share a Hold, so it costs no more to have thousands.
type SharedHold { hold: Hold, processor_count: Size }

// The table in a slot, by its number and that of its callback, if it has been retired.
type Tenant { number: Size = 0, callback: Size? = none, late_count: Size = 0 }

pub type Keepers {
  asides: Map<Int, Aside> = Map(),  // by processor
  holds: List<SharedHold> = [],     // that still have early reads, oldest first
  tenants: List<Tenant> = [],       // for each slot
  table_count: Size = 0,
}

pub fn Keepers.new() -> Keepers { Keepers {} }

pub fn Keepers.is_empty(self) -> Bool { @asides.is_empty() }

// The processors that are set aside, in rising order.
pub fn Keepers.processors(self) -> List<Int> { @asides.keys().sorted() }

// Notes that a slot has a new table.
pub fn Keepers.note_published(edit self, slot: Size) {
  if slot >= @tenants.size { @tenants.grow_to(slot + 1, Tenant {}) }
  @tenants[slot].number = @table_count
  @tenants[slot].callback = none
  @table_count += 1
}

// Notes the number of the callback that was left for the table in a slot.
pub fn Keepers.note_retired(edit self, slot: Size, callback: Size) {
  @tenants[slot].callback = callback
}

// Sets aside a processor that has this many reads open.
pub fn Keepers.set_aside(edit self, processor: Int, read_count: Size, safe_count: Size) {
  require read_count > 0, not @asides.has(processor)

  hold = Hold { table_count: @table_count, safe_count }
  @asides[processor] = Aside { hold, early_count: read_count }
  if edit @holds.last() is some(newest) and newest.hold == hold {
    newest.processor_count += 1
  } else {
    @holds.push(SharedHold { hold, processor_count: 1 })
  }
}

pub fn Keepers.begin_late_read(edit self, processor: Int, slot: Size) {
  // Inlined, this would crowd the registers of every handler's loop.
  hint.no_inline()

  edit aside = @asides.get(processor) else panic("the processor is set aside")
  aside.late_count += 1
  @tenants[slot].late_count += 1
}

// Returns the read's Keeper, if this was the last of its reads.
pub fn Keepers.end_late_read(edit self, processor: Int, slot: Size) -> Keeper? {
  edit aside = @asides.get(processor) else panic("the processor is set aside")
  aside.late_count -= 1
  @tenants[slot].late_count -= 1
  if @tenants[slot].late_count == 0 { :late_reads(slot) } else { none }
}

// Returns the read's Keeper, if this was the last of its reads.
pub fn Keepers.end_early_read(edit self, processor: Int) -> Keeper? {
  edit aside = @asides.get(processor) else panic("the processor is set aside")
  aside.early_count -= 1
  if aside.early_count > 0 { return none }

  hold = aside.hold
  at = @holds.partition_point(shared_hold => shared_hold.hold.is_older_than(hold))
  @holds[at].processor_count -= 1
  if @holds[at].processor_count > 0 { return none }
  @holds.remove(at)
  :early_reads(hold)
}

// Makes a processor ordinary again if it has no read open, and says whether it did.
pub fn Keepers.restore(edit self, processor: Int) -> Bool {
  aside = @asides.get(processor) else panic("the processor is set aside")
  if aside.early_count > 0 or aside.late_count > 0 { return false }
  @asides.swap_remove(processor)
  true
}

// One of the Keepers of the retired table in a slot, or none if no read keeps it back.
pub fn Keepers.keeper_of(self, slot: Size) -> Keeper? {
  Tenant { number, callback, late_count } = @tenants[slot]
  if late_count > 0 { return :late_reads(slot) }
  retired_as = callback else panic("the table has been retired")
  from = @holds.partition_point(shared_hold => shared_hold.hold.table_count <= number)
  to = @holds.partition_point(shared_hold => shared_hold.hold.safe_count <= retired_as)

  // The caller asks again once this one has ended. Whether the oldest end first or the newest do,
  // half of them will have gone by the time that the middle one has.
  if from < to { :early_reads(@holds[(from + to) / 2].hold) } else { none }
}

fn Hold.is_older_than(self, other: Hold) -> Bool {
  @table_count < other.table_count or @safe_count < other.safe_count
}
