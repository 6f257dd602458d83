// Slots 0 and 1 have retired tables, with callbacks 0 and 1, and slot 2 has the latest.
fn after_two_updates() -> Keepers {
  var keepers = Keepers.new()
  for slot in 0..3 { keepers.note_published(slot) }
  for slot in 0..2 { keepers.note_retired(slot, slot) }
  keepers
}

fn Keepers.kept_slots(self, slots: [Size]) -> List<Size> {
  slots.filter(slot => @keeper_of(slot) is not none)
}

test "early reads keep back what was the latest or still waiting, until the last one ends" {
  var keepers = after_two_updates()
  keepers.set_aside(7, read_count: 2, safe_count: 1)
  keepers.note_published(3)
  for slot in 2..4 { keepers.note_retired(slot, slot) }
  expect keepers.end_early_read(7) is none and not keepers.restore(7)
  expect keepers.kept_slots([0, 1, 2, 3]) == [1, 2]
  keeper = keepers.keeper_of(1)
  expect keepers.end_early_read(7) == keeper and keepers.kept_slots([0, 1, 2, 3]) == []
  expect keepers.restore(7) and keepers.processors() == []
}

test "a late read keeps back only its own table, and keeps its processor aside" {
  var keepers = after_two_updates()
  keepers.set_aside(7, read_count: 1, safe_count: 0)
  for _ in 0..2 { keepers.begin_late_read(7, 2) }
  keepers.note_retired(2, 2)
  expect keepers.end_early_read(7) is not none and not keepers.restore(7)
  expect keepers.end_late_read(7, 2) is none and keepers.kept_slots([0, 1, 2]) == [2]
  expect keepers.end_late_read(7, 2) == :late_reads(2) and keepers.kept_slots([0, 1, 2]) == []
  expect keepers.restore(7)
}

test "a hold lasts until each processor that shares it is done, whatever other holds do" {
  var keepers = after_two_updates()
  for processor in [9, 4] { keepers.set_aside(processor, read_count: 1, safe_count: 0) }
  keepers.set_aside(6, read_count: 1, safe_count: 1)
  expect keepers.processors() == [4, 6, 9]
  expect keepers.end_early_read(9) is none and keepers.kept_slots([0, 1]) == [0, 1]
  (ending, kept) = each((4, Size(1)), (6, Size(0)))
  expect keepers.end_early_read(ending) is not none
  expect keepers.kept_slots([0, 1]).first() == kept and keepers.keeper_of(1) is not none
}

test "a slot that's used again isn't kept back for its old table" {
  var keepers = after_two_updates()
  keepers.set_aside(7, read_count: 1, safe_count: 1)
  keepers.note_published(0)
  keepers.note_retired(0, 3)
  expect keepers.keeper_of(0) is none
}
