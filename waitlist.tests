fn drain(edit waitlist: Waitlist, keepers: Keepers = Keepers.new()) -> List<Size> {
  var taken = List<Size>()
  waitlist.sort_released(keepers)
  while waitlist.take_due() is some(number) { taken.push(number) }
  taken
}

test "only the callbacks of Keepers that have ended are due, oldest first" {
  var waitlist = Waitlist.new()
  for number in 0..9 { waitlist.block(number, :late_reads(number % 3)) }
  expect drain(edit waitlist) == []
  for slot in [2, 0, 7] { waitlist.release(:late_reads(slot)) }
  waitlist.sort_released(Keepers.new())
  expect waitlist.take_due() == 0 and waitlist.take_due() == 2
  waitlist.release(:late_reads(1))
  expect drain(edit waitlist) == [1, 3, 4, 5, 6, 7, 8]
}

test "a Keeper can end again and again before anything is taken" {
  var waitlist = Waitlist.new()
  for number in reverse 0..4 {
    waitlist.block(number, :late_reads(0))
    waitlist.release(:late_reads(0))
    waitlist.release(:late_reads(0))
  }

  expect drain(edit waitlist) == [0, 1, 2, 3]
}

test "callbacks that the next hold keeps back go to it, and aren't looked at" {
  var keepers = Keepers.new(), waitlist = Waitlist.new()
  keepers.note_published(0)
  for processor in 0..3 {
    keepers.set_aside(processor, read_count: 1, safe_count: 3 * processor)
  }

  // The oldest hold has more callbacks than its heir, or fewer.
  own_count = each(4, 8)
  for number in reverse 0..9 {
    safe_count = if number < own_count { 0 } else { 3 }
    waitlist.block(number, :early_reads(Hold { published_count: 1, safe_count }))
  }

  for processor in 0..3 {
    waitlist.release(keepers.end_early_read(processor) else panic("it has the hold to itself"))
    expect drain(edit waitlist, keepers) == List.filled_by(3, i => Size(3 * processor + i))
  }
}
