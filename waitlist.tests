fn drain(edit waitlist: Waitlist) -> List<Size> {
  var taken = List<Size>()
  while waitlist.take_due() is some(number) { taken.push(number) }
  taken
}

test "only the callbacks of Keepers that have ended are due, oldest first" {
  var waitlist = Waitlist.new()
  for number in 0..9 { waitlist.block(number, :late_reads(number % 3)) }
  expect drain(edit waitlist) == []
  for slot in [2, 0, 7] { waitlist.release(:late_reads(slot)) }
  expect waitlist.take_due() == 0 and waitlist.take_due() == 2
  waitlist.release(:late_reads(1))
  expect drain(edit waitlist) == [1, 3, 4, 5, 6, 7, 8]
}

test "a Keeper can end again and again before anything is taken" {
  var waitlist = Waitlist.new()
  for number in reverse 0..4 {
    waitlist.block(number, :late_reads(0))
    waitlist.release(:late_reads(0))
    waitlist.release(:late_reads(0))
  }

  expect drain(edit waitlist) == [0, 1, 2, 3]
}
