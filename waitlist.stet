// The numbers of the callbacks that have been passed over. Each is filed under one Keeper, and
// costs nothing more until that one ends. Then it's due for another look.
import ./keepers { Keeper }

pub type Waitlist {
  blocked: Map<Keeper, List<Size>> = Map(),
  // The first `released_count` lists are from Keepers that have ended, and have yet to be sorted
  // into `due`. The rest are room for those in `blocked`, since ending a read mustn't allocate.
  released: List<List<Size>> = [],
  released_count: Size = 0,
  due: Heap<Size> = Heap(),
}

pub fn Waitlist.new() -> Waitlist { Waitlist {} }

pub fn Waitlist.block(edit self, number: Size, keeper: Keeper) {
  @blocked.get_or_insert(keeper, []).push(number)
  if @released.size < @released_count + @blocked.size { @released.push([]) }
}

// Makes all of a Keeper's callbacks due, in the same time however many there are.
pub fn Waitlist.release(edit self, keeper: Keeper) {
  numbers = @blocked.swap_remove(keeper) else return
  @released[@released_count] = numbers
  @released_count += 1
}

// Removes the oldest callback that's due.
pub fn Waitlist.take_due(edit self) -> Size? {
  while @released_count > 0 {
    @released_count -= 1
    for number in replace(edit @released[@released_count], []) { @due.push(number, is_older) }
  }

  @due.pop(is_older)
}

fn is_older(first: Size, second: Size) -> Bool { first < second }
