// The numbers of the callbacks that have been passed over. Each is filed under one Keeper, and
// costs nothing more until that one ends. Then it's due for another look.
import ./keepers { Keeper }

pub type Waitlist {
  blocked: Map<Keeper, List<Size>> = Map(),
  // The first `released_count` lists are from Keepers that have ended, and have yet to be sorted
  // into `due`. The rest are room for those in `blocked`, since ending a read mustn't allocate.
  released: List<List<Size>> = [],
  released_count: Size = 0,
  due: Heap<Size> = Heap(),
}
  claim is_heap(@due.items(), is_older) and @released_count <= @released.size

pub fn Waitlist.new() -> Waitlist { Waitlist {} }

pub fn Waitlist.block(edit self, number: Size, keeper: Keeper) {
  claim @is_blocked(number, keeper)
  claim every other: Size { @is_due(other) or not (old self).is_due(other) }
  claim every other: Size {
    every its: Keeper {
      @is_blocked(other, its) or not (old self).is_blocked(other, its)
    }
  }

  @blocked.get_or_insert(keeper, []).push(number)
  if @released.size < @released_count + @blocked.size { @released.push([]) }
}

// Makes all of a Keeper's callbacks due, in the same time however many there are.
pub fn Waitlist.release(edit self, keeper: Keeper) {
  claim every number: Size {
    if (old self).is_due(number) or (old self).is_blocked(number, keeper) { @is_due(number) }
  }

  claim every number: Size {
    every other: Keeper {
      if other != keeper and (old self).is_blocked(number, other) { @is_blocked(number, other) }
    }
  }

  numbers = @blocked.swap_remove(keeper) else return
  @released[@released_count] = numbers
  @released_count += 1
}

// Removes the oldest callback that's due.
pub fn Waitlist.take_due(edit self) -> Size? {
  claim identical(@blocked, old @blocked)
  claim every number: Size {
    if (old self).is_due(number) {
      result is some(oldest) and (number == oldest or (number > oldest and @is_due(number)))
    }
  }

  while @released_count > 0 {
    invariant every number: Size { @is_due(number) or not (old self).is_due(number) }

    @released_count -= 1
    push_all(edit @due, replace(edit @released[@released_count], []))
  }

  @due.pop(is_older)
}

fn push_all(edit due: Heap<Size>, numbers: [Size]) {
  proved require is_heap(due.items(), is_older)
  claim is_heap(due.items(), is_older)
  claim every number in (old due).items() + numbers { due.items().has(number) }

  for number in numbers { due.push(number, is_older) }
}

fn is_older(first: Size, second: Size) -> Bool { first < second }

pub spec fn Waitlist.is_blocked(self, number: Size, keeper: Keeper) -> Bool {
  @blocked.get(keeper) is some(numbers) and numbers.has(number)
}

pub spec fn Waitlist.is_due(self, number: Size) -> Bool {
  opaque

  @due.items().has(number) or any i in 0..@released_count { @released[i].has(number) }
}
