// The numbers of the callbacks that have been passed over. Each is filed under one Keeper, and
// costs nothing more until that one ends. Then those that its heir keeps back go to the heir all
// together, and only the others are due for another look. Looking at each of them every time would
// be slow whenever the Keepers end in just the order that they're picked.
import ./holds { Hold }
import ./keepers { Keeper, Keepers }

// The callbacks of a Keeper that has ended.
type Released { keeper: Keeper, numbers: Heap<Size> }

pub type Waitlist {
  blocked: Map<Keeper, Heap<Size>> = Map(),
  // The first `released_count` have yet to be sorted out. The rest are room for those in `blocked`,
  // since ending a read mustn't allocate.
  released: List<Released?> = [],
  released_count: Size = 0,
  due: Heap<Size> = Heap(),
}
  claim is_ordered(@due) and @released_count <= @released.size
  claim every _, numbers in @blocked { is_ordered(numbers) }
  claim every room in @released {
    if room is some(ended) { is_ordered(ended.numbers) }
  }

pub fn Waitlist.new() -> Waitlist { Waitlist {} }

pub fn Waitlist.block(edit self, number: Size, keeper: Keeper) {
  claim @is_blocked(number, keeper) and @has_all_of(old self) and @has_same_released(old self)

  @blocked.get_or_insert(keeper, Heap()).push(number, is_older)
  if @released.size < @released_count + @blocked.size { @released.push(none) }
}

// Notes that a Keeper has ended, in the same time however many callbacks it has.
pub fn Waitlist.release(edit self, keeper: Keeper) {
  claim identical(@due, old @due)
  claim every number: Size {
    every its: Keeper {
      (@is_released(number, its) or not (old self).is_released(number, its))
        and if (old self).is_blocked(number, its) {
          if its == keeper { @is_released(number, its) } else { @is_blocked(number, its) }
        }
    }
  }

  numbers = @blocked.swap_remove(keeper) else return
  @released[@released_count] = Released { keeper, numbers }
  @released_count += 1
}

// Files the callbacks of each Keeper that has ended under its heir, or makes them due.
pub fn Waitlist.sort_released(edit self, keepers: Keepers) {
  claim @is_sorted_out() and @has_sorted_from(old self, keepers)

  while @released_count > 0 {
    @released_count -= 1
    Released { keeper, numbers } = @released[@released_count].take() else panic("it was counted")
    if keepers.heir_of(keeper) is some(heir) {
      @hand_over(numbers, heir)
    } else {
      push_all(edit @due, numbers.unordered())
    }
  }
}

fn Waitlist.hand_over(edit self, take numbers: Heap<Size>, heir: Hold) {
  proved require is_ordered(numbers)
  claim @has_all_of(old self) and identical(@released, old @released)
  claim @released_count == old @released_count
  claim every number in (old numbers).items() { @is_due(number) or @is_inherited(number, heir) }

  while numbers.peek() is some(oldest) and oldest < heir.safe_count {
    invariant is_ordered(numbers) and is_ordered(@due) and @has_all_of(old self)
    invariant every number in (old numbers).items() {
      @is_due(number) or numbers.items().has(number)
    }

    @due.push(oldest, is_older)
    numbers.pop(is_older)
  }

  if numbers.is_empty() { return }

  // The smaller heap goes into the larger, or a large one could be copied for each heir in turn.
  edit inherited = @blocked.get_or_insert(:early_reads(heir), Heap())
  if inherited.unordered().size < numbers.unordered().size { swap(edit inherited, edit numbers) }
  push_all(edit inherited, numbers.unordered())
}

// Removes the oldest callback that's due.
pub fn Waitlist.take_due(edit self) -> Size? {
  claim identical(self, Waitlist { ..old self, due: @due })
  claim every number: Size {
    if (old self).is_due(number) {
      result is some(oldest) and (number == oldest or (number > oldest and @is_due(number)))
    }
  }

  @due.pop(is_older)
}

fn push_all(edit heap: Heap<Size>, numbers: [Size]) {
  proved require is_ordered(heap)
  claim is_ordered(heap)
  claim every number in (old heap).items() + numbers { heap.items().has(number) }

  for number in numbers { heap.push(number, is_older) }
}

fn is_older(first: Size, second: Size) -> Bool { first < second }

// The claims above are written in terms of these definitions, which are never compiled.

spec fn is_ordered(heap: Heap<Size>) -> Bool { is_heap(heap.items(), is_older) }

pub spec fn Waitlist.is_blocked(self, number: Size, keeper: Keeper) -> Bool {
  @blocked.get(keeper) is some(numbers) and numbers.items().has(number)
}

pub spec fn Waitlist.is_released(self, number: Size, keeper: Keeper) -> Bool {
  any i in 0..@released_count {
    @released[i] is some(ended) and ended.keeper == keeper and ended.numbers.items().has(number)
  }
}

pub spec fn Waitlist.is_due(self, number: Size) -> Bool { @due.items().has(number) }

pub spec fn Waitlist.is_sorted_out(self) -> Bool { @released_count == 0 }

pub spec fn Waitlist.is_inherited(self, number: Size, heir: Hold) -> Bool {
  number >= heir.safe_count and @is_blocked(number, :early_reads(heir))
}

// Each callback that was due or blocked still is.
pub spec fn Waitlist.has_all_of(self, before: Waitlist) -> Bool {
  every number: Size {
    (@is_due(number) or not before.is_due(number)) and every keeper: Keeper {
      @is_blocked(number, keeper) or not before.is_blocked(number, keeper)
    }
  }
}

pub spec fn Waitlist.has_same_released(self, before: Waitlist) -> Bool {
  @released_count == before.released_count
    and every i in 0..@released_count { identical(@released[i], before.released[i]) }
}

// And each that was released still is, or is due, or has gone to an heir.
pub spec fn Waitlist.has_sorted_from(self, before: Waitlist, keepers: Keepers) -> Bool {
  @has_all_of(before) and every number: Size {
    every keeper: Keeper {
      if before.is_released(number, keeper) {
        @is_released(number, keeper) or @is_due(number) or any heir: Hold {
          keepers.is_heir(heir, keeper) and @is_inherited(number, heir)
        }
      }
    }
  }
}
