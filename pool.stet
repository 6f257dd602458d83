// The slots that tables live in. A slot that's released is used again before the pool grows.

pub type Pool<T: Owned> { slots: List<T?>, vacant: List<Size> }
  // The vacant list has only empty slots, and has none twice.
  claim every slot in @vacant { slot < @slots.size and @slots[slot] is none }
  claim every j in 0..@vacant.size {
    every i in 0..j { @vacant[i] != @vacant[j] }
  }

pub fn Pool.new() -> Pool<T> { Pool { slots: [], vacant: [] } }

// The number of slots, in use or not.
pub fn Pool.capacity(self) -> Size { @slots.size }

pub spec fn Pool.used_count(self) -> Int { @slots.size - @vacant.size }

// Returns none if the slot is empty.
pub fn Pool.get(self, slot: Size) -> read T? { try try @slots.get(slot) }

// Puts a value in an empty slot, and returns that slot.
pub fn Pool.store(edit self, take value: T) -> Size {
  claim (old self).get(result) is none and identical(@get(result), some(old value))
  claim every other: Size {
    other == result or identical(@get(other), (old self).get(other))
  }

  claim @used_count() == (old self).used_count() + 1
  claim @capacity() == max(old @capacity(), @used_count())

  if @vacant.pop() is some(slot) {
    @slots[slot] = value
    return slot
  }

  @slots.push(value)
  @slots.size - 1
}

// Empties a slot, and returns what was in it.
pub fn Pool.release(edit self, slot: Size) -> T {
  claim identical(some(result), (old self).get(slot)) and @get(slot) is none
  claim every other: Size {
    other == slot or identical(@get(other), (old self).get(other))
  }

  claim @used_count() == (old self).used_count() - 1 and @capacity() == old @capacity()

  value = @slots[slot].take() else panic("a slot is released only once")
  @vacant.push(slot)
  value
}
