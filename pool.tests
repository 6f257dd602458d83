test "a released slot is used again, and the others are left alone" {
  var pool = Pool<Text>.new()
  damp = pool.store("damp")
  dry = pool.store("dry")
  expect pool.release(damp) == "damp" and pool.get(damp) is none
  expect pool.store("misty") == damp
  expect pool.get(damp) == "misty" and pool.get(dry) == "dry" and pool.capacity() == 2
}

test "the pool is only as large as the most that it has held at once" (stores: List<Bool>) {
  var pool = Pool<Int>.new(), held = Deque<(Size, Int)>(), most = 0
  for value, is_store in stores {
    if is_store {
      held.push_back((pool.store(value), value))
    } else if held.pop_front() is some((slot, stored)) {
      expect pool.release(slot) == stored
    }

    most = max(most, held.size)
    expect pool.capacity() == most
  }
}
