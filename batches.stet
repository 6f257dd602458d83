// Callbacks wait in one queue, oldest first, which two counts cut into three batches:
//
//     ready      their grace period is over
//     waiting    they were here when the current grace period began
//     next       they came midway through it, so they need the one after
//
// A batch moves on by changing a count, however many callbacks it has. Callbacks are numbered from
// 0 as they're added, and one that's ready can be passed over, to be removed later by its number.

pub type Batches<T: Owned> {
  pub readonly passed_over: Map<Size, T> = Map(),
  pub readonly queue: Deque<T> = Deque(),
  pub readonly front: Size = 0,        // the number of the first in the queue
  pub readonly ready_count: Size = 0,  // in the queue
  pub readonly waiting_count: Size = 0,
} where front + queue.size <= 1 << 56  // so each number is a Size
  claim @ready_count + @waiting_count <= @queue.size
  claim every number, _ in @passed_over { number < @front }

pub fn Batches.new() -> Batches<T> { Batches {} }

pub fn Batches.size(self) -> Size { @passed_over.size + @queue.size }
pub fn Batches.has_ready(self) -> Bool { @ready_count > 0 or not @passed_over.is_empty() }
pub fn Batches.unready_count(self) -> Size { @queue.size - @ready_count }
pub fn Batches.next_count(self) -> Size { @queue.size - @ready_count - @waiting_count }

// How many callbacks have ever been added, and how many of those have had their grace period.
pub fn Batches.added_count(self) -> Size { @front + @queue.size }
pub fn Batches.safe_count(self) -> Size { @front + @ready_count }

// Returns none if the callback has been removed, or has yet to be added.
pub fn Batches.get(self, number: Size) -> read T? {
  if number < @front { @passed_over.get(number) } else { @queue.get(number - @front) }
}

// Adds a callback to the next batch, and never to one whose grace period has begun.
pub fn Batches.add(edit self, take item: T) {
  claim @ready_count == old @ready_count and @waiting_count == old @waiting_count
  claim @front == old @front and identical(@passed_over, old @passed_over)
  claim @queue.size == old @queue.size + 1
  claim every number: Size {
    identical(
      @get(number),
      if number == old (@front + @queue.size) { some(old item) } else { (old self).get(number) },
    )
  }

  @queue.push_back(item)
}

// The whole of the next batch becomes the waiting one.
pub fn Batches.start_period(edit self) {
  require @waiting_count == 0
  claim @has_same_callbacks(old self) and @ready_count == old @ready_count
  claim @ready_count + @waiting_count == @queue.size

  @waiting_count = @next_count()
}

// The waiting batch becomes ready, and the next one doesn't.
pub fn Batches.end_period(edit self) {
  claim @has_same_callbacks(old self)
  claim @ready_count == old @ready_count + old @waiting_count and @waiting_count == 0

  @ready_count += @waiting_count
  @waiting_count = 0
}

// Moves the callback at the front out of the way of those behind it. It has to be ready.
pub fn Batches.pass_over(edit self) {
  claim every number: Size { identical(@get(number), (old self).get(number)) }
  claim @front == old @front + 1 and @passed_over.size == old @passed_over.size + 1
  claim @has_same_batches(old self)

  number = @front
  item = @remove(number)
  @passed_over[number] = item
}

// Removes a callback that has been passed over, or the one at the front if that's ready.
pub inline fn Batches.remove(edit self, number: Size) -> T {
  claim identical(some(result), (old self).get(number)) and @get(number) is none
  claim every other: Size {
    other == number or identical(@get(other), (old self).get(other))
  }

  claim number < @front and @front == max(old @front, number + 1) <= old @front + 1
  claim @passed_over.size == old @passed_over.size - Int(number < old @front)
  claim @has_same_batches(old self)

  if number < @front {
    return @passed_over.swap_remove(number) else panic("a callback is removed only once")
  }

  if number > @front or @ready_count == 0 { panic("a callback waits for its turn") }
  @front += 1
  @ready_count -= 1
  @queue.pop_front() else panic("a callback that's ready is in the queue")
}

pub spec fn Batches.has_same_callbacks(self, before: Batches<T>) -> Bool {
  @front == before.front
    and identical(@queue, before.queue)
    and identical(@passed_over, before.passed_over)
}

// No callback has moved from one batch to another.
pub spec fn Batches.has_same_batches(self, before: Batches<T>) -> Bool {
  @front + @ready_count == before.front + before.ready_count
    and @waiting_count == before.waiting_count
    and @front + @queue.size == before.front + before.queue.size
}
