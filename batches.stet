// Callbacks wait in one queue, oldest first, which two counts cut into three batches:
//
//     ready      their grace period is over
//     waiting    they were here when the current grace period began
//     next       they came midway through it, so they need the one after
//
// A batch moves on by changing a count, however many callbacks it has. Callbacks are numbered from
// 0 as they're added, and one that's ready can be passed over, to be removed later by its number.

pub type Batches<T: Owned> {
  pub readonly passed_over: Map<Size, T> = Map(),
  pub readonly queue: Deque<T> = Deque(),
  pub readonly front: Size = 0,        // the number of the first in the queue
  pub readonly ready_count: Size = 0,  // in the queue
  pub readonly waiting_count: Size = 0,
}
  claim @ready_count + @waiting_count <= @queue.size

pub fn Batches.new() -> Batches<T> { Batches {} }

pub fn Batches.size(self) -> Size { @passed_over.size + @queue.size }
pub fn Batches.has_ready(self) -> Bool { @ready_count > 0 or not @passed_over.is_empty() }
pub fn Batches.unready_count(self) -> Size { @queue.size - @ready_count }
pub fn Batches.next_count(self) -> Size { @queue.size - @ready_count - @waiting_count }

// How many callbacks have ever been added, and how many of those have had their grace period.
pub fn Batches.added_count(self) -> Size { @front + @queue.size }
pub fn Batches.safe_count(self) -> Size { @front + @ready_count }

// Returns none if the callback has been removed, or has yet to be added.
pub fn Batches.get(self, number: Size) -> read T? {
  if number < @front { @passed_over.get(number) } else { @queue.get(number - @front) }
}

// Adds a callback to the next batch, and never to one whose grace period has begun.
pub fn Batches.add(edit self, take item: T) {
  claim @ready_count == old @ready_count and @waiting_count == old @waiting_count
  claim @queue.size == old @queue.size + 1 and identical(@queue[@queue.size - 1], old item)
  claim every i in 0..@queue.size - 1 { identical(@queue[i], (old @queue)[i]) }

  @queue.push_back(item)
}

// The whole of the next batch becomes the waiting one.
pub fn Batches.start_period(edit self) {
  require @waiting_count == 0
  claim identical(@queue, old @queue) and @ready_count == old @ready_count
  claim @ready_count + @waiting_count == @queue.size

  @waiting_count = @next_count()
}

// The waiting batch becomes ready, and the next one doesn't.
pub fn Batches.end_period(edit self) {
  claim identical(@queue, old @queue)
  claim @ready_count == old @ready_count + old @waiting_count and @waiting_count == 0

  @ready_count += @waiting_count
  @waiting_count = 0
}

// Moves the callback at the front out of the way of those behind it. It has to be ready.
pub fn Batches.pass_over(edit self) {
  number = @front
  item = @remove(number)
  @passed_over[number] = item
}

// Removes a callback that has been passed over, or the one at the front if that's ready.
pub inline fn Batches.remove(edit self, number: Size) -> T {
  if number < @front {
    return @passed_over.swap_remove(number) else panic("a callback is removed only once")
  }

  if number > @front or @ready_count == 0 { panic("a callback waits for its turn") }
  @front += 1
  @ready_count -= 1
  @queue.pop_front() else panic("a callback that's ready is in the queue")
}
