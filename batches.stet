// Callbacks wait in one queue, oldest first, which two counts cut into three batches:
//
//     ready      their grace period is over
//     waiting    they were here when the current grace period began
//     next       they came midway through it, so they need the one after
//
// A batch moves on by changing a count, however many callbacks it has.

pub type Batches<T: Owned> {
  pub readonly queue: Deque<T>,
  pub readonly ready_count: Size,
  pub readonly waiting_count: Size,
}
  claim @ready_count + @waiting_count <= @queue.size

pub fn Batches.new() -> Batches<T> { Batches { queue: Deque(), ready_count: 0, waiting_count: 0 } }

pub fn Batches.next_count(self) -> Size { @queue.size - @ready_count - @waiting_count }

// Adds a callback to the next batch, and never to one whose grace period has begun.
pub fn Batches.add(edit self, take item: T) {
  claim @ready_count == old @ready_count and @waiting_count == old @waiting_count
  claim @queue.size == old @queue.size + 1 and identical(@queue[@queue.size - 1], old item)
  claim every i in 0..@queue.size - 1 { identical(@queue[i], (old @queue)[i]) }

  @queue.push_back(item)
}

// The whole of the next batch becomes the waiting one.
pub fn Batches.start_period(edit self) {
  require @waiting_count == 0
  claim identical(@queue, old @queue) and @ready_count == old @ready_count
  claim @ready_count + @waiting_count == @queue.size

  @waiting_count = @next_count()
}

// The waiting batch becomes ready, and the next one doesn't.
pub fn Batches.end_period(edit self) {
  claim identical(@queue, old @queue)
  claim @ready_count == old @ready_count + old @waiting_count and @waiting_count == 0

  @ready_count += @waiting_count
  @waiting_count = 0
}

// Removes the oldest callback, if it's ready.
pub fn Batches.take_ready(edit self) -> T? {
  claim (result is none) == (old @ready_count == 0)
  claim if result is some(item) {
    identical(item, (old @queue)[0])
      and @queue.size == old @queue.size - 1
      and @ready_count == old @ready_count - 1
      and @waiting_count == old @waiting_count
      and every i in 0..@queue.size { identical(@queue[i], (old @queue)[i + 1]) }
  } else {
    identical(self, old self)
  }

  if @ready_count == 0 { return none }
  @ready_count -= 1
  @queue.pop_front()
}
