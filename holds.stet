// The holds that set-aside processors have on tables, oldest first.
//
// A hold that ends stays in the list for a while, since removing it would move all the newer ones.
// A search skips those in blocks whose sizes are powers of two, so it needs only a few dozen jumps.

// Covers each table that was the latest, or was still waiting for a grace period, at some moment.
// Tables and callbacks are both numbered as they arrive, so two counts say which those are.
pub data Hold {
  published_count: Size,  // of tables, by then
  safe_count: Size,       // of callbacks whose grace period was over
}

// Processors that are set aside together share a Hold, so it costs no more to have thousands.
type SharedHold {
  hold: Hold,
  processor_count: Size,
  skip: Size = 0,  // the size of the largest block that starts here and has ended
}

pub type Holds {
  listed: List<SharedHold> = [],
  sweep_size: Size = 0,  // at which those that have ended are next removed
}
  claim every j in 0..@listed.size {
    every i in 0..j { @listed[i].hold.is_no_later_than(@listed[j].hold) }
  }
  claim every shared_hold in @listed {
    (shared_hold.skip == 0) == (shared_hold.processor_count > 0)
  }
  claim skips_only_ended(@listed)

pub fn Holds.new() -> Holds { Holds {} }

// Gives one more processor a hold, which has to be the newest.
pub fn Holds.join(edit self, hold: Hold) {
  proved require @is_no_later_than(hold)
  claim @is_no_later_than(hold)
  claim every other: Hold {
    @sharer_count(other) == (old self).sharer_count(other) + Int(other == hold)
  }

  if edit @listed.last() is some(newest) and newest.hold == hold and newest.processor_count > 0 {
    newest.processor_count += 1
    return
  }

  // Sweeping only when the list has doubled costs each hold a step or two.
  if @listed.size >= @sweep_size {
    @listed.retain(shared_hold => shared_hold.processor_count > 0)
    @sweep_size = 2 * @listed.size
  }

  @listed.push(SharedHold { hold, processor_count: 1 })
}

// Takes one processor off a hold, and says whether it was the last.
pub fn Holds.leave(edit self, hold: Hold) -> Bool {
  proved require @sharer_count(hold) > 0
  claim every other: Hold {
    @sharer_count(other) == (old self).sharer_count(other) - Int(other == hold)
  }

  claim result or @sharer_count(hold) > 0
  claim every other: Hold {
    @is_no_later_than(other) == (old self).is_no_later_than(other)
  }

  // A hold that ended and began again is listed more than once, and only the last is open.
  at = @listed.partition_point(shared_hold => shared_hold.hold.is_no_later_than(hold)) - 1
  @listed[at].processor_count -= 1
  if @listed[at].processor_count > 0 { return false }
  mark_ended(edit @listed, at)
  true
}

// Makes a block of the hold that has just ended. While the other half of the block that's twice
// the size has ended too, it joins the two.
fn mark_ended(edit listed: [SharedHold], at: Size) {
  var start = at
  for level in 0..=56 {  // A list has at most 2^56 items.
    size = 1 << level
    listed[start].skip = size
    other = if (start & size) == 0 { start + size } else { start - size }
    if listed.get(other)?.skip != size { return }
    start = min(start, other)
  }
}

// The oldest of the open holds that began once this many tables had been published.
pub fn Holds.oldest_after(self, published_count: Size) -> Hold? {
  claim if result is some(hold) {
    @sharer_count(hold) > 0 and hold.published_count >= published_count
  }

  claim every other: Hold {
    if @sharer_count(other) > 0 and other.published_count >= published_count {
      result is some(hold) and hold.is_no_later_than(other)
    }
  }

  var at =
    @listed.partition_point(shared_hold => shared_hold.hold.published_count < published_count)
  while at < @listed.size and @listed[at].skip > 0 { at += @listed[at].skip }
  @listed.get(at)?.hold
}

pub fn Hold.is_no_later_than(self, other: Hold) -> Bool {
  @published_count <= other.published_count and @safe_count <= other.safe_count
}

// The claims above are written in terms of these definitions, which are never compiled.

// How many processors have a hold.
pub spec fn Holds.sharer_count(self, hold: Hold) -> Int {
  @listed.sum(shared_hold => if shared_hold.hold == hold { shared_hold.processor_count } else { 0 })
}

// This goes for those that have ended too.
pub spec fn Holds.is_no_later_than(self, hold: Hold) -> Bool {
  every shared_hold in @listed { shared_hold.hold.is_no_later_than(hold) }
}

spec fn skips_only_ended(listed: [SharedHold]) -> Bool {
  every i, first in listed {
    i + first.skip <= listed.size
      and every j in i..i + first.skip { listed[j].processor_count == 0 }
  }
}
