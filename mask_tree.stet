// The tree of masks that finds out when a grace period is over.
//
// Groups and processors are numbered together, as in a heap. Position 0 is the root, the other
// groups come next, and the processors come last. The members of group g are at positions
// 64g + 1 to 64g + 64, so a member's group and bit take only a shift and a mask to find.

const fanout = 64

// Each mask has a bit for each member, which is a processor or another group.
type Group {
  awake: u64 = 0,    // members that are, or that contain, a processor that isn't idle
  pending: u64 = 0,  // members that haven't reported in this grace period
}

pub type MaskTree { groups: List<Group>, pub readonly processor_count: Size }

// Every processor starts idle.
pub fn MaskTree.new(processor_count: Size) -> MaskTree {
  require processor_count >= 1

  // The root has room for 64, and each other group takes one place and adds 64.
  group_count = max(1, (processor_count - 1).ceil_div(fanout - 1))
  MaskTree { groups: List.filled(group_count, Group {}), processor_count }
}

// Whether the root is empty, which means that no processor is pending.
pub fn MaskTree.is_clear(self) -> Bool { @groups[0].pending == 0 }

pub fn MaskTree.is_awake(self, processor: Int) -> Bool {
  at = @position_of(processor)
  (@groups[group_of(at)].awake & bit_of(at)) != 0
}

pub fn MaskTree.is_pending(self, processor: Int) -> Bool {
  at = @position_of(processor)
  (@groups[group_of(at)].pending & bit_of(at)) != 0
}

// Makes every processor that's awake pending. If they're all idle, the tree stays clear.
pub fn MaskTree.start_period(edit self) {
  require @is_clear()

  for edit group in @groups { group.pending = group.awake }
}

// Clears a processor's bit. The last member of each group to report clears that group's bit too.
pub fn MaskTree.report(edit self, processor: Int) {
  var at = @position_of(processor)
  while at > 0 {
    decreases at

    edit group = @groups[group_of(at)]
    group.pending &= ~bit_of(at)
    if group.pending != 0 { return }
    at = group_of(at)
  }
}

// Counts a processor in later grace periods, but not in one that has already started.
pub fn MaskTree.wake(edit self, processor: Int) {
  var at = @position_of(processor)
  while at > 0 {
    decreases at

    @groups[group_of(at)].awake |= bit_of(at)
    at = group_of(at)
  }
}

// Reports for a processor, and leaves it out of later grace periods.
pub fn MaskTree.go_idle(edit self, processor: Int) {
  @report(processor)
  var at = @position_of(processor)
  while at > 0 {
    decreases at

    edit group = @groups[group_of(at)]
    group.awake &= ~bit_of(at)
    if group.awake != 0 { return }
    at = group_of(at)
  }
}

fn MaskTree.position_of(self, processor: Int) -> Int {
  require 0 <= processor < @processor_count

  @groups.size + processor
}

fn group_of(position: Int) -> Int {
  require position >= 1

  (position - 1) / fanout
}

fn bit_of(position: Int) -> u64 {
  require position >= 1

  u64(1) << ((position - 1) % fanout)
}
