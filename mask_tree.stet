// The tree of masks that finds out when a grace period is over.
//
// Groups and processors are numbered together, as in a heap. Position 0 is the root, the other
// groups come next, and the processors come last. The members of group g are at positions
// 64g + 1 to 64g + 64, so a member's group and bit take only a shift and a mask to find.

const fanout = 64

// Each mask has a bit for each member, which is a processor or another group.
type Group {
  awake: u64 = 0,    // members that are, or that contain, a processor that isn't idle
  pending: u64 = 0,  // members that haven't reported in this grace period
}

pub type MaskTree { groups: List<Group>, pub readonly processor_count: Size }
  // The groups have room for every position but the root.
  claim @groups.size >= 1 and @groups.size + @processor_count <= @groups.size * fanout + 1
  // A group's bit in the group above it says whether its own mask has any bits.
  claim every g in 1..@groups.size { pending_at(@groups, g) == (@groups[g].pending != 0) }
  claim every g in 1..@groups.size { awake_at(@groups, g) == (@groups[g].awake != 0) }
  // The spare bits of the last group are never set.
  claim every at in @groups.size + @processor_count..=@groups.size * fanout {
    not pending_at(@groups, at) and not awake_at(@groups, at)
  }

// Every processor starts idle.
pub fn MaskTree.new(processor_count: Size) -> MaskTree {
  require processor_count >= 1
  claim result.processor_count == processor_count and result.is_clear()
  claim every p in 0..processor_count { not result.is_awake(p) }

  // The root has room for 64, and each other group takes one place and adds 64.
  group_count = max(1, (processor_count - 1).ceil_div(fanout - 1))
  MaskTree { groups: List.filled(group_count, Group {}), processor_count }
}

// Whether the root is empty, which means that no processor is pending.
pub fn MaskTree.is_clear(self) -> Bool {
  claim result == every p in 0..@processor_count { not @is_pending(p) }

  proof if @groups[0].pending != 0 { pending_below(self, 0) }
  @groups[0].pending == 0
}

pub fn MaskTree.is_awake(self, processor: Int) -> Bool {
  at = @position_of(processor)
  (@groups[group_of(at)].awake & bit_of(at)) != 0
}

pub fn MaskTree.is_pending(self, processor: Int) -> Bool {
  at = @position_of(processor)
  (@groups[group_of(at)].pending & bit_of(at)) != 0
}

// Makes every processor that's awake pending. If they're all idle, the tree stays clear.
pub fn MaskTree.start_period(edit self) {
  require @is_clear()
  claim every p in 0..@processor_count {
    @is_pending(p) == (old self).is_awake(p) and @is_awake(p) == (old self).is_awake(p)
  }

  for edit group in @groups { group.pending = group.awake }
}

// Clears a processor's bit. The last member of each group to report clears that group's bit too.
pub fn MaskTree.report(edit self, processor: Int) {
  claim every p in 0..@processor_count {
    @is_pending(p) == (p != processor and (old self).is_pending(p))
      and @is_awake(p) == (old self).is_awake(p)
  }

  var at = @position_of(processor)
  while at > 0 {
    decreases at
    invariant at == @groups.size + processor
      or (0 <= at < @groups.size and @groups[at].pending == 0)
    invariant every g in 1..@groups.size {
      g == at or pending_at(@groups, g) == (@groups[g].pending != 0)
    }

    invariant every leaf in @groups.size..=@groups.size * fanout {
      pending_at(@groups, leaf)
        == (pending_at(old @groups, leaf) and (leaf == at or leaf != @groups.size + processor))
    }

    edit group = @groups[group_of(at)]
    group.pending &= ~bit_of(at)
    if group.pending != 0 { return }
    at = group_of(at)
  }
}

// Counts a processor in later grace periods, but not in one that has already started.
pub fn MaskTree.wake(edit self, processor: Int) {
  claim every p in 0..@processor_count {
    @is_awake(p) == (p == processor or (old self).is_awake(p))
      and @is_pending(p) == (old self).is_pending(p)
  }

  var at = @position_of(processor)
  while at > 0 {
    decreases at
    invariant at == @groups.size + processor or (0 <= at < @groups.size and @groups[at].awake != 0)
    invariant every g in 1..@groups.size {
      g == at or awake_at(@groups, g) == (@groups[g].awake != 0)
    }

    invariant every leaf in @groups.size..=@groups.size * fanout {
      awake_at(@groups, leaf)
        == (awake_at(old @groups, leaf) or (leaf != at and leaf == @groups.size + processor))
    }

    @groups[group_of(at)].awake |= bit_of(at)
    at = group_of(at)
  }
}

// Reports for a processor, and leaves it out of later grace periods.
pub fn MaskTree.go_idle(edit self, processor: Int) {
  claim every p in 0..@processor_count {
    @is_awake(p) == (p != processor and (old self).is_awake(p))
      and @is_pending(p) == (p != processor and (old self).is_pending(p))
  }

  @report(processor)
  var at = @position_of(processor)
  while at > 0 {
    decreases at
    invariant at == @groups.size + processor or (0 <= at < @groups.size and @groups[at].awake == 0)
    invariant every g in 1..@groups.size {
      g == at or awake_at(@groups, g) == (@groups[g].awake != 0)
    }

    invariant every leaf in @groups.size..=@groups.size * fanout {
      awake_at(@groups, leaf)
        == (awake_at(old @groups, leaf) and (leaf == at or leaf != @groups.size + processor))
    }

    edit group = @groups[group_of(at)]
    group.awake &= ~bit_of(at)
    if group.awake != 0 { return }
    at = group_of(at)
  }
}

fn MaskTree.position_of(self, processor: Int) -> Int {
  require 0 <= processor < @processor_count

  @groups.size + processor
}

fn group_of(position: Int) -> Int {
  require position >= 1

  (position - 1) / fanout
}

fn bit_of(position: Int) -> u64 {
  require position >= 1

  u64(1) << ((position - 1) % fanout)
}

spec fn pending_at(groups: [Group], position: Int) -> Bool {
  1 <= position <= groups.size * fanout
    and has_bit(groups[(position - 1) / fanout].pending, (position - 1) % fanout)
}

spec fn awake_at(groups: [Group], position: Int) -> Bool {
  1 <= position <= groups.size * fanout
    and has_bit(groups[(position - 1) / fanout].awake, (position - 1) % fanout)
}

// Following set bits down from a group ends at a processor that's pending.
proof fn pending_below(tree: MaskTree, group: Int) {
  require 0 <= group < tree.groups.size, tree.groups[group].pending != 0
  decreases tree.groups.size - group
  claim any p in 0..tree.processor_count { tree.is_pending(p) }

  member = group * fanout + 1 + tree.groups[group].pending.trailing_zeros()
  prove pending_at(tree.groups, member)
  if member < tree.groups.size { pending_below(tree, member) }
}
