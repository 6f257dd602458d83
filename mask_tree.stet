// The tree of masks that finds out when a grace period is over.
//
// A processor is enrolled if each new period has to wait for it. The Rcu enrolls those that are
// awake and aren't set aside. A holdout is one that the current period is still waiting for.
//
// Processors and groups are numbered together, as in a heap that's laid out backward. The
// processors come first, the groups come next, and the root comes last. The members of group g are
// at positions 64g to 64g + 63, so a processor's own number gives its group and its bit.

const fanout = 64

// Each mask has a bit for each member, which is a processor or another group.
type Group {
  enrolled: u64 = 0,  // members that are, or that contain, an enrolled processor
  holdouts: u64 = 0,  // members that haven't reported in this grace period
}

pub type MaskTree { groups: List<Group>, pub readonly processor_count: Size }
  // There are just enough groups to have room for every position but the root.
  where groups.size >= 1
    and (groups.size - 1) * (fanout - 1) < processor_count <= groups.size * (fanout - 1) + 1
  // A group's bit in the group above it says whether its own mask has any bits.
  claim every g in 0..@groups.size - 1 {
    holdout_at(@groups, @processor_count + g) == (@groups[g].holdouts != 0)
  }
  claim every g in 0..@groups.size - 1 {
    enrolled_at(@groups, @processor_count + g) == (@groups[g].enrolled != 0)
  }
  // The spare bits of the root are never set.
  claim every at in @processor_count + @groups.size - 1..@groups.size * fanout {
    not holdout_at(@groups, at) and not enrolled_at(@groups, at)
  }

// At first no processor is enrolled.
pub fn MaskTree.new(processor_count: Size) -> MaskTree {
  require processor_count >= 1
  claim result.processor_count == processor_count and result.is_clear()
  claim every p in 0..processor_count { not result.is_enrolled(p) }

  // The root has room for 64, and each other group takes one place and adds 64.
  group_count = max(1, (processor_count - 1).ceil_div(fanout - 1))
  MaskTree { groups: List.filled(group_count, Group {}), processor_count }
}

// Whether the root is empty, which means that there are no holdouts.
pub fn MaskTree.is_clear(self) -> Bool {
  claim result == every p in 0..@processor_count { not @is_holdout(p) }

  root = @groups.size - 1
  proof if @groups[root].holdouts != 0 { holdout_below(self, root) }
  prove every p in 0..@processor_count {
    @groups[root].holdouts != 0 or not holdout_at(@groups, p)
  } by {
    holdout_above(self, p)
  }

  @groups[root].holdouts == 0
}

pub fn MaskTree.is_enrolled(self, processor: Int) -> Bool {
  require 0 <= processor < @processor_count

  (@groups[group_of(processor)].enrolled & bit_of(processor)) != 0
}

pub fn MaskTree.is_holdout(self, processor: Int) -> Bool {
  require 0 <= processor < @processor_count

  (@groups[group_of(processor)].holdouts & bit_of(processor)) != 0
}

// The processors that have yet to report, in rising order.
pub fn MaskTree.holdouts(self) -> List<Int> {
  claim @lists_holdouts(result, @processor_count)

  var found = List<Int>()
  for g, group in @groups {
    if group.holdouts == 0 { continue }
    for processor in g * fanout..min((g + 1) * fanout, @processor_count) {
      invariant @lists_holdouts(found, processor)

      if @is_holdout(processor) { found.push(processor) }
    }
  }

  found
}

// Makes every enrolled processor a holdout. If there's none, the tree stays clear.
pub fn MaskTree.start_period(edit self) {
  require @is_clear()
  claim every p in 0..@processor_count {
    @is_holdout(p) == (old self).is_enrolled(p) and @is_enrolled(p) == (old self).is_enrolled(p)
  }

  for edit group in @groups { group.holdouts = group.enrolled }
}

// Whether a processor is the only member of its group that has yet to report.
pub fn MaskTree.is_last_in_group(self, processor: Int) -> Bool {
  require 0 <= processor < @processor_count

  @groups[group_of(processor)].holdouts == bit_of(processor)
}

// Clears the bit of a processor that isn't the last in its group, so there's nothing to pass
// upward. It doesn't branch on whether the bit was set, since that's hard to predict.
pub fn MaskTree.report_in_group(edit self, processor: Int) {
  require 0 <= processor < @processor_count, not @is_last_in_group(processor)
  claim @is_clear() == (old self).is_clear()
  claim every p in 0..@processor_count {
    @is_holdout(p) == (p != processor and (old self).is_holdout(p))
      and @is_enrolled(p) == (old self).is_enrolled(p)
  }

  proof keeps_a_bit(@groups[group_of(processor)].holdouts, processor % fanout)
  @groups[group_of(processor)].holdouts &= ~bit_of(processor)
}

// Clears a processor's bit. The last member of each group to report clears that group's bit too.
pub fn MaskTree.report(edit self, processor: Int) {
  require 0 <= processor < @processor_count
  claim every p in 0..@processor_count {
    @is_holdout(p) == (p != processor and (old self).is_holdout(p))
      and @is_enrolled(p) == (old self).is_enrolled(p)
  }

  root = @processor_count + @groups.size - 1
  var at = processor
  while at < root {
    decreases root - at
    invariant at == processor
      or (@processor_count <= at <= root and @groups[at - @processor_count].holdouts == 0)
    invariant every g in 0..@groups.size - 1 {
      @processor_count + g == at
        or holdout_at(@groups, @processor_count + g) == (@groups[g].holdouts != 0)
    }

    invariant every p in 0..@processor_count {
      holdout_at(@groups, p) == (holdout_at(old @groups, p) and (p == at or p != processor))
    }

    edit group = @groups[group_of(at)]
    group.holdouts &= ~bit_of(at)
    if group.holdouts != 0 { return }
    at = @processor_count + group_of(at)
  }
}

// Counts a processor in later grace periods, but not in one that has already started.
pub fn MaskTree.enroll(edit self, processor: Int) {
  require 0 <= processor < @processor_count
  claim every p in 0..@processor_count {
    @is_enrolled(p) == (p == processor or (old self).is_enrolled(p))
      and @is_holdout(p) == (old self).is_holdout(p)
  }

  root = @processor_count + @groups.size - 1
  var at = processor
  while at < root {
    decreases root - at
    invariant at == processor
      or (@processor_count <= at <= root and @groups[at - @processor_count].enrolled != 0)
    invariant every g in 0..@groups.size - 1 {
      @processor_count + g == at
        or enrolled_at(@groups, @processor_count + g) == (@groups[g].enrolled != 0)
    }

    invariant every p in 0..@processor_count {
      enrolled_at(@groups, p) == (enrolled_at(old @groups, p) or (p != at and p == processor))
    }

    edit group = @groups[group_of(at)]
    was_enrolled = group.enrolled != 0
    group.enrolled |= bit_of(at)
    if was_enrolled { return }
    at = @processor_count + group_of(at)
  }
}

// Reports for a processor, and leaves it out of later grace periods.
pub fn MaskTree.withdraw(edit self, processor: Int) {
  require 0 <= processor < @processor_count
  claim every p in 0..@processor_count {
    @is_enrolled(p) == (p != processor and (old self).is_enrolled(p))
      and @is_holdout(p) == (p != processor and (old self).is_holdout(p))
  }

  @report(processor)
  root = @processor_count + @groups.size - 1
  var at = processor
  while at < root {
    decreases root - at
    invariant at == processor
      or (@processor_count <= at <= root and @groups[at - @processor_count].enrolled == 0)
    invariant every g in 0..@groups.size - 1 {
      @processor_count + g == at
        or enrolled_at(@groups, @processor_count + g) == (@groups[g].enrolled != 0)
    }

    invariant every p in 0..@processor_count {
      enrolled_at(@groups, p) == (enrolled_at(old @groups, p) and (p == at or p != processor))
    }

    edit group = @groups[group_of(at)]
    group.enrolled &= ~bit_of(at)
    if group.enrolled != 0 { return }
    at = @processor_count + group_of(at)
  }
}

fn group_of(position: Int) -> Int {
  require position >= 0

  position / fanout
}

fn bit_of(position: Int) -> u64 {
  require position >= 0

  u64(1) << (position % fanout)
}

// The list has just the holdouts that come before `end`, in rising order.
pub spec fn MaskTree.lists_holdouts(self, list: [Int], end: Int) -> Bool {
  (every p in list { 0 <= p < min(end, @processor_count) and @is_holdout(p) })
    and (every p in 0..min(end, @processor_count) { list.has(p) or not @is_holdout(p) })
    and every j in 0..list.size {
      every i in 0..j { list[i] < list[j] }
    }
}

spec fn holdout_at(groups: [Group], position: Int) -> Bool {
  0 <= position < groups.size * fanout
    and has_bit(groups[position / fanout].holdouts, position % fanout)
}

spec fn enrolled_at(groups: [Group], position: Int) -> Bool {
  0 <= position < groups.size * fanout
    and has_bit(groups[position / fanout].enrolled, position % fanout)
}

// Following set bits down from a group ends at a holdout.
proof fn holdout_below(tree: MaskTree, group: Int) {
  require 0 <= group < tree.groups.size, tree.groups[group].holdouts != 0
  decreases group
  claim any p in 0..tree.processor_count { tree.is_holdout(p) }

  member = group * fanout + tree.groups[group].holdouts.trailing_zeros()
  prove holdout_at(tree.groups, member)
  if member >= tree.processor_count { holdout_below(tree, member - tree.processor_count) }
}

// Following a set bit up through the groups ends at a root that isn't empty.
proof fn holdout_above(tree: MaskTree, position: Int) {
  require 0 <= position < tree.groups.size * fanout
  decreases tree.groups.size - position / fanout
  claim if holdout_at(tree.groups, position) { tree.groups[tree.groups.size - 1].holdouts != 0 }

  group = position / fanout
  if group < tree.groups.size - 1 { holdout_above(tree, tree.processor_count + group) }
}

// Clearing a bit empties a mask only if that was its one bit.
proof fn keeps_a_bit(mask: u64, bit: Int) {
  require 0 <= bit < fanout, mask != u64(1) << bit
  claim ((mask & ~(u64(1) << bit)) == 0) == (mask == 0) by bits
}
