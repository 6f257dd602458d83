import random

fn all_enrolled(processor_count: Size) -> MaskTree {
  var tree = MaskTree.new(processor_count)
  for processor in 0..processor_count { tree.enroll(processor) }
  tree
}

fn report_as_a_tick_does(edit tree: MaskTree, processor: Int) {
  if tree.is_last_in_group(processor) {
    tree.report(processor)
  } else {
    tree.report_in_group(processor)
  }
}

// These sizes lie on each side of where the tree gains a group or a level.
test "the root empties on the last report, and no sooner" {
  count = each(1, 2, 63, 64, 65, 127, 128, 512, 4096, 4097, 5000)
  var tree = all_enrolled(count), order = List.filled_by(count, i => i), rng = random.new(count)
  rng.shuffle(edit order)
  tree.start_period()
  expect tree.holdouts() == order.sorted()
  for processor in order {
    expect not tree.is_clear() and tree.is_holdout(processor)
    report_as_a_tick_does(edit tree, processor)
    expect not tree.is_holdout(processor) and not tree.is_last_in_group(processor)
  }

  expect tree.is_clear()
}

test "only the last of a group reports upward" {
  // The first 64 processors make up group 0, which is the root's last member.
  var tree = all_enrolled(127)
  tree.start_period()
  for processor in 0..63 { tree.report(processor) }
  expect tree.groups[1].holdouts == u64.max_value()
  tree.report(63)
  expect tree.groups[1].holdouts == u64.max_value() >> 1
}

test "a period for which nobody is enrolled is over at once" {
  var tree = all_enrolled(300)
  for processor in 0..300 { tree.withdraw(processor) }
  tree.start_period()
  expect tree.is_clear()
}

// Of 5,000 processors, the first two share a group, and the next two have one each. Those three
// groups hang from the one that has processor 4,999, and processor 4,081's hangs from the root.
const watched = [0, 1, 64, 2000, 4081, 4999]

type Watched = Int where 0 <= it < 6
type Step = enroll(Watched) | withdraw(Watched) | report(Watched) | start_period

test "the tree agrees with a flag for each processor" (steps: List<Step>) {
  var tree = MaskTree.new(5000), is_enrolled = [false; 6], is_holdout = [false; 6]
  for step in steps {
    match step {
      :enroll(i) => {
        tree.enroll(watched[i])
        is_enrolled[i] = true
      }
      :withdraw(i) => {
        tree.withdraw(watched[i])
        is_enrolled[i] = false
        is_holdout[i] = false
      }
      :report(i) => {
        report_as_a_tick_does(edit tree, watched[i])
        is_holdout[i] = false
      }
      :start_period => if not is_holdout.has(true) {
        tree.start_period()
        is_holdout = copy is_enrolled
      }
    }

    expect tree.is_clear() == not is_holdout.has(true)
    expect tree.holdouts() == watched.filter(processor => tree.is_holdout(processor))
    for i, processor in watched {
      expect tree.is_enrolled(processor) == is_enrolled[i]
        and tree.is_holdout(processor) == is_holdout[i]
    }
  }
}
