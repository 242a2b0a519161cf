// Runs the tree on timers that can be canceled. A generated load has no cancels, so it uses
// `coalescing.schedule`, which doesn't pay for counting each group's timers.
import cpu/simd512
import ./coalescing { batch_size, group_for, join_group, joined, lead }
import ./layout { Layout, unpacked }
import ./span { Span, no_times }
import ./timer { Timer, is_in_window }
import ./trace { Cancel, are_cancels_for, is_canceled_by }
import ./window_tree { WindowTree, first_leaf }

// The policy, with no tree. It has each group's window, and the group that each timer is in, if it
// hasn't been canceled. A group that has fired can stay, since no later timer can overlap it.
spec data Policy { windows: List<Span>, memberships: List<Int?> }

spec fn Policy.after_set(self, timer: Timer) -> Policy {
  Policy {
    windows: joined(@windows, timer),
    memberships: @memberships + [some(group_for(@windows, timer))],
  }
}

// A timer leaves its group unless that has fired, and a group with no timers left is gone.
spec fn Policy.after_cancel(self, cancel: Cancel) -> Policy {
  some(some(group)) = @memberships.get(cancel.timer) else return self
  window = @windows.get(group) else return self
  if window.end < cancel.at { return self }

  memberships = @memberships.with_item_at(cancel.timer, none)
  if memberships.has(some(group)) { return Policy { windows: @windows, memberships } }
  Policy { windows: @windows.with_item_at(group, no_times()), memberships }
}

// The groups once this many of the timers have been set, and this many of the cancels are done.
spec fn policy_after(timers: [Timer], cancels: [Cancel], sets: Int, done: Int) -> Policy {
  require 0 <= sets <= timers.size, 0 <= done <= cancels.size
  decreases sets + done

  if done > 0 and cancels[done - 1].sets_before >= sets {
    policy_after(timers, cancels, sets, done - 1).after_cancel(cancels[done - 1])
  } else if sets > 0 {
    policy_after(timers, cancels, sets - 1, done).after_set(timers[sets - 1])
  } else {
    Policy { windows: [], memberships: [] }
  }
}

// Just the timers that left their groups are canceled by the time that they're due. Each of the
// others is due at the end of its group's window.
pub spec fn follows_policy(timers: [Timer], cancels: [Cancel], due: [u64]) -> Bool {
  policy = policy_after(timers, cancels, timers.size, cancels.size)
  due.size == timers.size == policy.memberships.size and every i in 0..timers.size {
    match policy.memberships[i] {
      some(group) => not is_canceled_by(cancels, i, due[i])
        and policy.windows.get(group) is some(window)
        and due[i] == window.end
      none => is_canceled_by(cancels, i, due[i])
    }
  }
}

// A copy of a group's window, which lets a cancel find it in the tree, and outlasts its removal.
data Group { start: u64, end: u64, members: Size }

type Replay<L: Layout> {
  tree: WindowTree<L>,
  groups: List<Group> = [],
  timer_groups: List<u64> = [],  // the group that each timer joined
  done: Size = 0,                // how many of the cancels have happened
}

inline fn Replay.set(edit self, timer: Timer, leaf_guess: Size) {
  number = join_group(edit @tree, timer, leaf_guess)
  @timer_groups.push(u64(number))
  if number == @groups.size {
    @groups.push(Group { start: timer.deadline, end: timer.latest(), members: 1 })
  } else {
    edit group = @groups[number]
    group.start = max(group.start, timer.deadline)
    group.end = min(group.end, timer.latest())
    group.members += 1
  }
}

inline fn Replay.cancel(edit self, cancel: Cancel) {
  @done += 1
  edit group = @groups[Int(@timer_groups[cancel.timer])]
  if group.end < cancel.at { return }
  group.members -= 1
  if group.members == 0 { @tree.remove(@tree.first_reaching(group.start, first_leaf)) }
}

// Does the cancels that come before the next set.
inline fn Replay.catch_up(edit self, cancels: [Cancel]) {
  while @done < cancels.size and cancels[@done].sets_before == @timer_groups.size {
    @cancel(cancels[@done])
  }
}

// Returns when each timer is due, which is when it fires unless it's canceled by then.
pub simd fn due_times<L: Layout>(layout: L, timers: [L.Packed], cancels: [Cancel]) -> List<u64> {
  require timers.size <= L.max_index
  proved require are_cancels_for(cancels, unpacked(layout, timers))
  claim result.size == timers.size
  claim every i in 0..timers.size { is_in_window(layout.unpack(timers[i]), result[i]) }
  claim follows_policy(unpacked(layout, timers), cancels, result)

  simd512.enable()
  var replay = Replay<L> { tree: WindowTree.new(layout) }
  replay.timer_groups.reserve(timers.size)

  // It reads ahead just as `coalescing.schedule` does, so that their timings can be compared.
  var guesses: [Size; batch_size + lead] = [first_leaf; batch_size + lead]
  for start in 0..timers.size by batch_size {
    rest = timers[start..]
    ahead = rest[min(lead, rest.size)..].first_items(batch_size)
    replay.tree.find_leaves(ahead, edit guesses[lead..lead + ahead.size])
    for i, timer in rest.first_items(batch_size) {
      replay.tree.prefetch(guesses[i + lead])
      replay.set(layout.unpack(timer), guesses[i])
      replay.catch_up(cancels)
    }

    guesses.copy_items(batch_size, 0, lead)
  }

  var times = take replay.timer_groups
  for edit time in times { time = replay.groups[Int(time)].end }
  times
}
