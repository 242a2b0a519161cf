// Runs the tree on timers that can be canceled. A generated load has no cancels, so it uses
// `coalescing.schedule`, which doesn't pay for counting each group's timers.
part proofs/replay

import cpu/simd512
import ./coalescing { group_for, join_group, joined }
import ./layout { Layout, holds, unpacked }
import ./read_ahead { ReadAhead, batch_size }
import ./span { Span, no_times }
import ./timer { Timer, is_in_window }
import ./trace { Cancel, are_cancels_for, is_canceled_by, outcomes }
import ./window_tree { WindowTree, first_leaf }

// The policy, with no tree. It has each group's window, and the group that each timer is in, if it
// hasn't been canceled. A group that has fired can stay, since no later timer can overlap it.
spec data Policy { windows: List<Span>, memberships: List<Int?> }

spec fn Policy.after_set(self, timer: Timer) -> Policy {
  Policy {
    windows: joined(@windows, timer),
    memberships: @memberships + [some(group_for(@windows, timer))],
  }
}

// A timer leaves its group unless that has fired, and a group with no timers left is gone.
spec fn Policy.after_cancel(self, cancel: Cancel) -> Policy {
  some(some(group)) = @memberships.get(cancel.timer) else return self
  window = @windows.get(group) else return self
  if window.end < cancel.at { return self }

  memberships = @memberships.with_item_at(cancel.timer, none)
  if memberships.has(some(group)) { return Policy { windows: @windows, memberships } }
  Policy { windows: @windows.with_item_at(group, no_times()), memberships }
}

// The groups once `count` of the timers have been set, and `done` of the cancels have happened.
spec fn policy_after(timers: [Timer], cancels: [Cancel], count: Int, done: Int) -> Policy {
  require 0 <= count <= timers.size, 0 <= done <= cancels.size
  decreases count + done

  if done > 0 and cancels[done - 1].timers_before >= count {
    policy_after(timers, cancels, count, done - 1).after_cancel(cancels[done - 1])
  } else if count > 0 {
    policy_after(timers, cancels, count - 1, done).after_set(timers[count - 1])
  } else {
    Policy { windows: [], memberships: [] }
  }
}

// Each timer that's left in a group fires at the end of its window, and no other timer fires.
pub spec fn follows_policy(timers: [Timer], cancels: [Cancel], fire_times: [u64?]) -> Bool {
  policy = policy_after(timers, cancels, timers.size, cancels.size)
  fire_times.size == timers.size == policy.memberships.size and every i in 0..timers.size {
    match policy.memberships[i] {
      some(group) => policy.windows.get(group) is some(window)
        and fire_times[i] is some(time)
        and time == window.end
      none => fire_times[i] is none
    }
  }
}

// A copy of a group's window, which lets a cancel find it in the tree, and outlasts its removal.
data Group { start: u64, end: u64, members: Size }

type Replay<L: Layout> {
  tree: WindowTree<L>,
  groups: List<Group> = [],
  timer_groups: List<u64> = [],  // the group that each timer joined
  done: Size = 0,                // how many of the cancels have happened
}

inline fn Replay.set(
  edit self,
  timer: Timer,
  leaf_guess: Size,
  timers: ProofOnly<List<Timer>>,
  cancels: ProofOnly<List<Cancel>>,
) {
  proved require are_cancels_for(cancels, timers) and timers.size <= L.max_index
  proved require @is_valid(timers, cancels) and @has_caught_up(cancels)
  proved require timers.get(@timer_groups.size) == timer and holds(@tree.layout, timer)
  proved require @tree.is_guess_for(leaf_guess, timer.deadline)
  claim @is_valid(timers, cancels) and @tree.keeps_guesses(old @tree)
  claim @timer_groups.size == old @timer_groups.size + 1
  claim never panics

  spec before = policy_after(timers, cancels, @timer_groups.size, @done)
  spec after = before.after_set(timer)
  prove policy_after(timers, cancels, @timer_groups.size + 1, @done) == after
  prove before.memberships.count_of(some(@groups.size)) == 0

  number = join_group(edit @tree, timer, leaf_guess)
  @timer_groups.push(u64(number))
  if number == @groups.size {
    @groups.push(Group { start: timer.deadline, end: timer.latest(), members: 1 })
  } else {
    edit group = @groups[number]
    group.start = max(group.start, timer.deadline)
    group.end = min(group.end, timer.latest())
    group.members += 1
  }

  prove are_counted(@groups, after)
}

inline fn Replay.cancel_next(edit self, cancels: [Cancel], timers: ProofOnly<List<Timer>>) {
  proved require are_cancels_for(cancels, timers) and @is_valid(timers, cancels)
  proved require @done < cancels.size and cancels[@done].timers_before == @timer_groups.size
  claim @is_valid(timers, cancels) and @tree.keeps_guesses(old @tree)
  claim @done == old @done + 1 and @timer_groups == old @timer_groups
  claim never panics

  cancel = cancels[@done]
  number = Int(@timer_groups[cancel.timer])
  spec before = policy_after(timers, cancels, @timer_groups.size, @done)
  @done += 1
  edit group = @groups[number]
  if group.end < cancel.at { return }

  group.members -= 1
  proof one_fewer(before.memberships, cancel.timer, number)
  if group.members == 0 { @tree.remove(@tree.first_reaching(group.start, first_leaf)) }
}

// Does the cancels that come before the next set.
inline fn Replay.catch_up(edit self, cancels: [Cancel], timers: ProofOnly<List<Timer>>) {
  proved require are_cancels_for(cancels, timers) and @is_valid(timers, cancels)
  claim @is_valid(timers, cancels) and @has_caught_up(cancels) and @tree.keeps_guesses(old @tree)
  claim @timer_groups == old @timer_groups
  claim never panics
  claim terminates

  while @done < cancels.size and cancels[@done].timers_before == @timer_groups.size {
    decreases cancels.size - @done

    @cancel_next(cancels, timers)
  }
}

// Returns when each timer is due, which is when it fires unless it's canceled by then.
pub simd fn due_times<L: Layout>(layout: L, timers: [L.Packed], cancels: [Cancel]) -> List<u64> {
  require timers.size <= L.max_index
  proved require are_cancels_for(cancels, unpacked(layout, timers))
  claim result.size == timers.size
  claim every i in 0..timers.size { is_in_window(layout.unpack(timers[i]), result[i]) }
  claim follows_policy(unpacked(layout, timers), cancels, outcomes(cancels, result))
  claim never panics
  claim terminates

  simd512.enable()
  spec all = unpacked(layout, timers)
  var replay = Replay<L> { tree: WindowTree.new(layout) }
  replay.timer_groups.reserve(timers.size)

  var guesses = ReadAhead.new()
  for start in 0..timers.size by batch_size {
    invariant replay.is_valid(all, cancels) and replay.has_caught_up(cancels)
    invariant guesses.is_at(replay.tree, timers, start - batch_size)

    for i, timer in guesses.next_batch(replay.tree, timers, start) {
      invariant replay.is_valid(all, cancels) and replay.has_caught_up(cancels)
      invariant replay.tree.layout == layout and replay.timer_groups.size == start + i
      invariant guesses.is_at(replay.tree, timers, start)

      leaf_guess = guesses.leaf_for(replay.tree, i)
      replay.set(layout.unpack(timer), leaf_guess, proof_only(all), proof_only(cancels))
      replay.catch_up(cancels, proof_only(all))
    }
  }

  spec policy = policy_after(all, cancels, all.size, cancels.size)
  prove are_placed(all, cancels, replay.timer_groups, replay.groups, policy.memberships)
  Replay { groups, timer_groups, .. } = take replay
  var times = timer_groups
  spec numbers = times
  for edit time in times { time = groups[Int(time)].end }
  proof ends_follow_policy(all, cancels, numbers, groups, times)
  times
}
