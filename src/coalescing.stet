// Merges timers whose windows overlap into groups, each of which fires at one time.
part proofs/coalescing

import cpu/simd512
import ./layout { Layout, holds, unpacked }
import ./read_ahead { ReadAhead, batch_size }
import ./span { Span, are_apart }
import ./timer { Timer, is_in_window }
import ./wakeups { different }
import ./window_tree { WindowTree }

// The policy, with no tree. A timer joins the earliest group whose window overlaps its own, or else
// starts a group. Groups are positions in `windows`.
pub spec fn group_for(windows: [Span], timer: Timer) -> Int {
  opaque

  claim 0 <= result <= windows.size
  claim result == windows.size or windows[result].overlaps(timer.window())
  claim every other in 0..windows.size {
    if windows[other].overlaps(timer.window()) {
      result < windows.size and windows[result].start <= windows[other].start
    }
  }

  var earliest = windows.size
  for group, window in windows {
    invariant 0 <= earliest <= windows.size
      and (earliest == windows.size or windows[earliest].overlaps(timer.window()))
    invariant every other in 0..group {
      if windows[other].overlaps(timer.window()) {
        earliest < windows.size and windows[earliest].start <= windows[other].start
      }
    }

    is_earlier = earliest == windows.size or window.start < windows[earliest].start
    if is_earlier and window.overlaps(timer.window()) { earliest = group }
  }

  earliest
}

// Its group's window shrinks to the overlap.
pub spec fn joined(windows: [Span], timer: Timer) -> [Span] {
  group = group_for(windows, timer)
  if group == windows.size { return windows + [timer.window()] }
  windows.with_item_at(group, windows[group].overlap(timer.window()))
}

// The groups' windows, once the first `count` timers have joined.
spec fn windows_after(timers: [Timer], count: Int) -> [Span] {
  require 0 <= count <= timers.size

  if count == 0 { [] } else { joined(windows_after(timers, count - 1), timers[count - 1]) }
}

spec fn group_of(timers: [Timer], at: Int) -> Int {
  require 0 <= at < timers.size

  group_for(windows_after(timers, at), timers[at])
}

// Each timer fires at the end of its group's window, once all of them have joined.
pub spec fn follows_policy(timers: [Timer], fire_times: [u64]) -> Bool {
  fire_times.size == timers.size and every i in 0..timers.size {
    windows_after(timers, timers.size).get(group_of(timers, i)) is some(window)
      and fire_times[i] == window.end
  }
}

// Returns the timer's group.
pub inline fn join_group<L: Layout>(
  edit tree: WindowTree<L>,
  timer: Timer,
  leaf_guess: Size,
) -> Size {
  proved require tree.is_valid() and tree.is_guess_for(leaf_guess, timer.deadline)
  proved require holds(tree.layout, timer) and tree.windows.size < L.max_index
  claim tree.is_valid() and tree.keeps_guesses(old tree)
  claim result == group_for(old tree.windows, timer)
    and tree.windows == joined(old tree.windows, timer)
  claim never panics

  place = tree.first_reaching(timer.deadline, leaf_guess)
  if tree.window_at(place) is some(window) and window.deadline <= timer.latest() {
    (start, end) = (max(window.deadline, timer.deadline), min(window.latest(), timer.latest()))
    return tree.shrink(place, Timer { deadline: start, slack: end - start })
  }

  tree.insert(place, timer)
}

// The groups' windows never overlap, so each group is one wakeup.
pub data Schedule { fire_times: List<u64>, wakeups: Size }

// Takes the timers in the order given.
pub simd fn schedule<L: Layout>(layout: L, timers: [L.Packed]) -> Schedule {
  require timers.size <= L.max_index
  claim result.fire_times.size == timers.size
  claim every i in 0..timers.size { is_in_window(layout.unpack(timers[i]), result.fire_times[i]) }

  claim follows_policy(unpacked(layout, timers), result.fire_times)
  claim result.wakeups == different(result.fire_times)
  claim never panics
  claim terminates

  simd512.enable()
  spec all = unpacked(layout, timers)
  var tree = WindowTree.new(layout)

  // Each item is the timer's group at first, and its fire time in the end.
  var times = List<u64>()
  times.reserve(timers.size)

  var guesses = ReadAhead.new()
  for start in 0..timers.size by batch_size {
    invariant have_joined(all, times, tree.windows)

    // The guesses stay good as the tree changes, since no leaf ever starts later than it did.
    invariant guesses.is_at(tree, timers, start - batch_size)

    for i, timer in guesses.next_batch(tree, timers, start) {
      invariant tree.is_valid() and tree.layout == layout and times.size == start + i
      invariant have_joined(all, times, tree.windows)

      leaf_guess = guesses.leaf_for(tree, i)
      times.push(u64(join_group(edit tree, layout.unpack(timer), leaf_guess)))
    }
  }

  ends = tree.ends()
  spec groups = times
  for edit time in times { time = ends[Int(time)] }
  proof one_wakeup_each(all, groups, tree.windows, ends, times)
  Schedule { fire_times: times, wakeups: ends.size }
}
