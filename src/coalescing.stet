// Merges timers whose windows overlap into groups, each of which fires at one time.
import ./timer { Timer, is_in_window }
import ./window_tree { WindowTree }

// The times that suit every timer in a group.
type Window { start: u64, end: u64 }

// The timer can fire at any time in the window, and there is such a time.
spec fn suits(window: Window, timer: Timer) -> Bool {
  timer.deadline <= window.start <= window.end <= timer.deadline + timer.slack
}

// Adds a timer to the earliest group whose window overlaps its own, and shrinks that window to the
// overlap. If there's none, it starts a group. Returns the group's position in `windows`.
//
// The tree only suggests a group. The overlap is tested here, so the claims don't rely on it.
inline fn join_group(edit windows: List<Window>, edit tree: WindowTree, timer: Timer) -> Size {
  claim result < windows.size and suits(windows[result], timer)
  claim windows.size >= (old windows).size
  claim every group, before in old windows {
    windows[group] == before
      or before.start <= windows[group].start <= windows[group].end <= before.end
  }

  latest = timer.latest()
  if tree.first_reaching(timer.deadline) is some(entry) {
    window = windows[entry.group]
    overlap = Window { start: max(window.start, timer.deadline), end: min(window.end, latest) }
    if overlap.start <= overlap.end {
      windows[entry.group] = overlap
      tree.set_end(entry, overlap.end)
      return entry.group
    }
  }

  tree.insert(latest, windows.size)
  windows.push(Window { start: timer.deadline, end: latest })
  windows.size - 1
}

// Takes the timers in the order given, and returns each one's fire time, which is the end of its
// group's window once all of them have joined.
pub simd fn fire_times(timers: [Timer]) -> List<u64> {
  claim result.size == timers.size
  claim every i in 0..timers.size { is_in_window(timers[i], result[i]) }

  var windows = List<Window>(), tree = WindowTree.new(), groups = List<Size>()
  groups.reserve(timers.size)
  for at, timer in timers {
    invariant every i in 0..at {
      groups[i] < windows.size and suits(windows[groups[i]], timers[i])
    }

    groups.push(join_group(edit windows, edit tree, timer))
  }

  groups.map(group => windows[group].end)
}
