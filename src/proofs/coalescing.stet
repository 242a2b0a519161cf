// What `schedule` has done at each point in its loop.
part of coalescing

// The first of the timers have joined these groups, as the policy says. Each group has a member,
// and its window is inside each member's.
spec fn have_joined(timers: [Timer], groups: [u64], windows: [Span]) -> Bool {
  opaque

  windows.size <= groups.size <= timers.size
    and windows == windows_after(timers, groups.size)
    and (every group in 0..windows.size { not windows[group].is_empty() })
    and (every i in 0..groups.size {
      groups[i] == group_of(timers, i)
        and groups[i] < windows.size
        and timers[i].window().contains(windows[Int(groups[i])])
    })
    and every group in 0..windows.size {
      any i in 0..groups.size { groups[i] == group }
    }
}

// No two groups end together, and each has a timer that fires then.
proof fn one_wakeup_each(
  timers: [Timer],
  groups: [u64],
  windows: [Span],
  ends: [u64],
  times: [u64],
) {
  require have_joined(timers, groups, windows), are_apart(windows)
  require ends.size == windows.size
    and every group in 0..ends.size { ends[group] == windows[group].end }
  require times.size == groups.size
    and every i in 0..times.size { ends.get(Int(groups[i])) == times[i] }
  claim different(times) == ends.size

  wakeups.same_times(times, ends)
}
