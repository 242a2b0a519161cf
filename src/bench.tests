import ./timer { Timer }

test "each count comes from its own approach" {
  // Rounding uses 2, 4, 16, 18, 100, 104 and 108. The tree uses 3, 17, 102, 104 and 108, where a
  // schedule that knew all the timers would use 3, 17, 102 and 106.
  windows: List<(u64, u64)> = [
    (102, 104),
    (104, 106),
    (100, 102),
    (106, 108),
    (1, 3),
    (3, 5),
    (2, 3),
    (2, 4),
    (15, 17),
    (17, 19),
  ]
  timers = windows.map(((start, end)) => Timer { deadline: start, slack: end - start })
  (_, tree) = time_both(Wide {}, timers, 1ms)
  in_order = timers.sorted_by(timer => timer.deadline)
  expect WakeupCounts.of(wakeups.count(in_order.size, i => in_order[i]), tree)
    == WakeupCounts { unmerged: 9, rounding: 7, tree: 5, fewest: 4 }
}

test "each timing is filed under its own approach" {
  (timings, _) = time_both(Wide {}, [Timer { deadline: 5, slack: 9 }], 1ms)
  expect timings.rounding.name == "rounding" and timings.tree.name == "tree"
}

// A clock that only moves when an approach works, and by a nanosecond each time that it's read.
shared type WorkClock { ns: Int = 0 }

fn WorkClock.work(edit self, ns: Int) { @ns += ns }

WorkClock is FineClock {
  fn nanos(edit self) -> Int {
    @ns += 1
    @ns
  }
}

WorkClock is Clock {
  fn now(edit self) -> Moment { Moment.epoch() + @monotonic_micros() * 1us }

  fn monotonic(edit self) -> MonotonicTime {
    MonotonicTime.distant_past() + @monotonic_micros() * 1us
  }

  fn monotonic_micros(edit self) -> Int { @nanos() / 1000 }
}

// How many rounds are behind each timing, if every pass over the timers takes this long.
fn rounds_timed(time: Duration, rounding_ns: Int, tree_ns: Int) -> (Size, Size) {
  with Clock, FineClock = WorkClock {} {
    timings = time_in_turns([0], time, _ => Clock.work(rounding_ns), _ => Clock.work(tree_ns))
    (timings.rounding.samples_ns.size, timings.tree.samples_ns.size)
  }
}

test "rounding isn't timed on its own once the tree has had its time" {
  expect rounds_timed(500ms, 500_000, 23_000_000) == (22, 22)
}
