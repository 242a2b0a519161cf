import ./timer { Timer }

test "each count comes from its own approach" {
  // Rounding uses 2, 4, 16, 18, 100, 104 and 108. The tree uses 3, 17, 102, 104 and 108, where a
  // schedule that knew all the timers would use 3, 17, 102 and 106.
  windows: List<(u64, u64)> = [
    (102, 104),
    (104, 106),
    (100, 102),
    (106, 108),
    (1, 3),
    (3, 5),
    (2, 3),
    (2, 4),
    (15, 17),
    (17, 19),
  ]
  timers = windows.map(((start, end)) => Timer { deadline: start, slack: end - start })
  (_, tree) = time_both(Wide {}, timers, 1ms)
  in_order = timers.sorted_by(timer => timer.deadline)
  expect wakeups.count(in_order.size, i => in_order[i], proof_only(in_order))
    == Counts { unmerged: 9, rounding: 7, fewest: 4 }
  expect tree == 5
}

test "each timing is filed under its own approach" {
  (timings, _) = time_both(Wide {}, [Timer { deadline: 5, slack: 9 }], 1ms)
  expect timings.rounds.rounding.name == "rounding" and timings.rounds.tree.name == "tree"
}

test "with no timing, the tree is still counted, and the clock is never read" {
  span = each(1_000_000, Int.max_value())  // The second needs the wide layout.
  shape = Shape { timers: 300, span, min_slack: 0, max_slack: span / 100, seed: 1 }
  untimed = measure(Load.all, shape, none)
  expect FineClock.nanos never called
  for at, row in untimed {
    fire_times =
      coalescing.schedule(Wide {}, loads.generate(Wide {}, Load.all[at], shape)).fire_times
    expect row.timings is none and row.tree_wakeups == Set.of(fire_times).size
  }
}
