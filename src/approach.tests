import ./layout { Wide }
import ./timer { Timer }

// The windows are 10 to 20, 15 to 30 and 33 to 41.
const timers: List<Timer> = [
  Timer { deadline: 10, slack: 10 },
  Timer { deadline: 15, slack: 15 },
  Timer { deadline: 33, slack: 8 },
]

test "each approach does its own work, on every timer" {
  var tree_wakeups: Size = 0
  expect Approach.rounding.fire_times(Wide {}, timers, edit tree_wakeups) == [16, 16, 40]
  expect tree_wakeups == 0
  expect Approach.tree.fire_times(Wide {}, timers, edit tree_wakeups) == [20, 20, 41]
  expect tree_wakeups == 2
}

test "the tree's work on a trace includes its cancels" {
  cancels = [Cancel { timer: 0, at: 5, timers_before: 1 }]
  expect Approach.rounding.due_times(Wide {}, timers, cancels) == [16, 16, 40]
  expect Approach.tree.due_times(Wide {}, timers, cancels) == [20, 30, 41]
}
