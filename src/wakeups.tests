import ./coalescing
import ./rounding

expect count([]) == 0
expect count([9, 0, 9, u64.max_value(), 0]) == 3
expect fewest([]) == 0

test "each different fire time counts once" (times: List<u64>) {
  expect count(times + times.reversed()) == Set.of(times).size
}

// Every window is inside 0..8, so each set of wakeups is the bits of a byte.
test "the fewest wakeups match a search of every schedule" (pairs: List<(u8, u8)>) {
  timers = pairs.map(((a, b)) => Timer { deadline: a % 8, slack: b % (8 - a % 8) })
  var best = 8
  for schedule in 0..256 {
    fires_all = timers.all(timer => range_of(timer).any(time => (schedule >> time) & 1 == 1))
    if fires_all { best = min(best, schedule.count_ones()) }
  }

  expect fewest(timers) == best
}

fn range_of(timer: Timer) -> List<Int> {
  List.filled_by(Int(timer.slack) + 1, offset => Int(timer.deadline) + offset)
}

test "neither approach beats the fewest, or adds a wakeup when slack is the same" (
  deadlines: List<u8>,
  slack: u8,
) {
  timers = deadlines.map(deadline => Timer { deadline, slack })
  for times in [rounding.fire_times(timers), coalescing.schedule(timers).fire_times] {
    expect fewest(timers) <= count(times) <= Set.of(deadlines).size
  }
}
