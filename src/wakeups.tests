import ./coalescing
import ./layout { Wide }
import ./loads { Load, Shape }

fn counts_of(timers: [Timer]) -> Counts {
  in_order = timers.sorted_by(timer => timer.deadline)
  count(in_order.size, i => in_order[i], proof_only(in_order))
}

fn fewest(timers: [Timer]) -> Size { counts_of(timers).fewest }

// The plain version, which takes timers in any order.
fn plain_counts(timers: [Timer]) -> Counts {
  var wakeups = List<u64>()
  for timer in timers.sorted_by(timer => timer.latest()) {
    if wakeups.last() is some(time) and timer.deadline <= time { continue }
    wakeups.push(timer.latest())
  }

  Counts {
    unmerged: different(timers.map(timer => timer.deadline)),
    rounding: different(timers.map(timer => rounding.round_bit_by_bit(timer))),
    fewest: wakeups.size,
  }
}

fn different(times: [u64]) -> Size { Set.of(times).size }

fn counts_with_no_slack(times: [u64]) -> Counts {
  counts_of(times.map(deadline => Timer { deadline, slack: 0 }))
}

fn all_equal(wakeups: Size) -> Counts {
  Counts { unmerged: wakeups, rounding: wakeups, fewest: wakeups }
}

expect counts_of([]) == all_equal(0)
expect counts_with_no_slack([9, 0, 9, u64.max_value(), 0]) == all_equal(3)
expect counts_with_no_slack([1]) == all_equal(1)

test "each different fire time counts once" (times: List<u64>) {
  expect counts_with_no_slack(times + times.reversed()) == all_equal(different(times))
}

test "matches the plain counts on any timers" (timers: List<Timer>) {
  expect counts_of(timers) == plain_counts(timers)
}

test "matches the plain counts on crowded timers" (pairs: List<(u8, u8)>, bits: u8) {
  timers = pairs.map(((deadline, slack)) => Timer { deadline, slack: slack >> (bits % 8) })
  expect counts_of(timers) == plain_counts(timers)
}

test "matches the plain counts on the bench's own loads" {
  shape = Shape { timers: 5000, span: 500_000_000, min_slack: 0, max_slack: 1_000_000, seed: 1 }
  load = each(Load.all)
  in_order = loads.in_order(shape.narrow_layout() else panic("it fits"), shape)
  expect count(shape.timers, i => in_order.timer_at(load, i), proof_only(in_order.timers(load)))
    == plain_counts(loads.generate(Wide {}, load, shape))
}

// Every window is inside 0..8, so each set of wakeups is the bits of a byte.
test "the fewest wakeups match a search of every schedule" (pairs: List<(u8, u8)>) {
  timers = pairs.map(((a, b)) => Timer { deadline: a % 8, slack: b % (8 - a % 8) })
  var best = 8
  for schedule in 0..256 {
    fires_all = timers.all(timer => range_of(timer).any(time => (schedule >> time) & 1 == 1))
    if fires_all { best = min(best, schedule.count_ones()) }
  }

  expect fewest(timers) == best
}

fn range_of(timer: Timer) -> List<Int> {
  List.filled_by(Int(timer.slack) + 1, offset => Int(timer.deadline) + offset)
}

test "neither approach beats the fewest, or adds a wakeup when slack is the same" (
  deadlines: List<u8>,
  slack: u8,
) {
  timers = deadlines.map(deadline => Timer { deadline, slack })
  for times in [
    rounding.fire_times(Wide {}, timers),
    coalescing.schedule(Wide {}, timers).fire_times,
  ] {
    expect fewest(timers) <= different(times) <= Set.of(deadlines).size
  }
}
